// Writes each command's output.
import ./journal { Journal }

pub type Query = | check

pub fn answer(journal: Journal, query: Query) -> Text {
  match query {
    :check => "ok {journal.events.size} events\n"
  }
}
