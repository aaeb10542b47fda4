// Writes each command's output.
import ./journal { Journal }
import ./origins
import ./syntax
import ./tracing
import ./weights { Total }

pub type Query = check | forward(delivery: Str) | back(lot: Str) | why(delivery: Str, lot: Str)

// The query names something that the journal doesn't have.
pub table Unknown | word: Str {
  delivery        | "no-delivery"
  lot             | "no-lot"
}

pub fn answer(journal: Journal, query: Query) -> Text {
  match query {
    :check => "ok {journal.events.size} events\n"
    :forward(delivery) => forward(journal, delivery)
    :back(lot) => back(journal, lot)
    :why(delivery, lot) => why(journal, delivery, lot)
  }
}

fn forward(journal: Journal, delivery: Str) -> Text {
  if not journal.deliveries.has(delivery) { fail Unknown.delivery }

  var lots = List<(Str, Int)>(), bins = List<(Str, Int)>()
  for place, cause in tracing.affected_by(journal.events, delivery) {
    line = journal.events[cause].line
    match place {
      :lot(lot) => lots.push((lot, line))
      :bin(bin) => bins.push((bin, line))
    }
  }

  lots.sort()
  bins.sort()

  var report = "delivery {delivery}\n", total_left: Total = 0
  for (lot, line) in lots {
    kg = journal.lots[lot]
    report.add("lot {lot} line {line} packed {kg.packed} reworked {kg.reworked} left {kg.left()}\n")
    total_left += kg.left()
  }

  for (bin, line) in bins { report.add("bin {bin} line {line}\n") }
  report.add("total lots {lots.size} bins {bins.size} left {total_left}\n")
  report
}

fn back(journal: Journal, lot: Str) -> Text {
  if not journal.lots.has(lot) { fail Unknown.lot }

  var causes = origins.deliveries_in(journal.events, lot).into_list()
  causes.sort()

  var report = "lot {lot}\n"
  for (delivery, cause) in causes {
    report.add("delivery {delivery} line {journal.events[cause].line}\n")
  }

  report.add("total deliveries {causes.size}\n")
  report
}

fn why(journal: Journal, delivery: Str, lot: Str) -> Text {
  if not journal.deliveries.has(delivery) { fail Unknown.delivery }
  if not journal.lots.has(lot) { fail Unknown.lot }

  chain = tracing.chain_to(journal.events, delivery, lot) else return "not affected\n"
  var report = ""
  for position in chain {
    event = journal.events[position]
    report.add("{event.line} {syntax.tidy_text(event.text)}\n")
  }

  report
}
