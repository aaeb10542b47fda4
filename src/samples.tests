// Journals and events that several modules' tests use.
import ./events { Action, Event }

// Returns a journal whose events all have the same time.
pub fn journal_of(events: [Str]) -> Text {
  events.map(event => "2024-03-01T08:00 {event}\n").join("")
}

// Returns an event for each action, on lines 1, 2 and so on. The events have no text.
pub fn events_of(actions: [Action]) -> List<Event> {
  List.filled_by(actions.size, at => Event { line: at + 1, text: "", action: actions[at] })
}

pub const packing = journal_of(["bin B", "receive D B 1", "pack B L 3000"])

pub const mill = """
  2024-03-01T08:00 bin S1
  2024-03-01T08:00 bin F1
  2024-03-01T08:00 receive D1 S1 20000
  2024-03-01T09:00 move S1 F1 5000
  2024-03-01T10:00 pack F1 L1 3000
  2024-03-01T11:00 clean F1 complete
  2024-03-01T12:00 receive D2 F1 400
  2024-03-01T13:00 pack F1 L2 300
  2024-03-01T14:00 rework L1 F1 200
  2024-03-01T15:00 pack F1 L3 100

  """

pub const mill_with_customers = """
  2024-03-01T08:00 bin S1
  2024-03-01T08:00 bin F1
  2024-03-01T08:00 receive D1 S1 20000
  2024-03-01T09:00 move S1 F1 5000
  2024-03-01T10:00 pack F1 L1 3000
  2024-03-01T11:00 clean F1 complete
  2024-03-01T12:00 receive D2 F1 4000
  2024-03-01T13:00 pack F1 L2 2000
  2024-03-02T08:00 dispatch L1 Ash 1000
  2024-03-02T09:00 dispatch L2 Ash 1500
  2024-03-02T10:00 dispatch L1 Birch 1200
  2024-03-03T08:00 dispatch L1 Ash 500
  2024-03-03T09:00 dispatch L2 Cole 500
  2024-03-04T08:00 return Ash L1 600
  2024-03-04T09:00 rework L1 F1 700
  2024-03-04T10:00 destroy L1 50
  2024-03-04T11:00 pack F1 L3 900
  2024-03-05T08:00 dispatch L3 Birch 100

  """

// Returns a journal in which Ash has 300 of L1's 500 kg, followed by these events from line 6 on.
pub fn after_dispatch(events: [Str]) -> Text {
  journal_of(["bin B", "receive D1 B 900", "pack B L1 500", "pack B L2 100", "dispatch L1 Ash 300"])
    + journal_of(events)
}

// Returns a journal in which L1 holds D1 and L2 holds D2, followed by these events from line 7 on.
pub fn after_two_lots(events: [Str]) -> Text {
  journal_of(["bin F1", "bin F2", "receive D1 F1 9000", "receive D2 F2 9000"])
    + journal_of(["pack F1 L1 1000", "pack F2 L2 500"])
    + journal_of(events)
}
