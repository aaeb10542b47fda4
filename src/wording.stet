// What each command prints, in SPEC.md's words, for claims to use. It calls nothing of the
// program's, so that a slip in the code can't change what's claimed of it.
import ./events { Event, Place }
import ./grammar { fields_of }
import ./reports { Query }
import ./terms {
  cause_before, chain_from, first_cause_before, is_packed, is_received, left_kg, packed_kg,
  reworked_kg,
}

// R7: the place's cause line at the journal's end, or none if the delivery doesn't affect it.
pub spec fn cause_line(events: [Event], delivery: Str, place: Place) -> Int? {
  events[try cause_before(events, delivery, place, events.size)].line
}

// R12: the smallest of these deliveries' cause lines, or none if none of them affects the place.
pub spec fn first_cause_line(events: [Event], deliveries: [Str], place: Place) -> Int? {
  events[try first_cause_before(events, deliveries, place, events.size)].line
}

// Whether no name comes twice, and they're in ascending byte order.
pub spec fn is_ascending(rows: [(Str, Int)]) -> Bool {
  every i in 1..rows.size { rows[i - 1].0.bytes.less(rows[i].0.bytes) }
}

// Whether the rows have each name that has a cause line, with that line, and nothing else.
pub spec fn lists(rows: [(Str, Int)], line_of: fn(Str) -> Int?) -> Bool {
  is_ascending(rows)
    and (every (name, line) in rows { line_of(name) == line })
    and every name: Str {
      if line_of(name) is some(line) { rows.has((name, line)) }
    }
}

pub spec fn lot_lines(events: [Event], lots: [(Str, Int)]) -> [u8] {
  lots.flat_map(((lot, line)) => {
    (packed, reworked, left) =
      (packed_kg(events, lot), reworked_kg(events, lot), left_kg(events, lot))
    "lot {lot} line {line} packed {packed} reworked {reworked} left {left}\n".bytes
  })
}

pub spec fn bin_lines(bins: [(Str, Int)]) -> [u8] {
  bins.flat_map(((bin, line)) => "bin {bin} line {line}\n".bytes)
}

pub spec fn left_in(events: [Event], lots: [(Str, Int)]) -> Int {
  lots.sum(((lot, _)) => left_kg(events, lot))
}

pub spec fn total_line(events: [Event], lots: [(Str, Int)], bins: [(Str, Int)]) -> [u8] {
  "total lots {lots.size} bins {bins.size} left {left_in(events, lots)}\n"
}

pub spec fn is_forward_report(report: [u8], events: [Event], delivery: Str) -> Bool {
  any lots: List<(Str, Int)>, bins: List<(Str, Int)> {
    lists(lots, lot => cause_line(events, delivery, :lot(lot)))
      and lists(bins, bin => cause_line(events, delivery, :bin(bin)))
      and report
        == "delivery {delivery}\n".bytes
          + lot_lines(events, lots)
          + bin_lines(bins)
          + total_line(events, lots, bins)
  }
}

pub spec fn delivery_lines(deliveries: [(Str, Int)]) -> [u8] {
  deliveries.flat_map(((delivery, line)) => "delivery {delivery} line {line}\n".bytes)
}

pub spec fn is_back_report(report: [u8], events: [Event], lot: Str) -> Bool {
  any deliveries: List<(Str, Int)> {
    lists(deliveries, delivery => cause_line(events, delivery, :lot(lot)))
      and report
        == "lot {lot}\n".bytes
          + delivery_lines(deliveries)
          + "total deliveries {deliveries.size}\n".bytes
  }
}

spec fn event_line(events: [Event], position: Int) -> [u8] {
  event = events.get(position) else return []
  "{event.line} ".bytes + fields_of(event.text).join(" ") + ['\n']
}

pub spec fn chain_lines(events: [Event], chain: [Int]) -> [u8] {
  chain.flat_map(position => event_line(events, position))
}

pub spec fn why_report(events: [Event], delivery: Str, lot: Str) -> [u8] {
  cause = cause_before(events, delivery, :lot(lot), events.size) else return "not affected\n"
  chain_lines(events, chain_from(events, delivery, cause))
}

// The arguments that ask this query, without FILE.
pub spec fn words_of(query: Query) -> [Str] {
  match query {
    :check => ["check"]
    :forward(delivery) => ["forward", delivery]
    :back(lot) => ["back", lot]
    :why(delivery, lot) => ["why", delivery, lot]
  }
}

// Exit 5's word, if the query names something that the events don't have.
pub spec fn unknown_word(events: [Event], query: Query) -> Str? {
  match query {
    :forward(delivery) | :why(delivery, _) if not is_received(events, delivery) => "no-delivery"
    :back(lot) | :why(_, lot) if not is_packed(events, lot) => "no-lot"
    else => none
  }
}

pub spec fn is_report(report: [u8], events: [Event], query: Query) -> Bool {
  match query {
    :check => report == "ok {events.size} events\n"
    :forward(delivery) => is_forward_report(report, events, delivery)
    :back(lot) => is_back_report(report, events, lot)
    :why(delivery, lot) => report == why_report(events, delivery, lot)
  }
}
