// What each command prints, in SPEC.md's words, for claims to use. It calls nothing of the
// program's, so that a slip in the code can't change what's claimed of it.
import ./events { Event, Place }
import ./terms { cause_before, left_kg, packed_kg, reworked_kg }

// R7: the place's cause line at the journal's end, or none if the delivery doesn't affect it.
pub spec fn cause_line(events: [Event], delivery: Str, place: Place) -> Int? {
  events[try cause_before(events, delivery, place, events.size)].line
}

// Whether no name comes twice, and they're in ascending byte order.
pub spec fn is_ascending(rows: [(Str, Int)]) -> Bool {
  every i in 1..rows.size { rows[i - 1].0.bytes.less(rows[i].0.bytes) }
}

// Whether the rows have each name that has a cause line, with that line, and nothing else.
pub spec fn lists(rows: [(Str, Int)], line_of: fn(Str) -> Int?) -> Bool {
  is_ascending(rows)
    and (every (name, line) in rows { line_of(name) == line })
    and every name: Str {
      if line_of(name) is some(line) { rows.has((name, line)) }
    }
}

pub spec fn lot_lines(events: [Event], lots: [(Str, Int)]) -> [u8] {
  lots.flat_map(((lot, line)) => {
    (packed, reworked, left) =
      (packed_kg(events, lot), reworked_kg(events, lot), left_kg(events, lot))
    "lot {lot} line {line} packed {packed} reworked {reworked} left {left}\n".bytes
  })
}

pub spec fn bin_lines(bins: [(Str, Int)]) -> [u8] {
  bins.flat_map(((bin, line)) => "bin {bin} line {line}\n".bytes)
}

pub spec fn left_in(events: [Event], lots: [(Str, Int)]) -> Int {
  lots.sum(((lot, _)) => left_kg(events, lot))
}

pub spec fn is_forward_report(report: [u8], events: [Event], delivery: Str) -> Bool {
  any lots: List<(Str, Int)>, bins: List<(Str, Int)> {
    lists(lots, lot => cause_line(events, delivery, :lot(lot)))
      and lists(bins, bin => cause_line(events, delivery, :bin(bin)))
      and report
        == "delivery {delivery}\n".bytes
          + lot_lines(events, lots)
          + bin_lines(bins)
          + "total lots {lots.size} bins {bins.size} left {left_in(events, lots)}\n".bytes
  }
}
