// Describes a report's rows before they're sorted.
part of reports

spec fn has_distinct_names(rows: [Row]) -> Bool {
  every j in 0..rows.size {
    every i in 0..j { rows[i].0 != rows[j].0 }
  }
}

// Whether there's one row for each affected place of this kind that isn't pending, and no other.
spec fn lists_so_far(
  rows: [Row],
  events: [Event],
  deliveries: [Str],
  place_of: fn(Str) -> Place,
  pending: SpecMap<Place, Size>,
) -> Bool {
  has_distinct_names(rows)
    and (every (name, line) in rows {
      first_cause_line(events, deliveries, place_of(name)) == line
        and not pending.has(place_of(name))
    })
    and every name: Str {
      if first_cause_line(events, deliveries, place_of(name)) is some(line) {
        pending.has(place_of(name)) or rows.has((name, line))
      }
    }
}

// Names the lists that `is_recall_report` asks for.
proof fn is_recall_of(
  report: [u8],
  events: [Event],
  named: [Str],
  deliveries: List<Str>,
  lots: List<Row>,
  bins: List<Row>,
  to_call: List<Str>,
) {
  require lists_once(deliveries, named)
  require lists(lots, lot => first_cause_line(events, named, :lot(lot)))
  require lists(bins, bin => first_cause_line(events, named, :bin(bin)))
  require lists_customers(to_call, events, names_of(lots))
  require report
    == named_lines(deliveries)
      + recalled_lot_lines(events, lots)
      + bin_lines(bins)
      + customer_lines(events, names_of(lots), to_call)
      + recall_total_line(events, names_of(lots), bins.size, to_call.size)
  claim is_recall_report(report, events, named)
}
