// Describes a report's rows before they're sorted.
part of reports

spec fn has_distinct_names(rows: [Row]) -> Bool {
  every j in 0..rows.size {
    every i in 0..j { rows[i].0 != rows[j].0 }
  }
}

// Whether there's one row for each affected place of this kind that isn't pending, and no other.
spec fn lists_so_far(
  rows: [Row],
  events: [Event],
  deliveries: [Str],
  place_of: fn(Str) -> Place,
  pending: SpecMap<Place, Size>,
) -> Bool {
  has_distinct_names(rows)
    and (every (name, line) in rows {
      first_cause_line(events, deliveries, place_of(name)) == line
        and not pending.has(place_of(name))
    })
    and every name: Str {
      if first_cause_line(events, deliveries, place_of(name)) is some(line) {
        pending.has(place_of(name)) or rows.has((name, line))
      }
    }
}
