// Shows that tracing is right, for one delivery and then for several.
//
// For one, a place has a cause (R7) exactly when some chain of events reaches it (P1). For several,
// following their wheat as one finds the earliest of their causes (R12).
part of tracing

// One delivery

// Whether the event at `position` puts some of the delivery somewhere.
spec fn brings_wheat(events: [Event], delivery: Str, position: Int) -> Bool {
  events.get(position) is some(event)
    and (receives(event.action, delivery)
      or (takes_from(event.action) is some(source)
        and cause_before(events, delivery, source, position) is not none))
}

// A place that was brought wheat has a cause until its next complete cleanout.
proof fn wheat_leaves_cause(events: [Event], delivery: Str, position: Int, place: Place, end: Int) {
  require brings_wheat(events, delivery, position), stays_in(events, position, place, end)
  decreases end
  claim cause_before(events, delivery, place, end) is not none

  if end > position + 1 {
    wheat_leaves_cause(events, delivery, position, place, end - 1)
  }
}

// Stepping back from a cause finds a chain, so nothing is affected without one.
pub proof fn cause_has_chain(events: [Event], delivery: Str, place: Place, end: Int) {
  decreases end
  claim if cause_before(events, delivery, place, end) is some(cause) {
    reaches(events, delivery, chain_from(events, delivery, cause), place, end)
  }

  if cause_before(events, delivery, place, end) is some(cause)
      and takes_from(events[cause].action) is some(source) {
    cause_has_chain(events, delivery, source, cause)
  }
}

// Every event of a chain brings wheat, so nothing that a chain reaches is missed.
proof fn chain_brings_wheat(events: [Event], delivery: Str, chain: [Int], index: Int) {
  require is_chain(events, delivery, chain), 0 <= index < chain.size
  decreases index
  claim brings_wheat(events, delivery, chain[index])

  if index > 0 {
    chain_brings_wheat(events, delivery, chain, index - 1)
    if takes_from(events[chain[index]].action) is some(source) {
      wheat_leaves_cause(events, delivery, chain[index - 1], source, chain[index])
    }
  }
}

pub proof fn has_cause_if_reached(events: [Event], delivery: Str, place: Place) {
  spec end = events.size
  claim (cause_before(events, delivery, place, end) is not none)
    == any chain: Chain { reaches(events, delivery, chain.positions, place, end) }

  if cause_before(events, delivery, place, end) is some(cause) {
    cause_has_chain(events, delivery, place, end)
  }

  prove every chain: Chain {
    if reaches(events, delivery, chain.positions, place, end) {
      cause_before(events, delivery, place, end) is not none
    }
  } by {
    last = chain.positions.size - 1
    chain_brings_wheat(events, delivery, chain.positions, last)

    // No cleanout follows the chain's last event, so what it brought is still there.
    wheat_leaves_cause(events, delivery, chain.positions[last], place, end)
  }
}

// No event cleans out a lot, so a chain reaches one exactly when it ends by packing it.
pub proof fn lot_has_cause_if_chained(events: [Event], delivery: Str, lot: Str) {
  claim (cause_before(events, delivery, :lot(lot), events.size) is not none)
    == any chain: Chain { is_chain_to_lot(events, delivery, chain.positions, lot) }

  has_cause_if_reached(events, delivery, :lot(lot))
}

// Several deliveries

// Whether these are exactly R12's causes, as they stand just before the event at `end`.
spec fn has_causes(affected: Affected, events: [Event], deliveries: [Str], end: Int) -> Bool {
  every place: Place {
    affected.get(place) == first_cause_before(events, deliveries, place, end)
  }
}

// R12: the first cause is one of the deliveries' own, and none of theirs is earlier.
pub proof fn first_cause_is_least(events: [Event], deliveries: [Str], place: Place, end: Int) {
  decreases deliveries.size

  spec first = first_cause_before(events, deliveries, place, end)
  claim if first is some(cause) {
    any delivery in deliveries { cause_before(events, delivery, place, end) == cause }
  }

  claim every delivery in deliveries {
    if cause_before(events, delivery, place, end) is some(own) {
      first is some(cause) and cause <= own
    }
  }

  if deliveries.size > 0 {
    first_cause_is_least(events, deliveries[..deliveries.size - 1], place, end)
  }
}

// An event changes the first cause as R7 would if the deliveries were all one.
pub proof fn first_cause_steps(events: [Event], deliveries: [Str], place: Place, position: Int) {
  require 0 <= position < events.size
  decreases deliveries.size

  spec action = events[position].action
  spec before = first_cause_before(events, deliveries, place, position)
  spec is_from_affected = takes_from(action) is some(source)
    and first_cause_before(events, deliveries, source, position) is not none
  spec is_reached =
    puts_into(action) == place and (receives_any(action, deliveries) or is_from_affected)
  spec after = first_cause_before(events, deliveries, place, position + 1)
  claim (after is not none)
    == (not cleans_out(action, place) and (before is not none or is_reached))
  claim if after is some(cause) { cause == (before else position) }

  if deliveries.size > 0 {
    first_cause_steps(events, deliveries[..deliveries.size - 1], place, position)
  }
}

pub proof fn first_cause_of_one(events: [Event], delivery: Str, place: Place, end: Int) {
  claim first_cause_before(events, [delivery], place, end)
    == cause_before(events, delivery, place, end)
}

pub proof fn has_first_cause_if_reached(events: [Event], deliveries: [Str], place: Place) {
  claim (first_cause_before(events, deliveries, place, events.size) is not none)
    == any delivery in deliveries {
      any chain: Chain {
        reaches(events, delivery, chain.positions, place, events.size)
      }
    }

  prove every delivery in deliveries {
    (cause_before(events, delivery, place, events.size) is not none) == any chain: Chain {
      reaches(events, delivery, chain.positions, place, events.size)
    }
  } by {
    has_cause_if_reached(events, delivery, place)
  }
}

pub proof fn lot_has_first_cause_if_chained(events: [Event], deliveries: [Str], lot: Str) {
  claim (first_cause_before(events, deliveries, :lot(lot), events.size) is not none)
    == any delivery in deliveries {
      any chain: Chain { is_chain_to_lot(events, delivery, chain.positions, lot) }
    }

  has_first_cause_if_reached(events, deliveries, :lot(lot))
}

// Only a pack or a relabel can affect a lot, so each lot in a recall has weights to report.
pub proof fn affected_lot_counts_as_packed(events: [Event], deliveries: [Str], lot: Str, end: Int) {
  decreases end
  claim if first_cause_before(events, deliveries, :lot(lot), end) is not none {
    counts_as_packed(events, lot)
  }

  if 0 < end <= events.size {
    first_cause_steps(events, deliveries, :lot(lot), end - 1)
    affected_lot_counts_as_packed(events, deliveries, lot, end - 1)
  }
}
