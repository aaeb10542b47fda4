// Follows deliveries forward through the events (R2 to R7, and R14).
//
// Their wheat is followed as one, so any number of them take a single pass (R12).
part tracing_proof

import ./events { Action, Event, Place }
import ./terms {
  Chain, cause_before, chain_from, cleans_out, counts_as_packed, first_cause_before, is_chain,
  is_chain_to_lot, puts_into, reaches, receives, receives_any, source_cause_at, stays_in,
  takes_from,
}

// The bins and lots that some deliveries affect. Each has its earliest cause (R7), as a position
// in the list of events.
pub type Affected = Map<Place, Size>

// Applies the event at `position`.
pub fn step(edit affected: Affected, deliveries: Set<Str>, action: Action, position: Size) {
  from action

  spec before = old affected
  spec is_from_affected = takes_from(action) is some(source) and before.has(source)
  spec brings_wheat =
    (action is :receive(delivery, _, _) and deliveries.has(delivery)) or is_from_affected

  // P2, for bins and then for lots.
  claim every name: Str {
    bin = Place.bin(name)
    is_reached = brings_wheat and puts_into(action) == bin
    affected.has(bin) == (not cleans_out(action, bin) and (before.has(bin) or is_reached))
  }

  claim every name: Str {
    lot = Place.lot(name)
    is_reached_by_pack =
      action is :pack(bin, packed, _) and packed == name and before.has(:bin(bin))
    is_reached_by_relabel =
      action is :relabel(from, to, _) and to == name and before.has(:lot(from))
    affected.has(lot) == (before.has(lot) or is_reached_by_pack or is_reached_by_relabel)
  }

  // R7: this event is the cause of what it newly affects, and a repeat changes no cause.
  claim every place, cause in affected { cause == (before.get(place) else position) }

  if action is :clean(bin, :complete) {
    affected.swap_remove(:bin(bin))
  } else if reached_place(affected, deliveries, action) is some(place) and not affected.has(place) {
    affected[place] = position
  }
}

// Returns the place that the action may put some of the deliveries' wheat into.
fn reached_place(affected: Affected, deliveries: Set<Str>, action: Action) -> Place? {
  from action

  if action is :receive(received, bin, _) and deliveries.has(received) { return :bin(bin) }
  transfer = try action.transfer()
  if affected.has(transfer.source) { transfer.target } else { none }
}

// Returns what any of the deliveries affects after all of the events.
pub fn affected_by(events: [Event], deliveries: [Str]) -> Affected {
  from events

  // P1: a lot is affected exactly when a chain of events links it to one of the deliveries.
  claim every lot: Str {
    result.has(:lot(lot)) == any delivery in deliveries {
      any chain: Chain { is_chain_to_lot(events, delivery, chain.positions, lot) }
    }
  } by {
    lot_has_first_cause_if_chained(events, deliveries, lot)
  }

  // So is a bin, if it has had no complete cleanout since the chain's last event.
  claim every bin: Str {
    result.has(:bin(bin)) == any delivery in deliveries {
      any chain: Chain {
        reaches(events, delivery, chain.positions, :bin(bin), events.size)
      }
    }
  } by {
    has_first_cause_if_reached(events, deliveries, :bin(bin))
  }

  claim has_causes(result, events, deliveries, events.size)

  suspects = Set.of(deliveries)
  var affected = Affected()
  for position, event in events {
    invariant has_causes(affected, events, deliveries, position)

    step(edit affected, suspects, event.action, position)
    prove every place: Place {
      affected.get(place) == first_cause_before(events, deliveries, place, position + 1)
    } by {
      first_cause_steps(events, deliveries, place, position)
    }
  }

  affected
}

// Returns the positions of R9's chain, oldest first, or none if the lot is unaffected.
pub fn chain_to(events: [Event], delivery: Str, lot: Str) -> List<Int>? {
  spec lot_cause = cause_before(events, delivery, :lot(lot), events.size)
  claim (result is none) == (lot_cause is none)
  claim if result is some(chain) and lot_cause is some(cause) {
    chain == chain_from(events, delivery, cause)
  }

  // Whatever R9 says, the chain is never false evidence.
  claim if result is some(chain) { is_chain_to_lot(events, delivery, chain, lot) } by {
    cause_has_chain(events, delivery, :lot(lot), events.size)
  }

  suspects = Set.of([delivery])

  // A cleanout can change a bin's cause later, so each event keeps its source's cause as it stood.
  var affected = Affected(), source_causes = List<Size?>()
  for position, event in events {
    invariant has_causes(affected, events, [delivery], position)
    invariant source_causes.size == position
    invariant every earlier in 0..position {
      source_causes[earlier] == source_cause_at(events, delivery, earlier)
    }

    source_causes.push(source_cause(affected, event.action))
    step(edit affected, suspects, event.action, position)
  }

  last = try affected.get(:lot(lot))
  var newest_first: List<Int> = [last], oldest: Size = last
  while source_causes[oldest] is some(cause) {
    invariant oldest < events.size and newest_first.last() == oldest
    invariant chain_from(events, delivery, last)
      == chain_from(events, delivery, oldest) + newest_first.reversed()[1..]

    newest_first.push(cause)
    oldest = cause
  }

  newest_first.reversed()
}

fn source_cause(affected: Affected, action: Action) -> Size? {
  transfer = try action.transfer()
  affected.get(transfer.source)
}
