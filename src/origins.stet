// Finds every delivery that affects one lot.
//
// Tracing each delivery forward would take a pass for each. This takes one pass in all, from the
// last event to the first.
part origins_proof

import ./events { Event, Place }
import ./terms { cause_before, cleans_out, earlier_of, puts_into, receives, takes_from }

// Returns each delivery that affects the lot, with the position of the lot's cause (R7).
pub fn deliveries_in(events: [Event], lot: Str) -> Map<Str, Size> {
  from events

  // These are the same causes that `tracing.affected_by` claims, so `back` agrees with `forward`.
  claim every delivery: Str {
    result.get(delivery) == cause_before(events, delivery, :lot(lot), events.size)
  } by {
    passes_agree(events, lot, delivery)
  }

  // For wheat that's in a place at this point in the journal, the first pack or relabel that would
  // bring it into the lot. A place is left out if there's no such event.
  var first_arrivals = Map<Place, Size>(), causes = Map<Str, Size>()
  for position, event in reverse events {
    invariant every place: Place {
      first_arrivals.get(place) == first_arrival(events, lot, place, position)
    }

    invariant every delivery: Str {
      causes.get(delivery) == first_arrival_of(events, lot, delivery, position)
    }

    if event.action is :clean(bin, :complete) {
      first_arrivals.swap_remove(:bin(bin))
    } else if event.action is :receive(delivery, bin, _) {
      if first_arrivals.get(:bin(bin)) is some(arrival) {
        keep_earliest(edit causes, delivery, arrival)
      }
    } else if event.action.transfer() is some(transfer) {
      onward = if transfer.target == :lot(lot) {
        position
      } else {
        first_arrivals.get(transfer.target)
      }

      if onward is some(arrival) { keep_earliest(edit first_arrivals, transfer.source, arrival) }
    }
  }

  causes
}

fn keep_earliest<K: Key + Copy>(edit positions: Map<K, Size>, key: K, position: Size) {
  from key

  edit earliest = positions.get_or_insert(key, position)
  earliest = min(earliest, position)
}
