// Finds every delivery that affects one lot.
//
// Tracing each delivery forward would take a pass for each. This takes one pass in all, from the
// last event to the first. Here a relabel to the lot counts as a pack (R13).
part origins_proof

import ./events { Event, Place }
import ./terms { cause_before, cleans_out, earlier_of, puts_into, receives, takes_from }

// Returns each delivery that affects the lot, with the position of the lot's cause (R7).
pub fn deliveries_in(events: [Event], lot: Str) -> Map<Str, Size> {
  from events

  // These are the same causes that `tracing.affected_by` claims, so `back` agrees with `forward`.
  claim every delivery: Str {
    result.get(delivery) == cause_before(events, delivery, :lot(lot), events.size)
  } by {
    passes_agree(events, lot, delivery)
  }

  // For wheat that's in a place at this point in the journal, the first pack that would bring it
  // into the lot. A place is left out if there's no such pack.
  var first_packs = Map<Place, Size>(), causes = Map<Str, Size>()
  for position, event in reverse events {
    invariant every place: Place {
      first_packs.get(place) == first_pack(events, lot, place, position)
    }

    invariant every delivery: Str {
      causes.get(delivery) == first_pack_of(events, lot, delivery, position)
    }

    if event.action is :clean(bin, :complete) {
      first_packs.swap_remove(:bin(bin))
    } else if event.action is :receive(delivery, bin, _) {
      if first_packs.get(:bin(bin)) is some(pack) { keep_earliest(edit causes, delivery, pack) }
    } else if event.action.transfer() is some(transfer) {
      onward = if transfer.target == :lot(lot) {
        position
      } else {
        first_packs.get(transfer.target)
      }

      if onward is some(pack) { keep_earliest(edit first_packs, transfer.source, pack) }
    }
  }

  causes
}

fn keep_earliest<K: Key + Copy>(edit positions: Map<K, Size>, key: K, position: Size) {
  from key

  edit earliest = positions.get_or_insert(key, position)
  earliest = min(earliest, position)
}
