// Shows that the backward pass finds the causes that R7 defines going forward.
part of origins

// The first pack or relabel that would bring wheat into the lot, if it were in the place just
// before `start`.
spec fn first_arrival(events: [Event], lot: Str, place: Place, start: Int) -> Int? {
  decreases events.size - start
  claim if result is some(arrival) { start <= arrival < events.size }

  if not 0 <= start < events.size { return none }
  action = events[start].action
  if cleans_out(action, place) { return none }

  by_staying = first_arrival(events, lot, place, start + 1)
  if takes_from(action) != place { return by_staying }
  target = puts_into(action) else return by_staying
  if target == :lot(lot) {
    start
  } else {
    earlier_of(by_staying, first_arrival(events, lot, target, start + 1))
  }
}

// The first event that brings the lot some wheat of the delivery that's received from `start` on.
spec fn first_arrival_of(events: [Event], lot: Str, delivery: Str, start: Int) -> Int? {
  decreases events.size - start

  if not 0 <= start < events.size { return none }
  later = first_arrival_of(events, lot, delivery, start + 1)
  action = events[start].action
  if receives(action, delivery) and puts_into(action) is some(bin) {
    earlier_of(later, first_arrival(events, lot, bin, start + 1))
  } else {
    later
  }
}

// Whether there's a position, and it's no later than `limit`.
spec fn is_by(position: Int?, limit: Int) -> Bool { position is some(at) and at <= limit }

proof fn lot_keeps_cause(events: [Event], lot: Str, delivery: Str, start: Int) {
  require 0 <= start <= events.size
  decreases events.size - start
  claim if cause_before(events, delivery, :lot(lot), start) is some(cause) {
    cause_before(events, delivery, :lot(lot), events.size) == cause
  }

  if start < events.size { lot_keeps_cause(events, lot, delivery, start + 1) }
}

// If the place is affected, then so is the lot, by the time of that place's first arrival.
proof fn first_arrival_affects(events: [Event], lot: Str, delivery: Str, place: Place, start: Int) {
  require 0 <= start <= events.size
  decreases events.size - start
  claim if cause_before(events, delivery, place, start) is not none
      and first_arrival(events, lot, place, start) is some(arrival) {
    is_by(cause_before(events, delivery, :lot(lot), events.size), arrival)
  }

  if start < events.size {
    lot_keeps_cause(events, lot, delivery, start + 1)
    first_arrival_affects(events, lot, delivery, place, start + 1)
    if puts_into(events[start].action) is some(target) {
      first_arrival_affects(events, lot, delivery, target, start + 1)
    }
  }
}

// The backward pass never finds an arrival that's too early.
proof fn found_arrival_affects(events: [Event], lot: Str, delivery: Str, start: Int) {
  require 0 <= start <= events.size
  decreases events.size - start
  claim if first_arrival_of(events, lot, delivery, start) is some(arrival) {
    is_by(cause_before(events, delivery, :lot(lot), events.size), arrival)
  }

  if start < events.size {
    found_arrival_affects(events, lot, delivery, start + 1)
    if puts_into(events[start].action) is some(bin) {
      first_arrival_affects(events, lot, delivery, bin, start + 1)
    }
  }
}

proof fn earlier_start_finds_more(events: [Event], lot: Str, delivery: Str, start: Int) {
  require 0 <= start <= events.size
  decreases start
  claim if first_arrival_of(events, lot, delivery, start) is some(arrival) {
    is_by(first_arrival_of(events, lot, delivery, 0), arrival)
  }

  if start > 0 { earlier_start_finds_more(events, lot, delivery, start - 1) }
}

// The backward pass misses nothing: it carries an affected place's first arrival to a receive.
proof fn first_arrival_is_found(events: [Event], lot: Str, delivery: Str, place: Place, end: Int) {
  require 0 <= end <= events.size
  decreases end

  spec found = first_arrival_of(events, lot, delivery, 0)
  claim if cause_before(events, delivery, place, end) is not none
      and first_arrival(events, lot, place, end) is some(arrival) {
    is_by(found, arrival)
  }

  claim if place == :lot(lot) and cause_before(events, delivery, place, end) is some(cause) {
    is_by(found, cause)
  }

  if end > 0 {
    earlier_start_finds_more(events, lot, delivery, end - 1)
    first_arrival_is_found(events, lot, delivery, place, end - 1)
    if takes_from(events[end - 1].action) is some(source) {
      first_arrival_is_found(events, lot, delivery, source, end - 1)
    }
  }
}

proof fn passes_agree(events: [Event], lot: Str, delivery: Str) {
  claim first_arrival_of(events, lot, delivery, 0)
    == cause_before(events, delivery, :lot(lot), events.size)

  found_arrival_affects(events, lot, delivery, 0)
  first_arrival_is_found(events, lot, delivery, :lot(lot), events.size)
}
