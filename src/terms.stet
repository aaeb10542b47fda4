// The terms of SPEC.md's promises, for claims to use. They call nothing of the program's, so that
// a slip in the code can't change what's claimed of it.
import ./events { Action, Event, Place }

pub spec fn receives(action: Action, delivery: Str) -> Bool {
  action is :receive(received, _, _) and received == delivery
}

pub spec fn receives_any(action: Action, deliveries: [Str]) -> Bool {
  action is :receive(received, _, _) and deliveries.has(received)
}

pub spec fn takes_from(action: Action) -> Place? {
  match action {
    :move(bin, _, _) | :pack(bin, _, _) => :bin(bin)
    :rework(lot, _, _) | :relabel(lot, _, _) => :lot(lot)
    :declare(_) | :receive(_, _, _) | :clean(_, _) => none
    :dispatch(_, _, _) | :take_back(_, _, _) | :destroy(_, _) => none
  }
}

pub spec fn puts_into(action: Action) -> Place? {
  match action {
    :receive(_, bin, _) | :move(_, bin, _) | :rework(_, bin, _) => :bin(bin)
    :pack(_, lot, _) | :relabel(_, lot, _) => :lot(lot)
    :declare(_) | :clean(_, _) => none
    :dispatch(_, _, _) | :take_back(_, _, _) | :destroy(_, _) => none
  }
}

pub spec fn cleans_out(action: Action, place: Place) -> Bool {
  action is :clean(bin, :complete) and place == :bin(bin)
}

pub spec fn is_in_line_order(events: [Event]) -> Bool {
  every i in 1..events.size { events[i - 1].line < events[i].line }
}

// Whether the event at `position` puts into the place, and no later event before `end` is a
// complete cleanout of it.
pub spec fn stays_in(events: [Event], position: Int, place: Place, end: Int) -> Bool {
  0 <= position < end <= events.size
    and puts_into(events[position].action) == place
    and every between in position + 1..end { not cleans_out(events[between].action, place) }
}

// Whether the later event takes from the very place that the earlier one put into, with no
// complete cleanout of it between the two.
pub spec fn follows(events: [Event], earlier: Int, later: Int) -> Bool {
  0 <= later < events.size
    and takes_from(events[later].action) is some(place)
    and stays_in(events, earlier, place, later)
}

// Whether these positions start at a receive of the delivery, and each follows the one before.
pub spec fn is_chain(events: [Event], delivery: Str, chain: [Int]) -> Bool {
  chain.size > 0
    and 0 <= chain[0] < events.size
    and receives(events[chain[0]].action, delivery)
    and every i in 1..chain.size { follows(events, chain[i - 1], chain[i]) }
}

// P1's chain, which ends with a pack or a relabel into the lot.
pub spec fn is_chain_to_lot(events: [Event], delivery: Str, chain: [Int], lot: Str) -> Bool {
  is_chain(events, delivery, chain)
    and events.get(chain[chain.size - 1]) is some(last)
    and counts_as_packing(last.action, lot)
}

// A chain whose wheat is still in the place just before the event at `end`.
pub spec fn reaches(events: [Event], delivery: Str, chain: [Int], place: Place, end: Int) -> Bool {
  is_chain(events, delivery, chain) and stays_in(events, chain[chain.size - 1], place, end)
}

// A list of any length, for an `any` to range over.
pub spec data Chain { positions: List<Int> }

// R7: the position of the place's cause just before the event at `end`, if it's affected then.
pub spec fn cause_before(events: [Event], delivery: Str, place: Place, end: Int) -> Int? {
  decreases end
  claim if result is some(cause) { 0 <= cause < end }

  if not 0 < end <= events.size { return none }
  last = end - 1
  action = events[last].action
  if cleans_out(action, place) { return none }
  if cause_before(events, delivery, place, last) is some(cause) { return cause }

  is_from_affected =
    takes_from(action) is some(source) and cause_before(events, delivery, source, last) is not none
  if puts_into(action) == place and (receives(action, delivery) or is_from_affected) {
    last
  } else {
    none
  }
}

pub spec fn earlier_of(a: Int?, b: Int?) -> Int? {
  if a is some(x) and b is some(y) { min(x, y) } else if a is none { b } else { a }
}

// R12: the earliest of these deliveries' causes, or none if none of them affects the place.
pub spec fn first_cause_before(events: [Event], deliveries: [Str], place: Place, end: Int) -> Int? {
  decreases deliveries.size
  claim if result is some(cause) { 0 <= cause < end <= events.size }

  last = try deliveries.last()
  others = deliveries[..deliveries.size - 1]
  earlier_of(first_cause_before(events, others, place, end), cause_before(events, last, place, end))
}

// R9: the cause, as it stood just before the event at `position`, of the place that it took from.
pub spec fn source_cause_at(events: [Event], delivery: Str, position: Int) -> Int? {
  event = try events.get(position)
  cause_before(events, delivery, try takes_from(event.action), position)
}

// R9: the chain that steps back from the event at `position`, oldest first.
pub spec fn chain_from(events: [Event], delivery: Str, position: Int) -> [Int] {
  decreases position
  claim result.size > 0 and result[result.size - 1] == position

  cause = source_cause_at(events, delivery, position) else return [position]
  chain_from(events, delivery, cause) + [position]
}

// R13: a relabel counts as packing its TO.
pub spec fn counts_as_packing(action: Action, lot: Str) -> Bool {
  action is :pack(_, packed, _) | :relabel(_, packed, _) and packed == lot
}

// R8: the sum of the lot's pack weights, and of what was relabelled to it.
pub spec fn packed_kg(events: [Event], lot: Str) -> Int {
  claim result <= events.size * 1_000_000_000

  events.sum(event => match event.action {
    :pack(_, name, kg) | :relabel(_, name, kg) if name == lot => kg
    else => 0
  })
}

// R8: the sum of the lot's rework weights, and of what was relabelled from it.
pub spec fn reworked_kg(events: [Event], lot: Str) -> Int {
  events.sum(event => match event.action {
    :rework(name, _, kg) | :relabel(name, _, kg) if name == lot => kg
    else => 0
  })
}

pub spec fn left_kg(events: [Event], lot: Str) -> Int {
  packed_kg(events, lot) - reworked_kg(events, lot)
}

// R8: the sum of the lot's destroy weights.
pub spec fn destroyed_kg(events: [Event], lot: Str) -> Int {
  events.sum(event => if event.action is :destroy(name, kg) and name == lot { kg } else { 0 })
}

pub spec fn dispatches(action: Action, lot: Str, customer: Str) -> Bool {
  action is :dispatch(sent, to, _) and sent == lot and to == customer
}

pub spec fn is_sent(events: [Event], lot: Str, customer: Str) -> Bool {
  events.any(event => dispatches(event.action, lot, customer))
}

// The position of the first dispatch of the lot to the customer.
pub spec fn first_dispatch(events: [Event], lot: Str, customer: Str) -> Int? {
  events.find_where(event => dispatches(event.action, lot, customer))
}

pub spec fn last_dispatch(events: [Event], lot: Str, customer: Str) -> Int? {
  events.find_last_where(event => dispatches(event.action, lot, customer))
}

pub spec fn dispatched_kg(events: [Event], lot: Str, customer: Str) -> Int {
  claim 0 <= result <= events.size * 1_000_000_000

  events.sum(event => match event.action {
    :dispatch(name, to, kg) if name == lot and to == customer => kg
    else => 0
  })
}

pub spec fn returned_kg(events: [Event], lot: Str, customer: Str) -> Int {
  events.sum(event => match event.action {
    :take_back(by, name, kg) if name == lot and by == customer => kg
    else => 0
  })
}

// R8: a customer's out for a lot.
pub spec fn customer_out_kg(events: [Event], lot: Str, customer: Str) -> Int {
  dispatched_kg(events, lot, customer) - returned_kg(events, lot, customer)
}

// R8: a lot's out, over all of its customers.
pub spec fn out_kg(events: [Event], lot: Str) -> Int {
  events.sum(event => out_change(event.action, lot))
}

pub spec fn out_change(action: Action, lot: Str) -> Int {
  match action {
    :dispatch(name, _, kg) if name == lot => kg
    :take_back(_, name, kg) if name == lot => -kg
    else => 0
  }
}

pub spec fn stock_kg(events: [Event], lot: Str) -> Int {
  packed_kg(events, lot)
    - reworked_kg(events, lot)
    - destroyed_kg(events, lot)
    - out_kg(events, lot)
}

// R8: the lot whose stock the action takes from, and how much it takes.
pub spec fn takes_stock(action: Action) -> (Str, Int)? {
  match action {
    :rework(lot, _, kg) | :dispatch(lot, _, kg) | :destroy(lot, kg) | :relabel(lot, _, kg) =>
      (lot, kg)
    :take_back(_, _, _) => none
    :declare(_) | :receive(_, _, _) | :move(_, _, _) | :pack(_, _, _) | :clean(_, _) => none
  }
}

pub spec fn counts_as_packed(events: [Event], lot: Str) -> Bool {
  events.any(event => counts_as_packing(event.action, lot))
}

pub spec fn is_declared(events: [Event], bin: Str) -> Bool {
  events.any(event => event.action is :declare(declared) and declared == bin)
}

pub spec fn is_received(events: [Event], delivery: Str) -> Bool {
  events.any(event => receives(event.action, delivery))
}
