// What one customer has had of one lot (R8).
import ./events { Action, Event }
import ./terms { dispatched_kg, first_dispatch, is_sent, last_dispatch, returned_kg }
import ./weights { Total }

// `first` and `last` are the first and last dispatch, as positions in the list of events.
pub type Shipment {
  pub readonly first: Size,
  pub readonly last: Size,
  pub readonly dispatched: Total,
  pub readonly returned: Total,
}
  // P7: a customer's out is never negative.
  claim 0 <= @returned <= @dispatched

pub fn Shipment.new(first: Size) -> Shipment {
  Shipment { first, last: first, dispatched: 0, returned: 0 }
}

pub fn Shipment.out(self) -> Total {
  claim result == @dispatched - @returned

  @dispatched - @returned
}

pub fn Shipment.dispatch(edit self, kg: Int, position: Size) {
  require kg > 0
  proved require @dispatched + kg < 1 << 127
  claim self == Shipment { ..old self, last: position, dispatched: @dispatched }
  claim @dispatched == old @dispatched + kg

  @dispatched += kg
  @last = position
}

// Returns whether the return is allowed.
pub fn Shipment.take_back(edit self, kg: Int) -> Bool {
  require kg > 0
  claim result == (kg <= (old self).out())
  claim self == Shipment { ..old self, returned: @returned }
  claim @returned == if result { old @returned + kg } else { old @returned }

  if kg > @out() { return false }
  @returned += kg
  true
}

// Whether this is what the events say of the lot and the customer. None means never dispatched.
pub spec fn is_shipment_of(shipment: Shipment?, events: [Event], lot: Str, customer: Str) -> Bool {
  (shipment is not none) == is_sent(events, lot, customer)
    and shipment?.first == first_dispatch(events, lot, customer)
    and shipment?.last == last_dispatch(events, lot, customer)
    and (shipment?.dispatched else 0) == dispatched_kg(events, lot, customer)
    and (shipment?.returned else 0) == returned_kg(events, lot, customer)
}

// Whether the action at `position` changes this shipment from `before` to `after`.
pub spec fn is_step(
  before: Shipment?,
  after: Shipment?,
  action: Action,
  position: Int,
  lot: Str,
  customer: Str,
) -> Bool {
  match action {
    :dispatch(name, to, kg) if name == lot and to == customer => after is some(now)
      and now.first == (before?.first else position)
      and now.last == position
      and now.dispatched == (before?.dispatched else 0) + kg
      and now.returned == (before?.returned else 0)
    :take_back(by, name, kg) if name == lot and by == customer => before is some(was)
      and after is some(now)
      and now.first == was.first
      and now.last == was.last
      and now.dispatched == was.dispatched
      and now.returned == was.returned + kg
    else => after == before
  }
}

pub proof fn step_keeps_up(
  before: Shipment?,
  after: Shipment?,
  events: [Event],
  event: Event,
  lot: Str,
  customer: Str,
) {
  require is_shipment_of(before, events, lot, customer)
  require is_step(before, after, event.action, events.size, lot, customer)
  claim is_shipment_of(after, events + [event], lot, customer)
}

test "a customer may return all that is out, and no more" {
  var shipment = Shipment(3)
  shipment.dispatch(300, 3)
  expect not shipment.take_back(301) and shipment.take_back(100) and shipment.out() == 200
  shipment.dispatch(50, 7)
  expect not shipment.take_back(251) and shipment.take_back(250)
  expect shipment == Shipment { first: 3, last: 7, dispatched: 350, returned: 350 }
}
