// Shows that a shipment which is updated for each event is what the events say it should be.
part of shipments

// Whether this is what the events say of the lot and the customer. None means never dispatched.
pub spec fn is_shipment_of(shipment: Shipment?, events: [Event], lot: Str, customer: Str) -> Bool {
  (shipment is not none) == is_sent(events, lot, customer)
    and shipment?.first == first_dispatch(events, lot, customer)
    and shipment?.last == last_dispatch(events, lot, customer)
    and (shipment?.dispatched else 0) == dispatched_kg(events, lot, customer)
    and (shipment?.returned else 0) == returned_kg(events, lot, customer)
}

// Whether the action at `position` changes this shipment from `before` to `after`.
pub spec fn is_step(
  before: Shipment?,
  after: Shipment?,
  action: Action,
  position: Int,
  lot: Str,
  customer: Str,
) -> Bool {
  match action {
    :dispatch(name, to, kg) if name == lot and to == customer => after is some(now)
      and now.first == (before?.first else position)
      and now.last == position
      and now.dispatched == (before?.dispatched else 0) + kg
      and now.returned == (before?.returned else 0)
    :take_back(by, name, kg) if name == lot and by == customer => before is some(was)
      and after is some(now)
      and now.first == was.first
      and now.last == was.last
      and now.dispatched == was.dispatched
      and now.returned == was.returned + kg
    else => after == before
  }
}

pub proof fn step_keeps_up(
  before: Shipment?,
  after: Shipment?,
  events: [Event],
  event: Event,
  lot: Str,
  customer: Str,
) {
  require is_shipment_of(before, events, lot, customer)
  require is_step(before, after, event.action, events.size, lot, customer)
  claim is_shipment_of(after, events + [event], lot, customer)
}
