// What one customer has had of one lot (R8).
part shipments_proof

import ./events { Action, Event }
import ./terms { dispatched_kg, first_dispatch, is_sent, last_dispatch, returned_kg }
import ./weights { Total }

// `first` and `last` are the first and last dispatch, as positions in the list of events.
pub type Shipment {
  pub readonly first: Size,
  pub readonly last: Size,
  pub readonly dispatched: Total,
  pub readonly returned: Total,
}
  // P7: a customer's out is never negative.
  claim 0 <= @returned <= @dispatched

pub fn Shipment.new(first: Size) -> Shipment {
  Shipment { first, last: first, dispatched: 0, returned: 0 }
}

pub fn Shipment.out(self) -> Total {
  claim result == @dispatched - @returned

  @dispatched - @returned
}

pub fn Shipment.dispatch(edit self, kg: Int, position: Size) {
  require kg > 0
  proved require @dispatched + kg < 1 << 127
  claim self == Shipment { ..old self, last: position, dispatched: @dispatched }
  claim @dispatched == old @dispatched + kg

  @dispatched += kg
  @last = position
}

// Returns whether the return is allowed.
pub fn Shipment.take_back(edit self, kg: Int) -> Bool {
  require kg > 0
  claim result == (kg <= (old self).out())
  claim self == Shipment { ..old self, returned: @returned }
  claim @returned == if result { old @returned + kg } else { old @returned }

  if kg > @out() { return false }
  @returned += kg
  true
}

test "a customer may return all that is out, and no more" {
  var shipment = Shipment(3)
  shipment.dispatch(300, 3)
  expect not shipment.take_back(301) and shipment.take_back(100) and shipment.out() == 200
  shipment.dispatch(50, 7)
  expect not shipment.take_back(251) and shipment.take_back(250)
  expect shipment == Shipment { first: 3, last: 7, dispatched: 350, returned: 350 }
}
