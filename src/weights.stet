// A lot's packed and reworked weights (R8).

// A sum of weights. It has 128 bits so that no journal that fits in memory can overflow it.
pub type Total = i128

pub type Weights { pub readonly packed: Total, pub readonly reworked: Total }
  // P3: reworked never passes packed.
  claim 0 <= @reworked <= @packed

pub fn Weights.new() -> Weights { Weights { packed: 0, reworked: 0 } }

pub fn Weights.left(self) -> Total {
  claim result == @packed - @reworked
  claim result >= 0

  @packed - @reworked
}

pub fn Weights.pack(edit self, kg: Int) {
  require kg > 0
  proved require @packed + kg < 1 << 127
  claim @packed == old @packed + kg and @reworked == old @reworked

  @packed += kg
}

// Returns whether the rework is allowed. These claims are P3.
pub fn Weights.rework(edit self, kg: Int) -> Bool {
  require kg > 0
  claim never panics
  claim result == (kg <= old @packed - old @reworked)
  claim @reworked == if result { old @reworked + kg } else { old @reworked }
  claim @packed == old @packed

  if kg > @left() { return false }
  @reworked += kg
  true
}

test "all that is left may be reworked, and no more" {
  var lot = Weights()
  lot.pack(500)
  expect not lot.rework(501) and lot.left() == 500
  expect lot.rework(200) and lot.rework(300) and lot.left() == 0
  expect not lot.rework(1)
  lot.pack(1)
  expect lot.rework(1) and lot == Weights { packed: 501, reworked: 501 }
}

test "totals stay exact past 64 bits" {
  var lot = Weights()
  for _ in 0..3 { lot.pack(Int.max_value()) }
  expect "{lot.left()}" == "27670116110564327421"
}
