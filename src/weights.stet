// How much of a lot was packed, and where it went (R8).

// A sum of weights. It has 128 bits so that no journal that fits in memory can overflow it.
pub type Total = i128

pub type Weights {
  pub readonly packed: Total,
  pub readonly reworked: Total,
  pub readonly destroyed: Total,
}
  // P3: reworked never passes packed.
  claim 0 <= @reworked <= @packed

  // P7: no weight is negative, and nor is the stock.
  claim @destroyed >= 0 and @reworked + @destroyed <= @packed

pub fn Weights.new() -> Weights { Weights { packed: 0, reworked: 0, destroyed: 0 } }

pub fn Weights.left(self) -> Total {
  claim result == @packed - @reworked
  claim result >= 0

  @packed - @reworked
}

pub fn Weights.stock(self) -> Total {
  claim @packed == @reworked + @destroyed + result
  claim result >= 0

  @left() - @destroyed
}

pub fn Weights.pack(edit self, kg: Int) {
  require kg > 0
  proved require @packed + kg < 1 << 127
  claim @packed == old @packed + kg and @reworked == old @reworked
  claim @destroyed == old @destroyed

  @packed += kg
}

// Returns whether the rework is allowed. These claims are P3.
pub fn Weights.rework(edit self, kg: Int) -> Bool {
  require kg > 0
  claim never panics
  claim result == (kg <= (old self).stock())
  claim @reworked == if result { old @reworked + kg } else { old @reworked }
  claim @packed == old @packed and @destroyed == old @destroyed

  if kg > @stock() { return false }
  @reworked += kg
  true
}

// Returns whether it's allowed.
pub fn Weights.destroy(edit self, kg: Int) -> Bool {
  require kg > 0
  claim result == (kg <= (old self).stock())
  claim @destroyed == if result { old @destroyed + kg } else { old @destroyed }
  claim @packed == old @packed and @reworked == old @reworked

  if kg > @stock() { return false }
  @destroyed += kg
  true
}

test "all that is left may be reworked, and no more" {
  var lot = Weights()
  lot.pack(500)
  expect not lot.rework(501) and lot.left() == 500
  expect lot.rework(200) and lot.rework(300) and lot.left() == 0
  expect not lot.rework(1)
  lot.pack(1)
  expect lot.rework(1) and lot == Weights { packed: 501, reworked: 501, destroyed: 0 }
}

test "destroyed flour leaves the stock, but still counts as left" {
  var lot = Weights()
  lot.pack(500)
  expect not lot.destroy(501) and lot.destroy(200)
  expect lot.stock() == 300 and lot.left() == 500
  expect not lot.rework(301) and lot.rework(100)
  expect not lot.destroy(201) and lot.destroy(200) and lot.stock() == 0
}

test "totals stay exact past 64 bits" {
  var lot = Weights()
  for _ in 0..3 { lot.pack(Int.max_value()) }
  expect "{lot.left()}" == "27670116110564327421"
}
