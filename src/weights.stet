// How much of a lot was packed, and where it went (R8).

// A sum of weights. It has 128 bits so that no journal that fits in memory can overflow it.
pub type Total = i128

// None of one lot's sums can pass this, since a list has at most 2^48 events and a weight is below
// 2^30. So a sum over a list of lots fits in a Total too. Only proofs use it.
pub const max_lot_kg: Total = 1 << 78

pub type Weights {
  pub readonly packed: Total,
  pub readonly reworked: Total,
  pub readonly destroyed: Total,
  pub readonly out: Total,
}
  // P3: reworked never passes packed.
  claim 0 <= @reworked <= @packed

  // P7: no weight is negative, and nor is the stock.
  claim @destroyed >= 0 and @out >= 0 and @reworked + @destroyed + @out <= @packed

pub fn Weights.new() -> Weights { Weights { packed: 0, reworked: 0, destroyed: 0, out: 0 } }

pub fn Weights.left(self) -> Total {
  claim result == @packed - @reworked
  claim result >= 0

  @packed - @reworked
}

pub fn Weights.stock(self) -> Total {
  claim @packed == @reworked + @destroyed + @out + result
  claim result >= 0

  @left() - @destroyed - @out
}

// Flour that's relabelled to this lot counts as packed too (R8).
pub fn Weights.pack(edit self, kg: Int) {
  require kg > 0
  proved require @packed + kg < 1 << 127
  claim @packed == old @packed + kg and @reworked == old @reworked
  claim @destroyed == old @destroyed and @out == old @out

  @packed += kg
}

// Adds in another lot's weights, for a total.
pub fn Weights.add(edit self, other: Weights) {
  proved require @packed + other.packed < 1 << 127

  @packed += other.packed
  @reworked += other.reworked
  @destroyed += other.destroyed
  @out += other.out
}

// Flour that's reworked, or relabelled from this lot, counts in `reworked` (R8). Returns whether
// that much may be taken. These claims are P3.
pub fn Weights.rework_or_relabel(edit self, kg: Int) -> Bool {
  require kg > 0
  claim never panics
  claim result == (kg <= (old self).stock())
  claim @reworked == if result { old @reworked + kg } else { old @reworked }
  claim @packed == old @packed and @destroyed == old @destroyed and @out == old @out

  if kg > @stock() { return false }
  @reworked += kg
  true
}

// Returns whether the dispatch is allowed.
pub fn Weights.dispatch(edit self, kg: Int) -> Bool {
  require kg > 0
  claim result == (kg <= (old self).stock())
  claim @out == if result { old @out + kg } else { old @out }
  claim @packed == old @packed and @reworked == old @reworked and @destroyed == old @destroyed

  if kg > @stock() { return false }
  @out += kg
  true
}

// The limit on a return is the customer's own out, so the caller checks it.
pub fn Weights.take_back(edit self, kg: Int) {
  require kg > 0
  proved require kg <= @out
  claim @out == old @out - kg
  claim @packed == old @packed and @reworked == old @reworked and @destroyed == old @destroyed

  @out -= kg
}

// Returns whether that much may be destroyed.
pub fn Weights.destroy(edit self, kg: Int) -> Bool {
  require kg > 0
  claim result == (kg <= (old self).stock())
  claim @destroyed == if result { old @destroyed + kg } else { old @destroyed }
  claim @packed == old @packed and @reworked == old @reworked and @out == old @out

  if kg > @stock() { return false }
  @destroyed += kg
  true
}

test "all of the stock may be reworked, and no more" {
  var lot = Weights()
  lot.pack(500)
  expect not lot.rework_or_relabel(501) and lot.left() == 500
  expect lot.rework_or_relabel(200) and lot.rework_or_relabel(300) and lot.left() == 0
  expect not lot.rework_or_relabel(1)
  lot.pack(1)
  expect lot.rework_or_relabel(1)
    and lot == Weights { packed: 501, reworked: 501, destroyed: 0, out: 0 }
}

test "destroyed flour leaves the stock, but still counts as left" {
  var lot = Weights()
  lot.pack(500)
  expect not lot.destroy(501) and lot.destroy(200)
  expect lot.stock() == 300 and lot.left() == 500
  expect not lot.rework_or_relabel(301) and lot.rework_or_relabel(100)
  expect not lot.destroy(201) and lot.destroy(200) and lot.stock() == 0
}

test "dispatched flour leaves the stock until it's returned" {
  var lot = Weights()
  lot.pack(500)
  expect not lot.dispatch(501) and lot.dispatch(500)
  expect lot.stock() == 0 and lot.left() == 500
  lot.take_back(200)
  expect lot.out == 300 and not lot.rework_or_relabel(201) and lot.rework_or_relabel(200)
}

test "totals stay exact past 64 bits" {
  var lot = Weights()
  for _ in 0..3 { lot.pack(Int.max_value()) }
  expect "{lot.left()}" == "27670116110564327421"
}
