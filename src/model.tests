// A slow, plain mill, written from SPEC.md's rules. It makes up valid journals, and knows what each
// command should print for them. It calls nothing of the program's.
import random

// Bins, deliveries, lots and customers share these names, which are in byte order.
pub const names: List<Text> = ["0", "B", "a", "a.1"]

// `chain` is what `why` would print, from the receive to the cause line.
data Cause { line: Int, chain: Text }

// A dispatch or a return.
data Trip { lot: Text, customer: Text, kg: Int, time: Text }

// The keys of `bins` and `lots` are (delivery, name).
pub type Mill {
  minutes_per_line: Int,
  pub readonly lines: List<Text> = [],
  pub readonly received: Set<Text> = Set(),
  pub readonly packed: Map<Text, Int> = Map(),
  reworked: Map<Text, Int> = Map(),
  destroyed: Map<Text, Int> = Map(),
  dispatches: List<Trip> = [],
  returns: List<Trip> = [],
  bins: Map<(Text, Text), Cause> = Map(),
  lots: Map<(Text, Text), Cause> = Map(),
}

// Returns a mill after about `size` random events. By default they all have the same time.
pub fn random_mill(seed: u32, size: Int, minutes_per_line: Int = 0) -> Mill {
  var mill = Mill { minutes_per_line }, rng = random.new(seed)
  for bin in names { _ = mill.record("bin {bin}") }
  for _ in 0..size {
    first = names[rng.below(names.size)]
    second = names[rng.below(names.size)]
    kg = if rng.below(4) == 0 { 1_000_000_000 } else { 1 + rng.below(3) }
    match rng.below(25) {
      0 | 1 => mill.receive(first, second, kg)
      2..=4 => if first != second { mill.move(first, second, kg) }
      5 | 6 => mill.pack(first, second, kg)
      7..=9 => if kg <= mill.stock(first) { mill.rework(first, second, kg) }
      10 | 11 => mill.clean_out(first)
      12 => _ = mill.record("clean {first} partial")
      13 => if kg <= mill.stock(first) { mill.destroy(first, kg) }
      14..=17 => if kg <= mill.stock(first) { mill.dispatch(first, second, kg) }
      18..=20 => if kg <= mill.customer_out(first, second) { mill.take_back(first, second, kg) }
      21..=23 => if first != second and kg <= mill.stock(first) { mill.relabel(first, second, kg) }
      else => mill.lines.push(if kg == 1 { "" } else { "# note" })
    }
  }

  mill
}

// The time of the next line.
fn Mill.now(self) -> Text {
  minutes = @lines.size * @minutes_per_line
  "2024-03-01T{(8 + minutes / 60).zero_pad(2)}:{(minutes % 60).zero_pad(2)}"
}

// Adds an event's line, and returns it as a chain of one.
fn Mill.record(edit self, event: Str) -> Cause {
  text = "{@now()} {event}"
  @lines.push(text)
  Cause { line: @lines.size, chain: "{@lines.size} {text}\n" }
}

fn Mill.receive(edit self, delivery: Text, bin: Text, kg: Int) {
  cause = @record("receive {delivery} {bin} {kg}")
  @received.add(delivery)
  if not @bins.has((delivery, bin)) { @bins[(delivery, bin)] = cause }
}

fn Mill.move(edit self, from: Text, to: Text, kg: Int) {
  event = @record("move {from} {to} {kg}")
  pass_on(copy @bins, from, edit @bins, to, event)
}

fn Mill.pack(edit self, bin: Text, lot: Text, kg: Int) {
  event = @record("pack {bin} {lot} {kg}")
  @packed.get_or_insert(lot, 0) += kg
  pass_on(@bins, bin, edit @lots, lot, event)
}

fn Mill.rework(edit self, lot: Text, bin: Text, kg: Int) {
  event = @record("rework {lot} {bin} {kg}")
  @reworked.get_or_insert(lot, 0) += kg
  pass_on(@lots, lot, edit @bins, bin, event)
}

fn Mill.relabel(edit self, from: Text, to: Text, kg: Int) {
  event = @record("relabel {from} {to} {kg}")
  @reworked.get_or_insert(from, 0) += kg
  @packed.get_or_insert(to, 0) += kg
  pass_on(copy @lots, from, edit @lots, to, event)
}

fn Mill.dispatch(edit self, lot: Text, customer: Text, kg: Int) {
  @dispatches.push(Trip { lot, customer, kg, time: @now() })
  _ = @record("dispatch {lot} {customer} {kg}")
}

fn Mill.take_back(edit self, lot: Text, customer: Text, kg: Int) {
  @returns.push(Trip { lot, customer, kg, time: @now() })
  _ = @record("return {customer} {lot} {kg}")
}

fn Mill.destroy(edit self, lot: Text, kg: Int) {
  _ = @record("destroy {lot} {kg}")
  @destroyed.get_or_insert(lot, 0) += kg
}

fn Mill.clean_out(edit self, bin: Text) {
  _ = @record("clean {bin} complete")
  @bins.retain((key, _) => key.1 != bin)
}

fn pass_on(
  sources: Map<(Text, Text), Cause>,
  source: Text,
  edit targets: Map<(Text, Text), Cause>,
  target: Text,
  event: Cause,
) {
  for delivery in names {
    earlier = sources.get((delivery, source)) else continue
    if targets.has((delivery, target)) { continue }
    targets[(delivery, target)] = Cause { line: event.line, chain: earlier.chain + event.chain }
  }
}

fn Mill.left(self, lot: Text) -> Int { (@packed.get(lot) else 0) - (@reworked.get(lot) else 0) }

fn trips_of(trips: [Trip], lot: Text, customer: Text) -> List<Trip> {
  trips.filter(trip => trip.lot == lot and trip.customer == customer)
}

fn Mill.customer_out(self, lot: Text, customer: Text) -> Int {
  trips_of(@dispatches, lot, customer).sum(trip => trip.kg)
    - trips_of(@returns, lot, customer).sum(trip => trip.kg)
}

fn Mill.out(self, lot: Text) -> Int { names.sum(customer => @customer_out(lot, customer)) }

fn Mill.stock(self, lot: Text) -> Int { @left(lot) - (@destroyed.get(lot) else 0) - @out(lot) }

pub fn Mill.forward(self, delivery: Text) -> Text {
  var report = "delivery {delivery}\n", lots = 0, bins = 0, left = 0
  for lot in names {
    cause = @lots.get((delivery, lot)) else continue
    report += "lot {lot} line {cause.line} packed {@packed[lot]} "
    report += "reworked {@reworked.get(lot) else 0} left {@left(lot)}\n"
    lots += 1
    left += @left(lot)
  }

  for bin in names {
    cause = @bins.get((delivery, bin)) else continue
    report += "bin {bin} line {cause.line}\n"
    bins += 1
  }

  report + "total lots {lots} bins {bins} left {left}\n"
}

pub fn Mill.back(self, lot: Text) -> Text {
  var report = "lot {lot}\n", deliveries = 0
  for delivery in names {
    cause = @lots.get((delivery, lot)) else continue
    report += "delivery {delivery} line {cause.line}\n"
    deliveries += 1
  }

  report + "total deliveries {deliveries}\n"
}

pub fn Mill.why(self, delivery: Text, lot: Text) -> Text {
  @lots.get((delivery, lot))?.chain else "not affected\n"
}

pub fn Mill.recall(self, deliveries: [Text]) -> Text {
  var report = "", lots = List<Text>(), bins = 0
  for delivery in names {
    if deliveries.has(delivery) { report += "delivery {delivery}\n" }
  }

  for lot in names {
    line = smallest_line(@lots, deliveries, lot) else continue
    report += "lot {lot} line {line} {@weights([lot])}\n"
    lots.push(lot)
  }

  for bin in names {
    line = smallest_line(@bins, deliveries, bin) else continue
    report += "bin {bin} line {line}\n"
    bins += 1
  }

  // The sort is stable, so ties stay in the order of `names`.
  customers = names.filter_map(name => @customer_entry(name, lots)).sorted_by(((out, _)) => -out)
  for (_, text) in customers { report += text }
  report + "total lots {lots.size} bins {bins} customers {customers.size} {@weights(lots)}\n"
}

fn smallest_line(causes: Map<(Text, Text), Cause>, deliveries: [Text], name: Text) -> Int? {
  deliveries.filter_map(delivery => causes.get((delivery, name))?.line).min()
}

fn Mill.weights(self, lots: [Text]) -> Text {
  "packed {lots.sum(lot => @packed[lot])} "
    + "reworked {lots.sum(lot => @reworked.get(lot) else 0)} "
    + "destroyed {lots.sum(lot => @destroyed.get(lot) else 0)} "
    + "out {lots.sum(lot => @out(lot))} stock {lots.sum(lot => @stock(lot))}"
}

// Returns the customer's out and their lines, or none if they were sent none of the lots.
fn Mill.customer_entry(self, customer: Text, lots: [Text]) -> (Int, Text)? {
  var sent = List<Text>(), out = 0
  for lot in lots {
    trips = trips_of(@dispatches, lot, customer)
    if trips.is_empty() { continue }
    dispatched = trips.sum(trip => trip.kg)
    returned = trips_of(@returns, lot, customer).sum(trip => trip.kg)
    times = "first {trips[0].time} last {trips[trips.size - 1].time}"
    sent.push(
      "sent {lot} {times} dispatched {dispatched} returned {returned} out {dispatched - returned}\n"
    )
    out += dispatched - returned
  }

  if sent.is_empty() { return none }
  (out, "customer {customer} lots {sent.size} out {out}\n" + sent.join(""))
}
