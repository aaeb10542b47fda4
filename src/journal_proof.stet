// Shows that adding an event keeps a journal's claims true. For a return, that rests on the second
// half: a lot's out is the sum of its customers' outs (R8).
part of journal

// Adding an event

// R10, 8 and 9: the first word that applies, as the declared bins give it.
spec fn names_word(bins: Set<Str>, action: Action) -> Str? {
  match action {
    :move(from, to, _) if from == to => "same-bin"
    :relabel(from, to, _) if from == to => "same-lot"
    :declare(bin) if bins.has(bin) => "bin-exists"
    :move(from, to, _) if not (bins.has(from) and bins.has(to)) => "no-bin"
    :receive(_, bin, _) | :rework(_, bin, _) if not bins.has(bin) => "no-bin"
    :pack(bin, _, _) | :clean(bin, _) if not bins.has(bin) => "no-bin"
    else => none
  }
}

// R10, 10 to 12: the first word that applies, as the lots' weights and shipments give it.
spec fn lots_word(lots: Lots, sent: Shipments, action: Action) -> Str? {
  if takes_stock(action) is some((lot, kg)) {
    lot_weights = lots.get(lot) else return "no-lot"
    if kg > lot_weights.stock() { return "too-much" }
  }

  if action is :take_back(customer, lot, kg) {
    if not lots.has(lot) { return "no-lot" }
    shipment = sent.get(lot)?.get(customer) else return "not-sent"
    if kg > shipment.out() { return "too-much" }
  }

  none
}

// R10, 7 to 12: the first word that applies, without looking at any earlier event.
spec fn state_word(journal: Journal, entry: Entry) -> Str? {
  if journal.latest_time is some(latest) and entry.time < latest { return "order" }
  names_word(journal.bins, entry.action)
    else lots_word(journal.lots, journal.shipments, entry.action)
}

proof fn state_decides_word(journal: Journal, text: [u8], entry: Entry) {
  require syntax.micros_at(time_field(text)) == entry.time.micros()
  claim state_word(journal, entry) == conflict_word(journal.events, text, entry.action)

  if journal.events.last() is some(previous) {
    syntax.instants_keep_order(time_field(text), time_field(previous.text))
  }
}

// Whether the action can't overflow a sum, or bring back more than the lot has out.
spec fn has_room(lots: Lots, sent: Shipments, action: Action) -> Bool {
  match action {
    :pack(_, lot, _) | :relabel(_, lot, _) => (lots.get(lot)?.packed else 0) <= max_lot_kg
    :dispatch(lot, customer, _) => (sent.get(lot)?.get(customer)?.dispatched else 0) <= max_lot_kg
    :take_back(customer, lot, _) =>
      (sent.get(lot)?.get(customer)?.out() else 0) <= (lots.get(lot)?.out else 0)
    else => true
  }
}

proof fn every_action_has_room(journal: Journal, action: Action) {
  claim has_room(journal.lots, journal.shipments, action)

  if action is :take_back(customer, lot, _) {
    prove journal.events[..journal.events.size] == journal.events
    no_out_exceeds_lot(journal.events, lot, customer)
  }
}

// Whether the action changes the lots' weights from `before` to `after`.
spec fn is_lots_step(before: Lots, after: Lots, action: Action) -> Bool {
  alone = [Event { line: 1, text: "", action }]
  every lot: Str {
    (was, now) = (before.get(lot), after.get(lot))
    after.has(lot) == (before.has(lot) or counts_as_packed(alone, lot))
      and (now?.packed else 0) == (was?.packed else 0) + packed_kg(alone, lot)
      and (now?.reworked else 0) == (was?.reworked else 0) + reworked_kg(alone, lot)
      and (now?.destroyed else 0) == (was?.destroyed else 0) + destroyed_kg(alone, lot)
      and (now?.out else 0) == (was?.out else 0) + out_kg(alone, lot)
  }
}

proof fn lots_keep_up(before: Journal, after: Lots, event: Event) {
  require is_lots_step(before.lots, after, event.action)

  spec events = before.events + [event]
  claim every lot: Str { after.has(lot) == counts_as_packed(events, lot) }
  claim every lot: Str {
    (after.get(lot)?.packed else 0) == packed_kg(events, lot)
      and (after.get(lot)?.reworked else 0) == reworked_kg(events, lot)
      and (after.get(lot)?.destroyed else 0) == destroyed_kg(events, lot)
      and (after.get(lot)?.out else 0) == out_kg(events, lot)
  }
}

// Whether the action at `position` changes the shipments from `before` to `after`.
spec fn is_shipments_step(
  before: Shipments,
  after: Shipments,
  action: Action,
  position: Int,
) -> Bool {
  every lot: Str, customer: Str {
    (was, now) = (before.get(lot)?.get(customer), after.get(lot)?.get(customer))
    is_step(was, now, action, position, lot, customer)
  }
}

proof fn shipments_keep_up(before: Journal, after: Shipments, event: Event) {
  require is_shipments_step(before.shipments, after, event.action, before.events.size)
  claim every lot: Str, customer: Str {
    is_shipment_of(after.get(lot)?.get(customer), before.events + [event], lot, customer)
  } by {
    spec was = before.shipments.get(lot)?.get(customer)
    spec now = after.get(lot)?.get(customer)
    shipments.step_keeps_up(was, now, before.events, event, lot, customer)
  }
}

// A lot's out and its customers'

// The customer, if the action is a dispatch or a return of this lot.
pub spec fn customer_of(action: Action, lot: Str) -> Str? {
  match action {
    :dispatch(name, customer, _) | :take_back(customer, name, _) if name == lot => customer
    else => none
  }
}

// Whether the list has every customer of the lot, and has no name twice. It may have others too.
pub spec fn covers(customers: [Str], events: [Event], lot: Str) -> Bool {
  customers.all_distinct(name => name) and every event in events {
    if customer_of(event.action, lot) is some(customer) { customers.has(customer) }
  }
}

pub proof fn outs_add_up(events: [Event], lot: Str, customers: [Str]) {
  require covers(customers, events, lot)
  decreases events.size
  claim customers.sum(name => customer_out_kg(events, lot, name)) == out_kg(events, lot)

  if events.last() is some(event) {
    spec earlier = events[..events.size - 1]
    outs_add_up(earlier, lot, customers)

    if customer_of(event.action, lot) is some(customer) and customers.find(customer) is some(at) {
      sum_differs_at(
        customers,
        at,
        name => customer_out_kg(events, lot, name),
        name => customer_out_kg(earlier, lot, name),
      )
    }
  }
}

// Returns a list that covers the lot's customers, and starts with `first`.
spec fn customers_after(first: Str, events: [Event], lot: Str) -> [Str] {
  decreases events.size
  claim result.first() == first and covers(result, events, lot)

  event = events.last() else return [first]
  earlier = customers_after(first, events[..events.size - 1], lot)
  customer = customer_of(event.action, lot) else return earlier
  if earlier.has(customer) { earlier } else { earlier + [customer] }
}

// So a return that's within the customer's out can't make the lot's out negative.
pub proof fn no_out_exceeds_lot(events: [Event], lot: Str, customer: Str) {
  require every name: Str { customer_out_kg(events, lot, name) >= 0 }
  claim customer_out_kg(events, lot, customer) <= out_kg(events, lot)

  spec customers = customers_after(customer, events, lot)
  outs_add_up(events, lot, customers)
  sum_without(customers, 0, name => customer_out_kg(events, lot, name))
}
