// Shows that a lot's out is the sum of its customers' outs (R8).
part of journal

// The customer, if the action is a dispatch or a return of this lot.
pub spec fn customer_of(action: Action, lot: Str) -> Str? {
  match action {
    :dispatch(name, customer, _) | :take_back(customer, name, _) if name == lot => customer
    else => none
  }
}

// Whether the list has every customer of the lot, and has no name twice. It may have others too.
pub spec fn covers(customers: [Str], events: [Event], lot: Str) -> Bool {
  customers.all_distinct(name => name) and every event in events {
    if customer_of(event.action, lot) is some(customer) { customers.has(customer) }
  }
}

pub proof fn outs_add_up(events: [Event], lot: Str, customers: [Str]) {
  require covers(customers, events, lot)
  decreases events.size
  claim customers.sum(name => customer_out_kg(events, lot, name)) == out_kg(events, lot)

  if events.last() is some(event) {
    spec earlier = events[..events.size - 1]
    outs_add_up(earlier, lot, customers)

    if customer_of(event.action, lot) is some(customer) and customers.find(customer) is some(at) {
      sum_differs_at(
        customers,
        at,
        name => customer_out_kg(events, lot, name),
        name => customer_out_kg(earlier, lot, name),
      )
    }
  }
}

// Returns a list that covers the lot's customers, and starts with `first`.
spec fn customers_after(first: Str, events: [Event], lot: Str) -> [Str] {
  decreases events.size
  claim result.first() == first and covers(result, events, lot)

  event = events.last() else return [first]
  earlier = customers_after(first, events[..events.size - 1], lot)
  customer = customer_of(event.action, lot) else return earlier
  if earlier.has(customer) { earlier } else { earlier + [customer] }
}

// So a return that's within the customer's out can't make the lot's out negative.
pub proof fn no_out_exceeds_lot(events: [Event], lot: Str, customer: Str) {
  require every name: Str { customer_out_kg(events, lot, name) >= 0 }
  claim customer_out_kg(events, lot, customer) <= out_kg(events, lot)

  spec customers = customers_after(customer, events, lot)
  outs_add_up(events, lot, customers)
  sum_without(customers, 0, name => customer_out_kg(events, lot, name))
}
