// Describes the customers before they're sorted.
part of customers

// Whether this is what's known of the customer after these lots.
spec fn is_tally(known: Customer?, events: [Event], lots: [Str], name: Str) -> Bool {
  sent = sent_lots(events, lots, name)
  out = out_with(events, lots, name)
  customer = known else return sent.size == 0 and out == 0
  customer.name == name
    and customer.lots == sent
    and sent.size > 0
    and customer.out == out
    and 0 <= out <= lots.size * max_lot_kg
}
