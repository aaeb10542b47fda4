// What each command prints, in SPEC.md's words, for claims to use. It calls nothing of the
// program's, so that a slip in the code can't change what's claimed of it.
//
// Lines that only one command prints are named after it.
import ./events { Event, Place }
import ./grammar { fields_of, time_field }
import ./reports { Query }
import ./terms {
  cause_before, chain_from, counts_as_packed, customer_out_kg, destroyed_kg, dispatched_kg,
  first_cause_before, first_dispatch, is_received, is_sent, last_dispatch, left_kg, out_kg,
  packed_kg, returned_kg, reworked_kg, stock_kg,
}

// R7: the place's cause line at the journal's end, or none if the delivery doesn't affect it.
pub spec fn cause_line(events: [Event], delivery: Str, place: Place) -> Int? {
  events[try cause_before(events, delivery, place, events.size)].line
}

// R12: the smallest of these deliveries' cause lines, or none if none of them affects the place.
pub spec fn first_cause_line(events: [Event], deliveries: [Str], place: Place) -> Int? {
  events[try first_cause_before(events, deliveries, place, events.size)].line
}

// Whether no name comes twice, and they're in ascending byte order.
pub spec fn is_ascending(rows: [(Str, Int)]) -> Bool {
  every i in 1..rows.size { rows[i - 1].0.bytes.less(rows[i].0.bytes) }
}

// Whether the rows have each name that has a cause line, with that line, and nothing else.
pub spec fn lists(rows: [(Str, Int)], line_of: fn(Str) -> Int?) -> Bool {
  is_ascending(rows)
    and (every (name, line) in rows { line_of(name) == line })
    and every name: Str {
      if line_of(name) is some(line) { rows.has((name, line)) }
    }
}

pub spec fn forward_lot_lines(events: [Event], lots: [(Str, Int)]) -> [u8] {
  lots.flat_map(((lot, line)) => {
    (packed, reworked, left) =
      (packed_kg(events, lot), reworked_kg(events, lot), left_kg(events, lot))
    "lot {lot} line {line} packed {packed} reworked {reworked} left {left}\n".bytes
  })
}

pub spec fn bin_lines(bins: [(Str, Int)]) -> [u8] {
  bins.flat_map(((bin, line)) => "bin {bin} line {line}\n".bytes)
}

pub spec fn left_in(events: [Event], lots: [(Str, Int)]) -> Int {
  lots.sum(((lot, _)) => left_kg(events, lot))
}

pub spec fn forward_total_line(events: [Event], lots: [(Str, Int)], bins: [(Str, Int)]) -> [u8] {
  "total lots {lots.size} bins {bins.size} left {left_in(events, lots)}\n"
}

pub spec fn is_forward_report(report: [u8], events: [Event], delivery: Str) -> Bool {
  any lots: List<(Str, Int)>, bins: List<(Str, Int)> {
    lists(lots, lot => cause_line(events, delivery, :lot(lot)))
      and lists(bins, bin => cause_line(events, delivery, :bin(bin)))
      and report
        == "delivery {delivery}\n".bytes
          + forward_lot_lines(events, lots)
          + bin_lines(bins)
          + forward_total_line(events, lots, bins)
  }
}

pub spec fn back_delivery_lines(deliveries: [(Str, Int)]) -> [u8] {
  deliveries.flat_map(((delivery, line)) => "delivery {delivery} line {line}\n".bytes)
}

pub spec fn is_back_report(report: [u8], events: [Event], lot: Str) -> Bool {
  any deliveries: List<(Str, Int)> {
    lists(deliveries, delivery => cause_line(events, delivery, :lot(lot)))
      and report
        == "lot {lot}\n".bytes
          + back_delivery_lines(deliveries)
          + "total deliveries {deliveries.size}\n".bytes
  }
}

spec fn why_event_line(events: [Event], position: Int) -> [u8] {
  event = events.get(position) else return []
  "{event.line} ".bytes + fields_of(event.text).join(" ") + ['\n']
}

pub spec fn why_chain_lines(events: [Event], chain: [Int]) -> [u8] {
  chain.flat_map(position => why_event_line(events, position))
}

pub spec fn why_report(events: [Event], delivery: Str, lot: Str) -> [u8] {
  cause = cause_before(events, delivery, :lot(lot), events.size) else return "not affected\n"
  why_chain_lines(events, chain_from(events, delivery, cause))
}

// Whether the list has each of the names just once, in ascending byte order, and nothing else.
pub spec fn lists_once(listed: [Str], names: [Str]) -> Bool {
  (every i in 1..listed.size { listed[i - 1].bytes.less(listed[i].bytes) })
    and every name: Str { listed.has(name) == names.has(name) }
}

pub spec fn recall_delivery_lines(deliveries: [Str]) -> [u8] {
  deliveries.flat_map(delivery => "delivery {delivery}\n".bytes)
}

pub spec fn recall_weight_fields(
  packed: Int,
  reworked: Int,
  destroyed: Int,
  out: Int,
  stock: Int,
) -> [u8] {
  "packed {packed} reworked {reworked} destroyed {destroyed} out {out} stock {stock}"
}

pub spec fn recall_lot_line(events: [Event], lot: Str, line: Int) -> [u8] {
  weights = recall_weight_fields(
    packed_kg(events, lot),
    reworked_kg(events, lot),
    destroyed_kg(events, lot),
    out_kg(events, lot),
    stock_kg(events, lot),
  )
  "lot {lot} line {line} ".bytes + weights + ['\n']
}

pub spec fn recall_lot_lines(events: [Event], lots: [(Str, Int)]) -> [u8] {
  lots.flat_map(((lot, line)) => recall_lot_line(events, lot, line))
}

// Those of the lots that the customer was ever dispatched.
pub spec fn sent_lots(events: [Event], lots: [Str], customer: Str) -> [Str] {
  lots.filter(lot => is_sent(events, lot, customer))
}

// The customer's out, over these lots alone.
pub spec fn out_with(events: [Event], lots: [Str], customer: Str) -> Int {
  lots.sum(lot => customer_out_kg(events, lot, customer))
}

// The largest out comes first, and ties go by name.
pub spec fn comes_before(events: [Event], lots: [Str], a: Str, b: Str) -> Bool {
  (out_a, out_b) = (out_with(events, lots, a), out_with(events, lots, b))
  out_a > out_b or (out_a == out_b and a.bytes.less(b.bytes))
}

// Whether these are exactly the customers who were ever dispatched one of the lots, in order.
pub spec fn lists_customers(customers: [Str], events: [Event], lots: [Str]) -> Bool {
  (every i in 1..customers.size { comes_before(events, lots, customers[i - 1], customers[i]) })
    and every customer: Str {
      customers.has(customer) == any lot in lots { is_sent(events, lot, customer) }
    }
}

spec fn time_at(events: [Event], position: Int?) -> [u8] {
  if position is some(at) and events.get(at) is some(event) { time_field(event.text) } else { [] }
}

pub spec fn recall_sent_line(events: [Event], lot: Str, customer: Str) -> [u8] {
  dispatched = dispatched_kg(events, lot, customer)
  returned = returned_kg(events, lot, customer)
  "sent {lot} first ".bytes
    + time_at(events, first_dispatch(events, lot, customer))
    + " last ".bytes
    + time_at(events, last_dispatch(events, lot, customer))
    + " dispatched {dispatched} returned {returned} out {dispatched - returned}\n".bytes
}

pub spec fn recall_sent_lines(events: [Event], sent: [Str], customer: Str) -> [u8] {
  sent.flat_map(lot => recall_sent_line(events, lot, customer))
}

pub spec fn recall_customer_entry(events: [Event], lots: [Str], customer: Str) -> [u8] {
  sent = sent_lots(events, lots, customer)
  "customer {customer} lots {sent.size} out {out_with(events, lots, customer)}\n".bytes
    + recall_sent_lines(events, sent, customer)
}

pub spec fn recall_customer_lines(events: [Event], lots: [Str], customers: [Str]) -> [u8] {
  customers.flat_map(customer => recall_customer_entry(events, lots, customer))
}

pub spec fn recall_total_line(events: [Event], lots: [Str], bins: Int, customers: Int) -> [u8] {
  weights = recall_weight_fields(
    lots.sum(lot => packed_kg(events, lot)),
    lots.sum(lot => reworked_kg(events, lot)),
    lots.sum(lot => destroyed_kg(events, lot)),
    lots.sum(lot => out_kg(events, lot)),
    lots.sum(lot => stock_kg(events, lot)),
  )

  "total lots {lots.size} bins {bins} customers {customers} ".bytes + weights + ['\n']
}

pub spec fn names_of(rows: [(Str, Int)]) -> [Str] { rows.map(((name, _)) => name) }

pub spec fn is_recall_report(report: [u8], events: [Event], named: [Str]) -> Bool {
  any deliveries: List<Str>, lots: List<(Str, Int)>, bins: List<(Str, Int)>, customers: List<Str> {
    lists_once(deliveries, named)
      and lists(lots, lot => first_cause_line(events, named, :lot(lot)))
      and lists(bins, bin => first_cause_line(events, named, :bin(bin)))
      and lists_customers(customers, events, names_of(lots))
      and report
        == recall_delivery_lines(deliveries)
          + recall_lot_lines(events, lots)
          + bin_lines(bins)
          + recall_customer_lines(events, names_of(lots), customers)
          + recall_total_line(events, names_of(lots), bins.size, customers.size)
  }
}

// The arguments that ask this query, without FILE.
pub spec fn words_of(query: Query) -> [List<u8>] {
  match query {
    :check => ["check"]
    :forward(delivery) => ["forward", delivery]
    :back(lot) => ["back", lot]
    :why(delivery, lot) => ["why", delivery, lot]
    :recall(deliveries) => ["recall", deliveries.join(",")]
  }
}

// Exit 5's word, if the query names something that the events don't have.
pub spec fn unknown_word(events: [Event], query: Query) -> Str? {
  match query {
    :forward(delivery) | :why(delivery, _) if not is_received(events, delivery) => "no-delivery"
    :recall(deliveries) if deliveries.any(name => not is_received(events, name)) => "no-delivery"
    :back(lot) | :why(_, lot) if not counts_as_packed(events, lot) => "no-lot"
    else => none
  }
}

pub spec fn is_report(report: [u8], events: [Event], query: Query) -> Bool {
  match query {
    :check => report == "ok {events.size} events\n"
    :forward(delivery) => is_forward_report(report, events, delivery)
    :back(lot) => is_back_report(report, events, lot)
    :why(delivery, lot) => report == why_report(events, delivery, lot)
    :recall(deliveries) => is_recall_report(report, events, deliveries)
  }
}
