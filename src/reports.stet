// Writes each command's output.
part reports_proof

import ./customers { Customer }
import ./events { Event, Place }
import ./journal { Journal }
import ./lemmas
import ./origins
import ./syntax
import ./tracing
import ./weights { Total, Weights }
import ./wording {
  bin_lines, cause_line, chain_lines, delivery_lines, first_cause_line, is_ascending,
  is_back_report, is_forward_report, is_recall_report, is_report, left_in, lists, lot_lines,
  unknown_word, why_report,
}

pub type Query =
  | check
  | forward(delivery: Str)
  | back(lot: Str)
  | why(delivery: Str, lot: Str)
  | recall(deliveries: List<Str>)  // These are as they were typed, with any repeats.

// The query names something that the journal doesn't have.
pub table Unknown | word: Str {
  delivery        | "no-delivery"
  lot             | "no-lot"
}

pub fn answer(journal: Journal, query: Query) -> Text {
  spec word = unknown_word(journal.events, query)
  claim fails == (word is not none)
  claim if fails Unknown(unknown) { word == unknown.word }
  claim if succeeds { is_report(result, journal.events, query) }
  claim terminates

  if find_unknown(journal, query) is some(unknown) { fail unknown }

  match query {
    :check => "ok {journal.events.size} events\n"
    :forward(delivery) => forward(journal, delivery)
    :back(lot) => back(journal, lot)
    :why(delivery, lot) => why(journal, delivery, lot)
    :recall(deliveries) => recall(journal, deliveries)
  }
}

fn find_unknown(journal: Journal, query: Query) -> Unknown? {
  claim result?.word == unknown_word(journal.events, query)

  match query {
    :forward(delivery) | :why(delivery, _) if not journal.deliveries.has(delivery) => :delivery
    :recall(deliveries) if deliveries.any(name => not journal.deliveries.has(name)) => :delivery
    :back(lot) | :why(_, lot) if not journal.lots.has(lot) => :lot
    else => none
  }
}

// A name, and its cause line.
type Row = (Str, Int)

fn forward(journal: Journal, delivery: Str) -> Text {
  claim is_forward_report(result, journal.events, delivery)

  (lots, bins) = affected_rows(journal.events, [delivery])
  var report = "delivery {delivery}\n", total_left: Total = 0
  for done, (lot, line) in lots {
    invariant report == "delivery {delivery}\n".bytes + lot_lines(journal.events, lots[..done])
    invariant total_left == left_in(journal.events, lots[..done])

    // A list has at most 2^48 items, and a weight is below 2^30, so the total can't overflow.
    invariant 0 <= total_left <= done * (1 << 78)

    // The lot has weights, so looking them up is safe.
    proof lemmas.affected_lot_is_packed(journal.events, delivery, lot, journal.events.size)
    kg = journal.lots[lot]
    report.add("lot {lot} line {line} packed {kg.packed} reworked {kg.reworked} left {kg.left()}\n")
    total_left += kg.left()
  }

  add_bins(edit report, bins)
  report.add("total lots {lots.size} bins {bins.size} left {total_left}\n")
  report
}

fn add_bins(edit report: Text, bins: [Row]) {
  claim report == (old report).bytes + bin_lines(bins)

  for done, (bin, line) in bins {
    invariant report == (old report).bytes + bin_lines(bins[..done])

    report.add("bin {bin} line {line}\n")
  }
}

// Returns the lots that any of the deliveries affects, and then the bins.
fn affected_rows(events: [Event], deliveries: [Str]) -> (List<Row>, List<Row>) {
  from events

  claim lists(result.0, lot => first_cause_line(events, deliveries, :lot(lot)))
  claim lists(result.1, bin => first_cause_line(events, deliveries, :bin(bin)))

  var lots = List<Row>(), bins = List<Row>()
  affected = tracing.affected_by(events, deliveries)
  for place, cause in affected {
    invariant lists_so_far(lots, events, deliveries, lot => :lot(lot), _rest)
    invariant lists_so_far(bins, events, deliveries, bin => :bin(bin), _rest)

    line = events[cause].line
    match place {
      :lot(lot) => lots.push((lot, line))
      :bin(bin) => bins.push((bin, line))
    }
  }

  sort_rows(edit lots)
  sort_rows(edit bins)
  (lots, bins)
}

fn sort_rows(edit rows: List<Row>) {
  proved require has_distinct_names(rows)
  claim is_ascending(rows)
  claim every row in rows { (old rows).has(row) }
  claim every row in old rows { rows.has(row) }

  rows.sort()
}

fn back(journal: Journal, lot: Str) -> Text {
  claim is_back_report(result, journal.events, lot)

  deliveries = origin_rows(journal.events, lot)
  var report = "lot {lot}\n"
  for done, (delivery, line) in deliveries {
    invariant report == "lot {lot}\n".bytes + delivery_lines(deliveries[..done])

    report.add("delivery {delivery} line {line}\n")
  }

  report.add("total deliveries {deliveries.size}\n")
  report
}

// Returns the deliveries that affect the lot.
fn origin_rows(events: [Event], lot: Str) -> List<Row> {
  from events

  claim lists(result, delivery => cause_line(events, delivery, :lot(lot)))

  var rows =
    origins.deliveries_in(events, lot).map((delivery, cause) => (delivery, events[cause].line))
  sort_rows(edit rows)
  rows
}

fn why(journal: Journal, delivery: Str, lot: Str) -> Text {
  claim result == why_report(journal.events, delivery, lot)

  chain = tracing.chain_to(journal.events, delivery, lot) else return "not affected\n"
  var report = ""
  for done, position in chain {
    invariant report == chain_lines(journal.events, chain[..done])

    event = journal.events[position]
    report.add("{event.line} {syntax.tidy_text(event.text)}\n")
  }

  report
}

fn recall(journal: Journal, named: [Str]) -> Text {
  claim is_recall_report(result, journal.events, named)

  var deliveries = named.sorted()
  deliveries.dedup()
  (lots, bins) = affected_rows(journal.events, named)
  to_call = customers.of_lots(journal, lots.map(((lot, _)) => lot))

  var report = "", total = Weights()
  for delivery in deliveries { report.add("delivery {delivery}\n") }
  for (lot, line) in lots {
    kg = journal.lots[lot]
    report.add("lot {lot} line {line} {weights_text(kg)}\n")
    total.add(kg)
  }

  add_bins(edit report, bins)
  for customer in to_call { add_customer(edit report, journal, customer) }
  report.add(
    "total lots {lots.size} bins {bins.size} customers {to_call.size} {weights_text(total)}\n"
  )
  report
}

fn weights_text(kg: Weights) -> Text {
  "packed {kg.packed} reworked {kg.reworked} destroyed {kg.destroyed} out {kg.out} stock {kg.stock()}"
}

fn add_customer(edit report: Text, journal: Journal, customer: Customer) {
  report.add("customer {customer.name} lots {customer.lots.size} out {customer.out}\n")
  for lot in customer.lots {
    sent = journal.shipments[lot][customer.name]
    first = syntax.time_text(journal.events[sent.first].text)
    last = syntax.time_text(journal.events[sent.last].text)
    report.add("sent {lot} first {first} last {last} ")
    report.add("dispatched {sent.dispatched} returned {sent.returned} out {sent.out()}\n")
  }
}
