// Writes each command's output.
//
// A command's function finds what to list, and then calls a helper for each kind of line. Its own
// helpers follow it, and those that several commands share come last.
part reports_proof

import ./customers { Customer }
import ./events { Event, Place }
import ./journal { Journal }
import ./origins
import ./syntax
import ./terms { counts_as_packed, destroyed_kg, is_sent, out_kg, packed_kg, reworked_kg, stock_kg }
import ./tracing
import ./weights { Total, Weights, max_lot_kg }
import ./wording {
  back_delivery_lines, bin_lines, cause_line, first_cause_line, forward_lot_lines, is_ascending,
  is_back_report, is_forward_report, is_recall_report, is_report, left_in, lists, lists_once,
  names_of, out_with, recall_customer_lines, recall_delivery_lines, recall_lot_lines,
  recall_sent_line, recall_sent_lines, recall_total_line, recall_weight_fields, sent_lots,
  unknown_word, why_chain_lines, why_report,
}

pub type Query =
  | check
  | forward(delivery: Str)
  | back(lot: Str)
  | why(delivery: Str, lot: Str)
  | recall(deliveries: List<Str>)  // These are as they were typed, with any repeats.

// The query names something that the journal doesn't have.
pub table Unknown | word: Str {
  delivery        | "no-delivery"
  lot             | "no-lot"
}

pub fn answer(journal: Journal, query: Query) -> Text {
  spec word = unknown_word(journal.events, query)
  claim fails == (word is not none)
  claim if fails Unknown(unknown) { word == unknown.word }
  claim if succeeds { is_report(result, journal.events, query) }
  claim terminates

  if find_unknown(journal, query) is some(unknown) { fail unknown }

  match query {
    :check => "ok {journal.events.size} events\n"
    :forward(delivery) => forward(journal, delivery)
    :back(lot) => back(journal, lot)
    :why(delivery, lot) => why(journal, delivery, lot)
    :recall(deliveries) => recall(journal, deliveries)
  }
}

fn find_unknown(journal: Journal, query: Query) -> Unknown? {
  claim result?.word == unknown_word(journal.events, query)

  match query {
    :forward(delivery) | :why(delivery, _) if not journal.deliveries.has(delivery) => :delivery
    :recall(deliveries) if deliveries.any(name => not journal.deliveries.has(name)) => :delivery
    :back(lot) | :why(_, lot) if not journal.lots.has(lot) => :lot
    else => none
  }
}

// A name, and its cause line.
type Row = (Str, Int)

// forward

fn forward(journal: Journal, delivery: Str) -> Text {
  claim is_forward_report(result, journal.events, delivery)

  (lots, bins) = affected_rows(journal.events, [delivery])
  prove every place: Place {
    first_cause_line(journal.events, [delivery], place)
      == cause_line(journal.events, delivery, place)
  } by {
    tracing.first_cause_of_one(journal.events, delivery, place, journal.events.size)
  }

  prove lists(lots, lot => cause_line(journal.events, delivery, :lot(lot)))
  prove lists(bins, bin => cause_line(journal.events, delivery, :bin(bin)))

  var report = "delivery {delivery}\n"
  total_left = add_forward_lots(edit report, journal, lots)
  add_bins(edit report, bins)
  add_forward_total(edit report, lots.size, bins.size, total_left)
  report
}

// Returns the sum of the lots' left.
fn add_forward_lots(edit report: Text, journal: Journal, lots: [Row]) -> Total {
  proved require every (lot, _) in lots { journal.lots.has(lot) }
  claim report == (old report).bytes + forward_lot_lines(journal.events, lots)
  claim result == left_in(journal.events, lots)

  var total_left: Total = 0
  for done, (lot, line) in lots {
    invariant report == (old report).bytes + forward_lot_lines(journal.events, lots[..done])
    invariant total_left == left_in(journal.events, lots[..done])
    invariant 0 <= total_left <= done * max_lot_kg

    kg = journal.lots[lot]
    report.add("lot {lot} line {line} packed {kg.packed} reworked {kg.reworked} left {kg.left()}\n")
    total_left += kg.left()
  }

  total_left
}

fn add_forward_total(edit report: Text, lot_count: Size, bin_count: Size, left: Total) {
  report.add("total lots {lot_count} bins {bin_count} left {left}\n")
}

// back

fn back(journal: Journal, lot: Str) -> Text {
  claim is_back_report(result, journal.events, lot)

  deliveries = origin_rows(journal.events, lot)
  var report = "lot {lot}\n"
  add_back_deliveries(edit report, deliveries)
  add_back_total(edit report, deliveries.size)
  report
}

// Returns the deliveries that affect the lot.
fn origin_rows(events: [Event], lot: Str) -> List<Row> {
  from events

  claim lists(result, delivery => cause_line(events, delivery, :lot(lot)))

  var rows =
    origins.deliveries_in(events, lot).map((delivery, cause) => (delivery, events[cause].line))
  sort_rows(edit rows)
  rows
}

fn add_back_deliveries(edit report: Text, deliveries: [Row]) {
  claim report == (old report).bytes + back_delivery_lines(deliveries)

  for (delivery, line) in deliveries { report.add("delivery {delivery} line {line}\n") }
}

fn add_back_total(edit report: Text, delivery_count: Size) {
  report.add("total deliveries {delivery_count}\n")
}

// why

fn why(journal: Journal, delivery: Str, lot: Str) -> Text {
  claim result == why_report(journal.events, delivery, lot)

  chain = tracing.chain_to(journal.events, delivery, lot) else return "not affected\n"
  var report = ""
  add_why_chain(edit report, journal, chain)
  report
}

fn add_why_chain(edit report: Text, journal: Journal, chain: [Int]) {
  proved require every position in chain { 0 <= position < journal.events.size }
  claim report == (old report).bytes + why_chain_lines(journal.events, chain)

  for done, position in chain {
    invariant report == (old report).bytes + why_chain_lines(journal.events, chain[..done])

    event = journal.events[position]
    report.add("{event.line} {syntax.tidy_text(event.text)}\n")
  }
}

// recall

fn recall(journal: Journal, named: [Str]) -> Text {
  claim is_recall_report(result, journal.events, named)

  (lots, bins) = affected_rows(journal.events, named)
  lot_names = lots.map(((lot, _)) => lot)
  prove lot_names == names_of(lots)
  to_call = customers.of_lots(journal, lot_names)
  deliveries = sorted_once(named)

  var report = ""
  add_recall_deliveries(edit report, deliveries)
  add_recall_lots(edit report, journal, lots)
  add_bins(edit report, bins)
  add_recall_customers(edit report, journal, to_call, proof_only(lot_names))
  add_recall_total(edit report, journal, lot_names, bins.size, to_call.size)
  report
}

fn sorted_once(names: [Str]) -> List<Str> {
  from names

  claim lists_once(result, names)

  var sorted = names.sorted()
  sorted.dedup()
  sorted
}

fn add_recall_deliveries(edit report: Text, deliveries: [Str]) {
  claim report == (old report).bytes + recall_delivery_lines(deliveries)

  for delivery in deliveries { report.add("delivery {delivery}\n") }
}

fn add_recall_lots(edit report: Text, journal: Journal, lots: [Row]) {
  proved require every (lot, _) in lots { journal.lots.has(lot) }
  claim report == (old report).bytes + recall_lot_lines(journal.events, lots)

  for done, (lot, line) in lots {
    invariant report == (old report).bytes + recall_lot_lines(journal.events, lots[..done])

    report.add("lot {lot} line {line} {recall_weights_text(journal.lots[lot])}\n")
  }
}

fn recall_weights_text(kg: Weights) -> Text {
  claim result == recall_weight_fields(kg.packed, kg.reworked, kg.destroyed, kg.out, kg.stock())

  "packed {kg.packed} reworked {kg.reworked} destroyed {kg.destroyed} out {kg.out} stock {kg.stock()}"
}

fn add_recall_customers(
  edit report: Text,
  journal: Journal,
  to_call: [Customer],
  lots: ProofOnly<List<Str>>,
) {
  proved require every customer in to_call {
    customer.lots == sent_lots(journal.events, lots, customer.name)
      and customer.out == out_with(journal.events, lots, customer.name)
  }

  spec names = to_call.map(customer => customer.name)
  claim report == (old report).bytes + recall_customer_lines(journal.events, lots, names)

  for done, customer in to_call {
    invariant report
      == (old report).bytes + recall_customer_lines(journal.events, lots, names[..done])

    report.add("customer {customer.name} lots {customer.lots.size} out {customer.out}\n")
    spec before = report
    for sent, lot in customer.lots {
      invariant report
        == before.bytes + recall_sent_lines(journal.events, customer.lots[..sent], customer.name)

      report.add(recall_sent_text(journal, lot, customer.name))
    }
  }
}

fn recall_sent_text(journal: Journal, lot: Str, customer: Str) -> Text {
  proved require is_sent(journal.events, lot, customer)
  claim result == recall_sent_line(journal.events, lot, customer)

  sent = journal.shipments[lot][customer]
  first = syntax.time_text(journal.events[sent.first].text)
  last = syntax.time_text(journal.events[sent.last].text)
  "sent {lot} first {first} last {last} dispatched {sent.dispatched} returned {sent.returned} out {sent.out()}\n"
}

fn add_recall_total(
  edit report: Text,
  journal: Journal,
  lots: [Str],
  bin_count: Size,
  customer_count: Size,
) {
  proved require every lot in lots { journal.lots.has(lot) }
  claim report
    == (old report).bytes + recall_total_line(journal.events, lots, bin_count, customer_count)

  var total = Weights()
  for done, lot in lots {
    invariant total.packed == lots[..done].sum(name => packed_kg(journal.events, name))
    invariant total.reworked == lots[..done].sum(name => reworked_kg(journal.events, name))
    invariant total.destroyed == lots[..done].sum(name => destroyed_kg(journal.events, name))
    invariant total.out == lots[..done].sum(name => out_kg(journal.events, name))
    invariant total.stock() == lots[..done].sum(name => stock_kg(journal.events, name))
    invariant total.packed <= done * max_lot_kg

    total.add(journal.lots[lot])
  }

  kg = recall_weights_text(total)
  report.add("total lots {lots.size} bins {bin_count} customers {customer_count} {kg}\n")
}

// Shared by several commands

// Returns the lots that any of the deliveries affects, and then the bins.
fn affected_rows(events: [Event], deliveries: [Str]) -> (List<Row>, List<Row>) {
  from events

  claim lists(result.0, lot => first_cause_line(events, deliveries, :lot(lot)))
  claim lists(result.1, bin => first_cause_line(events, deliveries, :bin(bin)))

  // So each lot has weights, and looking them up is safe.
  claim every (lot, _) in result.0 { counts_as_packed(events, lot) } by {
    tracing.affected_lot_counts_as_packed(events, deliveries, lot, events.size)
  }

  var lots = List<Row>(), bins = List<Row>()
  affected = tracing.affected_by(events, deliveries)
  for place, cause in affected {
    invariant lists_so_far(lots, events, deliveries, lot => :lot(lot), _rest)
    invariant lists_so_far(bins, events, deliveries, bin => :bin(bin), _rest)

    line = events[cause].line
    match place {
      :lot(lot) => lots.push((lot, line))
      :bin(bin) => bins.push((bin, line))
    }
  }

  sort_rows(edit lots)
  sort_rows(edit bins)
  (lots, bins)
}

fn sort_rows(edit rows: List<Row>) {
  proved require has_distinct_names(rows)
  claim is_ascending(rows)
  claim every row in rows { (old rows).has(row) }
  claim every row in old rows { rows.has(row) }

  rows.sort()
}

fn add_bins(edit report: Text, bins: [Row]) {
  claim report == (old report).bytes + bin_lines(bins)

  for (bin, line) in bins { report.add("bin {bin} line {line}\n") }
}
