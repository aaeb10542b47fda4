// What a quality manager relies on, stated of the printed reports and of edited journals. Nothing
// calls these lemmas. They check that the rules, as src/wording.stet words them, do no harm.
import ./events { Event, Kg, Place }
import ./journal { Journal, no_out_exceeds_lot, outs_add_up }
import ./terms {
  cause_before, chain_from, customer_out_kg, destroyed_kg, is_chain_to_lot, is_in_line_order,
  out_kg, packed_kg, reworked_kg, stock_kg, takes_from,
}
import ./tracing
import ./wording {
  bin_lines, cause_line, first_cause_line, forward_lot_lines, forward_total_line, is_forward_report,
  lists, lists_customers, names_of, out_with,
}

// If any chain of events links a lot to the delivery, forward's text has a line for that lot.
pub proof fn no_lot_is_left_out(
  report: [u8],
  events: [Event],
  delivery: Str,
  chain: List<Int>,
  lot: Str,
) {
  require is_forward_report(report, events, delivery), is_chain_to_lot(events, delivery, chain, lot)
  claim has_line_for(report, lot)

  tracing.lot_has_cause_if_chained(events, delivery, lot)
  prove cause_line(events, delivery, :lot(lot)) is not none
  spec head = "delivery {delivery}\n".bytes
  prove every lots: List<(Str, Int)>, bins: List<(Str, Int)> {
    if lists(lots, name => cause_line(events, delivery, :lot(name)))
        and report
          == head
            + forward_lot_lines(events, lots)
            + bin_lines(bins)
            + forward_total_line(events, lots, bins) {
      has_line_for(report, lot)
    }
  } by {
    row_is_printed(
      head,
      events,
      lots,
      bin_lines(bins) + forward_total_line(events, lots, bins),
      lot,
    )
  }
}

spec fn has_line_for(report: [u8], lot: Str) -> Bool { report.contains("\nlot {lot} line ") }

proof fn row_is_printed(head: [u8], events: [Event], lots: [(Str, Int)], tail: [u8], lot: Str) {
  require head.last() == '\n', any (name, _) in lots { name == lot }
  decreases lots.size

  spec report = head + forward_lot_lines(events, lots) + tail
  claim has_line_for(report, lot)

  spec first = forward_lot_lines(events, [lots[0]])
  prove forward_lot_lines(events, lots) == first + forward_lot_lines(events, lots[1..])
  if lots[0].0 == lot {
    prove appears_at(report, "\nlot {lot} line ", head.size - 1)
  } else {
    row_is_printed(head + first, events, lots[1..], tail, lot)
  }
}

// P5: whatever is affected is still affected if a clean wasn't recorded.
pub proof fn lost_clean_shrinks_nothing(events: [Event], clean: Int, delivery: Str, place: Place) {
  require 0 <= clean < events.size, events[clean].action is :clean(_, _)
  claim if cause_before(events, delivery, place, events.size) is not none {
    cause_before(events.without(clean), delivery, place, events.size - 1) is not none
  }

  stays_affected(events, clean, delivery, place, events.size)
}

proof fn stays_affected(events: [Event], clean: Int, delivery: Str, place: Place, end: Int) {
  require 0 <= clean < events.size, events[clean].action is :clean(_, _), 0 <= end <= events.size
  decreases end

  spec shifted_end = if end > clean { end - 1 } else { end }
  claim if cause_before(events, delivery, place, end) is not none {
    cause_before(events.without(clean), delivery, place, shifted_end) is not none
  }

  if end > 0 {
    stays_affected(events, clean, delivery, place, end - 1)
    if takes_from(events[end - 1].action) is some(source) {
      stays_affected(events, clean, delivery, source, end - 1)
    }
  }
}

// P7: after every line, no stock or out is negative, and the lot's weights make up its packed.
pub proof fn every_kg_is_accounted_for(journal: Journal, end: Int, lot: Str, customer: Str) {
  require 0 <= end <= journal.events.size

  spec events = journal.events[..end]
  claim stock_kg(events, lot) >= 0 and out_kg(events, lot) >= 0
  claim 0 <= customer_out_kg(events, lot, customer) <= out_kg(events, lot)
  claim packed_kg(events, lot)
    == reworked_kg(events, lot)
      + destroyed_kg(events, lot)
      + out_kg(events, lot)
      + stock_kg(events, lot)

  no_out_exceeds_lot(events, lot, customer)
}

// P7: the outs on a recall's customer lines add up to the one on its total line.
pub proof fn customers_outs_add_up(journal: Journal, lots: [Str], customers: [Str]) {
  require lists_customers(customers, journal.events, lots)

  spec events = journal.events
  claim customers.sum(name => out_with(events, lots, name)) == lots.sum(lot => out_kg(events, lot))

  // The sum counts each customer once. Whoever returned a lot was sent it, so none is missing.
  no_customer_comes_twice(events, lots, customers)
  prove every lot in lots {
    out_kg(events, lot) == customers.sum(name => customer_out_kg(events, lot, name))
  } by {
    outs_add_up(events, lot, customers)
  }

  sum_by_rows_or_columns(
    customers,
    lots,
    (name, lot) => customer_out_kg(events, lot, name),
    name => out_with(events, lots, name),
    lot => out_kg(events, lot),
  )
}

// P8: nobody is called twice.
pub proof fn no_customer_comes_twice(events: [Event], lots: [Str], customers: [Str]) {
  require lists_customers(customers, events, lots)
  claim customers.all_distinct(name => name)
}

// P8 and R12: recall has a line for a lot or a bin exactly when one of the deliveries' forwards
// does, and its cause line is the smallest of theirs.
pub proof fn recall_agrees_with_forward(events: [Event], deliveries: [Str], place: Place) {
  require is_in_line_order(events)

  spec recalled = first_cause_line(events, deliveries, place)
  claim if recalled is not none {
    any delivery in deliveries { cause_line(events, delivery, place) == recalled }
  }

  claim every delivery in deliveries {
    if cause_line(events, delivery, place) is some(own) { recalled is some(line) and line <= own }
  }

  // The events are in line order, so the earliest cause has the smallest line.
  tracing.first_cause_is_least(events, deliveries, place, events.size)
}

// If any chain links a lot to one of the deliveries, recall lists whoever was dispatched that lot,
// whenever that was and whatever came back.
pub proof fn no_customer_is_left_out(
  events: [Event],
  deliveries: [Str],
  lots: [(Str, Int)],
  customers: [Str],
  delivery: Str,
  chain: List<Int>,
  lot: Str,
) {
  require lists(lots, name => first_cause_line(events, deliveries, :lot(name)))
  require lists_customers(customers, events, names_of(lots))
  require deliveries.has(delivery), is_chain_to_lot(events, delivery, chain, lot)
  claim every event in events {
    if event.action is :dispatch(sent, customer, _) and sent == lot { customers.has(customer) }
  }

  tracing.lot_has_cause_if_chained(events, delivery, lot)
  tracing.first_cause_is_least(events, deliveries, :lot(lot), events.size)
}

// P9: a relabel moves its weight from one lot's stock to another's, and changes no other weight.
pub proof fn relabel_loses_no_flour(journal: Journal, position: Int, from: Str, to: Str, kg: Kg) {
  require 0 <= position < journal.events.size
  require journal.events[position].action == :relabel(from, to, kg)

  spec before = journal.events[..position]
  spec after = journal.events[..position + 1]
  claim stock_kg(after, from) == stock_kg(before, from) - kg
  claim stock_kg(after, to) == stock_kg(before, to) + kg
  claim every lot: Str {
    packed_kg(after, lot) == packed_kg(before, lot) + (if lot == to { kg } else { 0 })
      and reworked_kg(after, lot) == reworked_kg(before, lot) + (if lot == from { kg } else { 0 })
      and destroyed_kg(after, lot) == destroyed_kg(before, lot)
      and out_kg(after, lot) == out_kg(before, lot)
  }

  claim every lot: Str, customer: Str {
    customer_out_kg(after, lot, customer) == customer_out_kg(before, lot, customer)
  }
}

// A new name hides nothing: if a lot is affected when some of its bags are relabelled, forward's
// text has a line for the lot that they became, whatever happens later.
pub proof fn relabel_hides_no_flour(
  report: [u8],
  events: [Event],
  delivery: Str,
  position: Int,
  from: Str,
  to: Str,
  kg: Kg,
) {
  require is_forward_report(report, events, delivery)
  require 0 <= position < events.size, events[position].action == :relabel(from, to, kg)
  require cause_before(events, delivery, :lot(from), position) is not none
  claim has_line_for(report, to)

  tracing.cause_has_chain(events, delivery, :lot(from), position)
  if cause_before(events, delivery, :lot(from), position) is some(cause) {
    spec chain = chain_from(events, delivery, cause) + [position]
    no_lot_is_left_out(report, events, delivery, chain, to)
  }
}

// R13 and R14: a relabel changes no bin's cause, nor that of any lot but TO.
pub proof fn relabel_affects_only_to(events: [Event], delivery: Str, position: Int, place: Place) {
  require events.get(position)?.action is some(:relabel(_, to, _)) and place != :lot(to)
  claim cause_before(events, delivery, place, position + 1)
    == cause_before(events, delivery, place, position)
}
