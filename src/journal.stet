// Reads a whole journal, and makes the checks of R10 that depend on earlier lines.
part journal_proof

import ./events { Action, Event, Kg }
import ./grammar { are_events_of, is_as_written, lines_of, time_field }
import ./shipments { Shipment, is_shipment_of, is_step }
import ./syntax { Entry }
import ./weights { Weights, max_lot_kg }
import ./terms {
  counts_as_packed, customer_out_kg, destroyed_kg, is_declared, is_in_line_order, is_received,
  out_change, out_kg, packed_kg, reworked_kg, stock_kg, takes_stock,
}
import ./validity { conflict_word, is_bad_line }

pub type Lots = Map<Str, Weights>
pub type Shipments = Map<Str, Map<Str, Shipment>>  // By lot, and then by customer.

// A journal in which every line is good. Only `parse` makes one.
pub type Journal {
  pub readonly events: List<Event> = [],
  pub readonly deliveries: Set<Str> = Set(),
  pub readonly lots: Lots = Map(),
  pub readonly shipments: Shipments = Map(),
  bins: Set<Str> = Set(),
  latest_time: Moment? = none,
}
  // R10: every event is well formed, and none conflicts with those before it.
  claim every event in @events { is_as_written(event) }
  claim every position, event in @events {
    conflict_word(@events[..position], event.text, event.action) is none
  }

  claim every delivery: Str { @deliveries.has(delivery) == is_received(@events, delivery) }
  claim every bin: Str { @bins.has(bin) == is_declared(@events, bin) }
  claim (@latest_time is none) == @events.is_empty()
  claim if @latest_time is some(latest) and @events.last() is some(event) {
    syntax.micros_at(time_field(event.text)) == latest.micros()
  }

  // R8: `lots` has exactly the lots that were packed, each with the sums of its own weights.
  claim every lot: Str { @lots.has(lot) == counts_as_packed(@events, lot) }
  claim every lot: Str {
    (@lots.get(lot)?.packed else 0) == packed_kg(@events, lot)
      and (@lots.get(lot)?.reworked else 0) == reworked_kg(@events, lot)
      and (@lots.get(lot)?.destroyed else 0) == destroyed_kg(@events, lot)
      and (@lots.get(lot)?.out else 0) == out_kg(@events, lot)
  }

  // `shipments` has exactly what was dispatched, with each customer's own sums.
  claim every lot: Str, customer: Str {
    is_shipment_of(@shipments.get(lot)?.get(customer), @events, lot, customer)
  }

  // R8: no event takes more than its lot's stock just before it.
  claim every position, event in @events {
    if takes_stock(event.action) is some((lot, kg)) { kg <= stock_kg(@events[..position], lot) }
  }

  // So no lot is ever overdrawn, even for a while before a later pack makes it up.
  claim every lot: Str {
    every end in 0..=@events.size { stock_kg(@events[..end], lot) >= 0 }
  }

  // P7: nor has a customer ever returned more than they were sent.
  claim every lot: Str, customer: Str {
    every end in 0..=@events.size { customer_out_kg(@events[..end], lot, customer) >= 0 }
  }

// `word` is R10's word for what's wrong with the line.
pub data BadLine { line: Int, word: Text }

table Conflict | word: Str {
  order        | "order"
  same_bin     | "same-bin"
  same_lot     | "same-lot"
  bin_exists   | "bin-exists"
  no_bin       | "no-bin"
  no_lot       | "no-lot"
  not_sent     | "not-sent"
  too_much     | "too-much"
}

// Fails at the first bad line.
pub fn parse(bytes: [u8]) -> Journal {
  spec lines = lines_of(bytes)

  // No event is dropped, repeated, made up or altered.
  claim if succeeds { are_events_of(result.events, lines, lines.size) }

  // An editor may show a CR as a line break, so no event can hide behind one in any kind of line.
  claim if succeeds {
    every text in lines { not text.has('\r') }
  }

  // R10: a journal is refused only for a bad line. Those before it make a good journal, so it's
  // the first.
  claim if fails BadLine(bad) {
    lines.get(bad.line - 1) is some(text) and any before: Journal {
      are_events_of(before.events, lines, bad.line - 1)
        and is_bad_line(before.events, text, bad.word)
    }
  }

  // P1 speaks of line order, and its proof of positions in this list, so the two have to agree.
  claim if succeeds { is_in_line_order(result.events) }

  claim terminates

  var journal = Journal {}, line = 0
  for raw_text in bytes.split('\n') {
    invariant every event in journal.events { event.line <= line }
    invariant 0 <= line <= lines.size and _rest.remaining() == bytes.parts('\n')[line..]
    invariant are_events_of(journal.events, lines, line)

    line += 1
    text = raw_text.strip_suffix("\r") else raw_text
    entry = syntax.parse_line(text) catch e { fail BadLine { line, word: e.word } }
    proof syntax.cr_makes_line_bad(text)
    if entry is some(event) {
      journal.add(line, text, event) catch e { fail BadLine { line, word: e.word } }
    }
  }

  journal
}

fn Journal.add(edit self, line: Int, text: [u8], entry: Entry) {
  from text, entry
  proved require is_as_written(Event { line, text, action: entry.action })
  proved require syntax.micros_at(time_field(text)) == entry.time.micros()

  spec word = conflict_word(old @events, text, entry.action)
  claim fails == (word is not none)
  claim if fails Conflict(conflict) { word == conflict.word and @events == old @events }
  claim if succeeds {
    @events == old @events + [Event { line, text, action: entry.action }]
  }

  proof state_decides_word(self, text, entry)
  proof every_action_has_room(self, entry.action)

  // Each of these may fail, and they're in R10's order.
  check_order(@latest_time, entry.time)
  update_names(edit @bins, edit @deliveries, entry.action)
  update_lots(edit @lots, edit @shipments, entry.action, @events.size)

  event = Event { line, text, action: entry.action }
  proof lots_keep_up(old self, @lots, event)
  proof shipments_keep_up(old self, @shipments, event)
  @latest_time = entry.time
  @events.push(event)
}

fn check_order(latest_time: Moment?, time: Moment) {
  if latest_time is some(latest) and time < latest { fail Conflict.order }
}

// Checks the action's names against each other and against the declared bins, and adds any new bin
// or delivery.
fn update_names(edit bins: Set<Str>, edit deliveries: Set<Str>, action: Action) {
  from action

  spec word = names_word(old bins, action)
  claim fails == (word is not none)
  claim if fails Conflict(conflict) { word == conflict.word }

  match action {
    :declare(bin) => if not bins.add(bin) { fail Conflict.bin_exists }
    :receive(delivery, bin, _) => {
      check_declared(bins, bin)
      deliveries.add(delivery)
    }
    :move(from, to, _) => {
      if from == to { fail Conflict.same_bin }
      check_declared(bins, from)
      check_declared(bins, to)
    }
    :relabel(from, to, _) => if from == to { fail Conflict.same_lot }
    :pack(bin, _, _) | :rework(_, bin, _) | :clean(bin, _) => check_declared(bins, bin)
    :dispatch(_, _, _) | :take_back(_, _, _) | :destroy(_, _) => {}
  }
}

fn check_declared(bins: Set<Str>, bin: Str) {
  if not bins.has(bin) { fail Conflict.no_bin }
}

// Moves the action's weight as R8 says. `position` is the one that its event will have.
// It's inline because a call for each event adds about 2% to the work of checking a journal.
inline fn update_lots(edit lots: Lots, edit sent: Shipments, action: Action, position: Size) {
  from action
  proved require has_room(lots, sent, action)

  spec word = lots_word(old lots, old sent, action)
  claim fails == (word is not none)
  claim if fails Conflict(conflict) { word == conflict.word }
  claim if succeeds { is_lots_step(old lots, lots, action) }
  claim if succeeds { is_shipments_step(old sent, sent, action, position) }

  match action {
    :pack(_, lot, kg) => lots.get_or_insert(lot, Weights()).pack(kg)
    :rework(lot, _, kg) => check_limit(packed_lot(edit lots, lot).rework_or_relabel(kg))
    :destroy(lot, kg) => check_limit(packed_lot(edit lots, lot).destroy(kg))
    :relabel(from, to, kg) => {
      check_limit(packed_lot(edit lots, from).rework_or_relabel(kg))
      lots.get_or_insert(to, Weights()).pack(kg)
    }
    :dispatch(lot, customer, kg) => {
      check_limit(packed_lot(edit lots, lot).dispatch(kg))
      record_dispatch(edit sent, lot, customer, kg, position)
    }
    :take_back(customer, lot, kg) => {
      edit lot_weights = packed_lot(edit lots, lot)
      record_return(edit sent, lot, customer, kg)
      lot_weights.take_back(kg)
    }
    :declare(_) | :receive(_, _, _) | :move(_, _, _) | :clean(_, _) => {}
  }
}

fn packed_lot(lots: Lots, lot: Str) -> edit Weights fails Conflict {
  lots.get(lot) else fail Conflict.no_lot
}

fn check_limit(is_allowed: Bool) {
  if not is_allowed { fail Conflict.too_much }
}

fn record_dispatch(edit sent: Shipments, lot: Str, customer: Str, kg: Kg, position: Size) {
  from lot, customer
  proved require (sent.get(lot)?.get(customer)?.dispatched else 0) <= max_lot_kg

  edit customers = sent.get_or_insert(lot, Map())
  customers.get_or_insert(customer, Shipment(position)).dispatch(kg, position)
}

fn record_return(edit sent: Shipments, lot: Str, customer: Str, kg: Kg) {
  edit customers = sent.get(lot) else fail Conflict.not_sent
  edit shipment = customers.get(customer) else fail Conflict.not_sent
  check_limit(shipment.take_back(kg))
}
