// Reads a whole journal, and makes the checks of R10 that depend on earlier lines.
part journal_proof

import ./events { Action, Event }
import ./grammar { are_events_of, is_as_written, lines_of, time_field }
import ./shipments { Shipment, is_shipment_of }
import ./syntax { Entry }
import ./weights { Weights }
import ./terms {
  customer_out_kg, destroyed_kg, is_declared, is_in_line_order, counts_as_packed, is_received,
  out_change, out_kg, packed_kg, reworked_kg, stock_kg, takes_stock,
}
import ./validity { conflict_word, is_bad_line }

// A journal in which every line is good. Only `parse` makes one.
pub type Journal {
  pub readonly events: List<Event> = [],
  pub readonly deliveries: Set<Str> = Set(),
  pub readonly lots: Map<Str, Weights> = Map(),
  pub readonly shipments: Map<Str, Map<Str, Shipment>> = Map(),  // By lot, and then by customer.
  bins: Set<Str> = Set(),
  latest_time: Moment? = none,
}
  // R10: every event is well formed, and none conflicts with those before it.
  claim every event in @events { is_as_written(event) }
  claim every position, event in @events {
    conflict_word(@events[..position], event.text, event.action) is none
  }

  claim every delivery: Str { @deliveries.has(delivery) == is_received(@events, delivery) }
  claim every bin: Str { @bins.has(bin) == is_declared(@events, bin) }
  claim (@latest_time is none) == @events.is_empty()
  claim if @latest_time is some(latest) and @events.last() is some(event) {
    syntax.micros_at(time_field(event.text)) == latest.micros()
  }

  // R8: `lots` has exactly the lots that were packed, each with the sums of its own weights.
  claim every lot: Str { @lots.has(lot) == counts_as_packed(@events, lot) }
  claim every lot: Str {
    (@lots.get(lot)?.packed else 0) == packed_kg(@events, lot)
      and (@lots.get(lot)?.reworked else 0) == reworked_kg(@events, lot)
      and (@lots.get(lot)?.destroyed else 0) == destroyed_kg(@events, lot)
      and (@lots.get(lot)?.out else 0) == out_kg(@events, lot)
  }

  // `shipments` has exactly what was dispatched, with each customer's own sums.
  claim every lot: Str, customer: Str {
    is_shipment_of(@shipments.get(lot)?.get(customer), @events, lot, customer)
  }

  // R8: no event takes more than its lot's stock just before it.
  claim every position, event in @events {
    if takes_stock(event.action) is some((lot, kg)) { kg <= stock_kg(@events[..position], lot) }
  }

  // So no lot is ever overdrawn, even for a while before a later pack makes it up.
  claim every lot: Str {
    every end in 0..=@events.size { stock_kg(@events[..end], lot) >= 0 }
  }

  // P7: nor has a customer ever returned more than they were sent.
  claim every lot: Str, customer: Str {
    every end in 0..=@events.size { customer_out_kg(@events[..end], lot, customer) >= 0 }
  }

// `word` is R10's word for what's wrong with the line.
pub data BadLine { line: Int, word: Text }

table Conflict | word: Str {
  order        | "order"
  same_bin     | "same-bin"
  same_lot     | "same-lot"
  bin_exists   | "bin-exists"
  no_bin       | "no-bin"
  no_lot       | "no-lot"
  not_sent     | "not-sent"
  too_much     | "too-much"
}

// Fails at the first bad line.
pub fn parse(bytes: [u8]) -> Journal {
  spec lines = lines_of(bytes)

  // No event is dropped, repeated, made up or altered.
  claim if succeeds { are_events_of(result.events, lines, lines.size) }

  // An editor may show a CR as a line break, so no event can hide behind one in any kind of line.
  claim if succeeds {
    every text in lines { not text.has('\r') }
  }

  // R10: a journal is refused only for a bad line. Those before it make a good journal, so it's
  // the first.
  claim if fails BadLine(bad) {
    lines.get(bad.line - 1) is some(text) and any before: Journal {
      are_events_of(before.events, lines, bad.line - 1)
        and is_bad_line(before.events, text, bad.word)
    }
  }

  // P1 speaks of line order, and its proof of positions in this list, so the two have to agree.
  claim if succeeds { is_in_line_order(result.events) }

  claim terminates

  var journal = Journal {}, line = 0
  for raw_text in bytes.split('\n') {
    invariant every event in journal.events { event.line <= line }
    invariant 0 <= line <= lines.size and _rest.remaining() == bytes.parts('\n')[line..]
    invariant are_events_of(journal.events, lines, line)

    line += 1
    text = raw_text.strip_suffix("\r") else raw_text
    entry = syntax.parse_line(text) catch e { fail BadLine { line, word: e.word } }
    proof syntax.cr_makes_line_bad(text)
    if entry is some(event) {
      journal.add(line, text, event) catch e { fail BadLine { line, word: e.word } }
    }
  }

  journal
}

fn Journal.add(edit self, line: Int, text: [u8], entry: Entry) {
  from text, entry
  proved require is_as_written(Event { line, text, action: entry.action })
  proved require syntax.micros_at(time_field(text)) == entry.time.micros()

  spec word = conflict_word(old @events, text, entry.action)
  claim fails == (word is not none)
  claim if fails Conflict(conflict) { word == conflict.word and @events == old @events }
  claim if succeeds {
    @events == old @events + [Event { line, text, action: entry.action }]
  }

  prove if @events.last() is some(previous) and @latest_time is some(latest) {
    (entry.time < latest) == grammar.precedes(time_field(text), time_field(previous.text))
  } by {
    syntax.instants_keep_order(time_field(text), time_field(@events[@events.size - 1].text))
  }

  if @latest_time is some(latest) and entry.time < latest { fail Conflict.order }

  match entry.action {
    :declare(bin) => if not @bins.add(bin) { fail Conflict.bin_exists }
    :receive(delivery, bin, _) => {
      @check_declared(bin)
      @deliveries.add(delivery)
    }
    :move(from, to, _) => {
      if from == to { fail Conflict.same_bin }
      @check_declared(from)
      @check_declared(to)
    }
    :pack(bin, lot, kg) => {
      @check_declared(bin)
      @lots.get_or_insert(lot, Weights()).pack(kg)
    }
    :rework(lot, bin, kg) => {
      @check_declared(bin)
      edit lot_weights = @lots.get(lot) else fail Conflict.no_lot
      if not lot_weights.rework_or_relabel(kg) { fail Conflict.too_much }
    }
    :clean(bin, _) => @check_declared(bin)
    :dispatch(lot, customer, kg) => {
      edit lot_weights = @lots.get(lot) else fail Conflict.no_lot
      if not lot_weights.dispatch(kg) { fail Conflict.too_much }
      position = @events.size
      edit customers = @shipments.get_or_insert(lot, Map())
      customers.get_or_insert(customer, Shipment(position)).dispatch(kg, position)
    }
    :take_back(customer, lot, kg) => {
      edit lot_weights = @lots.get(lot) else fail Conflict.no_lot
      edit customers = @shipments.get(lot) else fail Conflict.not_sent
      edit shipment = customers.get(customer) else fail Conflict.not_sent
      if not shipment.take_back(kg) { fail Conflict.too_much }
      proof no_out_exceeds_lot(@events, lot, customer)
      lot_weights.take_back(kg)
    }
    :destroy(lot, kg) => {
      edit lot_weights = @lots.get(lot) else fail Conflict.no_lot
      if not lot_weights.destroy(kg) { fail Conflict.too_much }
    }
    :relabel(from, to, kg) => {
      if from == to { fail Conflict.same_lot }

      // R8: the weight counts as reworked in one lot, and as packed in the other.
      edit from_weights = @lots.get(from) else fail Conflict.no_lot
      if not from_weights.rework_or_relabel(kg) { fail Conflict.too_much }
      @lots.get_or_insert(to, Weights()).pack(kg)
    }
  }

  prove every lot: Str {
    (@lots.get(lot)?.out else 0) == out_kg(@events, lot) + out_change(entry.action, lot)
  }

  event = Event { line, text, action: entry.action }
  prove every lot: Str, customer: Str {
    is_shipment_of(@shipments.get(lot)?.get(customer), @events + [event], lot, customer)
  } by {
    spec before = (old @shipments).get(lot)?.get(customer)
    spec after = @shipments.get(lot)?.get(customer)
    shipments.step_keeps_up(before, after, @events, event, lot, customer)
  }

  @latest_time = entry.time
  @events.push(event)
}

fn Journal.check_declared(self, bin: Str) {
  if not @bins.has(bin) { fail Conflict.no_bin }
}
