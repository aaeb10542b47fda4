// Reads a whole journal, and makes the checks of R10 that depend on earlier lines.
import ./events { Action, Event }
import ./grammar { are_events_of, lines_of }
import ./syntax { Entry, Malformed }
import ./weights { Weights }
import ./terms { is_in_line_order, is_packed, left_kg, packed_kg, reworked_kg }

// A journal in which every line is good. Only `parse` makes one.
pub type Journal {
  pub readonly events: List<Event> = [],
  pub readonly deliveries: Set<Str> = Set(),
  pub readonly lots: Map<Str, Weights> = Map(),
  bins: Set<Str> = Set(),
  latest_time: Moment? = none,
}
  // R8: `lots` has exactly the lots that were packed, each with the sums of its own weights.
  claim every lot: Str { @lots.has(lot) == is_packed(@events, lot) }
  claim every lot: Str {
    (@lots.get(lot)?.packed else 0) == packed_kg(@events, lot)
      and (@lots.get(lot)?.reworked else 0) == reworked_kg(@events, lot)
  }

  // R8: each rework takes at most what was left of its lot just before it.
  claim every position, event in @events {
    if event.action is :rework(lot, _, kg) { kg <= left_kg(@events[..position], lot) }
  }

  // So no lot is ever overdrawn, even for a while before a later pack makes it up.
  claim every lot: Str {
    every end in 0..=@events.size { left_kg(@events[..end], lot) >= 0 }
  }

// `word` is R10's word for what's wrong with the line.
pub data BadLine { line: Int, word: Text }

table Conflict | word: Str {
  order        | "order"
  same_bin     | "same-bin"
  bin_exists   | "bin-exists"
  no_bin       | "no-bin"
  no_lot       | "no-lot"
  too_much     | "too-much"
}

// Fails at the first bad line.
pub fn parse(bytes: [u8]) -> Journal {
  spec lines = lines_of(bytes)

  // No event is dropped, repeated, made up or altered.
  claim if succeeds { are_events_of(result.events, lines, lines.size) }

  // P1 speaks of line order, and its proof of positions in this list, so the two have to agree.
  claim if succeeds { is_in_line_order(result.events) }

  var journal = Journal {}, line = 0
  for raw_text in bytes.split('\n') {
    invariant every event in journal.events { event.line <= line }
    invariant 0 <= line <= lines.size and _rest.remaining() == bytes.parts('\n')[line..]
    invariant are_events_of(journal.events, lines, line)

    line += 1
    text = raw_text.strip_suffix("\r") else raw_text
    entry = syntax.parse_line(text) catch e { fail BadLine { line, word: e.name } }
    if entry is some(event) {
      journal.add(line, text, event) catch e { fail BadLine { line, word: e.word } }
    }
  }

  journal
}

fn Journal.add(edit self, line: Int, text: [u8], entry: Entry) {
  from text, entry

  if @latest_time is some(latest) and entry.time < latest { fail Conflict.order }
  @latest_time = entry.time

  match entry.action {
    :declare(bin) => if not @bins.add(bin) { fail Conflict.bin_exists }
    :receive(delivery, bin, _) => {
      @check_declared(bin)
      @deliveries.add(delivery)
    }
    :move(from, to, _) => {
      if from == to { fail Conflict.same_bin }
      @check_declared(from)
      @check_declared(to)
    }
    :pack(bin, lot, kg) => {
      @check_declared(bin)
      @lots.get_or_insert(lot, Weights()).pack(kg)
    }
    :rework(lot, bin, kg) => {
      @check_declared(bin)
      edit lot_weights = @lots.get(lot) else fail Conflict.no_lot
      if not lot_weights.rework(kg) { fail Conflict.too_much }
    }
    :clean(bin, _) => @check_declared(bin)
  }

  @events.push(Event { line, text, action: entry.action })
}

fn Journal.check_declared(self, bin: Str) {
  if not @bins.has(bin) { fail Conflict.no_bin }
}
