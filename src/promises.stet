// What a quality manager relies on, stated of the printed reports and of edited journals. Nothing
// calls these lemmas. They check that the rules, as src/wording.stet words them, do no harm.
import ./events { Event, Place }
import ./lemmas
import ./terms { cause_before, is_chain_to_lot, takes_from }
import ./wording { bin_lines, cause_line, is_forward_report, lists, lot_lines, total_line }

// If any chain of events links a lot to the delivery, forward's text has a line for that lot.
pub proof fn no_lot_is_left_out(
  report: [u8],
  events: [Event],
  delivery: Str,
  chain: List<Int>,
  lot: Str,
) {
  require is_forward_report(report, events, delivery), is_chain_to_lot(events, delivery, chain, lot)
  claim has_line_for(report, lot)

  lemmas.lot_has_cause_if_chained(events, delivery, lot)
  prove cause_line(events, delivery, :lot(lot)) is not none
  spec head = "delivery {delivery}\n".bytes
  prove every lots: List<(Str, Int)>, bins: List<(Str, Int)> {
    if lists(lots, name => cause_line(events, delivery, :lot(name)))
        and report
          == head + lot_lines(events, lots) + bin_lines(bins) + total_line(events, lots, bins) {
      has_line_for(report, lot)
    }
  } by {
    row_is_printed(head, events, lots, bin_lines(bins) + total_line(events, lots, bins), lot)
  }
}

spec fn has_line_for(report: [u8], lot: Str) -> Bool { report.contains("\nlot {lot} line ") }

proof fn row_is_printed(head: [u8], events: [Event], lots: [(Str, Int)], tail: [u8], lot: Str) {
  require head.last() == '\n', any (name, _) in lots { name == lot }
  decreases lots.size

  spec report = head + lot_lines(events, lots) + tail
  claim has_line_for(report, lot)

  spec first = lot_lines(events, [lots[0]])
  prove lot_lines(events, lots) == first + lot_lines(events, lots[1..])
  if lots[0].0 == lot {
    prove appears_at(report, "\nlot {lot} line ", head.size - 1)
  } else {
    row_is_printed(head + first, events, lots[1..], tail, lot)
  }
}

// P5: whatever is affected is still affected if a clean wasn't recorded.
pub proof fn lost_clean_shrinks_nothing(events: [Event], clean: Int, delivery: Str, place: Place) {
  require 0 <= clean < events.size, events[clean].action is :clean(_, _)
  claim if cause_before(events, delivery, place, events.size) is not none {
    cause_before(events.without(clean), delivery, place, events.size - 1) is not none
  }

  stays_affected(events, clean, delivery, place, events.size)
}

proof fn stays_affected(events: [Event], clean: Int, delivery: Str, place: Place, end: Int) {
  require 0 <= clean < events.size, events[clean].action is :clean(_, _), 0 <= end <= events.size
  decreases end

  spec shifted_end = if end > clean { end - 1 } else { end }
  claim if cause_before(events, delivery, place, end) is not none {
    cause_before(events.without(clean), delivery, place, shifted_end) is not none
  }

  if end > 0 {
    stays_affected(events, clean, delivery, place, end - 1)
    if takes_from(events[end - 1].action) is some(source) {
      stays_affected(events, clean, delivery, source, end - 1)
    }
  }
}
