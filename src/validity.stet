// R10's checks that depend on earlier lines, for claims to use. It calls nothing of the program's.
import ./events { Action, Event }
import ./grammar { fields_of, is_skipped, precedes, says, syntax_word, time_field }
import ./terms { counts_as_packed, customer_out_kg, is_declared, is_sent, stock_kg, takes_stock }

spec fn uses_undeclared_bin(earlier: [Event], action: Action) -> Bool {
  match action {
    :declare(_) | :dispatch(_, _, _) | :take_back(_, _, _) | :destroy(_, _) | :relabel(_, _, _) =>
      false
    :move(from, to, _) => not is_declared(earlier, from) or not is_declared(earlier, to)
    :receive(_, bin, _) | :pack(bin, _, _) | :rework(_, bin, _) | :clean(bin, _) =>
      not is_declared(earlier, bin)
  }
}

// R10, 7 to 12: the first word that applies to a well-formed line, after these events.
pub spec fn conflict_word(earlier: [Event], text: [u8], action: Action) -> Str? {
  if earlier.last() is some(previous) and precedes(time_field(text), time_field(previous.text)) {
    return "order"
  }

  if action is :move(from, to, _) and from == to { return "same-bin" }
  if action is :relabel(from, to, _) and from == to { return "same-lot" }
  if action is :declare(bin) and is_declared(earlier, bin) { return "bin-exists" }
  if uses_undeclared_bin(earlier, action) { return "no-bin" }

  if takes_stock(action) is some((lot, kg)) {
    if not counts_as_packed(earlier, lot) { return "no-lot" }
    if kg > stock_kg(earlier, lot) { return "too-much" }
  }

  if action is :take_back(customer, lot, kg) {
    if not counts_as_packed(earlier, lot) { return "no-lot" }
    if not is_sent(earlier, lot, customer) { return "not-sent" }
    if kg > customer_out_kg(earlier, lot, customer) { return "too-much" }
  }

  none
}

// Whether the line is bad after these events, and this is R10's word for it.
pub spec fn is_bad_line(earlier: [Event], text: [u8], word: Str) -> Bool {
  if is_skipped(text) { return false }
  if syntax_word(text) is some(malformed) { return word == malformed }
  any action: Action {
    says(fields_of(text), action) and conflict_word(earlier, text, action) == word
  }
}
