// What a journal's events say. Names and text are borrowed from the journal's bytes.

pub type Kg = Int where 1 <= it <= 1_000_000_000
pub type Cleanout = complete | partial

pub type Action =
  | declare(bin: Str)
  | receive(delivery: Str, bin: Str, kg: Kg)
  | move(from: Str, to: Str, kg: Kg)
  | pack(bin: Str, lot: Str, kg: Kg)
  | rework(lot: Str, bin: Str, kg: Kg)
  | clean(bin: Str, mode: Cleanout)

// `line` is the event's line number, which starts at 1.
pub data Event { line: Int, action: Action }
