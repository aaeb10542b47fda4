// What a journal's events say. Names and text are borrowed from the journal's bytes.

pub type Kg = Int where 1 <= it <= 1_000_000_000
pub type Cleanout = complete | partial

pub type Action =
  | declare(bin: Str)
  | receive(delivery: Str, bin: Str, kg: Kg)
  | move(from: Str, to: Str, kg: Kg)
  | pack(bin: Str, lot: Str, kg: Kg)
  | rework(lot: Str, bin: Str, kg: Kg)
  | clean(bin: Str, mode: Cleanout)
  | dispatch(lot: Str, customer: Str, kg: Kg)
  | take_back(customer: Str, lot: Str, kg: Kg)  // The journal's verb is `return`.
  | destroy(lot: Str, kg: Kg)
  | relabel(from: Str, to: Str, kg: Kg)

// `line` is the event's line number, which starts at 1, and `text` is that line without its ending.
pub data Event { line: Int, text: [u8], action: Action }

// Somewhere that wheat can be. A bin and a lot may have the same name.
pub type Place = bin(Str) | lot(Str)

pub data Transfer { source: Place, target: Place }

// Returns none unless the action takes from one place and puts into another.
pub fn Action.transfer(self) -> Transfer? {
  match self {
    :move(from, to, _) => Transfer { source: :bin(from), target: :bin(to) }
    :pack(bin, lot, _) => Transfer { source: :bin(bin), target: :lot(lot) }
    :rework(lot, bin, _) => Transfer { source: :lot(lot), target: :bin(bin) }
    :relabel(from, to, _) => Transfer { source: :lot(from), target: :lot(to) }
    :declare(_) | :receive(_, _, _) | :clean(_, _) => none
    :dispatch(_, _, _) | :take_back(_, _, _) | :destroy(_, _) => none
  }
}
