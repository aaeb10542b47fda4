// The terms of SPEC.md's promises, for claims to use. They call nothing of the program's, so that
// a slip in the code can't change what's claimed of it.
import ./events { Action, Place }

pub spec fn receives(action: Action, delivery: Str) -> Bool {
  action is :receive(received, _, _) and received == delivery
}

pub spec fn takes_from(action: Action) -> Place? {
  match action {
    :move(bin, _, _) | :pack(bin, _, _) => :bin(bin)
    :rework(lot, _, _) => :lot(lot)
    :declare(_) | :receive(_, _, _) | :clean(_, _) => none
  }
}

pub spec fn puts_into(action: Action) -> Place? {
  match action {
    :receive(_, bin, _) | :move(_, bin, _) | :rework(_, bin, _) => :bin(bin)
    :pack(_, lot, _) => :lot(lot)
    :declare(_) | :clean(_, _) => none
  }
}

pub spec fn cleans_out(action: Action, place: Place) -> Bool {
  action is :clean(bin, :complete) and place == :bin(bin)
}
