import ./events { Action }
import ./samples { events_of }

// Lists the deliveries that affect L after these actions, each with the position of its cause.
fn origins_after(actions: [Action]) -> Text {
  events = events_of(actions)
  deliveries_in(events, "L").map((delivery, cause) => "{delivery} {cause}").sorted().join(", ")
}

test "a cleanout hides only what came before it" {
  expect origins_after([
    :receive("D1", "A", 1),
    :clean("A", :complete),
    :receive("D2", "A", 1),
    :clean("A", :partial),
    :pack("A", "L", 1),
    :clean("A", :complete),
    :receive("D3", "A", 1),
  ]) == "D2 4"
}

test "the cause is the first pack, whichever way the wheat set out first" {
  (first, second) = each(("B", "C"), ("C", "B"))
  expect origins_after([
    :receive("D", "A", 1),
    :move("A", "B", 1),
    :move("A", "C", 1),
    :pack(first, "L", 1),
    :pack(second, "L", 1),
  ]) == "D 3"
}

test "wheat can come by way of another lot" {
  expect origins_after([
    :receive("D1", "A", 1),
    :pack("A", "M", 2),
    :rework("M", "B", 1),
    :receive("D2", "A", 1),
    :pack("A", "M", 1),
    :pack("B", "L", 1),
  ]) == "D1 5"
}

test "flour that's relabelled and comes back keeps its cause, and brings what it met" {
  expect origins_after([
    :receive("D1", "A", 1),
    :receive("D2", "B", 1),
    :pack("A", "L", 1),
    :relabel("L", "M", 1),
    :pack("B", "M", 1),
    :relabel("M", "L", 1),
    :receive("D3", "B", 1),
    :pack("B", "M", 1),
  ]) == "D1 2, D2 5"
}
