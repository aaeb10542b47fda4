import ./samples { events_of }

// Lists what the deliveries affect after these actions, each with the position of its cause.
fn affected_after(actions: [Action], deliveries: [Str] = ["D"]) -> Text {
  events = events_of(actions)
  descriptions = affected_by(events, deliveries).map((place, cause) => match place {
    :bin(name) => "bin {name} {cause}"
    :lot(name) => "lot {name} {cause}"
  })

  descriptions.sorted().join(", ")
}

test "a move passes a delivery on, and its source keeps it" {
  expect affected_after([:receive("D", "A", 1), :move("A", "B", 9)]) == "bin A 0, bin B 1"
  expect affected_after([:move("A", "B", 1), :receive("D", "A", 1)]) == "bin A 1"
  expect affected_after([:receive("D", "B", 1), :move("A", "B", 1)]) == "bin B 0"
  expect affected_after([:receive("E", "A", 1), :move("A", "B", 1)]) == ""
}

test "only a complete cleanout clears a bin, and it clears no other place" {
  expect affected_after([:receive("D", "A", 1), :clean("A", :partial)]) == "bin A 0"
  expect affected_after([
    :receive("D", "A", 1),
    :move("A", "B", 1),
    :pack("A", "A", 1),
    :clean("A", :complete),
  ]) == "bin B 1, lot A 2"
}

test "a repeat keeps the cause, unless a cleanout came between" {
  expect affected_after([:receive("D", "A", 1), :receive("D", "A", 1)]) == "bin A 0"
  expect affected_after([:receive("D", "A", 1), :clean("A", :complete), :receive("D", "A", 1)])
    == "bin A 2"
}

test "rework passes on only what the lot holds by then" {
  var actions: List<Action> = [
    :pack("F1", "L", 99),
    :rework("L", "F2", 50),
    :receive("D", "F1", 1),
    :pack("F1", "L", 1),
  ]
  expect affected_after(actions) == "bin F1 2, lot L 3"
  actions.push(:rework("L", "F2", 10))
  expect affected_after(actions) == "bin F1 2, bin F2 4, lot L 3"
}

test "a relabel passes on only what FROM holds by then, and changes no bin" {
  var actions: List<Action> = [
    :pack("A", "L", 9),
    :relabel("L", "M", 1),
    :receive("D", "A", 1),
    :pack("A", "L", 1),
  ]
  expect affected_after(actions) == "bin A 2, lot L 3"
  actions.push(:relabel("L", "M", 9))
  expect affected_after(actions) == "bin A 2, lot L 3, lot M 4"
}

test "a relabel to an affected lot doesn't clear it, or affect FROM" {
  actions: List<Action> = [
    :receive("D", "A", 1),
    :pack("A", "L", 1),
    :pack("B", "M", 9),
    :relabel("M", "L", 5),
  ]
  expect affected_after(actions) == "bin A 0, lot L 1"
}

test "several deliveries affect what any of them does, and the earliest cause counts" {
  actions: List<Action> = [
    :receive("D", "A", 1),
    :receive("E", "B", 1),
    :receive("F", "C", 1),
    :pack("B", "L", 1),
    :pack("A", "L", 1),
    :move("A", "B", 1),
    :pack("A", "M", 1),
  ]
  expect affected_after(actions, each(["D", "E"], ["E", "D"]))
    == "bin A 0, bin B 1, lot L 3, lot M 6"
}

test "a cleanout clears every delivery's cause" {
  actions: List<Action> = [
    :receive("D", "A", 1),
    :clean("A", :complete),
    :receive("E", "A", 1),
    :receive("D", "A", 1),
  ]
  expect affected_after(actions, ["D", "E"]) == "bin A 2"
}
