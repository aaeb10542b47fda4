import ./samples { journal_of }

fn verdict(bytes: [u8]) -> Text {
  journal = parse(bytes) catch e { return "line {e.line}: {e.word}" }
  "events on lines {journal.events.map(event => event.line)}"
}

fn verdict_of(events: [Str]) -> Text { verdict(journal_of(events)) }

test "skipped lines are counted" {
  expect verdict("") == "events on lines []"
  expect verdict("# note\n\n \t\n2024-03-01T08:00 bin B\n") == "events on lines [4]"
  expect verdict("# note\n\nnoon bin B\nnoon bin C") == "line 3: time"
}

test "only one CR is dropped, and only at a line's end" {
  expect verdict("\r\n2024-03-01T08:00 bin B\r\n2024-03-01T08:00 bin C\r")
    == "events on lines [2, 3]"
  expect verdict("2024-03-01T08:00 bin B\r\r\n") == "line 1: name"
  expect verdict("2024-03-01T08:00 bin B\r \n") == "line 1: name"
  expect verdict("\r\r") == "line 1: time"
}

test "a time may equal the previous event's, but not precede it" {
  (earlier, later) = each(
    ("2024-03-01T08:00", "2024-03-01T08:01"),
    ("2023-12-31T23:59", "2024-01-01T00:00"),
    ("0001-01-01T00:00", "9999-12-31T23:59"),
  )
  expect verdict("{earlier} bin A\n{later} bin B\n{later} bin C") == "events on lines [1, 2, 3]"
  expect verdict("{earlier} bin A\n{later} bin B\n#\n{earlier} bin C") == "line 4: order"
}

test "every bin that's used has to be declared first, and only once" {
  event = each(
    "receive D b 1",
    "move B b 1",
    "move b B 1",
    "pack b L 1",
    "rework L b 1",
    "clean b complete",
    "clean b partial",
  )
  expect verdict_of(["bin B", "pack B L 1", event, "bin b"]) == "line 3: no-bin"
  expect verdict_of(["bin B", "clean B complete", "bin B"]) == "line 3: bin-exists"
}

test "bins, deliveries and lots are separate sets of names" {
  expect verdict_of(["bin X", "receive X X 1", "pack X X 1", "rework X X 1"])
    == "events on lines [1, 2, 3, 4]"
  expect verdict_of(["bin X", "receive X X 1", "rework X X 1"]) == "line 3: no-lot"
}

test "a rework takes at most its own lot's stock at that moment" {
  expect verdict_of(["bin B", "pack B L 500", "rework L B 500", "rework L B 1"])
    == "line 4: too-much"
  expect verdict_of(["bin B", "pack B L 5", "pack B M 5", "rework L B 6", "pack B L 5"])
    == "line 4: too-much"
}

test "a rework, a dispatch, a destroy or a relabel takes at most the stock at that moment" {
  earlier = each("rework L B 2", "dispatch L C 2", "destroy L 2", "relabel L M 2")
  verb = each("rework L B", "dispatch L C", "destroy L", "relabel L M")
  start = ["bin B", "pack B L 5", "pack B M 9", earlier]
  expect verdict_of(start + ["{verb} 3"[..]]) == "events on lines [1, 2, 3, 4, 5]"
  expect verdict_of(start + ["{verb} 4"[..], "pack B L 9"]) == "line 5: too-much"
}

test "returned flour is stock like any other" {
  verb = each("rework L B", "dispatch L C", "dispatch L E", "destroy L", "relabel L M")
  start = ["bin B", "pack B L 5", "dispatch L C 5", "return C L 3"]
  expect verdict_of(start + ["{verb} 3"[..]]) == "events on lines [1, 2, 3, 4, 5]"
  expect verdict_of(start + ["{verb} 4"[..]]) == "line 5: too-much"
}

test "relabelled flour is stock of its new lot, whether or not that was packed before" {
  (lot, stock) = each(("N", 3), ("M", 12))
  verb = each("rework {lot} B", "dispatch {lot} C", "destroy {lot}", "relabel {lot} L")
  start = ["bin B", "pack B L 5", "pack B M 9", "relabel L {lot} 3"[..]]
  expect verdict_of(start + ["{verb} {stock}"[..]]) == "events on lines [1, 2, 3, 4, 5]"
  expect verdict_of(start + ["{verb} {stock + 1}"[..]]) == "line 5: too-much"
}

test "flour that's out keeps its name when the rest is relabelled" {
  start = ["bin B", "pack B L 5", "dispatch L C 3", "relabel L M 2"]
  expect verdict_of(start + ["return C L 3"]) == "events on lines [1, 2, 3, 4, 5]"
  expect verdict_of(start + ["return C M 1"]) == "line 5: not-sent"
}

test "a return brings at most that customer's out for that lot" {
  start = [
    "bin B", "pack B L 9", "pack B M 9", "dispatch L C 3", "dispatch L E 6", "dispatch M C 9",
  ]
  expect verdict_of(start + ["return C L 3"]) == "events on lines [1, 2, 3, 4, 5, 6, 7]"
  expect verdict_of(start + ["return C L 4"]) == "line 7: too-much"
  expect verdict_of(start + ["return C L 3", "return C L 1"]) == "line 8: too-much"
}

test "a return needs an earlier dispatch of that lot to that customer" {
  other = each("dispatch M C 1", "dispatch L c 1", "dispatch M L 1", "bin C")
  expect verdict_of(["bin B", "pack B L 5", "pack B M 5", other, "return C L 9", "dispatch L C 1"])
    == "line 5: not-sent"
}

test "a lot has to be packed before anything else is done with it" {
  event = each("rework X X 1", "dispatch X L 1", "return L X 1", "destroy X 1", "relabel X L 1")
  expect verdict_of(["bin X", "receive X X 1", "pack X L 1", event, "pack X X 1"])
    == "line 4: no-lot"
}

test "the first word that applies is reported" {
  expect verdict("2024-03-01T08:01 bin B\n2024-03-01T08:00 move X X 0") == "line 2: kg"
  expect verdict("2024-03-01T08:01 bin B\n2024-03-01T08:00 move X X 1") == "line 2: order"
  expect verdict("2024-03-01T08:01 bin B\n2024-03-01T08:00 return C L 1") == "line 2: order"
  expect verdict("2024-03-01T08:01 bin B\n2024-03-01T08:00 relabel L L 1") == "line 2: order"
  expect verdict_of(["move X X 1"]) == "line 1: same-bin"
  expect verdict_of(["relabel L L 1"]) == "line 1: same-lot"
  expect verdict_of(["bin B", "pack B L 1", "relabel L L 2"]) == "line 3: same-lot"
  expect verdict_of(["rework L X 1"]) == "line 1: no-bin"
  expect verdict_of(["bin B", "pack B L 1", "rework L X 2"]) == "line 3: no-bin"
}
