// These tests run the real main, and check how it takes its input and how it fails.
//
// src/commands.tests has what each command prints, and src/reading.tests has files that are written
// during a run.
import tasks
import server/scenarios { read_file, run_command, start_command, write_file }
import ./model { random_mill }
import ./samples { after_dispatch, after_two_lots, journal_of, mill, packing }
import ./tool { failure, printed, with_tool }

const dispatch = "2024-03-01T08:00 dispatch L Ash 1000"

// Input that's accepted

test "a journal that arrives slowly is read to its end" with scenarios {
  with_tool(() => {
    process = start_command("back L3")
    for piece in mill.bytes.chunks(7) {
      _ = tasks.sleep(1h)
      process.type_bytes(piece)
    }

    process.close_input()
    expect process.wait_for_exit(1m) == 0
    expect process.stdout() == run_command("back L3 j.txt").stdout
  })
}

test "a comment may end in CR LF, and a last line needs no LF" with scenarios {
  recalled = printed([
    "delivery D",
    "lot L line 3 packed 3000 reworked 0 destroyed 0 out 1000 stock 2000",
    "bin B line 2",
    "customer Ash lots 1 out 1000",
    "sent L first 2024-03-01T08:00 last 2024-03-01T08:00 dispatched 1000 returned 0 out 1000",
    "total lots 1 bins 1 customers 1 packed 3000 reworked 0 destroyed 0 out 1000 stock 2000",
  ])
  with_tool(() => {
    input = "{packing}# note\n{dispatch}\n".replace("\n", "\r\n") + "# end of day\r"
    expect run_command("recall D", input: input) == recalled
    write_file("j.txt", packing + dispatch)
    expect run_command("recall D j.txt") == recalled
  })
}

test "an event that's appended to a comment with no LF is part of it" with scenarios {
  with_tool(() => {
    write_file("j.txt", "{packing}# end of day{dispatch}\n")
    expect run_command("check j.txt") == printed(["ok 3 events"])
  })
}

// Failures, by exit code

test "a wrong command line is a usage failure" with scenarios {
  with_tool(() => {
    for arguments in ["", "--help", "Check", "trace j.txt", "check j.txt j.txt", "check -- j.txt"] {
      expect run_command(arguments) == failure(2, "usage")
    }
  })
}

test "a journal that can't be read" with scenarios {
  with_tool(() => {
    for file in ["absent.txt", ".", "''", "--help", "j.txt/x"] {
      expect run_command("check {file}") == failure(3, "unreadable")
    }
  })
}

test "a bad line is reported by its number" with scenarios {
  with_tool(() => {
    too_much = journal_of(["bin B", "receive D1 B 5", "pack B L1 5", "rework L1 B 6"])
    expect run_command("check", input: too_much) == failure(4, "line 4: too-much")
    expect run_command("check", input: journal_of(["bin S1", "move S1 s2 5"]))
      == failure(4, "line 2: no-bin")
    expect run_command("check", input: "2024-03-01T08:01 bin S1\n2024-03-01T08:00 bin S2\n")
      == failure(4, "line 2: order")
    expect run_command("check", input: journal_of(["bin B", "receive D1 B"]))
      == failure(4, "line 2: missing")
    expect run_command("check", input: "\u{feff}{mill}") == failure(4, "line 1: time")
  })
}

test "a leap day or a name that's just past the limit makes its line bad" with scenarios {
  leap_days = "2000-02-29T23:59 bin A\n2024-02-29T00:00 bin B\n2100-02-29T00:00 bin C\n"
  long_names = "2024-06-01T08:01 bin {"n".repeat(64)}\n2024-06-01T08:02 bin {"n".repeat(65)}\n"
  with_tool(() => {
    expect run_command("check", input: leap_days) == failure(4, "line 3: time")
    expect run_command("check", input: long_names) == failure(4, "line 2: name")
  })
}

test "a comment that's ended by CR alone doesn't swallow a dispatch" with scenarios {
  with_tool(() => {
    write_file("j.txt", "{packing}# note\r{dispatch}\n")
    expect run_command("recall D j.txt") == failure(4, "line 4: stray-cr")
    expect run_command("check", input: "# March\n{packing}{dispatch}\n".replace("\n", "\r"))
      == failure(4, "line 1: stray-cr")
  })
}

test "a stray CR is reported in its turn, and only in a comment" with scenarios {
  repeat = journal_of(["bin B"])
  with_tool(() => {
    expect run_command("forward D9", input: "{packing}\n \t# note\r\r\n{repeat}")
      == failure(4, "line 5: stray-cr")
    expect run_command("check", input: "{packing}{repeat}# note\r{dispatch}\n")
      == failure(4, "line 4: bin-exists")
    expect run_command("check", input: "{packing.trim_end()}\r{dispatch}\n")
      == failure(4, "line 3: extra")
  })
}

test "flour that isn't there can't be reworked or returned" with scenarios {
  with_tool(() => {
    expect run_command("check", input: after_dispatch(["destroy L1 50", "rework L1 B 151"]))
      == failure(4, "line 7: too-much")
    expect run_command("check", input: after_dispatch(["return Ash L2 1"]))
      == failure(4, "line 6: not-sent")
    returns = after_dispatch(["dispatch L1 Birch 200", "return Ash L1 300", "return Ash L1 1"])
    expect run_command("check", input: returns) == failure(4, "line 8: too-much")
  })
}

test "a relabel's failures" with scenarios {
  with_tool(() => {
    expect run_command("check", input: after_two_lots(["relabel L9 L9 1"]))
      == failure(4, "line 7: same-lot")
    expect run_command("check", input: after_two_lots(["relabel L9 L1 1"]))
      == failure(4, "line 7: no-lot")
    too_much = after_two_lots(["dispatch L1 Ash 600", "relabel L1 OWN 401"])
    expect run_command("check", input: too_much) == failure(4, "line 8: too-much")
    not_sent = after_two_lots(["dispatch L1 Ash 600", "relabel L1 OWN 400", "return Ash OWN 100"])
    expect run_command("check", input: not_sent) == failure(4, "line 9: not-sent")
  })
}

const every_command: List<Text> = ["check", "forward a", "back a", "why a a", "recall a,B"]

// Each line is bad anywhere after the declarations of a random mill, which has a bin "a".
table Mistake | word: Str    | line: Str {
  time        | "time"       | "2023-02-29T08:00 bin new"
  missing     | "missing"    | "2024-03-01T08:00"
  verb        | "verb"       | "2024-03-01T08:00 grind a"
  extra       | "extra"      | "2024-03-01T08:00 bin new 1"
  bad_name    | "name"       | "2024-03-01T08:00 bin _"
  kg          | "kg"         | "2024-03-01T08:00 receive a a 0"
  mode        | "mode"       | "2024-03-01T08:00 clean a full"
  stray_cr    | "stray-cr"   | "# note\r2024-03-01T08:00 bin new"
  order       | "order"      | "2024-03-01T07:59 bin new"
  same_bin    | "same-bin"   | "2024-03-01T08:00 move a a 1"
  same_lot    | "same-lot"   | "2024-03-01T08:00 relabel a a 1"
  bin_exists  | "bin-exists" | "2024-03-01T08:00 bin a"
  no_bin      | "no-bin"     | "2024-03-01T08:00 pack new a 1"
  no_lot      | "no-lot"     | "2024-03-01T08:00 rework new a 1"
  not_sent    | "not-sent"   | "2024-03-01T08:00 return a small 1"
  too_much    | "too-much"   | "2024-03-01T08:00 rework small a 2"
}

test "P6: a bad line anywhere stops every command, and no run changes the journal" (
  seed: u32,
  mistake: Mistake,
  offset: u8,
) with scenarios {
  var lines = copy random_mill(seed, 64).lines
  lines.insert(model.names.size, "2024-03-01T08:00 pack a small 1")
  good = lines.join("\n")

  first_position = model.names.size + 1
  position = first_position + Int(offset) % (lines.size - first_position + 1)
  lines.insert(position, mistake.line)
  bad = lines.join("\n")

  with_tool(() => {
    write_file("good", good)
    write_file("bad", bad)
    for command in every_command {
      expect run_command("{command} bad") == failure(4, "line {position + 1}: {mistake.word}")
      _ = run_command("{command} good")
      expect read_file("bad") == bad and read_file("good") == good
    }
  })
}

test "a bin, a delivery or a customer doesn't stand in for a lot of that name" with scenarios {
  input = """
    2024-06-01T08:01 bin X
    2024-06-01T08:02 receive X X 5
    2024-06-01T08:03 pack X L1 5
    2024-06-01T08:04 dispatch L1 X 5

    """
  with_tool(() => {
    expect run_command("why X X", input: input) == failure(5, "no-lot")
  })
}

test "output that can't be written" with scenarios {
  with_tool(() => {
    process = start_command("check j.txt")
    process.close_output()
    expect process.wait_for_exit(1m) == 6
  })
}

// Which failure comes first, for each command

test "forward's failures, in their order" with scenarios {
  with_tool(() => {
    expect run_command("forward") == failure(2, "usage")
    expect run_command("forward -D absent.txt more") == failure(2, "usage")
    expect run_command("forward -D absent.txt") == failure(2, "name")
    expect run_command("forward D9 absent.txt") == failure(3, "unreadable")
    expect run_command("forward D9", input: "noon") == failure(4, "line 1: time")
    expect run_command("forward D9", input: journal_of(["bin B", "receive D1 B 5"]))
      == failure(5, "no-delivery")
    expect run_command("forward L1 j.txt") == failure(5, "no-delivery")
  })
}

test "back's failures, in their order" with scenarios {
  with_tool(() => {
    expect run_command("back") == failure(2, "usage")
    expect run_command("back '' absent.txt more") == failure(2, "usage")
    expect run_command("back '' absent.txt") == failure(2, "name")
    expect run_command("back L9 absent.txt") == failure(3, "unreadable")
    expect run_command("back L9", input: "noon") == failure(4, "line 1: time")
    expect run_command("back D1 j.txt") == failure(5, "no-lot")
  })
}

test "why's failures, in their order" with scenarios {
  with_tool(() => {
    expect run_command("why ?") == failure(2, "usage")
    expect run_command("why ? ? absent.txt more") == failure(2, "usage")
    expect run_command("why ? L1 absent.txt") == failure(2, "name")
    expect run_command("why D1 ? absent.txt") == failure(2, "name")
    expect run_command("why D9 L9 absent.txt") == failure(3, "unreadable")
    expect run_command("why D9 L9", input: "noon") == failure(4, "line 1: time")
    expect run_command("why D9 L9 j.txt") == failure(5, "no-delivery")
    expect run_command("why D1 L9 j.txt") == failure(5, "no-lot")
  })
}

test "recall's failures, in their order" with scenarios {
  with_tool(() => {
    expect run_command("recall") == failure(2, "usage")
    expect run_command("recall D1 D2 j.txt") == failure(2, "usage")
    expect run_command("recall , absent.txt more") == failure(2, "usage")
    for names in [
      "''",
      ",",
      "D1,",
      ",D1",
      "D1,,D2",
      "D9,-D",
      "'D1, D2'",
      "D1,{"n".repeat(65)}"[..],
    ] {
      expect run_command("recall {names} absent.txt") == failure(2, "name")
    }

    expect run_command("recall D1,D9 absent.txt") == failure(3, "unreadable")
    expect run_command("recall D1,D9", input: after_dispatch(["return Ash L2 1"]))
      == failure(4, "line 6: not-sent")
    for names in ["D9", "D1,D9", "D9,D1", "D1,L1,D2"] {
      expect run_command("recall {names} j.txt") == failure(5, "no-delivery")
    }
  })
}
