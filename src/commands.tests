// These tests run the real main, and check what each command prints for a good journal.
import server/scenarios { run_command, write_file }
import ./samples { after_two_lots, journal_of, mill_with_customers }
import ./tool { printed, with_tool }

// check

test "check counts the events of a file or of standard input" with scenarios {
  with_tool(() => {
    expect run_command("check j.txt") == printed(["ok 10 events"])
    expect run_command("check", input: "") == printed(["ok 0 events"])
    expect run_command("check -", input: "#\n2024-03-01T08:00 bin B") == printed(["ok 1 events"])
  })
}

test "check counts dispatches, returns and destroys, and forward's left ignores them"
    with scenarios {
  with_tool(() => {
    expect run_command("check", input: mill_with_customers) == printed(["ok 18 events"])
    expect run_command("forward D1", input: mill_with_customers) == printed([
      "delivery D1",
      "lot L1 line 5 packed 3000 reworked 700 left 2300",
      "lot L3 line 17 packed 900 reworked 0 left 900",
      "bin F1 line 15",
      "bin S1 line 3",
      "total lots 2 bins 2 left 3200",
    ])
  })
}

// forward

test "forward lists the affected lots and bins" with scenarios {
  with_tool(() => {
    expect run_command("forward D1 j.txt") == printed([
      "delivery D1",
      "lot L1 line 5 packed 3000 reworked 200 left 2800",
      "lot L3 line 10 packed 100 reworked 0 left 100",
      "bin F1 line 9",
      "bin S1 line 3",
      "total lots 2 bins 2 left 2900",
    ])

    untidy = "# note\r\n2024-02-29T08:00 bin B\r\n\r\n2024-02-29T08:01\treceive D1 B 10\r\n"
      + "2024-02-29T08:02 clean B partial\r\n2024-02-29T08:03 pack B L1 10"
    expect run_command("forward D1", input: untidy) == printed([
      "delivery D1",
      "lot L1 line 6 packed 10 reworked 0 left 10",
      "bin B line 4",
      "total lots 1 bins 1 left 10",
    ])
  })
}

test "forward sorts by bytes, and lists a lot that has nothing left" with scenarios {
  input = journal_of([
    "bin B", "receive D B 1", "pack B a 500", "pack B L9 1", "pack B L10 2", "rework a B 500",
    "clean B complete",
  ])
  with_tool(() => {
    expect run_command("forward D", input: input) == printed([
      "delivery D",
      "lot L10 line 5 packed 2 reworked 0 left 2",
      "lot L9 line 4 packed 1 reworked 0 left 1",
      "lot a line 3 packed 500 reworked 500 left 0",
      "total lots 3 bins 0 left 3",
    ])
  })
}

test "forward's weights may pass 32 bits, and its FILE may start with a dash" with scenarios {
  input = """
    2024-06-01T08:01 bin F1
    2024-06-01T08:02 bin F2
    2024-06-01T08:03 pack F1 L1 1000000000
    2024-06-01T08:04 rework L1 F2 50
    2024-06-01T08:05 receive D1 F1 1
    2024-06-01T08:06 pack F1 L1 1000000000
    2024-06-01T08:07 pack F1 L1 1000000000
    2024-06-01T08:08 pack F1 L1 1000000000
    2024-06-01T08:09 pack F1 L1 1000000000

    """
  with_tool(() => {
    write_file("-j.txt", input)
    expect run_command("forward D1 -j.txt") == printed([
      "delivery D1",
      "lot L1 line 6 packed 5000000000 reworked 50 left 4999999950",
      "bin F1 line 5",
      "total lots 1 bins 1 left 4999999950",
    ])
  })
}

// back

test "back lists the deliveries that affect a lot" with scenarios {
  with_tool(() => {
    input =
      journal_of(["bin B", "receive D2 B 10", "pack B L1 4", "receive D1 B 10", "pack B L1 4"])
    expect run_command("back L1 -", input: input)
      == printed(["lot L1", "delivery D1 line 5", "delivery D2 line 3", "total deliveries 2"])
    expect run_command("back L", input: journal_of(["bin B", "pack B L 1"]))
      == printed(["lot L", "total deliveries 0"])
  })
}

// why

test "why prints the chain, oldest first" with scenarios {
  with_tool(() => {
    expect run_command("why D1 L3 j.txt") == printed([
      "3 2024-03-01T08:00 receive D1 S1 20000",
      "4 2024-03-01T09:00 move S1 F1 5000",
      "5 2024-03-01T10:00 pack F1 L1 3000",
      "9 2024-03-01T14:00 rework L1 F1 200",
      "10 2024-03-01T15:00 pack F1 L3 100",
    ])

    cleaned = journal_of(["bin B", "receive D1 B 10", "clean B complete", "pack B L1 4"])
    expect run_command("why D1 L1", input: cleaned) == printed(["not affected"])
  })
}

test "why joins an event's fields with single spaces" with scenarios {
  input = "2024-03-01T08:00 bin B\n#\n\t2024-03-01T08:00  receive\tD B 1 \r\n"
    + "2024-03-01T08:00 pack B L 1\r"
  with_tool(() => {
    expect run_command("why D L", input: input)
      == printed(["3 2024-03-01T08:00 receive D B 1", "4 2024-03-01T08:00 pack B L 1"])
  })
}

// recall

test "recall lists the lots, the bins and the customers" with scenarios {
  with_tool(() => {
    write_file("j.txt", mill_with_customers)
    expect run_command("recall D1 j.txt") == printed([
      "delivery D1",
      "lot L1 line 5 packed 3000 reworked 700 destroyed 50 out 2100 stock 150",
      "lot L3 line 17 packed 900 reworked 0 destroyed 0 out 100 stock 800",
      "bin F1 line 15",
      "bin S1 line 3",
      "customer Birch lots 2 out 1300",
      "sent L1 first 2024-03-02T10:00 last 2024-03-02T10:00 dispatched 1200 returned 0 out 1200",
      "sent L3 first 2024-03-05T08:00 last 2024-03-05T08:00 dispatched 100 returned 0 out 100",
      "customer Ash lots 1 out 900",
      "sent L1 first 2024-03-02T08:00 last 2024-03-03T08:00 dispatched 1500 returned 600 out 900",
      "total lots 2 bins 2 customers 2 packed 3900 reworked 700 destroyed 50 out 2200 stock 950",
    ])
  })
}

test "recall takes several deliveries, and a repeat counts once" with scenarios {
  with_tool(() => {
    expect run_command("recall D2,D1,D2", input: mill_with_customers) == printed([
      "delivery D1",
      "delivery D2",
      "lot L1 line 5 packed 3000 reworked 700 destroyed 50 out 2100 stock 150",
      "lot L2 line 8 packed 2000 reworked 0 destroyed 0 out 2000 stock 0",
      "lot L3 line 17 packed 900 reworked 0 destroyed 0 out 100 stock 800",
      "bin F1 line 7",
      "bin S1 line 3",
      "customer Ash lots 2 out 2400",
      "sent L1 first 2024-03-02T08:00 last 2024-03-03T08:00 dispatched 1500 returned 600 out 900",
      "sent L2 first 2024-03-02T09:00 last 2024-03-02T09:00 dispatched 1500 returned 0 out 1500",
      "customer Birch lots 2 out 1300",
      "sent L1 first 2024-03-02T10:00 last 2024-03-02T10:00 dispatched 1200 returned 0 out 1200",
      "sent L3 first 2024-03-05T08:00 last 2024-03-05T08:00 dispatched 100 returned 0 out 100",
      "customer Cole lots 1 out 500",
      "sent L2 first 2024-03-03T09:00 last 2024-03-03T09:00 dispatched 500 returned 0 out 500",
      "total lots 3 bins 2 customers 3 packed 5900 reworked 700 destroyed 50 out 4200 stock 950",
    ])
  })
}

test "recall counts an early dispatch and a full return, and ties go by name" with scenarios {
  input = """
    2024-05-01T08:00 bin A
    2024-05-01T08:00 bin B
    2024-05-01T08:00 receive D1 B 900
    2024-05-01T09:00 pack A L1 500
    2024-05-01T10:00 dispatch L1 ash 200
    2024-05-01T11:00 pack B L1 100
    2024-05-01T12:00 dispatch L1 A 400
    2024-05-02T08:00 return A L1 400
    2024-05-02T09:00 dispatch L1 Zed 200
    2024-05-02T10:00 destroy L1 200
    2024-05-02T11:00 clean B complete

    """
  with_tool(() => {
    expect run_command("recall D1 -", input: input) == printed([
      "delivery D1",
      "lot L1 line 6 packed 600 reworked 0 destroyed 200 out 400 stock 0",
      "customer Zed lots 1 out 200",
      "sent L1 first 2024-05-02T09:00 last 2024-05-02T09:00 dispatched 200 returned 0 out 200",
      "customer ash lots 1 out 200",
      "sent L1 first 2024-05-01T10:00 last 2024-05-01T10:00 dispatched 200 returned 0 out 200",
      "customer A lots 1 out 0",
      "sent L1 first 2024-05-01T12:00 last 2024-05-01T12:00 dispatched 400 returned 400 out 0",
      "total lots 1 bins 0 customers 3 packed 600 reworked 0 destroyed 200 out 400 stock 0",
    ])
  })
}

// One rule, as several commands show it

test "a partial clean clears nothing, and a complete one clears only its bin" with scenarios {
  input = journal_of([
    "bin S1", "bin S2", "bin F1", "receive D1 S1 9", "receive D2 S2 9", "move S1 F1 9",
    "clean F1 partial", "move S2 F1 4", "pack F1 L2 4", "clean F1 complete", "move S2 F1 5",
    "pack F1 L3 5",
  ])
  with_tool(() => {
    expect run_command("back L2", input: input)
      == printed(["lot L2", "delivery D1 line 9", "delivery D2 line 9", "total deliveries 2"])
    expect run_command("back L3", input: input)
      == printed(["lot L3", "delivery D2 line 12", "total deliveries 1"])
    expect run_command("forward D1", input: input).stdout.contains("\nbin S1 line 4\n")
    expect run_command("why D1 L3", input: input) == printed(["not affected"])
  })
}

test "a lot that a relabel makes counts as packed" with scenarios {
  input = after_two_lots([
    "relabel L1 OWN 1000",
    "dispatch OWN Ash 400",
    "destroy OWN 100",
    "rework OWN F1 100",
    "relabel OWN L1 400",
    "pack F1 OWN 5",
  ])
  with_tool(() => {
    expect run_command("check", input: input) == printed(["ok 12 events"])
    expect run_command("why D2 OWN", input: after_two_lots(["relabel L1 OWN 200"]))
      == printed(["not affected"])
  })
}

test "a relabel counts in FROM's reworked and in TO's packed" with scenarios {
  input = """
    2024-05-01T08:01 bin F1
    2024-05-01T08:02 receive D1 F1 9000
    2024-05-01T08:03 pack F1 L1 1000
    2024-05-01T08:04 pack F1 L2 500
    2024-05-01T08:05 dispatch L1 Ash 1000
    2024-05-01T08:06 return Ash L1 250
    2024-05-01T08:07 relabel L1 L2 250
    2024-05-01T08:08 dispatch L2 Birch 700
    2024-05-01T08:09 return Ash L1 50

    """
  with_tool(() => {
    expect run_command("recall D1", input: input) == printed([
      "delivery D1",
      "lot L1 line 3 packed 1000 reworked 250 destroyed 0 out 700 stock 50",
      "lot L2 line 4 packed 750 reworked 0 destroyed 0 out 700 stock 50",
      "bin F1 line 2",
      "customer Ash lots 1 out 700",
      "sent L1 first 2024-05-01T08:05 last 2024-05-01T08:05 dispatched 1000 returned 300 out 700",
      "customer Birch lots 1 out 700",
      "sent L2 first 2024-05-01T08:08 last 2024-05-01T08:08 dispatched 700 returned 0 out 700",
      "total lots 2 bins 1 customers 2 packed 1750 reworked 250 destroyed 0 out 1400 stock 100",
    ])

    topped_up = after_two_lots(["relabel L1 L2 300", "rework L2 F2 700"])
    expect run_command("forward D2", input: topped_up) == printed([
      "delivery D2",
      "lot L2 line 6 packed 800 reworked 700 left 100",
      "bin F2 line 4",
      "total lots 1 bins 1 left 100",
    ])
  })
}

test "every command follows suspect flour to its new name" with scenarios {
  input = after_two_lots(["relabel L1 OWN 200", "relabel OWN L2 50", "dispatch OWN Ash 150"])
  with_tool(() => {
    expect run_command("forward D1", input: input) == printed([
      "delivery D1",
      "lot L1 line 5 packed 1000 reworked 200 left 800",
      "lot L2 line 8 packed 550 reworked 0 left 550",
      "lot OWN line 7 packed 200 reworked 50 left 150",
      "bin F1 line 3",
      "total lots 3 bins 1 left 1500",
    ])
    expect run_command("back L2", input: input)
      == printed(["lot L2", "delivery D1 line 8", "delivery D2 line 6", "total deliveries 2"])
    expect run_command("why D1 L2", input: input) == printed([
      "3 2024-03-01T08:00 receive D1 F1 9000",
      "5 2024-03-01T08:00 pack F1 L1 1000",
      "7 2024-03-01T08:00 relabel L1 OWN 200",
      "8 2024-03-01T08:00 relabel OWN L2 50",
    ])
    expect run_command("recall D1", input: input).stdout.contains("\ncustomer Ash lots 1 out 150\n")
  })
}

test "a relabel passes on only what FROM holds by then, and to the whole of TO" with scenarios {
  input = """
    2024-06-01T08:01 bin A
    2024-06-01T08:02 bin B
    2024-06-01T08:03 receive D1 A 9000
    2024-06-01T08:04 receive D2 B 9000
    2024-06-01T08:05 pack B L1 1000
    2024-06-01T08:06 relabel L1 EARLY 200
    2024-06-01T08:07 pack B OWN 500
    2024-06-01T08:08 dispatch OWN Ash 400
    2024-06-01T08:09 pack A L1 100
    2024-06-01T08:10 relabel L1 OWN 1
    2024-06-01T08:11 dispatch EARLY Birch 200
    2024-06-01T08:12 rework OWN B 50
    2024-06-01T08:13 pack B L2 300

    """
  with_tool(() => {
    write_file("j.txt", input)
    expect run_command("recall D1 j.txt") == printed([
      "delivery D1",
      "lot L1 line 9 packed 1100 reworked 201 destroyed 0 out 0 stock 899",
      "lot L2 line 13 packed 300 reworked 0 destroyed 0 out 0 stock 300",
      "lot OWN line 10 packed 501 reworked 50 destroyed 0 out 400 stock 51",
      "bin A line 3",
      "bin B line 12",
      "customer Ash lots 1 out 400",
      "sent OWN first 2024-06-01T08:08 last 2024-06-01T08:08 dispatched 400 returned 0 out 400",
      "total lots 3 bins 2 customers 1 packed 1901 reworked 251 destroyed 0 out 400 stock 1250",
    ])
    expect run_command("why D1 L2", input: input) == printed([
      "3 2024-06-01T08:03 receive D1 A 9000",
      "9 2024-06-01T08:09 pack A L1 100",
      "10 2024-06-01T08:10 relabel L1 OWN 1",
      "12 2024-06-01T08:12 rework OWN B 50",
      "13 2024-06-01T08:13 pack B L2 300",
    ])
    expect run_command("back OWN", input: input)
      == printed(["lot OWN", "delivery D1 line 10", "delivery D2 line 7", "total deliveries 2"])
  })
}
