// These tests run the real main on a simulated machine.
import server/scenarios { CommandResult, run_command, start_command }

const mill = """
  2024-03-01T08:00 bin S1
  2024-03-01T08:00 bin F1
  2024-03-01T08:00 receive D1 S1 20000
  2024-03-01T09:00 move S1 F1 5000
  2024-03-01T10:00 pack F1 L1 3000
  2024-03-01T11:00 clean F1 complete
  2024-03-01T12:00 receive D2 F1 400
  2024-03-01T13:00 pack F1 L2 300
  2024-03-01T14:00 rework L1 F1 200
  2024-03-01T15:00 pack F1 L3 100

  """

// Runs a test's commands on a machine that has `mill` in j.txt.
fn with_tool(scene: fn()) {
  scenarios.run(main, autostart: false, files: [("j.txt", mill)], scene)
}

// Returns a journal whose events all have the same time.
fn journal_of(events: [Str]) -> Text { events.map(event => "2024-03-01T08:00 {event}\n").join("") }

fn printed(lines: [Str]) -> CommandResult {
  CommandResult { stdout: lines.map(line => "{line}\n").join("") }
}

fn failure(exit_code: Int, message: Str) -> CommandResult {
  CommandResult { exit_code, stderr: "{message}\n" }
}

test "check counts the events of a file or of standard input" with scenarios {
  with_tool(() => {
    expect run_command("check j.txt") == printed(["ok 10 events"])
    expect run_command("check", input: "") == printed(["ok 0 events"])
    expect run_command("check -", input: "#\n2024-03-01T08:00 bin B") == printed(["ok 1 events"])
  })
}

test "a bad line is reported by its number" with scenarios {
  with_tool(() => {
    too_much = journal_of(["bin B", "receive D1 B 5", "pack B L1 5", "rework L1 B 6"])
    expect run_command("check", input: too_much) == failure(4, "line 4: too-much")
    expect run_command("check", input: journal_of(["bin S1", "move S1 s2 5"]))
      == failure(4, "line 2: no-bin")
    expect run_command("check", input: "2024-03-01T08:01 bin S1\n2024-03-01T08:00 bin S2\n")
      == failure(4, "line 2: order")
    expect run_command("check", input: journal_of(["bin B", "receive D1 B"]))
      == failure(4, "line 2: missing")
    expect run_command("check", input: "\u{feff}{mill}") == failure(4, "line 1: time")
  })
}

test "a wrong command line is a usage failure" with scenarios {
  with_tool(() => {
    for arguments in ["", "--help", "Check", "trace j.txt", "check j.txt j.txt", "check -- j.txt"] {
      expect run_command(arguments) == failure(2, "usage")
    }
  })
}

test "a journal that can't be read" with scenarios {
  with_tool(() => {
    for file in ["absent.txt", ".", "''", "--help", "j.txt/x"] {
      expect run_command("check {file}") == failure(3, "unreadable")
    }
  })
}

test "output that can't be written" with scenarios {
  with_tool(() => {
    process = start_command("check j.txt")
    process.close_output()
    expect process.wait_for_exit(1m) == 6
  })
}
