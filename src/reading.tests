// These tests run the real main on a file that fails or is written while it's being read (R15).
import sim
import tasks
import server/scenarios { CommandResult, main_host, run_command, start_command, write_file }
import ./model { random_mill }
import ./samples { journal_of, mill, mill_with_customers, packing }
import ./tool { failure, printed, with_tool }

test "a disk that fails partway gives no answer from part of the journal" with scenarios {
  // The padding makes it take several reads, and any part of it that has D1 is a good journal.
  padded = mill + "#\n".repeat(100_000) + "2024-03-01T16:00 pack F1 last 1\n"
  with_tool(() => {
    write_file("padded", padded)
    whole = run_command("forward D1 padded")
    expect whole.stdout.contains("\nlot last ")

    // Fails each of the run's calls in turn, and then one past its last.
    var call = 0
    loop {
      main_host().edit_disk(disk => disk.failing_calls = [call])
      outcome = run_command("forward D1 padded")
      if outcome == whole { break }
      expect outcome == failure(3, "unreadable")
      call += 1
    }

    expect call > 3
  })
}

// Saves over the file "live" in place, and may then put its modification time back.
fn save(text: Str, keeps_time: Bool) {
  host = main_host()
  earlier = host.run_function(() => file_details.metadata_of(io.open("live")))
  write_file("live", text)
  if keeps_time {
    host.run_function(() => file_details.set_times("live", earlier.modified, earlier.accessed))
  }
}

// Runs the query once for each of its file operations, saving `after` over `before` just ahead of
// that operation. Returns the outcomes, from the earliest save to the latest.
fn outcomes_of_saving(
  query: Str,
  before: Str,
  after: Str,
  keeps_time: Bool = false,
) -> List<CommandResult> {
  var outcomes = List<CommandResult>()
  loop {
    write_file("live", before)
    _ = tasks.sleep(1m)  // So that the save has a later modification time.
    (outcome, saved) = sim.pause_at_file_operation(
      outcomes.size + 1,
      1m,
      () => run_command("{query} live"),
      _ => save(after, keeps_time),
    )
    if saved is none { return outcomes }
    outcomes.push(outcome)
  }
}

// A run's first two operations open the file and look at it. Until then, it can't tell a half-saved
// journal from one at rest.
const opening_operations = 2

// A comment that makes a journal take several reads.
const padding = "#".repeat(2 * piece_size) + "\n"

// D reaches L whichever bin it is, but not in one version's start joined to another's end.
fn journal_through(bin: Str) -> Text {
  journal_of(["bin A", "bin B", "receive D {bin} 1"]) + padding + journal_of(["pack {bin} L 1"])
}

test "correcting the journal during a run doesn't lose a delivery" with scenarios {
  with_tool(() => {
    found = printed(["lot L", "delivery D line 5", "total deliveries 1"])
    outcomes = outcomes_of_saving("back L", journal_through("A"), journal_through("B"))
    expect outcomes.size > 3
    for outcome in outcomes { expect [found, failure(3, "unreadable")].has(outcome) }
  })
}

test "a correction that's half done doesn't clear an affected lot" with scenarios {
  start = journal_of(["bin A", "bin B"]) + padding
  before = start + journal_of(["receive D A 1", "pack A L 5", "dispatch L Ash 5"])
  half_done = start + journal_of(["receive D B 1", "pack A L 5", "dispatch L Ash 5"])
  query = each("why D L", "recall D")
  keeps_time = each(false, true)
  with_tool(() => {
    allowed = [run_command(query, input: before), failure(3, "unreadable")]
    outcomes = outcomes_of_saving(query, before, half_done, keeps_time)
    expect outcomes.size > 3
    for outcome in outcomes[opening_operations..] { expect allowed.has(outcome) }
  })
}

fn journal_receiving(first: Str, second: Str) -> Text {
  journal_of(["bin B", "receive {first} B 1"])
    + padding
    + journal_of(["pack B L 5", "receive {second} B 1", "pack B L 5"])
}

test "a save that keeps the size and the modification time isn't mixed in" with scenarios {
  with_tool(() => {
    allowed = [
      printed(["lot L", "delivery D1 line 4", "delivery E1 line 6", "total deliveries 2"]),
      printed(["lot L", "delivery D2 line 4", "delivery E2 line 6", "total deliveries 2"]),
      failure(3, "unreadable"),
    ]
    before = journal_receiving("D1", "E1")
    outcomes = outcomes_of_saving("back L", before, journal_receiving("D2", "E2"), keeps_time: true)
    expect outcomes.size > 3
    for outcome in outcomes { expect allowed.has(outcome) }
  })
}

test "a line that's half appended is neither counted nor blamed" with scenarios {
  before = packing + padding
  line = journal_of(["dispatch L Ash 1000"])
  late_bytes = each(2, 12)
  with_tool(() => {
    allowed = [run_command("recall D", input: before), failure(3, "unreadable")]
    outcomes = outcomes_of_saving("recall D", before, before + line[..line.size - late_bytes])
    expect outcomes.size > 3
    for outcome in outcomes[opening_operations..] { expect allowed.has(outcome) }
  })
}

// What another program does to the journal. A save that has only begun leaves its first lines.
type Change = append | replace | begin_saving

test "whenever the journal changes, an answer comes from one whole version of it" (
  change: Change,
  seed: u32,
  other_seed: u32,
  position: u8,
) with scenarios {
  lines = random_mill(seed, 64).lines
  cut = Int(position) % lines.size
  start = lines[..cut].map(line => "{line}\n").join("") + padding
  whole = start + lines[cut..].join("\n")
  (before, after) = match change {
    :append => (start, whole + "\n")
    :replace => (whole, padding + random_mill(other_seed, 64).lines.join("\n"))
    :begin_saving => (whole, start)
  }

  with_tool(() => {
    earlier = run_command("forward a", input: before)
    later = run_command("forward a", input: after)
    refusal = failure(3, "unreadable")
    outcomes = outcomes_of_saving("forward a", before, after)
    expect outcomes.size > 3 and outcomes[0] == later

    for step, outcome in outcomes {
      allowed: List<CommandResult> = match change {
        :append => [earlier, later]
        :replace => [earlier, later, refusal]
        :begin_saving => if step < opening_operations { [later] } else { [earlier, refusal] }
      }

      expect allowed.has(outcome)
    }
  })
}

// A journal that's being written, all of which shows in `recall D`. A correction renames a customer
// at its start and another at its end, by giving them the next number.
data Draft {
  start: Int = 0,
  end: Int = 0,
  inserted: Size = 0,
  appended: Size = 0,
  late_bytes: Size = 0,  // How much of the last line is still to come.
  is_cut: Bool = false,
}

fn Draft.text(self) -> Text {
  head = journal_of(["bin B", "receive D B 1", "pack B L 99000", "dispatch L Ash{@start} 1000"[..]])
  if @is_cut { return head + padding }
  text = head
    + padding
    + journal_of(["dispatch L Cole 1000"]).repeat(@inserted)
    + journal_of(["dispatch L Zed{@end} 1000"[..]]).repeat(1 + @appended)
  text[..text.size - @late_bytes]
}

fn Draft.is_whole(self) -> Bool { @start == @end and @late_bytes == 0 and not @is_cut }

type Write =
  | append
  | append_to_page  // Appends whole lines in one write, which has only reached a page's end.
  | append_part(LateBytes)
  | insert
  | correct
  | correct_start
  | correct_end
  | cut
  | finish

type LateBytes = Int where 1 <= it <= 37

fn Draft.after(self, write: Write) -> Draft {
  number = min(@start, @end) + 1
  restored = Draft { ..self, late_bytes: 0, is_cut: false }
  match write {
    :append => Draft { ..restored, appended: @appended + 1 }
    :append_to_page => {
      longer = Draft { ..restored, appended: @appended + 120 }
      Draft { ..longer, late_bytes: longer.text().size % 4096 }
    }
    :append_part(late_bytes) => Draft { ..restored, appended: @appended + 1, late_bytes }
    :insert => Draft { ..restored, inserted: @inserted + 1 }
    :correct => Draft { ..restored, start: number, end: number }
    :correct_start => Draft { ..restored, start: number }
    :correct_end => Draft { ..restored, end: number }
    :cut => Draft { ..restored, is_cut: true }
    :finish => restored
  }
}

// `delay` is how many file operations the run makes between the previous write and this one.
data Step { delay: Delay, write: Write, keeps_time: Bool = false }
type Delay = Int where 1 <= it <= 12
type Steps = List<Step> where it.size <= 4

// Lets a run go on to its nth file operation from now, and holds it there while `write` runs. It
// stays there until the caller next waits, so another call can take it further. Returns false if
// the run ended first.
fn write_at_operation(n: Int, write: concurrent fn()) -> Bool {
  written = tasks.Notify.new()
  (_, reached) = sim.pause_at_file_operation(
    n,
    1m,
    () => written.wait(1m),
    _ => {
      _ = tasks.sleep(1s)  // So that each write has a later time.
      write()
      written.wake_all()
    },
  )
  reached is not none
}

// Takes the steps while `recall D` is reading a draft, and judges its outcome. Returns that
// outcome.
fn expect_whole_version(steps: [Step]) -> CommandResult {
  var draft = Draft {}
  original = draft.text()
  write_file("live", original)
  process = start_command("recall D live")
  expect write_at_operation(opening_operations, () => {})

  var answerable: List<Text> = [original]
  for step in steps {
    draft = draft.after(step.write)
    text = draft.text()
    if not write_at_operation(step.delay, () => save(text, step.keeps_time)) { break }

    // Nothing need tell an unfinished draft like this from a file that gained whole lines.
    seems_appended = text.size > original.size and (text.ends_with("\n") or text.size % 4096 == 0)
    if draft.is_whole() or seems_appended { answerable.push(text.cut_last('\n').0) }
  }

  exit_code = process.wait_for_exit(1m) else panic("the run never waits")
  outcome = CommandResult { exit_code, stdout: process.stdout(), stderr: process.stderr() }
  var allowed = answerable.map(text => run_command("recall D", input: text))
  if steps.any(step => step.write is not :append | :append_to_page) {
    allowed.push(failure(3, "unreadable"))
  }

  expect allowed.has(outcome)
  outcome
}

test "however several writes fall in a run, its answer is a whole version's" (steps: Steps)
    with scenarios {
  with_tool(() => { _ = expect_whole_version(steps) })
}

test "a line that's finished during the reading is counted" with scenarios {
  begin = Step { delay: 1, write: :append_part(each(1, 2, 12)) }
  finish = Step { delay: each(1..=6), write: :finish }
  with_tool(() => {
    expect expect_whole_version([begin, finish]).stdout.contains("customer Zed0 lots 1 out 2000")
  })
}

test "an append that has reached a page's end loses no line that was there" with scenarios {
  (before, expected) =
    each((mill, printed(["ok 10 events"])), (mill.trim_end(), failure(3, "unreadable")))
  with_tool(() => {
    expect outcomes_of_saving("check", before, before.pad_end(4096))[opening_operations] == expected
  })
}

test "a writer that never ends its line doesn't hold up a run" with scenarios {
  with_tool(() => {
    write_file("live", mill)
    process = start_command("check live")
    var count = 1
    while write_at_operation(3, () => write_file("live", mill + "#".repeat(count))) {
      count += 1
      expect count < 100
    }

    expect process.wait_for_exit(1m) == 3
  })
}

// Changes the file's bytes and none of its times, as a write through a memory mapping can.
fn save_unseen(draft: Draft) {
  main_host().edit_disk(disk => disk.files["live"] = draft.text().into_bytes())
}

test "a save that changes none of the file's times isn't mixed in" with scenarios {
  versions = [Draft {}, Draft {}.after(:correct)]
  operation = each(1..=20)
  with_tool(() => {
    save_unseen(versions[0])
    (outcome, saved) = sim.pause_at_file_operation(
      operation,
      1m,
      () => run_command("recall D live"),
      _ => save_unseen(versions[1]),
    )
    if operation == 20 { expect saved is none }  // So no operation was left out.

    answers = versions.map(draft => run_command("recall D", input: draft.text()))
    expect answers.has(outcome) or outcome == failure(3, "unreadable")
  })
}

type Handling = protect | give_away | link | remove | supersede

fn handle(handling: Handling) {
  match handling {
    :protect => file_details.chmod("live", 0o400)
    :give_away => file_details.chown("live", 7, 7)
    :link => file_details.make_hard_link("live", "backup")
    :remove => io.remove("live")
    :supersede => io.save("live", mill_with_customers)
  }
}

test "a journal that's handled during a run, but not written, is answered" with scenarios {
  handling = each(Handling.all)
  with_tool(() => {
    write_file("live", mill)
    process = start_command("check live")
    host = main_host()
    expect write_at_operation(
      opening_operations + 1,
      () => host.run_function(() => handle(handling)),
    )
    expect process.wait_for_exit(1m) == 0 and process.stdout() == "ok 10 events\n"
  })
}
