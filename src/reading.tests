// These tests run the real main on a file that fails or is written while it's being read (R15).
//
// The helpers that interrupt a run come first. The tests then go from a file that isn't written, to
// one that's written once, to one that's written several times.
import sim
import tasks
import server/scenarios {
  CommandResult, HostProcess, main_host, run_command, start_command, write_file,
}
import ./model { random_mill }
import ./samples { journal_of, mill, mill_with_customers, packing }
import ./tool { failure, printed, with_tool }

const unreadable = failure(3, "unreadable")

// A comment that makes a journal take several reads.
const padding = "#".repeat(2 * piece_size) + "\n"

fn padded_journal(start: [Str], end: [Str]) -> Text {
  journal_of(start) + padding + journal_of(end)
}

// Interrupting a run

// A run's first two operations open the file and look at it. Until then, it can't tell a half-saved
// journal from one at rest.
const opening_operations = 2

// Puts the journal in the file "live", and starts the query on it.
fn start_run(query: Str, journal: Str) -> HostProcess {
  write_file("live", journal)
  start_command("{query} live")
}

// Lets a run go on to its nth file operation from now, and holds it there while `write` runs. It
// stays there until the caller next waits, so another call can take it further. Returns false if
// the run ended first.
fn write_at_operation(n: Int, write: concurrent fn()) -> Bool {
  written = tasks.Notify.new()
  (_, reached) = sim.pause_at_file_operation(
    n,
    1m,
    () => written.wait(1m),
    _ => {
      _ = tasks.sleep(1s)  // So that each write has a later time.
      write()
      written.wake_all()
    },
  )
  reached is not none
}

fn outcome_of(process: HostProcess) -> CommandResult {
  exit_code = process.wait_for_exit(1m) else panic("the run never waits")
  CommandResult { exit_code, stdout: process.stdout(), stderr: process.stderr() }
}

// Runs the query on `before` once for each of its file operations, and calls `write` just ahead of
// that operation. Returns the outcomes, from the earliest write to the latest.
fn outcomes_of_writing(query: Str, before: Str, write: concurrent fn()) -> List<CommandResult> {
  var outcomes = List<CommandResult>()
  loop {
    process = start_run(query, before)
    if not write_at_operation(outcomes.size + 1, write) { break }
    outcomes.push(outcome_of(process))
  }

  expect outcomes.size > 3  // So some of the writes fell during the reading.
  outcomes
}

// Saves over the file "live" in place, and may then put its modification time back.
fn save(text: Str, keeps_time: Bool = false) {
  host = main_host()
  earlier = host.run_function(() => file_details.metadata_of(io.open("live")))
  write_file("live", text)
  if keeps_time {
    host.run_function(() => file_details.set_times("live", earlier.modified, earlier.accessed))
  }
}

// Changes the file's bytes and none of its times, as a write through a memory mapping can.
fn save_unseen(text: Str) {
  main_host().edit_disk(disk => disk.files["live"] = copy text.bytes)
}

// A file that isn't written

test "a disk that fails partway gives no answer from part of the journal" with scenarios {
  // The padding makes it take several reads, and any part of it that has D1 is a good journal.
  padded = mill + "#\n".repeat(100_000) + "2024-03-01T16:00 pack F1 last 1\n"
  with_tool(() => {
    write_file("padded", padded)
    whole = run_command("forward D1 padded")
    expect whole.stdout.contains("\nlot last ")

    // Fails each of the run's calls in turn, and then one past its last.
    var call = 0
    loop {
      main_host().edit_disk(disk => disk.failing_calls = [call])
      outcome = run_command("forward D1 padded")
      if outcome == whole { break }
      expect outcome == unreadable
      call += 1
    }

    expect call > 3
  })
}

type Handling = protect | give_away | link | remove | supersede

fn handle(handling: Handling) {
  match handling {
    :protect => file_details.chmod("live", 0o400)
    :give_away => file_details.chown("live", 7, 7)
    :link => file_details.make_hard_link("live", "backup")
    :remove => io.remove("live")
    :supersede => io.save("live", mill_with_customers)
  }
}

test "a journal that's handled during a run, but not written, is answered" with scenarios {
  handling = each(Handling.all)
  with_tool(() => {
    process = start_run("check", mill)
    host = main_host()
    expect write_at_operation(
      opening_operations + 1,
      () => host.run_function(() => handle(handling)),
    )
    expect outcome_of(process) == printed(["ok 10 events"])
  })
}

// One write, at each moment of a run

test "correcting the journal during a run doesn't lose a delivery" with scenarios {
  // D reaches L in both versions, but not in one's start joined to the other's end.
  before = padded_journal(["bin A", "bin B", "receive D A 1"], ["pack A L 1"])
  after = padded_journal(["bin A", "bin B", "receive D B 1"], ["pack B L 1"])
  with_tool(() => {
    allowed = [printed(["lot L", "delivery D line 5", "total deliveries 1"]), unreadable]
    outcomes = outcomes_of_writing("back L", before, () => save(after))
    for outcome in outcomes { expect allowed.has(outcome) }
  })
}

test "a correction that's half done doesn't clear an affected lot" with scenarios {
  bins = ["bin A", "bin B"]
  before = padded_journal(bins, ["receive D A 1", "pack A L 5", "dispatch L Ash 5"])
  half_done = padded_journal(bins, ["receive D B 1", "pack A L 5", "dispatch L Ash 5"])
  query = each("why D L", "recall D")
  keeps_time = each(false, true)
  with_tool(() => {
    allowed = [run_command(query, input: before), unreadable]
    outcomes = outcomes_of_writing(query, before, () => save(half_done, keeps_time))
    for outcome in outcomes[opening_operations..] { expect allowed.has(outcome) }
  })
}

test "a save that keeps the size and the modification time isn't mixed in" with scenarios {
  before =
    padded_journal(["bin B", "receive D1 B 1"], ["pack B L 5", "receive E1 B 1", "pack B L 5"])
  after = before.replace("D1", "D2").replace("E1", "E2")
  with_tool(() => {
    allowed = [
      printed(["lot L", "delivery D1 line 4", "delivery E1 line 6", "total deliveries 2"]),
      printed(["lot L", "delivery D2 line 4", "delivery E2 line 6", "total deliveries 2"]),
      unreadable,
    ]
    outcomes = outcomes_of_writing("back L", before, () => save(after, keeps_time: true))
    for outcome in outcomes { expect allowed.has(outcome) }
  })
}

test "a save that changes none of the file's times isn't mixed in" with scenarios {
  (before, after) = (Draft {}.text(), Draft {}.after(:correct).text())
  with_tool(() => {
    allowed = [
      run_command("recall D", input: before),
      run_command("recall D", input: after),
      unreadable,
    ]
    outcomes = outcomes_of_writing("recall D", before, () => save_unseen(after))
    for outcome in outcomes { expect allowed.has(outcome) }
  })
}

test "a line that's half appended is neither counted nor blamed" with scenarios {
  before = packing + padding
  line = journal_of(["dispatch L Ash 1000"])
  late_bytes = each(2, 12)
  half_done = before + line[..line.size - late_bytes]
  with_tool(() => {
    allowed = [run_command("recall D", input: before), unreadable]
    outcomes = outcomes_of_writing("recall D", before, () => save(half_done))
    for outcome in outcomes[opening_operations..] { expect allowed.has(outcome) }
  })
}

test "an append that has reached a page's end loses no line that was there" with scenarios {
  (before, expected) = each((mill, printed(["ok 10 events"])), (mill.trim_end(), unreadable))
  with_tool(() => {
    outcomes = outcomes_of_writing("check", before, () => save(before.pad_end(page_size)))
    expect outcomes[opening_operations] == expected
  })
}

// Returns a random journal's first lines with the padding after them, and then the same with the
// rest of its lines. The last of those has no LF.
fn start_and_whole(seed: u32, position: u8) -> (Text, Text) {
  lines = random_mill(seed, 64).lines
  cut = Int(position) % lines.size
  start = lines[..cut].map(line => "{line}\n").join("") + padding
  (start, start + lines[cut..].join("\n"))
}

fn forward_of(journal: Str) -> CommandResult { run_command("forward a", input: journal) }

test "any journal that gains whole lines is answered, with all of them or none" (
  seed: u32,
  position: u8,
) with scenarios {
  (start, whole) = start_and_whole(seed, position)
  longer = whole + "\n"
  with_tool(() => {
    (earlier, later) = (forward_of(start), forward_of(longer))
    outcomes = outcomes_of_writing("forward a", start, () => save(longer))
    expect outcomes[0] == later
    for outcome in outcomes { expect [earlier, later].has(outcome) }
  })
}

test "no journal is mixed with one that's saved over it" (seed: u32, other_seed: u32, position: u8)
    with scenarios {
  (_, whole) = start_and_whole(seed, position)
  other = padding + random_mill(other_seed, 64).lines.join("\n")
  with_tool(() => {
    (earlier, later) = (forward_of(whole), forward_of(other))
    outcomes = outcomes_of_writing("forward a", whole, () => save(other))
    expect outcomes[0] == later
    for outcome in outcomes { expect [earlier, later, unreadable].has(outcome) }
  })
}

test "a save that has only begun is answered only if the run hadn't yet looked at the file" (
  seed: u32,
  position: u8,
) with scenarios {
  (start, whole) = start_and_whole(seed, position)
  with_tool(() => {
    (earlier, later) = (forward_of(whole), forward_of(start))
    outcomes = outcomes_of_writing("forward a", whole, () => save(start))
    for outcome in outcomes[..opening_operations] { expect outcome == later }
    for outcome in outcomes[opening_operations..] { expect [earlier, unreadable].has(outcome) }
  })
}

// Several writes in one run

// A journal that's being written, all of which shows in `recall D`. A correction renames a customer
// at its start and another at its end, by giving them the next number.
data Draft {
  start: Int = 0,
  end: Int = 0,
  inserted: Size = 0,
  appended: Size = 0,
  late_bytes: Size = 0,  // How much of the last line is still to come.
  is_cut: Bool = false,
}

fn Draft.text(self) -> Text {
  head =
    journal_of(["bin B", "receive D B 1", "pack B L 999000", "dispatch L Ash{@start} 1000"[..]])
  if @is_cut { return head + padding }
  text = head
    + padding
    + journal_of(["dispatch L Cole 1000"]).repeat(@inserted)
    + journal_of(["dispatch L Zed{@end} 1000"[..]]).repeat(1 + @appended)
  text[..text.size - @late_bytes]
}

fn Draft.is_whole(self) -> Bool { @start == @end and @late_bytes == 0 and not @is_cut }

type Write =
  | append
  | append_to_page  // Appends whole lines in one write, which has only reached a page's end.
  | append_part(LateBytes)
  | insert
  | correct
  | correct_start
  | correct_end
  | cut
  | finish

type LateBytes = Int where 1 <= it <= 37

fn Draft.after(self, write: Write) -> Draft {
  number = min(@start, @end) + 1
  restored = Draft { ..self, late_bytes: 0, is_cut: false }
  match write {
    :append => Draft { ..restored, appended: @appended + 1 }
    :append_to_page => {
      longer = Draft { ..restored, appended: @appended + 120 }
      Draft { ..longer, late_bytes: longer.text().size % page_size }
    }
    :append_part(late_bytes) => Draft { ..restored, appended: @appended + 1, late_bytes }
    :insert => Draft { ..restored, inserted: @inserted + 1 }
    :correct => Draft { ..restored, start: number, end: number }
    :correct_start => Draft { ..restored, start: number }
    :correct_end => Draft { ..restored, end: number }
    :cut => Draft { ..restored, is_cut: true }
    :finish => restored
  }
}

// `delay` is how many file operations the run makes between the previous write and this one.
data Step { delay: Delay, write: Write, keeps_time: Bool = false }
type Delay = Int where 1 <= it <= 12
type Steps = List<Step> where it.size <= 4

// Takes the steps while `recall D` is reading a draft, and judges its outcome. Returns that
// outcome.
fn expect_whole_version(steps: [Step]) -> CommandResult {
  var draft = Draft {}
  original = draft.text()
  process = start_run("recall D", original)
  expect write_at_operation(opening_operations, () => {})

  var answerable: List<Text> = [original]
  for step in steps {
    draft = draft.after(step.write)
    text = draft.text()
    if not write_at_operation(step.delay, () => save(text, step.keeps_time)) { break }

    // Nothing need tell an unfinished draft like this from a file that gained whole lines.
    seems_appended =
      text.size > original.size and (text.ends_with("\n") or text.size % page_size == 0)
    if draft.is_whole() or seems_appended { answerable.push(text.cut_last('\n').0) }
  }

  outcome = outcome_of(process)
  var allowed = answerable.map(text => run_command("recall D", input: text))

  // A bad line in a draft would hide whatever the run made of the lines after it.
  expect allowed.all(answer => answer.exit_code == 0)
  if steps.any(step => step.write is not :append | :append_to_page) { allowed.push(unreadable) }

  expect allowed.has(outcome)
  outcome
}

test "however several writes fall in a run, its answer is a whole version's" (steps: Steps)
    with scenarios {
  with_tool(() => { _ = expect_whole_version(steps) })
}

test "a line that's finished during the reading is counted" with scenarios {
  begin = Step { delay: 1, write: :append_part(each(1, 2, 12)) }
  finish = Step { delay: each(1..=6), write: :finish }
  with_tool(() => {
    expect expect_whole_version([begin, finish]).stdout.contains("customer Zed0 lots 1 out 2000")
  })
}

test "a writer that never ends its line doesn't hold up a run" with scenarios {
  with_tool(() => {
    process = start_run("check", mill)
    var count = 1
    while write_at_operation(3, () => save(mill + "#".repeat(count))) {
      count += 1
      expect count < 100
    }

    expect outcome_of(process) == unreadable
  })
}
