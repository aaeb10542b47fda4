// Returns R10's word for the line, or "ok" for an event, or "skipped".
fn verdict(line: [u8]) -> Text {
  entry = parse_line(line) catch problem { return problem.word }
  if entry is none { "skipped" } else { "ok" }
}

fn verdict_after_time(rest: Str) -> Text { verdict("2024-03-01T08:00 {rest}") }

test "each verb's fields are read in order" {
  expect parse_line("2024-03-01T08:00 bin S1")?.action == :declare("S1")
  expect parse_line("2024-03-01T08:00 receive D1 S1 1")?.action == :receive("D1", "S1", 1)
  expect parse_line("2024-03-01T08:00 move S1 F1 20")?.action == :move("S1", "F1", 20)
  expect parse_line("2024-03-01T08:00 pack F1 L1 30")?.action == :pack("F1", "L1", 30)
  expect parse_line("2024-03-01T08:00 rework L1 F1 4")?.action == :rework("L1", "F1", 4)
  expect parse_line("2024-03-01T08:00 clean F1 complete")?.action == :clean("F1", :complete)
  expect parse_line("2024-03-01T08:00 clean F1 partial")?.action == :clean("F1", :partial)
  expect parse_line("2024-03-01T08:00 dispatch L1 C 7")?.action == :dispatch("L1", "C", 7)
  expect parse_line("2024-03-01T08:00 return C L1 6")?.action == :take_back("C", "L1", 6)
  expect parse_line("2024-03-01T08:00 destroy L1 5")?.action == :destroy("L1", 5)
  expect parse_line("2024-03-01T08:00 relabel L1 L2 8")?.action == :relabel("L1", "L2", 8)
}

test "only spaces and tabs separate fields" {
  expect parse_line(" \t2024-03-01T08:00\t\tbin  S1 \t")?.action == :declare("S1")
  expect verdict_after_time(each("bin\rS1", "bin\u{b}S1", "bin\u{c}S1", "bin\u{a0}S1")) == "verb"
}

test "blank lines and comments are skipped" {
  expect verdict(each("", " \t ", "#", "  #a b c d e f g h")) == "skipped"
  expect verdict(['#', 0xff, 0]) == "skipped"
  expect verdict_after_time("bin S1 # a comment can't follow an event") == "extra"
}

test "a comment may hold any byte but CR" {
  byte = u8(each(0..256))
  expect verdict(['#', byte, 'a']) == if byte == '\r' { "stray-cr" } else { "skipped" }
}

test "a time has one exact form" {
  good = each("0001-01-01T00:00", "9999-12-31T23:59")
  expect verdict("{good} bin B") == "ok"

  bad = each(
    "0000-01-01T00:00",
    "2024-00-01T00:00",
    "2024-13-01T00:00",
    "2024-01-00T00:00",
    "2024-01-01T24:00",
    "2024-01-01T00:60",
    "2024-01-01t00:00",
    "2024-01-01T00:00Z",
    "2024-01-01T00:00:00",
    "2024-1-01T00:00",
    "+024-01-01T00:00",
    "2024-01-01T-1:00",
    "2024/01/01T00:00",
    "2024-01-01T00.00",
    "\u{feff}2024-01-01T00:00",
  )
  expect verdict("{bad} bin B") == "time"
}

test "a day has to exist in its month" {
  (year, february) = each((2023, 28), (2024, 29), (1900, 28), (2000, 29))
  for index, last_day in [31, february, 31, 30, 31, 30, 31, 31, 30, 31, 30, 31] {
    month = (index + 1).zero_pad(2)
    expect verdict("{year}-{month}-{last_day}T00:00 bin B") == "ok"
    expect verdict("{year}-{month}-{last_day + 1}T00:00 bin B") == "time"
  }
}

test "a name has 1 to 64 characters, and starts with a letter or a digit" {
  for good in ["a", "Z", "0", "9.a_B-", "n".repeat(64)[..]] { expect parse_name(good) == good }
  for bad in ["", ".a", "_a", "-a", "a/b", "a#", "é", "aé", "a\r", "n".repeat(65)[..]] {
    expect parse_name(bad) is none
  }
}

test "a weight is from 1 to 1000000000, with no sign or leading zero" {
  for good in ["1", "10", "1000000000"] { expect verdict_after_time("move A B {good}") == "ok" }
  for bad in ["0", "01", "+1", "-1", "1.0", "1e3", "1_0", "1000000001", "18446744073709551617"] {
    expect verdict_after_time("move A B {bad}") == "kg"
  }
}

test "each verb takes an exact number of fields" {
  (verb, count) = each(
    ("bin", 1),
    ("receive", 3),
    ("move", 3),
    ("pack", 3),
    ("rework", 3),
    ("clean", 2),
    ("dispatch", 3),
    ("return", 3),
    ("destroy", 2),
    ("relabel", 3),
  )
  for given in 0..9 {
    expected = if given < count { "missing" } else if given > count { "extra" } else { "name" }
    expect verdict_after_time(verb + " ?".repeat(given)) == expected
  }
}

test "the first word that applies is reported" {
  expect verdict("noon") == "time"
  expect verdict("noon mill ? ?") == "time"
  expect verdict_after_time("") == "missing"
  expect verdict_after_time("Bin") == "verb"
  expect verdict_after_time("mill ? ? ? ? ? ?") == "verb"
  expect verdict_after_time("move A ? 0") == "name"
  expect verdict_after_time("clean ? fully") == "name"
  expect verdict_after_time("clean B Complete") == "mode"
  expect verdict_after_time(each("dispatch L ? 0", "return ? L 0")) == "name"
  expect verdict_after_time(each("dispatch L C 0", "return C L 0")) == "kg"
  expect verdict_after_time("destroy ? 0") == "name"
  expect verdict_after_time("destroy L complete") == "kg"
  expect verdict_after_time(each("relabel ? L 0", "relabel L ? 0")) == "name"
  expect verdict_after_time("relabel L L 0") == "kg"
}
