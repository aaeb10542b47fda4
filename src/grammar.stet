// What a journal's line means, in SPEC.md's words, for claims to use. It calls nothing of the
// program's, so that a slip in the code can't change what's claimed of it.
import ./events { Action, Event }

pub spec fn is_blank(byte: u8) -> Bool { byte == ' ' or byte == '\t' }
spec fn is_digit(byte: u8) -> Bool { '0' <= byte <= '9' }
spec fn is_letter(byte: u8) -> Bool { 'a' <= byte <= 'z' or 'A' <= byte <= 'Z' }

// The journal's lines, without their endings. After a final LF comes an empty one, which is
// skipped.
pub spec fn lines_of(bytes: [u8]) -> List<List<u8>> {
  bytes.parts('\n').map(line => if line.last() == '\r' { line[..line.size - 1] } else { line })
}

// The runs of bytes between spaces and tabs.
pub spec fn fields_of(text: [u8]) -> List<List<u8>> {
  decreases text.size

  if text.size == 0 { return [] }
  if is_blank(text[0]) { return fields_of(text[1..]) }
  end = text.find_where(is_blank) else text.size
  [text[..end]] + fields_of(text[end..])
}

spec fn is_comment(text: [u8]) -> Bool {
  fields = fields_of(text)
  fields.size > 0 and fields[0].first() == '#'
}

// Whether the line is blank, or a comment with no CR.
pub spec fn is_skipped(text: [u8]) -> Bool {
  fields_of(text).size == 0 or (is_comment(text) and not text.has('\r'))
}

pub spec fn is_name(field: [u8]) -> Bool {
  1 <= field.size <= 64
    and (is_letter(field[0]) or is_digit(field[0]))
    and every byte in field { is_letter(byte) or is_digit(byte) or byte is '.' | '_' | '-' }
}

spec fn is_number(field: [u8], low: Int, high: Int) -> Bool {
  field.size > 0
    and (every byte in field { is_digit(byte) })
    and low <= value_of_digits(field, 10) <= high
}

pub spec fn is_kg(field: [u8]) -> Bool { is_number(field, 1, 1_000_000_000) and field[0] != '0' }

spec fn days_in(year: Int, month: Int) -> Int {
  is_leap = year % 4 == 0 and (year % 100 != 0 or year % 400 == 0)
  match month {
    2 => if is_leap { 29 } else { 28 }
    4 | 6 | 9 | 11 => 30
    else => 31
  }
}

// The number that's written at these positions of a TIME.
spec fn number_at(time: [u8], start: Int, end: Int) -> Int {
  if 0 <= start <= end <= time.size { value_of_digits(time[start..end], 10) } else { 0 }
}

pub spec fn year_of(time: [u8]) -> Int { number_at(time, 0, 4) }
pub spec fn month_of(time: [u8]) -> Int { number_at(time, 5, 7) }
pub spec fn day_of(time: [u8]) -> Int { number_at(time, 8, 10) }
pub spec fn hour_of(time: [u8]) -> Int { number_at(time, 11, 13) }
pub spec fn minute_of(time: [u8]) -> Int { number_at(time, 14, 16) }

pub spec fn is_time(field: [u8]) -> Bool {
  field is [_, _, _, _, '-', _, _, '-', _, _, 'T', _, _, ':', _, _]
    and is_number(field[0..4], 1, 9999)
    and is_number(field[5..7], 1, 12)
    and is_number(field[8..10], 1, days_in(year_of(field), month_of(field)))
    and is_number(field[11..13], 0, 23)
    and is_number(field[14..16], 0, 59)
}

// R1: whether the first TIME is before the second.
pub spec fn precedes(a: [u8], b: [u8]) -> Bool {
  if year_of(a) != year_of(b) { return year_of(a) < year_of(b) }
  if month_of(a) != month_of(b) { return month_of(a) < month_of(b) }
  if day_of(a) != day_of(b) { return day_of(a) < day_of(b) }
  if hour_of(a) != hour_of(b) { return hour_of(a) < hour_of(b) }
  minute_of(a) < minute_of(b)
}

pub spec fn time_field(text: [u8]) -> [u8] { fields_of(text).first() else [] }

// How many fields follow the verb, or none if it's unknown.
spec fn field_count(verb: [u8]) -> Int? {
  match verb {
    "bin" => 1
    "clean" | "destroy" => 2
    "receive" | "move" | "pack" | "rework" | "dispatch" | "return" | "relabel" => 3
    else => none
  }
}

// R10, 1 to 6: the first word that applies to the fields of an event's line.
pub spec fn malformed_word(fields: [List<u8>]) -> Str? {
  if fields.size == 0 or not is_time(fields[0]) { return "time" }
  if fields.size == 1 { return "missing" }
  count = field_count(fields[1]) else return "verb"
  if fields.size < 2 + count { return "missing" }
  if fields.size > 2 + count { return "extra" }
  if not is_name(fields[2]) or (count == 3 and not is_name(fields[3])) { return "name" }
  if count == 3 and not is_kg(fields[4]) { return "kg" }
  if fields[1] == "destroy" and not is_kg(fields[3]) { return "kg" }
  if fields[1] == "clean" and fields[3] != "complete" and fields[3] != "partial" { return "mode" }
  none
}

// R10's word for a line that's bad whatever comes before it.
pub spec fn syntax_word(text: [u8]) -> Str? {
  if is_skipped(text) { return none }
  if is_comment(text) { "stray-cr" } else { malformed_word(fields_of(text)) }
}

spec fn says_transfer(fields: [List<u8>], verb: Str, source: Str, target: Str, kg: Int) -> Bool {
  fields.size == 5
    and fields[1] == verb
    and fields[2] == source
    and fields[3] == target
    and value_of_digits(fields[4], 10) == kg
}

// Whether these fields, which begin with TIME, record this action.
pub spec fn says(fields: [List<u8>], action: Action) -> Bool {
  match action {
    :declare(bin) => fields.size == 3 and fields[1] == "bin" and fields[2] == bin
    :receive(delivery, bin, kg) => says_transfer(fields, "receive", delivery, bin, kg)
    :move(from, to, kg) => says_transfer(fields, "move", from, to, kg)
    :pack(bin, lot, kg) => says_transfer(fields, "pack", bin, lot, kg)
    :rework(lot, bin, kg) => says_transfer(fields, "rework", lot, bin, kg)
    :clean(bin, mode) => fields.size == 4
      and fields[1] == "clean"
      and fields[2] == bin
      and fields[3] == if mode == :complete { "complete" } else { "partial" }
    :dispatch(lot, customer, kg) => says_transfer(fields, "dispatch", lot, customer, kg)
    :take_back(customer, lot, kg) => says_transfer(fields, "return", customer, lot, kg)
    :destroy(lot, kg) => fields.size == 4
      and fields[1] == "destroy"
      and fields[2] == lot
      and value_of_digits(fields[3], 10) == kg
    :relabel(from, to, kg) => says_transfer(fields, "relabel", from, to, kg)
  }
}

// Whether the event's text is well formed, and records the event's action.
pub spec fn is_as_written(event: Event) -> Bool {
  malformed_word(fields_of(event.text)) is none and says(fields_of(event.text), event.action)
}

// Whether there's exactly one event for each of the first `count` lines that isn't skipped, in
// order, with that line's number and text.
pub spec fn are_events_of(events: [Event], lines: [List<u8>], count: Int) -> Bool {
  0 <= count <= lines.size
    and events.map(event => event.line - 1) == range_list(0, count)
      .filter(index => lines.get(index) is some(text) and not is_skipped(text))
    and every event in events {
      lines.get(event.line - 1) == event.text and is_as_written(event)
    }
}
