// Reads one line of a journal, and makes the checks of R10 that need no other line.
part syntax_proof

import time
import ./events { Action, Cleanout, Kg }
import ./grammar {
  day_of, fields_of, hour_of, is_kg, is_name, is_skipped, is_time, malformed_word, minute_of,
  month_of, precedes, says, syntax_word, time_field, year_of,
}

const max_name_size = 64
const blanks = ascii_set(" \t")
const name_bytes = ascii_set_where(c => c is 'a'..='z' | 'A'..='Z' | '0'..='9' | '.' | '_' | '-')

// The longest event has five fields, so a sixth is enough to show that a line has too many.
const max_fields_needed = 6

pub table Malformed | word: Str {
  time              | "time"
  missing           | "missing"
  verb              | "verb"
  extra             | "extra"
  name              | "name"
  kg                | "kg"
  mode              | "mode"
  stray_cr          | "stray-cr"
}

pub data Entry { time: Moment, action: Action }

// Returns none for a blank line or a comment. `line` comes without its line ending.
pub fn parse_line(line: [u8]) -> Entry? {
  spec word = syntax_word(line)
  claim fails == (word is not none)
  claim if fails Malformed(problem) { word == problem.word }
  claim if succeeds { (result is none) == is_skipped(line) }
  claim if succeeds and result is some(entry) {
    says(fields_of(line), entry.action) and micros_at(time_field(line)) == entry.time.micros()
  }

  fields = leading_fields(line)
  first = try fields.first()
  if first.starts_with("#") {
    if line.has('\r') { fail Malformed.stray_cr }
    return none
  }

  moment = parse_time(first) else fail Malformed.time
  verb = fields.get(1) else fail Malformed.missing
  Entry { time: moment, action: parse_action(verb, fields[2..]) }
}

// Returns none unless the bytes are a well-formed name of a bin, delivery, lot or customer.
pub fn parse_name(field: [u8]) -> Str? {
  claim (result is not none) == is_name(field)
  claim if result is some(name) { name == field }

  first = try field.first()
  if not (first.is_letter() or first.is_digit()) { return none }
  if field.size > max_name_size or field.skip(0, name_bytes) < field.size { return none }
  field.utf8()
}

// Joins the fields of a line that `parse_line` read as an event, with single spaces.
pub fn tidy_text(line: [u8]) -> Text {
  proved require malformed_word(fields_of(line)) is none
  claim result == fields_of(line).join(" ")

  leading_fields(line).join(" ").into_text() else panic("an event's fields are ASCII")
}

// Returns the TIME of a line that `parse_line` read as an event.
pub fn time_text(line: [u8]) -> Str {
  proved require malformed_word(fields_of(line)) is none
  claim result == time_field(line)

  leading_fields(line)[0].utf8() else panic("a TIME is ASCII")
}

fn leading_fields(line: [u8]) -> List<[u8]> {
  claim result == fields_of(line)[..min(fields_of(line).size, max_fields_needed)]

  var fields = List<[u8]>(), start = line.skip(0, blanks)
  proof blanks_hold_no_field(line, 0, start)
  while start < line.size and fields.size < max_fields_needed {
    invariant fields_of(line) == fields + fields_of(line[start..])
    invariant start == line.size or not blanks.has(line[start])

    end = start + (line[start..].find_in(blanks) else line.size - start)
    fields.push(line[start..end])
    proof field_ends_at_blank(line, start, end)
    start = line.skip(end, blanks)
    proof blanks_hold_no_field(line, end, start)
  }

  fields
}

// In every verb the names come before KG or MODE, so reading the fields from left to right gives
// R10's order.
fn parse_action(verb: [u8], fields: [[u8]]) -> Action {
  from fields

  match verb {
    "bin" => {
      check_count(fields, 1)
      :declare(read_name(fields[0]))
    }
    "receive" => {
      check_count(fields, 3)
      :receive(read_name(fields[0]), read_name(fields[1]), read_kg(fields[2]))
    }
    "move" => {
      check_count(fields, 3)
      :move(read_name(fields[0]), read_name(fields[1]), read_kg(fields[2]))
    }
    "pack" => {
      check_count(fields, 3)
      :pack(read_name(fields[0]), read_name(fields[1]), read_kg(fields[2]))
    }
    "rework" => {
      check_count(fields, 3)
      :rework(read_name(fields[0]), read_name(fields[1]), read_kg(fields[2]))
    }
    "clean" => {
      check_count(fields, 2)
      :clean(read_name(fields[0]), read_mode(fields[1]))
    }
    "dispatch" => {
      check_count(fields, 3)
      :dispatch(read_name(fields[0]), read_name(fields[1]), read_kg(fields[2]))
    }
    "return" => {
      check_count(fields, 3)
      :take_back(read_name(fields[0]), read_name(fields[1]), read_kg(fields[2]))
    }
    "destroy" => {
      check_count(fields, 2)
      :destroy(read_name(fields[0]), read_kg(fields[1]))
    }
    "relabel" => {
      check_count(fields, 3)
      :relabel(read_name(fields[0]), read_name(fields[1]), read_kg(fields[2]))
    }
    else => fail Malformed.verb
  }
}

fn check_count(fields: [[u8]], count: Int) {
  if fields.size < count { fail Malformed.missing }
  if fields.size > count { fail Malformed.extra }
}

fn read_name(field: [u8]) -> Str { parse_name(field) else fail Malformed.name }

fn read_kg(field: [u8]) -> Kg {
  claim succeeds == is_kg(field)

  if field.starts_with("0") { fail Malformed.kg }
  number = field.parse_digits(10) else fail Malformed.kg
  Kg.of(number) else fail Malformed.kg
}

fn read_mode(field: [u8]) -> Cleanout {
  match field {
    "complete" => :complete
    "partial" => :partial
    else => fail Malformed.mode
  }
}

// Accepts only YYYY-MM-DDTHH:MM, which is stricter than std's `time.parse`.
fn parse_time(field: [u8]) -> Moment? {
  claim (result is not none) == is_time(field)
  claim if result is some(moment) { micros_at(field) == moment.micros() }

  [_, _, _, _, '-', _, _, '-', _, _, 'T', _, _, ':', _, _] = field else return none
  year = try field[0..4].parse_digits(10)
  month = try field[5..7].parse_digits(10)
  day = try field[8..10].parse_digits(10)
  hour = try field[11..13].parse_digits(10)
  minute = try field[14..16].parse_digits(10)
  if year == 0 { return none }

  date = try time.Date.of(year, month, day)
  date.at(try time.TimeOfDay.of(hour, minute, 0))
}
