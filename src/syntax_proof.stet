// Shows that cutting a line at its blanks finds the fields that src/grammar.stet defines.
part of syntax

proof fn blanks_hold_no_field(line: [u8], start: Int, end: Int) {
  require 0 <= start <= end <= line.size, every i in start..end { blanks.has(line[i]) }
  decreases end - start
  claim fields_of(line[start..]) == fields_of(line[end..])

  if start < end { blanks_hold_no_field(line, start + 1, end) }
}

proof fn field_ends_at_blank(line: [u8], start: Int, end: Int) {
  require 0 <= start < end <= line.size, every i in start..end { not blanks.has(line[i]) }
  require end == line.size or blanks.has(line[end])
  claim fields_of(line[start..]) == [line[start..end]] + fields_of(line[end..])
}

// A CR isn't a blank, so it's in some field, and no well-formed field holds one.
pub proof fn cr_makes_line_bad(line: [u8]) {
  claim if line.has('\r') { syntax_word(line) is not none }

  cr_is_in_a_field(line)
}

proof fn cr_is_in_a_field(line: [u8]) {
  decreases line.size
  claim if line.has('\r') {
    any field in fields_of(line) { field.has('\r') }
  }

  if line.size > 0 {
    end = line.find_where(grammar.is_blank) else line.size
    cr_is_in_a_field(line[max(end, 1)..])
  }
}

// The TIME in microseconds since 1970, if it's well formed.
pub spec fn micros_at(field: [u8]) -> Int? {
  if not is_time(field) { return none }
  date = try time.Date.of(year_of(field), month_of(field), day_of(field))
  (time.epoch_day(date) * 1440 + hour_of(field) * 60 + minute_of(field)) * 60_000_000
}

// Comparing two instants is the same as comparing their TIMEs, part by part.
pub proof fn instants_keep_order(a: [u8], b: [u8]) {
  claim if micros_at(a) is some(first) and micros_at(b) is some(second) {
    (first < second) == precedes(a, b)
  }
}
