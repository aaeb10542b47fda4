// Shows that cutting a line at its blanks finds the fields that src/grammar.stet defines.
part of syntax

proof fn blanks_hold_no_field(line: [u8], start: Int, end: Int) {
  require 0 <= start <= end <= line.size, every i in start..end { blanks.has(line[i]) }
  decreases end - start
  claim fields_of(line[start..]) == fields_of(line[end..])

  if start < end { blanks_hold_no_field(line, start + 1, end) }
}

proof fn field_ends_at_blank(line: [u8], start: Int, end: Int) {
  require 0 <= start < end <= line.size, every i in start..end { not blanks.has(line[i]) }
  require end == line.size or blanks.has(line[end])
  claim fields_of(line[start..]) == [line[start..end]] + fields_of(line[end..])
}
