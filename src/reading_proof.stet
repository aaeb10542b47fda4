// Describes a file at rest, and the part of a growing one that's answered.
part of reading

// Whether every read has agreed with `contents`, and every look with this size and these times.
spec fn is_at_rest(name: Str, contents: [u8], metadata: Metadata) -> Bool {
  io.holds(name, contents) and every file_details.metadata_of returned seen {
    seen.size == metadata.size
      and seen.modified == metadata.modified
      and seen.changed == metadata.changed
  }
}

spec fn is_whole_lines_of(lines: [u8], bytes: [u8]) -> Bool {
  lines.is_prefix_of(bytes) and lines.last() == '\n' and not bytes[lines.size..].has('\n')
}
