// Reads one whole version of a file that another program may be writing (R15).
must not panic

part reading_proof

import file_details
import io
import unix { Metadata }

const piece_size = 65_536
const page_size = 4096

// The second try is for an append that comes just after the end was read.
const max_tries = 2

type Verdict =
  | answer(end: Size)  // The bytes before `end` are one whole version.
  | read_again         // An append may be under way, so reading on may find whole lines.
  | refuse

// Fails if the file is written meanwhile, unless it only gains whole lines. Starting again, as
// `File.read_all` does by itself, would often find a save that's half done.
pub fn read_one_version(file: io.File) -> List<u8> {
  // A file at rest is returned whole.
  claim every contents: List<u8>, metadata: Metadata {
    if succeeds and is_at_rest(file.name, contents, metadata) { result == contents }
  }

  // What's returned was found in the file a second time, unless it came through a stream. Only an
  // unfinished last line is ever left out.
  claim if succeeds {
    (any file_details.metadata_of returned opened { opened.kind != :file })
      or any second_reading_matches(_, bytes) returned true {
        result == bytes or is_whole_lines_of(result, bytes)
      }
  }

  opened = file_details.metadata_of(file)
  if opened.kind != :file { return file.read_all() }

  var bytes = List<u8>()
  for _ in 0..max_tries {
    read_to_end(file, edit bytes)

    // A write needn't change any of the file's times, so the bytes are always compared.
    if not second_reading_matches(file, bytes) { fail file.error(:changed) }

    match judge(bytes, opened, file_details.metadata_of(file)) {
      :answer(end) => {
        bytes.truncate(end)
        return bytes
      }
      :read_again => continue
      :refuse => fail file.error(:changed)
    }
  }

  // The writer still hasn't finished, and a run doesn't wait for it.
  fail file.error(:changed)
}

// Judges bytes that two readings agreed on. `opened` is from before those, and `latest` from after.
fn judge(bytes: [u8], opened: Metadata, latest: Metadata) -> Verdict {
  if not was_written(opened, latest) { return :answer(bytes.size) }

  // These are the file's sizes before, during and after the reading. Appending never makes a file
  // shorter, so if they ever fall, it was cut or saved over.
  if not opened.size <= bytes.size <= latest.size { return :refuse }

  if end_of_appended_lines(bytes, opened.size) is some(end) { :answer(end) } else { :read_again }
}

// Returns where the last whole line ends in a file that was written since it had `old_size` bytes.
// Returns none unless appending whole lines could have left it like this, since it may then be half
// corrected or half saved.
fn end_of_appended_lines(bytes: [u8], old_size: Int) -> Size? {
  claim if result is some(end) {
    old_size <= end <= bytes.size and is_whole_lines_of(bytes[..end], bytes)
  }

  end = 1 + try bytes.find_last('\n')
  if bytes.size <= old_size or end < old_size { return none }

  // Even one write of whole lines reaches a file a page at a time, so a reader can see part of it.
  if end == bytes.size or bytes.size % page_size == 0 { end } else { none }
}

// A writer can put `modified` back, but not `changed`. That moves for a new mode, owner or link
// too, which leaves the bytes alone, as does saving another file under this one's name.
fn was_written(earlier: Metadata, later: Metadata) -> Bool {
  has_same_details = (earlier.mode, earlier.user, earlier.group, earlier.links)
    == (later.mode, later.user, later.group, later.links)
  earlier.size != later.size
    or earlier.modified != later.modified
    or (earlier.changed != later.changed and has_same_details)
}

// Adds the rest of the file to `bytes`, which are those that have been read from it so far.
fn read_to_end(file: io.File, edit bytes: List<u8>) {
  claim every contents: List<u8> {
    if succeeds and io.holds(file.name, contents) and (old bytes).is_prefix_of(contents) {
      bytes == contents
    }
  }

  var piece = List.filled(piece_size, u8(0))
  loop {
    invariant every contents: List<u8> {
      if io.holds(file.name, contents) and (old bytes).is_prefix_of(contents) {
        bytes.is_prefix_of(contents)
      }
    }

    count = file.read_at(bytes.size, edit piece)
    bytes.extend(piece[..count])
    if count < piece.size { return }
  }
}

// Reads the file again from its start, and returns whether it still begins with `bytes`. It goes a
// piece at a time, so that the journal isn't held twice.
fn second_reading_matches(file: io.File, bytes: [u8]) -> Bool {
  claim every contents: List<u8> {
    if succeeds and io.holds(file.name, contents) { result == bytes.is_prefix_of(contents) }
  }

  var start = 0
  while start < bytes.size {
    end = min(start + piece_size, bytes.size)
    if file.read_exact(start, end - start) != bytes[start..end] { return false }
    start = end
  }

  true
}
