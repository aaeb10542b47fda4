// Traces a wheat delivery through a mill's journal, as SPEC.md describes.
//
// This is the only module that reads or writes anything.
must not panic

import file_details
import io
import system { Setting }
import unix { Metadata }
import ./journal { BadLine }
import ./reports { Query, Unknown }
import ./syntax
import ./wording { is_report, words_of }

// P6: no file is changed, and nothing is printed unless every line that was read is good.
claim never uses files except [files.read]
claim never uses Stdout except [io.write_stdout]

claim before io.write_stdout(_) {
  any read_journal returned bytes {
    any journal.parse(parsed) returned _ { parsed == bytes }
  }
}

// SPEC.md's Reach. The limits in package.stet rule out the network and other programs.
claim never uses Clock
claim never uses Random
claim never uses Env except [Env.args]

// Each case's name is the line that goes to standard error.
table Failure | exit_code: u8 {
  usage       | 2
  name        | 2
  unreadable  | 3
  output      | 6
}

const bad_line_exit_code = 4
const unknown_exit_code = 5

// The arguments are matched by hand because there are no options, not even --help or --.
// Returns the query, and the arguments that follow its own.
fn parse_query(args: [Setting]) -> (Query, [Setting]) {
  // The query is the one that was typed, and at most FILE follows it.
  claim if succeeds {
    args.map(arg => arg[..].bytes) == words_of(result.0) + result.1.map(arg => arg[..].bytes)
      and result.1.size <= 1
  }

  match args.map(arg => arg[..]) {
    ["check"] | ["check", _] => (:check, args[1..])
    ["forward", _] | ["forward", _, _] => (:forward(read_name(args[1])), args[2..])
    ["back", _] | ["back", _, _] => (:back(read_name(args[1])), args[2..])
    ["why", _, _] | ["why", _, _, _] => (:why(read_name(args[1]), read_name(args[2])), args[3..])
    ["recall", _] | ["recall", _, _] => (:recall(read_names(args[1])), args[2..])
    else => fail Failure.usage
  }
}

fn read_name(argument: Str) -> Str { syntax.parse_name(argument) else fail Failure.name }

fn read_names(argument: Str) -> List<Str> {
  claim if succeeds {
    result == argument.parts(',') and result.join(",") == argument
  }

  argument.split(',').list().map(read_name)
}

fn read_journal(path: Setting?) -> List<u8> {
  // Part of a journal can be a good journal too, and its answer would leave lots out. So a file
  // goes through `read_one_version`, even as standard input, and a stream is read to its end.
  claim if succeeds {
    (any read_one_version returned bytes { result == bytes })
      or (io.open_stdin returned none and any io.read_stdin returned bytes { result == bytes })
  }

  if path is some(name) and name != "-" { return read_one_version(io.open("{name}")) }
  if io.open_stdin() is some(file) { read_one_version(file) } else { io.read_stdin() }
}

const piece_size = 65_536
const page_size = 4096

// Fails if the file is written meanwhile, unless it only gains whole lines. Starting again, as
// `File.read_all` does by itself, would often find a save that's half done.
fn read_one_version(file: io.File) -> List<u8> {
  // A file at rest is returned whole.
  claim every contents: List<u8>, metadata: Metadata {
    if succeeds and is_at_rest(file.name, contents, metadata) { result == contents }
  }

  // What's returned was found in the file a second time, unless it came through a stream. Only an
  // unfinished last line is ever left out.
  claim if succeeds {
    (any file_details.metadata_of returned opened { opened.kind != :file })
      or any begins_with(_, bytes) returned true {
        result == bytes or is_whole_lines_of(result, bytes)
      }
  }

  opened = file_details.metadata_of(file)
  if opened.kind != :file { return file.read_all() }

  // The second turn is for an append that comes just after the end was read.
  var bytes = List<u8>()
  for _ in 0..2 {
    read_to_end(file, edit bytes)

    // A write needn't change any of the file's times, so the bytes are always compared.
    if not begins_with(file, bytes) { break }
    latest = file_details.metadata_of(file)
    if not was_written(opened, latest) { return bytes }
    if bytes.size < opened.size or latest.size < bytes.size { break }

    if end_of_appended_lines(bytes, opened.size) is some(end) {
      bytes.truncate(end)
      return bytes
    }
  }

  fail file.error(:changed)
}

// Whether every read has agreed with `contents`, and every look with this size and these times.
spec fn is_at_rest(name: Str, contents: [u8], metadata: Metadata) -> Bool {
  io.holds(name, contents) and every file_details.metadata_of returned seen {
    seen.size == metadata.size
      and seen.modified == metadata.modified
      and seen.changed == metadata.changed
  }
}

spec fn is_whole_lines_of(lines: [u8], bytes: [u8]) -> Bool {
  lines.is_prefix_of(bytes) and lines.last() == '\n' and not bytes[lines.size..].has('\n')
}

// Returns where the last whole line ends in a file that was written since it had `old_size` bytes.
// Returns none unless appending whole lines could have left it like this, since it may then be half
// corrected or half saved.
fn end_of_appended_lines(bytes: [u8], old_size: Int) -> Size? {
  claim if result is some(end) {
    old_size <= end <= bytes.size and is_whole_lines_of(bytes[..end], bytes)
  }

  end = 1 + try bytes.find_last('\n')
  if bytes.size <= old_size or end < old_size { return none }

  // Even one write of whole lines reaches a file a page at a time, so a reader can see part of it.
  if end == bytes.size or bytes.size % page_size == 0 { end } else { none }
}

// A writer can put `modified` back, but not `changed`. That moves for a new mode, owner or link
// too, which leaves the bytes alone, as does saving another file under this one's name.
fn was_written(earlier: Metadata, later: Metadata) -> Bool {
  has_same_details = (earlier.mode, earlier.user, earlier.group, earlier.links)
    == (later.mode, later.user, later.group, later.links)
  earlier.size != later.size
    or earlier.modified != later.modified
    or (earlier.changed != later.changed and has_same_details)
}

// Adds the rest of the file to `bytes`, which are those that have been read from it so far.
fn read_to_end(file: io.File, edit bytes: List<u8>) {
  claim every contents: List<u8> {
    if succeeds and io.holds(file.name, contents) and (old bytes).is_prefix_of(contents) {
      bytes == contents
    }
  }

  var piece = List.filled(piece_size, u8(0))
  loop {
    invariant every contents: List<u8> {
      if io.holds(file.name, contents) and (old bytes).is_prefix_of(contents) {
        bytes.is_prefix_of(contents)
      }
    }

    count = file.read_at(bytes.size, edit piece)
    bytes.extend(piece[..count])
    if count < piece.size { return }
  }
}

// Reads a piece at a time, so that the journal isn't held twice.
fn begins_with(file: io.File, bytes: [u8]) -> Bool {
  claim every contents: List<u8> {
    if succeeds and io.holds(file.name, contents) { result == bytes.is_prefix_of(contents) }
  }

  var start = 0
  while start < bytes.size {
    end = min(start + piece_size, bytes.size)
    if file.read_exact(start, end - start) != bytes[start..end] { return false }
    start = end
  }

  true
}

fn run() {
  // What's printed is the query's whole report on the bytes that were read, and nothing else.
  claim if succeeds {
    any parse_query returned (query, _) {
      any read_journal returned bytes {
        any journal.parse(parsed) returned good {
          parsed == bytes and io.printed() is some(out) and is_report(out, good.events, query)
        }
      }
    }
  }

  // The query comes from the command line, as it was typed.
  claim before parse_query(given) {
    any Env.args returned typed { given == typed }
  }

  // A run gives up only if one of its steps does.
  claim if fails {
    parse_query failed _
      or read_journal failed _
      or journal.parse failed _
      or reports.answer failed _
      or io.write_stdout failed _
  }

  args = Env.args()
  (query, rest) = parse_query(args)
  bytes = read_journal(rest.first()) catch _ { fail Failure.unreadable }
  report = reports.answer(journal.parse(bytes), query)
  io.write_stdout(report) catch _ { fail Failure.output }
}

fn complain(exit_code: u8, message: Str) -> u8 {
  io.print_error(message)
  exit_code
}

fn main() -> u8 {
  claim (result == 0) == (run returned _)
  claim (result == 4) == (journal.parse failed _)
  claim if result != 0 and result != 6 { io.write_stdout never called }
  claim io.write_stdout.calls.size <= 1

  run() catch e {
    return match e {
      Failure(failure) => complain(failure.exit_code, failure.name)
      BadLine(bad) => complain(bad_line_exit_code, "line {bad.line}: {bad.word}")
      Unknown(unknown) => complain(unknown_exit_code, unknown.word)
    }
  }

  0
}
