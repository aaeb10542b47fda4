// Traces a wheat delivery through a mill's journal, as SPEC.md describes.
//
// Only this module and src/reading.stet read or write anything.
must not panic

import io
import system { Setting }
import ./journal { BadLine }
import ./reading { read_one_version }
import ./reports { Query, Unknown }
import ./syntax
import ./wording { is_report, words_of }

// P6: no file is changed, and nothing is printed unless every line that was read is good.
claim never uses files except [files.read]
claim never uses Stdout except [io.write_stdout]

claim before io.write_stdout(_) {
  any read_journal returned bytes {
    any journal.parse(parsed) returned _ { parsed == bytes }
  }
}

// SPEC.md's Reach. The limits in package.stet rule out the network and other programs.
claim never uses Clock
claim never uses Random
claim never uses Env except [Env.args]

// Each case's name is the line that goes to standard error.
table Failure | exit_code: u8 {
  usage       | 2
  name        | 2
  unreadable  | 3
  output      | 6
}

const bad_line_exit_code = 4
const unknown_exit_code = 5

// The arguments are matched by hand because there are no options, not even --help or --.
// Returns the query, and the arguments that follow its own.
fn parse_query(args: [Setting]) -> (Query, [Setting]) {
  // The query is the one that was typed, and at most FILE follows it.
  claim if succeeds {
    args.map(arg => arg[..].bytes) == words_of(result.0) + result.1.map(arg => arg[..].bytes)
      and result.1.size <= 1
  }

  match args.map(arg => arg[..]) {
    ["check"] | ["check", _] => (:check, args[1..])
    ["forward", _] | ["forward", _, _] => (:forward(read_name(args[1])), args[2..])
    ["back", _] | ["back", _, _] => (:back(read_name(args[1])), args[2..])
    ["why", _, _] | ["why", _, _, _] => (:why(read_name(args[1]), read_name(args[2])), args[3..])
    ["recall", _] | ["recall", _, _] => (:recall(read_names(args[1])), args[2..])
    else => fail Failure.usage
  }
}

fn read_name(argument: Str) -> Str { syntax.parse_name(argument) else fail Failure.name }

fn read_names(argument: Str) -> List<Str> {
  claim if succeeds {
    result == argument.parts(',') and result.join(",") == argument
  }

  argument.split(',').list().map(read_name)
}

fn read_journal(path: Setting?) -> List<u8> {
  // Part of a journal can be a good journal too, and its answer would leave lots out. So a file
  // goes through `read_one_version`, even as standard input, and a stream is read to its end.
  claim if succeeds {
    (any read_one_version returned bytes { result == bytes })
      or (io.open_stdin returned none and any io.read_stdin returned bytes { result == bytes })
  }

  if path is some(name) and name != "-" { return read_one_version(io.open("{name}")) }
  if io.open_stdin() is some(file) { read_one_version(file) } else { io.read_stdin() }
}

fn run() {
  // What's printed is the query's whole report on the bytes that were read, and nothing else.
  claim if succeeds {
    any parse_query returned (query, _) {
      any read_journal returned bytes {
        any journal.parse(parsed) returned good {
          parsed == bytes and io.printed() is some(out) and is_report(out, good.events, query)
        }
      }
    }
  }

  // The query comes from the command line, as it was typed.
  claim before parse_query(given) {
    any Env.args returned typed { given == typed }
  }

  // A run gives up only if one of its steps does.
  claim if fails {
    parse_query failed _
      or read_journal failed _
      or journal.parse failed _
      or reports.answer failed _
      or io.write_stdout failed _
  }

  args = Env.args()
  (query, rest) = parse_query(args)
  bytes = read_journal(rest.first()) catch _ { fail Failure.unreadable }
  report = reports.answer(journal.parse(bytes), query)
  io.write_stdout(report) catch _ { fail Failure.output }
}

fn complain(exit_code: u8, message: Str) -> u8 {
  io.print_error(message)
  exit_code
}

fn main() -> u8 {
  claim (result == 0) == (run returned _)
  claim (result == 4) == (journal.parse failed _)
  claim if result != 0 and result != 6 { io.write_stdout never called }
  claim io.write_stdout.calls.size <= 1

  run() catch e {
    return match e {
      Failure(failure) => complain(failure.exit_code, failure.name)
      BadLine(bad) => complain(bad_line_exit_code, "line {bad.line}: {bad.word}")
      Unknown(unknown) => complain(unknown_exit_code, unknown.word)
    }
  }

  0
}
