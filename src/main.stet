// effects [FILE]
//
// Reads a program, and prints its report. This is the only module that uses ports.
import cli
import io
import printf
import ./arguments { every_argument_fits }
import ./parser
import ./program { Program }
import ./promises { every_promise_holds }
import ./report
import ./resolver
import ./source { Source }

const exit_errors_found: u8 = 1
const exit_bad_input: u8 = 2
const exit_output_lost: u8 = 3

// Infers what each function may read, write or throw, and checks its promises and limits.
data Options {
  file: cli.FileOrDash?,  // the program to check, or else standard input
}

Options is cli.Cli { file as "FILE" }

fn read_input(file: cli.FileOrDash?) -> List<u8> {
  path = if file is some(named) { named.path() } else { none }
  io.reader_or_stdin(path).read_all()
}

fn input_name(file: cli.FileOrDash?) -> Text {
  if file is some(named) and named.file() is not none {
    return printf.replace_control_chars(named.text())
  }

  "<stdin>"
}

// Bytes that aren't UTF-8 are a mistake like any other, so they don't hide an earlier one.
fn load(source: Source) -> Program {
  claim if succeeds {
    Source.encoding_mistake returned none
      and parser.parse never failed
      and resolver.resolve never failed
      and resolver.resolve returned result
  }

  claim if fails {
    Source.encoding_mistake returned some(_) or parser.parse failed _ or resolver.resolve failed _
  }

  bad_bytes = source.encoding_mistake()
  program = resolver.resolve(parser.parse(source.text())) catch mistake {
    fail if bad_bytes is some(earlier) and earlier.at <= mistake.at { earlier } else { mistake }
  }

  if bad_bytes is some(mistake) { fail mistake }
  program
}

fn main() -> u8 {
  // Exit code 0 means that every promise holds and every argument is within its limit, and 1 that
  // this isn't so. A request for help ends the program inside `cli.read`, so main doesn't return.
  claim if result == 0 {
    any load(_) returned program {
      every_promise_holds(program) and every_argument_fits(program)
    }
  }

  claim if result == 1 {
    any load(_) returned program {
      not every_promise_holds(program) or not every_argument_fits(program)
    }
  }

  // It doesn't give up before looking at the program, unless it couldn't get that far.
  claim cli.read<Options> failed _ or read_input failed _ or load called

  // A valid program gets one of those two, unless its report was lost.
  claim if load returned _ {
    if io.with_stdout failed _ { result == 3 } else { result == 0 or result == 1 }
  }

  // A file with a mistake never gets a verdict.
  claim if load failed _ { result == 2 and io.with_stdout never called }

  options = cli.read<Options>("effects") catch e { return cli.report(e) }
  contents = read_input(options.file) catch e { return io.report(exit_bad_input, "effects: {e}") }
  source = Source(input_name(options.file), contents)
  program = load(source) catch mistake {
    io.print_error("{source.place(mistake.at)}: error: {mistake.message}")
    return exit_bad_input
  }

  var has_errors = false
  io.with_stdout(add => {
    has_errors = report.write_report(source, program, line => add("{line}\n")).has_errors()
  }) catch e {
    return io.report(exit_output_lost, "effects: the output is incomplete: {e}")
  }

  if has_errors { exit_errors_found } else { 0 }
}
