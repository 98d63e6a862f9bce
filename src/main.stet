// effects [FILE]
//
// Reads a program, and prints its report. This is the only module that uses ports.
import cli
import io
import printf
import ./parser
import ./program { Program }
import ./report
import ./resolver
import ./source { Source }

const exit_broken_promise: u8 = 1
const exit_bad_input: u8 = 2
const exit_output_lost: u8 = 3

// Infers what each function may read, write or throw, and checks its promises.
data Options {
  file: cli.FileOrDash?,  // the program to check, or else standard input
}

Options is cli.Cli { file as "FILE" }

fn read_input(file: cli.FileOrDash?) -> List<u8> {
  path = if file is some(named) { named.path() } else { none }
  io.reader_or_stdin(path).read_all()
}

fn input_name(file: cli.FileOrDash?) -> Text {
  if file is some(named) and named.file() is not none {
    return printf.replace_control_chars(named.text())
  }

  "<stdin>"
}

// Bytes that aren't UTF-8 are a mistake like any other, so they don't hide an earlier one.
fn load(source: Source) -> Program {
  bad_bytes = source.encoding_mistake()
  program = resolver.resolve(parser.parse(source.text())) catch mistake {
    fail if bad_bytes is some(earlier) and earlier.at <= mistake.at { earlier } else { mistake }
  }

  if bad_bytes is some(mistake) { fail mistake }
  program
}

fn main() -> u8 {
  options = cli.read<Options>("effects") catch e { return cli.report(e) }
  contents = read_input(options.file) catch e { return io.report(exit_bad_input, "effects: {e}") }
  source = Source(input_name(options.file), contents)
  program = load(source) catch mistake {
    io.print_error("{source.place(mistake.at)}: error: {mistake.message}")
    return exit_bad_input
  }

  var totals = report.Totals {}
  io.with_stdout(add => {
    totals = report.write_report(source, program, line => add("{line}\n"))
  }) catch e {
    return io.report(exit_output_lost, "effects: the output is incomplete: {e}")
  }

  if totals.broken_promises > 0 { exit_broken_promise } else { 0 }
}
