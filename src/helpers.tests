// Takes a program's text as far through the checker as a test needs.
import server/scenarios { CommandResult, run_command }
import ./main
import ./parser
import ./program { Program }
import ./report
import ./resolver
import ./source { Source }

pub fn program_of(text: Str) -> Program { resolver.resolve(parser.parse(text)) }

// Returns the whole report, as if the text were in a file named f.
pub fn report_of(text: Str) -> Text {
  source = Source("f", text)
  report_on(source, program_of(source.text()))
}

pub fn report_on(source: Source, program: Program) -> Text {
  var output = ""
  _ = report.write_report(source, program, line => output.add("{line}\n"))
  output
}

// Runs the command on a file with this name, and expects the exit code and the report.
pub fn expect_report(name: Str, text: Str, exit_code: Int, report_text: Str) {
  scenarios.run(main.main, autostart: false, files: [(name, "{text}\n")], () => {
    expect run_command(name) == CommandResult { exit_code, stdout: "{report_text}\n" }
  })
}
