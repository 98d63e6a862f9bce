// Takes a program's text as far through the checker as a test needs.
import ./parser
import ./program { Program }
import ./report
import ./resolver
import ./source { Source }

pub fn program_of(text: Str) -> Program { resolver.resolve(parser.parse(text)) }

// Returns the whole report, as if the text were in a file named f.
pub fn report_of(text: Str) -> Text {
  source = Source("f", text)
  report_on(source, program_of(source.text()))
}

pub fn report_on(source: Source, program: Program) -> Text {
  var output = ""
  _ = report.write_report(source, program, line => output.add("{line}\n"))
  output
}
