import ./parser
import ./resolver

const declarations = "resource disk, log exception Error exception Io, Timeout extends Error\n"

// Returns what's printed after the signatures. The program's first line is line 2.
fn findings(program_text: Str) -> Text {
  text = declarations + program_text
  program = resolver.resolve(parser.parse(text))
  var output = ""
  _ = write_report(Source("f", text), program, line => output.add("{line}\n"))
  (_, rest) = output.cut_text("\n\n")
  (rest else panic("a blank line follows the signatures")).trim_end()
}

// Returns the errors and the warnings, without their places.
fn headings(program_text: Str) -> Text {
  lines = findings(program_text).lines().filter(line => line.starts_with("f:"))
  lines.filter_map(line => line.cut_text(": ").1).join("\n")
}

test "a pure function may handle its own exceptions, and have no other effect" {
  expect findings(`fn f() pure { try { throw Io } catch Error {} }`)
    == "1 function, 1 promise kept, 0 broken"
  expect headings(`fn f() pure { read disk; throw Io; read disk }`) == """
    error: f promises to be pure, but may read disk
    error: f promises to be pure, but may throw Io
    """
}

test "a promise allows what it lists, and the descendants of its exceptions" {
  expect headings(`fn f() only throw Error, write log { throw Io; write log }`) == ""
  expect headings(`fn f() only throw Io, write log { throw Error; read log; write disk }`) == """
    error: f promises only to throw Io, write log, but may throw Error
    error: f promises only to throw Io, write log, but may read log
    error: f promises only to throw Io, write log, but may write disk
    """
}

test "a broken promise isn't believed by its callers" {
  expect findings(`fn f() pure { g() } fn g() pure { write log }`)
    .ends_with("2 functions, 0 promises kept, 2 broken")
}

test "a promise has to list the callbacks that are called" {
  expect headings(`fn f(a, b) only call a { a() } fn g(a) pure {}`) == ""
  expect headings(`fn f(a, b) only call a { a(); b() }`)
    == "error: f promises only to call a, but may call b"
  expect headings(`fn f(a) pure { a() }`) == "error: f promises to be pure, but may call a"
}

test "a promise has to hold for any callback" {
  handled = `try { a() } catch Io { write log }`
  expect headings("fn f(a) only call a \{ {handled} }")
    == "error: f promises only to call a, but may write log if a throws Io"
  expect headings("fn f(a) only call a \{ {handled}; write log }")
    == "error: f promises only to call a, but may write log"
}
