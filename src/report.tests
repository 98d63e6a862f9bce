import ./helpers { report_of }

const declarations = "resource disk, log exception Error exception Io, Timeout extends Error\n"

// Returns what's printed after the signatures. The program's first line is line 2.
fn findings(program_text: Str) -> Text {
  (_, rest) = report_of(declarations + program_text).cut_text("\n\n")
  (rest else panic("a blank line follows the signatures")).trim_end()
}

// Returns the errors and the warnings, without their places.
fn headings(program_text: Str) -> Text {
  lines = findings(program_text).lines().filter(line => line.starts_with("f:"))
  lines.filter_map(line => line.cut_text(": ").1).join("\n")
}

test "a pure function may handle its own exceptions, and have no other effect" {
  expect findings(`fn f() pure { try { throw Io } catch Error {} }`)
    == "1 function, 1 promise kept, 0 broken, 0 warnings"
  expect headings(`fn f() pure { read disk; throw Io; read disk }`) == """
    error: f promises to be pure, but may read disk
    error: f promises to be pure, but may throw Io
    """
}

test "a promise allows what it lists, and the descendants of its exceptions" {
  expect headings(`fn f() only throw Error, write log { throw Io; write log }`) == ""
  expect headings(`fn f() only throw Io, write log { throw Error; read log; write disk }`) == """
    error: f promises only to throw Io, write log, but may throw Error
    error: f promises only to throw Io, write log, but may read log
    error: f promises only to throw Io, write log, but may write disk
    """
}

test "a broken promise isn't believed by its callers" {
  expect findings(`fn f() pure { g() } fn g() pure { write log }`)
    .ends_with("2 functions, 0 promises kept, 2 broken, 0 warnings")
}

test "a promise has to list the callbacks that are called" {
  expect headings(`fn f(a, b) only call a { a() } fn g(a) pure {}`) == ""
  expect headings(`fn f(a, b) only call a { a(); b() }`)
    == "error: f promises only to call a, but may call b"
  expect headings(`fn f(a) pure { a() }`) == "error: f promises to be pure, but may call a"
}

test "a promise has to hold for any callback" {
  handled = `try { a() } catch Io { write log }`
  expect headings("fn f(a) only call a \{ {handled} }")
    == "error: f promises only to call a, but may write log if a throws Io"
  expect headings("fn f(a) only call a \{ {handled}; write log }")
    == "error: f promises only to call a, but may write log"
}

test "a rethrown exception is still the callback's, and one that's thrown anew isn't" {
  expect headings(`fn f(a) only call a { try { a() } catch Io { rethrow } }`) == ""
  expect headings(`fn f(a) only call a { try { a() } catch Io { throw Io } }`)
    == "error: f promises only to call a, but may throw Io if a throws Io"
}

test "a callback has to be listed even if all that the file declares is listed or caught" {
  promise = "only read disk, read log, write disk, write log"
  expect headings("fn f(a) {promise} \{ try \{ a() } catch Error \{} }").ends_with("may call a")
}

// Returns the steps of the chains, without their places.
fn steps(program_text: Str) -> List<Text> {
  lines = findings(program_text).lines().filter(line => line.starts_with("  "))
  lines.filter_map(line => line.cut_text(": ").1).map(line => "{line}")
}

test "a chain gives the place of each call, down to the effect" {
  expect findings("fn f() pure \{\n  g()\n}\nfn g() \{ read log; write disk }\nfn h() pure \{}")
    == """
      f:2:4: error: f promises to be pure, but may read log
        f:3:3: f calls g
        f:5:10: g reads log

      f:2:4: error: f promises to be pure, but may write disk
        f:3:3: f calls g
        f:5:20: g writes disk

      3 functions, 1 promise kept, 1 broken, 0 warnings
      """
}

test "a chain goes through the function that calls a callback" {
  helpers = `fn run(a) { a() } fn via(b) { run(b) } fn wrap(c) { via(fn { c() }) }`
  expect steps(helpers + `fn noisy() { write log } fn f() pure { wrap(noisy) }`) == [
    "f calls wrap",
    "wrap calls via",
    "via calls run",
    "run calls its callback a",
    "via passed its own callback b for it",
    "the block in wrap calls wrap's callback c",
    "f passed noisy for it",
    "noisy writes log",
  ]
}

test "a chain avoids a call whose exception is handled, and goes into a handler that runs" {
  helpers = `fn g() { throw Io } fn h() { g() }`
  expect steps(helpers + `fn f() pure { try { g() } catch Io {}; h() }`)
    == ["f calls h", "h calls g", "g throws Io"]
  expect steps(helpers + `fn f() pure { try { g() } catch Timeout, Io { write log } }`)
    == ["f catches Timeout or Io", "f writes log"]
}

test "the shorter chain is shown, and recursion doesn't loop" {
  expect steps(`fn f() pure { far(); near() } fn far() { near() } fn near() { write log }`)
    == ["f calls near", "near writes log"]
  expect steps(`fn f() pure { f(); g() } fn g() { f(); write log }`)
    == ["f calls g", "g writes log"]
}

test "an extern's exception and its descendants share a chain" {
  program_text = `extern fn g() may throw Error fn f() only throw Io { g() }`
  expect headings(program_text)
    == "error: f promises only to throw Io, but may throw Error, throw Timeout"
  expect steps(program_text) == ["f calls g", "g is declared to throw Error, Timeout"]
}

test "an extern's exceptions that take different ways have different chains" {
  program_text = `extern fn g() may throw Error fn f() pure { try { g() } catch Io {}; g() }`
  expect headings(program_text) == """
    error: f promises to be pure, but may throw Error, throw Timeout
    error: f promises to be pure, but may throw Io
    """
}

test "a chain that doubles at each of 100 levels is shown briefly" {
  var program_text = `fn f() pure { t100(fn { write log }) } fn t0(g) { g() }`
  for level in 0..100 {
    program_text.add("fn t{level + 1}(g) \{ t{level}(fn \{ t{level}(g) }) }")
  }

  chain = steps(program_text)
  expect chain.size == 403 and chain.last() == "the block in f writes log"
  expect chain.has("t99 goes on to the callback g, as above")
}

test "a handler that catches nothing is reported, with the reason" {
  expect findings(`fn f() { try { throw Io } catch Timeout, Error {} catch Io {} }`) == """
    f:2:33: warning: `catch Timeout` in f catches nothing, since its try block can't throw that
    f:2:57: warning: `catch Io` in f catches nothing, since an earlier handler gets there first

    1 function, 0 promises kept, 0 broken, 2 warnings
    """
}

test "a handler for a child doesn't catch its parent" {
  expect headings(`fn f() { try { throw Error } catch Io {} }`).contains("`catch Io` in f")
}

test "a handler is judged by the callback that's passed inside it" {
  helpers = `fn run(a) { a() } fn loud() { try { run(fn { throw Io }) } catch Io {} }`
  expect headings(helpers + `fn calm() { try { run(fn {}) } catch Io {} }`)
    == "warning: `catch Io` in calm catches nothing, since its try block can't throw that"
}

test "a handler around a callback is needed, unless an inner one leaves it nothing" {
  expect headings(`fn f(a) { try { try { a() } catch Io {} } catch Error {} }`) == ""
  expect headings(`fn f(a) { try { try { a() } catch Error { rethrow } } catch Io {} }`) == ""
  expect headings(`fn f(a) { try { try { a() } catch Error {} } catch Io {} }`)
    == "warning: `catch Io` in f catches nothing, since its try block can't throw that"
}

test "a handler is judged for callbacks within their limits" {
  unthrown = "warning: `catch Io` in f catches nothing, since its try block can't throw that"
  handled = `{ try { a() } catch Io {} }`
  expect headings("fn f(a {each("pure", "only throw Timeout", "only read log")}) {handled}")
    == unthrown
  expect headings("fn f(a {each("only throw Io", "only throw Error")}) {handled}") == ""
  expect headings("fn g(a pure) \{ try \{ throw Io } catch Io \{} } fn f(b pure, a) {handled}")
    == ""
  expect headings(`fn run(b) { b() } fn f(a pure) { run(fn { try { run(a) } catch Io {} }) }`)
    == unthrown
}

test "a limit decides whether an inner handler runs, and the reason for a warning" {
  nested = `{ try { try { a() } catch Timeout { throw Io } } catch Io {} }`
  expect headings("fn f(a only throw Timeout) {nested}") == ""
  expect headings("fn f(a pure) {nested}").lines().size == 2

  shadowed = `{ try { a() } catch Error {} catch Io {} }`
  expect headings("fn f(a only throw Io) {shadowed}").ends_with("gets there first")
  expect headings("fn f(a only throw Timeout) {shadowed}").ends_with("can't throw that")
}

test "a promise is judged for callbacks within their limits" {
  expect headings(`fn apply(f pure) pure { f() }`) == ""
  expect headings(`fn f(a only throw Io, read log) only read log, throw Error { a() }`) == ""
  expect headings(`fn f(a only throw Io, read log) only call a { a() }`) == ""
  expect headings(`fn f(a only throw Io) pure { try { a() } catch Io {} }`) == ""
  expect headings(`fn f(a pure, b) pure { a(); b() }`)
    == "error: f promises to be pure, but may call b"
}

test "a caller goes by what it passes, and not by the limit" {
  helper = `fn run(a only write log) { a() }`
  expect headings(helper + `fn f() pure { run(fn {}) }`) == ""
  expect headings(helper + `fn f() only write log { run(fn { read disk }) }`)
    .starts_with("error: f promises only to write log, but may read disk")
}

test "a limited callback is blamed by its effects, at the first item that allows each" {
  expect findings(`fn f(a only throw Io, write log, throw Error, read log) only read log { a() }`)
    .starts_with("""
      f:2:4: error: f promises only to read log, but may throw Io
        f:2:73: f calls its callback a
        f:2:13: a is allowed to throw Io

      f:2:4: error: f promises only to read log, but may write log
        f:2:73: f calls its callback a
        f:2:23: a is allowed to write log

      f:2:4: error: f promises only to read log, but may throw Error, throw Timeout
        f:2:73: f calls its callback a
        f:2:34: a is allowed to throw Error, Timeout
      """)
  expect steps(`fn f(a only throw Error, throw Io) pure { a() }`)
    == ["f calls its callback a", "a is allowed to throw Error, Io, Timeout"]
}

test "an exception's chain avoids a call of the callback that handles it" {
  helper = `fn run(b) { b() }`
  expect steps(helper + `fn f(a only throw Error) pure { try { a() } catch Io {}; run(a) }`) == [
    "f calls its callback a",
    "a is allowed to throw Error, Timeout",
    "f calls run",
    "run calls its callback b",
    "f passed its own callback a for it",
    "a is allowed to throw Io",
  ]
}

test "an effect gets one chain, the shortest, however many callbacks are allowed it" {
  head = `fn f(a only write log, b only write log) pure`
  expect steps(head + `{ a(); b() }`) == ["f calls its callback a", "a is allowed to write log"]
  expect steps(head + `{ a(); write log; b() }`) == ["f writes log"]
}

test "an error's condition has only the exceptions that the limit allows" {
  expect headings(`fn f(a only throw Io) pure { try { a() } catch Error { write log } }`)
    == "error: f promises to be pure, but may write log if a throws Io"
  expect headings(`fn f(a only throw Timeout) pure { try { a() } catch Timeout { a() } }`)
    == "error: f promises to be pure, but may throw Timeout if a throws Timeout"
}

test "a refused argument counts once, and an outer one comes before those inside it" {
  helper = `fn memo(a pure, b, c only read log) {}`
  call = `memo(fn { memo(g, g, g); read disk; throw Io }, g, fn {})`
  program_text = "{helper} fn f() \{ {call} } fn g() \{ write log }"
  expect headings(program_text) == """
    error: memo needs a to be pure, but f passes one that may read disk
    error: memo needs a to be pure, but f passes one that may throw Io
    error: memo needs a to be pure, but f passes one that may write log
    error: memo needs c only to read log, but f passes one that may write log
    """
  expect findings(program_text).ends_with("0 warnings, 4 arguments checked, 3 refused")
}

test "no limit covers a callback that has none, even if all that's declared is listed or caught" {
  helper = `fn keep(a only read disk, read log, write disk, write log) {}`
  expect headings(helper + `fn f(b) { keep(fn { try { b() } catch Error {} }) }`)
    .ends_with("but f passes one that may call b")
}

test "a callback is checked each time that it's passed on, even to the same function" {
  expect headings(`fn f(a only throw Io, b only throw Error) { f(a, a) }`) == ""
  expect headings(`fn f(a only throw Io, b only throw Error) { f(b, a) }`)
    == "error: f needs a only to throw Io, but f passes one that may throw Error, throw Timeout"
  expect headings(`extern fn memo(a pure) pure fn via(b) { memo(b) } fn f(c pure) { via(c) }`)
    == "error: memo needs a to be pure, but via passes one that may call b"
}

test "a chain stops at the first broken promise, even one whose error comes later" {
  expect steps("fn f() pure \{ g() }\nfn g() pure \{ h() }\nfn h() pure \{ write log }") == [
    "f calls g, which breaks its own promise at f:3:4",
    "g calls h, which breaks its own promise at f:4:4",
    "h writes log",
  ]
}

test "a chain that stops has no step at a limit, and one for `may call` doesn't stop" {
  helpers = `fn run(a) only call a { a(); x() } fn x() { y() } fn y() { z() } fn z() { write log }`
  expect steps(helpers + `fn f(b only write log) pure { run(b) }`)[4..]
    == ["f calls run, which breaks its own promise at f:2:4"]
  expect steps(`fn run(a) pure { a() } fn f(a) pure { run(a) }`)[1..]
    == ["f calls run", "run calls its callback a", "f passed its own callback a for it"]
}

// Returns whether the last error stops at `g`, which comes first and is reported for the same
// thing.
fn stops_at_g(program_text: Str) -> Bool {
  steps(program_text).last() is some(step) and step.ends_with("own promise at f:2:4")
}

const on_io = `fn g(a) only call a { try { a() } catch Io { write log } }`

test "a chain stops on its way to a callback only if that meets the other error's condition" {
  expect stops_at_g(on_io + `fn f() only throw Error { g(fn { write log; throw Io }) }`)
  expect not stops_at_g(on_io + `fn f() only throw Error { g(fn { write log; throw Error }) }`)
  expect not stops_at_g(on_io + `fn f() pure { g(fn { write log; try { throw Io } catch Io {} }) }`)
}

test "each call has its own callbacks, and a block has those of the function that it's written in" {
  helpers = on_io + `fn via(b, c) { run(fn { g(fn { b() }) }, c) } fn run(d, e) { d() }`
  expect stops_at_g(helpers + `fn f() pure { via(fn { throw Io }, fn {}) }`)
  expect not stops_at_g(helpers + `fn f() pure { via(fn { write log }, fn { throw Io }) }`)
}

test "the other error's condition has only what its limit allows" {
  helper = `fn g(a only throw Io) pure { try { a() } catch Error { write log } }`
  caller = `fn via(b) { g(b) } fn f() pure { via(fn { throw ? }) }`
  expect findings(helper + caller.replace("?", "Io")).contains("via calls g, which breaks")
  expect not findings(helper + caller.replace("?", "Timeout")).contains("which breaks")
}

// Returns a function that passes `g` a noisy block, once its own callback has thrown Io or Timeout.
fn after_either(statement: Str) -> Text {
  call = "g(fn \{ write log; {statement} })"
  "fn f(b) only call b, throw Error \{ try \{ b() } catch Io, Timeout \{ {call} } }"
}

test "where the error's condition leaves a choice, every choice has to meet the other's" {
  expect not stops_at_g(on_io + after_either(`b()`))
  expect not stops_at_g(on_io + after_either(`try { b() } catch Io { throw Io }`))
  expect stops_at_g(on_io + after_either(`try { b() } catch Error { throw Io }`))

  // The two choices meet it in different ways.
  expect stops_at_g(on_io + after_either(`try { b() } catch Timeout { throw Io }`))
}

test "an error with two conditions needs both to be met" {
  helper =
    `fn g(a, b) only call a, call b { try { a() } catch Io { try { b() } catch Io { write log } } }`
  noisy = `fn { write log; throw Io }`
  expect stops_at_g("{helper} fn f() pure \{ g({noisy}, {noisy}) }")
  expect not stops_at_g("{helper} fn f() pure \{ g({noisy}, fn \{}) }")
}

test "exceptions that share a chain stop only if the error of each can be caused" {
  helpers = [
    `fn g(a, b) only call a, call b {`,
    `  try { a() } catch Io { run(fn { throw Io }); rethrow }`,
    `  try { b() } catch Io { run(fn { throw Error; throw Timeout }) }`,
    `} fn run(c) { c() } extern fn any() may throw Error `,
  ].join("\n")

  expect stops_at_g(helpers + `fn f() pure { g(any, any) }`)
  expect steps(helpers + `fn f() pure { g(any, fn {}) }`).last()
    == "any is declared to throw Error, Io, Timeout"
}

test "a chain doesn't stop at an error that ends at a limit, even if that one stops before it" {
  helpers = `fn run(a) only call a { a(); x() } fn x() { y() } fn y() { z() } fn z() { write log }`
  callers = `fn via(b only write log) pure { run(b) } fn f() pure { via(fn { write log }) }`
  expect steps(helpers + callers)[5..]
    == ["f calls via", "via calls run, which breaks its own promise at f:2:4"]
}

test "a chain doesn't stop at a function that's only reported for an argument that it passes" {
  expect steps(`fn f() pure { g() } fn g() { memo(fn { write log }) } fn memo(a pure) pure { a() }`)
    .all(step => not step.contains("breaks"))
}

test "a chain doesn't stop at its own error, but may further on, and an argument's may there" {
  expect steps("fn f(a) only call a \{ a(); f(g) }\nfn g() pure \{ write log }") == [
    "f calls f",
    "f calls its callback a",
    "f passed g for it, which breaks its own promise at f:3:4",
    "g writes log",
  ]

  expect steps(`fn f() pure { memo(f); write log } fn memo(a pure) {}`)
    == ["f writes log", "f passed f for it, which breaks its own promise at f:2:4"]
}

test "of errors that would only lead to one another, the last goes on to the effect" {
  lines = [
    `fn walk(a) only call a { a(); again() }`,
    `fn again() pure { start() }`,
    `fn start() pure { walk(fn { write log }) }`,
  ]

  expect steps(lines.join("\n")) == [
    "walk calls again, which breaks its own promise at f:3:4",
    "again calls start, which breaks its own promise at f:4:4",
    "start calls walk",
    "walk calls its callback a",
    "the block in start writes log",
  ]
}

test "errors that stop alike become one, where the first was" {
  helper = `fn g() only write disk { write log; write disk; throw Io; read disk }`
  expect headings(`fn f() pure { g() }` + helper).starts_with("""
    error: f promises to be pure, but may write log, throw Io, read disk
    error: f promises to be pure, but may write disk
    error: g
    """)
}

test "errors that stop alike stay apart if their conditions differ" {
  handled = `try { a() } catch Io { write log; read log } catch Timeout { read disk }`
  helper = "fn g(a) only call a \{ {handled}; write disk }"
  expect headings(`fn f(b) only call b { g(b) }` + helper).starts_with("""
    error: f promises only to call b, but may write disk
    error: f promises only to call b, but may write log, read log if b throws Io
    error: f promises only to call b, but may read disk if b throws Timeout
    error: g
    """)
}

test "exceptions stop one by one, unless they share their whole chain" {
  callers = `fn g() only throw Io { h() } fn f() pure { g() }`
  expect steps(callers + `fn h() { throw Timeout; throw Io }`)[2..]
    == ["f calls g, which breaks its own promise at f:2:4", "f calls g", "g calls h", "h throws Io"]
  expect steps(callers + `extern fn h() may throw Error`)[2..]
    == ["f calls g", "g calls h", "h is declared to throw Error, Io, Timeout"]
}

test "errors that stop alike become one, in whichever order their conditions were met" {
  one_way = `try { a() } catch Io { try { b() } catch Timeout { write log } }`
  other_way = `try { b() } catch Timeout { try { a() } catch Io { read log } }`
  helper = "fn g(a, b) only call a, call b \{ {one_way} {other_way} }"
  (callers, condition) = each(
    (`fn f(c, d) only call c, call d { g(c, d) }`, "c throws Io and d throws Timeout"),
    (`fn f(c, d) only call c, call d { g(c, c) }`, "c throws Io and c throws Timeout"),
  )

  expect headings(callers + helper).starts_with(
    "error: f promises only to call c, call d, but may write log, read log if {condition}\n"
  )
}
