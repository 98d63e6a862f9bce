import ./helpers { program_of }
import ./inference

const declarations = """
  resource disk, log
  exception Error
  exception Io, Timeout extends Error
  exception Missing extends Io
  fn quiet() \{}
  fn noisy() \{ write disk }
  fn slow() \{ throw Timeout }
  """

// Returns the signature of the last function in `source`.
fn last_signature(source: Str) -> Text {
  program = program_of(declarations + source)
  last = program.functions.size - 1
  signature(program.effects, program.functions[last], inference.infer(program)[last])
}

// Returns what's inferred for a function with this body, which can call those in `helpers`.
fn effects_of(body: Str, helpers: Str = "") -> Text {
  last_signature("{helpers} fn it() \{ {body} }").trim_prefix("it(): ")
}

test "effects come up through calls, and are listed once in a fixed order" {
  expect effects_of("quiet()") == "pure"
  expect effects_of("slow(); noisy(); read log; noisy()") == "read log, write disk, throw Timeout"
  expect effects_of("a()", `fn a() { b() } fn b() { c() } fn c() { noisy() }`) == "write disk"
}

test "recursion adds nothing of its own, and loses nothing" {
  expect effects_of("it()") == "pure"
  cycle = `fn a() { read disk; b() } fn b() { c() } fn c() { a(); write log }`
  expect effects_of("{each("a", "b", "c")}()", cycle) == "read disk, write log"
  rotate = `fn rotate(a, b, c) { a(); rotate(b, c, a) }`
  expect last_signature(rotate) == "rotate(a, b, c): call a, call b, call c"
  expect last_signature(`fn grow(f) { f(); grow(fn { f(); read log }) }`)
    == "grow(f): call f, read log"
}

test "each caller gets the effects of its own callback" {
  helpers = `fn twice(f) { f(); f() } fn via(f) { twice(f) } fn loud() { via(noisy) }`
  expect effects_of("via(quiet)", helpers) == "pure"
  expect effects_of("via(slow)", helpers) == "throw Timeout"
  expect effects_of(`via(fn { via(noisy) })`, helpers) == "write disk"
}

test "a callback that's never called has no effect" {
  expect effects_of("first(quiet, noisy)", `fn first(a, b) { a() }`) == "pure"
}

test "a handler removes what it names and its descendants, and nothing else" {
  body = `try { throw Error; throw Io; throw Missing; throw Timeout; noisy() }`
  expect effects_of(body + `catch Io {}`) == "write disk, throw Error, throw Timeout"
  expect effects_of(body + `catch Missing, Timeout {}`) == "write disk, throw Error, throw Io"
  expect effects_of(body + `catch Error {}`) == "write disk"
}

test "only the first matching handler runs, and its own exceptions escape" {
  expect effects_of(`try { throw Missing } catch Io { slow() } catch Error { noisy() }`)
    == "throw Timeout"
  expect effects_of(`try { quiet() } catch Error { noisy() }`) == "pure"
}

test "rethrow lets out just what the handler caught" {
  expect effects_of(`try { throw Missing; slow() } catch Io { write log; rethrow } catch Error {}`)
    == "write log, throw Missing"
}

test "a handler around a callback runs only for the callers whose callback throws" {
  retry = `fn retry(job) { try { job() } catch Timeout { write log } }`
  expect last_signature(retry)
    == "retry(job): call job catching Timeout; if job throws Timeout: write log"
  expect effects_of("retry(quiet)", retry) == "pure"
  expect effects_of("retry(slow)", retry) == "write log"
  expect effects_of(`retry(fn { throw Error })`, retry) == "throw Error"
}

test "a handler only covers the calls that are inside its try" {
  expect effects_of(`try { run(slow) } catch Timeout {}`, `fn run(f) { f() }`) == "pure"
  expect effects_of("run(slow)", `fn run(f) { try {} catch Timeout {}; f() }`) == "throw Timeout"
}

test "conditions combine, and are restated for each caller" {
  both = `fn both(a, b) { try { a() } catch Io { try { b() } catch Error { write log } } }`
  expect last_signature(both)
    == "both(a, b): call a catching Io; if a throws Io: call b catching Error; "
      + "if a throws Io and b throws Error: write log"
  expect last_signature(both + `fn one(f) { both(f, slow) }`)
    == "one(f): call f catching Io; if f throws Io: write log"
  expect effects_of("both(quiet, slow)", both) == "pure"
}

test "a signature says just what's needed" {
  expect last_signature(`fn f(g) { try { g() } catch Missing {} catch Io { noisy() } }`)
    == "f(g): call g catching Io; if g throws Io (not Missing): write disk"
  expect last_signature(`fn f(g) { try { g() } catch Io { noisy() }; noisy(); g() }`)
    == "f(g): call g, write disk"
  expect last_signature(
    `fn f(g) { try { g() } catch Io {}; try { g() } catch Missing, Timeout {} }`
  ) == "f(g): call g catching Missing"
}

test "a set of exceptions may have a hole, and a member below that" {
  inner = `try { g() } catch Missing { rethrow } catch Io {}`
  expect last_signature("fn f(g) \{ try \{ {inner} } catch Error \{ noisy(); rethrow } }")
    == "f(g): call g catching Io (not Missing); if g throws Error (not Io) or Missing: write disk"
}

test "a limit is shown as it was written, and what's inferred is still for any callbacks" {
  expect last_signature(`fn f(a only throw Io,write log , throw Io, b, c  pure) { c() }`)
    == "f(a only throw Io, write log, throw Io, b, c pure): call c"
  expect last_signature(`fn f(a pure) { try { a() } catch Io { write log } }`)
    == "f(a pure): call a catching Io; if a throws Io: write log"
}
