import random
import tasks
import ./helpers { program_of }
import ./samples

// Makes one pass of the agenda, and returns the summaries. `watch` sees them before each visit.
fn one_pass(program: Program, watch: fn([Summary], Visit)) -> List<Summary> {
  var summaries = List.filled(program.blocks.size, Summary.new()), agenda = Agenda(program.blocks)
  while agenda.next() is some(visit) {
    watch(summaries, visit)
    if update(program, edit summaries, visit) { agenda.note_change(visit.block) }
  }

  summaries
}

// `infer` would make up for a slip in the agenda with more passes, so it would only show as time.
test "one pass of the agenda leaves nothing missing" (seed: u32) {
  set_time_limit(120s)
  program = program_of(each(samples.sample(seed).text, neighbours(seed)))
  expect is_complete(program, one_pass(program, (_, _) => {}))
}

// The order of the terms decides which chains and conditions are shown.
test "looking only at what's new finds the same terms in the same order" (seed: u32) {
  set_time_limit(120s)
  program = program_of(each(samples.sample(seed).text, neighbours(seed)))
  _ = one_pass(program, (summaries, visit) => {
    expect missing_terms(program, summaries, visit)
      == missing_terms(program, summaries, Visit { ..visit, look: :full })
  })
}

// The ways in which a function can get to another, which stands in place of the `?`.
const ways_to_call: List<Text> = [
  `?(g)`,
  `?(fn {})`,
  `?(fn { f0(g) })`,
  `retry(fn { ?(g) })`,
  `retry(fn { throw Timeout; ?(g) })`,
  `try { ?(g) } catch Timeout { write log }`,
  `try { ?(g) } catch Error { rethrow }`,
  `try { g() } catch Timeout { ?(g) }`,
  `try { f0(g) } catch Error { ?(g) }`,
]

// Returns a recursion of 40 functions, in any order. Each has an effect of its own, and calls the
// one before and the one after, so effects need many rounds to get from one end to the other.
fn neighbours(seed: u32) -> Text {
  var rng = random.new(seed), functions = List<Text>()
  ways = List.filled_by(2, _ => ways_to_call[rng.below(ways_to_call.size)])
  for id in 0..40 {
    var body = if rng.chance(0.5) { "write r{id}" } else { "throw E{id}" }
    for other in [id - 1, id + 1] {
      if 0 <= other < 40 { body.add(" " + ways[rng.below(2)].replace("?", "f{other}")) }
    }

    functions.push("resource r{id} exception E{id} extends Error fn f{id}(g) \{ g() {body} }")
  }

  rng.shuffle(edit functions)
  retry = `fn retry(job) { try { job() } catch Timeout { write log; job() } }`
  "resource log exception Error exception Timeout extends Error {retry} {functions.join(" ")}"
}

test "a recursion costs about one look at each statement, however many rounds it takes" (
  seed: u32,
) {
  set_time_limit(120s)
  program = program_of(neighbours(seed))
  var in_all_rounds = 0, in_one_look = 0
  summaries = one_pass(program, (so_far, visit) => {
    for position in visit.positions {
      statement = program.blocks[visit.block].statements[position]
      in_all_rounds += terms_of(program, so_far, statement, visit.look).size
    }
  })

  for block in program.blocks {
    for statement in block.statements {
      in_one_look += terms_of(program, summaries, statement, look: :full).size
    }
  }

  expect in_all_rounds <= 2 * in_one_look
}

// Returns the number of terms for the last function, which has to be worked out within 16 MB. It
// can use 400 exceptions, which `risky` throws.
fn terms_in_little_memory(function: Str) -> Int {
  names = List.filled_by(399, id => "E{id}").join(", ")
  text =
    "exception Error exception {names} extends Error extern fn risky() may throw Error {function}"
  tasks.isolated(limits: tasks.Limits { memory: 16 << 20 }, () => {
    program = program_of(text)
    infer(program)[program.functions.size - 1].terms.size
  })
}

test "calling a function 2,000 times takes little memory" {
  expect terms_in_little_memory("fn f() \{ {"risky() ".repeat(2000)} }") == 400
}

test "saying the same thing again takes little memory, however it's said" {
  set_time_limit(120s)
  helpers = `fn wrap(g) { g(); risky() } fn guard(g) { try { g() } catch E0 { risky() } }`
  (start, repeated, end, terms) = each(
    (`fn f() {`, `risky()`, "}", 400),
    (`fn f() {`, `wrap(fn {})`, "}", 400),
    (`fn f(g) {`, `wrap(g)`, "}", 401),
    (`fn f(g) {`, `guard(g)`, "}", 401),
    (`fn f() {`, `f() wrap(fn {})`, "}", 400),
    (`extern fn f() may`, `throw Error,`, "throw E0", 400),
  )

  function = "{start} {"{repeated} ".repeat(1000)} {end}"
  expect terms_in_little_memory("{helpers} {function}") == terms
}

test "calling a helper that rolls back after any exception takes little memory" {
  var text = `fn tx(job) { try { job() } catch Error { risky(); rethrow } }`
  for id in 0..20 { text.add("fn order{id}(job) \{ tx(job) }") }
  expect terms_in_little_memory(text) == 401
}

// Each of the 20 callers has hundreds of terms, so there's only room for a few hundred bytes a
// term.
test "a term takes little memory, however many exceptions it catches or depends on" {
  set_time_limit(120s)
  names = List.filled_by(399, id => "E{id}")
  quiet_done = `{ try { done() } catch Error {} }`
  (handlers, terms) = each(
    (`catch Error { risky() }`, 401),
    (`catch E0 {} catch Error { risky(); rethrow }`, 401),
    (`catch Error { try { done() } catch Error { risky() } }`, 402),
    ("catch {names[..99].join(" {quiet_done} catch ")} {quiet_done}", 100),
  )

  body = each(
    `tx(job, done)`,
    `tx(fn { try { job() } catch E398 {} }, fn { try { done() } catch E398 {} })`,
    "try \{ tx(job, done) } catch {names.join(", ")} \{ risky(); rethrow }",
  )

  var text = "fn tx(job, done) \{ try \{ job() } {handlers} }"
  for id in 0..20 { text.add("fn order{id}(job, done) \{ {body} }") }
  expect terms_in_little_memory(text) >= terms
}
