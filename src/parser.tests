// Returns the offset and the message of the mistake in `source`.
fn mistake_in(source: Str) -> Text {
  _ = parse(source) catch e { return "{e.at}: {e.message}" }
  "no mistake"
}

test "declarations are read in order, around comments and semicolons" {
  file = parse("resource disk, net; // two\nexception Error exception A, B extends Error")
  expect file.resources.map(name => name.text).join(" ") == "disk net"
  expect file.exceptions.map(each => "{each.name.text}<{each.parent?.text else ""}").join(" ")
    == "Error< A<Error B<Error"
}

test "a function has parameters, a promise and a body" {
  [function] = parse(`fn f(g) only write log, call g { g(h, fn {}) }`).functions else panic("one")
  expect function.parameters == [syntax.Parameter { name: Name { text: "g", at: 5 }, limit: none }]
  expect function.definition
      is :written(some(promise), [:call(callee, [:named(_), :block([], 38)])])
    and promise.items == [
      :effect(Effect { verb: :write, target: Name { text: "log", at: 19 }, at: 13 }),
      :call(Name { text: "g", at: 29 }),
    ]
    and callee == Name { text: "g", at: 33 }
}

test "a limit ends where the next parameter begins" {
  source = each(
    `fn f(a only write db, throw E, reader, c pure, d only read db,) pure {}`,
    `extern fn f(a only write db,throw E,reader,c pure,d only read db) pure`,
    "fn f(a only write db // one\n, // two\n throw E, reader, c pure, d only read db) \{}",
  )

  parameters = parse(source).functions[0].parameters
  expect parameters.map(each => each.name.text).join(" ") == "a reader c d"
  expect parameters.map(each => each.limit?.size) == [some(2), none, some(0), some(1)]
}

test "a limit lists only effects" {
  wanted = "expected `read`, `write` or `throw`, but found"
  expect mistake_in("fn f(a, b only call a)") == "15: {wanted} the keyword `call`"
  expect mistake_in("fn f(a, b only read x, call a)") == "23: {wanted} the keyword `call`"
  expect mistake_in("fn f(a only)") == "11: {wanted} `)`"
  expect mistake_in("fn f(a pure, read x)") == "13: expected a name, but found the keyword `read`"
  expect mistake_in("fn f(a only read x b)") == "19: expected `,` or `)`, but found `b`"
}

test "a try has handlers, which may end with rethrow" {
  file = parse(`fn f() { try { throw A } catch A, B { read x; rethrow; } catch C {} }`)
  expect file.functions[0].definition is :written(none, [:attempt([:effect(_)], [first, second])])
    and (first.names.size, first.body.size, first.rethrows) == (2, 1, true)
    and (second.names.size, second.body.size, second.rethrows) == (1, 0, false)
}

test "a name may begin with a keyword" {
  expect mistake_in(`fn reader() { try_it(); rethrown(); write_file(fn_1,) }`) == "no mistake"
}

test "no keyword is a name" {
  words =
    "call catch exception extends extern fn may only pure read resource rethrow throw try write"
  for word in words.words() {
    expect mistake_in("resource {word}") == "9: expected a name, but found the keyword `{word}`"
  }
}

test "a mistake says what was expected, and where" {
  expect mistake_in("fun f")
    == "0: expected `resource`, `exception`, `extern` or `fn`, but found `fun`"
  expect mistake_in("fn write()") == "3: expected a name, but found the keyword `write`"
  expect mistake_in("fn 2f()") == "3: expected a name, but found `2f`"
  expect mistake_in("fn é()") == "3: expected a name, but found the character U+00E9"
  expect mistake_in("fn f(a b)") == "7: expected `,` or `)`, but found `b`"
  expect mistake_in("extern f()") == "7: expected `fn`, but found `f`"
  expect mistake_in("extern fn f()")
    == "13: expected `pure` or `may`, but found the end of the file"
  expect mistake_in("fn f() only x")
    == "12: expected `read`, `write`, `throw` or `call`, but found `x`"
  expect mistake_in(`fn f() {`) == "8: expected `}`, but found the end of the file"
  expect mistake_in(`fn f() { ) }`) == "9: expected a statement or `}`, but found `)`"
  expect mistake_in(`fn f() { try {} }`) == "16: expected `catch`, but found `}`"
  expect mistake_in(`fn f() { rethrow }`)
    == "9: `rethrow` can only be the last statement of a handler"
  expect mistake_in(`fn f() { try {} catch A { rethrow; g() } }`)
    == "35: expected `}`, but found `g`"
}

test "blocks may be nested 1000 deep, and no deeper" {
  expect mistake_in(`fn f() {` + `g(fn {`.repeat(999) + "})".repeat(999) + "}") == "no mistake"
  expect mistake_in(`fn f() {` + `g(fn {`.repeat(1000))
    == "6007: blocks are nested more than 1000 deep"
}

test "the blocks of a try count toward that limit" {
  opening = each(`try {`, `try {} catch E {`)
  expect mistake_in(`fn f() {` + opening.repeat(999)).contains("found the end of the file")
  expect mistake_in(`fn f() {` + opening.repeat(1000)).ends_with("nested more than 1000 deep")
}
