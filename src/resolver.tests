import ./parser

fn resolved(source: Str) -> Program { resolve(parser.parse(source)) }

// Returns the offset and the message of the mistake in `source`.
fn mistake_in(source: Str) -> Text {
  _ = resolved(source) catch e { return "{e.at}: {e.message}" }
  "no mistake"
}

fn operations(block: Block) -> List<Operation> { block.statements.map(each => each.operation) }

test "an exception is itself and its ancestors, and nothing else" {
  effects = resolved("exception A exception B, C extends A exception D extends B").effects
  ancestors = List.filled_by(4, id => [0, 1, 2, 3].filter(other => effects.is_a(id, other)))
  expect "{ancestors}" == "[[0], [0, 1], [0, 2], [0, 1, 3]]"
}

test "arguments become blocks, and a parameter hides a function" {
  blocks = resolved(`fn f(g) { f(g); f(h); f(fn { g() }) } fn g() {} fn h() {}`).blocks
  expect operations(blocks[0]) == [:call(0, [3]), :call(0, [4]), :call(0, [5])]
  expect operations(blocks[3]) == [:callback(0)] and blocks[3].role == :named_argument
  expect operations(blocks[4]) == [:call(2, [])]
  expect operations(blocks[5]) == [:callback(0)] and blocks[5].role == :literal_argument
}

test "an extern function may throw the descendants of what it declares" {
  source = "extern fn f(g) may throw B, call g, write x resource x, y "
    + "exception A exception B, C extends A exception D extends B"
  expect operations(resolved(source).blocks[0])
    == [:effect(5), :effect(7), :effect(2), :callback(0)]
}

test "a name has to be declared" {
  expect mistake_in(`fn f() { g() }`) == "9: no function is named `g`"
  expect mistake_in(`fn f(g) { f(h) }`) == "12: no function is named `h`"
  expect mistake_in(`exception x fn f() { read x }`) == "26: no resource is named `x`"
  expect mistake_in(`resource x fn f() { throw x }`) == "26: no exception is named `x`"
  expect mistake_in(`fn f() { try {} catch A {} }`) == "22: no exception is named `A`"
  expect mistake_in(`fn f() only call f {}`) == "17: no parameter is named `f`"
  expect mistake_in("exception A extends B") == "20: no exception is named `B`"
}

test "a name is declared only once" {
  expect mistake_in("resource x, x") == "12: `x` is already the name of another resource"
  expect mistake_in("exception A, A") == "13: `A` is already the name of another exception"
  expect mistake_in(`fn f() {} fn f() {}`) == "13: `f` is already the name of another function"
  expect mistake_in(`fn f(g, g) {}`) == "8: `g` is already the name of another parameter"
}

test "the hierarchy can't have a cycle" {
  complaint = "has to be declared before the exceptions that extend it"
  expect mistake_in("exception A extends A") == "20: `A` {complaint}"
  expect mistake_in("exception A extends B exception B extends A") == "20: `B` {complaint}"
}

test "a call has the right arguments" {
  expect mistake_in(`fn f(g) { f() }`) == "10: `f` takes 1 argument, but is given 0"
  expect mistake_in(`fn f(g) { g(g) }`) == "10: `g` is a callback, and takes no arguments"
  expect mistake_in(`fn f(g) { f(f) }`)
    == "12: `f` takes arguments, so pass a block: `fn \{ f(...) }`"
}
