import ./helpers { program_of }
import ./samples

// Returns the offset and the message of the mistake in `source`.
fn mistake_in(source: Str) -> Text {
  _ = program_of(source) catch e { return "{e.at}: {e.message}" }
  "no mistake"
}

fn operations(block: Block) -> List<Operation> { block.statements.map(each => each.operation) }

test "an exception is itself and its ancestors, and nothing else" {
  effects = program_of("exception A exception B, C extends A exception D extends B").effects
  ancestors =
    List.filled_by(4, id => [0, 1, 2, 3].filter(other => effects.exceptions_under([other]).has(id)))
  expect "{ancestors}" == "[[0], [0, 1], [0, 2], [0, 1, 3]]"
}

test "arguments become blocks, and a parameter hides a function" {
  blocks = program_of(`fn f(g) { f(g); f(h); f(fn { g() }) } fn g() {} fn h() {}`).blocks
  expect operations(blocks[0]) == [:call(0, [3]), :call(0, [4]), :call(0, [5])]
  expect operations(blocks[3]) == [:callback(0)] and blocks[3].role == :named_argument
  expect operations(blocks[4]) == [:call(2, [])]
  expect operations(blocks[5]) == [:callback(0)] and blocks[5].role == :literal_argument
}

// The proof that limits are never exceeded starts from this.
test "each block is marked with the function that it's written in" (seed: u32) {
  claim program.is_well_scoped(program_of(samples.sample(seed, may_have_limits: true).text))
}

test "an extern function may throw the descendants of what it declares" {
  source = "extern fn f(g) may throw B, call g, write x resource x, y "
    + "exception A exception B, C extends A exception D extends B"
  expect operations(program_of(source).blocks[0])
    == [:effect(5), :effect(7), :effect(2), :callback(0)]
}

test "a name has to be declared" {
  expect mistake_in(`fn f() { g() }`) == "9: no function is named `g`"
  expect mistake_in(`fn f(g) { f(h) }`) == "12: no function is named `h`"
  expect mistake_in(`exception x fn f() { read x }`) == "26: no resource is named `x`"
  expect mistake_in(`resource x fn f() { throw x }`) == "26: no exception is named `x`"
  expect mistake_in(`fn f() { try {} catch A {} }`) == "22: no exception is named `A`"
  expect mistake_in(`fn f() only call f {}`) == "17: no parameter is named `f`"
  expect mistake_in(`fn f(g only read x) {}`) == "17: no resource is named `x`"
  expect mistake_in(`extern fn f(g only throw A) pure`) == "25: no exception is named `A`"
  expect mistake_in("exception A extends B") == "20: no exception is named `B`"
}

test "a name is declared only once" {
  expect mistake_in("resource x, x") == "12: `x` is already the name of another resource"
  expect mistake_in("exception A, A") == "13: `A` is already the name of another exception"
  expect mistake_in(`fn f() {} fn f() {}`) == "13: `f` is already the name of another function"
  expect mistake_in(`fn f(g, g) {}`) == "8: `g` is already the name of another parameter"
}

test "the hierarchy can't have a cycle" {
  complaint = "has to be declared before the exceptions that extend it"
  expect mistake_in("exception A extends A") == "20: `A` {complaint}"
  expect mistake_in("exception A extends B exception B extends A") == "20: `B` {complaint}"
}

test "a call has the right arguments" {
  expect mistake_in(`fn f(g) { f() }`) == "10: `f` takes 1 argument, but is given 0"
  expect mistake_in(`fn f(g) { g(g) }`) == "10: `g` is a callback, and takes no arguments"
  expect mistake_in(`fn f(g) { f(f) }`)
    == "12: `f` takes arguments, so pass a block: `fn \{ f(...) }`"
}

test "resources, exceptions and functions have separate names" {
  expect mistake_in(`resource x exception x fn x(x) only read x, throw x, call x { x() }`)
    == "no mistake"
}

test "a mistake in a function comes before one in a later declaration" {
  expect mistake_in("fn z() \{ nope() }\nresource a, a") == "9: no function is named `nope`"
}

// `^` marks each declaration's first mistake. `#` stands for a number that keeps its names apart.
const faulty_declarations: List<Text> = [
  `resource r#, ^r#, r#`,
  `exception E#, ^E# extends Nope`,
  `exception E# extends ^Nope`,
  `exception E# extends ^Later# exception Later#`,
  `fn f#() {} fn ^f#(a, a) { nope() }`,
  `fn f#(a, ^a) only read nope { nope() }`,
  `fn f#(a only read ^nope, throw Nope, a) only read nope { nope() }`,
  `fn f#(a pure, ^a only read nope) {}`,
  `extern fn f#(a, b only throw ^Nope) may call nope`,
  `fn f#() only call ^nope, read nope { nope() }`,
  `fn f#() only read ^nope, call nope { nope() }`,
  `extern fn f#() may call ^nope, throw Nope`,
  `extern fn f#() may throw ^Nope, call nope`,
  `fn f#() { write ^nope; nope() }`,
  `fn f#() { ^nope(nope) }`,
  `fn f#(a) { ^a(nope) }`,
  `fn f#(a) { ^f#(nope, nope) }`,
  `fn f#(a, b) { f#(^f#, nope) }`,
  `fn f#(a, b) { f#(fn { ^nope() }, nope) }`,
  `fn f#() { try { ^nope() } catch Nope {} }`,
  `fn f#() { try {} catch ^Nope, Nope { nope() } }`,
  `fn f#() { try {} catch E# { ^nope() } catch Nope {} } exception E#`,
  `fn f#() { ^g#() } fn g#(a) {} fn g#() {}`,
  `fn f#() { g#(); read r#; throw E# } fn g#() {} resource r# exception E# extends ^Nope`,
]

test "of any two mistakes, the one that's first in the file is reported" {
  for first in faulty_declarations {
    alone = mistake_in(first.replace("#", "1").replace("^", ""))
    expect alone.starts_with("{first.find('^') else panic("{first}")}: ")
    for second in faulty_declarations {
      both = "{first.replace("#", "1")}\n{second.replace("#", "2")}"
      expect mistake_in(both.replace("^", "")) == alone
    }
  }
}
