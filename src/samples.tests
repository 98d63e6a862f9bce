// Makes up small programs, each as text and as a tree for the model. Every statement is on a line
// of its own, so that a line number in a report identifies it.
import random

// Effects 0 and 1 are `read r` and `write r`, and the rest are the exceptions E2 to E6.
pub const effect_count = 7
pub const first_exception = 2

pub type Kind =
  | effect(Int)
  | callback(Int)
  | call(function: Int, arguments: List<List<Node>>)
  | attempt(body: List<Node>, clauses: List<Clause>)

pub data Node { line: Int, kind: Kind }
pub data Clause { line: Int, names: List<Int>, body: List<Node>, rethrows: Bool }

pub data Routine {
  line: Int,
  arity: Int,
  allowed: List<Int>,
  may_call: List<Int>,
  body: List<Node>,
}

pub data Sample { text: Text, parents: List<Int?>, routines: List<Routine> }

type Writer { rng: random.Rng, lines: List<Text>, arities: List<Int> }

pub fn effect_name(effect: Int) -> Text {
  if effect >= first_exception {
    "throw E{effect}"
  } else if effect == 0 {
    "read r"
  } else {
    "write r"
  }
}

pub fn sample(seed: Int) -> Sample {
  var writer = Writer { rng: random.new(u64(seed)), lines: ["resource r"], arities: [0] }
  var parents: List<Int?> = [none, none]
  for id in first_exception..effect_count {
    parent = writer.rng.between(first_exception - 1, id - 1)
    has_parent = parent >= first_exception
    parents.push(if has_parent { parent } else { none })
    _ = writer.line(
      if has_parent { "exception E{id} extends E{parent}" } else { "exception E{id}" }
    )
  }

  for _ in 0..writer.rng.between(1, 5) { writer.arities.push(writer.rng.below(3)) }
  var routines = List<Routine>()
  for id in 0..writer.arities.size { routines.push(writer.routine(id)) }
  Sample { text: writer.lines.join("\n"), parents, routines }
}

// Returns the line's number.
fn Writer.line(edit self, text: Str) -> Int {
  @lines.push(text)
  @lines.size
}

fn Writer.routine(edit self, id: Int) -> Routine {
  arity = @arities[id]
  parameters = List.filled_by(arity, position => position)
  var allowed = List<Int>(), may_call = List<Int>()
  for _ in 0..@rng.below(3) { allowed.push(@rng.below(effect_count)) }
  for position in parameters {
    if @rng.chance(0.7) { may_call.push(position) }
  }

  items = allowed.map(effect_name) + may_call.map(position => "call p{position}")
  promise = if items.is_empty() { "pure" } else { "only {items.join(", ")}" }
  line = @line("fn f{id}({parameters.map(position => "p{position}").join(", ")}) {promise} \{")
  body = @block(arity, 3)
  _ = @line("}")
  Routine { line, arity, allowed, may_call, body }
}

fn Writer.block(edit self, arity: Int, depth: Int) -> List<Node> {
  var nodes = List<Node>()
  for _ in 0..@rng.below(3) + depth / 3 { nodes.push(@node(arity, depth)) }
  nodes
}

fn Writer.node(edit self, arity: Int, depth: Int) -> Node {
  choice = @rng.below(if depth > 0 { 10 } else { 4 })
  if choice >= 7 { return @attempt(arity, depth - 1) }
  if choice >= 4 { return @call(arity, depth - 1) }
  if choice >= 1 and arity > 0 {
    position = @rng.below(arity)
    return Node { line: @line("p{position}()"), kind: :callback(position) }
  }

  effect = @rng.below(effect_count)
  Node { line: @line(effect_name(effect)), kind: :effect(effect) }
}

fn Writer.call(edit self, arity: Int, depth: Int) -> Node {
  function = @rng.below(@arities.size)
  line = @line("f{function}(")
  var arguments = List<List<Node>>()
  for _ in 0..@arities[function] { arguments.push(@argument(arity, depth)) }
  _ = @line(")")
  Node { line, kind: :call(function, arguments) }
}

fn Writer.argument(edit self, arity: Int, depth: Int) -> List<Node> {
  if arity > 0 and @rng.chance(0.4) {
    position = @rng.below(arity)
    return [Node { line: @line("p{position},"), kind: :callback(position) }]
  }

  function = @rng.below(@arities.size)
  if @arities[function] == 0 and @rng.chance(0.5) {
    return [Node { line: @line("f{function},"), kind: :call(function, []) }]
  }

  _ = @line("fn \{")
  body = @block(arity, depth)
  _ = @line("},")
  body
}

fn Writer.attempt(edit self, arity: Int, depth: Int) -> Node {
  line = @line("try \{")
  body = @block(arity, depth)
  var clauses = List<Clause>()
  for _ in 0..@rng.between(1, 2) {
    var names = List<Int>()
    for _ in 0..@rng.between(1, 2) { names.push(@rng.between(first_exception, effect_count - 1)) }
    clause_line = @line("} catch {names.map(name => "E{name}").join(", ")} \{")
    clause_body = @block(arity, depth)
    rethrows = @rng.chance(0.25)
    if rethrows { _ = @line("rethrow") }
    clauses.push(Clause { line: clause_line, names, body: clause_body, rethrows })
  }

  _ = @line("}")
  Node { line, kind: :attempt(body, clauses) }
}
