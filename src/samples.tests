// Makes up small programs, each as text and as a tree for the model. Every statement is on a line
// of its own, so that a line number in a report identifies it.
import random

// Effects 0 and 1 are `read r` and `write r`, and the rest are the exceptions E2 to E6.
pub const effect_count = 7
pub const first_exception = 2

pub type Kind =
  | effect(Int)
  | declared(Int)  // by an extern function, so it stands for its descendants too
  | callback(Int)
  | call(function: Int, arguments: List<Argument>)
  | attempt(body: List<Node>, clauses: List<Clause>)

pub data Node { line: Int, kind: Kind }

// An argument that's written as a name has one node, which calls it.
pub data Argument { line: Int, is_name: Bool, nodes: List<Node> }

pub data Clause { line: Int, names: List<Int>, body: List<Node>, rethrows: Bool }

pub data Promise { allowed: List<Int>, may_call: List<Int> }

// One item of a parameter's limit.
pub data Item { line: Int, effect: Int }

pub data Routine {
  line: Int,
  parameters: List<Text>,
  limits: List<List<Item>?>,
  promise: Promise?,
  is_extern: Bool = false,
  body: List<Node>,
}

pub data Sample { text: Text, parents: List<Int?>, routines: List<Routine> }

// `parameters` are those of the function that's being written.
type Writer {
  rng: random.Rng,
  may_have_limits: Bool,
  lines: List<Text>,
  arities: List<Int>,
  parameters: List<Text>,
}

pub fn effect_name(effect: Int) -> Text {
  if effect >= first_exception {
    "throw E{effect}"
  } else if effect == 0 {
    "read r"
  } else {
    "write r"
  }
}

pub fn sample(seed: Int, may_have_limits: Bool = false) -> Sample {
  var writer = Writer {
    rng: random.new(u64(seed)),
    may_have_limits,
    lines: [],
    arities: [0],
    parameters: [],
  }

  var parents: List<Int?> = [none, none], declarations: List<Text> = ["resource r"]
  for id in first_exception..effect_count {
    parent = writer.rng.between(first_exception - 1, id - 1)
    has_parent = parent >= first_exception
    parents.push(if has_parent { parent } else { none })
    declarations.push(
      if has_parent { "exception E{id} extends E{parent}" } else { "exception E{id}" }
    )
  }

  for _ in 0..writer.rng.between(1, 6) { writer.arities.push(writer.rng.below(3)) }

  // The declarations may come before the functions, after them or in between.
  var routines = List<Routine>()
  declared_at = writer.rng.between(0, writer.arities.size)
  for id in 0..=writer.arities.size {
    if id == declared_at { writer.lines.extend(declarations) }
    if id < writer.arities.size { routines.push(writer.routine(id)) }
  }

  Sample { text: writer.lines.join("\n"), parents, routines }
}

// Returns the line's number.
fn Writer.line(edit self, text: Str) -> Int {
  @lines.push(text)
  @lines.size
}

fn Writer.routine(edit self, id: Int) -> Routine {
  @parameters = List.filled_by(@arities[id], position => "p{position}")
  if not @parameters.is_empty() and @rng.chance(0.3) {
    hider = @rng.below(@parameters.size)
    @parameters[hider] = "f{@rng.below(@arities.size)}"
  }

  is_extern = @rng.chance(0.15)
  line = @line(if is_extern { "extern fn f{id}(" } else { "fn f{id}(" })
  var limits = List<List<Item>?>()
  for name in copy @parameters { limits.push(@parameter(name)) }
  routine = Routine {
    line,
    parameters: copy @parameters,
    limits,
    promise: none,
    is_extern,
    body: [],
  }

  if is_extern { return Routine { ..routine, body: @extern_body() } }

  var promise: Promise? = none, promise_text = ""
  if @rng.chance(0.85) {
    listed = @allowance()
    items = listed.allowed.map(effect_name)
      + listed.may_call.map(position => "call {@parameters[position]}")
    promise_text = if items.is_empty() { "pure" } else { "only {items.join(", ")}" }
    promise = listed
  }

  _ = @line(") {promise_text} \{")
  body = @block(3)
  _ = @line("}")
  Routine { ..routine, promise, body }
}

// Returns the parameter's limit.
fn Writer.parameter(edit self, name: Str) -> List<Item>? {
  if not @may_have_limits or @rng.chance(0.3) {
    _ = @line("{name},")
    return none
  }

  var items = List<Item>()
  count = @rng.below(4)
  _ = @line(if count == 0 { "{name} pure," } else { "{name} only" })
  for _ in 0..count {
    effect = @rng.below(effect_count)
    items.push(Item { line: @line("{effect_name(effect)},"), effect })
  }

  items
}

fn Writer.extern_body(edit self) -> List<Node> {
  listed = @allowance()
  var items = List<(Text, Kind)>(), body = List<Node>()
  for effect in listed.allowed { items.push((effect_name(effect), :declared(effect))) }
  for position in listed.may_call {
    items.push(("call {@parameters[position]}", :callback(position)))
  }

  @rng.shuffle(edit items)
  _ = @line(") {if items.is_empty() { "pure" } else { "may" }}")
  for at, (text, kind) in items {
    body.push(Node { line: @line(if at < items.size - 1 { "{text}," } else { "{text}" }), kind })
  }

  body
}

fn Writer.allowance(edit self) -> Promise {
  var allowed = List<Int>(), may_call = List<Int>()
  for _ in 0..@rng.below(3) { allowed.push(@rng.below(effect_count)) }
  for position in 0..@parameters.size {
    if @rng.chance(0.7) { may_call.push(position) }
  }

  Promise { allowed, may_call }
}

fn Writer.block(edit self, depth: Int) -> List<Node> {
  var nodes = List<Node>()
  for _ in 0..@rng.below(3) + depth / 3 { nodes.push(@node(depth)) }
  nodes
}

fn Writer.node(edit self, depth: Int) -> Node {
  choice = @rng.below(if depth > 0 { 10 } else { 4 })
  if choice >= 7 { return @attempt(depth - 1) }
  if choice >= 4 { return @call(@visible_function(), depth - 1) }
  if choice >= 1 and not @parameters.is_empty() { return @callback() }

  effect = @rng.below(effect_count)
  Node { line: @line(effect_name(effect)), kind: :effect(effect) }
}

fn Writer.callback(edit self) -> Node {
  position = @rng.below(@parameters.size)
  Node { line: @line("{@parameters[position]}()"), kind: :callback(position) }
}

// Picks a function that no parameter hides. At most one of them is hidden.
fn Writer.visible_function(edit self) -> Int {
  loop {
    function = @rng.below(@arities.size)
    if not @parameters.has("f{function}") { return function }
  }
}

fn Writer.call(edit self, function: Int, depth: Int) -> Node {
  line = @line("f{function}(")
  var arguments = List<Argument>()
  for _ in 0..@arities[function] { arguments.push(@argument(function, depth)) }
  _ = @line(")")
  Node { line, kind: :call(function, arguments) }
}

fn Writer.argument(edit self, callee: Int, depth: Int) -> Argument {
  if not @parameters.is_empty() and @rng.chance(0.4) {
    position = @rng.below(@parameters.size)
    node = Node { line: @line("{@parameters[position]},"), kind: :callback(position) }
    return Argument { line: node.line, is_name: true, nodes: [node] }
  }

  function = @visible_function()
  if @arities[function] == 0 and @rng.chance(0.5) {
    node = Node { line: @line("f{function},"), kind: :call(function, []) }
    return Argument { line: node.line, is_name: true, nodes: [node] }
  }

  // A chain is abridged where it goes through the same function twice.
  line = @line("fn \{")
  nodes = if depth > 0 and @rng.chance(0.3) { [@call(callee, depth - 1)] } else { @block(depth) }
  _ = @line("},")
  Argument { line, is_name: false, nodes }
}

fn Writer.attempt(edit self, depth: Int) -> Node {
  line = @line("try \{")

  // It's a callback inside a try that gives a signature its conditions.
  body = if not @parameters.is_empty() and @rng.chance(0.3) { [@callback()] } else { @block(depth) }
  var clauses = List<Clause>()
  for _ in 0..@rng.between(1, 2) {
    var names = List<Int>()
    for _ in 0..@rng.between(1, 2) { names.push(@rng.between(first_exception, effect_count - 1)) }
    clause_line = @line("} catch {names.map(name => "E{name}").join(", ")} \{")
    clause_body = @block(depth)
    rethrows = @rng.chance(0.25)
    if rethrows { _ = @line("rethrow") }
    clauses.push(Clause { line: clause_line, names, body: clause_body, rethrows })
  }

  _ = @line("}")
  Node { line, kind: :attempt(body, clauses) }
}
