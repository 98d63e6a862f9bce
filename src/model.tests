// Checks whole reports against a slow model, which shares no code with the checker. The model has
// no summaries: it works a function out again for each list of callbacks that it's given.
import ./parser
import ./report
import ./resolver
import ./samples { Clause, Node, Routine, Sample, effect_count, effect_name }
import ./source { Source }

// `by` is the position of the outside callback that had the effect, or -1 for the program itself.
data Deed { effect: Int, by: Int }

// These lists of deeds are kept sorted.
type Model { sample: Sample, known: Map<(Int, List<List<Deed>>), List<Deed>> }

// Callbacks that do everything.
fn worst_callbacks(arity: Int) -> List<List<Deed>> {
  List.filled_by(arity, by => List.filled_by(effect_count, effect => Deed { effect, by }))
}

fn Model.is_under(self, effect: Int, name: Int) -> Bool {
  effect == name or (@sample.parents[effect] is some(parent) and @is_under(parent, name))
}

fn Model.clause_for(self, clauses: [Clause], effect: Int) -> Int? {
  clauses.find_where(clause => clause.names.any(name => @is_under(effect, name)))
}

fn Model.gets_past(self, clauses: [Clause], effect: Int) -> Bool {
  clauses[@clause_for(clauses, effect) else return true].rethrows
}

// Runs the nodes once, taking what's known so far for each call.
fn Model.run(edit self, nodes: [Node], callbacks: [List<Deed>]) -> List<Deed> {
  var deeds = List<Deed>()
  for node in nodes {
    match node.kind {
      :effect(effect) => deeds.push(Deed { effect, by: -1 })
      :declared(name) => for effect in 0..effect_count {
        if @is_under(effect, name) { deeds.push(Deed { effect, by: -1 }) }
      }
      :callback(position) => deeds.extend(callbacks[position])
      :call(function, arguments) => {
        var passed = List<List<Deed>>()
        for argument in arguments { passed.push(@run(argument, callbacks)) }
        deeds.extend(@known.get_or_insert((function, passed), []))
      }
      :attempt(body, clauses) => {
        inside = @run(body, callbacks)
        deeds.extend(inside.filter(deed => @gets_past(clauses, deed.effect)))
        for position, clause in clauses {
          if inside.any(deed => @clause_for(clauses, deed.effect) == position) {
            deeds.extend(@run(clause.body, callbacks))
          }
        }
      }
    }
  }

  tidied(deeds)
}

fn tidied(take deeds: List<Deed>) -> List<Deed> {
  deeds.sort_by(deed => (deed.effect, deed.by))
  deeds.dedup()
  deeds
}

// Returns all that the nodes can do, once more runs teach the model nothing.
fn Model.deeds(edit self, nodes: [Node], callbacks: [List<Deed>]) -> List<Deed> {
  loop {
    known_before = @known.size
    deeds = @run(nodes, callbacks)
    if @known.size == known_before { return deeds }
    while @learn() {}
  }
}

fn Model.learn(edit self) -> Bool {
  before = copy @known
  for key, so_far in before {
    @known[key] = tidied(@run(copy @sample.routines[key.0].body, key.1) + so_far)
  }

  @known != before
}

// Adds the line and the name of each handler that catches nothing.
fn Model.find_idle(edit self, nodes: [Node], arity: Int, edit idle: List<Text>) {
  for node in nodes {
    if node.kind is :call(_, arguments) {
      for argument in arguments { @find_idle(argument, arity, edit idle) }
    }

    :attempt(body, clauses) = node.kind else continue
    @find_idle(body, arity, edit idle)
    thrown = @deeds(body, worst_callbacks(arity)).map(deed => deed.effect)
    for position, clause in clauses {
      taken = thrown.filter(effect => @clause_for(clauses, effect) == position)
      for name in clause.names {
        if not taken.any(effect => @is_under(effect, name)) { idle.push("{clause.line} E{name}") }
      }

      @find_idle(clause.body, arity, edit idle)
    }
  }
}

// Returns what the routine does that it has promised not to, as the report words it.
fn Model.forbidden(edit self, routine: Routine) -> Set<Text> {
  var forbidden = Set<Text>()
  promise = routine.promise else return forbidden
  for deed in @deeds(routine.body, worst_callbacks(routine.parameters.size)) {
    if deed.by >= 0 {
      if not promise.may_call.has(deed.by) { forbidden.add("call {routine.parameters[deed.by]}") }
    } else if not promise.allowed.any(allowed => @is_under(deed.effect, allowed)) {
      forbidden.add(effect_name(deed.effect))
    }
  }

  forbidden
}

// A block of code, with the callbacks that it can call. One from outside has no code.
data Closure { nodes: List<Node>, scope: List<Closure>, deeds: List<Deed> }

// Follows a chain with real closures, and returns whether it leads to the action, with no handler
// on the way that stops it.
fn Model.replay(edit self, routine: Routine, lines: [Int], action: Str) -> Bool {
  outside =
    worst_callbacks(routine.parameters.size).map(deeds => Closure { nodes: [], scope: [], deeds })
  var here = Closure { nodes: routine.body, scope: outside, deeds: [] }
  var around = List<List<Clause>>()
  for step, line in lines {
    node = find_line(here.nodes, line, edit around) else return false
    is_last = step == lines.size - 1
    callbacks = here.scope.map(closure => closure.deeds)
    match node.kind {
      :effect(effect) => return is_last
        and action == effect_name(effect)
        and around.all(clauses => @gets_past(clauses, effect))
      :declared(name) => return is_last and List.filled_by(effect_count, id => id).any(effect => {
        @is_under(effect, name)
          and action == effect_name(effect)
          and around.all(clauses => @gets_past(clauses, effect))
      })
      :callback(position) => {
        here = copy here.scope[position]
        if is_last {
          return here.nodes.is_empty() and action == "call {routine.parameters[here.deeds[0].by]}"
        }
      }
      :call(function, arguments) => {
        var scope = List<Closure>()
        for nodes in arguments {
          scope.push(Closure {
            nodes: copy nodes,
            scope: copy here.scope,
            deeds: @deeds(nodes, callbacks),
          })
        }

        here = Closure { nodes: copy @sample.routines[function].body, scope, deeds: [] }
      }
      :attempt(body, clauses) => {
        position = clauses.find_where(clause => clause.line == line) else return false
        thrown = @deeds(body, callbacks)
        if not thrown.any(deed => @clause_for(clauses, deed.effect) == position) { return false }
        here.nodes = copy clauses[position].body
      }
    }
  }

  false
}

// Finds the statement or the `catch` on a line, and adds the handlers around it to `around`.
fn find_line(nodes: [Node], line: Int, edit around: List<List<Clause>>) -> Node? {
  for node in nodes {
    if node.line == line { return node }
    :attempt(body, clauses) = node.kind else continue
    if clauses.any(clause => clause.line == line) { return node }
    if find_line(body, line, edit around) is some(found) {
      around.push(copy clauses)
      return found
    }
  }

  none
}

fn printed_report(text: Str) -> Text {
  var output = ""
  program = resolver.resolve(parser.parse(text))
  _ = report.write_report(Source("f", text), program, line => output.add("{line}\n"))
  output
}

fn line_number(message: Str) -> Int { message.split(':').get(1)?.to_int() else panic("{message}") }

fn between(text: Str, start: Str, end: Str) -> Str {
  (text.cut_text(start).1 else panic("{text}")).cut_text(end).0
}

fn check_sample(seed: Int) {
  sample = samples.sample(seed)
  var model = Model { sample, known: Map() }, idle = List<Text>()
  output = printed_report(sample.text)
  paragraphs = output.split_text("\n\n").map(paragraph => paragraph.lines())
  for id, routine in sample.routines {
    if routine.parameters.is_empty() {
      names = model.deeds(routine.body, []).map(deed => effect_name(deed.effect))
      expect paragraphs[0][id]
        == "f{id}(): {if names.is_empty() { "pure" } else { names.join(", ") }}"
    }

    var blamed = Set<Text>()
    for paragraph in paragraphs.filter(lines => lines[0].starts_with("f:{routine.line}:")) {
      actions = between(paragraph[0], "but may ", " if ").split_text(", ")
      for action in actions { expect blamed.add(action) }

      // An abridged chain can't be followed line by line.
      if paragraph.any(line => line.ends_with("as above")) { continue }
      for action in actions {
        expect model.replay(routine, paragraph[1..].map(line_number), action)
      }
    }

    expect blamed == model.forbidden(routine)
    model.find_idle(routine.body, routine.parameters.size, edit idle)
  }

  warnings = output.lines().filter(line => line.contains("warning:"))
  expect warnings.map(line => "{line_number(line)} {between(line, "`catch ", "`")}") == idle
}

test "signatures, verdicts, chains and warnings agree with the model" (seed: u32) {
  check_sample(seed)
}

test "and so do those of the first 2000 samples" {
  set_time_limit(120s)
  for seed in 0..2000 { check_sample(seed) }
}
