// Follows a printed chain of calls through a sample with real closures, to see that each step is
// one that the program can take, and is worded for what it is.
import ./model { Deed, Duty, Model }
import ./reader { read_effect }
import ./samples { Argument, Clause, Kind, Node, Routine }

type Role = body | extern_body | block_argument | name_argument | outside

// Code that's written in the function `owner`, with the callbacks of one call of that function.
// `frame` tells the calls apart. A callback from outside has no code, but only its deeds.
data Closure {
  role: Role,
  owner: Int,
  frame: Int,
  nodes: List<Node> = [],
  scope: List<Closure> = [],
  deeds: List<Deed> = [],
}

// A step that has been taken, and the position of the callback that it called, if it called one.
data Taken { text: Text, frame: Int, callback: Int? }

// `around` has the handlers that an exception from here would have to get past.
data Walk { here: Closure, around: List<List<Clause>> = [], taken: List<Taken> = [] }

// Returns whether the steps lead from the duty's code to each of the actions, when its function is
// given these callbacks, with no handler on the way that stops one.
pub fn replay(
  edit model: Model,
  duty: Duty,
  given: [List<Deed>],
  steps: [Text],
  actions: [Text],
) -> Bool {
  follow(edit model, first_walk(duty, given), steps, actions) is not none
}

// Follows the steps, and returns what the callbacks do that the last one passes to a function.
pub fn callbacks_passed(
  edit model: Model,
  duty: Duty,
  given: [List<Deed>],
  steps: [Text],
) -> List<List<Deed>> {
  callee = follow(edit model, first_walk(duty, given), steps, []) else panic("{steps}")
  callee.scope.map(closure => closure.deeds)
}

fn first_walk(duty: Duty, given: [List<Deed>]) -> Walk {
  scope = given.map(deeds => Closure { role: :outside, owner: duty.owner, frame: 0, deeds })
  role: Role = if duty.argument is some(argument) { role_of(argument) } else { :body }
  here = Closure { role, owner: duty.owner, frame: 0, nodes: copy duty.nodes, scope }
  Walk { here }
}

fn role_of(argument: Argument) -> Role {
  if argument.is_name { :name_argument } else { :block_argument }
}

fn body_of(routine: Routine, owner: Int, frame: Int, take scope: List<Closure>) -> Closure {
  role: Role = if routine.is_extern { :extern_body } else { :body }
  Closure { role, owner, frame, nodes: copy routine.body, scope }
}

// Returns the code that the steps come to. With no actions, they needn't go on to an effect.
fn follow(edit model: Model, take walk: Walk, steps: [Text], actions: [Text]) -> Closure? {
  step = steps.first() else return if actions.is_empty() { walk.here } else { none }
  rest = steps[1..]
  here = copy walk.here
  parameters = copy model.sample.routines[here.owner].parameters

  // An abridged step has to work when one of the earlier ways is put in its place.
  if step.ends_with("as above") {
    for position, name in parameters {
      if step.cut_text(": ").1 != "{here.actor()} goes on to the callback {name}, as above" {
        continue
      }

      for way in walk.earlier_ways(step.cut_text(": ").0, position) {
        if follow(edit model, copy walk, way + rest, actions) is some(end) { return end }
      }
    }

    return none
  }

  line = step.split(':').get(1)?.to_int() else return none
  node = find_line(here.nodes, line, edit walk.around) else return none
  if step != "  f:{line}:{here.step_text(node.kind, line, parameters, actions)}" { return none }

  callback = if node.kind is :callback(position) { some(position) } else { none }
  walk.taken.push(Taken { text: step, frame: here.frame, callback })
  callbacks = here.scope.map(closure => closure.deeds)
  match node.kind {
    :effect(own) | :declared(own) => {
      is_right = rest.is_empty() and actions.map(read_effect).all(effect => {
        (effect == own or (node.kind is :declared(_) and model.is_under(effect, own)))
          and walk.around.all(clauses => model.gets_past(clauses, effect))
      })

      return if is_right { here } else { none }
    }
    :callback(position) => {
      walk.here = copy here.scope[position]
      if walk.here.role is :outside {
        return if walk.ends_at_callback(model, position, rest, actions) { walk.here } else { none }
      }
    }
    :call(function, arguments) => {
      var scope = List<Closure>()
      for argument in arguments {
        deeds = model.deeds(argument.nodes, callbacks)
        scope.push(Closure { ..here, role: role_of(argument), nodes: copy argument.nodes, deeds })
      }

      walk.here = body_of(model.sample.routines[function], function, walk.taken.size, scope)
    }
    :attempt(body, clauses) => {
      position = clauses.find_where(clause => clause.line == line) else return none
      thrown = model.deeds(body, callbacks)
      if not thrown.any(deed => model.clause_for(clauses, deed.effect) == position) { return none }
      walk.here.nodes = copy clauses[position].body
    }
  }

  follow(edit model, walk, rest, actions)
}

// A callback from outside ends the chain, unless it has a limit. Then one more step is at the first
// item that allows the actions.
fn Walk.ends_at_callback(self, model: Model, position: Int, rest: [Text], actions: [Text]) -> Bool {
  routine = model.sample.routines[@here.owner]
  name = routine.parameters[position]
  limit = routine.limits[position] else return rest.is_empty() and actions == ["call {name}"]
  [last] = rest else return false
  words = "{name} is allowed to {actions.join(", ").replace(", throw", ",")}"
  actions.map(read_effect).all(effect => {
    limit.first_where(each => model.is_under(effect, each.effect)) is some(item)
      and last == "  f:{item.line}:1: {words}"
      and @around.all(clauses => model.gets_past(clauses, effect))
  })
}

// Returns each run of earlier steps that went from this place to its function's callback.
fn Walk.earlier_ways(self, place: Str, position: Int) -> List<List<Text>> {
  var ways = List<List<Text>>()
  for start, first in @taken {
    if not first.text.starts_with("{place}: ") { continue }
    later = @taken[start..]
    end = later.find_where(step => step.frame == first.frame and step.callback == position)
    if end is some(last) { ways.push_unique(later[..last + 1].map(step => step.text)) }
  }

  ways
}

fn Closure.actor(self) -> Text {
  if @role is :block_argument { "the block in f{@owner}" } else { "f{@owner}" }
}

// Returns the column and the words that a step should have.
fn Closure.step_text(self, kind: Kind, line: Int, parameters: [Text], actions: [Text]) -> Text {
  match kind {
    :effect(_) => "1: {@actor()} {actions.join(", ").replace(" ", "s ")}"
    :declared(_) => "1: {@actor()} is declared to {actions.join(", ").replace(", throw", ",")}"
    :call(function, _) if @role is :name_argument => "1: {@actor()} passed f{function} for it"
    :call(function, _) => "1: {@actor()} calls f{function}"
    :callback(position) => match @role {
      :extern_body => "6: {@actor()} is declared to call its callback {parameters[position]}"
      :block_argument => "1: {@actor()} calls f{@owner}'s callback {parameters[position]}"
      :name_argument => "1: {@actor()} passed its own callback {parameters[position]} for it"
      :body | :outside => "1: {@actor()} calls its callback {parameters[position]}"
    }
    :attempt(_, clauses) => {
      names = clauses.filter(clause => clause.line == line).flat_map(clause => clause.names)
      "9: {@actor()} catches {names.map(name => "E{name}").join(" or ")}"
    }
  }
}

// Finds the statement or the `catch` on a line, and adds the handlers around it to `around`.
fn find_line(nodes: [Node], line: Int, edit around: List<List<Clause>>) -> Node? {
  for node in nodes {
    if node.line == line { return node }
    :attempt(body, clauses) = node.kind else continue
    if clauses.any(clause => clause.line == line) { return node }
    if find_line(body, line, edit around) is some(found) {
      around.push(copy clauses)
      return found
    }
  }

  none
}
