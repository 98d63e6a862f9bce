// Works out what the callbacks that are passed along a chain throw, to tell whether they meet the
// condition of another function's error.
//
// The callbacks of the function at fault throw just one exception for each of its own error's
// conditions. There can be far too many such choices to try, so they're followed together, and only
// split up where a handler tells them apart.
import ./chains { Call }
import ./conditions { Condition, Requirement }
import ./exceptions { Exceptions }
import ./program { Program }
import ./summary { Summary }

// What a callback throws: its `own` exceptions, and any that was chosen and that it lets out.
// `chosen` has those that it would, by the position of the condition that they're chosen from.
data Thrown { own: Exceptions, chosen: Map<Size, Exceptions> }

// Something is only thrown if the choice for the condition at `position` is one of the exceptions.
data Doubt { position: Size, exceptions: Exceptions }

type Verdict = met | unmet | unsure(Doubt)

// What the callbacks of a frame throw, whatever is chosen. If there's a doubt, they may throw more.
data Scope { callbacks: Map<Size, Thrown>, doubt: Doubt? }

// A frame is one call of a function, with its callbacks. Frame 0 is the function at fault, and
// frame n is the call at n - 1 in `calls`. `scopes` has those that have been worked out, by the
// conditions to choose from. `arguments` has the blocks that each call passes, by its place.
pub type Frames {
  program: read Program,
  summaries: [Summary],
  calls: Set<Call> = Set(),
  scopes: Map<Requirement, Map<Size, Scope>> = Map(),
  arguments: Map<Size, List<Size>> = Map(),
}

pub fn Frames.new(program: Program, summaries: [Summary]) -> Frames {
  Frames { program, summaries }
}

// The chains of one block share their frames, which are of no use to the next.
pub fn Frames.clear(edit self) {
  @calls = Set()
  @scopes = Map()
}

// Returns the callee's frame. One that has no callbacks never looks at it, so any will do.
pub fn Frames.enter(edit self, call: Call) -> Size {
  if @program.functions[call.callee].parameters.is_empty() { return 0 }
  if @calls.position(call) is some(position) { return position + 1 }
  @calls.add(call)
  @calls.size
}

// Whether the frame's callbacks meet `needed`, for each way in which those of the function at fault
// can just meet `own`.
pub fn Frames.always_meet(edit self, frame: Size, own: Requirement, needed: Requirement) -> Bool {
  var untried: List<Requirement> = [own]
  while untried.pop() is some(choices) {
    @work_out(choices, frame)
    scope = @scopes[choices][frame]
    if scope.verdict(choices, needed) is :met { continue }
    doubt = scope.doubt else return false
    condition = choices.conditions[doubt.position]
    for exceptions in [doubt.exceptions, condition.exceptions.without(doubt.exceptions)] {
      var fewer = copy choices
      fewer.conditions[doubt.position] = Condition { ..condition, exceptions }
      untried.push(fewer)
    }
  }

  true
}

// Adds the frame's scope, and any that are missing on the way to it. Calls can be too deep to
// recurse along.
fn Frames.work_out(edit self, choices: Requirement, frame: Size) {
  if @arguments.is_empty() { @arguments = arguments_by_place(@program) }
  edit scopes =
    @scopes.get_or_insert_by(choices, () => Map.of_pairs([(Size(0), first_scope(choices))]))
  var missing = List<Size>(), next = frame
  while not scopes.has(next) {
    missing.push(next)
    next = @calls.key_at(next - 1).frame
  }

  for inner in reverse missing {
    call = @calls.key_at(inner - 1)
    scope = scopes[call.frame].passing(@program, @summaries, choices, @arguments[call.at])
    scopes[inner] = scope
  }
}

fn arguments_by_place(program: Program) -> Map<Size, List<Size>> {
  var by_place = Map<Size, List<Size>>()
  for block in program.blocks {
    for statement in block.statements {
      if statement.operation is :call(_, arguments) and not arguments.is_empty() {
        by_place[statement.at] = arguments
      }
    }
  }

  by_place
}

fn nothing() -> Thrown { Thrown { own: Exceptions.of([]), chosen: Map() } }

fn first_scope(choices: Requirement) -> Scope {
  var callbacks = Map<Size, Thrown>()
  for position, condition in choices.conditions {
    callbacks.get_or_insert(condition.callback, nothing()).chosen[position] = condition.exceptions
  }

  Scope { callbacks, doubt: none }
}

// Returns the scope of a function that's passed these blocks from this one.
fn Scope.passing(
  self,
  program: Program,
  summaries: [Summary],
  choices: Requirement,
  arguments: [Size],
) -> Scope {
  var inner = Scope { callbacks: Map(), doubt: @doubt }
  for position, argument in arguments {
    var thrown = nothing(), own = List<Size>()
    for term in summaries[argument].terms {
      if term.action is :effect(effect) and program.effects.list[effect].verb is not :throw {
        continue
      }

      match (@verdict(choices, term.requirement), term.action) {
        (:met, :effect(exception)) => own.push(exception)
        (:met, :callback(called, caught)) => if @callbacks.get(called) is some(inside) {
          thrown.let_out(inside, caught)
        }
        (:unsure(doubt), _) => if inner.doubt is none { inner.doubt = doubt }
        (:unmet, _) => {}
      }
    }

    thrown.own = thrown.own.union(Exceptions.of(own))
    inner.callbacks[position] = thrown
  }

  inner
}

// Adds what another callback throws, apart from what's caught.
fn Thrown.let_out(edit self, inside: Thrown, caught: Exceptions) {
  @own = @own.union(inside.own.without(caught))
  for position, exceptions in inside.chosen {
    edit chosen = @chosen.get_or_insert(position, Exceptions.of([]))
    chosen = chosen.union(exceptions.without(caught))
  }
}

fn Scope.verdict(self, choices: Requirement, requirement: Requirement) -> Verdict {
  var verdict = Verdict.met
  for condition in requirement.conditions {
    thrown = @callbacks.get(condition.callback) else return :unmet
    match thrown.verdict(choices, condition.exceptions) {
      :met => {}
      :unmet => return :unmet
      :unsure(doubt) => verdict = :unsure(doubt)
    }
  }

  verdict
}

// Whether one of the exceptions is thrown. The choices are made separately, so it's only certain if
// one condition has no choice that avoids them.
fn Thrown.verdict(self, choices: Requirement, wanted: Exceptions) -> Verdict {
  if not @own.intersection(wanted).is_empty() { return :met }
  var verdict = Verdict.unmet
  for position, chosen in @chosen {
    exceptions = chosen.intersection(wanted)
    if exceptions.has_all(choices.conditions[position].exceptions) { return :met }
    if not exceptions.is_empty() { verdict = :unsure(Doubt { position, exceptions }) }
  }

  verdict
}
