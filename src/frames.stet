// Works out what the callbacks that are passed along a chain throw, to tell whether they meet the
// condition of another function's error.
//
// The callbacks of the function at fault throw just one exception for each of its own error's
// conditions. There can be far too many such choices to try, so they're followed together, and only
// split up where a handler tells them apart.
import ./chains { Call }
import ./conditions { Condition, Requirement }
import ./exceptions { Exceptions }
import ./program { Program }
import ./summary { Summary }

// What a callback throws: its `own` exceptions, and any that was chosen and that it lets out.
// `chosen` has those that it would, by the position of the condition that they're chosen from. If
// there's a doubt, it may throw more for some choices.
data Thrown { own: Exceptions, chosen: Map<Size, Exceptions>, doubt: Doubt? = none }

// Something is only thrown if the choice for the condition at `position` is one of the exceptions.
data Doubt { position: Size, exceptions: Exceptions }

type Verdict = met | unmet | unsure(Doubt)

// What the callbacks of a frame throw, by their positions. One that's missing throws nothing.
data Scope { callbacks: Map<Size, Thrown> }

// A frame is one call of a function, with its callbacks. Frame 0 is the function at fault, and
// frame n is the call at n - 1 in `calls`. `scopes` has those that have been worked out, by the
// conditions to choose from. `arguments` has the blocks that each call passes, by its place.
pub type Frames {
  program: read Program,
  summaries: [Summary],
  calls: Set<Call> = Set(),
  scopes: Map<Requirement, Map<Size, Scope>> = Map(),
  arguments: Map<Size, List<Size>> = Map(),
}

pub fn Frames.new(program: Program, summaries: [Summary]) -> Frames {
  Frames { program, summaries }
}

// The chains of one block share their frames, which are of no use to the next.
pub fn Frames.clear(edit self) {
  @calls = Set()
  @scopes = Map()
}

// Returns the callee's frame. One that has no callbacks never looks at it, so any will do.
pub fn Frames.enter(edit self, call: Call) -> Size {
  if @program.functions[call.callee].parameters.is_empty() { return 0 }
  if @calls.position(call) is some(position) { return position + 1 }
  @calls.add(call)
  @calls.size
}

// Whether the frame's callbacks meet `needed`, for each way in which those of the function at fault
// can just meet `own`.
pub fn Frames.always_meet(edit self, frame: Size, own: Requirement, needed: Requirement) -> Bool {
  needed.conditions.all(condition => @always_meet_one(frame, own, condition))
}

fn Frames.always_meet_one(edit self, frame: Size, own: Requirement, needed: Condition) -> Bool {
  var untried: List<Requirement> = [own]
  while untried.pop() is some(choices) {
    @work_out(choices, frame)
    match @scopes[choices][frame].verdict(choices, needed) {
      :met => {}
      :unmet => return false
      :unsure(doubt) => untried.append(doubt.halves(choices))
    }
  }

  true
}

// Splits the choices into those that the doubt is about, and the others.
fn Doubt.halves(self, choices: Requirement) -> List<Requirement> {
  condition = choices.conditions[@position]
  [@exceptions, condition.exceptions.without(@exceptions)].map(exceptions => {
    var half = copy choices
    half.conditions[@position] = Condition { ..condition, exceptions }
    half
  })
}

// Adds the frame's scope, and any that are missing on the way to it. Calls can be too deep to
// recurse along.
fn Frames.work_out(edit self, choices: Requirement, frame: Size) {
  if @arguments.is_empty() { @arguments = arguments_by_place(@program) }
  edit scopes =
    @scopes.get_or_insert_by(choices, () => Map.of_pairs([(Size(0), first_scope(choices))]))
  var missing = List<Size>(), next = frame
  while not scopes.has(next) {
    missing.push(next)
    next = @calls.key_at(next - 1).frame
  }

  for inner in reverse missing {
    call = @calls.key_at(inner - 1)
    scope = scopes[call.frame].passing(@program, @summaries, choices, @arguments[call.at])
    scopes[inner] = scope
  }
}

fn arguments_by_place(program: Program) -> Map<Size, List<Size>> {
  var by_place = Map<Size, List<Size>>()
  for block in program.blocks {
    for statement in block.statements {
      if statement.operation is :call(_, arguments) and not arguments.is_empty() {
        by_place[statement.at] = arguments
      }
    }
  }

  by_place
}

fn nothing() -> Thrown { Thrown { own: Exceptions.of([]), chosen: Map() } }

fn first_scope(choices: Requirement) -> Scope {
  var callbacks = Map<Size, Thrown>()
  for position, condition in choices.conditions {
    callbacks.get_or_insert(condition.callback, nothing()).chosen[position] = condition.exceptions
  }

  Scope { callbacks }
}

// Returns the scope of a function that's passed these blocks from this one.
fn Scope.passing(
  self,
  program: Program,
  summaries: [Summary],
  choices: Requirement,
  arguments: [Size],
) -> Scope {
  var inner = Scope { callbacks: Map() }
  for position, argument in arguments {
    var thrown = nothing(), own = List<Size>()
    for term in summaries[argument].terms {
      if term.action is :effect(effect) and program.effects.list[effect].verb is not :throw {
        continue
      }

      match (@verdict_on_all(choices, term.requirement), term.action) {
        (:met, :effect(exception)) => own.push(exception)
        (:met, :callback(called, caught)) => if @callbacks.get(called) is some(inside) {
          thrown.let_out(inside, caught)
        }
        (:unsure(doubt), _) => thrown.doubt = doubt
        (:unmet, _) => {}
      }
    }

    thrown.own = thrown.own.union(Exceptions.of(own))
    inner.callbacks[position] = thrown
  }

  inner
}

// Adds what another callback throws, apart from what's caught.
fn Thrown.let_out(edit self, inside: Thrown, caught: Exceptions) {
  @own = @own.union(inside.own.without(caught))
  if inside.doubt is some(doubt) { @doubt = doubt }
  for position, exceptions in inside.chosen {
    edit chosen = @chosen.get_or_insert(position, Exceptions.of([]))
    chosen = chosen.union(exceptions.without(caught))
  }
}

fn Scope.verdict_on_all(self, choices: Requirement, requirement: Requirement) -> Verdict {
  var verdict = Verdict.met
  for condition in requirement.conditions {
    match @verdict(choices, condition) {
      :met => {}
      :unmet => return :unmet
      :unsure(doubt) => verdict = :unsure(doubt)
    }
  }

  verdict
}

// The choices are made separately, so one of them only meets the condition for sure if all of its
// exceptions do.
fn Scope.verdict(self, choices: Requirement, condition: Condition) -> Verdict {
  thrown = @callbacks.get(condition.callback) else return :unmet
  if not thrown.own.intersection(condition.exceptions).is_empty() { return :met }
  var doubt = thrown.doubt
  for position, chosen in thrown.chosen {
    exceptions = chosen.intersection(condition.exceptions)
    if exceptions.has_all(choices.conditions[position].exceptions) { return :met }
    if not exceptions.is_empty() { doubt = Doubt { position, exceptions } }
  }

  if doubt is some(open) { :unsure(open) } else { :unmet }
}
