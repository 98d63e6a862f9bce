// Works out what the callbacks that are passed along a chain throw, to tell whether they meet the
// condition of another function's error.
//
// The callbacks of the function at fault throw just one exception for each of its own error's
// conditions. There can be far too many such choices to try, so they're followed together, and only
// split up where a handler tells them apart.
import ./chains { Call }
import ./conditions { Condition, Requirement }
import ./exceptions { Exceptions }
import ./program { Program }
import ./summary { Summary }

// What a callback throws: the exceptions that it `always` does, and any that was chosen and that it
// lets out. `chosen` has those that it would, by the position of the condition that they're chosen
// from. If there's a doubt, it may throw more for some choices.
data Thrown { always: Exceptions, chosen: Map<Size, Exceptions>, doubt: Doubt? = none }

// Something is only thrown if the choice for the condition at `position` is one of the exceptions.
data Doubt { position: Size, exceptions: Exceptions }

type Verdict = met | unmet | unsure(Doubt)

// What the callbacks of a frame throw, by their positions. One that's missing throws nothing.
data Scope { callbacks: Map<Size, Thrown> }

// One call of a function along a chain, which decides what its callbacks are.
pub type Frame =
  | at_fault                 // the function that the error is about, where the chain begins
  | without_callbacks        // any call of a function that has no parameters
  | entered(position: Size)  // by the entry at this position in `Frames.entries`

// The call at this place, when it's made from the caller's frame.
data Entry { caller: Frame, at: Size }

// `scopes` has those that have been worked out, by the conditions to choose from. `arguments` has
// the blocks that each call passes, by its place, and is none until a scope needs them.
pub type Frames {
  program: read Program,
  summaries: [Summary],
  entries: Set<Entry> = Set(),
  scopes: Map<Requirement, Map<Frame, Scope>> = Map(),
  arguments: Map<Size, List<Size>>? = none,
}

pub fn Frames.new(program: Program, summaries: [Summary]) -> Frames {
  Frames { program, summaries }
}

// The chains of one block share their frames, which are of no use to the next.
pub fn Frames.clear(edit self) {
  @entries = Set()
  @scopes = Map()
}

// Returns the callee's frame.
pub fn Frames.enter(edit self, caller: Frame, call: Call) -> Frame {
  if @program.functions[call.callee].parameters.is_empty() { return :without_callbacks }
  entry = Entry { caller, at: call.at }
  if @entries.position(entry) is some(position) { return :entered(position) }
  @entries.add(entry)
  :entered(@entries.size - 1)
}

// Whether the frame's callbacks meet `wanted`, the requirement of its function's error. They have
// to for each way in which those of the function at fault can just meet `assumed`.
pub fn Frames.always_meet(
  edit self,
  frame: Frame,
  wanted: Requirement,
  assumed: Requirement,
) -> Bool {
  wanted.conditions.all(condition => @always_meet_one(frame, condition, assumed))
}

fn Frames.always_meet_one(
  edit self,
  frame: Frame,
  wanted: Condition,
  assumed: Requirement,
) -> Bool {
  var untried: List<Requirement> = [assumed]
  while untried.pop() is some(choices) {
    @work_out(choices, frame)
    match @scopes[choices][frame].verdict(choices, wanted) {
      :met => {}
      :unmet => return false
      :unsure(doubt) => untried.append(doubt.halves(choices))
    }
  }

  true
}

// Splits the choices into those that the doubt is about, and the others.
fn Doubt.halves(self, choices: Requirement) -> List<Requirement> {
  condition = choices.conditions[@position]
  [@exceptions, condition.exceptions.without(@exceptions)].map(exceptions => {
    var half = copy choices
    half.conditions[@position] = Condition { ..condition, exceptions }
    half
  })
}

// Adds the frame's scope, and any that are missing on the way to it. Calls can be too deep to
// recurse along.
fn Frames.work_out(edit self, choices: Requirement, frame: Frame) {
  if @arguments is none { @arguments = arguments_by_place(@program) }
  arguments = @arguments else panic("they've just been found")
  edit scopes = @scopes.get_or_insert_by(choices, () => first_scopes(choices))
  var missing = List<Size>(), next = frame
  while next is :entered(position) and not scopes.has(next) {
    missing.push(position)
    next = @entries.key_at(position).caller
  }

  for position in reverse missing {
    entry = @entries.key_at(position)
    scope = scopes[entry.caller].passing(@program, @summaries, choices, arguments[entry.at])
    scopes[Frame.entered(position)] = scope
  }
}

fn arguments_by_place(program: Program) -> Map<Size, List<Size>> {
  var by_place = Map<Size, List<Size>>()
  for block in program.blocks {
    for statement in block.statements {
      if statement.operation is :call(_, arguments) and not arguments.is_empty() {
        by_place[statement.at] = arguments
      }
    }
  }

  by_place
}

fn nothing() -> Thrown { Thrown { always: Exceptions.of([]), chosen: Map() } }

// Returns the scopes of the frames that don't depend on a caller.
fn first_scopes(choices: Requirement) -> Map<Frame, Scope> {
  var callbacks = Map<Size, Thrown>()
  for position, condition in choices.conditions {
    callbacks.get_or_insert(condition.callback, nothing()).chosen[position] = condition.exceptions
  }

  var scopes = Map<Frame, Scope>()
  scopes[Frame.at_fault] = Scope { callbacks }
  scopes[Frame.without_callbacks] = Scope { callbacks: Map() }
  scopes
}

// Returns the scope of a function that's passed these blocks from this one.
fn Scope.passing(
  self,
  program: Program,
  summaries: [Summary],
  choices: Requirement,
  arguments: [Size],
) -> Scope {
  var inner = Scope { callbacks: Map() }
  for position, argument in arguments {
    var thrown = nothing(), direct = List<Size>()
    for term in summaries[argument].terms {
      if term.action is :effect(effect) and program.effects.list[effect].verb is not :throw {
        continue
      }

      match (@verdict_on_all(choices, term.requirement), term.action) {
        (:met, :effect(exception)) => direct.push(exception)
        (:met, :callback(called, caught)) => if @callbacks.get(called) is some(inside) {
          thrown.let_out(inside, caught)
        }
        (:unsure(doubt), _) => thrown.doubt = doubt
        (:unmet, _) => {}
      }
    }

    thrown.always = thrown.always.union(Exceptions.of(direct))
    inner.callbacks[position] = thrown
  }

  inner
}

// Adds what another callback throws, apart from what's caught.
fn Thrown.let_out(edit self, inside: Thrown, caught: Exceptions) {
  @always = @always.union(inside.always.without(caught))
  if inside.doubt is some(doubt) { @doubt = doubt }
  for position, exceptions in inside.chosen {
    edit chosen = @chosen.get_or_insert(position, Exceptions.of([]))
    chosen = chosen.union(exceptions.without(caught))
  }
}

fn Scope.verdict_on_all(self, choices: Requirement, requirement: Requirement) -> Verdict {
  var verdict = Verdict.met
  for condition in requirement.conditions {
    match @verdict(choices, condition) {
      :met => {}
      :unmet => return :unmet
      :unsure(doubt) => verdict = :unsure(doubt)
    }
  }

  verdict
}

// The choices are made separately, so one of them only meets the condition for sure if all of its
// exceptions do.
fn Scope.verdict(self, choices: Requirement, condition: Condition) -> Verdict {
  thrown = @callbacks.get(condition.callback) else return :unmet
  if not thrown.always.intersection(condition.exceptions).is_empty() { return :met }
  var doubt = thrown.doubt
  for position, chosen in thrown.chosen {
    exceptions = chosen.intersection(condition.exceptions)
    if exceptions.has_all(choices.conditions[position].exceptions) { return :met }
    if not exceptions.is_empty() { doubt = Doubt { position, exceptions } }
  }

  if doubt is some(open) { :unsure(open) } else { :unmet }
}
