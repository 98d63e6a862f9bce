// Follows a term's trail, to find the chain of calls behind it.
import ./program { Program }
import ./summary { Subject, Summary, TermId }
import ./syntax { Verb }

pub type Event =
  | calls(function: Size)
  | calls_callback(position: Size)
  | calls_callback_as_above(position: Size)
  | catches(exceptions: Frozen<List<Size>>)
  | has_effect
  | is_allowed(position: Size)  // by the limit of the callback that was just called

pub data Step { block: Size, at: Size, event: Event }

// If the chain stops short of its action, `stopped_at` is the function that its last step calls.
pub data Chain { steps: List<Step>, stopped_at: Size? = none }

// A step that calls or passes a function.
pub data Call { at: Size, callee: Size }

// The frame of a caller that has no need to tell one call of a function from another.
data Untracked {}

// Returns all of the steps from the term's block to its action, outermost first.
pub fn whole_steps(summaries: [Summary], start: TermId) -> List<Step> {
  chain(summaries, start, Untracked {}, (_, _) => Untracked {}).steps
}

// Returns those steps as far as `enter` lets them go. Each is in a frame, which stands for one call
// of its function, and they begin in `first`. At each call, `enter` is given the caller's frame,
// and returns the callee's, or none to stop the chain there.
//
// The way from a function to its callback is spelled out only once, since functions that each use
// the last one twice would otherwise double the chain at every level.
pub fn chain<F: Plain>(
  summaries: [Summary],
  start: TermId,
  first: F,
  enter: fn(F, Call) -> F?,
) -> Chain {
  var steps = List<Step>(), pending: List<(TermId, F)> = [(start, first)], shown = Set<TermId>()
  while pending.pop() is some((id, frame)) {
    term = summaries[id.block].terms[id.position]
    is_repeat = term.action is :callback(_, _) and not shown.add(id)
    event: Event = match (term.action, term.trail.link) {
      (:effect(_), :direct) => :has_effect
      (:callback(position, _), :direct) => :calls_callback(position)
      (:callback(position, _), _) if is_repeat => :calls_callback_as_above(position)
      (_, :call(callee) | :call_back(callee, _)) => {
        inner = enter(frame, Call { at: term.trail.at, callee: callee.block }) else {
          steps.push(Step { block: id.block, at: term.trail.at, event: :calls(callee.block) })
          return Chain { steps, stopped_at: callee.block }
        }

        if term.trail.link is :call_back(_, argument) { pending.push((argument, frame)) }
        pending.push((callee, inner))
        :calls(callee.block)
      }
      (_, :handler(exceptions, body)) => {
        pending.push((body, frame))
        :catches(exceptions)
      }
    }

    steps.push(Step { block: id.block, at: term.trail.at, event })
  }

  Chain { steps }
}

// `subjects` are what the step's chain leads to.
pub fn Step.text(self, program: Program, subjects: [Subject]) -> Text {
  block = program.blocks[@block]
  function = program.functions[block.function]
  name = function.name.text
  actor = if block.role is :literal_argument { "the block in {name}" } else { name }
  is_passed = block.role is :named_argument
  match @event {
    :calls(callee) => {
      callee_name = program.functions[callee].name.text
      if is_passed { "{name} passed {callee_name} for it" } else { "{actor} calls {callee_name}" }
    }
    :calls_callback(position) => {
      callback = "callback {function.parameters[position].name}"
      match block.role {
        :body => "{name} calls its {callback}"
        :extern_body => "{name} is declared to call its {callback}"
        :literal_argument => "{actor} calls {name}'s {callback}"
        :named_argument => "{name} passed its own {callback} for it"
      }
    }
    :calls_callback_as_above(position) =>
      "{actor} goes on to the callback {function.parameters[position].name}, as above"
    :catches(exceptions) =>
      "{actor} catches {exceptions.map(id => program.effects.list[id].target).join(" or ")}"
    :has_effect => {
      (verb, targets) = verb_and_targets(program, subjects)
      phrase = if block.role is :extern_body {
        "is declared to {verb.name}"
      } else {
        verb.third_person
      }

      "{actor} {phrase} {targets}"
    }
    :is_allowed(position) => {
      (verb, targets) = verb_and_targets(program, subjects)
      "{function.parameters[position].name} is allowed to {verb.name} {targets}"
    }
  }
}

// Effects that share a whole chain have the same verb.
fn verb_and_targets(program: Program, subjects: [Subject]) -> (Verb, Text) {
  effects = subjects.filter_map(subject => {
    if subject is :effect(id) { program.effects.list[id] } else { none }
  })

  (effects[0].verb, effects.map(effect => effect.target).join(", "))
}
