// Decides where a chain stops, and leaves the reader to read on at another function's error.
import ./blame { Breach }
import ./chains { Chain }
import ./conditions { Requirement }
import ./frames { Frame, Frames }
import ./program { Program }
import ./summary { Subject, Summary }

// An effect that a broken promise is reported for, and the condition of that error.
data Reported { effect: Size, requirement: Frozen<Requirement> }

// `reported` has the errors that a chain may stop at, by their function and in order of effect.
//
// If a block's chain for an effect has been stopped, `onward` has a function whose error the reader
// comes to by reading on, by that block and effect. A function's body has the function's number.
pub type Stops {
  summaries: [Summary],
  frames: Frames,
  reported: Map<Size, List<Reported>> = Map(),
  onward: Map<(Size, Size), Size> = Map(),
}

pub fn Stops.new(program: Program, summaries: [Summary]) -> Stops {
  Stops { summaries, frames: Frames(program, summaries) }
}

// All broken promises have to be added before any chain is stopped, since it may stop at one that's
// printed later. An error that ends at a limit is left out, since it doesn't say what a caller
// passes.
pub fn Stops.add_broken_promise(edit self, function: Size, breaches: [Breach]) {
  var reported = List<Reported>()
  for breach in breaches {
    if breach.limit_step is not none { continue }
    for subject in breach.subjects {
      if subject is :effect(effect) {
        reported.push(Reported { effect, requirement: breach.requirement })
      }
    }
  }

  @reported[function] = reported.sorted_by(each => each.effect)
}

// Returns the chain of each of the block's breaches, as far as it goes.
pub fn Stops.chains(edit self, block: Size, breaches: [Breach]) -> List<Chain> {
  claim result.size == breaches.size

  @frames.clear()
  breaches.map(breach => @chain(block, breach))
}

fn Stops.chain(edit self, block: Size, breach: Breach) -> Chain {
  summaries = @summaries
  var chain = chains.chain(summaries, breach.term, Frame.at_fault, (caller, call) => {
    frame = @frames.enter(caller, call)
    if @try_stop(block, breach, call.callee, frame) { none } else { frame }
  })

  if chain.stopped_at is none and breach.limit_step is some(step) { chain.steps.push(step) }
  chain
}

// Returns the requirements of the function's errors for the subjects, or none if one has no error.
fn Stops.requirements(self, function: Size, subjects: [Subject]) -> Set<Requirement>? {
  errors = try @reported.get(function)
  var requirements = Set<Requirement>()
  for subject in subjects {
    effect = try subject.effect_id()
    error = try errors.get(errors.partition_point(each => each.effect < effect))
    if error.effect != effect { return none }
    if not error.requirement.conditions.is_empty() { requirements.add(error.requirement.value) }
  }

  requirements
}

// Stops the breach's chain at a call of the function, or returns false if it has to go on. It does
// if this call can't cause the function's errors. It also does if reading on would lead back to it,
// since then no error would show the effect.
fn Stops.try_stop(edit self, block: Size, breach: Breach, function: Size, frame: Frame) -> Bool {
  // The reader is never sent to a function that has no error for one of the effects.
  claim if result {
    every subject in breach.subjects {
      subject is :effect(effect)
        and @reported.get(function) is some(errors)
        and any error in errors { error.effect == effect }
    }
  }

  requirements = @requirements(function, breach.subjects) else return false
  for wanted in requirements {
    if not @frames.always_meet(frame, wanted, assumed: breach.requirement) { return false }
  }

  effects = breach.subjects.filter_map(subject => subject.effect_id())
  for effect in effects {
    if @read_on(function, effect) == block { return false }
  }

  for effect in effects { @onward[(block, effect)] = function }
  true
}

// Returns the last function that the stops so far lead to, and shortens the way for the next time.
fn Stops.read_on(edit self, function: Size, effect: Size) -> Size {
  var passed = List<Size>(), last = function
  while @onward.get((last, effect)) is some(next) {
    passed.push(last)
    last = next
  }

  for each in passed { @onward[(each, effect)] = last }
  last
}
