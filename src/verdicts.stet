// Judges all of a program's promises and arguments, and counts those that are at fault.
import ./arguments { Argument, every_argument_fits, fits }
import ./inference { invents_nothing, misses_nothing }
import ./limits { Limits }
import ./program { Program }
import ./promises { Fault, every_promise_holds, has_promise }
import ./summary { Summary }

// How many promises, or how many arguments, have no fault, and how many have one.
pub data Tally { accepted: Int = 0, rejected: Int = 0 }

pub data Verdicts { promises: Tally, arguments: Tally }

// Whether the tally counts the promises that the first `done` functions really keep and break.
spec fn counts_promises(tally: Tally, program: Program, done: Int) -> Bool {
  tally.accepted == range_list(0, done).count(id => has_promise(program, id, is_kept: true))
    and tally.rejected == range_list(0, done).count(id => has_promise(program, id, is_kept: false))
}

// Whether the promises are counted rightly, and each tally rejects something just when it should.
pub spec fn are_right(verdicts: Verdicts, program: Program) -> Bool {
  counts_promises(verdicts.promises, program, program.functions.size)
    and (verdicts.promises.rejected > 0) == not every_promise_holds(program)
    and (verdicts.arguments.rejected > 0) == not every_argument_fits(program)
}

pub fn Verdicts.has_errors(self) -> Bool { @promises.rejected > 0 or @arguments.rejected > 0 }

// Calls `reject` for each function that breaks its promise, in order, with its limits and faults.
pub fn judge_promises(
  program: Program,
  summaries: [Summary],
  reject: fn(Size, Limits, [Fault]),
) -> Tally {
  proved require misses_nothing(program, summaries), invents_nothing(program, summaries)
  claim counts_promises(result, program, program.functions.size)
  claim (result.rejected > 0) == not every_promise_holds(program)

  var tally = Tally {}
  for id, function in program.functions {
    invariant counts_promises(tally, program, id)
    invariant (tally.rejected > 0)
      == any done in 0..id { has_promise(program, done, is_kept: false) }

    promise = function.promise else continue
    limits = Limits(program, id)
    faults = promises.faults_in(program, summaries, limits, id, promise)
    if faults.is_empty() {
      tally.accepted += 1
    } else {
      tally.rejected += 1
      reject(id, limits, faults)
    }
  }

  tally
}

// Calls `reject` for each of the arguments that goes beyond its limit, in order, with the limits of
// the function that passes it and its faults.
pub fn judge_arguments<E>(
  program: Program,
  summaries: [Summary],
  limited: [Argument],
  reject: fn(Argument, Limits, [Fault]) fails E,
) -> Tally {
  proved require misses_nothing(program, summaries), invents_nothing(program, summaries)
  claim if succeeds {
    result.rejected == limited.count(argument => not fits(program, argument))
  }

  claim if succeeds {
    (result.rejected > 0) == any argument in limited { not fits(program, argument) }
  }

  first = limited.first() else return Tally {}
  var tally = Tally {}, limits = Limits(program, first.function)
  for argument in limited {
    if limits.function != argument.function { limits = Limits(program, argument.function) }
    faults = arguments.faults_in(program, summaries, limits, argument)
    if faults.is_empty() {
      tally.accepted += 1
    } else {
      tally.rejected += 1
      reject(argument, limits, faults)
    }
  }

  tally
}
