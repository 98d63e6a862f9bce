// Decides whether the arguments for limited parameters stay within their limits.
part proofs/arguments

import ./inference { invents_nothing, misses_nothing }
import ./limits { Limits, allows, describes, is_within_limits, limit_of }
import ./meaning { Callbacks, Deed, Depth, block_deeds }
import ./program { Operation, Parameter, Program, Promise }
import ./promises { Fault, is_real_fault }
import ./summary { Summary }

// `function` passes `block` for the parameter at `position` of `callee`.
pub data Argument { function: Size, block: Size, callee: Size, position: Size }

// Whether the operation, in a block of this function, passes the argument for a limited parameter.
spec fn passes(program: Program, function: Size, operation: Operation, argument: Argument) -> Bool {
  operation is :call(callee, blocks)
    and argument.function == function
    and argument.callee == callee
    and argument.position < blocks.size
    and argument.block == blocks[argument.position]
    and limit_of(program, callee, argument.position) is not none
}

// It doesn't matter whether the call is ever reached.
pub spec fn is_limited(program: Program, argument: Argument) -> Bool {
  any block in program.blocks {
    any statement in block.statements {
      passes(program, block.function, statement.operation, argument)
    }
  }
}

// Whether the parameter's limit allows all that the argument can do, when the function that passes
// it has callbacks within its own limits.
pub spec fn fits(program: Program, argument: Argument) -> Bool {
  limit = limit_of(program, argument.callee, argument.position) else return true
  every depth: Depth, given: Callbacks, deed: Deed {
    if is_within_limits(program, argument.function, given)
        and block_deeds(program, depth.levels, argument.block, given).has(deed) {
      allows(program.effects, limit, deed.effect)
    }
  }
}

pub spec fn every_argument_fits(program: Program) -> Bool {
  every argument: Argument {
    if is_limited(program, argument) { fits(program, argument) }
  }
}

// Returns the arguments for limited parameters, in the order of where they begin.
pub fn limited_arguments(program: Program) -> List<Argument> {
  claim every argument: Argument { result.has(argument) == is_limited(program, argument) }

  var found = List<Argument>()
  if not program.has_limits() { return found }
  for id, block in program.blocks {
    // Without this, the proof takes a long search.
    invariant every argument: Argument {
      found.has(argument) == any done in 0..id {
        any statement in program.blocks[done].statements {
          passes(program, program.blocks[done].function, statement.operation, argument)
        }
      }
    }

    spec before = found
    for position, statement in block.statements {
      invariant every argument: Argument {
        found.has(argument)
          == (before.has(argument) or any done in 0..position {
            passes(program, block.function, block.statements[done].operation, argument)
          })
      }

      found.append(passed_by(program, block.function, statement.operation))
    }
  }

  found.sorted_by(argument => argument.at(program))
}

fn passed_by(program: Program, function: Size, operation: Operation) -> List<Argument> {
  claim every argument: Argument {
    result.has(argument) == passes(program, function, operation, argument)
  }

  var found = List<Argument>()
  :call(callee, blocks) = operation else return found
  for position, block in blocks {
    argument = Argument { function, block, callee, position }
    if argument.parameter(program).limit is not none { found.push(argument) }
  }

  found
}

pub fn Argument.at(self, program: Program) -> Size {
  program.blocks[@block].argument_at else panic("an argument's block has a place")
}

pub fn Argument.parameter(self, program: Program) -> read Parameter {
  program.functions[@callee].parameters[@position]
}

// An argument is judged as if it had promised its parameter's limit.
pub fn Argument.promise(self, program: Program) -> Promise {
  limit = @parameter(program).limit else panic("the parameter has a limit")
  Promise { effects: limit.effects(), callbacks: [] }
}

// Returns the ways in which the argument goes beyond its limit. `limits` are those of the function
// that passes it.
pub fn faults_in(
  program: Program,
  summaries: [Summary],
  limits: Limits,
  argument: Argument,
) -> List<Fault> {
  proved require misses_nothing(program, summaries), invents_nothing(program, summaries)
  proved require describes(limits, program), limits.function == argument.function

  // It's accepted if it stays within the limit, and not otherwise.
  claim result.is_empty() == fits(program, argument)

  // Each thing that it's blamed for is beyond the limit, and can really happen.
  claim every fault in result {
    fault.position < summaries[argument.block].terms.size and every subject in fault.subjects {
      is_real_fault(
        program,
        argument.function,
        argument.block,
        argument.promise(program),
        summaries[argument.block].terms[fault.position],
        subject,
      )
    }
  }

  promises.faults_in(program, summaries, limits, argument.block, argument.promise(program))
}
