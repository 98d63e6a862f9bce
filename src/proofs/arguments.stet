// Why checking each argument where it's written is enough. A function whose callbacks are within
// its limits only passes ones that are within its callee's, and so on down every chain of calls.
part of arguments

import ../meaning { passed }
import ../program { belongs_to, is_well_scoped, is_well_scoped_in }

// Whether no limited parameter is given a callback that can go beyond its limit, in the runs of a
// block that nest at most `depth` deep. It follows every argument and handler, even one that never
// runs, and looks `reach` deep for each callback's effects.
spec fn respects_limits(
  program: Program,
  reach: Depth,
  depth: Int,
  block: Size,
  given: Callbacks,
) -> Bool {
  decreases (max(depth, 0), 0)

  if depth <= 0 or block >= program.blocks.size { return true }
  every statement in program.blocks[block].statements {
    operation_respects_limits(program, reach, depth - 1, statement.operation, given)
  }
}

spec fn operation_respects_limits(
  program: Program,
  reach: Depth,
  depth: Int,
  operation: Operation,
  given: Callbacks,
) -> Bool {
  decreases (max(depth, 0), 1)

  match operation {
    :effect(_) | :callback(_) => true
    :call(callee, blocks) => (every block in blocks {
      respects_limits(program, reach, depth, block, given)
    })
      and is_within_limits(program, callee, passed(program, reach.levels, blocks, given))
      and respects_limits(
        program,
        reach,
        depth,
        callee,
        passed(program, reach.levels, blocks, given),
      )
    :attempt(body, handlers) => respects_limits(program, reach, depth, body, given)
      and every handler in handlers { respects_limits(program, reach, depth, handler.body, given) }
  }
}

// If every argument fits, and a function is started with callbacks within its limits, then no
// limited parameter is ever given one that can go beyond its limit, however many pass it on.
pub proof fn limits_are_never_exceeded(program: Program, function: Size, given: Callbacks) {
  require is_well_scoped(program), every_argument_fits(program)
  require function < program.functions.size, is_within_limits(program, function, given)
  claim every reach: Depth, depth: Depth {
    respects_limits(program, reach, depth.levels, function, given)
  } by {
    block_respects_limits(program, reach, depth.levels, function, function, given)
  }
}

proof fn block_respects_limits(
  program: Program,
  reach: Depth,
  depth: Int,
  function: Size,
  block: Size,
  given: Callbacks,
) {
  require is_well_scoped(program), every_argument_fits(program)
  require belongs_to(program, block, function), is_within_limits(program, function, given)
  claim respects_limits(program, reach, depth, block, given)
  decreases (max(depth, 0), 0)

  if depth <= 0 { return }
  prove every statement in program.blocks[block].statements {
    operation_respects_limits(program, reach, depth - 1, statement.operation, given)
  } by {
    statement_respects_limits(program, reach, depth - 1, function, statement.operation, given)
  }
}

proof fn statement_respects_limits(
  program: Program,
  reach: Depth,
  depth: Int,
  function: Size,
  operation: Operation,
  given: Callbacks,
) {
  require is_well_scoped(program), every_argument_fits(program)
  require is_well_scoped_in(program, function, operation),
    is_within_limits(program, function, given)
  require every argument: Argument {
    if passes(program, function, operation, argument) { fits(program, argument) }
  }

  claim operation_respects_limits(program, reach, depth, operation, given)
  decreases (max(depth, 0), 1)

  match operation {
    :effect(_) | :callback(_) => {}
    :call(callee, blocks) => {
      prove every block in blocks { respects_limits(program, reach, depth, block, given) } by {
        block_respects_limits(program, reach, depth, function, block, given)
      }

      passed_is_within_limits(program, reach, function, callee, blocks, given)
      inner = passed(program, reach.levels, blocks, given)
      block_respects_limits(program, reach, depth, callee, callee, inner)
    }
    :attempt(body, handlers) => {
      block_respects_limits(program, reach, depth, function, body, given)
      prove every handler in handlers {
        respects_limits(program, reach, depth, handler.body, given)
      } by {
        block_respects_limits(program, reach, depth, function, handler.body, given)
      }
    }
  }
}

proof fn passed_is_within_limits(
  program: Program,
  reach: Depth,
  function: Size,
  callee: Size,
  blocks: [Size],
  given: Callbacks,
) {
  require is_within_limits(program, function, given)
  require every position, block in blocks {
    fits(program, Argument { function, block, callee, position })
  }

  claim is_within_limits(program, callee, passed(program, reach.levels, blocks, given))
}
