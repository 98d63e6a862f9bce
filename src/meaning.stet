// What a program means, which is what the checker's claims are measured against. This is a plain
// interpreter that follows every call. It's only for proofs, and is never run.
import ./program { Operation, Program, goes_to, is_removed }

// The effects that each of a function's callbacks can have, in one call of it.
pub spec data Callbacks { effects: List<List<Size>> }

// A depth of any size, where an Int in `every` or `any` would stop at 64 bits.
pub spec data Depth { levels: Int }

pub spec fn callback_effects(given: Callbacks, position: Int) -> [Size] {
  if 0 <= position < given.effects.size { given.effects[position] } else { [] }
}

// The effects that can escape from a block, in the runs that nest at most `depth` blocks deep.
// Claims cover every depth, so they cover recursion.
pub spec fn block_effects(program: Program, depth: Int, block: Size, given: Callbacks) -> [Size] {
  decreases (max(depth, 0), 0)

  if depth <= 0 or block >= program.blocks.size { return [] }
  program.blocks[block].statements.flat_map(statement => {
    operation_effects(program, depth - 1, statement.operation, given)
  })
}

pub spec fn operation_effects(
  program: Program,
  depth: Int,
  operation: Operation,
  given: Callbacks,
) -> [Size] {
  decreases (max(depth, 0), 2)

  match operation {
    :effect(effect) => [effect]
    :callback(position) => callback_effects(given, position)
    :call(callee, arguments) =>
      block_effects(program, depth, callee, passed(program, depth, arguments, given))
    :attempt(body, handlers) => {
      inside = block_effects(program, depth, body, given)
      inside.filter(effect => not is_removed(program.effects, handlers, effect))
        + range_list(0, handlers.size).flat_map(position => {
          runs = any effect in inside { goes_to(program.effects, handlers, position, effect) }
          if runs {
            block_effects(program, depth, handlers[position].body, given)
          } else {
            []
          }
        })
    }
  }
}

// A callee's callbacks are the arguments of this call, and of no other.
pub spec fn passed(program: Program, depth: Int, arguments: [Size], given: Callbacks) -> Callbacks {
  decreases (max(depth, 0), 1)

  Callbacks { effects: arguments.map(argument => block_effects(program, depth, argument, given)) }
}
