// What a program means, which is what the checker's claims are measured against. This is a plain
// interpreter that follows every call. It's only for proofs, and is never run.
import ./program { Handler, Operation, Program, goes_to, is_removed }

// How many values a Size can have.
const size_count = (1 << 56) + 1

// An effect, and whose it is. `by` is none for a statement of the program, and otherwise stands for
// a callback from outside. A promise depends on that: an exception that a handler rethrows is still
// the callback's, but the same exception from a `throw` in that handler is the function's own.
pub spec data Deed { effect: Size, by: Size? }

pub spec fn own_deed(effect: Size) -> Deed { Deed { effect, by: none } }

// What each of a function's callbacks can do, in one call of it.
pub spec data Callbacks { deeds: List<List<Deed>> }

// A depth of any size, where an Int in `every` or `any` would stop at 64 bits.
pub spec data Depth { levels: Int }

pub spec fn callback_deeds(given: Callbacks, position: Int) -> [Deed] {
  if 0 <= position < given.deeds.size { given.deeds[position] } else { [] }
}

// Each of these callbacks has every effect that there could be, declared in the file or not.
pub spec fn worst_callbacks() -> Callbacks {
  opaque

  claim every position: Size, deed: Deed {
    callback_deeds(result, position).has(deed) == (deed.by == position)
  }

  Callbacks { deeds: range_list(0, size_count).map(position => all_deeds_by(Size(position))) }
}

spec fn all_deeds_by(callback: Size) -> [Deed] {
  opaque

  claim every deed: Deed { result.has(deed) == (deed.by == callback) }

  deeds = range_list(0, size_count).map(effect => Deed { effect: Size(effect), by: callback })
  prove every deed: Deed {
    if deed.by == callback { deeds[deed.effect] == deed }
  }

  deeds
}

// The effects that can escape from a block, in the runs that nest at most `depth` blocks deep.
// Claims cover every depth, so they cover recursion.
pub spec fn block_deeds(program: Program, depth: Int, block: Size, given: Callbacks) -> [Deed] {
  decreases (max(depth, 0), 0)

  if depth <= 0 or block >= program.blocks.size { return [] }
  program.blocks[block].statements.flat_map(statement => {
    operation_deeds(program, depth - 1, statement.operation, given)
  })
}

pub spec fn operation_deeds(
  program: Program,
  depth: Int,
  operation: Operation,
  given: Callbacks,
) -> [Deed] {
  decreases (max(depth, 0), 2)

  match operation {
    :effect(effect) => [own_deed(effect)]
    :callback(position) => callback_deeds(given, position)
    :call(callee, arguments) =>
      block_deeds(program, depth, callee, passed(program, depth, arguments, given))
    :attempt(body, handlers) => {
      inside = block_deeds(program, depth, body, given)
      inside.filter(deed => not is_removed(program.effects, handlers, deed.effect))
        + range_list(0, handlers.size).flat_map(position => {
          handler_deeds(program, depth, inside, handlers, position, given)
        })
    }
  }
}

// A handler runs if something that happens inside its try block goes to it.
pub spec fn handler_deeds(
  program: Program,
  depth: Int,
  inside: [Deed],
  handlers: [Handler],
  position: Int,
  given: Callbacks,
) -> [Deed] {
  decreases (max(depth, 0), 1)

  runs = any deed in inside { goes_to(program.effects, handlers, position, deed.effect) }
  if runs { block_deeds(program, depth, handlers[position].body, given) } else { [] }
}

// A callee's callbacks are the arguments of this call, and of no other.
pub spec fn passed(program: Program, depth: Int, arguments: [Size], given: Callbacks) -> Callbacks {
  decreases (max(depth, 0), 1)

  Callbacks { deeds: arguments.map(argument => block_deeds(program, depth, argument, given)) }
}
