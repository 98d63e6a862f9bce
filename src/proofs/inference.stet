// Why the summaries are exact. They miss nothing because they're closed: whatever follows from them
// is in them. They invent nothing because each update only adds what follows from the ones before.
part of inference

import ../meaning { callback_deeds, handler_deeds, operation_deeds, passed }
import ../program { Handler, Operation, goes_to, is_removed }
import ../summary { has_deed }
import ../transfer { argument_predicts, argument_throws, handler_runs, predicts_at_call }

spec fn block_follows(
  program: Program,
  summaries: [Summary],
  block: Size,
  given: Callbacks,
  deed: Deed,
) -> Bool {
  block < program.blocks.size and any statement in program.blocks[block].statements {
    follows(program, summaries, statement.operation, given, deed)
  }
}

spec fn is_block_closed(program: Program, summaries: [Summary], block: Size) -> Bool {
  every given: Callbacks, deed: Deed {
    if block_follows(program, summaries, block, given, deed) {
      block_predicts(summaries, block, given, deed)
    }
  }
}

spec fn is_closed(program: Program, summaries: [Summary]) -> Bool {
  every block in 0..program.blocks.size { is_block_closed(program, summaries, block) }
}

spec fn is_update(program: Program, before: [Summary], after: [Summary], updated: Size) -> Bool {
  every block: Size, given: Callbacks, deed: Deed {
    if block_predicts(after, block, given, deed) {
      block_predicts(before, block, given, deed)
        or (block == updated and block_follows(program, before, block, given, deed))
    }
  }
}

spec fn is_real_from(program: Program, summaries: [Summary], least: Int) -> Bool {
  every depth: Depth {
    if depth.levels >= least { invents_nothing_at(program, summaries, depth.levels) }
  }
}

proof fn closed_misses_nothing(program: Program, summaries: [Summary]) {
  require is_closed(program, summaries)
  claim misses_nothing(program, summaries)

  prove every depth: Depth { misses_nothing_at(program, summaries, depth.levels) } by {
    closed_misses_nothing_at(program, summaries, depth.levels)
  }
}

proof fn closed_misses_nothing_at(program: Program, summaries: [Summary], depth: Int) {
  require is_closed(program, summaries)
  claim misses_nothing_at(program, summaries, depth)
  decreases max(depth, 0)

  if depth <= 0 { return }
  closed_misses_nothing_at(program, summaries, depth - 1)
  prove every block: Size, given: Callbacks, deed: Deed {
    if block_deeds(program, depth, block, given).has(deed) {
      block_predicts(summaries, block, given, deed)
    }
  } by {
    prove every statement in program.blocks[block].statements {
      if operation_deeds(program, depth - 1, statement.operation, given).has(deed) {
        follows(program, summaries, statement.operation, given, deed)
      }
    } by {
      real_effect_follows(program, summaries, depth - 1, statement.operation, given, deed)
    }
  }
}

proof fn real_effect_follows(
  program: Program,
  summaries: [Summary],
  depth: Int,
  operation: Operation,
  given: Callbacks,
  deed: Deed,
) {
  require misses_nothing_at(program, summaries, depth)
  require operation_deeds(program, depth, operation, given).has(deed)
  claim follows(program, summaries, operation, given, deed)

  match operation {
    :effect(_) | :callback(_) => {}
    :call(callee, arguments) => {
      inner = passed(program, depth, arguments, given)
      prove every position: Size, thrown: Deed {
        if callback_deeds(inner, position).has(thrown) {
          argument_predicts(summaries, arguments, position, given, thrown)
        }
      }

      prove every term in summaries[callee].terms {
        if predicts(term, inner, deed) { predicts_at_call(summaries, arguments, term, given, deed) }
      }
    }
    :attempt(body, handlers) => attempt_is_its_parts(program, depth, body, handlers, given, deed)
  }
}

proof fn attempt_is_its_parts(
  program: Program,
  depth: Int,
  body: Size,
  handlers: [Handler],
  given: Callbacks,
  deed: Deed,
) {
  claim operation_deeds(program, depth, :attempt(body, handlers), given).has(deed)
    == ((block_deeds(program, depth, body, given).has(deed)
        and not is_removed(program.effects, handlers, deed.effect))
      or any position in 0..handlers.size {
        (any thrown in block_deeds(program, depth, body, given) {
          goes_to(program.effects, handlers, position, thrown.effect)
        }) and block_deeds(program, depth, handlers[position].body, given).has(deed)
      })

  // Without these steps, the proof takes a long search.
  inside = block_deeds(program, depth, body, given)
  positions = range_list(0, handlers.size)
  handled = positions.flat_map(position => {
    handler_deeds(program, depth, inside, handlers, position, given)
  })

  prove every position in 0..handlers.size { positions.has(position) }
  prove handled.has(deed) == any position in 0..handlers.size {
    handler_deeds(program, depth, inside, handlers, position, given).has(deed)
  }

  prove operation_deeds(program, depth, :attempt(body, handlers), given).has(deed)
    == ((inside.has(deed) and not is_removed(program.effects, handlers, deed.effect))
      or handled.has(deed))
}

proof fn real_invents_nothing(program: Program, summaries: [Summary], least: Int) {
  require is_real_from(program, summaries, least)
  claim invents_nothing(program, summaries)

  prove invents_nothing_at(program, summaries, Depth { levels: least }.levels)
}

proof fn update_is_real(
  program: Program,
  before: [Summary],
  after: [Summary],
  updated: Size,
  least: Int,
) {
  require least >= 0,
    is_real_from(program, before, least),
    is_update(program, before, after, updated)
  claim is_real_from(program, after, least + 1)

  prove every depth: Depth {
    if depth.levels >= least + 1 { invents_nothing_at(program, after, depth.levels) }
  } by {
    prove every given: Callbacks, deed: Deed {
      if block_follows(program, before, updated, given, deed) {
        block_deeds(program, depth.levels, updated, given).has(deed)
      }
    } by {
      prove every statement in program.blocks[updated].statements {
        if follows(program, before, statement.operation, given, deed) {
          operation_deeds(program, depth.levels - 1, statement.operation, given).has(deed)
        }
      } by {
        what_follows_is_real(program, before, depth.levels - 1, statement.operation, given, deed)
      }
    }
  }
}

proof fn what_follows_is_real(
  program: Program,
  summaries: [Summary],
  depth: Int,
  operation: Operation,
  given: Callbacks,
  deed: Deed,
) {
  require invents_nothing_at(program, summaries, depth)
  require follows(program, summaries, operation, given, deed)
  claim operation_deeds(program, depth, operation, given).has(deed)

  match operation {
    :effect(_) | :callback(_) => {}
    :call(callee, arguments) => {
      inner = passed(program, depth, arguments, given)

      prove every term in summaries[callee].terms {
        if predicts_at_call(summaries, arguments, term, given, deed) { predicts(term, inner, deed) }
      }
    }
    :attempt(body, handlers) => attempt_is_its_parts(program, depth, body, handlers, given, deed)
  }
}
