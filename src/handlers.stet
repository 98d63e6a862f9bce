// Finds the handlers that catch nothing, whatever callbacks are passed within their limits.
import ./exceptions { Exceptions }
import ./inference { invents_nothing, misses_nothing }
import ./limits {
  Limits, are_actions_of, describes, is_within_limits, summary_is_exact_within_limits,
}
import ./meaning { Callbacks, Deed, Depth, block_deeds }
import ./program { Caught, Handler, Operation, Program, descends, goes_to }
import ./summary { Action, Summary }

pub table Reason | text: Str {
  not_thrown     | "its try block can't throw that"
  taken_earlier  | "an earlier handler gets there first"
}

// Each name in a `catch` is judged by itself.
pub data IdleHandler { function: Size, name: Caught, reason: Reason }

// Whether the try block can throw the named exception or a descendant, with some callbacks within
// the function's limits, and it goes to the handler at `position`.
spec fn can_catch(
  program: Program,
  function: Size,
  body: Size,
  handlers: [Handler],
  position: Int,
  name: Size,
) -> Bool {
  any depth: Depth, given: Callbacks, thrown: Deed {
    is_within_limits(program, function, given)
      and block_deeds(program, depth.levels, body, given).has(thrown)
      and descends(program.effects, thrown.effect, name)
      and goes_to(program.effects, handlers, position, thrown.effect)
  }
}

// Whether the name is in one of the statement's handlers, and can catch nothing there.
spec fn is_idle_in(program: Program, function: Size, operation: Operation, name: Caught) -> Bool {
  operation is :attempt(body, handlers) and any position in 0..handlers.size {
    handlers[position].names.has(name)
      and not can_catch(program, function, body, handlers, position, name.exception)
  }
}

spec fn is_reported(idle: [IdleHandler], name: Caught) -> Bool {
  any handler in idle { handler.name == name }
}

// Returns them in the order of the source.
pub fn idle_handlers(program: Program, summaries: [Summary]) -> List<IdleHandler> {
  proved require misses_nothing(program, summaries), invents_nothing(program, summaries)

  // A name is reported if it can catch nothing, and not otherwise.
  claim every name: Caught {
    is_reported(result, name) == any block in program.blocks {
      any statement in block.statements {
        is_idle_in(program, block.function, statement.operation, name)
      }
    }
  }

  var idle = List<IdleHandler>()
  first = program.blocks.first() else return idle
  var limits = Limits(program, first.function)
  for block in program.blocks {
    invariant describes(limits, program)

    spec before = idle
    for position, statement in block.statements {
      invariant every name: Caught {
        is_reported(idle, name)
          == (is_reported(before, name) or any done in 0..position {
            is_idle_in(program, block.function, block.statements[done].operation, name)
          })
      }

      if statement.operation is not :attempt(_, _) { continue }
      if limits.function != block.function { limits = Limits(program, block.function) }
      idle.append(idle_in(program, summaries, limits, statement.operation))
    }
  }

  idle.sorted_by(handler => handler.name.at)
}

fn idle_in(
  program: Program,
  summaries: [Summary],
  limits: Limits,
  operation: Operation,
) -> List<IdleHandler> {
  proved require misses_nothing(program, summaries), invents_nothing(program, summaries)
  proved require describes(limits, program)
  claim every name: Caught {
    is_reported(result, name) == is_idle_in(program, limits.function, operation, name)
  }

  var idle = List<IdleHandler>()
  :attempt(body, handlers) = operation else return idle
  actions = limits.possible_actions(summaries[body])
  proof summary_is_exact_within_limits(program, summaries, limits, body)
  for position, taken in program.effects.taken_by(handlers) {
    for name in handlers[position].names {
      reason = why_idle(program, limits, body, actions, handlers, position, taken, name.exception)
        else continue
      idle.push(IdleHandler { function: limits.function, name, reason })
    }
  }

  idle
}

// Judges one of the names of the handler at `position`, which takes these exceptions from the try
// block `body`.
fn why_idle(
  program: Program,
  limits: Limits,
  body: Size,
  actions: [Action],
  handlers: [Handler],
  position: Size,
  taken: Exceptions,
  name: Size,
) -> Reason? {
  proved require are_actions_of(program, limits, body, actions)
  proved require every effect: Size {
    taken.has(effect) == goes_to(program.effects, handlers, position, effect)
  }

  claim (result is none) == can_catch(program, limits.function, body, handlers, position, name)

  named = program.effects.exceptions_under([name])
  if limits.may_throw(actions, named.intersection(taken)) { return none }
  if limits.may_throw(actions, named) { :taken_earlier } else { :not_thrown }
}
