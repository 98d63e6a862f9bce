// Finds the handlers that catch nothing, whatever callbacks are passed.
import ./inference { invents_nothing, misses_nothing }
import ./meaning { Callbacks, Deed, Depth, block_deeds }
import ./program { Caught, Handler, Operation, Program, descends, goes_to }
import ./summary { Summary, any_predicts }

pub table Reason | text: Str {
  not_thrown     | "its try block can't throw that"
  taken_earlier  | "an earlier handler gets there first"
}

// Each name in a `catch` is judged by itself.
pub data IdleHandler { function: Size, name: Caught, reason: Reason }

// Whether the try block can throw the named exception or a descendant, with some callbacks, and it
// goes to the handler at `position`.
spec fn can_catch(
  program: Program,
  body: Size,
  handlers: [Handler],
  position: Int,
  name: Size,
) -> Bool {
  any depth: Depth, given: Callbacks, thrown: Deed {
    block_deeds(program, depth.levels, body, given).has(thrown)
      and descends(program.effects, thrown.effect, name)
      and goes_to(program.effects, handlers, position, thrown.effect)
  }
}

// Whether the name is in one of the statement's handlers, and can catch nothing there.
spec fn is_idle_in(program: Program, operation: Operation, name: Caught) -> Bool {
  operation is :attempt(body, handlers) and any position in 0..handlers.size {
    handlers[position].names.has(name)
      and not can_catch(program, body, handlers, position, name.exception)
  }
}

spec fn is_reported(idle: [IdleHandler], name: Caught) -> Bool {
  any handler in idle { handler.name == name }
}

// Returns them in the order of the source.
pub fn idle_handlers(program: Program, summaries: [Summary]) -> List<IdleHandler> {
  proved require misses_nothing(program, summaries), invents_nothing(program, summaries)

  // A name is reported if it can catch nothing, and not otherwise.
  claim every name: Caught {
    is_reported(result, name) == any block in program.blocks {
      any statement in block.statements { is_idle_in(program, statement.operation, name) }
    }
  }

  var idle = List<IdleHandler>()
  for block in program.blocks {
    for statement in block.statements {
      idle.append(idle_in(program, summaries, block.function, statement.operation))
    }
  }

  idle.sorted_by(handler => handler.name.at)
}

fn idle_in(
  program: Program,
  summaries: [Summary],
  function: Size,
  operation: Operation,
) -> List<IdleHandler> {
  proved require misses_nothing(program, summaries), invents_nothing(program, summaries)
  claim every name: Caught {
    is_reported(result, name) == is_idle_in(program, operation, name)
  }

  var idle = List<IdleHandler>()
  :attempt(body, handlers) = operation else return idle
  for position, handler in handlers {
    for name in handler.names {
      reason = why_idle(program, summaries, body, handlers, position, name.exception) else continue
      idle.push(IdleHandler { function, name, reason })
    }
  }

  idle
}

// Judges one of the names of the handler at `position`, whose try block is `body`.
fn why_idle(
  program: Program,
  summaries: [Summary],
  body: Size,
  handlers: [Handler],
  position: Size,
  name: Size,
) -> Reason? {
  proved require misses_nothing(program, summaries), invents_nothing(program, summaries)
  claim (result is none) == can_catch(program, body, handlers, position, name)

  // Nobody is told to drop a name that could catch something.
  claim every depth: Depth, given: Callbacks, thrown: Deed {
    if block_deeds(program, depth.levels, body, given).has(thrown)
        and goes_to(program.effects, handlers, position, thrown.effect)
        and descends(program.effects, thrown.effect, name) {
      result is none
    }
  }

  effects = program.effects
  is_named = effects.families([name])
  taken = Set.of(effects.taken_by(handlers, position).filter(effect => is_named[effect]))
  prove every thrown: Size {
    if goes_to(effects, handlers, position, thrown) and descends(effects, thrown, name) {
      taken.has(thrown)
    }
  }

  prove every depth: Depth, given: Callbacks, thrown: Deed {
    if block_deeds(program, depth.levels, body, given).has(thrown) {
      any_predicts(summaries[body].terms, given, thrown)
    }
  }

  if summaries[body].may_throw(taken) { return none }
  if summaries[body].may_throw(Set.of(effects.family(name))) { :taken_earlier } else { :not_thrown }
}
