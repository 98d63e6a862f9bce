// Finds the handlers that catch nothing, whatever callbacks are passed.
import ./inference { misses_nothing }
import ./meaning { Callbacks, Deed, Depth, block_deeds }
import ./program { Caught, Handler, Program, descends, goes_to }
import ./summary { Summary, any_predicts }

pub table Reason | text: Str {
  not_thrown     | "its try block can't throw that"
  taken_earlier  | "an earlier handler gets there first"
}

// Each name in a `catch` is judged by itself.
pub data IdleHandler { function: Size, name: Caught, reason: Reason }

// Returns them in the order of the source.
pub fn idle_handlers(program: Program, summaries: [Summary]) -> List<IdleHandler> {
  proved require misses_nothing(program, summaries)

  var idle = List<IdleHandler>()
  for block in program.blocks {
    for statement in block.statements {
      :attempt(body, handlers) = statement.operation else continue
      for position, handler in handlers {
        for name in handler.names {
          reason =
            why_idle(program, summaries, body, handlers, position, name.exception) else continue
          idle.push(IdleHandler { function: block.function, name, reason })
        }
      }
    }
  }

  idle.sorted_by(handler => handler.name.at)
}

// Judges one of the names of the handler at `position`, whose try block is `body`.
fn why_idle(
  program: Program,
  summaries: [Summary],
  body: Size,
  handlers: [Handler],
  position: Size,
  name: Size,
) -> Reason? {
  proved require misses_nothing(program, summaries)

  // Nobody is told to drop a name that could catch something.
  claim every depth: Depth, given: Callbacks, thrown: Deed {
    if block_deeds(program, depth.levels, body, given).has(thrown)
        and goes_to(program.effects, handlers, position, thrown.effect)
        and descends(program.effects, thrown.effect, name) {
      result is none
    }
  }

  effects = program.effects
  taken = effects.taken_by(handlers, position).filter(effect => effects.is_a(effect, name))
  prove every thrown: Size {
    if goes_to(effects, handlers, position, thrown) and descends(effects, thrown, name) {
      taken.has(thrown)
    }
  }

  prove every depth: Depth, given: Callbacks, thrown: Deed {
    if block_deeds(program, depth.levels, body, given).has(thrown) {
      any_predicts(summaries[body].terms, given, thrown)
    }
  }

  if summaries[body].may_throw(taken) { return none }
  if summaries[body].may_throw(Set.of(effects.family(name))) { :taken_earlier } else { :not_thrown }
}
