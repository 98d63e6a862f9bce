// Finds the handlers that catch nothing, whatever callbacks are passed.
import ./program { Caught, Effects, Program }
import ./summary { Summary }

pub table Reason | text: Str {
  not_thrown     | "its try block can't throw that"
  taken_earlier  | "an earlier handler gets there first"
}

// Each name in a `catch` is judged by itself.
pub data IdleHandler { function: Size, name: Caught, reason: Reason }

// Returns them in the order of the source.
pub fn idle_handlers(program: Program, summaries: [Summary]) -> List<IdleHandler> {
  var idle = List<IdleHandler>()
  for block in program.blocks {
    for statement in block.statements {
      :attempt(body, handlers) = statement.operation else continue
      for position, handler in handlers {
        taken = program.effects.taken_by(handlers, position)
        for name in handler.names {
          reason = why_idle(program.effects, summaries[body], taken, name) else continue
          idle.push(IdleHandler { function: block.function, name, reason })
        }
      }
    }
  }

  idle.sorted_by(handler => handler.name.at)
}

// `taken` is the exceptions that go to the name's handler.
fn why_idle(effects: Effects, body: Summary, taken: Set<Size>, name: Caught) -> Reason? {
  if body.may_throw(taken.filter(effect => effects.is_a(effect, name.exception))) { return none }
  if body.may_throw(Set.of(effects.family(name.exception))) { :taken_earlier } else { :not_thrown }
}
