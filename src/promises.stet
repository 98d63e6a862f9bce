// Decides whether a function keeps its promise.
import ./inference { invents_nothing, misses_nothing }
import ./meaning { Callbacks, Deed, Depth, block_deeds, callback_deeds }
import ./program { Effects, Program, Promise, descends }
import ./summary { Action, Summary, predicts }

spec fn is_listed(effects: Effects, promise: Promise, effect: Size) -> Bool {
  any allowed in promise.effects { descends(effects, effect, allowed) }
}

// A callback can do anything, so a promise has to list each one that may be called.
fn allows(effects: Effects, promise: Promise, action: Action) -> Bool {
  claim result == is_allowed(effects, promise, action)

  match action {
    :effect(effect) => promise.effects.any(allowed => effects.is_a(effect, allowed))
    :callback(position, _) => promise.callbacks.has(position)
  }
}

spec fn is_allowed(effects: Effects, promise: Promise, action: Action) -> Bool {
  match action {
    :effect(effect) => is_listed(effects, promise, effect)
    :callback(position, _) => promise.callbacks.has(position)
  }
}

// Returns the positions of the terms that break the function's promise. A term with a requirement
// counts too, since the promise is made to every caller.
pub fn breaches(
  program: Program,
  summaries: [Summary],
  function: Size,
  promise: Promise,
) -> List<Size> {
  proved require misses_nothing(program, summaries), invents_nothing(program, summaries)

  // A function that's accepted as pure can reach no unhandled effect, whatever it's passed.
  claim if result.is_empty() and promise.effects.is_empty() and promise.callbacks.is_empty() {
    every depth: Depth, given: Callbacks, deed: Deed {
      not block_deeds(program, depth.levels, function, given).has(deed)
    }
  }

  // Any accepted function has only the effects that it lists, apart from a listed callback's own.
  claim if result.is_empty() {
    every depth: Depth, given: Callbacks, deed: Deed {
      if block_deeds(program, depth.levels, function, given).has(deed) {
        (deed.by is none and is_listed(program.effects, promise, deed.effect))
          or any callback in promise.callbacks { callback_deeds(given, callback).has(deed) }
      }
    }
  }

  // It's only blamed for what it didn't list, and can really do with the callbacks in question.
  claim every position in result {
    position < summaries[function].terms.size
      and not is_allowed(program.effects, promise, summaries[function].terms[position].action)
  }

  claim every position in result {
    every given: Callbacks, deed: Deed {
      if predicts(summaries[function].terms[position], given, deed) {
        any depth: Depth {
          block_deeds(program, depth.levels, function, given).has(deed)
        }
      }
    }
  }

  var found = List<Size>()
  terms = summaries[function].terms
  for position, term in terms {
    invariant every each in found {
      each < position and not is_allowed(program.effects, promise, terms[each].action)
    }

    invariant if found.is_empty() {
      every done in 0..position { is_allowed(program.effects, promise, terms[done].action) }
    }

    if not allows(program.effects, promise, term.action) { found.push(position) }
  }

  found
}
