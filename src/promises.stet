// Decides whether a function keeps its promise.
part proofs/promises

import ./inference { invents_nothing, misses_nothing }
import ./meaning { Callbacks, Deed, Depth, block_deeds, callback_deeds }
import ./program { Effects, Program, Promise, descends }
import ./summary { Action, Summary, Term, predicts }

spec fn is_listed(effects: Effects, promise: Promise, effect: Size) -> Bool {
  any allowed in promise.effects { descends(effects, effect, allowed) }
}

// A promise allows the function's own effects that it lists, and whatever a listed callback does.
spec fn is_promised(effects: Effects, promise: Promise, given: Callbacks, deed: Deed) -> Bool {
  (deed.by is none and is_listed(effects, promise, deed.effect))
    or any callback in promise.callbacks { callback_deeds(given, callback).has(deed) }
}

// Whether all that the function can do, with any callbacks, is what it promised.
pub spec fn keeps_promise(program: Program, function: Size, promise: Promise) -> Bool {
  every depth: Depth, given: Callbacks, deed: Deed {
    if block_deeds(program, depth.levels, function, given).has(deed) {
      is_promised(program.effects, promise, given, deed)
    }
  }
}

// Whether the function makes a promise, and keeps it or breaks it as `is_kept` says.
pub spec fn has_promise(program: Program, function: Int, is_kept: Bool) -> Bool {
  0 <= function < program.functions.size
    and program.functions[function].promise is some(promise)
    and keeps_promise(program, Size(function), promise) == is_kept
}

pub spec fn every_promise_holds(program: Program) -> Bool {
  every id, function in program.functions {
    if function.promise is some(promise) { keeps_promise(program, id, promise) }
  }
}

// A callback can do anything, so a promise has to list each one that may be called.
spec fn is_allowed(effects: Effects, promise: Promise, action: Action) -> Bool {
  match action {
    :effect(effect) => is_listed(effects, promise, effect)
    :callback(position, _) => promise.callbacks.has(position)
  }
}

spec fn is_real_breach(program: Program, function: Size, promise: Promise, term: Term) -> Bool {
  any depth: Depth, given: Callbacks, deed: Deed {
    predicts(term, given, deed)
      and block_deeds(program, depth.levels, function, given).has(deed)
      and not is_promised(program.effects, promise, given, deed)
  }
}

// Returns the positions of the terms that break the function's promise. A term with a requirement
// counts too, since the promise is made to every caller.
pub fn breaches(
  program: Program,
  summaries: [Summary],
  function: Size,
  promise: Promise,
) -> List<Size> {
  proved require misses_nothing(program, summaries), invents_nothing(program, summaries)

  // It's accepted if it keeps its promise, and not otherwise.
  claim result.is_empty() == keeps_promise(program, function, promise)

  // A function that's accepted as pure can reach no unhandled effect, whatever it's passed.
  claim if result.is_empty() and promise.effects.is_empty() and promise.callbacks.is_empty() {
    every depth: Depth, given: Callbacks, deed: Deed {
      not block_deeds(program, depth.levels, function, given).has(deed)
    }
  }

  // Any accepted function has only the effects that it lists, apart from a listed callback's own.
  claim if result.is_empty() {
    every depth: Depth, given: Callbacks, deed: Deed {
      if block_deeds(program, depth.levels, function, given).has(deed) {
        (deed.by is none and is_listed(program.effects, promise, deed.effect))
          or any callback in promise.callbacks { callback_deeds(given, callback).has(deed) }
      }
    }
  }

  // It's only blamed for what it didn't list, and can really do with the callbacks in question.
  claim every position in result {
    position < summaries[function].terms.size
      and not is_allowed(program.effects, promise, summaries[function].terms[position].action)
  }

  claim every position in result {
    every given: Callbacks, deed: Deed {
      if predicts(summaries[function].terms[position], given, deed) {
        any depth: Depth {
          block_deeds(program, depth.levels, function, given).has(deed)
        }
      }
    }
  }

  // There are callbacks with which each term that it's blamed for really breaks the promise.
  claim every position in result {
    is_real_breach(program, function, promise, summaries[function].terms[position])
  }

  var found = List<Size>()
  terms = summaries[function].terms
  listed = program.effects.families(promise.effects)
  for position, term in terms {
    invariant if not found.is_empty() { not keeps_promise(program, function, promise) }
    invariant if found.is_empty() {
      every done in 0..position { is_allowed(program.effects, promise, terms[done].action) }
    }

    is_on_list = match term.action {
      :effect(effect) => listed[effect]
      :callback(callback, _) => promise.callbacks.has(callback)
    }

    if not is_on_list {
      proof forbidden_term_is_real(program, summaries, function, promise, position)
      found.push(position)
    }
  }

  found
}
