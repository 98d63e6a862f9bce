// Decides whether a function keeps its promise, or an argument its limit.
part proofs/promises

import ./inference { invents_nothing, misses_nothing }
import ./limits { Limits, describes, is_possible, is_within_limits, leads_to, limit_of }
import ./meaning { Callbacks, Deed, Depth, block_deeds, callback_deeds }
import ./program { Effects, Program, Promise, descends }
import ./summary { Action, Subject, Summary, Term, predicts }

// The term at `position` in a block's summary does these things, against a promise. They're its own
// subject, or else the effects of a callback that has a limit.
pub data Fault { position: Size, subjects: List<Subject> }

pub spec fn is_listed(effects: Effects, promise: Promise, effect: Size) -> Bool {
  any allowed in promise.effects { descends(effects, effect, allowed) }
}

// A promise allows the effects that it lists, and whatever a listed callback does.
pub spec fn is_promised(effects: Effects, promise: Promise, given: Callbacks, deed: Deed) -> Bool {
  is_listed(effects, promise, deed.effect)
    or any callback in promise.callbacks { callback_deeds(given, callback).has(deed) }
}

// This asks more than `is_promised`: a listed effect mustn't come from a callback with no limit.
spec fn is_accounted_for(
  program: Program,
  function: Size,
  promise: Promise,
  given: Callbacks,
  deed: Deed,
) -> Bool {
  (any callback in promise.callbacks { callback_deeds(given, callback).has(deed) })
    or (is_listed(program.effects, promise, deed.effect)
      and (deed.by is none or any callback: Size {
        limit_of(program, function, callback) is not none
          and callback_deeds(given, callback).has(deed)
      }))
}

// Whether all that the block can do, with callbacks within the function's limits, is promised.
pub spec fn keeps_promise(program: Program, function: Size, block: Size, promise: Promise) -> Bool {
  every depth: Depth, given: Callbacks, deed: Deed {
    if is_within_limits(program, function, given)
        and block_deeds(program, depth.levels, block, given).has(deed) {
      is_promised(program.effects, promise, given, deed)
    }
  }
}

// Whether the function makes a promise, and keeps it or breaks it as `is_kept` says.
pub spec fn has_promise(program: Program, function: Int, is_kept: Bool) -> Bool {
  0 <= function < program.functions.size
    and program.functions[function].promise is some(promise)
    and keeps_promise(program, Size(function), Size(function), promise) == is_kept
}

pub spec fn every_promise_holds(program: Program) -> Bool {
  every id, function in program.functions {
    if function.promise is some(promise) { keeps_promise(program, id, id, promise) }
  }
}

// Whether the action is to be blamed for the subject. A callback with no limit can do anything, so
// a promise has to list it, but for one with a limit it's enough to list what that allows.
spec fn is_forbidden(
  effects: Effects,
  limits: Limits,
  promise: Promise,
  action: Action,
  subject: Subject,
) -> Bool {
  match (action, subject) {
    (:effect(own), :effect(effect)) => effect == own and not is_listed(effects, promise, effect)
    (:effect(_), :callback(_)) => false
    (:callback(position, _), :effect(effect)) => not promise.callbacks.has(position)
      and limits.allowed.has(position)
      and leads_to(limits, action, effect)
      and not is_listed(effects, promise, effect)
    (:callback(position, _), :callback(blamed)) => blamed == position
      and not promise.callbacks.has(position)
      and not limits.allowed.has(position)
  }
}

// Whether there are callbacks within the limits with which the block really does what the term
// predicts, against the promise, and that deed is the one that the subject names.
pub spec fn is_real_fault(
  program: Program,
  function: Size,
  block: Size,
  promise: Promise,
  term: Term,
  subject: Subject,
) -> Bool {
  any depth: Depth, given: Callbacks, deed: Deed {
    is_within_limits(program, function, given)
      and predicts(term, given, deed)
      and block_deeds(program, depth.levels, block, given).has(deed)
      and not is_promised(program.effects, promise, given, deed)
      and match subject {
        :effect(effect) => deed.effect == effect
        :callback(position) => deed.by == position
      }
  }
}

// Returns the ways in which the block breaks the promise, given its function's limits. A term with
// a requirement counts too if the limits let it be met, since the promise is made to every caller.
pub fn faults_in(
  program: Program,
  summaries: [Summary],
  limits: Limits,
  block: Size,
  promise: Promise,
) -> List<Fault> {
  proved require misses_nothing(program, summaries), invents_nothing(program, summaries)
  proved require describes(limits, program)

  // The verdict: it's accepted if it keeps its promise, and not otherwise.
  claim result.is_empty() == keeps_promise(program, limits.function, block, promise)

  // SPEC.md's rule, in its own words: what's accepted as pure can reach no unhandled effect.
  claim if result.is_empty() and promise.effects.is_empty() and promise.callbacks.is_empty() {
    every depth: Depth, given: Callbacks, deed: Deed {
      if is_within_limits(program, limits.function, given) {
        not block_deeds(program, depth.levels, block, given).has(deed)
      }
    }
  }

  // The verdict goes by which effects happen, and this by whose they are. What's accepted gets
  // nothing, not even a listed effect, from a callback that has no limit and isn't listed.
  claim if result.is_empty() {
    every depth: Depth, given: Callbacks, deed: Deed {
      if is_within_limits(program, limits.function, given)
          and block_deeds(program, depth.levels, block, given).has(deed) {
        is_accounted_for(program, limits.function, promise, given, deed)
      }
    }
  }

  // What a fault names: never nothing, a callback with a limit by its effects, and one with none as
  // a whole.
  claim every fault in result {
    fault.position < summaries[block].terms.size
      and not fault.subjects.is_empty()
      and every subject in fault.subjects {
        is_forbidden(
          program.effects,
          limits,
          promise,
          summaries[block].terms[fault.position].action,
          subject,
        )
      }
  }

  // The blame: each thing that's named can really happen within the limits, against the promise.
  claim every fault in result {
    every subject in fault.subjects {
      is_real_fault(
        program,
        limits.function,
        block,
        promise,
        summaries[block].terms[fault.position],
        subject,
      )
    }
  }

  var found = List<Fault>()
  terms = summaries[block].terms
  listed = program.effects.families(promise.effects)
  can_happen = limits.possible_terms(terms)
  for position, term in terms {
    if not can_happen[position] { continue }
    subjects = forbidden_subjects(program.effects, limits, promise, listed, term.action)
    prove every subject in subjects {
      is_real_fault(program, limits.function, block, promise, term, subject)
    } by {
      forbidden_subject_is_real(program, summaries, limits, block, promise, term, subject)
    }

    if not subjects.is_empty() { found.push(Fault { position, subjects }) }
  }

  if found.is_empty() {
    proof blameless_block_is_accounted_for(program, summaries, limits, block, promise)
  }

  found
}

// `listed` has a flag for each effect: whether the promise covers it.
fn forbidden_subjects(
  effects: Effects,
  limits: Limits,
  promise: Promise,
  listed: [Bool],
  action: Action,
) -> List<Subject> {
  proved require every effect in 0..listed.size {
    listed[effect] == is_listed(effects, promise, effect)
  }

  claim every subject: Subject {
    result.has(subject) == is_forbidden(effects, limits, promise, action, subject)
  }

  match action {
    :effect(effect) => if listed[effect] { [] } else { [:effect(effect)] }
    :callback(position, caught) => {
      if promise.callbacks.has(position) { return [] }
      allowed = limits.allowed.get(position) else return [:callback(position)]
      var subjects = List<Subject>()
      for effect, is_allowed in allowed {
        invariant every subject: Subject {
          subjects.has(subject)
            == (subject is :effect(done)
              and done < effect
              and is_forbidden(effects, limits, promise, action, subject))
        }

        if is_allowed and not listed[effect] and not caught.has(effect) {
          subjects.push(:effect(effect))
        }
      }

      subjects
    }
  }
}
