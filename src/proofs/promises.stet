// Why the verdict is right. Whatever is forbidden really happens with the widest callbacks, among
// which one with no limit has some effect that no handler catches and no promise lists.
part of promises

import ../exceptions { Exceptions }
import ../limits { possible_is_predicted, predicted_is_possible, widest_callbacks, widest_deed }

// Whether the term can't be blamed for anything.
spec fn is_blameless(effects: Effects, limits: Limits, promise: Promise, term: Term) -> Bool {
  not is_possible(limits, term.requirement) or every subject: Subject {
    not is_forbidden(effects, limits, promise, term.action, subject)
  }
}

proof fn blameless_block_is_accounted_for(
  program: Program,
  summaries: [Summary],
  limits: Limits,
  block: Size,
  promise: Promise,
) {
  require misses_nothing(program, summaries), describes(limits, program), block < summaries.size
  require every term in summaries[block].terms {
    is_blameless(program.effects, limits, promise, term)
  }

  claim every depth: Depth, given: Callbacks, deed: Deed {
    if is_within_limits(program, limits.function, given)
        and block_deeds(program, depth.levels, block, given).has(deed) {
      is_accounted_for(program, limits.function, promise, given, deed)
    }
  } by {
    prove every term in summaries[block].terms {
      if predicts(term, given, deed) {
        is_accounted_for(program, limits.function, promise, given, deed)
      }
    } by {
      predicted_is_possible(program, limits, term, given, deed)
      prove not is_forbidden(program.effects, limits, promise, term.action, :effect(deed.effect))
      prove if term.action is :callback(position, _) {
        not is_forbidden(program.effects, limits, promise, term.action, :callback(position))
      }
    }
  }
}

proof fn forbidden_subject_is_real(
  program: Program,
  summaries: [Summary],
  limits: Limits,
  block: Size,
  promise: Promise,
  term: Term,
  subject: Subject,
) {
  require invents_nothing(program, summaries), describes(limits, program)
  require every allowed in promise.effects { allowed < program.effects.list.size }
  require block < summaries.size and summaries[block].terms.has(term)
  require is_possible(limits, term.requirement)
  require is_forbidden(program.effects, limits, promise, term.action, subject)
  claim is_real_fault(program, limits.function, block, promise, term, subject)

  effect = match (subject, term.action) {
    (:effect(blamed), _) => blamed
    (_, :callback(_, caught)) => one_not_in(caught)
    else => 0
  }

  possible_is_predicted(program, limits, term, effect)
  prove not is_listed(program.effects, promise, effect)
}

// Returns an effect that isn't in the set, and that no file declares. A list has at most 2^48
// items, so both 2^55 and 2^56 are beyond the declared effects. For the same reason a set's words
// span at most 64 * 2^48 = 2^54 numbers, so no set has both, and if it has one the other will do.
spec fn one_not_in(set: Exceptions) -> Size {
  claim result >= 1 << 55 and not set.has(result)

  if set.has(1 << 55) { 1 << 56 } else { 1 << 55 }
}
