// Why it's enough to look at the limits. No callbacks within them do more than the widest ones, and
// those do all that the limits admit.
part of limits

import ../conditions { holds, is_met }
import ../inference { invents_nothing, misses_nothing }
import ../meaning { Depth, block_deeds, own_deed, worst_callbacks }
import ../summary { predicts }

// Each of these callbacks has every effect that its limit admits.
pub spec fn widest_callbacks(limits: Limits) -> Callbacks {
  opaque

  claim every position: Size, deed: Deed {
    callback_deeds(result, position).has(deed)
      == (deed.by == position and admits(limits, position, deed.effect))
  }

  Callbacks { deeds: worst_callbacks().deeds.map(deeds => admitted(limits, deeds)) }
}

spec fn admitted(limits: Limits, deeds: [Deed]) -> [Deed] {
  opaque

  claim every deed: Deed {
    result.has(deed)
      == (deeds.has(deed) and deed.by is some(position) and admits(limits, position, deed.effect))
  }

  deeds.filter(deed => deed.by is some(position) and admits(limits, position, deed.effect))
}

// The deed by which the action has the effect, when it's given the widest callbacks.
pub spec fn widest_deed(action: Action, effect: Size) -> Deed {
  match action {
    :effect(_) => own_deed(effect)
    :callback(position, _) => Deed { effect, by: position }
  }
}

pub proof fn possible_is_predicted(program: Program, limits: Limits, term: Term, effect: Size) {
  require describes(limits, program)
  require is_possible(limits, term.requirement), leads_to(limits, term.action, effect)
  claim is_within_limits(program, limits.function, widest_callbacks(limits))
  claim predicts(term, widest_callbacks(limits), widest_deed(term.action, effect))

  widest = widest_callbacks(limits)
  prove every condition in term.requirement.conditions { holds(condition, widest) } by {
    prove every exception: Size {
      if condition.exceptions.has(exception) and admits(limits, condition.callback, exception) {
        callback_deeds(widest, condition.callback)
          .has(Deed { effect: exception, by: condition.callback })
      }
    }
  }
}

pub proof fn predicted_is_possible(
  program: Program,
  limits: Limits,
  term: Term,
  given: Callbacks,
  deed: Deed,
) {
  require describes(limits, program), is_within_limits(program, limits.function, given)
  require predicts(term, given, deed)
  claim is_possible(limits, term.requirement) and leads_to(limits, term.action, deed.effect)
}

// Whether the block can have the effect, with some callbacks within the function's limits.
spec fn can_have(program: Program, function: Size, block: Size, effect: Size) -> Bool {
  any depth: Depth, given: Callbacks, deed: Deed {
    is_within_limits(program, function, given)
      and block_deeds(program, depth.levels, block, given).has(deed)
      and deed.effect == effect
  }
}

// Whether the actions lead to just the effects that the block can have within the limits.
pub spec fn are_actions_of(
  program: Program,
  limits: Limits,
  block: Size,
  actions: [Action],
) -> Bool {
  every effect: Size {
    (any action in actions { leads_to(limits, action, effect) })
      == can_have(program, limits.function, block, effect)
  }
}

pub proof fn summary_is_exact_within_limits(
  program: Program,
  summaries: [Summary],
  limits: Limits,
  block: Size,
) {
  require misses_nothing(program, summaries), invents_nothing(program, summaries)
  require describes(limits, program), block < summaries.size
  claim every effect: Size {
    can_have(program, limits.function, block, effect) == any term in summaries[block].terms {
      is_possible(limits, term.requirement) and leads_to(limits, term.action, effect)
    }
  }

  terms = summaries[block].terms
  prove every effect: Size {
    every term in terms {
      if is_possible(limits, term.requirement) and leads_to(limits, term.action, effect) {
        can_have(program, limits.function, block, effect)
      }
    }
  } by {
    possible_is_predicted(program, limits, term, effect)
  }

  prove every depth: Depth, given: Callbacks, deed: Deed {
    if is_within_limits(program, limits.function, given)
        and block_deeds(program, depth.levels, block, given).has(deed) {
      any term in terms {
        is_possible(limits, term.requirement) and leads_to(limits, term.action, deed.effect)
      }
    }
  } by {
    prove every term in terms {
      if predicts(term, given, deed) {
        is_possible(limits, term.requirement) and leads_to(limits, term.action, deed.effect)
      }
    } by {
      predicted_is_possible(program, limits, term, given, deed)
    }
  }
}
