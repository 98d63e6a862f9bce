// What a function's callbacks may do. A summary describes any callbacks, so a function is judged by
// the part of it that callbacks within its limits can bring about.
part proofs/limits

import ./conditions { Condition, Requirement }
import ./exceptions { Exceptions }
import ./meaning { Callbacks, Deed, callback_deeds }
import ./program { Effects, Limit, Program, descends }
import ./summary { Action, Summary, Term }

pub spec fn allows(effects: Effects, limit: Limit, effect: Size) -> Bool {
  any item in limit.items { descends(effects, effect, item.effect) }
}

pub spec fn limit_of(program: Program, function: Size, position: Size) -> Limit? {
  if function >= program.functions.size { return none }
  parameters = program.functions[function].parameters
  if position < parameters.size { parameters[position].limit } else { none }
}

// A callback with no limit may have any effect, even one that the file doesn't declare.
pub spec fn may_have(program: Program, function: Size, position: Size, effect: Size) -> Bool {
  if limit_of(program, function, position) is some(limit) {
    allows(program.effects, limit, effect)
  } else {
    true
  }
}

pub spec fn is_within_limits(program: Program, function: Size, given: Callbacks) -> Bool {
  every position: Size, deed: Deed {
    if callback_deeds(given, position).has(deed) {
      may_have(program, function, position, deed.effect)
    }
  }
}

// One function's limits. `allowed` has a flag for each effect, by the position of each parameter
// that has a limit, since a limit allows reads and writes as well as exceptions. Those take a pass
// over the effects, so callers keep them while they can.
pub type Limits { pub readonly function: Size, pub readonly allowed: Map<Size, List<Bool>> }

pub spec fn admits(limits: Limits, position: Size, effect: Size) -> Bool {
  if limits.allowed.get(position) is some(flags) {
    effect < flags.size and flags[effect]
  } else {
    true
  }
}

// Whether these are the limits that their function has in the program.
pub spec fn describes(limits: Limits, program: Program) -> Bool {
  (every position: Size {
    limits.allowed.has(position) == (limit_of(program, limits.function, position) is not none)
  })
    and every position: Size, effect: Size {
      admits(limits, position, effect) == may_have(program, limits.function, position, effect)
    }
}

// Whether callbacks within the limits can meet the requirement.
pub spec fn is_possible(limits: Limits, requirement: Requirement) -> Bool {
  every condition in requirement.conditions {
    any exception: Size {
      condition.exceptions.has(exception) and admits(limits, condition.callback, exception)
    }
  }
}

// Whether the action can have the effect, with callbacks within the limits.
pub spec fn leads_to(limits: Limits, action: Action, effect: Size) -> Bool {
  match action {
    :effect(own) => effect == own
    :callback(position, caught) => admits(limits, position, effect) and not caught.has(effect)
  }
}

pub fn Limits.new(program: Program, function: Size) -> Limits {
  claim result.function == function and describes(result, program)

  var allowed = Map<Size, List<Bool>>()
  for position, parameter in program.functions[function].parameters {
    invariant every done: Size {
      allowed.has(done) == (done < position and limit_of(program, function, done) is not none)
    }

    invariant every done: Size, effect: Size {
      if allowed.get(done) is some(flags) {
        (effect < flags.size and flags[effect]) == may_have(program, function, done, effect)
      }
    }

    if parameter.limit is some(limit) { allowed[position] = allowed_by(program.effects, limit) }
  }

  Limits { function, allowed }
}

fn allowed_by(effects: Effects, limit: Limit) -> List<Bool> {
  claim every effect: Size {
    (effect < result.size and result[effect]) == allows(effects, limit, effect)
  }

  effects.families(limit.effects())
}

fn Limits.admit(self, position: Size, effect: Size) -> Bool {
  claim result == admits(self, position, effect)

  if @allowed.get(position) is some(flags) { flags[effect] } else { true }
}

fn Limits.can_meet(self, requirement: Requirement) -> Bool {
  claim result == is_possible(self, requirement)

  requirement.conditions.all(condition => {
    condition.exceptions.any(exception => @admit(condition.callback, exception))
  })
}

// Returns a flag for each term: whether the limits let its requirement be met. Many terms can have
// the same one, and trying it may take a pass over its exceptions.
pub fn Limits.possible_terms(self, terms: [Term]) -> List<Bool> {
  claim result.size == terms.size
  claim every position, term in terms { result[position] == is_possible(self, term.requirement) }

  var flags = List<Bool>(), known = Map<Requirement, Bool>()
  for position, term in terms {
    invariant every requirement, flag in known { flag == is_possible(self, requirement) }
    invariant flags.size == position

    flags.push(known.get_or_insert_by(term.requirement, () => @can_meet(term.requirement)))
  }

  flags
}

// Returns the requirement without the exceptions that the limits rule out. They have to let it be
// met.
pub fn Limits.narrowed(self, requirement: Requirement) -> Requirement {
  if @allowed.is_empty() { return requirement }
  var narrowed = Requirement {}
  for condition in requirement.conditions {
    exceptions = condition.exceptions.filter(exception => @admit(condition.callback, exception))
    narrowed.add(Condition { callback: condition.callback, exceptions })
  }

  narrowed
}

// Returns the actions that a block can take with callbacks within the limits.
pub fn Limits.possible_actions(self, summary: Summary) -> List<Action> {
  claim every effect: Size {
    (any action in result { leads_to(self, action, effect) }) == any term in summary.terms {
      is_possible(self, term.requirement) and leads_to(self, term.action, effect)
    }
  }

  var actions = List<Action>()
  can_happen = @possible_terms(summary.terms)
  for position, term in summary.terms {
    if can_happen[position] { actions.push(term.action) }
  }

  actions
}

// Whether one of the actions can throw one of the exceptions, with callbacks within the limits.
pub fn Limits.may_throw(self, actions: [Action], exceptions: Exceptions) -> Bool {
  claim result == any effect: Size {
    exceptions.has(effect) and any action in actions { leads_to(self, action, effect) }
  }

  actions.any(action => match action {
    :effect(effect) => exceptions.has(effect)
    :callback(position, caught) =>
      exceptions.any(effect => @admit(position, effect) and not caught.has(effect))
  })
}
