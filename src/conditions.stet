// A handler only runs if it catches something, which can depend on what a callback throws. These
// are the conditions that say when.
import ./exceptions { Exceptions }
import ./meaning { Callbacks, callback_deeds }

// The callback at this position may throw one of the exceptions.
pub data Condition { callback: Size, exceptions: Exceptions } where not exceptions.is_empty()

// Met if all of its conditions are, so the empty one is always met.
pub data Requirement { conditions: List<Condition> = [] }

// Met if any of its requirements is, so the empty one is never met.
pub data Alternatives { requirements: List<Requirement> = [] }

pub spec fn holds(condition: Condition, given: Callbacks) -> Bool {
  any deed in callback_deeds(given, condition.callback) { condition.exceptions.has(deed.effect) }
}

pub spec fn is_met(requirement: Requirement, given: Callbacks) -> Bool {
  every condition in requirement.conditions { holds(condition, given) }
}

pub spec fn any_is_met(alternatives: Alternatives, given: Callbacks) -> Bool {
  any requirement in alternatives.requirements { is_met(requirement, given) }
}

fn Condition.implies(self, other: Condition) -> Bool {
  claim every given: Callbacks {
    if result and holds(self, given) { holds(other, given) }
  }

  @callback == other.callback and other.exceptions.has_all(@exceptions)
}

fn Requirement.includes(self, other: Condition) -> Bool {
  claim every given: Callbacks {
    if result and is_met(self, given) { holds(other, given) }
  }

  @conditions.any(condition => condition.implies(other))
}

pub fn Requirement.implies(self, other: Requirement) -> Bool {
  claim every given: Callbacks {
    if result and is_met(self, given) { is_met(other, given) }
  }

  other.conditions.all(condition => @includes(condition))
}

// Returns the requirement that's met when both are.
pub fn Requirement.along_with(self, other: Requirement) -> Requirement {
  claim every given: Callbacks {
    is_met(result, given) == (is_met(self, given) and is_met(other, given))
  }

  var both = copy self
  for added in other.conditions { both.add(added) }

  both
}

// Adds another condition, and keeps only the strongest ones.
pub fn Requirement.add(edit self, take added: Condition) {
  claim every given: Callbacks {
    is_met(self, given) == (is_met(old self, given) and holds(old added, given))
  }

  if @includes(added) { return }
  @conditions.retain(condition => not added.implies(condition))
  @conditions.push(added)
}

// Returns the same conditions in an order that doesn't depend on how they were added.
pub fn Requirement.sorted(take self) -> Requirement {
  var conditions = take @conditions
  conditions.sort_by(condition => (condition.callback, condition.exceptions))
  Requirement { conditions }
}

pub fn Alternatives.only(take requirement: Requirement) -> Alternatives {
  Alternatives { requirements: [requirement] }
}

// Adds another way to be met, and keeps only the weakest ones.
pub fn Alternatives.add(edit self, take added: Requirement) {
  claim every given: Callbacks {
    any_is_met(self, given) == (any_is_met(old self, given) or is_met(old added, given))
  }

  if @requirements.any(requirement => added.implies(requirement)) { return }
  @requirements.retain(requirement => not requirement.implies(added))
  @requirements.push(added)
}

// Returns the alternatives that are met when both are.
pub fn Alternatives.along_with(self, other: Alternatives) -> Alternatives {
  claim every given: Callbacks {
    any_is_met(result, given) == (any_is_met(self, given) and any_is_met(other, given))
  }

  var both = Alternatives {}
  for mine in @requirements {
    spec before = both
    for inner, theirs in other.requirements {
      invariant every given: Callbacks {
        any_is_met(both, given)
          == (any_is_met(before, given)
            or (is_met(mine, given)
              and any done in 0..inner { is_met(other.requirements[done], given) }))
      }

      both.add(mine.along_with(theirs))
    }
  }

  both
}
