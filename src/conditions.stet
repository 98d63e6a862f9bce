// A handler only runs if it catches something, which can depend on what a callback throws. These
// are the conditions that say when.

// The callback at this position may throw one of the exceptions.
pub data Condition { callback: Size, exceptions: Set<Size> }

// Met if all of its conditions are, so the empty one is always met.
pub data Requirement { conditions: List<Condition> = [] }

// Met if any of its requirements is, so the empty one is never met.
pub data Alternatives { requirements: List<Requirement> = [] }

fn Condition.implies(self, other: Condition) -> Bool {
  @callback == other.callback and other.exceptions.has_all(@exceptions)
}

fn Requirement.includes(self, other: Condition) -> Bool {
  @conditions.any(condition => condition.implies(other))
}

pub fn Requirement.implies(self, other: Requirement) -> Bool {
  other.conditions.all(condition => @includes(condition))
}

// Returns the requirement that's met when both are.
pub fn Requirement.along_with(self, other: Requirement) -> Requirement {
  var both = copy self
  for added in other.conditions {
    if both.includes(added) { continue }
    both.conditions.retain(condition => not added.implies(condition))
    both.conditions.push(added)
  }

  both
}

pub fn Alternatives.only(take requirement: Requirement) -> Alternatives {
  Alternatives { requirements: [requirement] }
}

// Adds another way to be met, and keeps only the weakest ones.
pub fn Alternatives.add(edit self, take added: Requirement) {
  if @requirements.any(requirement => added.implies(requirement)) { return }
  @requirements.retain(requirement => not requirement.implies(added))
  @requirements.push(added)
}

// Returns the alternatives that are met when both are.
pub fn Alternatives.along_with(self, other: Alternatives) -> Alternatives {
  var both = Alternatives {}
  for mine in @requirements {
    for theirs in other.requirements { both.add(mine.along_with(theirs)) }
  }

  both
}
