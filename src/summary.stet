// What a block may do, in terms of its function's callbacks. Each call fills in its own callbacks,
// which is what keeps one caller's effects away from another.
import ./conditions { Alternatives, Condition, Requirement, any_is_met, is_met }
import ./exceptions { Exceptions }
import ./meaning { Callbacks, Deed, callback_deeds, own_deed }

pub type Action =
  | effect(Size)
  | callback(position: Size, caught: Exceptions)  // whatever it does, apart from what's caught

// The block may take the action if the requirement is met.
pub data Term { action: Action, requirement: Requirement, trail: Trail }

// Terms are only ever added, so an id stays valid, and a trail always leads to older terms.
pub data TermId { block: Size, position: Size }

// Why a term holds: the first step of its chain of calls, and where the rest is.
pub type Link =
  | direct
  | call(callee: TermId)
  | call_back(callee: TermId, argument: TermId)
  | handler(names: Frozen<List<Size>>, body: TermId)

// `length` counts the chain's steps. It's only used to prefer short chains, so it may saturate.
// `end` is the place of the action itself.
pub data Trail { at: Size, end: Size, link: Link = :direct, length: Int = 1 }

// Terms with different subjects never cover one another.
pub type Subject = effect(Size) | callback(Size)

// How much a look at a statement has to find: all of its terms, or only those that it didn't have
// yet at an earlier visit of its block. The agenda numbers the visits in order.
pub type Look = full | since(visit: Size)

// A recursion looks at a summary in every round, so it mustn't have to go over all of the terms.
// `certain` has the position of each effect that has no requirement, and `dependent` and
// `by_subject` those of the other terms. `visits` has the number of the visit that added each term.
pub type Summary {
  pub readonly terms: List<Term>,
  certain: Map<Size, Size>,
  pub readonly dependent: List<Size>,
  by_subject: Map<Subject, List<Size>>,
  visits: List<Size>,
}
  claim every effect, position in @certain {
    position < @terms.size and @terms[position].certain_effect() == effect
  }

  claim every position, term in @terms {
    @dependent.has(position) or (term.certain_effect() is some(effect) and @certain.has(effect))
  }

pub spec fn has_deed(action: Action, given: Callbacks, deed: Deed) -> Bool {
  match action {
    :effect(own) => deed == own_deed(own)
    :callback(position, caught) =>
      callback_deeds(given, position).has(deed) and not caught.has(deed.effect)
  }
}

pub spec fn predicts(term: Term, given: Callbacks, deed: Deed) -> Bool {
  is_met(term.requirement, given) and has_deed(term.action, given, deed)
}

// Whether a block with these terms is said to do the deed, when it's given these callbacks.
pub spec fn any_predicts(terms: [Term], given: Callbacks, deed: Deed) -> Bool {
  any term in terms { predicts(term, given, deed) }
}

pub fn Action.subject(self) -> Subject {
  match self {
    :effect(effect) => :effect(effect)
    :callback(position, _) => :callback(position)
  }
}

pub fn Subject.effect_id(self) -> Size? {
  if self is :effect(effect) { effect } else { none }
}

// Returns what's left of the action once the exceptions have been caught.
pub fn Action.without(self, exceptions: Exceptions) -> Action? {
  claim every given: Callbacks, deed: Deed {
    (result is some(rest) and has_deed(rest, given, deed))
      == (has_deed(self, given, deed) and not exceptions.has(deed.effect))
  }

  match self {
    :effect(effect) => if exceptions.has(effect) { none } else { :effect(effect) }
    :callback(position, caught) => :callback(position, caught.union(exceptions))
  }
}

// Returns the term's effect, if that happens whatever the callbacks do.
fn Term.certain_effect(self) -> Size? {
  if @requirement.conditions.is_empty() and @action is :effect(effect) { effect } else { none }
}

pub fn Summary.new() -> Summary {
  Summary { terms: [], certain: Map(), dependent: [], by_subject: Map(), visits: [] }
}

pub fn Summary.end_visit(edit self, visit: Size) { @visits.grow_to(@terms.size, visit) }

// Returns how many of the terms, from the first on, the look can take as already seen.
pub fn Summary.seen_count(self, look: Look) -> Size {
  claim if look is :full { result == 0 }

  match look {
    :full => 0
    :since(visit) => @visits.partition_point(earlier => earlier < visit)
  }
}

pub fn Summary.has_unseen(self, look: Look) -> Bool { @seen_count(look) < @terms.size }

// Whether the summary already allows all that the term does.
pub fn Summary.covers(self, term: Term) -> Bool {
  claim every given: Callbacks, deed: Deed {
    if result and predicts(term, given, deed) { any_predicts(@terms, given, deed) }
  }

  if term.action is :effect(effect) and @certain.has(effect) { return true }
  candidates = @by_subject.get(term.action.subject()) else return false
  match term.action {
    :effect(_) => candidates.any(at => @terms[at].applies_whenever(term))
    // The terms count together, or there could be one for each subset of the exceptions.
    :callback(_, caught) => {
      first = candidates.first_where(at => @terms[at].applies_whenever(term)) else return false
      :callback(_, first_caught) = @terms[first].action else panic("a subject has one kind")
      not first_caught.without(caught).any(exception => {
        not candidates.any(at => @terms[at].applies_whenever(term) and @terms[at].passes(exception))
      })
    }
  }
}

fn Term.applies_whenever(self, other: Term) -> Bool {
  @action.subject() == other.action.subject() and other.requirement.implies(@requirement)
}

fn Term.passes(self, exception: Size) -> Bool {
  @action is :callback(_, caught) and not caught.has(exception)
}

pub fn Summary.add(edit self, take term: Term) {
  claim every given: Callbacks, deed: Deed {
    any_predicts(@terms, given, deed)
      == (any_predicts(old @terms, given, deed) or predicts(old term, given, deed))
  }

  if @covers(term) { return }
  if term.certain_effect() is some(effect) {
    @certain[effect] = @terms.size
  } else {
    @dependent.push(@terms.size)
    @by_subject.get_or_insert(term.action.subject(), []).push(@terms.size)
  }

  @terms.push(term)
}

pub fn Summary.add_all(edit self, added: [Term]) {
  claim every given: Callbacks, deed: Deed {
    any_predicts(@terms, given, deed)
      == (any_predicts(old @terms, given, deed) or any_predicts(added, given, deed))
  }

  for term in added { @add(term) }
}

// Returns the terms that the summary doesn't cover.
pub fn Summary.uncovered(self, take terms: List<Term>) -> List<Term> {
  claim every given: Callbacks, deed: Deed {
    if any_predicts(result, given, deed) { any_predicts(old terms, given, deed) }
  }

  claim every given: Callbacks, deed: Deed {
    if result.is_empty() and any_predicts(old terms, given, deed) {
      any_predicts(@terms, given, deed)
    }
  }

  terms.retain(term => not @covers(term))
  terms
}

// Returns when the block may throw one of the exceptions.
pub fn Summary.when_throws(self, exceptions: Exceptions) -> Alternatives {
  claim every given: Callbacks {
    any_is_met(result, given) == any deed: Deed {
      exceptions.has(deed.effect) and any_predicts(@terms, given, deed)
    }
  }

  @when_throws_up_to(@terms.size, exceptions)
}

// Whether the unseen terms add a way for the block to throw one of the exceptions.
pub fn Summary.throws_more(self, exceptions: Exceptions, look: Look) -> Bool {
  @has_unseen(look)
    and @when_throws_up_to(@seen_count(look), exceptions) != @when_throws(exceptions)
}

// Returns when the block may throw one of the exceptions, going by its `count` oldest terms alone.
fn Summary.when_throws_up_to(self, count: Size, exceptions: Exceptions) -> Alternatives {
  claim every given: Callbacks {
    if any_is_met(result, given) {
      any deed: Deed {
        exceptions.has(deed.effect) and any_predicts(@terms, given, deed)
      }
    }
  }

  claim every given: Callbacks, deed: Deed {
    if count == @terms.size and exceptions.has(deed.effect) and any_predicts(@terms, given, deed) {
      any_is_met(result, given)
    }
  }

  prove every given: Callbacks {
    every effect, position in @certain { predicts(@terms[position], given, own_deed(effect)) }
  }

  is_certain = if exceptions.count() < @certain.size {
    exceptions.any(effect => @certain.get(effect) is some(position) and position < count)
  } else {
    @certain.any((effect, position) => position < count and exceptions.has(effect))
  }

  if is_certain { return Alternatives.only(Requirement {}) }
  var alternatives = Alternatives {}
  for at, position in @dependent {
    invariant every given: Callbacks {
      any_is_met(alternatives, given) == any done in 0..at {
        @dependent[done] < count and @dependent[done] < @terms.size and any deed: Deed {
          exceptions.has(deed.effect) and predicts(@terms[@dependent[done]], given, deed)
        }
      }
    }

    if position < count and @terms[position].when_throws(exceptions) is some(requirement) {
      alternatives.add(requirement)
    }
  }

  alternatives
}

fn Term.when_throws(self, exceptions: Exceptions) -> Requirement? {
  claim every given: Callbacks {
    (result is some(requirement) and is_met(requirement, given))
      == any deed: Deed { exceptions.has(deed.effect) and predicts(self, given, deed) }
  }

  match @action {
    :effect(effect) => {
      prove every given: Callbacks { has_deed(@action, given, own_deed(effect)) }
      if exceptions.has(effect) { @requirement } else { none }
    }
    :callback(position, caught) => {
      escaping = exceptions.without(caught)
      if escaping.is_empty() { return none }
      var requirement = copy @requirement
      requirement.add(Condition { callback: position, exceptions: escaping })
      requirement
    }
  }
}
