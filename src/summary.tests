fn always(take action: Action) -> Term {
  Term { action, requirement: Requirement {}, trail: Trail { at: 0, end: 0 } }
}

fn calls_catching(caught: [Size]) -> Term { always(:callback(0, Exceptions.of(caught))) }

fn throws(exceptions: [Size]) -> Requirement {
  Requirement { conditions: [Condition { callback: 0, exceptions: Exceptions.of(exceptions) }] }
}

fn summary_of(terms: [Term]) -> Summary {
  var summary = Summary.new()
  for term in terms { summary.add(term) }
  summary
}

test "an effect covers the same effect under a stronger requirement" {
  sometimes = Term { ..always(:effect(1)), requirement: throws([2]) }
  expect summary_of([always(:effect(1)), sometimes]).terms.size == 1
  expect not summary_of([sometimes]).covers(always(:effect(1)))
  expect not summary_of([always(:effect(0))]).covers(calls_catching([]))
}

test "two calls of a callback together let out whatever either does" {
  expect summary_of([calls_catching([1]), calls_catching([2])]).covers(calls_catching([]))
  both = summary_of([calls_catching([1, 2]), calls_catching([2, 3])])
  expect both.covers(calls_catching([2])) and not both.covers(calls_catching([1, 3]))
}

test "a block throws what it names, and what its callback's handlers leave" {
  summary = summary_of([always(:effect(1)), calls_catching([2])])
  expect summary.when_throws(Exceptions.of([1, 3])) == Alternatives.only(Requirement {})
  expect summary.when_throws(Exceptions.of([2, 3])) == Alternatives.only(throws([3]))
  expect summary.when_throws(Exceptions.of([2])) == Alternatives {}
}
