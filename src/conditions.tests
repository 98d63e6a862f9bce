fn throws(callback: Size, exceptions: [Size]) -> Requirement {
  Requirement { conditions: [Condition { callback, exceptions: Exceptions.of(exceptions) }] }
}

test "a requirement implies one with more exceptions, for the same callback" {
  expect throws(0, [1]).implies(throws(0, [1, 2])) and throws(0, [1]).implies(Requirement {})
  expect not throws(0, [1, 2]).implies(throws(0, [1]))
  expect not throws(0, [1]).implies(throws(1, [1]))
}

test "two requirements together keep the stronger conditions" {
  expect throws(0, [1, 2]).along_with(throws(0, [1])) == throws(0, [1])
  expect throws(0, [1]).along_with(throws(0, [1, 2])) == throws(0, [1])
  expect throws(0, [1]).along_with(throws(0, [2])).conditions.size == 2
}

test "alternatives keep the weaker requirements" {
  var alternatives = Alternatives.only(throws(0, [1]))
  alternatives.add(throws(1, [1]))
  alternatives.add(throws(0, [1, 2]))
  alternatives.add(throws(0, [2]))
  expect alternatives.requirements == [throws(1, [1]), throws(0, [1, 2])]
  expect alternatives.along_with(Alternatives {}) == Alternatives {}
  expect alternatives.along_with(alternatives) == alternatives
}
