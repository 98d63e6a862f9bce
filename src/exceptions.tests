// These span four words.
fn members(drawn: [u8]) -> List<Size> { drawn.map(each => Size(each)) }

test "a set has just its members" (drawn: List<u8>, tried: u8) {
  exceptions = Exceptions.of(members(drawn))
  for effect in 0..320 { expect exceptions.has(effect) == members(drawn).has(effect) }
  expect exceptions.members() == Set.of(members(drawn)).keys().sorted()
  expect exceptions.count() == Set.of(drawn).size
  expect exceptions.any(effect => effect > tried) == drawn.any(each => each > tried)
  expect exceptions.filter(effect => effect > tried)
    == Exceptions.of(members(drawn.filter(each => each > tried)))
  expect exceptions.is_empty() == drawn.is_empty()
}

test "sets with the same members are equal, however they were made" (a: List<u8>, b: List<u8>) {
  one = Exceptions.of(members(a))
  other = Exceptions.of(members(b))
  expect one.union(other) == Exceptions.of(members(a + b))
  expect one.without(other) == Exceptions.of(members(a.filter(each => not b.has(each))))
  expect one.intersection(other) == Exceptions.of(members(a.filter(each => b.has(each))))
  expect one.union(other).without(other) == one.without(other)
  expect one.has_all(other) == b.all(each => a.has(each))
  expect one.union(other).has_all(other)
}
