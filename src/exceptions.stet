// A set of exceptions. One `catch` can cover thousands, and every effect of its handler then has
// that set in its condition. So copies share their memory, and sets are compared a word at a time.
//
// The library's BitSet can't be a key, and would take room for all of the reads and writes, whose
// numbers come first.

// Exception n is bit n % 64 of word n / 64. `words` has those from word `start` on. Its first and
// last are never zero, so equal sets are stored alike.
pub type Exceptions { start: Size, words: Frozen<List<u64>> }

pub Exceptions is Equal

// The order means nothing, but lets a requirement's conditions be sorted.
pub Exceptions is Ordered

pub fn Exceptions.of(members: [Size]) -> Exceptions {
  claim every effect: Size { result.has(effect) == members.has(effect) }

  start = (members.min() else 0) / 64
  var words = List<u64>()
  for member in members {
    words.grow_to(member / 64 - start + 1, 0)
    words[member / 64 - start] |= u64(1) << (member % 64)
  }

  Exceptions { start, words: Frozen.of(words) }
}

fn Exceptions.word(self, at: Int) -> u64 { @words.get(at - @start) else 0 }

fn Exceptions.end(self) -> Int { @start + @words.size }

pub fn Exceptions.has(self, effect: Size) -> Bool { (@word(effect / 64) >> (effect % 64)) & 1 == 1 }

pub fn Exceptions.is_empty(self) -> Bool { @words.all(word => word == 0) }

pub fn Exceptions.count(self) -> Int { @words.sum(word => word.count_ones()) }

pub fn Exceptions.any(self, is_wanted: fn(Size) -> Bool) -> Bool {
  claim result == any effect: Size { @has(effect) and is_wanted(effect) }

  for at in @start..@end() {
    if @word(at) == 0 { continue }
    for effect in 64 * at..64 * (at + 1) {
      if @has(effect) and is_wanted(effect) { return true }
    }
  }

  false
}

// Returns them in order.
pub fn Exceptions.members(self) -> List<Size> {
  var members = List<Size>()
  for at, word in @words {
    var rest = word
    while rest != 0 {
      members.push(64 * (@start + at) + rest.trailing_zeros())
      rest &= rest - 1
    }
  }

  members
}

pub fn Exceptions.filter(self, is_kept: fn(Size) -> Bool) -> Exceptions {
  Exceptions.of(@members().filter(is_kept))
}

pub fn Exceptions.has_all(self, other: Exceptions) -> Bool {
  claim every effect: Size {
    if result and other.has(effect) { @has(effect) }
  }

  for at, word in other.words {
    if word & ~@word(other.start + at) != 0 { return false }
  }

  true
}

pub fn Exceptions.union(self, other: Exceptions) -> Exceptions {
  claim every effect: Size { result.has(effect) == (@has(effect) or other.has(effect)) }

  if @has_all(other) { return self }
  if other.has_all(self) { return other }
  start = min(@start, other.start)
  words = List.filled_by(max(@end(), other.end()) - start, at => {
    @word(start + at) | other.word(start + at)
  })

  Exceptions { start, words: Frozen.of(words) }
}

pub fn Exceptions.intersection(self, other: Exceptions) -> Exceptions { @without(@without(other)) }

pub fn Exceptions.without(self, other: Exceptions) -> Exceptions {
  claim every effect: Size {
    result.has(effect) == (@has(effect) and not other.has(effect))
  }

  if other.is_empty() { return self }
  words = List.filled_by(@words.size, at => @words[at] & ~other.word(@start + at))
  first = words.find_where(word => word != 0) else return Exceptions.of([])
  last = words.find_last_where(word => word != 0) else panic("one of the words isn't zero")
  Exceptions { start: @start + first, words: Frozen.of(copy words[first..last + 1]) }
}
