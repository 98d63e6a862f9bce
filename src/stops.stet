// Decides where a chain stops, and leaves the reader to read on at another function's error.
import ./summary { Subject }

// `reported` has the effects that each broken promise is reported for, sorted, by its function.
//
// If a block's chain for an effect has been stopped, `onward` has a function whose error the reader
// comes to by reading on, by that block and effect. A function's body has the function's number.
pub type Stops { reported: Map<Size, List<Size>>, onward: Map<(Size, Size), Size> }

pub fn Stops.new() -> Stops { Stops { reported: Map(), onward: Map() } }

// All broken promises have to be added before any chain is stopped, since it may stop at one that's
// printed later.
pub fn Stops.add_broken_promise(edit self, function: Size, subjects: [Subject]) {
  @reported[function] = subjects.filter_map(subject => subject.effect_id()).sorted()
}

fn Stops.is_reported(self, function: Size, subjects: [Subject]) -> Bool {
  effects = @reported.get(function) else return false
  subjects.all(subject => {
    :effect(effect) = subject else return false
    effects.get(effects.partition_point(each => each < effect)) == effect
  })
}

// Stops the block's chain for the subjects at a call of the function, or returns false if it has to
// go on. It does if reading on would lead back to it, since then no error would show the effect.
pub fn Stops.try_stop(edit self, block: Size, subjects: [Subject], function: Size) -> Bool {
  // The reader is never sent to a function that has no error for one of the effects.
  claim if result {
    every subject in subjects {
      subject is :effect(effect)
        and @reported.get(function) is some(effects)
        and effects.has(effect)
    }
  }

  if not @is_reported(function, subjects) { return false }
  effects = subjects.filter_map(subject => subject.effect_id())
  for effect in effects {
    if @read_on(function, effect) == block { return false }
  }

  for effect in effects { @onward[(block, effect)] = function }
  true
}

// Returns the last function that the stops so far lead to, and shortens the way for the next time.
fn Stops.read_on(edit self, function: Size, effect: Size) -> Size {
  var passed = List<Size>(), last = function
  while @onward.get((last, effect)) is some(next) {
    passed.push(last)
    last = next
  }

  for each in passed { @onward[(each, effect)] = last }
  last
}
