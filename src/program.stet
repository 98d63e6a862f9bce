// A program whose names have been looked up. Effects, blocks and callbacks are numbered, and
// nothing nests: a statement refers to its inner blocks by number.
import ./syntax { Name, Verb }

// Such as `write disk`. Only exceptions have parents.
pub data Effect { verb: Verb, target: Text, parent: Size? = none }

// A parent comes before its children, so the hierarchy has no cycles.
pub data Effects { list: List<Effect> }
  where every id, effect in list {
    if effect.parent is some(parent) { parent < id }
  }

// `callbacks` are positions among the function's parameters.
pub data Promise { effects: List<Size>, callbacks: List<Size> }

pub data Function { name: Name, parameters: List<Text>, promise: Promise? }

pub data Caught { exception: Size, at: Size }
pub data Handler { names: List<Caught>, body: Size, rethrows: Bool }

// Every argument is a block. A function's name stands for a block that calls it.
pub type Operation =
  | effect(Size)
  | callback(Size)
  | call(callee: Size, arguments: List<Size>)
  | attempt(body: Size, handlers: List<Handler>)

pub data Statement { operation: Operation, at: Size }

// How a block was written, which only matters to messages. The blocks of a `try` have the role of
// the block around them.
pub type Role = body | extern_body | literal_argument | named_argument

// A block can call the parameters of the function that it's written in.
pub data Block { function: Size, role: Role, statements: List<Statement> }

// The body of function number n is block number n.
pub data Program { effects: Effects, functions: List<Function>, blocks: List<Block> }

pub fn Effects.text(self, effect: Size) -> Text {
  "{@list[effect].verb.name} {@list[effect].target}"
}

// Whether `effect` is `ancestor`, or descends from it.
pub spec fn descends(effects: Effects, effect: Int, ancestor: Int) -> Bool {
  claim if result { ancestor <= effect }
  decreases max(effect, 0)

  if effect == ancestor { return true }
  if not 0 <= effect < effects.list.size { return false }
  effects.list[effect].parent is some(parent) and descends(effects, parent, ancestor)
}

pub fn Effects.is_a(self, effect: Size, ancestor: Size) -> Bool {
  claim result == descends(self, effect, ancestor)

  var current = effect
  while current > ancestor { current = @list[current].parent else return false }

  current == ancestor
}

// Returns the effect and its descendants.
pub fn Effects.family(self, ancestor: Size) -> List<Size> {
  var family: List<Size> = [ancestor]
  if @list[ancestor].verb is not :throw { return family }
  for effect in ancestor + 1..@list.size {
    if @is_a(effect, ancestor) { family.push(effect) }
  }

  family
}

// Whether the effect is an exception that the handler names, or a descendant of one.
pub spec fn names_cover(effects: Effects, handler: Handler, effect: Size) -> Bool {
  effect < effects.list.size
    and effects.list[effect].verb is :throw
    and any name in handler.names { descends(effects, effect, name.exception) }
}

// An exception goes to the first handler whose names cover it.
pub spec fn goes_to(effects: Effects, handlers: [Handler], position: Int, effect: Size) -> Bool {
  0 <= position < handlers.size
    and names_cover(effects, handlers[position], effect)
    and every earlier in 0..position { not names_cover(effects, handlers[earlier], effect) }
}

pub spec fn is_removed(effects: Effects, handlers: [Handler], effect: Size) -> Bool {
  any position in 0..handlers.size {
    goes_to(effects, handlers, position, effect) and not handlers[position].rethrows
  }
}

fn Effects.matches(self, handler: Handler, effect: Size) -> Bool {
  claim result == names_cover(self, handler, effect)

  @list[effect].verb is :throw and handler.names.any(name => @is_a(effect, name.exception))
}

// Returns the exceptions that go to the handler at `position`, since no earlier one matches them.
pub fn Effects.taken_by(self, handlers: [Handler], position: Size) -> Set<Size> {
  claim every effect: Size {
    result.has(effect) == goes_to(self, handlers, position, effect)
  }

  var taken = Set<Size>()
  for effect in 0..@list.size {
    if @handler_for(handlers, effect) == position { taken.add(effect) }
  }

  taken
}

// Returns the exceptions that don't get past the handlers.
pub fn Effects.removed_by(self, handlers: [Handler]) -> Set<Size> {
  claim every effect: Size { result.has(effect) == is_removed(self, handlers, effect) }

  // A handler removes only the exceptions that it names, and their descendants.
  claim every effect in result {
    effect < @list.size and @list[effect].verb is :throw and any handler in handlers {
      any name in handler.names { descends(self, effect, name.exception) }
    }
  }

  var removed = Set<Size>()
  for effect in 0..@list.size {
    invariant every other: Size {
      removed.has(other) == (other < effect and is_removed(self, handlers, other))
    }

    if @handler_for(handlers, effect) is some(position) and not handlers[position].rethrows {
      removed.add(effect)
    }
  }

  removed
}

fn Effects.handler_for(self, handlers: [Handler], effect: Size) -> Size? {
  claim every position: Size {
    (result == position) == goes_to(self, handlers, position, effect)
  }

  handlers.find_where(handler => @matches(handler, effect))
}

// Returns the blocks that the operation may run, apart from a callback.
pub fn Operation.blocks(self) -> List<Size> {
  match self {
    :effect(_) | :callback(_) => []
    :call(callee, arguments) => [callee] + arguments
    :attempt(body, handlers) => [body] + handlers.map(handler => handler.body)
  }
}
