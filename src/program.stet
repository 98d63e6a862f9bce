// A program whose names have been looked up. Effects, blocks and callbacks are numbered, and
// nothing nests: a statement refers to its inner blocks by number.
import ./exceptions { Exceptions }
import ./syntax { Name, Verb }

// Such as `write disk`. Only exceptions have parents.
pub data Effect { verb: Verb, target: Text, parent: Size? = none }

// A parent is an exception and comes before its children, so the hierarchy has no cycles.
pub data Effects { list: List<Effect> }
  where every id, effect in list {
    if effect.parent is some(parent) { parent < id and list[parent].verb is :throw }
  }

// `callbacks` are positions among the function's parameters.
pub data Promise { effects: List<Size>, callbacks: List<Size> }

// What a callback may do, as it was written. An exception stands for its descendants too.
pub data Limit { items: List<LimitItem> }
pub data LimitItem { effect: Size, at: Size }

pub data Parameter { name: Text, limit: Limit? }
pub data Function { name: Name, parameters: List<Parameter>, promise: Promise? }

pub data Caught { exception: Size, at: Size }
pub data Handler { names: List<Caught>, body: Size, rethrows: Bool }

// Every argument is a block. A function's name stands for a block that calls it.
pub type Operation =
  | effect(Size)
  | callback(Size)
  | call(callee: Size, arguments: List<Size>)
  | attempt(body: Size, handlers: List<Handler>)

pub data Statement { operation: Operation, at: Size }

// How a block was written, which only matters to messages. The blocks of a `try` have the role of
// the block around them.
pub type Role = body | extern_body | literal_argument | named_argument

// A block can call the parameters of the function that it's written in. If it's an argument,
// `argument_at` is where that begins.
pub data Block {
  function: Size,
  role: Role,
  statements: List<Statement>,
  argument_at: Size? = none,
}

// The body of function number n is block number n.
pub data Program { effects: Effects, functions: List<Function>, blocks: List<Block> }

pub spec fn belongs_to(program: Program, block: Size, function: Size) -> Bool {
  block < program.blocks.size and program.blocks[block].function == function
}

// Whether each block is marked with the function that it's written in, as the resolver leaves them.
pub spec fn is_well_scoped(program: Program) -> Bool {
  (every function in 0..program.functions.size { belongs_to(program, function, function) })
    and every block in program.blocks {
      every statement in block.statements {
        is_well_scoped_in(program, block.function, statement.operation)
      }
    }
}

pub spec fn is_well_scoped_in(program: Program, function: Size, operation: Operation) -> Bool {
  match operation {
    :effect(_) | :callback(_) => true
    :call(callee, arguments) => callee < program.functions.size
      and every argument in arguments { belongs_to(program, argument, function) }
    :attempt(body, handlers) => belongs_to(program, body, function)
      and every handler in handlers { belongs_to(program, handler.body, function) }
  }
}

pub fn Program.has_limits(self) -> Bool {
  @functions.any(function => function.parameters.any(parameter => parameter.limit is not none))
}

pub fn Effects.text(self, effect: Size) -> Text {
  "{@list[effect].verb.name} {@list[effect].target}"
}

pub fn Limit.effects(self) -> List<Size> { @items.map(item => item.effect) }

// Returns, for each effect, the place of the first item that allows it.
pub fn Limit.allowing_places(self, effects: Effects) -> List<Size?> {
  var places = List<Size?>.filled(effects.list.size, none)
  for item in reverse @items { places[item.effect] = item.at }
  for id, effect in effects.list {
    if effect.parent is some(parent) and places[parent] is some(inherited) {
      places[id] = min(places[id] else inherited, inherited)
    }
  }

  places
}

// Whether `effect` is `ancestor`, or descends from it.
pub spec fn descends(effects: Effects, effect: Int, ancestor: Int) -> Bool {
  claim if result { ancestor <= effect }
  claim if result and effect != ancestor {
    0 <= ancestor < effects.list.size and effects.list[ancestor].verb is :throw
  }

  decreases max(effect, 0)

  if effect == ancestor { return true }
  if not 0 <= effect < effects.list.size { return false }
  effects.list[effect].parent is some(parent) and descends(effects, parent, ancestor)
}

// Returns a flag for each effect: whether it's one of the ancestors, or descends from one. This
// takes one pass, where walking up from each effect would take as many as the hierarchy is deep.
//
// These are flags and not `Exceptions`, since promises and limits list reads and writes too, and
// since the pass looks up each parent in what it has marked so far. For exceptions alone, use
// `exceptions_under`.
pub fn Effects.families(self, ancestors: [Size]) -> List<Bool> {
  claim result.size == @list.size
  claim every ancestor in ancestors { ancestor < @list.size }
  claim every effect in 0..@list.size {
    result[effect] == any ancestor in ancestors { descends(self, effect, ancestor) }
  }

  var is_member = List.filled(@list.size, false)
  for ancestor in ancestors { is_member[ancestor] = true }
  exceptions = ancestors.filter(ancestor => @list[ancestor].verb is :throw)
  for effect in (exceptions.min() else @list.size)..@list.size {
    invariant every other in 0..@list.size {
      is_member[other]
        == if other < effect {
          any ancestor in ancestors { descends(self, other, ancestor) }
        } else {
          ancestors.has(other)
        }
    }

    if @list[effect].parent is some(parent) and is_member[parent] { is_member[effect] = true }
  }

  is_member
}

// Returns the exceptions that are one of the ancestors, or descend from one.
pub fn Effects.exceptions_under(self, ancestors: [Size]) -> Exceptions {
  claim every effect: Size {
    result.has(effect)
      == (effect < @list.size
        and @list[effect].verb is :throw
        and any ancestor in ancestors { descends(self, effect, ancestor) })
  }

  is_member = @families(ancestors)
  var members = List<Size>()
  first = ancestors.min() else @list.size
  for effect in first..@list.size {
    invariant every other: Size {
      members.has(other) == (other < effect and is_member[other] and @list[other].verb is :throw)
    }

    if is_member[effect] and @list[effect].verb is :throw { members.push(effect) }
  }

  Exceptions.of(members)
}

// Whether the effect is an exception that the handler names, or a descendant of one.
pub spec fn names_cover(effects: Effects, handler: Handler, effect: Size) -> Bool {
  effect < effects.list.size
    and effects.list[effect].verb is :throw
    and any name in handler.names { descends(effects, effect, name.exception) }
}

// An exception goes to the first handler whose names cover it.
pub spec fn goes_to(effects: Effects, handlers: [Handler], position: Int, effect: Size) -> Bool {
  0 <= position < handlers.size
    and names_cover(effects, handlers[position], effect)
    and every earlier in 0..position { not names_cover(effects, handlers[earlier], effect) }
}

pub spec fn is_removed(effects: Effects, handlers: [Handler], effect: Size) -> Bool {
  any position in 0..handlers.size {
    goes_to(effects, handlers, position, effect) and not handlers[position].rethrows
  }
}

// Whether `taken` has, for each handler, just the exceptions that go to it.
pub spec fn are_taken_by(effects: Effects, handlers: [Handler], taken: [Exceptions]) -> Bool {
  taken.size == handlers.size and every position, exceptions in taken {
    every effect: Size {
      exceptions.has(effect) == goes_to(effects, handlers, position, effect)
    }
  }
}

// Returns, for each handler, the exceptions that go to it, since no earlier one matches them.
pub fn Effects.taken_by(self, handlers: [Handler]) -> List<Exceptions> {
  claim are_taken_by(self, handlers, result)

  var taken = List<Exceptions>(), named_earlier = Exceptions.of([])
  for position, handler in handlers {
    invariant taken.size == position
    invariant every done, exceptions in taken {
      every effect: Size {
        exceptions.has(effect) == goes_to(self, handlers, done, effect)
      }
    }

    invariant every effect: Size {
      named_earlier.has(effect)
        == any done in 0..position { names_cover(self, handlers[done], effect) }
    }

    named = @exceptions_under(handler.names.map(name => name.exception))
    taken.push(named.without(named_earlier))
    named_earlier = named_earlier.union(named)
  }

  taken
}

// Returns the exceptions that don't get past the handlers.
pub fn Effects.removed_by(self, handlers: [Handler], taken: [Exceptions]) -> Exceptions {
  proved require are_taken_by(self, handlers, taken)
  claim every effect: Size { result.has(effect) == is_removed(self, handlers, effect) }

  // A handler removes only the exceptions that it names, and their descendants.
  claim every effect: Size {
    if result.has(effect) {
      effect < @list.size and @list[effect].verb is :throw and any handler in handlers {
        any name in handler.names { descends(self, effect, name.exception) }
      }
    }
  }

  var removed = Exceptions.of([])
  for position, handler in handlers {
    invariant every effect: Size {
      removed.has(effect) == any done in 0..position {
        goes_to(self, handlers, done, effect) and not handlers[done].rethrows
      }
    }

    if not handler.rethrows { removed = removed.union(taken[position]) }
  }

  removed
}

// Returns the blocks that the operation may run, apart from a callback.
pub fn Operation.blocks(self) -> List<Size> {
  match self {
    :effect(_) | :callback(_) => []
    :call(callee, arguments) => [callee] + arguments
    :attempt(body, handlers) => [body] + handlers.map(handler => handler.body)
  }
}
