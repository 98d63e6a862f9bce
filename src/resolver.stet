// Looks up a file's names, checks its calls, and flattens its blocks.
import ./program { Block, Effects, Operation, Program, Role, Statement }
import ./syntax { Mistake, Name, Verb }

type Resolver {
  effects: Effects,
  effect_ids: Map<(Verb, Text), Size>,
  function_ids: Map<Text, Size>,
  parameter_counts: List<Size>,
  blocks: List<Block>,
}

// The function whose text is being resolved.
type Scope { function: Size, parameter_ids: Map<Text, Size> }

// Fails with the mistake that comes first in the file. Names are declared before any function is
// read, so a mistake in a declaration is put aside until the functions above it have been checked.
pub fn resolve(file: syntax.File) -> Program {
  var mistakes = List<Mistake>()
  effects = declare_effects(file, edit mistakes)
  function_names = file.functions.map(function => function.name)
  var resolver = Resolver {
    effects,
    effect_ids: Map.of_pairs(
      List.filled_by(effects.list.size, id => (effect_key(effects.list[id]), Size(id)))
    ),
    function_ids: number_names(function_names, "function", edit mistakes),
    parameter_counts: file.functions.map(function => Size(function.parameters.size)),
    // These places are kept for the functions' bodies.
    blocks: List.filled_by(file.functions.size, id => {
      Block { function: id, role: :body, statements: [] }
    }),
  }

  var functions = List<program.Function>()
  for id, function in file.functions {
    parameter_names = function.parameters.map(parameter => parameter.name)
    parameter_ids = number_names(parameter_names, "parameter", edit mistakes)
    defined = resolver.define(Scope { function: id, parameter_ids }, function) catch e {
      mistakes.push(e)
      break
    }

    functions.push(defined)
  }

  if mistakes.min_by(each => each.at) is some(first) { fail first }
  Program { effects, functions, blocks: take resolver.blocks }
}

fn effect_key(effect: program.Effect) -> (Verb, Text) { (effect.verb, effect.target) }

// Numbers the effects in the order that signatures list them: reads, writes, and then exceptions.
fn declare_effects(file: syntax.File, edit mistakes: List<Mistake>) -> Effects {
  _ = number_names(file.resources, "resource", edit mistakes)
  var list = List<program.Effect>()
  for verb in [Verb.read, Verb.write] {
    for resource in file.resources { list.push(program.Effect { verb, target: resource.text }) }
  }

  first_exception = list.size
  exception_names = file.exceptions.map(exception => exception.name)
  positions = number_names(exception_names, "exception", edit mistakes)
  for own_position, exception in file.exceptions {
    var effect = program.Effect { verb: :throw, target: exception.name.text }
    if exception.parent is some(parent) {
      match positions.get(parent.text) {
        some(position) if position < own_position => effect.parent = first_exception + position
        some(_) =>
          mistakes.push(mistake(parent, "has to be declared before the exceptions that extend it"))
        none => mistakes.push(undeclared("exception", parent))
      }
    }

    list.push(effect)
  }

  Effects { list }
}

// A name that's declared twice keeps its first number.
fn number_names(names: [Name], noun: Str, edit mistakes: List<Mistake>) -> Map<Text, Size> {
  var ids = Map<Text, Size>()
  for id, name in names {
    if ids.has(name.text) {
      mistakes.push(mistake(name, "is already the name of another {noun}"))
    } else {
      ids[name.text] = id
    }
  }

  ids
}

// This and its helpers stop at a mistake, so they have to look names up in the order of the text.
fn Resolver.define(edit self, scope: Scope, function: syntax.Function) -> program.Function {
  id = scope.function
  parameters = function.parameters.map(parameter => @parameter(parameter))
  var promise: program.Promise? = none
  match function.definition {
    :written(allowance, body) => {
      if allowance is some(allowed) { promise = @promise(scope, allowed) }
      statements = @statements(scope, :body, body)
      @blocks[id].statements = statements
    }
    :external(allowance) => {
      @blocks[id].statements = @extern_statements(scope, allowance)
      @blocks[id].role = :extern_body
    }
  }

  program.Function { name: function.name, parameters, promise }
}

fn Resolver.parameter(self, parameter: syntax.Parameter) -> program.Parameter {
  name = parameter.name.text
  written = parameter.limit else return program.Parameter { name, limit: none }
  items = written.map(effect => {
    program.LimitItem { effect: @effect_id(effect.verb, effect.target), at: effect.at }
  })

  program.Parameter { name, limit: program.Limit { items } }
}

fn Resolver.promise(self, scope: Scope, allowance: syntax.Allowance) -> program.Promise {
  var promise = program.Promise { effects: [], callbacks: [] }
  for item in allowance.items {
    match item {
      :effect(effect) => promise.effects.push(@effect_id(effect.verb, effect.target))
      :call(name) => promise.callbacks.push(scope.parameter_id(name))
    }
  }

  promise
}

// An extern function does all that it declares, and may throw any descendant of its exceptions.
fn Resolver.extern_statements(self, scope: Scope, allowance: syntax.Allowance) -> List<Statement> {
  var effects = List<Statement>(), calls = List<Statement>(), declared = Set<Size>()
  for item in allowance.items {
    match item {
      :effect(effect) => for id in @declared_by(effect) {
        if declared.add(id) {
          effects.push(Statement { operation: :effect(id), at: effect.at })
        }
      }
      :call(name) =>
        calls.push(Statement { operation: :callback(scope.parameter_id(name)), at: name.at })
    }
  }

  effects + calls
}

fn Resolver.declared_by(self, item: syntax.Effect) -> List<Size> {
  id = @effect_id(item.verb, item.target)
  if item.verb is :throw { @effects.exceptions_under([id]).members() } else { [id] }
}

fn Resolver.statements(
  edit self,
  scope: Scope,
  role: Role,
  body: [syntax.Statement],
) -> List<Statement> {
  var statements = List<Statement>()
  for statement in body { statements.push(@statement(scope, role, statement)) }
  statements
}

fn Resolver.statement(
  edit self,
  scope: Scope,
  role: Role,
  statement: syntax.Statement,
) -> Statement {
  match statement {
    :effect(effect) => Statement {
      operation: :effect(@effect_id(effect.verb, effect.target)),
      at: effect.at,
    }
    :call(callee, arguments) => Statement {
      operation: @call(scope, callee, arguments),
      at: callee.at,
    }
    :attempt(body, written_handlers) => {
      body_id = @add_block(scope, role, body)
      var handlers = List<program.Handler>()
      for handler in written_handlers { handlers.push(@handler(scope, role, handler)) }
      Statement { operation: :attempt(body_id, handlers), at: handlers[0].names[0].at }
    }
  }
}

fn Resolver.handler(
  edit self,
  scope: Scope,
  role: Role,
  handler: syntax.Handler,
) -> program.Handler {
  names = handler.names.map(name => {
    program.Caught { exception: @effect_id(:throw, name), at: name.at }
  })

  program.Handler { names, body: @add_block(scope, role, handler.body), rethrows: handler.rethrows }
}

// A parameter hides a function of the same name.
fn Resolver.call(edit self, scope: Scope, callee: Name, arguments: [syntax.Argument]) -> Operation {
  if scope.parameter_ids.get(callee.text) is some(parameter) {
    if not arguments.is_empty() {
      fail mistake(callee, "is a callback, and takes no arguments")
    }

    return :callback(parameter)
  }

  function = @function_ids.get(callee.text) else fail undeclared("function", callee)
  wanted = @parameter_counts[function]
  if arguments.size != wanted {
    count = wanted.with_noun("argument", "arguments")
    fail mistake(callee, "takes {count}, but is given {arguments.size}")
  }

  var blocks = List<Size>()
  for argument in arguments { blocks.push(@argument(scope, argument)) }
  :call(function, blocks)
}

fn Resolver.argument(edit self, scope: Scope, argument: syntax.Argument) -> Size {
  match argument {
    :block(body, at) => @add_block(scope, :literal_argument, body, argument_at: at)
    :named(name) => {
      if not scope.parameter_ids.has(name.text)
          and @function_ids.get(name.text) is some(function)
          and @parameter_counts[function] > 0 {
        fail mistake(name, "takes arguments, so pass a block: `fn \{ {name.text}(...) }`")
      }

      @add_block(scope, :named_argument, [syntax.Statement.call(name, [])], argument_at: name.at)
    }
  }
}

fn Resolver.add_block(
  edit self,
  scope: Scope,
  role: Role,
  body: [syntax.Statement],
  argument_at: Size? = none,
) -> Size {
  statements = @statements(scope, role, body)
  @blocks.push(Block { function: scope.function, role, statements, argument_at })
  @blocks.size - 1
}

fn Resolver.effect_id(self, verb: Verb, target: Name) -> Size {
  @effect_ids.get((verb, target.text)) else fail undeclared(verb.noun, target)
}

fn Scope.parameter_id(self, name: Name) -> Size {
  @parameter_ids.get(name.text) else fail undeclared("parameter", name)
}

fn undeclared(noun: Str, name: Name) -> Mistake {
  Mistake { message: "no {noun} is named `{name.text}`", at: name.at }
}

fn mistake(name: Name, complaint: Str) -> Mistake {
  Mistake { message: "`{name.text}` {complaint}", at: name.at }
}
