// A source file as it was written, before its names are looked up.

// `at` is a byte offset into the source, here and everywhere else.
pub data Name { text: Text, at: Size }

// Why a file isn't a valid program.
pub data Mistake { message: Text, at: Size }

pub table Verb | noun: Str   | third_person: Str {
  read         | "resource"  | "reads"
  write        | "resource"  | "writes"
  throw        | "exception" | "throws"
}

pub data Effect { verb: Verb, target: Name, at: Size }

pub type Statement =
  | effect(Effect)
  | call(callee: Name, arguments: List<Argument>)
  | attempt(body: List<Statement>, handlers: List<Handler>)

pub type Argument = named(Name) | block(body: List<Statement>, at: Size)

pub data Handler { names: List<Name>, body: List<Statement>, rethrows: Bool }

pub type Item = effect(Effect) | call(Name)

// The list after `only` or `may`. `pure` is the empty list.
pub data Allowance { items: List<Item> = [] }

pub type Definition = written(promise: Allowance?, body: List<Statement>) | external(Allowance)

// The limit is the list after `only`, or the empty list for `pure`.
pub data Parameter { name: Name, limit: List<Effect>? }

pub data Function { name: Name, parameters: List<Parameter>, definition: Definition }
pub data Exception { name: Name, parent: Name? }

pub data File {
  resources: List<Name> = [],
  exceptions: List<Exception> = [],
  functions: List<Function> = [],
}
