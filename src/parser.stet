// Reads source text by recursive descent. README.md has the grammar.
import scan { Scanner }
import ./syntax { Allowance, Argument, Effect, Handler, Mistake, Name, Statement, Verb }

// The parser and the resolver recurse once for each block, and have to fit on the stack.
const max_nesting = 1000

const word_bytes = ascii_set_where(c => c is 'a'..='z' | 'A'..='Z' | '0'..='9' | '_')

const keywords: List<Text> = [
  "call", "catch", "exception", "extends", "extern", "fn", "may", "only", "pure", "read",
  "resource", "rethrow", "throw", "try", "write",
]

pub fn parse(source: Str) -> syntax.File {
  var input = scan.new(source, scan.Comments { line: "//" }), file = syntax.File {}
  while input.skip_to_token() is not none {
    if eat_keyword(edit input, "resource") {
      file.resources.append(parse_names(edit input))
    } else if eat_keyword(edit input, "exception") {
      names = parse_names(edit input)
      parent = if eat_keyword(edit input, "extends") { some(parse_name(edit input)) } else { none }
      for name in names { file.exceptions.push(syntax.Exception { name, parent }) }
    } else if eat_keyword(edit input, "extern") {
      if not eat_keyword(edit input, "fn") { fail expected(input, "`fn`") }
      file.functions.push(parse_extern(edit input))
    } else if eat_keyword(edit input, "fn") {
      file.functions.push(parse_function(edit input))
    } else if not input.eat(";") {
      fail expected(input, "`resource`, `exception`, `extern` or `fn`")
    }
  }

  file
}

fn parse_extern(edit input: Scanner) -> syntax.Function {
  name = parse_name(edit input)
  parameters = parse_parenthesized(edit input, (edit rest) => parse_parameter(edit rest))
  allowance = parse_allowance(edit input, "may") else fail expected(input, "`pure` or `may`")
  syntax.Function { name, parameters, definition: :external(allowance) }
}

fn parse_function(edit input: Scanner) -> syntax.Function {
  name = parse_name(edit input)
  parameters = parse_parenthesized(edit input, (edit rest) => parse_parameter(edit rest))
  promise = parse_allowance(edit input, "only")
  syntax.Function { name, parameters, definition: :written(promise, parse_block(edit input, 1)) }
}

fn parse_parameter(edit input: Scanner) -> syntax.Parameter {
  name = parse_name(edit input)
  syntax.Parameter { name, limit: parse_limit(edit input) }
}

// Reads `pure`, or `only` and a list of effects. Returns none if neither comes next.
fn parse_limit(edit input: Scanner) -> List<Effect>? {
  var limit = List<Effect>()
  if input.skip_to_token() is some(',' | ')') { return none }  // This is the usual case.
  if eat_keyword(edit input, "pure") { return limit }
  if not eat_keyword(edit input, "only") { return none }
  loop {
    limit.push(parse_effect(edit input) else fail expected(input, "`read`, `write` or `throw`"))

    // A comma may also lead to the next parameter, but that can't begin with a keyword.
    var ahead = copy input
    if not ahead.eat_token(",") or not keywords.has(next_word(ahead)) { return limit }
    expect_token(edit input, ",")
  }
}

// Reads `pure`, or `keyword` and a list. Returns none if neither comes next.
fn parse_allowance(edit input: Scanner, keyword: Str) -> Allowance? {
  var allowance = Allowance {}
  if eat_keyword(edit input, "pure") { return allowance }
  if not eat_keyword(edit input, keyword) { return none }
  loop {
    if parse_effect(edit input) is some(effect) {
      allowance.items.push(:effect(effect))
    } else if eat_keyword(edit input, "call") {
      allowance.items.push(:call(parse_name(edit input)))
    } else {
      fail expected(input, "`read`, `write`, `throw` or `call`")
    }

    if not input.eat_token(",") { return allowance }
  }
}

fn parse_effect(edit input: Scanner) -> Effect? {
  at = next_offset(edit input)
  for verb in Verb.all {
    if eat_keyword(edit input, verb.name) {
      return Effect { verb, target: parse_name(edit input), at }
    }
  }

  none
}

fn parse_block(edit input: Scanner, depth: Int) -> List<Statement> {
  statements = parse_open_block(edit input, depth)
  at = next_offset(edit input)
  if eat_keyword(edit input, "rethrow") {
    fail Mistake { message: "`rethrow` can only be the last statement of a handler", at }
  }

  expect_token(edit input, "}")
  statements
}

// Reads a block up to its closing brace or a `rethrow`, and leaves that unread.
fn parse_open_block(edit input: Scanner, depth: Int) -> List<Statement> {
  at = next_offset(edit input)
  expect_token(edit input, "\{")
  if depth > max_nesting {
    fail Mistake { message: "blocks are nested more than {max_nesting} deep", at }
  }

  var statements = List<Statement>()
  while input.skip_to_token() is some(byte) and byte != '}' and next_word(input) != "rethrow" {
    if not input.eat(";") { statements.push(parse_statement(edit input, depth)) }
  }

  statements
}

fn parse_statement(edit input: Scanner, depth: Int) -> Statement {
  if parse_effect(edit input) is some(effect) { return :effect(effect) }
  if eat_keyword(edit input, "try") {
    body = parse_block(edit input, depth + 1)
    var handlers = List<Handler>()
    while eat_keyword(edit input, "catch") { handlers.push(parse_handler(edit input, depth + 1)) }
    if handlers.is_empty() { fail expected(input, "`catch`") }
    return :attempt(body, handlers)
  }

  if not is_name(next_word(input)) { fail expected(input, "a statement or `}`") }
  callee = parse_name(edit input)
  :call(callee, parse_parenthesized(edit input, (edit rest) => parse_argument(edit rest, depth)))
}

fn parse_handler(edit input: Scanner, depth: Int) -> Handler {
  names = parse_names(edit input)
  body = parse_open_block(edit input, depth)
  rethrows = eat_keyword(edit input, "rethrow")
  _ = input.eat_token(";")
  expect_token(edit input, "}")
  Handler { names, body, rethrows }
}

fn parse_argument(edit input: Scanner, depth: Int) -> Argument {
  at = next_offset(edit input)
  if eat_keyword(edit input, "fn") { return :block(parse_block(edit input, depth + 1), at) }
  :named(parse_name(edit input))
}

fn parse_parenthesized<T>(
  edit input: Scanner,
  parse_item: fn(edit Scanner) -> T fails Mistake,
) -> List<T> {
  expect_token(edit input, "(")
  var items = List<T>()
  while not input.eat_token(")") {
    items.push(parse_item(edit input))
    if not input.eat_token(",") and input.skip_to_token() != ')' {
      fail expected(input, "`,` or `)`")
    }
  }

  items
}

fn parse_names(edit input: Scanner) -> List<Name> {
  var names: List<Name> = [parse_name(edit input)]
  while input.eat_token(",") { names.push(parse_name(edit input)) }
  names
}

fn parse_name(edit input: Scanner) -> Name {
  at = next_offset(edit input)
  if not is_name(next_word(input)) { fail expected(input, "a name") }
  Name { text: input.eat_while(word_bytes), at }
}

fn is_name(word: Str) -> Bool {
  word.get(0) is some(first) and not first.is_digit() and not keywords.has(word)
}

fn eat_keyword(edit input: Scanner, keyword: Str) -> Bool { input.eat_keyword(keyword, word_bytes) }

fn expect_token(edit input: Scanner, token: Str) {
  if not input.eat_token(token) { fail expected(input, "`{token}`") }
}

fn next_offset(edit input: Scanner) -> Size {
  _ = input.skip_to_token()
  input.offset()
}

fn next_word(input: Scanner) -> Str {
  var ahead = input
  ahead.eat_word(word_bytes)
}

fn expected(input: Scanner, wanted: Str) -> Mistake {
  var ahead = input
  at = next_offset(edit ahead)
  word = next_word(ahead)
  found = match ahead.peek() {
    none => "the end of the file"
    some(_) if keywords.has(word) => "the keyword `{word}`"
    some(_) if not word.is_empty() => "`{word}`"
    some('!'..='~') => "`{ahead.rest[..1]}`"
    some(other) => "the character U+{Int(other).hex(4).upper_ascii()}"
  }

  Mistake { message: "expected {wanted}, but found {found}", at }
}
