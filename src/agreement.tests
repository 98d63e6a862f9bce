// Checks whole reports against the model, on generated programs.
import ./model { Deed, Idle, Model, callbacks_throwing, worst_callbacks }
import ./parser
import ./reader { Condition }
import ./replay { replay }
import ./report
import ./resolver
import ./samples { Routine, effect_name, first_exception }
import ./source { Source }

fn printed_report(text: Str) -> Text {
  var output = ""
  source = Source("f", text)
  program = resolver.resolve(parser.parse(source.text()))
  _ = report.write_report(source, program, line => output.add("{line}\n"))
  output
}

// Returns the ways for the callbacks to throw `most` exceptions or fewer in all, and the way in
// which they throw everything.
fn mixes_of_callbacks(arity: Int, most: Int) -> List<List<List<Deed>>> {
  var mixes: List<List<Deed>> = [[]]
  for deed in worst_callbacks(arity).flat_map(deeds => deeds) {
    if deed.effect < first_exception { continue }
    mixes.append(mixes.filter(mix => mix.size < most).map(mix => mix + [deed]))
  }

  mixes.map(mix => callbacks_throwing(arity, mix)) + [worst_callbacks(arity)]
}

fn check_signature(edit model: Model, id: Int, routine: Routine, line: Str, most_thrown: Int) {
  head = "f{id}({routine.parameters.join(", ")}): "
  signature = line.strip_prefix(head) else panic("{line} should begin with {head}")
  if routine.parameters.is_empty() {
    names = model.deeds(routine.body, []).map(deed => effect_name(deed.effect))
    expect signature == if names.is_empty() { "pure" } else { names.join(", ") }
  }

  for callbacks in mixes_of_callbacks(routine.parameters.size, most_thrown) {
    real = model.deeds(routine.body, callbacks)
    expect reader.said_deeds(model, routine, signature, callbacks) == real
  }
}

// Returns the least that callbacks can throw and still meet the conditions, in each possible way.
fn ways_to_meet(arity: Int, conditions: [Condition]) -> List<List<List<Deed>>> {
  var mixes: List<List<Deed>> = [[]]
  for condition in conditions {
    thrown = condition.exceptions.map(effect => Deed { effect, by: condition.callback })
    mixes = mixes.flat_map(mix => thrown.map(deed => mix + [deed]))
  }

  mixes.map(mix => callbacks_throwing(arity, mix))
}

// What an error says that a function may do, and the weakest callbacks that it says are enough.
data Charge { actions: List<Text>, mixes: List<List<List<Deed>>> }

fn check_heading(edit model: Model, id: Int, routine: Routine, heading: Str) -> Charge {
  promise = routine.promise else panic("{heading}")
  listed = promise.may_call.map(position => "call {routine.parameters[position]}")
    + promise.allowed.map(effect_name)
  promised = if listed.is_empty() { "to be pure" } else { "only to {listed.join(", ")}" }
  start = "f:{routine.line}:4: error: f{id} promises {promised}, but may "
  (words, condition) = (heading.strip_prefix(start) else panic("{heading}")).cut_text(" if ")
  conditions = if condition is some(phrase) {
    reader.read_conditions(model, routine, "if {phrase}")
  } else {
    []
  }

  actions = words.split_text(", ").map(action => "{action}")
  mixes = ways_to_meet(routine.parameters.size, conditions)
  expect not mixes.is_empty()
  for callbacks in mixes {
    expect model.actions(routine, callbacks).has_all(Set.of(actions))
  }

  // It has a condition only if it needs one.
  calm = callbacks_throwing(routine.parameters.size, [])
  expect conditions.is_empty() or not model.actions(routine, calm).has_any(Set.of(actions))
  Charge { actions, mixes }
}

// Checks the errors for one routine, and returns whether there were any.
fn check_errors(edit model: Model, id: Int, routine: Routine, errors: [List<Str>]) -> Bool {
  var blamed = Set<Text>()
  for paragraph in errors {
    charge = check_heading(edit model, id, routine, paragraph[0])
    for action in charge.actions { expect blamed.add(action) }
    steps = paragraph[1..].map(step => "{step}")
    for callbacks in charge.mixes {
      expect replay(edit model, id, callbacks, steps, charge.actions)
    }
  }

  expect blamed == model.forbidden(routine)
  not blamed.is_empty()
}

fn warning_text(id: Int, idle: Idle) -> Text {
  column = "} catch ".size + idle.position * "E2, ".size + 1
  reason = if idle.is_thrown {
    "an earlier handler gets there first"
  } else {
    "its try block can't throw that"
  }

  "f:{idle.line}:{column}: warning: `catch E{idle.name}` in f{id} catches nothing, since {reason}"
}

// Accounts for each paragraph of the report in turn, so that nothing else can be in it.
fn check_sample(seed: Int, most_thrown: Int) {
  sample = samples.sample(seed)
  var model = Model(sample)
  output = printed_report(sample.text)
  paragraphs = output.split_text("\n\n").map(paragraph => paragraph.lines())

  var warnings = List<Text>()
  expect paragraphs[0].size == sample.routines.size
  for id, routine in sample.routines {
    check_signature(edit model, id, routine, paragraphs[0][id], most_thrown)
    for idle in model.idle_names(routine.body, routine.parameters.size) {
      warnings.push(warning_text(id, idle))
    }
  }

  var rest = paragraphs[1..]
  if not warnings.is_empty() {
    expect rest[0].join("\n") == warnings.join("\n")
    rest = rest[1..]
  }

  var kept = 0, broken = 0
  for id, routine in sample.routines {
    if routine.promise is none { continue }
    count = rest.count(lines => lines[0].starts_with("f:{routine.line}:"))
    if check_errors(edit model, id, routine, rest[..count]) { broken += 1 } else { kept += 1 }
    rest = rest[count..]
  }

  expect rest.map(lines => lines.join("\n")).join("\n\n")
    == "{sample.routines.size} functions, {kept.with_noun("promise", "promises")} kept, "
      + "{broken} broken, {warnings.size.with_noun("warning", "warnings")}"
}

test "signatures, verdicts, chains, warnings and totals agree with the model" (seed: u32) {
  set_time_limit(120s)
  check_sample(seed, most_thrown: 10)  // That covers every mix, for two callbacks.
}

test "and so do those of a sample with a great many different calls" {
  set_time_limit(120s)
  check_sample(42781673, most_thrown: 2)
}

test "and so do those of the first 2000 samples" {
  set_time_limit(120s)
  for seed in 0..2000 { check_sample(seed, most_thrown: 2) }
}

// Otherwise a change to the samples could leave a part of the report with nothing to compare.
test "those samples have every kind of declaration, and their reports every kind of phrase" {
  set_time_limit(120s)
  var texts = List<Text>()
  for seed in 0..2000 {
    text = samples.sample(seed).text
    texts.push(text + printed_report(text))
  }

  // The second is a function with no promise, and the third a parameter that hides a function.
  phrases = [
    "extern fn",
    ")  \{",
    "call f",
    " catching ",
    "; if ",
    " and ",
    "(not ",
    ") or ",
    "earlier handler",
    "can't throw",
    "declared to call",
    "declared to throw",
    "passed its own",
    " catches E",
    "as above",
  ]

  for phrase in phrases { expect texts.count(text => text.contains(phrase)) >= 5 }
}

table LineBreak | text: Str {
  lf            | "\n"
  cr_lf         | "\r\n"
  cr            | "\r"
}

// What may stand between the code on a line and the next line.
data LineEnd { has_spaces: Bool, comment: Text?, line_break: LineBreak }

type LineEnds = List<LineEnd> where not it.is_empty()

fn LineEnd.text(self) -> Text {
  spaces = if @has_spaces { " \t" } else { "" }
  comment = if @comment is some(words) {
    "//{words.replace("\r", "").replace("\n", "")}"
  } else {
    ""
  }

  "{spaces}{comment}{@line_break.text}"
}

test "comments and line breaks of any kind change nothing in a report" (seed: u32, ends: LineEnds) {
  plain = samples.sample(seed).text
  var dressed = ""
  for at, line in plain.lines() { dressed.add("{line}{ends[at % ends.size].text()}") }
  expect printed_report(dressed) == printed_report(plain)
}
