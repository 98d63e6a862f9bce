// Checks whole reports against the model, on generated programs.
import ./cutter
import ./helpers { program_of, report_of, report_on }
import ./model { Deed, Duty, Idle, Model, callbacks_throwing, worst_callbacks }
import ./reader { Condition }
import ./replay { callbacks_passed, replay }
import ./samples { Promise, Routine, effect_name, first_exception }
import ./source { Source }

fn paragraphs_with(output: Str, phrase: Str) -> List<Text> {
  output.split_text("\n\n").filter(each => each.contains(phrase)).map(each => "{each}")
}

// Returns the errors with their whole chains. A chain can only stop at another function's promise,
// so these come from reports on the program without its other promises.
fn whole_errors(text: Str) -> List<Text> {
  source = Source("f", text)
  var program = program_of(text), errors = List<Text>()
  promises = program.functions.map(function => copy function.promise)
  for edit function in program.functions { function.promise = none }
  for id, promise in promises {
    if promise is none { continue }
    program.functions[id].promise = promise
    errors.append(paragraphs_with(report_on(source, program), ", but may "))
    program.functions[id].promise = none
  }

  errors + paragraphs_with(report_on(source, program), " needs ")
}

// Returns the ways for the callbacks to throw `most` exceptions or fewer in all, and the way in
// which they throw everything.
fn mixes_of_callbacks(arity: Int, most: Int) -> List<List<List<Deed>>> {
  var mixes: List<List<Deed>> = [[]]
  for deed in worst_callbacks(arity).flat_map(deeds => deeds) {
    if deed.effect < first_exception { continue }
    mixes.append(mixes.filter(mix => mix.size < most).map(mix => mix + [deed]))
  }

  mixes.map(mix => callbacks_throwing(arity, mix)) + [worst_callbacks(arity)]
}

fn check_signature(edit model: Model, id: Int, routine: Routine, line: Str, most_thrown: Int) {
  parameters = List.filled_by(routine.parameters.size, position => {
    name = routine.parameters[position]
    limit = routine.limits[position] else return name
    listed = limit.map(item => effect_name(item.effect))
    if listed.is_empty() { "{name} pure" } else { "{name} only {listed.join(", ")}" }
  })

  head = "f{id}({parameters.join(", ")}): "
  signature = line.strip_prefix(head) else panic("{line} should begin with {head}")
  if routine.parameters.is_empty() {
    names = model.deeds(routine.body, []).map(deed => effect_name(deed.effect))
    expect signature == if names.is_empty() { "pure" } else { names.join(", ") }
  }

  for callbacks in mixes_of_callbacks(routine.parameters.size, most_thrown) {
    real = model.deeds(routine.body, callbacks)
    expect reader.said_deeds(model, routine, signature, callbacks) == real
  }
}

// Returns the least that callbacks can throw and still meet the conditions, in each possible way.
fn ways_to_meet(conditions: [Condition]) -> List<List<Deed>> {
  var mixes: List<List<Deed>> = [[]]
  for condition in conditions {
    thrown = condition.exceptions.map(effect => Deed { effect, by: condition.callback })
    mixes = mixes.flat_map(mix => thrown.map(deed => mix + [deed]))
  }

  mixes
}

// Returns the weakest callbacks that an error says are enough for the action. If its chain ends at
// a limit, that callback also has the effect that it's blamed for.
fn weakest_callbacks(
  model: Model,
  routine: Routine,
  conditions: [Condition],
  action: Str,
  last_step: Str,
) -> List<List<List<Deed>>> {
  var mixes = ways_to_meet(conditions)
  blamed = routine.parameters.find_where(name => last_step.contains(": {name} is allowed to "))
  if blamed is some(by) {
    for edit mix in mixes { mix.push(Deed { effect: reader.read_effect(action), by }) }
  }

  mixes.map(mix => {
    callbacks = model.within_limits(routine, callbacks_throwing(routine.parameters.size, mix))
    expect mix.all(deed => callbacks[deed.by].has(deed))
    callbacks
  })
}

// Returns an error's actions and conditions, from the words after "may".
fn read_charge(model: Model, routine: Routine, charge: Str) -> (List<Text>, List<Condition>) {
  (words, condition) = charge.cut_text(" if ")
  conditions = if condition is some(phrase) {
    reader.read_conditions(model, routine, "if {phrase}")
  } else {
    []
  }

  (words.split_text(", ").map(action => "{action}"), conditions)
}

// Checks one error from the words after "may", and returns the actions that it names.
fn check_error(edit model: Model, duty: Duty, charge: Str, steps: [Text]) -> List<Text> {
  routine = copy model.sample.routines[duty.owner]
  (actions, conditions) = read_charge(model, routine, charge)
  for action in actions {
    mixes = weakest_callbacks(model, routine, conditions, action, steps[steps.size - 1])
    expect not mixes.is_empty()
    for callbacks in mixes {
      expect model.forbidden(duty, callbacks).has(action)
      expect replay(edit model, duty, callbacks, steps, actions)
    }
  }

  // It has a condition only if it needs one.
  calm = model.within_limits(routine, callbacks_throwing(routine.parameters.size, []))
  expect conditions.is_empty() or not model.forbidden(duty, calm).has_any(Set.of(actions))
  actions
}

// The promises and arguments, by how their errors begin.
type Duties = Map<Text, Duty>

// Returns the duty that an error is about, and its words after "may".
fn duty_and_charge(duties: Duties, error: Str) -> (Duty, Text) {
  (opening, some(charge)) = error.lines()[0].cut_text(" may ") else panic("{error}")
  (duties["{opening} may "], "{charge}")
}

// Every chain, read on to its end, has to be a way in which the code at fault really has the
// effect, with the callbacks that it passes. That goes for any callbacks of its own that meet its
// condition.
fn check_reading_on(edit model: Model, duties: Duties, printed: [Text]) {
  for at, error in printed {
    (duty, charge) = duty_and_charge(duties, error)
    routine = copy model.sample.routines[duty.owner]
    (actions, conditions) = read_charge(model, routine, charge)
    for action in actions {
      steps = cutter.read_on(printed, at, action)
      for callbacks in weakest_callbacks(
        model,
        routine,
        conditions,
        action,
        steps[steps.size - 1],
      ) {
        expect replay(edit model, duty, callbacks, steps, [action])
      }
    }
  }
}

// Whether the callbacks that the last step passes meet the other error's condition, for each way in
// which those of the function at fault can throw just what its own error says.
fn meets(edit model: Model, duties: Duties, error: Str, steps: [Text], other: Str) -> Bool {
  (duty, charge) = duty_and_charge(duties, error)
  (other_duty, other_charge) = duty_and_charge(duties, other)
  routine = copy model.sample.routines[duty.owner]
  (_, own) = read_charge(model, routine, charge)
  (_, needed) = read_charge(model, model.sample.routines[other_duty.owner], other_charge)
  ways_to_meet(own).all(mix => {
    passed =
      callbacks_passed(edit model, duty, callbacks_throwing(routine.parameters.size, mix), steps)
    needed.all(condition => reader.is_met(condition, passed))
  })
}

// Checks the duty's errors, which come first in `rest` and begin with `opening`. Returns how many
// there are.
fn check_errors(edit model: Model, duty: Duty, opening: Str, rest: [List<Str>]) -> Int {
  var blamed = Set<Text>(), count = 0
  for paragraph in rest {
    charge = paragraph[0].strip_prefix(opening) else break
    steps = paragraph[1..].map(step => "{step}")
    for action in check_error(edit model, duty, charge, steps) { expect blamed.add(action) }
    count += 1
  }

  widest = model.widest_callbacks(model.sample.routines[duty.owner])
  expect blamed == model.forbidden(duty, widest)
  count
}

fn promise_text(routine: Routine, promise: Promise) -> Text {
  listed = promise.may_call.map(position => "call {routine.parameters[position]}")
    + promise.allowed.map(effect_name)
  if listed.is_empty() { "to be pure" } else { "only to {listed.join(", ")}" }
}

// Checks the errors for arguments, and returns how the last line has to end, and the number of
// those errors.
fn check_arguments(edit model: Model, edit duties: Duties, paragraphs: [List<Str>]) -> (Text, Int) {
  routines = copy model.sample.routines
  var used = 0, checked = 0, refused = 0
  for id, routine in routines {
    for passed in model.limited_arguments(routine.body) {
      callee = routines[passed.callee]
      limit = callee.limits[passed.position] else panic("it's limited")
      promise = Promise { allowed: limit.map(item => item.effect), may_call: [] }
      duty = Duty { owner: id, nodes: passed.argument.nodes, promise, argument: passed.argument }
      opening = "f:{passed.argument.line}:1: error: f{passed.callee} needs "
        + "{callee.parameters[passed.position]} {promise_text(callee, promise)}, "
        + "but f{id} passes one that may "
      count = check_errors(edit model, duty, opening, paragraphs[used..])
      duties[opening] = duty
      used += count
      checked += 1
      if count > 0 { refused += 1 }
    }
  }

  if routines.all(routine => routine.limits.all(limit => limit is none)) { return ("", used) }
  (", {checked.with_noun("argument", "arguments")} checked, {refused} refused", used)
}

fn warning_text(id: Int, idle: Idle) -> Text {
  column = "} catch ".size + idle.position * "E2, ".size + 1
  reason = if idle.is_thrown {
    "an earlier handler gets there first"
  } else {
    "its try block can't throw that"
  }

  "f:{idle.line}:{column}: warning: `catch E{idle.name}` in f{id} catches nothing, since {reason}"
}

// Accounts for each paragraph of the report in turn, so that nothing else can be in it.
fn check_sample(seed: Int, most_thrown: Int, may_have_limits: Bool = false) {
  sample = samples.sample(seed, may_have_limits)
  var model = Model(sample)
  output = report_of(sample.text)
  paragraphs = output.split_text("\n\n").map(paragraph => paragraph.lines())

  var warnings = List<Text>()
  expect paragraphs[0].size == sample.routines.size
  for id, routine in sample.routines {
    check_signature(edit model, id, routine, paragraphs[0][id], most_thrown)
    for idle in model.idle_names(routine.body, model.widest_callbacks(routine)) {
      warnings.push(warning_text(id, idle))
    }
  }

  var rest = paragraphs[1..]
  if not warnings.is_empty() {
    expect rest[0].join("\n") == warnings.join("\n")
    rest = rest[1..]
  }

  whole = whole_errors(sample.text)
  printed = rest[..rest.size - 1].map(lines => lines.join("\n"))
  uncut = whole.map(error => error.lines()) + rest.last_items(1)
  rest = uncut[..]
  var kept = 0, broken = 0, duties = Map<Text, Duty>()
  for id, routine in sample.routines {
    promise = routine.promise else continue
    opening = "f:{routine.line}:4: error: f{id} promises {promise_text(routine, promise)}, but may "
    duties[opening] = Duty { owner: id, nodes: routine.body, promise }
    count = check_errors(edit model, duties[opening], opening, rest)
    if count > 0 { broken += 1 } else { kept += 1 }
    rest = rest[count..]
  }

  (ending, error_count) = check_arguments(edit model, edit duties, rest)
  expect rest[error_count..].map(lines => lines.join("\n")).join("\n\n")
    == "{sample.routines.size} functions, {kept.with_noun("promise", "promises")} kept, "
      + "{broken} broken, {warnings.size.with_noun("warning", "warnings")}{ending}"

  // The errors are those that have whole chains, once they're cut.
  check_reading_on(edit model, duties, printed)
  expect printed == cutter.cut(whole, (error, steps, other) => {
    meets(edit model, duties, error, steps, other)
  })
}

test "signatures, verdicts, chains, warnings and totals agree with the model" (seed: u32) {
  set_time_limit(120s)
  check_sample(seed, most_thrown: 10)  // That covers every mix, for two callbacks.
}

test "and so do those of a sample with a great many different calls" {
  set_time_limit(120s)
  check_sample(42781673, most_thrown: 2)
}

test "and so do those of the first 2000 samples" {
  set_time_limit(120s)
  for seed in 0..2000 { check_sample(seed, most_thrown: 2) }
}

test "they agree when parameters have limits too" (seed: u32) {
  set_time_limit(120s)
  check_sample(seed, most_thrown: 1, may_have_limits: true)
}

test "and so do those of the first 2000 samples with limits" {
  set_time_limit(120s)
  for seed in 0..2000 { check_sample(seed, most_thrown: 1, may_have_limits: true) }
}

// Otherwise a change to the samples could leave a part of the report with nothing to compare.
test "those samples have every kind of declaration, and their reports every kind of phrase" {
  set_time_limit(120s)
  var texts = List<Text>()
  for seed in 0..2000 {
    text = samples.sample(seed).text
    texts.push(text + report_of(text))
  }

  // The second is a function with no promise, and the third a parameter that hides a function.
  phrases = [
    "extern fn",
    ")  \{",
    "call f",
    " catching ",
    "; if ",
    " and ",
    "(not ",
    ") or ",
    "earlier handler",
    "can't throw",
    "declared to call",
    "declared to throw",
    "passed its own",
    " catches E",
    "as above",
    "f1, which breaks",
    "for it, which breaks",
  ]

  for phrase in phrases { expect texts.count(text => text.contains(phrase)) >= 5 }
}

test "the samples with limits have every kind of error that involves one" {
  set_time_limit(120s)
  reports =
    List.filled_by(2000, seed => { report_of(samples.sample(seed, may_have_limits: true).text) })

  paragraphs = reports.flat_map(text => text.split_text("\n\n").map(each => "{each}"))
  kind = each(" promises ", " needs ")
  errors = paragraphs.filter(paragraph => paragraph.contains(kind))
  phrases = ["may call", " if ", "allowed to read", "allowed to throw", ", E", "as above", "breaks"]
  for phrase in phrases { expect errors.count(error => error.contains(phrase)) >= 5 }

  expect reports.count(text => text.contains("arguments checked, 0 refused")) >= 5
}

table LineBreak | text: Str {
  lf            | "\n"
  cr_lf         | "\r\n"
  cr            | "\r"
}

// What may stand between the code on a line and the next line.
data LineEnd { has_spaces: Bool, comment: Text?, line_break: LineBreak }

type LineEnds = List<LineEnd> where not it.is_empty()

fn LineEnd.text(self) -> Text {
  spaces = if @has_spaces { " \t" } else { "" }
  comment = if @comment is some(words) {
    "//{words.replace("\r", "").replace("\n", "")}"
  } else {
    ""
  }

  "{spaces}{comment}{@line_break.text}"
}

test "comments and line breaks of any kind change nothing in a report" (seed: u32, ends: LineEnds) {
  plain = samples.sample(seed, may_have_limits: seed % 2 == 1).text
  var dressed = ""
  for at, line in plain.lines() { dressed.add("{line}{ends[at % ends.size].text()}") }
  expect report_of(dressed) == report_of(plain)
}
