// Checks whole reports against the model, on generated programs.
import ./cutter
import ./helpers { program_of, report_of, report_on }
import ./model { Deed, Duty, Idle, Model, callbacks_throwing, worst_callbacks }
import ./reader { Condition }
import ./replay { callbacks_passed, replay }
import ./samples { Promise, Routine, effect_name, first_exception }
import ./source { Source }

fn paragraphs_with(output: Str, phrase: Str) -> List<Text> {
  output.split_text("\n\n").filter(each => each.contains(phrase)).map(each => "{each}")
}

// Returns the errors with their whole chains. A chain can only stop at another function's promise,
// so these come from reports on the program without its other promises.
fn whole_errors(text: Str) -> List<Text> {
  source = Source("f", text)
  var program = program_of(text), errors = List<Text>()
  promises = program.functions.map(function => copy function.promise)
  for edit function in program.functions { function.promise = none }
  for id, promise in promises {
    if promise is none { continue }
    program.functions[id].promise = promise
    errors.append(paragraphs_with(report_on(source, program), ", but may "))
    program.functions[id].promise = none
  }

  errors + paragraphs_with(report_on(source, program), " needs ")
}

// Returns the ways for the callbacks to throw `most` exceptions or fewer in all, and the way in
// which they throw everything.
fn mixes_of_callbacks(arity: Int, most: Int) -> List<List<List<Deed>>> {
  var mixes: List<List<Deed>> = [[]]
  for deed in worst_callbacks(arity).flat_map(deeds => deeds) {
    if deed.effect < first_exception { continue }
    mixes.append(mixes.filter(mix => mix.size < most).map(mix => mix + [deed]))
  }

  mixes.map(mix => callbacks_throwing(arity, mix)) + [worst_callbacks(arity)]
}

fn check_signature(edit model: Model, id: Int, routine: Routine, line: Str, most_thrown: Int) {
  parameters = List.filled_by(routine.parameters.size, position => {
    name = routine.parameters[position]
    limit = routine.limits[position] else return name
    listed = limit.map(item => effect_name(item.effect))
    if listed.is_empty() { "{name} pure" } else { "{name} only {listed.join(", ")}" }
  })

  head = "f{id}({parameters.join(", ")}): "
  signature = line.strip_prefix(head) else panic("{line} should begin with {head}")
  if routine.parameters.is_empty() {
    names = model.deeds(routine.body, []).map(deed => effect_name(deed.effect))
    expect signature == if names.is_empty() { "pure" } else { names.join(", ") }
  }

  for callbacks in mixes_of_callbacks(routine.parameters.size, most_thrown) {
    real = model.deeds(routine.body, callbacks)
    expect reader.said_deeds(model, routine, signature, callbacks) == real
  }
}

// Returns the least that callbacks can throw and still meet the conditions, in each possible way.
fn ways_to_meet(conditions: [Condition]) -> List<List<Deed>> {
  var mixes: List<List<Deed>> = [[]]
  for condition in conditions {
    thrown = condition.exceptions.map(effect => Deed { effect, by: condition.callback })
    mixes = mixes.flat_map(mix => thrown.map(deed => mix + [deed]))
  }

  mixes
}

// Returns the weakest callbacks that an error says are enough for the action. If its chain ends at
// a limit, that callback also has the effect that it's blamed for.
fn weakest_callbacks(
  model: Model,
  routine: Routine,
  conditions: [Condition],
  action: Str,
  last_step: Str,
) -> List<List<List<Deed>>> {
  var mixes = ways_to_meet(conditions)
  blamed = routine.parameters.find_where(name => last_step.contains(": {name} is allowed to "))
  if blamed is some(by) {
    for edit mix in mixes { mix.push(Deed { effect: reader.read_effect(action), by }) }
  }

  mixes.map(mix => {
    callbacks = model.within_limits(routine, callbacks_throwing(routine.parameters.size, mix))
    expect mix.all(deed => callbacks[deed.by].has(deed))
    callbacks
  })
}

// Returns an error's actions and conditions, from the words after "may".
fn read_charge(model: Model, routine: Routine, charge: Str) -> (List<Text>, List<Condition>) {
  (words, condition) = charge.cut_text(" if ")
  conditions = if condition is some(phrase) {
    reader.read_conditions(model, routine, "if {phrase}")
  } else {
    []
  }

  (words.split_text(", ").map(action => "{action}"), conditions)
}

// Checks one error from the words after "may", and returns the actions that it names.
fn check_error(edit model: Model, duty: Duty, charge: Str, steps: [Text]) -> List<Text> {
  routine = copy model.sample.routines[duty.owner]
  (actions, conditions) = read_charge(model, routine, charge)
  for action in actions {
    mixes = weakest_callbacks(model, routine, conditions, action, steps[steps.size - 1])
    expect not mixes.is_empty()
    for callbacks in mixes {
      expect model.forbidden(duty, callbacks).has(action)
      expect replay(edit model, duty, callbacks, steps, actions)
    }
  }

  // It has a condition only if it needs one.
  calm = model.within_limits(routine, callbacks_throwing(routine.parameters.size, []))
  expect conditions.is_empty() or not model.forbidden(duty, calm).has_any(Set.of(actions))
  actions
}

// The promises and arguments, by how their errors begin.
type Duties = Map<Text, Duty>

// Returns the duty that an error is about, and its words after "may".
fn duty_and_charge(duties: Duties, error: Str) -> (Duty, Text) {
  (opening, some(charge)) = error.lines()[0].cut_text(" may ") else panic("{error}")
  (duties["{opening} may "], "{charge}")
}

// Every chain, read on to its end, has to be a way in which the code at fault really has the
// effect, with the callbacks that it passes. That goes for any callbacks of its own that meet its
// condition.
fn check_reading_on(edit model: Model, duties: Duties, printed: [Text]) {
  for at, error in printed {
    (duty, charge) = duty_and_charge(duties, error)
    routine = copy model.sample.routines[duty.owner]
    (actions, conditions) = read_charge(model, routine, charge)
    for action in actions {
      steps = cutter.read_on(printed, at, action)
      for callbacks in weakest_callbacks(
        model,
        routine,
        conditions,
        action,
        steps[steps.size - 1],
      ) {
        expect replay(edit model, duty, callbacks, steps, [action])
      }
    }
  }
}

// Whether the callbacks that the last step passes meet the other error's condition, for each way in
// which those of the function at fault can throw just what its own error says.
fn meets(edit model: Model, duties: Duties, error: Str, steps: [Text], other: Str) -> Bool {
  (duty, charge) = duty_and_charge(duties, error)
  (other_duty, other_charge) = duty_and_charge(duties, other)
  routine = copy model.sample.routines[duty.owner]
  (_, own) = read_charge(model, routine, charge)
  (_, needed) = read_charge(model, model.sample.routines[other_duty.owner], other_charge)
  ways_to_meet(own).all(mix => {
    passed =
      callbacks_passed(edit model, duty, callbacks_throwing(routine.parameters.size, mix), steps)
    needed.all(condition => reader.is_met(condition, passed))
  })
}

// Checks the duty's errors, which come first in `unchecked` and begin with `opening`, and takes
// them off it. Returns whether there were any.
fn check_errors(edit model: Model, duty: Duty, opening: Str, edit unchecked: List<Text>) -> Bool {
  var blamed = Set<Text>()
  while unchecked.first() is some(first) and first.starts_with(opening) {
    lines = unchecked.remove(0).lines().map(line => "{line}")
    charge = lines[0].trim_prefix(opening)
    for action in check_error(edit model, duty, charge, lines[1..]) { expect blamed.add(action) }
  }

  widest = model.widest_callbacks(model.sample.routines[duty.owner])
  expect blamed == model.forbidden(duty, widest)
  not blamed.is_empty()
}

fn promise_text(routine: Routine, promise: Promise) -> Text {
  listed = promise.may_call.map(position => "call {routine.parameters[position]}")
    + promise.allowed.map(effect_name)
  if listed.is_empty() { "to be pure" } else { "only to {listed.join(", ")}" }
}

// Returns the sample's promises, and then its arguments for limited parameters, in the order that
// their errors have to come in.
fn duties_of(model: Model) -> Duties {
  routines = model.sample.routines
  var duties = Map<Text, Duty>()
  for id, routine in routines {
    promise = routine.promise else continue
    opening = "f:{routine.line}:4: error: f{id} promises {promise_text(routine, promise)}, but may "
    duties[opening] = Duty { owner: id, nodes: routine.body, promise }
  }

  for id, routine in routines {
    for passed in model.limited_arguments(routine.body) {
      callee = routines[passed.callee]
      limit = callee.limits[passed.position] else panic("it's limited")
      promise = Promise { allowed: limit.map(item => item.effect), may_call: [] }
      opening = "f:{passed.argument.line}:1: error: f{passed.callee} needs "
        + "{callee.parameters[passed.position]} {promise_text(callee, promise)}, "
        + "but f{id} passes one that may "
      duties[opening] = Duty {
        owner: id,
        nodes: passed.argument.nodes,
        promise,
        argument: passed.argument,
      }
    }
  }

  duties
}

// How many promises are kept and broken, and how many arguments are checked and refused.
data Counts { kept: Int = 0, broken: Int = 0, checked: Int = 0, refused: Int = 0 }

// Checks that each duty has just the errors that it should, and that no other error is left.
fn check_whole_errors(edit model: Model, duties: Duties, whole: [Text]) -> Counts {
  var unchecked = copy whole, counts = Counts {}
  for opening, duty in duties {
    has_errors = check_errors(edit model, duty, opening, edit unchecked)
    if duty.argument is not none {
      counts.checked += 1
      if has_errors { counts.refused += 1 }
    } else if has_errors {
      counts.broken += 1
    } else {
      counts.kept += 1
    }
  }

  expect unchecked == []
  counts
}

// The printed errors have to be the whole ones, once they're cut and joined.
fn check_printed_errors(edit model: Model, duties: Duties, whole: [Text], printed: [Text]) {
  check_reading_on(edit model, duties, printed)
  expect printed == cutter.cut(whole, (error, steps, other) => {
    meets(edit model, duties, error, steps, other)
  })
}

fn warning_text(id: Int, idle: Idle) -> Text {
  column = "} catch ".size + idle.position * "E2, ".size + 1
  reason = if idle.is_thrown {
    "an earlier handler gets there first"
  } else {
    "its try block can't throw that"
  }

  "f:{idle.line}:{column}: warning: `catch E{idle.name}` in f{id} catches nothing, since {reason}"
}

fn expected_warnings(edit model: Model) -> List<Text> {
  var warnings = List<Text>()
  for id, routine in copy model.sample.routines {
    for idle in model.idle_names(routine.body, model.widest_callbacks(routine)) {
      warnings.push(warning_text(id, idle))
    }
  }

  warnings
}

fn expected_totals(routines: [Routine], counts: Counts, warning_count: Int) -> Text {
  line = "{routines.size} functions, {counts.kept.with_noun("promise", "promises")} kept, "
    + "{counts.broken} broken, {warning_count.with_noun("warning", "warnings")}"
  if routines.all(routine => routine.limits.all(limit => limit is none)) { return line }
  "{line}, {counts.checked.with_noun("argument", "arguments")} checked, {counts.refused} refused"
}

// The parts of a report, which leave out none of its lines.
data Sections { signatures: List<Text>, warnings: List<Text>, errors: List<Text>, totals: Text }

fn lines_of(paragraph: Str) -> List<Text> { paragraph.lines().map(line => "{line}") }

fn sections_of(output: Str) -> Sections {
  var paragraphs = output.split_text("\n\n").map(paragraph => "{paragraph}")
  signatures = lines_of(paragraphs.remove(0))
  warnings = if paragraphs[0].contains(": warning: ") { lines_of(paragraphs.remove(0)) } else { [] }
  totals = paragraphs.remove(paragraphs.size - 1)
  Sections { signatures, warnings, errors: paragraphs, totals }
}

fn check_sample(seed: Int, most_thrown: Int, may_have_limits: Bool = false) {
  sample = samples.sample(seed, may_have_limits)
  var model = Model(sample)
  printed = sections_of(report_of(sample.text))
  expect printed.signatures.size == sample.routines.size
  for id, routine in sample.routines {
    check_signature(edit model, id, routine, printed.signatures[id], most_thrown)
  }

  expect printed.warnings == expected_warnings(edit model)

  duties = duties_of(model)
  whole = whole_errors(sample.text)
  counts = check_whole_errors(edit model, duties, whole)
  check_printed_errors(edit model, duties, whole, printed.errors)
  expect printed.totals == "{expected_totals(sample.routines, counts, printed.warnings.size)}\n"
}

test "a report agrees with the model, for every mix of exceptions from the callbacks" (seed: u32) {
  set_time_limit(120s)
  check_sample(seed, most_thrown: 10)  // That covers every mix, for two callbacks.
}

test "the report on a sample with a great many different calls agrees with the model" {
  set_time_limit(120s)
  check_sample(42781673, most_thrown: 2)
}

test "the reports on the first 2000 samples without limits agree with the model" {
  set_time_limit(120s)
  for seed in 0..2000 { check_sample(seed, most_thrown: 2) }
}

test "the report on a sample with limits agrees with the model" (seed: u32) {
  set_time_limit(120s)
  check_sample(seed, most_thrown: 1, may_have_limits: true)
}

test "the reports on the first 2000 samples with limits agree with the model" {
  set_time_limit(120s)
  for seed in 0..2000 { check_sample(seed, most_thrown: 1, may_have_limits: true) }
}

// Otherwise a change to the samples could leave a part of the report with nothing to compare.
test "the samples have every kind of declaration, and their reports every kind of phrase" {
  set_time_limit(120s)
  var texts = List<Text>()
  for seed in 0..2000 {
    text = samples.sample(seed).text
    texts.push(text + report_of(text))
  }

  // The second is a function with no promise, and the third a parameter that hides a function.
  phrases = [
    "extern fn",
    ")  \{",
    "call f",
    " catching ",
    "; if ",
    " and ",
    "(not ",
    ") or ",
    "earlier handler",
    "can't throw",
    "declared to call",
    "declared to throw",
    "passed its own",
    " catches E",
    "as above",
    "f1, which breaks",
    "for it, which breaks",
  ]

  for phrase in phrases { expect texts.count(text => text.contains(phrase)) >= 5 }
}

test "the samples with limits have every kind of error that involves one" {
  set_time_limit(120s)
  reports =
    List.filled_by(2000, seed => { report_of(samples.sample(seed, may_have_limits: true).text) })

  paragraphs = reports.flat_map(text => text.split_text("\n\n").map(each => "{each}"))
  kind = each(" promises ", " needs ")
  errors = paragraphs.filter(paragraph => paragraph.contains(kind))
  phrases = ["may call", " if ", "allowed to read", "allowed to throw", ", E", "as above", "breaks"]
  for phrase in phrases { expect errors.count(error => error.contains(phrase)) >= 5 }

  expect reports.count(text => text.contains("arguments checked, 0 refused")) >= 5
}

table LineBreak | text: Str {
  lf            | "\n"
  cr_lf         | "\r\n"
  cr            | "\r"
}

// What may stand between the code on a line and the next line.
data LineEnd { has_spaces: Bool, comment: Text?, line_break: LineBreak }

type LineEnds = List<LineEnd> where not it.is_empty()

fn LineEnd.text(self) -> Text {
  spaces = if @has_spaces { " \t" } else { "" }
  comment = if @comment is some(words) {
    "//{words.replace("\r", "").replace("\n", "")}"
  } else {
    ""
  }

  "{spaces}{comment}{@line_break.text}"
}

test "comments and line breaks of any kind change nothing in a report" (seed: u32, ends: LineEnds) {
  plain = samples.sample(seed, may_have_limits: seed % 2 == 1).text
  var dressed = ""
  for at, line in plain.lines() { dressed.add("{line}{ends[at % ends.size].text()}") }
  expect report_of(dressed) == report_of(plain)
}
