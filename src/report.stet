// Writes out all that was found in a program.
import ./arguments { Argument, every_argument_fits }
import ./blame { Breach }
import ./conditions { Requirement }
import ./findings { Finding, findings_of }
import ./handlers { IdleHandler }
import ./inference { invents_nothing, misses_nothing }
import ./limits { Limits }
import ./program { Function, Program, Promise }
import ./promises { every_promise_holds, has_promise }
import ./signature { requirement_text, signature }
import ./source { Source }
import ./stops { Stops }
import ./summary { Subject, Summary }
import ./twins { Twins }

pub data Totals {
  kept_promises: Int = 0,
  broken_promises: Int = 0,
  idle_handlers: Int = 0,
  checked_arguments: Int = 0,
  refused_arguments: Int = 0,
}

type Report { source: read Source, program: read Program, summaries: List<Summary> }

// Whether the totals count the promises that the first `done` functions really keep and break.
spec fn counts_promises(totals: Totals, program: Program, done: Int) -> Bool {
  totals.kept_promises == range_list(0, done).count(id => has_promise(program, id, is_kept: true))
    and totals.broken_promises
      == range_list(0, done).count(id => has_promise(program, id, is_kept: false))
}

// Passes the report to `print` a line at a time, since it can be much larger than the program.
pub fn write_report<E>(source: Source, program: Program, print: fn(Str) fails E) -> Totals {
  claim if succeeds { counts_promises(result, program, program.functions.size) }
  claim if succeeds {
    (result.broken_promises > 0) == not every_promise_holds(program)
  }

  claim if succeeds {
    (result.refused_arguments > 0) == not every_argument_fits(program)
  }

  report = Report { source, program, summaries: inference.infer(program) }
  for id, function in program.functions {
    print(signature(program.effects, function, report.summaries[id]))
  }

  idle = handlers.idle_handlers(program, report.summaries)
  if not idle.is_empty() { print("") }
  for handler in idle { print(report.warning(handler)) }

  var totals = Totals { idle_handlers: idle.size }
  var broken = List<(Size, List<Breach>)>()
  var twins = Twins()
  var stops = Stops(program, report.summaries)
  for id, function in program.functions {
    invariant counts_promises(totals, program, id)
    invariant (totals.broken_promises > 0)
      == any done in 0..id { has_promise(program, done, is_kept: false) }

    promise = function.promise else continue
    limits = Limits(program, id)
    faults = promises.faults_in(program, report.summaries, limits, id, promise)
    if faults.is_empty() {
      totals.kept_promises += 1
    } else {
      totals.broken_promises += 1
      breaches = blame.explain(program, report.summaries, limits, id, faults, edit twins)
      stops.add_broken_promise(id, breaches)
      broken.push((id, breaches))
    }
  }

  for (id, breaches) in broken {
    opening = report.promise_opening(program.functions[id])
    report.write_errors(opening, id, breaches, edit stops, print)
  }

  limited = arguments.limited_arguments(program)
  totals.checked_arguments = limited.size
  totals.refused_arguments = report.write_refusals(limited, edit twins, edit stops, print)

  if not program.functions.is_empty() { print("") }
  print(totals_text(program, totals))
  totals
}

// Prints the errors for the arguments that go beyond their limits, and returns how many of them do.
fn Report.write_refusals<E>(
  self,
  limited: [Argument],
  edit twins: Twins,
  edit stops: Stops,
  print: fn(Str) fails E,
) -> Int {
  proved require misses_nothing(@program, @summaries), invents_nothing(@program, @summaries)
  claim if succeeds {
    result == limited.count(argument => not arguments.fits(@program, argument))
  }

  claim if succeeds {
    (result > 0) == any argument in limited { not arguments.fits(@program, argument) }
  }

  first = limited.first() else return 0
  var limits = Limits(@program, first.function), refused = 0
  for argument in limited {
    if limits.function != argument.function { limits = Limits(@program, argument.function) }
    faults = arguments.faults_in(@program, @summaries, limits, argument)
    if faults.is_empty() { continue }
    refused += 1
    breaches = blame.explain(@program, @summaries, limits, argument.block, faults, edit twins)
    @write_errors(@argument_opening(argument), argument.block, breaches, edit stops, print)
  }

  refused
}

fn Report.warning(self, handler: IdleHandler) -> Text {
  exception = @program.effects.list[handler.name.exception].target
  function = @program.functions[handler.function].name.text
  "{@source.place(handler.name.at)}: warning: `catch {exception}` in {function} catches nothing, "
    + "since {handler.reason.text}"
}

// Prints an error for each way in which the block is at fault. `opening` is how they all begin.
fn Report.write_errors<E>(
  self,
  opening: Str,
  block: Size,
  breaches: [Breach],
  edit stops: Stops,
  print: fn(Str) fails E,
) {
  function = @program.functions[@program.blocks[block].function]

  // Many errors can have the same requirement, and its words take a pass over the effects.
  var endings = Map<Frozen<Requirement>, Text>()
  for finding in findings_of(block, breaches, edit stops) {
    actions = finding.subjects.map(subject => @subject_text(function, subject))
    ending = if finding.requirement.conditions.is_empty() {
      ""
    } else {
      endings.get_or_insert_by(finding.requirement, () => {
        " {requirement_text(@program.effects, function, finding.requirement)}"
      })
    }

    print("")
    print("{opening} {actions.join(", ")}{ending}")
    @write_chain(finding, print)
  }
}

fn Report.write_chain<E>(self, finding: Finding, print: fn(Str) fails E) {
  chain = finding.chain
  for position, step in chain.steps {
    var line = "  {@source.place(step.at)}: {step.text(@program, finding.subjects)}"
    if position == chain.steps.size - 1 and chain.stopped_at is some(callee) {
      place = @source.place(@program.functions[callee].name.at)
      line.add(", which breaks its own promise at {place}")
    }

    print(line)
  }
}

fn Report.promise_opening(self, function: Function) -> Text {
  promise = function.promise else panic("the function has broken a promise")
  "{@source.place(function.name.at)}: error: {function.name.text} promises "
    + "{@promise_text(function, promise)}, but may"
}

fn Report.argument_opening(self, argument: Argument) -> Text {
  callee = @program.functions[argument.callee]
  needed = @promise_text(callee, argument.promise(@program))
  "{@source.place(argument.at(@program))}: error: {callee.name.text} needs "
    + "{argument.parameter(@program).name} {needed}, "
    + "but {@program.functions[argument.function].name.text} passes one that may"
}

fn Report.promise_text(self, function: Function, promise: Promise) -> Text {
  allowed = promise.callbacks.map(position => @subject_text(function, :callback(position)))
    + promise.effects.map(effect => @subject_text(function, :effect(effect)))
  if allowed.is_empty() { "to be pure" } else { "only to {allowed.join(", ")}" }
}

fn Report.subject_text(self, function: Function, subject: Subject) -> Text {
  match subject {
    :effect(effect) => @program.effects.text(effect)
    :callback(position) => "call {function.parameters[position].name}"
  }
}

fn totals_text(program: Program, totals: Totals) -> Text {
  functions = program.functions.size.with_noun("function", "functions")
  kept = totals.kept_promises.with_noun("promise", "promises")
  warnings = totals.idle_handlers.with_noun("warning", "warnings")
  line = "{functions}, {kept} kept, {totals.broken_promises.with_commas()} broken, {warnings}"
  if not program.has_limits() { return line }
  checked = totals.checked_arguments.with_noun("argument", "arguments")
  "{line}, {checked} checked, {totals.refused_arguments.with_commas()} refused"
}
