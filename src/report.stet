// Puts all that was found in a program into words.
import ./arguments { Argument }
import ./conditions { Requirement }
import ./findings { Culprit, Finding, find_errors }
import ./handlers { IdleHandler }
import ./inference
import ./program { Function, Program, Promise }
import ./signature { requirement_text, signature }
import ./source { Source }
import ./summary { Subject }
import ./verdicts { Verdicts, are_right }

type Report { source: read Source, program: read Program }

// Passes the report to `print` a line at a time, since it can be much larger than the program.
pub fn write_report<E>(source: Source, program: Program, print: fn(Str) fails E) -> Verdicts {
  claim if succeeds { are_right(result, program) }

  report = Report { source, program }
  summaries = inference.infer(program)
  for id, function in program.functions {
    print(signature(program.effects, function, summaries[id]))
  }

  idle = handlers.idle_handlers(program, summaries)
  if not idle.is_empty() { print("") }
  for handler in idle { print(report.warning(handler)) }

  verdicts = find_errors(program, summaries, (culprit, findings) => {
    report.write_errors(culprit, findings, print)
  })

  if not program.functions.is_empty() { print("") }
  print(totals_text(program, verdicts, idle.size))
  verdicts
}

fn Report.warning(self, handler: IdleHandler) -> Text {
  exception = @program.effects.list[handler.name.exception].target
  function = @program.functions[handler.function].name.text
  "{@source.place(handler.name.at)}: warning: `catch {exception}` in {function} catches nothing, "
    + "since {handler.reason.text}"
}

fn Report.write_errors<E>(self, culprit: Culprit, findings: [Finding], print: fn(Str) fails E) {
  function = @program.functions[culprit.function()]
  opening = match culprit {
    :promise(_) => @promise_opening(function)
    :argument(argument) => @argument_opening(argument)
  }

  // Many errors can have the same requirement, and its words take a pass over the effects.
  var endings = Map<Frozen<Requirement>, Text>()
  for finding in findings {
    actions = finding.subjects.map(subject => @subject_text(function, subject))
    ending = if finding.requirement.conditions.is_empty() {
      ""
    } else {
      endings.get_or_insert_by(finding.requirement, () => {
        " {requirement_text(@program.effects, function, finding.requirement)}"
      })
    }

    print("")
    print("{opening} {actions.join(", ")}{ending}")
    @write_chain(finding, print)
  }
}

fn Report.write_chain<E>(self, finding: Finding, print: fn(Str) fails E) {
  chain = finding.chain
  for position, step in chain.steps {
    var line = "  {@source.place(step.at)}: {step.text(@program, finding.subjects)}"
    if position == chain.steps.size - 1 and chain.stopped_at is some(callee) {
      place = @source.place(@program.functions[callee].name.at)
      line.add(", which breaks its own promise at {place}")
    }

    print(line)
  }
}

fn Report.promise_opening(self, function: Function) -> Text {
  promise = function.promise else panic("the function has broken a promise")
  "{@source.place(function.name.at)}: error: {function.name.text} promises "
    + "{@promise_text(function, promise)}, but may"
}

fn Report.argument_opening(self, argument: Argument) -> Text {
  callee = @program.functions[argument.callee]
  needed = @promise_text(callee, argument.promise(@program))
  "{@source.place(argument.at(@program))}: error: {callee.name.text} needs "
    + "{argument.parameter(@program).name} {needed}, "
    + "but {@program.functions[argument.function].name.text} passes one that may"
}

fn Report.promise_text(self, function: Function, promise: Promise) -> Text {
  allowed = promise.callbacks.map(position => @subject_text(function, :callback(position)))
    + promise.effects.map(effect => @subject_text(function, :effect(effect)))
  if allowed.is_empty() { "to be pure" } else { "only to {allowed.join(", ")}" }
}

fn Report.subject_text(self, function: Function, subject: Subject) -> Text {
  match subject {
    :effect(effect) => @program.effects.text(effect)
    :callback(position) => "call {function.parameters[position].name}"
  }
}

fn totals_text(program: Program, verdicts: Verdicts, warning_count: Int) -> Text {
  functions = program.functions.size.with_noun("function", "functions")
  kept = verdicts.promises.accepted.with_noun("promise", "promises")
  warnings = warning_count.with_noun("warning", "warnings")
  line = "{functions}, {kept} kept, {verdicts.promises.rejected.with_commas()} broken, {warnings}"
  if not program.has_limits() { return line }
  refused = verdicts.arguments.rejected
  checked = (verdicts.arguments.accepted + refused).with_noun("argument", "arguments")
  "{line}, {checked} checked, {refused.with_commas()} refused"
}
