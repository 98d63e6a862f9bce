// Writes out all that was found in a program.
import ./chains { Step }
import ./handlers { IdleHandler }
import ./inference
import ./program { Function, Program, Promise }
import ./promises { every_promise_holds, has_promise }
import ./signature { requirement_text, signature }
import ./source { Source }
import ./summary { Action, Subject, Summary, TermId }

pub data Totals { kept_promises: Int = 0, broken_promises: Int = 0, idle_handlers: Int = 0 }

type Report { source: read Source, program: read Program, summaries: List<Summary> }

// The actions that one chain leads to. There are several if an extern function declares an
// exception that has descendants.
type Breach { actions: List<Action>, requirement: Text, chain: List<Step> }

// Whether the totals count the promises that the first `done` functions really keep and break.
spec fn counts_promises(totals: Totals, program: Program, done: Int) -> Bool {
  totals.kept_promises == range_list(0, done).count(id => has_promise(program, id, is_kept: true))
    and totals.broken_promises
      == range_list(0, done).count(id => has_promise(program, id, is_kept: false))
}

// Passes the report to `print` a line at a time, since it can be much larger than the program.
pub fn write_report<E>(source: Source, program: Program, print: fn(Str) fails E) -> Totals {
  claim if succeeds { counts_promises(result, program, program.functions.size) }
  claim if succeeds {
    (result.broken_promises > 0) == not every_promise_holds(program)
  }

  report = Report { source, program, summaries: inference.infer(program) }
  for id, function in program.functions {
    print(signature(program.effects, function, report.summaries[id]))
  }

  idle = handlers.idle_handlers(program, report.summaries)
  if not idle.is_empty() { print("") }
  for handler in idle { print(report.warning(handler)) }

  var totals = Totals { idle_handlers: idle.size }
  for id, function in program.functions {
    invariant counts_promises(totals, program, id)
    invariant (totals.broken_promises > 0)
      == any done in 0..id { has_promise(program, done, is_kept: false) }

    promise = function.promise else continue
    breaches = promises.breaches(program, report.summaries, id, promise)
    if breaches.is_empty() { totals.kept_promises += 1 } else { totals.broken_promises += 1 }
    for breach in report.explain(id, breaches) {
      print("")
      print(report.breach_heading(function, promise, breach))
      for step in breach.chain {
        print("  {source.place(step.at)}: {step.text(program, breach.actions)}")
      }
    }
  }

  if not program.functions.is_empty() { print("") }
  print(totals_text(program, totals))
  totals
}

fn Report.warning(self, handler: IdleHandler) -> Text {
  exception = @program.effects.list[handler.name.exception].target
  function = @program.functions[handler.function].name.text
  "{@source.place(handler.name.at)}: warning: `catch {exception}` in {function} catches nothing, "
    + "since {handler.reason.text}"
}

fn Report.explain(self, function: Size, breaches: [Size]) -> List<Breach> {
  var by_chain = Map<(Text, List<Step>), List<Action>>()
  for position in one_for_each_subject(@summaries[function], breaches) {
    term = @summaries[function].terms[position]
    requirement = requirement_text(@program.effects, @program.functions[function], term.requirement)
    chain = chains.chain(@summaries, TermId { block: function, position })
    by_chain.get_or_insert((requirement, chain), []).push(copy term.action)
  }

  by_chain.map((key, actions) => Breach { actions, requirement: key.0, chain: key.1 })
}

// One way to reach each effect or callback is enough, and the one with the fewest conditions is
// the easiest to follow.
fn one_for_each_subject(summary: Summary, breaches: [Size]) -> List<Size> {
  var chosen = Map<Subject, Size>()
  for position in breaches.sorted_by(at => summary.terms[at].requirement.conditions.size) {
    _ = chosen.get_or_insert(summary.terms[position].action.subject(), position)
  }

  chosen.values()
}

fn Report.breach_heading(self, function: Function, promise: Promise, breach: Breach) -> Text {
  effects = @program.effects
  actions = breach.actions.map(action => match action {
    :effect(effect) => effects.text(effect)
    :callback(position, _) => "call {function.parameters[position].name}"
  })

  allowed = promise.callbacks.map(position => "call {function.parameters[position].name}")
    + promise.effects.map(effect => effects.text(effect))
  promised = if allowed.is_empty() { "to be pure" } else { "only to {allowed.join(", ")}" }
  condition = if breach.requirement.is_empty() { "" } else { " {breach.requirement}" }
  "{@source.place(function.name.at)}: error: {function.name.text} promises {promised}, "
    + "but may {actions.join(", ")}{condition}"
}

fn totals_text(program: Program, totals: Totals) -> Text {
  functions = program.functions.size.with_noun("function", "functions")
  kept = totals.kept_promises.with_noun("promise", "promises")
  warnings = totals.idle_handlers.with_noun("warning", "warnings")
  "{functions}, {kept} kept, {totals.broken_promises.with_commas()} broken, {warnings}"
}
