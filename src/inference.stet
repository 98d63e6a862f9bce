// Finds each block's summary. They all start empty, and grow until nothing is missing from any.
import ./agenda { Agenda }
import ./conditions { Alternatives, Requirement }
import ./program { Handler, Program, Statement }
import ./summary { Action, Summary, Term, TermId, Trail }

// Returns a summary for each of the program's blocks.
pub fn infer(program: Program) -> List<Summary> {
  var summaries = List.filled(program.blocks.size, Summary.new())
  var agenda = Agenda(program.blocks)
  while agenda.next() is some(block) {
    if update(program, edit summaries, block) { agenda.note_change(block) }
  }

  summaries
}

// Returns whether the block's summary grew.
fn update(program: Program, edit summaries: [Summary], block: Size) -> Bool {
  var missing = missing_terms(program, summaries, block)

  // The first term to be added covers its equals, so its chain is the one that's shown.
  missing.sort_by(term => (term.requirement.conditions.size, term.trail.length))
  for term in missing { summaries[block].add(term) }
  not missing.is_empty()
}

fn missing_terms(program: Program, summaries: [Summary], block: Size) -> List<Term> {
  var missing = List<Term>()
  for statement in program.blocks[block].statements {
    for term in terms_of(program, summaries, statement) {
      if not summaries[block].covers(term) { missing.push(term) }
    }
  }

  missing
}

fn terms_of(program: Program, summaries: [Summary], statement: Statement) -> List<Term> {
  direct = Trail { at: statement.at }
  match statement.operation {
    :effect(effect) => [unconditional(:effect(effect), direct)]
    :callback(position) => [unconditional(:callback(position, Set()), direct)]
    :call(callee, arguments) => call_terms(summaries, callee, arguments, statement.at)
    :attempt(body, handlers) => attempt_terms(program, summaries, body, handlers)
  }
}

// Restates the callee's summary in the caller's terms, with the arguments in place of callbacks.
fn call_terms(summaries: [Summary], callee: Size, arguments: [Size], at: Size) -> List<Term> {
  var terms = List<Term>()
  for position, term in summaries[callee].terms {
    id = TermId { block: callee, position }
    trail = Trail { at, link: :call(id), length: term.trail.length.saturating_add(1) }
    gate = when_met(summaries, arguments, term.requirement)
    match term.action {
      :effect(effect) => add_gated(edit terms, unconditional(:effect(effect), trail), gate)
      :callback(callback, caught) => {
        for passed in argument_terms(summaries, arguments[callback], caught, id, trail) {
          add_gated(edit terms, passed, gate)
        }
      }
    }
  }

  terms
}

// Returns what an argument does once the callee has called it, by way of `callee` and its trail.
fn argument_terms(
  summaries: [Summary],
  argument: Size,
  caught: Set<Size>,
  callee: TermId,
  call_trail: Trail,
) -> List<Term> {
  var terms = List<Term>()
  for position, term in summaries[argument].terms {
    action = term.action.without(caught) else continue
    trail = Trail {
      at: call_trail.at,
      link: :call_back(callee, TermId { block: argument, position }),
      length: call_trail.length.saturating_add(term.trail.length),
    }

    terms.push(Term { action, requirement: copy term.requirement, trail })
  }

  terms
}

// Returns when the arguments of a call meet one of its callee's requirements.
fn when_met(summaries: [Summary], arguments: [Size], requirement: Requirement) -> Alternatives {
  var alternatives = Alternatives.only(Requirement {})
  for condition in requirement.conditions {
    argument = summaries[arguments[condition.callback]]
    alternatives = alternatives.along_with(argument.when_throws(condition.exceptions))
  }

  alternatives
}

fn attempt_terms(
  program: Program,
  summaries: [Summary],
  body: Size,
  handlers: [Handler],
) -> List<Term> {
  var terms = escaping_terms(summaries[body], program.effects.removed_by(handlers))
  for position, handler in handlers {
    gate = summaries[body].when_throws(program.effects.taken_by(handlers, position))
    for term in handler_terms(summaries, handler) { add_gated(edit terms, term, gate) }
  }

  terms
}

fn escaping_terms(summary: Summary, caught: Set<Size>) -> List<Term> {
  var terms = List<Term>()
  for term in summary.terms {
    if term.action.without(caught) is some(action) { terms.push(Term { ..term, action }) }
  }

  terms
}

// Returns what the handler does once it has caught something.
fn handler_terms(summaries: [Summary], handler: Handler) -> List<Term> {
  inner = summaries[handler.body].terms
  List.filled_by(inner.size, position => {
    id = TermId { block: handler.body, position }
    trail = Trail {
      at: handler.names[0].at,
      link: :handler(handler.names.map(name => name.exception), id),
      length: inner[position].trail.length.saturating_add(1),
    }

    Term { ..inner[position], trail }
  })
}

fn unconditional(take action: Action, take trail: Trail) -> Term {
  Term { action, requirement: Requirement {}, trail }
}

// Adds the term, but only for when the gate is met as well as its own requirement.
fn add_gated(edit terms: List<Term>, term: Term, gate: Alternatives) {
  for requirement in gate.requirements {
    terms.push(Term { ..term, requirement: requirement.along_with(term.requirement) })
  }
}
