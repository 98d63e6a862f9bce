// Finds each block's summary. They all start empty, and grow until nothing is missing from any.
import graph { Graph }
import ./conditions { Alternatives, Requirement }
import ./program { Handler, Operation, Program }
import ./summary { Summary, Term }

// Returns a summary for each of the program's blocks.
pub fn infer(program: Program) -> List<Summary> {
  var summaries = List.filled(program.blocks.size, Summary.new())
  uses = Graph.of(program.blocks, (edit edges, block) => {
    for statement in block.statements { edges.add_all(statement.operation.blocks()) }
  })

  // With callees first, only recursion makes a block due a second time.
  order = uses.postorder(List.filled_by(program.blocks.size, block => block))
  uses.reversed().iterate_to_fixed_point(order, List.filled(program.blocks.size, true), block => {
    update(program, edit summaries, block)
  })

  summaries
}

// Returns whether the block's summary grew.
fn update(program: Program, edit summaries: [Summary], block: Size) -> Bool {
  missing = missing_terms(program, summaries, block)
  for term in missing { summaries[block].add(term) }
  not missing.is_empty()
}

fn missing_terms(program: Program, summaries: [Summary], block: Size) -> List<Term> {
  var missing = List<Term>()
  for statement in program.blocks[block].statements {
    for term in terms_of(program, summaries, statement.operation) {
      if not summaries[block].covers(term) { missing.push(term) }
    }
  }

  missing
}

fn terms_of(program: Program, summaries: [Summary], operation: Operation) -> List<Term> {
  match operation {
    :effect(effect) => [Term { action: :effect(effect), requirement: Requirement {} }]
    :callback(position) => [
      Term { action: :callback(position, Set()), requirement: Requirement {} },
    ]
    :call(callee, arguments) => call_terms(summaries, callee, arguments)
    :attempt(body, handlers) => attempt_terms(program, summaries, body, handlers)
  }
}

// Restates the callee's summary in the caller's terms, with the arguments in place of callbacks.
fn call_terms(summaries: [Summary], callee: Size, arguments: [Size]) -> List<Term> {
  var terms = List<Term>()
  for term in summaries[callee].terms {
    gate = when_met(summaries, arguments, term.requirement)
    match term.action {
      :effect(effect) =>
        add_gated(edit terms, Term { action: :effect(effect), requirement: Requirement {} }, gate)
      :callback(position, caught) => {
        for escaping in escaping_terms(summaries[arguments[position]], caught) {
          add_gated(edit terms, escaping, gate)
        }
      }
    }
  }

  terms
}

// Returns when the arguments of a call meet one of its callee's requirements.
fn when_met(summaries: [Summary], arguments: [Size], requirement: Requirement) -> Alternatives {
  var alternatives = Alternatives.only(Requirement {})
  for condition in requirement.conditions {
    argument = summaries[arguments[condition.callback]]
    alternatives = alternatives.along_with(argument.when_throws(condition.exceptions))
  }

  alternatives
}

fn attempt_terms(
  program: Program,
  summaries: [Summary],
  body: Size,
  handlers: [Handler],
) -> List<Term> {
  var terms = escaping_terms(summaries[body], program.effects.removed_by(handlers))
  for position, handler in handlers {
    gate = summaries[body].when_throws(program.effects.taken_by(handlers, position))
    for term in summaries[handler.body].terms { add_gated(edit terms, term, gate) }
  }

  terms
}

fn escaping_terms(summary: Summary, caught: Set<Size>) -> List<Term> {
  var terms = List<Term>()
  for term in summary.terms {
    if term.action.without(caught) is some(action) { terms.push(Term { ..term, action }) }
  }

  terms
}

// Adds the term, but only for when the gate is met as well as its own requirement.
fn add_gated(edit terms: List<Term>, term: Term, gate: Alternatives) {
  for requirement in gate.requirements {
    terms.push(Term { ..term, requirement: requirement.along_with(term.requirement) })
  }
}
