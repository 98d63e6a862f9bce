// Works out what one statement may do, from the summaries of the blocks that it runs.
import ./conditions { Alternatives, Condition, Requirement, any_is_met, is_met }
import ./exceptions { Exceptions }
import ./meaning { Callbacks, Deed, callback_deeds, own_deed }
import ./program { Handler, Operation, Program, Statement, goes_to, is_removed }
import ./summary { Action, Summary, Term, TermId, Trail, any_predicts, predicts }

pub spec fn block_predicts(
  summaries: [Summary],
  block: Size,
  given: Callbacks,
  deed: Deed,
) -> Bool {
  block < summaries.size and any_predicts(summaries[block].terms, given, deed)
}

// Whether the operation does the deed, supposing that the summaries are right.
pub spec fn follows(
  program: Program,
  summaries: [Summary],
  operation: Operation,
  given: Callbacks,
  deed: Deed,
) -> Bool {
  match operation {
    :effect(own) => deed == own_deed(own)
    :callback(position) => callback_deeds(given, position).has(deed)
    :call(callee, arguments) => callee < summaries.size and any term in summaries[callee].terms {
      predicts_at_call(summaries, arguments, term, given, deed)
    }
    :attempt(body, handlers) => (block_predicts(summaries, body, given, deed)
        and not is_removed(program.effects, handlers, deed.effect))
      or any position in 0..handlers.size {
        handler_runs(program, summaries, body, handlers, position, given)
          and block_predicts(summaries, handlers[position].body, given, deed)
      }
  }
}

pub spec fn handler_runs(
  program: Program,
  summaries: [Summary],
  body: Size,
  handlers: [Handler],
  position: Int,
  given: Callbacks,
) -> Bool {
  any thrown: Deed {
    goes_to(program.effects, handlers, position, thrown.effect)
      and block_predicts(summaries, body, given, thrown)
  }
}

pub spec fn predicts_at_call(
  summaries: [Summary],
  arguments: [Size],
  term: Term,
  given: Callbacks,
  deed: Deed,
) -> Bool {
  (every condition in term.requirement.conditions {
    argument_throws(summaries, arguments, condition, given)
  })
    and match term.action {
      :effect(own) => deed == own_deed(own)
      :callback(position, caught) => argument_predicts(summaries, arguments, position, given, deed)
        and not caught.has(deed.effect)
    }
}

pub spec fn argument_throws(
  summaries: [Summary],
  arguments: [Size],
  condition: Condition,
  given: Callbacks,
) -> Bool {
  any thrown: Deed {
    condition.exceptions.has(thrown.effect)
      and argument_predicts(summaries, arguments, condition.callback, given, thrown)
  }
}

pub spec fn argument_predicts(
  summaries: [Summary],
  arguments: [Size],
  position: Size,
  given: Callbacks,
  deed: Deed,
) -> Bool {
  position < arguments.size and block_predicts(summaries, arguments[position], given, deed)
}

pub fn terms_of(program: Program, summaries: [Summary], statement: Statement) -> List<Term> {
  claim every given: Callbacks, deed: Deed {
    any_predicts(result, given, deed)
      == follows(program, summaries, statement.operation, given, deed)
  }

  direct = Trail { at: statement.at, end: statement.at }
  match statement.operation {
    :effect(effect) => [unconditional(:effect(effect), direct)]
    :callback(position) => [unconditional(:callback(position, Exceptions.of([])), direct)]
    :call(callee, arguments) => call_terms(summaries, callee, arguments, statement.at)
    :attempt(body, handlers) => attempt_terms(program, summaries, body, handlers)
  }
}

// Restates the callee's summary in the caller's terms, with the arguments in place of callbacks.
fn call_terms(summaries: [Summary], callee: Size, arguments: [Size], at: Size) -> List<Term> {
  claim callee < summaries.size
  claim every given: Callbacks, deed: Deed {
    any_predicts(result, given, deed) == any term in summaries[callee].terms {
      predicts_at_call(summaries, arguments, term, given, deed)
    }
  }

  // Many terms can have the same requirement, and its gate takes a pass over the arguments.
  var terms = List<Term>(), gates = Map<Requirement, Alternatives>()
  for position, term in summaries[callee].terms {
    invariant every given: Callbacks, deed: Deed {
      any_predicts(terms, given, deed) == any done in 0..position {
        predicts_at_call(summaries, arguments, summaries[callee].terms[done], given, deed)
      }
    }

    id = TermId { block: callee, position }
    trail = Trail {
      at,
      end: term.trail.end,
      link: :call(id),
      length: term.trail.length.saturating_add(1),
    }

    gate = gates.get_or_insert_by(term.requirement, () => {
      when_met(summaries, arguments, term.requirement)
    })

    match term.action {
      :effect(effect) => add_gated(edit terms, [unconditional(:effect(effect), trail)], gate)
      :callback(callback, caught) => add_gated(
        edit terms,
        argument_terms(summaries, arguments[callback], caught, id, trail),
        gate,
      )
    }
  }

  terms
}

// Returns what an argument does once the callee has called it, by way of `callee` and its trail.
fn argument_terms(
  summaries: [Summary],
  argument: Size,
  caught: Exceptions,
  callee: TermId,
  call_trail: Trail,
) -> List<Term> {
  claim every given: Callbacks, deed: Deed {
    any_predicts(result, given, deed)
      == (block_predicts(summaries, argument, given, deed) and not caught.has(deed.effect))
  }

  var terms = List<Term>()
  for position, term in summaries[argument].terms {
    invariant every given: Callbacks, deed: Deed {
      any_predicts(terms, given, deed)
        == (not caught.has(deed.effect)
          and any done in 0..position { predicts(summaries[argument].terms[done], given, deed) })
    }

    action = term.action.without(caught) else continue
    trail = Trail {
      at: call_trail.at,
      end: term.trail.end,
      link: :call_back(callee, TermId { block: argument, position }),
      length: call_trail.length.saturating_add(term.trail.length),
    }

    terms.push(Term { action, requirement: copy term.requirement, trail })
  }

  terms
}

// Returns when the arguments of a call meet one of its callee's requirements.
fn when_met(summaries: [Summary], arguments: [Size], requirement: Requirement) -> Alternatives {
  claim every given: Callbacks {
    any_is_met(result, given) == every condition in requirement.conditions {
      argument_throws(summaries, arguments, condition, given)
    }
  }

  var alternatives = Alternatives.only(Requirement {})
  for condition in requirement.conditions {
    argument = summaries[arguments[condition.callback]]
    alternatives = alternatives.along_with(argument.when_throws(condition.exceptions))
  }

  alternatives
}

fn attempt_terms(
  program: Program,
  summaries: [Summary],
  body: Size,
  handlers: [Handler],
) -> List<Term> {
  claim every given: Callbacks, deed: Deed {
    any_predicts(result, given, deed)
      == follows(program, summaries, :attempt(body, handlers), given, deed)
  }

  var terms = escaping_terms(summaries[body], program.effects.removed_by(handlers))
  for position, handler in handlers {
    invariant every given: Callbacks, deed: Deed {
      any_predicts(terms, given, deed)
        == ((block_predicts(summaries, body, given, deed)
            and not is_removed(program.effects, handlers, deed.effect))
          or any done in 0..position {
            handler_runs(program, summaries, body, handlers, done, given)
              and block_predicts(summaries, handlers[done].body, given, deed)
          })
    }

    gate = summaries[body].when_throws(Exceptions.of(program.effects.taken_by(handlers, position)))

    // The gate is met just when the try block throws something that goes to this handler.
    prove every given: Callbacks {
      any_is_met(gate, given) == handler_runs(program, summaries, body, handlers, position, given)
    }

    add_gated(edit terms, handler_terms(summaries, handler), gate)
  }

  terms
}

fn escaping_terms(summary: Summary, caught: Exceptions) -> List<Term> {
  claim every given: Callbacks, deed: Deed {
    any_predicts(result, given, deed)
      == (any_predicts(summary.terms, given, deed) and not caught.has(deed.effect))
  }

  var terms = List<Term>()
  for term in summary.terms {
    if term.action.without(caught) is some(action) { terms.push(Term { ..term, action }) }
  }

  terms
}

// Returns what the handler does once it has caught something.
fn handler_terms(summaries: [Summary], handler: Handler) -> List<Term> {
  claim every given: Callbacks, deed: Deed {
    any_predicts(result, given, deed) == block_predicts(summaries, handler.body, given, deed)
  }

  inner = summaries[handler.body].terms
  names = Frozen.of(handler.names.map(name => name.exception))
  List.filled_by(inner.size, position => {
    id = TermId { block: handler.body, position }
    trail = Trail {
      at: handler.names[0].at,
      end: inner[position].trail.end,
      link: :handler(names, id),
      length: inner[position].trail.length.saturating_add(1),
    }

    Term { ..inner[position], trail }
  })
}

fn unconditional(take action: Action, take trail: Trail) -> Term {
  Term { action, requirement: Requirement {}, trail }
}

// Adds the new terms, but only for when the gate is met as well as their own requirements.
fn add_gated(edit terms: List<Term>, added: [Term], gate: Alternatives) {
  claim every given: Callbacks, deed: Deed {
    any_predicts(terms, given, deed)
      == (any_predicts(old terms, given, deed)
        or (any_is_met(gate, given) and any_predicts(added, given, deed)))
  }

  for way, requirement in gate.requirements {
    invariant every given: Callbacks, deed: Deed {
      any_predicts(terms, given, deed)
        == (any_predicts(old terms, given, deed)
          or (any_predicts(added, given, deed)
            and any done in 0..way { is_met(gate.requirements[done], given) }))
    }

    spec before = terms
    for at, term in added {
      invariant every given: Callbacks, deed: Deed {
        any_predicts(terms, given, deed)
          == (any_predicts(before, given, deed)
            or (is_met(requirement, given)
              and any done in 0..at { predicts(added[done], given, deed) }))
      }

      terms.push(Term { ..term, requirement: requirement.along_with(term.requirement) })
    }
  }
}
