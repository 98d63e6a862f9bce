// Works out what one statement may do, from the summaries of the blocks that it runs.
import ./conditions { Alternatives, Condition, Requirement, any_is_met, is_met }
import ./exceptions { Exceptions }
import ./meaning { Callbacks, Deed, callback_deeds, own_deed }
import ./program { Handler, Operation, Program, Statement, goes_to, is_removed }
import ./summary { Action, Summary, Term, TermId, Trail, any_predicts, predicts }

pub spec fn block_predicts(
  summaries: [Summary],
  block: Size,
  given: Callbacks,
  deed: Deed,
) -> Bool {
  block < summaries.size and any_predicts(summaries[block].terms, given, deed)
}

// Whether the operation does the deed, supposing that the summaries are right.
pub spec fn follows(
  program: Program,
  summaries: [Summary],
  operation: Operation,
  given: Callbacks,
  deed: Deed,
) -> Bool {
  match operation {
    :effect(own) => deed == own_deed(own)
    :callback(position) => callback_deeds(given, position).has(deed)
    :call(callee, arguments) => callee < summaries.size and any term in summaries[callee].terms {
      predicts_at_call(summaries, arguments, term, given, deed)
    }
    :attempt(body, handlers) => (block_predicts(summaries, body, given, deed)
        and not is_removed(program.effects, handlers, deed.effect))
      or any position in 0..handlers.size {
        handler_runs(program, summaries, body, handlers, position, given)
          and block_predicts(summaries, handlers[position].body, given, deed)
      }
  }
}

pub spec fn handler_runs(
  program: Program,
  summaries: [Summary],
  body: Size,
  handlers: [Handler],
  position: Int,
  given: Callbacks,
) -> Bool {
  any thrown: Deed {
    goes_to(program.effects, handlers, position, thrown.effect)
      and block_predicts(summaries, body, given, thrown)
  }
}

pub spec fn predicts_at_call(
  summaries: [Summary],
  arguments: [Size],
  term: Term,
  given: Callbacks,
  deed: Deed,
) -> Bool {
  (every condition in term.requirement.conditions {
    argument_throws(summaries, arguments, condition, given)
  })
    and match term.action {
      :effect(own) => deed == own_deed(own)
      :callback(position, caught) => argument_predicts(summaries, arguments, position, given, deed)
        and not caught.has(deed.effect)
    }
}

pub spec fn argument_throws(
  summaries: [Summary],
  arguments: [Size],
  condition: Condition,
  given: Callbacks,
) -> Bool {
  any thrown: Deed {
    condition.exceptions.has(thrown.effect)
      and argument_predicts(summaries, arguments, condition.callback, given, thrown)
  }
}

pub spec fn argument_predicts(
  summaries: [Summary],
  arguments: [Size],
  position: Size,
  given: Callbacks,
  deed: Deed,
) -> Bool {
  position < arguments.size and block_predicts(summaries, arguments[position], given, deed)
}

// Whether what was found is right. If it was looked for from 0 on, it has to be all that's
// expected.
pub spec fn is_right_from(start: Size, is_found: Bool, is_expected: Bool) -> Bool {
  if start == 0 { is_found == is_expected } else { not is_found or is_expected }
}

// When terms can happen, and whether that's more often than at the last visit.
data Gate { ways: Alternatives, has_widened: Bool }

// Returns the statement's terms. If `since` is a visit and not 0, this may leave out those that the
// statement already had then. The rest keep their order, so the same chains are chosen.
pub fn terms_of(
  program: Program,
  summaries: [Summary],
  statement: Statement,
  since: Size,
) -> List<Term> {
  claim every given: Callbacks, deed: Deed {
    is_right_from(
      since,
      any_predicts(result, given, deed),
      follows(program, summaries, statement.operation, given, deed),
    )
  }

  direct = Trail { at: statement.at, end: statement.at }
  match statement.operation {
    :effect(effect) => [unconditional(:effect(effect), direct)]
    :callback(position) => [unconditional(:callback(position, Exceptions.of([])), direct)]
    :call(callee, arguments) => call_terms(summaries, callee, arguments, statement.at, since)
    :attempt(body, handlers) => attempt_terms(program, summaries, body, handlers, since)
  }
}

// Restates the callee's summary in the caller's terms, with the arguments in place of callbacks.
fn call_terms(
  summaries: [Summary],
  callee: Size,
  arguments: [Size],
  at: Size,
  since: Size,
) -> List<Term> {
  claim callee < summaries.size
  claim every given: Callbacks, deed: Deed {
    is_right_from(since, any_predicts(result, given, deed), any term in summaries[callee].terms {
      predicts_at_call(summaries, arguments, term, given, deed)
    })
  }

  // One of the callee's old terms can only give more if it depends on an argument that has grown.
  seen = summaries[callee].size_before(since)
  var positions = List<Size>()
  if seen > 0 and arguments.any(argument => summaries[argument].has_grown(since)) {
    positions = summaries[callee].dependent.filter(position => position < seen)
  }

  for position in seen..summaries[callee].terms.size { positions.push(position) }

  // Many terms can have the same requirement, and its gate takes a pass over the arguments.
  var terms = List<Term>(), gates = Map<Requirement, Gate>()
  for step, position in positions {
    invariant every requirement, gate in gates {
      is_gate_for(summaries, arguments, requirement, gate.ways)
    }

    invariant every given: Callbacks, deed: Deed {
      is_right_from(since, any_predicts(terms, given, deed), any done in 0..step {
        positions[done] < summaries[callee].terms.size
          and predicts_at_call(
            summaries,
            arguments,
            summaries[callee].terms[positions[done]],
            given,
            deed,
          )
      })
    }

    term = summaries[callee].terms[position]
    id = TermId { block: callee, position }
    trail = Trail {
      at,
      end: term.trail.end,
      link: :call(id),
      length: term.trail.length.saturating_add(1),
    }

    gate = gates.get_or_insert_by(term.requirement, () => {
      gate_at_call(summaries, arguments, term.requirement, since)
    })

    is_new = position >= seen or gate.has_widened
    match term.action {
      :effect(effect) => if is_new {
        add_gated(edit terms, [unconditional(:effect(effect), trail)], gate.ways)
      }
      :callback(callback, caught) => {
        argument = arguments[callback]
        start = if is_new { 0 } else { summaries[argument].size_before(since) }
        added = argument_terms(summaries, argument, start, caught, id, trail)
        add_gated(edit terms, added, gate.ways)
      }
    }
  }

  terms
}

// Returns what an argument's terms from `start` on do once the callee has called it, by way of
// `callee` and its trail.
fn argument_terms(
  summaries: [Summary],
  argument: Size,
  start: Size,
  caught: Exceptions,
  callee: TermId,
  call_trail: Trail,
) -> List<Term> {
  claim every given: Callbacks, deed: Deed {
    is_right_from(
      start,
      any_predicts(result, given, deed),
      block_predicts(summaries, argument, given, deed) and not caught.has(deed.effect),
    )
  }

  var terms = List<Term>()
  for position in start..summaries[argument].terms.size {
    invariant every given: Callbacks, deed: Deed {
      any_predicts(terms, given, deed)
        == (not caught.has(deed.effect) and any done in start..position {
          predicts(summaries[argument].terms[done], given, deed)
        })
    }

    term = summaries[argument].terms[position]
    action = term.action.without(caught) else continue
    trail = Trail {
      at: call_trail.at,
      end: term.trail.end,
      link: :call_back(callee, TermId { block: argument, position }),
      length: call_trail.length.saturating_add(term.trail.length),
    }

    terms.push(Term { action, requirement: copy term.requirement, trail })
  }

  terms
}

spec fn is_gate_for(
  summaries: [Summary],
  arguments: [Size],
  requirement: Requirement,
  ways: Alternatives,
) -> Bool {
  every given: Callbacks {
    any_is_met(ways, given) == every condition in requirement.conditions {
      argument_throws(summaries, arguments, condition, given)
    }
  }
}

// Returns when the arguments of a call meet one of its callee's requirements.
fn gate_at_call(
  summaries: [Summary],
  arguments: [Size],
  requirement: Requirement,
  since: Size,
) -> Gate {
  claim is_gate_for(summaries, arguments, requirement, result.ways)

  var ways = Alternatives.only(Requirement {}), has_widened = false
  for condition in requirement.conditions {
    argument = summaries[arguments[condition.callback]]
    ways = ways.along_with(argument.when_throws(condition.exceptions))
    if argument.throws_more(condition.exceptions, since) { has_widened = true }
  }

  Gate { ways, has_widened }
}

fn attempt_terms(
  program: Program,
  summaries: [Summary],
  body: Size,
  handlers: [Handler],
  since: Size,
) -> List<Term> {
  claim every given: Callbacks, deed: Deed {
    is_right_from(
      since,
      any_predicts(result, given, deed),
      follows(program, summaries, :attempt(body, handlers), given, deed),
    )
  }

  inside = summaries[body]
  var terms =
    escaping_terms(inside.terms[inside.size_before(since)..], program.effects.removed_by(handlers))
  for position, handler in handlers {
    invariant every given: Callbacks, deed: Deed {
      is_right_from(
        since,
        any_predicts(terms, given, deed),
        (block_predicts(summaries, body, given, deed)
            and not is_removed(program.effects, handlers, deed.effect))
          or any done in 0..position {
            handler_runs(program, summaries, body, handlers, done, given)
              and block_predicts(summaries, handlers[done].body, given, deed)
          },
      )
    }

    taken = Exceptions.of(program.effects.taken_by(handlers, position))
    gate = inside.when_throws(taken)

    // The gate is met just when the try block throws something that goes to this handler.
    prove every given: Callbacks {
      any_is_met(gate, given) == handler_runs(program, summaries, body, handlers, position, given)
    }

    seen = summaries[handler.body].size_before(since)
    start = if seen > 0 and inside.throws_more(taken, since) { 0 } else { seen }
    add_gated(edit terms, handler_terms(summaries, handler, start), gate)
  }

  terms
}

fn escaping_terms(inside: [Term], caught: Exceptions) -> List<Term> {
  claim every given: Callbacks, deed: Deed {
    any_predicts(result, given, deed)
      == (any_predicts(inside, given, deed) and not caught.has(deed.effect))
  }

  var terms = List<Term>()
  for term in inside {
    if term.action.without(caught) is some(action) { terms.push(Term { ..term, action }) }
  }

  terms
}

// Returns what the handler's terms from `start` on do once it has caught something.
fn handler_terms(summaries: [Summary], handler: Handler, start: Size) -> List<Term> {
  claim every given: Callbacks, deed: Deed {
    is_right_from(
      start,
      any_predicts(result, given, deed),
      block_predicts(summaries, handler.body, given, deed),
    )
  }

  inner = summaries[handler.body].terms[start..]
  names = Frozen.of(handler.names.map(name => name.exception))
  List.filled_by(inner.size, position => {
    id = TermId { block: handler.body, position: start + position }
    trail = Trail {
      at: handler.names[0].at,
      end: inner[position].trail.end,
      link: :handler(names, id),
      length: inner[position].trail.length.saturating_add(1),
    }

    Term { ..inner[position], trail }
  })
}

fn unconditional(take action: Action, take trail: Trail) -> Term {
  Term { action, requirement: Requirement {}, trail }
}

// Adds the new terms, but only for when the gate is met as well as their own requirements.
fn add_gated(edit terms: List<Term>, added: [Term], gate: Alternatives) {
  claim every given: Callbacks, deed: Deed {
    any_predicts(terms, given, deed)
      == (any_predicts(old terms, given, deed)
        or (any_is_met(gate, given) and any_predicts(added, given, deed)))
  }

  for way, requirement in gate.requirements {
    invariant every given: Callbacks, deed: Deed {
      any_predicts(terms, given, deed)
        == (any_predicts(old terms, given, deed)
          or (any_predicts(added, given, deed)
            and any done in 0..way { is_met(gate.requirements[done], given) }))
    }

    spec before = terms
    for at, term in added {
      invariant every given: Callbacks, deed: Deed {
        any_predicts(terms, given, deed)
          == (any_predicts(before, given, deed)
            or (is_met(requirement, given)
              and any done in 0..at { predicts(added[done], given, deed) }))
      }

      terms.push(Term { ..term, requirement: requirement.along_with(term.requirement) })
    }
  }
}
