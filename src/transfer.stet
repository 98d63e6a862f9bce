// Works out what one statement may do, from the summaries of the blocks that it runs.
import ./conditions { Alternatives, Condition, Requirement, any_is_met, is_met }
import ./exceptions { Exceptions }
import ./meaning { Callbacks, Deed, callback_deeds, own_deed }
import ./program { Handler, Operation, Program, Statement, goes_to, is_removed }
import ./summary { Action, Look, Summary, Term, TermId, Trail, any_predicts, predicts }

pub spec fn block_predicts(
  summaries: [Summary],
  block: Size,
  given: Callbacks,
  deed: Deed,
) -> Bool {
  block < summaries.size and any_predicts(summaries[block].terms, given, deed)
}

// Whether the operation does the deed, supposing that the summaries are right.
pub spec fn follows(
  program: Program,
  summaries: [Summary],
  operation: Operation,
  given: Callbacks,
  deed: Deed,
) -> Bool {
  match operation {
    :effect(own) => deed == own_deed(own)
    :callback(position) => callback_deeds(given, position).has(deed)
    :call(callee, arguments) => callee < summaries.size and any term in summaries[callee].terms {
      predicts_at_call(summaries, arguments, term, given, deed)
    }
    :attempt(body, handlers) => (block_predicts(summaries, body, given, deed)
        and not is_removed(program.effects, handlers, deed.effect))
      or any position in 0..handlers.size {
        handler_runs(program, summaries, body, handlers, position, given)
          and block_predicts(summaries, handlers[position].body, given, deed)
      }
  }
}

pub spec fn handler_runs(
  program: Program,
  summaries: [Summary],
  body: Size,
  handlers: [Handler],
  position: Int,
  given: Callbacks,
) -> Bool {
  any thrown: Deed {
    goes_to(program.effects, handlers, position, thrown.effect)
      and block_predicts(summaries, body, given, thrown)
  }
}

pub spec fn predicts_at_call(
  summaries: [Summary],
  arguments: [Size],
  term: Term,
  given: Callbacks,
  deed: Deed,
) -> Bool {
  (every condition in term.requirement.conditions {
    argument_throws(summaries, arguments, condition, given)
  })
    and match term.action {
      :effect(own) => deed == own_deed(own)
      :callback(position, caught) => argument_predicts(summaries, arguments, position, given, deed)
        and not caught.has(deed.effect)
    }
}

pub spec fn argument_throws(
  summaries: [Summary],
  arguments: [Size],
  condition: Condition,
  given: Callbacks,
) -> Bool {
  any thrown: Deed {
    condition.exceptions.has(thrown.effect)
      and argument_predicts(summaries, arguments, condition.callback, given, thrown)
  }
}

pub spec fn argument_predicts(
  summaries: [Summary],
  arguments: [Size],
  position: Size,
  given: Callbacks,
  deed: Deed,
) -> Bool {
  position < arguments.size and block_predicts(summaries, arguments[position], given, deed)
}

// Whether the look was right about a deed. A full look finds just what's expected, and any other
// may find less, but nothing else.
pub spec fn is_right_for(look: Look, is_found: Bool, is_expected: Bool) -> Bool {
  if look is :full { is_found == is_expected } else { not is_found or is_expected }
}

// When terms can happen, and whether the unseen terms have added a way to that.
data Gate { ways: Alternatives, has_widened: Bool }

// Returns the statement's terms. Unless the look is full, this may leave out those that it has
// already seen. The rest keep their order, so the same chains are chosen.
pub fn terms_of(
  program: Program,
  summaries: [Summary],
  statement: Statement,
  look: Look,
) -> List<Term> {
  claim every given: Callbacks, deed: Deed {
    is_right_for(
      look,
      any_predicts(result, given, deed),
      follows(program, summaries, statement.operation, given, deed),
    )
  }

  direct = Trail { at: statement.at, end: statement.at }
  match statement.operation {
    :effect(effect) => [unconditional(:effect(effect), direct)]
    :callback(position) => [unconditional(:callback(position, Exceptions.of([])), direct)]
    :call(callee, arguments) => call_terms(summaries, callee, arguments, statement.at, look)
    :attempt(body, handlers) => attempt_terms(program, summaries, body, handlers, look)
  }
}

// Restates the callee's summary in the caller's terms, with the arguments in place of callbacks.
fn call_terms(
  summaries: [Summary],
  callee: Size,
  arguments: [Size],
  at: Size,
  look: Look,
) -> List<Term> {
  claim callee < summaries.size
  claim every given: Callbacks, deed: Deed {
    is_right_for(look, any_predicts(result, given, deed), any term in summaries[callee].terms {
      predicts_at_call(summaries, arguments, term, given, deed)
    })
  }

  seen = summaries[callee].seen_count(look)
  positions = positions_to_restate(summaries, callee, arguments, seen, look)

  // Many terms can have the same requirement, and its gate takes a pass over the arguments.
  var terms = List<Term>(), gates = Map<Requirement, Gate>()
  for step, position in positions {
    invariant every requirement, gate in gates {
      is_gate_for(summaries, arguments, requirement, gate.ways)
    }

    invariant every given: Callbacks, deed: Deed {
      is_right_for(look, any_predicts(terms, given, deed), any done in 0..step {
        positions[done] < summaries[callee].terms.size
          and predicts_at_call(
            summaries,
            arguments,
            summaries[callee].terms[positions[done]],
            given,
            deed,
          )
      })
    }

    requirement = summaries[callee].terms[position].requirement
    gate = gates.get_or_insert_by(requirement, () => {
      gate_at_call(summaries, arguments, requirement, look)
    })

    // All that a term gives is new if the term is, or if it can now happen in a new way.
    term_look = if position >= seen or gate.has_widened { Look.full } else { look }
    id = TermId { block: callee, position }
    add_restated(edit terms, summaries, id, arguments, at, gate.ways, term_look)
  }

  terms
}

// Returns the positions of the callee's terms that may give the call something new, in order. One
// of the first `seen` only can if it depends on a callback, and an argument has grown.
fn positions_to_restate(
  summaries: [Summary],
  callee: Size,
  arguments: [Size],
  seen: Size,
  look: Look,
) -> List<Size> {
  claim if seen == 0 {
    result.size == summaries[callee].terms.size and every at, position in result { position == at }
  }

  var positions = List<Size>()
  if seen > 0 and arguments.any(argument => summaries[argument].has_unseen(look)) {
    positions = summaries[callee].dependent.filter(position => position < seen)
  }

  for position in seen..summaries[callee].terms.size { positions.push(position) }
  positions
}

// Adds what one of the callee's terms comes to at the call, whose arguments meet its requirement in
// these ways.
fn add_restated(
  edit terms: List<Term>,
  summaries: [Summary],
  callee: TermId,
  arguments: [Size],
  at: Size,
  ways: Alternatives,
  look: Look,
) {
  proved require callee.block < summaries.size, callee.position < summaries[callee.block].terms.size
  spec restated = summaries[callee.block].terms[callee.position]
  proved require is_gate_for(summaries, arguments, restated.requirement, ways)
  claim every given: Callbacks, deed: Deed {
    is_right_for(
      look,
      any_predicts(terms, given, deed),
      any_predicts(old terms, given, deed)
        or predicts_at_call(summaries, arguments, restated, given, deed),
    )
  }

  term = summaries[callee.block].terms[callee.position]
  trail = Trail {
    at,
    end: term.trail.end,
    link: :call(callee),
    length: term.trail.length.saturating_add(1),
  }

  match term.action {
    :effect(effect) => if look is :full {
      add_gated(edit terms, [unconditional(:effect(effect), trail)], ways)
    }
    :callback(position, caught) => {
      added = argument_terms(summaries, arguments[position], caught, callee, trail, look)
      add_gated(edit terms, added, ways)
    }
  }
}

// Returns what an argument does once the callee has called it, by way of `callee` and its trail.
fn argument_terms(
  summaries: [Summary],
  argument: Size,
  caught: Exceptions,
  callee: TermId,
  call_trail: Trail,
  look: Look,
) -> List<Term> {
  claim every given: Callbacks, deed: Deed {
    is_right_for(
      look,
      any_predicts(result, given, deed),
      block_predicts(summaries, argument, given, deed) and not caught.has(deed.effect),
    )
  }

  var terms = List<Term>()
  seen = summaries[argument].seen_count(look)
  for position in seen..summaries[argument].terms.size {
    invariant every given: Callbacks, deed: Deed {
      any_predicts(terms, given, deed)
        == (not caught.has(deed.effect)
          and any done in seen..position { predicts(summaries[argument].terms[done], given, deed) })
    }

    term = summaries[argument].terms[position]
    action = term.action.without(caught) else continue
    trail = Trail {
      at: call_trail.at,
      end: term.trail.end,
      link: :call_back(callee, TermId { block: argument, position }),
      length: call_trail.length.saturating_add(term.trail.length),
    }

    terms.push(Term { action, requirement: copy term.requirement, trail })
  }

  terms
}

spec fn is_gate_for(
  summaries: [Summary],
  arguments: [Size],
  requirement: Requirement,
  ways: Alternatives,
) -> Bool {
  every given: Callbacks {
    any_is_met(ways, given) == every condition in requirement.conditions {
      argument_throws(summaries, arguments, condition, given)
    }
  }
}

// Returns when the arguments of a call meet one of its callee's requirements.
fn gate_at_call(
  summaries: [Summary],
  arguments: [Size],
  requirement: Requirement,
  look: Look,
) -> Gate {
  claim is_gate_for(summaries, arguments, requirement, result.ways)

  var ways = Alternatives.only(Requirement {}), has_widened = false
  for condition in requirement.conditions {
    argument = summaries[arguments[condition.callback]]
    ways = ways.along_with(argument.when_throws(condition.exceptions))
    if argument.throws_more(condition.exceptions, look) { has_widened = true }
  }

  Gate { ways, has_widened }
}

fn attempt_terms(
  program: Program,
  summaries: [Summary],
  body: Size,
  handlers: [Handler],
  look: Look,
) -> List<Term> {
  claim every given: Callbacks, deed: Deed {
    is_right_for(
      look,
      any_predicts(result, given, deed),
      follows(program, summaries, :attempt(body, handlers), given, deed),
    )
  }

  inside = summaries[body]
  taken = program.effects.taken_by(handlers)
  var terms = escaping_terms(
    inside.terms[inside.seen_count(look)..],
    program.effects.removed_by(handlers, taken),
  )
  for position, handler in handlers {
    invariant every given: Callbacks, deed: Deed {
      is_right_for(
        look,
        any_predicts(terms, given, deed),
        (block_predicts(summaries, body, given, deed)
            and not is_removed(program.effects, handlers, deed.effect))
          or any done in 0..position {
            handler_runs(program, summaries, body, handlers, done, given)
              and block_predicts(summaries, handlers[done].body, given, deed)
          },
      )
    }

    gate = inside.when_throws(taken[position])

    // The gate is met just when the try block throws something that goes to this handler.
    prove every given: Callbacks {
      any_is_met(gate, given) == handler_runs(program, summaries, body, handlers, position, given)
    }

    // What's been seen of a handler is new again if it can now run in a new way.
    is_new_again =
      summaries[handler.body].seen_count(look) > 0 and inside.throws_more(taken[position], look)
    handler_look = if is_new_again { Look.full } else { look }
    add_gated(edit terms, handler_terms(summaries, handler, handler_look), gate)
  }

  terms
}

fn escaping_terms(inside: [Term], caught: Exceptions) -> List<Term> {
  claim every given: Callbacks, deed: Deed {
    any_predicts(result, given, deed)
      == (any_predicts(inside, given, deed) and not caught.has(deed.effect))
  }

  var terms = List<Term>()
  for term in inside {
    if term.action.without(caught) is some(action) { terms.push(Term { ..term, action }) }
  }

  terms
}

// Returns what the handler does once it has caught something.
fn handler_terms(summaries: [Summary], handler: Handler, look: Look) -> List<Term> {
  claim every given: Callbacks, deed: Deed {
    is_right_for(
      look,
      any_predicts(result, given, deed),
      block_predicts(summaries, handler.body, given, deed),
    )
  }

  seen = summaries[handler.body].seen_count(look)
  inner = summaries[handler.body].terms[seen..]
  names = Frozen.of(handler.names.map(name => name.exception))
  List.filled_by(inner.size, position => {
    id = TermId { block: handler.body, position: seen + position }
    trail = Trail {
      at: handler.names[0].at,
      end: inner[position].trail.end,
      link: :handler(names, id),
      length: inner[position].trail.length.saturating_add(1),
    }

    Term { ..inner[position], trail }
  })
}

fn unconditional(take action: Action, take trail: Trail) -> Term {
  Term { action, requirement: Requirement {}, trail }
}

// Adds the new terms, but only for when the gate is met as well as their own requirements.
fn add_gated(edit terms: List<Term>, added: [Term], gate: Alternatives) {
  claim every given: Callbacks, deed: Deed {
    any_predicts(terms, given, deed)
      == (any_predicts(old terms, given, deed)
        or (any_is_met(gate, given) and any_predicts(added, given, deed)))
  }

  for way, requirement in gate.requirements {
    invariant every given: Callbacks, deed: Deed {
      any_predicts(terms, given, deed)
        == (any_predicts(old terms, given, deed)
          or (any_predicts(added, given, deed)
            and any done in 0..way { is_met(gate.requirements[done], given) }))
    }

    spec before = terms
    for at, term in added {
      invariant every given: Callbacks, deed: Deed {
        any_predicts(terms, given, deed)
          == (any_predicts(before, given, deed)
            or (is_met(requirement, given)
              and any done in 0..at { predicts(added[done], given, deed) }))
      }

      terms.push(Term { ..term, requirement: requirement.along_with(term.requirement) })
    }
  }
}
