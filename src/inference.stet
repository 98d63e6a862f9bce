// Finds each block's summary. They all start empty, and grow until nothing is missing from any.
part proofs/inference

import ./agenda { Agenda, Visit }
import ./meaning { Callbacks, Deed, Depth, block_deeds }
import ./program { Program }
import ./summary { Summary, Term, any_predicts, predicts }
import ./transfer { block_predicts, follows, terms_of }

// Repeated terms aren't worth weeding out until there may be this many.
const spare_terms = 4096

// The summaries predict every effect that any block can have, with any callbacks.
pub spec fn misses_nothing(program: Program, summaries: [Summary]) -> Bool {
  every depth: Depth { misses_nothing_at(program, summaries, depth.levels) }
}

pub spec fn misses_nothing_at(program: Program, summaries: [Summary], depth: Int) -> Bool {
  every block: Size, given: Callbacks, deed: Deed {
    if block_deeds(program, depth, block, given).has(deed) {
      block_predicts(summaries, block, given, deed)
    }
  }
}

// Every effect that they predict for a block and its callbacks is one that it can have with them.
pub spec fn invents_nothing(program: Program, summaries: [Summary]) -> Bool {
  any depth: Depth { invents_nothing_at(program, summaries, depth.levels) }
}

pub spec fn invents_nothing_at(program: Program, summaries: [Summary], depth: Int) -> Bool {
  every block: Size, given: Callbacks, deed: Deed {
    if block_predicts(summaries, block, given, deed) {
      block_deeds(program, depth, block, given).has(deed)
    }
  }
}

// Returns a summary for each of the program's blocks.
pub fn infer(program: Program) -> List<Summary> {
  claim result.size == program.blocks.size
  claim misses_nothing(program, result)
  claim invents_nothing(program, result)

  var summaries = List.filled(program.blocks.size, Summary.new())
  spec var updates = 0

  // The agenda leaves nothing for a second pass, but this way the answer doesn't rest on that.
  while not is_complete(program, summaries) {
    var agenda = Agenda(program.blocks)
    while agenda.next() is some(visit) {
      // Each update can only add effects that are one block deeper than the ones before.
      invariant updates >= 0 and is_real_from(program, summaries, updates)

      spec before = summaries
      if update(program, edit summaries, visit) { agenda.note_change(visit.block) }
      proof update_is_real(program, before, summaries, visit.block, updates)
      spec updates += 1
    }
  }

  proof closed_misses_nothing(program, summaries)
  proof real_invents_nothing(program, summaries, updates)
  summaries
}

fn is_complete(program: Program, summaries: [Summary]) -> Bool {
  claim if result { is_closed(program, summaries) }

  for block in 0..program.blocks.size {
    if not is_block_complete(program, summaries, block) { return false }
  }

  true
}

fn is_block_complete(program: Program, summaries: [Summary], block: Size) -> Bool {
  claim if result { is_block_closed(program, summaries, block) }

  statements = program.blocks[block].statements
  for position, statement in statements {
    invariant every given: Callbacks, deed: Deed {
      every done in 0..position {
        if follows(program, summaries, statements[done].operation, given, deed) {
          block_predicts(summaries, block, given, deed)
        }
      }
    }

    terms = terms_of(program, summaries, statement, look: :full)
    if not summaries[block].uncovered(terms).is_empty() { return false }
  }

  true
}

// Looks at the visit's statements, and returns whether their block's summary grew.
fn update(program: Program, edit summaries: [Summary], visit: Visit) -> Bool {
  claim is_update(program, old summaries, summaries, visit.block)

  missing = missing_terms(program, summaries, visit)
  summaries[visit.block].add_all(best_first(missing))
  summaries[visit.block].end_visit(visit.number)
  not missing.is_empty()
}

// Returns the terms of those statements that the block's summary doesn't cover yet.
fn missing_terms(program: Program, summaries: [Summary], visit: Visit) -> List<Term> {
  claim every given: Callbacks, deed: Deed {
    if any_predicts(result, given, deed) {
      block_follows(program, summaries, visit.block, given, deed)
    }
  }

  var missing = List<Term>(), room = spare_terms
  statements = program.blocks[visit.block].statements
  for position in visit.positions {
    terms = terms_of(program, summaries, statements[position], visit.look)
    missing.append(summaries[visit.block].uncovered(terms))

    // Statements may repeat one another, so their terms mustn't pile up until the end.
    if missing.size > room {
      var distinct = Summary.new()
      distinct.add_all(best_first(missing))
      missing = distinct.terms
      room = 2 * missing.size + spare_terms
    }
  }

  missing
}

// The first term to be added to a summary covers its equals, so its chain is the one that's shown.
fn best_first(take terms: List<Term>) -> List<Term> {
  terms.sort_by(term => (term.requirement.conditions.size, term.trail.length))
  terms
}
