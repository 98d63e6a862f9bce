// Finds each block's summary. They all start empty, and grow until nothing is missing from any.
import ./agenda { Agenda }
import ./program { Program }
import ./summary { Summary, Term }
import ./transfer { terms_of }

// Returns a summary for each of the program's blocks.
pub fn infer(program: Program) -> List<Summary> {
  var summaries = List.filled(program.blocks.size, Summary.new())
  var agenda = Agenda(program.blocks)
  while agenda.next() is some(block) {
    if update(program, edit summaries, block) { agenda.note_change(block) }
  }

  summaries
}

// Returns whether the block's summary grew.
fn update(program: Program, edit summaries: [Summary], block: Size) -> Bool {
  var missing = missing_terms(program, summaries, block)

  // The first term to be added covers its equals, so its chain is the one that's shown.
  missing.sort_by(term => (term.requirement.conditions.size, term.trail.length))
  for term in missing { summaries[block].add(term) }
  not missing.is_empty()
}

fn missing_terms(program: Program, summaries: [Summary], block: Size) -> List<Term> {
  var missing = List<Term>()
  for statement in program.blocks[block].statements {
    for term in terms_of(program, summaries, statement) {
      if not summaries[block].covers(term) { missing.push(term) }
    }
  }

  missing
}
