// Recognizes two terms that have the same chain, without spelling it out.
import ./program { Program }
import ./summary { Summary, TermId }

// The pairs that were found on the way through a function that has a promise. If promises are
// nested, each one would otherwise follow the whole way again.
pub type Twins { known: Set<(TermId, TermId)> }

pub fn Twins.new() -> Twins { Twins { known: Set() } }

// Whether two terms of a block take the same steps to their effects, and the very same terms to any
// callbacks. If so, they have the same chain. If not, they still may.
pub fn Twins.are_twins(
  edit self,
  program: Program,
  summaries: [Summary],
  first: TermId,
  second: TermId,
) -> Bool {
  // A chain to a callback is abridged by the very terms that are in it.
  if summaries[first.block].terms[first.position].action is not :effect(_) {
    return first == second
  }

  var pair = (first, second), passed = List<(TermId, TermId)>()
  loop {
    one = summaries[pair.0.block].terms[pair.0.position].trail
    other = summaries[pair.1.block].terms[pair.1.position].trail
    if one.at != other.at { return false }
    pair = match (one.link, other.link) {
      (:direct, :direct) => break
      (:call(a), :call(b)) | (:handler(_, a), :handler(_, b)) => (a, b)
      (:call_back(way, a), :call_back(other_way, b)) if way == other_way => (a, b)
      else => return false
    }

    if one.link is :call(callee) and program.functions[callee.block].promise is not none {
      if @known.has(pair) { break }
      passed.push(pair)
    }
  }

  @known.extend(passed)
  true
}
