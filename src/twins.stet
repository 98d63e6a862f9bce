// Recognizes terms that have the same chain, without spelling it out. Each term is followed just
// once, however many chains go through it.
import ./summary { Summary, TermId }

// A chain's first step, any way from there to a callback, and the twin of the term that follows.
data Way { at: Size, to_callback: TermId?, rest: TermId? }

// A term's twin is the first one that was seen to take the same way.
pub type Twins { by_term: Map<TermId, TermId>, by_way: Map<Way, TermId> }

pub fn Twins.new() -> Twins { Twins { by_term: Map(), by_way: Map() } }

// Two terms of a block have the same twin if they take the same steps to their effects, and the
// very same terms to any callbacks. Then they have the same chain. If not, they still may.
pub fn Twins.twin(edit self, summaries: [Summary], start: TermId) -> TermId {
  // A chain to a callback is abridged by the very terms that are in it.
  if summaries[start.block].terms[start.position].action is not :effect(_) { return start }

  var unknown = List<(TermId, Way)>(), next: TermId? = start, rest: TermId? = none
  while next is some(id) {
    rest = @by_term.get(id)
    if rest is not none { break }
    trail = summaries[id.block].terms[id.position].trail
    to_callback = if trail.link is :call_back(callee, _) { some(callee) } else { none }
    unknown.push((id, Way { at: trail.at, to_callback, rest: none }))
    next = match trail.link {
      :direct => none
      :call(following) | :call_back(_, following) | :handler(_, following) => following
    }
  }

  for (id, way) in reverse unknown {
    twin = @by_way.get_or_insert(Way { ..way, rest }, id)
    @by_term[id] = twin
    rest = twin
  }

  rest else panic("the first term was known, or is now")
}
