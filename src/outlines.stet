// Compares the chains of a block's terms without spelling them out. Each term is looked at once,
// however many chains go through it.
import ./summary { Summary, TermId }

pub type Ending = effect_at(Size) | callback(Size)

// Two terms of a block have the same chain if they have the same twin, and different chains if they
// have different endings. Otherwise only their steps can tell.
pub data Outline { twin: TermId, ending: Ending }

// A chain's first step, any way from there to a callback, and the twin of the term that follows.
type Way { at: Size, to_callback: TermId?, rest: TermId? }

// A term's twin is the first term that was seen to take the same way.
pub type Outlines { known: Map<TermId, Outline>, twins: Map<Way, TermId> }

pub fn Outlines.new() -> Outlines { Outlines { known: Map(), twins: Map() } }

pub fn Outlines.outline(edit self, summaries: [Summary], start: TermId) -> Outline {
  // Whether such a chain is abridged depends on the very terms in it, so it has no other twin.
  if summaries[start.block].terms[start.position].action is :callback(position, _) {
    return Outline { twin: start, ending: :callback(position) }
  }

  var unknown = List<TermId>(), next: TermId? = start, rest: Outline? = none
  while next is some(id) {
    rest = @known.get(id)
    if rest is not none { break }
    unknown.push(id)
    next = match summaries[id.block].terms[id.position].trail.link {
      :direct => none
      :call(following) | :call_back(_, following) | :handler(_, following) => following
    }
  }

  for id in reverse unknown {
    trail = summaries[id.block].terms[id.position].trail
    to_callback = if trail.link is :call_back(callee, _) { some(callee) } else { none }
    outline = Outline {
      twin: @twins.get_or_insert(Way { at: trail.at, to_callback, rest: rest?.twin }, id),
      ending: rest?.ending else :effect_at(trail.at),
    }

    @known[id] = outline
    rest = outline
  }

  rest else panic("the first term was known, or is now")
}
