// Chooses the errors for a block's faults, with one chain for each forbidden effect or callback.
import ./chains { Step }
import ./conditions { Requirement }
import ./limits { Limits }
import ./program { Program }
import ./promises { Fault }
import ./summary { Subject, Summary, TermId }
import ./twins { Twins }

// What one chain leads to. There are several subjects if an extern function declares, or a limit
// allows, an exception that has descendants. The chain is the term's, and then any step at an item
// in a limit. `requirement` is the term's, within the limits. Two in a block are equal just when
// they read alike.
pub data Breach {
  subjects: List<Subject>,
  requirement: Frozen<Requirement>,
  term: TermId,
  limit_step: Step?,
}

// One way to reach the subjects: a term's chain, and then any step at an item in a limit.
type Route {
  term: TermId,
  limit_step: Step? = none,
  conditions: Int,
  length: Int,
  subjects: List<Subject>,
}

pub fn explain(
  program: Program,
  summaries: [Summary],
  limits: Limits,
  block: Size,
  faults: [Fault],
  edit twins: Twins,
) -> List<Breach> {
  var routes = faults.flat_map(fault => routes_of(program, summaries, limits, block, fault))
  routes.sort_by(route => route.conditions)

  // Many terms can have the same requirement, and narrowing it takes a pass over its exceptions.
  var narrowed = Map<Requirement, Frozen<Requirement>>()
  var by_sorted = Map<Requirement, Frozen<Requirement>>()
  breaches = one_for_each_subject(routes).map((chosen, subjects) => {
    route = routes[chosen]
    term = summaries[block].terms[route.term.position]
    requirement = narrowed.get_or_insert_by(term.requirement, () => {
      first_alike(edit by_sorted, limits.narrowed(term.requirement))
    })

    Breach { subjects, requirement, term: route.term, limit_step: route.limit_step }
  })

  one_for_each_chain(summaries, breaches, edit twins)
}

// Returns the first requirement that had the same conditions, in whatever order. It isn't sorted
// itself, since frames.stet tries its conditions in order, and that can decide how long it takes.
fn first_alike(
  edit by_sorted: Map<Requirement, Frozen<Requirement>>,
  take requirement: Requirement,
) -> Frozen<Requirement> {
  if requirement.conditions.size <= 1 { return Frozen.of(requirement) }
  by_sorted.get_or_insert(requirement.sorted(), Frozen.of(requirement))
}

// Breaches that share a whole chain have the same end.
fn Breach.end(self, summaries: [Summary]) -> Size {
  @limit_step?.at else summaries[@term.block].terms[@term.position].trail.end
}

// Joins the breaches that have the same requirement and the same whole chain, where the first was.
fn one_for_each_chain(
  summaries: [Summary],
  take breaches: List<Breach>,
  edit twins: Twins,
) -> List<Breach> {
  if breaches.size == 1 { return breaches }
  positions = List.filled_by(breaches.size, at => Size(at))
  by_end = positions.group_by(at => (breaches[at].requirement, breaches[at].end(summaries)))
  if by_end.size == breaches.size { return breaches }

  var groups = List<List<Size>>()
  for _, group in by_end {
    groups.append(split_by_chain(summaries, breaches, group, edit twins))
  }

  groups.sort_by(group => group[0])
  groups.map(group => {
    Breach { ..breaches[group[0]], subjects: group.flat_map(at => breaches[at].subjects) }
  })
}

// Splits a group of positions in `breaches`, which end alike, into those that have the same chain,
// each in order. Chains can be long, so one is only spelled out if it has to be, and once for all
// its twins.
fn split_by_chain(
  summaries: [Summary],
  breaches: [Breach],
  group: [Size],
  edit twins: Twins,
) -> List<List<Size>> {
  if group.size == 1 { return [copy group] }
  by_twin = group.group_by(at => twins.twin(summaries, breaches[at].term)).values()
  if by_twin.size == 1 { return by_twin }
  by_steps = by_twin.group_by(alike => chains.whole_steps(summaries, breaches[alike[0]].term))
  by_steps.map((_, alike) => alike.flat_map(positions => positions).sorted())
}

// A callback that has a limit gets a route for each item that's to blame, in the limit's order.
fn routes_of(
  program: Program,
  summaries: [Summary],
  limits: Limits,
  block: Size,
  fault: Fault,
) -> List<Route> {
  term = summaries[block].terms[fault.position]
  route = Route {
    term: TermId { block, position: fault.position },
    conditions: term.requirement.conditions.size,
    length: term.trail.length,
    subjects: [],
  }

  :callback(position, _) = term.action else return [Route { ..route, subjects: fault.subjects }]
  limit = program.functions[limits.function].parameters[position].limit
    else return [Route { ..route, subjects: fault.subjects }]

  places = limit.allowing_places(program.effects)
  by_place = fault.subjects.group_by(subject => {
    :effect(effect) = subject else panic("a callback with a limit is blamed for its effects")
    places[effect] else panic("it's only blamed for what the limit allows")
  })

  by_place.keys().sorted().map(at => Route {
    ..route,
    limit_step: Step { block, at, event: :is_allowed(position) },
    length: route.length.saturating_add(1),
    subjects: by_place[at],
  })
}

// One way to reach each effect or callback is enough, and the one with the fewest conditions is
// the easiest to follow, so those come first. Returns the subjects that each route was chosen for.
fn one_for_each_subject(routes: [Route]) -> Map<Size, List<Subject>> {
  var chosen = Map<Subject, Size>()
  for at, route in routes {
    for subject in route.subjects {
      edit best = chosen.get_or_insert(subject, at)
      if route.overtakes(routes[best]) { best = at }
    }
  }

  var by_route = Map<Size, List<Subject>>()
  for subject, at in chosen { by_route.get_or_insert(at, []).push(subject) }
  by_route
}

// A summary has its short chains first, but the step at a limit can make one longer than the next.
fn Route.overtakes(self, earlier: Route) -> Bool {
  earlier.limit_step is not none and @conditions == earlier.conditions and @length < earlier.length
}
