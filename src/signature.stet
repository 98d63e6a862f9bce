// Puts a function's summary into words.
import ./conditions { Condition, Requirement }
import ./exceptions { Exceptions }
import ./program { Effects, Function, Limit }
import ./summary { Summary, Term }

// Returns a line such as "retry(job): call job; if job throws Timeout: write log".
pub fn signature(effects: Effects, function: Function, summary: Summary) -> Text {
  var by_requirement = Map<Text, List<Term>>(), texts = Map<Requirement, Text>()
  for term in essential_terms(summary) {
    requirement = texts.get_or_insert_by(term.requirement, () => {
      requirement_text(effects, function, term.requirement)
    })

    by_requirement.get_or_insert(requirement, []).push(term)
  }

  clauses = by_requirement.map((requirement, terms) => {
    actions = actions_text(effects, function, terms)
    if requirement.is_empty() { actions } else { "{requirement}: {actions}" }
  })

  inferred = if clauses.is_empty() { "pure" } else { clauses.join("; ") }
  var line = "{function.name.text}("
  for position, parameter in function.parameters {
    if position > 0 { line.add(", ") }
    line.add(parameter.name)
    if parameter.limit is some(limit) { line.add(" {limit_text(effects, limit)}") }
  }

  line.add("): {inferred}")
  line
}

fn limit_text(effects: Effects, limit: Limit) -> Text {
  items = limit.items.map(item => effects.text(item.effect))
  if items.is_empty() { "pure" } else { "only {items.join(", ")}" }
}

// A summary only grows, so it may hold terms that later ones cover. This leaves those out, and
// puts the terms with the fewest conditions first.
fn essential_terms(summary: Summary) -> List<Term> {
  var essential = Summary.new()
  essential.add_all(summary.terms.sorted_by(term => strictness(term.requirement)))
  essential.terms
}

fn strictness(requirement: Requirement) -> (Int, Int) {
  (requirement.conditions.size, -requirement.conditions.sum(each => each.exceptions.count()))
}

fn actions_text(effects: Effects, function: Function, terms: [Term]) -> Text {
  // An exception is only stopped if every call of the callback stops it.
  var own = List<Size>(), stopped = Map<Size, Exceptions>()
  for term in terms {
    match term.action {
      :effect(effect) => own.push(effect)
      :callback(position, caught) =>
        stopped[position] = caught.intersection(stopped.get(position) else caught)
    }
  }

  calls = stopped.keys().sorted().map(position => {
    call = "call {function.parameters[position].name}"
    caught = stopped[position]
    if caught.is_empty() { call } else { "{call} catching {exceptions_text(effects, caught)}" }
  })

  (calls + own.sorted().map(effect => effects.text(effect))).join(", ")
}

// Returns a phrase such as "if job throws Timeout", or "" if there are no conditions.
pub fn requirement_text(effects: Effects, function: Function, requirement: Requirement) -> Text {
  if requirement.conditions.is_empty() { return "" }
  phrases = requirement.conditions.map(condition => condition_text(effects, function, condition))
  "if {phrases.sorted().join(" and ")}"
}

fn condition_text(effects: Effects, function: Function, condition: Condition) -> Text {
  callback = function.parameters[condition.callback].name
  "{callback} throws {exceptions_text(effects, condition.exceptions)}"
}

// Names a set of exceptions as a handler would, where a name stands for its descendants too, as in
// "IoError (not Denied, Missing) or Timeout".
fn exceptions_text(effects: Effects, exceptions: Exceptions) -> Text {
  var top_of = Map<Size, Size>(), holes_below = Map<Size, List<Text>>()
  for id, effect in effects.list {
    inherited = if effect.parent is some(parent) { top_of.get(parent) } else { none }
    if exceptions.has(id) {
      top_of[id] = inherited else id
      if inherited is none { holes_below[id] = [] }
    } else if inherited is some(top) {
      holes_below[top].push(effect.target)
    }
  }

  names = holes_below.map((top, holes) => {
    name = effects.list[top].target
    if holes.is_empty() { name } else { "{name} (not {holes.join(", ")})" }
  })

  names.join(" or ")
}
