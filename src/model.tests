// A slow model of the language, which shares no code with the checker. It has no summaries: it
// works a function out again for each list of callbacks that it's given.
import ./samples { Clause, Node, Routine, Sample, effect_count, effect_name, first_exception }

// `by` is the position of the outside callback that had the effect, or -1 for the program itself.
pub data Deed { effect: Int, by: Int }

// These lists of deeds are kept sorted.
pub type Model { pub readonly sample: Sample, known: Map<(Int, List<List<Deed>>), List<Deed>> }

pub fn Model.new(take sample: Sample) -> Model { Model { sample, known: Map() } }

// Drops what's known, since every call that's known is run again whenever a new one is met.
pub fn Model.forget(edit self) { @known.clear() }

// Callbacks that do everything.
pub fn worst_callbacks(arity: Int) -> List<List<Deed>> {
  List.filled_by(arity, by => List.filled_by(effect_count, effect => Deed { effect, by }))
}

// Callbacks that read and write, and throw just the exceptions that `thrown` gives as theirs.
pub fn callbacks_throwing(arity: Int, thrown: [Deed]) -> List<List<Deed>> {
  worst_callbacks(arity).map(deeds => {
    deeds.filter(deed => deed.effect < first_exception or thrown.has(deed))
  })
}

pub fn Model.is_under(self, effect: Int, name: Int) -> Bool {
  effect == name or (@sample.parents[effect] is some(parent) and @is_under(parent, name))
}

pub fn Model.clause_for(self, clauses: [Clause], effect: Int) -> Int? {
  clauses.find_where(clause => clause.names.any(name => @is_under(effect, name)))
}

pub fn Model.gets_past(self, clauses: [Clause], effect: Int) -> Bool {
  clauses[@clause_for(clauses, effect) else return true].rethrows
}

// Runs the nodes once, taking what's known so far for each call.
fn Model.run(edit self, nodes: [Node], callbacks: [List<Deed>]) -> List<Deed> {
  var deeds = List<Deed>()
  for node in nodes {
    match node.kind {
      :effect(effect) => deeds.push(Deed { effect, by: -1 })
      :declared(name) => for effect in 0..effect_count {
        if @is_under(effect, name) { deeds.push(Deed { effect, by: -1 }) }
      }
      :callback(position) => deeds.extend(callbacks[position])
      :call(function, arguments) => {
        var passed = List<List<Deed>>()
        for argument in arguments { passed.push(@run(argument.nodes, callbacks)) }
        deeds.extend(@known.get_or_insert((function, passed), []))
      }
      :attempt(body, clauses) => {
        inside = @run(body, callbacks)
        deeds.extend(inside.filter(deed => @gets_past(clauses, deed.effect)))
        for position, clause in clauses {
          if inside.any(deed => @clause_for(clauses, deed.effect) == position) {
            deeds.extend(@run(clause.body, callbacks))
          }
        }
      }
    }
  }

  tidied(deeds)
}

pub fn tidied(take deeds: List<Deed>) -> List<Deed> {
  deeds.sort_by(deed => (deed.effect, deed.by))
  deeds.dedup()
  deeds
}

// Returns all that the nodes can do, once more runs teach the model nothing.
pub fn Model.deeds(edit self, nodes: [Node], callbacks: [List<Deed>]) -> List<Deed> {
  loop {
    known_before = @known.size
    deeds = @run(nodes, callbacks)
    if @known.size == known_before { return deeds }
    while @learn() {}
  }
}

fn Model.learn(edit self) -> Bool {
  before = copy @known
  for key, so_far in before {
    @known[key] = tidied(@run(copy @sample.routines[key.0].body, key.1) + so_far)
  }

  @known != before
}

// The name at `position` in the `catch` on this line catches nothing. `is_thrown` says whether its
// try block can throw that name's exception, or a descendant, all the same.
pub data Idle { line: Int, position: Int, name: Int, is_thrown: Bool }

// Returns them in the order of the text.
pub fn Model.idle_names(edit self, nodes: [Node], arity: Int) -> List<Idle> {
  var idle = List<Idle>()
  for node in nodes {
    if node.kind is :call(_, arguments) {
      for argument in arguments { idle.append(@idle_names(argument.nodes, arity)) }
    }

    :attempt(body, clauses) = node.kind else continue
    idle.append(@idle_names(body, arity))
    thrown = @deeds(body, worst_callbacks(arity)).map(deed => deed.effect)
    for at, clause in clauses {
      for position, name in clause.names {
        named = thrown.filter(effect => @is_under(effect, name))
        if not named.any(effect => @clause_for(clauses, effect) == at) {
          idle.push(Idle { line: clause.line, position, name, is_thrown: not named.is_empty() })
        }
      }

      idle.append(@idle_names(clause.body, arity))
    }
  }

  idle
}

// Returns what the routine does with these callbacks, as an error words it.
pub fn Model.actions(edit self, routine: Routine, callbacks: [List<Deed>]) -> Set<Text> {
  @forget()
  Set.of(@deeds(routine.body, callbacks).map(deed => {
    if deed.by >= 0 { "call {routine.parameters[deed.by]}" } else { effect_name(deed.effect) }
  }))
}

// Returns what the routine does that it has promised not to, as the report words it.
pub fn Model.forbidden(edit self, routine: Routine) -> Set<Text> {
  var forbidden = Set<Text>()
  promise = routine.promise else return forbidden
  for deed in @deeds(routine.body, worst_callbacks(routine.parameters.size)) {
    if deed.by >= 0 {
      if not promise.may_call.has(deed.by) { forbidden.add("call {routine.parameters[deed.by]}") }
    } else if not promise.allowed.any(allowed => @is_under(deed.effect, allowed)) {
      forbidden.add(effect_name(deed.effect))
    }
  }

  forbidden
}
