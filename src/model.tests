// A slow model of the language, which shares no code with the checker. It has no summaries: it
// works a function out again for each list of callbacks that it's given.
import ./samples {
  Argument, Clause, Node, Promise, Routine, Sample, effect_count, effect_name, first_exception,
}

// `by` is the position of the outside callback that had the effect, or -1 for the program itself.
pub data Deed { effect: Int, by: Int }

// A function, and what each of its callbacks does. These lists of deeds are kept sorted.
type Call = (Int, List<List<Deed>>)

// `known` is what each call has been seen to do. A pass runs each call that it meets just once.
pub type Model {
  pub readonly sample: Sample,
  known: Map<Call, List<Deed>> = Map(),
  met_in_pass: Set<Call> = Set(),
  has_learned: Bool = false,
}

pub fn Model.new(take sample: Sample) -> Model { Model { sample } }

// Callbacks that do everything.
pub fn worst_callbacks(arity: Int) -> List<List<Deed>> {
  List.filled_by(arity, by => List.filled_by(effect_count, effect => Deed { effect, by }))
}

// Callbacks that read and write, and throw just the exceptions that `thrown` gives as theirs.
pub fn callbacks_throwing(arity: Int, thrown: [Deed]) -> List<List<Deed>> {
  worst_callbacks(arity).map(deeds => {
    deeds.filter(deed => deed.effect < first_exception or thrown.has(deed))
  })
}

pub fn Model.is_under(self, effect: Int, name: Int) -> Bool {
  effect == name or (@sample.parents[effect] is some(parent) and @is_under(parent, name))
}

// Takes from the routine's callbacks whatever their limits don't allow.
pub fn Model.within_limits(self, routine: Routine, callbacks: [List<Deed>]) -> List<List<Deed>> {
  List.filled_by(callbacks.size, position => callbacks[position].filter(deed => {
    limit = routine.limits[position] else return true
    limit.any(item => @is_under(deed.effect, item.effect))
  }))
}

// Callbacks that do all that the routine's limits allow.
pub fn Model.widest_callbacks(self, routine: Routine) -> List<List<Deed>> {
  @within_limits(routine, worst_callbacks(routine.parameters.size))
}

pub fn Model.clause_for(self, clauses: [Clause], effect: Int) -> Int? {
  clauses.find_where(clause => clause.names.any(name => @is_under(effect, name)))
}

pub fn Model.gets_past(self, clauses: [Clause], effect: Int) -> Bool {
  clauses[@clause_for(clauses, effect) else return true].rethrows
}

fn Model.run(edit self, nodes: [Node], callbacks: [List<Deed>]) -> List<Deed> {
  var deeds = List<Deed>()
  for node in nodes {
    match node.kind {
      :effect(effect) => deeds.push(Deed { effect, by: -1 })
      :declared(name) => for effect in 0..effect_count {
        if @is_under(effect, name) { deeds.push(Deed { effect, by: -1 }) }
      }
      :callback(position) => deeds.extend(callbacks[position])
      :call(function, arguments) => {
        var passed = List<List<Deed>>()
        for argument in arguments { passed.push(@run(argument.nodes, callbacks)) }
        deeds.extend(@run_call((function, passed)))
      }
      :attempt(body, clauses) => {
        inside = @run(body, callbacks)
        deeds.extend(inside.filter(deed => @gets_past(clauses, deed.effect)))
        for position, clause in clauses {
          if inside.any(deed => @clause_for(clauses, deed.effect) == position) {
            deeds.extend(@run(clause.body, callbacks))
          }
        }
      }
    }
  }

  tidied(deeds)
}

// A call that this pass has already met, as in a recursion, does what's known of it so far.
fn Model.run_call(edit self, call: Call) -> List<Deed> {
  so_far = copy @known.get_or_insert(call, [])
  if not @met_in_pass.add(call) { return so_far }
  deeds = tidied(@run(copy @sample.routines[call.0].body, call.1) + so_far)
  if deeds != so_far { @has_learned = true }
  @known[call] = copy deeds
  deeds
}

pub fn tidied(take deeds: List<Deed>) -> List<Deed> {
  deeds.sort_by(deed => (deed.effect, deed.by))
  deeds.dedup()
  deeds
}

// Returns all that the nodes can do, once another pass teaches the model nothing.
pub fn Model.deeds(edit self, nodes: [Node], callbacks: [List<Deed>]) -> List<Deed> {
  loop {
    @met_in_pass.clear()
    @has_learned = false
    deeds = @run(nodes, callbacks)
    if not @has_learned { return deeds }
  }
}

// The name at `position` in the `catch` on this line catches nothing. `is_thrown` says whether its
// try block can throw that name's exception, or a descendant, all the same.
pub data Idle { line: Int, position: Int, name: Int, is_thrown: Bool }

// Returns them in the order of the text.
pub fn Model.idle_names(edit self, nodes: [Node], callbacks: [List<Deed>]) -> List<Idle> {
  var idle = List<Idle>()
  for node in nodes {
    if node.kind is :call(_, arguments) {
      for argument in arguments { idle.append(@idle_names(argument.nodes, callbacks)) }
    }

    :attempt(body, clauses) = node.kind else continue
    idle.append(@idle_names(body, callbacks))
    thrown = @deeds(body, callbacks).map(deed => deed.effect)
    for at, clause in clauses {
      for position, name in clause.names {
        named = thrown.filter(effect => @is_under(effect, name))
        if not named.any(effect => @clause_for(clauses, effect) == at) {
          idle.push(Idle { line: clause.line, position, name, is_thrown: not named.is_empty() })
        }
      }

      idle.append(@idle_names(clause.body, callbacks))
    }
  }

  idle
}

// Code that's written in the routine `owner`, and what it may do. That's the routine's body and
// its promise, or an argument and its parameter's limit.
pub data Duty { owner: Int, nodes: List<Node>, promise: Promise, argument: Argument? = none }

// An argument for the parameter at `position` of `callee`, which has a limit.
pub data Passed { callee: Int, position: Int, argument: Argument }

// Returns them in the order of the text, whether or not they're ever reached.
pub fn Model.limited_arguments(self, nodes: [Node]) -> List<Passed> {
  var passed = List<Passed>()
  for node in nodes {
    if node.kind is :call(callee, arguments) {
      for position, argument in arguments {
        if @sample.routines[callee].limits[position] is not none {
          passed.push(Passed { callee, position, argument })
        }

        passed.append(@limited_arguments(argument.nodes))
      }
    }

    :attempt(body, clauses) = node.kind else continue
    passed.append(@limited_arguments(body + clauses.flat_map(clause => clause.body)))
  }

  passed
}

// An error names a callback that has no limit, and otherwise the effect.
fn deed_text(routine: Routine, deed: Deed) -> Text {
  is_unlimited = deed.by >= 0 and routine.limits[deed.by] is none
  if is_unlimited { "call {routine.parameters[deed.by]}" } else { effect_name(deed.effect) }
}

// Returns what the code does against its duty with these callbacks, as an error words it.
pub fn Model.forbidden(edit self, duty: Duty, callbacks: [List<Deed>]) -> Set<Text> {
  routine = copy @sample.routines[duty.owner]
  var forbidden = Set<Text>()
  for deed in @deeds(duty.nodes, callbacks) {
    if duty.promise.may_call.has(deed.by) { continue }
    text = deed_text(routine, deed)
    is_listed = duty.promise.allowed.any(allowed => @is_under(deed.effect, allowed))
    if text.starts_with("call ") or not is_listed { forbidden.add(text) }
  }

  forbidden
}
