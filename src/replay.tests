// Follows a printed chain of calls through a sample, to see that it's real.
import ./model { Deed, Model }
import ./samples { Clause, Node, Routine, effect_count, effect_name }

// A block of code, with the callbacks that it can call. One from outside has no code.
data Closure { nodes: List<Node>, scope: List<Closure>, deeds: List<Deed> }

// Follows a chain with real closures, and returns whether it leads to the action, with no handler
// on the way that stops it.
pub fn replay(
  edit model: Model,
  routine: Routine,
  given: [List<Deed>],
  lines: [Int],
  action: Str,
) -> Bool {
  outside = given.map(deeds => Closure { nodes: [], scope: [], deeds })
  var here = Closure { nodes: routine.body, scope: outside, deeds: [] }
  var around = List<List<Clause>>()
  for step, line in lines {
    node = find_line(here.nodes, line, edit around) else return false
    is_last = step == lines.size - 1
    callbacks = here.scope.map(closure => closure.deeds)
    match node.kind {
      :effect(effect) => return is_last
        and action == effect_name(effect)
        and around.all(clauses => model.gets_past(clauses, effect))
      :declared(name) => return is_last and List.filled_by(effect_count, id => id).any(effect => {
        model.is_under(effect, name)
          and action == effect_name(effect)
          and around.all(clauses => model.gets_past(clauses, effect))
      })
      :callback(position) => {
        here = copy here.scope[position]
        if is_last {
          return here.nodes.is_empty() and action == "call {routine.parameters[here.deeds[0].by]}"
        }
      }
      :call(function, arguments) => {
        var scope = List<Closure>()
        for nodes in arguments {
          scope.push(Closure {
            nodes: copy nodes,
            scope: copy here.scope,
            deeds: model.deeds(nodes, callbacks),
          })
        }

        here = Closure { nodes: copy model.sample.routines[function].body, scope, deeds: [] }
      }
      :attempt(body, clauses) => {
        position = clauses.find_where(clause => clause.line == line) else return false
        thrown = model.deeds(body, callbacks)
        if not thrown.any(deed => model.clause_for(clauses, deed.effect) == position) {
          return false
        }

        here.nodes = copy clauses[position].body
      }
    }
  }

  false
}

// Finds the statement or the `catch` on a line, and adds the handlers around it to `around`.
fn find_line(nodes: [Node], line: Int, edit around: List<List<Clause>>) -> Node? {
  for node in nodes {
    if node.line == line { return node }
    :attempt(body, clauses) = node.kind else continue
    if clauses.any(clause => clause.line == line) { return node }
    if find_line(body, line, edit around) is some(found) {
      around.push(copy clauses)
      return found
    }
  }

  none
}
