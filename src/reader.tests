// Reads printed signatures and conditions as README.md explains them, so that what they say can be
// compared with the model.
import ./model { Deed, Model, tidied }
import ./samples { Routine, effect_count, effect_name, first_exception }

// The callback at this position throws one of the exceptions.
pub data Condition { callback: Int, exceptions: List<Int> }

// Returns what the signature says that the routine does, when it's given these callbacks.
pub fn said_deeds(
  model: Model,
  routine: Routine,
  signature: Str,
  callbacks: [List<Deed>],
) -> List<Deed> {
  var deeds = List<Deed>()
  if signature == "pure" { return deeds }
  for clause in signature.split_text("; ") {
    (head, rest) = clause.cut_text(": ")
    conditions = if rest is none { [] } else { read_conditions(model, routine, head) }
    if not conditions.all(condition => is_met(condition, callbacks)) { continue }

    // A comma that comes before an exception's name is inside a "(not ...)".
    for action in (rest else head).replace(", E", ",E").split_text(", ") {
      if action.strip_prefix("call ") is some(call) {
        (name, catching) = call.cut_text(" catching ")
        caught = if catching is some(names) { read_exceptions(model, names) } else { [] }
        deeds.extend(
          callbacks[position_of(routine, name)].filter(each => not caught.has(each.effect))
        )
      } else {
        deeds.push(Deed { effect: read_effect(action), by: -1 })
      }
    }
  }

  tidied(deeds)
}

// Reads a phrase such as "if p0 throws E2 and p1 throws E3 or E4".
pub fn read_conditions(model: Model, routine: Routine, phrase: Str) -> List<Condition> {
  (phrase.strip_prefix("if ") else panic("{phrase}")).split_text(" and ").map(part => {
    (name, some(names)) = part.cut_text(" throws ") else panic("{phrase}")
    Condition { callback: position_of(routine, name), exceptions: read_exceptions(model, names) }
  })
}

pub fn is_met(condition: Condition, callbacks: [List<Deed>]) -> Bool {
  callbacks[condition.callback].any(deed => condition.exceptions.has(deed.effect))
}

// Reads a phrase such as "E2 (not E3, E4) or E6", where each name stands for its descendants too.
fn read_exceptions(model: Model, phrase: Str) -> List<Int> {
  var exceptions = List<Int>()
  for part in phrase.split_text(" or ") {
    (name, rest) = part.cut_text(" (not ")
    top = read_exception(name)
    holes = if rest is some(names) {
      (names.strip_suffix(")") else panic("{phrase}")).split(',').map(read_exception)
    } else {
      []
    }

    for effect in first_exception..effect_count {
      if model.is_under(effect, top) and not holes.any(hole => model.is_under(effect, hole)) {
        exceptions.push(effect)
      }
    }
  }

  exceptions
}

fn read_exception(name: Str) -> Int { read_effect("throw {name.trim()}") }

pub fn read_effect(words: Str) -> Int {
  for effect in 0..effect_count {
    if effect_name(effect) == words { return effect }
  }

  panic("{words} isn't an effect")
}

fn position_of(routine: Routine, name: Str) -> Int {
  routine.parameters.find_where(each => each == name) else panic("{name} isn't a parameter")
}
