// Decides whether a function keeps its promise.
import ./program { Effects, Promise }
import ./summary { Action, Summary }

// A callback can do anything, so a promise has to list each one that may be called.
fn allows(effects: Effects, promise: Promise, action: Action) -> Bool {
  match action {
    :effect(effect) => promise.effects.any(allowed => effects.is_a(effect, allowed))
    :callback(position, _) => promise.callbacks.has(position)
  }
}

// Returns the positions of the terms that break the promise. A term with a requirement counts too,
// since the promise is made to every caller.
pub fn breaches(effects: Effects, promise: Promise, summary: Summary) -> List<Size> {
  var found = List<Size>()
  for position, term in summary.terms {
    if not allows(effects, promise, term.action) { found.push(position) }
  }

  found
}
