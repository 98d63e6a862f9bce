// A slow model of where chains stop, and which errors then become one. It works on the text of
// errors that have their whole chains, and shares no code with the checker.

// `opening` is the heading up to "may", and `promiser` is the function whose promise is broken.
data Error {
  opening: Text,
  promiser: Text?,
  actions: List<Text>,
  condition: Text,
  steps: List<Text>,
  stops_at: Text? = none,
}

fn read_error(paragraph: Str) -> Error {
  lines = paragraph.lines()
  (opening, some(charge)) = lines[0].cut_text(" may ") else panic("{paragraph}")
  (actions, condition) = charge.cut_text(" if ")
  words = opening.words().list()
  Error {
    opening,
    promiser: if words[3] == "promises" { words[2] } else { none },
    actions: actions.split_text(", ").map(action => "{action}"),
    condition: if condition is some(phrase) { " if {phrase}" } else { "" },
    steps: lines[1..].map(step => "{step}"),
  }
}

fn Error.text(self) -> Text {
  "{@opening} may {@actions.join(", ")}{@condition}\n{@steps.join("\n")}"
}

// Returns the function that a step calls or passes.
fn function_in(step: Str) -> Text? {
  match step.words().list().reversed() {
    [name, "calls", ..] | ["it", "for", name, "passed", ..] => name
    else => none
  }
}

fn error_for(errors: [Error], function: Str, action: Str) -> Int? {
  errors.find_where(error => error.promiser == function and error.actions.has(action))
}

// Whether the function has an error for the effect, from which reading on never comes to `start`.
fn can_read_on(errors: [Error], start: Int, function: Str, action: Str) -> Bool {
  at = error_for(errors, function, action) else return false
  if at == start or action.starts_with("call ") { return false }
  can_read_on(errors, start, errors[at].stops_at else return true, action)
}

// Returns the errors as they have to be printed. `meets` is given an error, its steps as far as a
// call, and an error of the callee, and says whether the callbacks passed there meet its condition.
pub fn cut(whole_errors: [Text], meets: fn(Str, [Text], Str) -> Bool) -> List<Text> {
  var errors = whole_errors.map(read_error)
  for at in 0..errors.size {
    error = copy errors[at]
    for position, step in error.steps {
      function = function_in(step) else continue
      if not error.actions.all(action => can_read_on(errors, at, function, action)) { continue }
      can_cause = error.actions.all(action => {
        whole = whole_errors[error_for(errors, function, action) else panic("it has an error")]
        not whole.contains(" is allowed to ")
          and meets(whole_errors[at], error.steps[..position + 1], whole)
      })

      if not can_cause { continue }
      other = errors.first_where(each => each.promiser == function) else panic("it has an error")
      last = "{step}, which breaks its own promise at {other.opening.cut_text(": ").0}"
      errors[at] = Error { ..error, steps: error.steps[..position] + [last], stops_at: function }
      break
    }
  }

  var joined = List<Error>()
  for error in errors {
    same = joined.find_where(each => {
      each.opening == error.opening
        and each.condition == error.condition
        and each.steps == error.steps
    })

    if same is some(first) {
      joined[first].actions.extend(error.actions)
    } else {
      joined.push(error)
    }
  }

  joined.map(error => error.text())
}

// Goes from a printed error to the places that it gives, as a reader would, and expects to come to
// a step that names the action. Returns all of those steps as one chain, for that action alone.
pub fn read_on(printed_errors: [Text], start: Int, action: Str) -> List<Text> {
  errors = printed_errors.map(read_error)
  var at = start, seen = Set<Int>(), steps = List<Text>()
  loop {
    expect seen.add(at)
    steps.extend(errors[at].steps[..errors[at].steps.size - 1])
    (last, some(place)) =
      errors[at].last_step().cut_text(", which breaks its own promise at ") else break
    steps.push(last)
    at = errors.find_where(each => {
      each.opening.starts_with("{place}: ") and each.actions.has(action)
    }) else panic("no error at {place} says that it may {action}")
  }

  target = action.cut(' ').1 else panic("{action}")
  expect errors[at].last_step().replace(",", "").words().has(target)
  (words, exceptions) = errors[at].last_step().cut_text(" to throw ")
  steps.push(if exceptions is none { "{words}" } else { "{words} to {action}" })
  steps
}

fn Error.last_step(self) -> Str { @steps[@steps.size - 1] }
