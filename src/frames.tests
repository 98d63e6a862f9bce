import ./chains
import ./helpers { program_of }
import ./inference
import ./samples
import ./summary { TermId }

// Returns each way to choose one exception for each condition.
fn single_choices(requirement: Requirement) -> List<Requirement> {
  var ways: List<Requirement> = [Requirement {}]
  for condition in requirement.conditions {
    var longer = List<Requirement>()
    for effect in 0..samples.effect_count {
      if not condition.exceptions.has(effect) { continue }
      single = Condition { ..condition, exceptions: Exceptions.of([effect]) }
      for way in ways {
        longer.push(Requirement { conditions: way.conditions + [single] })
      }
    }

    ways = longer
  }

  ways
}

// Reports seldom need the choices split up, so this tries every chain of every block, with the
// conditions of every term of each function that it calls.
test "following the choices together gives the same answer as trying each" {
  set_time_limit(120s)
  var mixed_count = 0, split_and_met_count = 0
  for seed in 0..4000 {
    program = program_of(samples.sample(seed).text)
    summaries = inference.infer(program)
    for block, summary in summaries {
      var frames = Frames(program, summaries)
      for position, term in summary.terms {
        assumed = term.requirement
        _ = chains.chain(summaries, TermId { block, position }, Frame.at_fault, (caller, call) => {
          frame = frames.enter(caller, call)
          for other in summaries[call.callee].terms {
            wanted = other.requirement
            answers =
              single_choices(assumed).map(single => frames.always_meet(frame, wanted, single))
            is_met = frames.always_meet(frame, wanted, assumed)
            expect is_met == not answers.has(false)
            if answers.has(true) and answers.has(false) { mixed_count += 1 }
            if is_met
                and not wanted.conditions.is_empty()
                and frames.scopes[assumed][frame].verdict_on_all(assumed, wanted) is not :met {
              split_and_met_count += 1
            }
          }

          frame
        })
      }
    }
  }

  expect mixed_count >= 100 and split_and_met_count >= 5
}
