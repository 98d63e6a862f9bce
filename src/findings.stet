// Finds the errors that are printed. Each comes about in three steps:
// - A fault (promises.stet) is a term of a block's summary that does something forbidden.
// - A breach (blame.stet) is the whole chain that's chosen to show some of those things.
// - A finding is a breach whose chain has been stopped (stops.stet), joined with any that then read
//   alike.
import ./arguments { Argument }
import ./blame { Breach }
import ./chains { Chain }
import ./conditions { Requirement }
import ./inference { invents_nothing, misses_nothing }
import ./program { Program }
import ./stops { Stops }
import ./summary { Subject, Summary }
import ./twins { Twins }
import ./verdicts { Verdicts, are_right, judge_arguments, judge_promises }

// What's at fault: a function that breaks its promise, or an argument that goes beyond its limit.
pub type Culprit = promise(function: Size) | argument(Argument)

// One error. Its subjects may have different verbs if its chain has been stopped.
pub data Finding { subjects: List<Subject>, requirement: Frozen<Requirement>, chain: Chain }

// Judges the program, and passes each culprit's errors to `handle`, the broken promises first. They
// go one culprit at a time, since all of the chains together can be much larger than the program.
pub fn find_errors<E>(
  program: Program,
  summaries: [Summary],
  handle: fn(Culprit, [Finding]) fails E,
) -> Verdicts {
  proved require misses_nothing(program, summaries), invents_nothing(program, summaries)
  claim if succeeds { are_right(result, program) }

  // A chain may stop at a promise that comes later, so they're all judged before any is handled.
  var twins = Twins(), stops = Stops(program, summaries), broken = List<(Size, List<Breach>)>()
  of_promises = judge_promises(program, summaries, (function, limits, faults) => {
    breaches = blame.explain(program, summaries, limits, function, faults, edit twins)
    stops.add_broken_promise(function, breaches)
    broken.push((function, breaches))
  })

  for (function, breaches) in broken {
    handle(:promise(function), findings_of(function, breaches, edit stops))
  }

  limited = arguments.limited_arguments(program)
  of_arguments = judge_arguments(program, summaries, limited, (argument, limits, faults) => {
    breaches = blame.explain(program, summaries, limits, argument.block, faults, edit twins)
    handle(:argument(argument), findings_of(argument.block, breaches, edit stops))
  })

  Verdicts { promises: of_promises, arguments: of_arguments }
}

// Returns the function that makes the promise, or passes the argument.
pub fn Culprit.function(self) -> Size {
  match self {
    :promise(function) => function
    :argument(argument) => argument.function
  }
}

// Whether one of the errors names the subject, on this condition.
spec fn blames(findings: [Finding], subject: Subject, requirement: Frozen<Requirement>) -> Bool {
  any finding in findings {
    finding.requirement == requirement and finding.subjects.has(subject)
  }
}

fn findings_of(block: Size, breaches: [Breach], edit stops: Stops) -> List<Finding> {
  // The block is blamed for the same things, on the same conditions, wherever its chains stop.
  claim every subject: Subject, requirement: Frozen<Requirement> {
    blames(result, subject, requirement) == any breach in breaches {
      breach.requirement == requirement and breach.subjects.has(subject)
    }
  }

  var findings = List<Finding>()
  for at, chain in take stops.chains(block, breaches) {
    breach = breaches[at]
    findings.push(Finding { subjects: breach.subjects, requirement: breach.requirement, chain })
  }

  // Breaches with the same whole chain are already one.
  if findings.all(finding => finding.chain.stopped_at is none) { return findings }
  joined(findings)
}

fn joined(findings: [Finding]) -> List<Finding> {
  claim every subject: Subject, requirement: Frozen<Requirement> {
    blames(result, subject, requirement) == blames(findings, subject, requirement)
  }

  var by_chain = Map<(Frozen<Requirement>, Chain), List<Subject>>()
  for finding in findings {
    by_chain.get_or_insert((finding.requirement, finding.chain), []).extend(finding.subjects)
  }

  by_chain.map((key, subjects) => Finding { subjects, requirement: key.0, chain: key.1 })
}
