// Turns a block's breaches into the errors that are printed: it stops their chains, and joins those
// that then read alike.
import ./blame { Breach }
import ./chains { Chain }
import ./conditions { Requirement }
import ./stops { Stops }
import ./summary { Subject, Summary }

// One error. Its subjects may have different verbs if its chain has been stopped.
pub data Finding { subjects: List<Subject>, requirement: Frozen<Requirement>, chain: Chain }

// Whether one of the errors names the subject, on this condition.
spec fn blames(findings: [Finding], subject: Subject, requirement: Frozen<Requirement>) -> Bool {
  any finding in findings {
    finding.requirement == requirement and finding.subjects.has(subject)
  }
}

pub fn findings_of(block: Size, breaches: [Breach], edit stops: Stops) -> List<Finding> {
  // The block is blamed for the same things, on the same conditions, wherever its chains stop.
  claim every subject: Subject, requirement: Frozen<Requirement> {
    blames(result, subject, requirement) == any breach in breaches {
      breach.requirement == requirement and breach.subjects.has(subject)
    }
  }

  var findings = List<Finding>()
  for at, chain in take stops.chains(block, breaches) {
    breach = breaches[at]
    findings.push(Finding { subjects: breach.subjects, requirement: breach.requirement, chain })
  }

  // Breaches with the same whole chain are already one.
  if findings.all(finding => finding.chain.stopped_at is none) { return findings }
  joined(findings)
}

fn joined(findings: [Finding]) -> List<Finding> {
  claim every subject: Subject, requirement: Frozen<Requirement> {
    blames(result, subject, requirement) == blames(findings, subject, requirement)
  }

  var by_chain = Map<(Frozen<Requirement>, Chain), List<Subject>>()
  for finding in findings {
    by_chain.get_or_insert((finding.requirement, finding.chain), []).extend(finding.subjects)
  }

  by_chain.map((key, subjects) => Finding { subjects, requirement: key.0, chain: key.1 })
}
