import ./chains
import ./inference
import ./parser
import ./resolver
import ./samples

test "outlines agree with the chains that they stand for" {
  set_time_limit(120s)
  var twins = 0, undecided = 0
  for seed in 0..2000 {
    summaries = inference.infer(resolver.resolve(parser.parse(samples.sample(seed).text)))
    var outlines = Outlines()
    for block, summary in summaries {
      var seen = List<(Outline, List<chains.Step>)>()
      for position in 0..summary.terms.size {
        id = TermId { block, position }
        outline = outlines.outline(summaries, id)
        chain = chains.chain(summaries, id, _ => false).steps
        for (other, other_chain) in seen {
          if outline.twin == other.twin {
            twins += 1
            expect chain == other_chain and outline.ending == other.ending
          } else if outline.ending != other.ending {
            expect chain != other_chain
          } else {
            undecided += 1
          }
        }

        seen.push((outline, chain))
      }
    }
  }

  expect twins >= 100 and undecided >= 100
}
