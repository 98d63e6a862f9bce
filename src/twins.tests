import ./chains
import ./helpers { program_of }
import ./inference
import ./samples

test "twins have the same chain, and a trail knows where its effect's chain ends" {
  set_time_limit(120s)
  var twin_count = 0, undecided_count = 0
  for seed in 0..2000 {
    program = program_of(samples.sample(seed).text)
    summaries = inference.infer(program)
    var twins = Twins()
    for block, summary in summaries {
      var seen = List<List<chains.Step>>()
      for position, term in summary.terms {
        id = TermId { block, position }
        chain = chains.whole_steps(summaries, id)
        if term.action is :effect(_) { expect chain.last()?.at == term.trail.end }
        for earlier, other_chain in seen {
          if twins.twin(summaries, TermId { block, position: earlier })
              == twins.twin(summaries, id) {
            twin_count += 1
            expect chain == other_chain
          } else if summary.terms[earlier].trail.end == term.trail.end {
            undecided_count += 1
          }
        }

        seen.push(chain)
      }
    }
  }

  expect twin_count >= 100 and undecided_count >= 100
}
