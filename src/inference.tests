import ./parser
import ./resolver
import ./samples

// `infer` would make up for a slip in the agenda with more passes, so it would only show as time.
test "one pass of the agenda leaves nothing missing" (seed: u32) {
  program = resolver.resolve(parser.parse(samples.sample(seed).text))
  var summaries = List.filled(program.blocks.size, Summary.new()), agenda = Agenda(program.blocks)
  while agenda.next() is some((block, positions)) {
    if update(program, edit summaries, block, positions) { agenda.note_change(block) }
  }

  expect is_complete(program, summaries)
}
