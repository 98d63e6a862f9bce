// Checks whole reports against the model, on generated programs.
import ./model { Model }
import ./parser
import ./replay { replay }
import ./report
import ./resolver
import ./samples { effect_name }
import ./source { Source }

fn printed_report(text: Str) -> Text {
  var output = ""
  program = resolver.resolve(parser.parse(text))
  _ = report.write_report(Source("f", text), program, line => output.add("{line}\n"))
  output
}

fn line_number(message: Str) -> Int { message.split(':').get(1)?.to_int() else panic("{message}") }

fn between(text: Str, start: Str, end: Str) -> Str {
  (text.cut_text(start).1 else panic("{text}")).cut_text(end).0
}

fn check_sample(seed: Int) {
  sample = samples.sample(seed)
  var model = Model(sample), idle = List<Text>()
  output = printed_report(sample.text)
  paragraphs = output.split_text("\n\n").map(paragraph => paragraph.lines())
  for id, routine in sample.routines {
    if routine.parameters.is_empty() {
      names = model.deeds(routine.body, []).map(deed => effect_name(deed.effect))
      expect paragraphs[0][id]
        == "f{id}(): {if names.is_empty() { "pure" } else { names.join(", ") }}"
    }

    var blamed = Set<Text>()
    for paragraph in paragraphs.filter(lines => lines[0].starts_with("f:{routine.line}:")) {
      actions = between(paragraph[0], "but may ", " if ").split_text(", ")
      for action in actions { expect blamed.add(action) }

      // An abridged chain can't be followed line by line.
      if paragraph.any(line => line.ends_with("as above")) { continue }
      for action in actions {
        expect replay(edit model, routine, paragraph[1..].map(line_number), action)
      }
    }

    expect blamed == model.forbidden(routine)
    model.find_idle(routine.body, routine.parameters.size, edit idle)
  }

  warnings = output.lines().filter(line => line.contains("warning:"))
  expect warnings.map(line => "{line_number(line)} {between(line, "`catch ", "`")}") == idle
}

test "signatures, verdicts, chains and warnings agree with the model" (seed: u32) {
  check_sample(seed)
}

test "and so do those of the first 2000 samples" {
  set_time_limit(120s)
  for seed in 0..2000 { check_sample(seed) }
}
