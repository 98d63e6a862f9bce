// What the command prints for the programs in examples/, which README.md shows.
import server/scenarios
import ../helpers { expect_report }

const readme: [u8] = embed "../../README.md"
const examples = embed "../../examples/"

fn contents_of(name: Str) -> Text {
  (_, bytes) = examples.first_where(file => file.0 == name) else panic("there's no {name}")
  bytes.utf8_lossy().trim_end()
}

fn as_code_block(text: Str) -> Text {
  lines = text.lines().map(line => if line.is_empty() { "" } else { "    {line}" })
  "\n\n{lines.join("\n")}\n\n"
}

test "the examples in README.md run as shown" with scenarios {
  name = each("shop", "limits", "stops")
  text = contents_of("{name}.fx")
  expected = contents_of("{name}.out")
  expect_report("examples/{name}.fx", text, 1, expected)
  expect readme.contains(as_code_block(text)) and readme.contains(as_code_block(expected))
}
