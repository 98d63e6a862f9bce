// The text of a file, and the names of places in it.
import ./syntax { Mistake }

pub type Source { name: Text, bytes: List<u8>, line_starts: List<Size> }

const byte_order_mark: [u8; 3] = [0xEF, 0xBB, 0xBF]

pub fn Source.new(name: Str, contents: [u8]) -> Source {
  bytes = with_line_feeds(contents.strip_prefix(byte_order_mark) else contents)
  var line_starts: List<Size> = [0]
  for at, byte in bytes {
    if byte == '\n' { line_starts.push(at + 1) }
  }

  Source { name, bytes, line_starts }
}

// A CR with no LF after it ends a line too. This puts an LF in its place, so that comments and line
// numbers need only look for that.
fn with_line_feeds(bytes: [u8]) -> List<u8> {
  List.filled_by(bytes.size, at => {
    if bytes[at] == '\r' and bytes.get(at + 1) != '\n' { '\n' } else { bytes[at] }
  })
}

// Bytes that aren't UTF-8 are replaced, so offsets are only right up to the first of them.
pub fn Source.text(self) -> Text { @bytes.utf8_lossy() }

pub fn Source.encoding_mistake(self) -> Mistake? {
  if @bytes.utf8() is not none { return none }
  var at = 0
  while @bytes.decode_char(at) is some((_, size)) { at += size }
  Mistake { message: "the file isn't UTF-8", at }
}

// Returns "FILE:LINE:COLUMN". Columns count bytes, since only comments can hold more than ASCII.
pub fn Source.place(self, at: Size) -> Text {
  line = @line_starts.partition_point(start => start <= at)
  "{@name}:{line}:{at - @line_starts[line - 1] + 1}"
}

test "lines and columns count from 1, after any byte-order mark" {
  contents = concat([byte_order_mark, "ab\r\n\nc"])
  source = Source("f", contents)
  expect [0, 1, 4, 5, 6].map(at => source.place(at)).join(" ") == "f:1:1 f:1:2 f:2:1 f:3:1 f:3:2"
}
