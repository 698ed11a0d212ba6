// Cuts what the crew type into lines, however it comes in pieces.
import ./order { Line }

// This is far more than any order needs. It keeps input that has no end from filling the memory.
const max_line_bytes = 4096

// `line` is what has come since the last Enter, without its extra spaces.
pub type Typing { line: List<u8> = [], is_too_long: Bool = false }

pub fn Typing.new() -> Typing { Typing {} }

// Returns the lines that `typed` finishes.
pub fn Typing.add(edit self, typed: [u8]) -> List<Line> {
  // Each Enter makes one line, whatever came before it, and nothing else does.
  claim result.size == typed.count(byte => byte == '\n')

  var lines = List<Line>()
  for byte in typed {
    if byte == '\n' { lines.push(@finish()) } else { @keep(byte) }
  }

  lines
}

fn Typing.keep(edit self, byte: u8) {
  if byte.is_space() and (@line.last() else ' ').is_space() { return }
  if @line.size < max_line_bytes {
    @line.push(byte)
  } else if not byte.is_space() {
    @is_too_long = true
  }
}

fn Typing.finish(edit self) -> Line {
  line = if @is_too_long { Line.unclear(:not_an_order) } else { order.read(@line.utf8_lossy()) }
  self = Typing.new()
  line
}

test "a line may come in pieces, and several may come at once" {
  var typing = Typing.new()
  expect typing.add("chain 5") == []
  expect typing.add("5\n \t\r\nyes\nyes") == [:order(:chain(55)), :empty, :yes]
}

test "any number of spaces may be typed, but the start of an endless line isn't an order" {
  var typing = Typing.new()
  spaces = " ".repeat(10_000)
  expect typing.add("{spaces}chain{spaces}55{spaces}\n") == [:order(:chain(55))]
  expect typing.add("chain 5.{"0".repeat(10_000)}x\nyes\n") == [:unclear(:not_an_order), :yes]
}
