import codec

// Reads a line at a time, and leaves the digits to the library.
fn parse_by_lines(text: [u8]) -> List<u8> {
  var bytes = List<u8>()
  for index, line in text.replace("\r\n", "\n").replace("\r", "\n").split('\n').list() {
    for word in line.cut('#').0.words() {
      bytes.append(codec.from_hex(word) else fail BadHex { line_number: index + 1 })
    }
  }

  bytes
}

test "any text gives the bytes of its lines, or names the first line that's wrong" (
  picks: List<u8>,
) {
  pieces: List<Str> = ["00", "9a", "Ff", "7", " ", "\t", "\r", "\n", "\n", "#", "g", "é"]
  text = picks.map(pick => pieces[pick % pieces.size]).join("")
  expected = parse_by_lines(text) catch problem {
    expect parse(text) fails BadHex { line_number } and line_number == problem.line_number
    return
  }

  expect parse(text) == expected
}
