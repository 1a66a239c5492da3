import codec

// Reads a text that's in memory already.
pub fn parse(text: [u8]) -> List<u8> {
  var decoder = Decoder.new(), bytes = List<u8>()
  for character in text {
    if decoder.read(character) is some(byte) { bytes.push(byte) }
  }

  decoder.finish()
  bytes
}

expect parse("") == []
expect parse("01 10 00fF  # set\r\n\n# only a comment\n\t2a#") == [0x01, 0x10, 0x00, 0xff, 0x2a]
expect parse(each("00\n0 1", "00\n0x01", "#\nzz")) fails BadHex { line_number: 2 }

// Reads a line at a time, and leaves the digits to the library.
fn parse_by_lines(text: [u8]) -> List<u8> {
  var bytes = List<u8>()
  for index, line in text.replace("\r\n", "\n").replace("\r", "\n").split('\n').list() {
    for word in line.cut('#').0.words() {
      bytes.append(codec.from_hex(word) else fail BadHex { line_number: index + 1 })
    }
  }

  bytes
}

test "any text gives the bytes of its lines, or names the first line that's wrong" (
  picks: List<u8>,
) {
  pieces: List<Str> = ["00", "9a", "Ff", "7", " ", "\t", "\r", "\n", "\n", "#", "g", "é"]
  text = picks.map(pick => pieces[pick % pieces.size]).join("")
  expected = parse_by_lines(text) catch problem {
    expect parse(text) fails BadHex { line_number } and line_number == problem.line_number
    return
  }

  expect parse(text) == expected
}
