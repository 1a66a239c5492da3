// Returns the lines that have any code.
fn split(text: [u8]) -> List<Line> {
  var splitter = Splitter.new(), lines = List<Line>()
  for character in text {
    if splitter.read(character) is some(line) { lines.push(line) }
  }

  lines.push(splitter.finish())
  lines.filter(line => not line.code.is_empty())
}

test "any text gives each line's code, with its number" (picks: List<u8>) {
  pieces: List<Str> = ["halt", " ", "\t", "\r", "\n", "\n", "#", "é"]
  text = picks.map(pick => pieces[pick % pieces.size]).join("")
  var expected = List<Line>()
  for index, line in text.replace("\r\n", "\n").replace("\r", "\n").split('\n').list() {
    code = line.cut('#').0
    if not code.is_empty() {
      expected.push(Line { number: index + 1, code: copy code.bytes })
    }
  }

  expect split(text) == expected
}

test "a line may have 1,000,000 bytes before its comment, and any number in it" {
  longest = " ".repeat(1_000_000)
  ending = each("", "\n", "\r\n", "#{longest}{longest}")
  expect split("\r{longest}{ending}") == [Line { number: 2, code: copy longest.bytes }]
  expect split("\r{longest} {ending}") fails LongLine { line_number: 2 }
}
