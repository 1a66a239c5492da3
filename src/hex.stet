// Reads bytes that are written in hex, so that a program can be typed in and commented.

must only panic explicitly

import codec

pub data BadHex { line_number: Int }

pub BadHex is Shown {
  fn text(self) -> Text { "line {@line_number}: expected pairs of hex digits" }
}

// Spaces may come between bytes but not inside one, and `#` starts a comment.
pub fn parse(text: [u8]) -> List<u8> {
  var bytes = List<u8>(), line_number = 0
  for line in text.split('\n') {
    line_number += 1
    (code, _) = line.cut('#')
    for word in code.words() {
      bytes.append(codec.from_hex(word) else fail BadHex { line_number })
    }
  }

  bytes
}

expect parse("") == []
expect parse("01 10 00fF  # set\r\n\n# only a comment\n\t2a#") == [0x01, 0x10, 0x00, 0xff, 0x2a]
expect parse(each("00\n0 1", "00\n0x01", "#\nzz")) fails BadHex { line_number: 2 }
