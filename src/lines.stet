// Where a text begins, how it's split into lines, and which of its characters are comments. Hex and
// assembly both go by this.

must only panic explicitly

import io

const byte_order_mark = "\u{feff}"

// Some editors begin a text with a byte-order mark. This only waits for another byte while the ones
// so far could begin a mark, so that a mistake is still refused at once.
pub fn skip_byte_order_mark(edit reader: io.Reader) {
  for at, byte in byte_order_mark.bytes {
    if reader.fill(at + 1) <= at or reader.buffered()[at] != byte { return }
  }

  reader.skip(byte_order_mark.size)
}

// What a character is to its line. A line's code is what comes before its comment or its ending.
pub type Role =
  | code
  | end_of_code  // It begins the line's comment, or ends a line that has none.
  | ignored

// Follows a text a character at a time, and keeps none of it, since a line may never end.
pub type Position {
  pub readonly line_number: Int = 1,
  place: Place = :in_code,
  pub readonly text: ProofOnly<List<u8>> = proof_only([]),  // all that has been read
}
  claim @line_number == 1 + count_line_endings(@text)
  claim (@place is :after_carriage_return) == (@text.last() == '\r')

  // A comment hides the rest of its own line, and nothing else.
  claim (@place is :in_comment) == last_line(@text).has('#')

type Place = in_code | in_comment | after_carriage_return

// A line ends at a line feed, at a carriage return, or at the pair, which counts once.
pub spec fn count_line_endings(text: [u8]) -> Int {
  last = text.last() else return 0
  before = text[..text.size - 1]
  is_new = last == '\r' or (last == '\n' and before.last() != '\r')
  count_line_endings(before) + if is_new { 1 } else { 0 }
}

pub spec fn last_line(text: [u8]) -> [u8] {
  last = text.last() else return []
  if last is '\r' | '\n' { [] } else { last_line(text[..text.size - 1]) + [last] }
}

// This character comes before any comment on its line, and isn't the second half of an ending.
pub spec fn is_heeded(text: [u8], character: u8) -> Bool {
  not last_line(text).has('#') and not (text.last() == '\r' and character == '\n')
}

pub fn Position.start() -> Position { Position {} }

pub fn Position.advance(edit self, character: u8) -> Role {
  claim @text == old @text + [character]
  claim (result is not :ignored) == is_heeded(old @text, character)
  claim result is :ignored or (result is :end_of_code) == (character is '\n' | '\r' | '#')

  @text = proof_only(@text + [character])
  if @place is :in_comment and character is not '\n' | '\r' { return :ignored }

  before = @place
  match character {
    '\n' | '\r' => {
      @place = if character == '\r' { :after_carriage_return } else { :in_code }
      if before is :after_carriage_return and character == '\n' { return :ignored }
      @line_number += 1
      if before is :in_comment { :ignored } else { :end_of_code }
    }
    '#' => {
      @place = :in_comment
      :end_of_code
    }
    else => {
      @place = :in_code
      :code
    }
  }
}
