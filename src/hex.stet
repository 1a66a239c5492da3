// Reads bytes that are written in hex, so that a program can be typed in and commented.

must only panic explicitly

pub data BadHex { line_number: Int }

pub BadHex is Shown {
  fn text(self) -> Text { "line {@line_number}: expected pairs of hex digits" }
}

// Spaces may come between bytes but not inside one, and `#` starts a comment. There's no limit to
// either, so the text is read a character at a time, and none of it is kept.
pub type Decoder {
  line_number: Int = 1,
  place: Place = :between_bytes,
  text: ProofOnly<List<u8>> = proof_only([]),  // all that has been read
}
  claim @line_number == 1 + count_line_endings(@text)
  claim (@place is :after_carriage_return) == (@text.last() == '\r')

  // A comment hides the rest of its own line, and nothing else.
  claim (@place is :in_comment) == last_line(@text).has('#')

// A line ends at a line feed, at a carriage return, or at the pair, which counts once.
pub spec fn count_line_endings(text: [u8]) -> Int {
  last = text.last() else return 0
  before = text[..text.size - 1]
  is_new = last == '\r' or (last == '\n' and before.last() != '\r')
  count_line_endings(before) + if is_new { 1 } else { 0 }
}

pub spec fn last_line(text: [u8]) -> [u8] {
  last = text.last() else return []
  if last is '\r' | '\n' { [] } else { last_line(text[..text.size - 1]) + [last] }
}

type Place = between_bytes | after_carriage_return | after_digit(Digit) | in_comment
type Digit = Int where 0 <= it < 16

pub fn Decoder.new() -> Decoder { Decoder {} }

// Returns the byte that this character completes.
pub fn Decoder.read(edit self, character: u8) -> u8? {
  claim if succeeds { @text == old @text + [character] }

  var completed: u8? = none
  match @place {
    :in_comment if character is not '\n' | '\r' => {}
    :after_digit(high) => {
      completed = u8(16 * high + @digit_of(character))
      @place = :between_bytes
    }
    :after_carriage_return if character == '\n' => @place = :between_bytes
    _ if character is '\n' | '\r' => {
      @line_number += 1
      @place = if character == '\r' { :after_carriage_return } else { :between_bytes }
    }
    _ if character == '#' => @place = :in_comment
    _ if character.is_space() => @place = :between_bytes
    _ => @place = :after_digit(@digit_of(character))
  }

  @text = proof_only(@text + [character])
  completed
}

fn Decoder.digit_of(self, character: u8) -> Digit {
  character.to_digit(16) else fail BadHex { line_number: @line_number }
}

// The text may not end in the middle of a byte.
pub fn Decoder.finish(self) {
  if @place is :after_digit(_) { fail BadHex { line_number: @line_number } }
}
