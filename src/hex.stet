// Reads bytes that are written in hex, so that a program can be typed in and commented.

must only panic explicitly

import ./lines { Position, is_heeded, last_line }

pub data BadHex { line_number: Int }

pub BadHex is Shown {
  fn text(self) -> Text { "line {@line_number}: expected pairs of hex digits" }
}

// Spaces may come between bytes but not inside one. A line has no limit on its length, so the text
// is read a character at a time, and none of it is kept.
pub type Decoder {
  position: Position = Position.start(),
  high: Digit? = none,  // This is the first digit of a byte that's half read.
}
  // No byte runs on into a comment, or past the end of its line.
  claim if @high is not none {
    not last_line(@position.text).is_empty() and not last_line(@position.text).has('#')
  }

type Digit = Int where 0 <= it < 16

pub fn Decoder.new() -> Decoder { Decoder {} }

// Returns the byte that this character completes.
pub fn Decoder.read(edit self, character: u8) -> u8? {
  claim if succeeds { @position.text == old @position.text + [character] }

  // A comment has no bytes and no mistakes, and every digit outside one is half of a byte.
  claim if not is_heeded(old @position.text, character) {
    succeeds and result is none and @high is none
  } else if character.to_digit(16) is not none {
    succeeds and (result is none) == (@high is not none)
  }

  if @high is some(high) {
    byte = u8(16 * high + @digit_of(character))
    @high = none
    _ = @position.advance(character)
    return byte
  }

  role = @position.advance(character)
  if role is :code and not character.is_space() { @high = @digit_of(character) }
  none
}

fn Decoder.digit_of(self, character: u8) -> Digit {
  character.to_digit(16) else fail BadHex { line_number: @position.line_number }
}

// The text may not end in the middle of a byte.
pub fn Decoder.finish(self) {
  if @high is not none { fail BadHex { line_number: @position.line_number } }
}
