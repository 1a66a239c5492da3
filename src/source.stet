// Splits the text of an assembly program into lines, and drops their comments, as hex does.

must only panic explicitly

import ./hex { count_line_endings, last_line }

const max_code_bytes = 1_000_000

// `code` is what comes before the line's comment or its ending.
pub data Line { number: Int, code: List<u8> }

pub data LongLine { line_number: Int }

pub LongLine is Shown {
  fn text(self) -> Text {
    "line {@line_number}: more than {max_code_bytes.with_commas()} bytes come before any comment"
  }
}

// A comment may never end, so a line is given out as soon as its comment begins.
pub type Splitter {
  line_number: Int = 1,
  place: Place = :in_code,
  code: List<u8> = [],
  text: ProofOnly<List<u8>> = proof_only([]),  // all that has been read
}
  claim @line_number == 1 + count_line_endings(@text)
  claim (@place is :after_carriage_return) == (@text.last() == '\r')
  claim (@place is :in_comment) == last_line(@text).has('#')
  claim if @place is :in_comment { @code.is_empty() } else { @code == last_line(@text) }
  claim @code.size <= 1_000_000

type Place = in_code | in_comment | after_carriage_return

// This character comes before any comment on its line, and isn't the second half of an ending.
spec fn is_heeded(text: [u8], character: u8) -> Bool {
  not last_line(text).has('#') and not (text.last() == '\r' and character == '\n')
}

pub fn Splitter.new() -> Splitter { Splitter {} }

// Returns the line whose code this character ends.
pub fn Splitter.read(edit self, character: u8) -> Line? {
  spec is_end = character is '\n' | '\r' | '#'
  claim fails
    == (is_heeded(old @text, character) and not is_end and last_line(old @text).size == 1_000_000)
  claim if succeeds { @text == old @text + [character] }
  claim if succeeds {
    (result is not none) == (is_heeded(old @text, character) and is_end)
  }

  claim if succeeds and result is some(line) {
    line.number == 1 + count_line_endings(old @text) and line.code == last_line(old @text)
  }

  var ended: Line? = none
  match @place {
    :after_carriage_return if character == '\n' => @place = :in_code
    _ if character is '\n' | '\r' => {
      if @place is not :in_comment {
        ended = Line { number: @line_number, code: replace(edit @code, []) }
      }

      @line_number += 1
      @place = if character == '\r' { :after_carriage_return } else { :in_code }
    }
    :in_comment => {}
    _ if character == '#' => {
      ended = Line { number: @line_number, code: replace(edit @code, []) }
      @place = :in_comment
    }
    _ if @code.size == max_code_bytes => fail LongLine { line_number: @line_number }
    _ => {
      @code.push(character)
      @place = :in_code
    }
  }

  @text = proof_only(@text + [character])
  ended
}

// Returns the last line, which has no ending. It's empty if its code was given out at a comment.
pub fn Splitter.finish(take self) -> Line { Line { number: @line_number, code: @code } }
