// Gathers the code of each line of an assembly program, up to a limit on its length.

must only panic explicitly

import ./lines { Position, count_line_endings, is_heeded, last_line }

const max_code_bytes = 1_000_000

// `code` is what comes before the line's comment or its ending.
pub data Line { number: Int, code: List<u8> }

pub data LongLine { line_number: Int }

pub LongLine is Shown {
  fn text(self) -> Text {
    "line {@line_number}: more than {max_code_bytes.with_commas()} bytes come before any comment"
  }
}

// A comment may never end, so a line is given out as soon as its comment begins.
pub type Splitter { position: Position = Position.start(), code: List<u8> = [] }
  claim @code == if last_line(@position.text).has('#') { [] } else { last_line(@position.text) }
  claim @code.size <= 1_000_000

pub fn Splitter.new() -> Splitter { Splitter {} }

// Returns the line whose code this character ends.
pub fn Splitter.read(edit self, character: u8) -> Line? {
  spec before = old @position.text
  spec is_end = character is '\n' | '\r' | '#'
  claim fails
    == (is_heeded(before, character) and not is_end and last_line(before).size == 1_000_000)
  claim if succeeds { @position.text == before + [character] }
  claim if succeeds {
    (result is not none) == (is_heeded(before, character) and is_end)
  }

  claim if succeeds and result is some(line) {
    line.number == 1 + count_line_endings(before) and line.code == last_line(before)
  }

  // A character that's refused leaves the position where it was.
  var next = @position, ended: Line? = none
  number = @position.line_number
  match next.advance(character) {
    :code if @code.size == max_code_bytes => fail LongLine { line_number: number }
    :code => @code.push(character)
    :end_of_code => ended = Line { number, code: replace(edit @code, []) }
    :ignored => {}
  }

  @position = next
  ended
}

// Returns the last line, which has no ending. It's empty if its code was given out at a comment.
pub fn Splitter.finish(take self) -> Line { Line { number: @position.line_number, code: @code } }
