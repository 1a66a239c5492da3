// How a text is split into lines, and which of its characters are comments. Hex and assembly both
// go by this.

must only panic explicitly

// What a character is to its line. A line's code is what comes before its comment or its ending.
pub type Role =
  | code
  | end_of_code  // It begins the line's comment, or ends a line that has none.
  | ignored

// Follows a text a character at a time, and keeps none of it, since a line may never end.
pub type Position {
  pub readonly line_number: Int = 1,
  place: Place = :in_code,
  pub readonly text: ProofOnly<List<u8>> = proof_only([]),  // all that has been read
}
  claim @line_number == 1 + count_line_endings(@text)
  claim (@place is :after_carriage_return) == (@text.last() == '\r')

  // A comment hides the rest of its own line, and nothing else.
  claim (@place is :in_comment) == last_line(@text).has('#')

type Place = in_code | in_comment | after_carriage_return

// A line ends at a line feed, at a carriage return, or at the pair, which counts once.
pub spec fn count_line_endings(text: [u8]) -> Int {
  last = text.last() else return 0
  before = text[..text.size - 1]
  is_new = last == '\r' or (last == '\n' and before.last() != '\r')
  count_line_endings(before) + if is_new { 1 } else { 0 }
}

pub spec fn last_line(text: [u8]) -> [u8] {
  last = text.last() else return []
  if last is '\r' | '\n' { [] } else { last_line(text[..text.size - 1]) + [last] }
}

// This character comes before any comment on its line, and isn't the second half of an ending.
pub spec fn is_heeded(text: [u8], character: u8) -> Bool {
  not last_line(text).has('#') and not (text.last() == '\r' and character == '\n')
}

pub fn Position.start() -> Position { Position {} }

pub fn Position.advance(edit self, character: u8) -> Role {
  claim @text == old @text + [character]
  claim (result is not :ignored) == is_heeded(old @text, character)
  claim result is :ignored or (result is :end_of_code) == (character is '\n' | '\r' | '#')

  var role: Role = :ignored
  match @place {
    :in_comment if character is not '\n' | '\r' => {}
    :after_carriage_return if character == '\n' => @place = :in_code
    _ if character is '\n' | '\r' => {
      if @place is not :in_comment { role = :end_of_code }
      @line_number += 1
      @place = if character == '\r' { :after_carriage_return } else { :in_code }
    }
    _ if character == '#' => {
      role = :end_of_code
      @place = :in_comment
    }
    _ => {
      role = :code
      @place = :in_code
    }
  }

  @text = proof_only(@text + [character])
  role
}
