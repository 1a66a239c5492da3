// Reads one line of assembly, up to its comment. Nothing here depends on the other lines.

must only panic explicitly

import scan
import ./instruction { Instruction, Opcode, Register, Word }

pub type Statement =
  | nothing
  | instruction(address: Word?, Instruction)  // It may give its own address, as in a listing.
  | words(start: Word, List<Word>)

// `found` is empty if the line had nothing there.
pub data Unexpected { wanted: Text, found: Text }

pub Unexpected is Shown {
  fn text(self) -> Text {
    found = if @found.is_empty() { "nothing" } else { "\"{@found}\"" }
    "expected {@wanted}, but found {found}"
  }
}

pub fn parse(code: Str) -> Statement {
  var parser = Parser { scanner: scan.new(code) }
  statement = parser.statement()
  extra = parser.token()
  if not extra.is_empty() {
    fail Unexpected { wanted: "the end of the line", found: extra }
  }

  statement
}

const blanks = ascii_set(" \t")
const separators = ascii_set(" \t,+-=[]")

type Parser { scanner: scan.Scanner }

// Returns the first byte of the next token.
fn Parser.peek(edit self) -> u8? {
  @scanner.skip_while(blanks)
  @scanner.peek_byte()
}

// A token is a mark of punctuation, or all that comes before the next mark or blank. So a message
// can quote the whole of a word that has a wrong character. It's empty at the end of the line.
fn Parser.token(edit self) -> Text {
  @scanner.skip_while(blanks)
  word = @scanner.eat_until_one_of(separators)
  if word.is_empty() and @scanner.next() is some(mark) { "{mark}" } else { word }
}

fn Parser.accept(edit self, mark: Str) -> Bool {
  @scanner.skip_while(blanks)
  @scanner.eat(mark)
}

fn Parser.demand(edit self, mark: Str) {
  if not @accept(mark) { fail Unexpected { wanted: "\"{mark}\"", found: @token() } }
}

fn Parser.statement(edit self) -> Statement {
  first = @peek() else return :nothing
  if first == '[' { return @words() }
  address: Word? = if first is '0'..='9' | '-' { @number() } else { none }
  :instruction(address, @instruction())
}

// Reads `[A] = w, w, …`.
fn Parser.words(edit self) -> Statement {
  @demand("[")
  start = @number()
  @demand("]")
  @demand("=")
  var words: List<Word> = [@number()]
  while @accept(",") { words.push(@number()) }
  :words(start, words)
}

fn Parser.instruction(edit self) -> Instruction {
  name = @token()
  opcode = Opcode.from_name(name) else fail Unexpected { wanted: "an instruction", found: name }
  if opcode.form is :bare { return Instruction { opcode } }
  if opcode.form is :jump { return Instruction { opcode, number: @number() } }

  x = @register()
  @demand(",")
  if opcode.form is :constant { return Instruction { opcode, target: x, number: @number() } }
  if opcode.form is :load | :store {
    (base, number) = @cell()
    if opcode.form is :load { return Instruction { opcode, target: x, left: base, number } }
    return Instruction { opcode, left: base, right: x, number }
  }

  y = @register()
  @demand(",")
  match opcode.form {
    :immediate => Instruction { opcode, target: x, left: y, number: @number() }
    :branch => Instruction { opcode, left: x, right: y, number: @number() }
    else => Instruction { opcode, target: x, left: y, right: @register() }
  }
}

// Reads `[y]`, `[y+n]` or `[y-n]`.
fn Parser.cell(edit self) -> (Register, Word) {
  @demand("[")
  base = @register()
  offset: Word = if @accept("+") { @number() } else if @accept("-") { 0 -% @number() } else { 0 }
  @demand("]")
  (base, offset)
}

fn Parser.register(edit self) -> Register {
  name = @token()
  register_named(name) else fail Unexpected { wanted: "a register from r0 to r15", found: name }
}

fn register_named(name: Str) -> Register? {
  digits = try name.strip_prefix("r")
  if digits.size > 1 and digits.starts_with("0") { return none }
  Register.of(try digits.parse_digits(10))
}

fn Parser.number(edit self) -> Word {
  written = if @accept("-") { "-{@token()}" } else { @token() }
  value_of(written) else fail Unexpected { wanted: "a number from -32768 to 65535", found: written }
}

fn value_of(number: Str) -> Word? {
  if number.strip_prefix("0x") is some(digits) { return Word.of(try digits.parse_digits(16)) }
  if number.strip_prefix("-") is some(digits) {
    magnitude = try digits.parse_digits(10)
    return if magnitude <= 32768 { Word.wrap(-magnitude) } else { none }
  }

  Word.of(try number.parse_digits(10))
}
