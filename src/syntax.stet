// Reads one line of assembly, up to its comment. Nothing here depends on the other lines.

must only panic explicitly

import scan
import ./instruction { Instruction, Opcode, Register, Word }
import ./quoting { quote }

pub data Parsed { label: Text?, statement: Statement }

pub type Statement =
  | nothing
  // It may give its own address, as in a listing. Its number is zero until `number` is known.
  | instruction(address: Word?, Instruction, number: Value)
  | words(start: Word, List<Value>)

pub type Value = number(Word) | label(Text)

// `found` is empty if the line had nothing there.
pub data Unexpected { wanted: Text, found: Text }

pub Unexpected is Shown {
  fn text(self) -> Text {
    found = if @found.is_empty() { "nothing" } else { quote(@found) }
    "expected {@wanted}, but found {found}"
  }
}

pub fn parse(code: Str) -> Parsed {
  claim never panics

  (before, after) = code.cut(':')
  label: Text? = if after is none {
    none
  } else {
    as_name(before.trim_chars(blanks), "a label's name")
  }

  var parser = Parser { scanner: scan.new(after else code) }
  statement = parser.statement(may_have_address: label is none)
  extra = parser.token()
  if not extra.is_empty() {
    fail Unexpected { wanted: "the end of the line", found: extra }
  }

  Parsed { label, statement }
}

const blanks = ascii_set(" \t")
const separators = ascii_set(" \t,+-=[]")

const name_characters = ascii_set_where(c => c is 'a'..='z' | 'A'..='Z' | '0'..='9' | '_')

fn is_name(word: Str) -> Bool {
  first = word.get(0) else return false
  is_like_register = first == 'r' and word.size > 1 and word.bytes[1..].all(c => c.is_digit())
  word.bytes.all(c => name_characters.has(c)) and not first.is_digit() and not is_like_register
}

fn as_name(word: Str, wanted: Str) -> Text {
  if not is_name(word) { fail Unexpected { wanted, found: word } }
  word
}

type Parser { scanner: scan.Scanner }

// Returns the first byte of the next token.
fn Parser.peek(edit self) -> u8? {
  @scanner.skip_while(blanks)
  @scanner.peek_byte()
}

// A token is a mark of punctuation, or all that comes before the next mark or blank. So a message
// can quote the whole of a word that has a wrong character. It's empty at the end of the line.
fn Parser.token(edit self) -> Text {
  @scanner.skip_while(blanks)
  word = @scanner.eat_until_one_of(separators)
  if word.is_empty() and @scanner.next() is some(mark) { "{mark}" } else { word }
}

fn Parser.accept(edit self, mark: Str) -> Bool {
  @scanner.skip_while(blanks)
  @scanner.eat(mark)
}

fn Parser.demand(edit self, mark: Str) {
  if not @accept(mark) { fail Unexpected { wanted: "\"{mark}\"", found: @token() } }
}

fn Parser.statement(edit self, may_have_address: Bool) -> Statement {
  first = @peek() else return :nothing
  if first == '[' { return @words() }
  address: Word? = if may_have_address and @is_at_number() { @number() } else { none }
  (written, number) = @instruction()
  :instruction(address, written, number)
}

// Reads `[A] = w, w, …`.
fn Parser.words(edit self) -> Statement {
  @demand("[")
  start = @number()
  @demand("]")
  @demand("=")
  var words: List<Value> = [@value()]
  while @accept(",") { words.push(@value()) }
  :words(start, words)
}

// Returns the instruction without its number, and then what's written for that.
fn Parser.instruction(edit self) -> (Instruction, Value) {
  name = @token()
  opcode = Opcode.from_name(name) else fail Unexpected { wanted: "an instruction", found: name }
  if opcode.form is :bare { return (Instruction { opcode }, :number(0)) }
  if opcode.form is :jump { return (Instruction { opcode }, @value()) }

  x = @register()
  @demand(",")
  if opcode.form is :constant { return (Instruction { opcode, target: x }, @value()) }
  if opcode.form is :load | :store {
    (base, offset) = @cell()
    if opcode.form is :load {
      return (Instruction { opcode, target: x, left: base }, offset)
    }

    return (Instruction { opcode, left: base, right: x }, offset)
  }

  y = @register()
  @demand(",")
  match opcode.form {
    :immediate => (Instruction { opcode, target: x, left: y }, @value())
    :branch => (Instruction { opcode, left: x, right: y }, @value())
    else => (Instruction { opcode, target: x, left: y, right: @register() }, :number(0))
  }
}

// Reads `[y]`, `[y+n]` or `[y-n]`.
fn Parser.cell(edit self) -> (Register, Value) {
  @demand("[")
  base = @register()
  offset: Value = if @accept("+") {
    @value()
  } else if @accept("-") {
    :number(0 -% @number())
  } else {
    :number(0)
  }

  @demand("]")
  (base, offset)
}

fn Parser.register(edit self) -> Register {
  name = @token()
  register_named(name) else fail Unexpected { wanted: "a register from r0 to r15", found: name }
}

fn register_named(name: Str) -> Register? {
  digits = try name.strip_prefix("r")
  if digits.size > 1 and digits.starts_with("0") { return none }
  Register.of(try digits.parse_digits(10))
}

fn Parser.value(edit self) -> Value {
  if @is_at_number() {
    :number(@number())
  } else {
    :label(as_name(@token(), "a number or a label"))
  }
}

fn Parser.is_at_number(edit self) -> Bool { @peek() is some('0'..='9' | '-') }

fn Parser.number(edit self) -> Word {
  written = if @accept("-") { "-{@token()}" } else { @token() }
  parse_number(written)
    else fail Unexpected { wanted: "a number from -32768 to 65535", found: written }
}

fn parse_number(number: Str) -> Word? {
  if number.strip_prefix("0x") is some(digits) { return Word.of(try digits.parse_digits(16)) }
  if number.strip_prefix("-") is some(digits) {
    magnitude = try digits.parse_digits(10)
    return if magnitude <= 32768 { Word.wrap(-magnitude) } else { none }
  }

  Word.of(try number.parse_digits(10))
}
