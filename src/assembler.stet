// Puts the lines of an assembly program together, and finds the mistakes that involve several.

must only panic explicitly

import ./instruction { Instruction, Memory, Word }
import ./program { Program, max_instructions }
import ./source { Line }
import ./syntax { Parsed, Statement, Unexpected, Value }

pub data Mistake { line_number: Int, problem: Problem }

pub type Problem =
  | unexpected(Unexpected)
  | wrong_address(given: Word, actual: Size)
  | too_long
  | repeated_label(Text)
  | repeated_word(address: Word)
  | beyond_memory
  | unknown_label(Text)
  | wrong_kind(label: Text, actual: Kind, wanted: Kind)
  | wild_jump(destination: Word)

pub Mistake is Shown {
  fn text(self) -> Text {
    reason = match @problem {
      :unexpected(unexpected) => "{unexpected}"
      :wrong_address(given, actual) => "this instruction's address is {actual}, and not {given}"
      :too_long => "the program has more than {max_instructions} instructions"
      :repeated_label(name) => "the label \"{name}\" has been defined already"
      :repeated_word(address) => "the word at address {address} has been given already"
      :beyond_memory => "the data goes beyond address 65535"
      :unknown_label(name) => "the label \"{name}\" isn't defined"
      :wrong_kind(name, actual, wanted) =>
        "the label \"{name}\" names {actual.description}, and not {wanted.description}"
      :wild_jump(destination) => "this jumps to {destination}, which is outside the program"
    }

    "line {@line_number}: {reason}"
  }
}

// A label names an instruction's address, or a word's. Only a jump or a branch takes the first.
pub table Kind | description: Str {
  code         | "an instruction"
  word         | "data"
}

data Label { kind: Kind, address: Word }

// A number or a label, where it stands in the text.
data Use { line_number: Int, value: Value, kind: Kind }

data Written { instruction: Instruction, number: Use }

// A label may be used before it's defined, so none is looked up until `finish`.
pub type Assembler {
  instructions: List<Written> = [],
  words: Map<Word, Use> = Map(),
  labels: Map<Text, Label> = Map(),
}
  claim @instructions.size <= 65_535

pub fn Assembler.new() -> Assembler { Assembler {} }

// Fails at once for any mistake that doesn't have to wait for the end of the input.
pub fn Assembler.read(edit self, line: Line) {
  parsed = syntax.parse(line.code.utf8_lossy()) catch e {
    fail Mistake { line_number: line.number, problem: :unexpected(e) }
  }

  @add(line.number, parsed) catch problem { fail Mistake { line_number: line.number, problem } }
}

fn Assembler.add(edit self, line_number: Int, parsed: Parsed) {
  if parsed.label is some(name) { @define(name, parsed.statement) }
  match parsed.statement {
    :nothing => {}
    :instruction(address, instruction, value) => {
      next = @instructions.size
      if address is some(given) and given != next { fail Problem.wrong_address(given, next) }
      if next == max_instructions { fail Problem.too_long }

      kind: Kind = if instruction.destination() is none { :word } else { :code }
      @instructions.push(Written { instruction, number: Use { line_number, value, kind } })
    }
    :words(start, values) => @add_words(line_number, start, values)
  }
}

fn Assembler.define(edit self, name: Text, statement: Statement) {
  if @labels.has(name) { fail Problem.repeated_label(name) }
  @labels[name] = match statement {
    :words(start, _) => Label { kind: :word, address: start }
    :instruction(_, _, _) | :nothing => Label { kind: :code, address: Word(@instructions.size) }
  }
}

fn Assembler.add_words(edit self, line_number: Int, start: Word, values: [Value]) {
  for offset, value in values {
    address = Word.of(start + offset) else fail Problem.beyond_memory
    if @words.has(address) { fail Problem.repeated_word(address) }
    @words[address] = Use { line_number, value, kind: :word }
  }
}

// Fails with the earliest of the mistakes that had to wait.
pub fn Assembler.finish(self) -> Program {
  all_uses = @instructions.map(written => written.number) + @words.values()
  mistakes = all_uses.filter_map(use => @mistake_in(use))
  if mistakes.min_by(mistake => mistake.line_number) is some(earliest) { fail earliest }

  instructions = @instructions.map(written => Instruction {
    ..written.instruction,
    number: @number_for(written.number),
  })

  Program { instructions, preset: @preset() }
}

fn Assembler.mistake_in(self, use: Use) -> Mistake? {
  problem: Problem = match use.value {
    :number(to) if use.kind is :code and to > @instructions.size => :wild_jump(to)
    :number(_) => return none
    :label(name) => match @labels.get(name) {
      none => :unknown_label(name)
      some(label) if label.kind != use.kind => :wrong_kind(name, label.kind, use.kind)
      some(_) => return none
    }
  }

  Mistake { line_number: use.line_number, problem }
}

fn Assembler.number_for(self, use: Use) -> Word {
  match use.value {
    :number(number) => number
    :label(name) => @labels.get(name)?.address else panic("an unknown label has been reported")
  }
}

fn Assembler.preset(self) -> Box<Memory>? {
  if @words.is_empty() { return none }

  var memory = Box.of([Word(0); 1 << 16])
  for address, use in @words { memory[address] = @number_for(use) }
  memory
}
