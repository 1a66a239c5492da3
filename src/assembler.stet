// Puts the lines of an assembly program together, and finds the mistakes that involve several.

must only panic explicitly

import ./instruction { Instruction, Word }
import ./program { Program, max_instructions }
import ./source { Line }
import ./syntax { Statement, Unexpected }
import ./units { Memory }

pub data Mistake { line_number: Int, problem: Problem }

pub type Problem =
  | unexpected(Unexpected)
  | wrong_address(given: Word, actual: Size)
  | too_long
  | repeated_word(address: Word)
  | beyond_memory
  | wild_jump(destination: Word)

pub Mistake is Shown {
  fn text(self) -> Text {
    reason = match @problem {
      :unexpected(unexpected) => "{unexpected}"
      :wrong_address(given, actual) => "this instruction's address is {actual}, and not {given}"
      :too_long => "the program has more than {max_instructions} instructions"
      :repeated_word(address) => "the word at address {address} has been given already"
      :beyond_memory => "the data goes beyond address 65535"
      :wild_jump(destination) => "this jumps to {destination}, which is outside the program"
    }

    "line {@line_number}: {reason}"
  }
}

data Written { line_number: Int, instruction: Instruction }

pub type Assembler { instructions: List<Written> = [], words: Map<Word, Word> = Map() }
  claim @instructions.size <= 65_535

pub fn Assembler.new() -> Assembler { Assembler {} }

// Fails at once for any mistake that doesn't have to wait for the end of the input.
pub fn Assembler.read(edit self, line: Line) {
  statement = syntax.parse(line.code.utf8_lossy()) catch e {
    fail Mistake { line_number: line.number, problem: :unexpected(e) }
  }

  @add(line.number, statement) catch problem { fail Mistake { line_number: line.number, problem } }
}

fn Assembler.add(edit self, line_number: Int, statement: Statement) {
  match statement {
    :nothing => {}
    :instruction(address, instruction) =>
      @add_instruction(address, Written { line_number, instruction })
    :words(start, words) => @add_words(start, words)
  }
}

fn Assembler.add_instruction(edit self, address: Word?, written: Written) {
  next = @instructions.size
  if address is some(given) and given != next { fail Problem.wrong_address(given, next) }
  if next == max_instructions { fail Problem.too_long }
  @instructions.push(written)
}

fn Assembler.add_words(edit self, start: Word, words: [Word]) {
  for offset, word in words {
    address = Word.of(start + offset) else fail Problem.beyond_memory
    if @words.has(address) { fail Problem.repeated_word(address) }
    @words[address] = word
  }
}

pub fn Assembler.finish(self) -> Program {
  for written in @instructions {
    if written.instruction.destination() is some(to) and to > @instructions.size {
      fail Mistake { line_number: written.line_number, problem: :wild_jump(to) }
    }
  }

  Program { instructions: @instructions.map(written => written.instruction), preset: @preset() }
}

fn Assembler.preset(self) -> Box<Memory>? {
  if @words.is_empty() { return none }

  var memory = Box.of([Word(0); 1 << 16])
  for address, word in @words { memory[address] = word }
  memory
}
