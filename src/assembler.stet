// Puts the lines of an assembly program together, and finds the mistakes that involve several.

must only panic explicitly

import ./instruction { Instruction, Memory, Word }
import ./program { Program, max_instructions }
import ./source { Line }
import ./syntax { Parsed, Statement, Unexpected, Value }
import ./spec/meaning { state_after }

pub data Mistake { line_number: Int, problem: Problem }

pub type Problem =
  | unexpected(Unexpected)
  | wrong_address(given: Word, actual: Size)
  | too_long
  | repeated_label(Text)
  | repeated_word(address: Word)
  | beyond_memory
  | unknown_label(Text)
  | wrong_kind(label: Text, actual: Kind, wanted: Kind)
  | wild_jump(destination: Word)

pub Mistake is Shown {
  fn text(self) -> Text {
    reason = match @problem {
      :unexpected(unexpected) => "{unexpected}"
      :wrong_address(given, actual) => "this instruction's address is {actual}, and not {given}"
      :too_long => "the program has more than {max_instructions} instructions"
      :repeated_label(name) => "the label \"{name}\" has been defined already"
      :repeated_word(address) => "the word at address {address} has been given already"
      :beyond_memory => "the data goes beyond address 65535"
      :unknown_label(name) => "the label \"{name}\" isn't defined"
      :wrong_kind(name, actual, wanted) =>
        "the label \"{name}\" names {actual.description}, and not {wanted.description}"
      :wild_jump(destination) => "this jumps to {destination}, which is outside the program"
    }

    "line {@line_number}: {reason}"
  }
}

// A label names an instruction's address, or a word's. Only a jump or a branch takes the first.
pub table Kind | description: Str {
  code         | "an instruction"
  word         | "data"
}

data Label { kind: Kind, address: Word }

// A number or a label, where it stands in the text.
data Use { line_number: Int, value: Value, kind: Kind }

data Written { instruction: Instruction, number: Use }

// A label may be used before it's defined, so none is looked up until `finish`.
pub type Assembler {
  instructions: List<Written> = [],
  words: Map<Word, Use> = Map(),
  labels: Map<Text, Label> = Map(),
}
  claim @instructions.size <= 65_535
  claim every _, label in @labels { label.kind is :word or label.address <= @instructions.size }
  claim every written in @instructions {
    (written.number.kind is :code) == (written.instruction.opcode is :jump | :jeq | :jne | :jlt)
  }
  claim every _, use in @words { use.kind is :word }

pub fn Assembler.new() -> Assembler {
  claim result.instructions.is_empty() and result.words.is_empty() and result.labels.is_empty()

  Assembler {}
}

// Fails at once for any mistake that doesn't have to wait for the end of the input.
pub fn Assembler.read(edit self, line: Line) {
  claim never panics
  claim if fails Mistake(mistake) { mistake.line_number == line.number }

  parsed = syntax.parse(line.code.utf8_lossy()) catch e {
    fail Mistake { line_number: line.number, problem: :unexpected(e) }
  }

  @add(line.number, parsed) catch problem { fail Mistake { line_number: line.number, problem } }
}

// The statement can follow the lines so far, whatever its labels turn out to mean.
spec fn Assembler.has_room_for(self, statement: Statement) -> Bool {
  match statement {
    :nothing => true
    :instruction(address, _, _) =>
      @instructions.size < 65_535 and (address is none or address == @instructions.size)
    :words(start, values) => start + values.size <= 65_536 and every cell: Word {
      not (start <= cell < start + values.size and @words.has(cell))
    }
  }
}

fn Assembler.add(edit self, line_number: Int, parsed: Parsed) {
  spec is_repeated = parsed.label is some(name) and (old @labels).has(name)
  claim succeeds == (not is_repeated and (old self).has_room_for(parsed.statement))

  // A label names its line's first word, or else the next instruction, and never anything else.
  claim every name: Text {
    if succeeds and parsed.label == name {
      @labels.get(name) is some(label) and match parsed.statement {
        :words(start, _) => label.kind is :word and label.address == start
        else => label.kind is :code and label.address == (old @instructions).size
      }
    } else if succeeds {
      @labels.get(name) == (old @labels).get(name)
    }
  }

  // Only an instruction takes an instruction's address.
  claim if succeeds {
    if parsed.statement is :instruction(_, instruction, value) {
      @instructions.last() is some(last)
        and @instructions == old @instructions + [last]
        and last.instruction == instruction
        and last.number.value == value
        and last.number.line_number == line_number
    } else {
      @instructions == old @instructions
    }
  }

  // Data goes in the words from its address on, and no other word changes.
  claim every cell: Word {
    if succeeds
        and parsed.statement is :words(start, values)
        and start <= cell < start + values.size {
      @words.get(cell) == Use { line_number, value: values[cell - start], kind: :word }
    } else if succeeds {
      @words.get(cell) == (old @words).get(cell)
    }
  }

  if parsed.label is some(name) { @define(name, parsed.statement) }
  match parsed.statement {
    :nothing => {}
    :instruction(address, instruction, value) => {
      next = @instructions.size
      if address is some(given) and given != next { fail Problem.wrong_address(given, next) }
      if next == max_instructions { fail Problem.too_long }

      kind: Kind = if instruction.destination() is none { :word } else { :code }
      @instructions.push(Written { instruction, number: Use { line_number, value, kind } })
    }
    :words(start, values) => @add_words(line_number, start, values)
  }
}

fn Assembler.define(edit self, name: Text, statement: Statement) {
  if @labels.has(name) { fail Problem.repeated_label(name) }
  @labels[name] = match statement {
    :words(start, _) => Label { kind: :word, address: start }
    :instruction(_, _, _) | :nothing => Label { kind: :code, address: Word(@instructions.size) }
  }
}

fn Assembler.add_words(edit self, line_number: Int, start: Word, values: [Value]) {
  for offset, value in values {
    invariant every cell: Word {
      if start <= cell < start + offset {
        not (old @words).has(cell)
          and @words.get(cell) == Use { line_number, value: values[cell - start], kind: :word }
      } else {
        @words.get(cell) == (old @words).get(cell)
      }
    }

    address = Word.of(start + offset) else fail Problem.beyond_memory
    if @words.has(address) { fail Problem.repeated_word(address) }
    @words[address] = Use { line_number, value, kind: :word }
  }
}

spec fn Assembler.is_at_fault(self, use: Use) -> Bool {
  in_code = any written in @instructions { written.number == use }
  in_data = any _, word in @words { word == use }
  (in_code or in_data) and @meaning_of(use) is none
}

// The number that's written here, or that the label stands for. It's none for a mistake.
spec fn Assembler.meaning_of(self, use: Use) -> Word? {
  match use.value {
    :number(number) => if use.kind is :word or number <= @instructions.size { number } else { none }
    :label(name) => {
      label = try @labels.get(name)
      if label.kind == use.kind { label.address } else { none }
    }
  }
}

// Fails with the earliest of the mistakes that had to wait.
pub fn Assembler.finish(self) -> Program {
  claim never panics
  claim if fails Mistake(mistake) {
    any use: Use { @is_at_fault(use) and use.line_number == mistake.line_number }
  }

  claim if fails Mistake(mistake) {
    every use: Use {
      not @is_at_fault(use) or mistake.line_number <= use.line_number
    }
  }

  // A label gives the same as its number, and a word that wasn't given is zero.
  claim if succeeds {
    result.instructions.size == @instructions.size and every at, written in @instructions {
      @meaning_of(written.number) is some(number)
        and result.instructions[at] == Instruction { ..written.instruction, number }
    }
  }

  claim if succeeds {
    every cell: Word {
      state_after(result, 0).memory[cell]
        == if @words.get(cell) is some(use) { @meaning_of(use) } else { 0 }
    }
  }

  // No jump leaves the program.
  claim if succeeds {
    every assembled in result.instructions {
      if assembled.opcode is :jump | :jeq | :jne | :jlt {
        assembled.number <= result.instructions.size
      }
    }
  }

  all_uses = @instructions.map(written => written.number) + @words.values()
  mistakes = all_uses.filter_map(use => @mistake_in(use))
  if mistakes.min_by(mistake => mistake.line_number) is some(earliest) { fail earliest }

  instructions = @instructions.map(written => Instruction {
    ..written.instruction,
    number: @number_for(written.number),
  })

  Program { instructions, preset: @preset() }
}

fn Assembler.mistake_in(self, use: Use) -> Mistake? {
  problem: Problem = match use.value {
    :number(to) if use.kind is :code and to > @instructions.size => :wild_jump(to)
    :number(_) => return none
    :label(name) => match @labels.get(name) {
      none => :unknown_label(name)
      some(label) if label.kind != use.kind => :wrong_kind(name, label.kind, use.kind)
      some(_) => return none
    }
  }

  Mistake { line_number: use.line_number, problem }
}

fn Assembler.number_for(self, use: Use) -> Word {
  match use.value {
    :number(number) => number
    :label(name) => @labels.get(name)?.address else panic("an unknown label has been reported")
  }
}

fn Assembler.preset(self) -> Box<Memory>? {
  proved require every _, use in @words { @meaning_of(use) is not none }

  if @words.is_empty() { return none }

  var memory = Box.of([Word(0); 1 << 16])
  for address, use in @words {
    invariant every cell: Word {
      memory[cell]
        == if @words.get(cell) is some(done) and not _rest.has(cell) {
          @meaning_of(done)
        } else {
          0
        }
    }

    memory[address] = @number_for(use)
  }

  memory
}
