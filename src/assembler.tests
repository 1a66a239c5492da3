import random
import ./model

pub fn assemble(text: [u8]) -> Program {
  var splitter = source.Splitter.new(), assembler = Assembler.new()
  for character in text {
    if splitter.read(character) is some(line) { assembler.read(line) }
  }

  assembler.read(splitter.finish())
  assembler.finish()
}

// Returns the listing, or the mistake.
fn outcome(text: [u8]) -> Text {
  assemble(text).listing() catch e { "{e}" }
}

expect outcome(each("", "\n \t\r# nothing")) == ""
expect outcome("set r1, 5\n\n 1  jump 2 # the end") == "0  set r1, 5\n1  jump 2\n"

expect outcome("halt\n\nstop") == "line 3: expected an instruction, but found \"stop\""
expect outcome([0xff]) == "line 1: expected an instruction, but found \"\u{fffd}\""
expect outcome("halt\n0 halt") == "line 2: this instruction's address is 1, and not 0"

expect outcome("halt\n{each("jump", "jlt r1, r2,")} 4\njump 5")
  == "line 2: this jumps to 4, which is outside the program"

expect outcome("jump 9\n7 halt") == "line 2: this instruction's address is 1, and not 7"

expect outcome("[9] = 1, 0\nhalt\n[65534] = 3, 4\n1 halt\n[8] = 2")
  == "0  halt\n1  halt\n[8] = 2\n[9] = 1\n[65534] = 3\n[65535] = 4\n"

expect outcome("[9] = 1, 0\n[10] = 0") == "line 2: the word at address 10 has been given already"
expect outcome("[9] = 1\n[8] = 2, 1") == "line 2: the word at address 9 has been given already"
expect outcome("[-1] = 1, 0") == "line 1: the data goes beyond address 65535"

// Only a label on the data's own line names data.
expect outcome("jump a\na:\nb: [5] = b\nA: jump A\nset r1, b\njump end\nend:")
  == "0  jump 1\n1  jump 1\n2  set r1, 5\n3  jump 4\n[5] = 5\n"

expect outcome("a:\nhalt\na: {each("", "halt", "[0] = 1")}")
  == "line 3: the label \"a\" has been defined already"

expect outcome("a: jump A") == "line 1: the label \"A\" isn't defined"

expect outcome("a: [0] = 1\n{each("jump", "jeq r0, r0,")} a")
  == "line 2: the label \"a\" names data, and not an instruction"

expect outcome("a:\n{each("set r1, a", "addi r1, r1, a", "store r1, [r1+a]", "[0] = a, b")}")
  == "line 2: the label \"a\" names an instruction, and not data"

test "the mistakes that wait give way to any other, and then the earliest is reported" {
  waiting: List<Str> = ["jump 9", "jump xs", "set r1, nothing", "[A] = nothing", "[A] = top"]
  text = "top:\nxs: [0] = 1\n{each(waiting).replace("A", "9")}\n{each(waiting).replace("A", "8")}\n"
  expect assemble(text) fails Mistake { line_number: 3, .. }
  expect assemble(text + each("top:", "[0] = 1", "9 halt", "?")) fails Mistake {
    line_number: 5,
    ..,
  }
}

test "the longest program has 65,535 instructions, and may jump to its end" {
  longest = "jump -1\n".repeat(65535)
  expect assemble(longest).instructions.size == 65535
  expect assemble(longest.replace("-1", "end") + "end:") == assemble(longest)
  expect outcome(longest + "halt") == "line 65536: the program has more than 65535 instructions"
}

test "any program's listing reads back as the same instructions and the same data" (seed: u64) {
  var rng = random.new(seed)
  loaded = program.load_with_data(model.random_program(edit rng), model.random_data(edit rng))
  reread = assemble(loaded.listing())
  expect reread.instructions == loaded.instructions
  expect reread.starting_memory() == loaded.starting_memory()
}
