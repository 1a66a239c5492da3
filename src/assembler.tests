import random
import ./spec/model

pub fn assemble(text: [u8]) -> Program {
  var splitter = source.Splitter.new(), assembler = Assembler.new()
  for character in text {
    if splitter.read(character) is some(line) { assembler.read(line) }
  }

  assembler.read(splitter.finish())
  assembler.finish()
}

// Returns the listing, or the mistake.
fn outcome(text: [u8]) -> Text {
  assemble(text).listing() catch e { "{e}" }
}

expect outcome(each("", "\n \t\r# nothing")) == ""
expect outcome("set r1, 5\n\n 1  jump 2 # the end") == "0  set r1, 5\n1  jump 2\n"

expect outcome("halt\n\nstop") == "line 3: expected an instruction, but found \"stop\""
expect outcome([0xff]) == "line 1: expected an instruction, but found \"\u{fffd}\""
expect outcome("halt\n0 halt") == "line 2: this instruction's address is 1, and not 0"

expect outcome("halt\n{each("jump", "jlt r1, r2,")} 4\njump 5")
  == "line 2: this jumps to 4, which is outside the program"

expect outcome("jump 9\n7 halt") == "line 2: this instruction's address is 1, and not 7"

expect outcome("[9] = 1, 0\nhalt\n[65534] = 3, 4\n1 halt\n[8] = 2")
  == "0  halt\n1  halt\n[8] = 2\n[9] = 1\n[65534] = 3\n[65535] = 4\n"

expect outcome("[9] = 1, 0\n[10] = 0") == "line 2: the word at address 10 has been given already"
expect outcome("[9] = 1\n[8] = 2, 1") == "line 2: the word at address 9 has been given already"
expect outcome("[-1] = 1, 0") == "line 1: the data goes beyond address 65535"

// Only a label on the data's own line names data.
expect outcome("jump a\na:\nb: [5] = b\nA: jump A\nset r1, b\njump end\nend:")
  == "0  jump 1\n1  jump 1\n2  set r1, 5\n3  jump 4\n[5] = 5\n"

expect outcome("a:\nhalt\na: {each("", "halt", "[0] = 1")}")
  == "line 3: the label \"a\" has been defined already"

expect outcome("a: jump A") == "line 1: the label \"A\" isn't defined"

expect outcome("a: [0] = 1\n{each("jump", "jeq r0, r0,")} a")
  == "line 2: the label \"a\" names data, and not an instruction"

expect outcome("a:\n{each("set r1, a", "addi r1, r1, a", "store r1, [r1+a]", "[0] = a, b")}")
  == "line 2: the label \"a\" names an instruction, and not data"

test "the mistakes that wait give way to any other, and then the earliest is reported" {
  waiting: List<Str> = ["jump 9", "jump xs", "set r1, nothing", "[A] = nothing", "[A] = top"]
  text = "top:\nxs: [0] = 1\n{each(waiting).replace("A", "9")}\n{each(waiting).replace("A", "8")}\n"
  expect assemble(text) fails Mistake { line_number: 3, .. }
  expect assemble(text + each("top:", "[0] = 1", "9 halt", "?")) fails Mistake {
    line_number: 5,
    ..,
  }
}

test "the longest program has 65,535 instructions, and may jump to its end" {
  longest = "jump -1\n".repeat(65535)
  expect assemble(longest).instructions.size == 65535
  expect assemble(longest.replace("-1", "end") + "end:") == assemble(longest)
  expect outcome(longest + "halt") == "line 65536: the program has more than 65535 instructions"
}

test "any program's listing reads back as the same instructions and the same data" (seed: u64) {
  var rng = random.new(seed)
  loaded = program.load_with_data(model.random_program(edit rng), model.random_data(edit rng))
  reread = assemble(loaded.listing())
  expect reread.instructions == loaded.instructions
  expect reread.starting_memory() == loaded.starting_memory()
}

// Writes a number in one of the ways that assembly allows.
fn spelled(edit rng: random.Rng, number: Int) -> Text {
  match rng.below(4) {
    0 => "0x{number.hex(1)}"
    1 => "0x{number.hex(4).upper_ascii()}"
    2 if number >= 32768 => "{number - 65536}"
    else => "{number}"
  }
}

// The word at address N is labeled `wN`, if there's one.
fn word_or_label(edit rng: random.Rng, number: Int, words: Map<Int, Int>) -> Text {
  if words.has(number) and rng.below(3) > 0 { "w{number}" } else { spelled(edit rng, number) }
}

// This goes by README.md's table, and not by the listing. Instruction N is labeled `iN`, and a `~`
// is where blanks may be.
fn written_out(edit rng: random.Rng, bytes: [u8], words: Map<Int, Int>) -> Text {
  (x, y, n) = ("r{bytes[1] / 16}", "r{bytes[1] % 16}", 256 * Int(bytes[2]) + bytes[3])
  number = word_or_label(edit rng, n, words)
  destination = if rng.below(3) > 0 { "i{n}" } else { spelled(edit rng, n) }
  offset = if rng.below(3) > 0 { "+~{number}" } else if n == 0 { "" } else { "-~{65536 - n}" }
  match bytes[0] {
    0x00 => "halt"
    0x01 => "set ~{x}~,~{number}"
    0x02 => "addi ~{x}~,~{y}~,~{number}"
    0x10..=0x17 => {
      names: List<Str> = ["add", "sub", "mul", "band", "bor", "bxor", "shl", "shr"]
      "{names[bytes[0] - 0x10]} ~{x}~,~{y}~,~r{n}"
    }
    0x20 | 0x21 => "{["load", "store"][bytes[0] - 0x20]} ~{x}~,~[~{y}~{offset}~]"
    0x30 => "jump ~{destination}"
    else => "{["jeq", "jne", "jlt"][bytes[0] - 0x31]} ~{x}~,~{y}~,~{destination}"
  }
}

fn scattered(edit rng: random.Rng, lines: [Text]) -> Text {
  blanks: List<Str> = ["", "", " ", "\t", " \t "]
  endings: List<Str> = ["\n", "\r", "\r\n", "\n\n", "# i0: [0] = é\r"]
  var text = ""
  for line in lines {
    for piece in "~{line}".split('~') { text.add("{piece}{blanks[rng.below(blanks.size)]}") }
    text.add(endings[rng.below(endings.size)])
  }

  text
}

test "however a program is written, a label gives the same as its number" (seed: u64) {
  var rng = random.new(seed), lines = List<Text>()
  code = model.random_program(edit rng)
  words = model.random_data(edit rng)
  for address in 0..code.size / 4 {
    written = written_out(edit rng, code[4 * address..4 * address + 4], words)
    match rng.below(3) {
      0 => lines.push("i{address}~:~{written}")
      1 => lines.append(["i{address}~:", written])
      else => lines.append(["i{address}~:", "{address} ~{written}"])
    }
  }

  lines.push("i{code.size / 4}:")
  for address, word in words {
    line = "w{address}~:~[~{spelled(edit rng, address)}~]~=~{word_or_label(edit rng, word, words)}"
    lines.insert(rng.below(lines.size + 1), line)
  }

  expect assemble(scattered(edit rng, lines)) == program.load_with_data(code, words)
}

test "any text is refused on one of its lines, or has a listing that reads back" (picks: List<u8>) {
  pieces: List<Str> = [
    "\n", "\n", "\nhalt\n", "\njump ", "\nset r1, ", "\nload r1, [r2", "\n[1] = ", "\na:", "\nb:",
    "a", "b", "0", "1", "65535", "0x", "-", "+", ",", "]", ":", " ", "#", "é",
  ]
  text = picks.map(pick => pieces[pick % pieces.size]).join("")
  assembled = assemble(text) catch Mistake(mistake) {
    expect not text.split('\n').list()[mistake.line_number - 1].cut('#').0.is_blank()
    return
  }

  reread = assemble(assembled.listing())
  expect reread.instructions == assembled.instructions
  expect reread.starting_memory() == assembled.starting_memory()
}
