// Line endings and byte-order marks, which hex and assembly treat alike.

import random
import server/scenarios { CommandResult, run_command, start_command, write_file }
import ../helpers { example }
import ../main { lines, random_command, refusal, summing, with_tool }

const line_endings: List<Str> = ["\n", "\r", "\r\n"]

const mark: List<u8> = [0xef, 0xbb, 0xbf]

// The tool gets each byte by itself, so the halves of a pair arrive at different times.
fn list_slowly(flag: Str, text: [u8]) -> CommandResult {
  process = start_command("list {flag} -")
  for byte in text {
    process.type_bytes([byte])
    _ = process.wait_for_exit(1s)
  }

  process.close_input()
  exit_code = process.wait_for_exit(1m) else panic("its input has ended")
  CommandResult { exit_code, stdout: process.stdout(), stderr: process.stderr() }
}

// Returns -x or -a, and some lines that are valid with it.
fn text_format(is_hex: Bool) -> (Text, List<Text>) {
  either: List<Text> = ["", " ", "# note", "#\u{feff}"]
  if is_hex {
    ("-x", either + ["01100005", "10 11 0001 # 00"])
  } else {
    ("-a", either + ["set r1, 5", "add r1, r1, r1 # doubles"])
  }
}

test "a comment doesn't hide the rest of a file whose lines end in carriage returns"
    with scenarios {
  with_tool(() => {
    write_file("p", example("fibonacci.hex").replace("\n", "\r"))
    expected = lines("""
      ..AM halted after 201 cycles
      instructions: 65 retired, 2 flushed
      results canceled: 83
      stalls: 20
      registers: r1=10 r2=10 r3=144 r4=89
      memory: [0]=1 [1]=1 [2]=2 [3]=3 [4]=5 [5]=8 [6]=13 [7]=21 [8]=34 [9]=55 [10]=89 [11]=144
      """)
    expect run_command("run -x p ..AM") == CommandResult { stdout: expected }
  })
}

test "a program in hex may mix its line endings" with scenarios {
  with_tool(() => {
    mixed = "# five\r01 10 0005 # set\r\n10 11 0001 # double it\r"
      + "21 10 0008 # store\n00 00 0000 # halt\r"
    expected = lines("""
      .A.M halted after 13 cycles
      instructions: 4 retired, 0 flushed
      results canceled: 4
      stalls: 0
      registers: r1=10
      memory: [8]=10
      """)
    expect run_command("run -x - .A.M", input: mixed) == CommandResult { stdout: expected }
    expect run_command("list -x -", input: "01 10 0005\r\n\r# a comment\n\rzz\r")
      == refusal("line 5: expected pairs of hex digits")
  })
}

test "hex gives the same listing or error, however its lines end and its bytes arrive" (seed: u64)
    with scenarios {
  var rng = random.new(seed), plain = "", mixed = ""
  valid: List<Str> = ["", "", " ", "# zz", "#", "01100005", "10 11 0001 # 00", "00000000 "]
  contents = valid + valid + ["zz", "0"]
  for _ in 0..rng.below(12) {
    line = contents[rng.below(contents.size)]
    plain.add("{line}\n")
    mixed.add(line)

    // After a carriage return, an empty line that ended in a line feed would only complete a pair.
    mixed.add(line_endings[if mixed.ends_with("\r") { 1 + rng.below(2) } else { rng.below(3) }])
  }

  unended = contents[rng.below(contents.size)]
  with_tool(() => {
    expected = run_command("list -x -", input: plain + unended)
    for text in [plain.replace("\n", "\r"), plain.replace("\n", "\r\n"), mixed] {
      expect run_command("list -x -", input: text + unended) == expected
      expect list_slowly("-x", text + unended) == expected
    }
  })
}

test "in raw bytes, a carriage return and a line feed are data" with scenarios {
  with_tool(() => {
    write_file("p", [0x01, 0x10, '\r', '\n', 0x01, 0x20, 0, '\r'])
    expect run_command("list p") == CommandResult { stdout: "0  set r1, 3338\n1  set r2, 13\n" }
  })
}

test "in raw bytes, a # and a space are data too" with scenarios {
  with_tool(() => {
    expected = lines("""
      .A.M halted after 13 cycles
      instructions: 4 retired, 0 flushed
      results canceled: 2
      stalls: 0
      registers: r1=3338 r2=12330
      memory: [5933]=12330
      """)
    expect run_command("run - .A.M", input: "\u{1}\u{10}\r\n\u{2}!# !!\n#")
      == CommandResult { stdout: expected }
  })
}

test "hex may begin with a byte-order mark" with scenarios {
  with_tool(() => {
    expected = lines("""
      .A.M halted after 13 cycles
      instructions: 4 retired, 0 flushed
      results canceled: 4
      stalls: 0
      registers: r1=10
      memory: [8]=10
      """)
    text = example("tiny.hex").replace("\n", "\r\n")
    expect run_command("run -x - .A.M", input: mark + text) == CommandResult { stdout: expected }
    expect run_command("list -x -", input: "\u{feff}01 10 0005\n\u{feff}10 11 0001\n")
      == refusal("line 2: expected pairs of hex digits")
  })
}

test "assembly may begin with a byte-order mark" with scenarios {
  with_tool(() => {
    write_file("sum.asm", "\u{feff}{summing}\n")
    expected = lines("""
      .AMA halted after 39 cycles
      instructions: 14 retired, 1 flushed
      results canceled: 16
      stalls: 0
      registers: r2=4 r3=15
      memory: [10]=4 [11]=5 [12]=6
      """)
    expect run_command("run -a sum.asm .AMA") == CommandResult { stdout: expected }
  })
}

test "a byte-order mark at the start changes nothing, however the text arrives" (seed: u64)
    with scenarios {
  var rng = random.new(seed), text = ""
  (flag, valid) = text_format(each(true, false))
  contents = valid + valid + ["z", "0", "jump 9", " \u{feff}"]
  for count in 0..rng.below(5) {
    if count > 0 { text.add(line_endings[rng.below(3)]) }
    text.add(contents[rng.below(contents.size)])
  }

  command = "{random_command(edit rng, "p")} {flag}"
  marked = concat([mark, text])
  with_tool(() => {
    write_file("p", text)
    expected = run_command(command)
    expect list_slowly(flag, marked) == run_command("list p {flag}")
    expect run_command(command.replace(" p", " -"), input: marked) == expected
    write_file("p", marked)
    expect run_command(command) == expected
  })
}

test "any other mark outside a comment, or part of one, is a mistake on its line" (seed: u64)
    with scenarios {
  var rng = random.new(seed)
  (flag, valid) = text_format(each(true, false))
  earlier = List.filled_by(rng.below(3), _ => "{valid[rng.below(valid.size)]}\n")
  before = concat([mark[..3 * rng.below(2)], earlier.join(""), " ".repeat(rng.below(2))])
  strays: List<List<u8>> = [[0xef], [0xef, 0xbb], [0xbb, 0xbf], [0xef, 0xbf], mark + mark, mark]
  stray = strays[rng.below(if before.is_empty() { 5 } else { 6 })]
  text = concat([before, stray, valid[rng.below(valid.size)]])
  with_tool(() => {
    ran = run_command("list {flag} -", input: text)
    expect ran.exit_code == 2 and ran.stdout == ""
    expect ran.stderr.starts_with("counterflow: line {earlier.size + 1}: ")
    expect list_slowly(flag, text) == ran
  })
}

test "a byte-order mark doesn't count toward the length of line 1" with scenarios {
  with_tool(() => {
    write_file("p", "\u{feff}{"halt".pad_end(1_000_000)}")
    expect run_command("list -a p") == CommandResult { stdout: "0  halt\n" }
    write_file("p", "\u{feff}{"halt".pad_end(1_000_001)}")
    expect run_command("list -a p")
      == refusal("line 1: more than 1,000,000 bytes come before any comment")
  })
}

test "a mistake that's shorter than a mark is refused without waiting for more" with scenarios {
  with_tool(() => {
    cases: List<(Str, List<u8>)> = [
      ("-x", ['z']),
      ("-x", [0xef, '0']),
      ("-a", ['z', '#']),
      ("-a", [0xef, '\n']),
    ]
    (flag, text) = each(cases)
    process = start_command("list {flag} -")
    process.type_bytes(text)
    expect process.wait_for_exit(1m) == 2 and process.stderr().contains("line 1: ")
  })
}

test "in raw bytes, a byte-order mark is data" with scenarios {
  with_tool(() => {
    expect run_command("list -", input: mark + [0])
      == refusal("instruction 0 has an unknown opcode")
    expect run_command("list -", input: mark + [0, 0, 0, 0])
      == refusal("an instruction is 4 bytes, but the program has 7 bytes")
  })
}
