// Reading a program in bytes or in hex.

import random
import server/scenarios { CommandResult, run_command, start_command, write_file }
import ../helpers { hex_examples }
import ../hex
import ../main { random_command, refusal, with_tool }
import ../program

// Writes the bytes in hex, with spaces, line breaks and comments between them.
fn scattered_hex(edit rng: random.Rng, bytes: [u8]) -> List<u8> {
  gaps: List<Str> = ["", "", "", " ", "\t", "\n", "\r\n", "# 00 é\n"]
  var text = ""
  for byte in bytes { text.add("{byte.hex(2)}{gaps[rng.below(gaps.size)]}") }
  text.into_bytes()
}

test "list prints a program from a file or standard input" with scenarios {
  with_tool(() => {
    write_file("p", [0x01, 0x10, 0, 5, 0, 0, 0, 0])
    expect run_command("list p") == CommandResult { stdout: "0  set r1, 5\n1  halt\n" }
    expect run_command("list -", input: "!#!!")
      == CommandResult { stdout: "0  store r2, [r3+8481]\n" }
  })
}

test "a program that can't be read is refused" with scenarios {
  with_tool(() => {
    expect run_command("list p") == refusal("\"p\": no such file or folder")
    expect run_command("list -", input: "abc")
      == refusal("an instruction is 4 bytes, but the program has 3 bytes")
    expect run_command("list -", input: "abcd") == refusal("instruction 0 has an unknown opcode")
  })
}

test "a program may be written in hex" with scenarios {
  with_tool(() => {
    expect run_command("list --hex -", input: "01 10 0005 # five\n")
      == CommandResult { stdout: "0  set r1, 5\n" }
    expect run_command("-x list -", input: each("\nhalt", "00000000\n0"))
      == refusal("line 2: expected pairs of hex digits")
  })
}

test "each hex example's comments say what its bytes do" {
  for text in hex_examples() {
    comments = text.utf8_lossy().lines()[1..].map(line => line.cut('#').1?.words().list().join(" "))
    listing = program.load(hex.parse(text)).listing()
    expect listing.lines().map(line => some(line.words().list().join(" "))) == comments
  }
}

test "a program that's too long is refused without waiting for its end" with scenarios {
  with_tool(() => {
    process = start_command("run - AM")
    process.type_bytes(List.filled(4 * 65536, u8(0)))
    expect process.wait_for_exit(1m) == 2
    expect process.stderr() == "counterflow: the program has more than 65535 instructions\n"
  })
}

// The input stays open, as an endless one does. So a command that gathers it all never answers.
test "every command refuses its input as soon as no more of it could make a program" (seed: u64)
    with scenarios {
  var rng = random.new(seed)
  command = random_command(edit rng, "-")
  excess = List.filled(4 * 65535 + 1 + rng.below(9), u8(0))
  before = scattered_hex(edit rng, excess[..rng.below(100)])
  too_long = "the program has more than 65535 instructions"
  not_hex = "line {before.count(byte => byte == '\n') + 1}: expected pairs of hex digits"
  (flag, input, message): (Text, List<u8>, Text) = match rng.below(3) {
    0 => ("", excess, too_long)
    1 => ("-x", scattered_hex(edit rng, excess), too_long)
    else => ("-x", before + [[u8(0), 'g', 0xff][rng.below(3)]], not_hex)
  }

  with_tool(() => {
    process = start_command("{command} {flag}")
    process.type_bytes(input)
    expect process.wait_for_exit(1m) == 2
    expect process.stdout() == "" and process.stderr() == refusal(message).stderr
  })
}
