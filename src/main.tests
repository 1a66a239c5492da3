// These tests run the real main on a simulated machine.
import server/scenarios { CommandResult, run_command, write_file }

fn with_tool(scene: fn()) { scenarios.run(main, autostart: false, scene) }

fn refusal(message: Str) -> CommandResult {
  CommandResult { exit_code: 2, stderr: "counterflow: {message}\n" }
}

test "list prints a program from a file or standard input" with scenarios {
  with_tool(() => {
    write_file("p", [0x01, 0x10, 0, 5, 0, 0, 0, 0])
    expect run_command("list p") == CommandResult { stdout: "0  set r1, 5\n1  halt\n" }
    expect run_command("list -", input: "!#!!")
      == CommandResult { stdout: "0  store r2, [r3+8481]\n" }
  })
}

test "a program that can't be read is refused" with scenarios {
  with_tool(() => {
    expect run_command("list p") == refusal("\"p\": no such file or folder")
    expect run_command("list -", input: "abc")
      == refusal("an instruction is 4 bytes, but the program has 3 bytes")
    expect run_command("list -", input: "abcd") == refusal("instruction 0 has an unknown opcode")
  })
}

test "a program may be written in hex" with scenarios {
  with_tool(() => {
    expect run_command("list --hex -", input: "01 10 0005 # five\n")
      == CommandResult { stdout: "0  set r1, 5\n" }
    expect run_command("-x list -", input: "\nhalt")
      == refusal("line 2: expected pairs of hex digits")
  })
}

const examples = embed "../examples/"

test "each example's comments say what its bytes do" {
  for (_, text) in examples {
    comments = text.utf8_lossy().lines()[1..].map(line => line.cut('#').1?.words().list().join(" "))
    listing = program.load(hex.parse(text)).listing()
    expect listing.lines().map(line => some(line.words().list().join(" "))) == comments
  }
}
