// Reading a program in assembly.

import random
import server/scenarios { CommandResult, run_command, start_command, write_file }
import ../main { every_command, lines, random_command, refusal, with_tool }
import ../spec/model

test "every command gives the same output for a program in assembly as in bytes" (seed: u64)
    with scenarios {
  var rng = random.new(seed)
  code = model.random_program(edit rng)
  command = "{random_command(edit rng, "p")} --max-cycles 60"
  with_tool(() => {
    write_file("p", code)
    expected = run_command(command)
    write_file("p", run_command("list p").stdout)
    expect run_command("{command} -a") == expected
  })
}

test "list prints labels as their numbers, and then the data" with scenarios {
  with_tool(() => {
    text = "# Forms and labels\r\nhalt:\rtop:\tset r15 , table\n  addi r1,r1,0xFFFF\r\n"
      + " load r2, [ r1 ]\rstore r2, [r1-2] # wraps\njlt r1, r2, end\nset r3, -32768\njump halt\n"
      + "end:\ntable: [0xfffe] = -1, table\n[7] = 5, 0, 010"
    expected = lines("""
      0  set r15, 65534
      1  addi r1, r1, -1
      2  load r2, [r1+0]
      3  store r2, [r1+65534]
      4  jlt r1, r2, 7
      5  set r3, 32768
      6  jump 0
      [7] = 5
      [9] = 10
      [65534] = 65535
      [65535] = 65534
      """)
    expect run_command("list --assembly -", input: text) == CommandResult { stdout: expected }
    expect run_command("list --assembly -", input: expected) == CommandResult { stdout: expected }
  })
}

test "a minus is punctuation, and subtracts any number from a base" with scenarios {
  with_tool(() => {
    text = "load r1, [r2-0x10]\nstore r1, [r2 - 40000]\nset r3, - 5\n"
    expected = lines("""
      0  load r1, [r2+65520]
      1  store r1, [r2+25536]
      2  set r3, 65531
      """)
    expect run_command("list -a -", input: text) == CommandResult { stdout: expected }
  })
}

test "a program can't be in both hex and assembly" with scenarios {
  with_tool(() => {
    write_file("p", "")
    expect run_command("{each(every_command("p"))} {each("-a -x", "--hex --assembly")}")
      == refusal("--hex and --assembly can't be used together (see --help)")
    expect run_command("run -x -a - AM")
      == refusal("--hex and --assembly can't be used together (see --help)")
  })
}

test "an instruction's own address has to be right" with scenarios {
  with_tool(() => {
    expect run_command("run -a - AM", input: "0  set r1, 5\n   addi r1, r1, -1\n1  jne r1, r0, 1\n")
      == refusal("line 3: this instruction's address is 2, and not 1")
  })
}

test "data can't go beyond the end of memory" with scenarios {
  with_tool(() => {
    expect run_command("compare -a - AM MA", input: "set r1, 1\n\n[65534] = 1, 2, 3\n")
      == refusal("line 3: the data goes beyond address 65535")
  })
}

test "a mistake in a label's use waits for the end of the input" with scenarios {
  with_tool(() => {
    expect run_command(
      "run -a - AM",
      input: "jump nowhere\r\n[10] = 1, 0, 3\r[11] = 0\nset r1, 65536\n",
    ) == refusal("line 3: the word at address 11 has been given already")
    expect run_command("list -a -", input: "halt\njump xs\nset r1, missing\njump 9\nxs: [1] = 4\n")
      == refusal("line 2: the label \"xs\" names data, and not an instruction")
  })
}

test "a mistake in assembly is refused without waiting for more, even in its own comment"
    with scenarios {
  with_tool(() => {
    process = start_command("{each(every_command("-"))} -a")
    process.type_bytes("jump 9\r\nstop{each("\n", "\r", " # and so on")}")
    expect process.wait_for_exit(1m) == 2 and process.stdout() == ""
    expect process.stderr() == refusal("line 2: expected an instruction, but found \"stop\"").stderr
  })
}
