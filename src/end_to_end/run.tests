// What `run` prints.

import server/scenarios { CommandResult, run_command, write_file }
import ../helpers { example, tiny }
import ../main { dot_product_data, lines, with_tool }

test "run prints the time and the final state" with scenarios {
  with_tool(() => {
    expected = lines("""
      A..M.A halted after 17 cycles
      instructions: 4 retired, 0 flushed
      results canceled: 4
      stalls: 2
      registers: r1=10
      memory: [8]=10
      """)
    expect run_command("run -x - A..M.A", input: tiny) == CommandResult { stdout: expected }
    expect run_command("run -x - A..M.A --max-cycles 17", input: tiny).exit_code == 0
  })
}

test "a run that's cut short says so" with scenarios {
  with_tool(() => {
    ran = run_command("run -x - AM --max-cycles 9", input: "30000000")
    expect ran.stdout.starts_with("AM was still running after 9 cycles\n")
    expect ran.stderr == "counterflow: a run reached --max-cycles before it halted\n"
    expect ran.exit_code == 1
  })
}

test "the final memory has the data that wasn't overwritten" with scenarios {
  with_tool(() => {
    text = " 0  load r1, [r0+8]\n 1  add r1, r1, r1\n 2  store r1, [r0+9]\n 3  store r0, [r0+8]\n"
      + "[8] = 21\n[9] = 1\n[65535] = 7\n"
    expected = lines("""
      .A.M halted after 21 cycles
      instructions: 5 retired, 0 flushed
      results canceled: 3
      stalls: 4
      registers: r1=42
      memory: [9]=42 [65535]=7
      """)
    expect run_command("run -a - .A.M", input: text) == CommandResult { stdout: expected }
    expect run_command("{each("draw", "chart")} -a - .A.M", input: text).stdout.ends_with(expected)
  })
}

test "the dot product spends no cycles on its data" with scenarios {
  with_tool(() => {
    write_file("dot.asm", example("dot.asm"))
    expected = lines("""
      ..A.MA halted after 315 cycles
      instructions: 98 retired, 2 flushed
      results canceled: 176
      stalls: 0
      registers: r1=16 r2=16 r3=15 r4=5 r5=390
      memory: {dot_product_data()}
      """)
    expect run_command("run -a dot.asm ..A.MA") == CommandResult { stdout: expected }
  })
}
