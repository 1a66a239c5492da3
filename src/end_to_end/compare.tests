// What `compare` lists.

import server/scenarios { CommandResult, run_command, write_file }
import ../helpers { example, tiny }
import ../main { lines, with_tool }

test "compare lists the placements from fastest to slowest, with the times that run gives"
    with scenarios {
  with_tool(() => {
    write_file("p", example("fibonacci.hex"))
    expected = lines("""
      placement  cycles  slower  stalls  flushed  canceled
      ....AM        227    0.0%      40        4       104  ████████████████
      A..M.A        249    9.7%      40        4       104  █████████████████
      M....A        443   95.2%     242        1        61  ██████████████████████████████
      """)
    expect run_command("compare -x p M....A ....AM A..M.A") == CommandResult { stdout: expected }
    expect run_command("run -x p M....A").stdout.starts_with("M....A halted after 443 cycles")
  })
}

test "compare keeps the order of a tie, and puts a run that was cut short last" with scenarios {
  with_tool(() => {
    ran = run_command("compare -x - A..M.A MA AM --max-cycles 13", input: tiny)
    rows = ran.stdout.lines()[1..].map(row => row.words().list()[..3].join(" "))
    expect rows == ["MA 13 0.0%", "AM 13 0.0%", "A..M.A >13 ?"]
    expect ran.exit_code == 1
  })
}
