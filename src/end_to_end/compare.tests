// What `compare` lists.

import server/scenarios { CommandResult, run_command, write_file }
import ../helpers { example, tiny }
import ../main { cut_short, lines, summing_squares, with_tool }

test "compare lists the placements from fastest to slowest, with the times that run gives"
    with scenarios {
  with_tool(() => {
    write_file("p", example("fibonacci.hex"))
    expected = lines("""
      placement  cycles  slower  stalls  flushed  canceled
      ....AM        227    0.0%      40        4       104  ████████████████
      A..M.A        249    9.7%      40        4       104  █████████████████
      M....A        443   95.2%     242        1        61  ██████████████████████████████
      """)
    expect run_command("compare -x p M....A ....AM A..M.A") == CommandResult { stdout: expected }
    expect run_command("run -x p M....A").stdout.starts_with("M....A halted after 443 cycles")
  })
}

test "compare keeps the order of a tie, and puts a run that was cut short last" with scenarios {
  with_tool(() => {
    ran = run_command("compare -x - A..M.A MA AM --max-cycles 13", input: tiny)
    rows = ran.stdout.lines()[1..].map(row => row.words().list()[..3].join(" "))
    expect rows == ["MA 13 0.0%", "AM 13 0.0%", "A..M.A >13 ?"]
    expect ran.exit_code == 1
  })
}

test "a run that halts in the last cycle allowed isn't cut short" with scenarios {
  with_tool(() => {
    expected = lines("""
      placement  cycles  slower  stalls  flushed  canceled
      .aMA           55    0.0%       0        1        25  █████████████████████████████
      .aAM           57    3.6%       6        1        20  ██████████████████████████████
      aMA.          >57       ?       6        0        21  ██████████████████████████████
      .AMa          >57       ?       6        3        26  ██████████████████████████████
      """)
    expect run_command(
      "compare -a - aMA. .aAM .AMa .aMA --max-cycles 57",
      input: lines(summing_squares),
    ) == cut_short(expected)
  })
}
