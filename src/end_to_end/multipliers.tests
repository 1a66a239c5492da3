// What it changes when a unit has no multiplier.

import server/scenarios { CommandResult, run_command, write_file }
import ../helpers { example }
import ../main { dot_product_data, lines, summing, with_tool }

test "the dot product loses time where a multiplier is left out" with scenarios {
  with_tool(() => {
    write_file("dot.asm", example("dot.asm"))
    expected = lines("""
      placement  cycles  slower  stalls  flushed  canceled
      ..a.MA        315    0.0%       0        2       176  ████████████████████████
      .AMA          317    0.6%       0        3       128  ████████████████████████
      .aMA          359   14.0%       0        1       144  ███████████████████████████
      AAM.A         367   16.5%      33        3       144  ████████████████████████████
      aaM.A         399   26.7%      33        3       160  ██████████████████████████████
      """)
    expect run_command("compare -a dot.asm .aMA .AMA aaM.A AAM.A ..a.MA")
      == CommandResult { stdout: expected }

    summary = lines("""
      .aMA halted after 359 cycles
      instructions: 98 retired, 1 flushed
      results canceled: 144
      stalls: 0
      registers: r1=16 r2=16 r3=15 r4=5 r5=390
      memory: {dot_product_data()}
      """)
    expect run_command("run -a dot.asm .aMA") == CommandResult { stdout: summary }
  })
}

test "the dot product can also save time where a multiplier is left out" with scenarios {
  with_tool(() => {
    write_file("dot.asm", example("dot.asm"))
    expect run_command("run -a dot.asm MAA.A").stdout.starts_with("MAA.A halted after 493 cycles")
    expect run_command("run -a dot.asm MAa.A").stdout.starts_with("MAa.A halted after 475 cycles")
  })
}

test "a mul goes through an a as through a plain stage, and an add doesn't" with scenarios {
  with_tool(() => {
    text = "set r1, 3\nset r5, 4\nset r6, 5\nmul r2, r1, r5\nadd r3, r1, r6\n"
    expected = lines("""
      ↑ instructions, by address:  3* in a unit   3? stalled   3x flushed
      ↓ results, by register (0 to f):  t the turn   ! a redirect   - all canceled

      cycle 1                   6                   11                  16
      5 A ↑                 0       1   1       2       3*  3*  3*  3*      4       5
      4 M ↑             0       1       2   2       3           4   4   4       5
      3 a ↑         0*      1*      2*      3   3       4*  4*          5   5
      2 . ↑     0       1       2       3       4   4       5   5   5
      1 . ↑ 0       1       2       3       4       5   5

      5 A ↓                             15      16                  2
      4 M ↓                                 15      16                  2
      3 a ↓         1       5       6           15      16  3   3           2
      2 . ↓             1       5       6           15      16      3           2
      1 . ↓                 1       5       6           15      16      3           2

      ..aMA halted after 20 cycles
      instructions: 6 retired, 0 flushed
      results canceled: 2
      stalls: 0
      registers: r1=3 r2=12 r3=8 r5=4 r6=5
      memory: all zero
      """)
    expect run_command("chart -a - ..aMA", input: text) == CommandResult { stdout: expected }
  })
}

test "an a above every A is the last unit for all arithmetic but a mul" with scenarios {
  with_tool(() => {
    expected = lines("""
      A.aM halted after 47 cycles
      instructions: 14 retired, 2 flushed
      results canceled: 16
      stalls: 12
      registers: r2=4 r3=15
      memory: [10]=4 [11]=5 [12]=6
      """)
    expect run_command("run -a - A.aM", input: lines(summing)) == CommandResult { stdout: expected }
  })
}
