// What `draw` and `chart` print.

import server/scenarios { CommandResult, run_command, write_file }
import ../helpers { tiny }
import ../main { cut_short, headings, lines, summing_squares, with_tool }

test "draw prints a frame for each cycle that's asked for, and then the outcome" with scenarios {
  with_tool(() => {
    outcome = run_command("run -x - .A.M", input: tiny).stdout
    whole = run_command("draw -x - .A.M", input: tiny)
    expect headings(whole.stdout) == List.filled_by(13, at => "cycle {at + 1}")
    expect whole.stdout.ends_with("\n\n{outcome}") and whole.exit_code == 0

    part = run_command("draw -x - .A.M --from 4 --max-cycles 5", input: tiny)
    expect headings(part.stdout) == ["cycle 4", "cycle 5"] and part.exit_code == 1
  })
}

test "draw shows a stall, the turn and each cycle of a unit's work" with scenarios {
  with_tool(() => {
    text = "xs: [4] = 9\nload r1, [r0+xs]\nmul r2, r1, r1\n"
    expected = lines("""
      cycle 1
        registers (all zero)
        2 A  │                                       │
        1 M  ↑ 0 load r1, [r0+4]  needs r0 turn      │                        stalls
        fetcher  fetches 0

      cycle 2
        registers (all zero)  sends r0=0 turn
        2 A  │                                       ↓ r0=0 turn
        1 M  ↑ 0 load r1, [r0+4]  needs r0 turn      │                        stalls
        fetcher

      cycle 3
        registers (all zero)
        2 A  │                                       │
        1 M  ↑ 0 load r1, [r0+4]  working 1/3        ↓ r0=0                   takes r0=0, takes the turn
        fetcher

      cycle 4
        registers (all zero)
        2 A  │                                       │
        1 M  ↑ 0 load r1, [r0+4]  working 2/3        │
        fetcher

      cycle 5
        registers (all zero)
        2 A  │                                       │
        1 M  ↑ 0 load r1, [r0+4]  done r1=9          ↓ r1=9 turn              executes
        fetcher

      cycle 6
        registers (all zero)
        2 A  ↑ 0 load r1, [r0+4]  done r1=9          │
        1 M  │                                       │
        fetcher

      cycle 7
        registers (r1=9)  retires 0
        2 A  │                                       │
        1 M  ↑ 1 mul r2, r1, r1   needs r1           │
        fetcher  fetches 1

      cycle 8
        registers (r1=9)  sends r1=9
        2 A  ↑ 1 mul r2, r1, r1   working 1/4        ↓ r1=9                   takes r1=9
        1 M  │                                       │
        fetcher

      cycle 9
        registers (r1=9)
        2 A  ↑ 1 mul r2, r1, r1   working 2/4        │
        1 M  ↑ 2 halt             done               ↓ r1=9
        fetcher  fetches 2

      cycle 10
        registers (r1=9)
        2 A  ↑ 1 mul r2, r1, r1   working 3/4        │
        1 M  ↑ 2 halt             done               │
        fetcher

      cycle 11
        registers (r1=9)
        2 A  ↑ 1 mul r2, r1, r1   done r2=81         ↓ r2=81                  executes
        1 M  ↑ 2 halt             done               │
        fetcher

      cycle 12
        registers (r1=9 r2=81)  retires 1
        2 A  │                                       │
        1 M  ↑ 2 halt             done               ↓ r2=81
        fetcher

      cycle 13
        registers (r1=9 r2=81)
        2 A  ↑ 2 halt             done               │
        1 M  │                                       │
        fetcher

      cycle 14
        registers (r1=9 r2=81)  retires 2
        2 A  │                                       │
        1 M  │                                       │
        fetcher

      MA halted after 14 cycles
      instructions: 3 retired, 0 flushed
      results canceled: 0
      stalls: 2
      registers: r1=9 r2=81
      memory: [4]=9
      """)
    expect run_command("draw -a - MA", input: text) == CommandResult { stdout: expected }
  })
}

test "draw shows a wrong guess, between --from and --max-cycles" with scenarios {
  with_tool(() => {
    text = "set r1, 2\nloop: addi r1, r1, -1\njne r1, r0, loop\nstore r1, [r0+8]\n"
    expected = lines("""
      cycle 8
        registers (r1=1)  sends r1=1
        4 A  ↑ 2 jne r1, r0, 1     done               ↓ r1=1                   executes
        3 M  │                                        │
        2 a  ↑ 1 addi r1, r1, -1   done r1=0          ↓ r1=0 r0=0              cancels r1=1, executes
        1 .  │                                        │
        fetcher

      cycle 9
        registers (r1=1)  retires 2
        4 A  │                                        │
        3 M  ↑ 1 addi r1, r1, -1   done r1=0          ↓ r1=0                   replaces r1=1 with 0
        2 a  │                                        │
        1 .  ↑ 2 jne r1, r0, 1     ready              ↓ r1=0 r0=0              takes r1=0, takes r0=0
        fetcher  fetches 2

      cycle 10
        registers (r1=1)  sends r1=1 r0=0
        4 A  ↑ 1 addi r1, r1, -1   done r1=0          ↓ r1=0 r0=0              replaces r1=1 with 0
        3 M  │                                        │
        2 a  ↑ 2 jne r1, r0, 1     done               ↓ r1=0 goto 3            executes
        1 .  │                                        │
        fetcher

      cycle 11
        registers (all zero)  retires 1
        4 A  │                                        │
        3 M  ↑ 2 jne r1, r0, 1     done               ↓ r1=0 r0=0
        2 a  │                                        │
        1 .  │                                        ↓ r1=0 goto 3            flushes 1
        fetcher  fetches 1

      cycle 12
        registers (all zero)  sends r1=0
        4 A  ↑ 2 jne r1, r0, 1     done               ↓ r1=0
        3 M  │                                        │
        2 a  │                                        ↓ r1=0 r0=0
        1 .  │                                        │
        fetcher  starts again from 3

      .aMA was still running after 12 cycles
      instructions: 4 retired, 1 flushed
      results canceled: 8
      stalls: 0
      registers: all zero
      memory: all zero
      """)
    expect run_command("draw -a - .aMA --from 8 --max-cycles 12", input: text)
      == cut_short(expected)
  })
}

test "chart draws the streams as rising and falling lines" with scenarios {
  with_tool(() => {
    expect run_command("chart -x - .A.M", input: tiny).stdout.contains(lines("""
      cycle 1                   6                   11
      4 M ↑             0       1       2*  2*  2*      3
      3 . ↑         0       1       2       3   3   3
      2 A ↑     0*      1*      2       3
      1 . ↑ 0       1       2       3

      4 M ↓             1       01t             t
      3 . ↓                 1       01              t
      2 A ↓     1       1       1       01              t
      1 . ↓         -       1       1       01              t

      .A.M halted after 13 cycles
      """))

    // jeq r0, r0, 2; set r1, 5
    expect run_command("chart -x - MA --from 2", input: "31000002 01100005").stdout
      .contains(lines("""
        cycle 2                   7
        2 A ↑ 0*              2
        1 M ↑     1x      2

        2 A ↓ 0!
        1 M ↓     0!
        """))
  })
}

test "a long chart is split into bands that fit a terminal" with scenarios {
  with_tool(() => {
    output = run_command("chart -x - A.........M --max-cycles 47", input: "30000000").stdout
    expect headings(output).map(ruler => "{ruler.words().list()[1]}") == ["1", "24", "47"]
    expect output.lines().all(line => line.char_count() <= 100)
  })
}

test "a chart may start late, and its last band needn't be full" with scenarios {
  with_tool(() => {
    write_file("squares.asm", lines(summing_squares))
    expected = lines("""
      ↑ instructions, by address:  3* in a unit   3? stalled   3x flushed
      ↓ results, by register (0 to f):  t the turn   ! a redirect   - all canceled

      cycle 32                  37                  42                  47                  52
      4 A ↑                 3       4*  4*          5*      1*                      2
      3 . ↑             3       4       5   5   5       1                       2                   3
      2 M ↑         3       4       5       1   1   1       2?  2?  2*  2*  2*                  3
      1 A ↑ 3*  3*      4       5       1       2   2   2       3   3   3   3   3*  3*  3*  3*      4

      4 A ↓                 32      10  3   3       1t      1       2
      3 . ↓                     2       10      3       t       1       2
      2 M ↓                         2       0       3               1       2t
      1 A ↓     2                       2       0       3               1       t           2

      cycle 55                  60                  65                  70
      4 A ↑ 3       4*  4*          5*                              6
      3 . ↑     4       5   5   5       1x                      6
      2 M ↑ 4       5       1   1   1       2x              6
      1 A ↑     5       1       2   2   2       3x      6

      4 A ↓ 32      10  3   3       1!              2
      3 . ↓     2       10      3       1!              2
      2 M ↓         2       0       3       1!              2
      1 A ↓             2       0       3       1!              2

      AM.A halted after 70 cycles
      instructions: 17 retired, 3 flushed
      results canceled: 20
      stalls: 6
      registers: r2=16 r3=77
      memory: [10]=4 [11]=5 [12]=6
      """)
    expect run_command("chart -a squares.asm AM.A --from 32") == CommandResult { stdout: expected }
  })
}

test "the chart of an empty program shows its halt" with scenarios {
  with_tool(() => {
    expected = lines("""
      ↑ instructions, by address:  3* in a unit   3? stalled   3x flushed
      ↓ results, by register (0 to f):  t the turn   ! a redirect   - all canceled

      cycle 1
      3 M ↑         0
      2 . ↑     0
      1 A ↑ 0

      3 M ↓
      2 . ↓
      1 A ↓

      A.M halted after 4 cycles
      instructions: 1 retired, 0 flushed
      results canceled: 0
      stalls: 0
      registers: all zero
      memory: all zero
      """)
    expect run_command("chart -x - A.M", input: "# Nothing yet.")
      == CommandResult { stdout: expected }
  })
}
