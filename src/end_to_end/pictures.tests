// What `draw` and `chart` print.

import server/scenarios { run_command }
import ../helpers { tiny }
import ../main { headings, lines, with_tool }

test "draw prints a frame for each cycle that's asked for, and then the outcome" with scenarios {
  with_tool(() => {
    outcome = run_command("run -x - .A.M", input: tiny).stdout
    whole = run_command("draw -x - .A.M", input: tiny)
    expect headings(whole.stdout) == List.filled_by(13, at => "cycle {at + 1}")
    expect whole.stdout.ends_with("\n\n{outcome}") and whole.exit_code == 0

    part = run_command("draw -x - .A.M --from 4 --max-cycles 5", input: tiny)
    expect headings(part.stdout) == ["cycle 4", "cycle 5"] and part.exit_code == 1
  })
}

test "chart draws the streams as rising and falling lines" with scenarios {
  with_tool(() => {
    expect run_command("chart -x - .A.M", input: tiny).stdout.contains(lines("""
      cycle 1                   6                   11
      4 M ↑             0       1       2*  2*  2*      3
      3 . ↑         0       1       2       3   3   3
      2 A ↑     0*      1*      2       3
      1 . ↑ 0       1       2       3

      4 M ↓             1       01t             t
      3 . ↓                 1       01              t
      2 A ↓     1       1       1       01              t
      1 . ↓         -       1       1       01              t

      .A.M halted after 13 cycles
      """))

    // jeq r0, r0, 2; set r1, 5
    expect run_command("chart -x - MA --from 2", input: "31000002 01100005").stdout
      .contains(lines("""
        cycle 2                   7
        2 A ↑ 0*              2
        1 M ↑     1x      2

        2 A ↓ 0!
        1 M ↓     0!
        """))
  })
}

test "a long chart is split into bands that fit a terminal" with scenarios {
  with_tool(() => {
    output = run_command("chart -x - A.........M --max-cycles 47", input: "30000000").stdout
    expect headings(output).map(ruler => "{ruler.words().list()[1]}") == ["1", "24", "47"]
    expect output.lines().all(line => line.char_count() <= 100)
  })
}
