// The options that take a number.

import random
import server/scenarios { run_command }
import ../helpers { tiny }
import ../main { headings, lines, over_limit, refusal, with_tool }

// Each option that takes a count, after a command that has it.
const counted: List<(Str, Str)> = [
  ("run - AM", "--max-cycles"),
  ("draw - AM", "--from"),
  ("chart - AM", "--from"),
  ("rank - AM.", "--top"),
  ("rank - AM.", "--max-arrangements"),
]

test "--max-cycles takes a count as run prints it" with scenarios {
  with_tool(() => {
    expected = lines("""
      AM was still running after 1,000 cycles
      instructions: 499 retired, 0 flushed
      results canceled: 0
      stalls: 0
      registers: all zero
      memory: all zero
      """)
    ran = run_command("run -a - AM --max-cycles 1,000", input: "jump 0\n")
    expect ran.stdout == expected and ran.exit_code == 1
  })
}

test "every option takes any count as it's printed, and it means that number" (seed: u64)
    with scenarios {
  var rng = random.new(seed)
  number = if rng.below(8) == 0 { Int.max_value() } else { 1 + rng.below(10.pow(rng.below(19))) }
  printed = number.with_commas()
  (command, option) = counted[rng.below(counted.size)]
  with_tool(() => {
    expect run_command("{command} -x {option}{each(" ", "=")}{printed}", input: tiny)
      == run_command("{command} -x {option} {number}", input: tiny)
    expect run_command("rank - {"AM".repeat(34)} --max-arrangements {printed}")
      == over_limit("too many", printed)
  })
}

test "--from and --top count past a comma" with scenarios {
  with_tool(() => {
    drawn = run_command("draw -a - AM --from 1,001 --max-cycles 1,002", input: "jump 0")
    expect headings(drawn.stdout) == ["cycle 1001", "cycle 1002"]
    expect run_command("rank -a - AAMM...... --top 1,001").stdout
      .ends_with("These are the fastest 1001 of 1,260 arrangements, and the slowest.\n")
  })
}

test "every option refuses any other comma, and says why it refuses a number" with scenarios {
  with_tool(() => {
    (command, option) = each(counted)
    reasons: List<(Str, List<Str>)> = [
      (
        "has to be an integer",
        ["1,00", "1000,000", "0,100", "1,000,", "+1,000", "-1,000", "x", ""],
      ),
      ("must be at least 1", ["0", "-1"]),
      ("is out of range", ["9223372036854775808", "-9223372036854775809"]),
      ("is out of range", ["9,223,372,036,854,775,808"]),
    ]
    joint = each(" ", "=")
    for (reason, numbers) in reasons {
      for number in numbers {
        expect run_command("{command} {option}{joint}'{number}'")
          == refusal("{option} {reason} (see --help)")
      }
    }
  })
}

test "the help gives each count's range and default" with scenarios {
  with_tool(() => {
    pages = run_command("rank --help").stdout + run_command("draw --help").stdout
    help = pages.words().list().join(" ")
    expect help.contains("--max-cycles N stop a run that hasn't halted after N cycles (at least 1)")
    expect help.contains("--from N start drawing at cycle N (at least 1) (1 by default)")
    expect help.contains("--top N list the N fastest (at least 1) (10 by default)")
    expect help.contains("than N arrangements (at least 1) (10000000 by default)")
  })
}
