// The tests in end_to_end/ run the real main on a simulated machine, and share these helpers.

import random
import shlex
import system
import server/scenarios { CommandResult, run_command, start_command, write_file }
import ./helpers { tiny }
import ./model

pub fn with_tool(scene: fn()) { scenarios.run(main, autostart: false, scene) }

pub fn refusal(message: Str) -> CommandResult {
  CommandResult { exit_code: 2, stderr: "counterflow: {message}\n" }
}

pub fn over_limit(amount: Str, limit: Str) -> CommandResult {
  refusal("the stages have {amount} arrangements, and --max-arrangements allows {limit}")
}

// Returns a command line for each command, which reads its program from that file.
pub fn every_command(file: Str) -> List<Text> {
  [
    "list {file}",
    "run {file} A.M",
    "draw {file} A.M",
    "chart {file} A.M",
    "compare {file} AM MA",
    "rank {file} AM.",
  ]
}

pub fn random_command(edit rng: random.Rng, file: Str) -> Text {
  commands = every_command(file)
  commands[rng.below(commands.size)]
}

pub fn lines(text: Str) -> Text { "{text}\n" }

pub fn headings(output: Str) -> List<Text> {
  output.lines().filter(line => line.starts_with("cycle")).map(line => "{line}")
}

pub const summing = """
  xs: [10] = 4, 5, 6
  set r1, 3
  loop: addi r1, r1, -1
  load r2, [r1+xs]
  add r3, r3, r2
  jne r1, r0, loop
  """

pub fn dot_product_data() -> Text {
  xs = "[100]=3 [101]=1 [102]=4 [103]=1 [104]=5 [105]=9 [106]=2 [107]=6 [108]=5 [109]=3 [110]=5 "
    + "[111]=8 [112]=9 [113]=7 [114]=9 [115]=3"
  ys = "[200]=2 [201]=7 [202]=1 [203]=8 [204]=2 [205]=8 [206]=1 [207]=8 [208]=2 [209]=8 [210]=4 "
    + "[211]=5 [212]=9 [213]=1 [214]=4 [215]=5"
  "{xs} {ys}"
}

test "a reader that goes away ends the tool with 141" with scenarios {
  with_tool(() => {
    write_file("p", tiny)
    process = start_command("draw -x p AM")
    process.close_output()
    expect process.wait_for_exit(1m) == 141
  })
}

test "the help goes to standard output" with scenarios {
  with_tool(() => {
    ran = run_command("draw --help")
    expect ran.stdout.starts_with("usage: counterflow draw [options] PROGRAM PLACEMENT\ndraw the ")
    expect ran.exit_code == 0 and ran.stderr == ""
  })
}

test "a placement needs an M and an A, and an a won't do, even with no mul" with scenarios {
  with_tool(() => {
    command = each("run", "draw", "chart", "rank")
    letters = each("A.A", "a.aM")
    expect run_command("{command} -a - {letters}", input: lines(summing))
      == bad_placement("PLACEMENT", "\"{letters}\"")
  })
}

test "the help gives the letter for a unit with no multiplier" with scenarios {
  with_tool(() => {
    expect run_command("--help").stdout.contains("a is one with no multiplier")
  })
}

fn bad_placement(operand: Str, found: Str) -> CommandResult {
  rule = "must be a letter for each stage (A, a, M or a dot), with at least one A and one M"
  refusal("{operand} {rule}, but found {found} (see --help)")
}

test "compare says which placement is the first bad one" with scenarios {
  with_tool(() => {
    expect run_command("compare -x - AM aM MA {each("", "AxM")}", input: tiny)
      == bad_placement("PLACEMENTS", `"aM"`)
  })
}

test "every command quotes its first bad placement, as assembly would quote it" (seed: u64)
    with scenarios {
  var rng = random.new(seed), bad = List<u8>()
  pieces: List<Str> = [
    "a",
    "M",
    ".",
    "x",
    "é",
    "\"",
    "\\",
    "\u{1b}",
    "\u{85}",
    "\u{a0}",
    "\u{202e}",
    "\u{feff}",
  ]
  for _ in 0..=rng.below(4) {
    if rng.below(8) == 0 { bad.push(0xff) } else { bad.extend(pieces[rng.below(pieces.size)]) }
  }

  command = each("run", "draw", "chart", "rank", "compare")
  var operands: List<Text> = [system.decode_file_name(bad)]
  if command == "compare" {
    before = List.filled_by(rng.below(4), _ => model.random_placement(edit rng))
    after: List<Text> = ["MA", "A", "AM"]
    operands = before + operands + after[..rng.below(4)]
  }

  var words: List<Text> = [command, "p"] + operands
  options: List<Text> = ["-x", "--max-cycles=5"]
  for option in options { words.insert(rng.below(words.size + 1), option) }
  with_tool(() => {
    mistake = run_command("list -a -", input: concat(["halt ", bad])).stderr
    found = mistake.cut_text("but found ").1?.strip_suffix("\n") else panic("it's a mistake")
    operand = if command == "compare" { "PLACEMENTS" } else { "PLACEMENT" }
    expect run_command(shlex.join(words)) == bad_placement(operand, found)
  })
}

test "a bad placement is shown on one line, even if it's empty or looks like an option"
    with scenarios {
  with_tool(() => {
    expect run_command("compare p AM ''") == bad_placement("PLACEMENTS", `""`)
    expect run_command("compare p 'A M' aM") == bad_placement("PLACEMENTS", `"A M"`)
    expect run_command("run p 'A\r\nM'") == bad_placement("PLACEMENT", `"A\x0d\x0aM"`)
    expect run_command("compare p AM -- MA -AM") == bad_placement("PLACEMENTS", `"-AM"`)
  })
}

test "a mistyped option isn't taken for a bad placement" with scenarios {
  with_tool(() => {
    expect run_command("compare p {each("AM", "aM")} --max-cycle 5")
      == refusal("unknown option --max-cycle. Did you mean --max-cycles? (see --help)")
    expect run_command("compare p AM -M") == refusal("unknown option -M (see --help)")
    expect run_command("compare p aM --max-cycles 0")
      == refusal("--max-cycles must be at least 1 (see --help)")
  })
}

test "--max-cycles takes a count as run prints it" with scenarios {
  with_tool(() => {
    expected = lines("""
      AM was still running after 1,000 cycles
      instructions: 499 retired, 0 flushed
      results canceled: 0
      stalls: 0
      registers: all zero
      memory: all zero
      """)
    ran = run_command("run -a - AM --max-cycles 1,000", input: "jump 0\n")
    expect ran.stdout == expected and ran.exit_code == 1
  })
}

// Each option that takes a count, after a command that has it.
const counted: List<(Str, Str)> = [
  ("run - AM", "--max-cycles"),
  ("draw - AM", "--from"),
  ("chart - AM", "--from"),
  ("rank - AM.", "--top"),
  ("rank - AM.", "--max-arrangements"),
]

test "every option takes any count as it's printed, and it means that number" (seed: u64)
    with scenarios {
  var rng = random.new(seed)
  number = if rng.below(8) == 0 { Int.max_value() } else { 1 + rng.below(10.pow(rng.below(19))) }
  printed = number.with_commas()
  (command, option) = counted[rng.below(counted.size)]
  with_tool(() => {
    expect run_command("{command} -x {option}{each(" ", "=")}{printed}", input: tiny)
      == run_command("{command} -x {option} {number}", input: tiny)
    expect run_command("rank - {"AM".repeat(34)} --max-arrangements {printed}")
      == over_limit("too many", printed)
  })
}

test "--from and --top count past a comma" with scenarios {
  with_tool(() => {
    drawn = run_command("draw -a - AM --from 1,001 --max-cycles 1,002", input: "jump 0")
    expect headings(drawn.stdout) == ["cycle 1001", "cycle 1002"]
    expect run_command("rank -a - AAMM...... --top 1,001").stdout
      .ends_with("These are the fastest 1001 of 1,260 arrangements, and the slowest.\n")
  })
}

test "every option refuses any other comma, and says why it refuses a number" with scenarios {
  with_tool(() => {
    (command, option) = each(counted)
    reasons: List<(Str, List<Str>)> = [
      (
        "has to be an integer",
        ["1,00", "1000,000", "0,100", "1,000,", "+1,000", "-1,000", "x", ""],
      ),
      ("must be at least 1", ["0", "-1"]),
      ("is out of range", ["9223372036854775808", "-9223372036854775809"]),
      ("is out of range", ["9,223,372,036,854,775,808"]),
    ]
    joint = each(" ", "=")
    for (reason, numbers) in reasons {
      for number in numbers {
        expect run_command("{command} {option}{joint}'{number}'")
          == refusal("{option} {reason} (see --help)")
      }
    }
  })
}

test "the help gives each count's range and default" with scenarios {
  with_tool(() => {
    pages = run_command("rank --help").stdout + run_command("draw --help").stdout
    help = pages.words().list().join(" ")
    expect help.contains("--max-cycles N stop a run that hasn't halted after N cycles (at least 1)")
    expect help.contains("--from N start drawing at cycle N (at least 1) (1 by default)")
    expect help.contains("--top N list the N fastest (at least 1) (10 by default)")
    expect help.contains("than N arrangements (at least 1) (10000000 by default)")
  })
}
