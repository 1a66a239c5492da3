// The tests in end_to_end/ run the real main on a simulated machine, and share these helpers.

import random
import shlex
import system
import server/scenarios { CommandResult, run_command, start_command, write_file }
import ./helpers { example, tiny }
import ./model

pub fn with_tool(scene: fn()) { scenarios.run(main, autostart: false, scene) }

pub fn refusal(message: Str) -> CommandResult {
  CommandResult { exit_code: 2, stderr: "counterflow: {message}\n" }
}

pub fn over_limit(amount: Str, limit: Str) -> CommandResult {
  refusal("the stages have {amount} arrangements, and --max-arrangements allows {limit}")
}

// Returns a command line for each command, which reads its program from that file.
pub fn every_command(file: Str) -> List<Text> {
  [
    "list {file}",
    "run {file} A.M",
    "draw {file} A.M",
    "chart {file} A.M",
    "compare {file} AM MA",
    "rank {file} AM.",
  ]
}

pub fn random_command(edit rng: random.Rng, file: Str) -> Text {
  commands = every_command(file)
  commands[rng.below(commands.size)]
}

pub fn lines(text: Str) -> Text { "{text}\n" }

pub fn headings(output: Str) -> List<Text> {
  output.lines().filter(line => line.starts_with("cycle")).map(line => "{line}")
}

pub const summing = """
  xs: [10] = 4, 5, 6
  set r1, 3
  loop: addi r1, r1, -1
  load r2, [r1+xs]
  add r3, r3, r2
  jne r1, r0, loop
  """

pub fn dot_product_data() -> Text {
  xs = "[100]=3 [101]=1 [102]=4 [103]=1 [104]=5 [105]=9 [106]=2 [107]=6 [108]=5 [109]=3 [110]=5 "
    + "[111]=8 [112]=9 [113]=7 [114]=9 [115]=3"
  ys = "[200]=2 [201]=7 [202]=1 [203]=8 [204]=2 [205]=8 [206]=1 [207]=8 [208]=2 [209]=8 [210]=4 "
    + "[211]=5 [212]=9 [213]=1 [214]=4 [215]=5"
  "{xs} {ys}"
}

test "run prints the time and the final state" with scenarios {
  with_tool(() => {
    expected = lines("""
      A..M.A halted after 17 cycles
      instructions: 4 retired, 0 flushed
      results canceled: 4
      stalls: 2
      registers: r1=10
      memory: [8]=10
      """)
    expect run_command("run -x - A..M.A", input: tiny) == CommandResult { stdout: expected }
    expect run_command("run -x - A..M.A --max-cycles 17", input: tiny).exit_code == 0
  })
}

test "a run that's cut short says so" with scenarios {
  with_tool(() => {
    ran = run_command("run -x - AM --max-cycles 9", input: "30000000")
    expect ran.stdout.starts_with("AM was still running after 9 cycles\n")
    expect ran.stderr == "counterflow: a run reached --max-cycles before it halted\n"
    expect ran.exit_code == 1
  })
}

test "draw prints a frame for each cycle that's asked for, and then the outcome" with scenarios {
  with_tool(() => {
    outcome = run_command("run -x - .A.M", input: tiny).stdout
    whole = run_command("draw -x - .A.M", input: tiny)
    expect headings(whole.stdout) == List.filled_by(13, at => "cycle {at + 1}")
    expect whole.stdout.ends_with("\n\n{outcome}") and whole.exit_code == 0

    part = run_command("draw -x - .A.M --from 4 --max-cycles 5", input: tiny)
    expect headings(part.stdout) == ["cycle 4", "cycle 5"] and part.exit_code == 1
  })
}

test "chart draws the streams as rising and falling lines" with scenarios {
  with_tool(() => {
    expect run_command("chart -x - .A.M", input: tiny).stdout.contains(lines("""
      cycle 1                   6                   11
      4 M ↑             0       1       2*  2*  2*      3
      3 . ↑         0       1       2       3   3   3
      2 A ↑     0*      1*      2       3
      1 . ↑ 0       1       2       3

      4 M ↓             1       01t             t
      3 . ↓                 1       01              t
      2 A ↓     1       1       1       01              t
      1 . ↓         -       1       1       01              t

      .A.M halted after 13 cycles
      """))

    // jeq r0, r0, 2; set r1, 5
    expect run_command("chart -x - MA --from 2", input: "31000002 01100005").stdout
      .contains(lines("""
        cycle 2                   7
        2 A ↑ 0*              2
        1 M ↑     1x      2

        2 A ↓ 0!
        1 M ↓     0!
        """))
  })
}

test "a long chart is split into bands that fit a terminal" with scenarios {
  with_tool(() => {
    output = run_command("chart -x - A.........M --max-cycles 47", input: "30000000").stdout
    expect headings(output).map(ruler => "{ruler.words().list()[1]}") == ["1", "24", "47"]
    expect output.lines().all(line => line.char_count() <= 100)
  })
}

test "a reader that goes away ends the tool with 141" with scenarios {
  with_tool(() => {
    write_file("p", tiny)
    process = start_command("draw -x p AM")
    process.close_output()
    expect process.wait_for_exit(1m) == 141
  })
}

test "the help goes to standard output" with scenarios {
  with_tool(() => {
    ran = run_command("draw --help")
    expect ran.stdout.starts_with("usage: counterflow draw [options] PROGRAM PLACEMENT\ndraw the ")
    expect ran.exit_code == 0 and ran.stderr == ""
  })
}

test "the final memory has the data that wasn't overwritten" with scenarios {
  with_tool(() => {
    text = " 0  load r1, [r0+8]\n 1  add r1, r1, r1\n 2  store r1, [r0+9]\n 3  store r0, [r0+8]\n"
      + "[8] = 21\n[9] = 1\n[65535] = 7\n"
    expected = lines("""
      .A.M halted after 21 cycles
      instructions: 5 retired, 0 flushed
      results canceled: 3
      stalls: 4
      registers: r1=42
      memory: [9]=42 [65535]=7
      """)
    expect run_command("run -a - .A.M", input: text) == CommandResult { stdout: expected }
    expect run_command("{each("draw", "chart")} -a - .A.M", input: text).stdout.ends_with(expected)
  })
}

test "the dot product spends no cycles on its data" with scenarios {
  with_tool(() => {
    write_file("dot.asm", example("dot.asm"))
    expected = lines("""
      ..A.MA halted after 315 cycles
      instructions: 98 retired, 2 flushed
      results canceled: 176
      stalls: 0
      registers: r1=16 r2=16 r3=15 r4=5 r5=390
      memory: {dot_product_data()}
      """)
    expect run_command("run -a dot.asm ..A.MA") == CommandResult { stdout: expected }
  })
}

test "the dot product loses time where a multiplier is left out" with scenarios {
  with_tool(() => {
    write_file("dot.asm", example("dot.asm"))
    expected = lines("""
      placement  cycles  slower  stalls  flushed  canceled
      ..a.MA        315    0.0%       0        2       176  ████████████████████████
      .AMA          317    0.6%       0        3       128  ████████████████████████
      .aMA          359   14.0%       0        1       144  ███████████████████████████
      AAM.A         367   16.5%      33        3       144  ████████████████████████████
      aaM.A         399   26.7%      33        3       160  ██████████████████████████████
      """)
    expect run_command("compare -a dot.asm .aMA .AMA aaM.A AAM.A ..a.MA")
      == CommandResult { stdout: expected }

    summary = lines("""
      .aMA halted after 359 cycles
      instructions: 98 retired, 1 flushed
      results canceled: 144
      stalls: 0
      registers: r1=16 r2=16 r3=15 r4=5 r5=390
      memory: {dot_product_data()}
      """)
    expect run_command("run -a dot.asm .aMA") == CommandResult { stdout: summary }
  })
}

test "a mul goes through an a as through a plain stage, and an add doesn't" with scenarios {
  with_tool(() => {
    text = "set r1, 3\nset r5, 4\nset r6, 5\nmul r2, r1, r5\nadd r3, r1, r6\n"
    expected = lines("""
      ↑ instructions, by address:  3* in a unit   3? stalled   3x flushed
      ↓ results, by register (0 to f):  t the turn   ! a redirect   - all canceled

      cycle 1                   6                   11                  16
      5 A ↑                 0       1   1       2       3*  3*  3*  3*      4       5
      4 M ↑             0       1       2   2       3           4   4   4       5
      3 a ↑         0*      1*      2*      3   3       4*  4*          5   5
      2 . ↑     0       1       2       3       4   4       5   5   5
      1 . ↑ 0       1       2       3       4       5   5

      5 A ↓                             15      16                  2
      4 M ↓                                 15      16                  2
      3 a ↓         1       5       6           15      16  3   3           2
      2 . ↓             1       5       6           15      16      3           2
      1 . ↓                 1       5       6           15      16      3           2

      ..aMA halted after 20 cycles
      instructions: 6 retired, 0 flushed
      results canceled: 2
      stalls: 0
      registers: r1=3 r2=12 r3=8 r5=4 r6=5
      memory: all zero
      """)
    expect run_command("chart -a - ..aMA", input: text) == CommandResult { stdout: expected }
  })
}

test "an a above every A is the last unit for all arithmetic but a mul" with scenarios {
  with_tool(() => {
    expected = lines("""
      A.aM halted after 47 cycles
      instructions: 14 retired, 2 flushed
      results canceled: 16
      stalls: 12
      registers: r2=4 r3=15
      memory: [10]=4 [11]=5 [12]=6
      """)
    expect run_command("run -a - A.aM", input: lines(summing)) == CommandResult { stdout: expected }
  })
}

test "a placement needs an M and an A, and an a won't do, even with no mul" with scenarios {
  with_tool(() => {
    command = each("run", "draw", "chart", "rank")
    letters = each("A.A", "a.aM")
    expect run_command("{command} -a - {letters}", input: lines(summing))
      == bad_placement("PLACEMENT", "\"{letters}\"")
  })
}

test "the help gives the letter for a unit with no multiplier" with scenarios {
  with_tool(() => {
    expect run_command("--help").stdout.contains("a is one with no multiplier")
  })
}

fn bad_placement(operand: Str, found: Str) -> CommandResult {
  rule = "must be a letter for each stage (A, a, M or a dot), with at least one A and one M"
  refusal("{operand} {rule}, but found {found} (see --help)")
}

test "compare says which placement is the first bad one" with scenarios {
  with_tool(() => {
    expect run_command("compare -x - AM aM MA {each("", "AxM")}", input: tiny)
      == bad_placement("PLACEMENTS", `"aM"`)
  })
}

test "every command quotes its first bad placement, as assembly would quote it" (seed: u64)
    with scenarios {
  var rng = random.new(seed), bad = List<u8>()
  pieces: List<Str> = [
    "a",
    "M",
    ".",
    "x",
    "é",
    "\"",
    "\\",
    "\u{1b}",
    "\u{85}",
    "\u{a0}",
    "\u{202e}",
    "\u{feff}",
  ]
  for _ in 0..=rng.below(4) {
    if rng.below(8) == 0 { bad.push(0xff) } else { bad.extend(pieces[rng.below(pieces.size)]) }
  }

  command = each("run", "draw", "chart", "rank", "compare")
  var operands: List<Text> = [system.decode_file_name(bad)]
  if command == "compare" {
    before = List.filled_by(rng.below(4), _ => model.random_placement(edit rng))
    after: List<Text> = ["MA", "A", "AM"]
    operands = before + operands + after[..rng.below(4)]
  }

  var words: List<Text> = [command, "p"] + operands
  options: List<Text> = ["-x", "--max-cycles=5"]
  for option in options { words.insert(rng.below(words.size + 1), option) }
  with_tool(() => {
    mistake = run_command("list -a -", input: concat(["halt ", bad])).stderr
    found = mistake.cut_text("but found ").1?.strip_suffix("\n") else panic("it's a mistake")
    operand = if command == "compare" { "PLACEMENTS" } else { "PLACEMENT" }
    expect run_command(shlex.join(words)) == bad_placement(operand, found)
  })
}

test "a bad placement is shown on one line, even if it's empty or looks like an option"
    with scenarios {
  with_tool(() => {
    expect run_command("compare p AM ''") == bad_placement("PLACEMENTS", `""`)
    expect run_command("compare p 'A M' aM") == bad_placement("PLACEMENTS", `"A M"`)
    expect run_command("run p 'A\r\nM'") == bad_placement("PLACEMENT", `"A\x0d\x0aM"`)
    expect run_command("compare p AM -- MA -AM") == bad_placement("PLACEMENTS", `"-AM"`)
  })
}

test "a mistyped option isn't taken for a bad placement" with scenarios {
  with_tool(() => {
    expect run_command("compare p {each("AM", "aM")} --max-cycle 5")
      == refusal("unknown option --max-cycle. Did you mean --max-cycles? (see --help)")
    expect run_command("compare p AM -M") == refusal("unknown option -M (see --help)")
    expect run_command("compare p aM --max-cycles 0")
      == refusal("--max-cycles must be at least 1 (see --help)")
  })
}

test "--max-cycles takes a count as run prints it" with scenarios {
  with_tool(() => {
    expected = lines("""
      AM was still running after 1,000 cycles
      instructions: 499 retired, 0 flushed
      results canceled: 0
      stalls: 0
      registers: all zero
      memory: all zero
      """)
    ran = run_command("run -a - AM --max-cycles 1,000", input: "jump 0\n")
    expect ran.stdout == expected and ran.exit_code == 1
  })
}

// Each option that takes a count, after a command that has it.
const counted: List<(Str, Str)> = [
  ("run - AM", "--max-cycles"),
  ("draw - AM", "--from"),
  ("chart - AM", "--from"),
  ("rank - AM.", "--top"),
  ("rank - AM.", "--max-arrangements"),
]

test "every option takes any count as it's printed, and it means that number" (seed: u64)
    with scenarios {
  var rng = random.new(seed)
  number = if rng.below(8) == 0 { Int.max_value() } else { 1 + rng.below(10.pow(rng.below(19))) }
  printed = number.with_commas()
  (command, option) = counted[rng.below(counted.size)]
  with_tool(() => {
    expect run_command("{command} -x {option}{each(" ", "=")}{printed}", input: tiny)
      == run_command("{command} -x {option} {number}", input: tiny)
    expect run_command("rank - {"AM".repeat(34)} --max-arrangements {printed}")
      == over_limit("too many", printed)
  })
}

test "--from and --top count past a comma" with scenarios {
  with_tool(() => {
    drawn = run_command("draw -a - AM --from 1,001 --max-cycles 1,002", input: "jump 0")
    expect headings(drawn.stdout) == ["cycle 1001", "cycle 1002"]
    expect run_command("rank -a - AAMM...... --top 1,001").stdout
      .ends_with("These are the fastest 1001 of 1,260 arrangements, and the slowest.\n")
  })
}

test "every option refuses any other comma, and says why it refuses a number" with scenarios {
  with_tool(() => {
    (command, option) = each(counted)
    reasons: List<(Str, List<Str>)> = [
      (
        "has to be an integer",
        ["1,00", "1000,000", "0,100", "1,000,", "+1,000", "-1,000", "x", ""],
      ),
      ("must be at least 1", ["0", "-1"]),
      ("is out of range", ["9223372036854775808", "-9223372036854775809"]),
      ("is out of range", ["9,223,372,036,854,775,808"]),
    ]
    joint = each(" ", "=")
    for (reason, numbers) in reasons {
      for number in numbers {
        expect run_command("{command} {option}{joint}'{number}'")
          == refusal("{option} {reason} (see --help)")
      }
    }
  })
}

test "the help gives each count's range and default" with scenarios {
  with_tool(() => {
    pages = run_command("rank --help").stdout + run_command("draw --help").stdout
    help = pages.words().list().join(" ")
    expect help.contains("--max-cycles N stop a run that hasn't halted after N cycles (at least 1)")
    expect help.contains("--from N start drawing at cycle N (at least 1) (1 by default)")
    expect help.contains("--top N list the N fastest (at least 1) (10 by default)")
    expect help.contains("than N arrangements (at least 1) (10000000 by default)")
  })
}
