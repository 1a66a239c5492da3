// How a bad placement is refused.

import random
import shlex
import system
import server/scenarios { CommandResult, run_command }
import ../helpers { tiny }
import ../main { lines, refusal, summing, with_tool }
import ../spec/model

fn bad_placement(operand: Str, found: Str) -> CommandResult {
  rule = "must be a letter for each stage (A, a, M or a dot), with at least one A and one M"
  refusal("{operand} {rule}, but found {found} (see --help)")
}

test "a placement needs an M and an A, and an a won't do, even with no mul" with scenarios {
  with_tool(() => {
    command = each("run", "draw", "chart", "rank")
    letters = each("A.A", "a.aM")
    expect run_command("{command} -a - {letters}", input: lines(summing))
      == bad_placement("PLACEMENT", "\"{letters}\"")
  })
}

test "compare says which placement is the first bad one" with scenarios {
  with_tool(() => {
    expect run_command("compare -x - AM aM MA {each("", "AxM")}", input: tiny)
      == bad_placement("PLACEMENTS", `"aM"`)
  })
}

test "every command quotes its first bad placement, as assembly would quote it" (seed: u64)
    with scenarios {
  var rng = random.new(seed), bad = List<u8>()
  pieces: List<Str> = [
    "a",
    "M",
    ".",
    "x",
    "é",
    "\"",
    "\\",
    "\u{1b}",
    "\u{85}",
    "\u{a0}",
    "\u{202e}",
    "\u{feff}",
  ]
  for _ in 0..=rng.below(4) {
    if rng.below(8) == 0 { bad.push(0xff) } else { bad.extend(pieces[rng.below(pieces.size)]) }
  }

  command = each("run", "draw", "chart", "rank", "compare")
  var operands: List<Text> = [system.decode_file_name(bad)]
  if command == "compare" {
    before = List.filled_by(rng.below(4), _ => model.random_placement(edit rng))
    after: List<Text> = ["MA", "A", "AM"]
    operands = before + operands + after[..rng.below(4)]
  }

  var words: List<Text> = [command, "p"] + operands
  options: List<Text> = ["-x", "--max-cycles=5"]
  for option in options { words.insert(rng.below(words.size + 1), option) }
  with_tool(() => {
    mistake = run_command("list -a -", input: concat(["halt ", bad])).stderr
    found = mistake.cut_text("but found ").1?.strip_suffix("\n") else panic("it's a mistake")
    operand = if command == "compare" { "PLACEMENTS" } else { "PLACEMENT" }
    expect run_command(shlex.join(words)) == bad_placement(operand, found)
  })
}

test "a bad placement is shown on one line, even if it's empty or looks like an option"
    with scenarios {
  with_tool(() => {
    expect run_command("compare p AM ''") == bad_placement("PLACEMENTS", `""`)
    expect run_command("compare p 'A M' aM") == bad_placement("PLACEMENTS", `"A M"`)
    expect run_command("run p 'A\r\nM'") == bad_placement("PLACEMENT", `"A\x0d\x0aM"`)
    expect run_command("compare p AM -- MA -AM") == bad_placement("PLACEMENTS", `"-AM"`)
  })
}

test "a mistyped option isn't taken for a bad placement" with scenarios {
  with_tool(() => {
    expect run_command("compare p {each("AM", "aM")} --max-cycle 5")
      == refusal("unknown option --max-cycle. Did you mean --max-cycles? (see --help)")
    expect run_command("compare p AM -M") == refusal("unknown option -M (see --help)")
    expect run_command("compare p aM --max-cycles 0")
      == refusal("--max-cycles must be at least 1 (see --help)")
  })
}

test "a bad placement is reported before a bad value of its command's options" with scenarios {
  with_tool(() => {
    line = each("draw p aM --from 0", "rank --top 9223372036854775808 p aM", "run -x -a p aM")
    expect run_command(line) == bad_placement("PLACEMENT", `"aM"`)
  })
}
