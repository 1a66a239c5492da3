// The tests in end_to_end/ run the real main on a simulated machine, and share these helpers.

import random
import server/scenarios { CommandResult }

pub fn with_tool(scene: fn()) { scenarios.run(main, autostart: false, scene) }

pub fn refusal(message: Str) -> CommandResult {
  CommandResult { exit_code: 2, stderr: "counterflow: {message}\n" }
}

pub fn cut_short(stdout: Str) -> CommandResult {
  stderr = "counterflow: a run reached --max-cycles before it halted\n"
  CommandResult { exit_code: 1, stdout, stderr }
}

pub fn over_limit(amount: Str, limit: Str) -> CommandResult {
  refusal("the stages have {amount} arrangements, and --max-arrangements allows {limit}")
}

// Returns a command line for each command, which reads its program from that file.
pub fn every_command(file: Str) -> List<Text> {
  [
    "list {file}",
    "run {file} A.M",
    "draw {file} A.M",
    "chart {file} A.M",
    "compare {file} AM MA",
    "rank {file} AM.",
  ]
}

pub fn random_command(edit rng: random.Rng, file: Str) -> Text {
  commands = every_command(file)
  commands[rng.below(commands.size)]
}

pub fn lines(text: Str) -> Text { "{text}\n" }

pub fn headings(output: Str) -> List<Text> {
  output.lines().filter(line => line.starts_with("cycle")).map(line => "{line}")
}

pub const summing = """
  xs: [10] = 4, 5, 6
  set r1, 3
  loop: addi r1, r1, -1
  load r2, [r1+xs]
  add r3, r3, r2
  jne r1, r0, loop
  """

pub const summing_squares = """
  xs: [10] = 4, 5, 6
  set r1, 3
  loop: addi r1, r1, -1
  load r2, [r1+xs]
  mul r2, r2, r2
  add r3, r3, r2
  jne r1, r0, loop
  """

pub fn dot_product_data() -> Text {
  xs = "[100]=3 [101]=1 [102]=4 [103]=1 [104]=5 [105]=9 [106]=2 [107]=6 [108]=5 [109]=3 [110]=5 "
    + "[111]=8 [112]=9 [113]=7 [114]=9 [115]=3"
  ys = "[200]=2 [201]=7 [202]=1 [203]=8 [204]=2 [205]=8 [206]=1 [207]=8 [208]=2 [209]=8 [210]=4 "
    + "[211]=5 [212]=9 [213]=1 [214]=4 [215]=5"
  "{xs} {ys}"
}
