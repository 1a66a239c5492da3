// What the tests of several modules share: placements, and programs to run on them.

import ./placement { Placement }

pub fn placed(letters: Str) -> Placement {
  Placement.read(letters) else panic("a test's placement is valid")
}

// This is examples/tiny.hex: set r1, 5; add r1, r1, r1; store r1, [r0+8]; halt
pub const tiny = "01100005 10110001 21100008 00000000"

const examples = embed "../examples/"

// Returns the text of that file in examples/.
pub fn example(wanted: Str) -> List<u8> {
  for (name, text) in examples {
    if name == wanted { return text }
  }

  panic("a test names an example that's there")
}

// Returns the text of each example that's written in hex.
pub fn hex_examples() -> List<List<u8>> {
  examples.filter(((name, _)) => name.ends_with(".hex")).map(((name, _)) => example(name))
}

expect not hex_examples().is_empty()
