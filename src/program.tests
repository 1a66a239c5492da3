expect load([]).listing() == ""
expect load([0x01, 0x10, 0, 5, 0x30, 0, 0, 2]).listing() == "0  set r1, 5\n1  jump 2\n"

expect load([0, 0, 0, 0, 0]) fails Invalid.partial_instruction(5)
expect load([0, 0, 0, 0, 0x7f, 0, 0, 0]) fails Invalid.malformed(1, :unknown_opcode)
expect load([each(0x30, 0x31), 0, 0, 2]) fails Invalid.wild_jump(0, 2)

test "the longest program has 65,535 instructions" {
  expect load(List.filled(4 * 65535, u8(0))).instructions.size == 65535
  expect load(List.filled(4 * 65536, u8(0))) fails Invalid.too_long
}

// Gives a program in bytes the data that a model has.
pub fn load_with_data(code: [u8], words: Map<Int, Int>) -> Program {
  loaded = load(code)
  if words.is_empty() { return loaded }

  var preset = Box.of([Word(0); 1 << 16])
  for address, word in words { preset[address] = Word(word) }
  Program { ..loaded, preset }
}

test "a listing ends with the words that aren't zero, by address" {
  words = Map.of_pairs([(65535, 65535), (8, 0), (0, 7)])
  expect load_with_data([0, 0, 0, 0], words).listing() == "0  halt\n[0] = 7\n[65535] = 65535\n"
}
