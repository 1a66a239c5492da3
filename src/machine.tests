import ./hex

const gcd: [u8] = embed "../examples/gcd.hex"
const squares: [u8] = embed "../examples/squares.hex"
const fibonacci: [u8] = embed "../examples/fibonacci.hex"

fn placed(text: Str) -> Placement {
  Placement.read(text) else panic("a test's placement is valid")
}

// Returns the registers that a program leaves.
fn registers_after(listing: [u8]) -> pipeline.Registers {
  loaded = program.load(hex.parse(listing))
  var machine = Machine.new(loaded, placed(each("AM", "MA", "A..M..", "..M..A", "MAMA.A.M")))
  while not machine.is_halted {
    machine.tick(_ => {})
  }

  machine.pipeline.registers
}

expect registers_after("") == [0; 16]
expect registers_after(gcd)[1] == 21
expect registers_after(squares)[3] == 2870
expect registers_after(fibonacci)[3] == 144

// A taken branch skips a store and a halt, which were fetched. Then r2 reads the word back.
expect registers_after("01100007 31000004 21100000 00000000 20200000 01300001")[1..4] == [7, 0, 1]

test "a lone halt takes a cycle for each stage, and one to retire" {
  loaded = program.load([])
  var machine = Machine.new(loaded, placed("A..M"))
  while not machine.is_halted {
    machine.tick(_ => {})
  }

  expect machine.cycle == 5
}
