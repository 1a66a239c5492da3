// A plain machine that runs one instruction at a time, straight from the bytes, and a generator of
// programs for it. It's written from README.md's table, and calls nothing of the emulator's.

import random

// One finished instruction. Operands are listed with the base of an address first.
pub data Step { address: Int, operands: List<Int>, written: Int? }

pub data Model {
  code: List<u8>,
  registers: List<Int> = List.filled(16, 0),
  memory: Map<Int, Int> = Map(),
  next: Int = 0,
  is_halted: Bool = false,
}

pub fn Model.step(edit self) -> Step {
  address = @next
  word = Int(@code.be32(4 * address) else 0)  // Past the end, there's a halt.
  opcode = word >> 24
  x = (word >> 20) % 16
  n = word % 65536
  rx = @registers[x]
  ry = @registers[(word >> 16) % 16]
  rz = @registers[n % 16]
  cell = (ry + n) % 65536

  operands: List<Int> = match opcode {
    0x02 | 0x20 => [ry]
    0x10..=0x17 => [ry, rz]
    0x21 => [ry, rx]
    0x31..=0x33 => [rx, ry]
    else => []
  }

  exact: Int? = match opcode {
    0x01 => n
    0x02 => ry + n
    0x10 => ry + rz
    0x11 => ry - rz
    0x12 => ry * rz
    0x13 => ry & rz
    0x14 => ry | rz
    0x15 => ry ^ rz
    0x16 => ry * Int(2).pow(min(rz, 16))
    0x17 => ry / Int(2).pow(min(rz, 16))
    0x20 => @memory.get(cell) else 0
    else => none
  }

  is_taken = match opcode {
    0x30 => true
    0x31 => rx == ry
    0x32 => rx != ry
    0x33 => rx < ry
    else => false
  }

  written = exact.map(value => value.floor_mod(65536))
  if written is some(value) { @registers[x] = value }
  if opcode == 0x21 { @memory[cell] = rx }
  @next = if is_taken { n } else { address + 1 }
  @is_halted = opcode == 0x00
  Step { address, operands, written }
}

fn pick(edit rng: random.Rng, choices: [Int]) -> Int { choices[rng.below(choices.size)] }

// Returns an opcode, the byte with x and y, and n.
fn random_instruction(edit rng: random.Rng, registers: Int, destination: Int) -> (Int, Int, Int) {
  x = rng.below(registers)
  y = rng.below(registers)
  number = pick(edit rng, [0, 1, 2, 3, 15, 16, 0x8000, 0xffff, rng.below(65536)])
  match rng.below(40) {
    0..=5 => (0x01, 16 * x, number)
    6..=11 => (0x02, 16 * x + y, number)
    12..=21 => (0x10 + rng.below(8), 16 * x + y, rng.below(registers))
    22..=31 => (0x20 + rng.below(2), 16 * x + pick(edit rng, [y, 15]), rng.below(2))
    32..=37 => (0x31 + rng.below(3), 16 * x + y, destination)
    38 => (0x30, 0, destination)
    else => (0x00, 0, 0)
  }
}

fn encode(instructions: [(Int, Int, Int)]) -> List<u8> {
  instructions.flat_map(((opcode, xy, n)) => [u8(opcode), u8(xy), u8(n / 256), u8(n % 256)])
}

// The programs use few registers and few words of memory, so that instructions often conflict.
pub fn random_program(edit rng: random.Rng) -> List<u8> {
  size = 1 + rng.below(40)
  registers = pick(edit rng, [2, 3, 5, 16])
  var instructions = List<(Int, Int, Int)>()
  for address in 0..size {
    forward = min(address + 1 + rng.below(5), size)
    destination = if rng.below(4) == 0 { rng.below(size + 1) } else { forward }
    instructions.push(random_instruction(edit rng, registers, destination))
  }

  encode(instructions)
}

// This one goes `laps` times through a body that only branches forward, and then halts.
pub fn random_loop(edit rng: random.Rng, laps: Int) -> List<u8> {
  end = 10 + rng.below(40)
  registers = pick(edit rng, [2, 3, 5, 14])
  var instructions: List<(Int, Int, Int)> = [(0x01, 0xe0, laps)]  // set r14, laps
  while instructions.size < end {
    forward = min(instructions.size + 1 + rng.below(5), end)
    next = random_instruction(edit rng, registers, forward)
    if next.0 != 0x00 { instructions.push(next) }
  }

  // addi r14, r14, -1; jne r14, r15, 1
  encode(instructions + [(0x02, 0xee, 0xffff), (0x32, 0xef, 1)])
}

// Returns words by their addresses, most of which are ones that the random programs use.
pub fn random_data(edit rng: random.Rng) -> Map<Int, Int> {
  var words = Map<Int, Int>()
  for _ in 0..pick(edit rng, [0, 3, 12]) {
    address = pick(edit rng, [0, 1, 2, 3, 4, 15, 16, 0x8000, 0xffff, rng.below(65536)])
    words[address] = pick(edit rng, [0, 1, 2, 0xffff, rng.below(65536)])
  }

  words
}

pub fn random_placement(edit rng: random.Rng, max_stages: Int = 12) -> Text {
  var letters: List<Str> = ["A", "M"]
  for _ in 0..rng.below(max_stages - 1) { letters.push(["A", "a", "M", ".", "."][rng.below(5)]) }
  rng.shuffle(edit letters)
  letters.join("")
}
