// A whole program and its data, and how one is read from bytes and checked before it runs.

must not panic

import ./instruction {
  Address, Instruction, Malformed, Memory, Word, decode, instruction_size, is_instruction,
  is_read_from,
}

// The address just past the last instruction has to fit in 16 bits too.
pub const max_instructions = 65535
pub const max_bytes = max_instructions * instruction_size

pub data Program {
  instructions: List<Instruction>,
  // This is what memory holds before cycle 1. It's none for a program without data, since `rank`
  // starts millions of runs, and clearing memory is quicker than copying it.
  preset: Box<Memory>? = none,
} where instructions.size <= max_instructions

pub type Invalid =
  | partial_instruction(byte_count: Size)
  | too_long
  | malformed(address: Size, Malformed)
  | wild_jump(address: Size, destination: Address)

pub Invalid is Shown {
  fn text(self) -> Text {
    match self {
      :partial_instruction(byte_count) => {
        "an instruction is 4 bytes, but the program has {byte_count.with_noun("byte", "bytes")}"
      }
      :too_long => "the program has more than {max_instructions} instructions"
      :malformed(address, :unknown_opcode) => "instruction {address} has an unknown opcode"
      :malformed(address, :unused_field) => {
        "instruction {address} has an unused field that isn't zero"
      }
      :malformed(address, :no_such_register) => "instruction {address} names a register above r15"
      :wild_jump(address, destination) => {
        "instruction {address} jumps to {destination}, which is outside the program"
      }
    }
  }
}

// These bytes are an instruction. If it's a jump or a branch, it lands on one of the program's
// `count` instructions, or just past the last one.
spec fn is_allowed(bytes: [u8], count: Int) -> Bool {
  [code, _, high, low] = bytes else return false
  is_instruction(bytes) and (code is not 0x30..=0x33 or 256 * high + low <= count)
}

pub fn load(bytes: [u8]) -> Program {
  claim never panics
  claim succeeds
    == (bytes.size % 4 == 0
      and bytes.size / 4 <= 65_535
      and every at in 0..bytes.size / 4 { is_allowed(bytes[4 * at..4 * at + 4], bytes.size / 4) })
  claim if succeeds {
    bytes.size == 4 * result.instructions.size and every at, loaded in result.instructions {
      is_read_from(loaded, bytes[4 * at..4 * at + 4])
    }
  }

  claim if succeeds { result.preset is none }

  // No jump leaves the program.
  claim if succeeds {
    every loaded in result.instructions {
      if loaded.opcode is :jump | :jeq | :jne | :jlt { loaded.number <= result.instructions.size }
    }
  }

  if bytes.size > max_bytes { fail Invalid.too_long }
  if bytes.size % instruction_size != 0 { fail Invalid.partial_instruction(bytes.size) }
  count = bytes.size / instruction_size

  var instructions = List<Instruction>()
  for address in 0..count {
    start = address * instruction_size
    decoded = decode(bytes[start..start + instruction_size]) catch problem {
      fail Invalid.malformed(address, problem)
    }

    if decoded.destination() is some(to) and to > count { fail Invalid.wild_jump(address, to) }
    instructions.push(decoded)
  }

  Program { instructions }
}

// A program that runs off its end halts.
pub fn Program.instruction_at(self, address: Address) -> Instruction {
  if address < @instructions.size { @instructions[address] } else { Instruction { opcode: :halt } }
}

pub fn Program.starting_memory(self) -> Box<Memory> { @preset else Box.of([Word(0); 1 << 16]) }

// Returns how many digits the highest address has, which is that of the halt past the end.
pub fn Program.address_width(self) -> Size { "{@instructions.size}".size }

pub fn Program.listing(self) -> Text {
  var listing = ""
  width = @address_width()
  for address, listed in @instructions {
    listing.add("{"{address}".pad_start(width)}  {listed.assembly()}\n")
  }

  for address, word in @starting_memory() {
    if word != 0 { listing.add("[{address}] = {word}\n") }
  }

  listing
}
