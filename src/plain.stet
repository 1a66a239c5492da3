// What a program means: README.md's machine, running one instruction at a time with no pipeline.
// These are the terms that claims use, and none of this runs. It shares no code with the units.

import ./instruction { Address, Instruction, Opcode, Word }

// The value that an instruction gives its target, from its operands and the word at its `cell`.
pub spec fn value_of(instruction: Instruction, left: Word, right: Word, loaded: Word) -> Word {
  match instruction.opcode {
    :set => instruction.number
    :addi => wrapped(left + instruction.number)
    :add => wrapped(left + right)
    :sub => wrapped(left - right)
    :mul => wrapped(left * right)
    :band => left & right
    :bor => left | right
    :bxor => left ^ right
    :shl => wrapped(Int(left) << min(right, 16))
    :shr => wrapped(Int(left) >> min(right, 16))
    :load => loaded
    :halt | :store | :jump | :jeq | :jne | :jlt => 0  // These have no target.
  }
}

// The word of memory that a load or a store names.
pub spec fn cell_of(instruction: Instruction, left: Word) -> Word {
  wrapped(left + instruction.number)
}

// Where the program goes after the instruction at `address`, which is nowhere after a halt.
pub spec fn next_of(
  address: Address,
  instruction: Instruction,
  left: Word,
  right: Word,
) -> Address? {
  is_taken = match instruction.opcode {
    :halt => return none
    :jump => true
    :jeq => left == right
    :jne => left != right
    :jlt => left < right
    else => false
  }

  if is_taken { instruction.number } else { wrapped(address + 1) }
}

// Where the fetcher should go, before it knows the operands.
pub spec fn guess_of(address: Address, instruction: Instruction) -> Address? {
  match instruction.opcode {
    :halt => none
    :jump => instruction.number
    :jeq | :jne | :jlt if instruction.number <= address => instruction.number
    else => wrapped(address + 1)
  }
}

// How long a unit works on an instruction.
pub spec fn cycles_of(opcode: Opcode) -> u8 {
  match opcode {
    :mul => 4
    :load | :store => 3
    else => 1
  }
}

spec fn wrapped(exact: Int) -> Word { Word(exact.floor_mod(1 << 16)) }
