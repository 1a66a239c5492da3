// What a program means: README.md's machine, running one instruction at a time with no pipeline.
// These are the terms that claims use, and none of this runs. It shares no code with the units.

import ../instruction { Address, Instruction, Memory, Opcode, Registers, Word }
import ../program { Program }

// `next` is none once the program has halted.
pub spec data State { next: Address?, registers: Registers, memory: Memory }

// The state after that many instructions, or at the halt if that comes first.
pub spec fn state_after(program: Program, count: Int) -> State {
  decreases count

  if count <= 0 {
    memory: Memory = if program.preset is some(words) { words.value } else { [0; 1 << 16] }
    return State { next: 0, registers: [0; 16], memory }
  }

  step(program, state_after(program, count - 1))
}

pub spec fn step(program: Program, state: State) -> State {
  address = state.next else return state
  instruction = instruction_in(program, address)
  left = instruction.left.map(register => state.registers[register]) else 0
  right = instruction.right.map(register => state.registers[register]) else 0
  cell = cell_of(instruction, left)

  var after = State { ..state, next: next_of(address, instruction, left, right) }
  if instruction.opcode is :store { after.memory[cell] = right }
  if instruction.target is some(register) {
    after.registers[register] = value_of(instruction, left, right, state.memory[cell])
  }

  after
}

pub spec fn instruction_in(program: Program, address: Address) -> Instruction {
  program.instructions.get(address) else Instruction { opcode: :halt }
}

// The value that an instruction gives its target, from its operands and the word at its `cell`.
pub spec fn value_of(instruction: Instruction, left: Word, right: Word, loaded: Word) -> Word {
  match instruction.opcode {
    :set => instruction.number
    :addi => wrapped(left + instruction.number)
    :add => wrapped(left + right)
    :sub => wrapped(left - right)
    :mul => wrapped(left * right)
    :band => left & right
    :bor => left | right
    :bxor => left ^ right
    :shl => wrapped(Int(left) << min(right, 16))
    :shr => wrapped(Int(left) >> min(right, 16))
    :load => loaded
    :halt | :store | :jump | :jeq | :jne | :jlt => 0  // These have no target.
  }
}

// The word of memory that a load or a store names.
pub spec fn cell_of(instruction: Instruction, left: Word) -> Word {
  wrapped(left + instruction.number)
}

// Where the program goes after the instruction at `address`, which is nowhere after a halt.
pub spec fn next_of(
  address: Address,
  instruction: Instruction,
  left: Word,
  right: Word,
) -> Address? {
  is_taken = match instruction.opcode {
    :halt => return none
    :jump => true
    :jeq => left == right
    :jne => left != right
    :jlt => left < right
    else => false
  }

  if is_taken { instruction.number } else { wrapped(address + 1) }
}

// Where the fetcher should go, before it knows the operands.
pub spec fn guess_of(address: Address, instruction: Instruction) -> Address? {
  match instruction.opcode {
    :halt => none
    :jump => instruction.number
    :jeq | :jne | :jlt if instruction.number <= address => instruction.number
    else => wrapped(address + 1)
  }
}

// How long a unit works on an instruction.
pub spec fn cycles_of(opcode: Opcode) -> u8 {
  match opcode {
    :mul => 4
    :load | :store => 3
    else => 1
  }
}

spec fn wrapped(exact: Int) -> Word { Word(exact.floor_mod(1 << 16)) }
