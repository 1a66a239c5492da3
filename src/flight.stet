// The two things that travel: an instruction in flight, which climbs, and a packet of results,
// which descends.

import ./instruction { Address, Instruction, Job, Register, Word }
import ./spec/meaning { cell_of }

pub data Binding { register: Register, value: Word }

pub data Packet {
  first: Binding? = none,
  second: Binding? = none,
  // The turn says that every load, store and branch above this packet has been executed.
  has_turn: Bool = false,
  // A branch above was guessed wrongly, and this is where the fetcher should have gone.
  redirect: Address? = none,
}

pub fn Packet.is_empty(self) -> Bool {
  @first is none and @second is none and not @has_turn and @redirect is none
}

pub fn Packet.has_room(self) -> Bool {
  claim result == [@first, @second].has(none)

  @first is none or @second is none
}

pub fn Packet.add(edit self, binding: Binding) {
  require @has_room()

  if @first is none { @first = binding } else { @second = binding }
}

pub data Flight {
  address: Address,
  instruction: Instruction,
  // These are the operands that it has collected.
  left: Word? = none,
  right: Word? = none,
  has_turn: Bool = false,
  cycles_worked: u8 = 0,
  is_executed: Bool,
  value: Word = 0,  // This is the target's new value, once it has been executed.
}

// A halt or a jump needs no unit, so it starts as executed.
pub fn Flight.new(address: Address, instruction: Instruction) -> Flight {
  Flight { address, instruction, is_executed: instruction.job() is none }
}

pub fn Flight.wants(self, register: Register) -> Bool {
  claim result == [(@instruction.left, @left), (@instruction.right, @right)].has((register, none))

  (@instruction.left == register and @left is none)
    or (@instruction.right == register and @right is none)
}

// A load or a store needs the turn, which keeps memory in program order and off wrong paths.
pub fn Flight.needs_turn(self) -> Bool { @instruction.job() == Job.memory }

// A branch can be executed without the turn, but doesn't let it past until then.
pub fn Flight.holds_up_turn(self) -> Bool {
  claim result == (not @is_executed and @instruction.opcode is :load | :store | :jeq | :jne | :jlt)

  not @is_executed and (@needs_turn() or @instruction.opcode.form is :branch)
}

pub fn Flight.is_ready(self) -> Bool {
  claim if result {
    every register: Register { not @wants(register) }
  }

  claim result == (@has_operands() and (@has_turn or @instruction.opcode is not :load | :store))

  (@instruction.left is none or @left is not none)
    and (@instruction.right is none or @right is not none)
    and (@has_turn or not @needs_turn())
}

pub spec fn Flight.has_operands(self) -> Bool {
  (@instruction.left is none or @left is not none)
    and (@instruction.right is none or @right is not none)
}

pub spec fn Flight.cell(self) -> Word { cell_of(@instruction, @left else 0) }
