// What the arithmetic and memory units compute. All of it wraps at 16 bits.

import ./flight { Binding, Flight, Packet }
import ./instruction { Address, Instruction, Memory, Word }
import ./spec/meaning { cell_of, guess_of, next_of, value_of }

// The fetcher guesses that a branch backward is taken, as a loop's is, and that one forward isn't.
pub fn guess_next(address: Address, fetched: Instruction) -> Address {
  claim fetched.opcode is :halt or guess_of(address, fetched) == result

  match fetched.opcode.form {
    :jump => fetched.number
    :branch if fetched.number <= address => fetched.number
    else => address + 1
  }
}

// A unit has executed `before`, on the operands that it held. That leaves `after` beside `sent`.
pub spec fn is_execution(
  before: Flight,
  packet: Packet,
  memory: Memory,
  after: Flight,
  sent: Packet,
) -> Bool {
  instruction = before.instruction
  (left, right) = (before.left else 0, before.right else 0)
  value = value_of(instruction, left, right, memory[cell_of(instruction, left)])
  next = next_of(before.address, instruction, left, right)

  var expected = Packet { ..packet, has_turn: packet.has_turn or before.has_turn }
  if instruction.target is some(register) {
    binding = Binding { register, value }
    if packet.first is none { expected.first = binding } else { expected.second = binding }
  }

  if next != guess_of(before.address, instruction) { expected.redirect = next }

  after == Flight { ..before, has_turn: false, is_executed: true, value: after.value }
    and (instruction.target is none or after.value == value)
    and sent == expected
}

// Only a store changes memory, and only in the word that it names.
pub spec fn with_store(flight: Flight, memory: Memory) -> Memory {
  var changed = memory
  if flight.instruction.opcode is :store { changed[flight.cell()] = flight.right else 0 }

  changed
}

// Finishes the instruction, and adds what it produces to the packet in its stage.
pub fn execute(edit flight: Flight, edit packet: Packet, edit memory: Memory) {
  require flight.is_ready(), flight.instruction.target is none or packet.has_room()
  proved require packet.redirect is none
  claim is_execution(old flight, old packet, old memory, flight, packet)
  claim memory == with_store(old flight, old memory)

  // An operand is only missing if the instruction doesn't use it.
  left = flight.left else 0
  right = flight.right else 0
  number = flight.instruction.number
  match flight.instruction.opcode {
    :set => flight.value = number
    :addi => flight.value = left +% number
    :add => flight.value = left +% right
    :sub => flight.value = left -% right
    :mul => flight.value = left *% right
    :band => flight.value = left & right
    :bor => flight.value = left | right
    :bxor => flight.value = left ^ right
    :shl => flight.value = if right < 16 { left <<% right } else { 0 }
    :shr => flight.value = if right < 16 { left >> right } else { 0 }
    :load => flight.value = memory[left +% number]
    :store => memory[left +% number] = right
    :jeq => packet.redirect = correction(flight, left == right)
    :jne => packet.redirect = correction(flight, left != right)
    :jlt => packet.redirect = correction(flight, left < right)
    :halt | :jump => panic("no unit executes a halt or a jump")
  }

  flight.is_executed = true
  if flight.instruction.target is some(register) {
    packet.add(Binding { register, value: flight.value })
  }

  if flight.has_turn { packet.has_turn = true }
  flight.has_turn = false
}

// Returns where a branch goes, unless the fetcher guessed that.
fn correction(branch: Flight, is_taken: Bool) -> Address? {
  next = if is_taken { branch.instruction.number } else { branch.address + 1 }
  if next == guess_next(branch.address, branch.instruction) { none } else { next }
}
