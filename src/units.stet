// What the arithmetic and memory units compute. All of it wraps at 16 bits.

import ./flight { Binding, Flight, Packet }
import ./instruction { Address, Instruction, Memory, Word }
import ./spec/meaning { guess_of }
import ./spec/work { is_execution, with_store }

// The fetcher guesses that a branch backward is taken, as a loop's is, and that one forward isn't.
pub fn guess_next(address: Address, fetched: Instruction) -> Address {
  claim fetched.opcode is :halt or guess_of(address, fetched) == result

  match fetched.opcode.form {
    :jump => fetched.number
    :branch if fetched.number <= address => fetched.number
    else => address + 1
  }
}

// Finishes the instruction, and adds what it produces to the packet in its stage.
pub fn execute(edit flight: Flight, edit packet: Packet, edit memory: Memory) {
  require flight.is_ready(), flight.instruction.target is none or packet.has_room()
  proved require packet.redirect is none
  claim is_execution(old flight, old packet, old memory, flight, packet)
  claim memory == with_store(old flight, old memory)

  // An operand is only missing if the instruction doesn't use it.
  left = flight.left else 0
  right = flight.right else 0
  number = flight.instruction.number
  match flight.instruction.opcode {
    :set => flight.value = number
    :addi => flight.value = left +% number
    :add => flight.value = left +% right
    :sub => flight.value = left -% right
    :mul => flight.value = left *% right
    :band => flight.value = left & right
    :bor => flight.value = left | right
    :bxor => flight.value = left ^ right
    :shl => flight.value = if right < 16 { left <<% right } else { 0 }
    :shr => flight.value = if right < 16 { left >> right } else { 0 }
    :load => flight.value = memory[left +% number]
    :store => memory[left +% number] = right
    :jeq => packet.redirect = correction(flight, left == right)
    :jne => packet.redirect = correction(flight, left != right)
    :jlt => packet.redirect = correction(flight, left < right)
    :halt | :jump => panic("no unit executes a halt or a jump")
  }

  flight.is_executed = true
  if flight.instruction.target is some(register) {
    packet.add(Binding { register, value: flight.value })
  }

  if flight.has_turn { packet.has_turn = true }
  flight.has_turn = false
}

// Returns where a branch goes, unless the fetcher guessed that.
fn correction(branch: Flight, is_taken: Bool) -> Address? {
  next = if is_taken { branch.instruction.number } else { branch.address + 1 }
  if next == guess_next(branch.address, branch.instruction) { none } else { next }
}
