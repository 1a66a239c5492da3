// What a unit does in one cycle. stage.stet and units.stet have the code that runs.

import ../flight { Binding, Flight, Packet }
import ../instruction { Memory }
import ../site { Site }
import ../stage { Stage }
import ./meaning { cell_of, cycles_of, guess_of, next_of, value_of }

pub spec fn can_work(holder: Stage, site: Site) -> Bool {
  holder.flight is some(flight)
    and not flight.is_executed
    and flight.is_ready()
    and site.can_do(flight.instruction.job())
}

// What one cycle of a unit does. It executes its instruction once it has spent that opcode's cycles
// on it, and there's room for the result.
pub spec fn has_worked(before: Stage, site: Site, memory: Memory, after: Stage) -> Bool {
  flight = before.flight else return after == before
  if not can_work(before, site) { return after == before }

  worked = if flight.cycles_worked < cycles_of(flight.instruction.opcode) {
    Flight { ..flight, cycles_worked: flight.cycles_worked + 1 }
  } else {
    flight
  }

  if finishes(before, site) {
    after.flight is some(done) and is_execution(worked, before.packet, memory, done, after.packet)
  } else {
    after.flight == worked and after.packet == before.packet
  }
}

spec fn finishes(holder: Stage, site: Site) -> Bool {
  can_work(holder, site)
    and holder.flight is some(flight)
    and flight.cycles_worked + 1 >= cycles_of(flight.instruction.opcode)
    and (flight.instruction.target is none or holder.packet.has_room())
}

// Memory after that cycle.
pub spec fn memory_after(before: Stage, site: Site, memory: Memory) -> Memory {
  if finishes(before, site) and before.flight is some(flight) {
    with_store(flight, memory)
  } else {
    memory
  }
}

// A unit has executed `before`, on the operands that it held. That leaves `after` beside `sent`.
pub spec fn is_execution(
  before: Flight,
  packet: Packet,
  memory: Memory,
  after: Flight,
  sent: Packet,
) -> Bool {
  instruction = before.instruction
  (left, right) = (before.left else 0, before.right else 0)
  value = value_of(instruction, left, right, memory[cell_of(instruction, left)])
  next = next_of(before.address, instruction, left, right)

  var expected = Packet { ..packet, has_turn: packet.has_turn or before.has_turn }
  if instruction.target is some(register) {
    binding = Binding { register, value }
    if packet.first is none { expected.first = binding } else { expected.second = binding }
  }

  if next != guess_of(before.address, instruction) { expected.redirect = next }

  after == Flight { ..before, has_turn: false, is_executed: true, value: after.value }
    and (instruction.target is none or after.value == value)
    and sent == expected
}

// Only a store changes memory, and only in the word that it names.
pub spec fn with_store(flight: Flight, memory: Memory) -> Memory {
  var changed = memory
  if flight.instruction.opcode is :store { changed[flight.cell()] = flight.right else 0 }

  changed
}
