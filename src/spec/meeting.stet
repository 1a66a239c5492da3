// What it means to compare an instruction with a packet. These are the terms that claims use, and
// stage.stet has the code that runs.

import ../flight { Binding, Flight, Packet }
import ../instruction { Register, Word }

// The instruction collects what it lacks, unless a redirect flushes it.
pub spec fn flight_after(occupant: Flight?, packet: Packet) -> Flight? {
  flight = try occupant
  if packet.redirect is not none { return none }
  Flight {
    ..flight,
    left: flight.left else offered(packet, flight.instruction.left),
    right: flight.right else offered(packet, flight.instruction.right),
    has_turn: flight.has_turn or (packet.has_turn and flight.holds_up_turn()),
  }
}

// The packet loses what the instruction makes obsolete. A flushed instruction changes nothing.
pub spec fn packet_after(occupant: Flight?, packet: Packet) -> Packet {
  flight = occupant else return packet
  if packet.redirect is not none { return packet }
  Packet {
    first: survivor(flight, packet.first),
    second: survivor(flight, packet.second),
    has_turn: packet.has_turn and not flight.holds_up_turn(),
  }
}

spec fn offered(packet: Packet, source: Register?) -> Word? {
  if packet.first is some(binding) and source == binding.register { return binding.value }
  if packet.second is some(binding) and source == binding.register { return binding.value }
  none
}

spec fn survivor(flight: Flight, slot: Binding?) -> Binding? {
  binding = try slot
  if flight.instruction.target != binding.register { return binding }
  if flight.is_executed { Binding { ..binding, value: flight.value } } else { none }
}

// The packet has nothing that the instruction wants or makes obsolete, and a redirect in it could
// only be the instruction's own.
pub spec fn is_settled(flight: Flight, packet: Packet) -> Bool {
  is_settled_with(flight, packet.first)
    and is_settled_with(flight, packet.second)
    and not (packet.has_turn and flight.holds_up_turn())
    and (packet.redirect is none
      or (flight.is_executed and flight.instruction.opcode.form is :branch))
}

spec fn is_settled_with(flight: Flight, slot: Binding?) -> Bool {
  binding = slot else return true
  is_obsolete = flight.instruction.target == binding.register
    and not (flight.is_executed and flight.value == binding.value)
  not flight.wants(binding.register) and not is_obsolete
}
