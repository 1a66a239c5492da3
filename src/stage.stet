// One stage of the pipeline. Nothing here can see another stage.

import ./flight { Binding, Flight, Packet }

// What a stage has just done, for the pictures and the counts.
pub type Event =
  | took(Binding)  // The instruction collected an operand.
  | took_turn
  | canceled(Binding)  // The instruction will write this register, so the value is obsolete.
  | replaced(Binding, Binding)  // The same, but it has the new value already.
  | flushed(Flight)  // The instruction was on a wrong path.

pub type Stage { pub readonly flight: Flight? = none, pub readonly packet: Packet = Packet {} }

pub fn Stage.accept_flight(edit self, flight: Flight, report: fn(Event)) {
  require @flight is none

  @flight = compare(flight, edit @packet, report)
}

pub fn Stage.accept_packet(edit self, packet: Packet, report: fn(Event)) {
  require @packet.is_empty()

  @packet = packet
  if @flight is some(flight) { @flight = compare(flight, edit @packet, report) }
}

pub fn Stage.release_flight(edit self) -> Flight {
  @flight.take() else panic("only a stage that has an instruction offers one")
}

pub fn Stage.release_packet(edit self) -> Packet { replace(edit @packet, Packet {}) }

// Compares an instruction with a packet that has come to share its stage. Returns what the
// instruction becomes, or none if the packet says that it should never have been fetched.
fn compare(flight: Flight, edit packet: Packet, report: fn(Event)) -> Flight? {
  if packet.redirect is not none {
    report(:flushed(flight))
    return none
  }

  var compared = flight
  if packet.first is some(binding) { packet.first = exchange(edit compared, binding, report) }
  if packet.second is some(binding) { packet.second = exchange(edit compared, binding, report) }
  if packet.has_turn and compared.holds_up_turn() {
    packet.has_turn = false
    compared.has_turn = true
    report(:took_turn)
  }

  compared
}

// Returns what goes on down in the binding's place.
fn exchange(edit flight: Flight, binding: Binding, report: fn(Event)) -> Binding? {
  // This comes first, since an instruction may read the register that it writes.
  if flight.wants(binding.register) {
    if flight.instruction.left == binding.register { flight.left = binding.value }
    if flight.instruction.right == binding.register { flight.right = binding.value }
    report(:took(binding))
  }

  if flight.instruction.target != binding.register { return binding }
  if not flight.is_executed {
    report(:canceled(binding))
    return none
  }

  newer = Binding { ..binding, value: flight.value }
  report(:replaced(binding, newer))
  newer
}
