// One stage of the pipeline. Nothing here can see another stage.

import ./flight { Binding, Flight, Packet }
import ./instruction { Memory }
import ./site { Site, Unit }
import ./units
import ./spec/meeting { flight_after, is_settled, packet_after }
import ./spec/work { has_worked, memory_after }

// What a stage has just done, for the pictures and the counts.
pub type Event =
  | took(Binding)  // The instruction collected an operand.
  | took_turn
  | canceled(Binding)  // The instruction will write this register, so the value is obsolete.
  | replaced(Binding, Binding)  // The same, but it has the new value already.
  | flushed(Flight)  // The instruction was on a wrong path.
  | stalled  // It lacks an operand or the turn, and this is its last unit.
  | worked  // The unit has spent a cycle on it, and needs more.
  | blocked  // It's finished, but the packet here has no room for its result.
  | executed(Flight)

pub type Stage { pub readonly flight: Flight? = none, pub readonly packet: Packet = Packet {} }
  // An instruction never shares a stage with a packet that it hasn't been compared with.
  claim if @flight is some(occupant) { is_settled(occupant, @packet) }

pub fn Stage.empty() -> Stage { Stage {} }

pub fn Stage.accept_flight(edit self, flight: Flight, report: fn(Event)) {
  require @flight is none
  claim @flight == flight_after(flight, old @packet)
  claim @packet == packet_after(flight, old @packet)

  @flight = flight
  compare(edit @flight, edit @packet, report)
}

pub fn Stage.accept_packet(edit self, packet: Packet, report: fn(Event)) {
  require @packet.is_empty()
  claim @flight == flight_after(old @flight, packet)
  claim @packet == packet_after(old @flight, packet)

  @packet = packet
  compare(edit @flight, edit @packet, report)
}

pub fn Stage.release_flight(edit self) -> Flight {
  released = @flight else panic("only a stage that has an instruction offers one")
  @flight = none
  released
}

pub fn Stage.release_packet(edit self) -> Packet { replace(edit @packet, Packet {}) }

// Gives the stage's unit one cycle.
pub fn Stage.work(edit self, site: Site, edit memory: Memory, report: fn(Event)) {
  // Only a unit of the right kind executes an instruction, and only once it has its operands.
  claim if self != old self or memory != old memory {
    (old @flight) is some(before)
      and not before.is_executed
      and before.is_ready()
      and site.can_do(before.instruction.job())
  }

  // A unit with no multiplier never works on a mul.
  claim if site.unit == Unit.basic and (old @flight)?.instruction.opcode is some(:mul) {
    self == old self and memory == old memory
  }

  claim has_worked(old self, site, old memory, self)
  claim memory == memory_after(old self, site, old memory)

  edit flight = @flight else return
  job = flight.instruction.job()
  if flight.is_executed or not site.can_do(job) { return }
  if not flight.is_ready() {
    if site.is_last_for(job) { report(:stalled) }
    return
  }

  cycles = flight.instruction.opcode.cycles
  if flight.cycles_worked < cycles { flight.cycles_worked += 1 }
  if flight.cycles_worked < cycles {
    report(:worked)
  } else if flight.instruction.target is not none and not @packet.has_room() {
    report(:blocked)
  } else {
    units.execute(edit flight, edit @packet, edit memory)
    report(:executed(flight))
  }
}

// Compares an instruction with a packet that has come to share its stage. The instruction is
// dropped if the packet says that it should never have been fetched.
fn compare(edit occupant: Flight?, edit packet: Packet, report: fn(Event)) {
  claim occupant == flight_after(old occupant, old packet)
  claim packet == packet_after(old occupant, old packet)
  claim if occupant is some(compared) { is_settled(compared, packet) }

  edit flight = occupant else return
  if packet.redirect is not none {
    report(:flushed(flight))
    occupant = none
    return
  }

  if packet.first is some(binding) { packet.first = exchange(edit flight, binding, report) }
  if packet.second is some(binding) { packet.second = exchange(edit flight, binding, report) }
  if packet.has_turn and flight.holds_up_turn() {
    packet.has_turn = false
    flight.has_turn = true
    report(:took_turn)
  }
}

// Returns what goes on down in the binding's place.
fn exchange(edit flight: Flight, binding: Binding, report: fn(Event)) -> Binding? {
  // This comes first, since an instruction may read the register that it writes.
  if flight.wants(binding.register) {
    if flight.instruction.left == binding.register { flight.left = flight.left else binding.value }
    if flight.instruction.right == binding.register {
      flight.right = flight.right else binding.value
    }

    report(:took(binding))
  }

  if flight.instruction.target != binding.register { return binding }
  if not flight.is_executed {
    report(:canceled(binding))
    return none
  }

  newer = Binding { ..binding, value: flight.value }
  report(:replaced(binding, newer))
  newer
}

// All that a stage shows to its neighbors.
pub data Signals { offers_flight: Bool, has_flight: Bool, has_packet: Bool }

pub fn Stage.signals(self, site: Site) -> Signals {
  Signals {
    offers_flight: @flight is some(flight) and may_leave(flight, site),
    has_flight: @flight is not none,
    has_packet: not @packet.is_empty(),
  }
}

// An instruction that isn't ready moves on to a later unit, if there is one.
fn may_leave(flight: Flight, site: Site) -> Bool {
  flight.is_executed
    or (flight.cycles_worked == 0 and not site.is_last_for(flight.instruction.job()))
}

// Only one thing crosses between two stages in a cycle. If an instruction and a packet both did,
// they'd trade places without ever sharing a stage.
pub type Crossing = nothing | flight_rises | packet_falls

// The packet goes first, so results never wait for instructions, and always drain.
pub fn arbitrate(below: Signals, above: Signals) -> Crossing {
  // Nothing moves into a place that's taken, and a boundary is only idle if nothing could cross.
  claim (result == :packet_falls) == (above.has_packet and not below.has_packet)
  claim if result == :flight_rises { below.offers_flight and not above.has_flight }
  claim if below.offers_flight and not above.has_flight { result != :nothing }

  if above.has_packet and not below.has_packet {
    :packet_falls
  } else if below.offers_flight and not above.has_flight {
    :flight_rises
  } else {
    :nothing
  }
}
