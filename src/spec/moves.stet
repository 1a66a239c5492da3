// Exactly what each of the pipeline's moves does to its stages. Pipeline's methods claim these, and
// the proofs about a whole run start from them. None of this runs.

import ../flight { Flight, Packet }
import ../instruction { Address, Instruction, Memory }
import ../site { Site }
import ../stage { Stage }
import ./meeting { flight_after, packet_after }
import ./work { has_worked }

pub spec type Move =
  | enter(Address, Instruction)
  | raise(from: Int)
  | retire
  | send(Packet)
  | lower(from: Int)
  | drain
  | work(at: Int, Site, Memory)

// The lowest and the highest stage that the move changes.
pub spec fn Move.span(self, size: Int) -> (Int, Int) {
  match self {
    :enter(_, _) | :drain => (0, 0)
    :raise(from) => (from, from + 1)
    :retire | :send(_) => (size - 1, size - 1)
    :lower(from) => (from - 1, from)
    :work(at, _, _) => (at, at)
  }
}

// Whatever moves is compared with what it lands beside, and never lands in a place that's taken.
pub spec fn is_move(before: [Stage], move: Move, after: [Stage]) -> Bool {
  (low, high) = move.span(before.size)
  if after.size != before.size or low < 0 or high >= before.size { return false }
  if any at in 0..before.size { (at < low or at > high) and after[at] != before[at] } {
    return false
  }

  match move {
    :enter(address, fetched) => took_flight(before[low], Flight.new(address, fetched), after[low])
    :raise(_) => {
      before[low].flight is some(climber)
        and gave_flight(before[low], after[low])
        and took_flight(before[high], climber, after[high])
    }
    :retire => {
      before[high].flight is some(retired)
        and retired.is_executed
        and gave_flight(before[high], after[high])
    }
    :send(packet) => packet.redirect is none and took_packet(before[high], packet, after[high])
    :lower(_) => {
      gave_packet(before[high], after[high])
        and took_packet(before[low], before[high].packet, after[low])
    }
    :drain => gave_packet(before[low], after[low])
    :work(at, site, memory) => has_worked(before[at], site, memory, after[at])
  }
}

spec fn gave_flight(before: Stage, after: Stage) -> Bool {
  after.flight is none and after.packet == before.packet
}

spec fn gave_packet(before: Stage, after: Stage) -> Bool {
  after.flight == before.flight and after.packet == Packet {}
}

spec fn took_flight(before: Stage, flight: Flight, after: Stage) -> Bool {
  before.flight is none and has_met(after, flight, before.packet)
}

spec fn took_packet(before: Stage, packet: Packet, after: Stage) -> Bool {
  before.packet == Packet {} and has_met(after, before.flight, packet)
}

// The stage holds what's left of this instruction and this packet, once they've been compared.
spec fn has_met(holder: Stage, flight: Flight?, packet: Packet) -> Bool {
  holder.flight == flight_after(flight, packet) and holder.packet == packet_after(flight, packet)
}
