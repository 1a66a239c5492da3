// What one cycle's moves do to a stage, in terms of that stage and its two neighbors alone. These
// are the terms of Machine's claims, and none of this runs.

import ../flight { Flight, Packet }
import ../instruction { Address, Register }
import ../site { Site }
import ../stage { Stage }
import ./meaning { guess_of }
import ./meeting { flight_after, packet_after }

// How a stage begins a cycle. The fetcher and the register file are described in the same way.
pub spec data View { flight: Flight?, offers_flight: Bool, packet: Packet }

// An instruction is offered once it has been executed. Before that, it's offered unless a unit has
// started on it, or this is the last unit that could.
pub spec fn view_of(holder: Stage, site: Site) -> View {
  offers_flight = holder.flight is some(flight)
    and (flight.is_executed
      or (flight.cycles_worked == 0 and not site.is_last_for(flight.instruction.job())))
  View { flight: holder.flight, offers_flight, packet: holder.packet }
}

pub spec fn falls(below: View, above: View) -> Bool {
  below.packet == Packet {} and above.packet != Packet {}
}

pub spec fn rises(below: View, above: View) -> Bool {
  below.offers_flight and above.flight is none and not falls(below, above)
}

// `moved` is the stage that began as `here`, once things have moved and been compared.
pub spec fn has_moved(below: View, here: View, above: View, moved: Stage) -> Bool {
  flight = if rises(below, here) {
    below.flight
  } else if rises(here, above) {
    none
  } else {
    here.flight
  }

  packet = if falls(here, above) {
    above.packet
  } else if falls(below, here) {
    Packet {}
  } else {
    here.packet
  }

  if rises(below, here) or falls(here, above) {
    moved.flight == flight_after(flight, packet) and moved.packet == packet_after(flight, packet)
  } else {
    moved.flight == flight and moved.packet == packet
  }
}

// The same, when nothing has crossed from or to the stage below yet. Nothing can cross from or
// to a stage that has no instruction and whose packet's place is taken.
pub spec fn has_half_moved(here: View, above: View, moved: Stage) -> Bool {
  closed = View { flight: none, offers_flight: false, packet: Packet { has_turn: true } }
  has_moved(closed, here, above, moved)
}

// What the two ends keep between cycles: the address to fetch, and the requests, oldest first.
pub spec data Ends { fetcher: Address?, queue: List<Register>, is_turn_asked: Bool }

// Only an answer takes requests out of the queue.
pub spec fn Ends.after_top(self, top: View, file: View) -> Ends {
  if not falls(top, file) { return self }
  Ends { ..self, queue: copy @queue[min(2, @queue.size)..], is_turn_asked: false }
}

pub spec fn Ends.after_bottom(self, fetcher: View, bottom: View) -> Ends {
  if rises(fetcher, bottom) and fetcher.flight is some(fetched) { return @after_fetch(fetched) }
  Ends { ..self, fetcher: bottom.packet.redirect else @fetcher }
}

pub spec fn Ends.after_fetch(self, fetched: Flight) -> Ends {
  Ends {
    fetcher: guess_of(fetched.address, fetched.instruction),
    queue: with_request(with_request(@queue, fetched.instruction.left), fetched.instruction.right),
    is_turn_asked: @is_turn_asked or fetched.instruction.opcode is :load | :store,
  }
}

pub spec fn with_request(queue: [Register], wanted: Register?) -> [Register] {
  if wanted is some(register) and not queue.has(register) { queue + [register] } else { queue }
}
