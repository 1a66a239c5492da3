// Why no instruction waits in vain. None of this runs.

import ../flight { Flight, Packet }
import ../instruction { Register }
import ../stage { Stage }
import ../spec/moves { Move, is_move }

pub spec type Need = operand(Register) | turn

pub spec fn lacks(flight: Flight, need: Need) -> Bool {
  not flight.is_executed and match need {
    :operand(register) => flight.wants(register)
    :turn => flight.needs_turn() and not flight.has_turn
  }
}

pub spec fn carries(packet: Packet, need: Need) -> Bool {
  match need {
    :operand(register) => packet.first?.register == register or packet.second?.register == register
    :turn => packet.has_turn
  }
}

// It will send this down once it has been executed.
spec fn owes(flight: Flight, need: Need) -> Bool {
  not flight.is_executed and match need {
    :operand(register) => flight.instruction.target == register
    :turn => flight.has_turn
  }
}

// A redirect ends every wait below it.
pub spec fn supplies(holder: Stage, need: Need) -> Bool {
  holder.packet.redirect is not none
    or carries(holder.packet, need)
    or (holder.flight is some(flight) and owes(flight, need))
}

// An instruction lacks this, and nothing above it in the pipeline will supply it.
pub spec fn is_unmet(stages: [Stage], need: Need) -> Bool {
  opaque

  any at in 0..stages.size { is_unmet_at(stages, at, need) }
}

pub spec fn is_unmet_at(stages: [Stage], at: Int, need: Need) -> Bool {
  require 0 <= at < stages.size

  stages[at].flight is some(flight)
    and lacks(flight, need)
    and every above in at + 1..stages.size { not supplies(stages[above], need) }
}

// Only a new instruction adds an unmet need, and a packet from the register file meets those that
// it carries.
pub proof fn move_keeps_supply(before: [Stage], move: Move, after: [Stage], need: Need) {
  about is_move(before, move, after), is_unmet(after, need)

  require is_move(before, move, after), is_unmet(after, need)

  claim match move {
    :enter(address, fetched) => is_unmet(before, need) or lacks(Flight.new(address, fetched), need)
    :send(packet) => is_unmet(before, need) and not carries(packet, need)
    else => is_unmet(before, need)
  } by {
    cases move
  }
}
