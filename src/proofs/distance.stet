// How far the next instruction is from retiring. These are the terms of Machine's claims, and none
// of this runs.

import ../flight { Flight, Packet }
import ../stage { Stage }
import ./jam { StageCycle }
import ./supply { Need, carries }
import ../spec/one_cycle { Ends, View, falls, rises }
import ../spec/work { can_work }

// The stage of the oldest instruction, or of the redirect that will have it fetched. It's -1 if
// there's neither.
pub spec fn front(stages: [Stage]) -> Int {
  opaque

  claim -1 <= result < stages.size
  claim result < 0 or is_on_its_way(stages[result])
  claim every at in result + 1..stages.size { not is_on_its_way(stages[at]) }

  stages.find_last_where(holder => is_on_its_way(holder)) else -1
}

spec fn is_on_its_way(holder: Stage) -> Bool {
  holder.flight is not none or holder.packet.redirect is not none
}

// This gets smaller with each thing that the instruction collects, and each cycle of work.
pub spec fn work_left(flight: Flight) -> Int {
  missing = (if flight.left is none { 1 } else { 0 }) + (if flight.right is none { 1 } else { 0 })
  if flight.is_executed { return missing }
  missing + (if flight.has_turn { 0 } else { 1 }) + 256 - Int(flight.cycles_worked)
}

// One thing that an instruction lacks, if it isn't ready.
pub spec fn first_need(flight: Flight) -> Need {
  if flight.instruction.left is some(register) and flight.left is none { return :operand(register) }
  if flight.instruction.right is some(register) and flight.right is none {
    return :operand(register)
  }

  :turn
}

// The nearest stage whose packet carries it, looking up from `from`, or else the number of stages.
pub spec fn carrier(stages: [Stage], from: Int, need: Need) -> Int {
  require 0 <= from <= stages.size
  claim from <= result <= stages.size
  claim result == stages.size or carries(stages[result].packet, need)
  claim every at in from..result { not carries(stages[at].packet, need) }
  decreases stages.size - from

  if from == stages.size or carries(stages[from].packet, need) { return from }
  carrier(stages, from + 1, need)
}

// How many requests will be answered before this one.
pub spec fn requests_ahead(ends: Ends, need: Need) -> Int {
  claim result >= 0

  :operand(register) = need else return 0
  ends.queue.find(register) else 0
}

// A request keeps its place in the queue, and each answer takes it two places nearer the head.
pub proof fn queue_moves_up(
  ends: Ends,
  top: View,
  file: View,
  fetcher: View,
  bottom: View,
  need: Need,
) {
  require need is not :operand(_) or (need is :operand(register) and ends.queue.has(register))

  spec next = ends.after_top(top, file).after_bottom(fetcher, bottom)
  spec answered = if falls(top, file) { 2 } else { 0 }
  claim requests_ahead(ends, need) < answered
    or requests_ahead(next, need) == requests_ahead(ends, need) - answered
}

// An instruction that stays in its stage either gets on, or is left just as it was. If that's so
// though its unit could work, it's waiting for room beside a packet that hasn't fallen.
pub proof fn gets_on_or_waits(cycle: StageCycle, flight: Flight) {
  require cycle.is_right(), cycle.before.flight == flight
  require not rises(cycle.here, cycle.above), cycle.above.packet.redirect is none
  claim cycle.after.flight is some(same) and (same == flight or work_left(same) < work_left(flight))
  claim if cycle.after.flight == flight and can_work(cycle.before, cycle.site) {
    cycle.after.packet != Packet {} and not falls(cycle.below, cycle.here)
  }
}
