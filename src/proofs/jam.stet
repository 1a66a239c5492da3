// Why no packet is held up forever. These are the terms of Machine's claims, and none of this runs.
//
// A packet can only fall into a stage that has none, and the instructions below it keep making
// more. But a jam of packets drains at one in two cycles. The fetcher supplies no more than one
// instruction in two cycles, and each of those makes at most one packet, so the jam can't grow. The
// fetcher can only keep up in straight-line code, which comes to an end. `longest_hold` adds all
// this up.

import ../flight { Flight, Packet }
import ../instruction { Address, Memory }
import ../site { Site }
import ../stage { Stage }
import ../spec/meaning { guess_of }
import ../spec/one_cycle { View, falls, has_moved, rises }
import ../spec/operands { is_in_order_from, is_on_wrong_path }
import ../spec/work { has_worked }

// This gets smaller in each cycle that a packet in stage `at` can't fall.
pub spec fn longest_hold(stages: [Stage], fetcher: Address?, at: Int) -> Int {
  opaque

  claim result >= 0

  half_cycles = 2 * delay(stages, at) + load(stages, at) + entry_weight(stages.first())
  half_cycles * (1 << 18) + straight_run(stages.first(), fetcher)
}

// How many cycles the packets below stage `at` would cost a packet there, if no more were made.
pub spec fn delay(stages: [Stage], at: Int) -> Int {
  claim result >= 0
  decreases at

  if at <= 0 or at > stages.size { return 0 }
  delay_past(stages[at - 1].packet, delay(stages, at - 1))
}

pub spec fn delay_past(packet: Packet, below: Int) -> Int {
  if packet != Packet {} { below + 1 } else { max(below - 1, 0) }
}

// What the stages below `at` may yet add to that, in half cycles.
pub spec fn load(stages: [Stage], at: Int) -> Int {
  claim result >= 0
  decreases at

  if at <= 0 or at > stages.size { return 0 }
  load(stages, at - 1) + stage_weight(stages[at - 1], is_safe(stages, at - 1))
}

// No redirect will ever flush what's in this stage.
pub spec fn is_safe(stages: [Stage], at: Int) -> Bool {
  is_in_order_from(stages, at + 1) and not is_on_wrong_path(stages, at)
}

// The 2 only keeps the sum from being negative.
pub spec fn stage_weight(holder: Stage, is_safe_here: Bool) -> Int {
  2 + flight_weight(holder.flight, is_safe_here) - redirect_count(holder.packet)
}

// A new packet costs two cycles. A branch weighs less, since it only makes a packet in two cases,
// and each earns back the difference. One is a redirect, which will cost the fetcher a cycle. The
// other is the turn, and a branch that has had the turn is safe.
pub spec fn flight_weight(occupant: Flight?, is_safe_here: Bool) -> Int {
  flight = occupant else return 0
  if flight.is_executed {
    return if is_safe_here { -1 } else { 0 }
  }

  if flight.instruction.opcode is :jeq | :jne | :jlt { 3 } else { 4 }
}

pub spec fn redirect_count(packet: Packet) -> Int {
  if packet.redirect is none { 0 } else { 1 }
}

// Making room for the fetcher takes a cycle, and a fetch uses that up.
pub spec fn entry_weight(bottom: Stage?) -> Int {
  if bottom?.flight is none or bottom?.packet.redirect is not none { 2 } else { 0 }
}

// For how many more cycles the fetcher could run straight ahead at full speed.
pub spec fn straight_run(bottom: Stage?, fetcher: Address?) -> Int {
  (fetcher.map(address => 2 * (65_536 - Int(address))) else 0)
    + if bottom?.flight is none { 0 } else { 1 }
}

// The weight that goes up across a boundary in one cycle.
pub spec fn flow(below: View, above: View, is_safe_below: Bool) -> Int {
  if rises(below, above) { return flight_weight(below.flight, is_safe_below) }
  if falls(below, above) { redirect_count(above.packet) } else { 0 }
}

// The most that `delay` can be after a cycle in which no packet is made.
pub spec fn next_delay(below: View, above: View, before: Int) -> Int {
  if falls(below, above) { before + 1 } else { max(before - 1, 0) }
}

// One cycle of one stage, which is `before`, then `moved`, and then `after`.
pub spec data StageCycle {
  below: View,
  here: View,
  above: View,
  site: Site,
  memory: Memory,
  before: Stage,
  moved: Stage,
  after: Stage,
}

pub spec fn StageCycle.is_right(self) -> Bool {
  @here.flight == @before.flight
    and @here.packet == @before.packet
    and has_moved(@below, @here, @above, @moved)
    and has_worked(@moved, @site, @memory, @after)
}

// The stage ends up with a packet, though none fell into it or stayed there.
pub spec fn StageCycle.makes_packet(self) -> Bool {
  @after.packet != Packet {}
    and not falls(@here, @above)
    and (@here.packet == Packet {} or falls(@below, @here))
}

// The weight that the stage has lost, other than to its neighbors.
pub spec fn StageCycle.loss(self, was_safe_below: Bool, was_safe: Bool, is_safe_now: Bool) -> Int {
  stage_weight(@before, was_safe)
    - stage_weight(@after, is_safe_now)
    + flow(@below, @here, was_safe_below)
    - flow(@here, @above, was_safe)
}

// An instruction that was safe still is, and so is whatever has sent the turn on.
pub spec fn StageCycle.keeps_safe(
  self,
  was_safe_below: Bool,
  was_safe: Bool,
  is_safe_now: Bool,
) -> Bool {
  is_spared = is_safe_now and @above.packet.redirect is none
  (not (was_safe_below and rises(@below, @here)) or (is_spared and @here.packet.redirect is none))
    and (not was_safe or rises(@here, @above) or is_spared)
    and (is_safe_now or not @after.packet.has_turn)
}

// Weight never appears, and every new packet is paid for.
pub proof fn pays_for_packet(
  cycle: StageCycle,
  was_safe_below: Bool,
  was_safe: Bool,
  is_safe_now: Bool,
) {
  require cycle.is_right(), cycle.keeps_safe(was_safe_below, was_safe, is_safe_now)
  claim cycle.loss(was_safe_below, was_safe, is_safe_now)
    >= if cycle.makes_packet() { 4 } else { 0 }
}

// In the bottom stage, the cycle that has passed pays for whatever is fetched. If there's nothing
// to spare, the fetcher has run straight ahead.
pub proof fn pays_for_fetch(
  cycle: StageCycle,
  fetcher: Address?,
  next_fetcher: Address?,
  was_safe: Bool,
  is_safe_now: Bool,
) {
  require cycle.is_right(), cycle.keeps_safe(false, was_safe, is_safe_now)
  require cycle.below.packet == Packet {}
  require if rises(cycle.below, cycle.here) {
    cycle.below.flight is some(fetched)
      and fetched == Flight.new(fetched.address, fetched.instruction)
      and fetcher == fetched.address
      and (fetched.address < 65_535 or fetched.instruction.opcode is :halt)
      and next_fetcher == guess_of(fetched.address, fetched.instruction)
  } else {
    next_fetcher == (cycle.here.packet.redirect else fetcher)
  }

  spec has_run_on = straight_run(cycle.after, next_fetcher) < straight_run(cycle.before, fetcher)
  claim 2
      + cycle.loss(false, was_safe, is_safe_now)
      - flow(cycle.below, cycle.here, false)
      + entry_weight(cycle.before)
      - entry_weight(cycle.after)
    >= (if has_run_on { 0 } else { 1 }) + if cycle.makes_packet() { 2 } else { 0 }
}

// It holds a redirect, or an instruction that the turn has to wait for.
pub spec fn is_risky(holder: Stage) -> Bool {
  holder.packet.redirect is not none or (holder.flight is some(flight) and flight.holds_up_turn())
}

// A redirect only comes from a branch that hadn't been executed.
pub proof fn makes_no_risk(cycle: StageCycle) {
  require cycle.is_right()
  claim not is_risky(cycle.after)
    or is_risky(cycle.before)
    or cycle.above.packet.redirect is not none
    or (rises(cycle.below, cycle.here)
      and cycle.below.flight is some(flight)
      and flight.holds_up_turn())
}
