// The whole machine: a fetcher below the pipeline, the register file's queue above it, and a clock.

part proofs/no_deadlock, proofs/no_multiplier, proofs/progress, proofs/right_answer

import ./flight { Binding, Flight, Packet }
import ./instruction { Address, Job, Memory, Register, Word }
import ./pipeline { Pipeline }
import ./placement { Placement, has_unit_from }
import ./program { Program }
import ./site { Unit }
import ./stage { Signals, Stage, arbitrate }
import ./units
import ./spec/meaning { State, instruction_in, state_after, step }
import ./spec/moves { is_move }
import ./spec/one_cycle {
  Ends, View, has_half_moved, falls, has_moved, rises, view_of, with_request,
}
import ./spec/operands { is_in_order_from }
import ./spec/work { can_work, has_worked, memory_after }
import ./proofs/distance {
  carrier, first_need, front, gets_on_or_waits, queue_moves_up, requests_ahead, work_left,
}
import ./proofs/jam {
  StageCycle, delay, entry_weight, flow, is_risky, is_safe, load, longest_hold, makes_no_risk,
  next_delay, pays_for_fetch, pays_for_packet, straight_run,
}
import ./proofs/route { is_on_route, nothing_out, route_ends }
import ./proofs/stores { is_memory_right }
import ./proofs/supply { Need, carries, is_unmet, is_unmet_at, lacks }

pub type Event =
  | fetched(Address)
  | redirected(Address)
  | in_stage(at: Size, stage.Event)
  | sent(Packet)  // The register file answered some requests.
  | retired(Flight)

// What the fetcher has asked the register file to send, oldest first.
type Requests { registers: Deque<Register> = Deque(), turn: Bool = false }

spec fn Requests.has(self, need: Need) -> Bool {
  match need {
    :operand(register) => @registers.items().has(register)
    :turn => @turn
  }
}

// One answer passes every instruction in the pipeline, so a register is never in the queue twice.
fn Requests.add(edit self, wanted: Register?) {
  claim @registers.items() == with_request((old @registers).items(), wanted)

  if wanted is some(register) and not @registers.has(register) { @registers.push_back(register) }
}

pub type Machine {
  pub readonly program: read Program,
  pub readonly pipeline: Pipeline,
  pub readonly memory: Box<Memory>,
  pub readonly cycle: Int = 0,    // This is how many cycles have run.
  pub readonly retired: Int = 0,  // This counts instructions, including the halt.
  pub readonly is_halted: Bool = false,
  // This is none after a halt, which may turn out to be on a wrong path.
  next_address: Address? = 0,
  requests: Requests = Requests {},
  plain: ProofOnly<State>,
}
  // The register file is the plain machine's, after as many instructions as have retired.
  claim @retired >= 0 and @plain == state_after(@program, @retired)
  claim @pipeline.registers == @plain.registers
  claim @is_halted == (@plain.next is none)
  // The instructions behind those are the program's, in its order.
  claim is_on_route(@pipeline.stages, @plain.next, @next_address)
  claim every at in 0..@pipeline.stages.size {
    if @pipeline.stages[at].flight is some(flight) {
      flight.instruction == instruction_in(@program, flight.address)
    }
  }
  // Memory is the plain machine's too, but for the stores that have yet to retire.
  claim is_memory_right(@pipeline.stages, @plain.memory, @memory)
  // Whatever an instruction lacks is on its way, or has been asked for.
  claim every need: Need { not is_unmet(@pipeline.stages, need) or @requests.has(need) }

// Running the program one instruction at a time reaches a halt, with these registers and memory.
pub spec fn Machine.has_answer_to(self, program: Program) -> Bool {
  plain = state_after(program, @retired)
  plain.next is none
    and @pipeline.registers == plain.registers
    and every cell: Word { @memory[cell] == plain.memory[cell] }
}

// No cycle has run, nothing has been fetched, asked for or retired, and memory holds the data.
pub spec fn Machine.is_start_of(self, program: Program, placement: Placement) -> Bool {
  @program == program
    and @pipeline.placement == placement
    and @cycle == 0
    and @retired == 0
    and @memory == state_after(program, 0).memory
    and @ends() == Ends { fetcher: 0, queue: [], is_turn_asked: false }
    and every holder in @pipeline.stages { holder.flight is none and holder.packet == Packet {} }
}

pub fn Machine.new(program: Program, take placement: Placement) -> Machine {
  claim result.is_start_of(program, placement)

  Machine {
    program,
    pipeline: Pipeline.new(placement),
    memory: program.starting_memory(),
    plain: proof_only(state_after(program, 0)),
  }
}

// The fetcher is just below stage 0, and offers the next instruction. The register file is just
// above the top stage, and offers its answers to the two oldest requests.
spec fn Machine.view(self, at: Int) -> View {
  if at < 0 {
    flight = @next_address.map(address => Flight.new(address, instruction_in(@program, address)))
    return View { flight, offers_flight: flight is not none, packet: Packet {} }
  }

  if at < @pipeline.stages.size {
    return view_of(@pipeline.stages[at], @pipeline.placement.sites[at])
  }

  packet = Packet { first: @answer_to(0), second: @answer_to(1), has_turn: @requests.turn }
  View { flight: none, offers_flight: false, packet }
}

spec fn Machine.answer_to(self, position: Int) -> Binding? {
  register = try @requests.registers.items().get(position)
  Binding { register, value: @pipeline.registers[register] }
}

spec fn Machine.moves_to(self, at: Int, moved: Stage) -> Bool {
  has_moved(@view(at - 1), @view(at), @view(at + 1), moved)
}

spec fn Machine.ends(self) -> Ends {
  Ends { fetcher: @next_address, queue: @requests.registers.items(), is_turn_asked: @requests.turn }
}

spec fn Machine.ends_after_top(self) -> Ends {
  @ends().after_top(@view(@pipeline.top()), @view(@pipeline.top() + 1))
}

spec fn Machine.next_ends(self) -> Ends { @ends_after_top().after_bottom(@view(-1), @view(0)) }

spec fn Machine.next_retired(self) -> Int {
  if rises(@view(@pipeline.top()), @view(@pipeline.top() + 1)) { @retired + 1 } else { @retired }
}

// All that a run counts goes through here, so that its claims can allow this overflow and no other.
pub fn one_more(count: Int) -> Int { count + 1 }

// Runs one cycle. First things move, and are compared where they land. Then the units work.
pub fn Machine.tick(edit self, report: fn(Event)) {
  proved require not @is_halted  // So the finishing time is the cycle in which the halt retires.

  // What a stage ends up with depends only on how it and its two neighbors began, and on memory.
  claim every at, after in @pipeline.stages {
    any moved: Stage {
      (old self).moves_to(at, moved)
        and has_worked(moved, @pipeline.placement.sites[at], old @memory, after)
    }
  }

  claim @ends() == (old self).next_ends()
  claim @program == old @program and @pipeline.placement == old @pipeline.placement

  // It never stands still.
  claim @pipeline.stages != old @pipeline.stages or @ends() != (old self).ends()
  claim @cycle == old @cycle + 1
  claim @retired == (old self).next_retired()

  // Unless an instruction retires, the next one comes closer to it.
  claim @retired > old @retired or @distance() < (old self).distance()

  @cycle = one_more(@cycle)
  proof something_can_happen(self)
  spec before = self
  @move(report)
  spec moved = @pipeline.stages
  @work(report)
  proof comes_closer(before, moved, self)
}

fn Machine.move(edit self, report: fn(Event)) {
  claim every at, moved in @pipeline.stages { (old self).moves_to(at, moved) }
  claim @ends() == (old self).next_ends() and @retired == (old self).next_retired()

  // A stage's signals are read before anything enters or leaves it. So each crossing is decided
  // from how its two sides began the cycle, as if all were decided at once.
  var above = @pipeline.signals(@pipeline.top())
  @cross_top(above, report)
  for at in reverse 0..@pipeline.top() {
    invariant @ends() == (old self).ends_after_top()
    invariant above == (old @pipeline).signals(at)
    invariant every lower in 0..at { @pipeline.stages[lower] == (old @pipeline.stages)[lower] }
    invariant has_half_moved((old self).view(at), (old self).view(at + 1), @pipeline.stages[at])
    invariant every higher in at + 1..@pipeline.stages.size {
      (old self).moves_to(higher, @pipeline.stages[higher])
    }

    below = @pipeline.signals(at)
    match arbitrate(below, above) {
      :flight_rises => @raise(at, report)
      :packet_falls => @lower(at + 1, report)
      :nothing => {}
    }

    above = below
  }

  @cross_bottom(above, report)
  prove (old self).moves_to(0, @pipeline.stages[0])
}

// To the top stage, the register file looks like a stage that always has room for an instruction.
fn Machine.cross_top(edit self, top: Signals, report: fn(Event)) {
  proved require top == @pipeline.signals(@pipeline.top())
  claim has_half_moved(
    (old self).view(@pipeline.top()),
    (old self).view(@pipeline.top() + 1),
    @pipeline.stages[@pipeline.top()],
  )
  claim every at in 0..@pipeline.top() { @pipeline.stages[at] == (old @pipeline.stages)[at] }
  claim @ends() == (old self).ends_after_top() and @retired == (old self).next_retired()

  has_answer = @requests.turn or not @requests.registers.is_empty()
  match arbitrate(top, Signals {
    offers_flight: false,
    has_flight: false,
    has_packet: has_answer,
  }) {
    :flight_rises => @retire(report)
    :packet_falls => @answer(report)
    :nothing => {}
  }
}

// To the bottom stage, the fetcher looks like a stage that always has room for a packet.
fn Machine.cross_bottom(edit self, bottom: Signals, report: fn(Event)) {
  proved require bottom.has_flight or @pipeline.stages[0].flight is none
  claim if bottom.has_packet {
    is_move(old @pipeline.stages, :drain, @pipeline.stages)
      and @ends() == Ends {
        ..(old self).ends(),
        fetcher: (old @pipeline.stages)[0].packet.redirect else old @next_address,
      }
  } else if not bottom.has_flight and (old self).view(-1).flight is some(fetched) {
    is_move(old @pipeline.stages, :enter(fetched.address, fetched.instruction), @pipeline.stages)
      and @ends() == (old self).ends().after_fetch(fetched)
  } else {
    @pipeline.stages == old @pipeline.stages and @ends() == (old self).ends()
  }

  has_next = @next_address is not none
  match arbitrate(
    Signals { offers_flight: has_next, has_flight: has_next, has_packet: false },
    bottom,
  ) {
    :flight_rises => @fetch(report)
    :packet_falls => @drain(report)
    :nothing => {}
  }
}

fn Machine.fetch(edit self, report: fn(Event)) {
  address = @next_address else panic("the fetcher only offers an instruction if it has an address")
  fetched = @program.instruction_at(address)
  @next_address = if fetched.opcode is :halt { none } else { units.guess_next(address, fetched) }

  @requests.add(fetched.left)
  @requests.add(fetched.right)
  if fetched.job() == Job.memory { @requests.turn = true }

  report(:fetched(address))
  @pipeline.enter(address, fetched, event => report(:in_stage(0, event)))
}

fn Machine.raise(edit self, from: Size, report: fn(Event)) {
  proved require from < @pipeline.top() and @pipeline.signals(from).offers_flight
  proved require @pipeline.stages[from + 1].flight is none
  claim is_move(old @pipeline.stages, :raise(from), @pipeline.stages)

  @pipeline.raise(from, event => report(:in_stage(from + 1, event)))
}

fn Machine.retire(edit self, report: fn(Event)) {
  oldest = @pipeline.retire()
  if oldest.instruction.opcode is :halt { @is_halted = true }
  @retired = one_more(@retired)
  @plain = proof_only(step(@program, @plain))
  report(:retired(oldest))
}

fn Machine.answer(edit self, report: fn(Event)) {
  first = @requests.registers.pop_front()
  second = @requests.registers.pop_front()
  has_turn = replace(edit @requests.turn, false)
  top = @pipeline.top()
  packet = @pipeline.send(first, second, has_turn, event => report(:in_stage(top, event)))
  report(:sent(packet))
}

fn Machine.lower(edit self, from: Size, report: fn(Event)) {
  proved require 1 <= from <= @pipeline.top() and @pipeline.stages[from - 1].packet.is_empty()
  claim is_move(old @pipeline.stages, :lower(from), @pipeline.stages)

  @pipeline.lower(from, event => report(:in_stage(from - 1, event)))
}

fn Machine.drain(edit self, report: fn(Event)) {
  if @pipeline.drain().redirect is some(address) {
    @next_address = address
    report(:redirected(address))
  }
}

// Gives each unit a cycle.
fn Machine.work(edit self, report: fn(Event)) {
  claim every at, worked in @pipeline.stages {
    has_worked((old @pipeline.stages)[at], @pipeline.placement.sites[at], old @memory, worked)
  }

  for at in 0..@pipeline.stages.size {
    invariant @pipeline.placement == old @pipeline.placement
    invariant @memory == old @memory or is_in_order_from(@pipeline.stages, at)
    invariant every higher in at..@pipeline.stages.size {
      @pipeline.stages[higher] == (old @pipeline.stages)[higher]
    }

    invariant every lower in 0..at {
      has_worked(
        (old @pipeline.stages)[lower],
        @pipeline.placement.sites[lower],
        old @memory,
        @pipeline.stages[lower],
      )
    }

    @pipeline.work(at, edit @memory, event => report(:in_stage(at, event)))
  }
}
