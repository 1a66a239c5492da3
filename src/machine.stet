// The whole machine: a fetcher below the pipeline, the register file's queue above it, and a clock.

import ./flight { Flight, Packet }
import ./instruction { Address, Register, Unit, Word }
import ./pipeline { Pipeline }
import ./placement { Placement }
import ./meaning { State, instruction_in, state_after, step }
import ./program { Program }
import ./route { is_followed, next_out, nothing_out, route_around }
import ./stage { Signals, arbitrate }
import ./stores { has_right_value, no_store_below, stored, stores_around }
import ./units { Memory }

pub type Event =
  | fetched(Address)
  | redirected(Address)
  | in_stage(at: Size, stage.Event)
  | sent(Packet)  // The register file answered some requests.
  | retired(Flight)

// What the fetcher has asked the register file to send, oldest first.
type Requests { registers: Deque<Register> = Deque(), turn: Bool = false }

// One answer passes every instruction in the pipeline, so a register is never in the queue twice.
fn Requests.add(edit self, wanted: Register?) {
  if wanted is some(register) and not @registers.has(register) { @registers.push_back(register) }
}

pub type Machine {
  pub readonly program: read Program,
  pub readonly pipeline: Pipeline,
  pub readonly memory: Box<Memory>,
  pub readonly cycle: Int = 0,  // This is how many cycles have run.
  pub readonly is_halted: Bool = false,
  // This is none after a halt, which may turn out to be on a wrong path.
  next_address: Address? = 0,
  requests: Requests = Requests {},
  plain: ProofOnly<Progress>,
}
  // The register file is the plain machine's, after as many instructions as have retired.
  claim @plain.count >= 0 and @plain.state == state_after(@program, @plain.count)
  claim @pipeline.registers == @plain.state.registers
  claim @is_halted == (@plain.state.next is none)
  // The instructions behind those are the program's, in its order.
  claim @plain.state.next == (next_out(@pipeline.stages, @pipeline.top()) else @next_address)
  claim every at in 0..@pipeline.stages.size { is_followed(@pipeline.stages, @next_address, at) }
  claim every at in 0..@pipeline.stages.size {
    if @pipeline.stages[at].flight is some(flight) {
      flight.instruction == instruction_in(@program, flight.address)
    }
  }
  // Memory is the plain machine's too, but for the stores that have yet to retire.
  claim every cell: Word {
    @memory[cell] == (stored(@pipeline.stages, 0, cell) else @plain.state.memory[cell])
  }
  claim every at in 0..@pipeline.stages.size {
    has_right_value(@pipeline.stages, @plain.state.memory, at)
  }

// How many instructions have retired, and the state that a plain machine is in after as many.
spec data Progress { count: Int, state: State }

// Running the program one instruction at a time reaches a halt, with these registers and memory.
pub spec fn Machine.has_answer_to(self, program: Program) -> Bool {
  plain = state_after(program, @plain.count)
  plain.next is none
    and @pipeline.registers == plain.registers
    and every cell: Word { @memory[cell] == plain.memory[cell] }
}

pub proof fn halts_with_answer(machine: Machine) {
  claim machine.is_halted == machine.has_answer_to(machine.program)

  nothing_out(machine.pipeline.stages, machine.pipeline.top())
  no_store_below(machine.pipeline.stages, machine.pipeline.stages.size)
}

pub fn Machine.new(program: Program, take placement: Placement) -> Machine {
  claim result.program == program and result.pipeline.placement == placement

  Machine {
    program,
    pipeline: Pipeline.new(placement),
    memory: Box.of([Word(0); 1 << 16]),
    plain: proof_only(Progress { count: 0, state: state_after(program, 0) }),
  }
}

// Runs one cycle. First things move, and are compared where they land. Then the units work.
pub fn Machine.tick(edit self, report: fn(Event)) {
  @cycle += 1

  // A stage's signals are read before anything enters or leaves it. So each crossing is decided
  // from how its two sides began the cycle, as if all were decided at once.
  var above = @pipeline.signals(@pipeline.top())
  @cross_top(above, report)
  for at in reverse 0..@pipeline.top() {
    below = @pipeline.signals(at)
    match arbitrate(below, above) {
      :flight_rises => @raise(at, report)
      :packet_falls => @lower(at + 1, report)
      :nothing => {}
    }

    above = below
  }

  @cross_bottom(above, report)
  @work(report)
}

// To the top stage, the register file looks like a stage that always has room for an instruction.
fn Machine.cross_top(edit self, top: Signals, report: fn(Event)) {
  has_answer = @requests.turn or not @requests.registers.is_empty()
  match arbitrate(top, Signals {
    offers_flight: false,
    has_flight: false,
    has_packet: has_answer,
  }) {
    :flight_rises => @retire(report)
    :packet_falls => @answer(report)
    :nothing => {}
  }
}

// To the bottom stage, the fetcher looks like a stage that always has room for a packet.
fn Machine.cross_bottom(edit self, bottom: Signals, report: fn(Event)) {
  has_next = @next_address is not none
  match arbitrate(
    Signals { offers_flight: has_next, has_flight: has_next, has_packet: false },
    bottom,
  ) {
    :flight_rises => @fetch(report)
    :packet_falls => @drain(report)
    :nothing => {}
  }
}

fn Machine.fetch(edit self, report: fn(Event)) {
  address = @next_address else panic("the fetcher only offers an instruction if it has an address")
  fetched = @program.instruction_at(address)
  @next_address = if fetched.opcode is :halt { none } else { units.guess_next(address, fetched) }

  @requests.add(fetched.left)
  @requests.add(fetched.right)
  if fetched.unit() == Unit.memory { @requests.turn = true }

  report(:fetched(address))
  @pipeline.enter(address, fetched, event => report(:in_stage(0, event)))
  proof route_around(old @pipeline.stages, @pipeline.stages, 0, 0)
  proof stores_around(old @pipeline.stages, @pipeline.stages, 0, 0)
}

fn Machine.raise(edit self, from: Size, report: fn(Event)) {
  @pipeline.raise(from, event => report(:in_stage(from + 1, event)))

  // These keep the proof short: what rises out of the two stages, and what they've stored, is as it
  // was.
  spec before = old @pipeline.stages
  spec after = @pipeline.stages
  proof route_around(before, after, from, from + 1)
  proof stores_around(before, after, from, from + 1)
  prove next_out(after, from + 1) == next_out(before, from + 1)
  prove every cell: Word { stored(after, from, cell) == stored(before, from, cell) }
}

fn Machine.retire(edit self, report: fn(Event)) {
  retired = @pipeline.retire()
  if retired.instruction.opcode is :halt { @is_halted = true }
  @plain = proof_only(Progress { count: @plain.count + 1, state: step(@program, @plain.state) })
  report(:retired(retired))
  proof route_around(old @pipeline.stages, @pipeline.stages, @pipeline.top(), @pipeline.top())
  proof stores_around(old @pipeline.stages, @pipeline.stages, @pipeline.top(), @pipeline.top())
}

fn Machine.answer(edit self, report: fn(Event)) {
  first = @requests.registers.pop_front()
  second = @requests.registers.pop_front()
  has_turn = replace(edit @requests.turn, false)
  top = @pipeline.top()
  packet = @pipeline.send(first, second, has_turn, event => report(:in_stage(top, event)))
  report(:sent(packet))
  proof route_around(old @pipeline.stages, @pipeline.stages, top, top)
  proof stores_around(old @pipeline.stages, @pipeline.stages, top, top)
}

fn Machine.lower(edit self, from: Size, report: fn(Event)) {
  @pipeline.lower(from, event => report(:in_stage(from - 1, event)))
  proof route_around(old @pipeline.stages, @pipeline.stages, from - 1, from)
  proof stores_around(old @pipeline.stages, @pipeline.stages, from - 1, from)
}

fn Machine.drain(edit self, report: fn(Event)) {
  if @pipeline.drain().redirect is some(address) {
    @next_address = address
    report(:redirected(address))
  }

  proof route_around(old @pipeline.stages, @pipeline.stages, 0, 0)
  proof stores_around(old @pipeline.stages, @pipeline.stages, 0, 0)
}

// Gives each unit a cycle.
fn Machine.work(edit self, report: fn(Event)) {
  for at in 0..@pipeline.stages.size {
    spec before = @pipeline.stages
    @pipeline.work(at, edit @memory, event => report(:in_stage(at, event)))
    proof route_around(before, @pipeline.stages, at, at)
    proof stores_around(before, @pipeline.stages, at, at)
    proof no_store_below(before, at)
    proof no_store_below(@pipeline.stages, at)
  }
}
