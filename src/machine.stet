// The whole machine: a fetcher below the pipeline, the register file's queue above it, and a clock.

import ./flight { Flight, Packet }
import ./instruction { Address, Register, Unit, Word }
import ./pipeline { Pipeline }
import ./placement { Placement }
import ./program { Program }
import ./stage { Signals, arbitrate }
import ./units { Memory }

pub type Event =
  | fetched(Address)
  | redirected(Address)
  | in_stage(at: Size, stage.Event)
  | sent(Packet)  // The register file answered some requests.
  | retired(Flight)

// What the fetcher has asked the register file to send, oldest first.
type Requests { registers: Deque<Register> = Deque(), turn: Bool = false }

// One answer passes every instruction in the pipeline, so a register is never in the queue twice.
fn Requests.add(edit self, wanted: Register?) {
  if wanted is some(register) and not @registers.has(register) { @registers.push_back(register) }
}

pub type Machine {
  program: read Program,
  pub readonly pipeline: Pipeline,
  pub readonly memory: Box<Memory>,
  pub readonly cycle: Int = 0,  // This is how many cycles have run.
  pub readonly is_halted: Bool = false,
  // This is none after a halt, which may turn out to be on a wrong path.
  next_address: Address? = 0,
  requests: Requests = Requests {},
}

pub fn Machine.new(program: Program, take placement: Placement) -> Machine {
  Machine { program, pipeline: Pipeline.new(placement), memory: Box.of([Word(0); 1 << 16]) }
}

// Runs one cycle. First things move, and are compared where they land. Then the units work.
pub fn Machine.tick(edit self, report: fn(Event)) {
  @cycle += 1

  // A stage's signals are read before anything enters or leaves it. So each crossing is decided
  // from how its two sides began the cycle, as if all were decided at once.
  var above = @pipeline.signals(@pipeline.top())
  @cross_top(above, report)
  for at in reverse 0..@pipeline.top() {
    below = @pipeline.signals(at)
    match arbitrate(below, above) {
      :flight_rises => @pipeline.raise(at, event => report(:in_stage(at + 1, event)))
      :packet_falls => @pipeline.lower(at + 1, event => report(:in_stage(at, event)))
      :nothing => {}
    }

    above = below
  }

  @cross_bottom(above, report)

  for at in 0..@pipeline.stages.size {
    @pipeline.work(at, edit @memory, event => report(:in_stage(at, event)))
  }
}

// To the top stage, the register file looks like a stage that always has room for an instruction.
fn Machine.cross_top(edit self, top: Signals, report: fn(Event)) {
  has_answer = @requests.turn or not @requests.registers.is_empty()
  match arbitrate(top, Signals {
    offers_flight: false,
    has_flight: false,
    has_packet: has_answer,
  }) {
    :flight_rises => {
      retired = @pipeline.retire()
      if retired.instruction.opcode is :halt { @is_halted = true }
      report(:retired(retired))
    }
    :packet_falls => {
      first = @requests.registers.pop_front()
      second = @requests.registers.pop_front()
      has_turn = replace(edit @requests.turn, false)
      at = @pipeline.top()
      packet = @pipeline.send(first, second, has_turn, event => report(:in_stage(at, event)))
      report(:sent(packet))
    }
    :nothing => {}
  }
}

// To the bottom stage, the fetcher looks like a stage that always has room for a packet.
fn Machine.cross_bottom(edit self, bottom: Signals, report: fn(Event)) {
  has_next = @next_address is not none
  match arbitrate(
    Signals { offers_flight: has_next, has_flight: has_next, has_packet: false },
    bottom,
  ) {
    :flight_rises => @fetch(report)
    :packet_falls => if @pipeline.drain().redirect is some(address) {
      @next_address = address
      report(:redirected(address))
    }
    :nothing => {}
  }
}

fn Machine.fetch(edit self, report: fn(Event)) {
  address = @next_address else panic("the fetcher only offers an instruction if it has an address")
  fetched = @program.instruction_at(address)
  @next_address = if fetched.opcode is :halt { none } else { units.guess_next(address, fetched) }

  @requests.add(fetched.left)
  @requests.add(fetched.right)
  if fetched.unit() == Unit.memory { @requests.turn = true }

  report(:fetched(address))
  @pipeline.enter(address, fetched, event => report(:in_stage(0, event)))
}
