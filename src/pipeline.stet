// The row of stages, with the register file above it. Stage 0 is the bottom one.
//
// Each method here is one small move. The moves give the right answers in any order, so the clock
// in machine.stet only decides how long a program takes.

import ./flight { Binding, Flight, Packet }
import ./instruction { Address, Instruction, Memory, Register, Registers, register_count }
import ./placement { Placement, has_unit_from }
import ./site { Unit }
import ./stage { Event, Signals, Stage }
import ./spec/moves { is_move }
import ./spec/operands {
  are_executed_safely, is_in_order_from, is_on_wrong_path, is_turn_due, is_up_to_date,
}
import ./spec/work { can_work, memory_after }
import ./proofs/latest_writer { is_kept, kept_below, unchanged_above }

pub type Pipeline {
  pub readonly placement: Placement,
  pub readonly stages: List<Stage>,
  pub readonly registers: Registers,
}
  claim @stages.size == @placement.sites.size and @stages.size > 0
  // An instruction that hasn't been executed hasn't passed the last unit that can execute it.
  claim every at, holder in @stages {
    if holder.flight is some(flight) and not flight.is_executed {
      flight.instruction.job() is some(job) and has_unit_from(@placement.sites, at, job)
    }
  }
  // Each operand, and each result, is from the latest earlier instruction that writes its register.
  claim every at in 0..@stages.size {
    is_on_wrong_path(@stages, at) or is_up_to_date(@stages, @registers, at)
  }
  claim every at in 0..@stages.size { is_turn_due(@stages, at) }
  claim are_executed_safely(@stages)
  // An instruction that a unit has started on is still in that unit.
  claim every at, holder in @stages {
    if holder.flight is some(flight) and not flight.is_executed and flight.cycles_worked > 0 {
      can_work(holder, @placement.sites[at])
    }
  }

pub fn Pipeline.new(take placement: Placement) -> Pipeline {
  stages = List.filled(placement.sites.size, Stage.empty())
  Pipeline { placement, stages, registers: [0; register_count] }
}

pub fn Pipeline.top(self) -> Int { @stages.size - 1 }

pub fn Pipeline.signals(self, at: Size) -> Signals { @stages[at].signals(@placement.sites[at]) }

// Puts a newly fetched instruction in the bottom stage.
pub fn Pipeline.enter(edit self, address: Address, fetched: Instruction, report: fn(Event)) {
  claim is_move(old @stages, :enter(address, fetched), @stages)

  @stages[0].accept_flight(Flight.new(address, fetched), report)
  proof unchanged_above(old @stages, @stages, @registers, 1)
}

// Moves the instruction in stage `from` up by one.
pub fn Pipeline.raise(edit self, from: Size, report: fn(Event)) {
  require @signals(from).offers_flight
  claim is_move(old @stages, :raise(from), @stages)

  climber = @stages[from].release_flight()
  @stages[from + 1].accept_flight(climber, report)
  proof unchanged_above(old @stages, @stages, @registers, from + 2)
  proof kept_below(old @stages, @registers, @stages, @registers, from)
}

// Moves the top stage's instruction into the register file.
pub fn Pipeline.retire(edit self) -> Flight {
  require @signals(@top()).offers_flight
  claim result.is_executed and (old @stages).last()?.flight == result
  claim every register: Register {
    @registers[register]
      == if result.instruction.target == register {
        result.value
      } else {
        (old @registers)[register]
      }
  }

  claim is_move(old @stages, :retire, @stages)

  top = @top()
  retired = @stages[top].release_flight()
  if retired.instruction.target is some(register) { @registers[register] = retired.value }
  proof kept_below(old @stages, old @registers, @stages, @registers, top)

  retired
}

// Sends up to two registers, and perhaps the turn, from the register file into the top stage.
pub fn Pipeline.send(
  edit self,
  first: Register?,
  second: Register?,
  has_turn: Bool,
  report: fn(Event),
) -> Packet {
  claim result == Packet { first: @binding_of(first), second: @binding_of(second), has_turn }
  claim is_move(old @stages, :send(result), @stages)

  top = @top()
  packet = Packet { first: @binding_of(first), second: @binding_of(second), has_turn }
  @stages[top].accept_packet(packet, report)
  prove if (old @stages)[top].packet.redirect is none {
    is_kept(old @stages, @registers, @stages, @registers, top)
  }

  proof kept_below(old @stages, @registers, @stages, @registers, top)
  prove every at in 0..@stages.size {
    is_on_wrong_path(@stages, at) == is_on_wrong_path(old @stages, at)
  }

  prove is_up_to_date(@stages, @registers, top)
  packet
}

fn Pipeline.binding_of(self, wanted: Register?) -> Binding? {
  register = try wanted
  Binding { register, value: @registers[register] }
}

// Moves the packet in stage `from` down by one.
pub fn Pipeline.lower(edit self, from: Size, report: fn(Event)) {
  claim is_move(old @stages, :lower(from), @stages)

  packet = @stages[from].release_packet()
  @stages[from - 1].accept_packet(packet, report)
  proof unchanged_above(old @stages, @stages, @registers, from)
  proof kept_below(old @stages, @registers, @stages, @registers, from - 1)
}

// Takes the packet out of the bottom stage.
pub fn Pipeline.drain(edit self) -> Packet {
  claim result == (old @stages)[0].packet
  claim is_move(old @stages, :drain, @stages)

  packet = @stages[0].release_packet()
  proof unchanged_above(old @stages, @stages, @registers, 0)
  packet
}

pub fn Pipeline.work(edit self, at: Size, edit memory: Memory, report: fn(Event)) {
  // Memory is read and written in program order, and never by an instruction that will be flushed.
  claim if memory != old memory
      or (@stages[at] != (old @stages)[at] and @placement.sites[at].unit == Unit.memory) {
    is_in_order_from(@stages, at + 1) and not is_on_wrong_path(@stages, at)
  }

  claim is_move(old @stages, :work(at, @placement.sites[at], old memory), @stages)
  claim memory == memory_after((old @stages)[at], @placement.sites[at], old memory)

  @stages[at].work(@placement.sites[at], edit memory, report)
  proof unchanged_above(old @stages, @stages, @registers, at + 1)
  proof kept_below(old @stages, @registers, @stages, @registers, at)
}
