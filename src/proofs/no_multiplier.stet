// What a unit with no multiplier changes in the rules of a cycle, which `Machine.tick` is proved to
// follow. None of this runs.

part of machine

spec fn holds_mul(holder: Stage) -> Bool { holder.flight?.instruction.opcode is some(:mul) }

// A mul goes through a basic unit as through a plain stage: it's offered to the next stage at once,
// and nothing is done to it.
pub proof fn mul_passes_basic_unit(machine: Machine, at: Int, after: Stage) {
  require 0 <= at < machine.pipeline.stages.size

  spec holder = machine.pipeline.stages[at]
  spec here = machine.pipeline.placement.sites[at]
  claim if here.unit == Unit.basic and holds_mul(holder) {
    machine.view(at).offers_flight
      and has_worked(holder, here, machine.memory, after) == (after == holder)
  }
}

spec fn with_multiplier(unit: Unit?) -> Unit? {
  if unit == Unit.basic { Unit.arithmetic } else { unit }
}

// The two only differ in which of their arithmetic units have multipliers.
spec fn are_alike(one: Placement, other: Placement) -> Bool {
  one.sites.size == other.sites.size and every at in 0..one.sites.size {
    with_multiplier(one.sites[at].unit) == with_multiplier(other.sites[at].unit)
  }
}

proof fn sites_agree(one: Placement, other: Placement, at: Int, job: Job) {
  require are_alike(one, other), 0 <= at < one.sites.size, job != Job.multiplication
  claim one.sites[at].can_do(job) == other.sites[at].can_do(job)
  claim one.sites[at].is_last_for(job) == other.sites[at].is_last_for(job)

  prove every any_at in 0..one.sites.size {
    one.sites[any_at].can_do(job) == other.sites[any_at].can_do(job)
  }
}

// They're at the same point in the same program, which has no mul, on placements that are alike.
spec fn are_in_step(one: Machine, other: Machine) -> Bool {
  one.program == other.program
    and one.program.instructions.all(listed => listed.opcode is not :mul)
    and are_alike(one.pipeline.placement, other.pipeline.placement)
    and one.pipeline.stages == other.pipeline.stages
    and one.pipeline.registers == other.pipeline.registers
    and one.memory == other.memory
    and one.ends() == other.ends()
}

proof fn views_agree(one: Machine, other: Machine, at: Int) {
  require are_in_step(one, other)
  claim one.view(at) == other.view(at)
  claim one.view(at).flight?.instruction.opcode is not some(:mul)

  if 0 <= at < one.pipeline.stages.size {
    sites_agree(one.pipeline.placement, other.pipeline.placement, at, :arithmetic)
    sites_agree(one.pipeline.placement, other.pipeline.placement, at, :memory)
  }
}

// If the program has no mul, machines that differ only in their multipliers have the same rules for
// their next cycle: each stage moves to the same thing, and its unit does the same with that.
pub proof fn only_mul_needs_multiplier(
  one: Machine,
  other: Machine,
  at: Int,
  moved: Stage,
  after: Stage,
) {
  require are_in_step(one, other), 0 <= at < one.pipeline.stages.size

  spec here = one.pipeline.placement.sites[at]
  spec there = other.pipeline.placement.sites[at]
  claim one.next_ends() == other.next_ends()
  claim one.moves_to(at, moved) == other.moves_to(at, moved)
  claim if one.moves_to(at, moved) {
    has_worked(moved, here, one.memory, after) == has_worked(moved, there, other.memory, after)
      and memory_after(moved, here, one.memory) == memory_after(moved, there, other.memory)
  }

  views_agree(one, other, at - 1)
  views_agree(one, other, at)
  views_agree(one, other, at + 1)
  sites_agree(one.pipeline.placement, other.pipeline.placement, at, :arithmetic)
  sites_agree(one.pipeline.placement, other.pipeline.placement, at, :memory)
  if one.moves_to(at, moved) {
    prove not holds_mul(moved)
    prove can_work(moved, here) == can_work(moved, there)
  }
}
