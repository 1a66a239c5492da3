// Why a machine that hasn't halted never stands still. None of this runs.

part of machine

// Something will leave this stage in the next cycle, or its unit will get on with an instruction.
spec fn Machine.is_due(self, at: Int) -> Bool {
  require 0 <= at < @pipeline.stages.size

  (below, here, above) = (@view(at - 1), @view(at), @view(at + 1))
  falls(below, here)
    or rises(here, above)
    or (here.packet == Packet {}
      and not falls(here, above)
      and can_work(@pipeline.stages[at], @pipeline.placement.sites[at]))
}

// The lowest packet can always fall. If there's no packet and no request, the oldest instruction
// lacks nothing. If there's no instruction either, the fetcher has one.
proof fn something_can_happen(machine: Machine) {
  claim machine.is_halted
    or rises(machine.view(-1), machine.view(0))
    or falls(machine.view(machine.pipeline.top()), machine.view(machine.pipeline.top() + 1))
    or any at in 0..machine.pipeline.stages.size { machine.is_due(at) }

  stages = machine.pipeline.stages
  if stages.find_where(holder => holder.packet != Packet {}) is some(lowest) {
    prove machine.is_due(lowest)
  } else if stages.find_last_where(holder => holder.flight is not none) is some(highest) {
    if machine.view(stages.size).packet == Packet {} {
      prove every need: Need { not is_unmet(stages, need) }
      prove every need: Need { not is_unmet_at(stages, highest, need) }
      if stages[highest].flight is some(oldest) {
        prove not is_unmet_at(stages, highest, :turn)
        if oldest.instruction.left is some(register) {
          prove not is_unmet_at(stages, highest, :operand(register))
        }

        if oldest.instruction.right is some(register) {
          prove not is_unmet_at(stages, highest, :operand(register))
        }

        prove oldest.is_executed or oldest.is_ready()
      }

      prove machine.is_due(highest)
    }
  } else {
    nothing_out(stages, stages.size - 1)
  }
}
