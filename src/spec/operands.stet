// What it means for every value in the pipeline to be the right one. These are the terms of
// Pipeline's claims, and none of this runs.
//
// Instructions never overtake, so those above a stage are exactly the earlier ones that haven't
// retired, with the latest of them nearest.

import ../instruction { Register, Registers, Word }
import ../stage { Stage }

// The value that the nearest writer of `register` gives it, looking up from stage `from`. That's
// none if the writer hasn't been executed, and the register file's value if there's no writer.
pub spec fn latest(stages: [Stage], file: Registers, from: Int, register: Register) -> Word? {
  decreases stages.size - from

  if from < 0 or from >= stages.size { return file[register] }
  if stages[from].flight is some(writer) and writer.instruction.target == register {
    return if writer.is_executed { writer.value } else { none }
  }

  latest(stages, file, from + 1, register)
}

// A redirect is on its way down, and will flush whatever is in this stage.
pub spec fn is_on_wrong_path(stages: [Stage], at: Int) -> Bool {
  any above in 0..stages.size { above > at and stages[above].packet.redirect is not none }
}

// The operands and the results in this stage all come from the latest writer. A packet has been
// compared with the instruction beside it, so for the packet that one counts as a writer too.
pub spec fn is_up_to_date(stages: [Stage], file: Registers, at: Int) -> Bool {
  require 0 <= at < stages.size

  holder = stages[at]
  if holder.flight is some(reader) {
    if not is_latest(stages, file, at + 1, reader.instruction.left, reader.left) { return false }
    if not is_latest(stages, file, at + 1, reader.instruction.right, reader.right) { return false }
  }

  is_latest(stages, file, at, holder.packet.first?.register, holder.packet.first?.value)
    and is_latest(stages, file, at, holder.packet.second?.register, holder.packet.second?.value)
}

spec fn is_latest(
  stages: [Stage],
  file: Registers,
  from: Int,
  source: Register?,
  held: Word?,
) -> Bool {
  value = held else return true
  source is some(register) and latest(stages, file, from, register) == value
}

// Every load, store and branch in stage `from` or above it has been executed.
pub spec fn is_in_order_from(stages: [Stage], from: Int) -> Bool {
  every at in 0..stages.size {
    if at >= from and stages[at].flight is some(earlier) { not earlier.holds_up_turn() }
  }
}

// Whatever has the turn in this stage is entitled to it.
pub spec fn is_turn_due(stages: [Stage], at: Int) -> Bool {
  require 0 <= at < stages.size

  has_turn = stages[at].packet.has_turn or (stages[at].flight is some(flight) and flight.has_turn)
  not has_turn or (is_in_order_from(stages, at + 1) and not is_on_wrong_path(stages, at))
}

// An instruction that has been executed has all its operands. If it has used memory, nothing
// earlier is still to, and it won't be flushed.
pub spec fn are_executed_safely(stages: [Stage]) -> Bool {
  every at in 0..stages.size {
    if stages[at].flight is some(flight)
        and flight.is_executed
        and flight.instruction.job() is not none {
      flight.has_operands()
        and (not flight.needs_turn()
          or (is_in_order_from(stages, at + 1) and not is_on_wrong_path(stages, at)))
    }
  }
}
