// What it means for loads and stores to be right. These are the terms of Machine's claims, and none
// of this runs.
//
// A store changes memory when it's executed, which is before it retires. So memory is ahead of the
// register file, by the executed stores that are still in the pipeline.

import ./instruction { Word }
import ./meaning { cell_of, value_of }
import ./stage { Stage }
import ./units { Memory }

// The word that the nearest executed store put in `cell`, looking up from stage `from`.
pub spec fn stored(stages: [Stage], from: Int, cell: Word) -> Word? {
  decreases stages.size - from

  if from < 0 or from >= stages.size { return none }
  if stages[from].flight is some(flight)
      and flight.is_executed
      and flight.instruction.opcode is :store
      and cell_of(flight.instruction, flight.left else 0) == cell {
    return flight.right else 0
  }

  stored(stages, from + 1, cell)
}

// An instruction that has been executed here has the right value for its opcode and its operands,
// and a load has the word of the latest earlier store. `settled` is memory as the instructions that
// have retired left it.
pub spec fn has_right_value(stages: [Stage], settled: Memory, at: Int) -> Bool {
  require 0 <= at < stages.size

  flight = stages[at].flight else return true
  (left, right) = (flight.left else 0, flight.right else 0)
  cell = cell_of(flight.instruction, left)
  loaded = stored(stages, at + 1, cell) else settled[cell]
  not flight.is_executed
    or flight.instruction.target is none
    or flight.value == value_of(flight.instruction, left, right, loaded)
}

pub spec fn has_used_memory(holder: Stage) -> Bool {
  holder.flight is some(flight) and flight.is_executed and flight.needs_turn()
}

// A change to the stages from `low` up to `high` makes no difference above them. Below them, it
// only shows where the nearest store is the one that `low` sees.
pub proof fn stores_around(before: [Stage], after: [Stage], low: Int, high: Int) {
  require before.size == after.size, 0 <= low <= high < before.size
  require every at in 0..before.size { low <= at <= high or after[at] == before[at] }
  claim every at in high + 1..=before.size {
    every cell: Word { stored(after, at, cell) == stored(before, at, cell) }
  }

  claim every at in 0..=low {
    every cell: Word {
      (stored(after, at, cell) is not none and stored(after, at, cell) == stored(before, at, cell))
        or (stored(after, at, cell) == stored(after, low, cell)
          and stored(before, at, cell) == stored(before, low, cell))
    }
  }
}

// Where no store below stage `from` has been executed, memory is as that stage sees it.
pub proof fn no_store_below(stages: [Stage], from: Int) {
  require 0 <= from <= stages.size
  claim if every at in 0..from { not has_used_memory(stages[at]) } {
    every cell: Word { stored(stages, 0, cell) == stored(stages, from, cell) }
  }
}
