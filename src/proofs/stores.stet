// Why every load and store is right. None of this runs.
//
// A store changes memory when it's executed, which is before it retires. So memory is ahead of the
// register file, by the executed stores that are still in the pipeline.

import ../flight { Flight }
import ../instruction { Memory, Word }
import ../stage { Stage }
import ../spec/meaning { value_of }
import ../spec/moves { Move, is_move }
import ../spec/operands { are_executed_safely }
import ../spec/work { memory_after, with_store }

// The word that the nearest executed store put in `cell`, looking up from stage `from`.
spec fn stored(stages: [Stage], from: Int, cell: Word) -> Word? {
  decreases stages.size - from

  if from < 0 or from >= stages.size { return none }
  if stages[from].flight is some(flight)
      and flight.is_executed
      and flight.instruction.opcode is :store
      and flight.cell() == cell {
    return flight.right else 0
  }

  stored(stages, from + 1, cell)
}

// `settled` is memory as the instructions that have retired left it.
pub spec fn is_memory_right(stages: [Stage], settled: Memory, memory: Memory) -> Bool {
  opaque

  (every cell: Word { memory[cell] == (stored(stages, 0, cell) else settled[cell]) })
    and every at in 0..stages.size { has_right_value(stages, settled, at) }
}

// An instruction that has been executed here has the right value for its opcode and its operands,
// and a load has the word of the latest earlier store.
spec fn has_right_value(stages: [Stage], settled: Memory, at: Int) -> Bool {
  require 0 <= at < stages.size

  flight = stages[at].flight else return true
  has_value(flight, stored(stages, at + 1, flight.cell()) else settled[flight.cell()])
}

pub spec fn has_value(flight: Flight, loaded: Word) -> Bool {
  not flight.is_executed
    or flight.instruction.target is none
    or flight.value == value_of(flight.instruction, flight.left else 0, flight.right else 0, loaded)
}

spec fn has_used_memory(holder: Stage) -> Bool {
  holder.flight is some(flight) and flight.is_executed and flight.needs_turn()
}

// A change to the stages from `low` up to `high` makes no difference above them. Below them, it
// only shows where the nearest store is the one that `low` sees.
proof fn stores_around(before: [Stage], after: [Stage], low: Int, high: Int) {
  require before.size == after.size, 0 <= low <= high < before.size
  require every at in 0..before.size { low <= at <= high or after[at] == before[at] }
  claim every at in high + 1..=before.size {
    every cell: Word { stored(after, at, cell) == stored(before, at, cell) }
  }

  claim every at in 0..=low {
    every cell: Word {
      (stored(after, at, cell) is not none and stored(after, at, cell) == stored(before, at, cell))
        or (stored(after, at, cell) == stored(after, low, cell)
          and stored(before, at, cell) == stored(before, low, cell))
    }
  }
}

// Where no store below stage `from` has been executed, memory is as that stage sees it.
proof fn no_store_below(stages: [Stage], from: Int) {
  require 0 <= from <= stages.size
  claim if every at in 0..from { not has_used_memory(stages[at]) } {
    every cell: Word { stored(stages, 0, cell) == stored(stages, from, cell) }
  }
}

pub proof fn move_keeps_memory(
  before: [Stage],
  move: Move,
  after: [Stage],
  settled: Memory,
  memory: Memory,
) {
  about is_move(before, move, after), is_memory_right(before, settled, memory)

  require is_move(before, move, after),
    are_executed_safely(before),
    is_memory_right(before, settled, memory)

  claim match move {
    :retire => before[before.size - 1].flight is some(retired)
      and has_value(retired, settled[retired.cell()])
      and is_memory_right(after, with_store(retired, settled), memory)
    :work(at, site, used) =>
      used != memory or is_memory_right(after, settled, memory_after(before[at], site, memory))
    else => is_memory_right(after, settled, memory)
  } by {
    cases move
  }

  (low, high) = move.span(before.size)
  stores_around(before, after, low, high)
  no_store_below(before, low)
  no_store_below(after, low)
}
