// Why each of the pipeline's moves leaves every value that of the latest earlier writer.

import ../instruction { Register, Registers }
import ../stage { Stage }
import ../spec/operands { latest }

// A change below stage `from` makes no difference there or above.
pub proof fn unchanged_above(before: [Stage], after: [Stage], file: Registers, from: Int) {
  require before.size == after.size, 0 <= from <= before.size
  require every at in from..before.size { after[at].flight == before[at].flight }
  claim every at in from..=before.size {
    every register: Register {
      latest(after, file, at, register) == latest(before, file, at, register)
    }
  }

  decreases before.size - from

  if from < before.size { unchanged_above(before, after, file, from + 1) }
}

// If the values that were known at stage `from` are still the latest, so are those known below it.
pub proof fn kept_below(
  before: [Stage],
  old_file: Registers,
  after: [Stage],
  file: Registers,
  from: Int,
) {
  require before.size == after.size, 0 <= from <= before.size
  require every at in 0..from { after[at].flight == before[at].flight }
  claim if is_kept(before, old_file, after, file, from) {
    every at in 0..=from { is_kept(before, old_file, after, file, at) }
  }

  decreases from

  if from > 0 { kept_below(before, old_file, after, file, from - 1) }
}

pub spec fn is_kept(
  before: [Stage],
  old_file: Registers,
  after: [Stage],
  file: Registers,
  at: Int,
) -> Bool {
  every register: Register {
    if latest(before, old_file, at, register) is some(value) {
      latest(after, file, at, register) == value
    }
  }
}
