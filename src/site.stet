// The kinds of unit, and the jobs that a stage can do with the one that it has.

must not panic

import ./instruction { Job }

// A basic unit is an arithmetic unit with no multiplier.
pub type Unit = arithmetic | basic | memory

// All that a stage knows about the placement.
pub data Site {
  unit: Unit?,
  last_for: [Bool; 3],  // For each Job in turn, whether this is the highest unit that can do it.
}

pub table is_able(unit: Unit?, job: Job?) -> Bool {
  some(:arithmetic) | some(:arithmetic)     => true
  some(:arithmetic) | some(:multiplication) => true
  some(:basic)      | some(:arithmetic)     => true
  some(:memory)     | some(:memory)         => true
  _                 | _                     => false
}

pub fn Site.can_do(self, job: Job?) -> Bool {
  claim result == match job {
    some(:arithmetic) => @unit is some(:arithmetic | :basic)
    some(:multiplication) => @unit is some(:arithmetic)
    some(:memory) => @unit is some(:memory)
    none => false
  }

  is_able(@unit, job)
}

pub fn Site.is_last_for(self, job: Job?) -> Bool { job is some(needed) and @last_for[Int(needed)] }
