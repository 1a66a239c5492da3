// The kinds of unit, and the jobs that a stage can do with the one that it has.

must not panic

import ./instruction { Job }

// A basic unit is an arithmetic unit with no multiplier. `letter` stands for it in a placement.
pub table Unit | letter: u8 {
  arithmetic   | 'A'
  basic        | 'a'
  memory       | 'M'
}

// All that a stage knows about the placement.
pub type Site {
  pub readonly unit: Unit?,
  // For each job, whether this is the highest unit that can do it.
  last_for: [Bool; Job.all.size] = [false; Job.all.size],
}

pub fn Site.new(unit: Unit?) -> Site { Site { unit } }

pub table is_able(unit: Unit?, job: Job?) -> Bool {
  some(:arithmetic) | some(:arithmetic)     => true
  some(:arithmetic) | some(:multiplication) => true
  some(:basic)      | some(:arithmetic)     => true
  some(:memory)     | some(:memory)         => true
  _                 | _                     => false
}

pub fn Site.can_do(self, job: Job?) -> Bool {
  claim result == match job {
    some(:arithmetic) => @unit is some(:arithmetic | :basic)
    some(:multiplication) => @unit is some(:arithmetic)
    some(:memory) => @unit is some(:memory)
    none => false
  }

  is_able(@unit, job)
}

pub fn Site.make_last_for(edit self, job: Job) { @last_for[Int(job)] = true }

pub fn Site.is_last_for(self, job: Job?) -> Bool { job is some(needed) and @last_for[Int(needed)] }
