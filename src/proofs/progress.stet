// Why a machine keeps getting somewhere. None of this runs.

part of machine

// One cycle takes this machine to `after`. `moved` is its stages before the units work.
spec fn Machine.ticks_to(self, moved: [Stage], after: Machine) -> Bool {
  moved.size == @pipeline.stages.size
    and after.pipeline.stages.size == moved.size
    and after.pipeline.placement == @pipeline.placement
    and after.ends() == @next_ends()
    and every at in 0..moved.size { @cycle_at(moved, after, at).is_right() }
}

spec fn Machine.cycle_at(self, moved: [Stage], after: Machine, at: Int) -> StageCycle {
  require 0 <= at < moved.size, moved.size == @pipeline.stages.size
  require after.pipeline.stages.size == moved.size

  StageCycle {
    below: @view(at - 1),
    here: @view(at),
    above: @view(at + 1),
    site: @pipeline.placement.sites[at],
    memory: @memory,
    before: @pipeline.stages[at],
    moved: moved[at],
    after: after.pipeline.stages[at],
  }
}

spec fn Machine.is_safe_at(self, at: Int) -> Bool { at >= 0 and is_safe(@pipeline.stages, at) }

spec fn Machine.hold_at(self, at: Int) -> Int { longest_hold(@pipeline.stages, @next_address, at) }

// There's a packet in this stage, and the one below is in its way.
spec fn Machine.is_held(self, at: Int) -> Bool {
  1 <= at < @pipeline.stages.size
    and @view(at).packet != Packet {}
    and @view(at - 1).packet != Packet {}
}

proof fn stays_safe(before: Machine, moved: [Stage], after: Machine, at: Int) {
  require before.ticks_to(moved, after), 0 <= at < moved.size
  claim before.cycle_at(moved, after, at)
    .keeps_safe(before.is_safe_at(at - 1), before.is_safe_at(at), after.is_safe_at(at))

  (was, now) = (before.pipeline.stages, after.pipeline.stages)
  prove is_turn_due(now, at)
  if before.is_safe_at(at - 1)
      or (before.is_safe_at(at) and not rises(before.view(at), before.view(at + 1))) {
    prove every higher in at + 1..moved.size { not is_risky(now[higher]) } by {
      makes_no_risk(before.cycle_at(moved, after, higher))
    }
  }
}

// Of the credit for this cycle, this much is left after the changes below stage `at`.
spec fn Machine.spare(self, after: Machine, at: Int) -> Int {
  (was, now) = (@pipeline.stages, after.pipeline.stages)
  has_run_on =
    straight_run(now.first(), after.next_address) < straight_run(was.first(), @next_address)
  (if has_run_on { 2 } else { 1 })
    + load(was, at)
    + entry_weight(was.first())
    - load(now, at)
    - entry_weight(now.first())
    - flow(@view(at - 1), @view(at), @is_safe_at(at - 1))
}

proof fn delay_is_paid(before: Machine, moved: [Stage], after: Machine, at: Int) {
  require before.ticks_to(moved, after), 1 <= at <= moved.size
  claim before.spare(after, at) >= 0
  claim 2 * delay(after.pipeline.stages, at)
    <= before.spare(after, at)
      + 2 * next_delay(before.view(at - 1), before.view(at), delay(before.pipeline.stages, at))
  decreases at

  cycle = before.cycle_at(moved, after, at - 1)
  stays_safe(before, moved, after, at - 1)
  if at == 1 {
    pays_for_fetch(
      cycle,
      before.next_address,
      after.next_address,
      before.is_safe_at(0),
      after.is_safe_at(0),
    )
  } else {
    delay_is_paid(before, moved, after, at - 1)
    pays_for_packet(
      cycle,
      before.is_safe_at(at - 2),
      before.is_safe_at(at - 1),
      after.is_safe_at(at - 1),
    )
  }
}

// No packet is held up forever, as long as no safe instruction leaves the stages below it.
pub proof fn hold_shortens(before: Machine, moved: [Stage], after: Machine, at: Int) {
  require before.ticks_to(moved, after), before.is_held(at)
  require not (before.is_safe_at(at - 1) and rises(before.view(at - 1), before.view(at)))
  claim after.hold_at(at) < before.hold_at(at)

  delay_is_paid(before, moved, after, at)
}
