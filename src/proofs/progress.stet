// Why a machine keeps getting somewhere. None of this runs.

part of machine

// One cycle takes this machine to `after`. `moved` is its stages before the units work.
spec fn Machine.ticks_to(self, moved: [Stage], after: Machine) -> Bool {
  moved.size == @pipeline.stages.size
    and after.pipeline.stages.size == moved.size
    and after.pipeline.placement == @pipeline.placement
    and after.ends() == @next_ends()
    and every at in 0..moved.size { @cycle_at(moved, after, at).is_right() }
}

spec fn Machine.cycle_at(self, moved: [Stage], after: Machine, at: Int) -> StageCycle {
  require 0 <= at < moved.size, moved.size == @pipeline.stages.size
  require after.pipeline.stages.size == moved.size

  StageCycle {
    below: @view(at - 1),
    here: @view(at),
    above: @view(at + 1),
    site: @pipeline.placement.sites[at],
    memory: @memory,
    before: @pipeline.stages[at],
    moved: moved[at],
    after: after.pipeline.stages[at],
  }
}

spec fn Machine.is_safe_at(self, at: Int) -> Bool { at >= 0 and is_safe(@pipeline.stages, at) }

spec fn Machine.hold_at(self, at: Int) -> Int { longest_hold(@pipeline.stages, @next_address, at) }

// There's a packet in this stage, and the one below is in its way.
spec fn Machine.is_held(self, at: Int) -> Bool {
  1 <= at < @pipeline.stages.size
    and @view(at).packet != Packet {}
    and @view(at - 1).packet != Packet {}
}

proof fn stays_safe(before: Machine, moved: [Stage], after: Machine, at: Int) {
  require before.ticks_to(moved, after), 0 <= at < moved.size
  claim before.cycle_at(moved, after, at)
    .keeps_safe(before.is_safe_at(at - 1), before.is_safe_at(at), after.is_safe_at(at))

  (was, now) = (before.pipeline.stages, after.pipeline.stages)
  if before.is_safe_at(at - 1)
      or (before.is_safe_at(at) and not rises(before.view(at), before.view(at + 1))) {
    prove every higher in at + 1..moved.size { not is_risky(now[higher]) } by {
      makes_no_risk(before.cycle_at(moved, after, higher))
    }
  }
}

// Of the credit for this cycle, this much is left after the changes below stage `at`.
spec fn Machine.spare(self, after: Machine, at: Int) -> Int {
  (was, now) = (@pipeline.stages, after.pipeline.stages)
  has_run_on =
    straight_run(now.first(), after.next_address) < straight_run(was.first(), @next_address)
  (if has_run_on { 2 } else { 1 })
    + load(was, at)
    + entry_weight(was.first())
    - load(now, at)
    - entry_weight(now.first())
    - flow(@view(at - 1), @view(at), @is_safe_at(at - 1))
}

proof fn delay_is_paid(before: Machine, moved: [Stage], after: Machine, at: Int) {
  require before.ticks_to(moved, after), 1 <= at <= moved.size
  claim before.spare(after, at) >= 0
  claim 2 * delay(after.pipeline.stages, at)
    <= before.spare(after, at)
      + 2 * next_delay(before.view(at - 1), before.view(at), delay(before.pipeline.stages, at))
  decreases at

  cycle = before.cycle_at(moved, after, at - 1)
  stays_safe(before, moved, after, at - 1)
  if at == 1 {
    pays_for_fetch(
      cycle,
      before.next_address,
      after.next_address,
      before.is_safe_at(0),
      after.is_safe_at(0),
    )
  } else {
    delay_is_paid(before, moved, after, at - 1)
    pays_for_packet(
      cycle,
      before.is_safe_at(at - 2),
      before.is_safe_at(at - 1),
      after.is_safe_at(at - 1),
    )
  }
}

// No packet is held up forever, as long as no safe instruction leaves the stages below it.
proof fn hold_shortens(before: Machine, moved: [Stage], after: Machine, at: Int) {
  require before.ticks_to(moved, after), before.is_held(at)
  require not (before.is_safe_at(at - 1) and rises(before.view(at - 1), before.view(at)))
  claim after.hold_at(at) < before.hold_at(at)

  delay_is_paid(before, moved, after, at)
}

// The first part is where the next instruction is, and the second is what it has left to do there.
// The third is where the packet is that it's waiting for, and the last is how long that can be
// held.
pub spec fn Machine.distance(self) -> (Int, Int, Int, Int) {
  opaque

  claim result.0 >= 0 and result.1 >= 0 and result.2 >= 0 and result.3 >= 0

  stages = @pipeline.stages
  at = front(stages)
  if at < 0 { return (stages.size + 1, 0, @packets_at(0), 0) }
  oldest = stages[at].flight else return (stages.size + 2 + at, 0, 0, @hold_at(at))
  (wait, hold) = @wait_of(oldest, at)
  (stages.size - at, work_left(oldest), wait, hold)
}

// The oldest instruction waits for a packet to cross its way up, to make room for its result, or to
// bring what it lacks.
spec fn Machine.wait_of(self, oldest: Flight, at: Int) -> (Int, Int) {
  require 0 <= at < @pipeline.stages.size

  if @view(at).offers_flight {
    return (if falls(@view(at), @view(at + 1)) { 1 } else { 0 }, 0)
  }

  if oldest.is_ready() { return (1 - @packets_at(at), @hold_at(at)) }
  @wait_for(first_need(oldest), at)
}

spec fn Machine.wait_for(self, need: Need, at: Int) -> (Int, Int) {
  require 0 <= at < @pipeline.stages.size

  top = @pipeline.top()
  source = carrier(@pipeline.stages, at + 1, need)
  if source <= top { return (source, @hold_at(source)) }
  (source + requests_ahead(@ends(), need) + @packets_at(top), @hold_at(top))
}

spec fn Machine.packets_at(self, at: Int) -> Int {
  if @view(at).packet == Packet {} { 0 } else { 1 }
}

// Nothing gets above the front, other than the oldest instruction.
proof fn front_stays_clear(before: Machine, moved: [Stage], after: Machine) {
  require before.ticks_to(moved, after)

  spec at = front(before.pipeline.stages)
  claim every higher in at + 1..moved.size {
    (after.pipeline.stages[higher].flight is not none)
        == (higher == at + 1 and rises(before.view(at), before.view(higher)))
      and (after.pipeline.stages[higher].flight is not none
        or after.pipeline.stages[higher].packet.redirect is none)
  }
}

proof fn fetch_comes_closer(before: Machine, moved: [Stage], after: Machine) {
  require before.ticks_to(moved, after), not before.is_halted, front(before.pipeline.stages) < 0
  claim after.distance() < before.distance()

  front_stays_clear(before, moved, after)
  nothing_out(before.pipeline.stages, before.pipeline.top())
  prove before.next_address is not none
  prove before.cycle_at(moved, after, 0).is_right()
}

proof fn redirect_comes_closer(before: Machine, moved: [Stage], after: Machine, at: Int) {
  require before.ticks_to(moved, after), at == front(before.pipeline.stages), at >= 0
  require before.pipeline.stages[at].flight is none
  claim after.distance() < before.distance()

  front_stays_clear(before, moved, after)
  prove before.cycle_at(moved, after, at).is_right()
  if before.is_held(at) {
    hold_shortens(before, moved, after, at)
    prove front(after.pipeline.stages) == at and after.pipeline.stages[at].flight is none
  }
}

proof fn supply_comes_closer(
  before: Machine,
  moved: [Stage],
  after: Machine,
  at: Int,
  oldest: Flight,
  need: Need,
) {
  require before.ticks_to(moved, after), at == front(before.pipeline.stages), at >= 0
  require before.pipeline.stages[at].flight == oldest, after.pipeline.stages[at].flight == oldest
  require not before.view(at).offers_flight, lacks(oldest, need), not oldest.is_ready()
  claim after.wait_for(need, at) < before.wait_for(need, at)

  top = before.pipeline.top()
  source = carrier(before.pipeline.stages, at + 1, need)
  prove before.cycle_at(moved, after, at).is_right()
  if source <= top {
    prove before.cycle_at(moved, after, source).is_right()
    prove before.cycle_at(moved, after, source - 1).is_right()
    if before.is_held(source) {
      hold_shortens(before, moved, after, source)
      prove carries(after.pipeline.stages[source].packet, need)
    } else {
      prove source - 1 > at and carries(after.pipeline.stages[source - 1].packet, need)
    }
  } else {
    prove is_unmet_at(before.pipeline.stages, at, need)
    prove is_unmet(before.pipeline.stages, need)
    prove before.requests.has(need)
    prove before.cycle_at(moved, after, top).is_right()
    queue_moves_up(
      before.ends(),
      before.view(top),
      before.view(top + 1),
      before.view(-1),
      before.view(0),
      need,
    )
    if before.is_held(top) { hold_shortens(before, moved, after, top) }
    if before.packets_at(top) == 0 and requests_ahead(before.ends(), need) < 2 {
      prove carries(before.view(top + 1).packet, need)
      prove top > at and carries(after.pipeline.stages[top].packet, need)
    }
  }
}

proof fn oldest_comes_closer(
  before: Machine,
  moved: [Stage],
  after: Machine,
  at: Int,
  oldest: Flight,
) {
  require before.ticks_to(moved, after), at == front(before.pipeline.stages), at >= 0
  require before.pipeline.stages[at].flight == oldest, before.next_retired() == before.retired
  claim after.distance() < before.distance()

  front_stays_clear(before, moved, after)
  prove before.cycle_at(moved, after, at).is_right()
  if at < before.pipeline.top() { prove before.cycle_at(moved, after, at + 1).is_right() }
  if rises(before.view(at), before.view(at + 1)) {
    prove front(after.pipeline.stages) == at + 1
  } else {
    gets_on_or_waits(before.cycle_at(moved, after, at), oldest)
    prove front(after.pipeline.stages) == at
    if after.pipeline.stages[at].flight == oldest {
      if before.view(at).offers_flight {
        prove not falls(after.view(at), after.view(at + 1))
      } else if oldest.is_ready() {
        prove can_work(before.pipeline.stages[at], before.pipeline.placement.sites[at])
        prove after.packets_at(at) == 1
        if before.packets_at(at) == 1 { hold_shortens(before, moved, after, at) }
      } else {
        supply_comes_closer(before, moved, after, at, oldest, first_need(oldest))
      }

      prove after.wait_of(oldest, at) < before.wait_of(oldest, at)
    }
  }
}

proof fn comes_closer(before: Machine, moved: [Stage], after: Machine) {
  require before.ticks_to(moved, after), not before.is_halted
  claim before.next_retired() > before.retired or after.distance() < before.distance()

  at = front(before.pipeline.stages)
  if at < 0 {
    fetch_comes_closer(before, moved, after)
  } else if before.pipeline.stages[at].flight is some(oldest) {
    if before.next_retired() == before.retired {
      oldest_comes_closer(before, moved, after, at, oldest)
    }
  } else {
    redirect_comes_closer(before, moved, after, at)
  }
}
