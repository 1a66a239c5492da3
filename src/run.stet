// One run of a program on a placement, with counts of what happened on the way.

import ./machine { Event, Machine, halts_with_answer, one_more }
import ./placement { Placement }
import ./program { Program }

pub data Tally {
  flushed: Int = 0,
  canceled: Int = 0,  // This includes the results that were replaced.
  stalls: Int = 0,    // Each instruction adds one for each cycle that it waits at its last unit.
}

inline fn Tally.count(edit self, event: Event) {
  match event {
    :in_stage(_, :flushed(_)) => @flushed = one_more(@flushed)
    :in_stage(_, :canceled(_) | :replaced(_, _)) => @canceled = one_more(@canceled)
    :in_stage(_, :stalled) => @stalls = one_more(@stalls)
    else => {}
  }
}

pub type Run { pub readonly machine: Machine, pub readonly tally: Tally, max_cycles: Int? }

pub fn Run.new(program: Program, take placement: Placement, max_cycles: Int?) -> Run {
  claim result.machine.is_start_of(program, placement) and result.max_cycles == max_cycles
  claim never panics

  Run { machine: Machine.new(program, placement), tally: Tally {}, max_cycles }
}

pub fn Run.is_over(self) -> Bool { @machine.is_halted or @max_cycles == @machine.cycle }

// Runs one cycle, and returns what happened in it.
pub fn Run.step(edit self) -> List<Event> {
  proved require not @is_over()

  var events = List<Event>()
  @machine.tick(event => events.push(event))
  for event in events { @tally.count(event) }
  events
}

pub fn Run.finish(edit self) {
  // Whatever the placement, a run that halts has the answer of one instruction at a time.
  claim if @machine.is_halted { @machine.has_answer_to((old @machine).program) }
  claim @machine.is_halted or @max_cycles == @machine.cycle
  claim @max_cycles == old @max_cycles
  claim @machine.pipeline.placement == (old @machine).pipeline.placement
  claim never panics except [one_more]

  while not @is_over() { @retire_next() }
  proof halts_with_answer(@machine)
}

// The next instruction always retires. So a program that halts does so on every placement.
fn Run.retire_next(edit self) {
  claim terminates
  claim @is_over() or @machine.retired == old @machine.retired + 1

  goal = one_more(@machine.retired)
  while not @is_over() and @machine.retired < goal {
    decreases (
      goal - @machine.retired,
      @machine.distance().0,
      @machine.distance().1,
      @machine.distance().2,
      @machine.distance().3,
    )

    @machine.tick(event => @tally.count(event))
  }
}

pub fn Run.summary(self) -> Text {
  ending = if @machine.is_halted { "halted" } else { "was still running" }
  lines: List<Text> = [
    "{@machine.pipeline.placement} {ending} after {@machine.cycle.with_noun("cycle", "cycles")}",
    "instructions: {@machine.retired} retired, {@tally.flushed} flushed",
    "results canceled: {@tally.canceled}",
    "stalls: {@tally.stalls}",
    "registers: {nonzero_words(@machine.pipeline.registers, number => "r{number}")}",
    "memory: {nonzero_words(@machine.memory, address => "[{address}]")}",
  ]

  lines.join("\n") + "\n"
}

pub fn nonzero_words(words: [u16], name: fn(Int) -> Text) -> Text {
  var shown = List<Text>()
  for at, word in words {
    if word != 0 { shown.push("{name(at)}={word}") }
  }

  if shown.is_empty() { "all zero" } else { shown.join(" ") }
}
