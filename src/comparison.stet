// Times one program on several placements.

import parallel
import unicode
import ./placement { Placement }
import ./program { Program }
import ./run { Run, Tally }

pub data Timing { placement: Placement, cycles: Int, is_halted: Bool, tally: Tally }

fn time(program: Program, placement: Placement, max_cycles: Int?) -> Timing {
  var current = Run.new(program, placement, max_cycles)
  current.finish()
  machine = current.machine
  Timing { placement, cycles: machine.cycle, is_halted: machine.is_halted, tally: current.tally }
}

// A run that was cut short is slower than one that halted in the same cycle.
fn Timing.slowness(self) -> (Int, Bool) { (@cycles, not @is_halted) }

// Returns the fastest first. Placements that tie stay in the order given.
pub fn compare(program: Program, placements: [Placement], max_cycles: Int?) -> List<Timing> {
  var timings = parallel.map(placements, placement => time(program, placement, max_cycles))
  timings.sort_by(timing => timing.slowness())
  timings
}

const longest_bar = 30

// `timings` has the fastest first.
pub fn format(timings: [Timing]) -> Text {
  require not timings.is_empty()

  fastest = timings[0].cycles
  slowest = timings[timings.size - 1].cycles
  var rows: List<List<Text>> = [["placement", "cycles", "slower", "stalls", "flushed", "canceled"]]
  for timing in timings {
    at_least = if timing.is_halted { "" } else { ">" }
    percent = 100.0 * F64(timing.cycles - fastest) / F64(fastest)
    rows.push([
      "{timing.placement}",
      "{at_least}{timing.cycles}",
      if timing.is_halted { "{percent.to_fixed(1)}%" } else { "?" },
      "{timing.tally.stalls}",
      "{timing.tally.flushed}",
      "{timing.tally.canceled}",
      "█".repeat((longest_bar * timing.cycles).ceil_div(slowest)),
    ])
  }

  unicode.format_table(rows, [:left, :right, :right, :right, :right, :right])
}
