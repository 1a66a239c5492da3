// Times one program on several placements.

import parallel
import unicode
import ./placement { Placement }
import ./program { Program }
import ./run { Run, Tally }

pub data Timing { placement: Placement, cycles: Int, is_halted: Bool, tally: Tally }

fn time(program: Program, placement: Placement, max_cycles: Int?) -> Timing {
  var current = Run.new(program, placement, max_cycles)
  current.finish()
  machine = current.machine
  Timing { placement, cycles: machine.cycle, is_halted: machine.is_halted, tally: current.tally }
}

// A run that was cut short is slower than one that halted in the same cycle.
fn Timing.slowness(self) -> (Int, Bool) { (@cycles, not @is_halted) }

// Returns the fastest first. Placements that tie stay in the order given.
pub fn compare(program: Program, placements: [Placement], max_cycles: Int?) -> List<Timing> {
  var timings = parallel.map(placements, placement => time(program, placement, max_cycles))
  timings.sort_by(timing => timing.slowness())
  timings
}

// `timings` has the fastest arrangements, and then the slowest one.
pub data Ranking { tried: Int, timings: List<Timing> }

const usual_batch_size = 4096

// Times every arrangement of the stages. There can be millions, so only `top` and the slowest are
// kept.
pub fn rank(
  program: Program,
  stages: Placement,
  top: Int,
  max_cycles: Int?,
  batch_size: Int = usual_batch_size,
) -> Ranking {
  require top >= 1, batch_size >= 1

  var remaining = stages.arrangements(), ranking = Ranking { tried: 0, timings: [] }
  loop {
    var batch = List<Placement>()
    while batch.size < batch_size and remaining.next() is some(placement) { batch.push(placement) }
    if batch.is_empty() { break }

    ranking.tried += batch.size
    ranking.timings.append(compare(program, batch, max_cycles))

    // Trimming goes through all that's kept, so it waits for a surplus that's in proportion to
    // that.
    if ranking.timings.size - top > top / 8 { ranking.trim(top) }
  }

  ranking.trim(top)
  ranking
}

// Puts the timings in order, and drops all but the `top` fastest and the slowest.
fn Ranking.trim(edit self, top: Int) {
  require top >= 1

  @timings.sort_by(timing => timing.slowness())
  if @timings.size - 1 > top { @timings.remove_range(top, @timings.size - 1) }
}

// Runs that were cut short have no order among themselves, so none is called fastest or slowest.
pub fn Ranking.caption(self) -> Text {
  listed = @timings.size
  everything = "{@tried.with_commas()} arrangements"
  if listed == @tried { return "These are all {everything}.\n" }

  cut_short = @timings.count(timing => not timing.is_halted)
  if cut_short == listed {
    return "These are {listed} of {everything}, which were all cut short.\n"
  }

  rest = match cut_short {
    0 => "the slowest"
    1 => "1 that was cut short"
    else => "{cut_short} that were cut short"
  }

  "These are the fastest {listed - max(cut_short, 1)} of {everything}, and {rest}.\n"
}

const longest_bar = 30

// `timings` has the fastest first.
pub fn format(timings: [Timing]) -> Text {
  require not timings.is_empty()

  fastest = timings[0].cycles
  slowest = timings[timings.size - 1].cycles
  var rows: List<List<Text>> = [["placement", "cycles", "slower", "stalls", "flushed", "canceled"]]
  for timing in timings {
    at_least = if timing.is_halted { "" } else { ">" }
    percent = 100.0 * F64(timing.cycles - fastest) / F64(fastest)
    rows.push([
      "{timing.placement}",
      "{at_least}{timing.cycles}",
      if timing.is_halted { "{percent.to_fixed(1)}%" } else { "?" },
      "{timing.tally.stalls}",
      "{timing.tally.flushed}",
      "{timing.tally.canceled}",
      "█".repeat((longest_bar * timing.cycles).ceil_div(slowest)),
    ])
  }

  unicode.format_table(rows, [:left, :right, :right, :right, :right, :right])
}
