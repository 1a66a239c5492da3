// Times one program on several placements.

import parallel
import ./arrangements
import ./placement { Placement }
import ./program { Program }
import ./run { Run, Tally }

pub data Timing { placement: Placement, cycles: Int, is_halted: Bool, tally: Tally }

fn time(program: Program, placement: Placement, max_cycles: Int?) -> Timing {
  var current = Run.new(program, placement, max_cycles)
  current.finish()
  machine = current.machine
  Timing { placement, cycles: machine.cycle, is_halted: machine.is_halted, tally: current.tally }
}

// A run that was cut short is slower than one that halted in the same cycle.
fn Timing.slowness(self) -> (Int, Bool) { (@cycles, not @is_halted) }

// Returns the fastest first. Placements that tie stay in the order given.
pub fn compare(program: Program, placements: [Placement], max_cycles: Int?) -> List<Timing> {
  var timings = parallel.map(placements, placement => time(program, placement, max_cycles))
  timings.sort_by(timing => timing.slowness())
  timings
}

// `timings` has the fastest arrangements, and then the slowest one.
pub data Ranking { tried: Int, timings: List<Timing> }

const usual_batch_size = 4096

// Times every arrangement of the stages. There can be millions, so only `top` and the slowest are
// kept.
pub fn rank(
  program: Program,
  stages: Placement,
  top: Int,
  max_cycles: Int?,
  batch_size: Int = usual_batch_size,
) -> Ranking {
  require top >= 1, batch_size >= 1

  var remaining = arrangements.of(stages), ranking = Ranking { tried: 0, timings: [] }
  loop {
    var batch = List<Placement>()
    while batch.size < batch_size and remaining.next() is some(placement) { batch.push(placement) }
    if batch.is_empty() { break }

    ranking.tried += batch.size
    ranking.timings.append(compare(program, batch, max_cycles))

    // Trimming goes through all that's kept, so the more that is, the less often it's done.
    if ranking.timings.size - top > top / 8 { ranking.trim(top) }
  }

  ranking.trim(top)
  ranking
}

// Puts the timings in order, and drops all but the `top` fastest and the slowest.
fn Ranking.trim(edit self, top: Int) {
  require top >= 1

  @timings.sort_by(timing => timing.slowness())
  if @timings.size - 1 > top { @timings.remove_range(top, @timings.size - 1) }
}

// Runs that were cut short have no order among themselves, so none is called fastest or slowest.
pub fn Ranking.caption(self) -> Text {
  listed = @timings.size
  everything = "{@tried.with_commas()} arrangements"
  if listed == @tried { return "These are all {everything}.\n" }

  cut_short = @timings.count(timing => not timing.is_halted)
  if cut_short == listed {
    return "These are {listed} of {everything}, which were all cut short.\n"
  }

  rest = match cut_short {
    0 => "the slowest"
    1 => "1 that was cut short"
    else => "{cut_short} that were cut short"
  }

  "These are the fastest {listed - max(cut_short, 1)} of {everything}, and {rest}.\n"
}

const headings: List<Text> = ["placement", "cycles", "slower", "stalls", "flushed", "canceled"]
const longest_bar = 30

// `timings` has the fastest first. There can be millions, and their cells take much more memory
// than the table does, so the cells are made once to measure the columns and again to fill them.
pub fn format(timings: [Timing]) -> Text {
  require not timings.is_empty()

  fastest = timings[0].cycles
  slowest = timings[timings.size - 1].cycles
  var widths: List<Size> = headings.map(heading => heading.size)
  for timing in timings {
    for column, cell in timing.cells(fastest) { widths[column] = max(widths[column], cell.size) }
  }

  var text = "{align(headings, widths)}\n"
  for timing in timings {
    bar = "█".repeat((longest_bar * timing.cycles).ceil_div(slowest))
    text.add("{align(timing.cells(fastest), widths)}  {bar}\n")
  }

  text
}

// Returns a cell for each heading. They're all ASCII, so a cell is as wide as its size.
fn Timing.cells(self, fastest: Int) -> List<Text> {
  at_least = if @is_halted { "" } else { ">" }
  percent = 100.0 * F64(@cycles - fastest) / F64(fastest)
  [
    "{@placement}",
    "{at_least}{@cycles}",
    if @is_halted { "{percent.to_fixed(1)}%" } else { "?" },
    "{@tally.stalls}",
    "{@tally.flushed}",
    "{@tally.canceled}",
  ]
}

// The placement goes on the left of its column, and each number on the right.
fn align(cells: [Text], widths: [Size]) -> Text {
  var row = cells[0].pad_end(widths[0])
  for column in 1..cells.size { row.add("  {cells[column].pad_start(widths[column])}") }
  row
}
