// Draws many cycles in one picture, with time running to the right and a row for each stage.
// Instructions then make rising lines in one panel, and results make falling lines in the other.

import ./flight { Packet }
import ./machine { Event, Machine }
import ./placement { Placement }
import ./program { Program }

pub const legend = """
  ↑ instructions, by address:  3* in a unit   3? stalled   3x flushed
  ↓ results, by register (0 to f):  t the turn   ! a redirect   - all canceled
  """

const band_width = 92  // With its labels, this fits a terminal of 100 columns.
const cycles_per_label = 5

// One cycle, with a cell for each stage in each panel.
type Column { instructions: List<Text>, results: List<Text> }

// A chart is printed in bands, so that a long run needs no more memory than a short one.
pub type Chart {
  labels: List<Text>,
  cell_width: Size,
  first_cycle: Int = 0,
  band: List<Column> = [],
}

pub fn Chart.new(program: Program, placement: Placement) -> Chart {
  // A cell holds an address and a mark, or three signs for a packet, and then a space.
  Chart { labels: placement.stage_labels(), cell_width: max(program.address_width() + 1, 3) + 1 }
}

// `events` are those of the cycle that `machine` has just run.
pub fn Chart.add(edit self, machine: Machine, events: [Event]) {
  if @band.is_empty() { @first_cycle = machine.cycle }

  stages = machine.pipeline.stages
  var instructions = stages.map(holder => holder.flight.map(flight => "{flight.address}") else "")
  var results = stages.map(holder => packet_signs(holder.packet))
  for event in events {
    :in_stage(at, happened) = event else continue
    match happened {
      :worked | :blocked | :executed(_) => instructions[at].add("*")
      :stalled => instructions[at].add("?")
      :flushed(flight) => instructions[at] = "{flight.address}x"
      :canceled(_) => if results[at].is_empty() { results[at] = "-" }
      :took(_) | :took_turn | :replaced(_, _) => {}
    }
  }

  @band.push(Column { instructions, results })
}

fn packet_signs(packet: Packet) -> Text {
  var signs = ""
  for slot in [packet.first, packet.second] {
    if slot is some(binding) { signs.add(binding.register.hex(1)) }
  }

  // A turn that travels with a redirect is left out, since no instruction can take it.
  if packet.redirect is not none { signs.add("!") } else if packet.has_turn { signs.add("t") }
  signs
}

pub fn Chart.is_full(self) -> Bool { (@band.size + 1) * @cell_width > band_width }

// Returns the cycles that were added since the last call.
pub fn Chart.take_band(edit self) -> Text {
  if @band.is_empty() { return "" }

  var ruler = "cycle".pad_end(@labels[0].size + 3)
  for offset in 0..@band.size by cycles_per_label {
    ruler.add("{@first_cycle + offset}".pad_end(cycles_per_label * @cell_width))
  }

  instructions = @panel("↑", (column, at) => column.instructions[at])
  results = @panel("↓", (column, at) => column.results[at])
  @band.clear()
  "{ruler.trim_end()}\n{instructions}\n{results}\n"
}

fn Chart.panel(self, arrow: Str, cell: fn(Column, Int) -> Text) -> Text {
  var panel = ""
  for at, label in reverse @labels {
    row = @band.map(column => cell(column, at).pad_end(@cell_width)).join("")
    panel.add("{"{label} {arrow} {row}".trim_end()}\n")
  }

  panel
}
