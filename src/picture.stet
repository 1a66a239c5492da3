// Draws a run as it goes, in either of the two styles.

import ./chart { Chart }
import ./frames { Layout }
import ./machine { Event, Machine }
import ./run { Run }

pub type Style = frames | chart

type Picture = frames(Layout) | chart(Chart)

// Runs to the end, and draws the cycles from `first_cycle` on. A run may never end, so each piece
// is passed to `print` as soon as it's complete.
pub fn draw<E>(edit current: Run, style: Style, first_cycle: Int, print: fn(Str) fails E) {
  var picture = Picture.new(style, current.machine)
  if picture is :chart(_) { print("{chart.legend}\n\n") }
  while not current.is_over() {
    events = current.step()
    if current.machine.cycle < first_cycle { continue }
    if picture.add(current.machine, events) is some(piece) { print(piece) }
  }

  if edit picture is :chart(bands) { print(bands.take_band()) }
}

fn Picture.new(style: Style, machine: Machine) -> Picture {
  match style {
    :frames => :frames(Layout.new(machine.program))
    :chart => :chart(Chart.new(machine.program, machine.pipeline.placement))
  }
}

// Returns the frame or the band that this cycle completes.
fn Picture.add(edit self, machine: Machine, events: [Event]) -> Text? {
  match edit self {
    :frames(layout) => layout.frame(machine, events)
    :chart(bands) => {
      bands.add(machine, events)
      if bands.is_full() { bands.take_band() } else { none }
    }
  }
}
