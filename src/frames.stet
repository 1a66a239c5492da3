// Draws the pipeline as it stands at the end of a cycle, with the register file at the top.

import ./flight { Binding, Flight, Packet }
import ./machine { Event, Machine }
import ./program { Program }
import ./run { nonzero_words }
import ./stage

// The widths stay the same for a whole run, so that the streams line up from frame to frame.
pub type Layout { address_width: Size, assembly_width: Size }

const state_width = 18
const packet_width = 22

pub fn Layout.new(program: Program) -> Layout {
  Layout {
    address_width: program.address_width(),
    assembly_width: program.instructions.map(listed => listed.assembly().size).max() else 4,
  }
}

// `events` are those of the cycle that `machine` has just run.
pub fn Layout.frame(self, machine: Machine, events: [Event]) -> Text {
  pipeline = machine.pipeline
  labels = pipeline.placement.stage_labels()

  var top = List<Text>(), bottom = List<Text>()
  var notes = List.filled(pipeline.stages.size, List<Text>())
  for event in events {
    match event {
      :retired(retired) => top.push("retires {retired.address}")
      :sent(packet) => top.push("sends {describe_packet(packet)}")
      :in_stage(at, happened) => if note(happened) is some(text) { notes[at].push(text) }
      :fetched(address) => bottom.push("fetches {address}")
      :redirected(address) => bottom.push("starts again from {address}")
    }
  }

  var frame = "cycle {machine.cycle}\n"
  registers = nonzero_words(pipeline.registers, number => "r{number}")
  add_line(edit frame, "registers ({registers})  {top.join(", ")}")
  for at, holder in reverse pipeline.stages {
    climbing = @climbing(holder.flight)
    add_line(edit frame, "{labels[at]}  {climbing} {falling(holder.packet)} {notes[at].join(", ")}")
  }

  add_line(edit frame, "fetcher  {bottom.join(", ")}")
  frame + "\n"
}

fn add_line(edit frame: Text, line: Str) { frame.add("  {line.trim_end()}\n") }

fn Layout.climbing(self, occupant: Flight?) -> Text {
  flight = occupant else return "│" + " ".repeat(@address_width + @assembly_width + state_width + 4)
  address = "{flight.address}".pad_start(@address_width)
  assembly = flight.instruction.assembly().pad_end(@assembly_width)
  "↑ {address} {assembly}  {describe_state(flight).pad_end(state_width)}"
}

fn falling(packet: Packet) -> Text {
  "{if packet.is_empty() { "│" } else { "↓" }} {describe_packet(packet).pad_end(packet_width)}"
}

fn describe_state(flight: Flight) -> Text {
  wanted = flight.instruction
  if flight.is_executed {
    return if wanted.target is some(target) { "done r{target}={flight.value}" } else { "done" }
  }

  if flight.cycles_worked > 0 {
    return "working {flight.cycles_worked}/{wanted.opcode.cycles}"
  }

  if flight.is_ready() { return "ready" }

  var needs = List<Text>()
  for source in [wanted.left, wanted.right] {
    if source is some(register) and flight.wants(register) { needs.push_unique("r{register}") }
  }

  if flight.needs_turn() and not flight.has_turn { needs.push("turn") }
  "needs {needs.join(" ")}"
}

fn describe_binding(binding: Binding) -> Text { "r{binding.register}={binding.value}" }

fn describe_packet(packet: Packet) -> Text {
  var parts = [packet.first, packet.second].filter_map(slot => slot.map(describe_binding))
  if packet.has_turn { parts.push("turn") }
  if packet.redirect is some(address) { parts.push("goto {address}") }
  parts.join(" ")
}

fn note(event: stage.Event) -> Text? {
  match event {
    :took(binding) => "takes {describe_binding(binding)}"
    :took_turn => "takes the turn"
    :canceled(binding) => "cancels {describe_binding(binding)}"
    :replaced(obsolete, newer) => "replaces {describe_binding(obsolete)} with {newer.value}"
    :flushed(flight) => "flushes {flight.address}"
    :stalled => "stalls"
    :worked => none  // The instruction's state shows this.
    :blocked => "waits for room"
    :executed(_) => "executes"
  }
}
