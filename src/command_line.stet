// The commands and their options. The comments on these types are the text of --help.

import cli
import system
import ./input
import ./option_number { OptionNumber }
import ./placement { Placement }

// Emulates a counterflow pipeline, in which instructions climb while results descend.
// A placement has a letter for each stage, from the bottom up, as in A..M.A: A is an arithmetic
// unit, a is one with no multiplier, M is a memory unit, and a dot is a plain stage.
pub data Options {
  hex: Bool,              // the program is written in hex, with # before a comment
  assembly: Bool,         // the program is written in assembly, with labels and data
  max_cycles: Positive?,  // stop a run that hasn't halted after N cycles
  command: Command,
} where not (hex and assembly), "--hex and --assembly can't be used together"

pub fn Options.format(self) -> input.Format {
  if @assembly { :assembly } else if @hex { :hex } else { :bytes }
}

pub fn Options.cycle_limit(self) -> Int? { @max_cycles.map(limit => Int(limit)) }

pub type Positive = OptionNumber where it >= 1

pub type Command =
  | list(program: cli.FileOrDash)                       // print a program's instructions
  | run(program: cli.FileOrDash, placement: Placement)  // print the time and the final state
  // draw the pipeline after each cycle
  | draw(program: cli.FileOrDash, placement: Placement, Window)
  // draw the cycles side by side
  | chart(program: cli.FileOrDash, placement: Placement, Window)
  | compare(program: cli.FileOrDash, placements: Placements)  // time each placement
  // time every arrangement of a placement's stages
  | rank(program: cli.FileOrDash, placement: Placement, Search)

pub type Placements = List<Placement> where it.size > 0

pub data Window {
  from: Positive = 1,  // start drawing at cycle N
}

pub data Search {
  top: Positive = 10,                       // list the N fastest
  max_arrangements: Positive = 10_000_000,  // refuse if there are more than N arrangements
}

pub Options is cli.Cli {
  hex as "-x --hex",
  assembly as "-a --assembly",
  max_cycles as "--max-cycles N",
  command as "COMMAND"
}

pub Window is cli.Cli { from as "--from N" }
pub Search is cli.Cli { top as "--top N", max_arrangements as "--max-arrangements N" }

// A request for help fails too, with the reason `:help`, and nothing is printed.
pub fn read_options() -> Options {
  cli.read<Options>("counterflow", prints_help: false) catch e { fail with_complaint(e) }
}

// When one of our types can't read an argument, the library only gives that type's `misfit`, which
// is the same for any text. This asks the type what's wrong with the one that was typed.
fn with_complaint(take e: cli.Error) -> cli.Error {
  if e.reason is not :invalid { return e }
  at = e.position else return e
  typed = system.raw_name_bytes(Env.args()[at]).utf8_lossy()
  complaint = if "{e}".contains(Placement.misfit) {
    Placement.complaint(typed)
  } else if "{e}".contains(OptionNumber.misfit) {
    OptionNumber.complaint(typed.trim_prefix("{e.name}="))
  } else {
    return e
  }

  cli.invalid("counterflow", system.unquoted_line("{e.name} {complaint}"))
}
