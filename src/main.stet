// The `counterflow` command. This is the only module that prints.

import cli
import io
import system
import ./arrangements
import ./command_line { Options, Window }
import ./comparison
import ./input
import ./picture { Style }
import ./placement { Placement }
import ./program { Program }
import ./run { Run }
import ./spec/counting { arrangement_count }

table Failure | exit_code: u8 {
  unfinished  | 1
  bad_input   | 2
  lost_output | 3
  reader_left | 141  // This is what a shell reports for a tool that a closed pipe ends.
}

type Stopped { failure: Failure, message: Text }

fn read_program(file: cli.FileOrDash, options: Options) -> Program {
  input.read_program(file, options.format()) catch e {
    fail Stopped { failure: :bad_input, message: "{e}" }
  }
}

fn print(text: Str) {
  io.write_stdout(text) catch e {
    failure: Failure = if e.reason is :closed { :reader_left } else { :lost_output }
    fail Stopped { failure, message: "the output is incomplete: {e}" }
  }
}

fn check_halted(is_halted: Bool) {
  if not is_halted {
    fail Stopped { failure: :unfinished, message: "a run reached --max-cycles before it halted" }
  }
}

fn check_arrangements(stages: Placement, limit: Int) {
  claim fails == (arrangement_count(stages) > limit)

  count = arrangements.count(stages)
  if count is some(known) and known <= limit { return }

  amount = count?.with_commas() else "too many"
  allowed = "--max-arrangements allows {limit.with_commas()}"
  fail Stopped {
    failure: :bad_input,
    message: "the stages have {amount} arrangements, and {allowed}",
  }
}

// Runs the program on one placement, draws it if there's a style, and prints the outcome.
fn run_once(
  options: Options,
  file: cli.FileOrDash,
  placement: Placement,
  drawing: (Style, Window)?,
) {
  loaded = read_program(file, options)
  var current = Run.new(loaded, placement, options.cycle_limit())
  if drawing is some((style, window)) { picture.draw(edit current, style, Int(window.from), print) }
  current.finish()
  print(current.summary())
  check_halted(current.machine.is_halted)
}

fn perform(options: Options) {
  // No ranking starts that has more arrangements than the command line allows.
  claim before comparison.rank(_, ranked, _, _, _) {
    options.command is :rank(_, _, search)
      and arrangement_count(ranked) <= Int(search.max_arrangements)
  }

  // And none is refused for any other limit or stages.
  claim before check_arrangements(checked, limit) {
    options.command is :rank(_, given, search)
      and checked == given
      and limit == Int(search.max_arrangements)
  }

  max_cycles = options.cycle_limit()
  match options.command {
    :list(file) => print(read_program(file, options).listing())
    :run(file, placement) => run_once(options, file, placement, none)
    :draw(file, placement, window) => run_once(options, file, placement, (:frames, window))
    :chart(file, placement, window) => run_once(options, file, placement, (:chart, window))
    :compare(file, placements) => {
      timings = comparison.compare(read_program(file, options), placements, max_cycles)
      print(comparison.format(timings))
      check_halted(timings.all(timing => timing.is_halted))
    }
    :rank(file, stages, search) => {
      // This doesn't wait for the program.
      check_arrangements(stages, Int(search.max_arrangements))
      loaded = read_program(file, options)
      ranking = comparison.rank(loaded, stages, Int(search.top), max_cycles)
      print(comparison.format(ranking.timings) + ranking.caption())
      check_halted(ranking.timings.all(timing => timing.is_halted))
    }
  }
}

fn obey_command_line() -> u8 {
  options = command_line.read_options() catch e {
    if e.reason is not :help { return cli.report(e) }

    // The library would print this too, but with the wrong exit code if it was lost.
    print(e.help.map(line => "{line}\n").join(""))
    return 0
  }

  perform(options)
  0
}

fn main() -> u8 {
  obey_command_line() catch e {
    if e.failure is :reader_left { return e.failure.exit_code }
    io.report(e.failure.exit_code, "counterflow: {system.unquoted_line(e.message)}")
  }
}
