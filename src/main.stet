// The `counterflow` command. This is the only module that reads or prints.

import cli
import io
import system
import ./hex
import ./program { Program }

// Emulates a counterflow pipeline, in which instructions climb while results descend.
data Options {
  hex: Bool,  // the program is written in hex, with # before a comment
  command: Command,
}

type Command =
  | list(program: cli.FileOrDash)  // print a program's instructions

Options is cli.Cli { hex as "-x --hex", command as "COMMAND" }

table Failure | exit_code: u8 {
  bad_input   | 2
  lost_output | 3
}

type Stopped { failure: Failure, message: Text }

fn read_program(file: cli.FileOrDash, is_hex: Bool) -> Program {
  {
    contents = io.reader_or_stdin(file.path()).read_all()
    program.load(if is_hex { hex.parse(contents) } else { contents })
  } catch e {
    fail Stopped { failure: :bad_input, message: "{e}" }
  }
}

fn print(text: Str) {
  io.write_stdout(text) catch e {
    fail Stopped { failure: :lost_output, message: "the output is incomplete: {e}" }
  }
}

fn perform(options: Options) {
  match options.command {
    :list(file) => print(read_program(file, options.hex).listing())
  }
}

fn main() -> u8 {
  options = cli.read<Options>("counterflow") catch e { return cli.report(e) }
  perform(options) catch e {
    return io.report(e.failure.exit_code, "counterflow: {system.unquoted_line(e.message)}")
  }

  0
}
