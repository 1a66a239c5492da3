// The help, and output that nobody reads.

import server/scenarios { run_command, start_command, write_file }
import ../helpers { tiny }
import ../main { with_tool }

test "the help goes to standard output" with scenarios {
  with_tool(() => {
    ran = run_command("draw --help")
    expect ran.stdout.starts_with("usage: counterflow draw [options] PROGRAM PLACEMENT\ndraw the ")
    expect ran.exit_code == 0 and ran.stderr == ""
  })
}

test "the help gives the letter for a unit with no multiplier" with scenarios {
  with_tool(() => {
    expect run_command("--help").stdout.contains("a is one with no multiplier")
  })
}

test "a reader that goes away ends the tool with 141" with scenarios {
  with_tool(() => {
    write_file("p", tiny)
    process = start_command("draw -x p AM")
    process.close_output()
    expect process.wait_for_exit(1m) == 141
  })
}
