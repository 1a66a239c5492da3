// What `rank` lists, and when it refuses to start.

import random
import server/scenarios { CommandResult, run_command, start_command, write_file }
import ../helpers { example, tiny }
import ../main { cut_short, every_command, lines, over_limit, summing, summing_squares, with_tool }
import ../spec/model

test "rank lists the fastest arrangements and the slowest" with scenarios {
  with_tool(() => {
    write_file("p", example("fibonacci.hex"))
    every_row = run_command("compare -x p .AM .MA A.M AM. M.A MA.").stdout
    expect run_command("rank -x p AM. --top {each(5, 6, Int.max_value())}")
      == CommandResult { stdout: every_row + "These are all 6 arrangements.\n" }

    rows = every_row.lines()
    caption = "These are the fastest 2 of 6 arrangements, and the slowest."
    expect run_command("rank -x p AM. --top 2").stdout.lines()
      == [rows[0], rows[1], rows[2], rows[6], caption]
  })
}

test "rank lists ten unless it's told otherwise" with scenarios {
  with_tool(() => {
    expect run_command("rank -x - AM..", input: tiny).stdout
      .ends_with("These are the fastest 10 of 12 arrangements, and the slowest.\n")
  })
}

test "rank tells a from A, and lists a last in a tie" with scenarios {
  with_tool(() => {
    expected = lines("""
      placement  cycles  slower  stalls  flushed  canceled
      AaM            42    0.0%       7        1        15  ████████████████████████
      aAM            42    0.0%       7        1        15  ████████████████████████
      AMa            47   11.9%       3        2        15  ███████████████████████████
      aMA            47   11.9%       3        2        15  ███████████████████████████
      MAa            54   28.6%      12        1        16  ██████████████████████████████
      MaA            54   28.6%      12        1        16  ██████████████████████████████
      These are all 6 arrangements.
      """)
    expect run_command("rank -a - aAM", input: lines(summing)) == CommandResult { stdout: expected }
    expect run_command("rank -a - AAAAaaaaMMMM....", input: lines(summing))
      == over_limit("63,063,000", "10,000,000")
  })
}

test "every run of rank and compare starts from the same data" with scenarios {
  with_tool(() => {
    write_file("p", lines("""
      count: [0] = 3
      again: load r1, [r0+count]
      jeq r1, r0, done
      addi r1, r1, -1
      store r1, [r0+count]
      jump again
      done:
      """))
    rows = lines("""
      placement  cycles  slower  stalls  flushed  canceled
      .AM            61    0.0%      11        1        13  ██████████████████████
      .MA            66    8.2%      10        2         7  ████████████████████████
      AM.            68   11.5%      28        0        10  ████████████████████████
      A.M            76   24.6%      29        0        10  ███████████████████████████
      MA.            79   29.5%      25        1        13  ████████████████████████████
      M.A            85   39.3%      24        2        11  ██████████████████████████████
      """)
    expect run_command("rank -a p AM.")
      == CommandResult { stdout: rows + "These are all 6 arrangements.\n" }
    expect run_command("compare -a p M.A MA. A.M AM. .MA .AM") == CommandResult { stdout: rows }
  })
}

test "a long placement with few arrangements is ranked" with scenarios {
  with_tool(() => {
    expected = lines("""
      placement                                 cycles  slower  stalls  flushed  canceled
      AAAAAAAAAAAAAAAAAAAAAAAAAAAAAAAAAAAAAAAM      49    0.0%       0        0         4  █████████████████
      MAAAAAAAAAAAAAAAAAAAAAAAAAAAAAAAAAAAAAAA      89   81.6%      40        0         5  ██████████████████████████████
      These are the fastest 1 of 40 arrangements, and the slowest.
      """)
    expect run_command("rank -x - {"A".repeat(39)}M --top 1 --max-arrangements 40", input: tiny)
      == CommandResult { stdout: expected }
  })
}

test "rank says so if even one arrangement was cut short" with scenarios {
  with_tool(() => {
    write_file("p", example("fibonacci.hex"))
    expect run_command("rank -x p AAM... --top 1 --max-cycles 438").exit_code == 1
    expect run_command("rank -x p AAM... --top 1 --max-cycles 439").exit_code == 0
  })
}

// Given the time, MAA... takes 293 cycles and AAM... takes 335.
test "rank doesn't call an arrangement the slowest if it was cut short" with scenarios {
  with_tool(() => {
    write_file("p", example("squares.hex"))
    rows =
      run_command("rank -x p AAM... --top 1 --max-cycles 280").stdout.lines().map(row => "{row}")
    expect rows[1].starts_with(".A..MA ") and rows[2].starts_with("MAA... ")
    expect rows[3] == "These are the fastest 1 of 60 arrangements, and 1 that was cut short."
    expect run_command("rank -x p AAM... --top 2 --max-cycles 100").stdout
      .ends_with("These are 3 of 60 arrangements, which were all cut short.\n")
  })
}

test "rank fills --top with arrangements that were cut short" with scenarios {
  with_tool(() => {
    expected = lines("""
      placement  cycles  slower  stalls  flushed  canceled
      .aMA           55    0.0%       0        1        25  █████████████████████████████
      a.AM           55    0.0%       6        0        19  █████████████████████████████
      .aAM           57    3.6%       6        1        20  ██████████████████████████████
      .AMa          >57       ?       6        3        26  ██████████████████████████████
      .AaM          >57       ?      12        2        22  ██████████████████████████████
      aMA.          >57       ?       6        0        21  ██████████████████████████████
      These are the fastest 3 of 24 arrangements, and 3 that were cut short.
      """)
    expect run_command("rank -a - AaM. --top 5 --max-cycles 57", input: lines(summing_squares))
      == cut_short(expected)
  })
}

test "rank accepts as many arrangements as its limit, and no more" with scenarios {
  with_tool(() => {
    expected = lines("""
      placement  cycles  slower  stalls  flushed  canceled
      ..MA.A        207    0.0%       2        3        95  ███████████████
      ..MAA.        207    0.0%       2        3        95  ███████████████
      .AMA..        207    0.0%       2        3        94  ███████████████
      MA...A        439  112.1%     238        1        61  ██████████████████████████████
      These are the fastest 3 of 60 arrangements, and the slowest.
      """)
    write_file("p", example("fibonacci.hex"))
    command = "rank -x p AAM... --top 3 --max-arrangements"
    expect run_command("{command} {each(60, Int.max_value())}")
      == CommandResult { stdout: expected }
    expect run_command("{command} 59") == over_limit("60", "59")
  })
}

test "rank refuses more than ten million arrangements, whatever else it's told" with scenarios {
  with_tool(() => {
    flags = each("", "--top 1", "--max-cycles 1")
    expect run_command("rank -x - AAAAAAAAAAMMMMMMMMMM..... {flags}", input: tiny)
      == over_limit("9,816,086,280", "10,000,000")
  })
}

test "rank refuses without waiting for the program" with scenarios {
  with_tool(() => {
    process = start_command("rank - AM{".".repeat(3161)}")
    expect process.wait_for_exit(1m) == 2
    expect process.stdout() == ""
    expect process.stderr() == over_limit("10,001,406", "10,000,000").stderr
  })
}

test "the number that rank refuses is the number that it would have tried" (seed: u64)
    with scenarios {
  var rng = random.new(seed)
  stages = model.random_placement(edit rng, 6)
  with_tool(() => {
    unlimited = run_command("rank -x - {stages} --top 1000", input: tiny)
    tried = Set.of(unlimited.stdout.lines()).size - 2  // There's a heading and a caption.
    expect run_command("rank -x - {stages} --top 1000 --max-arrangements {tried}", input: tiny)
      == unlimited
    expect run_command("rank -x - {stages} --max-arrangements {tried - 1}", input: tiny)
      == over_limit("{tried}", "{tried - 1}")
  })
}

test "rank says \"too many\" just when no limit would be high enough" with scenarios {
  with_tool(() => {
    stages = "A".repeat(33) + "M".repeat(33)
    expect run_command("rank -x - {stages}", input: tiny)
      == over_limit("7,219,428,434,016,265,740", "10,000,000")
    expect run_command("rank -x - {stages}M --max-arrangements {Int.max_value()}", input: tiny)
      == over_limit("too many", "9,223,372,036,854,775,807")
    expect run_command("rank -x - {"A".repeat(30)}{"M".repeat(30)}{".".repeat(30)}", input: tiny)
      == over_limit("too many", "10,000,000")
  })
}

test "--max-arrangements is from 1 to the largest Int" with scenarios {
  with_tool(() => {
    limit = each("0", "-1", "9223372036854775808")
    ran = run_command("rank -x - AM --max-arrangements {limit}", input: tiny)
    expect ran.exit_code == 2 and ran.stdout == ""
    expect ran.stderr.starts_with("counterflow: --max-arrangements ")
  })
}

test "--max-arrangements takes a count as rank prints it" with scenarios {
  with_tool(() => {
    expected = lines("""
      placement  cycles  slower  stalls  flushed  canceled
      .A...AaMM      43    0.0%       6        1        34  ███████████████
      .A...aAMM      43    0.0%       6        1        34  ███████████████
      .A..A.aMM      43    0.0%       6        1        34  ███████████████
      MMaA....A      88  104.7%      40        3        25  ██████████████████████████████
      These are the fastest 3 of 3,780 arrangements, and the slowest.
      """)
    command = "rank -a - AAaMM.... --top 3 --max-arrangements"
    expect run_command("{command} 3,779", input: lines(summing)) == over_limit("3,780", "3,779")
    expect run_command("{command} 3,780", input: lines(summing))
      == CommandResult { stdout: expected }
  })
}

test "only rank takes --max-arrangements, and lists it in its help" with scenarios {
  with_tool(() => {
    expect run_command("rank --help").stdout.contains("--max-arrangements N")

    command = each(every_command("-").filter(line => not line.starts_with("rank")))
    expect not run_command("{command} --help").stdout.contains("--max-arrangements")
    ran = run_command("{command} -x --max-arrangements 9", input: tiny)
    expect ran.exit_code == 2 and ran.stderr.contains("unknown option --max-arrangements")
  })
}
