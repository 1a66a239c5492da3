# Reviews

## 2027-01-09, at 3dab885
This looked where the review below didn't, and found no new bug. The code is the same, so that
review's bug and its points for the owner still stand. Listing all of `AAaaaMMM......` took 17 s.

### For the owner to decide
None of these breaks a rule, so they aren't counted as bugs.
- **Leaving out a multiplier can save time.** examples/dot.asm takes 493 cycles on `MAA.A`, and 475
  on `MAa.A`. README.md only says that it can cost time, so the seminar may take this for a mistake.
- **`rank` refuses the number that it prints.** It says that `AAAAAAAMMMMMMM......` has 133,024,320
  arrangements, but `--max-arrangements 133,024,320` "has to be an integer".
- **`compare` doesn't say which placement is bad,** as in `AM aM MA`, however many it was given.
- **A byte-order mark in hex is a mistake that can't be seen.** Even if line 1 is a comment, the
  message is "line 1: expected pairs of hex digits". In assembly, the message shows the mark.

### What was tried
- **The pictures, as a reader sees them.** A script followed each instruction through 500,000 printed
  frames of 8,000 random programs, with addresses up to 65,535 and up to 102 stages. Every operand
  and falling value was the latest earlier writer's, no instruction shared a stage with a result that
  it hadn't dealt with, and none passed its last unit. The counts, `--from`, and each cell and ruler
  of `chart` agreed with the frames.
- **Operands on a wrong path,** which the proof exempts once a redirect is coming. In 10,000 more
  runs, 8,452 were taken below a redirect, and each was right for its path. Some runs had several
  redirects on the way at once.
- **The ticket's "same answers as before".** A build of acaf211 gave the same output and exit code
  for `draw`, `chart`, `compare` and `rank`, on 3,000 random programs and placements with no `a`.
- **Mistyped assembly.** On 150,000 texts with up to three slips, a separate reader, written with the
  code in view, gave the same listing or refused the same line. 22,013 of them were valid.
- **Rankings of 3,780 to 18,900 arrangements,** against `compare` on all of them, with `--top` around
  4,096 and around the total, and `--max-cycles` at one of the finishing times. All 480 agreed.
- **Signals and slow streams:** SIGINT, SIGTERM and SIGHUP while it reads, runs or prints,
  stopping and resuming, a terminal, a socket, pipes that don't block, and a writer or a reader that
  pauses for over five minutes. It stopped at once when told to, and otherwise lost nothing.
- **The command line and the wrong format:** options repeated, misplaced and misspelled, odd numbers,
  each example with the wrong format's option, dumps from `od`, and a program given twice.
- **Other large inputs:** 52,670 placements in one `compare`, a drawing from cycle 99,999,990, a
  million frames, pictures of 1,002 stages, `rank` with all of memory as data, and 50,000,000 blank
  lines. None took more than 7 s.

## 2027-01-09, at 5cf714c
One bug was found, which costs time. No wrong answer and no panic was found.

### Bug: `rank` with a large `--top` takes minutes where seconds would do
**Input.** The whole ranking, as someone would ask for it to plot how the times are spread. It has
8,408,400 arrangements, which the default limit allows.

    tmp/main rank -x examples/tiny.hex AAAaaaMMM...... --top 10000000

**The right answer** is the same table in under a minute. With the default `--top`, the same
command times every one of those arrangements in 16 s, and all that's added is to put the rows in
order and print them. Python sorts that many shuffled rows in under 2 s. Listing all of a ranking of
166,320 adds 0.7 s, and at that rate this one would add 35 s.

**What it did.** It printed nothing for 345 s, and used 5.3 GB. The table then had every arrangement
once, in order. The extra time grows much faster than the number of rows. These are on four cores:

| Stages | Arrangements | `--top 10` | A large `--top` |
|-|-|-|-|
| `AAaaaMMM......` | 1,681,680 | 3 s | 18 s for all |
| `AAAaaMMM.......` | 3,603,600 | 5 s | 60 s for all |
| `AAAaaaMMM......` | 8,408,400 | 16 s | 346 s for all, 73 s for 1,000,000, 21 s for 100,000 |

### For the owner to decide
These follow README.md and NOTES.md, so they aren't counted as bugs.
- **`--max-arrangements` limits the count, and not the wait.** An `A`, an `M` and 1,000 dots have
  1,003,002 arrangements, so `rank` starts. Going by 400 runs, examples/tiny.hex would take about 45
  minutes, with no sign of progress.
- **A program that never halts is silent too.** `echo 'jump 0' | tmp/main rank -a - AM` runs until
  it's stopped, since `--max-cycles` has no default.
- **A run that's cut short can show memory ahead of its count.** examples/tiny.hex on `AM....` with
  `--max-cycles 20` says that 2 instructions retired, and shows the word that the third stores.
- **Labels have no limit.** 5,000,000 of them take 3 s and 400 MB, so an endless input of new ones
  would use up the machine's memory.

### What was tried
- **A separate model,** written for this review with the code in view, on 73,000 random programs
  with data and labels, placements of up to 22 stages with all four letters, and random
  `--max-cycles`. Every time, count, register and word agreed, as did a plain machine on the runs
  that halted, and 2,900 rankings. A quarter of the programs also went through `list` and back,
  `draw` and `chart`, bytes and hex if they had no data, and `a` against `A` if they had no `mul`.
- **A search for a long wait between two retirements,** which the proof doesn't limit. On 8 to 64
  stages, the worst was under five cycles a stage.
- **Odd assembly:** the edges of numbers, minuses, labels and data, code inside a comment, each line
  ending, a byte-order mark, control characters and bad UTF-8.
- **Files and options:** a folder, a link, a pipe, a name that isn't UTF-8, /dev/zero, closed input
  and output, a full disk, each limit at its edge, and rankings that are partly cut short. Assembly
  that's cut short runs as a shorter program, if what's left is valid.
- **The largest inputs:** 65,535 instructions with 65,536 words of data, and 20,002 stages. No
  command on those took more than 4 s.
