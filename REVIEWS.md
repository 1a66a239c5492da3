# Reviews

## 2027-01-09, at 5cf714c
One bug was found, which costs time. No wrong answer and no panic was found.

### Bug: `rank` with a large `--top` takes minutes where seconds would do
**Input.** The whole ranking, as someone would ask for it to plot how the times are spread. It has
8,408,400 arrangements, which the default limit allows.

    tmp/main rank -x examples/tiny.hex AAAaaaMMM...... --top 10000000

**The right answer** is the same table in under a minute. With the default `--top`, the same
command times every one of those arrangements in 16 s, and all that's added is to put the rows in
order and print them. Python sorts that many shuffled rows in under 2 s. Listing all of a ranking of
166,320 adds 0.7 s, and at that rate this one would add 35 s.

**What it did.** It printed nothing for 345 s, and used 5.3 GB. The table then had every arrangement
once, in order. The extra time grows much faster than the number of rows. These are on four cores:

| Stages | Arrangements | `--top 10` | A large `--top` |
|-|-|-|-|
| `AAaaaMMM......` | 1,681,680 | 3 s | 18 s for all |
| `AAAaaMMM.......` | 3,603,600 | 5 s | 60 s for all |
| `AAAaaaMMM......` | 8,408,400 | 16 s | 346 s for all, 73 s for 1,000,000, 21 s for 100,000 |

### For the owner to decide
These follow README.md and NOTES.md, so they aren't counted as bugs.
- **`--max-arrangements` limits the count, and not the wait.** An `A`, an `M` and 1,000 dots have
  1,003,002 arrangements, so `rank` starts. Going by 400 runs, examples/tiny.hex would take about 45
  minutes, with no sign of progress.
- **A program that never halts is silent too.** `echo 'jump 0' | tmp/main rank -a - AM` runs until
  it's stopped, since `--max-cycles` has no default.
- **A run that's cut short can show memory ahead of its count.** examples/tiny.hex on `AM....` with
  `--max-cycles 20` says that 2 instructions retired, and shows the word that the third stores.
- **Labels have no limit.** 5,000,000 of them take 3 s and 400 MB, so an endless input of new ones
  would use up the machine's memory.

### What was tried
- **A separate model,** written for this review with the code in view, on 73,000 random programs
  with data and labels, placements of up to 22 stages with all four letters, and random
  `--max-cycles`. Every time, count, register and word agreed, as did a plain machine on the runs
  that halted, and 2,900 rankings. A quarter of the programs also went through `list` and back,
  `draw` and `chart`, bytes and hex if they had no data, and `a` against `A` if they had no `mul`.
- **A search for a long wait between two retirements,** which the proof doesn't limit. On 8 to 64
  stages, the worst was under five cycles a stage.
- **Odd assembly:** the edges of numbers, minuses, labels and data, code inside a comment, each line
  ending, a byte-order mark, control characters and bad UTF-8.
- **Files and options:** a folder, a link, a pipe, a name that isn't UTF-8, /dev/zero, closed input
  and output, a full disk, each limit at its edge, and rankings that are partly cut short. Assembly
  that's cut short runs as a shorter program, if what's left is valid.
- **The largest inputs:** 65,535 instructions with 65,536 words of data, and 20,002 stages. No
  command on those took more than 4 s.
