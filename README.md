# counterflow
An emulator of a counterflow pipeline. Instructions climb toward the register file while results
come down, and the two are compared wherever they meet. It draws both streams cycle by cycle, and
compares how long a program takes with the arithmetic and memory units in different places.

Build it with `stet build`, which writes tmp/main.

## Using it
A *placement* has a letter for each stage, from the bottom up. `A` is an arithmetic unit, `a` is one
with no multiplier, `M` is a memory unit and a dot is a plain stage. It needs at least one `A` and
one `M`, whatever the program. A command that's given a bad one runs nothing, quotes the first, and
exits with 2.

A program is a file of bytes, or `-` for standard input. With `-x`, the bytes are written in hex,
and with `-a` or `--assembly`, the program is written in [assembly](#assembly). examples/ has some
of each, and a command can't take both options. In either, `#` starts a comment that runs to the end
of its line. A line ends at a line feed, at a carriage return, or at a carriage return followed by a
line feed, and a file may mix all three. One byte-order mark at the very start is ignored, and
doesn't count toward the length of line 1. Outside a comment, any other mark or part of a mark is a
mistake.

| Command | What it prints |
|-|-|
| `draw PROGRAM PLACEMENT` | the pipeline after each cycle |
| `chart PROGRAM PLACEMENT` | the cycles side by side |
| `run PROGRAM PLACEMENT` | only the finishing time, the registers and the memory |
| `compare PROGRAM PLACEMENT...` | each placement's time, fastest first |
| `rank PROGRAM PLACEMENT` | the fastest and slowest of all the orders of those stages |
| `list PROGRAM` | the instructions, and then the data |

`--from N` starts a drawing at cycle N, and `--max-cycles N` stops a run there. Without it, a
program that never halts runs until you stop it.

`rank` tries every arrangement, or none. If the stages have more than `--max-arrangements N`, which
is 10,000,000 by default, it says at once how many they have, and exits with 2. It treats `a` and
`A` as different stages, and orders ties letter by letter: the dot, then `A`, then `M`, then `a`.
It lists the `--top N` fastest, which is 10 by default, and then the slowest.

Each of those four numbers may have commas as the program prints them, as in `133,024,320`: one to
three digits that don't begin with 0, and then groups of three. Any other comma exits with 2.

Here the add has just replaced an obsolete r1 with its own value, while the store takes that value
two stages further down:

    $ tmp/main draw -x examples/tiny.hex .A.M --from 5
    cycle 5
      registers (r1=5)  retires 0
      4 M  │                                        │
      3 .  ↑ 1 add r1, r1, r1    done r1=10         ↓ r1=10                  replaces r1=5 with 10
      2 A  │                                        │
      1 .  ↑ 2 store r1, [r0+8]  needs r0 turn      ↓ r1=10                  takes r1=10
      fetcher  fetches 2
    …

This is the whole of the same run:

    $ tmp/main chart -x examples/tiny.hex .A.M
    ↑ instructions, by address:  3* in a unit   3? stalled   3x flushed
    ↓ results, by register (0 to f):  t the turn   ! a redirect   - all canceled

    cycle 1                   6                   11
    4 M ↑             0       1       2*  2*  2*      3
    3 . ↑         0       1       2       3   3   3
    2 A ↑     0*      1*      2       3
    1 . ↑ 0       1       2       3

    4 M ↓             1       01t             t
    3 . ↓                 1       01              t
    2 A ↓     1       1       1       01              t
    1 . ↓         -       1       1       01              t

    .A.M halted after 13 cycles
    …

The same units can take twice as long in other places:

    $ tmp/main compare -x examples/fibonacci.hex M....A ....AM A..M.A
    placement  cycles  slower  stalls  flushed  canceled
    ....AM        227    0.0%      40        4       104  ████████████████
    A..M.A        249    9.7%      40        4       104  █████████████████
    M....A        443   95.2%     242        1        61  ██████████████████████████████

    $ tmp/main rank -x examples/fibonacci.hex AAM... --top 3
    placement  cycles  slower  stalls  flushed  canceled
    ..MA.A        207    0.0%       2        3        95  ███████████████
    ..MAA.        207    0.0%       2        3        95  ███████████████
    .AMA..        207    0.0%       2        3        94  ███████████████
    MA...A        439  112.1%     238        1        61  ██████████████████████████████
    These are the fastest 3 of 60 arrangements, and the slowest.

Leaving out a multiplier can cost time:

    $ tmp/main compare -a examples/dot.asm .aMA .AMA
    placement  cycles  slower  stalls  flushed  canceled
    .AMA          317    0.0%       0        3       128  ███████████████████████████
    .aMA          359   13.2%       0        1       144  ██████████████████████████████

## Assembly
This is examples/dot.asm. `tmp/main run -a examples/dot.asm ..A.MA` takes 315 cycles, and leaves 390
in r5.

    # The dot product of xs and ys, in r5.
    xs: [100] = 3, 1, 4, 1, 5, 9, 2, 6, 5, 3, 5, 8, 9, 7, 9, 3
    ys: [200] = 2, 7, 1, 8, 2, 8, 1, 8, 2, 8, 4, 5, 9, 1, 4, 5
          set r2, 16
    loop: load r3, [r1+xs]
          load r4, [r1+ys]
          mul r3, r3, r4
          add r5, r5, r3
          addi r1, r1, 1
          jne r1, r2, loop

A line holds an optional label, and then an instruction, data or nothing. Spaces and tabs may
surround words and punctuation.
- **Instructions** are written as `list` prints them, and as in [the table below](#the-machine), in
  lower case. `[r1]` means `[r1+0]`, and `[r1-2]` means `[r1+65534]`. In place of a label, an
  instruction may have its own address, as in a listing, and then that has to be right.
- **A number** is decimal from -32768 to 65535, or `0x` and hex digits of either case up to 0xffff.
  Negative numbers wrap. A minus is punctuation, so a blank may follow it, and `[r1-n]` subtracts any
  number n.
- **A label** is a name and a colon. A name has ASCII letters, digits and underscores, doesn't start
  with a digit, and isn't `r` followed only by digits. Case matters. It's defined once, before or
  after its uses. On a line of data, it names the first word's address. Any other label names the
  next instruction, or the program's end if none follows.
- **A label may stand for a number.** A jump or a branch takes an instruction's label. The other
  instructions, and words of data, take a data label, though not after a minus.
- **Data** is `[A] = w, w, …`, which puts one or more words in memory from the number A on, before
  cycle 1. It may stand anywhere, and takes no cycles and no instruction addresses. No word may be
  given twice, even as zero, or lie beyond address 65535. Every run of `compare` and `rank` starts
  from the same data.

`list` prints the instructions, and then `[A] = w` for each word that isn't zero, by address. Any
listing reads back with `-a` as the same instructions and the same data.

A program has at most 65,535 instructions, and may not jump beyond its end. A line may have
1,000,000 bytes before its comment. A mistake exits with 2, and is reported with its line:

    counterflow: line 2: the label "xs" names data, and not an instruction

Reading stops at the first mistake. Only unknown labels, labels of the wrong kind and jumps outside
the program wait for the end of the input, and then the earliest of those is reported.

## The machine
There are 16 registers and 65,536 words of data memory. All have 16 bits and start at zero, apart
from the program's data, and arithmetic wraps. An instruction is four bytes: the opcode, the
registers x and y in one byte, and then either a number n, high byte first, or a register z. So
`10 12 0003` is `add r1, r2, r3`. Unused fields are zero. Addresses in the program count
instructions, and running off its end halts.

| Opcode | Instruction | Effect | Unit | Cycles |
|-|-|-|-|-|
| 00 | `halt` | stop | none | |
| 01 | `set x, n` | x = n | A, a | 1 |
| 02 | `addi x, y, n` | x = y + n | A, a | 1 |
| 10, 11 | `add`, `sub x, y, z` | x = y + z, or y − z | A, a | 1 |
| 12 | `mul x, y, z` | x = y × z | A | 4 |
| 13, 14, 15 | `band`, `bor`, `bxor x, y, z` | bitwise and, or, exclusive or | A, a | 1 |
| 16, 17 | `shl`, `shr x, y, z` | y shifted by z bits, with zeros shifted in | A, a | 1 |
| 20 | `load x, [y+n]` | x = memory[y + n] | M | 3 |
| 21 | `store x, [y+n]` | memory[y + n] = x | M | 3 |
| 30 | `jump n` | go to n | none | |
| 31, 32, 33 | `jeq`, `jne`, `jlt x, y, n` | go to n if x = y, x ≠ y, or x < y unsigned | A, a | 1 |

A `mul` goes through an `a` as through a plain stage. So its last unit is the highest `A`, while for
other arithmetic and for a branch it's the highest `A` or `a`.

A stage holds one instruction, and one packet of up to two results. In each cycle:
1. **Things move,** by one stage, into places that were empty when the cycle began. If an instruction
   and a packet both want to cross between two stages, only the packet does.
2. **They're compared** where they land. The instruction copies the operands that it lacks. It
   cancels any result for the register that it writes, or replaces it if it has been executed.
3. **The units work** on instructions that have their operands, and add the results to their stage's
   packet. An instruction that lacks an operand climbs on, but *stalls* at its last unit.

The fetcher asks the register file for each instruction's operands, and they come down like any
other results. The requests wait in a queue, which never holds a register twice, since one answer
passes every instruction. Each packet answers the two oldest. Two more things travel in packets:
- **A redirect.** The fetcher guesses that only a branch backward, or to itself, is taken. If it's
  wrong, the branch sends a redirect, which *flushes* each instruction that it meets and then
  restarts the fetcher.
- **The turn,** which a load or a store needs as if it were an operand. The register file sends it,
  and each load, store or branch holds it up until that has been executed.

## What's proved
The proofs cover the machine, several steps of reading a program, `rank`'s limit and reading an
option's number, each by itself. That a command passes the right things from one step to the next,
and prints what comes out, is only tested. So is which unit a letter stands for.

### Running a program
These hold for every program and placement, whatever the data, and however long the run.
- **Nothing passes uncompared.** Only one thing crosses between two stages in a cycle, and it's
  compared with what it lands beside.
- **Each operand comes from the latest earlier writer.** It's the value of the nearest instruction
  above that writes the register, or the register file's if there's none, and a retiring instruction
  writes its value there. Only an instruction that a redirect is about to flush is exempt.
- **No instruction passes its last unit unexecuted.** Only a unit that the table above gives it
  executes it, and only once it has its operands.
- **No `a` ever works on a `mul`.** It leaves the `mul` as it is, and offers it to the next stage at
  once, as a plain stage does.
- **Without a `mul`, an `a` and an `A` follow the same rules.** If a program has none, swapping one
  for the other changes nothing about what may move in a cycle, or what a unit does in it. That two
  whole runs then match, in every cycle and in their counts, is only tested.
- **A unit computes what the table above says,** from the operands that the instruction holds, in the
  table's number of cycles or as soon after as there's room. That's the value that it sends down.
- **Memory is used in program order.** A load or a store only runs once every earlier load, store and
  branch has, and never while a redirect is coming down toward it.
- **A placement can't change the answer.** The registers are always those of a machine that runs one
  instruction at a time from the program's data, at some point in its run. A run only halts where
  that machine does, and then it has the same registers and memory. Each run starts with just that
  data in memory.
- **Decisions are local.** What a stage holds after a cycle follows from how it and its two neighbors
  began the cycle, by the three steps above. A load also reads memory. The fetcher's guesses and the
  queue of requests follow the rules above too. A run starts with an empty pipeline, and no cycle
  follows its halt. Together, these rules fix a run's time.
- **A program that halts does so on every placement,** since the next instruction always retires. The
  pipeline can't deadlock, and a wrong path's results can't keep a redirect from the fetcher. That
  each command keeps the clock going until the halt is only tested.
- **Running a program can't crash,** unless a count reaches 2^63. Drawing it, and printing or
  ranking its outcome, are only tested.

These proofs take an instruction's meaning from src/meaning.stet, and a cycle's from src/clock.stet,
src/meeting.stet and `has_worked` in src/stage.stet.

### Reading a program
- **Bytes are accepted just if they're a valid program,** and none can crash the loader. Each
  instruction has the fields that its bytes give, and no jump leaves the program.
- **In hex, every line ending counts once and ends a comment,** with any mix of endings. Which bytes
  the digits give, and the errors with their line numbers, are only tested.
- **Assembly is split into the right lines,** with any mix of endings. Each line comes out with its
  number as soon as it ends or its comment begins, and is too long just if more than 1,000,000 bytes
  come before that. A last line with no ending is only tested.
- **No line of assembly can crash the parser or the assembler.**
- **A label gives the same as its number.** Each label names the address that this page gives it, and
  each use becomes that address. Memory has the words that were given, and otherwise zeros. No jump
  leaves the program.
- **The assembler refuses just the mistakes on this page.** It refuses a wrong address, a repeated
  label or word, a 65,536th instruction, and data beyond address 65535, on the line that has it. Of
  unknown labels, labels of the wrong kind and jumps outside the program, it reports the earliest.

The last two start from lines that have been parsed. Turning a line's text into a label, an
instruction or data, and refusing one that's badly written, are only tested. So is that every line
reaches the assembler, and that a mistake stops the command with the right message.

### Ranking
- **`rank` refuses just the stages that have more arrangements than its limit,** before it tries any.
  Counting them can't crash. The count is exact up to 2^63 − 1, and anything more is refused.

That `rank` then tries each arrangement once, that it and `compare` put the fastest first, and the
refusal's words, are only tested.

### An option's number
- **Any count from 1 to 2^63 − 1 reads back as that number,** whether it's printed with commas or
  without. No other comma is accepted, and no text can crash the reader.

That each of the four options is read that way, and the words of a refusal, are only tested.

## What's only tested
- **That the next instruction retires soon.** The proof gives no useful limit. The tests allow about
  ten cycles a stage, and try wrong paths that loop, random loops of 50 laps on up to 40 stages, a run
  of 393,217 instructions, and 1,000 stages.
- That an instruction that's about to be flushed has the right operands for the path that it's on.
- That the proofs' rules are the ones on this page, and that each opcode has the right number.
  Random programs on random placements are compared with two models that share no code with the
  emulator: a plain machine for each instruction's values, and a timed one for where everything is
  in each cycle.
- The pictures and the counts. Every frame and chart cell of a random run is compared with the timed
  model.
- **That a listing reads back, and that assembly gives the same output as bytes.** The tests read
  back each opcode with every choice of registers, and with every number. They also try random
  programs and data, written with random labels, numbers and spacing, and the largest program.
- **That a ranking's time grows in step with its rows.** test/ranking.sh lists 8,408,400 of them.
  slow/ranking_time.sh tries each size of `--top`, and is run by hand, since it takes over a minute.
- The reading of files, the command line and placements, and the exit codes. That includes skipping
  a byte-order mark, which happens before the proved steps see the text.
