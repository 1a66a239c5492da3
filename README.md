# counterflow
This program emulates a counterflow pipeline, for anyone who wants to study one. Instructions climb
toward the register file while results come down, and the two are compared wherever they meet. You
give it a small program and say where the arithmetic and memory units are. It draws both streams
cycle by cycle, and compares how long the program takes with the units in different places.

## Getting started
Build it with `stet build`, which writes tmp/main. Run the examples on this page from this folder.

A *placement* says where the units are, with a letter for each stage from the bottom up. `A` is an
arithmetic unit, `a` is one with no multiplier, `M` is a memory unit and a dot is a plain stage.

### Watching a run
examples/tiny.hex sets r1 to 5, doubles it and stores it. This charts it on four stages, with time
running to the right. The `-x` says that the program is written in hex.

    $ tmp/main chart -x examples/tiny.hex .A.M
    ↑ instructions, by address:  3* in a unit   3? stalled   3x flushed
    ↓ results, by register (0 to f):  t the turn   ! a redirect   - all canceled

    cycle 1                   6                   11
    4 M ↑             0       1       2*  2*  2*      3
    3 . ↑         0       1       2       3   3   3
    2 A ↑     0*      1*      2       3
    1 . ↑ 0       1       2       3

    4 M ↓             1       01t             t
    3 . ↓                 1       01              t
    2 A ↓     1       1       1       01              t
    1 . ↓         -       1       1       01              t

    .A.M halted after 13 cycles
    instructions: 4 retired, 0 flushed
    results canceled: 4
    stalls: 0
    registers: r1=10
    memory: [8]=10

`draw` shows each cycle in full. In cycle 5, the add has just replaced an obsolete r1 with its own
value, while the store takes that value two stages further down:

    $ tmp/main draw -x examples/tiny.hex .A.M --from 5 | head -n 7
    cycle 5
      registers (r1=5)  retires 0
      4 M  │                                        │
      3 .  ↑ 1 add r1, r1, r1    done r1=10         ↓ r1=10                  replaces r1=5 with 10
      2 A  │                                        │
      1 .  ↑ 2 store r1, [r0+8]  needs r0 turn      ↓ r1=10                  takes r1=10
      fetcher  fetches 2

### Comparing placements
The same units can take twice as long in other places:

    $ tmp/main compare -x examples/fibonacci.hex M....A ....AM A..M.A
    placement  cycles  slower  stalls  flushed  canceled
    ....AM        227    0.0%      40        4       104  ████████████████
    A..M.A        249    9.7%      40        4       104  █████████████████
    M....A        443   95.2%     242        1        61  ██████████████████████████████

`rank` tries every *arrangement* of the stages that you give it:

    $ tmp/main rank -x examples/fibonacci.hex AAM... --top 3
    placement  cycles  slower  stalls  flushed  canceled
    ..MA.A        207    0.0%       2        3        95  ███████████████
    ..MAA.        207    0.0%       2        3        95  ███████████████
    .AMA..        207    0.0%       2        3        94  ███████████████
    MA...A        439  112.1%     238        1        61  ██████████████████████████████
    These are the fastest 3 of 60 arrangements, and the slowest.

Leaving out a multiplier can cost time, but it can save time too. The `-a` says that the program is
written in assembly.

    $ tmp/main compare -a examples/dot.asm .aMA .AMA
    placement  cycles  slower  stalls  flushed  canceled
    .AMA          317    0.0%       0        3       128  ███████████████████████████
    .aMA          359   13.2%       0        1       144  ██████████████████████████████

    $ tmp/main compare -a examples/dot.asm MAA.A MAa.A
    placement  cycles  slower  stalls  flushed  canceled
    MAa.A         475    0.0%     193        1       127  █████████████████████████████
    MAA.A         493    3.8%     163        1       112  ██████████████████████████████

The rest of this page covers [the commands](#the-commands), [writing a program](#writing-a-program),
[the machine](#the-machine), [what's proved](#whats-proved),
[what's only tested](#whats-only-tested) and [the code](#the-code).

## The commands
| Command | What it prints |
|-|-|
| `draw PROGRAM PLACEMENT` | the pipeline after each cycle |
| `chart PROGRAM PLACEMENT` | the cycles side by side |
| `run PROGRAM PLACEMENT` | only the finishing time, the registers and the memory |
| `compare PROGRAM PLACEMENT...` | each placement's time, fastest first |
| `rank PROGRAM PLACEMENT` | the fastest and slowest of all the arrangements of those stages |
| `list PROGRAM` | the instructions, and then the data |

A placement needs at least one `A` and one `M`, whatever the program, and an `a` doesn't count as
its `A`. A command that's given a bad one runs nothing, and quotes the first.

`--from N` starts a drawing at cycle N, and `--max-cycles N` stops a run there. Without
`--max-cycles`, a program that never halts runs until you stop it.

`rank` tries every arrangement, or none. If the stages have more than `--max-arrangements N`, which
is 10,000,000 by default, it says at once how many they have, and exits with 2. It treats `a` and
`A` as different stages, and orders ties letter by letter: the dot, then `A`, then `M`, then `a`.
It lists the `--top N` fastest, which is 10 by default, and then the slowest.

Each of those four numbers may have commas as the program prints them, as in `133,024,320`: one to
three digits that don't begin with 0, and then groups of three. Any other comma exits with 2.

| Exit code | What happened |
|-|-|
| 0 | The command did its job. |
| 1 | A run reached `--max-cycles`. |
| 2 | The command line or the program was bad, or a ranking was refused. |
| 3 | The output couldn't be written. |
| 141 | The output's reader went away. There's no message. |

## Writing a program
A program is a file, or `-` for standard input. It holds the bytes of [the machine](#the-machine)'s
instructions. With `-x` or `--hex`, those bytes are written in hex, and with `-a` or `--assembly`,
the program is written in assembly. A command can't take both options. examples/ has some of each.

### Assembly
This is examples/dot.asm. `tmp/main run -a examples/dot.asm ..A.MA` takes 315 cycles, and leaves 390
in r5.

    # The dot product of xs and ys, in r5.
    xs: [100] = 3, 1, 4, 1, 5, 9, 2, 6, 5, 3, 5, 8, 9, 7, 9, 3
    ys: [200] = 2, 7, 1, 8, 2, 8, 1, 8, 2, 8, 4, 5, 9, 1, 4, 5
          set r2, 16
    loop: load r3, [r1+xs]
          load r4, [r1+ys]
          mul r3, r3, r4
          add r5, r5, r3
          addi r1, r1, 1
          jne r1, r2, loop

A line holds an optional label, and then an instruction, data or nothing. Spaces and tabs may
surround words and punctuation.
- **Instructions** are written as `list` prints them, and as in [the table below](#the-machine), in
  lower case. `[r1]` means `[r1+0]`, and `[r1-2]` means `[r1+65534]`. In place of a label, an
  instruction may have its own address, as in a listing, and then that has to be right.
- **A number** is decimal from -32768 to 65535, or `0x` and hex digits of either case up to 0xffff.
  Negative numbers wrap. A minus is punctuation, so a blank may follow it, and `[r1-n]` subtracts
  any number n, even `0x10` or `40000`.
- **A label** is a name and a colon. A name has ASCII letters, digits and underscores, doesn't start
  with a digit, and isn't `r` followed only by digits. Case matters. It's defined once, before or
  after its uses. On a line of data, it names the first word's address. Any other label names the
  next instruction, or the program's end if none follows.
- **A label may stand for a number.** A jump or a branch takes an instruction's label. The other
  instructions, and words of data, take a data label, though not after a minus.
- **Data** is `[A] = w, w, …`, which puts one or more words in memory from the number A on, before
  cycle 1. It may stand anywhere, and takes no cycles and no instruction addresses. No word may be
  given twice, even as zero, or lie beyond address 65535. Every run of `compare` and `rank` starts
  from the same data.

`list` prints the instructions, and then `[A] = w` for each word that isn't zero, by address. Any
listing reads back with `-a` as the same instructions and the same data.

A program has at most 65,535 instructions, and may not jump beyond its end. A line may have
1,000,000 bytes before its comment. A mistake exits with 2, and is reported with its line:

    counterflow: line 2: the label "xs" names data, and not an instruction

Reading stops at the first mistake. Only unknown labels, labels of the wrong kind and jumps outside
the program wait for the end of the input, and then the earliest of those is reported.

### Comments and line endings
In both hex and assembly, `#` starts a comment that runs to the end of its line. A line ends at a
line feed, at a carriage return, or at a carriage return followed by a line feed, and a file may mix
all three. A line of hex may be of any length.

One byte-order mark at the very start is ignored, and doesn't count toward the length of line 1.
Outside a comment, any other mark or part of a mark is a mistake.

## The machine
There are 16 registers and 65,536 words of data memory. All have 16 bits and start at zero, apart
from the program's data, and arithmetic wraps. An instruction is four bytes: the opcode, the
registers x and y in one byte, and then either a number n, high byte first, or a register z. So
`10 12 0003` is `add r1, r2, r3`. Unused fields are zero. Addresses in the program count
instructions, and running off its end halts.

| Opcode | Instruction | Effect | Unit | Cycles |
|-|-|-|-|-|
| 00 | `halt` | stop | none | |
| 01 | `set x, n` | x = n | A, a | 1 |
| 02 | `addi x, y, n` | x = y + n | A, a | 1 |
| 10, 11 | `add`, `sub x, y, z` | x = y + z, or y − z | A, a | 1 |
| 12 | `mul x, y, z` | x = y × z | A | 4 |
| 13, 14, 15 | `band`, `bor`, `bxor x, y, z` | bitwise and, or, exclusive or | A, a | 1 |
| 16, 17 | `shl`, `shr x, y, z` | y shifted by z bits, with zeros shifted in | A, a | 1 |
| 20 | `load x, [y+n]` | x = memory[y + n] | M | 3 |
| 21 | `store x, [y+n]` | memory[y + n] = x | M | 3 |
| 30 | `jump n` | go to n | none | |
| 31, 32, 33 | `jeq`, `jne`, `jlt x, y, n` | go to n if x = y, x ≠ y, or x < y unsigned | A, a | 1 |

A `mul` goes through an `a` as through a plain stage. So its last unit is the highest `A`, while for
other arithmetic and for a branch it's the highest `A` or `a`.

A stage holds one instruction, and one packet of up to two results. In each cycle:
1. **Things move,** by one stage, into places that were empty when the cycle began. If an
   instruction and a packet both want to cross between two stages, only the packet does.
2. **They're compared** where they land. The instruction copies the operands that it lacks. It
   cancels any result for the register that it writes, or replaces it if it has been executed.
3. **The units work** on instructions that have their operands, and add the results to their stage's
   packet. An instruction that lacks an operand climbs on, but *stalls* at its last unit.

As in Sproull, Sutherland and Molnar's design, the fetcher asks the register file for each
instruction's operands, and they come down like any other results. The requests wait in a queue,
which never holds a register twice, since one answer passes every instruction. Each packet answers
the two oldest. Two more things travel in packets:
- **A redirect.** The fetcher guesses that only a branch backward, or to itself, is taken. If it's
  wrong, the branch sends a redirect, which *flushes* each instruction that it meets and then
  restarts the fetcher.
- **The turn,** which a load or a store needs as if it were an operand. The register file sends it,
  and each load, store or branch holds it up until that has been executed.

## What's proved
The proofs cover the machine, several steps of reading a program, `rank`'s limit and reading an
option's number, each by itself. [The next section](#whats-only-tested) says where they stop.

### Running a program
These hold for every program and placement, whatever the data, and however long the run.
- **Nothing passes uncompared.** Only one thing crosses between two stages in a cycle, and it's
  compared with what it lands beside.
- **Each operand comes from the latest earlier writer.** It's the value of the nearest instruction
  above that writes the register, or the register file's if there's none, and a retiring instruction
  writes its value there. Only an instruction that a redirect is about to flush is exempt.
- **No instruction passes its last unit unexecuted.** Only a unit that the table above gives it
  executes it, and only once it has its operands.
- **No `a` ever works on a `mul`.** It leaves the `mul` as it is, and offers it to the next stage at
  once, as a plain stage does.
- **Without a `mul`, an `a` and an `A` follow the same rules.** If a program has none, swapping one
  for the other changes nothing about what may move in a cycle, or what a unit does in it.
- **A unit computes what the table above says,** from the operands that the instruction holds, in
  the table's number of cycles or as soon after as there's room. That's the value that it sends
  down.
- **Memory is used in program order.** A load or a store only runs once every earlier load, store
  and branch has, and never while a redirect is coming down toward it.
- **A placement can't change the answer.** The registers are always those of a machine that runs one
  instruction at a time from the program's data, at some point in its run. A run only halts where
  that machine does, and then it has the same registers and memory. Each run starts with just that
  data in memory.
- **Decisions are local.** What a stage holds after a cycle follows from how it and its two
  neighbors began the cycle, by the three steps above. A load also reads memory. The fetcher's
  guesses and the queue of requests follow the rules above too. A run starts with an empty pipeline,
  and no cycle follows its halt. Together, these rules fix a run's time.
- **A program that halts does so on every placement,** since the next instruction always retires.
  The pipeline can't deadlock, and a wrong path's results can't keep a redirect from the fetcher.
- **Running a program can't crash,** unless a count reaches 2^63.

### Reading a program
- **Bytes are accepted just if they're a valid program,** and none can crash the loader. Each
  instruction has the fields that its bytes give, and no jump leaves the program.
- **In hex, every line ending counts once and ends a comment,** with any mix of endings. Nothing in
  a comment gives a byte or a mistake.
- **Assembly is split into the right lines,** with any mix of endings. Each line comes out with its
  number as soon as it ends or its comment begins, and is too long just if more than 1,000,000 bytes
  come before that.
- **No line of assembly can crash the parser or the assembler.**
- **A label gives the same as its number.** Each label names the address that this page gives it,
  and each use becomes that address. Memory has the words that were given, and otherwise zeros. No
  jump leaves the program.
- **The assembler refuses just the mistakes on this page.** It refuses a wrong address, a repeated
  label or word, a 65,536th instruction, and data beyond address 65535, on the line that has it. Of
  unknown labels, labels of the wrong kind and jumps outside the program, it reports the earliest.

The last two start from lines that have been parsed.

### Ranking and options
- **`rank` refuses just the stages that have more arrangements than its limit,** before it tries
  any. Counting them can't crash. The count is exact up to 2^63 − 1, and anything more is refused.
- **Any count from 1 to 2^63 − 1 reads back as that number,** whether it's printed with commas or
  without. No other comma is accepted, and no text can crash the reader.

## What's only tested
**The commands.** It's only tested that a command passes the right things from one step to the next,
keeps the clock going until the halt, and prints what comes out. So are the reading of files, the
command line and placements, which unit a letter stands for, that each of the four options uses the
proved reader of numbers, the words of each refusal, and the exit codes.

**Running a program.** These are only tested:
- The proofs' rules are the ones on this page, and each opcode has the right number. Random programs
  on random placements are compared with two models that share no code with the emulator: a plain
  machine for each instruction's values, and a timed one for where everything is in each cycle.
- The pictures and the counts are right, and printing them can't crash. Every frame and chart cell
  of a random run is compared with the timed model.
- The next instruction retires soon. The proof gives no useful limit. The tests allow about ten
  cycles a stage, and try wrong paths that loop, random loops of 50 laps on up to 40 stages, a run
  of 393,217 instructions, and 1,000 stages.
- An instruction that's about to be flushed has the right operands for the path that it's on.
- Without a `mul`, two whole runs with `a` and with `A` match, in every cycle and in their counts.

**Reading a program.** These are only tested:
- A byte-order mark is skipped, which happens before the proved steps see the text.
- Hex digits give the right bytes, and a mistake in hex is refused with its line's number.
- A line of assembly becomes the right label, instruction or data, or is refused if it's badly
  written. Every line reaches the assembler, even a last one with no ending, and a mistake stops the
  command with the right message.
- A listing reads back, and assembly gives the same output as bytes. The tests read back each opcode
  with every choice of registers, and with every number. They also try random programs and data,
  written with random labels, numbers and spacing, and the largest program.

**Ranking.** These are only tested:
- `rank` tries each arrangement once, and it and `compare` put the fastest first without crashing.
- A ranking's time grows in step with its rows. test/ranking.sh lists 8,408,400 of them.
  slow/ranking_time.sh tries each size of `--top`, and is run by hand, since it takes over a minute.

## The code
| Where | What's there |
|-|-|
| src/\*.stet | This is all the code that runs. A function's claims stand at its top. |
| src/spec/ | These files say what's right, in the terms that the claims use. The tests' two slow models are here too. They repeat the code on purpose, so don't merge them with it. |
| src/proofs/ | These files show why the claims hold. You only need them when a proof fails. |
| src/\*.tests | These test the module of the same name. helpers.tests and main.tests hold what tests share. |
| src/end_to_end/ | These test the whole command, with a file for each subject. |
| test/ | These scripts try the built program, mostly on the largest inputs. |

Start with src/main.stet, which carries out each command, and then follow the part that you need:
- **The pipeline** is easiest to read from the inside out. flight.stet has the two things that
  travel, stage.stet compares them, and units.stet executes an instruction. pipeline.stet is the row
  of stages, machine.stet adds the fetcher and the clock, and run.stet counts what happens.
- **What a run should do** is in spec/meaning.stet for an instruction, and in spec/one_cycle.stet,
  spec/meeting.stet and spec/work.stet for a cycle.
- **Reading a program** starts in input.stet, and ends with the `Program` of program.stet and
  instruction.stet. Hex goes through hex.stet, and assembly through source.stet, syntax.stet and
  assembler.stet. Both take their lines from lines.stet.
- **Placements** are in placement.stet and site.stet. arrangements.stet lists and counts their
  arrangements, and comparison.stet times them.
- **The pictures** are driven by picture.stet, and drawn by frames.stet and chart.stet.
- **The options** are declared in command_line.stet, and option_number.stet reads their numbers.

`stet test` runs the tests. A change has to pass `stet prove --thorough`, and then
`stet test --thorough --scripts`. NOTES.md has the rules that must always hold, and the smaller ones
that this page leaves out.
