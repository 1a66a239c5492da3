# Notes

## Open questions
None.

## What must always hold
1. An instruction and a result never pass each other without being compared.
2. Each operand comes from the latest earlier instruction that writes it.
3. An instruction never moves beyond the last unit able to execute it until it has been executed.
4. A placement changes only the time. Every placement finishes a program that halts, and whatever
   the data, leaves the registers and memory as running one instruction at a time from that data
   would. No run sees what another stored.
5. Every stage decides from what it and its two neighbors hold, and nothing else. Only the fetcher's
   requests to the register file bypass the stages.
6. No `a` ever executes a `mul`, and a program that has no `mul` runs the same, cycle for cycle,
   with `a` in a stage as with `A` there.
7. The pictures and the times are those of the run that took place.
8. A program in hex or assembly gives the same answer, or the same mistake on the same line,
   whichever line endings it has, and with or without one byte-order mark at its start.
9. How a program is written doesn't change it. Its listing reads back as the same instructions and
   the same data, a label gives the same as its number, and a program without data gives the same
   output in assembly as in bytes.
10. `rank` either tries every arrangement or refuses before it tries any, and the number that it
    refuses is the number that it would have tried.
11. Whatever `--top` is, a ranking lists the first rows of the whole ranking and its last, in the
    same order. Its time grows about in step with the number of rows.
12. Any count of cycles or arrangements that the program prints can be given back to an option, and
    means that number.

## Other rules

### The machine
- No stall signal runs along the pipeline, so each stream carries at most one item in two cycles.
- An instruction stays in its stage while a unit works on it, and then until that stage's packet has
  room for its result.
- An instruction asks for y before z, but a branch for x before y, and a store for y before x.
- A request can be answered from the cycle after the fetch on. It's still answered if its
  instruction was flushed, or got its operand on the way.
- A register that's asked for again keeps its place in the queue. The turn isn't queued twice
  either, and goes with the next packet.
- The finishing time is the cycle in which the halt retires. That halt counts as an instruction,
  even if the program only ran off its end. An empty program is just that halt.

### Reading a program
- A program is checked whole before it runs, so a bad instruction is refused even if it would never
  be reached. Bytes and hex have assembly's limit of 65,535 instructions. Reading stops at the first
  byte too many, or the first mistake in hex, even if the input never ends.
- Of two mistakes on one line of assembly, one in how it's written comes before a repeated label or
  word.
- An instruction's name may be a label, and so may `r` and `R1`. `r01` is neither a register nor a
  name. The address before an instruction, like that of data, may be any number, but not a label.
- Labels have no limit on their number, so an endless input of new ones is read until memory runs
  out.

### The command line
- `rank` refuses too many arrangements before it reads the program, so it doesn't wait for input,
  and a mistake in the program goes unreported.
- `--max-arrangements` goes up to 9,223,372,036,854,775,807. A refusal gives any number up to that,
  and says "too many" in place of a larger one. It limits the count, and not the wait.
- A bad placement is quoted as a mistake in assembly is, with escapes for control characters, and an
  empty one is `""`. A mistyped option or a bad `--max-cycles` is reported in its place, but a bad
  value of any other option isn't.

### The output
- `stalls` counts a cycle for each instruction that waits at its last unit for an operand or the
  turn. `canceled` includes the results that were replaced. Both include work on wrong paths.
- `chart` leaves out a turn that travels with a redirect, since nothing can take it. `draw` shows
  it.
- In `compare`, placements that tie stay in the order given.
- Runs that reach `--max-cycles` come last, with `>` before their time. They all tie, so `rank`
  calls none of them the fastest or the slowest.
- The final state lists only the registers and words that aren't zero. After `--max-cycles`, memory
  may show a store that hasn't retired yet.
