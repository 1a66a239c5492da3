# Notes

## Open questions
None.

## What must always hold
1. An instruction and a result never pass each other without being compared.
2. Each operand comes from the latest earlier instruction that writes it.
3. An instruction never moves beyond the last unit able to execute it until it has been executed.
4. A placement changes only the time. Every placement finishes a program that halts, and whatever
   the data, leaves the registers and memory as running one instruction at a time from that data
   would. No run sees what another stored.
5. Every stage decides from what it and its neighbors hold, and nothing else.
6. The pictures and the times are those of the run that took place.
7. A program in hex or assembly gives the same answer, or an error on the same line, whichever line
   ending it was saved with.
8. `rank` either tries every arrangement or refuses before it tries any, and the number that it
   refuses is the number that it would have tried.
9. Any program's listing reads back as the same instructions and the same data.
10. A program without data gives the same output in assembly as in bytes, and a label gives the same
    as its number.
11. No `a` ever executes a `mul`.
12. A program that has no `mul` runs the same, cycle for cycle, with `a` in a stage as with `A`
    there.
13. Whatever `--top` is, a ranking lists the first rows of the whole ranking and its last, in the
    same order. Its time grows about in step with the number of rows.
14. Hex or assembly that begins with one byte-order mark gives the same answer, or the same mistake
    on the same line, as without it.
15. Any count of cycles or arrangements that the program prints can be given back to an option, and
    means that number.

## Other rules
- There's a clock, but what a stage does in a cycle depends only on itself and its two neighbors. No
  stall signal runs along the pipeline, so each stream carries at most one item in two cycles.
- The fetcher tells the register file which registers each instruction reads, as in Sproull,
  Sutherland and Molnar's design. That's the only wire that bypasses the stages.
- An instruction that has been executed cancels the old value of its register, and puts its own in
  that place. Otherwise a later instruction that had asked for the register would starve.
- There may be several units of a kind. A stage has at most one unit, and a placement needs at least
  one `A` and one `M`, whatever the program. An `a` doesn't count as its `A`.
- A `mul`'s last unit is the highest `A`, even if there's an `a` above it. For other arithmetic and
  for a branch, it's the highest stage that has either.
- The finishing time is the cycle in which the halt retires. That halt counts as an instruction, even
  if the program only ran off its end. An empty program is just that halt.
- A program has at most 65,535 instructions, so that every address fits in 16 bits. It's checked
  whole before it runs, so a bad instruction is refused even if it would never be reached.
  Reading stops at the first byte too many, or the first mistake in hex, even if the input never ends.
- A line of assembly is judged as soon as it ends or its comment begins. Of two mistakes on one line,
  one in how it's written comes before a repeated label or word.
- A minus in assembly is punctuation, so a blank may follow it, and `[r1-n]` subtracts any number n,
  as in `[r1-0x10]` and `[r1-40000]`. Elsewhere, `-0x10` and `-40000` are mistakes.
- An instruction's name may be a label, and so may `r` and `R1`. `r01` is neither a register nor a
  name. The address before an instruction, like that of data, may be any number, but not a label.
- Labels have no limit on their number, so an endless input of new ones is read until memory runs
  out.
- The register file answers the two oldest requests in each packet, from the cycle after the fetch
  on. It still answers those of an instruction that was flushed, or that got its operand on the way.
- An instruction asks for y before z, but a branch for x before y, and a store for y before x.
- A register that's already in the queue of requests isn't added again, and keeps its place. Nor is
  the turn, which goes with the next packet. That saves time: examples/squares.hex on `....AM` takes
  257 cycles, and would take 278 if every request were answered.
- An instruction stays in its stage while a unit works on it, and then until that stage's packet has
  room for its result.
- A branch to itself counts as a branch backward.
- `stalls` counts a cycle for each instruction that waits at its last unit for an operand or the
  turn. `canceled` includes the results that were replaced. Both include work on wrong paths.
- `chart` leaves out a turn that travels with a redirect, since nothing can take it. `draw` shows it.
- `rank` refuses stages that have more arrangements than `--max-arrangements` before it reads the
  program, so it doesn't wait for input, and a mistake in the program goes unreported.
- `--max-arrangements` goes up to 9,223,372,036,854,775,807. A refusal gives any number up to that,
  and says "too many" in place of a larger one. It limits the count, and not the wait.
- A bad placement is quoted as a mistake in assembly is, with escapes for control characters, and an
  empty one is `""`. If an option is mistyped or has a bad value too, only that is reported.
- Placements that tie stay in the order given. For `rank`, which treats `a` and `A` as different
  stages, that's letter by letter: the dot, then `A`, then `M`, then `a`.
- Runs that reach `--max-cycles` come last, with `>` before their time. They all tie, so `rank` calls
  none of them the fastest or the slowest.
- The final state lists only the registers and words that aren't zero. After `--max-cycles`, memory
  may show a store that hasn't retired yet.
- The exit code is 1 if a run reached `--max-cycles`, 2 for a bad command line or program or a
  ranking that's refused, 3 if the output couldn't be written, and 141, with no message, if its
  reader went away.
