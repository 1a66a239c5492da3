#!/bin/sh
# Runs the largest programs in assembly, and endless ones, through the built program, $PROGRAM.
set -eu
. "$(dirname "$0")/helpers.sh"

# 65,535 instructions and 65,536 words, each with a label. Every word holds the next one's address,
# and the program follows that chain.
awk 'BEGIN {
  for (i = 0; i < 21845; i++) {
    printf "a%d: load r1, [r1+w0]\nb%d: addi r2, r1, w1\nc%d: jump a%d\n", i, i, i, i + 1
  }
  print "a21845:"
  for (i = 65535; i >= 0; i--) printf "w%d: [%d] = w%d\n", i, i, (i + 1) % 65536
}' > longest.asm

"$PROGRAM" list -a longest.asm > listing
test "$(wc -l < listing)" -eq 131070
grep -qx '65534  jump 65535' listing
"$PROGRAM" list -a listing | cmp - listing

for command in run draw chart; do
  "$PROGRAM" $command -a longest.asm A.M. | tail -n 6 > out
  grep -qx 'instructions: 65536 retired, 0 flushed' out
  grep -qx 'registers: r1=21845 r2=21846' out
  grep -q '^memory: \[0\]=1 .* \[65534\]=65535$' out
done

"$PROGRAM" compare -a longest.asm AM MA A..M..A > out
test "$(wc -l < out)" -eq 4

"$PROGRAM" rank -a longest.asm AAM... > out
grep -q 'of 60 arrangements' out

# All of memory on one line, and a label that fills the longest line.
awk 'BEGIN { printf "[0] = 1"; for (i = 1; i < 65536; i++) printf ", 1" }' > full.asm
test "$("$PROGRAM" list -a full.asm | wc -l)" -eq 65536

{ printf 'jump '; many a 999995; printf '#\n'; many a 999995; printf ':'; } > wide.asm
test "$("$PROGRAM" list -a wide.asm)" = '0  jump 1'

# This reads standard input, which may never end.
expect_mistake() { expect_refusal "$1" timeout 20 "$PROGRAM" list -a -; }

{ printf ' '; cat wide.asm; } | expect_mistake 'line 1: more than 1,000,000 bytes'
expect_mistake 'line 1: more than 1,000,000 bytes' < /dev/zero
yes halt | expect_mistake 'line 65536: the program has more than 65535 instructions'
yes again: | expect_mistake 'line 2: the label "again"'
yes '[7] = 0' | expect_mistake 'line 2: the word at address 7'
{ printf 'stop #'; cat /dev/zero; } | expect_mistake 'line 1: expected an instruction'
