#!/bin/sh
# Tries the built program, $PROGRAM, on raw bytes. It runs in an empty folder.
set -eu
. "$(dirname "$0")/helpers.sh"

printf '\001\020\000\005\000\000\000\000' > program.bin
"$PROGRAM" list program.bin > out
printf '0  set r1, 5\n1  halt\n' | diff - out

"$PROGRAM" run - .A.M < program.bin > out
grep -qx 'registers: r1=5' out

# A drawing of a program that never halts comes out as it's made, and ends quietly when its
# reader does.
printf '\060\000\000\000' > forever.bin
test "$("$PROGRAM" draw forever.bin AM 2> err | head -n 1)" = 'cycle 1'
test ! -s err
test "$("$PROGRAM" chart forever.bin AM | head -n 500 | wc -l)" -eq 500

# Output that can't be written is reported, by everything that prints.
expect_lost_output() { expect_failure 3 'the output is incomplete' "$PROGRAM" "$@" > /dev/full; }

if [ -w /dev/full ]; then
  expect_lost_output list program.bin
  for command in run draw chart compare rank; do expect_lost_output $command program.bin AM; done
  for command in '' list run draw chart compare rank; do
    expect_lost_output $command --help
    expect_lost_output $command -h
  done
fi
