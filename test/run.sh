#!/bin/sh
# Tries the built program, $PROGRAM, on raw bytes. It runs in an empty folder.
set -eu

printf '\001\020\000\005\000\000\000\000' > program.bin
"$PROGRAM" list program.bin > out
printf '0  set r1, 5\n1  halt\n' | diff - out
