#!/bin/sh
# Runs long programs and deep pipelines on the built program, $PROGRAM.
set -eu
. "$(dirname "$0")/helpers.sh"

# Adds up 1 to 65,535 by way of memory, in 393,217 instructions. The sum wraps to 32,768.
cat > sum.hex <<'END'
02 11 ffff  # 0  addi r1, r1, -1
21 11 0000  # 1  store r1, [r1+0]
20 21 0000  # 2  load r2, [r1+0]
21 01 0000  # 3  store r0, [r1+0]
10 33 0002  # 4  add r3, r3, r2
32 10 0000  # 5  jne r1, r0, 0
END

for placement in AM M.A.A..M.A...A.M ..............................MA; do
  "$PROGRAM" run -x sum.hex "$placement" --max-cycles 100000000 > out
  grep -q '^instructions: 393217 retired,' out
  grep -qx 'registers: r3=32768' out
  grep -qx 'memory: all zero' out
done

# The same from 20 down, on 1,000 stages: set r1, 21, and the loop one address later.
echo 01100015 0211ffff 21110000 20210000 21010000 10330002 32100001 > short.hex
dots=$(many . 998)
for placement in "AM$dots" "${dots}MA" "M${dots}A" "M$(many A 998)M"; do
  "$PROGRAM" run -x short.hex "$placement" --max-cycles 1000000 > out
  grep -q '^instructions: 128 retired,' out
  grep -qx 'registers: r3=210' out
  grep -qx 'memory: all zero' out
done

# The squares of 20 down to 1, on 1,000 stages that have only one multiplier.
echo 01100014 12210001 10330002 0211ffff 32100001 > squares.hex
basic=$(many a 998)
for placement in "AM$basic" "${basic}MA"; do
  "$PROGRAM" run -x squares.hex "$placement" --max-cycles 1000000 > out
  grep -q '^instructions: 82 retired,' out
  grep -qx 'registers: r2=1 r3=2870' out
done
