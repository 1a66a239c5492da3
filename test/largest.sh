#!/bin/sh
# Runs the longest program through every command of the built program, $PROGRAM.
set -eu
. "$(dirname "$0")/helpers.sh"

# 21,845 times over: addi r1, r1, 1; store r1, [r1+0]; load r2, [r1+0]
awk 'BEGIN { for (i = 0; i < 21845; i++) print "02110001 21110000 20210000" }' > longest.hex

test "$("$PROGRAM" list -x longest.hex | tail -n 1)" = '65534  load r2, [r1+0]'

for command in run draw chart; do
  "$PROGRAM" $command -x longest.hex A.M. | tail -n 6 > out
  grep -qx 'instructions: 65536 retired, 0 flushed' out
  grep -qx 'registers: r1=21845 r2=21845' out
  grep -q '^memory: \[1\]=1 .* \[21845\]=21845$' out
done

"$PROGRAM" compare -x longest.hex AM MA A..M..A > out
test "$(wc -l < out)" -eq 4

"$PROGRAM" rank -x longest.hex AAM... > out
grep -q 'of 60 arrangements' out

"$PROGRAM" rank -x longest.hex AaM.. > out
grep -q 'of 60 arrangements' out

too_long='more than 65535 instructions'
echo 00000000 >> longest.hex
expect_refusal "$too_long" "$PROGRAM" run -x longest.hex AM

# An input that never ends is refused too, whether it's a device or a pipe.
expect_refusal "$too_long" timeout 5 "$PROGRAM" list /dev/zero
yes 00 | expect_refusal "$too_long" timeout 5 "$PROGRAM" list -x -

# A placement about as long as an argument can be is counted at once, without a crash.
expect_count() { expect_refusal "have $2 arrangements" timeout 5 "$PROGRAM" rank /dev/null "$1"; }

expect_count "AM$(many . 120000)" 14,400,360,002
expect_count "AM$(many a 120000)" 14,400,360,002
expect_count "$(many A 40000)$(many M 40000)$(many . 40000)" 'too many'
