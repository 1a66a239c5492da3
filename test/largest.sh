#!/bin/sh
# Runs the longest program through every command of the built program, $PROGRAM.
set -eu

# 21,845 times over: addi r1, r1, 1; store r1, [r1+0]; load r2, [r1+0]
awk 'BEGIN { for (i = 0; i < 21845; i++) print "02110001 21110000 20210000" }' > longest.hex

test "$("$PROGRAM" list -x longest.hex | tail -n 1)" = '65534  load r2, [r1+0]'

for command in run draw chart; do
  "$PROGRAM" $command -x longest.hex A.M. | tail -n 6 > out
  grep -qx 'instructions: 65536 retired, 0 flushed' out
  grep -qx 'registers: r1=21845 r2=21845' out
  grep -q '^memory: \[1\]=1 .* \[21845\]=21845$' out
done

"$PROGRAM" compare -x longest.hex AM MA A..M..A > out
test "$(wc -l < out)" -eq 4

"$PROGRAM" rank -x longest.hex AAM... > out
grep -q 'of 60 arrangements' out

"$PROGRAM" rank -x longest.hex AaM.. > out
grep -q 'of 60 arrangements' out

echo 00000000 >> longest.hex
code=0
"$PROGRAM" run -x longest.hex AM 2> err || code=$?
test "$code" -eq 2
grep -q 'more than 65535 instructions' err

# An input that never ends is refused too, whether it's a device or a pipe.
code=0
timeout 5 "$PROGRAM" list /dev/zero 2> err || code=$?
test "$code" -eq 2
grep -q 'more than 65535 instructions' err

code=0
yes 00 | timeout 5 "$PROGRAM" list -x - 2> err || code=$?
test "$code" -eq 2
grep -q 'more than 65535 instructions' err

# A placement about as long as an argument can be is counted at once, without a crash.
many() { printf "%0${2}d" 0 | tr 0 "$1"; }
expect_refusal() {
  code=0
  timeout 5 "$PROGRAM" rank /dev/null "$1" > out 2> err || code=$?
  test "$code" -eq 2
  test ! -s out
  grep -q "have $2 arrangements" err
}

expect_refusal "AM$(many . 120000)" 14,400,360,002
expect_refusal "AM$(many a 120000)" 14,400,360,002
expect_refusal "$(many A 40000)$(many M 40000)$(many . 40000)" 'too many'
