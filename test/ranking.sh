#!/bin/sh
# Lists a whole ranking of 8,408,400 arrangements with the built program, $PROGRAM.
set -eu

echo 01100005 10110001 21100008 00000000 > tiny.hex

# Leaves the table's hash in the file `hash`, and prints the seconds of processor time that it took.
# Unlike the time on the clock, those hardly depend on what else the machine is doing.
rank() {
  { "$PROGRAM" rank -x tiny.hex AAAaaaMMM...... "$@"; times > used; } | sha256sum > hash
  awk -F '[ms ]+' 'NR == 2 { print int(60 * ($1 + $3) + $2 + $4) }' used
}

few=$(rank)
grep -q ^f40502b46b4d43190633ed9c9d075b13f06e2db7777dc8d81df0a2d5c789739a hash

all=$(rank --top 10000000)
grep -q ^c2418f84380226bfd1ae1a25a40efb2c779b03b3698915c7dd0c4451a03edcc8 hash

echo "ten rows took $few s, and all of them took $all s"
test "$all" -le $((3 * few))
