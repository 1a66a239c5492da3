#!/bin/sh
# Checks that a ranking's time follows its number of arrangements, whatever --top is. This takes too
# long for test/, so run it by hand, from the project's top: stet build && slow/ranking_time.sh
set -eu

# Prints the seconds of processor time that a ranking took. It exits with 1 if a run was cut short.
seconds() {
  "${PROGRAM:-tmp/main}" rank -x examples/tiny.hex "$@" > /dev/null 2>&1 || test $? -eq 1
  times > tmp/used
  awk -F '[ms ]+' 'NR == 2 { print 60 * ($1 + $3) + $2 + $4 }' tmp/used
}

# Running an arrangement is more work than listing it, so no --top should double the time.
code=0
check() {
  count=$1
  shift
  few=$(seconds "$@")
  for top in $((count / 100)) $((count / 10)) $((count / 2)) $((count - 2)) "$count"; do
    many=$(seconds "$@" --top "$top")
    verdict=ok
    awk "BEGIN { exit !($many <= 2 * $few) }" || { verdict='TOO SLOW'; code=1; }
    echo "$* --top $top took $many s, and ten rows took $few s: $verdict"
  done
}

check 3603600 AAAaaMMM.......
check 3603600 AAAaaMMM....... --max-cycles 30  # Many are cut short, and so tie.
exit $code
