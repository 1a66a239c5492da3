# What the scripts here share. This doesn't begin with #!, so it isn't run by itself.

# many CHARACTER COUNT prints the character that many times.
many() { head -c "$2" /dev/zero | tr '\0' "$1"; }

# expect_failure CODE MESSAGE COMMAND... runs the command, which has to exit with that code and
# report one line that has the message.
expect_failure() {
  wanted=$1 message=$2 code=0
  shift 2
  "$@" 2> err || code=$?
  if [ "$code" -ne "$wanted" ] || [ "$(wc -l < err)" -ne 1 ] || ! grep -qF "$message" err; then
    printf '%.200s exited with %s, and said: %s\n' "$*" "$code" "$(cat err)" >&2
    exit 1
  fi
}

# expect_refusal MESSAGE COMMAND... is the same for bad input, which exits with 2 and has no output.
expect_refusal() {
  expect_failure 2 "$@" > out
  test ! -s out
}
