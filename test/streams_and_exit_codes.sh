#!/bin/sh
# Tests the output and exit codes of the built program, $PROGRAM. It runs in an empty folder.
set -eu

# Runs a command, saves what it prints in the files out and err, and checks its exit code.
expect_exit() {
  expected_code=$1
  shift
  code=0
  "$@" > out 2> err || code=$?
  if [ "$code" != "$expected_code" ]; then
    echo "$*: expected exit code $expected_code, but got $code: $(cat err)"
    exit 1
  fi
}

expect_text() {
  grep -qF -- "$2" "$1" || { echo "expected '$2' in $1, but got: $(cat "$1")"; exit 1; }
}

example=$(dirname "$0")/../examples/lathe.json
expect_exit 0 "$PROGRAM" "$example"
expect_text out 'approximate  65  40  20  50  1.950000  -0.049213'

mv out from_file
expect_exit 0 "$PROGRAM" < "$example"
diff from_file out

expect_exit 0 "$PROGRAM" "$(dirname "$example")/idler_and_hands.json"
expect_text out 'left       30  exact  20  40  -  60'

expect_exit 0 "$PROGRAM" --plate < "$example"
expect_text out '13 tpi   approximate  65  40  20  50'

code=0
"$PROGRAM" --plate "$example" > /dev/full 2> err || code=$?
test "$code" = 3
expect_text err 'the plate is incomplete'

code=0
"$PROGRAM" "$example" > /dev/full 2> err || code=$?
test "$code" = 3
expect_text err 'the chart is incomplete'

# Descriptor 4 is a pipe whose reader has gone.
mkfifo pipe
exec 3<> pipe 4> pipe 3<&-
code=0
"$PROGRAM" "$example" >&4 2> err || code=$?
test "$code" = 141
test ! -s err

expect_exit 2 "$PROGRAM" missing
expect_text err 'no such file or folder'

expect_exit 0 "$PROGRAM" --help
expect_text out usage
expect_text out 'plate for the gear cover'
