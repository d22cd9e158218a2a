#!/bin/sh
# Tests the output and exit codes of the built program, $PROGRAM. It runs in an empty folder.
set -eu

# Runs a command, saves what it prints in the files out and err, and checks its exit code.
expect_exit() {
  expected_code=$1
  shift
  code=0
  "$@" > out 2> err || code=$?
  if [ "$code" != "$expected_code" ]; then
    echo "$*: expected exit code $expected_code, but got $code: $(cat err)"
    exit 1
  fi
}

expect_text() {
  grep -qF -- "$2" "$1" || { echo "expected '$2' in $1, but got: $(cat "$1")"; exit 1; }
}

examples=$(dirname "$0")/../examples
expect_exit 0 "$PROGRAM" "$examples/scheme.json" "$examples/plan.json"
diff "$examples/report.txt" out

expect_exit 0 "$PROGRAM" "$examples/scheme.json" "$examples/stretch.json"
diff "$examples/stretch_report.txt" out

# With rounding, the example family draws 90 + 66 + 34 1/2 = 190 1/2 days.
sed 's/"stretch": {/&"round_up": true, /' "$examples/stretch.json" > rounded.json
expect_exit 0 "$PROGRAM" "$examples/scheme.json" rounded.json
grep -Eq '^income +Elin +90 +90 +0 +0 +0$' out
grep -Eq '^income +Jonas +90 +0 +66 +24 +0$' out
grep -Eq '^income +either +210 +34 1/2 +0 +175 1/2 +0$' out

expect_exit 2 "$PROGRAM" "$examples/scheme.json" missing
expect_text err 'no such file or folder'

expect_exit 0 "$PROGRAM" --help
expect_text out usage

expect_exit 2 "$PROGRAM" "$examples/scheme.json"
expect_text err PLAN

# A report that couldn't be written must not look like one with no gaps.
if [ -w /dev/full ]; then
  expect_exit 3 sh -c '"$@" > /dev/full' sh "$PROGRAM" "$examples/scheme.json" "$examples/plan.json"
  expect_text err 'the output is incomplete'
fi
