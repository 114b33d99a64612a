#!/bin/sh
# Tests the output and exit codes of the built program, $PROGRAM. It runs in an empty folder.
set -eu

# Runs a command, saves what it prints in the files out and err, and checks its exit code.
expect_exit() {
  expected_code=$1
  shift
  code=0
  "$PROGRAM" "$@" > out 2> err || code=$?
  if [ "$code" != "$expected_code" ]; then
    echo "$*: expected exit code $expected_code, but got $code: $(cat err)"
    exit 1
  fi
}

expect_text() {
  grep -qF -- "$2" "$1" || { echo "expected '$2' in $1, but got: $(cat "$1")"; exit 1; }
}

expect_exit 0 --help
expect_text out usage
expect_exit 2 status
expect_text err 'pattern.txt: no such file or folder'

mkdir hat
printf 'color x Fawn\npiece hat\ncast on 96\nknit Fawn for 30 rounds\n' > hat/pattern.txt
expect_exit 0 -C hat next hat
expect_text out 'k96 Fawn'
expect_exit 1 -C hat next scarf

# None of these is lost, though they all run at once.
for _ in 1 2 3 4 5 6 7 8; do "$PROGRAM" -C hat done hat > /dev/null & done
wait
cd hat
expect_exit 0 next hat
expect_text out 'hat, round 9 of 30: plain'
