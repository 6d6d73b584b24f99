#!/bin/sh
# Tests the output and exit codes of the built program, $PROGRAM. It runs in an empty folder.
set -eu

# Runs a command, saves what it prints in the files out and err, and checks its exit code.
expect_exit() {
  expected_code=$1
  shift
  code=0
  "$@" > out 2> err || code=$?
  if [ "$code" != "$expected_code" ]; then
    echo "$*: expected exit code $expected_code, but got $code: $(cat err)"
    exit 1
  fi
}

expect_text() {
  grep -qF -- "$2" "$1" || { echo "expected '$2' in $1, but got: $(cat "$1")"; exit 1; }
}

echo 'font body height=10 { range a z 5 }' > widths
printf 'name,short_name\nfour,\n' > roster
: > clear
echo 'screen width=20 height=10 font=body { each player { name } }; scene game' > fits
echo 'screen width=19 height=10 font=body { each player { name } }; scene game' > clips

expect_exit 0 "$PROGRAM" fits --roster roster --widths widths --clear clear --drawing out.svg
expect_text out 'game: no problems'

expect_exit 1 "$PROGRAM" clips --roster roster --widths widths --clear clear --drawing out.svg
expect_text out 'which clips "four"'

expect_exit 2 "$PROGRAM" missing --roster roster --widths widths --clear clear --drawing out.svg
expect_text err 'no such file or folder'

# A list that's lost isn't taken for a pass.
if [ -w /dev/full ]; then
  expect_exit 3 sh -c '"$PROGRAM" fits --roster roster --widths widths --clear clear --drawing out.svg > /dev/full'
  expect_text err 'the list is incomplete'
fi

expect_exit 2 "$PROGRAM" fits --roster roster --widths widths --drawing out.svg
expect_text err '--clear'

expect_exit 0 "$PROGRAM" --help
expect_text out usage
