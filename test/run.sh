#!/bin/sh
# Tests the output and exit codes of the built program, $PROGRAM. It runs in an empty folder.
set -eu

# Runs a command, saves what it prints in the files out and err, and checks its exit code.
expect_exit() {
  expected_code=$1
  shift
  code=0
  "$@" > out 2> err || code=$?
  if [ "$code" != "$expected_code" ]; then
    echo "$*: expected exit code $expected_code, but got $code: $(cat err)"
    exit 1
  fi
}

expect_text() {
  grep -qF -- "$2" "$1" || { echo "expected '$2' in $1, but got: $(cat "$1")"; exit 1; }
}

river="$(dirname "$0")/../examples/river.txt"
expect_exit 0 "$PROGRAM" "$river"
expect_text out 'borrowed by Coast in 850'
expect_text out 'borrowed by Coast from Old-River in 850'
expect_text out 'borrowed from Old-River ˈke.lu.na "moon"'
expect_text out 'coined by Coast in 450'
expect_text out 'now means "sea lane"'
expect_text out '†'

cp "$river" gap.txt
echo 'change 950 Voicing: h > [voiced]' >> gap.txt
expect_exit 1 "$PROGRAM" gap.txt
expect_text err 'turns h into [consonant glottal fricative voiced], which is no declared sound'

expect_exit 2 "$PROGRAM" missing
expect_text err 'no such file or folder'

if [ -w /dev/full ]; then
  expect_exit 3 sh -c '"$PROGRAM" "$0" > /dev/full' "$river"
  expect_text err 'the output is incomplete'
fi

expect_exit 0 "$PROGRAM" --help
expect_text out usage
