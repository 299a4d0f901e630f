#!/bin/sh
# Tests the output and exit codes of the built program.
set -eu
. "$(dirname "$0")/helpers.sh"

expect_exit 0 "$PROGRAM" "$river"
expect_text out 'borrowed by Coast in 850'
expect_text out 'borrowed by Coast from Old-River in 850'
expect_text out 'borrowed from Old-River ˈke.lu.na "moon"'
expect_text out 'coined by Coast in 450'
expect_text out 'now means "sea lane"'
expect_text out '†'

cp "$river" gap.txt
echo 'change 950 Voicing: h > [voiced]' >> gap.txt
expect_exit 1 "$PROGRAM" gap.txt
expect_text err "centuries: gap.txt:$(grep -c '' gap.txt): Voicing"
expect_text err 'turns h into [consonant glottal fricative voiced], which is no declared sound'

echo 'sound b: [voised]' > wrong.txt
expect_exit 2 "$PROGRAM" wrong.txt
expect_text err 'centuries: wrong.txt:1:11: '

expect_exit 2 "$PROGRAM" missing
expect_text err 'no such file or folder'

if [ -w /dev/full ]; then
  expect_exit 3 sh -c '"$PROGRAM" "$0" > /dev/full' "$river"
  expect_text err 'the output is incomplete'
fi

expect_exit 0 "$PROGRAM" --help
expect_text out usage
