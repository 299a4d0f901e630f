#!/bin/sh
# Runs rules that never settle, with stars in each place that they can be. The words are long, so a
# rule that goes over a star's sounds afresh at each place runs out of time. Otherwise it takes
# about a second at most, and the time limit leaves room for a busy machine.
set -eu
. "$(dirname "$0")/helpers.sh"

{
  declarations
  echo 'language Old'
  awk 'BEGIN { printf "word "; for (i = 0; i < 750; i++) printf "pt"; print "a: onset" }'
  awk 'BEGIN { printf "word a"; for (i = 0; i < 750; i++) printf "pt"; print ": coda" }'
} > words

while read -r rule; do
  { cat words; printf 'repeat 1: %s\n' "$rule"; } > family
  echo "$rule"
  expect_exit 1 timeout 15 "$PROGRAM" family table
  grep -q 'repeats without settling; it stopped "onset", "coda"$' err
done << 'RULES'
∅ > j / # C* _ V
∅ > j / C* _ V[stressed]
∅ > j / V _ C* #, _ C* h
∅ > j / # []* _ V []* #
∅ > j / # C* (V) C* _ V
∅ > j / # C* _ // _ C
∅ > j / _ // V []* _, _ C
∅ > $1 / # C$1 C* _ V, V _ C* C$1 #
∅ > $1 / # C* C$1 _ V, V _ C$1 C* #
∅ > $1 / # C$1 C* (V) C* _ V, V _ C* C* C$1 #
∅ > j / # C* _ V // _ V []* C$1 h
RULES
