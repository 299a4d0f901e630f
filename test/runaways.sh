#!/bin/sh
# Runs rules that never settle, with stars in each place that they can be. The words are long, so a
# rule that goes over a star's sounds afresh at each place runs out of time. Otherwise it takes
# about a second at most, and the time limit leaves room for a busy machine.
set -eu

{
  sed '/^language/,$d' "$(dirname "$0")/../examples/river.txt"
  echo 'language Old'
  awk 'BEGIN { printf "word "; for (i = 0; i < 750; i++) printf "pt"; print "a: onset" }'
  awk 'BEGIN { printf "word a"; for (i = 0; i < 750; i++) printf "pt"; print ": coda" }'
} > words

failures=0
while read -r rule; do
  { cat words; printf 'repeat 1: %s\n' "$rule"; } > family
  code=0
  timeout 15 "$PROGRAM" family table > out 2> err || code=$?
  if [ "$code" -ne 1 ] || ! grep -q 'repeats without settling; it stopped "onset", "coda"$' err; then
    echo "$rule: exit code $code: $(cat err)"
    failures=$((failures + 1))
  fi
done << 'RULES'
∅ > j / # C* _ V
∅ > j / C* _ V[stressed]
∅ > j / V _ C* #, _ C* h
∅ > j / # []* _ V []* #
∅ > j / # C* (V) C* _ V
∅ > j / # C* _ // _ C
∅ > j / _ // V []* _, _ C
∅ > $1 / # C$1 C* _ V, V _ C* C$1 #
∅ > $1 / # C* C$1 _ V, V _ C$1 C* #
∅ > $1 / # C$1 C* (V) C* _ V, V _ C* C* C$1 #
∅ > j / # C* _ V // _ V []* C$1 h
RULES

test "$failures" -eq 0
