#!/bin/sh
# Runs a family that's larger than a hobbyist's is likely to be: 5,000 words, in eight languages
# that each add 40 changes to their parent's. Then gives it a rule that never settles, and runs one
# very long word.
set -eu
. "$(dirname "$0")/helpers.sh"

{
  declarations
  awk -F: '
    /^change/ { rules[count++] = $2 }
    END {
      print "language L0"
      for (word = 0; word < 5000; word++) {
        form = ""
        for (rest = word + 40; rest > 0; rest = int(rest / 40)) {
          form = form substr("ptkbsmnr", rest % 8 + 1, 1) substr("aeiou", int(rest / 8) % 5 + 1, 1)
        }
        print "word " form ": meaning" word
      }
      for (language = 1; language < 8; language++) {
        print "language L" language " from L" int((language - 1) / 2) " at " language * 100
        for (year = 1; year <= 40; year++) {
          rule = rules[(language + year * 5) % count]
          # The example has no sounds for what these would make of some of the words.
          if (rule ~ /\[(voiced|fricative|@place)\]/) rule = "s > z / V _ V"
          print "change " language * 100 + year ": " rule
        }
      }
    }' "$river"
} > large

expect_exit 0 "$PROGRAM" large table
test "$(wc -l < out)" -eq 5001
expect_exit 0 "$PROGRAM" large history
test "$(grep -c '^meaning' out)" -eq 5000
expect_exit 0 "$PROGRAM" large homophones
test "$(grep -c '^L' out)" -eq 8

# This takes a few seconds, and the time limit leaves room for a busy machine.
awk '{ print } /^language L0$/ { print "repeat 1: ∅ > j / # C* _ V" }' large > runaway
expect_exit 1 timeout 45 "$PROGRAM" runaway table
test "$(grep -c '^meaning[0-9]*\(  *?\)\{8\}$' out)" -eq 5000
grep -q 'repeats without settling; it stopped "meaning0", .* and 4995 more$' err

{
  declarations
  echo 'language Old'
  awk 'BEGIN { printf "word "; for (i = 0; i < 500; i++) printf "tu"; print "ti: long" }'
  echo 'repeat 1: V[round] > [-back] / _ C* V[-back]'
} > long

expect_exit 0 "$PROGRAM" long table
test "$(grep -o y out | wc -l)" -eq 500
