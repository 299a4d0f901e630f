#!/bin/sh
# Runs thousands of loans that name their source, in the shapes that could be slow. Each takes a few
# seconds at most, and the time limit leaves room for a busy machine.
set -eu
. "$(dirname "$0")/helpers.sh"

# Writes a family whose first word is w0, and whose other lines are printed by a piece of awk. In
# that, a name is written between backquotes.
write_family() {
  {
    declarations
    printf 'language L0\nword pata: w0\n'
    awk "BEGIN { $1 }" | tr '`' '"'
  } > family
}

# A branch borrows each of 20,000 words, latest first.
write_family '
  for (n = 1; n <= 20000; n++) print "word kuna: w" n
  print "change 10000: k > g\nlanguage L1 from L0 at 0"
  for (n = 20000; n >= 1; n--) print "borrow " n " `w" n "` from L0: loan" n'
expect_exit 0 timeout 30 "$PROGRAM" family table
test "$(grep -c 'ˈgu\.na  *borrowed by L1 from L0' out)" -eq 10001

# One name passes from word to word, and each of them is borrowed by it.
write_family '
  for (n = 1; n <= 3000; n++) print "shift " n " `w0`: old" n "\ncoin " n " `old" n "`: w0"
  print "language L1 from L0 at 0"
  for (n = 1; n <= 3000; n++) print "borrow " n " `w0` from L0: loan" n'
expect_exit 0 timeout 30 "$PROGRAM" family -l L1
test "$(grep -c 'borrowed from L0 ˈpa\.ta "w0"' out)" -eq 3000

# Each of 100 generations borrows the newest word of every ancestor, so the lenders must not be
# worked out again for each borrower.
write_family '
  for (n = 1; n <= 100; n++) {
    print "language L" n " from L" n - 1 " at " n
    for (from = 0; from < n; from++) {
      print "borrow 999 `w" from "` from L" from ": " (from == n - 1 ? "w" n : "other")
    }
  }'
expect_exit 0 timeout 30 "$PROGRAM" family table
test "$(grep -c 'borrowed by L100' out)" -eq 100
expect_exit 0 timeout 30 "$PROGRAM" family history w100
grep -q 'borrowed from L99 ˈpa\.ta "w99"' out

# A word that's far too long to hold isn't worked out for a loan that isn't asked for.
write_family '
  for (n = 1; n <= 60; n++) print "coin 1 `w" n - 1 "` + `w" n - 1 "`: w" n
  print "language L1 from L0 at 0\nborrow 1 `w60` from L0: long\nborrow 1 `w1` from L0: short"'
expect_exit 0 timeout 30 "$PROGRAM" family history short
grep -q 'borrowed from L0 pa.*ta "w1"' out
