#!/bin/sh
# Runs thousands of coinages, shifts and losses, in the shapes that could be slow. Each takes a few
# seconds at most, and the time limit leaves room for a busy machine.
set -eu
. "$(dirname "$0")/helpers.sh"

# Writes a family whose first word is w0. Its lines are the first argument 3,000 times over, with
# THIS and LAST for the count and the one before, and then the second argument.
write_family() {
  {
    declarations
    printf 'language Old\nword pata: w0\nword pa: root\nchange 0: h > [voiced]\nword ha: stuck\n'
    awk -v lines="$1" 'BEGIN {
      for (count = 1; count <= 3000; count++) {
        text = lines
        gsub(/THIS/, count, text)
        gsub(/LAST/, count - 1, text)
        print text
      }
    }'
    printf '%b\n' "$2"
  } > family
}

# Each word is a syllable longer than the last, and rules then ask about its stress and syllables.
write_family 'coin THIS "wLAST" + na: wTHIS' 'change 4000: a[stressed] > i / _ .'
expect_exit 1 timeout 30 "$PROGRAM" family table
test "$(grep '^w3000 ' out | grep -o 'na' | wc -l)" -eq 2999
expect_exit 0 timeout 30 "$PROGRAM" family history w3000
test "$(grep -c 'ˈni\.na' out)" -eq 1

# A change follows each coinage, and takes off what it added.
write_family 'coin THIS "wLAST" + ni: wTHIS\nchange THIS: n i > ∅ / _ #' ''
expect_exit 1 timeout 30 "$PROGRAM" family
grep -q '^w2999  *ˈpa\.ta  *coined by Old in 2999$' out

# One name passes from word to word.
write_family 'shift THIS "root": old\ncoin THIS "old": root\nlose THIS "old"' 'language New from Old at 3000'
expect_exit 1 timeout 30 "$PROGRAM" family table
test "$(grep -c '†  *†' out)" -eq 3000

# The last word leads back to the one that stopped by 2^3000 paths.
write_family 'coin THIS "wLAST" + "stuck" + "wLAST": wTHIS' ''
expect_exit 1 timeout 30 "$PROGRAM" family history w3000
test "$(wc -l < err)" -eq 1
