# Notes

## Open questions about the spec
- **May a branch borrow from its sister?** The spec says that sisters never affect each other, so a
  loan is always spelled out, and can't name another language as its source.
- **What comes first within one year?** Changes, then loans, then splits. So a loan escapes a change
  of its own year, and a branch inherits all that its parent did in the year of the split.
- **What becomes of a word that needs an undeclared sound?** Leaving the old sound in would be a
  guess too, so the word stops there, in that language and its descendants. Other words go on.
- **Should stress follow a vowel that a result spells out again, or names by `$1`?** Today it only
  follows brackets and lists, and otherwise keeps its place among the nuclei. So `j a > i a` turns
  ˈja.ta into ˈi.a.ta, where `j V > i []` gives iˈa.ta. If it followed the same sound, `e > i e`
  would change too, from ˈi.e to iˈe.
- **Should a narrowed list pair up by what's left of it?** Today it pairs as written, so
  `{p t k}[-labial] > {b d g}` works, and `> {d g}` is refused. A class that's declared with the same
  brackets pairs by what's left.
- **Should brackets inside a result's list alter a sound?** Today they narrow it, so
  `{a i} > {a[long] e}` is refused, though `a > a[long]` works.

## Rules that must always hold
1. A borrowed word undergoes only the changes that come after its arrival.
2. Nothing that I write in one branch alters a word in its sister, or in its parent.
3. A rule reapplies to its own output only when I mark it to.
4. A feature combination that matches no declared sound is reported, and never guessed.
5. A word's history is the whole truth: the changes run in the order I wrote, none is skipped, and
   the steps lead to the form in the table.
6. Words are listed as sounding alike exactly when they have the same sounds and stress.

## Other rules that a user would notice
- Only the first mistake in a file is reported, by line and column, and nothing else is printed.
- Brackets that match no declared sound are a mistake in the file. A result that's no declared sound
  is only reported when a word needs it.
- A list can't hold a cluster, so `{st sp}` is a mistake. With no spaces or commas, as in `{ptk}`,
  each sound is a member.
- Only the languages and words that were asked for are run, so only their problems are reported.
- A `repeat` hasn't settled if it's still changing a word after as many further passes as the word
  had sounds plus 100, or has added more sounds than that.
- Of two targets that overlap, the left one is changed, unless the rule would leave it as it is.
- If a variable could stand for several things, the first environment that fits decides, and within
  it the match that takes the fewest sounds next to the target, term by term, left side first.
- An exception's variables stand for what they do in the match. If it rules one match out, the next
  is tried.
- If a result has too few nuclei for the stress to keep its place among them, it takes the last.
- A word that's too short for the stress rule is stressed on the nearest syllable that it has.
- A dated `stress` of `none` takes the stress from every word so far, even one that was marked.
- A loan with no stress mark is stressed by the rule in force when it arrives.
- A loan never replaces a word with the same meaning. Each has its own row.
- A word with no nucleus has no syllables, so none of its sounds is in any position. A word that
  loses every sound is shown as `∅`.
- Words that were alike from the start, or on arrival, are listed as sounding alike too, and say so.
  Of two loans in one year, the one that's written later arrives later.
- `history` finds a word by its meaning in any case, or by any part of it between commas.
- A letter with an accent is the same however it's encoded.
