# Notes

## Open questions about the spec
None.

## Rules that must always hold
1. A borrowed word undergoes only the changes that come after its arrival.
2. Nothing that I write in one branch alters a word in its sister, or in its parent. So a loan's
   source has to be an ancestor, and a loan from a sister is spelled out.
3. A rule reapplies to its own output only when I mark it to.
4. A feature combination that matches no declared sound is reported, and never guessed.
5. A word's history is the whole truth: the changes run in the order I wrote, none is skipped, and
   the steps lead to the form in the table.
6. Words are listed as sounding alike exactly when they have the same sounds and stress. A word
   that's lost has neither.
7. A coined word starts with exactly the sounds that its parts had in that language in that year,
   and undergoes only later changes.
8. Coining, shifting or losing a word never alters the sounds of a word that's already there, even
   of its parts, and alters nothing in a sister, a parent or an earlier year.
9. A loan that names its source starts with exactly the sounds that the word had there in that year,
   and then undergoes only the borrower's later changes.
10. Borrowing a word never alters it, or any other word that's already there.
11. In a result, `$1` is one sound, and so is each member of any list. What can't be read so is
    refused.
12. Words with different sounds are never printed alike.

## Other rules that a user would notice
- Only the first mistake in a file is reported, by line and column, and nothing else is printed.
- Brackets that match no declared sound are a mistake in the file. A result that's no declared sound
  is only reported when a word needs it.
- A narrowed list pairs up as it's written, so `{p t k}[-labial] > {b d g}` works, and `> {d g}` is
  refused. A class that's declared with the same brackets pairs by what's left.
- Brackets inside a result's list narrow it, so `{a i} > {a[long] e}` is refused.
- Within a year, changes come first. Then come loans, coinages, shifts and losses, in the order
  written, and then splits.
- A loan sees its source as it is at the very end of the year. So it finds a word that arrived or
  took on the meaning in that year, and not one that was lost in it.
- If a sound's symbol begins with `"`, a loan that can be read as spelled out is read so.
- A coined word has no greatest length.
- Only the problems of the languages and words that were asked for are reported. A coined word has
  the problems of all its parts that had stopped by then, and none that they meet later. So
  has a loan, of the word that it names.
- A message about stopped words calls each by its first meaning.
- A `repeat` hasn't settled if it's still changing a word after as many further passes as the word
  had sounds plus 100, or has added more sounds than that.
- Of two targets that overlap, the left one is changed, unless the rule would leave it as it is.
- If a variable could stand for several things, the first environment that fits decides, and within
  it the match that takes the fewest sounds next to the target, term by term, left side first.
- An exception's variables stand for what they do in the match. If it rules one match out, the next
  is tried.
- Stress doesn't follow a vowel that a result spells out again or names by `$1`. So `j a > i a`
  turns ˈja.ta into ˈi.a.ta, where `j V > i []` gives iˈa.ta.
- If a result has too few nuclei for the stress to keep its place among them, it takes the last.
- A word that's too short for the stress rule is stressed on the nearest syllable that it has.
- A dated `stress` of `none` takes the stress from every word so far, even one that was marked.
- A loan with no stress mark is stressed by the rule in force when it arrives.
- A loan never replaces a word with the same meaning. Each has its own row.
- A word with no nucleus has no syllables, so none of its sounds is in any position. A word that
  loses every sound is shown as `∅`.
- Words that were alike from the start, or on arrival, are listed as sounding alike too, and say so.
  The word that arrived last is called by what it means at the time shown.
- `history` finds a word by a meaning in any case, or by any part of one between commas. What a word
  meant in a language's ancestors, up to the split, counts too. So does a word that's been lost.
- If the language that lost a word isn't shown, each later branch that is shown lists the word's
  history in its ancestors, up to the loss.
- A quoted name ends at the next `"`, so it can't have one inside it.
- If a marked part or source has no stress, the stress rule places the new word's. A mark in a part
  that's spelled out needs a nucleus after it in that same part.
- A table's cell adds a meaning that differs from the first in any way, even just in case. It does
  so after a `?` too.
- A letter with an accent is the same however it's encoded. An accent that's a sound is only split
  from its letter if the letter can't be read otherwise. That's so in rules too, even after a class.
- Accents above and below one letter have no order, and are read from below. So `a` with a tilde and
  then a dot below needs a dot between the two, if each is a sound.
