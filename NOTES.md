# Notes

## Open questions about the spec
None.

## Rules that must always hold
1. A word that's borrowed or coined undergoes only its language's changes of later years. A coinage
   starts with exactly the sounds that its parts had in that language in that year, and a loan that
   names its source with exactly those that the word had there in that year.
2. Nothing that I write in one branch alters a word in its sister, or in its parent. So a loan's
   source has to be an ancestor, and a loan from a sister is spelled out.
3. A rule reapplies to its own output only when I mark it to.
4. A feature combination that matches no declared sound is reported, and never guessed.
5. A word's history is the whole truth: the changes run in the order I wrote, none is skipped, and
   the steps lead to the form in the table.
6. Words are listed as sounding alike exactly when they have the same sounds and stress. A word
   that's lost has neither.
7. Borrowing, coining, shifting or losing a word never alters the sounds of a word that's already
   there, even of its source or its parts, and alters nothing in an earlier year. A loan alters no
   other word in any way, so one with the same meaning keeps its own row.
8. In a result, `$1` is one sound, and so is each member of any list. What can't be read so is
   refused.
9. Words with different sounds are never printed alike.

## Other rules that a user would notice

### Reading the file
- Only the first mistake in a file is reported, by line and column, and nothing else is printed.
- Brackets that match no declared sound are a mistake in the file, unless they alter a result.
- A narrowed list pairs up as it's written, so `{p t k}[-labial] > {b d g}` works, and `> {d g}` is
  refused. A class that's declared with the same brackets pairs by what's left.
- Brackets inside a result's list narrow it, so `{a i} > {a[long] e}` is refused.
- If a sound's symbol begins with `"`, a loan that can be read as spelled out is read so.
- A quoted name ends at the next `"`, so it can't have one inside it.
- A stress mark in a part that's spelled out needs a nucleus after it in that same part.
- A letter with an accent is the same however it's encoded. An accent that's a sound is only split
  from its letter if the letter can't be read otherwise. That's so in rules too, even after a class.
- Accents above and below one letter have no order, and are read from below. So `a` with a tilde and
  then a dot below needs a dot between the two, if each is a sound.

### Running the changes
- A `repeat` hasn't settled if it's still changing a word after as many further passes as the word
  had sounds plus 100, or has added more sounds than that.
- Of two targets that overlap, the left one is changed, unless the rule would leave it as it is.
- If a variable could stand for several things, the first environment that fits decides, and within
  it the match that takes the fewest sounds next to the target, term by term, left side first.
- An exception's variables stand for what they do in the match. If it rules one match out, the next
  is tried.
- If a result has too few nuclei for the stress to keep its place among them, it takes the last.
- A word that's too short for the stress rule is stressed on the nearest syllable that it has.
- A dated `stress` of `none` takes the stress from every word so far, even one that was marked.
- A word with no nucleus has no syllables, so none of its sounds is in any position.

### The reports
- A word that loses every sound is shown as `∅`.
- A table's cell adds a meaning that differs from the first in any way, even just in case. It does
  so after a `?` too.
- `history` also finds a word by what it meant in a language's ancestors, up to the split, and finds
  one that's been lost.
- If the language that lost a word isn't shown, each later branch that is shown lists the word's
  history in its ancestors, up to the loss.
- Words that were alike from the start, or on arrival, are listed as sounding alike too, and say so.
  The word that arrived last is called by what it means at the time shown.
- Only the problems of the languages and words that were asked for are reported. A coinage or a loan
  has none that its parts or its source only meet later.
- A message about stopped words calls each by its first meaning.
