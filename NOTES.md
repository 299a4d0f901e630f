# Notes

## Open questions about the spec
- **May a branch borrow from its sister?** The spec says that sisters never affect each other, so a
  loan is always spelled out, and can't name another language as its source.
- **What comes first within one year?** Changes, then loans, then splits. So a loan escapes a change
  of its own year, and a branch inherits all that its parent did in the year of the split.
- **What becomes of a word that needs an undeclared sound?** Leaving the old sound in would be a
  guess too, so the word stops there, in that language and its descendants. Other words go on.

## Rules that must always hold
1. A borrowed word undergoes only the changes that come after its arrival.
2. Nothing that I write in one branch alters a word in its sister, or in its parent.
3. A rule reapplies to its own output only when I mark it to.
4. A feature combination that matches no declared sound is reported, and never guessed.
5. A word's history is the whole truth: the changes run in the order I wrote, none is skipped, and
   the steps lead to the form in the table.
6. Words are listed as sounding alike exactly when they have the same sounds and stress.
