# centuries

`centuries` is a command for someone who has invented a language and wants believable descendants of
it. In one text file, you describe your sounds by their features, list your words, and write dated
sound changes, loans and coinages for each branch of the family. The command runs your vocabulary
down every branch. It prints the related words side by side, the steps behind each, and the words
that have come to sound alike.

## A first run

Build the command with the Stet toolchain, from the top of this project:

    stet release -o out/centuries

The file examples/small.txt has an ancestor and two daughters:

```
feature kind: consonant vowel     ; a feature with several values
feature place: labial dental
feature height: high low
feature voiced                    ; one that's on or off

sound p: [consonant labial]
sound t: p[dental]                ; like p, but dental
sound b: p[voiced]
sound d: t[voiced]
sound a: [vowel low]
sound i: [vowel high]

class C: [consonant]
class V: [vowel]
nucleus: V
stress: penult

language Old
word pata: stone
word padi: foot

language West from Old at 100
change 200 Lenition: C > [voiced] / V _ V
borrow 300 tipi: tent
change 400 Apocope: V[-stressed] > ∅ / _ #

language East from Old at 100
stress 200: last
```

These three commands show its words, the history of one of them, and what sounds alike in West:

```
$ out/centuries examples/small.txt table
meaning  Old     West  East
stone    ˈpa.ta  ˈpad  paˈta
foot     ˈpa.di  ˈpad  paˈdi
tent     -       ˈtip  -      borrowed by West in 300

$ out/centuries examples/small.txt history stone
stone
  Old        ˈpa.ta
  West  100  ˈpa.ta  from Old
        200  ˈpa.da  Lenition
        400  ˈpad    Apocope
  East  100  ˈpa.ta  from Old
        200  paˈta   stress: last

$ out/centuries examples/small.txt homophones -l West
West
  ˈpad  stone = foot, since Apocope (West, 400)
```

If you give only the file, you get all three reports. `history` takes any number of meanings, and
shows every word if you name none. Each `-l` picks a language to show, and `--at` stops at the end
of a year:

```
$ out/centuries examples/small.txt table -l West --at 300
meaning  West
stone    ˈpa.da
foot     ˈpa.di
tent     ˈti.pi  borrowed by West in 300
```

Words sound alike if they have the same sounds and the same stress. So with no stress rule, `pat`
and `ˈpat` don't sound alike.

The command exits with 0 if all went well, with 1 if a change stopped a word, with 2 for a mistake
in the file or on the command line, and with 3 if output was lost. For a larger family, try
examples/river.txt.

## The file

Each line is one statement. A `;` begins a comment, even in a meaning, and a `#` never does.
Features come first, then sounds, then the rest of these, which the whole family shares.

| Statement | Meaning |
|-|-|
| `feature voiced`, `feature place: labial velar` | A sound has no value for a feature unless it's given one. |
| `sound p: [labial stop]`, `sound b: p[voiced]` | No two sounds may have the same features. Declare those that only arise later, too. A symbol may be several characters, as in `tʃ` or `aː`. |
| `class V: [vowel]`, `class P: {p t k}` | Names a set of sounds. |
| `nucleus: V` | Required. Each such sound makes a syllable, so declare a diphthong as one sound. |
| `onsets: C, [stop] [liquid]` | Inside a word, a syllable takes the longest of these that it can. Without this line, it takes one sound. |
| `heavy: [long]` | A syllable is heavy if it has a coda, or one of these as its nucleus. |
| `stress: penult if heavy else antepenult` | The places are `first`, `second`, `last`, `penult` and `antepenult`. Without this line, or with `none`, only words that you mark are stressed. |

A list in braces is written as `{p t k}` or `{p, t, k}`, here and in rules. If it has commas outside
brackets, they alone separate its members, and otherwise spaces do. A member that's several sounds
is a mistake, so `{ptk}`, `{p t, k}` and `{s t, s p}` are refused.

Then come the languages, each followed by what happens in it. Years may be negative.

| Statement | Meaning |
|-|-|
| `language Old` | The ancestor. |
| `word paˈta: stone` | One of the ancestor's words. `ˈ` or `'` overrides the stress rule. |
| `language West from Old at 100` | A branch. It inherits what its parent had at the end of that year, and its own dates are later. The parent may go on changing. |
| `change 200 Name: RULE` | A sound change. The name is optional. Whatever follows the year is the name, even `BC`, so write `-500` for 500 BC. Changes are written, and run, in order of date. |
| `repeat 200 Name: RULE` | A change that reapplies to its own output until nothing changes. |
| `borrow 300 tipi: tent` | A loan. Unless you mark its stress, the rule in force that year places it. It undergoes only the changes of later years. |
| `borrow 900 "stone" from Old: gem` | A loan that takes its sounds from a word of an ancestor. |
| `coin 500 "sun" + "stone" + ni: amber` | A new word, made of one or more parts. It too undergoes only the changes of later years. |
| `shift 600 "stone": seed` | A word's new meaning. |
| `lose 700 "sun"` | The end of a word. |
| `stress 500: first`, `onsets 500: C` | A new setting, which also restresses or redivides every word. |

In a word, the longest symbol is read first, so write `t.s` for two sounds if `ts` is one. They're
printed so too, even inside a syllable. That's all that a dot does. A syllable break that you write
is ignored, since the language's settings decide where the breaks go.

A colon can't stand for `ː`. On a `word`, `borrow` or `coin` line, it's a mistake if the colon
before the meaning has no space after it and another colon follows, outside a comment. So
`word pa:do: road` is refused, while `word pata:stone` and `word pa: kin: aunt` are fine.

An accent can be a sound of its own. If you declare `a` and the combining tilde, then `pã` is read
as p, a and the tilde, however it's encoded, and printed with no dot. If you declare `ã` too, `pã`
has that sound, and the other word is written and printed with a dot before its tilde, as `t.s` is.

### Coining, shifting and losing words

These three kinds of line go in order of date among themselves. Within a year they come after the
changes, along with loans, in the order written. A name in quotes has to find exactly one word. As
in `history`, it's a meaning in any case, or a part of one between commas. But it only looks at
words that are written above it and that the language has then, by what they mean then.

So a name can't pick the word that means "stone" if another means "stone, rock", since it finds
both. And a comma splits a meaning even inside parentheses, so "stone" also finds a word that means
"cut (wood, stone, bone)".

- **A coinage** takes the sounds that each quoted word has then. Any other part is spelled as a loan
  is, and sounds never merge, so `t + s` isn't `ts`. The stress rule then in force stresses it,
  unless you mark one part: `ˈ"sun"` keeps that word's stress, and `ˈni` works as in a loan. If a
  part has stopped, the new word is `?` too, and the cause is reported. A coinage may be of any
  length.
- **A word that shifts** keeps its first meaning as its heading, and its cell adds the new one, as in
  `ˈpad "seed"`. `history` finds it by any meaning that it has had in a language that's shown.
- **A word that's lost** is `†` in that language, and in branches that split off afterwards. No later
  change acts on it, and it sounds like no other. Words that were coined from it live on.

examples/river.txt has all three.

### Loans that name their source

A language can borrow a word again that it once inherited, as Spanish has both *caudal* and
*capital*. Name the word, and the loan keeps up when you edit a rule. In examples/small.txt,
`borrow 900 "stone" from Old: gem` under West adds this row and this history:

```
gem      -       ˈpa.ta  -      borrowed by West from Old in 900

gem
  West  900  ˈpa.ta  borrowed from Old ˈpa.ta "stone"
```

- **The source** is the borrower's parent, or an earlier ancestor. Any other language is a mistake
  in the file, since sister branches never affect each other. Spell out a loan from one of those.
- **The name** works as in a coinage, but among the words that the source has at the end of that
  year, by what they mean there then. The loan takes the sounds that the word has there then.
- **The stress** is placed by the borrower's rule. `ˈ"stone"` keeps the source's, if it has any.
- **If the word has stopped** by then, the loan is `?`, and the cause is reported even if you don't
  ask for the source.

In all else it's a loan like any other. It needn't be in order of date, branches inherit it, and it
can be shifted, lost or coined from. In examples/river.txt, Coast borrows "moon" as its "month".

### Rules

A rule is `TARGET > RESULT / ENVIRONMENTS // EXCEPTIONS`, and the last two parts are optional. All
its matches are found in the word as it was, and changed at once.

| Rule | What it shows |
|-|-|
| `[stop -voiced] > [fricative] / V _ V, _ #` | Brackets match by features, and in a result they alter the item opposite. `#` is the word's edge, and either environment will do. |
| `{p t k} > {b d g} // s _` | Lists pair up, and `//` gives exceptions. |
| `∅ > e / # _ s C`, `h > ∅` | Insertion and loss. `0` does for `∅`, and `->` or `→` for `>`. |
| `V [nasal] > [long] ∅ / _ .` | With brackets in the result, both sides have as many items. `.` is a syllable break. |
| `V[-stressed] > ∅ / V (C) C _ #` | Brackets that touch a sound, class or list narrow it. `(C)` is optional. |
| `V[round] > [-back] / _ C* i` | `C*` is any number of consonants, and `[]` is any sound. |
| `[nasal] > [@place] / _ [stop @place]` | `@place` is the same value wherever it appears. |
| `C$1 $1 > $1`, `V$1 r > r $1` | `$1` is the same sound wherever it appears. |

A sound takes one pair of brackets, so `V[-stressed][-long]` is two sounds. Write
`V[-stressed -long]` for one. A class that's declared as a list pairs up like any list. So if `V`
and `C` are lists, `V C > C V` pairs them up, and doesn't swap. Write `V$1 C$2 > $2 $1` to swap.

In a result, `$1` can't touch a sound, class, list or brackets before it, so `C$1` and
`[fricative]$1` are mistakes there. Write `$1` alone for that sound, `$1[fricative]` to alter it, or
`[fricative] $1` for two sounds. `$2$1` is two sounds.

Besides your features, brackets can ask for these, or with a minus for their absence:
- the sound's part in its syllable: `onset`, `nucleus`, `coda`
- its syllable's stress: `stressed`, `pretonic`, `posttonic`
- its syllable: `open-syllable`, `closed-syllable`, `heavy-syllable`, `first-syllable`, `last-syllable`

Syllables are divided again after each change. Stress stays on its vowel, even if brackets or a list
alter it. If the vowel is replaced in any other way, the stress keeps its place among the vowels of
the result, so write `[]` for one that doesn't change. For example, `j a > i a` turns ˈja.ta into
ˈi.a.ta, where `j V > i []` gives iˈa.ta. If the result has no vowel, the language's stress rule
places it again.

If a change needs a combination of features that you haven't declared, the word stops there. It's
shown as `?` in that language and its descendants, and the rule and the combination are reported.
The same goes for a `repeat` that doesn't settle.

## What's proved and what's tested

SPEC.md makes four promises. What's proved has been checked by the compiler for every family, and
not just for those in the tests.

1. **A borrowed word undergoes only the changes that come after its arrival.** This is proved.
   Reading the dates from your file is only tested.
2. **Sister branches never affect each other.** It's proved that a branch holds nothing from outside
   its own line of descent, and that a loan's source is always an ancestor.
3. **A rule reapplies to its own output only when it's marked to.** It's proved that an unmarked
   rule makes one pass, and finds all its matches in the word as it was. Reading `repeat` as the
   mark is only tested.
4. **A combination of features that matches no declared sound is reported, and never guessed.** It's
   proved that a rule puts in exactly the sound that it asks for or else stops the word, and that
   there's a message if a word that you asked for has stopped. Printing it, and having one for each
   cause, are only tested. So is refusing brackets that no sound fits, as the file is read.

### What the proofs leave out

The proofs cover what happens after the file has been read and before anything is printed. They
don't show that a run finishes, or how long it takes. These jobs are only tested, and the proved
rules rely on them:

- **Reading the file.** That includes which sounds your brackets, classes and lists stand for, and
  how lists pair up.
- **Finding a word by its quoted name,** for a loan, a coinage, a shift or a loss.
- **Handing a new word the forms of its parts or its source.** It's proved that those forms are
  right, and that they're joined rightly, but not the step in between.
- **Choosing and printing what's shown:** the languages and words that `-l`, `--at` and `history`
  pick, the rows, the meanings, the messages and the exit code.

### What's proved, by subject

- **Loans.** A loan undergoes exactly the changes dated after its arrival. One that's spelled out
  starts with those sounds, divided and stressed by the settings of that year. Adding a loan alters
  no change, no other word and no other language.
- **Loans that name their source.** The loan starts with exactly the sounds that the word has in the
  source at the end of that year. If it's marked, it keeps any stress that the word has. Otherwise
  the borrower's rule stresses it. It starts as `?` exactly if the word has stopped, and keeps each
  cause. The source is always an ancestor. It's only tested that every ancestor is accepted as a
  source.
- **Coinages.** A coinage starts with exactly the sounds that its parts have at the end of that
  year, in order, and undergoes only later changes. A marked part keeps any stress that it has.
  Otherwise that year's rule stresses the word. It starts as `?` exactly if a part has stopped, and
  keeps each cause.
- **Shifts and losses.** Each befalls just one word. A lost word undergoes the changes up to the end
  of that year, and no later one. Coining, shifting or losing a word alters no sound of a word
  that's already there, and nothing in an earlier year. None of the three can name a word that's
  lost or has yet to arrive. Their dates are accepted exactly if they're after the split and in
  order.
- **Branches.** A branch starts with exactly what its parent had at the split: changes, settings,
  words, shifts and losses. It holds nothing from outside its own line of descent, and adding to it
  alters no language above it. A branch or a change is accepted exactly if its name, parent and date
  fit the tree. So is the date of a loan that's spelled out.
- **Settings.** A setting lasts until a line of its own kind replaces it. No such line alters a
  sound. `stress` stresses every word again, and `onsets` leaves the stress on its vowel.
- **Histories.** Each change that a word undergoes acts on it once, in order. If the change fails,
  the word stops there and stays stopped. The form that's kept for the table is the history's last.
- **Matches.** A rule matches only where its target and an environment fit and no exception does,
  with each variable standing for one thing. Such a place is only passed over if an exception can
  fit there in some way. It's only tested whether a sound is `stressed`, a `coda` and so on, and
  where `.` fits. So is which value wins if a variable could stand for several things, and that the
  next is tried when an exception rules one out.
- **Passes.** A `change` makes one pass over the word. A pass finds its matches in the word as it
  was, and replaces no sound twice. It skips a match only if that would change nothing, or overlaps
  one to its left that's changed. A `repeat` only makes one pass after another. It stops a word only
  for an undeclared sound, or at its limit on passes or growth.
- **Features.** No two sounds have the same features. Each sound that a rule puts in has exactly the
  features that the rule asks for. A pass fails only if a match asks for a combination that no sound
  has. There's at least one message exactly when a word that you asked for has stopped, even if it's
  since been lost. It's only tested that each cause gets a message.
- **Syllables.** Every form is divided by the settings of its own time. Each syllable has one
  nucleus, and inside a word it has the longest onset allowed. It's heavy exactly if it has a coda
  or a heavy nucleus.
- **Stress.** A word starts with the stress that you mark, or else where the stress rule puts it.
  The stress stays on a vowel that's outside a rule's target, and on one that brackets alone, or a
  paired list, keep as a vowel. If the vowel is replaced in any other way, the stress goes to a
  vowel of the result. If there's none, the stress rule places it again. It's only tested which
  vowel it goes to, if the result has several.
- **Sounding alike.** The groups are exactly those of two or more words with the same sounds and
  stress, each listed once. A word that has stopped or been lost is in none. It's only tested since
  when they've been alike.

Some rules hold because the program checks them on every run. A `repeat` only gives a form that one
more pass leaves alone. And the program would crash, and not carry on, if two words came from the
same line, if a word's part or source were missing, or if a lost word were shifted or lost again.

### How it's tested

Besides their examples, the tests compare the program with a plain model that shares none of its
code (src/model_*.tests). The model makes up whole families at random, with every kind of line, rule
and setting, and gives the exact output, messages and exit code. It uses eight sounds of one letter
each, and its files only have mistakes in their rules, quoted names and loans' sources. Other tests
make up lists, results and lines with colons, and check that words with longer symbols and separate
accents read back as they're printed. The wording of a file's other mistakes has only examples.
test/chains.sh runs thousands of coinages, shifts and losses, and test/loans.sh thousands of loans
that name their source. test/runaways.sh times rules that never settle.

`stet prove --thorough` checks the proofs, and `stet test --thorough --scripts` runs all the tests.

## Finding your way in src/

| To see | Start with |
|-|-|
| The command and its options | main.stet |
| How a file is read | family_file.stet, which hands each line to declarations.stet, word_notation.stet or change_notation.stet |
| The family tree and its dates | languages.stet |
| What a rule matches, and what it does to a word | patterns.stet, and then sound_change.stet |
| How a word is run through its changes | history.stet, and survey.stet for all the words |
| What's printed | report.stet |

Tests are beside the module that they try. Those that run the whole command are filed by subject, as
coinages.tests and loans.tests are, and share the helpers in command.tests. NOTES.md has the rules
that a change to the program has to keep.
