# centuries

Evolves an invented vocabulary along a family tree. You describe sounds by their features, write
dated sound changes, loans and coinages for each branch, and `centuries` prints the related words
side by side, the steps behind each, and the words that have come to sound alike.

## Running it

    stet release -o out/centuries
    out/centuries examples/river.txt                          # all three reports
    out/centuries examples/river.txt table
    out/centuries examples/river.txt history moon iron        # or every word, if you name none
    out/centuries examples/river.txt homophones
    out/centuries examples/river.txt table -l Coast --at 600  # one language, at the end of a year

It exits with 0, with 1 if a change stopped a word, with 2 for a mistake in the file or on the
command line, and with 3 if output was lost.

## A small family

```
feature kind: consonant vowel     ; a feature with several values
feature place: labial dental
feature height: high low
feature voiced                    ; one that's on or off

sound p: [consonant labial]
sound t: p[dental]                ; like p, but dental
sound b: p[voiced]
sound d: t[voiced]
sound a: [vowel low]
sound i: [vowel high]

class C: [consonant]
class V: [vowel]
nucleus: V
stress: penult

language Old
word pata: stone
word padi: foot

language West from Old at 100
change 200 Lenition: C > [voiced] / V _ V
borrow 300 tipi: tent
change 400 Apocope: V[-stressed] > ∅ / _ #

language East from Old at 100
stress 200: last
```

Its `table`, its `history stone` and its `homophones -l West` are:

```
meaning  Old     West  East
stone    ˈpa.ta  ˈpad  paˈta
foot     ˈpa.di  ˈpad  paˈdi
tent     -       ˈtip  -      borrowed by West in 300

stone
  Old        ˈpa.ta
  West  100  ˈpa.ta  from Old
        200  ˈpa.da  Lenition
        400  ˈpad    Apocope
  East  100  ˈpa.ta  from Old
        200  paˈta   stress: last

West
  ˈpad  stone = foot, since Apocope (West, 400)
```

## The file

Each line is one statement, and `;` begins a comment. Features come first, then sounds, then the
rest of these, which the whole family shares.

| Statement | Meaning |
|-|-|
| `feature voiced`, `feature place: labial velar` | A sound has no value for a feature unless it's given one. |
| `sound p: [labial stop]`, `sound b: p[voiced]` | No two sounds may have the same features. Declare those that only arise later, too. A symbol may be several characters, as in `tʃ` or `aː`. |
| `class V: [vowel]`, `class P: {p t k}` | Names a set of sounds. |
| `nucleus: V` | Required. Each such sound makes a syllable, so declare a diphthong as one sound. |
| `onsets: C, [stop] [liquid]` | Inside a word, a syllable takes the longest of these that it can. Without this line, it takes one sound. |
| `heavy: [long]` | A syllable is heavy if it has a coda, or one of these as its nucleus. |
| `stress: penult if heavy else antepenult` | The places are `first`, `second`, `last`, `penult` and `antepenult`. Without this line, or with `none`, only words that you mark are stressed. |

Then come the languages, each followed by what happens in it. Years may be negative.

| Statement | Meaning |
|-|-|
| `language Old` | The ancestor. |
| `word paˈta: stone` | One of the ancestor's words. `ˈ` or `'` overrides the stress rule. The longest symbol is read first, so write `t.s` for two sounds if `ts` is one. They're printed so too, even inside a syllable. |
| `language West from Old at 100` | A branch. It inherits what its parent had at the end of that year, and its own dates are later. The parent may go on changing. |
| `change 200 Name: RULE` | A sound change. The name is optional. Changes are written, and run, in order of date. |
| `repeat 200 Name: RULE` | A change that reapplies to its own output until nothing changes. |
| `borrow 300 tipi: tent` | A loan. It undergoes only the changes of later years. |
| `borrow 900 "stone" from Old: gem` | A loan that takes its sounds from a word of an ancestor. |
| `coin 500 "sun" + "stone" + ni: amber` | A new word, made of one or more parts. It too undergoes only the changes of later years. |
| `shift 600 "stone": seed` | A word's new meaning. |
| `lose 700 "sun"` | The end of a word. |
| `stress 500: first`, `onsets 500: C` | A new setting, which also restresses or redivides every word. |

### Coining, shifting and losing words

These three kinds of line go in order of date among themselves. Within a year they come after the
changes, along with loans, in the order written. A name in quotes has to find exactly one word. As
in `history`, it's a meaning in any case, or a part of one between commas. But it only looks at
words that are written above it and that the language has then, by what they mean then.

- **A coinage** takes the sounds that each quoted word has then. Any other part is spelled as a loan
  is, and sounds never merge, so `t + s` isn't `ts`. The stress rule then in force stresses it,
  unless you mark one part: `ˈ"sun"` keeps that word's stress, and `ˈni` works as in a loan. If a
  part has stopped, the new word is `?` too, and the cause is reported.
- **A word that shifts** keeps its first meaning as its heading, and its cell adds the new one, as in
  `ˈpad "seed"`. `history` finds it by any meaning that it has had in a language that's shown.
- **A word that's lost** is `†` in that language, and in branches that split off afterwards. No later
  change acts on it, and it sounds like no other. Words that were coined from it live on.

examples/river.txt has all three.

### Loans that name their source

A language can borrow a word again that it once inherited, as Spanish has both *caudal* and
*capital*. Name the word, and the loan keeps up when you edit a rule. In the small family above,
`borrow 900 "stone" from Old: gem` under West adds this row and this history:

```
gem      -       ˈpa.ta  -      borrowed by West from Old in 900

gem
  West  900  ˈpa.ta  borrowed from Old ˈpa.ta "stone"
```

- **The source** is the borrower's parent, or an earlier ancestor. Any other language is a mistake
  in the file, since sister branches never affect each other. Spell out a loan from one of those.
- **The name** works as in a coinage, but among the words that the source has at the end of that
  year, by what they mean there then. The loan takes the sounds that the word has there then.
- **The stress** is placed by the borrower's rule. `ˈ"stone"` keeps the source's, if it has any.
- **If the word has stopped** by then, the loan is `?`, and the cause is reported even if you don't
  ask for the source.

In all else it's a loan like any other. It needn't be in order of date, branches inherit it, and it
can be shifted, lost or coined from. In examples/river.txt, Coast borrows "moon" as its "month".

### Rules

A rule is `TARGET > RESULT / ENVIRONMENTS // EXCEPTIONS`, and the last two parts are optional. All
its matches are found in the word as it was, and changed at once.

| Rule | What it shows |
|-|-|
| `[stop -voiced] > [fricative] / V _ V, _ #` | Brackets match by features, and in a result they alter the item opposite. `#` is the word's edge, and either environment will do. |
| `{p t k} > {b d g} // s _` | Lists pair up, and `//` gives exceptions. |
| `∅ > e / # _ s C`, `h > ∅` | Insertion and loss. `0` does for `∅`, and `->` or `→` for `>`. |
| `V [nasal] > [long] ∅ / _ .` | With brackets in the result, both sides have as many items. `.` is a syllable break. |
| `V[-stressed] > ∅ / V (C) C _ #` | Brackets that touch a sound, class or list narrow it. `(C)` is optional. |
| `V[round] > [-back] / _ C* i` | `C*` is any number of consonants, and `[]` is any sound. |
| `[nasal] > [@place] / _ [stop @place]` | `@place` is the same value wherever it appears. |
| `C$1 $1 > $1`, `V$1 r > r $1` | `$1` is the same sound wherever it appears. |

Besides your features, brackets can ask for these, or with a minus for their absence:
- the sound's part in its syllable: `onset`, `nucleus`, `coda`
- its syllable's stress: `stressed`, `pretonic`, `posttonic`
- its syllable: `open-syllable`, `closed-syllable`, `heavy-syllable`, `first-syllable`, `last-syllable`

Syllables are divided again after each change. Stress stays on its vowel, even if brackets or a list
alter it. If the vowel is replaced in any other way, the stress keeps its place among the vowels of
the result, so write `[]` for one that doesn't change. If the result has no vowel, the language's
stress rule places it again.

If a change needs a combination of features that you haven't declared, the word stops there. It's
shown as `?` in that language and its descendants, and the rule and the combination are reported.
The same goes for a `repeat` that doesn't settle.

## What's proved and what's tested

The proofs begin once the file has been read, end before anything is printed, and cover every run
that finishes.

| Subject | Proved | Only tested |
|-|-|-|
| Loans | A loan misses exactly the changes dated up to its arrival. One that's spelled out starts with the sounds that were read for it, divided and stressed by the settings then in force. Adding a loan leaves the changes, the other words, their shifts and losses, and every other language as they were. | |
| Loans that name their source | Such a loan starts with exactly its source word's sounds, as the source language's changes had left them at the end of that year. From then on it undergoes only the borrower's changes. If it's marked and the word has a stress, it keeps that, and otherwise the borrower's rule then in force places it. It starts as `?` exactly if the word has stopped, and keeps each cause. Its source is always an ancestor. | Which word the name finds, and that every ancestor is accepted. |
| Coinages | A coinage starts with exactly its parts' sounds, in order. Each quoted part is as the language's changes had left it at the end of that year. It misses the same changes that a loan would. A marked part keeps its stress, and otherwise the stress rule then in force places it. It starts as `?` exactly if a part has stopped, and keeps each such cause. | |
| Shifts and losses | A shift or a loss is recorded for just the one word. A lost word undergoes the changes up to the end of its year, and no later one. No word's sounds depend on its shifts, on when it's lost, or on any word but its parts or its source. A coinage, shift or loss leaves the changes, the other words and every earlier year as they were. Its date is refused exactly if it isn't after the split, or is before that of the last such line. | Which meaning is shown. Which word a quoted name finds, though it's proved not to be one that's lost or has yet to arrive. |
| Branches | A branch starts with exactly its parent's changes, settings, words, shifts and losses up to the split. A language holds nothing from outside its own line of descent, and adding to one alters no language before it. A branch, a change or a loan that's spelled out is refused exactly if its name, parent or date doesn't fit the tree. | Which languages and words `-l`, `--at` and `history` choose. |
| Settings | A `stress` or `onsets` line leaves the other settings as they were, and a rule leaves them all. Neither line alters a sound. `stress` places every word's stress again, and `onsets` leaves it on its vowel. | |
| Histories | Each change that a word doesn't miss acts on it once, in order, until it's lost. If the change fails, the word stops there and stays stopped. The form that's kept for the table is the history's last. | Which rows are printed, and what's in them. |
| Matches | At a match, the target and an environment fit with one value for each variable, and no exception fits with those values. A place that fits is only refused if an exception can fit too. | Which fit wins, if a variable could stand for several things, and that another is tried when an exception rules one out. Which positions a sound is in, such as `coda`, and where `.` fits. |
| Passes | An unmarked rule makes one pass. A pass finds its matches only in the word as it was, replaces no sound twice, and skips a match only if it would change nothing, or overlaps an earlier one that does. A `repeat` makes one pass after another, and nothing else. When it ends, no match is left that it would change. It only stops a word for a sound that one of its passes needs, or at its limit on passes or growth. | |
| Features | No two sounds have the same features. Each sound that a rule puts in has exactly the features that the rule asks for. A pass fails only if a match asks for a combination that no sound has. There's a message exactly when a word that was asked for has stopped, even if it's since been lost. | What the messages say, that each cause gets one, and the exit code. |
| Syllables | Every form is divided by the settings of its own time. Each syllable has one nucleus, and inside a word it has the longest onset allowed. It's heavy exactly if it has a coda or a heavy nucleus. | |
| Stress | A word starts with the stress that's marked. Without a mark, it falls on the first place named that's heavy, or else on the syllable nearest to the last place named. A vowel outside a rule's targets keeps its stress, and so does one that brackets or a list keep as a vowel. Any other hands it to a vowel of the result, and if there's none, the stress rule places it. | Which vowel it's handed to, if the result has several. |
| Sounding alike | The groups are exactly those of two or more words with the same sounds and stress, each listed once. A word that has stopped or been lost is in none. | Since when they've been alike. |

Checked on every run: a `repeat` only gives a form that one more pass leaves alone, no two words of
a language come from the same line, a language has the parts of each word that's coined in it and
each word that's borrowed from it, and nothing befalls a word that's lost.

Reading the file and all printing are only tested. Besides their examples, the tests compare the
program with a plain model that shares none of its code (src/model_*.tests). The model draws whole
families, with every kind of line, rule and setting, and gives the exact output, messages and exit
code. It uses eight sounds of one letter each, and makes no mistakes outside its rules, its quoted
names and its loans' sources. Other tests draw lists and printed words with longer symbols. Accents
and the wording of a file's mistakes have only examples. test/chains.sh runs thousands of coinages,
shifts and losses, and test/loans.sh thousands of loans that name their source.
