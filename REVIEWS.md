# Reviews

## 2027-01-09, at 07fcb83

Three bugs, none of them in the loans that name their source.

**What I tried,** all on the built program:
- About 70 odd rules and 45 odd files: other scripts and accents, CRLF, repeated words, ties within
  a year, extreme years, and lost, stopped and empty words. Also the options, a link, a pipe and a
  full disk.
- 1,500 random families, with coinages, shifts, losses and 12,000 named loans. Each gave the same
  forms as its twin with the loans and coinages copied in by hand, with and without `--at`.
- 60,000 damaged or shortened copies of examples/river.txt. None made it panic.
- Size: 10,000 words in 15 languages, 200 languages, and 14,000 named loans. Each took under 5 s.

### Bug 1: `C$1` in a result gives two sounds, with no warning

```
feature kind: consonant vowel
feature place: labial dental
feature height: high low
feature long
sound p: [consonant labial]
sound t: p[dental]
sound a: [vowel low]
sound i: [vowel high]
sound aː: a[long]
sound iː: i[long]
class C: {p t}
class V: {a i}
nucleus: [vowel]
language Old
word atta: father
word taat: deed
change 1: C$1 C$1 > C$1
change 2: V$1 V$1 > V$1[long]
```

- **Right:** `table` shows `a.ta` and `taːt`, or else the rules are refused. README.md has `C$1` as one
  sound, and says that `$1` is the same sound wherever it appears. So each rule turns two sounds into
  one. With `class C: [consonant]`, the first rule is refused.
- **Seen:** `at.ta` and `ta.aːt`, with no message and exit code 0. The first rule does nothing, and
  the second makes a word longer. With examples/river.txt's sounds, `[stop]$1 $1 > [fricative]$1`
  likewise turns appa into `ˈaf.pa`, where `ˈa.fa` is meant.

### Bug 2: a `repeat` that never settles takes minutes to be reported

Take the file `large` that test/large.sh writes, with 5,000 words in eight languages. Add this line
straight after `language L0`, as someone might who wrote `repeat` for `change`:

    repeat 1: ∅ > j / # C* _ V

- **Right:** the report that the rule doesn't settle, within seconds. It's one mistake in one rule,
  on words of six sounds at most. With `change` for `repeat`, all three reports take 1 s.
- **Seen:** the right report, but after 84 s for `table`, and 169 s with no command. In a like family,
  `repeat 1: ∅ > j / _ V[stressed]`, which has no star, takes 19 s.

### Bug 3: a letter and a separate accent are printed as if they were one sound

```
feature kind: consonant vowel mark
feature nasal
sound p: [consonant]
sound a: [vowel]
sound ã: a[nasal]
sound ̃: [mark]
nucleus: [vowel]
language Old
word pã: bread
word pa.̃: foot
```

The last sound is U+0303, the combining tilde, and "foot" is p, a, a dot and that tilde.

- **Right:** "foot" is printed with its dot. README.md says that two sounds which would be read as
  one are printed so, and NOTES.md that an accented letter is the same however it's encoded.
- **Seen:** both words are shown as `pã`, and then "no words sound alike". The same happens if a rule
  puts the tilde in. Without the line for `ã`, the word `pã` is refused, though a and the tilde are
  both declared. This only touches someone who declares an accent or a tone mark as a sound.

### For the owner to decide

Each of these is as README.md or NOTES.md says, but could hurt. I ran each one.
- **A loan can't name a sister's word.** `borrow 200 "stone" from West: gem` under East is refused,
  though the ticket allows "another language, written above". It's the open question in NOTES.md.
- **A `;` in a meaning drops the rest.** `word pata: stone; rock`, as a dictionary would have it, means
  only "stone", with no warning.
- **Classes that are lists pair up when you may mean a swap.** In bug 1's file, `V C > C V` turns `at`
  into `pi`. If the lists differ in length, the rule is refused.
- **`{st}` is s or t,** so `{st} > z` turns asta into `ˈaz.za`, though `{st sp}` is refused.
- **A syllable break that you write is ignored.** With `tr` as an onset, `pat.ra` is `ˈpa.tra`.
- **Stress leaves a vowel that's named by `$1`.** `j V$1 > i $1[long]` turns ˈjata into `ˈi.aː.ta`, and
  `j V > i [long]` into `iˈaː.ta`. You've settled this one.
- **A coined word has no greatest length.** 22 coinages that each double the last take 2 GB for
  `table`, and each further one should double that. You've settled this one too.

### What's called proved

I checked each sentence of README.md's table against its claims. The table didn't show two gaps. For
each, I made a slip in a scratch copy, and all 156 claims were still proved. README.md now names both.
- Which sounds fit brackets is settled as the file is read, so no proof covers it. The slip let a
  sound fit if it had any one of the features.
- No claim covers `Sources.parts_of`, which hands a new word the forms of its parts or its source.
  The slip dropped the first of them.

## 2027-01-09, a second review, at 9534e80

No new bug that I'd hold the program to. The code hasn't changed since the review above, so its
three bugs are still open.

**What I tried,** all on the built program, and where that review and the tests' model don't reach:
- 4,000 random files against a model that I wrote apart from the project's. They had 63 to 112
  sounds, symbols such as `pʷ'` and `aː12`, rules with every kind of term, and up to 80 changes in
  one year. All 970,000 rows of their histories had the same forms and steps.
- examples/river.txt with every choice and order of `-l`, at each date and the year before it. Each
  table agreed with the full one, and each history ended with the table's form.
- About 110 rules and 50 files or commands, mostly with notation that a hobbyist might bring from
  elsewhere. Also UTF-16, Latin-1, bare CRs, a named pipe and closed output.
- Size: 200,000 words, 2,000 changes in one language, a line of descent 200 languages deep, and
  20,000 shifts of one word. Each took under 6 s for all three reports.
- Three large files on the builds from before coinages and before named loans. Today's build gives
  the same output, as fast, as both tickets ask.

### For the owner to decide

Each of these could hurt, but either the documents allow it or few users would meet it. I ran each
one, with examples/river.txt's sounds. The first five give no warning, and exit with 0.
- **A colon that's typed for `ː` cuts a word short.** `word pa:do: road` is the word `pa`, meaning
  "do: road". It's then listed as sounding like any other `pa`.
- **A second pair of brackets is a second sound.** `V[-stressed][-long] > ∅ / _ #` leaves pata alone,
  and turns patan into `ˈpat`. With `V[-stressed -long]`, they're `ˈpat` and `ˈpa.tan`.
- **Clusters get into a list if they have spaces.** `{s t, s p} > z` turns asta into `ˈaz.za`, and asa
  into `ˈa.za`. `{st sp}` is refused, and `onsets` writes its clusters in just this way.
- **A rule that can never match is accepted.** `s > z / V _ V # lenition` does nothing, since the
  would-be comment is read as sounds beyond the word's edge. Nor do `_ # V` and `V[coda]` ever match.
- **What follows a change's year is its name.** `change 500 BC: t > d` is dated 500, so it alters a
  loan of the year 200. `change 1 200: t > d` is dated 1.
- **Some words can't be named.** Beside "stone, rock", nothing in quotes finds the word that means
  just "stone". After `borrow 900 "stone" from Old: stone`, neither word can be lost, so a loan can
  only replace a word if you give it another meaning.
- **A comma splits a meaning even inside parentheses.** If no other word means "stone", then
  `lose 950 "stone"` loses "cut (wood, stone, bone)", with no warning.
- **With no stress rule, a word of one syllable may differ from its twin.** After `V > ∅ / _ #`, pata
  is `pat` and ˈpato is `ˈpat`, and they aren't listed as sounding alike.
- **A `repeat` is slow on a long chain of coinages,** though you asked for a few seconds. Start with
  `word ti: w0`, go on from `coin 1 tu + "w0": w1`, and end with Highland's Umlaut. `table` takes 1 s
  for 300 coinages, 41 s for 1,000, and over 100 s for 2,000. No real word is that long.
- **Naming many words makes `history` slower than naming none.** For 10,000 words with meanings of
  three parts, in 15 languages, all the histories take 1 s. Naming 207 takes 5 s, and 3,000 takes 73 s.
- **`--help` on a full disk exits with 101,** where README.md has 3 for lost output.
