import ./family_file { read_family }
import ./samples

// Returns each language's words, as in "Old: ˈpa.ta".
fn outcomes(languages: Str) -> List<Text> {
  file = samples.family(languages)
  file.family.languages().map(language => {
    forms =
      language.entries.map(entry => derive(language, entry, [], none, file.inventory).outcome())
    "{language.name()}: {forms.map(form => form.spell(file.inventory)).join(" ")}"
  })
}

test "a loan undergoes only later changes, wherever its line is" {
  expect outcomes("""
    language Old
    word pat: inherited
    borrow 201 pat: just after
    change 100: p > b
    change 200: t > d
    change 300: a > o
    borrow 200 pat: in the same year
    borrow 199 pat: just before
    borrow 9223372036854775807 pat: far in the future
    borrow -9223372036854775808 pat: long ago
    """)
    == ["Old: ˈbod ˈpot ˈpot ˈpod ˈpat ˈbod"]
}

test "a loan is stressed by the rule in force when it arrives" {
  expect outcomes("""
    language Old
    word pataˈki: inherited
    stress 100: first
    borrow 200 patami: unmarked
    borrow 200 pataˈmi: marked
    """)
    == ["Old: ˈpa.ta.ki ˈpa.ta.mi pa.taˈmi"]
}

test "a loan isn't first stressed by a rule that only comes later" {
  expect outcomes("""
    language Old
    stress 1: first
    borrow 2 katata: x
    change 3: a[stressed] > o
    stress 4: last
    """)
    == ["Old: ko.taˈta"]
}

test "a new setting for stress or onsets leaves the other as it last was" {
  expect outcomes("language Old\nstress 1: first\nonsets 2: C\nborrow 3 katata: x")
    == ["Old: ˈka.ta.ta"]
  expect outcomes("language Old\nonsets 1: C, t r\nstress 2: first\nborrow 3 katrata: x")
    == ["Old: ˈka.tra.ta"]
}

test "with no rule for stress, only a marked word has any" {
  languages = "language Old\nword paˈta: x\nstress 1: none\nborrow 2 pata: y\nborrow 2 paˈta: z"
  expect outcomes(languages) == ["Old: pa.ta pa.ta paˈta"]
}

test "new onsets move the syllable breaks, but not the stress" {
  expect outcomes("""
    language Old
    word ˈpatrati: x
    language New from Old at 0
    onsets 100: C, t r
    change 200: C[coda] > ∅
    language Other from Old at 0
    change 200: C[coda] > ∅
    """)
    == ["Old: ˈpat.ra.ti", "New: ˈpa.tra.ti", "Other: ˈpa.ra.ti"]
}

// Repeats a rule that takes a word of one sound along a chain, one link in each pass.
fn end_of_chain(links: Size) -> Text {
  symbols = List.filled_by(links + 1, index => "s{index}")
  sounds = symbols.map(symbol => "sound {symbol}: [{symbol}]\n").join("")
  file = read_family(
    "feature link: {symbols.join(" ")}\n{sounds}nucleus: []\nlanguage Old\nword s0: x\n"
      + "repeat 1: \{{symbols[..links].join(" ")}} > \{{symbols[1..].join(" ")}}"
  )
  language = file.family.latest
  derive(language, language.entries[0], [], none, file.inventory).outcome().spell(file.inventory)
}

test "a repeat may make as many passes as the word has sounds, plus 100" {
  expect end_of_chain(101) == "s101"
  expect end_of_chain(102) == "?"
}

test "a repeat may add as many sounds as the word has, plus 100" {
  top = "language Old\nword a: x\nrepeat 1: a > "
  expect outcomes(top + "t ".repeat(102)) == ["Old: {"t".repeat(102)}"]
  expect outcomes(top + "t ".repeat(103)) == ["Old: ?"]
}

test "a missing sound stops a repeat, even if only a later pass needs it" {
  expect outcomes(
    "language Old\nword abtsa: x\nword abptsa: y\nrepeat 1: C > [voiced] / C[voiced] _"
  ) == ["Old: ? ?"]
}

test "a word that stops stays stopped in descendants, and not in sisters" {
  expect outcomes("""
    language Old
    word tsa: x
    word ta: y
    language West from Old at 0
    change 100: C > [voiced]
    change 200: a > e
    language Coast from West at 300
    language East from Old at 0
    """)
    == ["Old: ˈtsa ˈta", "West: ? ˈde", "Coast: ? ˈde", "East: ˈtsa ˈta"]
}
