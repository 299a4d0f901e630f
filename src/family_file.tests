import ./samples
import ./syllables { StressRule }

fn mistake(text: Str) -> Text {
  _ = read_family(text) catch e { return "{e.line}:{e.column}: {e.message}" }
  ""
}

// Returns what's wrong with a line in a branch that split off in 100.
fn mistake_in_branch(line: Str) -> Text {
  _ = samples.family(
    "language Old\nlanguage New from Old at 100\nchange 300: p > b\n{line}"
  ) catch e {
    return e.message
  }

  ""
}

test "every kind of statement is read" {
  file = samples.family("""
    heavy: [long]  ; a comment
    onsets: C, [stop] r

    language Old
    word pata: father, parent
    change -500 Voicing: p > b
    language New from Old at -100
    borrow 900 tsar: king
    repeat 200: t t > t
    stress 300: second if heavy else first
    onsets 400 No clusters: C
    """)
  new = file.family.latest
  expect new.entries.map(entry => entry.meaning) == ["father, parent", "king"]
  expect new.entries.map(entry => entry.arrival) == [none, 900]
  expect new.changes.map(change => "{change.home} {change.year} {change.name}") == [
    "Old -500 Voicing",
    "New 200 t t > t",
    "New 300 stress: second if heavy else first",
    "New 400 No clusters",
  ]
  expect new.changes.map(change => change.action is :rule(rule) and rule.repeats)
    == [false, true, false, false]
  expect new.prosody_after(3).stress == StressRule { if_heavy: [:second], otherwise: :first }
  expect new.prosody_after(3).onsets.size == 2 and new.prosody_after(4).onsets.size == 1
}

test "a byte-order mark, tabs, CR LF and either encoding of an accent are fine" {
  expect mistake(
    "\u{feff}feature v\r\nsound\t\u{e3}: [v]\r\nnucleus: [v]\r\nlanguage L\r\nword a\u{303}: x\r\n"
  ) == ""
}

test "a mistake in the declarations is reported with its place" {
  expect mistake("") == "1:1: there's no `language` in this file"
  expect mistake("\n  # note").starts_with("2:3: expected one of feature, sound,")
  expect mistake("feature v\nsound a: [v]\nfeature w") == "3:1: features go first in the file"
  expect mistake("sound a: []\nclass V: a\nsound b: a") == "3:1: sounds go straight after features"
  expect mistake("stress: last\nstress: none") == "2:1: this is already set above"
  expect mistake("language L").starts_with("1:1: first say what a syllable needs")
  expect mistake("word a: b") == "1:1: this has to be below a `language`"
  expect mistake("feature \u{1b}[2J") == "1:9: there's a control character here"
  expect mistake("feature a: b c\nfeature a") == "2:9: `a` is declared twice"
  expect mistake("feature a: b c\nfeature d: c") == "2:12: `c` is declared twice"
  expect mistake("feature a b").starts_with("1:11: ")
}

test "a mistake in a branch is reported" {
  expect mistake_in_branch("change 299: b > p").starts_with("changes go in order of date")
  expect mistake_in_branch("borrow 100 pa: x").starts_with("this date is too early")
  expect mistake_in_branch(each("change: p > b", "borrow 99999999999999999999 pa: x"))
    .starts_with("expected a year")
  expect mistake_in_branch("word pa: x").starts_with("a branch's new word needs a date")
  expect mistake_in_branch("borrow 400 pa:") == "expected the word's meaning"
  expect mistake_in_branch("language Other") == "expected `from`"
  expect mistake_in_branch("language A from B at 1").starts_with("the parent has to be")
  expect mistake_in_branch("sound dz: ts[voiced]").starts_with("the whole family shares this")
  expect mistake_in_branch("language Old from New at 400").starts_with("there's already")
  expect mistake_in_branch("change 400: C$ > ∅") == "expected a number after `$`"
  expect mistake_in_branch("change 400: [@labial] > ∅") == "`labial` isn't a feature"
  expect mistake_in_branch("stress 400: third").starts_with("expected first, second")
  expect mistake_in_branch("stress 400: last if heavy") == "expected `else`"
}

test "a mistake in a shift is reported" {
  expect mistake_in_branch(`shift 100 "x": y`).starts_with("this date is too early")
  expect mistake_in_branch("shift 400 x: y").starts_with("expected a word's meaning in quotes")
  expect mistake_in_branch(`shift 400 "x: y`) == "expected `\"`"
  expect mistake_in_branch("borrow 400 pa: x\nshift 400 \"x\":") == "expected the word's meaning"
  expect mistake_in_branch("borrow 101 pa: x\nshift 200 \"x\": y\nshift 199 \"x\": z")
    .ends_with("in order of date, and the one before this is in 200")
}

// Returns what's wrong with some lines below the word "stone, rock", which is on line 5.
fn mistake_below_stone(lines: Str) -> Text {
  mistake("feature v\nsound a: [v]\nnucleus: a\nlanguage Old\nword a: stone, rock\n{lines}")
}

test "a name finds a word by what it means then" {
  expect mistake_below_stone("shift 1 \"{each("ROCK", " stone", "stone, rock")}\": seed") == ""
  expect mistake_below_stone("""
    shift 1 "stone": a + b: c
    shift 1 "a + b: c": stone
    shift 2 "stone": stone, stone
    shift 3 "stone": seed
    """)
    == ""
  expect mistake_below_stone("""
    shift 1 "stone": seed
    shift 1 "rock": pip
    """)
    == `7:9: no word above this line means "rock" in 1`
}

test "a name only finds a word that's written above it, and has arrived" {
  expect mistake_below_stone("shift 5 \"rock\": x\n{each("word", "borrow 1")} a: rock") == ""
  expect mistake_below_stone("borrow 6 a: rock\nshift 5 \"rock\": x\nshift 6 \"rock\": y") == ""
  expect mistake_below_stone("borrow 5 a: rock\nshift 5 \"rock\": x")
    == `7:9: several words mean "rock" in 5, such as those of lines 5 and 6`
  expect mistake_below_stone("shift 5 \"tent\": x\nborrow 1 a: tent").starts_with("6:9: no word")
}

test "a branch's names go by what it inherited, and its dates start afresh" {
  above = """
    shift 10 "stone": seed
    shift 30 "seed": child
    language West from Old at 10
    shift 20 "seed": pip
    language East from Old at 10
    """
  expect mistake_below_stone("{above}\nshift 11 \"seed\": x") == ""
  expect mistake_below_stone("{above}\nshift 40 \"{each("stone", "child", "pip")}\": x")
    .starts_with("11:10: no word")
}

test "a name doesn't find a word that's lost" {
  expect mistake_below_stone("lose 1 \"rock\"\nlose 1 \"stone\"").starts_with("7:8: no word")
  expect mistake_below_stone("lose 1 \"rock\"\nborrow 1 a: rock\nlose 1 \"rock\"") == ""
  expect mistake_below_stone("lose 2 \"rock\"\nlanguage New from Old at 1\nlose 2 \"rock\"") == ""
  expect mistake_below_stone("lose 1 \"rock\"\nlanguage New from Old at 1\nlose 2 \"rock\"")
    .starts_with("8:8: no word")
}

test "a mistake in a loss is reported" {
  expect mistake_in_branch(`lose 100 "x"`).starts_with("this date is too early")
  expect mistake_below_stone(`lose 1 "rock": seed`).starts_with("6:14: ")
  expect mistake_below_stone("shift 2 \"rock\": seed\nlose 1 \"rock\"").ends_with("this is in 2")
}

test "a mistake in a coinage is reported" {
  expect mistake_in_branch("coin 100 pa: x").starts_with("this date is too early")
  expect mistake_in_branch(each("coin 400 : x", "coin 400 pa +: x", "coin 400 + pa: x"))
    == "expected a sound"
  expect mistake_in_branch("coin 400 ˈp + a: x") == "there's no nucleus after the stress mark"
  expect mistake_below_stone(`coin 1 "x": x`).starts_with("6:8: no word")
  expect mistake_below_stone(`coin 1 "rock" a: x`).starts_with("6:15: ")
  expect mistake_below_stone("coin 1 ˈ\"rock\" + {each("ˈa", `'"rock"`)}: x")
    == "6:18: a word has only one stress mark"
  expect mistake_below_stone("coin 2 a: x\nlose 1 \"rock\"").ends_with("this is in 2")
  expect mistake_below_stone("lose 2 \"rock\"\ncoin 1 a: x").ends_with("this is in 2")
  expect mistake_below_stone("coin 2 a: x\nborrow 1 a: y\nchange 1: a > a") == ""
}

test "only a coinage has parts" {
  expect mistake_in_branch("borrow 400 pa+ta: x") == "expected a sound"
}

// Returns what's wrong with some lines of West, which splits from Old in 10. The first is line 8.
fn mistake_in_west(lines: Str) -> Text {
  mistake_below_stone("borrow 30 a: rock\nlanguage West from Old at 10\n{lines}")
}

test "a mistake in a loan that names its source is reported" {
  expect mistake_in_west(`borrow 10 "moon" from Old: x`).starts_with("8:1: this date is too early")
  expect mistake_in_west(`borrow 20 "stone from Old: x`) == "8:29: expected `\"`"
  expect mistake_in_west(each(`borrow 20 "stone": x`, `borrow 20 "stone" + a from Old: x`))
    .ends_with(": expected `from`")
  expect mistake_in_west(`borrow 20 "stone" from: x`) == "8:23: expected the source language's name"
  expect mistake_in_west(`borrow 20 "stone" from Old:`) == "8:28: expected the word's meaning"
  expect mistake_in_west("borrow 20 a from Old: x").starts_with("8:13: ")
}

test "a loan's name has to find one of the source's words" {
  expect mistake_in_west(`borrow 29 "rock" from Old: x`) == ""
  expect mistake_in_west(`borrow 30 ˈ"rock" from Old: x`)
    == `8:12: several words mean "rock" in 30, such as those of lines 5 and 6`
  expect mistake_in_west("shift 15 \"stone\": seed\nborrow 20 \"seed\" from Old: x")
    == `9:11: no word of Old means "seed" in 20`
}

test "a loan's source is another language, above it" {
  source = each("West", "Cape", "old")
  expect mistake_in_west("borrow 20 \"stone\" from {source}: x\nlanguage Cape from West at 10")
    == "8:24: the source has to be another language, above this line"
}

test "a loan can't name a word of a sister branch, at any remove" {
  tree = "language Cape from West at 10\nlanguage East from Old at 10"
  source = each("West", "Cape")
  expect mistake_in_west("{tree}\nborrow 20 \"stone\" from {source}: x")
    .starts_with("10:24: {source} isn't an ancestor of East, and sister branches never affect")
  expect mistake_in_west(
    "{tree}\nlanguage Hill from East at 10\nborrow 20 \"stone\" from {source}: x"
  ).starts_with("11:24: {source} isn't an ancestor of Hill")
}

test "a loan that's spelled out may still begin with a sound whose symbol is a quote" {
  file = read_family("""
    feature v
    sound a: [v]
    sound ": []
    nucleus: a
    language Old
    word a: a
    language West from Old at 1
    borrow 2 "a: x" from Old: y
    borrow 2 ˈ"a" : y
    borrow 2 "a" from Old: y
    """)
  expect file.family.latest.entries.map(entry => entry.origin is :borrowed(_))
    == [false, false, false, true]
}

// Each syllable comes with whether it's long, which is typed as a colon.
type Lengths = List<Bool> where 1 <= it.size <= 3

test "a new word has all the sounds and the meaning that were meant, or is refused" (
  lengths: Lengths,
  has_comment: Bool,
) {
  word = lengths.map(is_long => if is_long { "pa:" } else { "pa" }).join("")
  gap = each("", " ", "\t", "\u{a0}")
  meaning = each("road", "kin: aunt", "a:b")
  comment = if has_comment { "; note: old" } else { "" }
  start = each("word ", "borrow 5 ", "coin 5 ", `coin 5 "a:b" + `)
  line = "{start}{word}:{gap}{meaning}{comment}"
  is_doubtful = lengths.has(true) or (gap.is_empty() and meaning.has(':'))

  file = samples.family("language Old\nword a: a:b\n{line}") catch e {
    expect is_doubtful and e.message.contains("`ː`")
    expect e.column == start.size + (word + ":").cut(':').0.size + 1
    return
  }

  entry = file.family.latest.entries[1]
  expect (line, is_doubtful, entry.meaning) == (line, false, meaning)
}

test "a colon is as doubtful after a loan's source, but not in a shift" {
  expect mistake_in_west(`borrow 20 "stone" from Old:gem: red`).starts_with("8:27: this colon")
  expect mistake_in_west(each(`borrow 20 "stone" from Old:gem`, `shift 20 "stone":gem: red`)) == ""
}
