import unicode
import server/scenarios
import ./command { printed, run_file }
import ./family_file { FamilyFile, read_family }
import ./history { derive }
import ./words { Word }

// The first is always declared, as the nucleus. The accents are a tilde, an acute, a dot below and
// a tilde below, and those below are put first when text is normalized. The last three are a Korean
// syllable and its two letters.
const symbols = [
  "a",
  "i",
  "ai",
  "t",
  "s",
  "ts",
  "\u{303}",
  "\u{301}",
  "\u{323}",
  "\u{330}",
  "\u{e3}",
  "\u{e1}",
  "\u{1ea1}",
  "a\u{330}",
  "\u{129}",
  "\u{15b}",
  "\u{e3}i",
  "\u{303}\u{301}",
  "\u{ac00}",
  "\u{1100}",
  "\u{1161}",
]

fn some_symbols(is_declared: [Bool]) -> List<Str> {
  var declared = List<Str>()
  for index, symbol in symbols {
    if index == 0 or is_declared[index] { declared.push(symbol) }
  }

  declared
}

fn declarations(declared: [Str]) -> Text {
  var values = "", sounds = ""
  for index, symbol in declared {
    values.add(" v{index}")
    sounds.add("sound {symbol}: [v{index}]\n")
  }

  "feature id:{values}\n{sounds}nucleus: [v0]\nlanguage Old\n"
}

fn sounds_of_first_word(file: FamilyFile) -> List<Size> {
  :spelled(spelling) = file.family.latest.entries[0].origin else panic("it's spelled out")
  spelling.sounds
}

type Picks = List<u8> where 1 <= it.size <= 6

// So two words with different sounds can't look alike.
test "a printed word reads back with the same sounds, however it's encoded" (
  is_declared: [Bool; symbols.size],
  picks: Picks,
) {
  declared = some_symbols(is_declared)
  top = declarations(declared)
  file = read_family(top)
  sounds = picks.map(pick => Size(Int(pick) % declared.size))
  spelled = Word(sounds, none, file.family.latest.prosody_after(0)).spell(file.inventory)
  for text in [spelled, unicode.nfc(spelled), unicode.nfd(spelled)] {
    expect (text, sounds_of_first_word(read_family("{top}word {text}: x"))) == (text, sounds)
  }
}

// Returns what the last word becomes, or the mistake. `declared` has the symbols, with spaces.
fn outcome(declared: Str, lines: Str) -> Text {
  top = declarations(declared.words().list()).replace("language", "class V: [v0]\nlanguage")
  file = read_family(top + lines) catch e { return "{e.column}: {e.message}" }
  language = file.family.latest
  entry = language.entries[language.entries.size - 1]
  :spoken(word) = derive(language, entry, [], none, file.inventory).outcome() else return "?"
  word.sounds.map(sound => file.inventory.sounds[sound].symbol).join(" ")
}

fn sounds_in(declared: Str, word: Str) -> Text {
  composed = outcome(declared, "word {unicode.nfc(word)}: x")
  expect outcome(declared, "word {unicode.nfd(word)}: x") == composed
  composed
}

test "an accent is split from its letter if that lets it be read" {
  expect sounds_in("a p \u{303}", "pã") == "p a \u{303}"
  expect sounds_in("a i ai \u{303}", "aĩ") == "ai \u{303}"
  expect sounds_in("a ch \u{323}", "cḥa") == "ch \u{323} a"
  expect sounds_in("o õ \u{303} \u{301}", "ṍ") == "õ \u{301}"
  expect sounds_in("e ê \u{323}", "ệ") == "ê \u{323}"
  expect sounds_in("a ɔ\u{303} \u{330}", "ɔ\u{303}\u{330}") == "ɔ\u{303} \u{330}"
  expect sounds_in("a ã ãː i \u{303}", "ãĩãː") == "ã i \u{303} ãː"
  expect sounds_in("a ãː \u{303}", "ã") == "a \u{303}"
}

test "a letter that can be read with its accent keeps it" {
  expect sounds_in("a ã \u{303}", "ã") == "ã"
  expect sounds_in("a t ts š \u{30c} \u{303}", "tšã") == "t š a \u{303}"
  expect sounds_in("a ã \u{303} \u{330}", "ã\u{330}") == "ã \u{330}"
}

test "a mistake names the whole letter, and its column counts an accented letter once" {
  expect sounds_in("a p \u{303}", "pãá") == "8: `á` isn't a declared sound"
  expect sounds_in("e \u{323}", "ệ") == "6: `ệ` isn't a declared sound"
  expect outcome("a \u{303}", "change 1: ã > \{ã}")
    == "16: `ã` is several sounds, but each member of a list is one"
}

test "a rule's accents are split too, even from a class" {
  expect outcome("a o p \u{303}", "word pãpa: x\nchange 1: {each("ã", "Ṽ")} > o") == "p o p a"
  expect outcome("a n \u{303}", "word an: x\nchange 1: a n > ã") == "a \u{303}"
}

test "names and meanings keep their accents" {
  language = read_family("""
    feature nãsal
    feature high
    sound a: []
    sound \u{303}: [nãsal]
    sound ãː: [nãsal high]
    class Nã: [nãsal]
    nucleus: a
    language Pã
    word ã: pão
    change 1 Nãme: Nã[nãsal] > a
    change 1: ã > a
    language Mã from Pã at 1
    borrow 2 "pão" from Pã: mão
    coin 3 "mão" + ã: cão
    """).family.latest
  expect language.entries.map(entry => entry.meaning) == ["pão", "mão", "cão"]
  expect language.changes.map(change => change.name) == ["Nãme", "ã > a"]
  expect language.entries[1].origin is :borrowed(loan) and loan.name == "pão"
  expect language.entries[2].origin is :coined(coinage) and coinage.parts[0].written == `"mão"`
}

test "a letter and a separate accent have a dot if they'd be read as one sound" with scenarios {
  file = """
    feature kind: consonant vowel mark
    feature height: high low
    feature nasal
    sound p: [consonant]
    sound a: [vowel low]
    sound i: [vowel high]
    sound \u{e3}: a[nasal]
    sound \u{303}: [mark]
    nucleus: [vowel]
    language Old
    word p\u{e3}: bread
    word pa.\u{303}: foot
    word p\u{129}: sun
    word pi.\u{303}: moon
    word pap: road
    change 1 Nasalization: p > \u{303} / a _\n
    """
  expect run_file(file, "") == printed("""
    == Related words ==
    meaning  Old
    bread    p\u{e3}
    foot     pa.\u{303}
    sun      pi\u{303}
    moon     pi\u{303}
    road     pa.\u{303}

    == Histories ==
    bread
      Old    p\u{e3}

    foot
      Old    pa.\u{303}

    sun
      Old    pi\u{303}

    moon
      Old    pi\u{303}

    road
      Old     pap
           1  pa.\u{303}  Nasalization

    == Words that sound alike ==
    Old
      pa.\u{303}  foot = road, since Nasalization (Old, 1)
      pi\u{303}   sun = moon, from the start
    """)
}

test "names and meanings are printed with whole letters, and sounds with their own" with scenarios {
  file = """
    feature kind: consonant vowel mark
    feature place: labial dental
    sound p: [consonant labial]
    sound t: p[dental]
    sound a: [vowel]
    sound \u{303}: [mark]
    nucleus: a
    language Pa\u{303}
    word p\u{e3}: pa\u{303}o
    word tap: p\u{e9}
    language M\u{e3} from P\u{e3} at 100
    change 200 Nasaliza\u{e7}a\u{303}o: a p > \u{e3} / _ #
    borrow 300 "p\u{e3}o" from P\u{e3}: ma\u{303}o
    coin 400 "m\u{e3}o" + t\u{e3}: c\u{e3}o
    """
  expect run_file(file, "history -l Ma\u{303}") == printed("""
    p\u{e3}o
      P\u{e3}       pa\u{303}
      M\u{e3}  100  pa\u{303}  from P\u{e3}

    p\u{e9}
      P\u{e3}       tap
      M\u{e3}  100  tap  from P\u{e3}
          200  ta\u{303}   Nasaliza\u{e7}\u{e3}o

    m\u{e3}o
      M\u{e3}  300  pa\u{303}  borrowed from P\u{e3} pa\u{303} "p\u{e3}o"

    c\u{e3}o
      M\u{e3}  400  pa\u{303}.ta\u{303}  coined from "m\u{e3}o" (pa\u{303}) + t\u{e3}
    """)
}
