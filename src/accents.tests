// Reads and prints words in families that declare accents as sounds of their own.
import unicode
import ./family_file { FamilyFile, read_family }
import ./words { Word }

// The first is always declared, as the nucleus. The accents are a tilde, an acute, a dot below and
// a tilde below, and those below are put first when text is normalized. The last three are a Korean
// syllable and its two letters.
const symbols = [
  "a",
  "i",
  "ai",
  "t",
  "s",
  "ts",
  "\u{303}",
  "\u{301}",
  "\u{323}",
  "\u{330}",
  "\u{e3}",
  "\u{e1}",
  "\u{1ea1}",
  "a\u{330}",
  "\u{129}",
  "\u{15b}",
  "\u{e3}i",
  "\u{303}\u{301}",
  "\u{ac00}",
  "\u{1100}",
  "\u{1161}",
]

fn some_symbols(is_declared: [Bool]) -> List<Str> {
  var declared = List<Str>()
  for index, symbol in symbols {
    if index == 0 or is_declared[index] { declared.push(symbol) }
  }

  declared
}

fn header(declared: [Str]) -> Text {
  var values = "", sounds = ""
  for index, symbol in declared {
    values.add(" v{index}")
    sounds.add("sound {symbol}: [v{index}]\n")
  }

  "feature id:{values}\n{sounds}nucleus: [v0]\nlanguage Old\n"
}

fn sounds_of_first_word(file: FamilyFile) -> List<Size> {
  :spelled(spelling) = file.family.latest.entries[0].origin else panic("it's spelled out")
  spelling.sounds
}

type Picks = List<u8> where 1 <= it.size <= 6

// So two words with different sounds can't look alike.
test "a printed word reads back with the same sounds, however it's encoded" (
  is_declared: [Bool; symbols.size],
  picks: Picks,
) {
  declared = some_symbols(is_declared)
  top = header(declared)
  file = read_family(top)
  sounds = picks.map(pick => Size(Int(pick) % declared.size))
  printed = Word(sounds, none, file.family.latest.prosody_after(0)).spell(file.inventory)
  for text in [printed, unicode.nfc(printed), unicode.nfd(printed)] {
    expect (text, sounds_of_first_word(read_family("{top}word {text}: x"))) == (text, sounds)
  }
}
