import bitset { BitSet }
import ./sounds { Feature, Sound }
import ./syllables { StressRule }

// A capital A is a long vowel.
const letters = "aAtrs"

fn ids(text: Str) -> List<SoundId> {
  text.bytes.map(letter => letters.find(letter) else panic("not a test letter"))
}

fn inventory() -> Inventory {
  var all = Inventory([Feature { name: "letter", values: [] }])
  for at, letter in letters.char_list() { all.declare(Sound { symbol: "{letter}", choices: [at] }) }
  all
}

// A syllable may begin with any one consonant, or with tr.
fn prosody(stress: StressRule) -> Prosody {
  Prosody {
    nuclei: BitSet.of(ids("aA")),
    heavy_nuclei: BitSet.of(ids("A")),
    onsets: [[BitSet.of(ids("t")), BitSet.of(ids("r"))], [BitSet.of(ids("trs"))]],
    stress,
  }
}

const latin = StressRule { if_heavy: [:penult], otherwise: :antepenult }

fn spelled(text: Str, stress: StressRule = StressRule {}, stressed: Size? = none) -> Text {
  Word(ids(text), stressed, prosody(stress)).spell(inventory()) catch _ { panic("a letter twice") }
}

test "a syllable takes the longest onset that's allowed" {
  expect spelled("atrata") == "a.tra.ta"
  expect spelled("artastra") == "ar.tas.tra"
  expect spelled("rstaarst") == "rsta.arst"
  expect spelled("str") == "str" and spelled("") == "∅"
}

test "stress can depend on weight" {
  expect spelled("tatatata", latin) == "taˈta.ta.ta"
  expect spelled("tatAta", latin) == "taˈtA.ta"
  expect spelled("tatarta", latin) == "taˈtar.ta"
  expect spelled("tatatra", latin) == "ˈta.ta.tra"
}

test "each place for stress, and the nearest one in a short word" {
  expect spelled("tatata", StressRule { otherwise: :first }) == "ˈta.ta.ta"
  expect spelled("tatatata", StressRule { otherwise: :second }) == "taˈta.ta.ta"
  expect spelled("tatata", StressRule { otherwise: :last }) == "ta.taˈta"
  expect spelled("ta", StressRule { otherwise: :second }) == "ˈta"
  expect spelled("tata", latin) == "ˈta.ta" and spelled("st", latin) == "st"
}

test "a given stress beats the rule, if it's on a nucleus" {
  expect spelled("tatata", latin, 5) == "ta.taˈta"
  expect spelled("tatata", latin, 4) == "ˈta.ta.ta"
}

test "each sound knows its position" {
  word = Word(ids("tatartA"), none, prosody(latin))
  marks = Position.all.map(position => {
    List.filled_by(7, at => if word.is_in(at, position) { "x" } else { "-" }).join("")
  })

  expect marks == [
    "x-x--x-",  // onset
    "-x-x--x",  // nucleus
    "----x--",  // coda
    "--xxx--",  // stressed
    "xx-----",  // pretonic
    "-----xx",  // posttonic
    "xx---xx",  // open
    "--xxx--",  // closed
    "--xxxxx",  // heavy
    "xx-----",  // first
    "-----xx",  // last
  ]
}

type Letter = Int where 0 <= it < 5

test "syllables cover the word, with one nucleus each" (sounds: List<Letter>) {
  word = Word(sounds.map(sound => Size(sound)), none, prosody(latin))
  expect word.syllables.size == sounds.count(sound => sound < 2)
  var next = 0
  for syllable in word.syllables {
    expect next == syllable.start <= syllable.nucleus < syllable.end
    expect sounds[syllable.nucleus] < 2
    next = syllable.end
  }

  expect word.syllables.is_empty() or next == sounds.size
}
