// A slow model of sounds, syllables and stress. It's written from README.md and NOTES.md, works on
// plain letters, and shares no code with the program.
import random { Rng }
import ./family_file { read_family }
import ./history { derive }
import ./words { Position }

const feature_lines = """
  feature kind: consonant vowel
  feature place: labial dental
  feature manner: stop nasal
  feature height: high low
  feature voiced
  feature long
  """

// Each sound has a value for each feature above, or a dash. There's no d, no voiceless nasal and no
// long i, so some changes stop a word.
const sounds: List<(u8, Text)> = [
  ('p', "consonant labial stop - - -"),
  ('t', "consonant dental stop - - -"),
  ('b', "consonant labial stop - voiced -"),
  ('m', "consonant labial nasal - voiced -"),
  ('n', "consonant dental nasal - voiced -"),
  ('i', "vowel - - high voiced -"),
  ('a', "vowel - - low voiced -"),
  ('A', "vowel - - low voiced long"),
]

pub fn features_of(letter: u8) -> List<Text> {
  sound = sounds.first_where(each => each.0 == letter) else panic("not a letter of the model")
  sound.1.words().map(value => Text(value))
}

pub fn letter_with(features: [Text]) -> u8? {
  (try sounds.first_where(sound => sound.1 == features.join(" "))).0
}

pub fn bracketed(features: [Text]) -> Text {
  "[{features.filter(value => value != "-").join(" ")}]"
}

pub fn is_vowel(letter: u8) -> Bool { letter is 'i' | 'a' | 'A' }

pub fn vowels_in(letters: Str) -> List<Int> {
  List.filled_by(letters.size, at => Int(at)).filter(at => is_vowel(letters[at]))
}

// `clusters` spells out all that `written` allows.
pub table Onsets | written: Str          | clusters: Str {
  single         | "C"                   | "p t b m n"
  rising         | "C, [stop] [nasal]"   | "p t b m n pm pn tm tn bm bn"
  sparse         | "t [nasal] m, p, C t" | "tmm tnm p pt tt bt mt nt"
}

// `stress` is as it's written in a file.
pub data Settings { onsets: Onsets, stress: Text, is_long_heavy: Bool }

// The top of a file. It leaves out each line that only gives the default.
pub fn Settings.header(self) -> Text {
  var text = "{feature_lines}\n"
  for (letter, _) in sounds {
    text.add("sound {Char(letter)}: {bracketed(features_of(letter))}\n")
  }

  text.add("class C: [consonant]\nclass V: [vowel]\nnucleus: V\n")
  if @is_long_heavy { text.add("heavy: [long]\n") }
  if @onsets != :single { text.add("onsets: {@onsets.written}\n") }
  if @stress != "none" { text.add("stress: {@stress}\n") }
  text
}

pub fn Settings.syllables(self, letters: Str) -> List<Text> {
  vowels = vowels_in(letters)
  if vowels.size < 2 {
    return if vowels.is_empty() { [] } else { [letters] }
  }

  var cut = vowels[0] + 1
  while cut < vowels[1] and not @onsets.clusters.words().has(letters[cut..vowels[1]]) { cut += 1 }
  [Text(letters[..cut])] + @syllables(letters[cut..])
}

fn is_closed(syllable: Str) -> Bool { not is_vowel(syllable[syllable.size - 1]) }

fn Settings.is_heavy(self, syllable: Str) -> Bool {
  is_closed(syllable) or (@is_long_heavy and syllable.has('A'))
}

// `stress` is the position of the stressed vowel.
pub data Spoken { letters: Text, stress: Int? }

// Gives a word the language's own stress, unless it has one already.
pub fn Settings.pronounce(self, word: Spoken) -> Spoken {
  syllables = @syllables(word.letters)
  if word.stress is not none or @stress == "none" or syllables.is_empty() { return word }
  vowels = vowels_in(word.letters)
  last = syllables.size - 1
  for choice in @stress.split_text(" else ") {
    index = match choice.cut(' ').0 {
      "first" => 0
      "second" => 1
      "last" => last
      "penult" => last - 1
      else => last - 2
    }

    if not choice.ends_with("if heavy") {
      return Spoken { ..word, stress: vowels[index.clamp(0, last)] }
    }

    if syllables.get(index) is some(syllable) and @is_heavy(syllable) {
      return Spoken { ..word, stress: vowels[index] }
    }
  }

  panic("the last choice has no condition")
}

fn Spoken.stressed_syllable(self) -> Int? { vowels_in(@letters).find(try @stress) }

pub fn Settings.spell(self, word: Spoken) -> Text {
  syllables = @syllables(word.letters)
  if syllables.is_empty() {
    return if word.letters.is_empty() { "∅" } else { word.letters }
  }

  var text = ""
  for index, syllable in syllables {
    text.add(if word.stressed_syllable() == index { "ˈ{syllable}" } else { ".{syllable}" })
  }

  text.trim_prefix(".")
}

// Returns the positions that each letter is in, by the names that a rule uses for them.
pub fn Settings.positions(self, word: Spoken) -> List<List<Str>> {
  syllables = @syllables(word.letters)
  if syllables.is_empty() { return word.letters.bytes.map(_ => List<Str>()) }
  stressed = word.stressed_syllable()
  var all = List<List<Str>>()
  for index, syllable in syllables {
    var common: List<Str> = [if is_closed(syllable) { "closed-syllable" } else { "open-syllable" }]
    if @is_heavy(syllable) { common.push("heavy-syllable") }
    if index == 0 { common.push("first-syllable") }
    if index == syllables.size - 1 { common.push("last-syllable") }
    if stressed is some(peak) {
      common.push(["pretonic", "stressed", "posttonic"][(index - peak).sign() + 1])
    }

    vowel = vowels_in(syllable)[0]
    for at in 0..syllable.size {
      all.push(common + [["onset", "nucleus", "coda"][(at - vowel).sign() + 1]])
    }
  }

  all
}

// Writes a word for a file, with a mark if it has a stress.
pub fn Spoken.written(self) -> Text {
  stress = @stress else return @letters
  "{@letters[..stress]}ˈ{@letters[stress..]}"
}

pub fn pick<T: Copy>(edit rng: Rng, choices: [T]) -> T {
  rng.choice(choices) else panic("there's something to choose")
}

pub fn draw_stress(edit rng: Rng) -> Text {
  if rng.chance(0.15) { return "none" }
  places = ["first", "second", "last", "penult", "antepenult"]
  var text = ""
  for _ in 0..rng.below(3) { text.add("{pick(edit rng, places)} if heavy else ") }
  text + pick(edit rng, places)
}

pub fn draw_settings(edit rng: Rng) -> Settings {
  onsets = pick(edit rng, Onsets.all)
  Settings { onsets, stress: draw_stress(edit rng), is_long_heavy: rng.chance(0.7) }
}

// Some words have their stress marked, and the rest have none yet.
pub fn draw_word(edit rng: Rng, longest: Int) -> Spoken {
  var letters = ""
  for _ in 0..=rng.below(longest) { letters.add("{Char(pick(edit rng, "pttbmnaaiiA".bytes))}") }
  Spoken { letters, stress: if rng.chance(0.3) { rng.choice(vowels_in(letters)) } else { none } }
}

test "syllables, stress and positions agree with the model" (seed: u64) {
  var rng = random.new(seed)
  settings = draw_settings(edit rng)
  words = List.filled_by(20, _ => draw_word(edit rng, 12))
  lines = words.map(word => "word {word.written()}: x\n").join("")
  file = read_family("{settings.header()}language Old\n{lines}")
  for index, entry in file.family.latest.entries {
    :spoken(word) = derive(file.family.latest, entry, [], none, file.inventory).outcome() else {
      panic("there's no change to stop it")
    }

    expected = settings.pronounce(words[index])
    expect word.spell(file.inventory) == settings.spell(expected)
    for at, labels in settings.positions(expected) {
      found = Position.all.filter(position => word.is_in(at, position))
      expect found.map(position => position.label).sorted() == labels.sorted()
    }
  }
}
