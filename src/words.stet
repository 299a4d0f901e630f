// A word as it's pronounced at one time: its sounds, its syllables and its stress.
import ./sounds { Inventory, SoundId }
import ./syllables { Prosody, Syllable }

// A word with no nucleus has no syllables. `stress` is an index of `syllables`.
pub type Word {
  pub readonly sounds: List<SoundId>,
  pub readonly syllables: List<Syllable>,
  pub readonly stress: Size?,
}
  claim if @stress is some(index) { index < @syllables.size }

// Stresses the nucleus at `stressed`. If there's none there, the language's rule places the stress.
pub fn Word.new(take sounds: List<SoundId>, stressed: Size?, prosody: Prosody) -> Word {
  claim result.sounds == old sounds
  claim result.syllables == prosody.divide(result.sounds)
  claim if stressed is some(at)
      and at < result.sounds.size
      and prosody.nuclei.has(result.sounds[at]) {
    result.stressed_sound() == at
  } else {
    result.stress == prosody.stress.choose(result.syllables)
  }

  syllables = prosody.divide(sounds)
  kept = syllables.find_where(syllable => stressed == syllable.nucleus)
  stress = kept else prosody.stress.choose(syllables)
  Word { sounds, syllables, stress }
}

// Returns the position of the stressed nucleus.
pub fn Word.stressed_sound(self) -> Size? { @syllables[try @stress].nucleus }

// Returns whether a syllable or the word itself begins or ends before the sound at `gap`.
pub fn Word.has_break_at(self, gap: Size) -> Bool {
  gap == 0 or gap == @sounds.size or @syllables.any(syllable => syllable.start == gap)
}

// What a rule can ask about where a sound is.
pub table Position | label: Str {
  onset            | "onset"
  nucleus          | "nucleus"
  coda             | "coda"
  stressed         | "stressed"
  pretonic         | "pretonic"
  posttonic        | "posttonic"
  open_syllable    | "open-syllable"
  closed_syllable  | "closed-syllable"
  heavy_syllable   | "heavy-syllable"
  first_syllable   | "first-syllable"
  last_syllable    | "last-syllable"
}

pub fn Word.is_in(self, at: Size, position: Position) -> Bool {
  index = @syllables.find_where(syllable => at < syllable.end) else return false
  syllable = @syllables[index]
  match position {
    :onset => at < syllable.nucleus
    :nucleus => at == syllable.nucleus
    :coda => at > syllable.nucleus
    :stressed => @stress == index
    :pretonic => @stress is some(stress) and index < stress
    :posttonic => @stress is some(stress) and index > stress
    :open_syllable => not syllable.is_closed()
    :closed_syllable => syllable.is_closed()
    :heavy_syllable => syllable.is_heavy
    :first_syllable => index == 0
    :last_syllable => index == @syllables.size - 1
  }
}

// Writes the word as a dictionary would, as in aˈmi.ka. As in a file, a dot also parts symbols that
// would be read as a longer one.
pub fn Word.spell(self, inventory: Inventory) -> Text {
  if @sounds.is_empty() { return "∅" }
  var text = ""
  for at, sound in reverse @sounds {
    symbol = inventory.sounds[sound].symbol
    text.insert(0, symbol)
    if inventory.longest_sound(text) != sound { text.insert(symbol.size, ".") }
    if @syllables.find_where(syllable => syllable.start == at) is some(index) {
      if @stress == index { text.insert(0, "ˈ") } else if index > 0 { text.insert(0, ".") }
    }
  }

  text
}
