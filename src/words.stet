// A word as it's pronounced at one time: its sounds, its syllables and its stress.
import ./sounds { Inventory, SoundId }
import ./syllables { Prosody, Syllable }

// A word as it was written. `stressed` is the position of the nucleus after a stress mark.
pub data Spelling { sounds: List<SoundId>, stressed: Size? }

// A word with no nucleus has no syllables. `stress` is an index of `syllables`.
pub type Word {
  pub readonly sounds: List<SoundId>,
  pub readonly syllables: List<Syllable>,
  pub readonly stress: Size?,
}
  claim if @stress is some(index) { index < @syllables.size }

// Stresses the nucleus at `stressed`. If there's none there, the language's rule places the stress.
pub fn Word.new(take sounds: List<SoundId>, stressed: Size?, prosody: Prosody) -> Word {
  claim result.sounds == old sounds
  claim result.syllables == prosody.divide(result.sounds)
  claim if stressed is some(at)
      and at < result.sounds.size
      and prosody.nuclei.has(result.sounds[at]) {
    result.stressed_sound() == at
  } else {
    result.stress == prosody.stress.choose(result.syllables)
  }

  syllables = prosody.divide(sounds)
  kept = syllables.find_where(syllable => stressed == syllable.nucleus)
  stress = kept else prosody.stress.choose(syllables)
  Word { sounds, syllables, stress }
}

// Returns the position of the stressed nucleus.
pub fn Word.stressed_sound(self) -> Size? { @syllables[try @stress].nucleus }

// Returns whether a syllable or the word itself begins or ends before the sound at `gap`.
pub fn Word.has_break_at(self, gap: Size) -> Bool {
  gap == 0
    or gap == @sounds.size
    or (@syllable_at(gap) is some(index) and @syllables[index].start == gap)
}

// A chain of coinages can make a word very long, so this is a binary search.
fn Word.syllable_at(self, at: Size) -> Size? {
  index = @syllables.partition_point(syllable => syllable.end <= at)
  if index < @syllables.size { index } else { none }
}

// What a rule can ask about where a sound is.
pub table Position | label: Str {
  onset            | "onset"
  nucleus          | "nucleus"
  coda             | "coda"
  stressed         | "stressed"
  pretonic         | "pretonic"
  posttonic        | "posttonic"
  open_syllable    | "open-syllable"
  closed_syllable  | "closed-syllable"
  heavy_syllable   | "heavy-syllable"
  first_syllable   | "first-syllable"
  last_syllable    | "last-syllable"
}

pub fn Word.is_in(self, at: Size, position: Position) -> Bool {
  index = @syllable_at(at) else return false
  syllable = @syllables[index]
  match position {
    :onset => at < syllable.nucleus
    :nucleus => at == syllable.nucleus
    :coda => at > syllable.nucleus
    :stressed => @stress == index
    :pretonic => @stress is some(stress) and index < stress
    :posttonic => @stress is some(stress) and index > stress
    :open_syllable => not syllable.is_closed()
    :closed_syllable => syllable.is_closed()
    :heavy_syllable => syllable.is_heavy
    :first_syllable => index == 0
    :last_syllable => index == @syllables.size - 1
  }
}

// Writes the word as a dictionary would, as in aˈmi.ka.
pub fn Word.spell(self, inventory: Inventory) -> Text {
  if @sounds.is_empty() { return "∅" }
  var text = ""
  if @syllables.is_empty() { add_symbols(edit text, @sounds, inventory) }
  for index, syllable in @syllables {
    if @stress == index { text.add("ˈ") } else if index > 0 { text.add(".") }
    add_symbols(edit text, @sounds[syllable.start..syllable.end], inventory)
  }

  text
}

// As in a file, a dot parts symbols that would be read as others.
fn add_symbols(edit text: Text, sounds: [SoundId], inventory: Inventory) {
  start = text.size
  for at, sound in reverse sounds {
    symbol = inventory.sounds[sound].symbol
    text.insert(start, symbol)
    if not inventory.alphabet.reads_as(text[start..], sounds[at..]) {
      text.insert(start + symbol.size, ".")
    }
  }
}
