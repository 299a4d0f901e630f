// How a language divides a run of sounds into syllables, and which of them it stresses.
import bitset { BitSet }
import ./sounds { SoundId }

// Positions in a word's sounds. `end` is one past the last of them.
pub data Syllable { start: Size, nucleus: Size, end: Size, is_heavy: Bool }

pub fn Syllable.is_closed(self) -> Bool { @end > @nucleus + 1 }

// The sounds that may come at each place in a cluster that begins a syllable.
pub type Onset = List<BitSet>

pub type StressPlace = first | second | last | penult | antepenult

// The first of `if_heavy` that holds a heavy syllable wins. With no `otherwise`, a word is only
// stressed if it was written so.
pub data StressRule { if_heavy: List<StressPlace> = [], otherwise: StressPlace? = none }

pub data Prosody {
  nuclei: BitSet,
  heavy_nuclei: BitSet = BitSet(),
  onsets: List<Onset>,
  stress: StressRule = StressRule {},
}

// Gives each nucleus a syllable, which takes the longest onset that the language allows. The sounds
// at either end of the word join the nearest syllable, whatever they are.
pub fn Prosody.divide(self, sounds: [SoundId]) -> List<Syllable> {
  var syllables = List<Syllable>()
  for nucleus, sound in sounds {
    if not @nuclei.has(sound) { continue }
    var start = 0
    if edit syllables.last() is some(previous) {
      start = nucleus - @longest_onset(sounds[previous.nucleus + 1..nucleus])
      previous.end = start
    }

    syllables.push(Syllable { start, nucleus, end: sounds.size, is_heavy: false })
  }

  for edit syllable in syllables {
    syllable.is_heavy = syllable.is_closed() or @heavy_nuclei.has(sounds[syllable.nucleus])
  }

  syllables
}

// Returns how many sounds at the end of `cluster` make an onset.
fn Prosody.longest_onset(self, cluster: [SoundId]) -> Size {
  var longest = 0
  for onset in @onsets {
    if longest < onset.size <= cluster.size and is_onset(onset, cluster.last_items(onset.size)) {
      longest = onset.size
    }
  }

  longest
}

fn is_onset(onset: Onset, cluster: [SoundId]) -> Bool {
  every at in 0..cluster.size { onset[at].has(cluster[at]) }
}

// Returns the index of the syllable that gets the stress.
pub fn StressRule.choose(self, syllables: [Syllable]) -> Size? {
  claim if result is some(index) { index < syllables.size }
  claim if @otherwise is not none and not syllables.is_empty() { result is not none }

  if syllables.is_empty() { return none }
  for place in @if_heavy {
    index = index_of(place, syllables.size)
    if 0 <= index < syllables.size and syllables[index].is_heavy { return index }
  }

  // A word that's too short is stressed on the nearest syllable that it has.
  index_of(try @otherwise, syllables.size).clamp(0, syllables.size - 1)
}

table index_of(place: StressPlace, count: Size) -> Int {
  :first      | _ => 0
  :second     | _ => 1
  :last       | _ => count - 1
  :penult     | _ => count - 2
  :antepenult | _ => count - 3
}
