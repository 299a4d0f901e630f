// How a language divides a run of sounds into syllables, and which of them it stresses.
import bitset { BitSet }
import ./sounds { SoundId }

// Positions in a word's sounds. `end` is one past the last of them.
pub data Syllable { start: Size, nucleus: Size, end: Size, is_heavy: Bool }

pub fn Syllable.is_closed(self) -> Bool { @end > @nucleus + 1 }

// The sounds that may come at each place in a cluster that begins a syllable.
pub type Onset = List<BitSet>

pub type StressPlace = first | second | last | penult | antepenult

// The first of `if_heavy` that holds a heavy syllable wins. With no `otherwise`, a word is only
// stressed if it was written so.
pub data StressRule { if_heavy: List<StressPlace> = [], otherwise: StressPlace? = none }

pub data Prosody {
  nuclei: BitSet,
  heavy_nuclei: BitSet = BitSet(),
  onsets: List<Onset>,
  stress: StressRule = StressRule {},
}

// Whether a syllable inside a word may begin with exactly these sounds.
spec fn Prosody.allows(self, sounds: [SoundId]) -> Bool {
  sounds.size == 0 or any onset in @onsets {
    onset.size == sounds.size and every at in 0..onset.size { onset[at].has(sounds[at]) }
  }
}

// Whether the last `count` sounds of a cluster are allowed as an onset, and no more of them are.
spec fn Prosody.is_longest_onset(self, cluster: [SoundId], count: Int) -> Bool {
  0 <= count <= cluster.size
    and @allows(cluster[cluster.size - count..])
    and every more in count + 1..cluster.size + 1 { not @allows(cluster[cluster.size - more..]) }
}

// Whether one syllable ends where the next begins, and leaves that the longest onset that it can.
spec fn Prosody.is_break(self, sounds: [SoundId], first: Syllable, next: Syllable) -> Bool {
  first.end == next.start
    and first.nucleus < next.start <= next.nucleus < sounds.size
    and @is_longest_onset(sounds[first.nucleus + 1..next.nucleus], next.nucleus - next.start)
}

// Whether the syllable has just one nucleus among the first `count` sounds.
spec fn Prosody.has_one_nucleus(self, sounds: [SoundId], syllable: Syllable, count: Int) -> Bool {
  syllable.start <= syllable.nucleus < min(syllable.end, count)
    and syllable.end <= sounds.size
    and every at in syllable.start..min(syllable.end, count) {
      @nuclei.has(sounds[at]) == (at == syllable.nucleus)
    }
}

// Gives each nucleus a syllable, which takes the longest onset that the language allows. The sounds
// at either end of the word join the nearest syllable, whatever they are.
pub fn Prosody.divide(self, sounds: [SoundId]) -> List<Syllable> {
  // The syllables cover the word from end to end, unless it has no nucleus.
  claim result.is_empty() == sounds.all(sound => not @nuclei.has(sound))
  claim if not result.is_empty() {
    result[0].start == 0 and result[result.size - 1].end == sounds.size
  }

  claim every i in 1..result.size { @is_break(sounds, result[i - 1], result[i]) }
  claim every syllable in result { @has_one_nucleus(sounds, syllable, sounds.size) }

  // A coda or a heavy nucleus makes it heavy, and nothing else does.
  claim every syllable in result {
    syllable.is_heavy
      == (syllable.nucleus < syllable.end - 1 or @heavy_nuclei.has(sounds[syllable.nucleus]))
  }

  var syllables = List<Syllable>()
  for nucleus, sound in sounds {
    invariant syllables.is_empty() == sounds[..nucleus].all(each => not @nuclei.has(each))
    invariant if not syllables.is_empty() {
      syllables[0].start == 0 and syllables[syllables.size - 1].end == sounds.size
    }

    invariant every i in 1..syllables.size { @is_break(sounds, syllables[i - 1], syllables[i]) }
    invariant every each in syllables { @has_one_nucleus(sounds, each, nucleus) }

    if not @nuclei.has(sound) { continue }
    var start = 0
    if edit syllables.last() is some(previous) {
      start = nucleus - @longest_onset(sounds[previous.nucleus + 1..nucleus])
      previous.end = start
    }

    syllables.push(Syllable { start, nucleus, end: sounds.size, is_heavy: false })
  }

  for edit syllable in syllables {
    syllable.is_heavy = syllable.is_closed() or @heavy_nuclei.has(sounds[syllable.nucleus])
  }

  syllables
}

// Returns how many sounds at the end of `cluster` make an onset.
fn Prosody.longest_onset(self, cluster: [SoundId]) -> Size {
  claim @is_longest_onset(cluster, result)

  var longest = 0
  for onset in @onsets {
    if longest < onset.size <= cluster.size and is_onset(onset, cluster.last_items(onset.size)) {
      longest = onset.size
    }
  }

  longest
}

fn is_onset(onset: Onset, cluster: [SoundId]) -> Bool {
  every at in 0..cluster.size { onset[at].has(cluster[at]) }
}

// The syllable that a place names, counting from either end of a word. It may be outside the word.
spec fn counted(place: StressPlace, count: Int) -> Int {
  from_start = [StressPlace.first, :second].find(place)
  from_end = [StressPlace.last, :penult, :antepenult].find(place)
  from_start else (count - 1 - (from_end else 0))
}

spec fn is_heavy_at(place: StressPlace, syllables: [Syllable]) -> Bool {
  syllables.get(counted(place, syllables.size)) is some(syllable) and syllable.is_heavy
}

// Returns the index of the syllable that gets the stress.
pub fn StressRule.choose(self, syllables: [Syllable]) -> Size? {
  claim if result is some(index) { index < syllables.size }
  claim if @otherwise is not none and not syllables.is_empty() { result is not none }

  // It's the first place that's heavy, or else the syllable nearest to the last place named.
  claim if @if_heavy.find_where(place => is_heavy_at(place, syllables)) is some(first) {
    result is some(index) and index == counted(@if_heavy[first], syllables.size)
  } else if @otherwise is some(place) and not syllables.is_empty() {
    result is some(index)
      and index == max(0, min(counted(place, syllables.size), syllables.size - 1))
  } else {
    result is none
  }

  if syllables.is_empty() { return none }
  for place in @if_heavy {
    index = index_of(place, syllables.size)
    if 0 <= index < syllables.size and syllables[index].is_heavy { return index }
  }

  // A word that's too short is stressed on the nearest syllable that it has.
  index_of(try @otherwise, syllables.size).clamp(0, syllables.size - 1)
}

table index_of(place: StressPlace, count: Size) -> Int {
  :first      | _ => 0
  :second     | _ => 1
  :last       | _ => count - 1
  :penult     | _ => count - 2
  :antepenult | _ => count - 3
}
