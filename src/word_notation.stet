// Reads a word that's spelled out.
import ./lines { Line }
import ./notation { Names }
import ./sounds { SoundId }
import ./syllables { Prosody }
import ./words { Spelling }

// Reads a word such as kaˈrit.sa. A dot only keeps two symbols from being read as one. The word
// ends at a space, or at one of `ends`.
pub fn read_spelling(
  names: Names,
  prosody: Prosody,
  edit line: Line,
  ends: [Char] = [':'],
) -> Spelling {
  start = line.token_start()
  var sounds = List<SoundId>(), mark: Size? = none
  while sounds.is_empty()
      or line.peek() is some(next) and not ends.has(next) and not next.is_space() {
    if line.eat("ˈ") or line.eat("'") {
      if mark is not none { fail line.error_at(start, "a word has only one stress mark") }
      mark = sounds.size
    } else if not line.eat(".") {
      sounds.push(names.read_symbol(edit line))
    }
  }

  from = mark else return Spelling { sounds, stressed: none }
  offset = sounds[from..].find_where(sound => prosody.nuclei.has(sound))
    else fail line.error_at(start, "there's no nucleus after the stress mark")
  Spelling { sounds, stressed: from + offset }
}
