// Reads the top of a file, which the whole family shares.
import bitset { BitSet }
import ./change_notation { read_onsets, read_stress }
import ./keywords { Keyword }
import ./languages { Family }
import ./lines { Line }
import ./notation { Names, read_name }
import ./syllables { Prosody }

// `prosody` is the one that the family starts with.
pub type Declarations { pub readonly names: Names, prosody: Prosody, seen: Set<Keyword> }

pub fn Declarations.new() -> Declarations {
  Declarations { names: Names {}, prosody: Prosody { nuclei: BitSet(), onsets: [] }, seen: Set() }
}

// Reads what follows a keyword. The first `language` ends the declarations, and gives the family.
pub fn Declarations.read_statement(edit self, keyword: Keyword, edit line: Line) -> Family? {
  if @misplaced(keyword) is some(message) { fail line.error_at(0, message) }
  @seen.add(keyword)
  if keyword is :nucleus | :heavy | :onsets | :stress { line.expect_token(":") }
  match keyword {
    :feature => @names.read_feature(edit line)
    :sound => @names.read_sound(edit line)
    :class => @names.read_class(edit line)
    :nucleus => @prosody.nuclei = @names.read_sounds(edit line).sounds
    :heavy => @prosody.heavy_nuclei = @names.read_sounds(edit line).sounds
    :onsets => @prosody.onsets = read_onsets(@names, edit line)
    :stress => @prosody.stress = read_stress(edit line)
    :language => {
      if not @seen.has(:onsets) { @prosody.onsets = [[@names.every_sound()]] }
      return Family(read_name(edit line, "the language's name"), @prosody)
    }
    :word | :borrow | :coin | :shift | :lose | :change | :repeat =>
      fail line.error_at(0, "this has to be below a `language`")
  }

  none
}

// A sound has a value for every feature and a class is a fixed set of sounds, so each kind has to
// be complete before the next begins.
fn Declarations.misplaced(self, keyword: Keyword) -> Str? {
  match keyword {
    :feature if @seen.any(each => each != :feature) => "features go first in the file"
    :sound if @seen.any(each => each is not :feature | :sound) =>
      "sounds go straight after features"
    :nucleus | :heavy | :onsets | :stress if @seen.has(keyword) => "this is already set above"
    :language if not @seen.has(:nucleus) =>
      "first say what a syllable needs, as in `nucleus: [vowel]`"
    else => none
  }
}
