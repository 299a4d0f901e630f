// A small inventory that tests share.
import ./family_file { FamilyFile, read_family }
import ./lines { Line }
import ./notation { Names }
import ./syllables { Prosody, StressRule }
import ./word_notation { read_spelling }
import ./words { Word }

const features = [
  "kind: consonant vowel",
  "place: labial dental velar",
  "manner: stop fricative affricate nasal liquid glide",
  "height: high mid low",
  "voiced",
  "back",
  "long",
]

// There's no voiced affricate, and the only long vowel is aː.
const sounds = [
  "p: [consonant labial stop]",
  "t: p[dental]",
  "k: p[velar]",
  "b: p[voiced]",
  "d: t[voiced]",
  "g: k[voiced]",
  "f: p[fricative]",
  "s: t[fricative]",
  "ts: t[affricate]",
  "m: b[nasal]",
  "n: d[nasal]",
  "ŋ: g[nasal]",
  "r: d[liquid]",
  "j: g[glide]",
  "i: [vowel high voiced]",
  "e: i[mid]",
  "u: i[back]",
  "o: e[back]",
  "a: o[low]",
  "aː: a[long]",
]

const classes = ["C: [consonant]", "V: [vowel]", "P: \{p t k}", "Plain: \{b d g}"]

pub fn names() -> Names {
  var all = Names {}
  {
    for text in features {
      var line = Line(text)
      all.read_feature(edit line)
    }

    for text in sounds {
      var line = Line(text)
      all.read_sound(edit line)
    }

    for text in classes {
      var line = Line(text)
      all.read_class(edit line)
    }
  } catch e {
    panic("the sample is wrong: {e}")
  }

  all
}

// A syllable begins with one consonant at most, and stress is on the last syllable but one.
pub fn prosody(all: Names) -> Prosody {
  Prosody {
    nuclei: all.classes["V"].sounds,
    onsets: [[all.classes["C"].sounds]],
    stress: StressRule { otherwise: :penult },
  }
}

pub fn word(all: Names, text: Str) -> Word {
  var line = Line(text)
  spelling = read_spelling(all, prosody(all), edit line)
  Word(spelling.sounds, spelling.stressed, prosody(all))
}

// The same declarations, as the top of a file.
pub fn header() -> Text {
  lines = features.map(text => "feature {text}")
    + sounds.map(text => "sound {text}")
    + classes.map(text => "class {text}")
  "{lines.join("\n")}\nnucleus: V\nstress: penult\n"
}

pub fn family(languages: Str) -> FamilyFile { read_family(header() + languages) }
