// A small inventory that tests share.
import scan
import ./notation { Names }

const features = [
  "kind: consonant vowel",
  "place: labial dental velar",
  "manner: stop fricative affricate nasal liquid glide",
  "height: high mid low",
  "voiced",
  "back",
  "long",
]

// There's no voiced affricate, and the only long vowel is aː.
const sounds = [
  "p: [consonant labial stop]",
  "t: p[dental]",
  "k: p[velar]",
  "b: p[voiced]",
  "d: t[voiced]",
  "g: k[voiced]",
  "f: p[fricative]",
  "s: t[fricative]",
  "ts: t[affricate]",
  "m: b[nasal]",
  "n: d[nasal]",
  "ŋ: g[nasal]",
  "r: d[liquid]",
  "j: g[glide]",
  "i: [vowel high voiced]",
  "e: i[mid]",
  "u: i[back]",
  "o: e[back]",
  "a: o[low]",
  "aː: a[long]",
]

const classes = ["C: [consonant]", "V: [vowel]", "P: \{p t k}", "Plain: \{b d g}"]

pub fn names() -> Names {
  var all = Names {}
  {
    for text in features {
      var line = scan.new(text)
      all.read_feature(edit line)
    }

    for text in sounds {
      var line = scan.new(text)
      all.read_sound(edit line)
    }

    for text in classes {
      var line = scan.new(text)
      all.read_class(edit line)
    }
  } catch e {
    panic("the sample is wrong: {e}")
  }

  all
}
