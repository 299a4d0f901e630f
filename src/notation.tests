import ./samples

// Returns the symbols that an item stands for, or what's wrong with it.
fn meaning(text: Str) -> Text {
  names = samples.names()
  var line = Line(text)
  class = names.read_sounds(edit line) catch e { return "{e.column}: {e.message}" }
  (class.listed else class.sounds.list()).map(id => names.inventory.sounds[id].symbol).join(" ")
}

test meaning {
  "[stop +voiced]"          => "b d g"
  "[stop, -voiced -labial]" => "t k"
  "[high -place]"           => "i u"
  "V[back -long]"           => "u o a"
  "ts"                      => "ts"
  "Plain"                   => "b d g"
  `{k, p, Plain[velar]}`    => "k p g"
  `{p t, k}`                => "2: `p t` is several sounds, but each member of a list is one"
  `{p, t k }`               => "5: `t k` is several sounds, but each member of a list is one"
  `{p, t,}`                 => "7: expected a sound"
  `{p t}, k`                => "p t"
  `{r [nasal]}`             => "m n ŋ r"
  "[affricate voiced]"      => "1: no declared sound matches `[affricate voiced]`"
  "[stop voised]"           => "7: `voised` isn't a feature"
  "[labial velar]"          => "9: `place` is given twice"
  "[place]"                 => "2: `place` has several values, so name one of them"
  "[stop"                   => "6: expected a feature or `]`"
  `{p t`                    => "5: expected `}`"
  `{p {t}}`                 => "4: a list can't have braces inside it"
  `{ptk}`                   => "2: `ptk` is several sounds, but each member of a list is one"
  `{st sp}`                 => "2: `st` is several sounds, but each member of a list is one"
  `{e, aːiu}`               => "5: `aːiu` is several sounds, but each member of a list is one"
  "x"                       => "1: `x` isn't a declared sound"
  "V[stressed]"             => "1: a position or a variable can't be used here"
}

// No two of these run together into a longer symbol.
const pieces = ["p", "ts", "aː", "i", "Plain", "P[velar]", "P[dental, stop]"]

type Piece = Int where 0 <= it < pieces.size
type Member = List<Piece> where 1 <= it.size <= 3
type Members = List<Member> where 1 <= it.size <= 4

test "a list has just the members that were set apart, or is refused" (members: Members) {
  between = each(" ", ",", " , ")

  // Once commas set the members apart, a space doesn't.
  within = if between.has(',') and members.size > 1 { each("", " ") } else { "" }
  written = members.map(member => member.map(piece => pieces[piece]).join(within))
  margin = each("", " ")
  found = meaning("\{{margin}{written.join(between)}{margin}}")
  if members.find_where(member => member.size > 1) is some(index) {
    expect found.contains("`{written[index]}` is several sounds")
  } else {
    expect found == written.map(member => meaning(member)).join(" ")
  }
}

fn sound_mistake(text: Str) -> Text {
  var names = samples.names(), line = Line(text)
  names.read_sound(edit line) catch e { return e.message }
  ""
}

test sound_mistake {
  "dz: ts[voiced]" => ""
  "p: [labial]"    => "`p` is declared twice"
  "ɡ: k[voiced]"   => "`ɡ` has the same features as `g`"
  "x: [-labial]"   => "a sound is declared by the values that it has, and no more"
  "p-h: [labial]"  => "a symbol can't have - or _ in it, or begin with 0 or '"
  "p_h: [labial]"  => "a symbol can't have - or _ in it, or begin with 0 or '"
  "0: [labial]"    => "a symbol can't have - or _ in it, or begin with 0 or '"
}

fn feature_mistake(text: Str) -> Text {
  var names = Names {}, line = Line(text)
  names.read_feature(edit line) catch e { return e.message }
  ""
}

test feature_mistake {
  "height: open close" => ""
  "height: high high"  => "`high` is declared twice"
  "height:"            => "expected a name"
  "coda"               => "`coda` is built in, as a position in the word"
}
