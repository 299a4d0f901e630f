import ./family_file { read_family }
import ./samples
import ./words { Word }

fn respelled(text: Str) -> Text {
  names = samples.names()
  word = samples.word(names, text) catch e { return e.message }
  word.spell(names.inventory)
}

test respelled {
  "patsa"   => "ˈpa.tsa"
  "pat.sa"  => "ˈpat.sa"
  "pats"    => "ˈpats"
  "pat.s"   => "ˈpat.s"
  "t.sa"    => "ˈt.sa"
  "ˈpatata" => "ˈpa.ta.ta"
  "pa'taːk" => "paˈtaːk"
  "paxa"    => "`x` isn't a declared sound"
  "Ca"      => "`C` isn't a declared sound"
  "ˈpaˈta"  => "a word has only one stress mark"
  "paˈt"    => "there's no nucleus after the stress mark"
  ""        => "expected a sound"
}

// These run together in many ways, and it takes three of them to make sth.
const symbols = ["a", "i", "ai", "t", "s", "h", "ts", "sth", "at"]

type Symbol = Int where 0 <= it < symbols.size
type Symbols = List<Symbol> where 1 <= it.size <= 8

test "a printed word reads back with the same sounds and stress" (ids: Symbols, mark: Symbol?) {
  sounds = symbols.map(symbol => "sound {symbol}: [{symbol}]\n").join("")
  file = read_family("feature id: {symbols.join(" ")}\n{sounds}nucleus: \{a i ai}\nlanguage Old")
  prosody = file.family.latest.prosody_after(0)
  word = Word(ids.map(id => Size(id)), mark.map(at => Size(at)), prosody)
  printed = word.spell(file.inventory)

  var line = Line(printed)
  again = read_spelling(Names { inventory: file.inventory }, prosody, edit line)
  expect (printed, again.sounds, again.stressed) == (printed, word.sounds, word.stressed_sound())
}
