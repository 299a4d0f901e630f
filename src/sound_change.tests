import ./lines { Line, Mistake }
import ./rule_notation { read_rule }
import ./samples

fn changed(rule_text: Str, text: Str, repeats: Bool) -> Text {
  names = samples.names()
  var line = Line(rule_text)
  rule = read_rule(names, edit line, repeats)
  word = rule.apply(
    samples.word(names, text),
    names.inventory,
    samples.prosody(names),
  ) catch Problem(e) {
    return match e {
      :undeclared(missing) => names.inventory.describe(missing.choices)
      :never_settles => "never settles"
    }
  }

  word.spell(names.inventory)
}

fn once(rule: Str, word: Str) -> Text { changed(rule, word, false) }
fn repeated(rule: Str, word: Str) -> Text { changed(rule, word, true) }

test "the usual kinds of change" {
  expect once("[stop] > [voiced] / V _ V", "patakat") == "paˈda.gat"
  expect once(`P > {f s ts} // s _`, "pastika") == "fasˈti.tsa"
  expect once("[nasal] > [@place] / _ [stop @place]", "anpanka") == "amˈpaŋ.ka"
  expect once("C$1 $1 > $1", "attakta") == "aˈtak.ta"
  expect once(each("$1[stop] $1 > $1", "[stop]$1 $1 > $1", "$1$1 > $1 // _ i"), "attassi")
    == "aˈtas.si"
  expect once("V$1 r > r $1 / C _ C", "karta") == "ˈkra.ta"
  expect once("a n > [long] ∅ / _ s", "ansa") == "ˈaː.sa"
  expect once("∅ > e / # _ s C", "spata") == "esˈpa.ta"
  expect once("∅ > $1 / V$1 r _ C", "gorda") == "ˈgo.ro.da"
  expect once("V[posttonic] > ∅ / C _ r", "ˈopera") == "ˈop.ra"
  expect once("[] > ∅", "pa") == "∅"
}

test "the nearest sound wins when a variable could be bound in two ways" {
  expect once("e > [@back] / [high @back] []* _", "uite") == "uˈi.te"
  expect once("e > [@back] / [high @back] []* _", "iute") == "iˈu.to"
}

test "a variable is the same on both sides of the target" {
  expect once("f > ∅ / V$1 _ $1", "afa") == "ˈa.a"
  expect once("f > ∅ / V$1 _ $1", "afi") == "ˈa.fi"
}

test "every exception counts" {
  expect once("p > f // s _, m _", "aspa") == "ˈas.pa"
  expect once("p > f // s _, m _", "ampa") == "ˈam.pa"
  expect once("p > f // s _, m _", "arpa") == "ˈar.fa"
}

test "an exception knows what the variables stand for" {
  expect once("[stop]$1 > [voiced] / V _ // _ $1", "atka") == "ˈad.ka"
  expect once("[stop]$1 > [voiced] / V _ // _ $1", "atta") == "ˈat.ta"
  expect once("t > d / V$1 _ // _ $1", "ati") == "ˈa.di"
  expect once("t > d / V$1 _ // _ $1", "ata") == "ˈa.ta"
}

test "an unmarked rule never sees its own output" {
  expect once("V > [back] / [back] C* _", "putiti") == "puˈtu.ti"
  expect once("V > [back] / _ C* [back]", "pititu") == "piˈtu.tu"
  expect once("a > a a", "pa") == "ˈpa.a"
  expect once("∅ > t / t _", "at") == "ˈatt"
  expect once("t t > t", "atttt") == "ˈatt"
  expect once(`{p t} > {t p}`, "pat") == "ˈtap"
  expect once("V > ∅ / _ #", "paea") == "paˈe"
}

test "a marked rule goes on until nothing changes" {
  expect repeated("V > [back] / [back] C* _", "putiti") == "puˈtu.tu"
  expect repeated("V > [back] / _ C* [back]", "pititu") == "puˈtu.tu"
  expect repeated("t t > t", "atttt") == "ˈat"
  expect repeated("t > d / d _", "ad{"t".repeat(150)}") == "ˈa{"d".repeat(151)}"
}

test "a match that changes nothing doesn't hold back one that overlaps it" {
  expect repeated("V[back] C V > [] [] [back]", "putititi") == "pu.tuˈtu.tu"
  expect once("C[voiced] [stop] > [] [voiced]", "abdka") == "ˈabd.ga"
  expect once("C[voiced] C > [] [voiced]", "abdtsa") == "[consonant dental affricate voiced]"
}

test "a marked rule that cycles or grows is reported" {
  expect repeated(each(`{p t} > {t p}`, "a > a a", "∅ > t / _ #"), "pat") == "never settles"
}

test "a missing sound is reported, but only for a word that needs it" {
  expect once("C > [voiced]", "patsa") == "[consonant dental affricate voiced]"
  expect once("C > [voiced]", "pata") == "ˈba.da"
}

test "stress stays on its vowel, unless that's lost" {
  expect once("a > ∅ / _ #", "patita") == "paˈtit"
  expect once("a > ∅", "patitita") == "ptiˈtit"
  expect once("a > ∅", "patiˈtutiti") == "ptiˈtu.ti.ti"
  expect once("e > j e", "ˈpetata") == "ˈpje.ta.ta"
  expect once("e > i e", "ˈpeta") == "ˈpi.e.ta"
  expect once("a i > e", "pataˈi") == "paˈte"
  expect once("V$1 t V$2 > $1 $2 t", "paˈti") == "paˈit"
  expect once("i > j", "ˈpiatata") == "pjaˈta.ta"
}

test "stress stays on a vowel that brackets or a list keep, whatever becomes of the others" {
  expect once("j V > i []", "ˈjata") == "iˈa.ta"
  expect once("i V C V > j [] [] []", "tiˈata") == "ˈtja.ta"
  expect once("V C V[stressed] C V > ∅ [] [long] [] []", "paˈtaki") == "ˈptaː.ki"
  expect once(`j {e o} i > i {i u} j`, "ˈjoita") == "iˈuj.ta"
}

test "stress stays on its vowel when a sound is inserted next to it" {
  expect once("∅ > j / _ V[stressed]", "ˈatatata") == "ˈja.ta.ta.ta"
  expect once("∅ > i / _ V[stressed]", "ˈatatata") == "iˈa.ta.ta.ta"
  expect once("∅ > i / V[stressed] _", "ˈatatata") == "ˈa.i.ta.ta.ta"
}

const targets = ["V", "C$1", "P", "t", "[@place]", "[stressed]", `{a i}[coda]`, "$2", "∅"]
const results = ["a", "∅", "$1", "$2[voiced]", "[@place]", "[long]", "Plain", `{j u}`]
const terms = ["#", ".", "(C$1)", "V*", "[@place]*", "[@place]", "$2", "[-onset]"]

type Picks = List<u8> where it.size <= 3

fn picked(picks: Picks, choices: [Str]) -> Text {
  picks.map(pick => choices[Int(pick) % choices.size]).join(" ")
}

test "a rule that's accepted never panics" (parts: (Picks, Picks, Picks, Picks), repeats: Bool) {
  rule = "{picked(parts.0, targets)} > {picked(parts.1, results)}"
    + " / {picked(parts.2, terms)} _ {picked(parts.3, terms)}"
  for word in ["a", "st", "attiˈkanpa"] {
    spelled = changed(rule, word, repeats) catch Mistake(_) { return }
    expect not spelled.is_empty()
  }
}
