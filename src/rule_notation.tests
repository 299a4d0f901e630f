import ./samples

fn rule_mistake(text: Str) -> Text {
  var line = Line(text)
  _ = read_rule(samples.names(), edit line, false) catch e { return "{e.column}: {e.message}" }
  ""
}

test "each arrow and each way to write nothing" {
  expect rule_mistake(each("p>b", "p -> b", "p → ∅", "0>e/#_sC//_st", "p > b // _ #")) == ""
}

test "a rule that can't be followed is refused where it goes wrong" {
  expect rule_mistake("p b") == "4: expected `>`"
  expect rule_mistake("> b") == "1: expected a sound"
  expect rule_mistake("p >") == "4: expected a result, or ∅ for none"
  expect rule_mistake("∅ > ∅") == "5: this rule turns nothing into nothing"
  expect rule_mistake("p > b / V") == "10: expected `_`"
  expect rule_mistake("p # > b").starts_with("3: boundaries and optional sounds go")
  expect rule_mistake(each("V n > [long]", "∅ > [long]", "∅ > P")).ends_with(misaligned)
  expect rule_mistake("V > V[long]")
    == "5: this class isn't a list; to alter the target, use brackets alone"
  expect rule_mistake(each(`{p t} > P`, `{p p t} > P`, "[stop voiced] > P"))
    .ends_with("this list needs a list of 3 different sounds opposite it")
  expect rule_mistake("V > [stressed]").starts_with("5: a rule can ask about stress")
  expect rule_mistake("p > [-labial]").starts_with("5: say which value")
}

test "a variable that a match might leave unbound is refused" {
  rule = each(
    "p > $1",
    "n > [@place] / _ [@place], _ #",
    "n > [@place] / _ ([@place])",
    "p > $1 // _ $1",
  )
  expect rule_mistake(rule).starts_with("5: a variable in the result")
}

test "the advice for a variable that touches brackets has those brackets" {
  expect rule_mistake("V$2 > {each("", "a", "V", "$2")}[long]$2").contains("`$2[long]` to alter it")
}

const result_pieces = [
  "$1",
  "$2",
  "$12",
  "k",
  "ts",
  "P",
  `{p t k}`,
  "[consonant]",
  "[]",
  "t[consonant]",
]

type ResultPiece = Int where 0 <= it < result_pieces.size

// Each piece comes with whether a space follows it.
type ResultPieces = List<(ResultPiece, Bool)> where 1 <= it.size <= 4

// The target is as many lists as it takes for each piece to have one opposite it.
test "a result has the sounds that the same text has in a target, or is refused" (
  pieces: ResultPieces,
) {
  text = pieces
    .map(((piece, is_spaced)) => result_pieces[piece] + if is_spaced { " " } else { "" })
    .join("")
  names = samples.names()
  var as_target = Line("{text} >")
  count = read_targets(names, edit as_target).size
  var line = Line("{"P ".repeat(count)}> {text} / $1 $2 $12 _")
  outcome = "{read_rule(names, edit line, false).outputs.size} sounds" catch e { e.message }

  for at in 0..pieces.size - 1 {
    (before, after) = (result_pieces[pieces[at].0], result_pieces[pieces[at + 1].0])
    if after.starts_with("$") and not pieces[at].1 and not before.starts_with("$") {
      expect outcome.starts_with("in a result, `{after}` can't touch what's before it")
      return
    }
  }

  expect (text, outcome) == (text, "{count} sounds")
}
