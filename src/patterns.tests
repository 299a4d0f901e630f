import ./lines { Line }
import ./rule_notation { read_environments }
import ./samples

// Returns the positions in the word at which one item is in one of the environments.
fn found(item: Str, environments: Str, text: Str) -> List<Int> {
  names = samples.names()
  var item_line = Line(item), line = Line(environments)
  pattern = Pattern {
    target: [names.read_item(edit item_line).0],
    environments: read_environments(names, edit line),
    exceptions: [],
  }

  word = samples.word(names, text)
  List
    .filled_by(word.sounds.size, at => at)
    .filter(at => pattern.matcher(word, names.inventory).match_at(at) is not none)
}

test found {
  "C", "V_V", "patarka"                           => [2]
  "C", "#_, _#", "patak"                          => [0, 4]
  "a", "pr _ kt", "praktarpakt"                   => [2]
  "C", "_ .", "partak"                            => [2, 5]
  "V", "_ (C) #", "apa"                           => [2]
  "V", "_ (C) #", "apart"                         => []
  "V", "_ C* i", "astriaiau"                      => [0, 5]
  "V", "# C* _", "strata"                         => [3]
  "V[stressed]", "_", "patata"                    => [3]
  "V[-stressed closed-syllable]", "_", "ˈartarta" => [3]
  "C$1", "_ $1", "attakpa"                        => [1]
  "[nasal @place]", "_ [stop @place]", "ampanka"  => [1]
}

test "a long row of optional terms doesn't take exponential time" {
  expect found("a", "_ {"(C) ".repeat(60)} i", "a{"t".repeat(40)}u") == []
}
