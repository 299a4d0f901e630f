fn alphabet_of(symbols: [Str]) -> Alphabet {
  var alphabet = Alphabet()
  for symbol in symbols { alphabet.add(symbol) }
  alphabet
}

test "a line has no comment, and its tabs are spaces" {
  var line = Line("\tword\u{a0}pa ; note")
  expect line.eat_rest() == " word pa"
  expect Line(each("", " \t; note", "\u{2003}\u{c}")).is_at_end()
}

test "a word isn't read from the start of a longer one" {
  var line = Line(" iffy if")
  expect not line.eat_word("if") and line.eat_letters() == "iffy" and line.eat_word("if")
  expect line.expect_end() succeeds
}

test "an accent is split for the sake of symbols, but is whole in all that's given out" {
  alphabet = alphabet_of(["a", "\u{303}"])
  var line = Line(each("\u{e3}: \u{e3}!", "a\u{303}: a\u{303}!"), 7)
  line.split_accents(alphabet)
  expect line.peek_symbol(alphabet) == 0
  expect line.peek_until(':') == "\u{e3}" and line.eat_until(':') == "\u{e3}"
  expect line.eat_while(char => char != '!') == ": \u{e3}"
  expect line.text_since(0) == "\u{e3}: \u{e3}"
  expect line.error("a\u{303}") == Mistake { line: 7, column: 5, message: "\u{e3}" }
}
