// Finds symbols in text, even where an accent that's a sound of its own has merged with its letter.
import unicode

data Symbol { composed: Text, decomposed: Text }

// `has_accents` says whether any symbol could merge with the one before it.
pub type Alphabet { symbols: List<Symbol>, pub readonly has_accents: Bool }

pub fn Alphabet.new() -> Alphabet { Alphabet { symbols: [], has_accents: false } }

// The symbol has to be in NFC, as a file's lines are.
pub fn Alphabet.add(edit self, symbol: Str) {
  @symbols.push(Symbol { composed: symbol, decomposed: unicode.nfd(symbol) })

  // A Korean syllable is joined by any accent, and also by the letters that merge as accents do.
  if unicode.first_graphemes("가{symbol}", 1) != "가" { @has_accents = true }
}

// Returns the index of the longest symbol that begins the text.
pub fn Alphabet.longest(self, text: Str) -> Size? {
  var longest: Size? = none, size = 0
  for index, symbol in @symbols {
    if symbol.composed.size > size and text.starts_with(symbol.composed) {
      longest = index
      size = symbol.composed.size
    }
  }

  longest
}

// Encodes NFC text so that `longest` can read it. An accent is only split from its letter if that
// lets the letter be read, so ã stays whole if it's a symbol, or if the tilde isn't.
pub fn Alphabet.split_accents(self, text: Str) -> Text {
  if not @has_accents { return text }
  var done = "", rest = Text(text)
  while not rest.is_ascii() {
    (first, others) = @split_first(rest)
    done.add(first)
    rest = others
  }

  done + rest
}

// Returns the first symbol, or else the first character, and then the rest of the text.
fn Alphabet.split_first(self, text: Str) -> (Text, Text) {
  first = unicode.first_graphemes(text, 1)
  first_byte = unicode.nfd(first)[0]
  splits = @symbols.filter_map(symbol => {
    if symbol.decomposed[0] != first_byte or text.starts_with(symbol.composed) { return none }
    rest = try without_prefix(unicode.nfd(text), symbol.decomposed)
    if @count_unread(rest) < @count_unread(text) { some((symbol, rest)) } else { none }
  })

  if splits.max_by(((symbol, _)) => symbol.decomposed.size) is some((symbol, rest)) {
    return (symbol.composed, rest)
  }

  size =
    @longest(text).map(index => @symbols[index].composed.size) else first.char_list()[0].utf8_size()
  (text[..size], text[size..])
}

// Both are in NFD, which sorts a letter's accents. So those of the prefix needn't be the first.
fn without_prefix(text: Str, prefix: Str) -> Text? {
  var rest = Text(text)
  for char in prefix.chars {
    (before, after) = rest.cut_text("{char}")
    rest = before + try after
  }

  if unicode.nfd(prefix + rest) == text { unicode.nfc(rest) } else { none }
}

// Reads as far as it can with no split, and counts the letters that aren't wholly read.
fn Alphabet.count_unread(self, text: Str) -> Int {
  var rest = text
  while @longest(rest) is some(index) { rest = rest[@symbols[index].composed.size..] }
  unicode.grapheme_count(rest)
}

// Returns whether a file would read the text as these symbols, given that it reads all but the
// first rightly when they stand alone. A dot only parts two symbols.
pub fn Alphabet.reads_as(self, text: Str, indexes: [Size]) -> Bool {
  if not @has_accents or unicode.nfc(text) == text { return @longest(text) == indexes[0] }
  split = @split_accents(unicode.nfc(text))
  var rest = split[..]
  for index in indexes {
    if @longest(rest) != index { return false }
    rest = rest[@symbols[index].composed.size..].trim_prefix(".")
  }

  true
}
