// Reads a name in quotes, such as "sun", and finds the one word that it stands for.
import ./glossary { Glossary }
import ./languages { Entry, Family, Language, Year }
import ./lines { Line }

// `start` is where it is in its line.
pub type QuotedName { pub readonly text: Text, start: Size }

pub fn read_quoted_name(edit line: Line) -> QuotedName {
  start = line.offset()
  if not line.eat("\"") {
    fail line.error("expected a word's meaning in quotes, as in \"sun\"")
  }

  text = line.eat_until('"')
  if not line.eat("\"") { fail line.error("expected `\"`") }
  QuotedName { text, start }
}

// Reads the stress mark of `ˈ"sun"`, if there is one.
pub fn eat_mark_before_quote(edit line: Line) -> Bool {
  (line.starts_with(`ˈ"`) and line.eat("ˈ")) or (line.starts_with(`'"`) and line.eat("'"))
}

// Reads a name, and returns the word that it stands for in the language that's being read.
pub fn read_named_word(
  family: Family,
  edit glossary: Glossary,
  year: Year,
  edit line: Line,
) -> Frozen<Entry> {
  _ = line.token_start()
  name = read_quoted_name(edit line)
  name.only_word(glossary.find_in_latest(family, name.text, year), "above this line", year, line)
}

// Returns the word that the name stands for in a loan's source.
pub fn QuotedName.word_in(
  self,
  source: Language,
  edit glossary: Glossary,
  year: Year,
  line: Line,
) -> Frozen<Entry> {
  @only_word(glossary.find_in_source(source, @text, year), "of {source.name()}", year, line)
}

// Fails unless the name found just one word. `among` says which words it looked at.
fn QuotedName.only_word(
  self,
  found: [Frozen<Entry>],
  among: Str,
  year: Year,
  line: Line,
) -> Frozen<Entry> {
  if found.is_empty() {
    fail line.error_at(@start, "no word {among} means \"{@text}\" in {year}")
  }

  if found.size > 1 {
    lines = found.map(entry => entry.line).sorted()
    fail line.error_at(
      @start,
      "several words mean \"{@text}\" in {year}, such as those of lines {lines[0]} and {lines[1]}",
    )
  }

  found[0]
}
