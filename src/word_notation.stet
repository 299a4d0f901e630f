// Reads the five kinds of line about words, each from after its keyword.
import ./glossary { Glossary }
import ./languages { Coinage, Entry, Family, Fate, Language, Loan, Origin, Part, PartKind, Year }
import ./lines { Line }
import ./notation { Names, read_name, read_year }
import ./quoted_names { eat_mark_before_quote, read_named_word, read_quoted_name }
import ./sounds { SoundId }
import ./syllables { Prosody }
import ./words { Spelling }

// Reads `pater: father`.
pub fn read_word(names: Names, edit family: Family, edit line: Line) {
  if not family.earlier.is_empty() {
    fail line.error_at(0, "a branch's new word needs a date, as in `borrow 900 kuning: king`")
  }

  spelling = read_spelling(names, family.latest.prosody_after(0), edit line)
  finish_entry(:spelled(spelling), none, edit family, edit line)
}

// Reads `300 tipi: tent`, or `900 "stone" from Old: gem`.
pub fn read_borrow(names: Names, edit family: Family, edit glossary: Glossary, edit line: Line) {
  year = read_year(edit line)
  _ = line.token_start()
  origin: Origin = if is_named_loan(names, family.latest, line) {
    :borrowed(read_loan(family, edit glossary, year, edit line))
  } else {
    :spelled(read_spelling(names, family.latest.prosody_after(0), edit line))
  }

  finish_entry(origin, year, edit family, edit line)
}

// Reads `500 "sun" + ni: amber`.
pub fn read_coin(names: Names, edit family: Family, edit glossary: Glossary, edit line: Line) {
  year = read_word_year(family, edit line)
  coinage = read_coinage(names, family, edit glossary, year, edit line)
  finish_entry(:coined(coinage), year, edit family, edit line)
}

// Reads `600 "stone": seed`.
pub fn read_shift(edit family: Family, edit glossary: Glossary, edit line: Line) {
  year = read_word_year(family, edit line)
  entry = read_named_word(family, edit glossary, year, edit line)
  line.expect_token(":")
  meaning = read_meaning(edit line)
  family.add_fate(entry, Fate { home: family.latest.name(), year, kind: :shift(meaning) })
}

// Reads `700 "sun"`.
pub fn read_lose(edit family: Family, edit glossary: Glossary, edit line: Line) {
  year = read_word_year(family, edit line)
  entry = read_named_word(family, edit glossary, year, edit line)
  family.add_fate(entry, Fate { home: family.latest.name(), year, kind: :loss })
}

// The date is checked first, since a name is looked up by what words mean after the lines above.
fn read_word_year(family: Family, edit line: Line) -> Year {
  year = read_year(edit line)
  family.check_word_year(year)
  year
}

// Reads the `: father` that ends a new word's line, and adds the word to the family.
fn finish_entry(take origin: Origin, arrival: Year?, edit family: Family, edit line: Line) {
  proved require not (origin is :borrowed(loan) and not family.latest.descends_from(loan.source))

  meaning = read_first_meaning(edit line)
  home = family.latest.name()
  family.add_entry(Entry { line: line.number, meaning, origin, home, arrival })
}

// Reads a new word's meaning. The colon in `pa:do: road` was likely typed for a length mark.
fn read_first_meaning(edit line: Line) -> Text {
  colon = line.token_start()
  line.expect_token(":")
  is_touching = line.peek() is some(next) and not next.is_space()
  meaning = read_meaning(edit line)
  if is_touching and meaning.has(':') {
    fail line.error_at(
      colon,
      "this colon ends the word, but another follows; write `ː` for a long sound, or put a space before the meaning",
    )
  }

  meaning
}

// Reads the rest of the line.
fn read_meaning(edit line: Line) -> Text {
  _ = line.token_start()
  meaning = line.eat_rest()
  if meaning.is_empty() { fail line.error("expected the word's meaning") }
  meaning
}

// Reads a word such as kaˈrit.sa. A dot only keeps two symbols from being read as one. The word
// ends at a space, or at one of `ends`.
pub fn read_spelling(
  names: Names,
  prosody: Prosody,
  edit line: Line,
  ends: [Char] = [':'],
) -> Spelling {
  start = line.token_start()
  var sounds = List<SoundId>(), mark: Size? = none
  while sounds.is_empty()
      or line.peek() is some(next) and not ends.has(next) and not next.is_space() {
    if line.eat("ˈ") or line.eat("'") {
      if mark is not none { fail line.error_at(start, "a word has only one stress mark") }
      mark = sounds.size
    } else if not line.eat(".") {
      sounds.push(names.read_symbol(edit line))
    }
  }

  from = mark else return Spelling { sounds, stressed: none }
  offset = sounds[from..].find_where(sound => prosody.nuclei.has(sound))
    else fail line.error_at(start, "there's no nucleus after the stress mark")
  Spelling { sounds, stressed: from + offset }
}

// A sound's symbol may begin with a quote too, so this first tries the loan as one that's spelled
// out.
fn is_named_loan(names: Names, language: Language, line: Line) -> Bool {
  var ahead = copy line
  _ = eat_mark_before_quote(edit ahead)
  if ahead.peek() != '"' { return false }
  _ = read_spelling(names, language.prosody_after(0), edit ahead) catch _ { return true }
  not ahead.eat_token(":")
}

// Reads `ˈ"stone" from Old`.
fn read_loan(family: Family, edit glossary: Glossary, year: Year, edit line: Line) -> Loan {
  family.latest.check_exists_before(year)
  is_marked = eat_mark_before_quote(edit line)
  name = read_quoted_name(edit line)
  line.expect_word("from")
  source = read_source_language(family, edit line)
  named = name.word_in(source, edit glossary, year, line)
  Loan { source: source.name(), line: named.line, name: name.text, is_marked }
}

// Only an ancestor will do, since a rule in any other language would then reach a sister branch.
fn read_source_language(family: Family, edit line: Line) -> read Language {
  start = line.token_start()
  name = read_name(edit line, "the source language's name")
  source = family.earlier.first_where(language => language.name() == name)
    else fail line.error_at(start, "the source has to be another language, above this line")
  if not family.latest.descends_from(name) {
    fail line.error_at(
      start,
      "{name} isn't an ancestor of {family.latest.name()}, and sister branches never affect each other, so spell this loan out",
    )
  }

  source
}

// Reads `ˈ"sun" + "stone" + ni`.
fn read_coinage(
  names: Names,
  family: Family,
  edit glossary: Glossary,
  year: Year,
  edit line: Line,
) -> Coinage {
  var parts = List<Part>(), marked: Size? = none
  while parts.is_empty() or line.eat_token("+") {
    start = line.token_start()
    marks_word = eat_mark_before_quote(edit line)
    kind: PartKind = if line.peek() == '"' {
      :quoted(read_named_word(family, edit glossary, year, edit line).line)
    } else {
      :spelled(read_spelling(names, family.latest.prosody_after(0), edit line, ends: [':', '+']))
    }

    if marks_word or (kind is :spelled(spelling) and spelling.stressed is not none) {
      if marked is not none { fail line.error_at(start, "a word has only one stress mark") }
      marked = parts.size
    }

    parts.push(Part { written: line.text_since(start), kind })
  }

  Coinage { parts, marked }
}
