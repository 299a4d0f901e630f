// Reads the file that describes a family, which has one statement on each line.
import bitset { BitSet }
import scan { ParseError, Scanner }
import unicode
import ./glossary { Glossary }
import ./languages {
  Action, Change, Coinage, Entry, Family, Fate, Language, Loan, Part, PartKind, Refusal, Year,
}
import ./lexicon { Lexicon }
import ./notation { Names, read_name, token_start }
import ./rule_notation { read_rule }
import ./sounds { Inventory }
import ./syllables { Onset, Prosody, StressPlace, StressRule }
import ./word_notation { read_spelling }

pub data FamilyFile { inventory: Inventory, family: Family }

// Fails with the first mistake.
pub fn read_family(text: Str) -> FamilyFile {
  var reader = Reader {}
  lines = text.trim_prefix("\u{feff}").lines()
  for index, written in lines {
    // An accented letter is the same sound however the editor encoded it.
    statement = unicode.nfc(written.cut(';').0).replace("\t", " ").replace("\u{a0}", " ")
    if statement.is_blank() { continue }
    reader.read_line(statement.trim_end(), index + 1) catch e {
      fail ParseError { ..e, line: index + 1 }
    }
  }

  family = reader.family else {
    message = "there's no `language` in this file"
    fail ParseError { message, offset: 0, line: max(lines.size, 1), column: 1 }
  }

  FamilyFile { inventory: reader.names.inventory, family }
}

// `prosody` is the one that the family starts with, and `lexicon` is of its latest language.
// `glossaries` has one for each language that a loan has named so far.
type Reader {
  names: Names = Names {},
  prosody: Prosody = Prosody { nuclei: BitSet(), onsets: [] },
  seen: Set<Keyword> = Set(),
  family: Family? = none,
  lexicon: Lexicon = Lexicon(),
  glossaries: Map<Text, Glossary> = Map(),
}

type Keyword =
  | feature
  | sound
  | class
  | nucleus
  | heavy
  | onsets
  | stress
  | language
  | word
  | borrow
  | coin
  | shift
  | lose
  | change
  | repeat

fn Reader.read_line(edit self, statement: Str, number: Int) {
  var line = scan.new(statement)
  if unicode.char_indices(line.text).first_where(((_, char)) => char.is_unsafe_to_print())
      is some((at, _)) {
    fail line.error_at(at, "there's a control character here")
  }

  start = token_start(edit line)
  keyword = Keyword.from_name(line.eat_chars_while(char => char is 'a'..='z')) else {
    choices = Keyword.all.map(each => each.name).join(", ")
    fail line.error_at(start, "expected one of {choices}, or `;` for a comment")
  }

  // Accents are only split for the sake of sounds. So each name, meaning or message that's taken
  // from this text is put back in NFC.
  text = line.text_since(0) + @split_accents(keyword, line.rest)
  var split = scan.new(text)
  _ = split.eat(line.text_since(0))
  @read_statement(keyword, start, edit split, number) catch e {
    column = unicode.nfc(text[..e.offset]).char_count() + 1
    fail ParseError { ..e, message: unicode.nfc(e.message), column }
  }
}

fn Reader.split_accents(self, keyword: Keyword, text: Str) -> Text {
  match keyword {
    :word | :borrow | :coin => @names.inventory.alphabet.split_accents(text)
    :class | :nucleus | :heavy | :onsets | :change | :repeat =>
      @names.symbols_and_classes().split_accents(text)
    :feature | :sound | :stress | :language | :shift | :lose => text
  }
}

// Reads what follows the keyword at `start`.
fn Reader.read_statement(
  edit self,
  keyword: Keyword,
  start: Size,
  edit line: Scanner,
  number: Int,
) {
  if edit @family is some(family) {
    read_event(
      @names,
      edit family,
      edit @lexicon,
      edit @glossaries,
      keyword,
      edit line,
      number,
    ) catch Refusal(refusal) {
      fail line.error_at(start, explain(refusal))
    }
  } else {
    @read_declaration(keyword, edit line)
  }

  line.expect_end()
}

table explain(refusal: Refusal) -> Text {
  :name_taken                => "there's already a language with this name"
  :no_such_parent            => "the parent has to be a language above this line"
  :too_early(split)          => "this date is too early, as the language only splits off at the end of {split}"
  :out_of_order(latest)      => "changes go in order of date, and the one before this is in {latest}"
  :word_out_of_order(latest) => "coinages, shifts and losses go in order of date, and the one before this is in {latest}"
}

// Reads a statement above the first language, or that language's own.
fn Reader.read_declaration(edit self, keyword: Keyword, edit line: Scanner) {
  if @misplaced(keyword) is some(message) { fail line.error_at(0, message) }
  @seen.add(keyword)
  if keyword is :nucleus | :heavy | :onsets | :stress { line.expect_token(":") }
  match keyword {
    :feature => @names.read_feature(edit line)
    :sound => @names.read_sound(edit line)
    :class => @names.read_class(edit line)
    :nucleus => @prosody.nuclei = @names.read_sounds(edit line).sounds
    :heavy => @prosody.heavy_nuclei = @names.read_sounds(edit line).sounds
    :onsets => @prosody.onsets = read_onsets(@names, edit line)
    :stress => @prosody.stress = read_stress(edit line)
    :language => {
      if not @seen.has(:onsets) { @prosody.onsets = [[@names.every_sound()]] }
      @family = Family(read_name(edit line, "the language's name"), @prosody)
    }
    :word | :borrow | :coin | :shift | :lose | :change | :repeat =>
      fail line.error_at(0, "this has to be below a `language`")
  }
}

// A sound has a value for every feature and a class is a fixed set of sounds, so each kind has to
// be complete before the next begins.
fn Reader.misplaced(self, keyword: Keyword) -> Str? {
  match keyword {
    :feature if @seen.any(each => each != :feature) => "features go first in the file"
    :sound if @seen.any(each => each is not :feature | :sound) =>
      "sounds go straight after features"
    :nucleus | :heavy | :onsets | :stress if @seen.has(keyword) => "this is already set above"
    :language if not @seen.has(:nucleus) =>
      "first say what a syllable needs, as in `nucleus: [vowel]`"
    else => none
  }
}

// Reads `C, [stop] [liquid]`.
fn read_onsets(names: Names, edit line: Scanner) -> List<Onset> {
  var onsets = List<Onset>()
  while onsets.is_empty() or line.eat_token(",") {
    var onset: Onset = [names.read_sounds(edit line).sounds]
    while line.skip_to_token() is some(next) and next != ',' {
      onset.push(names.read_sounds(edit line).sounds)
    }

    onsets.push(onset)
  }

  onsets
}

// Reads `first`, `none`, or `penult if heavy else antepenult`.
fn read_stress(edit line: Scanner) -> StressRule {
  if eat_word(edit line, "none") { return StressRule {} }
  var if_heavy = List<StressPlace>()
  loop {
    start = token_start(edit line)
    place = StressPlace.from_name(line.eat_word(letters))
      else fail line.error_at(start, "expected first, second, last, penult or antepenult")
    if not eat_word(edit line, "if") { return StressRule { if_heavy, otherwise: place } }
    expect_word(edit line, "heavy")
    expect_word(edit line, "else")
    if_heavy.push(place)
  }
}

// Reads a statement below the first language.
fn read_event(
  names: Names,
  edit family: Family,
  edit lexicon: Lexicon,
  edit glossaries: Map<Text, Glossary>,
  keyword: Keyword,
  edit line: Scanner,
  number: Int,
) {
  match keyword {
    :language => {
      name = read_name(edit line, "the language's name")
      expect_word(edit line, "from")
      parent = read_name(edit line, "the parent's name")
      expect_word(edit line, "at")
      family.branch(name, parent, read_year(edit line))
      lexicon = Lexicon()
    }
    :word => {
      if not family.earlier.is_empty() {
        fail line.error_at(0, "a branch's new word needs a date, as in `borrow 900 kuning: king`")
      }

      family.add_entry(read_entry(names, family, none, edit line, number))
    }
    :borrow => {
      year = read_year(edit line)
      entry = if is_named_loan(names, family.latest, line) {
        read_loan(family, edit glossaries, year, edit line, number)
      } else {
        read_entry(names, family, year, edit line, number)
      }

      family.add_entry(entry)
    }
    :coin => {
      year = read_word_year(family, edit line)
      coinage = read_coinage(names, family.latest, edit lexicon, year, edit line)
      meaning = read_first_meaning(edit line)
      home = family.latest.name()
      family.add_entry(Entry {
        line: number,
        meaning,
        origin: :coined(coinage),
        home,
        arrival: year,
      })
    }
    :shift => {
      year = read_word_year(family, edit line)
      entry = read_quoted(family.latest, edit lexicon, year, edit line)
      meaning = read_meaning(edit line)
      lexicon.add(entry, meaning)
      family.add_fate(entry, Fate { home: family.latest.name(), year, kind: :shift(meaning) })
    }
    :lose => {
      year = read_word_year(family, edit line)
      entry = read_quoted(family.latest, edit lexicon, year, edit line)
      family.add_fate(entry, Fate { home: family.latest.name(), year, kind: :loss })
    }
    :change | :repeat | :stress | :onsets => {
      family.add_change(read_change(names, family, keyword, edit line, number))
    }
    :feature | :sound | :class | :nucleus | :heavy => {
      fail line.error_at(0, "the whole family shares this, so it goes above the first language")
    }
  }
}

// Reads `pater: father`.
fn read_entry(
  names: Names,
  family: Family,
  arrival: Year?,
  edit line: Scanner,
  number: Int,
) -> Entry {
  spelling = read_spelling(names, family.latest.prosody_after(0), edit line)
  meaning = read_first_meaning(edit line)
  Entry { line: number, meaning, origin: :spelled(spelling), home: family.latest.name(), arrival }
}

// A sound's symbol may begin with a quote too, so this first tries the loan as one that's spelled
// out.
fn is_named_loan(names: Names, language: Language, line: Scanner) -> Bool {
  var ahead = scan.new(line.rest.trim_start())
  _ = eat_mark_before_quote(edit ahead)
  if ahead.peek() != '"' { return false }
  _ = read_spelling(names, language.prosody_after(0), edit ahead) catch _ { return true }
  not ahead.eat_token(":")
}

// Reads `ˈ"stone" from Old: gem`.
fn read_loan(
  family: Family,
  edit glossaries: Map<Text, Glossary>,
  year: Year,
  edit line: Scanner,
  number: Int,
) -> Entry {
  family.latest.check_exists_before(year)
  _ = line.skip_to_token()
  is_marked = eat_mark_before_quote(edit line)
  start = line.offset()
  name = read_quoted_name(edit line)
  expect_word(edit line, "from")
  source = read_source_language(family, edit line)
  found = glossaries.get_or_insert_by(source.name(), () => Glossary(source)).find(name, year)
  named = only_word(found, "of {source.name()}", name, year, line, start)
  loan = Loan { source: source.name(), line: named.line, name, is_marked }
  meaning = read_first_meaning(edit line)
  Entry {
    line: number,
    meaning,
    origin: :borrowed(loan),
    home: family.latest.name(),
    arrival: year,
  }
}

// Only an ancestor will do, since a rule in any other language would then reach a sister branch.
fn read_source_language(family: Family, edit line: Scanner) -> read Language {
  start = token_start(edit line)
  name = read_name(edit line, "the source language's name")
  source = family.earlier.first_where(language => language.name() == name)
    else fail line.error_at(start, "the source has to be another language, above this line")
  if not family.latest.descends_from(name) {
    fail line.error_at(
      start,
      "{name} isn't an ancestor of {family.latest.name()}, and sister branches never affect each other, so spell this loan out",
    )
  }

  source
}

// Reads `ˈ"sun" + "stone" + ni`.
fn read_coinage(
  names: Names,
  language: Language,
  edit lexicon: Lexicon,
  year: Year,
  edit line: Scanner,
) -> Coinage {
  var parts = List<Part>(), marked: Size? = none
  while parts.is_empty() or line.eat_token("+") {
    start = token_start(edit line)
    marks_word = eat_mark_before_quote(edit line)
    kind: PartKind = if line.peek() == '"' {
      :quoted(read_quoted(language, edit lexicon, year, edit line).line)
    } else {
      :spelled(read_spelling(names, language.prosody_after(0), edit line, ends: [':', '+']))
    }

    if marks_word or (kind is :spelled(spelling) and spelling.stressed is not none) {
      if marked is not none { fail line.error_at(start, "a word has only one stress mark") }
      marked = parts.size
    }

    parts.push(Part { written: unicode.nfc(line.text_since(start)), kind })
  }

  Coinage { parts, marked }
}

fn eat_mark_before_quote(edit line: Scanner) -> Bool {
  (line.rest.starts_with(`ˈ"`) and line.eat("ˈ")) or (line.rest.starts_with(`'"`) and line.eat("'"))
}

// Reads a new word's meaning. The colon in `pa:do: road` was likely typed for a length mark.
fn read_first_meaning(edit line: Scanner) -> Text {
  colon = token_start(edit line)
  if line.rest.strip_prefix(":") is some(after)
      and after.has(':')
      and scan.new(after).peek() is some(next)
      and not next.is_space() {
    fail line.error_at(
      colon,
      "this colon ends the word, but another follows; write `ː` for a long sound, or put a space before the meaning",
    )
  }

  read_meaning(edit line)
}

// Reads `: father`.
fn read_meaning(edit line: Scanner) -> Text {
  line.expect_token(":")
  meaning = line.eat_chars_while(_ => true).trim()
  if meaning.is_empty() { fail line.error("expected the word's meaning") }
  unicode.nfc(meaning)
}

// The date is checked first, since a name is looked up by what words mean after the lines above.
fn read_word_year(family: Family, edit line: Scanner) -> Year {
  year = read_year(edit line)
  family.check_word_year(year)
  year
}

// Reads `"father"`, and returns the one word that means that in a year.
fn read_quoted(
  language: Language,
  edit lexicon: Lexicon,
  year: Year,
  edit line: Scanner,
) -> Frozen<Entry> {
  start = token_start(edit line)
  name = read_quoted_name(edit line)
  only_word(lexicon.find(language, name, year), "above this line", name, year, line, start)
}

fn read_quoted_name(edit line: Scanner) -> Text {
  if not line.eat("\"") {
    fail line.error("expected a word's meaning in quotes, as in \"sun\"")
  }

  name = unicode.nfc(line.eat_until('"'))
  if not line.eat("\"") { fail line.error("expected `\"`") }
  name
}

// Fails unless the name at `start` found just one word. `among` says which words it looked at.
fn only_word(
  found: [Frozen<Entry>],
  among: Str,
  name: Str,
  year: Year,
  line: Scanner,
  start: Size,
) -> Frozen<Entry> {
  if found.is_empty() {
    fail line.error_at(start, "no word {among} means \"{name}\" in {year}")
  }

  if found.size > 1 {
    lines = found.map(entry => entry.line).sorted()
    fail line.error_at(
      start,
      "several words mean \"{name}\" in {year}, such as those of lines {lines[0]} and {lines[1]}",
    )
  }

  found[0]
}

// Reads `400 Lenition: p > b`. Without a name, a change goes by what's after the colon.
fn read_change(
  names: Names,
  family: Family,
  keyword: Keyword,
  edit line: Scanner,
  number: Int,
) -> Change {
  year = read_year(edit line)
  title = line.eat_until(':').trim()
  line.expect_token(":")
  body = line.rest.trim()
  var prosody = copy family.latest.prosody_after(family.latest.changes.size)
  (action, summary): (Action, Text) = if keyword is :stress {
    prosody.stress = read_stress(edit line)
    (:new_stress, "stress: {body}")
  } else if keyword is :onsets {
    prosody.onsets = read_onsets(names, edit line)
    (:new_onsets, "onsets: {body}")
  } else {
    (:rule(read_rule(names, edit line, repeats: keyword is :repeat)), body)
  }

  name = if title.is_empty() { summary } else { title }
  Change {
    line: number,
    name: unicode.nfc(name),
    home: family.latest.name(),
    year,
    action,
    prosody: Frozen.of(prosody),
  }
}

fn read_year(edit line: Scanner) -> Year {
  start = token_start(edit line)
  line.eat_chars_while(char => char is not ' ' | ':').to_int()
    else fail line.error_at(start, "expected a year, such as 400 or -1200")
}

const letters = ascii_set_where(byte => byte.is_letter())

fn eat_word(edit line: Scanner, word: Str) -> Bool { line.eat_keyword(word, letters) }

fn expect_word(edit line: Scanner, word: Str) {
  if not eat_word(edit line, word) { fail line.error("expected `{word}`") }
}
