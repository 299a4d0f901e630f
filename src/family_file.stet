// Reads the file that describes a family, which has one statement on each line.
import bitset { BitSet }
import ./lines { Line, Mistake }
import ./glossary { Glossary }
import ./languages {
  Action, Change, Coinage, Entry, Family, Fate, Language, Loan, Part, PartKind, Refusal, Year,
}
import ./notation { Names, read_name }
import ./rule_notation { read_rule }
import ./sounds { Inventory }
import ./syllables { Onset, Prosody, StressPlace, StressRule }
import ./word_notation { read_spelling }

pub data FamilyFile { inventory: Inventory, family: Family }

// Fails with the first mistake.
pub fn read_family(text: Str) -> FamilyFile {
  var reader = Reader {}
  lines = text.trim_prefix("\u{feff}").lines()
  for index, written in lines {
    var line = Line(written, index + 1)
    if not line.is_at_end() { reader.read_line(edit line) }
  }

  family = reader.family else {
    message = "there's no `language` in this file"
    fail Mistake { line: max(lines.size, 1), column: 1, message }
  }

  FamilyFile { inventory: reader.names.inventory, family }
}

// `prosody` is the one that the family starts with.
type Reader {
  names: Names = Names {},
  prosody: Prosody = Prosody { nuclei: BitSet(), onsets: [] },
  seen: Set<Keyword> = Set(),
  family: Family? = none,
  glossary: Glossary = Glossary(),
}

type Keyword =
  | feature
  | sound
  | class
  | nucleus
  | heavy
  | onsets
  | stress
  | language
  | word
  | borrow
  | coin
  | shift
  | lose
  | change
  | repeat

fn Reader.read_line(edit self, edit line: Line) {
  start = line.token_start()
  keyword = Keyword.from_name(line.eat_while(char => char is 'a'..='z')) else {
    choices = Keyword.all.map(each => each.name).join(", ")
    fail line.error_at(start, "expected one of {choices}, or `;` for a comment")
  }

  match keyword {
    :word | :borrow | :coin => line.split_accents(@names.inventory.alphabet)
    :class | :nucleus | :heavy | :onsets | :change | :repeat =>
      line.split_accents(@names.symbols_and_classes())
    :feature | :sound | :stress | :language | :shift | :lose => {}
  }

  if edit @family is some(family) {
    read_event(@names, edit family, edit @glossary, keyword, edit line) catch Refusal(refusal) {
      fail line.error_at(start, explain(refusal))
    }
  } else {
    @read_declaration(keyword, edit line)
  }

  line.expect_end()
}

table explain(refusal: Refusal) -> Text {
  :name_taken                => "there's already a language with this name"
  :no_such_parent            => "the parent has to be a language above this line"
  :too_early(split)          => "this date is too early, as the language only splits off at the end of {split}"
  :out_of_order(latest)      => "changes go in order of date, and the one before this is in {latest}"
  :word_out_of_order(latest) => "coinages, shifts and losses go in order of date, and the one before this is in {latest}"
}

// Reads a statement above the first language, or that language's own.
fn Reader.read_declaration(edit self, keyword: Keyword, edit line: Line) {
  if @misplaced(keyword) is some(message) { fail line.error_at(0, message) }
  @seen.add(keyword)
  if keyword is :nucleus | :heavy | :onsets | :stress { line.expect_token(":") }
  match keyword {
    :feature => @names.read_feature(edit line)
    :sound => @names.read_sound(edit line)
    :class => @names.read_class(edit line)
    :nucleus => @prosody.nuclei = @names.read_sounds(edit line).sounds
    :heavy => @prosody.heavy_nuclei = @names.read_sounds(edit line).sounds
    :onsets => @prosody.onsets = read_onsets(@names, edit line)
    :stress => @prosody.stress = read_stress(edit line)
    :language => {
      if not @seen.has(:onsets) { @prosody.onsets = [[@names.every_sound()]] }
      @family = Family(read_name(edit line, "the language's name"), @prosody)
    }
    :word | :borrow | :coin | :shift | :lose | :change | :repeat =>
      fail line.error_at(0, "this has to be below a `language`")
  }
}

// A sound has a value for every feature and a class is a fixed set of sounds, so each kind has to
// be complete before the next begins.
fn Reader.misplaced(self, keyword: Keyword) -> Str? {
  match keyword {
    :feature if @seen.any(each => each != :feature) => "features go first in the file"
    :sound if @seen.any(each => each is not :feature | :sound) =>
      "sounds go straight after features"
    :nucleus | :heavy | :onsets | :stress if @seen.has(keyword) => "this is already set above"
    :language if not @seen.has(:nucleus) =>
      "first say what a syllable needs, as in `nucleus: [vowel]`"
    else => none
  }
}

// Reads `C, [stop] [liquid]`.
fn read_onsets(names: Names, edit line: Line) -> List<Onset> {
  var onsets = List<Onset>()
  while onsets.is_empty() or line.eat_token(",") {
    var onset: Onset = [names.read_sounds(edit line).sounds]
    while line.peek_token() is some(next) and next != ',' {
      onset.push(names.read_sounds(edit line).sounds)
    }

    onsets.push(onset)
  }

  onsets
}

// Reads `first`, `none`, or `penult if heavy else antepenult`.
fn read_stress(edit line: Line) -> StressRule {
  if line.eat_word("none") { return StressRule {} }
  var if_heavy = List<StressPlace>()
  loop {
    start = line.token_start()
    place = StressPlace.from_name(line.eat_letters())
      else fail line.error_at(start, "expected first, second, last, penult or antepenult")
    if not line.eat_word("if") { return StressRule { if_heavy, otherwise: place } }
    line.expect_word("heavy")
    line.expect_word("else")
    if_heavy.push(place)
  }
}

// Reads a statement below the first language.
fn read_event(
  names: Names,
  edit family: Family,
  edit glossary: Glossary,
  keyword: Keyword,
  edit line: Line,
) {
  match keyword {
    :language => {
      name = read_name(edit line, "the language's name")
      line.expect_word("from")
      parent = read_name(edit line, "the parent's name")
      line.expect_word("at")
      family.branch(name, parent, read_year(edit line))
    }
    :word => {
      if not family.earlier.is_empty() {
        fail line.error_at(0, "a branch's new word needs a date, as in `borrow 900 kuning: king`")
      }

      family.add_entry(read_entry(names, family, none, edit line))
    }
    :borrow => {
      year = read_year(edit line)
      entry = if is_named_loan(names, family.latest, line) {
        read_loan(family, edit glossary, year, edit line)
      } else {
        read_entry(names, family, year, edit line)
      }

      family.add_entry(entry)
    }
    :coin => {
      year = read_word_year(family, edit line)
      coinage = read_coinage(names, family, edit glossary, year, edit line)
      meaning = read_first_meaning(edit line)
      home = family.latest.name()
      family.add_entry(Entry {
        line: line.number,
        meaning,
        origin: :coined(coinage),
        home,
        arrival: year,
      })
    }
    :shift => {
      year = read_word_year(family, edit line)
      entry = read_quoted(family, edit glossary, year, edit line)
      line.expect_token(":")
      meaning = read_meaning(edit line)
      family.add_fate(entry, Fate { home: family.latest.name(), year, kind: :shift(meaning) })
    }
    :lose => {
      year = read_word_year(family, edit line)
      entry = read_quoted(family, edit glossary, year, edit line)
      family.add_fate(entry, Fate { home: family.latest.name(), year, kind: :loss })
    }
    :change | :repeat | :stress | :onsets => {
      family.add_change(read_change(names, family, keyword, edit line))
    }
    :feature | :sound | :class | :nucleus | :heavy => {
      fail line.error_at(0, "the whole family shares this, so it goes above the first language")
    }
  }
}

// Reads `pater: father`.
fn read_entry(names: Names, family: Family, arrival: Year?, edit line: Line) -> Entry {
  spelling = read_spelling(names, family.latest.prosody_after(0), edit line)
  meaning = read_first_meaning(edit line)
  Entry {
    line: line.number,
    meaning,
    origin: :spelled(spelling),
    home: family.latest.name(),
    arrival,
  }
}

// A sound's symbol may begin with a quote too, so this first tries the loan as one that's spelled
// out.
fn is_named_loan(names: Names, language: Language, line: Line) -> Bool {
  var ahead = copy line
  _ = ahead.token_start()
  _ = eat_mark_before_quote(edit ahead)
  if ahead.peek() != '"' { return false }
  _ = read_spelling(names, language.prosody_after(0), edit ahead) catch _ { return true }
  not ahead.eat_token(":")
}

// Reads `ˈ"stone" from Old: gem`.
fn read_loan(family: Family, edit glossary: Glossary, year: Year, edit line: Line) -> Entry {
  family.latest.check_exists_before(year)
  _ = line.token_start()
  is_marked = eat_mark_before_quote(edit line)
  start = line.offset()
  name = read_quoted_name(edit line)
  line.expect_word("from")
  source = read_source_language(family, edit line)
  found = glossary.find_in_source(source, name, year)
  named = only_word(found, "of {source.name()}", name, year, line, start)
  loan = Loan { source: source.name(), line: named.line, name, is_marked }
  meaning = read_first_meaning(edit line)
  Entry {
    line: line.number,
    meaning,
    origin: :borrowed(loan),
    home: family.latest.name(),
    arrival: year,
  }
}

// Only an ancestor will do, since a rule in any other language would then reach a sister branch.
fn read_source_language(family: Family, edit line: Line) -> read Language {
  start = line.token_start()
  name = read_name(edit line, "the source language's name")
  source = family.earlier.first_where(language => language.name() == name)
    else fail line.error_at(start, "the source has to be another language, above this line")
  if not family.latest.descends_from(name) {
    fail line.error_at(
      start,
      "{name} isn't an ancestor of {family.latest.name()}, and sister branches never affect each other, so spell this loan out",
    )
  }

  source
}

// Reads `ˈ"sun" + "stone" + ni`.
fn read_coinage(
  names: Names,
  family: Family,
  edit glossary: Glossary,
  year: Year,
  edit line: Line,
) -> Coinage {
  var parts = List<Part>(), marked: Size? = none
  while parts.is_empty() or line.eat_token("+") {
    start = line.token_start()
    marks_word = eat_mark_before_quote(edit line)
    kind: PartKind = if line.peek() == '"' {
      :quoted(read_quoted(family, edit glossary, year, edit line).line)
    } else {
      :spelled(read_spelling(names, family.latest.prosody_after(0), edit line, ends: [':', '+']))
    }

    if marks_word or (kind is :spelled(spelling) and spelling.stressed is not none) {
      if marked is not none { fail line.error_at(start, "a word has only one stress mark") }
      marked = parts.size
    }

    parts.push(Part { written: line.text_since(start), kind })
  }

  Coinage { parts, marked }
}

fn eat_mark_before_quote(edit line: Line) -> Bool {
  (line.starts_with(`ˈ"`) and line.eat("ˈ")) or (line.starts_with(`'"`) and line.eat("'"))
}

// Reads a new word's meaning. The colon in `pa:do: road` was likely typed for a length mark.
fn read_first_meaning(edit line: Line) -> Text {
  colon = line.token_start()
  line.expect_token(":")
  is_touching = line.peek() is some(next) and not next.is_space()
  meaning = read_meaning(edit line)
  if is_touching and meaning.has(':') {
    fail line.error_at(
      colon,
      "this colon ends the word, but another follows; write `ː` for a long sound, or put a space before the meaning",
    )
  }

  meaning
}

// Reads the rest of the line.
fn read_meaning(edit line: Line) -> Text {
  _ = line.token_start()
  meaning = line.eat_while(_ => true)
  if meaning.is_empty() { fail line.error("expected the word's meaning") }
  meaning
}

// The date is checked first, since a name is looked up by what words mean after the lines above.
fn read_word_year(family: Family, edit line: Line) -> Year {
  year = read_year(edit line)
  family.check_word_year(year)
  year
}

// Reads `"father"`, and returns the one word that means that in a year.
fn read_quoted(
  family: Family,
  edit glossary: Glossary,
  year: Year,
  edit line: Line,
) -> Frozen<Entry> {
  start = line.token_start()
  name = read_quoted_name(edit line)
  only_word(glossary.find_in_latest(family, name, year), "above this line", name, year, line, start)
}

fn read_quoted_name(edit line: Line) -> Text {
  if not line.eat("\"") {
    fail line.error("expected a word's meaning in quotes, as in \"sun\"")
  }

  name = line.eat_until('"')
  if not line.eat("\"") { fail line.error("expected `\"`") }
  name
}

// Fails unless the name at `start` found just one word. `among` says which words it looked at.
fn only_word(
  found: [Frozen<Entry>],
  among: Str,
  name: Str,
  year: Year,
  line: Line,
  start: Size,
) -> Frozen<Entry> {
  if found.is_empty() {
    fail line.error_at(start, "no word {among} means \"{name}\" in {year}")
  }

  if found.size > 1 {
    lines = found.map(entry => entry.line).sorted()
    fail line.error_at(
      start,
      "several words mean \"{name}\" in {year}, such as those of lines {lines[0]} and {lines[1]}",
    )
  }

  found[0]
}

// Reads `400 Lenition: p > b`. Without a name, a change goes by what's after the colon.
fn read_change(names: Names, family: Family, keyword: Keyword, edit line: Line) -> Change {
  year = read_year(edit line)
  _ = line.token_start()
  title = line.eat_until(':')
  line.expect_token(":")
  start = line.token_start()
  var prosody = copy family.latest.prosody_after(family.latest.changes.size)
  action: Action = if keyword is :stress {
    prosody.stress = read_stress(edit line)
    :new_stress
  } else if keyword is :onsets {
    prosody.onsets = read_onsets(names, edit line)
    :new_onsets
  } else {
    :rule(read_rule(names, edit line, repeats: keyword is :repeat))
  }

  body = line.text_since(start)
  summary = if action is :rule(_) { body } else { "{keyword.name}: {body}" }
  name = if title.is_empty() { summary } else { title.trim_end() }
  Change {
    line: line.number,
    name,
    home: family.latest.name(),
    year,
    action,
    prosody: Frozen.of(prosody),
  }
}

fn read_year(edit line: Line) -> Year {
  start = line.token_start()
  line.eat_while(char => char is not ' ' | ':').to_int()
    else fail line.error_at(start, "expected a year, such as 400 or -1200")
}
