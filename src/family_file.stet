// Reads the file that describes a family, which has one statement on each line.
import bitset { BitSet }
import ./glossary { Glossary }
import ./languages { Action, Change, Family, Refusal }
import ./lines { Line, Mistake }
import ./notation { Names, read_name, read_year }
import ./rule_notation { read_rule }
import ./sounds { Inventory }
import ./syllables { Onset, Prosody, StressPlace, StressRule }
import ./word_notation { read_borrow, read_coin, read_lose, read_shift, read_word }

pub data FamilyFile { inventory: Inventory, family: Family }

// Fails with the first mistake.
pub fn read_family(text: Str) -> FamilyFile {
  var reader = Reader {}
  lines = text.trim_prefix("\u{feff}").lines()
  for index, written in lines {
    var line = Line(written, index + 1)
    if not line.is_at_end() { reader.read_line(edit line) }
  }

  family = reader.family else {
    message = "there's no `language` in this file"
    fail Mistake { line: max(lines.size, 1), column: 1, message }
  }

  FamilyFile { inventory: reader.names.inventory, family }
}

// `prosody` is the one that the family starts with.
type Reader {
  names: Names = Names {},
  prosody: Prosody = Prosody { nuclei: BitSet(), onsets: [] },
  seen: Set<Keyword> = Set(),
  family: Family? = none,
  glossary: Glossary = Glossary(),
}

type Keyword =
  | feature
  | sound
  | class
  | nucleus
  | heavy
  | onsets
  | stress
  | language
  | word
  | borrow
  | coin
  | shift
  | lose
  | change
  | repeat

fn Reader.read_line(edit self, edit line: Line) {
  start = line.token_start()
  keyword = Keyword.from_name(line.eat_while(char => char is 'a'..='z')) else {
    choices = Keyword.all.map(each => each.name).join(", ")
    fail line.error_at(start, "expected one of {choices}, or `;` for a comment")
  }

  match keyword {
    :word | :borrow | :coin => line.split_accents(@names.inventory.alphabet)
    :class | :nucleus | :heavy | :onsets | :change | :repeat =>
      line.split_accents(@names.symbols_and_classes())
    :feature | :sound | :stress | :language | :shift | :lose => {}
  }

  if edit @family is some(family) {
    read_event(@names, edit family, edit @glossary, keyword, edit line) catch Refusal(refusal) {
      fail line.error_at(start, explain(refusal))
    }
  } else {
    @read_declaration(keyword, edit line)
  }

  line.expect_end()
}

table explain(refusal: Refusal) -> Text {
  :name_taken                => "there's already a language with this name"
  :no_such_parent            => "the parent has to be a language above this line"
  :too_early(split)          => "this date is too early, as the language only splits off at the end of {split}"
  :out_of_order(latest)      => "changes go in order of date, and the one before this is in {latest}"
  :word_out_of_order(latest) => "coinages, shifts and losses go in order of date, and the one before this is in {latest}"
}

// Reads a statement above the first language, or that language's own.
fn Reader.read_declaration(edit self, keyword: Keyword, edit line: Line) {
  if @misplaced(keyword) is some(message) { fail line.error_at(0, message) }
  @seen.add(keyword)
  if keyword is :nucleus | :heavy | :onsets | :stress { line.expect_token(":") }
  match keyword {
    :feature => @names.read_feature(edit line)
    :sound => @names.read_sound(edit line)
    :class => @names.read_class(edit line)
    :nucleus => @prosody.nuclei = @names.read_sounds(edit line).sounds
    :heavy => @prosody.heavy_nuclei = @names.read_sounds(edit line).sounds
    :onsets => @prosody.onsets = read_onsets(@names, edit line)
    :stress => @prosody.stress = read_stress(edit line)
    :language => {
      if not @seen.has(:onsets) { @prosody.onsets = [[@names.every_sound()]] }
      @family = Family(read_name(edit line, "the language's name"), @prosody)
    }
    :word | :borrow | :coin | :shift | :lose | :change | :repeat =>
      fail line.error_at(0, "this has to be below a `language`")
  }
}

// A sound has a value for every feature and a class is a fixed set of sounds, so each kind has to
// be complete before the next begins.
fn Reader.misplaced(self, keyword: Keyword) -> Str? {
  match keyword {
    :feature if @seen.any(each => each != :feature) => "features go first in the file"
    :sound if @seen.any(each => each is not :feature | :sound) =>
      "sounds go straight after features"
    :nucleus | :heavy | :onsets | :stress if @seen.has(keyword) => "this is already set above"
    :language if not @seen.has(:nucleus) =>
      "first say what a syllable needs, as in `nucleus: [vowel]`"
    else => none
  }
}

// Reads `C, [stop] [liquid]`.
fn read_onsets(names: Names, edit line: Line) -> List<Onset> {
  var onsets = List<Onset>()
  while onsets.is_empty() or line.eat_token(",") {
    var onset: Onset = [names.read_sounds(edit line).sounds]
    while line.peek_token() is some(next) and next != ',' {
      onset.push(names.read_sounds(edit line).sounds)
    }

    onsets.push(onset)
  }

  onsets
}

// Reads `first`, `none`, or `penult if heavy else antepenult`.
fn read_stress(edit line: Line) -> StressRule {
  if line.eat_word("none") { return StressRule {} }
  var if_heavy = List<StressPlace>()
  loop {
    start = line.token_start()
    place = StressPlace.from_name(line.eat_letters())
      else fail line.error_at(start, "expected first, second, last, penult or antepenult")
    if not line.eat_word("if") { return StressRule { if_heavy, otherwise: place } }
    line.expect_word("heavy")
    line.expect_word("else")
    if_heavy.push(place)
  }
}

// Reads a statement below the first language.
fn read_event(
  names: Names,
  edit family: Family,
  edit glossary: Glossary,
  keyword: Keyword,
  edit line: Line,
) {
  match keyword {
    :language => {
      name = read_name(edit line, "the language's name")
      line.expect_word("from")
      parent = read_name(edit line, "the parent's name")
      line.expect_word("at")
      family.branch(name, parent, read_year(edit line))
    }
    :word => read_word(names, edit family, edit line)
    :borrow => read_borrow(names, edit family, edit glossary, edit line)
    :coin => read_coin(names, edit family, edit glossary, edit line)
    :shift => read_shift(edit family, edit glossary, edit line)
    :lose => read_lose(edit family, edit glossary, edit line)
    :change | :repeat | :stress | :onsets => {
      family.add_change(read_change(names, family, keyword, edit line))
    }
    :feature | :sound | :class | :nucleus | :heavy => {
      fail line.error_at(0, "the whole family shares this, so it goes above the first language")
    }
  }
}

// Reads `400 Lenition: p > b`. Without a name, a change goes by what's after the colon.
fn read_change(names: Names, family: Family, keyword: Keyword, edit line: Line) -> Change {
  year = read_year(edit line)
  _ = line.token_start()
  title = line.eat_until(':')
  line.expect_token(":")
  start = line.token_start()
  var prosody = copy family.latest.prosody_after(family.latest.changes.size)
  action: Action = if keyword is :stress {
    prosody.stress = read_stress(edit line)
    :new_stress
  } else if keyword is :onsets {
    prosody.onsets = read_onsets(names, edit line)
    :new_onsets
  } else {
    :rule(read_rule(names, edit line, repeats: keyword is :repeat))
  }

  body = line.text_since(start)
  summary = if action is :rule(_) { body } else { "{keyword.name}: {body}" }
  name = if title.is_empty() { summary } else { title.trim_end() }
  Change {
    line: line.number,
    name,
    home: family.latest.name(),
    year,
    action,
    prosody: Frozen.of(prosody),
  }
}
