// The family tree. A language holds its own copy of all that it inherited, so running it only
// involves another language if a loan names an ancestor's word.
//
// Within one year, changes come first, then all that happens to single words, and then splits.
import unicode
import ./sound_change { Rule }
import ./syllables { Prosody }
import ./words { Spelling }

pub type Year = Int

// A quoted part names a word by its line.
pub type PartKind = spelled(Spelling) | quoted(line: Int)
pub data Part { written: Text, kind: PartKind }

// `marked` is the index of the part that has a stress mark.
pub data Coinage { parts: List<Part>, marked: Size? }

pub fn Coinage.quoted_lines(self) -> List<Int> {
  @parts.filter_map(part => if part.kind is :quoted(line) { line } else { none })
}

// Names the word on `line`, in the language `source`. `name` is what was written between the
// quotes.
pub data Loan { source: Text, line: Int, name: Text, is_marked: Bool }
pub type Origin = spelled(Spelling) | coined(Coinage) | borrowed(Loan)

// A word of the vocabulary, as it entered the language named `home`, with its first meaning. Only a
// loan or a coinage has an `arrival`. Its line in the file tells it apart from other words.
pub data Entry { line: Int, meaning: Text, origin: Origin, home: Text, arrival: Year? }

pub fn Entry.arrives_after(self, year: Year) -> Bool {
  // A word that's inherited, or has arrived by the end of the year, is there for a branch to take.
  claim (not result) == (@arrival is none or (@arrival is some(arrival) and arrival <= year))

  @arrival is some(arrival) and arrival > year
}

// A meaning such as "father, parent" answers to either of its parts, as well as to the whole.
pub fn keys_of(meaning: Str) -> List<Text> {
  var keys: List<Text> = [unicode.name_key(meaning)]
  if meaning.has(',') {
    for part in meaning.split(',') { keys.push(unicode.name_key(part.trim())) }
  }

  keys
}

pub fn answers_to(meaning: Str, name: Str) -> Bool { keys_of(meaning).has(unicode.name_key(name)) }

pub type FateKind = shift(meaning: Text) | loss

// What befalls one word in the language named `home`, and leaves its sounds alone.
pub data Fate { home: Text, year: Year, kind: FateKind }

pub type Action = rule(Rule) | new_stress | new_onsets

// `prosody` is the one in force from this change on.
pub data Change {
  line: Int,
  name: Text,
  home: Text,
  year: Year,
  action: Action,
  prosody: Frozen<Prosody>,
}

// Whether the change leaves every setting as it was, but for the one that it's about.
pub spec fn Change.keeps_the_rest_of(self, before: Prosody) -> Bool {
  identical(@prosody.nuclei, before.nuclei)
    and identical(@prosody.heavy_nuclei, before.heavy_nuclei)
    and (@action is :new_onsets or identical(@prosody.onsets, before.onsets))
    and (@action is :new_stress or @prosody.stress == before.stress)
}

// A language in a line of descent. The family's ancestor has no year of its own.
pub data Stage { name: Text, split: Year? }

// Why something can't be added to the tree.
pub type Refusal =
  | name_taken
  | no_such_parent
  | too_early(split: Year)
  | out_of_order(latest: Year)
  | word_out_of_order(latest: Year)

// `fates` is keyed by each word's line, and has them in order of date.
pub type Language {
  pub readonly stage: Stage,
  pub readonly ancestors: List<Stage>,
  first_prosody: Prosody,
  pub readonly changes: List<Frozen<Change>>,
  pub readonly entries: List<Frozen<Entry>>,
  fates: Map<Int, List<Frozen<Fate>>>,
}
  claim every i in 0..@changes.size {
    every j in 0..i { @changes[j].year <= @changes[i].year }
  }

  // A setting lasts until a change of its own kind replaces it.
  claim every index, change in @changes {
    change.keeps_the_rest_of(if index == 0 { @first_prosody } else { @changes[index - 1].prosody })
  }

  // No two words share a line, which is what they're looked up by.
  claim every i in 0..@entries.size {
    every j in 0..i { @entries[j].line < @entries[i].line }
  }

  // Nothing gets in from outside the language's own line of descent.
  claim every change in @changes { is_in_line(change.home, @stage, @ancestors) }
  claim every entry in @entries { is_in_line(entry.home, @stage, @ancestors) }
  claim every _, fates in @fates {
    every fate in fates { is_in_line(fate.home, @stage, @ancestors) }
  }

  // Nor does a loan name a word from outside it, which would let one branch alter its sister.
  claim every entry in @entries {
    if entry.origin is :borrowed(loan) {
      any ancestor in @ancestors { ancestor.name == loan.source }
    }
  }

  // Nothing more befalls a word once it's lost.
  claim every _, fates in @fates {
    every i in 1..fates.size { fates[i - 1].kind is not :loss }
  }

spec fn is_in_line(name: Str, own: Stage, ancestors: [Stage]) -> Bool {
  name == own.name or any ancestor in ancestors { name == ancestor.name }
}

pub spec fn Language.has_origin_of(self, other: Language) -> Bool {
  @stage == other.stage
    and @ancestors == other.ancestors
    and identical(@first_prosody, other.first_prosody)
}

// Whether it has all that the other language had by the end of a year, and nothing later.
spec fn Language.is_state_of(self, other: Language, year: Year) -> Bool {
  identical(@changes, other.changes.filter(change => change.year <= year))
    and identical(@entries, other.entries.filter(entry => not entry.arrives_after(year)))
    and every entry: Entry {
      identical(@fates_of(entry), other.fates_of(entry).filter(fate => fate.year <= year))
    }
}

pub fn Language.name(self) -> Str { @stage.name }

pub fn Language.descends_from(self, name: Str) -> Bool {
  @ancestors.any(stage => stage.name == name)
}

pub fn Language.exists_in(self, year: Year) -> Bool {
  not (@stage.split is some(split) and year < split)
}

// Returns how many changes are over by the end of a year.
pub fn Language.changes_until(self, year: Year) -> Size {
  @changes.partition_point(change => change.year <= year)
}

// Returns the prosody that's in force once the first `count` changes have run.
pub fn Language.prosody_after(self, count: Size) -> read Prosody {
  claim if count > 0 { identical(result, @changes[count - 1].prosody.value) }
  claim if count < @changes.size { @changes[count].keeps_the_rest_of(result) }
  claim if count == 0 { identical(result, @first_prosody) }

  if count == 0 { @first_prosody } else { @changes[count - 1].prosody }
}

// Returns the words that are written under this language, which come after those it inherited.
pub fn Language.own_entries(self) -> [Frozen<Entry>] {
  @entries[@entries.partition_point(entry => entry.home != @name())..]
}

pub fn Language.entry_at(self, line: Int) -> Frozen<Entry> {
  claim result.line == line and any entry in @entries { identical(entry, result) }

  entry = @entries[@entries.partition_point(each => each.line < line)]
  if entry.line != line { panic("a language has the parts of each of its words") }
  entry
}

pub fn Language.fates_of(self, entry: Entry) -> [Frozen<Fate>] {
  if @fates.get(entry.line) is some(fates) { fates } else { [] }
}

// Returns the year in which a word is lost, if it is.
pub fn Language.loss_of(self, entry: Entry) -> Year? {
  claim every fate in @fates_of(entry) {
    if fate.kind is :loss { result == fate.year }
  }

  claim if result is not none {
    any fate in @fates_of(entry) { fate.kind is :loss }
  }

  if @fates_of(entry).last() is some(fate) and fate.kind is :loss { fate.year } else { none }
}

// Returns the last meaning that a word has.
pub fn Language.meaning_of(self, entry: Entry) -> Str {
  for fate in reverse @fates_of(entry) {
    if fate.kind is :shift(meaning) { return meaning }
  }

  entry.meaning
}

pub fn Language.has_meant(self, entry: Entry, name: Str) -> Bool {
  answers_to(entry.meaning, name)
    or @fates_of(entry).any(fate => fate.kind is :shift(meaning) and answers_to(meaning, name))
}

// Returns the language as it was at the end of a year.
pub fn Language.as_of(self, year: Year) -> Language {
  claim result.is_state_of(self, year) and result.has_origin_of(self)

  var fates = Map<Int, List<Frozen<Fate>>>()
  for line, all in @fates {
    invariant every key: Int {
      if @fates.get(key) is some(had) and not _rest.has(key) {
        fates.get(key) is some(kept) and identical(kept, had.filter(fate => fate.year <= year))
      } else {
        not fates.has(key)
      }
    }

    fates[line] = all.filter(fate => fate.year <= year)
  }

  Language {
    ..self,
    fates,
    changes: @changes.filter(change => change.year <= year),
    entries: @entries.filter(entry => not entry.arrives_after(year)),
  }
}

fn Language.branch(self, name: Str, year: Year) -> Language {
  if @stage.split is some(split) and year < split { fail Refusal.too_early(split) }
  Language { ..@as_of(year), stage: Stage { name, split: year }, ancestors: @ancestors + [@stage] }
}

pub fn Language.check_exists_before(self, year: Year) {
  if @stage.split is some(split) and year <= split { fail Refusal.too_early(split) }
}

// Languages are written one after another, and only the latest can be added to. `word_year` is the
// date of the last coinage, shift or loss that's written in it, and `shifted` has the word of each
// of its shifts in turn.
pub type Family {
  pub readonly earlier: List<Language>,
  pub readonly latest: Language,
  pub readonly shifted: List<Frozen<Entry>>,
  word_year: Year?,
}
  // Once the next language has begun, nothing alters the ones before it.
  claim every method {
    @earlier.size >= (old @earlier).size
      and identical(@earlier[..(old @earlier).size], old @earlier)
  }

pub fn Family.new(ancestor: Str, take first_prosody: Prosody) -> Family {
  stage = Stage { name: ancestor, split: none }
  latest = Language { stage, ancestors: [], first_prosody, changes: [], entries: [], fates: Map() }
  Family { earlier: [], latest, shifted: [], word_year: none }
}

// Every parent comes before its children.
pub fn Family.languages(self) -> List<Language> { @earlier + [@latest] }

pub fn Family.find(self, name: Str) -> read Language? {
  if @latest.name() == name { return @latest }
  @earlier.first_where(language => language.name() == name)
}

pub fn Family.branch(edit self, name: Str, parent: Str, year: Year) {
  claim if succeeds { identical(@earlier, old @earlier + [old @latest]) }
  claim if succeeds {
    (old self).find(parent) is some(above)
      and above.name() == parent
      and identical(@latest.first_prosody, above.first_prosody)
      and @latest.ancestors == above.ancestors + [above.stage]
      and @latest.is_state_of(above, year)
  }

  // The branch has a name of its own, which is what lines of descent go by, and its own date.
  claim if succeeds {
    @latest.stage.name == name and @latest.stage.split == year and @word_year is none
  }

  claim succeeds
    == (every language in old @earlier + [old @latest] { language.stage.name != name }
      and (old self).find(parent) is some(above)
      and not (above.stage.split is some(split) and year < split))

  if @find(name) is not none { fail Refusal.name_taken }
  child = (@find(parent) else fail Refusal.no_such_parent).branch(name, year)
  @earlier.push(replace(edit @latest, child))
  @shifted.clear()
  @word_year = none
}

pub fn Family.add_change(edit self, take change: Change) {
  require change.home == @latest.name()
  proved require change.keeps_the_rest_of(@latest.prosody_after(@latest.changes.size))
  claim if succeeds {
    identical(@latest.changes, old @latest.changes + [Frozen.of(old change)])
  }

  // It's taken exactly if it's after the split and in order of date, and nothing else changes.
  claim succeeds
    == (not ((old @latest).stage.split is some(split) and (old change).year <= split)
      and every had in (old @latest).changes { had.year <= (old change).year })
  claim @latest.has_origin_of(old @latest) and identical(@latest.entries, old @latest.entries)
  claim identical(@latest.fates, old @latest.fates) and @word_year == old @word_year

  @latest.check_exists_before(change.year)
  if @latest.changes.last() is some(last) and change.year < last.year {
    fail Refusal.out_of_order(last.year)
  }

  @latest.changes.push(Frozen.of(change))
}

pub fn Family.add_entry(edit self, take entry: Entry) {
  require entry.home == @latest.name()
  proved require not (entry.origin is :borrowed(loan) and not @latest.descends_from(loan.source))
  require not (@latest.entries.last() is some(last) and last.line >= entry.line)
  claim if succeeds {
    identical(@latest.entries, old @latest.entries + [Frozen.of(old entry)])
  }

  // It's only refused if it arrives by the year of the split, or is a coinage that's out of order.
  // Nothing else changes.
  claim fails
    == ((old entry).arrival is some(year)
      and (((old @latest).stage.split is some(split) and year <= split)
        or ((old entry).origin is :coined(_) and old @word_year is some(latest) and year < latest)))
  claim @latest.has_origin_of(old @latest) and identical(@latest.changes, old @latest.changes)
  claim identical(@latest.fates, old @latest.fates)
  claim @word_year
    == if succeeds and (old entry).origin is :coined(_) and (old entry).arrival is not none {
      (old entry).arrival
    } else {
      old @word_year
    }

  // The language of any earlier year has the words that it had.
  claim every year: Year {
    if (old entry).arrives_after(year) {
      identical(
        @latest.entries.filter(each => not each.arrives_after(year)),
        (old @latest).entries.filter(each => not each.arrives_after(year)),
      )
    }
  }

  if entry.arrival is some(year) { @latest.check_exists_before(year) }
  if entry.origin is :coined(_) and entry.arrival is some(year) {
    @check_word_year(year)
    @word_year = year
  }

  @latest.entries.push(Frozen.of(entry))
}

// Fails unless the next coinage, shift or loss may have this date.
pub fn Family.check_word_year(self, year: Year) {
  @latest.check_exists_before(year)
  if @word_year is some(latest) and year < latest { fail Refusal.word_out_of_order(latest) }
}

pub fn Family.add_fate(edit self, entry: Frozen<Entry>, take fate: Fate) {
  require fate.home == @latest.name()
  require @latest.loss_of(entry) is none

  // It befalls that one word, and leaves all that makes up any word's sounds as it was.
  claim every each: Entry {
    if succeeds and each.line == entry.line {
      identical(@latest.fates_of(each), (old @latest).fates_of(each) + [Frozen.of(old fate)])
    } else {
      identical(@latest.fates_of(each), (old @latest).fates_of(each))
    }
  }

  claim @latest.has_origin_of(old @latest)
    and identical(@latest.changes, old @latest.changes)
    and identical(@latest.entries, old @latest.entries)

  // It's taken exactly if it's after the split and in order of date.
  claim fails
    == (((old @latest).stage.split is some(split) and (old fate).year <= split)
      or (old @word_year is some(latest) and (old fate).year < latest))
  claim if succeeds { @word_year == (old fate).year }

  // No word's fate in an earlier year changes.
  claim every year: Year {
    every each: Entry {
      if year < (old fate).year {
        identical(
          @latest.fates_of(each).filter(had => had.year <= year),
          (old @latest).fates_of(each).filter(had => had.year <= year),
        )
      }
    }
  }

  @check_word_year(fate.year)
  @word_year = fate.year
  if fate.kind is :shift(_) { @shifted.push(entry) }
  @latest.fates.get_or_insert(entry.line, []).push(Frozen.of(fate))
}
