// Finds the words that a quoted name stands for, without going through the whole vocabulary.
//
// A name is looked up in one of two ways, and each has its own index:
// - A coinage, a shift or a loss asks the latest language, which is still being read. These go in
//   order of date, so only the current meanings matter. Forgetting the others keeps a name quick,
//   however many words have had it.
// - A loan asks an earlier language, which is complete, but may ask about any year. So that index
//   is built once, and keeps every meaning with its dates.
import unicode
import ./languages { Entry, Family, Language, Year, answers_to, keys_of }

// `dated` has an index for each language that a loan has named so far.
pub type Glossary { current: CurrentMeanings, dated: Map<Text, DatedMeanings> }

pub fn Glossary.new() -> Glossary {
  Glossary { current: CurrentMeanings { language: 0 }, dated: Map() }
}

// No coinage, shift or loss that's been written of the latest language may be later than `year`.
pub fn Glossary.find_in_latest(
  edit self,
  family: Family,
  name: Str,
  year: Year,
) -> List<Frozen<Entry>> {
  // Whatever the index holds, a word that's lost, yet to arrive or means something else isn't
  // found.
  claim every entry in result {
    family.latest.loss_of(entry) is none
      and not entry.arrives_after(year)
      and answers_to(family.latest.meaning_of(entry), name)
  }

  @current.catch_up(family)
  edit listed = @current.by_key.get(unicode.name_key(name)) else return []
  listed.retain((_, entry) => {
    family.latest.loss_of(entry) is none
      and (entry.arrives_after(year) or answers_to(family.latest.meaning_of(entry), name))
  })

  listed.values().filter(entry => not entry.arrives_after(year))
}

// The source has to be a language that's been read in full.
pub fn Glossary.find_in_source(
  edit self,
  source: Language,
  name: Str,
  year: Year,
) -> List<Frozen<Entry>> {
  edit index = @dated.get_or_insert_by(source.name(), () => DatedMeanings(source))
  senses = index.by_key.get(unicode.name_key(name)) else return []
  senses.filter(sense => sense.covers(year)).map(sense => sense.entry)
}

// Lists each word by its line, under every key that it may still answer to. `language` is a
// position in the family, and the counts say how much of that language is listed so far.
data CurrentMeanings {
  language: Size,
  entries_seen: Size = 0,
  shifts_seen: Size = 0,
  by_key: Map<Text, Map<Int, Frozen<Entry>>> = Map(),
}

// Takes in all that's been written since the last time.
fn CurrentMeanings.catch_up(edit self, family: Family) {
  if @language != family.earlier.size { self = CurrentMeanings { language: family.earlier.size } }
  for entry in family.latest.entries[@entries_seen..] { @add(entry, family.latest) }
  for entry in family.shifted[@shifts_seen..] { @add(entry, family.latest) }
  @entries_seen = family.latest.entries.size
  @shifts_seen = family.shifted.size
}

fn CurrentMeanings.add(edit self, entry: Frozen<Entry>, language: Language) {
  for key in keys_of(language.meaning_of(entry)) {
    @by_key.get_or_insert(key, Map()).put(entry.line, entry)
  }
}

data DatedMeanings { by_key: Map<Text, List<Sense>> }

// One meaning of a word, which it has from the end of the year `from`, and no longer at the end of
// `until`.
data Sense { entry: Frozen<Entry>, from: Year?, until: Year? }

fn Sense.covers(self, year: Year) -> Bool {
  not (@from is some(from) and year < from) and not (@until is some(until) and until <= year)
}

fn DatedMeanings.new(language: Language) -> DatedMeanings {
  var all = DatedMeanings { by_key: Map() }
  for entry in language.entries {
    fates = language.fates_of(entry)
    all.add(entry.meaning, Sense { entry, from: entry.arrival, until: fates.first()?.year })
    for index, fate in fates {
      :shift(meaning) = fate.kind else continue
      all.add(meaning, Sense { entry, from: fate.year, until: fates.get(index + 1)?.year })
    }
  }

  all
}

fn DatedMeanings.add(edit self, meaning: Str, sense: Sense) {
  for key in Set.of(keys_of(meaning)) { @by_key.get_or_insert(key, []).push(sense) }
}
