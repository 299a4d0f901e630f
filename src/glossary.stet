// Finds the words that a quoted name stood for in any year of a language that's been read in full.
import unicode
import ./languages { Entry, Language, Year, keys_of }

// One meaning of a word, which it has from the end of the year `from`, and no longer at the end of
// `until`.
data Sense { entry: Frozen<Entry>, from: Year?, until: Year? }

fn Sense.covers(self, year: Year) -> Bool {
  not (@from is some(from) and year < from) and not (@until is some(until) and until <= year)
}

// An index of one language. Loans ask for years in any order, so unlike a Lexicon, it drops
// nothing.
pub type Glossary { by_key: Map<Text, List<Sense>> }

pub fn Glossary.new(language: Language) -> Glossary {
  var glossary = Glossary { by_key: Map() }
  for entry in language.entries {
    fates = language.fates_of(entry)
    glossary.add(entry.meaning, Sense { entry, from: entry.arrival, until: fates.first()?.year })
    for index, fate in fates {
      :shift(meaning) = fate.kind else continue
      glossary.add(meaning, Sense { entry, from: fate.year, until: fates.get(index + 1)?.year })
    }
  }

  glossary
}

fn Glossary.add(edit self, meaning: Str, sense: Sense) {
  for key in Set.of(keys_of(meaning)) { @by_key.get_or_insert(key, []).push(sense) }
}

pub fn Glossary.find(self, name: Str, year: Year) -> List<Frozen<Entry>> {
  senses = @by_key.get(unicode.name_key(name)) else return []
  senses.filter(sense => sense.covers(year)).map(sense => sense.entry)
}
