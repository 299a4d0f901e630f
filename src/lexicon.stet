// Finds the words that a quoted name stands for, without going through the whole vocabulary.
import unicode
import ./languages { Entry, Language, Year, answers_to, keys_of }

// An index of one language, which is still being read. It has seen the first `seen` words, and
// lists each by its line, under every key that it may still answer to.
pub type Lexicon { by_key: Map<Text, Map<Int, Frozen<Entry>>>, seen: Size }

pub fn Lexicon.new() -> Lexicon { Lexicon { by_key: Map(), seen: 0 } }

// This has to be called when a word takes on a new meaning. New words are noticed without it.
pub fn Lexicon.add(edit self, entry: Frozen<Entry>, meaning: Str) {
  for key in keys_of(meaning) { @by_key.get_or_insert(key, Map()).put(entry.line, entry) }
}

// Nothing that's been written of the language's words may be later than `year`, except for loans.
pub fn Lexicon.find(edit self, language: Language, name: Str, year: Year) -> List<Frozen<Entry>> {
  // Whatever the index holds, a word that's lost, yet to arrive or means something else isn't
  // found.
  claim every entry in result {
    language.loss_of(entry) is none
      and not entry.arrives_after(year)
      and answers_to(language.meaning_of(entry), name)
  }

  for entry in language.entries[@seen..] { @add(entry, language.meaning_of(entry)) }
  @seen = language.entries.size

  // Dropping the words that no longer fit keeps a name quick, however many have had it.
  edit listed = @by_key.get(unicode.name_key(name)) else return []
  listed.retain((_, entry) => {
    language.loss_of(entry) is none
      and (entry.arrives_after(year) or answers_to(language.meaning_of(entry), name))
  })

  listed.values().filter(entry => not entry.arrives_after(year))
}
