// Finds the words of a language that sound alike, and what made them so.
import ./history { Form, derive }
import ./languages { Change, Entry, Language }
import ./sounds { Inventory }
import ./survey { Column }
import ./words { Word }

// What last brought the words of a group together. From then on no change can part them.
pub type Cause = always_alike | arrival(Frozen<Entry>) | change(Frozen<Change>)

pub data Homophones { word: Word, entries: List<Frozen<Entry>>, cause: Cause }

spec fn words_like(column: Column, word: Word) -> [Frozen<Entry>] {
  column.entries.filter(entry => column.word_for(entry) == word)
}

// A word that stopped or was lost has no known form, so it isn't like any other.
pub fn find_homophones(column: Column, inventory: Inventory) -> List<Homophones> {
  // A group has two words or more, and they're all the words that have its form.
  claim every group in result {
    group.entries.size >= 2 and identical(group.entries, words_like(column, group.word))
  }

  // No form that two words share is left out.
  claim every entry in column.entries {
    if column.word_for(entry) is some(word) and words_like(column, word).size >= 2 {
      result.any(group => group.word == word)
    }
  }

  // No group is listed twice.
  claim every i in 0..result.size {
    every j in 0..i { result[i].word != result[j].word }
  }

  by_sound = column.entries.group_by(entry => column.word_for(entry))
  var groups = List<Homophones>()
  for form, entries in by_sound {
    invariant every group in groups { not _rest.has(group.word) }

    if form is some(word) and entries.size >= 2 {
      prove identical(entries, words_like(column, word))
      groups.push(Homophones { word, entries, cause: find_cause(column, entries, inventory) })
    }
  }

  groups
}

// Groups go by whole words, syllables and all. That never parts two words of one language that have
// the same sounds and stress, however they came by them.
pub proof fn sounds_and_stress_decide(
  language: Language,
  a: Entry,
  a_parts: [Frozen<Form>],
  b: Entry,
  b_parts: [Frozen<Form>],
  inventory: Inventory,
) {
  claim if derive(language, a, a_parts, none, inventory) returns first
      and derive(language, b, b_parts, none, inventory) returns second
      and first.outcome() is :spoken(one)
      and second.outcome() is :spoken(other) {
    (one == other) == (one.sounds == other.sounds and one.stress == other.stress)
  }
}

fn find_cause(column: Column, entries: [Frozen<Entry>], inventory: Inventory) -> Cause {
  language = column.language
  histories = entries.map(entry => column.history(entry, inventory))
  all_present = histories.map(history => history.missed).max() else panic("a group has words")
  for count in reverse all_present..language.changes.size {
    if histories.any(history => history.after(count) != histories[0].after(count)) {
      return :change(language.changes[count])
    }
  }

  year = entries.filter_map(entry => entry.arrival).max() else return :always_alike
  :arrival(entries.last_where(entry => entry.arrival == year) else panic("the year came from one"))
}
