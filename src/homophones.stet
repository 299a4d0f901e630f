// Finds the words of a language that sound alike, and what made them so.
import ./history { derive }
import ./languages { Change, Entry, Language }
import ./sounds { Inventory }
import ./survey { Column }
import ./words { Word }

// What last brought the words of a group together. From then on no change can part them.
pub type Cause = always_alike | loan(Frozen<Entry>) | change(Frozen<Change>)

pub data Homophones { word: Word, entries: List<Frozen<Entry>>, cause: Cause }

// A word that stopped has no known form, so it isn't like any other.
pub fn find_homophones(column: Column, inventory: Inventory) -> List<Homophones> {
  by_sound = column.language.entries.group_by(entry => column.word_for(entry))
  by_sound.filter_map((word, entries) => {
    if entries.size < 2 { return none }
    Homophones { word: try word, entries, cause: find_cause(column.language, entries, inventory) }
  })
}

fn find_cause(language: Language, entries: [Frozen<Entry>], inventory: Inventory) -> Cause {
  histories = entries.map(entry => derive(language, entry, inventory))
  all_present = histories.map(history => history.missed).max() else panic("a group has words")
  for count in reverse all_present..language.changes.size {
    if histories.any(history => history.after(count) != histories[0].after(count)) {
      return :change(language.changes[count])
    }
  }

  year = entries.filter_map(entry => entry.arrival).max() else return :always_alike
  :loan(entries.last_where(entry => entry.arrival == year) else panic("the year came from one"))
}
