// The languages that the user asked about, with the form that each word ends up with in them.
import ./history { Form, derive }
import ./languages { Entry, Language }
import ./sounds { Inventory }
import ./words { Word }

// `outcomes` is keyed by each entry's line.
pub data Column { language: Language, outcomes: Map<Int, Frozen<Form>> }

// Returns none if the word stopped.
pub fn Column.word_for(self, entry: Entry) -> Word? {
  if @outcomes[entry.line] is :spoken(word) { word } else { none }
}

// `entries` has each word that's in any of the columns, in the file's order.
pub data Survey { inventory: Inventory, columns: List<Column>, entries: List<Frozen<Entry>> }

pub fn Survey.new(take inventory: Inventory, languages: [Language]) -> Survey {
  columns = languages.map(language => {
    outcomes = Map.of(language.entries, entry => {
      (entry.line, derive(language, entry, inventory).outcome())
    })

    Column { language, outcomes }
  })

  var entries = languages.flat_map(language => language.entries)
  entries.sort_by(entry => entry.line)
  entries.dedup_by(entry => entry.line)
  Survey { inventory, columns, entries }
}

pub fn Survey.shows(self, name: Str) -> Bool {
  @columns.any(column => column.language.name() == name)
}
