// The languages that the user asked about, with the form that each word ends up with in them.
import ./history { Form, History }
import ./languages { Entry, Family, Language }
import ./lenders { find_lenders }
import ./part_forms { Lender, PartForms }
import ./sounds { Inventory }
import ./words { Word }

// `entries` has the words that were asked for, and `outcomes` is keyed by their lines. A word
// that's lost has the form that it last had.
pub data Column {
  language: Language,
  entries: List<Frozen<Entry>>,
  part_forms: PartForms,
  outcomes: Map<Int, Frozen<Form>>,
}

fn Column.new(
  language: Language,
  asked: Set<Int>?,
  lenders: [Lender],
  inventory: Inventory,
) -> Column {
  claim identical(result.language, language)
  claim identical(result.entries, language.entries.filter(entry => is_asked(entry, asked)))
  claim identical(result.part_forms, PartForms(language, result.entries, lenders, inventory))

  // It has the form that each of their histories ends with, and no other.
  claim every entry in result.entries {
    result.outcomes.get(entry.line) is some(form)
      and identical(form, result.part_forms.history(language, entry, inventory).outcome())
  }

  claim every line, _ in result.outcomes { result.entries.any(entry => entry.line == line) }

  entries = language.entries.filter(entry => is_asked(entry, asked))
  part_forms = PartForms(language, entries, lenders, inventory)
  var outcomes = Map<Int, Frozen<Form>>()
  for done, entry in entries {
    invariant every each in entries[..done] {
      outcomes.get(each.line) is some(form)
        and identical(form, part_forms.history(language, each, inventory).outcome())
    }

    outcomes[entry.line] = part_forms.history(language, entry, inventory).outcome()
  }

  Column { language, entries, part_forms, outcomes }
}

fn is_asked(entry: Entry, asked: Set<Int>?) -> Bool {
  if asked is some(lines) { lines.has(entry.line) } else { true }
}

// Histories aren't kept, since they would take far more memory than their outcomes.
pub fn Column.history(self, entry: Entry, inventory: Inventory) -> History {
  @part_forms.history(@language, entry, inventory)
}

// Returns none if the word stopped or was lost.
pub fn Column.word_for(self, entry: Entry) -> Word? {
  claim (result is none)
    == (@language.loss_of(entry) is not none or @outcomes[entry.line] is :stopped(_))
  claim if result is some(word) { @outcomes[entry.line] is :spoken(last) and last == word }

  if @language.loss_of(entry) is not none { return none }
  if @outcomes[entry.line] is :spoken(word) { word } else { none }
}

// `entries` has each word that's in any of the columns, in the file's order.
pub data Survey { inventory: Inventory, columns: List<Column>, entries: List<Frozen<Entry>> }

// `languages` are those of the family to show. `asked` has the lines of the words to run, unless
// that's all of them.
pub fn Survey.new(
  take inventory: Inventory,
  family: Family,
  languages: [Language],
  asked: Set<Int>? = none,
) -> Survey {
  claim result.columns.size == languages.size
  claim every index, column in result.columns {
    identical(
      column,
      Column(
        languages[index],
        asked,
        find_lenders(family, result.entries, result.inventory),
        result.inventory,
      ),
    )
  }

  var entries =
    languages.flat_map(language => language.entries.filter(entry => is_asked(entry, asked)))
  entries.sort_by(entry => entry.line)
  entries.dedup_by(entry => entry.line)
  lenders = find_lenders(family, entries, inventory)
  columns = languages.map(language => Column(language, asked, lenders, inventory))
  Survey { inventory, columns, entries }
}

pub fn Survey.shows(self, name: Str) -> Bool {
  @columns.any(column => column.language.name() == name)
}
