// Works out the forms that coined words were made from.
import ./history { Form, derive }
import ./languages { Entry, Language, Part, Year }
import ./sounds { Inventory }
import ./words { Word }

// Has a form for each part of a coined word, by that word's line.
pub type Sources { by_line: Map<Int, List<Frozen<Form>>> }

// A part is written above the word that it's in. So going down the file, its own parts are always
// known already, and a chain of coinages is followed only once.
pub fn Sources.new(language: Language, wanted: [Frozen<Entry>], inventory: Inventory) -> Sources {
  needed = with_parts(language, wanted)
  var sources = Sources { by_line: Map() }
  for entry in language.entries {
    :coined(coinage) = entry.origin else continue
    if not needed.has(entry.line) { continue }
    year = entry.arrival else panic("a coinage has a date")
    forms = coinage.parts.map(part => sources.form_in(year, part, language, inventory))
    sources.by_line[entry.line] = forms
  }

  sources
}

// The word has to be one that was wanted, or that such a word was made from.
pub fn Sources.parts_of(self, entry: Entry) -> [Frozen<Form>] {
  if entry.origin is :coined(_) { @by_line[entry.line] } else { [] }
}

fn Sources.form_in(
  self,
  year: Year,
  part: Part,
  language: Language,
  inventory: Inventory,
) -> Frozen<Form> {
  match part.source {
    :quoted(line) => {
      entry = language.entry_at(line)
      derive(language, entry, @parts_of(entry), year, inventory).outcome()
    }
    :spelled(spelling) => {
      prosody = language.prosody_after(language.changes_until(year))
      Frozen.of(Form.spoken(Word(spelling.sounds, spelling.stressed, prosody)))
    }
  }
}

// Returns the lines of the wanted words, and of all that they were made from.
fn with_parts(language: Language, wanted: [Frozen<Entry>]) -> Set<Int> {
  var lines = Set.of(wanted.map(entry => entry.line))
  for entry in reverse language.entries {
    if entry.origin is :coined(coinage) and lines.has(entry.line) {
      for part in coinage.parts {
        if part.source is :quoted(line) { lines.add(line) }
      }
    }
  }

  lines
}
