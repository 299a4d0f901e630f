// Works out the forms that words were coined or borrowed from.
import ./history { Form, History, derive }
import ./languages { Entry, Language, Loan, Part, Year }
import ./sounds { Inventory }
import ./words { Spelling, Word }

// Has a form for each part of a coined word, by that word's line. A loan that names its source has
// that word as its one part.
pub type PartForms { by_line: Map<Int, List<Frozen<Form>>> }

// A language that words are borrowed from, with what those words were made from in turn.
pub data Lender { language: Language, part_forms: PartForms }

// Whether the forms that are kept for a word, if any are, are those of its parts in its year.
spec fn PartForms.is_true_of(
  self,
  entry: Entry,
  language: Language,
  lenders: [Lender],
  inventory: Inventory,
) -> Bool {
  forms = @by_line.get(entry.line) else return true
  year = entry.arrival else return false
  if entry.origin is :borrowed(loan) {
    return forms.size == 1 and is_lent(forms[0], loan, year, lenders, inventory)
  }

  entry.origin is :coined(coinage)
    and forms.size == coinage.parts.size
    and every index, part in coinage.parts {
      match part.kind {
        :spelled(spelling) =>
          forms[index] is :spoken(word) and is_spelled(word, spelling, year, language)
        :quoted(line) => every named in language.entries {
          if named.line == line { @gives(named, forms[index], year, language, inventory) }
        }
      }
    }
}

// Whether all the forms that a lender keeps are right, given the lenders above it.
pub spec fn Lender.is_true(self, above: [Lender], inventory: Inventory) -> Bool {
  opaque
  every entry in @language.entries { @part_forms.is_true_of(entry, @language, above, inventory) }
}

// Whether the word that a loan names has this form that year, in the language that the loan names.
spec fn is_lent(
  form: Frozen<Form>,
  loan: Loan,
  year: Year,
  lenders: [Lender],
  inventory: Inventory,
) -> Bool {
  opaque
  any lender in lenders {
    lender.language.stage.name == loan.source and any named in lender.language.entries {
      named.line == loan.line
        and lender.part_forms.gives(named, form, year, lender.language, inventory)
    }
  }
}

// Whether a word, run from its own parts through this language's changes, has this form that year.
spec fn PartForms.gives(
  self,
  entry: Entry,
  form: Frozen<Form>,
  year: Year,
  language: Language,
  inventory: Inventory,
) -> Bool {
  opaque
  (entry.origin is :spelled(_) or @by_line.has(entry.line))
    and derive(language, entry, @parts_of(entry), year, inventory) returns _
    and identical(form, derive(language, entry, @parts_of(entry), year, inventory).outcome())
}

spec fn is_spelled(word: Word, spelling: Spelling, year: Year, language: Language) -> Bool {
  opaque
  word == Word(
    spelling.sounds,
    spelling.stressed,
    language.prosody_after(language.changes_until(year)),
  )
}

// A part is written above the word that it's in. So going down the file, its own parts are always
// known already, and a chain of coinages is followed only once.
pub fn PartForms.new(
  language: Language,
  wanted: [Frozen<Entry>],
  lenders: [Lender],
  inventory: Inventory,
) -> PartForms {
  claim every entry in language.entries { result.is_true_of(entry, language, lenders, inventory) }

  var needed = Set.of(wanted.map(entry => entry.line))
  add_parts(language.entries, edit needed)
  var known = PartForms { by_line: Map() }
  for done, entry in language.entries {
    invariant every later in language.entries[done..] { not known.by_line.has(later.line) }
    invariant every each in language.entries {
      known.is_true_of(each, language, lenders, inventory)
    }

    year = entry.arrival else continue
    if not needed.has(entry.line) { continue }
    forms: List<Frozen<Form>> = match entry.origin {
      :spelled(_) => continue
      :coined(coinage) => coinage.parts.map(part => known.form_in(year, part, language, inventory))
      :borrowed(loan) => [form_lent(year, loan, lenders, inventory)]
    }

    spec before = known
    known.by_line[entry.line] = forms
    prove every named: Entry {
      every form: Frozen<Form> {
        every date: Year {
          if before.gives(named, form, date, language, inventory) {
            known.gives(named, form, date, language, inventory)
          }
        }
      }
    }

    prove known.is_true_of(entry, language, lenders, inventory)
    prove every each in language.entries {
      if each.line != entry.line { known.is_true_of(each, language, lenders, inventory) }
    }
  }

  known
}

// The word has to be one that was wanted, or that such a word was made from.
pub fn PartForms.parts_of(self, entry: Entry) -> [Frozen<Form>] {
  if entry.origin is :spelled(_) { [] } else { @by_line[entry.line] }
}

pub fn PartForms.history(self, language: Language, entry: Entry, inventory: Inventory) -> History {
  // It starts from the word's own parts, and goes on until the word is lost.
  claim identical(
    result,
    derive(language, entry, @parts_of(entry), language.loss_of(entry), inventory),
  )

  derive(language, entry, @parts_of(entry), language.loss_of(entry), inventory)
}

fn PartForms.form_in(
  self,
  year: Year,
  part: Part,
  language: Language,
  inventory: Inventory,
) -> Frozen<Form> {
  claim if part.kind is :spelled(spelling) {
    result is :spoken(word) and is_spelled(word, spelling, year, language)
  }

  claim every named in language.entries {
    if part.kind is :quoted(line) and named.line == line {
      @gives(named, result, year, language, inventory)
    }
  }

  match part.kind {
    :quoted(line) => @form_at(line, year, language, inventory)
    :spelled(spelling) => {
      prosody = language.prosody_after(language.changes_until(year))
      Frozen.of(Form.spoken(Word(spelling.sounds, spelling.stressed, prosody)))
    }
  }
}

fn form_lent(year: Year, loan: Loan, lenders: [Lender], inventory: Inventory) -> Frozen<Form> {
  claim is_lent(result, loan, year, lenders, inventory)

  lender = lenders.first_where(each => each.language.name() == loan.source)
    else panic("each loan that's needed has its lender")
  lender.part_forms.form_at(loan.line, year, lender.language, inventory)
}

// Returns the form that the word on a line has at the end of a year.
fn PartForms.form_at(
  self,
  line: Int,
  year: Year,
  language: Language,
  inventory: Inventory,
) -> Frozen<Form> {
  claim any named in language.entries { named.line == line }
  claim every named in language.entries {
    if named.line == line { @gives(named, result, year, language, inventory) }
  }

  entry = language.entry_at(line)
  derive(language, entry, @parts_of(entry), year, inventory).outcome()
}

// `lines` has some of the words. This adds all that they were coined from, at any remove.
pub fn add_parts(entries: [Frozen<Entry>], edit lines: Set<Int>) {
  for entry in reverse entries {
    if entry.origin is :coined(coinage) and lines.has(entry.line) {
      lines.extend(coinage.quoted_lines())
    }
  }
}
