// Finds the languages that words are borrowed from, whether or not they're shown.
import ./languages { Entry, Family, Language }
import ./part_forms { Lender, PartForms, add_parts }
import ./sounds { Inventory }

// A source is written above its borrower. So going down the file, a lender's own lenders are always
// known already, and each is worked out only once.
pub fn find_lenders(family: Family, wanted: [Frozen<Entry>], inventory: Inventory) -> List<Lender> {
  // Each is one of the family's languages in full, so it has the changes that came after any split.
  claim every lender in result {
    any language in family.earlier { identical(lender.language, language) }
  }

  // What its words were coined or borrowed from is right in turn.
  claim every index, lender in result { lender.is_true(result[..index], inventory) }

  var trail = Trail { needed: Set.of(wanted.map(entry => entry.line)) }
  trail.follow(family.latest)
  for language in reverse family.earlier { trail.follow(language) }

  var lenders = List<Lender>()
  for language in family.earlier {
    lines = trail.lent.get(language.name()) else continue
    part_forms = PartForms(language, lines.map(line => language.entry_at(line)), lenders, inventory)
    lenders.push(Lender { language, part_forms })
  }

  lenders
}

// Leads up the file from the wanted words to all that they were made from, which are `needed` too.
// `lent` has the lines of those that are borrowed, by their source.
type Trail { needed: Set<Int>, lent: Map<Text, List<Int>> = Map() }

// `add_parts` does the walk within one language. This carries it across that language's loans, to
// words that are written under an earlier one.
fn Trail.follow(edit self, language: Language) {
  entries = language.own_entries()
  add_parts(entries, edit @needed)
  for entry in entries {
    if entry.origin is :borrowed(loan) and @needed.has(entry.line) {
      @needed.add(loan.line)
      @lent.get_or_insert(loan.source, []).push(loan.line)
    }
  }
}
