// Reads words and rules, in terms of the names that have been declared.
import scan { Scanner }
import ./notation { Names, token_start }
import ./patterns { Environment, Term }
import ./sounds { SoundId }
import ./syllables { Prosody }

// A word as it was written. `stressed` is the position of the nucleus after a stress mark.
pub data Spelling { sounds: List<SoundId>, stressed: Size? }

// Reads a word such as kaˈrit.sa. A dot only keeps two symbols from being read as one.
pub fn read_spelling(names: Names, prosody: Prosody, edit line: Scanner) -> Spelling {
  start = token_start(edit line)
  var sounds = List<SoundId>(), mark: Size? = none
  while sounds.is_empty() or line.peek() is some(next) and next != ':' and not next.is_space() {
    if line.eat("ˈ") or line.eat("'") {
      if mark is not none { fail line.error_at(start, "a word has only one stress mark") }
      mark = sounds.size
    } else if not line.eat(".") {
      sounds.push(names.read_symbol(edit line))
    }
  }

  from = mark else return Spelling { sounds, stressed: none }
  offset = sounds[from..].find_where(sound => prosody.nuclei.has(sound))
    else fail line.error_at(start, "there's no nucleus after the stress mark")
  Spelling { sounds, stressed: from + offset }
}

// Reads a list such as `V _ V, _ #`.
pub fn read_environments(names: Names, edit line: Scanner) -> List<Environment> {
  var environments = List<Environment>()
  while environments.is_empty() or line.eat_token(",") {
    before = read_terms(names, edit line)
    line.expect_token("_")
    after = read_terms(names, edit line)
    environments.push(Environment { before: before.reversed(), after })
  }

  environments
}

fn read_terms(names: Names, edit line: Scanner) -> List<Term> {
  var terms = List<Term>()
  while line.skip_to_token() is some(next) and next is not '_' | ',' | '/' {
    terms.push(read_term(names, edit line))
  }

  terms
}

fn read_term(names: Names, edit line: Scanner) -> Term {
  if line.eat("#") { return :word_edge }
  if line.eat(".") { return :syllable_break }
  is_optional = line.eat("(")
  (item, _) = names.read_item(edit line)
  if is_optional { line.expect_token(")") }
  if line.eat("*") { :any_number(item) } else if is_optional { :optional(item) } else { :one(item) }
}
