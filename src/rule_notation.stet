// Reads a rule, in terms of the names that have been declared.
import ./lines { Line }
import ./notation { Brackets, Names, read_sound_variable }
import ./patterns { Environment, Item, Pattern, Term, Variable }
import ./sound_change { Base, Output, Rule }
import ./sounds { SoundId }

// An item of a rule's target, with its sounds in the order written if it was a list.
data Target { item: Item, listed: List<SoundId>? }

// Reads `TARGET > RESULT / ENVIRONMENTS // EXCEPTIONS`, of which the last two are optional.
pub fn read_rule(names: Names, edit line: Line, repeats: Bool) -> Rule {
  targets = read_targets(names, edit line)
  result_start = line.token_start()
  outputs = read_outputs(names, edit line, targets)
  if targets.is_empty() and outputs.is_empty() {
    fail line.error_at(result_start, "this rule turns nothing into nothing")
  }

  has_environments = not line.starts_with("//") and line.eat("/")
  environments: List<Environment> = if has_environments {
    read_environments(names, edit line)
  } else {
    [Environment {}]
  }

  exceptions = if line.eat_token("//") { read_environments(names, edit line) } else { [] }
  pattern = Pattern { target: targets.map(target => target.item), environments, exceptions }

  for output in outputs {
    if not output.variables().all(variable => pattern.always_binds(variable)) {
      fail line.error_at(
        result_start,
        "a variable in the result has to be in the target too, or in every environment",
      )
    }
  }

  Rule { pattern, outputs, repeats }
}

fn eat_nothing(edit line: Line) -> Bool { line.eat_token("∅") or line.eat_token("0") }
fn eat_arrow(edit line: Line) -> Bool { [">", "->", "→"].any(arrow => line.eat_token(arrow)) }

// Reads as far as the end of the arrow.
fn read_targets(names: Names, edit line: Line) -> List<Target> {
  var targets = List<Target>()
  is_insertion = eat_nothing(edit line)
  while (targets.is_empty() and not is_insertion) or not eat_arrow(edit line) {
    if is_insertion or line.peek() is none | some('/') { fail line.error("expected `>`") }
    if line.peek() is some('#' | '.' | '(' | '*') {
      fail line.error("boundaries and optional sounds go in the environment, after `/`")
    }

    (item, listed) = names.read_item(edit line)
    targets.push(Target { item, listed })
  }

  targets
}

fn read_outputs(names: Names, edit line: Line, targets: [Target]) -> List<Output> {
  start = line.offset()
  var outputs = List<Output>(), places = 0
  while line.peek_token() is some(next) and next != '/' {
    if not eat_nothing(edit line) { outputs.push(read_output(names, edit line, targets, places)) }

    places += 1
  }

  if places == 0 { fail line.error("expected a result, or ∅ for none") }
  if places != targets.size and outputs.any(output => output.base is :matched(_) | :paired(_, _)) {
    fail line.error_at(start, misaligned)
  }

  outputs
}

const misaligned =
  "brackets or a list in the result change the item opposite them, so both sides need as many items"

fn read_output(names: Names, edit line: Line, targets: [Target], place: Size) -> Output {
  refuse_touching_variable(names, line)
  base = read_base(names, edit line, targets, place)
  start = line.offset()
  brackets = if line.peek() == '[' { names.read_brackets(edit line) } else { Brackets {} }
  if not brackets.positions.is_empty() {
    fail line.error_at(start, "a rule can ask about stress and position, but can't set them")
  }

  if not brackets.without.is_empty() {
    fail line.error_at(start, "say which value the feature gets, and not which it doesn't")
  }

  agrees = brackets.variables.filter_map(variable => {
    if variable is :value_of(feature) { some(feature) } else { none }
  })

  Output { base, values: brackets.values, agrees }
}

// In a target `C$1` is one sound, so a result mustn't take it for two. This looks ahead, since
// whatever else is wrong with the `C` is beside the point.
fn refuse_touching_variable(names: Names, line: Line) {
  var ahead = copy line
  is_variable = ahead.peek() == '$'
  if is_variable {
    _ = read_sound_variable(edit ahead)
  } else if ahead.peek() != '[' {
    _ = names.read_named(edit ahead)
  }

  brackets = if ahead.peek() == '[' { ahead.eat_until(']') } else { "" }
  has_brackets = not brackets.is_empty() and ahead.eat("]")
  if ahead.peek() != '$' or (is_variable and not has_brackets) { return }

  start = ahead.offset()
  _ = read_sound_variable(edit ahead)
  name = ahead.text_since(start)
  altered = if has_brackets { "{name}{brackets}]" } else { "{name}[fricative]" }
  fail line.error_at(
    start,
    "in a result, `{name}` can't touch what's before it; write `{name}` alone for that sound, `{altered}` to alter it, or put a space before it for two sounds",
  )
}

fn read_base(names: Names, edit line: Line, targets: [Target], place: Size) -> Base {
  if line.peek() == '[' { return :matched(place) }
  if line.peek() == '$' { return :remembered(read_sound_variable(edit line)) }

  start = line.offset()
  results = names.read_named(edit line).listed else fail line.error_at(
    start,
    "this class isn't a list; to alter the target, use brackets alone",
  )
  if results is [sound] { return :given(sound) }

  target = targets.get(place) else fail line.error_at(start, misaligned)
  if target.listed is some(originals) and originals.size == results.size == Set.of(originals).size {
    return :paired(
      place,
      Map.of_pairs(List.filled_by(originals.size, i => (originals[i], results[i]))),
    )
  }

  fail line.error_at(start, "this list needs a list of {results.size} different sounds opposite it")
}

// Reads a list such as `V _ V, _ #`.
pub fn read_environments(names: Names, edit line: Line) -> List<Environment> {
  var environments = List<Environment>()
  while environments.is_empty() or line.eat_token(",") {
    before = read_terms(names, edit line)
    line.expect_token("_")
    after = read_terms(names, edit line)
    environments.push(Environment { before: before.reversed(), after })
  }

  environments
}

fn read_terms(names: Names, edit line: Line) -> List<Term> {
  var terms = List<Term>()
  while line.peek_token() is some(next) and next is not '_' | ',' | '/' {
    terms.push(read_term(names, edit line))
  }

  terms
}

fn read_term(names: Names, edit line: Line) -> Term {
  if line.eat("#") { return :word_edge }
  if line.eat(".") { return :syllable_break }
  is_optional = line.eat("(")
  (item, _) = names.read_item(edit line)
  if is_optional { line.expect_token(")") }
  if line.eat("*") { :any_number(item) } else if is_optional { :optional(item) } else { :one(item) }
}
