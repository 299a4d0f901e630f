// A slow model of the rule language, on the plain letters of model_words.tests. It backtracks where
// the program follows all ways at once, and carries stress as a mark on its vowel.
import random { Rng }
import ./family_file { read_family }
import ./history { derive }
import ./model_words {
  Settings, Spoken, bracketed, draw_settings, draw_word, features_of, is_vowel, letter_with, pick,
}

// It's written as `symbol[condition]`, and stands for `letters`. A list has them in its own order.
table Class | symbol: Str | condition: Str | letters: Str {
  anything  | ""          | ""             | "ptbmniaA"
  consonant | "C"         | ""             | "ptbmn"
  vowel     | "V"         | ""             | "iaA"
  stop      | ""          | "stop"         | "ptb"
  nasal     | ""          | "nasal"        | "mn"
  voiceless | "C"         | "-voiced"      | "pt"
  unlipped  | ""          | "-labial"      | "tniaA"
  just_t    | "t"         | ""             | "t"
  just_a    | "a"         | ""             | "a"
  t_or_p    | `{t p}`     | ""             | "tp"
  a_or_i    | `{a i}`     | ""             | "ai"
}

// `position` is empty, or a name such as `coda` or `-coda`. A variable is `$1`, `$2` or `@place`.
data Item { class: Class, position: Text, variables: List<Text> }

// With a `most` of 1, an item is optional.
type Term = one(Item) | up_to(most: Int, Item) | edge | syllable_break

// Both sides are in the order in which they're written.
data Environment { before: List<Term>, after: List<Term> }

// `partners` is a list of two, which pairs up with the list opposite.
type Base = nothing | opposite | letter(u8) | partners(Text) | variable(Text)

// `brackets` has what's between them, such as `nasal voiced`.
data Output { base: Base, brackets: Text }

pub type Rule {
  target: List<Item>,
  outputs: List<Output>,
  environments: List<Environment>,
  exceptions: List<Environment>,
  pub repeats: Bool,
}

// `reason` is in the words of the report.
pub data Stopped { reason: Text }

fn Item.written(self) -> Text {
  (agreeing, same) = (@variables.filter(name => name == "@place"), @variables.filter(is_sound))
  conditions = ([Text(@class.condition), @position] + agreeing).join(" ").trim()
  is_bare = conditions.is_empty() and not (@class == :anything and same.is_empty())
  "{@class.symbol}{if is_bare { "" } else { "[{conditions}]" }}{same.join("")}"
}

fn is_sound(variable: Str) -> Bool { variable.starts_with("$") }

table written_term(term: Term) -> Text {
  :one(item)      => item.written()
  :up_to(1, item) => "({item.written()})"
  :up_to(_, item) => "{item.written()}*"
  :edge           => "#"
  :syllable_break => "."
}

fn written_after(mark: Str, environments: [Environment]) -> Text {
  if environments.is_empty() { return "" }
  parts = environments.map(each => {
    (each.before.map(written_term) + ["_"] + each.after.map(written_term)).join(" ")
  })

  " {mark} {parts.join(", ")}"
}

fn Output.written(self) -> Text {
  base: Text = match @base {
    :nothing => return "∅"
    :opposite => return "[{@brackets}]"
    :letter(letter) => "{Char(letter)}"
    :partners(two) => "\{{two[..1]} {two[1..]}}"
    :variable(name) => name
  }

  if @brackets.is_empty() { base } else { "{base}[{@brackets}]" }
}

pub fn Rule.written(self) -> Text {
  target = if @target.is_empty() { "∅" } else { @target.map(item => item.written()).join(" ") }
  "{target} > {@outputs.map(output => output.written()).join(" ")}"
    + written_after("/", @environments)
    + written_after("//", @exceptions)
}

fn Rule.always_binds(self, variable: Str) -> Bool {
  in_each = @environments.all(each => {
    (each.before + each.after).any(term => term is :one(item) and item.variables.has(variable))
  })

  @target.any(item => item.variables.has(variable)) or (in_each and not @environments.is_empty())
}

// Returns whether a file may have this rule.
fn Rule.is_allowed(self) -> Bool {
  if @target.is_empty() and @outputs.all(output => output.base is :nothing) { return false }
  is_aligned = @outputs.size == @target.size
  every index, output in @outputs {
    (output.brackets != "@place" or @always_binds("@place")) and match output.base {
      :nothing | :letter(_) => true
      :opposite => is_aligned
      :partners(_) => is_aligned and @target[index].class is :t_or_p | :a_or_i
      :variable(name) => @always_binds(name)
    }
  }
}

// Each variable's letter or place.
type Bindings = Map<Text, Text>
type Scene { letters: Str, positions: List<List<Str>>, breaks: List<Int> }

fn Scene.bind(self, item: Item, at: Int, bindings: Bindings) -> Bindings? {
  letter = try @letters.get(at)
  if not item.class.letters.has(letter) { return none }
  if not item.position.is_empty()
      and @positions[at].has(item.position.trim_prefix("-")) == item.position.starts_with("-") {
    return none
  }

  var more = copy bindings
  for name in item.variables {
    value = if is_sound(name) { "{Char(letter)}" } else { features_of(letter)[1] }
    if more.get_or_insert(name, value) != value { return none }
  }

  more
}

// Returns each way in which the terms fit, going from `gap` by steps of 1 or -1. The ways that take
// the fewest letters next to the gap come first. Equal ways are listed once, since stars on both
// sides of a long word would multiply them.
fn Scene.ways(self, terms: [Term], gap: Int, step: Int, bindings: Bindings) -> List<Bindings> {
  term = terms.first() else return [bindings]
  (least, most, item) = match term {
    :one(only) => (1, 1, only)
    :up_to(limit, each) => (0, limit, each)
    :edge | :syllable_break => {
      is_met = if term is :edge {
        gap + step < 0 or gap + step > @letters.size
      } else {
        @breaks.has(gap)
      }

      return if is_met { @ways(terms[1..], gap, step, bindings) } else { [] }
    }
  }

  var all = List<Bindings>(), so_far = copy bindings
  for taken in 0..=most {
    reached = gap + taken * step
    if taken >= least {
      for way in @ways(terms[1..], reached, step, so_far) { all.push_unique(way) }
    }

    so_far = @bind(item, min(reached, reached + step), so_far) else break
  }

  all
}

fn Scene.fits(
  self,
  around: Environment,
  start: Int,
  end: Int,
  bindings: Bindings,
) -> List<Bindings> {
  @ways(around.before.reversed(), start, -1, bindings)
    .flat_map(left => @ways(around.after, end, 1, left))
}

fn Rule.match_at(self, scene: Scene, start: Int) -> Bindings? {
  var bindings = Bindings()
  for offset, item in @target { bindings = try scene.bind(item, start + offset, bindings) }
  end = start + @target.size
  fits: List<Bindings> = if @environments.is_empty() {
    [bindings]
  } else {
    @environments.flat_map(each => scene.fits(each, start, end, bindings))
  }

  try fits.first_where(fit => @exceptions.all(each => scene.fits(each, start, end, fit).is_empty()))
}

fn altered(letter: u8, brackets: Str, bindings: Bindings) -> u8 {
  var features = features_of(letter)
  for value in brackets.words() {
    match value {
      "@place" => features[1] = bindings["@place"]
      "labial" | "dental" => features[1] = value
      "stop" | "nasal" => features[2] = value
      "high" | "low" => features[3] = value
      "voiced" | "-voiced" => features[4] = if value == "voiced" { value } else { "-" }
      else => features[5] = if value == "long" { value } else { "-" }
    }
  }

  letter_with(features) else fail Stopped {
    reason: "turns {Char(letter)} into {bracketed(features)}, which is no declared sound",
  }
}

fn Rule.replacement(self, found: Str, bindings: Bindings) -> List<u8> {
  var letters = List<u8>()
  for index, output in @outputs {
    base = match output.base {
      :nothing => continue
      :opposite => found[index]
      :letter(letter) => letter
      :partners(two) => two[if found[index] == @target[index].class.letters[0] { 0 } else { 1 }]
      :variable(name) => bindings[name][0]
    }

    letters.push(altered(base, output.brackets, bindings))
  }

  letters
}

data Phone { letter: u8, is_stressed: Bool }

fn Rule.once(self, word: Spoken, settings: Settings) -> Spoken {
  var breaks: List<Int> = [0, word.letters.size], done = 0
  for syllable in settings.syllables(word.letters) {
    done += syllable.size
    breaks.push(done)
  }

  scene = Scene { letters: word.letters, positions: settings.positions(word), breaks }
  phones = List.filled_by(word.letters.size, at => {
    Phone { letter: word.letters[at], is_stressed: word.stress == at }
  })

  var output = List<Phone>(), at = 0
  while at <= phones.size {
    if @match_at(scene, at) is some(bindings) {
      end = at + @target.size
      letters = @replacement(word.letters[at..end], bindings)
      if letters != word.letters[at..end].bytes {
        output.append(@replaced(phones[at..end], letters))
        at = end
        if not @target.is_empty() { continue }
      }
    }

    if at < phones.size { output.push(phones[at]) }
    at += 1
  }

  settings.pronounce(Spoken {
    letters: output.map(phone => "{Char(phone.letter)}").join(""),
    stress: output.find_where(phone => phone.is_stressed),
  })
}

// A vowel that brackets or a list turn into a vowel keeps its stress. Otherwise the stress keeps
// its place among the vowels, or takes the last of them.
fn Rule.replaced(self, found: [Phone], letters: [u8]) -> List<Phone> {
  var carried = List<Phone>()
  for index, output in @outputs {
    if output.base is :nothing { continue }
    letter = letters[carried.size]
    is_kept = output.base is :opposite | :partners(_) and is_vowel(letter)
    carried.push(Phone { letter, is_stressed: is_kept and found[index].is_stressed })
  }

  if carried.any(phone => phone.is_stressed) { return carried }

  rank = found.filter(phone => is_vowel(phone.letter)).find_where(phone => phone.is_stressed)
  last = letters.count(is_vowel) - 1
  List.filled_by(letters.size, at => {
    is_stressed =
      is_vowel(letters[at]) and rank.map(it => min(it, last)) == letters[..at].count(is_vowel)
    Phone { letter: letters[at], is_stressed }
  })
}

pub fn Rule.run(self, word: Spoken, settings: Settings) -> Spoken {
  var current = @once(word, settings)
  if not @repeats { return current }
  limit = word.letters.size + 100
  for _ in 0..limit {
    if current.letters.size - word.letters.size > limit { break }
    next = @once(current, settings)
    if next == current { return current }
    current = next
  }

  fail Stopped { reason: "repeats without settling" }
}

const positions = [
  "onset", "nucleus", "coda", "stressed", "pretonic", "posttonic", "open-syllable",
  "closed-syllable", "heavy-syllable", "first-syllable", "last-syllable",
]

const alterations = [
  "voiced", "-voiced", "long", "-long", "dental", "labial", "nasal voiced", "stop", "high -long",
  "low", "@place", "@place", "@place",
]

// Broad classes and `$1` are the commonest, so that rules often match and variables often meet.
fn draw_item(edit rng: Rng) -> Item {
  class = pick(edit rng, if rng.chance(0.6) { Class.all[..3] } else { Class.all[3..] })
  position = if rng.chance(0.2) { pick(edit rng, signed_positions) } else { "" }
  var variables = List<Text>()
  if rng.chance(0.35) { variables.push(pick(edit rng, ["$1", "$1", "$2"])) }
  if rng.chance(0.2) { variables.push("@place") }
  Item { class, position, variables }
}

const signed_positions: List<Text> = positions.flat_map(name => [Text(name), "-{name}"])

fn draw_terms(edit rng: Rng) -> List<Term> {
  List.filled_by(pick(edit rng, [0, 0, 0, 1, 1, 1, 2, 2, 3]), _ => match rng.below(12) {
    0 => Term.edge
    1 => :syllable_break
    2 | 3 => :up_to(1, draw_item(edit rng))
    4 | 5 => :up_to(Int.max_value(), draw_item(edit rng))
    else => :one(draw_item(edit rng))
  })
}

fn draw_environments(edit rng: Rng, counts: [Int]) -> List<Environment> {
  List.filled_by(pick(edit rng, counts), _ => {
    Environment { before: draw_terms(edit rng), after: draw_terms(edit rng) }
  })
}

fn draw_output(edit rng: Rng) -> Output {
  base: Base = match rng.below(9) {
    0 => return Output { base: :nothing, brackets: "" }
    1 | 2 => :opposite
    3 => :partners(pick(edit rng, ["bm", "ia", "pt"]))
    4 | 5 => :letter(pick(edit rng, "tbnaiA".bytes))
    else => :variable(pick(edit rng, ["$1", "$1", "$2"]))
  }

  is_altered = rng.chance(if base is :opposite { 0.9 } else { 0.15 })
  Output { base, brackets: if is_altered { pick(edit rng, alterations) } else { "" } }
}

// The rule may be one that a file can't have.
fn draw_any_rule(edit rng: Rng) -> Rule {
  target = List.filled_by(pick(edit rng, [0, 1, 1, 1, 1, 2, 2, 3]), _ => draw_item(edit rng))
  places = if rng.chance(0.6) { max(target.size, 1) } else { rng.below(3) + 1 }
  Rule {
    target,
    outputs: List.filled_by(places, _ => draw_output(edit rng)),
    environments: draw_environments(edit rng, [0, 1, 1, 1, 2, 3]),
    exceptions: draw_environments(edit rng, [0, 0, 0, 1, 1, 2]),
    repeats: rng.chance(0.15),
  }
}

pub fn draw_rule(edit rng: Rng) -> Rule {
  loop {
    rule = draw_any_rule(edit rng)
    if rule.is_allowed() { return rule }
  }
}

pub fn Rule.keyword(self) -> Str {
  if @repeats { "repeat" } else { "change" }
}

test "a rule is refused exactly when the model refuses it" (seed: u64) {
  var rng = random.new(seed)
  top = "{draw_settings(edit rng).header()}language Old\n"
  for _ in 0..10 {
    rule = draw_any_rule(edit rng)
    is_read = (read_family("{top}change 1: {rule.written()}") succeeds)
    expect (rule.written(), is_read) == (rule.written(), rule.is_allowed())
  }
}

fn compare_rules(seed: u64, longest: Int) {
  var rng = random.new(seed)
  for _ in 0..10 {
    settings = draw_settings(edit rng)
    rule = draw_rule(edit rng)
    words = List.filled_by(if rule.repeats { 2 } else { 12 }, _ => draw_word(edit rng, longest))
    lines = words.map(word => "word {word.written()}: x\n").join("")
    change = "{rule.keyword()} 1: {rule.written()}"
    file = read_family("{settings.header()}language Old\n{lines}{change}")
    for index, entry in file.family.latest.entries {
      word = settings.pronounce(words[index])
      expected = settings.spell(rule.run(word, settings)) catch Stopped(_) { "?" }
      found =
        derive(file.family.latest, entry, [], none, file.inventory).outcome().spell(file.inventory)
      given = "{settings.spell(word)} by {change}, with {settings}"
      expect (given, found) == (given, expected)
    }
  }
}

test "rules do what the model's do" (seed: u64) { compare_rules(seed, longest: 8) }

// The program searches a long word for a star in another way.
test "rules do what the model's do in long words" (seed: u64) {
  set_time_limit(5m)
  compare_rules(seed, longest: 32)
}
