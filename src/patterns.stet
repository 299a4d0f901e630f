// What a rule looks for in a word.
import bitset { BitSet }
import ./sounds { Inventory }
import ./words { Position, Word }

// Stands for the same thing wherever it appears in a rule. `$1` is a sound, and `@place` is a value
// of the feature with this index.
pub type Variable = sound(Text) | value_of(Size)

// Describes one sound of a word. Each position comes with whether the sound has to be in it.
pub data Item {
  sounds: BitSet,
  positions: List<(Position, Bool)> = [],
  variables: List<Variable> = [],
}

pub type Term = one(Item) | optional(Item) | any_number(Item) | word_edge | syllable_break

// Both sides are listed outward from the target, so `before` is the reverse of what was written.
pub data Environment { before: List<Term> = [], after: List<Term> = [] }

// The target has to be in one of the environments, and in none of the exceptions.
pub data Pattern {
  target: List<Item>,
  environments: List<Environment>,
  exceptions: List<Environment>,
}

// What each variable stands for: a SoundId, or a feature's choice.
pub type Bindings = List<(Variable, Size)>

pub fn bound_to(bindings: Bindings, variable: Variable) -> Size? {
  (try bindings.first_where(binding => binding.0 == variable)).1
}

// Returns whether every match gives the variable a value.
pub fn Pattern.always_binds(self, variable: Variable) -> Bool {
  @target.any(item => item.variables.has(variable)) or @environments.all(environment => {
    (environment.before + environment.after).any(
      term => term is :one(item) and item.variables.has(variable)
    )
  })
}

// Returns what the variables stand for, if the target begins at `start`. Where an environment fits
// in several ways, the one that takes the fewest sounds next to the target wins.
pub fn Pattern.match_at(self, word: Word, start: Size, inventory: Inventory) -> Bindings? {
  claim if result is not none { start + @target.size <= word.sounds.size }

  end = start + @target.size
  if end > word.sounds.size { return none }
  search = Search { word, inventory }
  var bindings: Bindings = []
  for offset, item in @target { bindings = try search.bind(item, start + offset, bindings) }

  for environment in @environments {
    for fit in search.fits(environment, start, end, bindings) {
      if @exceptions.all(exception => search.fits(exception, start, end, fit).is_empty()) {
        return fit
      }
    }
  }

  none
}

type Search { word: read Word, inventory: read Inventory }
type Direction = left | right

// How far one way of matching has got. `gap` is the position before the sound with that index.
data Progress { gap: Size, bindings: Bindings }

// Returns the bindings for each way in which the environment surrounds start..end.
fn Search.fits(
  self,
  environment: Environment,
  start: Size,
  end: Size,
  bindings: Bindings,
) -> List<Bindings> {
  @follow(environment.before, :left, Progress { gap: start, bindings }).flat_map(left => {
    @follow(environment.after, :right, Progress { gap: end, bindings: left.bindings })
      .map(right => right.bindings)
  })
}

// Follows all the ways to match at once, and merges those that meet. Backtracking would take
// exponential time on a row of optional terms.
fn Search.follow(self, terms: [Term], direction: Direction, take from: Progress) -> List<Progress> {
  var ways: List<Progress> = [from]
  for term in terms {
    var next = List<Progress>()
    for way in ways { @advance(term, direction, way, edit next) }
    ways = if ways.size > 1 { Set.of(next).keys() } else { next }
  }

  ways
}

// Adds each way to get past `term`, the shortest first.
fn Search.advance(
  self,
  term: Term,
  direction: Direction,
  way: Progress,
  edit ways: List<Progress>,
) {
  match term {
    :one(item) => if @step(item, direction, way) is some(further) { ways.push(further) }
    :optional(item) => {
      ways.push(way)
      if @step(item, direction, way) is some(further) { ways.push(further) }
    }
    :any_number(item) => {
      ways.push(way)
      while @step(item, direction, ways[ways.size - 1]) is some(further) { ways.push(further) }
    }
    :word_edge => if way.gap == @edge(direction) { ways.push(way) }
    :syllable_break => if @word.has_break_at(way.gap) { ways.push(way) }
  }
}

fn Search.edge(self, direction: Direction) -> Size {
  if direction is :left { 0 } else { @word.sounds.size }
}

fn Search.step(self, item: Item, direction: Direction, way: Progress) -> Progress? {
  if way.gap == @edge(direction) { return none }
  (at, gap) = if direction is :left { (way.gap - 1, way.gap - 1) } else { (way.gap, way.gap + 1) }
  Progress { gap, bindings: try @bind(item, at, way.bindings) }
}

// If the item describes the sound at `at`, returns the bindings with its variables added.
fn Search.bind(self, item: Item, at: Size, bindings: Bindings) -> Bindings? {
  sound = @word.sounds[at]
  if not item.sounds.has(sound) { return none }
  if item.positions.any(((position, holds)) => @word.is_in(at, position) != holds) { return none }

  var extended = copy bindings
  for variable in item.variables {
    found = match variable {
      :sound(_) => sound
      :value_of(feature) => @inventory.sounds[sound].choices[feature]
    }

    if bound_to(extended, variable) is some(earlier) {
      if earlier != found { return none }
    } else {
      extended.push((variable, found))
    }
  }

  extended
}
