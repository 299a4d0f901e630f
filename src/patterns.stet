// What a rule looks for in a word.
import bitset { BitSet }
import ./sounds { Inventory }
import ./words { Position, Word }

// Stands for the same thing wherever it appears in a rule. `$1` is a sound, and `@place` is a value
// of the feature with this index.
pub type Variable = sound(Text) | value_of(Size)

// Describes one sound of a word. Each position comes with whether the sound has to be in it.
pub data Item {
  sounds: BitSet,
  positions: List<(Position, Bool)> = [],
  variables: List<Variable> = [],
}

pub type Term = one(Item) | optional(Item) | any_number(Item) | word_edge | syllable_break

// Both sides are listed outward from the target, so `before` is the reverse of what was written.
pub data Environment { before: List<Term> = [], after: List<Term> = [] }

// The target has to be in one of the environments, and in none of the exceptions.
pub data Pattern {
  target: List<Item>,
  environments: List<Environment>,
  exceptions: List<Environment>,
}

// What each variable stands for: a SoundId, or a feature's choice.
pub type Bindings = List<(Variable, Size)>

pub fn bound_to(bindings: Bindings, variable: Variable) -> Size? {
  (try bindings.first_where(binding => binding.0 == variable)).1
}

// Whether `full` gives every variable that's in `part` the same value.
spec fn extends(full: Bindings, part: Bindings) -> Bool {
  every variable: Variable {
    if bound_to(part, variable) is some(value) { bound_to(full, variable) == value }
  }
}

// Returns whether every match gives the variable a value.
pub fn Pattern.always_binds(self, variable: Variable) -> Bool {
  @target.any(item => item.variables.has(variable)) or @environments.all(environment => {
    (environment.before + environment.after).any(
      term => term is :one(item) and item.variables.has(variable)
    )
  })
}

// Tries one pattern at any place in one word. Unless the lists are empty, they have a chart for
// each of the pattern's environments and exceptions.
pub type Matcher {
  pattern: read Pattern,
  search: Search,
  environment_charts: List<Chart>,
  exception_charts: List<Chart>,
}
  claim @search.are_charted(@pattern.environments, @environment_charts)
  claim @search.are_charted(@pattern.exceptions, @exception_charts)

// A word with fewer sounds than this is quicker to search without charts.
const long_word = 16

// Following a star afresh from each place would take the square of the word's length, and a rule
// that never settles can make every word long.
pub inline fn Pattern.matcher(self, word: Word, inventory: Inventory) -> Matcher {
  claim identical(result.pattern, self) and identical(result.search, Search { word, inventory })

  search = Search { word, inventory }
  if word.sounds.size < long_word or not (has_star(@environments) or has_star(@exceptions)) {
    return Matcher { pattern: self, search, environment_charts: [], exception_charts: [] }
  }

  Matcher {
    pattern: self,
    search,
    environment_charts: @environments.map(each => search.chart(each)),
    exception_charts: @exceptions.map(each => search.chart(each)),
  }
}

fn has_star(environments: [Environment]) -> Bool {
  environments.any(each => {
    each.before.any(term => term is :any_number(_))
      or each.after.any(term => term is :any_number(_))
  })
}

// Returns what the variables stand for, if the target begins at `start`. Where an environment fits
// in several ways, the one that takes the fewest sounds next to the target wins.
pub fn Matcher.match_at(self, start: Size) -> Bindings? {
  claim if result is not none { start + @pattern.target.size <= @search.word.sounds.size }

  // With one value for each variable, the target and an environment fit. No exception does,
  // whatever its other variables stand for.
  claim if result is some(bindings) { @pattern.holds(@search, start, bindings) }
  claim if result is some(bindings) {
    every full: Bindings {
      if extends(full, bindings) { not @pattern.is_excepted(@search, start, full) }
    }
  }

  // A place where they fit is only passed over if an exception can fit along with them.
  claim if result is none and any full: Bindings { @pattern.holds(@search, start, full) } {
    any full: Bindings {
      @pattern.holds(@search, start, full) and @pattern.is_excepted(@search, start, full)
    }
  }

  end = start + @pattern.target.size
  if end > @search.word.sounds.size { return none }

  // Most places fail on their first sound, which is quicker to see before anything is bound.
  if @pattern.target.first() is some(item) and not @search.suits(item, start) { return none }
  var bindings: Bindings = []
  for offset, item in @pattern.target {
    invariant every full: Bindings {
      extends(full, bindings)
        == every done in 0..offset { @search.describes(@pattern.target[done], start + done, full) }
    }

    bindings = try @search.bind(item, start + offset, bindings)
  }

  spec is_blocked = any full: Bindings {
    @pattern.holds(@search, start, full) and @pattern.is_excepted(@search, start, full)
  }

  for which, environment in @pattern.environments {
    chart = @environment_charts.get(which)
    for index, fit in @search.fits(environment, chart, start, end, bindings) {
      invariant index == 0 or is_blocked

      if not @search.fits_any(@pattern.exceptions, @exception_charts, start, end, fit) {
        return fit
      }
    }
  }

  none
}

type Search { word: read Word, inventory: read Inventory }
type Direction = left | right

// The spec functions from here to `crosses` say what a match is, once each variable has a value.

spec fn Pattern.holds(self, search: Search, start: Int, full: Bindings) -> Bool {
  start + @target.size <= search.word.sounds.size
    and every offset, item in @target { search.describes(item, start + offset, full) }
    and any each in @environments { search.surrounds(each, start, start + @target.size, full) }
}

spec fn Pattern.is_excepted(self, search: Search, start: Int, full: Bindings) -> Bool {
  any each in @exceptions { search.surrounds(each, start, start + @target.size, full) }
}

spec fn Search.describes(self, item: Item, at: Int, full: Bindings) -> Bool {
  sound = @word.sounds.get(at) else return false
  item.sounds.has(sound)
    and every (position, holds) in item.positions { @word.is_in(at, position) == holds }
    and every variable in item.variables {
      bound_to(full, variable) is some(value) and match variable {
        :sound(_) => value == sound
        :value_of(feature) =>
          @inventory.sounds.get(sound) is some(declared) and declared.choices.get(feature) == value
      }
    }
}

spec fn Search.surrounds(
  self,
  environment: Environment,
  start: Int,
  end: Int,
  full: Bindings,
) -> Bool {
  any to: Size { @reaches(environment.before, :left, start, to, full) }
    and any to: Size { @reaches(environment.after, :right, end, to, full) }
}

// Whether the terms, one after another, take just the sounds between two gaps.
spec fn Search.reaches(
  self,
  terms: [Term],
  direction: Direction,
  from: Int,
  to: Int,
  full: Bindings,
) -> Bool {
  claim if result and 0 <= from <= @word.sounds.size { 0 <= to <= @word.sounds.size }

  last = terms.last() else return from == to
  any gap: Size {
    @reaches(terms[..terms.size - 1], direction, from, gap, full)
      and @crosses(last, direction, gap, to, full)
  }
}

spec fn Search.crosses(
  self,
  term: Term,
  direction: Direction,
  from: Int,
  to: Int,
  full: Bindings,
) -> Bool {
  (low, high) = if direction is :left { (to, from) } else { (from, to) }
  match term {
    :one(item) => high == low + 1 and @describes(item, low, full)
    :optional(item) => high == low or (high == low + 1 and @describes(item, low, full))
    :any_number(item) => low <= high and every at in low..high { @describes(item, at, full) }
    :word_edge => from == to and to == if direction is :left { 0 } else { @word.sounds.size }
    :syllable_break => from == to and 0 <= to <= @word.sounds.size and @word.has_break_at(to)
  }
}

// How far one way of matching has got. `gap` is the position before the sound with that index.
data Progress { gap: Size, bindings: Bindings }

// Whether one of the ways ends at `gap`, and agrees with `full`.
spec fn leads_to(ways: [Progress], gap: Int, full: Bindings) -> Bool {
  any way in ways { way.gap == gap and extends(full, way.bindings) }
}

// For each gap of a word, whether one side of an environment may fit from there. If the side has no
// variables, that's certain.
data SideChart { may_fit: List<Bool>, is_certain: Bool }

data Chart { before: SideChart, after: SideChart }

spec fn Search.is_charted(self, terms: [Term], direction: Direction, chart: SideChart) -> Bool {
  chart.may_fit.size == @word.sounds.size + 1 and every from in 0..chart.may_fit.size {
    every full: Bindings {
      if any to: Size { @reaches(terms, direction, from, to, full) } {
        chart.may_fit[from]
      } else {
        not (chart.may_fit[from] and chart.is_certain)
      }
    }
  }
}

spec fn Search.is_chart_of(self, environment: Environment, chart: Chart) -> Bool {
  @is_charted(environment.before, :left, chart.before)
    and @is_charted(environment.after, :right, chart.after)
}

spec fn Search.are_charted(self, environments: [Environment], charts: [Chart]) -> Bool {
  charts.size <= environments.size
    and every index, chart in charts { @is_chart_of(environments[index], chart) }
}

fn Search.chart(self, environment: Environment) -> Chart {
  claim @is_chart_of(environment, result)

  Chart {
    before: @chart_side(environment.before, :left),
    after: @chart_side(environment.after, :right),
  }
}

// Works in from the outermost term, for all gaps at once.
fn Search.chart_side(self, terms: [Term], direction: Direction) -> SideChart {
  claim @is_charted(terms, direction, result)

  var may_fit = List.filled(@word.sounds.size + 1, true), is_certain = true
  for index, term in reverse terms {
    invariant every from in 0..may_fit.size {
      every full: Bindings {
        if any to: Size { @reaches(terms, direction, from, to, full) } {
          any gap in 0..may_fit.size {
            may_fit[gap] and @reaches(terms[..index], direction, from, gap, full)
          }
        }
      }
    }

    invariant every from in 0..may_fit.size {
      every full: Bindings {
        every gap in 0..may_fit.size {
          if is_certain and may_fit[gap] and @reaches(terms[..index], direction, from, gap, full) {
            any to: Size { @reaches(terms, direction, from, to, full) }
          }
        }
      }
    }

    may_fit = @chart_term(term, direction, may_fit)
    if term.has_variables() { is_certain = false }
  }

  SideChart { may_fit, is_certain }
}

fn Term.has_variables(self) -> Bool {
  self is :one(item) | :optional(item) | :any_number(item) and not item.variables.is_empty()
}

// Marks the gaps from which the term leads to one that's marked in `ends`, if any sound will do for
// a variable.
fn Search.chart_term(self, term: Term, direction: Direction, ends: [Bool]) -> List<Bool> {
  proved require ends.size == @word.sounds.size + 1
  claim result.size == ends.size
  claim every from in 0..ends.size {
    every full: Bindings {
      if any to in 0..ends.size { ends[to] and @crosses(term, direction, from, to, full) } {
        result[from]
      } else {
        not result[from] or term.has_variables()
      }
    }
  }

  match term {
    :one(item) => List.filled_by(ends.size, gap => @steps_to(ends, item, direction, gap))
    :optional(item) =>
      List.filled_by(ends.size, gap => ends[gap] or @steps_to(ends, item, direction, gap))
    :any_number(item) => {
      var starts = copy ends
      for distance in 0..ends.size {
        // The gaps that are nearer to the word's edge are done, and the rest are as they were.
        invariant every from in 0..ends.size {
          if (if direction is :left { from } else { ends.size - 1 - from }) >= distance {
            starts[from] == ends[from]
          } else {
            every full: Bindings {
              if any to in 0..ends.size { ends[to] and @crosses(term, direction, from, to, full) } {
                starts[from]
              } else {
                not starts[from] or term.has_variables()
              }
            }
          }
        }

        gap = if direction is :left { distance } else { ends.size - 1 - distance }
        if @steps_to(starts, item, direction, gap) { starts[gap] = true }
      }

      starts
    }
    :word_edge => List.filled_by(ends.size, gap => ends[gap] and gap == @edge(direction))
    :syllable_break => List.filled_by(ends.size, gap => ends[gap] and @word.has_break_at(gap))
  }
}

// Returns whether the next sound from `gap` suits the item, and has a marked gap beyond it.
fn Search.steps_to(self, marks: [Bool], item: Item, direction: Direction, gap: Size) -> Bool {
  if gap == @edge(direction) { return false }
  (at, beyond) = if direction is :left { (gap - 1, gap - 1) } else { (gap, gap + 1) }
  marks[beyond] and @suits(item, at)
}

// Returns the bindings for each way in which the environment surrounds start..end.
inline fn Search.fits(
  self,
  environment: Environment,
  chart: read Chart?,
  start: Size,
  end: Size,
  bindings: Bindings,
) -> List<Bindings> {
  proved require start <= end <= @word.sounds.size
  proved require if chart is some(known) { @is_chart_of(environment, known) }
  claim every full: Bindings {
    (any fit in result { extends(full, fit) })
      == (extends(full, bindings) and @surrounds(environment, start, end, full))
  }

  claim every fit in result {
    extends(fit, bindings) and @surrounds(environment, start, end, fit)
  }

  known =
    chart else return @follow_both(environment.before, environment.after, start, end, bindings)
  if not known.before.may_fit[start] or not known.after.may_fit[end] { return [] }
  if known.before.is_certain and known.after.is_certain { return [bindings] }
  before = if known.before.is_certain { environment.before[..0] } else { environment.before[..] }
  after = if known.after.is_certain { environment.after[..0] } else { environment.after[..] }
  @follow_both(before, after, start, end, bindings)
}

fn Search.follow_both(
  self,
  before: [Term],
  after: [Term],
  start: Size,
  end: Size,
  bindings: Bindings,
) -> List<Bindings> {
  proved require start <= end <= @word.sounds.size
  claim every full: Bindings {
    (any fit in result { extends(full, fit) })
      == (extends(full, bindings)
        and any to: Size { @reaches(before, :left, start, to, full) }
        and any to: Size { @reaches(after, :right, end, to, full) })
  }

  var all = List<Bindings>()
  lefts = @follow(before, :left, Progress { gap: start, bindings })
  for done, left in lefts {
    invariant every full: Bindings {
      (any fit in all { extends(full, fit) })
        == (any each in lefts[..done] { extends(full, each.bindings) }
          and any to: Size { @reaches(after, :right, end, to, full) })
    }

    rights = @follow(after, :right, Progress { gap: end, bindings: left.bindings })
    prove every full: Bindings {
      (any right in rights { extends(full, right.bindings) })
        == (extends(full, left.bindings)
          and any to: Size { @reaches(after, :right, end, to, full) })
    } by {
      prove every right in rights {
        if extends(full, right.bindings) { leads_to(rights, right.gap, full) }
      }
    }

    all.append(rights.map(right => right.bindings))
  }

  prove every full: Bindings {
    (any left in lefts { extends(full, left.bindings) })
      == (extends(full, bindings) and any to: Size { @reaches(before, :left, start, to, full) })
  } by {
    prove every left in lefts {
      if extends(full, left.bindings) { leads_to(lefts, left.gap, full) }
    }
  }

  all
}

fn Search.fits_any(
  self,
  environments: [Environment],
  charts: [Chart],
  start: Size,
  end: Size,
  bindings: Bindings,
) -> Bool {
  proved require start <= end <= @word.sounds.size, @are_charted(environments, charts)
  claim result == any full: Bindings {
    extends(full, bindings) and any each in environments { @surrounds(each, start, end, full) }
  }

  for index, environment in environments {
    if not @fits(environment, charts.get(index), start, end, bindings).is_empty() { return true }
  }

  false
}

// Follows all the ways to match at once, and merges those that meet. Backtracking would take
// exponential time on a row of optional terms.
fn Search.follow(self, terms: [Term], direction: Direction, take from: Progress) -> List<Progress> {
  proved require from.gap <= @word.sounds.size
  claim every way in result { way.gap <= @word.sounds.size }
  claim every full: Bindings {
    every to: Size {
      leads_to(result, to, full)
        == (extends(full, (old from).bindings)
          and @reaches(terms, direction, (old from).gap, to, full))
    }
  }

  var ways: List<Progress> = [from]
  for index, term in terms {
    invariant every way in ways { way.gap <= @word.sounds.size }
    invariant every full: Bindings {
      every to: Size {
        leads_to(ways, to, full)
          == (extends(full, (old from).bindings)
            and @reaches(terms[..index], direction, (old from).gap, to, full))
      }
    }

    var next = List<Progress>()
    for done, way in ways {
      invariant every each in next { each.gap <= @word.sounds.size }
      invariant every full: Bindings {
        every to: Size {
          leads_to(next, to, full) == any each in ways[..done] {
            extends(full, each.bindings) and @crosses(term, direction, each.gap, to, full)
          }
        }
      }

      // If a star leads here from the way before, it has already gone on from here too.
      if term is :any_number(item) and done > 0 and @step(item, direction, ways[done - 1]) == way {
        continue
      }

      @advance(term, direction, way, edit next)
    }

    ways = if ways.size > 1 { Set.of(next).keys() } else { next }
  }

  ways
}

// Adds each way to get past `term`, the shortest first.
fn Search.advance(
  self,
  term: Term,
  direction: Direction,
  way: Progress,
  edit ways: List<Progress>,
) {
  proved require way.gap <= @word.sounds.size
  proved require every each in ways { each.gap <= @word.sounds.size }
  claim every each in ways { each.gap <= @word.sounds.size }
  claim every full: Bindings {
    every to: Size {
      leads_to(ways, to, full)
        == (leads_to(old ways, to, full)
          or (extends(full, way.bindings) and @crosses(term, direction, way.gap, to, full)))
    }
  }

  match term {
    :one(item) => if @step(item, direction, way) is some(further) { ways.push(further) }
    :optional(item) => {
      ways.push(way)
      if @step(item, direction, way) is some(further) { ways.push(further) }
    }
    :any_number(item) => {
      ways.push(way)
      while @step(item, direction, ways[ways.size - 1]) is some(further) {
        spec last = ways[ways.size - 1]

        // The last way is the furthest out, and there's a way to each gap as far as that.
        invariant if direction is :left { last.gap <= way.gap } else { last.gap >= way.gap }
        invariant every full: Bindings {
          extends(full, last.bindings)
            == (extends(full, way.bindings) and @crosses(term, direction, way.gap, last.gap, full))
        }

        invariant every full: Bindings {
          every to: Size {
            leads_to(ways, to, full)
              == (leads_to(old ways, to, full)
                or (extends(full, way.bindings)
                  and @crosses(term, direction, way.gap, to, full)
                  and min(way.gap, last.gap) <= to <= max(way.gap, last.gap)))
          }
        }

        ways.push(further)
      }
    }
    :word_edge => if way.gap == @edge(direction) { ways.push(way) }
    :syllable_break => if @word.has_break_at(way.gap) { ways.push(way) }
  }
}

fn Search.edge(self, direction: Direction) -> Size {
  if direction is :left { 0 } else { @word.sounds.size }
}

fn Search.step(self, item: Item, direction: Direction, way: Progress) -> Progress? {
  if way.gap == @edge(direction) { return none }
  (at, gap) = if direction is :left { (way.gap - 1, way.gap - 1) } else { (way.gap, way.gap + 1) }
  Progress { gap, bindings: try @bind(item, at, way.bindings) }
}

// Returns whether the item describes the sound at `at`, but for its variables.
inline fn Search.suits(self, item: Item, at: Size) -> Bool {
  item.sounds.has(@word.sounds[at])
    and item.positions.all(((position, holds)) => @word.is_in(at, position) == holds)
}

// If the item describes the sound at `at`, returns the bindings with its variables added.
fn Search.bind(self, item: Item, at: Size, bindings: Bindings) -> Bindings? {
  claim every full: Bindings {
    (result is some(more) and extends(full, more))
      == (extends(full, bindings) and @describes(item, at, full))
  }

  if not @suits(item, at) { return none }
  sound = @word.sounds[at]
  var extended = copy bindings
  for variable in item.variables {
    found = match variable {
      :sound(_) => sound
      :value_of(feature) => @inventory.sounds[sound].choices[feature]
    }

    if bound_to(extended, variable) is some(earlier) {
      if earlier != found { return none }
    } else {
      extended.push((variable, found))
    }
  }

  extended
}
