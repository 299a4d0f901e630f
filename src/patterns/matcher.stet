// Matches a whole pattern, with the help of charts where they pay.
part of patterns

// Tries one pattern at any place in one word.
pub type Matcher { pattern: read Pattern, search: Search, charts: Charts? }
  claim if @charts is some(charts) {
    @search.are_charted(@pattern.environments, charts.environments)
      and @search.are_charted(@pattern.exceptions, charts.exceptions)
  }

// Has a chart for each of a pattern's environments and exceptions.
data Charts { environments: List<Chart>, exceptions: List<Chart> }

// A word with fewer sounds than this is quicker to search without charts.
const long_word = 16

// Following a star afresh from each place would take the square of the word's length, and a rule
// that never settles can make every word long.
pub inline fn Pattern.matcher(self, word: Word, inventory: Inventory) -> Matcher {
  claim identical(result.pattern, self) and identical(result.search, Search { word, inventory })

  search = Search { word, inventory }
  if word.sounds.size < long_word or not (has_star(@environments) or has_star(@exceptions)) {
    return Matcher { pattern: self, search, charts: none }
  }

  charts = Charts {
    environments: @environments.map(each => search.chart(each)),
    exceptions: @exceptions.map(each => search.chart(each)),
  }

  Matcher { pattern: self, search, charts }
}

fn has_star(environments: [Environment]) -> Bool {
  environments.any(each => {
    each.before.any(term => term is :any_number(_))
      or each.after.any(term => term is :any_number(_))
  })
}

// Returns what the variables stand for, if the target begins at `start`. Where an environment fits
// in several ways, the one that takes the fewest sounds next to the target wins.
pub fn Matcher.match_at(self, start: Size) -> Bindings? {
  claim if result is not none { start + @pattern.target.size <= @search.word.sounds.size }

  // With one value for each variable, the target and an environment fit. No exception does,
  // whatever its other variables stand for.
  claim if result is some(bindings) { @pattern.holds(@search, start, bindings) }
  claim if result is some(bindings) {
    every full: Bindings {
      if extends(full, bindings) { not @pattern.is_excepted(@search, start, full) }
    }
  }

  // A place where they fit is only passed over if an exception can fit along with them.
  claim if result is none and any full: Bindings { @pattern.holds(@search, start, full) } {
    any full: Bindings {
      @pattern.holds(@search, start, full) and @pattern.is_excepted(@search, start, full)
    }
  }

  end = start + @pattern.target.size
  if end > @search.word.sounds.size { return none }

  // Most places fail on their first sound, which is quicker to see before anything is bound.
  if @pattern.target.first() is some(item) and not @search.suits(item, start) { return none }
  var bindings: Bindings = []
  for offset, item in @pattern.target {
    invariant every full: Bindings {
      extends(full, bindings)
        == every done in 0..offset { @search.describes(@pattern.target[done], start + done, full) }
    }

    bindings = try @search.bind(item, start + offset, bindings)
  }

  spec is_blocked = any full: Bindings {
    @pattern.holds(@search, start, full) and @pattern.is_excepted(@search, start, full)
  }

  for which, environment in @pattern.environments {
    chart = @charts?.environments[which]
    for index, fit in @search.fits(environment, chart, start, end, bindings) {
      invariant index == 0 or is_blocked

      if not @fits_an_exception(start, end, fit) { return fit }
    }
  }

  none
}

fn Matcher.fits_an_exception(self, start: Size, end: Size, bindings: Bindings) -> Bool {
  proved require start <= end <= @search.word.sounds.size
  claim result == any full: Bindings {
    extends(full, bindings)
      and any each in @pattern.exceptions { @search.surrounds(each, start, end, full) }
  }

  for which, exception in @pattern.exceptions {
    chart = @charts?.exceptions[which]
    if not @search.fits(exception, chart, start, end, bindings).is_empty() { return true }
  }

  false
}

// Returns the bindings for each way in which the environment surrounds start..end.
inline fn Search.fits(
  self,
  environment: Environment,
  chart: read Chart?,
  start: Size,
  end: Size,
  bindings: Bindings,
) -> List<Bindings> {
  proved require start <= end <= @word.sounds.size
  proved require if chart is some(known) { @is_chart_of(environment, known) }
  claim every full: Bindings {
    (any fit in result { extends(full, fit) })
      == (extends(full, bindings) and @surrounds(environment, start, end, full))
  }

  claim every fit in result {
    extends(fit, bindings) and @surrounds(environment, start, end, fit)
  }

  known =
    chart else return @follow_both(environment.before, environment.after, start, end, bindings)
  if not known.before.may_fit[start] or not known.after.may_fit[end] { return [] }

  // A side that's certain is now known to fit. It has no variables, so following it could neither
  // add a binding nor rule one out, and it's safe to leave out its terms.
  if known.before.is_certain and known.after.is_certain { return [bindings] }
  before: [Term] = if known.before.is_certain { [] } else { environment.before }
  after: [Term] = if known.after.is_certain { [] } else { environment.after }
  @follow_both(before, after, start, end, bindings)
}
