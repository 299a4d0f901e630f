// Works out where an environment may fit, for all the places in a word at once.
part of patterns

// For each gap of a word, whether one side of an environment may fit from there. If the side has no
// variables, that's certain.
data SideChart { may_fit: List<Bool>, is_certain: Bool }

data Chart { before: SideChart, after: SideChart }

spec fn Search.is_charted(self, terms: [Term], direction: Direction, chart: SideChart) -> Bool {
  chart.may_fit.size == @word.sounds.size + 1 and every from in 0..chart.may_fit.size {
    every full: Bindings {
      if any to: Size { @reaches(terms, direction, from, to, full) } {
        chart.may_fit[from]
      } else {
        not (chart.may_fit[from] and chart.is_certain)
      }
    }
  }
}

spec fn Search.is_chart_of(self, environment: Environment, chart: Chart) -> Bool {
  @is_charted(environment.before, :left, chart.before)
    and @is_charted(environment.after, :right, chart.after)
}

spec fn Search.are_charted(self, environments: [Environment], charts: [Chart]) -> Bool {
  charts.size == environments.size
    and every index, chart in charts { @is_chart_of(environments[index], chart) }
}

fn Search.chart(self, environment: Environment) -> Chart {
  claim @is_chart_of(environment, result)

  Chart {
    before: @chart_side(environment.before, :left),
    after: @chart_side(environment.after, :right),
  }
}

// Works in from the outermost term, for all gaps at once.
fn Search.chart_side(self, terms: [Term], direction: Direction) -> SideChart {
  claim @is_charted(terms, direction, result)

  var may_fit = List.filled(@word.sounds.size + 1, true), is_certain = true
  for index, term in reverse terms {
    invariant every from in 0..may_fit.size {
      every full: Bindings {
        if any to: Size { @reaches(terms, direction, from, to, full) } {
          any gap in 0..may_fit.size {
            may_fit[gap] and @reaches(terms[..index], direction, from, gap, full)
          }
        }
      }
    }

    invariant every from in 0..may_fit.size {
      every full: Bindings {
        every gap in 0..may_fit.size {
          if is_certain and may_fit[gap] and @reaches(terms[..index], direction, from, gap, full) {
            any to: Size { @reaches(terms, direction, from, to, full) }
          }
        }
      }
    }

    may_fit = @chart_term(term, direction, may_fit)
    if term.has_variables() { is_certain = false }
  }

  SideChart { may_fit, is_certain }
}

fn Term.has_variables(self) -> Bool {
  self is :one(item) | :optional(item) | :any_number(item) and not item.variables.is_empty()
}

// Marks the gaps from which the term leads to one that's marked in `ends`, if any sound will do for
// a variable.
fn Search.chart_term(self, term: Term, direction: Direction, ends: [Bool]) -> List<Bool> {
  proved require ends.size == @word.sounds.size + 1
  claim result.size == ends.size
  claim every from in 0..ends.size {
    every full: Bindings {
      if any to in 0..ends.size { ends[to] and @crosses(term, direction, from, to, full) } {
        result[from]
      } else {
        not result[from] or term.has_variables()
      }
    }
  }

  match term {
    :one(item) => List.filled_by(ends.size, gap => @steps_to(ends, item, direction, gap))
    :optional(item) =>
      List.filled_by(ends.size, gap => ends[gap] or @steps_to(ends, item, direction, gap))
    :any_number(item) => {
      var starts = copy ends
      for distance in 0..ends.size {
        // The gaps that are nearer to the word's edge are done, and the rest are as they were.
        invariant every from in 0..ends.size {
          if (if direction is :left { from } else { ends.size - 1 - from }) >= distance {
            starts[from] == ends[from]
          } else {
            every full: Bindings {
              if any to in 0..ends.size { ends[to] and @crosses(term, direction, from, to, full) } {
                starts[from]
              } else {
                not starts[from] or term.has_variables()
              }
            }
          }
        }

        gap = if direction is :left { distance } else { ends.size - 1 - distance }
        if @steps_to(starts, item, direction, gap) { starts[gap] = true }
      }

      starts
    }
    :word_edge => List.filled_by(ends.size, gap => ends[gap] and gap == @edge(direction))
    :syllable_break => List.filled_by(ends.size, gap => ends[gap] and @word.has_break_at(gap))
  }
}

// Returns whether the next sound from `gap` suits the item, and has a marked gap beyond it.
fn Search.steps_to(self, marks: [Bool], item: Item, direction: Direction, gap: Size) -> Bool {
  (at, beyond) = @next_sound(gap, direction) else return false
  marks[beyond] and @suits(item, at)
}
