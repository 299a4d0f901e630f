// What a match is, once each variable has a value. None of these functions runs.
part of patterns

// The word that's searched, and what its sounds are.
type Search { word: read Word, inventory: read Inventory }

type Direction = left | right

// Whether `full` gives every variable that's in `part` the same value.
spec fn extends(full: Bindings, part: Bindings) -> Bool {
  every variable: Variable {
    if bound_to(part, variable) is some(value) { bound_to(full, variable) == value }
  }
}

spec fn Pattern.holds(self, search: Search, start: Int, full: Bindings) -> Bool {
  start + @target.size <= search.word.sounds.size
    and every offset, item in @target { search.describes(item, start + offset, full) }
    and any each in @environments { search.surrounds(each, start, start + @target.size, full) }
}

spec fn Pattern.is_excepted(self, search: Search, start: Int, full: Bindings) -> Bool {
  any each in @exceptions { search.surrounds(each, start, start + @target.size, full) }
}

spec fn Search.describes(self, item: Item, at: Int, full: Bindings) -> Bool {
  sound = @word.sounds.get(at) else return false
  item.sounds.has(sound)
    and every (position, holds) in item.positions { @word.is_in(at, position) == holds }
    and every variable in item.variables {
      bound_to(full, variable) is some(value) and match variable {
        :sound(_) => value == sound
        :value_of(feature) =>
          @inventory.sounds.get(sound) is some(declared) and declared.choices.get(feature) == value
      }
    }
}

spec fn Search.surrounds(
  self,
  environment: Environment,
  start: Int,
  end: Int,
  full: Bindings,
) -> Bool {
  any to: Size { @reaches(environment.before, :left, start, to, full) }
    and any to: Size { @reaches(environment.after, :right, end, to, full) }
}

// Whether the terms, one after another, take just the sounds between two gaps.
spec fn Search.reaches(
  self,
  terms: [Term],
  direction: Direction,
  from: Int,
  to: Int,
  full: Bindings,
) -> Bool {
  claim if result and 0 <= from <= @word.sounds.size { 0 <= to <= @word.sounds.size }

  last = terms.last() else return from == to
  any gap: Size {
    @reaches(terms[..terms.size - 1], direction, from, gap, full)
      and @crosses(last, direction, gap, to, full)
  }
}

spec fn Search.crosses(
  self,
  term: Term,
  direction: Direction,
  from: Int,
  to: Int,
  full: Bindings,
) -> Bool {
  (low, high) = if direction is :left { (to, from) } else { (from, to) }
  match term {
    :one(item) => high == low + 1 and @describes(item, low, full)
    :optional(item) => high == low or (high == low + 1 and @describes(item, low, full))
    :any_number(item) => low <= high and every at in low..high { @describes(item, at, full) }
    :word_edge => from == to and to == if direction is :left { 0 } else { @word.sounds.size }
    :syllable_break => from == to and 0 <= to <= @word.sounds.size and @word.has_break_at(to)
  }
}
