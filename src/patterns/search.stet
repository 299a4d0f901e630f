// Finds the ways in which an environment fits, by following its terms outward from the target.
part of patterns

// How far one way of matching has got. `gap` is the position before the sound with that index.
data Progress { gap: Size, bindings: Bindings }

// Whether one of the ways ends at `gap`, and agrees with `full`.
spec fn leads_to(ways: [Progress], gap: Int, full: Bindings) -> Bool {
  any way in ways { way.gap == gap and extends(full, way.bindings) }
}

// Returns the bindings for each way in which both sides fit around start..end.
fn Search.follow_both(
  self,
  before: [Term],
  after: [Term],
  start: Size,
  end: Size,
  bindings: Bindings,
) -> List<Bindings> {
  proved require start <= end <= @word.sounds.size
  claim every full: Bindings {
    (any fit in result { extends(full, fit) })
      == (extends(full, bindings)
        and any to: Size { @reaches(before, :left, start, to, full) }
        and any to: Size { @reaches(after, :right, end, to, full) })
  }

  var all = List<Bindings>()
  lefts = @follow(before, :left, Progress { gap: start, bindings })
  for done, left in lefts {
    invariant every full: Bindings {
      (any fit in all { extends(full, fit) })
        == (any each in lefts[..done] { extends(full, each.bindings) }
          and any to: Size { @reaches(after, :right, end, to, full) })
    }

    rights = @follow(after, :right, Progress { gap: end, bindings: left.bindings })
    prove every full: Bindings {
      (any right in rights { extends(full, right.bindings) })
        == (extends(full, left.bindings)
          and any to: Size { @reaches(after, :right, end, to, full) })
    } by {
      prove every right in rights {
        if extends(full, right.bindings) { leads_to(rights, right.gap, full) }
      }
    }

    all.append(rights.map(right => right.bindings))
  }

  prove every full: Bindings {
    (any left in lefts { extends(full, left.bindings) })
      == (extends(full, bindings) and any to: Size { @reaches(before, :left, start, to, full) })
  } by {
    prove every left in lefts {
      if extends(full, left.bindings) { leads_to(lefts, left.gap, full) }
    }
  }

  all
}

// Follows all the ways to match at once, and merges those that meet. Backtracking would take
// exponential time on a row of optional terms.
fn Search.follow(self, terms: [Term], direction: Direction, take from: Progress) -> List<Progress> {
  proved require from.gap <= @word.sounds.size
  claim every way in result { way.gap <= @word.sounds.size }
  claim every full: Bindings {
    every to: Size {
      leads_to(result, to, full)
        == (extends(full, (old from).bindings)
          and @reaches(terms, direction, (old from).gap, to, full))
    }
  }

  var ways: List<Progress> = [from]
  for index, term in terms {
    invariant every way in ways { way.gap <= @word.sounds.size }
    invariant every full: Bindings {
      every to: Size {
        leads_to(ways, to, full)
          == (extends(full, (old from).bindings)
            and @reaches(terms[..index], direction, (old from).gap, to, full))
      }
    }

    var next = List<Progress>()
    for done, way in ways {
      invariant every each in next { each.gap <= @word.sounds.size }
      invariant every full: Bindings {
        every to: Size {
          leads_to(next, to, full) == any each in ways[..done] {
            extends(full, each.bindings) and @crosses(term, direction, each.gap, to, full)
          }
        }
      }

      // If a star leads here from the way before, it has already gone on from here too.
      if term is :any_number(item) and done > 0 and @step(item, direction, ways[done - 1]) == way {
        continue
      }

      @advance(term, direction, way, edit next)
    }

    ways = if ways.size > 1 { Set.of(next).keys() } else { next }
  }

  ways
}

// Adds each way to get past `term`, the shortest first.
fn Search.advance(
  self,
  term: Term,
  direction: Direction,
  way: Progress,
  edit ways: List<Progress>,
) {
  proved require way.gap <= @word.sounds.size
  proved require every each in ways { each.gap <= @word.sounds.size }
  claim every each in ways { each.gap <= @word.sounds.size }
  claim every full: Bindings {
    every to: Size {
      leads_to(ways, to, full)
        == (leads_to(old ways, to, full)
          or (extends(full, way.bindings) and @crosses(term, direction, way.gap, to, full)))
    }
  }

  match term {
    :one(item) => if @step(item, direction, way) is some(further) { ways.push(further) }
    :optional(item) => {
      ways.push(way)
      if @step(item, direction, way) is some(further) { ways.push(further) }
    }
    :any_number(item) => {
      ways.push(way)
      while @step(item, direction, ways[ways.size - 1]) is some(further) {
        spec last = ways[ways.size - 1]

        // The last way is the furthest out, and there's a way to each gap as far as that.
        invariant if direction is :left { last.gap <= way.gap } else { last.gap >= way.gap }
        invariant every full: Bindings {
          extends(full, last.bindings)
            == (extends(full, way.bindings) and @crosses(term, direction, way.gap, last.gap, full))
        }

        invariant every full: Bindings {
          every to: Size {
            leads_to(ways, to, full)
              == (leads_to(old ways, to, full)
                or (extends(full, way.bindings)
                  and @crosses(term, direction, way.gap, to, full)
                  and min(way.gap, last.gap) <= to <= max(way.gap, last.gap)))
          }
        }

        ways.push(further)
      }
    }
    :word_edge => if way.gap == @edge(direction) { ways.push(way) }
    :syllable_break => if @word.has_break_at(way.gap) { ways.push(way) }
  }
}

fn Search.edge(self, direction: Direction) -> Size {
  if direction is :left { 0 } else { @word.sounds.size }
}

// Returns the position of the next sound from a gap, and the gap beyond it, unless the word ends.
inline fn Search.next_sound(self, gap: Size, direction: Direction) -> (Size, Size)? {
  match direction {
    :left => if gap > 0 { (gap - 1, gap - 1) } else { none }
    :right => if gap < @word.sounds.size { (gap, gap + 1) } else { none }
  }
}

fn Search.step(self, item: Item, direction: Direction, way: Progress) -> Progress? {
  (at, gap) = try @next_sound(way.gap, direction)
  Progress { gap, bindings: try @bind(item, at, way.bindings) }
}

// Returns whether the item describes the sound at `at`, but for its variables.
inline fn Search.suits(self, item: Item, at: Size) -> Bool {
  item.sounds.has(@word.sounds[at])
    and item.positions.all(((position, holds)) => @word.is_in(at, position) == holds)
}

// If the item describes the sound at `at`, returns the bindings with its variables added.
fn Search.bind(self, item: Item, at: Size, bindings: Bindings) -> Bindings? {
  claim every full: Bindings {
    (result is some(more) and extends(full, more))
      == (extends(full, bindings) and @describes(item, at, full))
  }

  if not @suits(item, at) { return none }
  sound = @word.sounds[at]
  var extended = copy bindings
  for variable in item.variables {
    found = match variable {
      :sound(_) => sound
      :value_of(feature) => @inventory.sounds[sound].choices[feature]
    }

    if bound_to(extended, variable) is some(earlier) {
      if earlier != found { return none }
    } else {
      extended.push((variable, found))
    }
  }

  extended
}
