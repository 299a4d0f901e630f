// What a rule looks for in a word. This file has the types, and its parts are best read in order:
// - matches says what a match is, for the claims.
// - search finds matches, by following an environment's terms.
// - charts spare it most of that work in a long word.
// - matcher puts those two together, and is proved to find what the first describes.
part patterns/matches, patterns/search, patterns/charts, patterns/matcher

import bitset { BitSet }
import ./sounds { Inventory }
import ./words { Position, Word }

// Stands for the same thing wherever it appears in a rule. `$1` is a sound, and `@place` is a value
// of the feature with this index.
pub type Variable = sound(Text) | value_of(Size)

// Describes one sound of a word. Each position comes with whether the sound has to be in it.
pub data Item {
  sounds: BitSet,
  positions: List<(Position, Bool)> = [],
  variables: List<Variable> = [],
}

pub type Term = one(Item) | optional(Item) | any_number(Item) | word_edge | syllable_break

// Both sides are listed outward from the target, so `before` is the reverse of what was written.
pub data Environment { before: List<Term> = [], after: List<Term> = [] }

// The target has to be in one of the environments, and in none of the exceptions.
pub data Pattern {
  target: List<Item>,
  environments: List<Environment>,
  exceptions: List<Environment>,
}

// What each variable stands for: a SoundId, or a feature's choice.
pub type Bindings = List<(Variable, Size)>

pub fn bound_to(bindings: Bindings, variable: Variable) -> Size? {
  (try bindings.first_where(binding => binding.0 == variable)).1
}

// Returns whether every match gives the variable a value.
pub fn Pattern.always_binds(self, variable: Variable) -> Bool {
  @target.any(item => item.variables.has(variable)) or @environments.all(environment => {
    (environment.before + environment.after).any(
      term => term is :one(item) and item.variables.has(variable)
    )
  })
}
