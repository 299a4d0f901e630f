// What a rule looks for in a word.
import bitset { BitSet }
import ./words { Position }

// Stands for the same thing wherever it appears in a rule. `$1` is a sound, and `@place` is a value
// of the feature with this index.
pub type Variable = sound(Text) | value_of(Size)

// Describes one sound of a word. Each position comes with whether the sound has to be in it.
pub data Item {
  sounds: BitSet,
  positions: List<(Position, Bool)> = [],
  variables: List<Variable> = [],
}
