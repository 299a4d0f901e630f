// The features and the sounds that a family declares. A sound is nothing but a symbol for one
// combination of features.
import ./accents { Alphabet }

// A position in an Inventory's sounds.
pub type SoundId = Size

// A feature that's only on or off, such as voiced, has its own name as its one value.
pub data Feature { name: Text, values: List<Text> }

// One value of one feature. Choices count from 1, and `unset` stands for none of them.
pub data Value { feature: Size, choice: Size }

pub const unset = 0

// `choices` has an entry for each of the inventory's features.
pub data Sound { symbol: Text, choices: List<Size> }

// A combination of features that no declared sound has, and the sound that it was made from.
pub data Undeclared { base: SoundId, choices: List<Size> }

// The declared sound that already has a new one's symbol or features.
pub data Taken { by: SoundId }

// `alphabet` has each sound's symbol, in the same order.
pub type Inventory {
  pub readonly features: List<Feature>,
  pub readonly sounds: List<Sound>,
  pub readonly alphabet: Alphabet,
}
  // Features never leave a choice between two sounds.
  claim every i in 0..@sounds.size {
    every j in 0..i { @sounds[i].choices != @sounds[j].choices }
  }

pub fn Inventory.new(take features: List<Feature>) -> Inventory {
  Inventory { features, sounds: [], alphabet: Alphabet() }
}

pub fn Inventory.add_feature(edit self, take feature: Feature) {
  require @sounds.is_empty()

  @features.push(feature)
}

pub fn Inventory.declare(edit self, take sound: Sound) {
  clash = @sounds.find_where(had => had.symbol == sound.symbol or had.choices == sound.choices)
  if clash is some(by) { fail Taken { by } }
  @alphabet.add(sound.symbol)
  @sounds.push(sound)
}

pub spec fn Inventory.lacks(self, choices: [Size]) -> Bool {
  every sound in @sounds { sound.choices != choices }
}

// Returns the choices with each of `values` put in.
pub fn with_values(choices: [Size], values: [Value]) -> List<Size> {
  claim result.size == choices.size
  claim every feature in 0..choices.size {
    if values.all(value => value.feature != feature) {
      result[feature] == choices[feature]
    } else {
      values.has(Value { feature, choice: result[feature] })
    }
  }

  var changed = copy choices
  for value in values { changed[value.feature] = value.choice }
  changed
}

// Returns the sound that has these values, and is like `base` in every other feature.
pub fn Inventory.alter(self, base: SoundId, values: [Value]) -> SoundId {
  // The answer is exact, and there's a failure only if no sound fits.
  claim if succeeds {
    @sounds[result].choices == with_values(@sounds[base].choices, values)
  }

  claim if fails {
    every sound in @sounds { sound.choices != with_values(@sounds[base].choices, values) }
  }

  choices = with_values(@sounds[base].choices, values)
  @sounds.find_where(sound => sound.choices == choices) else fail Undeclared { base, choices }
}

// Looks up a value by its name, such as labial or voiced.
pub fn find_value(features: [Feature], name: Str) -> Value? {
  for index, feature in features {
    if feature.values.find_where(value => value == name) is some(at) {
      return Value { feature: index, choice: at + 1 }
    }
  }

  none
}

// Writes a combination as it would be declared, such as [labial stop voiced].
pub fn Inventory.describe(self, choices: [Size]) -> Text {
  var names = List<Str>()
  for index, choice in choices {
    if choice != unset { names.push(@features[index].values[choice - 1]) }
  }

  "[{names.join(" ")}]"
}
