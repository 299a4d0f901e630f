// Reads the notation for names, years, features, sounds and classes, on which the rest of a file
// builds.
import bitset { BitSet }
import ./accents { Alphabet }
import ./languages { Year }
import ./lines { Line }
import ./patterns { Item, Variable }
import ./sounds { Feature, Inventory, Sound, SoundId, Taken, Value, find_value, unset, with_values }
import ./words { Position }

// A set of sounds. If it was written as a list, a rule can pair it with another list.
pub data Class { sounds: BitSet, listed: List<SoundId>? = none }

// All that has been given a name so far.
pub data Names { inventory: Inventory = Inventory([]), classes: Map<Text, Class> = Map() }

// What's written between square brackets. `without` has the values after a minus, such as -labial,
// that don't say what the feature's value is.
pub data Brackets {
  values: List<Value> = [],
  without: List<Value> = [],
  positions: List<(Position, Bool)> = [],
  variables: List<Variable> = [],
}

const punctuation = "[]\{}()#.,/>→*$@:;+∅ˈ"

fn is_name_char(char: Char) -> Bool { not char.is_space() and not punctuation.contains("{char}") }

pub fn read_name(edit line: Line, what: Str) -> Text {
  start = line.token_start()
  name = line.eat_while(char => is_name_char(char))
  if name.is_empty() or name.starts_with("-") { fail line.error_at(start, "expected {what}") }
  name
}

pub fn read_year(edit line: Line) -> Year {
  start = line.token_start()
  line.eat_while(char => char is not ' ' | ':').to_int()
    else fail line.error_at(start, "expected a year, such as 400 or -1200")
}

// Reads `voiced`, or `place: labial velar`.
pub fn Names.read_feature(edit self, edit line: Line) {
  name = @read_new_feature_name(edit line, [])
  var names: List<Text> = [name]
  has_values = line.eat_token(":")
  while has_values and (names.size == 1 or line.peek_token() is not none) {
    names.push(@read_new_feature_name(edit line, names))
  }

  @inventory.add_feature(Feature { name, values: if has_values { names[1..] } else { names } })
}

fn Names.read_new_feature_name(self, edit line: Line, on_this_line: [Text]) -> Text {
  start = line.token_start()
  name = read_name(edit line, "a name")
  if position_named(name) is not none {
    fail line.error_at(start, "`{name}` is built in, as a position in the word")
  }

  is_known = @feature_named(name) is not none or find_value(@inventory.features, name) is not none
  if is_known or on_this_line.has(name) { fail line.error_at(start, "`{name}` is declared twice") }
  name
}

fn Names.feature_named(self, name: Str) -> Size? {
  @inventory.features.find_where(feature => feature.name == name)
}

fn position_named(name: Str) -> Position? {
  Position.all.first_where(position => position.label == name)
}

// Reads `p: [labial stop]`, or `b: p[voiced]`.
pub fn Names.read_sound(edit self, edit line: Line) {
  start = line.token_start()
  symbol = @read_new_symbol(edit line)
  line.expect_token(":")
  var base = List.filled(@inventory.features.size, Size(unset))
  if line.peek_token() != '[' { base = @inventory.sounds[@read_symbol(edit line)].choices }

  brackets_start = line.token_start()
  brackets = @read_brackets(edit line)
  if brackets != (Brackets { values: brackets.values }) {
    fail line.error_at(brackets_start, "a sound is declared by the values that it has, and no more")
  }

  @inventory.declare(Sound { symbol, choices: with_values(base, brackets.values) }) catch Taken(e) {
    twin = @inventory.sounds[e.by].symbol
    fail line.error_at(start, "`{symbol}` has the same features as `{twin}`")
  }
}

// Reads `V: [vowel]`, or `P: {p t k}`.
pub fn Names.read_class(edit self, edit line: Line) {
  name = @read_new_symbol(edit line)
  line.expect_token(":")
  class = @read_sounds(edit line)
  @classes[name] = class
}

fn Names.read_new_symbol(self, edit line: Line) -> Text {
  start = line.token_start()
  symbol = read_name(edit line, "a symbol")
  if symbol.has('-') or symbol.has('_') or symbol[0] is '0' | '\'' {
    fail line.error_at(start, "a symbol can't have - or _ in it, or begin with 0 or '")
  }

  if @classes.has(symbol) or @inventory.sounds.any(sound => sound.symbol == symbol) {
    fail line.error_at(start, "`{symbol}` is declared twice")
  }

  symbol
}

// Has all that `read_named` looks for.
pub fn Names.symbols_and_classes(self) -> Alphabet {
  var all = copy @inventory.alphabet
  for name, _ in @classes { all.add(name) }
  all
}

// Reads the longest declared symbol that comes next.
pub fn Names.read_symbol(self, edit line: Line) -> SoundId {
  sound = line.peek_symbol(@inventory.alphabet) else {
    next = line.peek() else fail line.error("expected a sound")
    if not is_name_char(next) or next is '_' | '-' { fail line.error("expected a sound") }
    fail line.error("`{next}` isn't a declared sound")
  }

  _ = line.eat(@inventory.sounds[sound].symbol)
  sound
}

// Reads a sound, the name of a class, or a list in braces.
pub fn Names.read_named(self, edit line: Line) -> Class {
  if line.eat("\{") { return @read_list(edit line) }
  sound_size =
    line.peek_symbol(@inventory.alphabet).map(id => @inventory.sounds[id].symbol.size) else 0
  longer = @classes.filter_map((name, _) => {
    if name.size > sound_size and line.starts_with(name) { some(name) } else { none }
  })

  if longer.max_by(name => name.size) is some(name) {
    _ = line.eat(name)
    return @classes[name]
  }

  sound = @read_symbol(edit line)
  Class { sounds: BitSet.of([sound]), listed: [sound] }
}

// If a list has commas, they alone separate its members. Otherwise spaces do.
fn Names.read_list(self, edit line: Line) -> Class {
  has_commas = has_comma_outside_brackets(line.peek_until('}'))
  var union = Class { sounds: BitSet(), listed: [] }
  loop {
    start = line.token_start()
    sounds = @read_member(edit line, has_commas)
    written = line.text_since(start)
    is_closed = line.eat_token("}")
    if not is_closed and line.is_at_end() { fail line.error("expected `}`") }
    [member] = sounds else fail line.error_at(
      start,
      "`{written.trim_end()}` is several sounds, but each member of a list is one",
    )

    union.include(member)
    if is_closed { return union }
    _ = line.eat_token(",")
  }
}

fn has_comma_outside_brackets(text: Str) -> Bool {
  text.split(']').any(piece => piece.cut('[').0.has(','))
}

// Reads as far as a list's next separator, or its end.
fn Names.read_member(self, edit line: Line, has_commas: Bool) -> List<Class> {
  var sounds = List<Class>()
  while sounds.is_empty() or line.peek() is not none | some(' ' | ',' | '}') {
    if line.peek() == '{' { fail line.error("a list can't have braces inside it") }
    sounds.push(@read_sounds(edit line))
    if has_commas { _ = line.token_start() }
  }

  sounds
}

fn Class.include(edit self, member: Class) {
  @sounds.add_all(member.sounds)
  if edit @listed is some(so_far) and member.listed is some(more) {
    so_far.extend(more)
  } else {
    @listed = none
  }
}

// Reads an item that stands for the same sounds wherever in a word they are.
pub fn Names.read_sounds(self, edit line: Line) -> Class {
  start = line.token_start()
  (item, listed) = @read_item(edit line)
  if not item.positions.is_empty() or not item.variables.is_empty() {
    fail line.error_at(start, "a position or a variable can't be used here")
  }

  Class { sounds: item.sounds, listed: listed.map(all => all.filter(id => item.sounds.has(id))) }
}

// Reads an item such as `V`, `[stop -voiced]`, `{e o}[stressed]` or `C$1`. Also returns the sounds
// that it listed, if it listed them.
pub fn Names.read_item(self, edit line: Line) -> (Item, List<SoundId>?) {
  start = line.token_start()
  var class = Class { sounds: @every_sound() }
  if line.peek() is not some('[' | '$') { class = @read_named(edit line) }

  // A variable may come on either side of the brackets, since a result has it first.
  var brackets = Brackets {}, variable: Variable? = none
  if line.peek() == '$' { variable = read_sound_variable(edit line) }
  if line.peek() == '[' { brackets = @read_brackets(edit line) }
  if line.peek() == '$' and variable is none { variable = read_sound_variable(edit line) }
  if variable is some(name) { brackets.variables.push(name) }

  fitting = class.sounds.list().filter(id => brackets.admits(@inventory.sounds[id]))
  if fitting.is_empty() {
    fail line.error_at(start, "no declared sound matches `{line.text_since(start)}`")
  }

  Brackets { positions, variables, .. } = take brackets
  (Item { sounds: BitSet.of(fitting), positions, variables }, class.listed)
}

pub fn Names.every_sound(self) -> BitSet { BitSet().complement(@inventory.sounds.size) }

fn Brackets.admits(self, sound: Sound) -> Bool {
  @values.all(value => sound.choices[value.feature] == value.choice)
    and @without.all(value => sound.choices[value.feature] != value.choice)
}

pub fn read_sound_variable(edit line: Line) -> Variable {
  line.expect_token("$")
  number = line.eat_while(char => char.is_digit())
  if number.is_empty() { fail line.error("expected a number after `$`") }
  :sound(number)
}

pub fn Names.read_brackets(self, edit line: Line) -> Brackets {
  line.expect_token("[")
  var brackets = Brackets {}, features_given = Set<Size>()
  while not line.eat_token("]") {
    start = line.token_start()
    if @read_condition(edit line, edit brackets) is some(feature)
        and not features_given.add(feature) {
      fail line.error_at(start, "`{@inventory.features[feature].name}` is given twice")
    }

    _ = line.eat_token(",")
  }

  brackets
}

// Reads one word between brackets. If it settles the value of a feature, returns that feature.
fn Names.read_condition(self, edit line: Line, edit brackets: Brackets) -> Size? {
  start = line.offset()
  if line.eat("@") {
    name = read_name(edit line, "a feature")
    feature = @feature_named(name) else fail line.error_at(start, "`{name}` isn't a feature")
    brackets.variables.push(:value_of(feature))
    return feature
  }

  is_minus = not line.eat("+") and line.eat("-")
  name = read_name(edit line, "a feature or `]`")
  if position_named(name) is some(position) {
    brackets.positions.push((position, not is_minus))
    return none
  }

  if is_minus and @feature_named(name) is some(feature) {
    brackets.values.push(Value { feature, choice: unset })
    return feature
  }

  value = find_value(@inventory.features, name) else {
    if @feature_named(name) is none { fail line.error_at(start, "`{name}` isn't a feature") }
    fail line.error_at(start, "`{name}` has several values, so name one of them")
  }

  if is_minus {
    brackets.without.push(value)
    return none
  }

  brackets.values.push(value)
  value.feature
}
