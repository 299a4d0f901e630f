// What one rule does to one word.
import ./patterns { Bindings, Pattern, Variable, bound_to }
import ./sounds { Inventory, SoundId, Undeclared, Value }
import ./syllables { Prosody }
import ./words { Word }

// Where a new sound comes from. A number is an index of the target.
pub type Source =
  | given(SoundId)
  | matched(Size)
  | paired(Size, Map<SoundId, SoundId>)
  | remembered(Variable)

// One sound of a rule's result. It takes `values`, and the bound value of each feature in `agrees`.
pub data Output { source: Source, values: List<Value> = [], agrees: List<Size> = [] }

pub fn Output.variables(self) -> List<Variable> {
  var all = @agrees.map(feature => Variable.value_of(feature))
  if @source is :remembered(variable) { all.push(variable) }
  all
}

// Every variable in `outputs` is bound by any match of the pattern.
pub data Rule { pattern: Pattern, outputs: List<Output>, repeats: Bool }

// Why a rule couldn't give a word its next form.
pub type Problem = undeclared(Undeclared) | never_settles

// The sounds from `start` to `end` become `sounds`.
data Edit { start: Size, end: Size, sounds: List<SoundId> }

// A rule that repeats gets as many passes as the word has sounds, and this many more. That's also
// how many sounds it may add. Some limit is needed, since such a rule can run forever.
pub const spare_passes = 100

pub fn Rule.apply(self, word: Word, inventory: Inventory, prosody: Prosody) -> Word {
  var current = @pass(word, inventory, prosody)
  if not @repeats { return current }

  allowance = word.sounds.size + spare_passes
  for _ in 0..allowance {
    if current.sounds.size > word.sounds.size + allowance { break }
    next = @pass(current, inventory, prosody)
    if next == current { return current }
    current = next
  }

  fail Problem.never_settles
}

// Changes every match at once.
fn Rule.pass(self, word: Word, inventory: Inventory, prosody: Prosody) -> Word {
  edits = @find_edits(word, inventory)
  if edits.is_empty() { return word }
  Word(splice(word.sounds, edits), stress_after(word, edits, prosody), prosody)
}

// Looks only at the word as it was before the rule, so no edit can cause or block another. Of two
// targets that overlap, the left one wins.
fn Rule.find_edits(self, word: Word, inventory: Inventory) -> List<Edit> {
  var edits = List<Edit>()
  for start in 0..word.sounds.size + 1 {
    if edits.last() is some(previous) and start < previous.end { continue }
    bindings = @pattern.match_at(word, start, inventory) else continue
    end = start + @pattern.target.size
    sounds = @outputs.map(output => output.make(word.sounds[start..end], bindings, inventory))
    edits.push(Edit { start, end, sounds })
  }

  edits
}

fn Output.make(self, target: [SoundId], bindings: Bindings, inventory: Inventory) -> SoundId {
  base = match @source {
    :given(sound) => sound
    :matched(index) => target[index]
    :paired(index, partners) => partners[target[index]]
    :remembered(variable) => value_bound(bindings, variable)
  }

  agreed =
    @agrees.map(feature => Value { feature, choice: value_bound(bindings, :value_of(feature)) })
  inventory.alter(base, @values + agreed) catch e { fail Problem.undeclared(e) }
}

fn value_bound(bindings: Bindings, variable: Variable) -> Size {
  bound_to(bindings, variable) else panic("a rule with an unbound variable is refused as it's read")
}

fn splice(sounds: [SoundId], edits: [Edit]) -> List<SoundId> {
  var spliced = List<SoundId>(), done = 0
  for change in edits {
    spliced.extend(sounds[done..change.start])
    spliced.extend(change.sounds)
    done = change.end
  }

  spliced.extend(sounds[done..])
  spliced
}

// Returns where the stressed nucleus is after the edits. If it was the nth nucleus of a target, the
// stress passes to the nth nucleus of what replaced that, or else to the last one.
fn stress_after(word: Word, edits: [Edit], prosody: Prosody) -> Size? {
  stressed = try word.stressed_sound()
  var shift = 0
  for change in edits {
    if stressed < change.start { break }
    if stressed < change.end {
      rank = word.sounds[change.start..stressed].count(sound => prosody.nuclei.has(sound))
      nuclei = prosody.divide(change.sounds).map(syllable => syllable.nucleus)
      return change.start + shift + (try nuclei.first_items(rank + 1).last())
    }

    shift += change.sounds.size - (change.end - change.start)
  }

  stressed + shift
}
