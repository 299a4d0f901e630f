// What one rule does to one word.
import ./patterns { Bindings, Pattern, Variable, bound_to }
import ./sounds { Inventory, SoundId, Undeclared, Value }
import ./syllables { Prosody }
import ./words { Word }

// The sound that an output starts from, before its brackets alter it. A number is an index of the
// target.
pub type Base =
  | given(SoundId)
  | matched(Size)
  | paired(Size, Map<SoundId, SoundId>)
  | remembered(Variable)

// One sound of a rule's result. It takes `values`, and the bound value of each feature in `agrees`.
pub data Output { base: Base, values: List<Value> = [], agrees: List<Size> = [] }

pub fn Output.variables(self) -> List<Variable> {
  var all = @agrees.map(feature => Variable.value_of(feature))
  if @base is :remembered(variable) { all.push(variable) }
  all
}

// Returns whether the output is made from the target's item at `place`.
fn Output.alters(self, place: Int) -> Bool {
  @base is :matched(index) | :paired(index, _) and index == place
}

// The sound that the base stands for, in a match of `target`.
spec fn Output.base_sound(self, target: [SoundId], bindings: Bindings) -> SoundId? {
  match @base {
    :given(sound) => sound
    :matched(index) => target.get(index)
    :paired(index, partners) => partners.get(try target.get(index))
    :remembered(variable) => bound_to(bindings, variable)
  }
}

// Whether `choices` has the values that the output gives, and is like its base in everything else.
spec fn Output.asks_for(
  self,
  choices: [Size],
  target: [SoundId],
  bindings: Bindings,
  inventory: Inventory,
) -> Bool {
  base = @base_sound(target, bindings) else return false
  sound = inventory.sounds.get(base) else return false
  choices.size == sound.choices.size and every feature, choice in choices {
    if @agrees.has(feature) or @values.any(value => value.feature == feature) {
      (@agrees.has(feature) and bound_to(bindings, :value_of(feature)) == choice)
        or @values.any(value => value.feature == feature and value.choice == choice)
    } else {
      choice == sound.choices[feature]
    }
  }
}

// Every variable in `outputs` is bound by any match of the pattern.
pub data Rule { pattern: Pattern, outputs: List<Output>, repeats: Bool }

// Why a rule couldn't give a word its next form.
pub type Problem = undeclared(Undeclared) | never_settles

// The sounds from `start` to `end` become `sounds`.
data Edit { start: Size, end: Size, sounds: List<SoundId> } where start <= end

// A rule that repeats gets as many passes as the word has sounds, and this many more. That's also
// how many sounds it may add. Some limit is needed, since such a rule can run forever.
pub const spare_passes = 100

pub fn Rule.apply(self, word: Word, inventory: Inventory, prosody: Prosody) -> Word {
  // An unmarked rule makes just the edits that it finds in the word as it was.
  claim if succeeds and not @repeats {
    result.sounds == spliced(word.sounds, @find_edits(word, inventory))
  }

  claim if not @repeats { never fails Problem.never_settles }

  // A missing sound is never passed over, and what's reported is one that's missing.
  claim if @find_edits(word, inventory) fails problem { fails problem }
  claim if not @repeats and @find_edits(word, inventory) succeeds { succeeds }
  claim if fails Problem.undeclared(missing) { inventory.lacks(missing.choices) }

  // An unmarked rule makes one pass. A marked rule makes one or more, and does nothing else.
  claim if succeeds and not @repeats { result == @pass(word, inventory, prosody) }
  claim if succeeds {
    any count in 1..word.sounds.size + spare_passes + 2 {
      @after_passes(count, word, inventory, prosody) == result
    }
  }

  // A marked rule only stops a word for a sound that one of its passes needs, or at a limit.
  claim if fails Problem.undeclared(missing) {
    any count in 0..word.sounds.size + spare_passes + 1 {
      @after_passes(count, word, inventory, prosody) is some(last)
        and @pass(last, inventory, prosody) fails Problem.undeclared(needed)
        and needed == missing
    }
  }

  // The limit is the one that NOTES.md promises. It's written out here, and not taken from
  // `spare_passes`, so that the proof fails if that constant is lowered.
  spec promised = 100
  claim if fails Problem.never_settles {
    any count in 1..word.sounds.size + promised + 2 {
      @after_passes(count, word, inventory, prosody) is some(last)
        and (last.sounds.size > 2 * word.sounds.size + promised
          or (count > word.sounds.size + promised
            and @after_passes(count - 1, word, inventory, prosody) != last))
    }
  }

  // The syllables never go stale.
  claim if succeeds and word.syllables == prosody.divide(word.sounds) {
    result.syllables == prosody.divide(result.sounds)
  }

  // A marked rule isn't left half done: there's no place in the word that it would still alter.
  claim if succeeds and @repeats { @pass(result, inventory, prosody) == result }
  claim if succeeds and @repeats {
    every start in 0..result.sounds.size + 1 {
      if @pattern.matcher(result, inventory).match_at(start) is some(bindings) {
        @is_met(result, start, bindings, inventory)
      }
    }
  }

  var current = @pass(word, inventory, prosody)
  if not @repeats { return current }

  allowance = word.sounds.size + spare_passes
  for further in 0..allowance {
    invariant @after_passes(further + 1, word, inventory, prosody) == current
    invariant further == 0 or @after_passes(further, word, inventory, prosody) != current

    if current.sounds.size > word.sounds.size + allowance { break }
    next = @pass(current, inventory, prosody)
    if next == current { return current }
    current = next
  }

  fail Problem.never_settles
}

// This is none if one of the passes fails.
spec fn Rule.after_passes(
  self,
  count: Int,
  word: Word,
  inventory: Inventory,
  prosody: Prosody,
) -> Word? {
  if count <= 0 { return word }
  before = try @after_passes(count - 1, word, inventory, prosody)
  if @pass(before, inventory, prosody) returns next { next } else { none }
}

// Changes every match at once.
fn Rule.pass(self, word: Word, inventory: Inventory, prosody: Prosody) -> Word {
  claim if succeeds {
    result.sounds == spliced(word.sounds, @find_edits(word, inventory))
  }

  claim never fails Problem.never_settles
  claim if succeeds and result.sounds == word.sounds { @find_edits(word, inventory).is_empty() }

  // Stress stays on its vowel. Only if that's lost, or there was none, does the language place it.
  claim if succeeds and word.syllables == prosody.divide(word.sounds) {
    if @find_edits(word, inventory).is_empty() {
      result == word
    } else if word.stressed_sound() is some(at)
        and keeps_a_vowel(at, @find_edits(word, inventory), prosody) {
      result.stressed_sound() is some(now)
        and is_heir(now, at, word.sounds, @find_edits(word, inventory))
    } else {
      result.stress == prosody.stress.choose(result.syllables)
    }
  }

  // A vowel that's only altered, by brackets or a list, is still the same vowel.
  claim if succeeds
      and word.syllables == prosody.divide(word.sounds)
      and word.stressed_sound() is some(at)
      and altered_vowel(at, word.sounds, @find_edits(word, inventory), @outputs, prosody)
        is some(now) {
    result.stressed_sound() is some(stressed) and stressed == now
  }

  edits = @find_edits(word, inventory)
  if edits.is_empty() { return word }
  proof edits_never_cancel(word.sounds, edits, @outputs.size - @pattern.target.size)
  Word(splice(word.sounds, edits), stress_after(word, edits, @outputs, prosody), prosody)
}

// Looks only at the word as it was before the rule, so no edit can cause or block another. Of two
// targets that overlap, the left one wins, unless the rule would leave it as it is.
fn Rule.find_edits(self, word: Word, inventory: Inventory) -> List<Edit> {
  claim never fails Problem.never_settles

  // Each edit is at a match, and no sound is in two of them.
  claim if succeeds {
    every found in result {
      @pattern.matcher(word, inventory).match_at(found.start) is not none
        and found.end == found.start + @pattern.target.size
    }
  }

  claim if succeeds {
    every i in 1..result.size {
      result[i - 1].start < result[i].start and result[i - 1].end <= result[i].start
    }
  }

  // Each edit alters the word. A match that asks for something new is only passed over if it begins
  // inside one of them.
  claim if succeeds {
    every found in result { found.sounds != word.sounds[found.start..found.end] }
  }

  claim if succeeds {
    every start in 0..word.sounds.size + 1 {
      if @pattern.matcher(word, inventory).match_at(start) is some(bindings) {
        @is_met(word, start, bindings, inventory)
          or result.any(found => found.start == start or found.start < start < found.end)
      }
    }
  }

  // Each new sound has exactly the features that the rule asks for at that match.
  claim if succeeds {
    every found in result {
      @pattern.matcher(word, inventory).match_at(found.start) is some(bindings)
        and @gives(found.sounds, word.sounds[found.start..found.end], bindings, inventory)
    }
  }

  // It only fails for a combination that a match asks for, and that no sound has.
  claim if fails Problem.undeclared(missing) {
    inventory.lacks(missing.choices) and any start in 0..word.sounds.size + 1 {
      @pattern.matcher(word, inventory).match_at(start) is some(bindings)
        and any output in @outputs {
          output.asks_for(
            missing.choices,
            word.sounds[start..start + @pattern.target.size],
            bindings,
            inventory,
          )
        }
    }
  }

  matcher = @pattern.matcher(word, inventory)
  var edits = List<Edit>()
  for start in 0..word.sounds.size + 1 {
    if edits.last() is some(previous) and start < previous.end { continue }
    bindings = matcher.match_at(start) else continue
    end = start + @pattern.target.size
    sounds = @outputs.map(output => output.make(word.sounds[start..end], bindings, inventory))

    // This step saves the prover a long search.
    prove if sounds == word.sounds[start..end] { @is_met(word, start, bindings, inventory) }
    if sounds != word.sounds[start..end] { edits.push(Edit { start, end, sounds }) }
  }

  edits
}

// Whether `sounds` has one declared sound for each output, with the features that it asks for.
spec fn Rule.gives(
  self,
  sounds: [SoundId],
  target: [SoundId],
  bindings: Bindings,
  inventory: Inventory,
) -> Bool {
  sounds.size == @outputs.size and every index, sound in sounds {
    sound < inventory.sounds.size
      and @outputs[index].asks_for(inventory.sounds[sound].choices, target, bindings, inventory)
  }
}

// Whether the match at `start` already has just the sounds that the rule asks for.
spec fn Rule.is_met(
  self,
  word: Word,
  start: Int,
  bindings: Bindings,
  inventory: Inventory,
) -> Bool {
  end = start + @pattern.target.size
  0 <= start
    and end <= word.sounds.size
    and @gives(word.sounds[start..end], word.sounds[start..end], bindings, inventory)
}

fn Output.make(self, target: [SoundId], bindings: Bindings, inventory: Inventory) -> SoundId {
  claim if succeeds {
    result < inventory.sounds.size
      and @asks_for(inventory.sounds[result].choices, target, bindings, inventory)
  }

  claim if fails Problem.undeclared(missing) {
    inventory.lacks(missing.choices)
      and @asks_for(missing.choices, target, bindings, inventory)
      and @base_sound(target, bindings) == missing.base
  }

  base = match @base {
    :given(sound) => sound
    :matched(index) => target[index]
    :paired(index, partners) => partners[target[index]]
    :remembered(variable) => value_bound(bindings, variable)
  }

  agreed =
    @agrees.map(feature => Value { feature, choice: value_bound(bindings, :value_of(feature)) })
  inventory.alter(base, @values + agreed) catch e { fail Problem.undeclared(e) }
}

fn value_bound(bindings: Bindings, variable: Variable) -> Size {
  bound_to(bindings, variable) else panic("a rule with an unbound variable is refused as it's read")
}

// The sounds with each edit made, starting from the right so that the positions stay true.
spec fn spliced(sounds: [SoundId], edits: [Edit]) -> [SoundId] {
  last = edits.last() else return sounds
  if last.start > sounds.size or last.end > sounds.size { return sounds }
  spliced(sounds[..last.start], edits[..edits.size - 1]) + last.sounds + sounds[last.end..]
}

fn splice(sounds: [SoundId], edits: [Edit]) -> List<SoundId> {
  claim result == spliced(sounds, edits)

  var output = List<SoundId>(), done = 0
  for index, change in edits {
    invariant every end in done..sounds.size + 1 {
      spliced(sounds[..end], edits[..index]) == output + sounds[done..end]
    }

    output.extend(sounds[done..change.start])
    output.extend(change.sounds)
    done = change.end
  }

  output.extend(sounds[done..])
  output
}

// Whether the edits are inside a word of this size, from left to right, and don't overlap.
spec fn are_in_order(edits: [Edit], size: Int) -> Bool {
  every i in 0..edits.size {
    edits[i].end <= size and every j in 0..i { edits[j].end <= edits[i].start }
  }
}

// One rule's edits all add as many sounds, so one of them can't undo another.
proof fn edits_never_cancel(sounds: [SoundId], edits: [Edit], added: Int) {
  require are_in_order(edits, sounds.size)
  require every change in edits {
    change.sounds.size == change.end - change.start + added
      and change.sounds != sounds[change.start..change.end]
  }

  claim if added >= 0 { spliced(sounds, edits).size >= sounds.size }
  claim if added <= 0 { spliced(sounds, edits).size <= sounds.size }
  claim edits.size == 0 or spliced(sounds, edits) != sounds

  if edits.last() is some(last) {
    edits_never_cancel(sounds[..last.start], edits[..edits.size - 1], added)
  }
}

// Whether the vowel at `at` is left alone, or replaced by sounds that have a vowel among them.
spec fn keeps_a_vowel(at: Int, edits: [Edit], prosody: Prosody) -> Bool {
  every change in edits {
    if change.start <= at < change.end {
      any sound in change.sounds { prosody.nuclei.has(sound) }
    }
  }
}

// Whether the sound at `now` in the edited word is the very one that was at `at`, or is among those
// that replaced it.
spec fn is_heir(now: Int, at: Int, sounds: [SoundId], edits: [Edit]) -> Bool {
  if not (0 <= at < sounds.size) { return false }
  passed = edits.find_where(change => change.end > at) else edits.size
  if edits.get(passed) is some(change) and change.start <= at {
    0 <= now - spliced(sounds[..change.start], edits[..passed]).size < change.sounds.size
  } else {
    now == spliced(sounds[..at], edits[..passed]).size
  }
}

// Where the sound at `at` is in the edited word, if an output makes a vowel out of it.
spec fn altered_vowel(
  at: Int,
  sounds: [SoundId],
  edits: [Edit],
  outputs: [Output],
  prosody: Prosody,
) -> Int? {
  passed = try edits.find_where(change => change.end > at)
  change = edits[passed]
  if not (change.start <= at < sounds.size) { return none }
  index = try outputs.find_where(output => {
    output.base is :matched(place) | :paired(place, _) and change.start + place == at
  })

  if not prosody.nuclei.has(try change.sounds.get(index)) { return none }
  spliced(sounds[..change.start], edits[..passed]).size + index
}

// What's been made of the start of a word is the start of what's made of all of it.
proof fn start_is_kept(sounds: [SoundId], edits: [Edit], cut: Int, passed: Int) {
  require 0 <= cut <= sounds.size, 0 <= passed <= edits.size, are_in_order(edits, sounds.size)
  require every i in 0..edits.size {
    if i < passed { edits[i].end <= cut } else { cut <= edits[i].start }
  }

  claim spliced(sounds[..cut], edits[..passed]).is_prefix_of(spliced(sounds, edits))

  if passed < edits.size {
    start_is_kept(sounds[..edits[edits.size - 1].start], edits[..edits.size - 1], cut, passed)
  }
}

// Returns where the stressed nucleus is after the edits. It follows an output that makes a nucleus
// out of it. Otherwise, if it was the nth nucleus of a target, the stress passes to the nth nucleus
// of what replaced that, or else to the last one.
fn stress_after(word: Word, edits: [Edit], outputs: [Output], prosody: Prosody) -> Size? {
  proved require are_in_order(edits, word.sounds.size)
  claim if word.stressed_sound() is some(at)
      and altered_vowel(at, word.sounds, edits, outputs, prosody) is some(now) {
    result is some(stressed) and stressed == now
  }

  claim if word.stressed_sound() is some(at) {
    if at < word.sounds.size and prosody.nuclei.has(word.sounds[at]) {
      if keeps_a_vowel(at, edits, prosody) {
        result is some(now)
          and is_heir(now, at, word.sounds, edits)
          and spliced(word.sounds, edits).get(now) is some(sound)
          and prosody.nuclei.has(sound)
      } else {
        result is none
      }
    }
  } else {
    result is none
  }

  stressed = try word.stressed_sound()
  var shift = 0
  for index, change in edits {
    invariant every earlier in edits[..index] { earlier.end <= stressed }
    invariant every end in 0..word.sounds.size + 1 {
      if index == 0 or edits[index - 1].end <= end {
        spliced(word.sounds[..end], edits[..index]).size == end + shift
      }
    }

    if stressed < change.start { break }
    if stressed < change.end {
      proof start_is_kept(word.sounds, edits, change.end, index + 1)
      kept = outputs.find_where(output => output.alters(stressed - change.start))
      if kept is some(at) and prosody.nuclei.has(change.sounds[at]) {
        return change.start + shift + at
      }

      rank = word.sounds[change.start..stressed].count(sound => prosody.nuclei.has(sound))
      nuclei = prosody.divide(change.sounds).map(syllable => syllable.nucleus)
      return change.start + shift + (try nuclei.first_items(rank + 1).last())
    }

    shift += change.sounds.size - (change.end - change.start)
  }

  spec passed = edits.find_where(change => change.end > stressed) else edits.size
  proof if stressed < word.sounds.size { start_is_kept(word.sounds, edits, stressed + 1, passed) }
  stressed + shift
}
