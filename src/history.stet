// Runs one word down one line of descent.
import ./languages { Change, Entry, Language, Origin, Year }
import ./sound_change { Problem }
import ./sounds { Inventory, SoundId }
import ./syllables { Prosody }
import ./words { Word }

// A change that a word couldn't get through.
pub data Stop { change: Frozen<Change>, problem: Problem }

// A word has several if it was coined from parts that had stopped for different reasons.
pub type Stops = List<Stop> where it.size > 0
pub type Form = spoken(Word) | stopped(Stops)

// The first `missed` of the language's changes were over before the word arrived. `forms` has the
// word as it arrived, and then as it was after each of the other changes that it lived to see.
pub data History { missed: Size, forms: List<Frozen<Form>> }

pub fn History.outcome(self) -> Frozen<Form> { @forms[@forms.size - 1] }

// Returns the word once the language's first `count` changes have run, unless it came later
// or its history ended before.
pub fn History.after(self, count: Size) -> read Form? { (try @forms.get(count - @missed)).value }

// Follows a word to the end of the year `until`, if there is one, which is not before it arrives.
// If it's a coinage, `parts` has the form that each of its parts had at the time. A loan that
// names its source has that word as its one part.
pub fn derive(
  language: Language,
  entry: Entry,
  parts: [Frozen<Form>],
  until: Year?,
  inventory: Inventory,
) -> History {
  spec end = if until is some(year) { language.changes_until(year) } else { language.changes.size }

  // A word misses exactly the changes that aren't later than its arrival.
  claim every index, change in language.changes {
    (index < result.missed) == (entry.arrival is some(year) and change.year <= year)
  }

  // Its history reaches every change up to the year that's given, and no later one.
  claim result.missed <= end and result.forms.size == end - result.missed + 1
  claim every index, change in language.changes {
    (index - result.missed >= result.forms.size - 1) == (until is some(year) and change.year > year)
  }

  // Each change in between acts on it once, in order.
  claim every step in 0..result.forms.size - 1 {
    identical(
      result.forms[step + 1],
      undergo(result.forms[step], language.changes[result.missed + step], inventory),
    )
  }

  // It starts as it was written, divided and stressed by the settings of the last change it missed.
  claim if entry.origin is :spelled(spelling) {
    result.forms[0] is :spoken(word)
      and word.sounds == spelling.sounds
      and word == Word(spelling.sounds, spelling.stressed, language.prosody_after(result.missed))
  }

  // A coinage starts as its parts, joined under those same settings.
  claim if entry.origin is :coined(coinage) {
    identical(
      result.forms[0].value,
      join(parts, coinage.marked, language.prosody_after(result.missed)),
    )
  }

  // A loan that names its source starts as a coinage of that one part would.
  claim if entry.origin is :borrowed(loan) {
    identical(
      result.forms[0].value,
      join(parts, if loan.is_marked { 0 } else { none }, language.prosody_after(result.missed)),
    )
  }

  // So it has exactly that word's sounds. It keeps the word's stress if it's marked to and there is
  // one, and otherwise the settings place it.
  claim if entry.origin is :borrowed(loan) and parts is [:spoken(lent)] {
    result.forms[0] is :spoken(word)
      and word.sounds == lent.sounds
      and if loan.is_marked and lent.stressed_sound() is some(at) {
        if at < lent.sounds.size
            and language.prosody_after(result.missed).nuclei.has(lent.sounds[at]) {
          word.stressed_sound() == at
        }
      } else {
        word.stress == language.prosody_after(result.missed).stress.choose(word.syllables)
      }
  }

  // If that word has stopped, nothing is guessed, and the loan keeps each cause.
  claim if entry.origin is :borrowed(_) and parts is [:stopped(causes)] {
    result.forms[0] is :stopped(kept) and every cause in causes { has_cause(kept, cause) }
  }

  // Every form is divided by the settings of its own time.
  claim every step, form in result.forms {
    if form is :spoken(word) {
      word.syllables == language.prosody_after(result.missed + step).divide(word.sounds)
    }
  }

  // The outcome is the last of them.
  claim identical(result.outcome(), result.forms[end - result.missed])
  claim if result.outcome() is :spoken(word) {
    word.syllables == language.prosody_after(end).divide(word.sounds)
  }

  // A loan that's newer than every change keeps the sounds that it came with.
  claim if entry.origin is :spelled(spelling)
      and entry.arrival is some(year)
      and language.changes.all(change => change.year <= year) {
    result.outcome() is :spoken(word) and word.sounds == spelling.sounds
  }

  // So does one that names its source, and a coinage.
  claim if entry.origin is :borrowed(_) | :coined(_)
      and entry.arrival is some(year)
      and language.changes.all(change => change.year <= year) {
    if result.outcome() is :spoken(word) { word.sounds == sounds_of(parts) }
  }

  missed = if entry.arrival is some(year) { language.changes_until(year) } else { 0 }
  reached = if until is some(year) { language.changes_until(year) } else { language.changes.size }
  first = first_form(entry.origin, parts, language.prosody_after(missed))
  var forms: List<Frozen<Form>> = [Frozen.of(first)]
  for change in language.changes[missed..reached] {
    forms.push(undergo(forms[forms.size - 1], change, inventory))
  }

  History { missed, forms }
}

// Two histories of one word agree as far as they both go, if the changes are the same. So its forms
// don't depend on what other words there are, on what it means, or on when it's lost. And the form
// that a coinage takes from it is one that's in its own history.
pub proof fn only_changes_alter_a_word(
  a: Language,
  a_until: Year?,
  b: Language,
  b_until: Year?,
  entry: Entry,
  parts: [Frozen<Form>],
  inventory: Inventory,
  step: Size,
) {
  require identical(a.changes, b.changes), a.has_origin_of(b)
  claim if derive(a, entry, parts, a_until, inventory) returns one
      and derive(b, entry, parts, b_until, inventory) returns other
      and step < min(one.forms.size, other.forms.size) {
    one.missed == other.missed and identical(one.forms[step], other.forms[step])
  }

  if step > 0 {
    only_changes_alter_a_word(a, a_until, b, b_until, entry, parts, inventory, step - 1)
  }
}

fn first_form(origin: Origin, parts: [Frozen<Form>], prosody: Prosody) -> Form {
  match origin {
    :spelled(spelling) => :spoken(Word(spelling.sounds, spelling.stressed, prosody))
    :coined(coinage) => join(parts, coinage.marked, prosody)
    :borrowed(loan) => join(parts, if loan.is_marked { 0 } else { none }, prosody)
  }
}

spec fn sounds_of(parts: [Frozen<Form>]) -> [SoundId] {
  last = parts.last() else return []
  before = sounds_of(parts[..parts.size - 1])
  if last is :spoken(word) { before + word.sounds } else { before }
}

spec fn has_cause(stops: [Stop], cause: Stop) -> Bool {
  any stop in stops {
    stop.change.line == cause.change.line and stop.problem == cause.problem
  }
}

fn join(parts: [Frozen<Form>], marked: Size?, prosody: Prosody) -> Form {
  // It has the sounds of each part in turn, and no others. If a part has stopped, nothing is
  // guessed.
  claim (result is :spoken(_)) == every part in parts { part is :spoken(_) }
  claim if result is :spoken(word) {
    word.sounds == sounds_of(parts) and word.syllables == prosody.divide(word.sounds)
  }

  // A marked part keeps its stress, if it has any. Otherwise the language's rule places it.
  claim if result is :spoken(word) {
    if marked is some(index)
        and parts.get(index) is some(:spoken(part))
        and part.stressed_sound() is some(at) {
      if at < part.sounds.size and prosody.nuclei.has(part.sounds[at]) {
        word.stressed_sound() is some(now) and now == sounds_of(parts[..index]).size + at
      }
    } else {
      word.stress == prosody.stress.choose(word.syllables)
    }
  }

  // It keeps every cause for which a part stopped.
  claim every part in parts {
    if part is :stopped(causes) {
      result is :stopped(kept) and every cause in causes { has_cause(kept, cause) }
    }
  }

  var sounds = List<SoundId>(), stressed: Size? = none, stops = List<Stop>()
  for index, part in parts {
    invariant sounds == sounds_of(parts[..index])
    invariant if marked is some(mark)
        and mark < index
        and parts[mark] is :spoken(word)
        and word.stressed_sound() is some(at) {
      stressed is some(now)
        and now == sounds_of(parts[..mark]).size + at
        and (at >= word.sounds.size or sounds.get(now) == word.sounds[at])
    } else {
      stressed is none
    }

    match part.value {
      :spoken(word) => {
        if marked == index and word.stressed_sound() is some(at) { stressed = sounds.size + at }
        sounds.extend(word.sounds)
      }
      :stopped(causes) => stops.extend(causes)
    }
  }

  if stops.is_empty() {
    :spoken(Word(sounds, stressed, prosody))
  } else {
    :stopped(distinct(stops))
  }
}

// Parts can share a cause, which would otherwise pile up along a chain of coinages.
fn distinct(stops: [Stop]) -> List<Stop> {
  claim every stop in stops { has_cause(result, stop) }

  var seen = Set<(Int, Problem)>(), kept = List<Stop>()
  for stop in stops {
    if seen.add((stop.change.line, stop.problem)) { kept.push(stop) }
  }

  kept
}

fn undergo(form: Frozen<Form>, change: Frozen<Change>, inventory: Inventory) -> Frozen<Form> {
  // Once a word has stopped, no later change makes up a form for it.
  claim if form is :stopped(_) { identical(result, form) }

  // A rule is applied once. If it fails, the word stops, and keeps that change and that problem.
  claim if form is :spoken(word) and change.action is :rule(rule) {
    if rule.apply(word, inventory, change.prosody) returns next {
      result is :spoken(now) and now == next
    }
  }

  claim if form is :spoken(word) and change.action is :rule(rule) {
    if rule.apply(word, inventory, change.prosody) fails problem {
      result is :stopped([stop]) and identical(stop.change, change) and stop.problem == problem
    }
  }

  // A new setting never alters a sound or stops a word, and divides the word afresh.
  claim if form is :spoken(word) and change.action is not :rule(_) {
    result is :spoken(now)
      and now.sounds == word.sounds
      and now.syllables == change.prosody.divide(word.sounds)
  }

  // A new rule for stress overrides the word's own. New onsets leave it on its vowel.
  claim if form is :spoken(_) and change.action is :new_stress {
    result is :spoken(now) and now.stress == change.prosody.stress.choose(now.syllables)
  }

  claim if form is :spoken(word)
      and change.action is :new_onsets
      and word.stressed_sound() is some(at)
      and at < word.sounds.size
      and change.prosody.nuclei.has(word.sounds[at]) {
    result is :spoken(now) and now.stressed_sound() == at
  }

  :spoken(word) = form else return form
  next = match change.action {
    :rule(rule) => rule.apply(word, inventory, change.prosody) catch problem {
      return Frozen.of(Form.stopped([Stop { change, problem }]))
    }
    :new_stress => Word(word.sounds, none, change.prosody)
    :new_onsets => Word(word.sounds, word.stressed_sound(), change.prosody)
  }

  if next == word { form } else { Frozen.of(Form.spoken(next)) }
}

pub fn Form.spell(self, inventory: Inventory) -> Text {
  match self {
    :spoken(word) => word.spell(inventory)
    :stopped(_) => "?"
  }
}
