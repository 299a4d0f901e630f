// Runs one word down one line of descent.
import ./languages { Change, Entry, Language, Origin, Year }
import ./sound_change { Problem }
import ./sounds { Inventory, SoundId }
import ./syllables { Prosody }
import ./words { Word }

// A change that a word couldn't get through.
pub data Stop { change: Frozen<Change>, problem: Problem }

// A word has several if it was coined from parts that had stopped for different reasons.
pub type Stops = List<Stop> where it.size > 0
pub type Form = spoken(Word) | stopped(Stops)

// The first `missed` of the language's changes were over before the word arrived. `forms` has the
// word as it arrived, and then as it was after each of the other changes that it lived to see.
pub data History { missed: Size, forms: List<Frozen<Form>> }

pub fn History.outcome(self) -> Frozen<Form> { @forms[@forms.size - 1] }

// Returns the word once the language's first `count` changes have run, unless it came later
// or its history ended before.
pub fn History.after(self, count: Size) -> read Form? { (try @forms.get(count - @missed)).value }

// Follows a word to the end of the year `until`, if there is one, which is not before it arrives.
// If it's a coinage, `parts` has the form that each of its parts had at the time.
pub fn derive(
  language: Language,
  entry: Entry,
  parts: [Frozen<Form>],
  until: Year?,
  inventory: Inventory,
) -> History {
  spec end = result.missed + result.forms.size - 1

  // A word misses exactly the changes that aren't later than its arrival.
  claim every index, change in language.changes {
    (index < result.missed) == (entry.arrival is some(year) and change.year <= year)
  }

  // Its history reaches every change up to the year that's given, and no later one.
  claim result.missed <= end <= language.changes.size
  claim every index, change in language.changes {
    (index >= end) == (until is some(year) and change.year > year)
  }

  // Each change in between acts on it once, in order.
  claim every step in 0..result.forms.size - 1 {
    identical(
      result.forms[step + 1],
      undergo(result.forms[step], language.changes[result.missed + step], inventory),
    )
  }

  // It starts as it was written, divided and stressed by the settings of the last change it missed.
  claim if entry.origin is :spelled(spelling) {
    result.forms[0] is :spoken(word)
      and word.sounds == spelling.sounds
      and word == Word(spelling.sounds, spelling.stressed, language.prosody_after(result.missed))
  }

  // Every form is divided by the settings of its own time.
  claim every step, form in result.forms {
    if form is :spoken(word) {
      word.syllables == language.prosody_after(result.missed + step).divide(word.sounds)
    }
  }

  // The outcome is the last of them.
  claim identical(result.outcome(), result.forms[end - result.missed])
  claim if result.outcome() is :spoken(word) {
    word.syllables == language.prosody_after(end).divide(word.sounds)
  }

  // A loan that's newer than every change keeps the sounds that it came with.
  claim if entry.origin is :spelled(spelling)
      and entry.arrival is some(year)
      and language.changes.all(change => change.year <= year) {
    result.outcome() is :spoken(word) and word.sounds == spelling.sounds
  }

  missed = if entry.arrival is some(year) { language.changes_until(year) } else { 0 }
  reached = if until is some(year) { language.changes_until(year) } else { language.changes.size }
  first = first_form(entry.origin, parts, language.prosody_after(missed))
  var forms: List<Frozen<Form>> = [Frozen.of(first)]
  for change in language.changes[missed..reached] {
    forms.push(undergo(forms[forms.size - 1], change, inventory))
  }

  History { missed, forms }
}

fn first_form(origin: Origin, parts: [Frozen<Form>], prosody: Prosody) -> Form {
  match origin {
    :spelled(spelling) => :spoken(Word(spelling.sounds, spelling.stressed, prosody))
    :coined(coinage) => join(parts, coinage.marked, prosody)
  }
}

fn join(parts: [Frozen<Form>], marked: Size?, prosody: Prosody) -> Form {
  var sounds = List<SoundId>(), stressed: Size? = none, stops = List<Stop>()
  for index, part in parts {
    match part.value {
      :spoken(word) => {
        if marked == index and word.stressed_sound() is some(at) { stressed = sounds.size + at }
        sounds.extend(word.sounds)
      }
      :stopped(causes) => stops.extend(causes)
    }
  }

  if stops.is_empty() {
    :spoken(Word(sounds, stressed, prosody))
  } else {
    :stopped(distinct(stops))
  }
}

// Parts can share a cause, which would otherwise pile up along a chain of coinages.
fn distinct(stops: [Stop]) -> List<Stop> {
  var seen = Set<(Int, Problem)>(), kept = List<Stop>()
  for stop in stops {
    if seen.add((stop.change.line, stop.problem)) { kept.push(stop) }
  }

  kept
}

fn undergo(form: Frozen<Form>, change: Frozen<Change>, inventory: Inventory) -> Frozen<Form> {
  // Once a word has stopped, no later change makes up a form for it.
  claim if form is :stopped(_) { identical(result, form) }

  // A rule is applied once. If it fails, the word stops, and keeps that change and that problem.
  claim if form is :spoken(word) and change.action is :rule(rule) {
    if rule.apply(word, inventory, change.prosody) returns next {
      result is :spoken(now) and now == next
    }
  }

  claim if form is :spoken(word) and change.action is :rule(rule) {
    if rule.apply(word, inventory, change.prosody) fails problem {
      result is :stopped([stop]) and identical(stop.change, change) and stop.problem == problem
    }
  }

  // A new setting never alters a sound or stops a word, and divides the word afresh.
  claim if form is :spoken(word) and change.action is not :rule(_) {
    result is :spoken(now)
      and now.sounds == word.sounds
      and now.syllables == change.prosody.divide(word.sounds)
  }

  // A new rule for stress overrides the word's own. New onsets leave it on its vowel.
  claim if form is :spoken(_) and change.action is :new_stress {
    result is :spoken(now) and now.stress == change.prosody.stress.choose(now.syllables)
  }

  claim if form is :spoken(word)
      and change.action is :new_onsets
      and word.stressed_sound() is some(at)
      and at < word.sounds.size
      and change.prosody.nuclei.has(word.sounds[at]) {
    result is :spoken(now) and now.stressed_sound() == at
  }

  :spoken(word) = form else return form
  next = match change.action {
    :rule(rule) => rule.apply(word, inventory, change.prosody) catch problem {
      return Frozen.of(Form.stopped([Stop { change, problem }]))
    }
    :new_stress => Word(word.sounds, none, change.prosody)
    :new_onsets => Word(word.sounds, word.stressed_sound(), change.prosody)
  }

  if next == word { form } else { Frozen.of(Form.spoken(next)) }
}

pub fn Form.spell(self, inventory: Inventory) -> Text {
  match self {
    :spoken(word) => word.spell(inventory)
    :stopped(_) => "?"
  }
}
