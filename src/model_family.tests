// A slow model of the whole command. The program takes one word at a time down a list of inherited
// changes. The model takes the whole vocabulary through one year at a time.
import random { Rng }
import unicode
import ./model_rules { Rule, Stopped, draw_rule }
import ./model_words { Onsets, Settings, Spoken, draw_settings, draw_stress, draw_word, pick }

type Action = rule(Rule) | stress(Text) | onsets(Onsets)

type Part = quoted(name: Text, is_marked: Bool) | spelled(Spoken)

// The word that a loan names.
data Source { language: Int, name: Text, is_marked: Bool }

// Only the ancestor's own words have no year.
type Event =
  | word(year: Int?, Spoken, meaning: Text)
  | change(year: Int, Action, title: Text)
  | loan(year: Int, Source, meaning: Text)
  | coin(year: Int, List<Part>, meaning: Text)
  | shift(year: Int, name: Text, meaning: Text)
  | lose(year: Int, name: Text)

// `number` is the event's line in the file.
data Line { number: Int, language: Int, event: Event }

// Language 0 is the ancestor, whose `parent` and `split` mean nothing.
data Branch { parent: Int, split: Int }

// A name that finds no word or several, or a source that won't do. `says` is part of the message.
pub data Mistake { line: Int, says: Text }

pub type Family {
  settings: Settings,
  branches: List<Branch>,
  lines: List<Line>,
  pub file: Text,
  pub mistake: Mistake?,
}

// What's asked for on the command line. With a `meaning`, that's just its history.
pub type Request { languages: List<Int>, at: Int?, meaning: Text? }

// Every drawn date is between these.
const first_year = -5
const last_year = 30

fn Action.written(self) -> Text {
  match self {
    :rule(rule) => rule.written()
    :stress(stress) => stress
    :onsets(onsets) => onsets.written
  }
}

table keyword(action: Action) -> Text {
  :rule(rule) => rule.keyword()
  :stress(_)  => "stress"
  :onsets(_)  => "onsets"
}

table written_part(part: Part) -> Text {
  :quoted(name, true)  => "ˈ\"{name}\""
  :quoted(name, false) => "\"{name}\""
  :spelled(word)       => word.written()
}

table written(event: Event) -> Text {
  :word(none, word, meaning)       => "word {word.written()}: {meaning}"
  :word(some(year), word, meaning) => "borrow {year} {word.written()}: {meaning}"
  :change(year, action, title)     => "{keyword(action)} {year} {title}: {action.written()}"
  :loan(year, source, meaning)     => "borrow {year} {written_part(:quoted(source.name, source.is_marked))} from L{source.language}: {meaning}"
  :coin(year, parts, meaning)      => "coin {year} {parts.map(part => written_part(part)).join(" + ")}: {meaning}"
  :shift(year, name, meaning)      => "shift {year} \"{name}\": {meaning}"
  :lose(year, name)                => "lose {year} \"{name}\""
}

fn name_of(action: Action, title: Str) -> Text {
  if not title.is_empty() { return title }
  if action is :rule(_) { action.written() } else { "{keyword(action)}: {action.written()}" }
}

// `by` names the change, whose line is `line`.
data Stop { line: Int, by: Text, reason: Text }
type Form = spoken(Spoken, spelled: Text) | stopped(List<Stop>)

fn Form.spelled(self) -> Text {
  if self is :spoken(_, spelled) { spelled } else { "?" }
}

// The vocabulary just after something happened, by each word's line. `step` is what a history calls
// that, and `since` is what a list of words that sound alike does. If it only happened to one word,
// `about` is that word, and `since` comes after its meaning.
data Snapshot {
  language: Int,
  year: Text = "",
  step: Text = "",
  since: Text = "from the start",
  is_split: Bool = false,
  about: Int? = none,
  forms: Map<Int, Form> = Map(),
  meanings: Map<Int, Text> = Map(),
  lost: Set<Int> = Set(),
}

fn has_name(meaning: Str, name: Str) -> Bool {
  meaning == name.lower_ascii() or meaning.split_text(", ").has(name.lower_ascii())
}

// Returns the word that a name on a line stands for.
fn Snapshot.named(self, name: Str, line: Int) -> Int {
  found = @meanings.keys()
    .filter(key => key < line and not @lost.has(key) and has_name(@meanings[key], name))
  [only] = found
    else fail Mistake { line, says: if found.is_empty() { "no word" } else { "several words" } }
  only
}

// Returns the new word, and what its history says of it.
fn Snapshot.coin(self, parts: [Part], line: Int, settings: Settings) -> (Form, Text) {
  var joined = Spoken { letters: "", stress: none }, stops = List<Stop>(), told = List<Text>()
  for part in parts {
    (word, is_marked): (Spoken, Bool) = match part {
      :spelled(word) => {
        told.push(word.written())
        (word, true)
      }
      :quoted(name, is_marked) => {
        form = @forms[@named(name, line)]
        told.push("{written_part(part)} ({form.spelled()})")
        if form is :stopped(causes) { stops.extend(causes) }
        (sound_of(form) else continue, is_marked)
      }
    }

    if is_marked and word.stress is some(at) { joined.stress = joined.letters.size + at }
    joined.letters.add(word.letters)
  }

  form: Form = if stops.is_empty() { pronounced(joined, settings) } else { :stopped(stops) }
  (form, "coined from {told.join(" + ")}")
}

// Returns the form of the word that a loan names, by running the source afresh to the year's end.
fn Family.look_up(self, source: Source, year: Int, line: Line) -> Form {
  if source.language >= line.language {
    fail Mistake { line: line.number, says: "another language" }
  }

  if not @line_of_descent(line.language).has(source.language) {
    fail Mistake { line: line.number, says: "sister branches" }
  }

  chronicle = @chronicle(source.language, year)
  then = chronicle[chronicle.size - 1]
  then.forms[then.named(source.name, line.number)]
}

// Returns whether the line is one that acts on a single word in this year.
fn Snapshot.take_turn(
  edit self,
  line: Line,
  year: Int,
  settings: Settings,
  family: Family,
) -> Bool {
  match line.event {
    :word(some(date), word, meaning) if date == year => {
      @add(line.number, pronounced(word, settings), meaning)
      @step = "borrowed"
      @since = "was borrowed"
    }
    :loan(date, source, meaning) if date == year => {
      there = family.look_up(source, year, line)
      here = if there is :spoken(word, _) {
        pronounced(
          Spoken { ..word, stress: if source.is_marked { word.stress } else { none } },
          settings,
        )
      } else {
        there
      }

      @add(line.number, here, meaning)
      @step = "borrowed from L{source.language} {there.spelled()} \"{source.name}\""
      @since = "was borrowed"
    }
    :coin(date, parts, meaning) if date == year => {
      (form, step) = @coin(parts, line.number, settings)
      @add(line.number, form, meaning)
      @step = step
      @since = "was coined"
    }
    :shift(date, name, meaning) if date == year => {
      key = @named(name, line.number)
      @meanings[key] = meaning
      @about = key
      @step = "now means \"{meaning}\""
    }
    :lose(date, name) if date == year => {
      key = @named(name, line.number)
      @lost.add(key)
      @about = key
      @step = "lost"
    }
    else => return false
  }

  true
}

fn Snapshot.add(edit self, key: Int, take form: Form, meaning: Str) {
  @forms[key] = form
  @meanings[key] = meaning
  @about = key
}

fn Family.line_of_descent(self, language: Int) -> List<Int> {
  if language == 0 { [0] } else { @line_of_descent(@branches[language].parent) + [language] }
}

fn pronounced(word: Spoken, settings: Settings) -> Form {
  spoken = settings.pronounce(word)
  :spoken(spoken, settings.spell(spoken))
}

// Returns all that happens to a language and its ancestors until the end of a year.
fn Family.chronicle(self, language: Int, until: Int) -> List<Snapshot> {
  var settings = copy @settings, now = Snapshot { language: 0 }
  for line in @lines {
    if line.event is :word(none, word, meaning) {
      now.add(line.number, pronounced(word, settings), meaning)
    }
  }

  now.about = none
  var all: List<Snapshot> = [now]
  for year in first_year..=until {
    own = @lines.filter(line => line.language == now.language)
    now = Snapshot { ..now, year: "{year}", is_split: false, about: none }
    for line in own {
      if line.event is :change(date, action, title) and date == year {
        now.step = name_of(action, title)
        label = "{now.step} (L{now.language}, {year})"
        now.since = "since {label}"
        take_effect(action, line.number, label, now.lost, edit settings, edit now.forms)
        all.push(now)
      }
    }

    for line in own {
      if now.take_turn(line, year, settings, self) { all.push(now) }
    }

    for heir in @line_of_descent(language)[1..] {
      if @branches[heir].split == year {
        now = Snapshot { ..now, language: heir, step: "from L{now.language}", is_split: true }
        all.push(now)
      }
    }
  }

  all
}

fn take_effect(
  action: Action,
  line: Int,
  label: Str,
  lost: Set<Int>,
  edit settings: Settings,
  edit forms: Map<Int, Form>,
) {
  if action is :stress(stress) { settings.stress = stress }
  if action is :onsets(onsets) { settings.onsets = onsets }
  for key in forms.keys().filter(each => not lost.has(each)) {
    :spoken(word, _) = forms[key] else continue
    forms[key] = match action {
      :rule(rule) => pronounced(rule.run(word, settings), settings) catch Stopped(stop) {
        :stopped([Stop { line, by: label, reason: stop.reason }])
      }
      :stress(_) => pronounced(Spoken { ..word, stress: none }, settings)
      :onsets(_) => pronounced(word, settings)
    }
  }
}

data Column { language: Int, chronicle: List<Snapshot> }
data Word { line: Int, meaning: Text, note: List<Text> }

fn Column.end(self) -> read Snapshot { @chronicle[@chronicle.size - 1] }
fn Column.form(self, word: Word) -> Form? { @end().forms.get(word.line) }

fn Column.cell(self, word: Word) -> Text {
  form = @form(word) else return "-"
  if @end().lost.has(word.line) { return "†" }
  meaning = @end().meanings[word.line]
  form.spelled() + if meaning == word.meaning { "" } else { " \"{meaning}\"" }
}

fn Column.has_meant(self, word: Word, name: Str) -> Bool {
  @chronicle.any(
    snapshot => snapshot.meanings.get(word.line) is some(meaning) and has_name(meaning, name)
  )
}

fn table_of(columns: [Column], words: [Word]) -> Text {
  heading: List<Text> = ["meaning"] + columns.map(column => "L{column.language}")
  rows = words.map(word => {
    [word.meaning] + columns.map(column => column.cell(word)) + word.note
  })

  unicode.format_table([heading] + rows, [])
}

fn history_of(columns: [Column], word: Word) -> Text {
  var rows = List<List<Text>>()
  for column in columns {
    var before: Form? = none, own = List<List<Text>>()
    for snapshot in column.chronicle {
      form = snapshot.forms.get(word.line) else continue
      is_new = snapshot.is_split or before is none
      is_elsewhere = snapshot.language != column.language
        and columns.any(other => other.language == snapshot.language)
      is_lost = snapshot.lost.has(word.line)
      if (is_new or before != form or snapshot.about == word.line) and not is_elsewhere {
        why = if not is_new and before != form and form is :stopped([stop]) {
          " {stop.reason}"
        } else {
          ""
        }

        name = if is_new { "L{snapshot.language}" } else { "" }
        spelled = if is_lost { "†" } else { form.spelled() }
        own.push(["", name, snapshot.year, spelled, snapshot.step + why])
      }

      if is_lost {
        if is_elsewhere { own.clear() }
        break
      }

      before = form
    }

    rows.append(own)
  }

  "{word.meaning}\n{unicode.format_table(rows, [:left, :left, :right])}"
}

// Returns none unless the word has arrived and hasn't stopped.
fn sound_of(form: Form?) -> Spoken? {
  if form is some(:spoken(word, _)) { word } else { none }
}

fn homophones_in(column: Column, all_words: [Word]) -> Text {
  words = all_words.filter(word => not column.end().lost.has(word.line))
  meanings = column.end().meanings
  var rows = List<List<Text>>()
  for word in words {
    sound = sound_of(column.form(word)) else continue
    alike = words.filter(other => sound_of(column.form(other)) == sound)
    if alike.size < 2 or alike[0] != word { continue }
    met = column.chronicle.first_where(snapshot => {
      first = sound_of(snapshot.forms.get(word.line))
      first is not none and alike.all(other => sound_of(snapshot.forms.get(other.line)) == first)
    }) else panic("they're alike in the last one")

    spelled = column.form(word).map(form => form.spelled()) else ""
    since = if met.about is some(key) { "since \"{meanings[key]}\" {met.since}" } else { met.since }
    rows.push(["", spelled, "{alike.map(other => meanings[other.line]).join(" = ")}, {since}"])
  }

  listing = if rows.is_empty() {
    "  no words sound alike\n"
  } else {
    unicode.format_table(rows, [])
  }

  "L{column.language}\n{listing}"
}

fn complaints(columns: [Column], words: [Word]) -> Text {
  var stops = Set<(Int, Text, Int)>()
  for column in columns {
    for index, word in words {
      if column.form(word) is some(:stopped(causes)) {
        for stop in causes { stops.add((stop.line, "{stop.by} {stop.reason}", index)) }
      }
    }
  }

  var text = ""
  for group in stops.keys().sorted().chunks_by(stop => (stop.0, stop.1)) {
    names = group.first_items(5).map(stop => "\"{words[stop.2].meaning}\"").join(", ")
    more = if group.size > 5 { " and {group.size - 5} more" } else { "" }
    text.add("centuries: family:{group[0].0}: {group[0].1}; it stopped {names}{more}\n")
  }

  text
}

// Returns what the command prints on standard output and on standard error, and its exit code.
pub fn Family.output(self, request: Request) -> (Text, Text, u8) {
  until = request.at else last_year
  everyone = List.filled_by(@branches.size, index => Int(index))
  columns = (if request.languages.is_empty() { everyone } else { request.languages })
    .filter(language => language == 0 or @branches[language].split <= until)
    .map(language => Column { language, chronicle: @chronicle(language, until) })

  var words = List<Word>()
  for line in @lines {
    (meaning, note): (Text, List<Text>) = match line.event {
      :word(none, _, meaning) => (meaning, [])
      :word(some(year), _, meaning) => (meaning, ["borrowed by L{line.language} in {year}"])
      :loan(year, source, meaning) =>
        (meaning, ["borrowed by L{line.language} from L{source.language} in {year}"])
      :coin(year, _, meaning) => (meaning, ["coined by L{line.language} in {year}"])
      else => continue
    }

    word = Word { line: line.number, meaning, note }
    if columns.any(column => column.form(word) is not none) { words.push(word) }
  }

  if request.meaning is some(name) {
    words.retain(word => columns.any(column => column.has_meant(word, name)))
    if words.is_empty() { return ("", "centuries: no word means \"{name}\"\n", 2) }
  }

  histories = words.map(word => history_of(columns, word)).join("\n")
  all = "== Related words ==\n{table_of(columns, words)}\n== Histories ==\n{histories}"
    + "\n== Words that sound alike ==\n{columns.map(column => homophones_in(column, words)).join("")}"
  errors = complaints(columns, words)
  (
    if request.meaning is none { all } else { histories },
    errors,
    if errors.is_empty() { 0 } else { 1 },
  )
}

// The file has to be called `family`.
pub fn Request.arguments(self) -> Text {
  var text = "family"
  if @meaning is some(meaning) { text.add(" history {meaning}") }
  for language in @languages { text.add(" -l L{language}") }
  if @at is some(year) { text.add(" --at {year}") }
  text
}

fn draw_action(edit rng: Rng) -> Action {
  match rng.below(6) {
    0 => :stress(draw_stress(edit rng))
    1 => :onsets(pick(edit rng, Onsets.all))
    else => :rule(draw_rule(edit rng))
  }
}

// Dates are close together, so that changes, loans and splits often share a year. A word's line may
// be anywhere among the changes.
fn draw_events(edit rng: Rng, after: Int, own_words: Int, stock: [Spoken]) -> List<Event> {
  years = List.filled_by(rng.below(6), _ => after + 1 + rng.below(5)).sorted()
  var events = years.map(year => {
    Event.change(
      year,
      draw_action(edit rng),
      if rng.chance(0.5) { "Law{rng.below(99)}" } else { "" },
    )
  })

  for index in 0..own_words + rng.below(4) {
    year: Int? = if index < own_words { none } else { after + 1 + rng.below(5) }
    word = if rng.chance(0.4) { pick(edit rng, stock) } else { draw_word(edit rng, 7) }
    meaning = if index == 0 { "w0" } else { "w{rng.below(9)}" }
    events.insert(rng.below(events.size + 1), :word(year, word, meaning))
  }

  events
}

fn draw_name(edit rng: Rng) -> Text {
  if rng.chance(0.05) { "w1, w9" } else { "{pick(edit rng, ["w", "w", "W"])}{rng.below(12)}" }
}

// Draws a coinage, a shift or a loss, whose names may find nothing.
fn draw_turn(edit rng: Rng, kind: Int, year: Int, stock: [Spoken]) -> Event {
  meaning = if rng.chance(0.2) { "w{rng.below(3)}, w9" } else { "w{rng.below(12)}" }
  if kind == 0 { return :lose(year, draw_name(edit rng)) }
  if kind == 1 { return :shift(year, draw_name(edit rng), meaning) }

  marked = rng.below(5)
  var parts = List<Part>()
  for index in 0..=rng.below(3) {
    word = pick(edit rng, stock)
    parts.push(
      if rng.chance(0.7) {
        :quoted(draw_name(edit rng), index == marked)
      } else {
        :spelled(Spoken { ..word, stress: if index == marked { word.stress } else { none } })
      }
    )
  }

  :coin(year, parts, meaning)
}

fn Family.next_line(self, take event: Event) -> Line {
  Line { number: @file.count("\n") + 1, language: @branches.size - 1, event }
}

fn Family.write(edit self, event: Event) {
  @lines.push(@next_line(event))
  @file.add("{written(event)}\n")
}

// Names don't depend on sounds, so this leaves out the changes.
fn Family.mistake_in(self, event: Event) -> Mistake? {
  lines = @lines.filter(line => line.event is not :change(_, _, _)) + [@next_line(event)]
  _ = Family { ..self, lines }.chronicle(@branches.size - 1, last_year) catch e { return e }
  none
}

// Tries a few times for a line whose names are good, but now and then leaves a mistake in.
fn Family.write_turn(edit self, edit rng: Rng, year: Int, stock: [Spoken]) {
  kind = rng.below(5)
  for _ in 0..12 {
    event = draw_turn(edit rng, kind, year, stock)
    if @try_to_write(edit rng, event) { return }
  }
}

// Does the same for a loan that names its source. Its date is in no order, and a source that it
// tries may be any language, even one that's below it.
fn Family.write_loan(edit self, edit rng: Rng, after: Int) {
  for _ in 0..20 {
    source = Source {
      language: rng.below(@branches.size + 1),
      name: draw_name(edit rng),
      is_marked: rng.chance(0.4),
    }

    event = Event.loan(after + 1 + rng.below(7), source, "w{rng.below(12)}")
    if @try_to_write(edit rng, event) { return }
  }
}

fn Family.try_to_write(edit self, edit rng: Rng, event: Event) -> Bool {
  mistake = @mistake_in(event)
  if mistake is not none and not rng.chance(0.003) { return false }
  @mistake = mistake
  @write(event)
  true
}

// With `has_turns`, words are also coined, shifted and lost, anywhere among the other lines. With
// `has_sources`, branches also have loans that name their source.
pub fn draw_family(edit rng: Rng, has_turns: Bool, has_sources: Bool) -> Family {
  settings = draw_settings(edit rng)
  stock = List.filled_by(3, _ => draw_word(edit rng, 4))
  var family = Family { settings, branches: [], lines: [], file: settings.header(), mistake: none }
  for language in 0..=rng.below(5) {
    parent = if language == 0 { 0 } else { rng.below(language) }
    split = if language == 0 { first_year } else { family.branches[parent].split + rng.below(6) }
    family.branches.push(Branch { parent, split })
    family.file.add(
      if language == 0 {
        "language L0\n"
      } else {
        "language L{language} from L{parent} at {split}\n"
      }
    )

    own_words = if language == 0 { 1 + rng.below(6) } else { 0 }
    var year = split + 1
    for event in draw_events(edit rng, split, own_words, stock) {
      family.write(event)
      if has_sources and language > 0 and family.mistake is none and rng.chance(0.5) {
        family.write_loan(edit rng, split)
      }

      while has_turns and family.mistake is none and rng.chance(0.45) {
        if year < split + 6 and rng.chance(0.5) { year += 1 }
        family.write_turn(edit rng, year, stock)
      }
    }
  }

  family
}

// Its languages and its year are ones that the command accepts.
pub fn Family.draw_request(self, edit rng: Rng) -> Request {
  at: Int? = if rng.chance(0.3) { first_year + rng.below(12) } else { none }
  existing = List
    .filled_by(@branches.size, index => Int(index))
    .filter(language => @branches[language].split <= (at else last_year))
  languages = if rng.chance(0.4) { rng.sample(existing, min(2, existing.size)) } else { [] }
  var request = Request { languages, at, meaning: if rng.chance(0.2) { "w0" } else { none } }
  if @lines.any(line => line.event is not :word(_, _, _) | :change(_, _, _)) and rng.chance(0.25) {
    request.meaning = "w{rng.below(12)}"
  }

  request
}
