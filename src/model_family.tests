// A slow model of the whole command. The program takes one word at a time down a list of inherited
// changes. The model takes the whole vocabulary through one year at a time.
import random { Rng }
import unicode
import ./model_rules { Rule, Stopped, draw_rule }
import ./model_words { Onsets, Settings, Spoken, draw_settings, draw_stress, draw_word, pick }

type Action = rule(Rule) | stress(Text) | onsets(Onsets)

// Only the ancestor's own words have no year.
type Event = word(year: Int?, Spoken, meaning: Text) | change(year: Int, Action, title: Text)

// `number` is the event's line in the file.
data Line { number: Int, language: Int, event: Event }

// Language 0 is the ancestor, whose `parent` and `split` mean nothing.
data Branch { parent: Int, split: Int }
pub type Family { settings: Settings, branches: List<Branch>, lines: List<Line>, pub file: Text }

// What's asked for on the command line. With a `meaning`, that's just its history.
pub type Request { languages: List<Int>, at: Int?, meaning: Text? }

// Every drawn date is between these.
const first_year = -5
const last_year = 30

fn Action.written(self) -> Text {
  match self {
    :rule(rule) => rule.written()
    :stress(stress) => stress
    :onsets(onsets) => onsets.written
  }
}

table keyword(action: Action) -> Text {
  :rule(rule) => rule.keyword()
  :stress(_)  => "stress"
  :onsets(_)  => "onsets"
}

table written(event: Event) -> Text {
  :word(none, word, meaning)       => "word {word.written()}: {meaning}"
  :word(some(year), word, meaning) => "borrow {year} {word.written()}: {meaning}"
  :change(year, action, title)     => "{keyword(action)} {year} {title}: {action.written()}"
}

fn name_of(action: Action, title: Str) -> Text {
  if not title.is_empty() { return title }
  if action is :rule(_) { action.written() } else { "{keyword(action)}: {action.written()}" }
}

// `by` names the change, whose line is `line`.
type Form = spoken(Spoken, spelled: Text) | stopped(line: Int, by: Text, reason: Text)

fn Form.spelled(self) -> Text {
  if self is :spoken(_, spelled) { spelled } else { "?" }
}

// The vocabulary just after something happened, by each word's line. `step` is what a history calls
// that, and `since` is what a list of words that sound alike does.
data Snapshot {
  language: Int,
  year: Text = "",
  step: Text = "",
  since: Text = "from the start",
  is_split: Bool = false,
  forms: Map<Int, Form> = Map(),
}

fn Family.line_of_descent(self, language: Int) -> List<Int> {
  if language == 0 { [0] } else { @line_of_descent(@branches[language].parent) + [language] }
}

fn pronounced(word: Spoken, settings: Settings) -> Form {
  spoken = settings.pronounce(word)
  :spoken(spoken, settings.spell(spoken))
}

// Returns all that happens to a language and its ancestors until the end of a year.
fn Family.chronicle(self, language: Int, until: Int) -> List<Snapshot> {
  var settings = copy @settings, now = Snapshot { language: 0 }
  for line in @lines {
    if line.event is :word(none, word, _) { now.forms[line.number] = pronounced(word, settings) }
  }

  var all: List<Snapshot> = [now]
  for year in first_year..=until {
    own = @lines.filter(line => line.language == now.language)
    now = Snapshot { ..now, year: "{year}", is_split: false }
    for line in own {
      if line.event is :change(date, action, title) and date == year {
        now.step = name_of(action, title)
        label = "{now.step} (L{now.language}, {year})"
        now.since = "since {label}"
        take_effect(action, line.number, label, edit settings, edit now.forms)
        all.push(now)
      }
    }

    for line in own {
      if line.event is :word(date, word, meaning) and date == year {
        now.forms[line.number] = pronounced(word, settings)
        all.push(Snapshot { ..now, step: "borrowed", since: "since \"{meaning}\" was borrowed" })
      }
    }

    for heir in @line_of_descent(language)[1..] {
      if @branches[heir].split == year {
        now = Snapshot { ..now, language: heir, step: "from L{now.language}", is_split: true }
        all.push(now)
      }
    }
  }

  all
}

fn take_effect(
  action: Action,
  line: Int,
  label: Str,
  edit settings: Settings,
  edit forms: Map<Int, Form>,
) {
  if action is :stress(stress) { settings.stress = stress }
  if action is :onsets(onsets) { settings.onsets = onsets }
  for key in forms.keys() {
    :spoken(word, _) = forms[key] else continue
    forms[key] = match action {
      :rule(rule) => pronounced(rule.run(word, settings), settings) catch Stopped(stop) {
        :stopped(line, label, stop.reason)
      }
      :stress(_) => pronounced(Spoken { ..word, stress: none }, settings)
      :onsets(_) => pronounced(word, settings)
    }
  }
}

data Column { language: Int, chronicle: List<Snapshot> }
data Word { line: Int, meaning: Text, note: List<Text> }

fn Column.form(self, word: Word) -> Form? { @chronicle[@chronicle.size - 1].forms.get(word.line) }

fn table_of(columns: [Column], words: [Word]) -> Text {
  heading: List<Text> = ["meaning"] + columns.map(column => "L{column.language}")
  rows = words.map(word => {
    cells: List<Text> =
      columns.map(column => column.form(word).map(form => form.spelled()) else "-")
    [word.meaning] + cells + word.note
  })

  unicode.format_table([heading] + rows, [])
}

fn history_of(columns: [Column], word: Word) -> Text {
  var rows = List<List<Text>>()
  for column in columns {
    var before: Form? = none
    for snapshot in column.chronicle {
      form = snapshot.forms.get(word.line) else continue
      is_new = snapshot.is_split or before is none
      is_elsewhere = snapshot.language != column.language
        and columns.any(other => other.language == snapshot.language)
      if (is_new or before != form) and not is_elsewhere {
        why = if not is_new and form is :stopped(_, _, reason) { " {reason}" } else { "" }
        name = if is_new { "L{snapshot.language}" } else { "" }
        rows.push(["", name, snapshot.year, form.spelled(), snapshot.step + why])
      }

      before = form
    }
  }

  "{word.meaning}\n{unicode.format_table(rows, [:left, :left, :right])}"
}

// Returns none unless the word has arrived and hasn't stopped.
fn sound_of(form: Form?) -> Spoken? {
  if form is some(:spoken(word, _)) { word } else { none }
}

fn homophones_in(column: Column, words: [Word]) -> Text {
  var rows = List<List<Text>>()
  for word in words {
    sound = sound_of(column.form(word)) else continue
    alike = words.filter(other => sound_of(column.form(other)) == sound)
    if alike.size < 2 or alike[0] != word { continue }
    met = column.chronicle.first_where(snapshot => {
      first = sound_of(snapshot.forms.get(word.line))
      first is not none and alike.all(other => sound_of(snapshot.forms.get(other.line)) == first)
    }) else panic("they're alike in the last one")

    spelled = column.form(word).map(form => form.spelled()) else ""
    rows.push(["", spelled, "{alike.map(other => other.meaning).join(" = ")}, {met.since}"])
  }

  listing = if rows.is_empty() {
    "  no words sound alike\n"
  } else {
    unicode.format_table(rows, [])
  }

  "L{column.language}\n{listing}"
}

fn complaints(columns: [Column], words: [Word]) -> Text {
  var stops = Set<(Int, Text, Int)>()
  for column in columns {
    for index, word in words {
      if column.form(word) is some(:stopped(line, by, reason)) {
        stops.add((line, "{by} {reason}", index))
      }
    }
  }

  var text = ""
  for group in stops.keys().sorted().chunks_by(stop => (stop.0, stop.1)) {
    names = group.first_items(5).map(stop => "\"{words[stop.2].meaning}\"").join(", ")
    more = if group.size > 5 { " and {group.size - 5} more" } else { "" }
    text.add("centuries: family:{group[0].0}: {group[0].1}; it stopped {names}{more}\n")
  }

  text
}

// Returns what the command prints on standard output and on standard error.
pub fn Family.output(self, request: Request) -> (Text, Text) {
  until = request.at else last_year
  everyone = List.filled_by(@branches.size, index => Int(index))
  columns = (if request.languages.is_empty() { everyone } else { request.languages })
    .filter(language => language == 0 or @branches[language].split <= until)
    .map(language => Column { language, chronicle: @chronicle(language, until) })

  var words = List<Word>()
  for line in @lines {
    :word(year, _, meaning) = line.event else continue
    note: List<Text> = if year is some(date) {
      ["borrowed by L{line.language} in {date}"]
    } else {
      []
    }

    word = Word { line: line.number, meaning, note }
    is_asked = request.meaning is none or request.meaning == meaning
    if is_asked and columns.any(column => column.form(word) is not none) { words.push(word) }
  }

  histories = words.map(word => history_of(columns, word)).join("\n")
  all = "== Related words ==\n{table_of(columns, words)}\n== Histories ==\n{histories}"
    + "\n== Words that sound alike ==\n{columns.map(column => homophones_in(column, words)).join("")}"
  (if request.meaning is none { all } else { histories }, complaints(columns, words))
}

// The file has to be called `family`.
pub fn Request.arguments(self) -> Text {
  var text = "family"
  if @meaning is some(meaning) { text.add(" history {meaning}") }
  for language in @languages { text.add(" -l L{language}") }
  if @at is some(year) { text.add(" --at {year}") }
  text
}

fn draw_action(edit rng: Rng) -> Action {
  match rng.below(6) {
    0 => :stress(draw_stress(edit rng))
    1 => :onsets(pick(edit rng, Onsets.all))
    else => :rule(draw_rule(edit rng))
  }
}

// Dates are close together, so that changes, loans and splits often share a year. A word's line may
// be anywhere among the changes.
fn draw_events(edit rng: Rng, after: Int, own_words: Int, stock: [Spoken]) -> List<Event> {
  years = List.filled_by(rng.below(6), _ => after + 1 + rng.below(5)).sorted()
  var events = years.map(year => {
    Event.change(
      year,
      draw_action(edit rng),
      if rng.chance(0.5) { "Law{rng.below(99)}" } else { "" },
    )
  })

  for index in 0..own_words + rng.below(4) {
    year: Int? = if index < own_words { none } else { after + 1 + rng.below(5) }
    word = if rng.chance(0.4) { pick(edit rng, stock) } else { draw_word(edit rng, 7) }
    meaning = if index == 0 { "w0" } else { "w{rng.below(9)}" }
    events.insert(rng.below(events.size + 1), :word(year, word, meaning))
  }

  events
}

pub fn draw_family(edit rng: Rng) -> Family {
  settings = draw_settings(edit rng)
  stock = List.filled_by(3, _ => draw_word(edit rng, 4))
  var branches = List<Branch>(), lines = List<Line>(), file = settings.header()
  for language in 0..=rng.below(5) {
    if language == 0 {
      branches.push(Branch { parent: 0, split: first_year })
      file.add("language L0\n")
    } else {
      parent = rng.below(language)
      branches.push(Branch { parent, split: branches[parent].split + rng.below(6) })
      file.add("language L{language} from L{parent} at {branches[language].split}\n")
    }

    own_words = if language == 0 { 1 + rng.below(6) } else { 0 }
    for event in draw_events(edit rng, branches[language].split, own_words, stock) {
      file.add("{written(event)}\n")
      lines.push(Line { number: file.count("\n"), language, event })
    }
  }

  Family { settings, branches, lines, file }
}

// The request is one that the command accepts.
pub fn Family.draw_request(self, edit rng: Rng) -> Request {
  at: Int? = if rng.chance(0.3) { first_year + rng.below(12) } else { none }
  existing = List
    .filled_by(@branches.size, index => Int(index))
    .filter(language => @branches[language].split <= (at else last_year))
  languages = if rng.chance(0.4) { rng.sample(existing, min(2, existing.size)) } else { [] }
  Request { languages, at, meaning: if rng.chance(0.2) { "w0" } else { none } }
}
