// Lays out what a survey found, for a terminal.
import unicode
import ./history { Form, History }
import ./homophones { Cause, find_homophones }
import ./languages { Change, Entry, Fate, Language, Origin, Part, Stage, Year }
import ./sound_change { Problem }
import ./sounds { Inventory }
import ./survey { Column, Survey }

const lost = "†"

// Has a row for each word and a column for each language.
pub fn cognate_table(survey: Survey) -> Text {
  var rows: List<List<Text>> = [["meaning"] + survey.columns.map(column => column.language.name())]
  for entry in survey.entries {
    var row: List<Text> = [entry.meaning]
    for column in survey.columns { row.push(cell(column, entry, survey.inventory)) }
    if entry.arrival is some(year) {
      Arrival { verb, from } = how_it_came(entry.origin)
      row.push("{verb} by {entry.home}{from} in {year}")
    }

    rows.push(row)
  }

  unicode.format_table(rows, [])
}

// What all three reports say of how a word came, if it has a date.
data Arrival { verb: Str, from: Text = "" }

table how_it_came(origin: Origin) -> Arrival {
  :spelled(_)     => Arrival { verb: "borrowed" }
  :borrowed(loan) => Arrival { verb: "borrowed", from: " from {loan.source}" }
  :coined(_)      => Arrival { verb: "coined" }
}

fn cell(column: Column, entry: Entry, inventory: Inventory) -> Text {
  form = column.outcomes.get(entry.line) else return "-"
  if column.language.loss_of(entry) is not none { return lost }
  meaning = column.language.meaning_of(entry)
  if meaning == entry.meaning {
    form.spell(inventory)
  } else {
    "{form.spell(inventory)} \"{meaning}\""
  }
}

// Lists all that altered a word, under the language in which each took place.
pub fn word_history(survey: Survey, entry: Entry) -> Text {
  var rows = List<List<Text>>()
  for column in survey.columns {
    if column.outcomes.has(entry.line) { rows.append(history_rows(survey, column, entry)) }
  }

  "{entry.meaning}\n{unicode.format_table(rows.map(row => [""] + row), [:left, :left, :right])}"
}

// Each row has a language, a year, a form and what led to it.
fn history_rows(survey: Survey, column: Column, entry: Entry) -> List<List<Text>> {
  stages = stages_of(entry, column.language)

  // A branch that splits off after a loss adds nothing to what the language that lost it lists.
  if is_listed_elsewhere(stages[stages.size - 1], column, survey) { return [] }

  history = column.history(entry, survey.inventory)
  life = Life { entry, language: column.language, history, inventory: survey.inventory }
  var rows = List<List<Text>>()
  for index, stage in stages {
    if is_listed_elsewhere(stage, column, survey) { continue }
    (year, cause): (Year?, Text) = if index == 0 {
      (entry.arrival, describe_origin(column, entry, survey.inventory))
    } else {
      (stage.split, "from {stages[index - 1].name}")
    }

    life.add_rows(stage, year, cause, edit rows)
  }

  rows
}

// Returns the part of a line of descent that has a word: from its home, as far as any loss.
fn stages_of(entry: Entry, language: Language) -> List<Stage> {
  var stages = language.ancestors + [language.stage]
  if language.fates_of(entry).last() is some(fate) and fate.kind is :loss {
    last = stages.find_where(stage => stage.name == fate.home) else panic("fates are inherited")
    stages.truncate(last + 1)
  }

  home = stages.find_where(stage => stage.name == entry.home) else panic("words are inherited")
  stages.remove_range(0, home)
  stages
}

// An ancestor that has a column of its own lists its steps there.
fn is_listed_elsewhere(stage: Stage, column: Column, survey: Survey) -> Bool {
  stage.name != column.language.name() and survey.shows(stage.name)
}

// One word's history in one language and its ancestors.
data Life {
  entry: read Entry,
  language: read Language,
  history: History,
  inventory: read Inventory,
}

// Adds a row for how the word came into a stage in a year, and one for each of its steps there.
fn Life.add_rows(self, stage: Stage, year: Year?, take cause: Text, edit rows: List<List<Text>>) {
  first = if year is some(date) { @language.changes_until(date) } else { 0 }
  spelled = @form_after(first).spell(@inventory)
  rows.push([stage.name, year.map(it => "{it}") else "", spelled, cause])

  var steps = @change_steps(stage, first)
  steps.append(@fate_steps(stage))
  steps.sort_by(step => step.year)  // This leaves a year's changes first.
  for step in take steps { rows.push(["", "{step.year}", step.form, step.cause]) }
}

// Returns a step for each of a stage's changes that altered the word, from the one at `first`.
fn Life.change_steps(self, stage: Stage, first: Size) -> List<Step> {
  var steps = List<Step>()
  for index in first..@history.missed + @history.forms.size - 1 {
    change = @language.changes[index]
    if change.home != stage.name { break }
    form = @form_after(index + 1)
    if form != @form_after(index) { steps.push(change_step(change, form, @inventory)) }
  }

  steps
}

fn Life.fate_steps(self, stage: Stage) -> List<Step> {
  @language.fates_of(@entry).filter(fate => fate.home == stage.name).map(fate => {
    fate_step(fate, @form_after(@language.changes_until(fate.year)), @inventory)
  })
}

// Returns the word once the language's first `count` changes have run.
fn Life.form_after(self, count: Size) -> read Frozen<Form> {
  @history.forms[count - @history.missed]
}

// Says how a word came, and adds the forms that it was made from.
fn describe_origin(column: Column, entry: Entry, inventory: Inventory) -> Text {
  if entry.arrival is none { return "" }
  Arrival { verb, from } = how_it_came(entry.origin)
  forms = column.part_forms.parts_of(entry)
  match entry.origin {
    :spelled(_) => verb
    :borrowed(loan) => "{verb}{from} {forms[0].spell(inventory)} \"{loan.name}\""
    :coined(coinage) => {
      parts =
        List.filled_by(forms.size, at => describe_part(coinage.parts[at], forms[at], inventory))
      "{verb} from {parts.join(" + ")}"
    }
  }
}

fn describe_part(part: Part, form: Form, inventory: Inventory) -> Text {
  match part.kind {
    :spelled(_) => part.written
    :quoted(_) => "{part.written} ({form.spell(inventory)})"
  }
}

data Step { year: Year, form: Text, cause: Text }

fn change_step(change: Change, form: Form, inventory: Inventory) -> Step {
  cause = match form {
    :spoken(_) => change.name
    :stopped(stops) => "{change.name} {explain(stops[0].problem, inventory)}"
  }

  Step { year: change.year, form: form.spell(inventory), cause }
}

fn fate_step(fate: Fate, form: Form, inventory: Inventory) -> Step {
  match fate.kind {
    :shift(meaning) => Step {
      year: fate.year,
      form: form.spell(inventory),
      cause: "now means \"{meaning}\"",
    }
    :loss => Step { year: fate.year, form: lost, cause: "lost" }
  }
}

pub fn homophone_lists(survey: Survey) -> Text {
  var text = ""
  for column in survey.columns {
    rows: List<List<Text>> = find_homophones(column, survey.inventory).map(group => {
      meanings = group.entries.map(entry => column.language.meaning_of(entry)).join(" = ")
      ["", group.word.spell(survey.inventory), "{meanings}, {since(group.cause, column.language)}"]
    })

    listing = if rows.is_empty() {
      "  no words sound alike\n"
    } else {
      unicode.format_table(rows, [])
    }

    text.add("{column.language.name()}\n{listing}")
  }

  text
}

fn since(cause: Cause, language: Language) -> Text {
  match cause {
    :always_alike => "from the start"
    :arrival(entry) => "since \"{language.meaning_of(entry)}\" was {how_it_came(entry.origin).verb}"
    :change(change) => "since {label(change)}"
  }
}

spec fn none_stopped(column: Column, entries: [Frozen<Entry>]) -> Bool {
  every entry in entries { column.outcomes.get(entry.line) is not some(:stopped(_)) }
}

// Returns a message for each way in which a change stopped words, which starts with its line.
pub fn problem_messages(survey: Survey) -> List<Text> {
  // There's a message exactly when some word has stopped.
  claim result.is_empty() == every column in survey.columns { none_stopped(column, column.entries) }

  var stopped = Map<(Int, Text), Map<Int, Text>>()
  for index, column in survey.columns {
    spec was_clear = every each in survey.columns[..index] { none_stopped(each, each.entries) }

    invariant stopped.is_empty() == was_clear

    for done, entry in column.entries {
      invariant stopped.is_empty() == (was_clear and none_stopped(column, column.entries[..done]))

      :stopped(stops) = column.outcomes[entry.line] else continue
      for stop in stops {
        what = "{label(stop.change)} {explain(stop.problem, survey.inventory)}"
        stopped.get_or_insert((stop.change.line, what), Map())
          .put(entry.line, "\"{entry.meaning}\"")
      }
    }
  }

  stopped.keys().sorted().map(key => "{key.0}: {key.1}; it stopped {first_few(stopped[key])}")
}

fn label(change: Change) -> Text { "{change.name} ({change.home}, {change.year})" }

fn explain(problem: Problem, inventory: Inventory) -> Text {
  match problem {
    :undeclared(missing) => {
      base = inventory.sounds[missing.base].symbol
      "turns {base} into {inventory.describe(missing.choices)}, which is no declared sound"
    }
    :never_settles => "repeats without settling"
  }
}

// Names the words in the file's order, whichever language each was first seen in.
fn first_few(by_line: Map<Int, Text>) -> Text {
  names = by_line.keys().sorted().map(line => by_line[line])
  shown = names.first_items(5)
  if shown.size == names.size { return shown.join(", ") }
  "{shown.join(", ")} and {names.size - shown.size} more"
}
