// Lays out what a survey found, for a terminal.
import unicode
import ./history { Form }
import ./homophones { Cause, find_homophones }
import ./languages { Change, Entry, Fate, Language, Origin, Year }
import ./sound_change { Problem }
import ./sounds { Inventory }
import ./survey { Column, Survey }

const lost = "†"

// Has a row for each word and a column for each language.
pub fn cognate_table(survey: Survey) -> Text {
  var rows: List<List<Text>> = [["meaning"] + survey.columns.map(column => column.language.name())]
  for entry in survey.entries {
    var row: List<Text> = [entry.meaning]
    for column in survey.columns { row.push(cell(column, entry, survey.inventory)) }
    if entry.arrival is some(year) {
      row.push("{how_it_came(entry.origin)} by {entry.home}{from_where(entry.origin)} in {year}")
    }

    rows.push(row)
  }

  unicode.format_table(rows, [])
}

// This is only for a word that has a date.
table how_it_came(origin: Origin) -> Str {
  :spelled(_) or :borrowed(_) => "borrowed"
  :coined(_)                  => "coined"
}

table from_where(origin: Origin) -> Text {
  :borrowed(loan) => " from {loan.source}"
  else            => ""
}

fn cell(column: Column, entry: Entry, inventory: Inventory) -> Text {
  form = column.outcomes.get(entry.line) else return "-"
  if column.language.loss_of(entry) is not none { return lost }
  meaning = column.language.meaning_of(entry)
  if meaning == entry.meaning {
    form.spell(inventory)
  } else {
    "{form.spell(inventory)} \"{meaning}\""
  }
}

// Lists all that altered a word, under the language in which each took place.
pub fn word_history(survey: Survey, entry: Entry) -> Text {
  var rows = List<List<Text>>()
  for column in survey.columns {
    if column.outcomes.has(entry.line) { rows.append(history_rows(survey, column, entry)) }
  }

  "{entry.meaning}\n{unicode.format_table(rows.map(row => [""] + row), [:left, :left, :right])}"
}

// Each row has a language, a year, a form and what led to it. An ancestor that has a column of its
// own is left out, since its steps are listed there.
fn history_rows(survey: Survey, column: Column, entry: Entry) -> List<List<Text>> {
  language = column.language
  history = column.history(entry, survey.inventory)
  changes = language.changes[history.missed..history.missed + history.forms.size - 1]
  var stages = language.ancestors + [language.stage]
  home = stages.find_where(stage => stage.name == entry.home) else panic("words are inherited")

  // A branch that splits off after a loss adds nothing to what the language that lost it lists.
  if language.fates_of(entry).last() is some(fate) and fate.kind is :loss {
    if fate.home != language.name() and survey.shows(fate.home) { return [] }
    last = stages.find_where(stage => stage.name == fate.home) else panic("fates are inherited")
    stages.truncate(last + 1)
  }

  var rows = List<List<Text>>(), done = 0
  for index in home..stages.size {
    stage = stages[index]
    (year, cause): (Int?, Text) = if index > home {
      (stage.split, "from {stages[index - 1].name}")
    } else {
      (entry.arrival, describe_origin(column, entry, survey.inventory))
    }

    first = history.forms[done].spell(survey.inventory)
    var steps = List<Step>()
    while changes.get(done) is some(change) and change.home == stage.name {
      done += 1
      if history.forms[done] != history.forms[done - 1] {
        steps.push(change_step(change, history.forms[done], survey.inventory))
      }
    }

    for fate in language.fates_of(entry).filter(fate => fate.home == stage.name) {
      form = history.after(language.changes_until(fate.year)) else panic("the word was there")
      steps.push(fate_step(fate, form, survey.inventory))
    }

    if stage.name != language.name() and survey.shows(stage.name) { continue }
    rows.push([stage.name, year.map(it => "{it}") else "", first, cause])
    steps.sort_by(step => step.year)  // This leaves a year's changes first.
    for step in take steps { rows.push(["", "{step.year}", step.form, step.cause]) }
  }

  rows
}

fn describe_origin(column: Column, entry: Entry, inventory: Inventory) -> Text {
  if entry.origin is :borrowed(loan) {
    form = column.part_forms.parts_of(entry)[0]
    return "borrowed from {loan.source} {form.spell(inventory)} \"{loan.name}\""
  }

  :coined(coinage) = entry.origin else return if entry.arrival is none { "" } else { "borrowed" }
  var parts = List<Text>()
  for index, form in column.part_forms.parts_of(entry) {
    part = coinage.parts[index]
    parts.push(
      if part.kind is :quoted(_) {
        "{part.written} ({form.spell(inventory)})"
      } else {
        part.written
      }
    )
  }

  "coined from {parts.join(" + ")}"
}

data Step { year: Year, form: Text, cause: Text }

fn change_step(change: Change, form: Form, inventory: Inventory) -> Step {
  cause = match form {
    :spoken(_) => change.name
    :stopped(stops) => "{change.name} {explain(stops[0].problem, inventory)}"
  }

  Step { year: change.year, form: form.spell(inventory), cause }
}

fn fate_step(fate: Fate, form: Form, inventory: Inventory) -> Step {
  match fate.kind {
    :shift(meaning) => Step {
      year: fate.year,
      form: form.spell(inventory),
      cause: "now means \"{meaning}\"",
    }
    :loss => Step { year: fate.year, form: lost, cause: "lost" }
  }
}

pub fn homophone_lists(survey: Survey) -> Text {
  var text = ""
  for column in survey.columns {
    rows: List<List<Text>> = find_homophones(column, survey.inventory).map(group => {
      meanings = group.entries.map(entry => column.language.meaning_of(entry)).join(" = ")
      ["", group.word.spell(survey.inventory), "{meanings}, {since(group.cause, column.language)}"]
    })

    listing = if rows.is_empty() {
      "  no words sound alike\n"
    } else {
      unicode.format_table(rows, [])
    }

    text.add("{column.language.name()}\n{listing}")
  }

  text
}

fn since(cause: Cause, language: Language) -> Text {
  match cause {
    :always_alike => "from the start"
    :arrival(entry) => "since \"{language.meaning_of(entry)}\" was {how_it_came(entry.origin)}"
    :change(change) => "since {label(change)}"
  }
}

spec fn none_stopped(column: Column, entries: [Frozen<Entry>]) -> Bool {
  every entry in entries { column.outcomes.get(entry.line) is not some(:stopped(_)) }
}

// Returns a message for each way in which a change stopped words, which starts with its line.
pub fn problem_messages(survey: Survey) -> List<Text> {
  // There's a message exactly when some word has stopped.
  claim result.is_empty() == every column in survey.columns { none_stopped(column, column.entries) }

  var stopped = Map<(Int, Text), Map<Int, Text>>()
  for index, column in survey.columns {
    spec was_clear = every each in survey.columns[..index] { none_stopped(each, each.entries) }

    invariant stopped.is_empty() == was_clear

    for done, entry in column.entries {
      invariant stopped.is_empty() == (was_clear and none_stopped(column, column.entries[..done]))

      :stopped(stops) = column.outcomes[entry.line] else continue
      for stop in stops {
        what = "{label(stop.change)} {explain(stop.problem, survey.inventory)}"
        stopped.get_or_insert((stop.change.line, what), Map())
          .put(entry.line, "\"{entry.meaning}\"")
      }
    }
  }

  stopped.keys().sorted().map(key => "{key.0}: {key.1}; it stopped {first_few(stopped[key])}")
}

fn label(change: Change) -> Text { "{change.name} ({change.home}, {change.year})" }

fn explain(problem: Problem, inventory: Inventory) -> Text {
  match problem {
    :undeclared(missing) => {
      base = inventory.sounds[missing.base].symbol
      "turns {base} into {inventory.describe(missing.choices)}, which is no declared sound"
    }
    :never_settles => "repeats without settling"
  }
}

// Names the words in the file's order, whichever language each was first seen in.
fn first_few(by_line: Map<Int, Text>) -> Text {
  names = by_line.keys().sorted().map(line => by_line[line])
  shown = names.first_items(5)
  if shown.size == names.size { return shown.join(", ") }
  "{shown.join(", ")} and {names.size - shown.size} more"
}
