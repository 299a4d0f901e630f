// Lays out what a survey found, for a terminal.
import unicode
import ./languages { Change, Entry }
import ./sound_change { Problem }
import ./sounds { Inventory }
import ./survey { Survey }

// Has a row for each word and a column for each language.
pub fn cognate_table(survey: Survey) -> Text {
  var rows: List<List<Text>> = [["meaning"] + survey.columns.map(column => column.language.name())]
  for entry in survey.entries {
    var row: List<Text> = [entry.meaning]
    for column in survey.columns {
      outcome = column.outcomes.get(entry.line)
      row.push(if outcome is some(form) { form.spell(survey.inventory) } else { "-" })
    }

    if entry.arrival is some(year) { row.push("borrowed by {entry.home} in {year}") }
    rows.push(row)
  }

  unicode.format_table(rows, [])
}

// Returns a message for each way in which a change stopped words, which starts with its line.
pub fn problem_messages(survey: Survey) -> List<Text> {
  var stopped = Map<(Int, Text), Map<Int, Text>>()
  for column in survey.columns {
    for entry in column.language.entries {
      :stopped(change, problem) = column.outcomes[entry.line] else continue
      what = "{label(change)} {explain(problem, survey.inventory)}"
      stopped.get_or_insert((change.line, what), Map()).put(entry.line, "\"{entry.meaning}\"")
    }
  }

  stopped.keys()
    .sorted()
    .map(key => "{key.0}: {key.1}; it stopped {first_few(stopped[key].values())}")
}

fn label(change: Change) -> Text { "{change.name} ({change.home}, {change.year})" }

fn explain(problem: Problem, inventory: Inventory) -> Text {
  match problem {
    :undeclared(missing) => {
      source = inventory.sounds[missing.source].symbol
      "turns {source} into {inventory.describe(missing.choices)}, which is no declared sound"
    }
    :never_settles => "repeats without settling"
  }
}

fn first_few(names: [Text]) -> Text {
  shown = names.first_items(5)
  if shown.size == names.size { return shown.join(", ") }
  "{shown.join(", ")} and {names.size - shown.size} more"
}
