// Reads a dated change, and the settings that one can replace.
import ./keywords { Keyword }
import ./languages { Action, Change, Language }
import ./lines { Line }
import ./notation { Names, read_year }
import ./rule_notation { read_rule }
import ./syllables { Onset, StressPlace, StressRule }

// Reads `400 Lenition: p > b`. Without a name, a change goes by what's after the colon.
pub fn read_change(names: Names, language: Language, keyword: Keyword, edit line: Line) -> Change {
  year = read_year(edit line)
  _ = line.token_start()
  title = line.eat_until(':')
  line.expect_token(":")
  start = line.token_start()
  var prosody = copy language.prosody_after(language.changes.size)
  action: Action = if keyword is :stress {
    prosody.stress = read_stress(edit line)
    :new_stress
  } else if keyword is :onsets {
    prosody.onsets = read_onsets(names, edit line)
    :new_onsets
  } else {
    :rule(read_rule(names, edit line, repeats: keyword is :repeat))
  }

  body = line.text_since(start)
  summary = if action is :rule(_) { body } else { "{keyword.name}: {body}" }
  name = if title.is_empty() { summary } else { title.trim_end() }
  Change {
    line: line.number,
    name,
    home: language.name(),
    year,
    action,
    prosody: Frozen.of(prosody),
  }
}

// Reads `C, [stop] [liquid]`.
pub fn read_onsets(names: Names, edit line: Line) -> List<Onset> {
  var onsets = List<Onset>()
  while onsets.is_empty() or line.eat_token(",") {
    var onset: Onset = [names.read_sounds(edit line).sounds]
    while line.peek_token() is some(next) and next != ',' {
      onset.push(names.read_sounds(edit line).sounds)
    }

    onsets.push(onset)
  }

  onsets
}

// Reads `first`, `none`, or `penult if heavy else antepenult`.
pub fn read_stress(edit line: Line) -> StressRule {
  if line.eat_word("none") { return StressRule {} }
  var if_heavy = List<StressPlace>()
  loop {
    start = line.token_start()
    place = StressPlace.from_name(line.eat_letters())
      else fail line.error_at(start, "expected first, second, last, penult or antepenult")
    if not line.eat_word("if") { return StressRule { if_heavy, otherwise: place } }
    line.expect_word("heavy")
    line.expect_word("else")
    if_heavy.push(place)
  }
}
