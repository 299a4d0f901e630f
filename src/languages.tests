import ./samples

fn Family.change_in(edit self, year: Year) {
  prosody = Frozen.of(@latest.first_prosody)
  @add_change(Change {
    line: 0,
    name: "",
    home: @latest.name(),
    year,
    action: :new_stress,
    prosody,
  })
}

fn Family.borrow_in(edit self, year: Year) {
  spelling = Spelling { sounds: [], stressed: none }
  line = (@latest.entries.last()?.line else 0) + 1
  @add_entry(Entry {
    line,
    meaning: "",
    origin: :spelled(spelling),
    home: @latest.name(),
    arrival: year,
  })
}

fn Language.years(self) -> Text {
  "{@changes.map(change => change.year)} {@entries.filter_map(entry => entry.arrival)}"
}

fn old_and_west() -> Family {
  var family = Family("Old", samples.prosody(samples.names()))
  for year in [100, 200, 300] { family.change_in(year) }
  for year in [201, 200] { family.borrow_in(year) }
  family.branch("West", "Old", 200)
  family.change_in(250)
  family.borrow_in(260)
  family
}

test "a branch inherits up to the end of its year, and nothing from its sister" {
  var family = old_and_west()
  family.branch("East", "Old", 299)
  family.branch("Coast", "West", 255)
  expect family.languages().map(language => language.years()) == [
    "[100, 200, 300] [201, 200]",
    "[100, 200, 250] [200, 260]",
    "[100, 200] [201, 200]",
    "[100, 200, 250] [200]",
  ]
  expect family.latest.ancestors.map(stage => stage.name) == ["Old", "West"]
}

test "dates that make no sense are refused" {
  var family = old_and_west()
  expect family.change_in(249) fails :out_of_order(250)
  expect family.change_in(200) fails :too_early(200)
  expect family.borrow_in(200) fails :too_early(200)
  expect family.branch("Coast", "West", 199) fails :too_early(200)
  expect family.change_in(250) succeeds
}

test "a branch needs a new name and a known parent" {
  var family = old_and_west()
  expect family.branch(each("Old", "West"), "Old", 500) fails :name_taken
  expect family.branch("East", "East", 500) fails :no_such_parent
}

test "a word is found by any part of its meaning, in any case" {
  expect answers_to("Father, parent", each("father", "PARENT", "father, parent"))
  expect not answers_to("Father, parent", each("fat", ""))
}
