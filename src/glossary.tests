import ./languages { Fate }
import ./samples

const lives = """
  language Old
  word pa: stone, rock
  word ta: sun, sun
  borrow 30 ka: rock
  borrow -9223372036854775808 ma: mother
  shift 10 "stone": seed
  shift 10 "seed": pip
  coin 10 "sun" + na: stone
  shift 20 "pip": Rock
  lose 20 "sun"
  lose 40 "stone"
  language West from Old at 35
  shift 36 "stone": sun
  lose 9223372036854775807 "mother"
  """

// Returns the first meaning of each word that's found in Old.
fn found_in_old(name: Str, year: Year) -> List<Text> {
  var glossary = Glossary()
  old_language = samples.family(lives).family.earlier[0]
  glossary.find_in_source(old_language, name, year).map(entry => entry.meaning)
}

test "a name goes by what words mean at the end of the year" {
  expect found_in_old(each("STONE", " rock", "stone, rock"), 9) == ["stone, rock"]
  expect found_in_old("stone", 10) == ["stone"]
  expect found_in_old("pip", 10) == ["stone, rock"]
  expect found_in_old("seed", each(9, 10, 11)) == []
}

test "a word is found from the year that it arrives, but not in the year that it's lost" {
  expect found_in_old("rock", 29) == ["stone, rock"]
  expect found_in_old("rock", 30) == ["stone, rock", "rock"]
  expect found_in_old("sun", 19) == ["sun, sun"]
  expect found_in_old("sun", 20) == []
}

test "it finds just what a search of that year's language does" {
  years: List<Year> = [Int.min_value(), Int.max_value()] + List.filled_by(42, year => Int(year))
  for language in samples.family(lives).family.languages() {
    var glossary = Glossary()
    for year in years {
      then = language.as_of(year)
      for name in ["stone", "rock", "sun", "seed", "pip", "mother", "moon", ""] {
        searched = then.entries.filter(entry => {
          then.loss_of(entry) is none and answers_to(then.meaning_of(entry), name)
        })

        expect glossary.find_in_source(language, name, year) == searched
      }
    }
  }
}

test "it notices a shift and a new language without being told" {
  var family = samples.family("language Old\nword pa: stone").family, glossary = Glossary()
  stone = glossary.find_in_latest(family, "stone", 10)
  family.add_fate(stone[0], Fate { home: "Old", year: 10, kind: :shift("seed") })
  expect glossary.find_in_latest(family, "seed", 10) == stone
  expect glossary.find_in_latest(family, "stone", 10) == []

  family.branch("West", "Old", 9)
  expect glossary.find_in_latest(family, "stone", 10) == stone
  expect glossary.find_in_latest(family, "seed", 10) == []
}
