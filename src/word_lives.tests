// Runs the real main on families whose words shift their meaning.
import server/scenarios { CommandResult, run_command }
import ./main
import ./samples

fn run(languages: Str, arguments: Str) -> CommandResult {
  var outcome = CommandResult {}
  file = samples.header() + languages
  scenarios.run(main.main, autostart: false, files: [("family", file)], () => {
    outcome = run_command("family {arguments}")
  })

  outcome
}

fn printed(text: Str) -> CommandResult { CommandResult { stdout: "{text}\n" } }

const shifts = """
  language Old
  word pata: stone
  language West from Old at 100
  shift 200 "stone": seed
  change 200 Lenition: [stop] > [voiced] / V _ V
  borrow 300 pada: foot
  shift 300 "foot": leg
  change 400 Apocope: V[-stressed] > ∅ / _ #
  shift 500 "seed": stone
  language Far from West at 300
  shift 400 "Seed": child
  language East from Old at 100
  """

test "a cell adds a meaning that differs from the word's first" with scenarios {
  expect run(shifts, "table") == printed("""
    meaning  Old     West        Far             East
    stone    ˈpa.ta  ˈpad        ˈpa.da "child"  ˈpa.ta
    foot     -       ˈpad "leg"  ˈpa.da "leg"    -       borrowed by West in 300
    """)
  expect run(shifts, "table -l West --at 199") == printed("meaning  West\nstone    ˈpa.ta")
  expect run(shifts, "table -l West --at 200") == printed("meaning  West\nstone    ˈpa.da \"seed\"")
}

test "a history has each shift after its year's changes, and is found by any meaning"
    with scenarios {
  expect run(shifts, "history {each("stone", "seed", "child")}") == printed("""
    stone
      Old        ˈpa.ta
      West  100  ˈpa.ta  from Old
            200  ˈpa.da  Lenition
            200  ˈpa.da  now means "seed"
            400  ˈpad    Apocope
            500  ˈpad    now means "stone"
      Far   300  ˈpa.da  from West
            400  ˈpa.da  now means "child"
      East  100  ˈpa.ta  from Old
    """)
}

test "a meaning that's only in another language or a later year finds nothing" with scenarios {
  expect run(shifts, "history child {each("-l West -l East", "--at 399")}")
    == CommandResult { exit_code: 2, stderr: "centuries: no word means \"child\"\n" }
}

test "words that sound alike go by what they mean at the time shown" with scenarios {
  expect run(shifts, "homophones -l West -l Far --at 499") == printed("""
    West
      ˈpad  seed = leg, since "leg" was borrowed
    Far
      ˈpa.da  child = leg, since "leg" was borrowed
    """)
}
