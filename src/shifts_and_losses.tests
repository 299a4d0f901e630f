// Runs the command on families whose words shift their meaning or are lost.
import server/scenarios
import ./command { printed, refused, run }

const lives = """
  language Old
  word pata: stone
  word padi: foot
  word nipa: house, home
  language West from Old at 100
  change 200 Lenition: [stop] > [voiced] / V _ V
  shift 200 "stone": seed
  lose 300 "home"
  borrow 300 tipi: house
  change 400 Apocope: V[-stressed] > ∅ / _ #
  language Far from West at 300
  shift 400 "Seed": child
  coin 500 "house" + ni: village
  language East from Old at 100
  """

test "shifts and losses join the three reports" with scenarios {
  expect run(lives, "") == printed("""
    == Related words ==
    meaning      Old     West         Far             East
    stone        ˈpa.ta  ˈpad "seed"  ˈpa.da "child"  ˈpa.ta
    foot         ˈpa.di  ˈpad         ˈpa.di          ˈpa.di
    house, home  ˈni.pa  †            †               ˈni.pa
    house        -       ˈtip         ˈti.pi          -       borrowed by West in 300
    village      -       -            tiˈpi.ni        -       coined by Far in 500

    == Histories ==
    stone
      Old        ˈpa.ta
      West  100  ˈpa.ta  from Old
            200  ˈpa.da  Lenition
            200  ˈpa.da  now means "seed"
            400  ˈpad    Apocope
      Far   300  ˈpa.da  from West
            400  ˈpa.da  now means "child"
      East  100  ˈpa.ta  from Old

    foot
      Old        ˈpa.di
      West  100  ˈpa.di  from Old
            400  ˈpad    Apocope
      Far   300  ˈpa.di  from West
      East  100  ˈpa.di  from Old

    house, home
      Old        ˈni.pa
      West  100  ˈni.pa  from Old
            200  ˈni.ba  Lenition
            300  †       lost
      East  100  ˈni.pa  from Old

    house
      West  300  ˈti.pi  borrowed
            400  ˈtip    Apocope
      Far   300  ˈti.pi  from West

    village
      Far  500  tiˈpi.ni  coined from "house" (ˈti.pi) + ni

    == Words that sound alike ==
    Old
      no words sound alike
    West
      ˈpad  seed = foot, since Apocope (West, 400)
    Far
      no words sound alike
    East
      no words sound alike
    """)
}

test "a word that's found in one language is shown in all" with scenarios {
  expect run(lives, "history seed -l Far -l East --at 350") == printed("""
    stone
      Old        ˈpa.ta
      West  100  ˈpa.ta  from Old
            200  ˈpa.da  Lenition
            200  ˈpa.da  now means "seed"
      Far   300  ˈpa.da  from West
      Old        ˈpa.ta
      East  100  ˈpa.ta  from Old
    """)
}

const shifts = """
  language Old
  word pata: stone
  language West from Old at 100
  shift 200 "stone": seed
  change 200 Lenition: [stop] > [voiced] / V _ V
  borrow 300 pada: foot
  shift 300 "foot": leg
  change 400 Apocope: V[-stressed] > ∅ / _ #
  shift 500 "seed": stone
  language Far from West at 300
  shift 400 "Seed": child
  language East from Old at 100
  """

test "a cell adds a meaning that differs from the word's first" with scenarios {
  expect run(shifts, "table") == printed("""
    meaning  Old     West        Far             East
    stone    ˈpa.ta  ˈpad        ˈpa.da "child"  ˈpa.ta
    foot     -       ˈpad "leg"  ˈpa.da "leg"    -       borrowed by West in 300
    """)
  expect run(shifts, "table -l West --at 199") == printed("meaning  West\nstone    ˈpa.ta")
  expect run(shifts, "table -l West --at 200") == printed("meaning  West\nstone    ˈpa.da \"seed\"")
}

test "a history has each shift after its year's changes, and is found by any meaning"
    with scenarios {
  expect run(shifts, "history {each("stone", "seed", "child")}") == printed("""
    stone
      Old        ˈpa.ta
      West  100  ˈpa.ta  from Old
            200  ˈpa.da  Lenition
            200  ˈpa.da  now means "seed"
            400  ˈpad    Apocope
            500  ˈpad    now means "stone"
      Far   300  ˈpa.da  from West
            400  ˈpa.da  now means "child"
      East  100  ˈpa.ta  from Old
    """)
}

test "a meaning that's only in another language or a later year finds nothing" with scenarios {
  expect run(shifts, "history child {each("-l West -l East", "--at 399")}")
    == refused("no word means \"child\"")
}

test "words that sound alike go by what they mean at the time shown" with scenarios {
  expect run(shifts, "homophones -l West -l Far --at 499") == printed("""
    West
      ˈpad  seed = leg, since "leg" was borrowed
    Far
      ˈpa.da  child = leg, since "leg" was borrowed
    """)
}

const losses = """
  language Old
  word pata: stone
  word pada: foot
  word atsa: ash
  language West from Old at 100
  shift 150 "stone": seed
  lose 200 "seed"
  change 200 Lenition: [stop] > [voiced] / V _ V
  lose 250 "ash"
  change 300 Voicing: C > [voiced]
  language Far from West at 200
  language Near from West at 199
  """

test "a word is lost in its language, and in branches that split off afterwards" with scenarios {
  expect run(losses, "table") == printed("""
    meaning  Old     West    Far     Near
    stone    ˈpa.ta  †       †       ˈpa.ta "seed"
    foot     ˈpa.da  ˈba.da  ˈpa.da  ˈpa.da
    ash      ˈa.tsa  †       ˈa.tsa  ˈa.tsa
    """)
  expect run(losses, "table -l West --at 199")
    == printed("meaning  West\nstone    ˈpa.ta \"seed\"\nfoot     ˈpa.da\nash      ˈa.tsa")
}

test "a lost word's history ends with its loss, and later branches add no rows" with scenarios {
  expect run(losses, "history seed {each("-l West", "-l Far", "-l West -l Far")}") == printed("""
    stone
      Old        ˈpa.ta
      West  100  ˈpa.ta  from Old
            150  ˈpa.ta  now means "seed"
            200  ˈpa.da  Lenition
            200  †       lost
    """)
}

test "a lost word sounds like no other" with scenarios {
  expect run(losses, "homophones -l Far") == printed("Far\n  no words sound alike")
}

test "a word that stopped is still reported once it's lost" with scenarios {
  outcome = run("language Old\nword tsa: ash\nlose 1 \"ash\"\nchange 1 Law: C > [voiced]", "table")
  expect outcome.exit_code == 1 and outcome.stdout == "meaning  Old\nash      †\n"
  expect outcome.stderr.contains("Law (Old, 1)")
    and outcome.stderr.ends_with("it stopped \"ash\"\n")
}

test "a meaning that a word has lost is a mistake" with scenarios {
  family = """
    language Old
    word pata: stone
    language West from Old at 100
    shift 200 "stone": seed
    coin 300 "stone" + ni: pebble
    """
  outcome = run(family, "table")
  expect outcome.exit_code == 2 and outcome.stderr.contains("family:38:")
  expect outcome.stdout == ""
}

test "a meaning that two words have is a mistake" with scenarios {
  family = """
    language Old
    word pata: stone, rock
    language West from Old at 100
    borrow 200 tipi: rock
    coin 250 "stone" + ni: pebble
    lose 300 "rock"
    """
  outcome = run(family, "table")
  expect outcome.exit_code == 2 and outcome.stderr.contains("family:39:")
  expect outcome.stdout == ""
}
