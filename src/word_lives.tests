// Runs the real main on families whose words are coined, shift their meaning or are lost.
import server/scenarios
import ./command { printed, refused, run }

const shifts = """
  language Old
  word pata: stone
  language West from Old at 100
  shift 200 "stone": seed
  change 200 Lenition: [stop] > [voiced] / V _ V
  borrow 300 pada: foot
  shift 300 "foot": leg
  change 400 Apocope: V[-stressed] > ∅ / _ #
  shift 500 "seed": stone
  language Far from West at 300
  shift 400 "Seed": child
  language East from Old at 100
  """

test "a cell adds a meaning that differs from the word's first" with scenarios {
  expect run(shifts, "table") == printed("""
    meaning  Old     West        Far             East
    stone    ˈpa.ta  ˈpad        ˈpa.da "child"  ˈpa.ta
    foot     -       ˈpad "leg"  ˈpa.da "leg"    -       borrowed by West in 300
    """)
  expect run(shifts, "table -l West --at 199") == printed("meaning  West\nstone    ˈpa.ta")
  expect run(shifts, "table -l West --at 200") == printed("meaning  West\nstone    ˈpa.da \"seed\"")
}

test "a history has each shift after its year's changes, and is found by any meaning"
    with scenarios {
  expect run(shifts, "history {each("stone", "seed", "child")}") == printed("""
    stone
      Old        ˈpa.ta
      West  100  ˈpa.ta  from Old
            200  ˈpa.da  Lenition
            200  ˈpa.da  now means "seed"
            400  ˈpad    Apocope
            500  ˈpad    now means "stone"
      Far   300  ˈpa.da  from West
            400  ˈpa.da  now means "child"
      East  100  ˈpa.ta  from Old
    """)
}

test "a meaning that's only in another language or a later year finds nothing" with scenarios {
  expect run(shifts, "history child {each("-l West -l East", "--at 399")}")
    == refused("no word means \"child\"")
}

test "words that sound alike go by what they mean at the time shown" with scenarios {
  expect run(shifts, "homophones -l West -l Far --at 499") == printed("""
    West
      ˈpad  seed = leg, since "leg" was borrowed
    Far
      ˈpa.da  child = leg, since "leg" was borrowed
    """)
}

const losses = """
  language Old
  word pata: stone
  word pada: foot
  word atsa: ash
  language West from Old at 100
  shift 150 "stone": seed
  lose 200 "seed"
  change 200 Lenition: [stop] > [voiced] / V _ V
  lose 250 "ash"
  change 300 Voicing: C > [voiced]
  language Far from West at 200
  language Near from West at 199
  """

test "a word is lost in its language, and in branches that split off afterwards" with scenarios {
  expect run(losses, "table") == printed("""
    meaning  Old     West    Far     Near
    stone    ˈpa.ta  †       †       ˈpa.ta "seed"
    foot     ˈpa.da  ˈba.da  ˈpa.da  ˈpa.da
    ash      ˈa.tsa  †       ˈa.tsa  ˈa.tsa
    """)
  expect run(losses, "table -l West --at 199")
    == printed("meaning  West\nstone    ˈpa.ta \"seed\"\nfoot     ˈpa.da\nash      ˈa.tsa")
}

test "a lost word's history ends with its loss, and later branches add no rows" with scenarios {
  expect run(losses, "history seed {each("-l West", "-l Far", "-l West -l Far")}") == printed("""
    stone
      Old        ˈpa.ta
      West  100  ˈpa.ta  from Old
            150  ˈpa.ta  now means "seed"
            200  ˈpa.da  Lenition
            200  †       lost
    """)
}

test "a lost word sounds like no other" with scenarios {
  expect run(losses, "homophones -l Far") == printed("Far\n  no words sound alike")
}

test "a word that stopped is still reported once it's lost" with scenarios {
  outcome = run("language Old\nword tsa: ash\nlose 1 \"ash\"\nchange 1 Law: C > [voiced]", "table")
  expect outcome.exit_code == 1 and outcome.stdout == "meaning  Old\nash      †\n"
  expect outcome.stderr.contains("Law (Old, 1)")
    and outcome.stderr.ends_with("it stopped \"ash\"\n")
}

test "a coinage takes its parts as they are that year, and only later changes" with scenarios {
  family = """
    language Old
    word pata: stone
    language West from Old at 100
    coin 199 "stone" + ti: before
    coin 200 "stone" + ti: after
    change 200: [stop] > [voiced] / V _ V
    change 300: i > e
    language East from Old at 100
    coin 300 "stone"+t+s: sister
    """
  expect run(family, "table") == printed("""
    meaning  Old     West      East
    stone    ˈpa.ta  ˈpa.da    ˈpa.ta
    before   -       paˈda.de  -          coined by West in 199
    after    -       paˈda.te  -          coined by West in 200
    sister   -       -         ˈpa.tat.s  coined by East in 300
    """)
}

test "a marked part keeps its stress if it has any, and is shown as it was written" with scenarios {
  family = """
    language Old
    word kitapa: sun
    word st: hush
    coin 1 na + '"Sun" + na: marked
    coin 1 ˈ"hush" + a.ta.ta: unstressed
    """
  expect run(family, "history marked unstressed") == printed("""
    marked
      Old  1  na.kiˈta.pa.na  coined from na + '"Sun" (kiˈta.pa) + na

    unstressed
      Old  1  staˈta.ta  coined from ˈ"hush" (st) + a.ta.ta
    """)
}

test "a coinage outlives its parts, and can be what made words alike" with scenarios {
  family = """
    language Old
    word pa: stone
    borrow 1 papa: father
    coin 1 "stone" + "stone": gravel
    lose 1 "stone"
    shift 2 "gravel": road
    change 3: a > o
    """
  expect run(family, "homophones") == printed("""
    Old
      ˈpo.po  father = road, since "road" was coined
    """)
}

test "a coinage reports every part that had stopped, and none that stops later" with scenarios {
  family = """
    language Old
    word tsa: ash
    word fa: fire
    coin 1 "ash" + "fire": early
    change 2 First: ts > [voiced] / # _ a #
    change 3 Second: f > [voiced] / # _ a #
    coin 3 "ash" + "fire" + "ash": late
    lose 3 "late"
    """
  expect run(family, "history early").exit_code == 0
  late = run(family, "history late")
  expect late.exit_code == 1 and late.stdout == """
    late
      Old  3  ?  coined from "ash" (?) + "fire" (?) + "ash" (?)
           3  †  lost\n
    """
  [first, second] = late.stderr.lines() else panic("expected two causes: {late.stderr}")
  expect first.contains("First (Old, 2)") and first.ends_with(`it stopped "late"`)
  expect second.contains("Second (Old, 3)") and second.ends_with(`it stopped "late"`)
}

test "a message names its words in the file's order, whichever language is first" with scenarios {
  family = """
    language Old
    coin 1 tsa: ash
    coin 5 "ash": soot
    word tsi: ant
    change 2: C > [voiced]
    language West from Old at 3
    """
  expect run(family, "table -l West -l Old").stderr
    .ends_with("stopped \"ash\", \"soot\", \"ant\"\n")
}
