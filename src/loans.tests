// Runs the command on families whose loans name the word that they're taken from.
import server/scenarios
import ./command { printed, run }

test "a loan joins the three reports, beside the word that was inherited" with scenarios {
  family = """
    language Old
    word pata: stone
    word sini: sun
    language West from Old at 100
    change 200 Lenition: [stop] > [voiced] / V _ V
    change 400 Apocope: V[-stressed] > ∅ / _ #
    borrow 400 "stone" from Old: gem
    change 600 Affrication: t > ts / V _ V
    """
  expect run(family, "") == printed("""
    == Related words ==
    meaning  Old     West
    stone    ˈpa.ta  ˈpad
    sun      ˈsi.ni  ˈsin
    gem      -       ˈpa.tsa  borrowed by West from Old in 400

    == Histories ==
    stone
      Old        ˈpa.ta
      West  100  ˈpa.ta  from Old
            200  ˈpa.da  Lenition
            400  ˈpad    Apocope

    sun
      Old        ˈsi.ni
      West  100  ˈsi.ni  from Old
            400  ˈsin    Apocope

    gem
      West  400  ˈpa.ta   borrowed from Old ˈpa.ta "stone"
            600  ˈpa.tsa  Affrication

    == Words that sound alike ==
    Old
      no words sound alike
    West
      no words sound alike
    """)
}

test "a loan takes the source's form at the end of its year" with scenarios {
  family = """
    language Old
    word pata: stone
    word sini: sun
    change 300 Raising: a > i / _ #
    change 500 Voicing: p > b
    language West from Old at 100
    borrow 500 "stone" from Old: marble
    borrow 299 "stone" from Old: flint
    borrow 300 "STONE" from Old: gem
    """
  expect run(family, "history flint gem marble -l West") == printed("""
    marble
      West  500  ˈba.ti  borrowed from Old ˈba.ti "stone"

    flint
      West  299  ˈpa.ta  borrowed from Old ˈpa.ta "stone"

    gem
      West  300  ˈpa.ti  borrowed from Old ˈpa.ti "STONE"
    """)
}

test "the borrower stresses a loan, unless it's marked" with scenarios {
  family = """
    language Old
    word pata: stone
    word sini: sun
    language West from Old at 100
    stress 200: last
    borrow 300 "stone" from Old: gem
    borrow 300 ˈ"stone" from Old: marble
    """
  expect run(family, "") == printed("""
    == Related words ==
    meaning  Old     West
    stone    ˈpa.ta  paˈta
    sun      ˈsi.ni  siˈni
    gem      -       paˈta   borrowed by West from Old in 300
    marble   -       ˈpa.ta  borrowed by West from Old in 300

    == Histories ==
    stone
      Old        ˈpa.ta
      West  100  ˈpa.ta  from Old
            200  paˈta   stress: last

    sun
      Old        ˈsi.ni
      West  100  ˈsi.ni  from Old
            200  siˈni   stress: last

    gem
      West  300  paˈta  borrowed from Old ˈpa.ta "stone"

    marble
      West  300  ˈpa.ta  borrowed from Old ˈpa.ta "stone"

    == Words that sound alike ==
    Old
      no words sound alike
    West
      paˈta  stone = gem, since "gem" was borrowed
    """)
}

test "a mark keeps the source's stress if it has any, and the borrower divides the word"
    with scenarios {
  family = """
    language Old
    word ˈpatrati: stone
    stress 300: none
    language West from Old at 100
    onsets 150: C, t r
    borrow 200 '"stone" from Old: marked
    borrow 200 "stone" from Old: plain
    borrow 300 ˈ"stone" from Old: unstressed
    """
  expect run(family, "history marked plain unstressed") == printed("""
    marked
      West  200  ˈpa.tra.ti  borrowed from Old ˈpat.ra.ti "stone"

    plain
      West  200  paˈtra.ti  borrowed from Old ˈpat.ra.ti "stone"

    unstressed
      West  300  paˈtra.ti  borrowed from Old pat.ra.ti "stone"
    """)
}

test "a name goes by the source's words and meanings" with scenarios {
  family = """
    language Old
    word pata: stone
    word sini: sun
    shift 200 "sun": day, daylight
    coin 250 "day" + ti: noon
    language West from Old at 100
    lose 150 "sun"
    borrow 300 "daylight" from Old: feast
    borrow 300 "noon" from Old: lunch
    coin 350 "feast" + na: guest
    change 400 Apocope: V[-stressed] > ∅ / _ #
    """
  expect run(family, "table") == printed("""
    meaning  Old                     West
    stone    ˈpa.ta                  ˈpat
    sun      ˈsi.ni "day, daylight"  †
    noon     siˈni.ti                -       coined by Old in 250
    feast    -                       ˈsin    borrowed by West from Old in 300
    lunch    -                       siˈnit  borrowed by West from Old in 300
    guest    -                       siˈnin  coined by West in 350
    """)
}

test "one name finds a different word in each year" with scenarios {
  family = """
    language Old
    word pata: stone
    word sini: sun
    shift 200 "stone": seed
    coin 200 "sun" + "seed": stone
    change 300 Voicing: t > d / V _ V
    lose 400 "stone"
    borrow 400 tipi: stone
    language West from Old at 100
    borrow 400 "stone" from Old: gem
    borrow 199 "stone" from Old: flint
    borrow 300 "stone" from Old: amber
    coin 500 "stone" + "amber": wall
    """
  expect run(family, "history gem flint amber wall -l West") == printed("""
    gem
      West  400  ˈti.pi  borrowed from Old ˈti.pi "stone"

    flint
      West  199  ˈpa.ta  borrowed from Old ˈpa.ta "stone"

    amber
      West  300  si.niˈpa.da  borrowed from Old si.niˈpa.da "stone"

    wall
      West  500  pa.ta.si.niˈpa.da  coined from "stone" (ˈpa.ta) + "amber" (si.niˈpa.da)
    """)
}

test "a branch inherits a loan, and may borrow from any ancestor" with scenarios {
  family = """
    language Old
    word pata: stone
    word sini: sun
    language West from Old at 100
    change 200 Lenition: [stop] > [voiced] / V _ V
    change 400 Apocope: V[-stressed] > ∅ / _ #
    borrow 450 "stone" from Old: gem
    change 480 Raising: a > i / _ #
    language Cape from West at 460
    borrow 500 "gem" from West: bead
    borrow 500 "sun" from Old: halo
    change 600 Voicing: p > b
    """
  expect run(family, "history gem bead halo -l Cape") == printed("""
    gem
      West  450  ˈpa.ta  borrowed from Old ˈpa.ta "stone"
      Cape  460  ˈpa.ta  from West
            600  ˈba.ta  Voicing

    bead
      Cape  500  ˈpa.ti  borrowed from West ˈpa.ti "gem"
            600  ˈba.ti  Voicing

    halo
      Cape  500  ˈsi.ni  borrowed from Old ˈsi.ni "sun"
    """)
}

// The last word leads back through a loan, a coinage, a loan and a coinage.
const relay = """
  language Old
  word pata: stone
  coin 200 "stone" + ki: pebble
  change 300: k > g
  lose 301 "pebble"
  change 301: g > j
  language West from Old at 100
  borrow 300 "pebble" from Old: bead
  change 300: p > f
  coin 400 "bead" + "stone": necklace
  change 500: t > s
  language Cape from West at 200
  borrow 500 "necklace" from West: chain
  language Far from Cape at 500
  change 600: a > o
  """

test "a loan's source is followed through languages that aren't shown" with scenarios {
  expect run(relay, "history chain -l Far") == printed("""
    chain
      Cape  500  pa.sa.giˈfa.sa  borrowed from West pa.sa.giˈfa.sa "necklace"
      Far   500  pa.sa.giˈfa.sa  from Cape
            600  po.so.giˈfo.so  a > o
    """)
  expect run(relay, "table -l West --at 300") == printed("""
    meaning  West
    stone    ˈfa.ta
    bead     paˈta.gi  borrowed by West from Old in 300
    """)
}

test "a loan is shifted and lost apart from its source, and needn't be in order of date"
    with scenarios {
  family = """
    language Old
    word pata: stone
    language West from Old at 100
    borrow 900 "stone" from Old: gem
    shift 900 "gem": jewel
    borrow 200 "stone" from Old: flint
    lose 900 "flint"
    borrow 9223372036854775807 "stone" from Old: fossil
    """
  expect run(family, "table") == printed("""
    meaning  Old     West
    stone    ˈpa.ta  ˈpa.ta
    gem      -       ˈpa.ta "jewel"  borrowed by West from Old in 900
    flint    -       †               borrowed by West from Old in 200
    fossil   -       ˈpa.ta          borrowed by West from Old in 9223372036854775807
    """)
}

test "a source that has stopped is reported, though its language isn't shown" with scenarios {
  family = """
    language Old
    word pata: stone
    word sini: sun
    change 200 Softening: t > [fricative voiced] / V _ V
    language West from Old at 100
    borrow 300 "stone" from Old: gem
    """
  outcome = run(family, "table -l West")
  expect outcome.exit_code == 1 and outcome.stderr.contains("Softening")
  expect outcome.stdout == """
    meaning  West
    stone    ˈpa.ta
    sun      ˈsi.ni
    gem      ?       borrowed by West from Old in 300\n
    """
}

test "a loan reports what had stopped its source, and nothing that stops it later" with scenarios {
  family = """
    language Old
    word tsa: ash
    change 200 Law: C > [voiced]
    language West from Old at 100
    borrow 200 "ash" from Old: late
    borrow 199 "ash" from Old: early
    """
  expect run(family, "history early").exit_code == 0
  late = run(family, "history late")
  expect late.exit_code == 1
    and late.stdout == "late\n  West  200  ?  borrowed from Old ? \"ash\"\n"
  [cause] = late.stderr.lines() else panic("expected one cause: {late.stderr}")
  expect cause.contains("Law (Old, 200)") and cause.ends_with(`it stopped "late"`)
}

test "a word that the source has lost is a mistake" with scenarios {
  family = """
    language Old
    word pata: stone
    word sini: sun
    lose 200 "stone"
    language West from Old at 100
    borrow 300 "stone" from Old: gem
    """
  outcome = run(family, "table")
  expect outcome.exit_code == 2 and outcome.stderr.contains("family:39:")
  expect outcome.stdout == ""
}

test "a source that isn't in the file is a mistake" with scenarios {
  family = """
    language Old
    word pata: stone
    word sini: sun
    language West from Old at 100
    borrow 300 "stone" from Latin: gem
    """
  outcome = run(family, "table")
  expect outcome.exit_code == 2 and outcome.stderr.contains("family:38:")
  expect outcome.stdout == ""
}

test "a source in a sister branch is a mistake" with scenarios {
  family = """
    language Old
    word pata: stone
    language West from Old at 100
    language East from Old at 100
    borrow 300 "stone" from West: gem
    """
  outcome = run(family, "table")
  expect outcome.exit_code == 2 and outcome.stderr.contains("isn't an ancestor")
  expect outcome.stdout == ""
}
