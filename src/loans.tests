// Runs the real main on families whose loans name the word that they're taken from.
import server/scenarios
import ./command { printed, run }

// The last word leads back through a loan, a coinage, a loan and a coinage.
const relay = """
  language Old
  word pata: stone
  coin 200 "stone" + ki: pebble
  change 300: k > g
  lose 301 "pebble"
  change 301: g > j
  language West from Old at 100
  borrow 300 "pebble" from Old: bead
  change 300: p > f
  coin 400 "bead" + "stone": necklace
  change 500: t > s
  language Cape from West at 200
  borrow 500 "necklace" from West: chain
  language Far from Cape at 500
  change 600: a > o
  """

test "a loan's source is followed through languages that aren't shown" with scenarios {
  expect run(relay, "history chain -l Far") == printed("""
    chain
      Cape  500  pa.sa.giˈfa.sa  borrowed from West pa.sa.giˈfa.sa "necklace"
      Far   500  pa.sa.giˈfa.sa  from Cape
            600  po.so.giˈfo.so  a > o
    """)
  expect run(relay, "table -l West --at 300") == printed("""
    meaning  West
    stone    ˈfa.ta
    bead     paˈta.gi  borrowed by West from Old in 300
    """)
}

test "a mark keeps the source's stress if it has any, and the borrower divides the word"
    with scenarios {
  family = """
    language Old
    word ˈpatrati: stone
    stress 300: none
    language West from Old at 100
    onsets 150: C, t r
    borrow 200 '"stone" from Old: marked
    borrow 200 "stone" from Old: plain
    borrow 300 ˈ"stone" from Old: unstressed
    """
  expect run(family, "history marked plain unstressed") == printed("""
    marked
      West  200  ˈpa.tra.ti  borrowed from Old ˈpat.ra.ti "stone"

    plain
      West  200  paˈtra.ti  borrowed from Old ˈpat.ra.ti "stone"

    unstressed
      West  300  paˈtra.ti  borrowed from Old pat.ra.ti "stone"
    """)
}

test "a loan reports what had stopped its source, and nothing that stops it later" with scenarios {
  family = """
    language Old
    word tsa: ash
    change 200 Law: C > [voiced]
    language West from Old at 100
    borrow 200 "ash" from Old: late
    borrow 199 "ash" from Old: early
    """
  expect run(family, "history early").exit_code == 0
  late = run(family, "history late")
  expect late.exit_code == 1
    and late.stdout == "late\n  West  200  ?  borrowed from Old ? \"ash\"\n"
  [cause] = late.stderr.lines() else panic("expected one cause: {late.stderr}")
  expect cause.contains("Law (Old, 200)") and cause.ends_with(`it stopped "late"`)
}

test "a loan is shifted and lost apart from its source, and needn't be in order of date"
    with scenarios {
  family = """
    language Old
    word pata: stone
    language West from Old at 100
    borrow 900 "stone" from Old: gem
    shift 900 "gem": jewel
    borrow 200 "stone" from Old: flint
    lose 900 "flint"
    borrow 9223372036854775807 "stone" from Old: fossil
    """
  expect run(family, "table") == printed("""
    meaning  Old     West
    stone    ˈpa.ta  ˈpa.ta
    gem      -       ˈpa.ta "jewel"  borrowed by West from Old in 900
    flint    -       †               borrowed by West from Old in 200
    fossil   -       ˈpa.ta          borrowed by West from Old in 9223372036854775807
    """)
}
