// The cases that came with the ticket for coining, shifting and losing words.
import server/scenarios
import ./command { printed, run }

const compounds = """
  language Old
  word pata: stone
  word sini: sun
  language West from Old at 100
  coin 150 "sun" + "stone": amber
  change 200 Lenition: [stop] > [voiced] / V _ V
  change 400 Apocope: V[-stressed] > ∅ / _ #
  coin 400 "sun" + "stone": sundial
  coin 450 "stone" + a + ti: quarry
  coin 450 si + ni: ray
  change 500 Clipping: i > ∅ / n _ #
  language East from Old at 100
  """

test "coinages join the three reports" with scenarios {
  expect run(compounds, "") == printed("""
    == Related words ==
    meaning  Old     West       East
    stone    ˈpa.ta  ˈpad       ˈpa.ta
    sun      ˈsi.ni  ˈsin       ˈsi.ni
    amber    -       si.niˈbad  -       coined by West in 150
    sundial  -       ˈsin.pad   -       coined by West in 400
    quarry   -       paˈda.ti   -       coined by West in 450
    ray      -       ˈsin       -       coined by West in 450

    == Histories ==
    stone
      Old        ˈpa.ta
      West  100  ˈpa.ta  from Old
            200  ˈpa.da  Lenition
            400  ˈpad    Apocope
      East  100  ˈpa.ta  from Old

    sun
      Old        ˈsi.ni
      West  100  ˈsi.ni  from Old
            400  ˈsin    Apocope
      East  100  ˈsi.ni  from Old

    amber
      West  150  si.niˈpa.ta  coined from "sun" (ˈsi.ni) + "stone" (ˈpa.ta)
            200  si.niˈba.da  Lenition
            400  si.niˈbad    Apocope

    sundial
      West  400  ˈsin.pad  coined from "sun" (ˈsin) + "stone" (ˈpad)

    quarry
      West  450  paˈda.ti  coined from "stone" (ˈpad) + a + ti

    ray
      West  450  ˈsi.ni  coined from si + ni
            500  ˈsin    Clipping

    == Words that sound alike ==
    Old
      no words sound alike
    West
      ˈsin  sun = ray, since Clipping (West, 500)
    East
      no words sound alike
    """)
}

const stresses = """
  language Old
  word pat: stone
  word sinita: sun, day
  coin 10 "stone" + "DAY": amber
  coin 10 ˈ"stone" + "sun": flint
  coin 10 "sun" + ˈni: dawn
  coin 20 "stone" + s: gravel
  borrow 20 pats: axe
  stress 30: first
  coin 30 "dawn" + "gravel": dew
  coin 30 "dew": tear
  """

test "parts are stressed and joined as they're written" with scenarios {
  expect run(stresses, "history") == printed("""
    stone
      Old    ˈpat

    sun, day
      Old      siˈni.ta
           30  ˈsi.ni.ta  stress: first

    amber
      Old  10  pat.siˈni.ta   coined from "stone" (ˈpat) + "DAY" (siˈni.ta)
           30  ˈpat.si.ni.ta  stress: first

    flint
      Old  10  ˈpat.si.ni.ta  coined from ˈ"stone" (ˈpat) + "sun" (siˈni.ta)

    dawn
      Old  10  si.ni.taˈni   coined from "sun" (siˈni.ta) + ˈni
           30  ˈsi.ni.ta.ni  stress: first

    gravel
      Old  20  ˈpat.s  coined from "stone" (ˈpat) + s

    axe
      Old  20  ˈpats  borrowed

    dew
      Old  30  ˈsi.ni.ta.ni.pat.s  coined from "dawn" (ˈsi.ni.ta.ni) + "gravel" (ˈpat.s)

    tear
      Old  30  ˈsi.ni.ta.ni.pat.s  coined from "dew" (ˈsi.ni.ta.ni.pat.s)
    """)
}

const meanings = """
  language Old
  word pata: stone
  word padi: foot
  word nipa: house, home
  language West from Old at 100
  change 200 Lenition: [stop] > [voiced] / V _ V
  shift 200 "stone": seed
  lose 300 "home"
  borrow 300 tipi: house
  change 400 Apocope: V[-stressed] > ∅ / _ #
  language Far from West at 300
  shift 400 "Seed": child
  coin 500 "house" + ni: village
  language East from Old at 100
  """

test "shifts and losses join the three reports" with scenarios {
  expect run(meanings, "") == printed("""
    == Related words ==
    meaning      Old     West         Far             East
    stone        ˈpa.ta  ˈpad "seed"  ˈpa.da "child"  ˈpa.ta
    foot         ˈpa.di  ˈpad         ˈpa.di          ˈpa.di
    house, home  ˈni.pa  †            †               ˈni.pa
    house        -       ˈtip         ˈti.pi          -       borrowed by West in 300
    village      -       -            tiˈpi.ni        -       coined by Far in 500

    == Histories ==
    stone
      Old        ˈpa.ta
      West  100  ˈpa.ta  from Old
            200  ˈpa.da  Lenition
            200  ˈpa.da  now means "seed"
            400  ˈpad    Apocope
      Far   300  ˈpa.da  from West
            400  ˈpa.da  now means "child"
      East  100  ˈpa.ta  from Old

    foot
      Old        ˈpa.di
      West  100  ˈpa.di  from Old
            400  ˈpad    Apocope
      Far   300  ˈpa.di  from West
      East  100  ˈpa.di  from Old

    house, home
      Old        ˈni.pa
      West  100  ˈni.pa  from Old
            200  ˈni.ba  Lenition
            300  †       lost
      East  100  ˈni.pa  from Old

    house
      West  300  ˈti.pi  borrowed
            400  ˈtip    Apocope
      Far   300  ˈti.pi  from West

    village
      Far  500  tiˈpi.ni  coined from "house" (ˈti.pi) + ni

    == Words that sound alike ==
    Old
      no words sound alike
    West
      ˈpad  seed = foot, since Apocope (West, 400)
    Far
      no words sound alike
    East
      no words sound alike
    """)
}

test "a word that's found in one language is shown in all" with scenarios {
  expect run(meanings, "history seed -l Far -l East --at 350") == printed("""
    stone
      Old        ˈpa.ta
      West  100  ˈpa.ta  from Old
            200  ˈpa.da  Lenition
            200  ˈpa.da  now means "seed"
      Far   300  ˈpa.da  from West
      Old        ˈpa.ta
      East  100  ˈpa.ta  from Old
    """)
}

const stops = """
  language Old
  word pata: stone
  word sini: sun
  word nata: moon
  language West from Old at 100
  coin 150 "stone" + ni: pebble
  lose 150 "moon"
  change 200 Softening: t > [voiced fricative] / V _ a #
  coin 300 "sun" + "stone": amber
  lose 400 "stone"
  """

test "a stopped part is reported for the new word alone" with scenarios {
  outcome = run(stops, "history amber")
  expect outcome.exit_code == 1 and outcome.stderr.contains("Softening")
  expect outcome.stdout == """
    amber
      West  300  ?  coined from "sun" (ˈsi.ni) + "stone" (?)\n
    """
}

test "a word that stopped and was lost is reported" with scenarios {
  outcome = run(stops, "table")
  expect outcome.exit_code == 1 and outcome.stderr.contains("Softening")
  expect outcome.stdout == """
    meaning  Old     West
    stone    ˈpa.ta  †
    sun      ˈsi.ni  ˈsi.ni
    moon     ˈna.ta  †
    pebble   -       paˈta.ni  coined by West in 150
    amber    -       ?         coined by West in 300\n
    """
}

const stale_name = """
  language Old
  word pata: stone
  language West from Old at 100
  shift 200 "stone": seed
  coin 300 "stone" + ni: pebble
  """

test "a meaning that a word has lost is a mistake" with scenarios {
  outcome = run(stale_name, "table")
  expect outcome.exit_code == 2 and outcome.stderr.contains("family:38:")
  expect outcome.stdout == ""
}

const shared_name = """
  language Old
  word pata: stone, rock
  language West from Old at 100
  borrow 200 tipi: rock
  coin 250 "stone" + ni: pebble
  lose 300 "rock"
  """

test "a meaning that two words have is a mistake" with scenarios {
  outcome = run(shared_name, "table")
  expect outcome.exit_code == 2 and outcome.stderr.contains("family:39:")
  expect outcome.stdout == ""
}
