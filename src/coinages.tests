// Runs the command on families that coin words.
import server/scenarios
import ./command { printed, run }

test "coinages join the three reports" with scenarios {
  family = """
    language Old
    word pata: stone
    word sini: sun
    language West from Old at 100
    coin 150 "sun" + "stone": amber
    change 200 Lenition: [stop] > [voiced] / V _ V
    change 400 Apocope: V[-stressed] > ∅ / _ #
    coin 400 "sun" + "stone": sundial
    coin 450 "stone" + a + ti: quarry
    coin 450 si + ni: ray
    change 500 Clipping: i > ∅ / n _ #
    language East from Old at 100
    """
  expect run(family, "") == printed("""
    == Related words ==
    meaning  Old     West       East
    stone    ˈpa.ta  ˈpad       ˈpa.ta
    sun      ˈsi.ni  ˈsin       ˈsi.ni
    amber    -       si.niˈbad  -       coined by West in 150
    sundial  -       ˈsin.pad   -       coined by West in 400
    quarry   -       paˈda.ti   -       coined by West in 450
    ray      -       ˈsin       -       coined by West in 450

    == Histories ==
    stone
      Old        ˈpa.ta
      West  100  ˈpa.ta  from Old
            200  ˈpa.da  Lenition
            400  ˈpad    Apocope
      East  100  ˈpa.ta  from Old

    sun
      Old        ˈsi.ni
      West  100  ˈsi.ni  from Old
            400  ˈsin    Apocope
      East  100  ˈsi.ni  from Old

    amber
      West  150  si.niˈpa.ta  coined from "sun" (ˈsi.ni) + "stone" (ˈpa.ta)
            200  si.niˈba.da  Lenition
            400  si.niˈbad    Apocope

    sundial
      West  400  ˈsin.pad  coined from "sun" (ˈsin) + "stone" (ˈpad)

    quarry
      West  450  paˈda.ti  coined from "stone" (ˈpad) + a + ti

    ray
      West  450  ˈsi.ni  coined from si + ni
            500  ˈsin    Clipping

    == Words that sound alike ==
    Old
      no words sound alike
    West
      ˈsin  sun = ray, since Clipping (West, 500)
    East
      no words sound alike
    """)
}

test "a coinage takes its parts as they are that year, and only later changes" with scenarios {
  family = """
    language Old
    word pata: stone
    language West from Old at 100
    coin 199 "stone" + ti: before
    coin 200 "stone" + ti: after
    change 200: [stop] > [voiced] / V _ V
    change 300: i > e
    language East from Old at 100
    coin 300 "stone"+t+s: sister
    """
  expect run(family, "table") == printed("""
    meaning  Old     West      East
    stone    ˈpa.ta  ˈpa.da    ˈpa.ta
    before   -       paˈda.de  -          coined by West in 199
    after    -       paˈda.te  -          coined by West in 200
    sister   -       -         ˈpa.tat.s  coined by East in 300
    """)
}

test "parts are stressed and joined as they're written" with scenarios {
  family = """
    language Old
    word pat: stone
    word sinita: sun, day
    coin 10 "stone" + "DAY": amber
    coin 10 ˈ"stone" + "sun": flint
    coin 10 "sun" + ˈni: dawn
    coin 20 "stone" + s: gravel
    borrow 20 pats: axe
    stress 30: first
    coin 30 "dawn" + "gravel": dew
    coin 30 "dew": tear
    """
  expect run(family, "history") == printed("""
    stone
      Old    ˈpat

    sun, day
      Old      siˈni.ta
           30  ˈsi.ni.ta  stress: first

    amber
      Old  10  pat.siˈni.ta   coined from "stone" (ˈpat) + "DAY" (siˈni.ta)
           30  ˈpat.si.ni.ta  stress: first

    flint
      Old  10  ˈpat.si.ni.ta  coined from ˈ"stone" (ˈpat) + "sun" (siˈni.ta)

    dawn
      Old  10  si.ni.taˈni   coined from "sun" (siˈni.ta) + ˈni
           30  ˈsi.ni.ta.ni  stress: first

    gravel
      Old  20  ˈpat.s  coined from "stone" (ˈpat) + s

    axe
      Old  20  ˈpats  borrowed

    dew
      Old  30  ˈsi.ni.ta.ni.pat.s  coined from "dawn" (ˈsi.ni.ta.ni) + "gravel" (ˈpat.s)

    tear
      Old  30  ˈsi.ni.ta.ni.pat.s  coined from "dew" (ˈsi.ni.ta.ni.pat.s)
    """)
}

test "a marked part keeps its stress if it has any, and is shown as it was written" with scenarios {
  family = """
    language Old
    word kitapa: sun
    word st: hush
    coin 1 na + '"Sun" + na: marked
    coin 1 ˈ"hush" + a.ta.ta: unstressed
    """
  expect run(family, "history marked unstressed") == printed("""
    marked
      Old  1  na.kiˈta.pa.na  coined from na + '"Sun" (kiˈta.pa) + na

    unstressed
      Old  1  staˈta.ta  coined from ˈ"hush" (st) + a.ta.ta
    """)
}

test "a coinage outlives its parts, and can be what made words alike" with scenarios {
  family = """
    language Old
    word pa: stone
    borrow 1 papa: father
    coin 1 "stone" + "stone": gravel
    lose 1 "stone"
    shift 2 "gravel": road
    change 3: a > o
    """
  expect run(family, "homophones") == printed("""
    Old
      ˈpo.po  father = road, since "road" was coined
    """)
}

const stops = """
  language Old
  word pata: stone
  word sini: sun
  word nata: moon
  language West from Old at 100
  coin 150 "stone" + ni: pebble
  lose 150 "moon"
  change 200 Softening: t > [voiced fricative] / V _ a #
  coin 300 "sun" + "stone": amber
  lose 400 "stone"
  """

test "a stopped part is reported for the new word alone" with scenarios {
  outcome = run(stops, "history amber")
  expect outcome.exit_code == 1 and outcome.stderr.contains("Softening")
  expect outcome.stdout == """
    amber
      West  300  ?  coined from "sun" (ˈsi.ni) + "stone" (?)\n
    """
}

test "a word that stopped and was lost is reported" with scenarios {
  outcome = run(stops, "table")
  expect outcome.exit_code == 1 and outcome.stderr.contains("Softening")
  expect outcome.stdout == """
    meaning  Old     West
    stone    ˈpa.ta  †
    sun      ˈsi.ni  ˈsi.ni
    moon     ˈna.ta  †
    pebble   -       paˈta.ni  coined by West in 150
    amber    -       ?         coined by West in 300\n
    """
}

test "a coinage reports every part that had stopped, and none that stops later" with scenarios {
  family = """
    language Old
    word tsa: ash
    word fa: fire
    coin 1 "ash" + "fire": early
    change 2 First: ts > [voiced] / # _ a #
    change 3 Second: f > [voiced] / # _ a #
    coin 3 "ash" + "fire" + "ash": late
    lose 3 "late"
    """
  expect run(family, "history early").exit_code == 0
  late = run(family, "history late")
  expect late.exit_code == 1 and late.stdout == """
    late
      Old  3  ?  coined from "ash" (?) + "fire" (?) + "ash" (?)
           3  †  lost\n
    """
  [first, second] = late.stderr.lines() else panic("expected two causes: {late.stderr}")
  expect first.contains("First (Old, 2)") and first.ends_with(`it stopped "late"`)
  expect second.contains("Second (Old, 3)") and second.ends_with(`it stopped "late"`)
}

test "a message names its words in the file's order, whichever language is first" with scenarios {
  family = """
    language Old
    coin 1 tsa: ash
    coin 5 "ash": soot
    word tsi: ant
    change 2: C > [voiced]
    language West from Old at 3
    """
  expect run(family, "table -l West -l Old").stderr
    .ends_with("stopped \"ash\", \"soot\", \"ant\"\n")
}
