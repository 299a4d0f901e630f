// Runs the command on families whose changes have stars, repeat, or alter a setting.
import server/scenarios
import ./command { printed, run }

test "stars, variables and exceptions work alike in short words and long ones" with scenarios {
  family = """
    language Old
    word pata: stone
    word patatapatatapatatani: thunder
    word natatapatatapatatapi: rain
    word pani: bread
    language West from Old at 100
    repeat 200 Umlaut: a > i / _ C* i // # n _
    language East from Old at 100
    change 200 Umlaut: a > i / _ C* i // # n _
    change 300 Echo: ∅ > $1 / # C$1 []* _ i #
    """
  expect run(family, "table") == printed("""
    meaning  Old                            West                           East
    stone    ˈpa.ta                         ˈpa.ta                         ˈpa.ta
    thunder  pa.ta.ta.pa.ta.ta.pa.taˈta.ni  pi.ti.ti.pi.ti.ti.pi.tiˈti.ni  pa.ta.ta.pa.ta.ta.pa.taˈtin.pi
    rain     na.ta.ta.pa.ta.ta.pa.taˈta.pi  na.ti.ti.pi.ti.ti.pi.tiˈti.pi  na.ta.ta.pa.ta.ta.pa.taˈtip.ni
    bread    ˈpa.ni                         ˈpi.ni                         ˈpin.pi
    """)
}

test "a rule that feeds itself only stops a word if it's marked to repeat" with scenarios {
  family = """
    language Old
    word pata: stone
    word pst: hush
    language West from Old at 100
    repeat 200 Glide: ∅ > n / # C* _ V
    language East from Old at 100
    change 200 Glide: ∅ > n / # C* _ V
    """
  outcome = run(family, "history")
  expect outcome.exit_code == 1 and outcome.stderr.contains("repeats without settling")
  expect outcome.stdout == """
    stone
      Old        ˈpa.ta
      West  100  ˈpa.ta   from Old
            200  ?        Glide repeats without settling
      East  100  ˈpa.ta   from Old
            200  ˈpna.ta  Glide

    hush
      Old        pst
      West  100  pst  from Old
      East  100  pst  from Old\n
    """
}

test "a history lists a new setting only if it alters the word" with scenarios {
  family = """
    language Old
    word patisna: stone
    word padina: foot
    word i: eye
    language West from Old at 100
    onsets 200: C, s n
    stress 300: penult if heavy else antepenult
    change 400 Syncope: V[-stressed -last-syllable] > ∅ / C _ .
    change 500 Loss: V > ∅ / # _ #
    language East from Old at 100
    change 200 Assimilation: [stop] > [@place] / _ V [stop @place]
    stress 300: none
    """
  expect run(family, "history") == printed("""
    stone
      Old        paˈtis.na
      West  100  paˈtis.na   from Old
            200  paˈti.sna   onsets: C, s n
            300  ˈpa.ti.sna  stress: penult if heavy else antepenult
            400  ˈpat.sna    Syncope
      East  100  paˈtis.na   from Old
            200  taˈtis.na   Assimilation
            300  ta.tis.na   stress: none

    foot
      Old        paˈdi.na
      West  100  paˈdi.na   from Old
            300  ˈpa.di.na  stress: penult if heavy else antepenult
            400  ˈpad.na    Syncope
      East  100  paˈdi.na   from Old
            200  taˈdi.na   Assimilation
            300  ta.di.na   stress: none

    eye
      Old        ˈi
      West  100  ˈi  from Old
            500  ∅   Loss
      East  100  ˈi  from Old
            300  i   stress: none
    """)
}
