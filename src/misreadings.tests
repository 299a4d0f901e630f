// Runs the command on notation that could be taken for something else.
import server/scenarios
import ./command { printed, refused, run, run_file }
import ./samples

test "a result's variable can't touch a class or brackets before it" with scenarios {
  advice = "in a result, `$1` can't touch what's before it; write `$1` alone for that sound, "
    + "`$1[fricative]` to alter it, or put a space before it for two sounds"
  consonants = each("C: [consonant]", `C: {p t}`)
  top = samples.header().replace("C: [consonant]", consonants) + "language Old\nword atta: father\n"
  expect run_file(top + "change 1: C$1 C$1 > C$1\n", "table") == refused("family:36:22: {advice}")
  expect run_file(top + "change 1: [stop]$1 $1 > [fricative]$1\n", "table")
    == refused("family:36:36: {advice}")
}

test "a colon that's typed for a length mark is refused" with scenarios {
  advice = "this colon ends the word, but another follows; write `ː` for a long sound, "
    + "or put a space before the meaning"
  expect run("language Old\nword pa: father\nword pa:da: road\n", "homophones")
    == refused("family:36:8: {advice}")
  expect run("language Old\nword pata: stone\ncoin 20 \"stone\" + ta:n: wall\n", "table")
    == refused("family:36:21: {advice}")
}

test "a cluster in a list is refused" with scenarios {
  advice = "is several sounds, but each member of a list is one"
  expect run("language Old\nword asta: spear\nword asa: wing\nchange 1: \{s t, s p} > n\n", "table")
    == refused("family:37:12: `s t` {advice}")
  expect run(
    "language Old\nword pata: stone\nword pita: bread\nchange 1: \{a i} > \{ia}\n",
    "table",
  ) == refused("family:37:20: `ia` {advice}")
  expect run("language Old\nword pata: stone\nchange 1: \{a} > \{ia}\n", "table")
    == refused("family:36:18: `ia` {advice}")
}

test "notation that's close to those mistakes is read as it's meant" with scenarios {
  family = """
    language Old
    word atta:father ; note: a nursery word
    word ipa: kin: aunt
    word anti: sun
    change 1 Softening: [stop]$1 $1 > $1[fricative]
    change 2 Swap: V$1 C$2 > $2$1 / # _ C
    change 3 Voicing: \{p, t} > \{b, d} / V _ V
    change 4 Loss: \{[stop, voiced] s} > ∅ / V _ V\n
    """
  expect run(family, "history") == printed("""
    father
      Old     ˈat.ta
           1  ˈa.sa   Softening
           4  ˈa.a    Loss

    kin: aunt
      Old     ˈi.pa
           3  ˈi.ba  Voicing
           4  ˈi.a   Loss

    sun
      Old     ˈan.ti
           2  ˈna.ti  Swap
           3  ˈna.di  Voicing
           4  ˈna.i   Loss
    """)
}

// A `;` begins a comment and a `#` doesn't, a dot is no syllable break, BC is a name, a second pair
// of brackets is a second sound, and lists pair up.
test "notation from elsewhere is read by this file's own rules" with scenarios {
  family = """
    language Old
    word pata: stone; rock
    word pa.tat: tent # hut
    word pat.i: foot
    borrow 200 tita: salt
    change 500 BC: t > d / V _ V
    change 600 Apocope: V[-stressed][-voiced] > ∅ / _ #
    change 700 Swap: \{p t} \{a i} > \{t p} \{i a} / # _
    """
  expect run(family, "history") == printed("""
    stone
      Old       ˈpa.ta
           500  ˈpa.da  BC
           700  ˈti.da  Swap

    tent # hut
      Old       ˈpa.tat
           500  ˈpa.dat  BC
           600  ˈpad     Apocope
           700  ˈtid     Swap

    foot
      Old       ˈpa.ti
           500  ˈpa.di  BC
           700  ˈti.di  Swap

    salt
      Old  200  ˈti.ta  borrowed
           500  ˈti.da  BC
           700  ˈpa.da  Swap
    """)
}
