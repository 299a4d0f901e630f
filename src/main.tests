// Runs the command for its options, its three reports and its exit codes, and against the model.
import random
import server/scenarios { CommandResult, run_command, start_command }
import ./command { printed, refused, run, run_file, with_file }
import ./model_family { draw_family }

const river: Str = embed "../examples/river.txt"

const small = """
  language Old
  word pata: stone
  word pada: foot
  change 300 Raising: a > e / _ #
  language West from Old at 100
  change 200 Lenition: [stop] > [voiced] / V _ V
  borrow 300 kita: sail
  change 400: k > ts / _ i
  language East from Old at 100
  """

const gaps = """
  language Old
  word atsa: ash
  word apa: water
  word itsi: ant
  language West from Old at 100
  change 200 Lenition: C > [voiced] / V _ V
  repeat 300 Echo: b > b b
  language Coast from West at 400
  """

test "related words are side by side" with scenarios {
  expect run(small, "table") == printed("""
    meaning  Old     West     East
    stone    ˈpa.te  ˈpa.da   ˈpa.ta
    foot     ˈpa.de  ˈpa.da   ˈpa.da
    sail     -       ˈtsi.ta  -       borrowed by West in 300
    """)
}

test "the languages and the year can be chosen" with scenarios {
  expect run(small, "table -l East -l West --at 299") == printed("""
    meaning  East    West
    stone    ˈpa.ta  ˈpa.da
    foot     ˈpa.da  ˈpa.da
    """)
  expect run(small, "table --at -5") == printed("meaning  Old\nstone    ˈpa.ta\nfoot     ˈpa.da")
}

test "a language is found however its accents are encoded" with scenarios {
  name = each("Se\u{301}", "S\u{e9}")
  expect run_file("sound a: []\nnucleus: a\nlanguage Se\u{301}\n", "table -l {name}")
    == printed("meaning  S\u{e9}")
}

test "stopped words are marked and reported once, and the run fails" with scenarios {
  expect run(gaps, "table") == CommandResult {
    exit_code: 1,
    stdout: """
      meaning  Old     West  Coast
      ash      ˈa.tsa  ?     ?
      water    ˈa.pa   ?     ?
      ant      ˈi.tsi  ?     ?\n
      """,
    stderr: "centuries: family:39: Lenition (West, 200) turns ts into "
      + "[consonant dental affricate voiced], which is no declared sound; "
      + "it stopped \"ash\", \"ant\"\n"
      + "centuries: family:40: Echo (West, 300) repeats without settling; it stopped \"water\"\n",
  }

  expect run(gaps, "-l Old").exit_code == 0
}

test "a history has each step, under the language that took it" with scenarios {
  expect run(small, "history sail Stone") == printed("""
    stone
      Old        ˈpa.ta
            300  ˈpa.te  Raising
      West  100  ˈpa.ta  from Old
            200  ˈpa.da  Lenition
      East  100  ˈpa.ta  from Old

    sail
      West  300  ˈki.ta   borrowed
            400  ˈtsi.ta  k > ts / _ i
    """)
  expect run(small, "history king") == refused("no word means \"king\"")
}

test "one language's history goes back to the start, and says where a word stopped" with scenarios {
  outcome = run(gaps, "history water -l Coast")
  expect outcome.stdout == """
    water
      Old         ˈa.pa
      West   100  ˈa.pa  from Old
             200  ˈa.ba  Lenition
             300  ?      Echo repeats without settling
      Coast  400  ?      from West\n
    """
  expect outcome.exit_code == 1 and outcome.stderr.lines().size == 1
}

test "words that sound alike are listed for each language" with scenarios {
  expect run(small, "homophones") == printed("""
    Old
      no words sound alike
    West
      ˈpa.da  stone = foot, since Lenition (West, 200)
    East
      no words sound alike
    """)
}

test "words sound alike as they were in the year that's chosen" with scenarios {
  family = """
    language Old
    word pata: stone
    word pada: foot
    word pati: road
    language West from Old at 100
    change 200 Lenition: t > d / V _ V
    change 400 Apocope: V[-stressed] > ∅ / _ #
    language Cape from West at 400
    """
  expect run(family, "homophones --at 399") == printed("""
    Old
      no words sound alike
    West
      ˈpa.da  stone = foot, since Lenition (West, 200)
    """)
}

test "with no command, all three reports are printed" with scenarios {
  parts = ["table", "history", "homophones"].map(view => run_file(river, view).stdout)
  expect run_file(river, "").stdout
    == "== Related words ==\n{parts[0]}\n"
      + "== Histories ==\n{parts[1]}\n== Words that sound alike ==\n{parts[2]}"
}

fn compare_with_model(seed: u64, has_turns: Bool = false, has_sources: Bool = false) {
  var rng = random.new(seed)
  family = draw_family(edit rng, has_turns, has_sources)
  request = family.draw_request(edit rng)
  with_file(family.file, () => {
    outcome = run_command(request.arguments())
    if family.mistake is some(mistake) {
      expect outcome.exit_code == 2 and outcome.stdout == ""
      expect outcome.stderr.starts_with("centuries: family:{mistake.line}:")
      expect outcome.stderr.contains(mistake.says)
    } else {
      (stdout, stderr, exit_code) = family.output(request)
      expect outcome == CommandResult { exit_code, stdout, stderr }
    }
  })
}

test "all that's printed agrees with the model" (seed: u64) with scenarios {
  set_time_limit(5m)  // A repeat that never settles is slow if it has two stars side by side.
  compare_with_model(seed)
}

test "the model agrees when words are coined, shifted and lost" (seed: u64) with scenarios {
  set_time_limit(5m)
  compare_with_model(seed, has_turns: true)
}

test "the model agrees when loans name their source" (seed: u64) with scenarios {
  set_time_limit(5m)
  compare_with_model(seed, has_turns: true, has_sources: true)
}

// This seed draws a repeat that grows its words under several starred terms.
test "the model keeps up with a word that grows" with scenarios {
  compare_with_model(6659864978608637087)
}

test "a wrong file or command line prints nothing but the reason" with scenarios {
  expect run_file("feature voiced\nsound b: [voised]\n", "")
    == refused("family:2:11: `voised` isn't a feature")
  with_file("", () => {
    expect run_command("x") == refused("x: no such file or folder")
  })

  expect run(small, "cognates").exit_code == 2
  expect run(small, "-l North") == refused("there's no language named North")
  expect run(small, "-l West --at 99") == refused("West hasn't split off yet in 99")
}

test "the example runs without a problem" with scenarios {
  expect run_file(river, "").exit_code == 0
}

test "a reader that goes away ends the tool with 141" with scenarios {
  with_file(river, () => {
    process = start_command("family")
    process.close_output()
    expect process.wait_for_exit(1m) == 141
  })
}
