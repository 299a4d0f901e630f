import ./samples
import ./survey { Survey }

// Describes each group in a family of one language.
fn groups(lines: Str) -> List<Text> {
  file = samples.family("language Old\n{lines}")
  survey = Survey(file.inventory, file.family, file.family.languages())
  find_homophones(survey.columns[0], file.inventory).map(group => {
    cause = match group.cause {
      :always_alike => "always"
      :arrival(entry) => "loan {entry.meaning}"
      :change(change) => "{change.year}"
    }

    "{group.entries.map(entry => entry.meaning).join(" ")}: {cause}"
  })
}

test "a group dates from the change that completed it" {
  expect groups("""
    word pa: A
    word ti: B
    word ba: C
    word fa: D
    word ti: E
    change 1: b > p
    change 2: f > p
    change 3: V > e
    """)
    == ["A C D: 2", "B E: always"]
}

test "a loan can arrive sounding like another word, or come to" {
  expect groups("word pa: A\nchange 1: p > b\nborrow 3 ba: B\nborrow 2 ba: C\nchange 4: a > o")
    == ["A B C: loan B"]
  expect groups("word pa: A\nborrow 1 ba: B\nchange 2: b > p") == ["A B: 2"]
  expect groups("word pa: A\nchange 1: p > b\nborrow 1 pa: B") == []
}

test "of two loans in one year, the one written last completes the group" {
  expect groups("borrow 1 pa: A\nborrow 1 pa: B") == ["A B: loan B"]
}

test "a loan is like a word that new onsets have divided again" {
  expect groups("word ˈpatra: A\nonsets 1: C, t r\nborrow 2 ˈpatra: B") == ["A B: loan B"]
}

test "stress keeps words apart until it's made regular" {
  expect groups("word ˈpata: A\nword paˈta: B") == []
  expect groups("word ˈpata: A\nword paˈta: B\nstress 1: last") == ["A B: 1"]
}

test "words that stopped aren't said to sound alike" {
  expect groups("word tsa: A\nword tsi: B\nchange 1: C > [voiced]") == []
}
