// Compares the reports with a slow model that's written from README.md and works on plain letters.
// It leaves out stress and syllables, which the model_*.tests files have, but its inputs shrink.
import ./samples

// `letters` are the ones that it matches, where # is the edge of the word. There's no voiced f, so
// voicing one stops a word.
table Context | written: Str | letters: Str {
  anywhere    | ""           | ""
  vowel       | "V"          | "ai"
  consonant   | "C"          | "pbf"
  just_b      | "b"          | "b"
  just_i      | "i"          | "i"
  edge        | "#"          | "#"
}

// `pairs` says what each target becomes, where ? is a sound that isn't declared.
table Shift | written: Str      | pairs: Str {
  voicing   | "C > [voiced]"    | "p=b b=b f=?"
  devoicing | "b > [-voiced]"   | "b=p"
  softening | "p > [fricative]" | "p=f"
  swap      | `{a i} > {i a}`   | "a=i i=a"
  raising   | "a > i"           | "a=i"
  loss      | "V > ∅"           | "a= i="
  shorten   | "C$1 $1 > $1"     | "pp=p bb=b ff=f"
  turn      | "C$1 V$2 > $2 $1" | "pa=ap pi=ip ba=ab bi=ib fa=af fi=if"
  insertion | "∅ > a"           | "=a"
}

type Letter = p | b | f | a | i
type Letters = List<Letter> where 1 <= it.size <= 6
type Date = Int where 1 <= it <= 6
data ModelRule { year: Date, shift: Shift, before: Context, after: Context, repeats: Bool }
data ModelLoan { year: Date, letters: Letters }
type Rules = List<ModelRule> where it.size <= 3
type Loans = List<ModelLoan> where it.size <= 2
data Branch { rules: Rules, loans: Loans }

// West and East split from Old in `split`, and Coast from West three years later. A branch's dates
// count from its split.
data ModelFamily { words: (Letters, Letters), split: Date, branches: [Branch; 4] }

const language_names = ["Old", "West", "East", "Coast"]
const parents = [0, 0, 0, 1]

fn ModelFamily.start(self, language: Int) -> Int { [0, @split, @split, @split + 3][language] }
fn plain(letters: Letters) -> Text { letters.map(letter => letter.name).join("") }

fn ModelFamily.file(self) -> Text {
  var text = "language Old\nword {plain(@words.0)}: one\nword {plain(@words.1)}: two\n"
  for language, branch in @branches {
    start = @start(language)
    if language > 0 {
      parent = language_names[parents[language]]
      text.add("language {language_names[language]} from {parent} at {start}\n")
    }

    for loan in branch.loans {
      text.add("borrow {start + loan.year} {plain(loan.letters)}: loan\n")
    }

    for rule in branch.rules.sorted_by(each => each.year) {
      text.add("{if rule.repeats { "repeat" } else { "change" }} {start + rule.year}: ")
      text.add("{rule.shift.written} / {rule.before.written} _ {rule.after.written}\n")
    }
  }

  text
}

fn Context.fits(self, letter: u8) -> Bool { self is :anywhere or @letters.bytes.has(letter) }

fn ModelRule.once(self, word: Str) -> Text {
  padded = "#{word}#"
  var output = "", at = 0
  while at <= word.size {
    var taken = 0
    for pair in @shift.pairs.words() {
      (target, some(replacement)) = pair.cut('=') else panic("a pair has an =")
      if word[at..].starts_with(target)
          and @before.fits(padded[at])
          and @after.fits(padded[at + target.size + 1]) {
        output.add(replacement)
        taken = target.size
      }
    }

    if taken == 0 and at < word.size { output.add(word[at..at + 1]) }
    at += max(taken, 1)
  }

  if output.has('?') { "?" } else { output }
}

fn ModelRule.run(self, word: Str) -> Text {
  if word == "?" { return "?" }
  var current = @once(word)
  if not @repeats { return current }
  for _ in 0..word.size + 100 {
    if current == "?" or current.size > 2 * word.size + 100 { return "?" }
    if @once(current) == current { return current }
    current = @once(current)
  }

  "?"
}

data ModelWord { home: Int, arrival: Int, letters: Text }

// Returns the word in a language at the end of a year, or - if the language hasn't got it.
fn ModelFamily.form(self, word: ModelWord, language: Int, until: Int) -> Text {
  var form = if language == word.home and word.arrival <= until {
    word.letters
  } else if language != word.home and language > 0 {
    @form(word, parents[language], @start(language))
  } else {
    "-"
  }

  for year in max(word.arrival, @start(language)) + 1..=until {
    for rule in @branches[language].rules {
      if form != "-" and @start(language) + rule.year == year { form = rule.run(form) }
    }
  }

  form
}

fn ModelFamily.all_words(self) -> List<ModelWord> {
  var words =
    [@words.0, @words.1].map(word => ModelWord { home: 0, arrival: 0, letters: plain(word) })
  for home, branch in @branches {
    for loan in branch.loans {
      words.push(ModelWord {
        home,
        arrival: @start(home) + loan.year,
        letters: plain(loan.letters),
      })
    }
  }

  words
}

fn bare(spelled: Str) -> Text { spelled.replace("ˈ", "").replace(".", "").replace("∅", "") }

test "the table and the histories agree with the model" (model: ModelFamily) {
  file = samples.family(model.file())
  survey = Survey(file.inventory, file.family, file.family.languages())
  rows = cognate_table(survey).lines()[1..].map(row => row.words().map(cell => Text(cell)))
  words = model.all_words()
  expect rows.size == words.size

  var any_stopped = false
  for index, word in words {
    for language, column in survey.columns {
      expected = model.form(word, language, 20)
      any_stopped = any_stopped or expected == "?"
      expect bare(rows[index][language + 1]) == expected
      if expected == "-" { continue }
      steps = history_rows(survey, column, survey.entries[index])
      expect steps[steps.size - 1][2] == rows[index][language + 1]
      if language != word.home {
        expect bare(steps[0][2]) == model.form(word, parents[language], model.start(language))
      }
    }
  }

  expect problem_messages(survey).is_empty() == not any_stopped
}

test "a message names the first few words that stopped" {
  words = List.filled_by(7, index => "word fa: w{index}\n").join("")
  file = samples.family("language Old\n{words}change 1: f > [voiced]")
  messages = problem_messages(Survey(file.inventory, file.family, file.family.languages()))
  expect messages.size == 1 and messages[0].ends_with(`"w3", "w4" and 2 more`)
}

test "words that no change brought together are told apart from those that one did" {
  file = samples.family("language Old\nword pa: a\nword pa: b\nword ti: c\nborrow 1 ti: d")
  expect homophone_lists(Survey(file.inventory, file.family, file.family.languages()))
    == "Old\n  ˈpa  a = b, from the start\n  ˈti  c = d, since \"d\" was borrowed\n"
}
