// The command: reads a family's file, and prints what becomes of its words.
import cli
import io
import unicode
import ./family_file { read_family }
import ./languages { Family, Language, Year }
import ./report
import ./survey { Survey }

// Runs an invented vocabulary through the sound changes of a language family. With no command, it
// prints what each of them would.
data Options {
  file: cli.File,
  view: View?,
  languages: List<Text>,  // show only this language, and any others given so
  at: Year?,              // stop at the end of this year
}

type View =
  | table                          // related words, side by side
  | history(meanings: List<Text>)  // the steps behind these words, or behind all
  | homophones                     // the words that have come to sound alike

Options is cli.Cli {
  file as "FILE", view as "COMMAND", languages as "-l --language NAME", at as "--at YEAR"
}

// The file or the command line is wrong, so nothing can be printed.
data Refused { message: Text }

fn choose_languages(family: Family, options: Options) -> List<Language> {
  named = options.languages.map(name => {
    found = family.find(unicode.nfc(name))
    copy (found else fail Refused { message: "there's no language named {name}" })
  })

  chosen = if named.is_empty() { family.languages() } else { named }
  year = options.at else return chosen
  if named.first_where(language => not language.exists_in(year)) is some(late) {
    fail Refused { message: "{late.name()} hasn't split off yet in {year}" }
  }

  chosen.filter(language => language.exists_in(year)).map(language => language.as_of(year))
}

// Returns the line of each word that has had one of the meanings, in any of the languages.
fn choose_words(languages: [Language], meanings: [Text]) -> Set<Int> {
  var lines = Set<Int>()
  for meaning in meanings {
    found = languages.flat_map(
      language => language.entries.filter(entry => language.has_meant(entry, meaning))
    )
    if found.is_empty() { fail Refused { message: "no word means \"{meaning}\"" } }
    for entry in found { lines.add(entry.line) }
  }

  lines
}

fn load_survey(options: Options) -> Survey {
  text = io.read_text(options.file.path()) catch e { fail Refused { message: e.unquoted() } }
  file = read_family(text) catch e {
    fail Refused { message: "{options.file}:{e.line}:{e.column}: {e.message}" }
  }

  languages = choose_languages(file.family, options)
  if options.view is some(:history(meanings)) and not meanings.is_empty() {
    return Survey(file.inventory, file.family, languages, choose_words(languages, meanings))
  }

  Survey(file.inventory, file.family, languages)
}

fn print_histories(survey: Survey, print: fn([u8]) fails io.Error) {
  for index, entry in survey.entries {
    if index > 0 { print("\n") }
    print(report.word_history(survey, entry))
  }
}

fn print_report(survey: Survey, view: View?, print: fn([u8]) fails io.Error) {
  match view {
    some(:table) => print(report.cognate_table(survey))
    some(:history(_)) => print_histories(survey, print)
    some(:homophones) => print(report.homophone_lists(survey))
    none => {
      print("== Related words ==\n{report.cognate_table(survey)}\n== Histories ==\n")
      print_histories(survey, print)
      print("\n== Words that sound alike ==\n{report.homophone_lists(survey)}")
    }
  }
}

fn complain(message: Str) { io.print_error("centuries: {message}") }

fn main() -> u8 {
  options = cli.read<Options>("centuries") catch e { return cli.report(e) }
  survey = load_survey(options) catch refused {
    complain(refused.message)
    return 2
  }

  io.with_stdout(print => print_report(survey, options.view, print)) catch e {
    complain("the output is incomplete: {e.unquoted()}")
    return 3
  }

  problems = report.problem_messages(survey)
  for problem in problems { complain("{options.file}:{problem}") }
  if problems.is_empty() { 0 } else { 1 }
}
