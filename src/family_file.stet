// Reads the file that describes a family, which has one statement on each line.
import ./change_notation { read_change }
import ./declarations { Declarations }
import ./glossary { Glossary }
import ./keywords { Keyword, read_keyword }
import ./languages { Family, Refusal }
import ./lines { Line, Mistake }
import ./notation { Names, read_name, read_year }
import ./sounds { Inventory }
import ./word_notation { read_borrow, read_coin, read_lose, read_shift, read_word }

pub data FamilyFile { inventory: Inventory, family: Family }

// Fails with the first mistake.
pub fn read_family(text: Str) -> FamilyFile {
  var declarations = Declarations(), tree: TreeReader? = none
  lines = text.trim_prefix("\u{feff}").lines()
  for index, written in lines {
    var line = Line(written, index + 1)
    if line.is_at_end() { continue }
    start = line.token_start()
    keyword = read_keyword(declarations.names, edit line)
    if edit tree is some(reader) {
      reader.read_statement(keyword, edit line) catch Refusal(refusal) {
        fail line.error_at(start, explain(refusal))
      }
    } else if declarations.read_statement(keyword, edit line) is some(family) {
      tree = TreeReader { names: declarations.names, family }
    }

    line.expect_end()
  }

  TreeReader { names, family, .. } = take tree else {
    message = "there's no `language` in this file"
    fail Mistake { line: max(lines.size, 1), column: 1, message }
  }

  FamilyFile { inventory: names.inventory, family }
}

// Reads all that's below the first language.
type TreeReader { names: Names, family: Family, glossary: Glossary = Glossary() }

// Reads what follows a keyword.
fn TreeReader.read_statement(edit self, keyword: Keyword, edit line: Line) {
  match keyword {
    :language => read_branch(edit @family, edit line)
    :word => read_word(@names, edit @family, edit line)
    :borrow => read_borrow(@names, edit @family, edit @glossary, edit line)
    :coin => read_coin(@names, edit @family, edit @glossary, edit line)
    :shift => read_shift(edit @family, edit @glossary, edit line)
    :lose => read_lose(edit @family, edit @glossary, edit line)
    :change | :repeat | :stress | :onsets =>
      @family.add_change(read_change(@names, @family.latest, keyword, edit line))
    :feature | :sound | :class | :nucleus | :heavy =>
      fail line.error_at(0, "the whole family shares this, so it goes above the first language")
  }
}

// Reads `West from Old at 100`.
fn read_branch(edit family: Family, edit line: Line) {
  name = read_name(edit line, "the language's name")
  line.expect_word("from")
  parent = read_name(edit line, "the parent's name")
  line.expect_word("at")
  family.branch(name, parent, read_year(edit line))
}

table explain(refusal: Refusal) -> Text {
  :name_taken                => "there's already a language with this name"
  :no_such_parent            => "the parent has to be a language above this line"
  :too_early(split)          => "this date is too early, as the language only splits off at the end of {split}"
  :out_of_order(latest)      => "changes go in order of date, and the one before this is in {latest}"
  :word_out_of_order(latest) => "coinages, shifts and losses go in order of date, and the one before this is in {latest}"
}
