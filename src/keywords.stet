// The word that begins each statement.
import ./lines { Line }
import ./notation { Names }

pub type Keyword =
  | feature
  | sound
  | class
  | nucleus
  | heavy
  | onsets
  | stress
  | language
  | word
  | borrow
  | coin
  | shift
  | lose
  | change
  | repeat

// Also gets the rest of the line ready for any sounds that this kind of statement has.
pub fn read_keyword(names: Names, edit line: Line) -> Keyword {
  start = line.token_start()
  keyword = Keyword.from_name(line.eat_while(char => char is 'a'..='z')) else {
    choices = Keyword.all.map(each => each.name).join(", ")
    fail line.error_at(start, "expected one of {choices}, or `;` for a comment")
  }

  match keyword {
    :word | :borrow | :coin => line.split_accents(names.inventory.alphabet)
    :class | :nucleus | :heavy | :onsets | :change | :repeat =>
      line.split_accents(names.symbols_and_classes())
    :feature | :sound | :stress | :language | :shift | :lose => {}
  }

  keyword
}
