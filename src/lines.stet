// One line of a family's file, and how far it has been read.
//
// An accented letter is the same however the editor encoded it, so a line is put in NFC. Only
// sounds need anything else: if an accent is a sound of its own, `split_accents` parts it from its
// letter. That stays inside this module. All the text that a Line gives out is in NFC again, and a
// mistake's column counts the letters as they were written.
import unicode
import ./accents { Alphabet }

pub data Mistake { line: Int, column: Int, message: Text }

// `at` is the byte offset of what's yet to be read. Unless `is_split`, the text is in NFC.
pub type Line { pub readonly number: Int, text: Text, at: Size, is_split: Bool }

// Leaves out any comment. Fails if what's left has a control character.
pub fn Line.new(written: Str, number: Int = 1) -> Line {
  var text = unicode.nfc(written.cut(';').0)
  if text.has('\t') { text = text.replace("\t", " ") }
  if not text.is_ascii() { text = text.replace("\u{a0}", " ") }
  text.truncate(if text.is_blank() { 0 } else { text.trim_end().size })
  line = Line { number, text, at: 0, is_split: false }
  if unicode.char_indices(line.text).first_where(((_, char)) => char.is_unsafe_to_print())
      is some((at, _)) {
    fail line.error_at(at, "there's a control character here")
  }

  line
}

// Encodes the rest of the line so that the alphabet's symbols can be read from it.
pub fn Line.split_accents(edit self, alphabet: Alphabet) {
  if not alphabet.has_accents { return }
  @text = @text[..@at] + alphabet.split_accents(@unread())
  @is_split = true
}

fn Line.unread(self) -> Str { @text[@at..] }

fn Line.composed(self, piece: Str) -> Text {
  if @is_split { unicode.nfc(piece) } else { piece }
}

pub fn Line.offset(self) -> Size { @at }
pub fn Line.is_at_end(self) -> Bool { @at == @text.size }
pub fn Line.peek(self) -> Char? { (try @unread().decode_char(0)).0 }
pub fn Line.starts_with(self, expected: Str) -> Bool { @unread().starts_with(expected) }

// Returns the index of the alphabet's longest symbol that comes next.
pub fn Line.peek_symbol(self, alphabet: Alphabet) -> Size? { alphabet.longest(@unread()) }

// Returns what comes before the next `end`, or else all the rest.
pub fn Line.peek_until(self, end: Ascii) -> Text { @composed(@unread().cut(end).0) }

// Returns what has been read since an offset.
pub fn Line.text_since(self, start: Size) -> Text { @composed(@text[start..@at]) }

pub fn Line.eat(edit self, expected: Str) -> Bool {
  is_next = @starts_with(expected)
  if is_next { @at += expected.size }
  is_next
}

pub fn Line.eat_while(edit self, accepts: fn(Char) -> Bool) -> Text {
  start = @at
  while @peek() is some(next) and accepts(next) { @at += next.utf8_size() }
  @text_since(start)
}

// Reads as far as the next `end`, or else all the rest.
pub fn Line.eat_until(edit self, end: Ascii) -> Text {
  start = @at
  @at += @unread().find_or_end(end)
  @text_since(start)
}

pub fn Line.eat_rest(edit self) -> Text {
  start = @at
  @at = @text.size
  @text_since(start)
}

// Skips any spaces, and returns where the next token starts. The methods below all begin with this.
pub fn Line.token_start(edit self) -> Size {
  @at = @text.skip(@at, " ")
  @at
}

pub fn Line.peek_token(edit self) -> Char? {
  _ = @token_start()
  @peek()
}

pub fn Line.eat_token(edit self, token: Str) -> Bool {
  _ = @token_start()
  @eat(token)
}

pub fn Line.expect_token(edit self, token: Str) {
  if not @eat_token(token) { fail @error("expected `{token}`") }
}

const letters = ascii_set_where(byte => byte.is_letter())

pub fn Line.eat_letters(edit self) -> Text {
  start = @token_start()
  @at = @text.skip(start, letters)
  @text_since(start)
}

// Unlike a token, a word isn't read from the start of a longer one.
pub fn Line.eat_word(edit self, word: Str) -> Bool {
  start = @token_start()
  @text.skip(start, letters) == start + word.size and @eat(word)
}

pub fn Line.expect_word(edit self, word: Str) {
  if not @eat_word(word) { fail @error("expected `{word}`") }
}

pub fn Line.expect_end(edit self) {
  if @peek_token() is not none { fail @error("expected the end") }
}

pub fn Line.error(self, message: Str) -> Mistake { @error_at(@at, message) }

pub fn Line.error_at(self, offset: Size, message: Str) -> Mistake {
  column = @composed(@text[..offset]).char_count() + 1
  Mistake { line: @number, column, message: @composed(message) }
}
