// What the rule file and the results file have in common: they're read a line at a time, a # starts
// a comment, and a mistake is reported by its line.
import scan
import unicode

pub type File = rules | results

// `line` is none for a mistake in the file as a whole.
pub data Mistake { file: File, line: Int?, message: Text }

// Reads one line from left to right. Every method skips the spaces in front of what it reads.
pub type Line {
  file: File,
  pub readonly number: Int,
  input: scan.Scanner,        // all that comes before the comment
  pub readonly comment: Str,  // all that follows the #
}

const word_bytes = ascii_set_where(c => c is 'a'..='z' | 'A'..='Z' | '0'..='9' | '_')
const numeral_bytes = ascii_set("0123456789.")

// Returns the text of each line, including those that are blank.
pub fn split_lines(file: File, text: Str) -> List<Str> {
  lines = text.lines()
  for index, line in lines {
    // Editors differ on whether these end a line, so where a comment stops would be a guess.
    if unicode.trim(line).chars.any(c => is_unusual_line_break(c)) {
      message = "this has an unusual line break in it; end each line with LF or CR LF"
      fail Mistake { file, line: index + 1, message }
    }
  }

  lines
}

fn is_unusual_line_break(c: Char) -> Bool {
  c is '\r' | '\u{b}' | '\u{c}' | '\u{85}' | '\u{2028}' | '\u{2029}'
}

pub fn Line.new(file: File, number: Int, text: Str) -> Line {
  // Where two files were joined, a byte order mark may start any line.
  (content, comment) = text.trim_prefix("\u{feff}").cut('#')
  Line { file, number, input: scan.new(content.trim()), comment: comment else "" }
}

pub fn Line.rest(self) -> Str { @input.rest.trim() }

pub fn Line.is_at_end(self) -> Bool { @rest().is_empty() }

pub fn Line.eat_symbol(edit self, symbol: Str) -> Bool { @input.eat_token(symbol) }

pub fn Line.eat_keyword(edit self, keyword: Str) -> Bool { @input.eat_keyword(keyword, word_bytes) }

// These three return an empty text if there's nothing of that kind.
pub fn Line.eat_word(edit self) -> Text { @input.eat_word(word_bytes) }
pub fn Line.eat_numeral(edit self) -> Text { @input.eat_word(numeral_bytes) }
pub fn Line.eat_until(edit self, stop: Ascii) -> Text { @input.eat_until(stop) }

pub fn Line.expect_symbol(edit self, symbol: Str) {
  if not @eat_symbol(symbol) { fail @expected("'{symbol}'") }
}

pub fn Line.expect_keywords(edit self, phrase: Str) {
  for keyword in phrase.words() {
    if not @eat_keyword(keyword) { fail @expected("'{keyword}'") }
  }
}

pub fn Line.expect_end(self) {
  if not @is_at_end() { fail @expected("the end of the line") }
}

// A number of games, points or players. The limit keeps games times points within an Int.
pub const max_count = 999_999_999
pub type Count = Int where 0 <= it <= max_count

pub fn Line.read_count(edit self, what: Str) -> Count {
  numeral = @eat_numeral()
  if numeral.is_empty() { fail @expected(what) }
  if numeral.to_int() is some(number) and Count.of(number) is some(count) { return count }
  fail @mistake("{numeral} isn't a whole number below a billion")
}

pub fn Line.mistake(self, message: Str) -> Mistake {
  Mistake { file: @file, line: @number, message }
}

pub fn Line.expected(self, what: Str) -> Mistake {
  next = @rest().words().first() else return @mistake("expected {what}, but the line ends")
  @mistake("expected {what}, but found '{next}'")
}
