// What the task file and the trace have in common: words, comments, names and numbers.

// A moment on the trace's clock, or a number of ticks.
pub type Tick = Int where it >= 0

// A line that can't be read, or that contradicts the lines before it.
pub data BadLine { reason: Text }

pub fn refuse(take reason: Text) -> never { fail BadLine { reason } }

// A `#` starts a comment only at the start of a line, or after a space or a tab.
fn without_comment(line: [u8]) -> [u8] {
  var at = line.find_or_end('#')
  while 0 < at < line.size and line[at - 1] is not ' ' | '\t' {
    at += 1 + line[at + 1..].find_or_end('#')
  }

  line[..at]
}

// Returns the words before any comment.
pub fn words_of(line: [u8]) -> List<Str> {
  text = without_comment(line).utf8() else refuse("the line isn't UTF-8")
  text.words().list()
}

// Names are printed as they are, so none of these needs quoting in a terminal or in CSV.
const name_chars = ascii_set_where(c => c.is_letter() or c.is_digit() or c is '_' | '-' | '.' | '/')

pub fn parse_name(word: Str) -> Str {
  if word.skip(0, name_chars) < word.size {
    refuse("'{word}' isn't a name: use ASCII letters, digits, '_', '-', '.' and '/'")
  }

  word
}

pub fn parse_number(word: Str) -> Tick {
  word.parse_digits(10) else refuse("'{word}' isn't a whole number from 0 to {Int.max_value()}")
}

expect words_of("  10\tswitch pitch # why") == ["10", "switch", "pitch"]
expect words_of("10 switch pitch# why") == ["10", "switch", "pitch#", "why"]
expect words_of(['#', 0xff]).is_empty()
expect words_of([0xff]) fails BadLine { reason: "the line isn't UTF-8" }
expect parse_name("io/bus-1.a_b") == "io/bus-1.a_b"
expect parse_name(each("a,b", "a#1", "a\u{1b}", "é")) fails BadLine { .. }
expect parse_number("9223372036854775807") == Int.max_value()
expect parse_number(each("-1", "+1", "1.5", "9223372036854775808")) fails BadLine { .. }
