// The rules that the list of compounds and the list of recipes have in common.

// Whether nothing is lost by passing over the line. What follows a line break isn't part of a
// comment, since some programs would show it as a line of its own.
pub spec fn is_skipped(line: [u8]) -> Bool {
  opaque

  first = line.word_list().first() else return true
  first.starts_with("#") and every at in 0..line.size {
    if break_at(line, at) > 0 { is_gap(line, 0, at) or is_blank_from(line, at) }
  }
}

// The size of the line break that starts here, or zero. These are all that Unicode has, apart from
// the line feed at which the lines were cut.
spec fn break_at(line: [u8], at: Int) -> Int {
  if not (0 <= at < line.size) { return 0 }
  rest = line[at..]
  if rest.starts_with("\r") or rest.starts_with("\u{b}") or rest.starts_with("\u{c}") { return 1 }
  if rest.starts_with("\u{85}") { return 2 }
  if rest.starts_with("\u{2028}") or rest.starts_with("\u{2029}") { 3 } else { 0 }
}

// Whether each byte from here on is a space, a tab or part of a line break.
spec fn is_blank_from(line: [u8], from: Int) -> Bool {
  every at in from..line.size { is_blank_at(line, at) }
}

spec fn is_blank_at(line: [u8], at: Int) -> Bool {
  (0 <= at < line.size and line[at].is_space())
    or break_at(line, at) > 0
    or break_at(line, at - 1) > 1
    or break_at(line, at - 2) > 2
}

pub fn is_blank_or_comment(line: [u8]) -> Bool {
  claim result == is_skipped(line)

  content = line.trim_start()
  content.is_empty() or (content.starts_with("#") and not hides_a_line(line))
}

// Whether the line starts as a comment, and goes on after a line break.
pub fn hides_a_line(line: [u8]) -> Bool {
  comment = line.trim_start()
  comment.starts_with("#") and goes_on(line, line.size - comment.size)
}

// Whether the comment that starts here has text after a line break.
fn goes_on(line: [u8], start: Size) -> Bool {
  require start <= line.size
  claim result
    == any at in start..line.size { break_at(line, at) > 0 and not is_blank_from(line, at) }

  first = first_break(line, start)
  var at = first
  while at < line.size {
    invariant first <= at <= line.size and every k in first..at { is_blank_at(line, k) }
    invariant break_at(line, at - 1) <= 1 and break_at(line, at - 2) <= 2

    at += match line[at..] {
      [' ' | '\t'..='\r', ..] => 1
      [0xc2, 0x85, ..] => 2
      [0xe2, 0x80, 0xa8 | 0xa9, ..] => 3
      else => return true
    }
  }

  false
}

const ascii_breaks = ascii_set("\r\u{b}\u{c}")
const other_ascii = ascii_set_where(c => c is not 0x0b..=0x0d)

// Returns where the first line break from `start` on is, or else the line's size.
fn first_break(line: [u8], start: Size) -> Size {
  require start <= line.size
  claim start <= result <= line.size and (result == line.size or break_at(line, result) > 0)
  claim every at in start..result { break_at(line, at) == 0 }

  from = line.skip(start, other_ascii)
  if from == line.size or line[from] < 0x80 { return from }

  var first = from + (line[from..].find_in(ascii_breaks) else line.size - from)
  first = min(first, find_or_end(line, from, "\u{85}"))
  first = min(first, find_or_end(line, from, "\u{2028}"))
  min(first, find_or_end(line, from, "\u{2029}"))
}

fn find_or_end(line: [u8], start: Size, mark: [u8]) -> Size {
  require start <= line.size
  claim start <= result <= line.size and (result == line.size or line[result..].starts_with(mark))
  claim every at in start..result { not line[at..].starts_with(mark) }

  prove every at in start..line.size {
    line[at..].starts_with(mark) == appears_at(line[start..], mark, at - start)
  }

  start + (line[start..].find_bytes(mark) else line.size - start)
}

pub const hidden_line_message = "a comment has a carriage return, a form feed or another line "
  + "break inside it, so end each line with LF or CR LF"

// Some spreadsheets put this mark at the start of the text that they export.
pub fn without_byte_order_mark(text: [u8]) -> [u8] {
  claim text == if text.starts_with("\u{feff}") { "\u{feff}" + result } else { result }

  text.strip_prefix("\u{feff}") else text
}

// Whether these bytes are one line, with its newline.
pub spec fn is_line(text: [u8], from: Int, to: Int) -> Bool {
  opaque

  claim if result { 0 <= from < to <= text.size }

  0 <= from < to <= text.size
    and text[to - 1] == '\n'
    and every at in from..to - 1 { text[at] != '\n' }
}

pub spec fn is_gap(line: [u8], from: Int, to: Int) -> Bool {
  0 <= from <= to <= line.size and every at in from..to { line[at].is_space() }
}

pub spec fn is_word(line: [u8], from: Int, to: Int) -> Bool {
  0 <= from < to <= line.size and every at in from..to { not line[at].is_space() }
}

// Where a word or a line starts and ends.
pub spec data Span { from: Int, to: Int }

pub spec fn has_three_words(line: [u8], first: Span, second: Span, third: Span) -> Bool {
  is_gap(line, 0, first.from)
    and is_word(line, first.from, first.to)
    and first.to < second.from
    and is_gap(line, first.to, second.from)
    and is_word(line, second.from, second.to)
    and second.to < third.from
    and is_gap(line, second.to, third.from)
    and is_word(line, third.from, third.to)
    and is_gap(line, third.to, line.size)
}

pub proof fn three_words(line: [u8], first: Span, second: Span, third: Span) {
  require has_three_words(line, first, second, third)
  claim line.word_list()
    == [line[first.from..first.to], line[second.from..second.to], line[third.from..third.to]]

  next_word(line, 0, first)
  next_word(line, first.to, second)
  next_word(line, second.to, third)
}

proof fn next_word(line: [u8], at: Int, word: Span) {
  require is_gap(line, at, word.from), is_word(line, word.from, word.to)
  require word.to == line.size or line[word.to].is_space()
  claim line[at..].word_list() == [line[word.from..word.to]] + line[word.to..].word_list()
}
