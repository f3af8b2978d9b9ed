// Some of these share bytes with a line break, or are spaces that don't break a line.
table Piece      | bytes: [u8] | is_break: Bool = false {
  space          | " "
  tab            | "\t"
  carriage       | "\r"        | true
  vertical_tab   | "\u{b}"     | true
  form_feed      | "\u{c}"     | true
  next_line      | "\u{85}"    | true
  line_break     | "\u{2028}"  | true
  paragraph      | "\u{2029}"  | true
  mark           | "#"
  recipe         | "2 15 1"
  angstrom       | "Å"
  ellipsis       | "…"
  no_break_space | "\u{a0}"
  before_breaks  | "\u{2027}"
  after_breaks   | "\u{202a}"
  cut_short      | [0xe2, 0x80]
  latin_1        | [0xc5, 0x85, 0x85]
}

fn Piece.is_text(self) -> Bool { not @is_break and self is not :space | :tab }

test "a comment is skipped unless there's text after a line break" (pieces: List<Piece>) {
  // Short ones are the likeliest to end with their only break.
  for size in 0..=pieces.size {
    comment = pieces[..size]
    first_break = comment.find_where(piece => piece.is_break) else size
    goes_on = comment[first_break..].any(piece => piece.is_text())
    for start in ["#", " \u{c}\r\t# ", "# {"long ".repeat(20)}"] {
      line = concat([start, comment.flat_map(piece => piece.bytes.list())])
      expect hides_a_line(line) == goes_on and is_blank_or_comment(line) == not goes_on
    }
  }
}
