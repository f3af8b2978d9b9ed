// Says what a true answer is, from the spec's words. The program doesn't run any of this.
import ./decimals { says, written }
import ./geometry { Point }
import ./lines { Span, is_line, is_skipped }
import ./phase_map { PhaseMap, Product }
import ./shares { Fraction, are_true_shares }

// Whether the input is this many lines, and the output is their replies, in order and each with a
// newline.
pub spec fn are_replies(map: PhaseMap, input: [u8], output: [u8], count: Int) -> Bool {
  opaque

  decreases count

  if count <= 0 { return count == 0 and input.size == 0 and output.size == 0 }
  any line_start in 0..input.size {
    any reply_start in 0..output.size {
      ends_with_a_reply(map, input, output, line_start, reply_start)
        and are_replies(map, input[..line_start], output[..reply_start], count - 1)
    }
  }
}

spec fn ends_with_a_reply(
  map: PhaseMap,
  input: [u8],
  output: [u8],
  line_start: Int,
  reply_start: Int,
) -> Bool {
  opaque

  is_line(input, line_start, input.size)
    and 0 <= reply_start < output.size
    and output[output.size - 1] == '\n'
    and is_reply(map, input[line_start..input.size - 1], output[reply_start..output.size - 1])
}

pub proof fn one_more_reply(
  map: PhaseMap,
  text: [u8],
  start: Int,
  at: Int,
  next: Int,
  output: [u8],
  count: Int,
  reply: [u8],
) {
  require 0 <= start <= at,
    is_line(text, at, next),
    are_replies(map, text[start..at], output, count)
  require is_reply(map, text[at..next - 1], reply)
  claim are_replies(map, text[start..next], output + reply + "\n", count + 1)

  (input, longer) = (text[start..next], output + reply + "\n")
  prove longer[output.size..longer.size - 1] == reply
}

// Whether the output answers the first `count` lines of `text[start..end]`, and the next one has no
// answer: it isn't a recipe, or else the map has a gap.
pub spec fn stops_at_a_bad_line(
  map: PhaseMap,
  text: [u8],
  start: Int,
  end: Int,
  output: [u8],
  count: Int,
) -> Bool {
  opaque

  any line: Span {
    stops_at(map, text, start, line, output, count) and line.to <= end
  }
}

pub spec fn stops_at(
  map: PhaseMap,
  text: [u8],
  start: Int,
  line: Span,
  output: [u8],
  count: Int,
) -> Bool {
  0 <= start <= line.from
    and is_line(text, line.from, line.to)
    and are_replies(map, text[start..line.from], output, count)
    and not has_a_reply(map, text[line.from..line.to - 1])
}

pub spec fn has_a_reply(map: PhaseMap, line: [u8]) -> Bool {
  map.has_no_gap() and (is_recipe(line) or is_skipped(line))
}

// Whether the text is what `find` should print for the line, without their newlines.
pub spec fn is_reply(map: PhaseMap, line: [u8], text: [u8]) -> Bool {
  opaque

  (is_skipped(line) and text.size == 0) or any reading: Reading {
    reading.is_of(line) and is_recipe(line) and is_true_answer(map, reading.recipe, text)
  }
}

pub proof fn replying(map: PhaseMap, line: [u8], reading: Reading, text: [u8]) {
  require reading.is_of(line), is_true_answer(map, reading.recipe, text)
  require reading.recipe.a >= 0, reading.recipe.b >= 0, reading.recipe.c >= 0
  claim is_reply(map, line, text)
}

// Whether the line is three numbers, of which none is negative and not all are zero.
pub spec fn is_recipe(line: [u8]) -> Bool {
  opaque

  [first, second, third] = line.word_list() else return false
  (some(a), some(b), some(c)) = (written(first), written(second), written(third)) else return false
  Point { a: a.digits, b: b.digits, c: c.digits }.is_mixture()
}

// A recipe, as multiples of 10^unit.
pub spec data Reading { recipe: Point, unit: Int }

// Whether the line is three numbers, which are exactly these amounts.
pub spec fn Reading.is_of(self, line: [u8]) -> Bool {
  opaque

  [first, second, third] = line.word_list() else return false
  says(first, @recipe.a, @unit) and says(second, @recipe.b, @unit) and says(third, @recipe.c, @unit)
}

pub proof fn reading_keeps_the_signs(line: [u8], reading: Reading) {
  require reading.is_of(line)
  claim is_recipe(line) == reading.recipe.is_mixture()
}

// A triangle of the map, and a share for each of its corners.
pub spec data Answer { triangle: Int, shares: [Fraction; 3] }

// Whether the text names corners of one of the map's triangles, each with its share. The shares are
// above zero, sum to one and reproduce the recipe.
pub spec fn is_true_answer(map: PhaseMap, recipe: Point, text: [u8]) -> Bool {
  opaque

  any answer: Answer { answer.explains(map, recipe, text) }
}

pub spec fn Answer.explains(self, map: PhaseMap, recipe: Point, text: [u8]) -> Bool {
  opaque

  corners = map.triangles.get(@triangle) else return false
  (some(p), some(q), some(r)) = (
    map.products.get(corners[0]),
    map.products.get(corners[1]),
    map.products.get(corners[2]),
  ) else return false
  are_true_shares([p.formula, q.formula, r.formula], @shares, recipe)
    and " " + text == term(p, @shares[0]) + term(q, @shares[1]) + term(r, @shares[2])
}

// A corner's term of an answer, after a space, as in ` Fe 1/18`. One with no share isn't named.
pub spec fn term(product: Product, share: Fraction) -> [u8] {
  if share.numerator == 0 { return [] }
  under = if share.denominator == 1 { [] } else { "/" + signed_decimal(share.denominator) }
  " " + product.name + " " + signed_decimal(share.numerator) + under
}

pub proof fn explained(map: PhaseMap, recipe: Point, text: [u8], answer: Answer) {
  require answer.explains(map, recipe, text)
  claim is_true_answer(map, recipe, text)
}

// Printing the terms of a true split, with no space before the first, gives a true answer.
pub proof fn terms_make_an_answer(
  map: PhaseMap,
  triangle: Int,
  parts: (Int, Int, Int),
  whole: Int,
  found: [Fraction; 3],
  recipe: Point,
  text: [u8],
) {
  require 0 <= triangle < map.triangles.size
  require every corner in map.triangles[triangle] { corner < map.products.size }

  spec p = map.products[map.triangles[triangle][0]]
  spec q = map.products[map.triangles[triangle][1]]
  spec r = map.products[map.triangles[triangle][2]]

  require shares.is_true_split([p.formula, q.formula, r.formula], parts, whole, recipe)
  require found[0].equals(parts.0, whole),
    found[1].equals(parts.1, whole),
    found[2].equals(parts.2, whole)
  require (if text.size > 0 { " " + text } else { [] })
    == term(p, found[0]) + term(q, found[1]) + term(r, found[2])

  claim is_true_answer(map, recipe, text)

  shares.reducing_keeps_the_answer([p.formula, q.formula, r.formula], parts, whole, found, recipe)
  explained(map, recipe, text, Answer { triangle, shares: found })
}
