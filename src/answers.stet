// Turns a line of recipe, such as `2 15 1`, into a line of answer, such as
// `Fe 1/18 Nd2Fe14B 17/18`.
import ./batch/batch
import ./batch/writing { Label }
import ./blocks { Block }
import ./decimals
import ./lines { is_blank_or_comment }
import ./phase_map { PhaseMap }
import ./quick_shares
import ./quick_text
import ./shares { Recipe }

pub table Refusal   | message: Str {
  wrong_field_count | "expected three amounts"
  bad_amount        | "an amount isn't a decimal number"
  negative_amount   | "an amount is negative"
  nothing_to_mix    | "all three amounts are zero"
  wrong_triangle    | "the index led to a triangle that doesn't hold this recipe, so compile it again"
}

// The answers to some lines. If a line was refused, they stop just before it.
pub data Answers { output: List<u8> = [], lines_answered: Int = 0, refusal: Refusal? = none }

// A map that's ready to answer recipes.
pub type Finder { map: PhaseMap, labels: List<Label> }
  claim batch.are_labels_of(@labels, @map)

pub fn Finder.new(take map: PhaseMap) -> Finder { Finder { labels: batch.labels_of(map), map } }

pub fn Finder.answer(self, block: Block, take buffer: List<u8> = []) -> Answers {
  var answers = Answers { output: buffer }
  answers.output.clear()
  answers.output.reserve(4 * (block.end - block.start))
  batch.answer_lines(
    @map,
    @labels,
    block.bytes,
    block.start,
    block.end,
    edit answers.output,
    edit answers.lines_answered,
    (line, edit out) => answer_line(@map, line, edit out),
  ) catch refusal {
    answers.refusal = refusal
  }

  answers
}

// Adds one line to `out`, or nothing if it fails. A line with no recipe gets a blank one, so that
// the answers stay level with their recipes.
fn answer_line(map: PhaseMap, line: [u8], edit out: List<u8>) {
  if quick_text.parse_recipe(line) is some(recipe) {
    answer_quickly(map, recipe, edit out)
  } else if not is_blank_or_comment(line) {
    answer_recipe(map, parse_recipe(line), edit out)
  }

  out.push('\n')
}

fn parse_recipe(line: [u8]) -> Recipe {
  words = line.words().list()
  if words.size != 3 { fail Refusal.wrong_field_count }
  amounts = words.map(word => decimals.parse(word) else fail Refusal.bad_amount)
  if amounts.any(amount => amount.digits.negative) { fail Refusal.negative_amount }
  if amounts.all(amount => amount.digits.is_zero()) { fail Refusal.nothing_to_mix }

  exponent = decimals.common_exponent(amounts)
  Recipe {
    a: amounts[0].in_units(exponent),
    b: amounts[1].in_units(exponent),
    c: amounts[2].in_units(exponent),
  }
}

fn answer_recipe(map: PhaseMap, recipe: Recipe, edit out: List<u8>) {
  triangle = map.triangles[map.graph.search(recipe.spot(), line => recipe.side_of(line).sign() > 0)]
  split = shares.split(map.formulas_of(triangle), recipe) else fail Refusal.wrong_triangle
  start = out.size
  for corner, part in split.parts {
    share = shares.share_of(part, split.whole) else continue
    if out.size > start { out.push(' ') }
    out.extend("{map.products[triangle[corner]].name} {share.numerator}")
    if share.denominator.to_int() != 1 { out.extend("/{share.denominator}") }
  }
}

// This gives the same answer as `answer_recipe`.
fn answer_quickly(map: PhaseMap, recipe: quick_shares.Recipe, edit out: List<u8>) {
  triangle = map.triangles[recipe.triangle_in(map.graph)]
  split = quick_shares.split(map.formulas_of(triangle), recipe) else fail Refusal.wrong_triangle
  divisors = split.divisors()
  start = out.size
  for corner, part in split.parts {
    share = quick_shares.share_of(part, split.whole, divisors[corner]) else continue
    if out.size > start { out.push(' ') }
    out.extend(map.products[triangle[corner]].name)
    out.push(' ')
    quick_text.write_number(share.numerator, edit out)
    if share.denominator != 1 {
      out.push('/')
      quick_text.write_number(share.denominator, edit out)
    }
  }
}
