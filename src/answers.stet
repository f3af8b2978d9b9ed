// Turns a line of recipe, such as `2 15 1`, into a line of answer, such as
// `Fe 1/18 Nd2Fe14B 17/18`. answer_text.stet gives an answer's form.
import ./answer_text { add_quick_term, add_term }
import ./batch/batch
import ./batch/writing { Label }
import ./blocks { Block }
import ./decimals
import ./geometry { Point }
import ./lines { hidden_line_message, hides_a_line, is_blank_or_comment }
import ./phase_map { PhaseMap, holds }
import ./quick_shares
import ./quick_text
import ./shares { Recipe, Split }
import ./true_answers {
  Reading, are_replies, has_a_reply, is_recipe, is_reply, is_true_answer, stops_at_a_bad_line,
}

pub type Refusal =
  | hidden_line
  | wrong_field_count
  | bad_amount(decimals.BadNumber)
  | negative_amount
  | nothing_to_mix
  | no_triangle

pub fn Refusal.message(self) -> Text {
  match self {
    :hidden_line => hidden_line_message
    :wrong_field_count => "expected three amounts"
    :bad_amount(bad) => bad.message("an amount")
    :negative_amount => "an amount is negative"
    :nothing_to_mix => "all three amounts are zero"
    :no_triangle => "the index has no triangle that holds this recipe, so compile it again"
  }
}

// The answers to some lines. If a line was refused, they stop just before it.
pub data Answers {
  output: List<u8> = [],
  lines_answered: Int = 0,
  refusal: Refusal? = none,
  has_strayed: Bool = false,  // whether the search graph led any recipe to the wrong triangle
}

// A map that's ready to answer recipes.
pub type Finder { map: PhaseMap, labels: List<Label> }
  claim @map.is_sound() and batch.are_labels_of(@labels, @map)

pub fn Finder.new(take map: PhaseMap) -> Finder {
  proved require map.is_sound()
  claim result.map == map

  Finder { labels: batch.labels_of(map), map }
}

pub fn Finder.answer(self, block: Block, take buffer: List<u8> = []) -> Answers {
  claim if result.refusal is none {
    are_replies(@map, block.bytes[block.start..block.end], result.output, result.lines_answered)
  } else {
    stops_at_a_bad_line(
      @map, block.bytes, block.start, block.end, result.output, result.lines_answered,
    )
  }

  var answers = Answers { output: buffer }
  answers.output.clear()
  answers.output.reserve(4 * (block.end - block.start))
  batch.answer_lines(
    @map,
    @labels,
    block.bytes,
    block.start,
    block.end,
    edit answers.output,
    edit answers.lines_answered,
    (map, line, edit out) => answer_line(map, line, edit out, edit answers.has_strayed),
  ) catch refusal {
    answers.refusal = refusal
  }

  answers
}

// Adds one line to `out`, or nothing if it fails. A line with no recipe gets a blank one, so that
// the answers stay level with their recipes.
fn answer_line(map: PhaseMap, line: [u8], edit out: List<u8>, edit has_strayed: Bool) {
  proved require map.is_sound()
  claim if has_a_reply(map, line) { succeeds }
  claim if fails { out == old out }
  claim if succeeds {
    (old out).is_prefix_of(out)
      and out.size > old out.size
      and out[out.size - 1] == '\n'
      and is_reply(map, line, out[old out.size..out.size - 1])
  }

  add_reply(map, line, edit out, edit has_strayed)
  out.push('\n')
}

inline fn add_reply(map: PhaseMap, line: [u8], edit out: List<u8>, edit has_strayed: Bool) {
  proved require map.is_sound()
  claim if has_a_reply(map, line) { succeeds }
  claim if succeeds {
    (old out).is_prefix_of(out) and is_reply(map, line, out[old out.size..])
  } else {
    out == old out
  }

  quick = quick_text.parse_recipe(line)
  if quick is some((recipe, unit)) and answer_quickly(map, recipe, edit out) {
    proof true_answers.replying(
      map,
      line,
      Reading { recipe: recipe.point(), unit },
      out[old out.size..],
    )
    return
  }

  if is_blank_or_comment(line) { return }
  (recipe, unit) = parse_recipe(line)
  answer_recipe(map, recipe, edit out, edit has_strayed)

  // If the quick reader took the line, it only came here because the graph proposed the wrong
  // triangle. The search just above may have missed that, since it rounds the recipe's spot another
  // way, and so can start from another cell.
  has_strayed |= quick is not none
}

// Returns the amounts as multiples of a power of ten, and its exponent.
fn parse_recipe(line: [u8]) -> (Recipe, Int) {
  claim succeeds == is_recipe(line)
  claim if succeeds {
    Reading { recipe: result.0.point(), unit: result.1 }.is_of(line)
      and result.0.point().is_mixture()
  }

  if hides_a_line(line) { fail Refusal.hidden_line }
  words = line.words().list()
  if words.size != 3 { fail Refusal.wrong_field_count }
  amounts = [
    decimals.parse(words[0]),
    decimals.parse(words[1]),
    decimals.parse(words[2]),
  ] catch bad {
    fail Refusal.bad_amount(bad)
  }

  unit = decimals.common_exponent(amounts)
  recipe = Recipe {
    a: amounts[0].in_units(unit),
    b: amounts[1].in_units(unit),
    c: amounts[2].in_units(unit),
  }

  proof decimals.rescaling(words[0], amounts[0].value(), recipe.a.value(), unit)
  proof decimals.rescaling(words[1], amounts[1].value(), recipe.b.value(), unit)
  proof decimals.rescaling(words[2], amounts[2].value(), recipe.c.value(), unit)
  proof true_answers.reading_keeps_the_signs(line, Reading { recipe: recipe.point(), unit })
  if recipe.a.sign() < 0 or recipe.b.sign() < 0 or recipe.c.sign() < 0 {
    fail Refusal.negative_amount
  }

  if recipe.a.is_zero() and recipe.b.is_zero() and recipe.c.is_zero() {
    fail Refusal.nothing_to_mix
  }

  (recipe, unit)
}

fn answer_recipe(map: PhaseMap, recipe: Recipe, edit out: List<u8>, edit has_strayed: Bool) {
  proved require map.is_sound()
  claim if map.has_a_triangle_for(recipe.point()) { succeeds }
  claim if succeeds { adds_true_answer(map, recipe.point(), old out, out) } else { out == old out }

  triangle = map.graph.search(recipe.spot(), line => recipe.side_of(line).sign() > 0)
  if answer_in(map, triangle, recipe, edit out) { return }
  try_every_triangle(map, recipe, edit out)
  has_strayed = true
}

// The search graph only proposes a triangle. If it's the wrong one, this finds the right one
// slowly, so no mistake in the graph or in a recipe's rough spot can leave a mixture without an
// answer.
fn try_every_triangle(map: PhaseMap, recipe: Recipe, edit out: List<u8>) {
  claim succeeds == map.has_a_triangle_for(recipe.point())
  claim if succeeds { adds_true_answer(map, recipe.point(), old out, out) } else { out == old out }

  for triangle in 0..map.triangles.size {
    if answer_in(map, triangle, recipe, edit out) { return }
  }

  fail Refusal.no_triangle
}

// Whether `after` is `before` with a true answer on its end.
spec fn adds_true_answer(map: PhaseMap, recipe: Point, before: [u8], after: [u8]) -> Bool {
  before.is_prefix_of(after) and is_true_answer(map, recipe, after[before.size..])
}

// Returns false, and adds nothing, if the recipe isn't in this triangle.
fn answer_in(map: PhaseMap, triangle: Size, recipe: Recipe, edit out: List<u8>) -> Bool {
  proved require triangle < map.triangles.size
  claim result == holds(map.products, map.triangles[triangle], recipe.point())
  claim if result { adds_true_answer(map, recipe.point(), old out, out) } else { out == old out }

  corners = map.triangles[triangle]
  Split { parts, whole } = shares.split(map.formulas_of(corners), recipe) else return false
  start = out.size
  x = add_term(map.products[corners[0]], parts[0], whole, start, edit out)
  y = add_term(map.products[corners[1]], parts[1], whole, start, edit out)
  z = add_term(map.products[corners[2]], parts[2], whole, start, edit out)
  proof true_answers.terms_make_an_answer(
    map,
    triangle,
    (parts[0].value(), parts[1].value(), parts[2].value()),
    whole.value(),
    [x, y, z],
    recipe.point(),
    out[start..],
  )
  true
}

// Returns false, and adds nothing, if the recipe isn't in the triangle that the graph proposes.
fn answer_quickly(map: PhaseMap, recipe: quick_shares.Recipe, edit out: List<u8>) -> Bool {
  proved require map.is_sound()
  claim if result { adds_true_answer(map, recipe.point(), old out, out) } else { out == old out }

  triangle = recipe.triangle_in(map.graph)
  corners = map.triangles[triangle]
  split = quick_shares.split(map.formulas_of(corners), recipe) else return false
  (parts, divisors, start) = (split.parts, split.divisors(), out.size)
  x = add_quick_term(map.products[corners[0]], parts[0], split.whole, divisors[0], start, edit out)
  y = add_quick_term(map.products[corners[1]], parts[1], split.whole, divisors[1], start, edit out)
  z = add_quick_term(map.products[corners[2]], parts[2], split.whole, divisors[2], start, edit out)
  proof true_answers.terms_make_an_answer(
    map,
    triangle,
    (parts[0], parts[1], parts[2]),
    split.whole,
    [x, y, z],
    recipe.point(),
    out[start..],
  )
  true
}
