part of batch

import ../../geometry { Formula, Point }
import ../../lines { Span, is_line }
import ../../numerals { value_of }
import ../../phase_map { Product }
import ../../shares { Fraction }
import ../../true_answers { Answer, Reading, term }
import ../reducing { is_share }
import ../splitting { unpacked }

spec fn has_products(terms: [Terms; 3], lane: Lane, map: PhaseMap, link: Link) -> Bool {
  map.triangles.get(-1 - Int(link)) is some(corners)
    and terms[0].products[lane] == corners[0]
    and terms[1].products[lane] == corners[1]
    and terms[2].products[lane] == corners[2]
}

spec fn has_formulas(corners: [Words; 3], lane: Lane, terms: [Terms; 3], labels: [Label]) -> Bool {
  is_formula(corners[0][lane], terms[0].products[lane], labels)
    and is_formula(corners[1][lane], terms[1].products[lane], labels)
    and is_formula(corners[2][lane], terms[2].products[lane], labels)
}

spec fn is_formula(packed: u64, product: u32, labels: [Label]) -> Bool {
  product < labels.size and packed == labels[product].load_le64(0)
}

// The fraction that somebody would read in the lane's term.
spec fn share_shown(terms: Terms, limbs: Int, lane: Lane) -> Fraction {
  require 1 <= limbs <= max_limbs

  Fraction {
    numerator: value_of(terms.numerator.text(limbs + 1, lane)),
    denominator: value_of(terms.denominator.text(limbs + 1, lane)),
  }
}

spec fn spells_share(terms: Terms, limbs: Int, lane: Lane, share: Fraction) -> Bool {
  require 1 <= limbs <= max_limbs

  terms.numerator.spells(limbs + 1, lane, share.numerator)
    and terms.denominator.spells(limbs + 1, lane, share.denominator)
}

spec fn shows_share(terms: Terms, limbs: Int, lane: Lane, part: Scaled, whole: Scaled) -> Bool {
  opaque

  require 1 <= limbs <= max_limbs

  share = share_shown(terms, limbs, lane)
  if part.fits(limbs, lane) and whole.fits(limbs, lane) {
    is_share(share, part.value(limbs, lane), whole.value(limbs, lane))
      and spells_share(terms, limbs, lane, share)
  }
}

proof fn spelling_shows_the_share(
  terms: Terms,
  limbs: Int,
  lane: Lane,
  part: Scaled,
  whole: Scaled,
  share: Fraction,
) {
  require 1 <= limbs <= max_limbs
  require if part.fits(limbs, lane) and whole.fits(limbs, lane) {
    is_share(share, part.value(limbs, lane), whole.value(limbs, lane))
      and spells_share(terms, limbs, lane, share)
  }

  claim shows_share(terms, limbs, lane, part, whole)
}

proof fn terms_make_a_true_answer(
  map: PhaseMap,
  labels: [Label],
  link: Link,
  corners: [Words; 3],
  splits: Splits,
  terms: [Terms; 3],
  limbs: Int,
  lane: Lane,
  recipe: Point,
) {
  require 1 <= limbs <= max_limbs, are_labels_of(labels, map)
  require has_products(terms, lane, map, link), has_formulas(corners, lane, terms, labels)
  require splits.holds(limbs, lane, corners, recipe)
  require shows_share(terms[0], limbs, lane, splits.parts[0], splits.whole)
  require shows_share(terms[1], limbs, lane, splits.parts[1], splits.whole)
  require shows_share(terms[2], limbs, lane, splits.parts[2], splits.whole)
  claim writing.is_printable(terms, labels, limbs + 1, lane)
  claim is_true_answer(map, recipe, writing.answer_in(terms, labels, limbs + 1, lane))

  (i, j, k) = (terms[0].products[lane], terms[1].products[lane], terms[2].products[lane])
  (p, q, r) = (map.products[i], map.products[j], map.products[k])
  found = [
    share_shown(terms[0], limbs, lane),
    share_shown(terms[1], limbs, lane),
    share_shown(terms[2], limbs, lane),
  ]
  parts = (
    splits.parts[0].value(limbs, lane),
    splits.parts[1].value(limbs, lane),
    splits.parts[2].value(limbs, lane),
  )
  whole = splits.whole.value(limbs, lane)
  prove is_share(found[0], parts.0, whole) and spells_share(terms[0], limbs, lane, found[0])
  prove is_share(found[1], parts.1, whole) and spells_share(terms[1], limbs, lane, found[1])
  prove is_share(found[2], parts.2, whole) and spells_share(terms[2], limbs, lane, found[2])
  a_triangle_has_names([labels[i], labels[j], labels[k]], p, q, r, recipe)
  shares_are_true([p.formula, q.formula, r.formula], parts, whole, found, recipe)
  term_is_printed(terms[0], labels, limbs, lane, p, found[0])
  term_is_printed(terms[1], labels, limbs, lane, q, found[1])
  term_is_printed(terms[2], labels, limbs, lane, r, found[2])
  text = writing.answer_in(terms, labels, limbs + 1, lane)
  true_answers.explained(map, recipe, text, Answer { triangle: -1 - Int(link), shares: found })
}

// A label with no room for its name has no atoms, so a triangle that has it has no area.
proof fn a_triangle_has_names(
  labels: [Label; 3],
  p: Product,
  q: Product,
  r: Product,
  recipe: Point,
) {
  spec x = unpacked(labels[0].load_le64(0))
  spec y = unpacked(labels[1].load_le64(0))
  spec z = unpacked(labels[2].load_le64(0))

  require writing.is_label_of(labels[0], p),
    writing.is_label_of(labels[1], q),
    writing.is_label_of(labels[2], r)
  require shares.whole_of(x, y, z, recipe) > 0

  claim x == p.formula.point() and y == q.formula.point() and z == r.formula.point()
  claim writing.is_named(labels[0], p)
    and writing.is_named(labels[1], q)
    and writing.is_named(labels[2], r)

  prove geometry.area(x, y, z) != 0
}

proof fn shares_are_true(
  corners: [Formula; 3],
  parts: (Int, Int, Int),
  whole: Int,
  found: [Fraction; 3],
  recipe: Point,
) {
  require parts == shares.parts_of(corners, recipe)
  require whole
    == shares.whole_of(corners[0].point(), corners[1].point(), corners[2].point(), recipe)
  require is_share(found[0], parts.0, whole),
    is_share(found[1], parts.1, whole),
    is_share(found[2], parts.2, whole)
  claim shares.are_true_shares(corners, found, recipe)
  claim found[0].denominator > 1 and found[1].denominator > 1 and found[2].denominator > 1

  shares.cramers_rule(corners, parts, recipe)
  shares.reducing_keeps_the_answer(corners, parts, whole, found, recipe)
}

proof fn term_is_printed(
  terms: Terms,
  labels: [Label],
  limbs: Int,
  lane: Lane,
  product: Product,
  share: Fraction,
) {
  require 1 <= limbs <= max_limbs, terms.products[lane] < labels.size
  require writing.is_named(labels[terms.products[lane]], product)
  require spells_share(terms, limbs, lane, share), share.numerator > 0, share.denominator > 1
  claim terms.fits(labels, limbs + 1, lane)
  claim terms.text(labels, limbs + 1, lane) == term(product, share)
}

// Where the lines of this many batches end.
spec fn end_of(batches: [Batch; batches_at_once], count: Int, first: Int) -> Int {
  last = batches.get(count - 1) else return first
  last.layout.starts[last.layout.count]
}

// Whether the output replies to the lines from `start` up to this lane's.
spec fn Batch.has_replied(
  self,
  map: PhaseMap,
  text: [u8],
  start: Int,
  lane: LaneCount,
  out: [u8],
  count: Int,
) -> Bool {
  0 <= start <= @layout.starts[lane] <= text.size
    and are_replies(map, text[start..@layout.starts[lane]], out, count)
}

proof fn a_lane_replies(
  line: [u8],
  batch: Batch,
  map: PhaseMap,
  terms: [Terms; 3],
  labels: [Label],
  lane: Lane,
) {
  require reading.has_amounts(line, batch.amounts, batch.limbs, lane),
    batch.is_solved(map, terms, labels, lane)

  spec reply = writing.answer_in(terms, labels, batch.limbs + 1, lane)
  claim true_answers.is_reply(map, line, reply)

  recipe = recipe_in(batch.amounts, batch.limbs, lane)
  prove every unit: Int {
    if Reading { recipe, unit }.is_of(line) { true_answers.is_reply(map, line, reply) }
  } by {
    true_answers.replying(map, line, Reading { recipe, unit }, reply)
  }
}

proof fn a_run_replies(
  batch: Batch,
  map: PhaseMap,
  terms: [Terms; 3],
  labels: [Label],
  text: [u8],
  start: Int,
  end: Int,
  from: Int,
  to: Int,
  out: [u8],
  count: Int,
) {
  require 0 <= from < to <= batch.layout.count, batch.is_read(text, batch.layout.starts[0], end)
  require every lane in from..to {
    batch.declined[lane] == 0 and batch.is_solved(map, terms, labels, lane)
  }

  require batch.has_replied(map, text, start, from, out, count), 1 <= batch.limbs <= max_limbs
  decreases to - from
  claim batch.has_replied(
    map,
    text,
    start,
    to,
    out + writing.lines_in(terms, labels, batch.limbs + 1, from, to),
    count + to - from,
  )

  (at, next) = (batch.layout.starts[from], batch.layout.starts[from + 1])
  reply = writing.answer_in(terms, labels, batch.limbs + 1, from)
  a_lane_replies(text[at..next - 1], batch, map, terms, labels, from)
  true_answers.one_more_reply(map, text, start, at, next, out, count, reply)
  if from + 1 < to {
    a_run_replies(
      batch,
      map,
      terms,
      labels,
      text,
      start,
      end,
      from + 1,
      to,
      out + reply + "\n",
      count + 1,
    )
  }
}

spec fn are_triangles_of(links: [Link; lanes], map: PhaseMap) -> Bool {
  map.is_sound() and every link in links { graph.is_link(link, 0, map.triangles.size) }
}
