part of shares

// The part that Cramer's rule gives to the corner `own`, whose opposite edge runs from `from` to
// `to`.
pub spec fn part_of(own: Point, from: Point, to: Point, recipe: Point) -> Int {
  area(from, to, recipe) * (sign_of(area(own, from, to)) * own.total())
}

pub spec fn parts_of(corners: [Formula; 3], recipe: Point) -> (Int, Int, Int) {
  (p, q, r) = (corners[0].point(), corners[1].point(), corners[2].point())
  (part_of(p, q, r, recipe), part_of(q, r, p, recipe), part_of(r, p, q, recipe))
}

pub spec fn whole_of(p: Point, q: Point, r: Point, recipe: Point) -> Int {
  sign_of(area(p, q, r)) * area(p, q, r) * recipe.total()
}

// Parts that are found by Cramer's rule are a true answer, unless the recipe is outside the
// triangle. Every version of `split` relies on this.
pub proof fn cramers_rule(corners: [Formula; 3], parts: (Int, Int, Int), recipe: Point) {
  require parts == parts_of(corners, recipe)
  claim parts.0 + parts.1 + parts.2
    == whole_of(corners[0].point(), corners[1].point(), corners[2].point(), recipe)
  claim is_inside(corners, recipe)
    == (parts.0 >= 0 and parts.1 >= 0 and parts.2 >= 0 and parts.0 + parts.1 + parts.2 != 0)
  claim if is_inside(corners, recipe) {
    is_true_split(corners, parts, parts.0 + parts.1 + parts.2, recipe)
  }

  (p, q, r) = (corners[0].point(), corners[1].point(), corners[2].point())
  sides = (area(q, r, recipe), area(r, p, recipe), area(p, q, recipe))
  sizes = (p.total(), q.total(), r.total())
  (size, total) = (area(p, q, r), recipe.total())
  direction = sign_of(size)
  whole_is_area(parts, sides, sizes, direction, size, total)
  one_element(parts, sides, sizes, direction, size, total, (p.a, q.a, r.a), recipe.a)
  one_element(parts, sides, sizes, direction, size, total, (p.b, q.b, r.b), recipe.b)
  one_element(parts, sides, sizes, direction, size, total, (p.c, q.c, r.c), recipe.c)
}

spec fn are_scaled(
  parts: (Int, Int, Int),
  sides: (Int, Int, Int),
  sizes: (Int, Int, Int),
  direction: Int,
) -> Bool {
  parts.0 == sides.0 * (direction * sizes.0)
    and parts.1 == sides.1 * (direction * sizes.1)
    and parts.2 == sides.2 * (direction * sizes.2)
}

proof fn whole_is_area(
  parts: (Int, Int, Int),
  sides: (Int, Int, Int),
  sizes: (Int, Int, Int),
  direction: Int,
  size: Int,
  total: Int,
) {
  require are_scaled(parts, sides, sizes, direction)
  require direction == sign_of(size), sizes.0 > 0, sizes.1 > 0, sizes.2 > 0
  require sides.0 * sizes.0 + sides.1 * sizes.1 + sides.2 * sizes.2 == size * total
  claim parts.0 + parts.1 + parts.2 == direction * size * total
  claim (parts.0 + parts.1 + parts.2 > 0) == (direction != 0 and total > 0)
  claim (parts.0 >= 0) == (sides.0 * direction >= 0)
  claim (parts.1 >= 0) == (sides.1 * direction >= 0)
  claim (parts.2 >= 0) == (sides.2 * direction >= 0)
}

proof fn one_element(
  parts: (Int, Int, Int),
  sides: (Int, Int, Int),
  sizes: (Int, Int, Int),
  direction: Int,
  size: Int,
  total: Int,
  counts: (Int, Int, Int),
  amount: Int,
) {
  require are_scaled(parts, sides, sizes, direction)
  require parts.0 + parts.1 + parts.2 == direction * size * total
  require sides.0 * counts.0 + sides.1 * counts.1 + sides.2 * counts.2 == size * amount
  claim reproduces(parts, parts.0 + parts.1 + parts.2, counts, sizes, amount, total)
}

// Whether the fraction equals part / whole.
pub spec fn Fraction.equals(self, part: Int, whole: Int) -> Bool {
  @denominator > 0 and @numerator * whole == part * @denominator
}

// A true answer stays true when each share is put in its own terms.
pub proof fn reducing_keeps_the_answer(
  corners: [Formula; 3],
  parts: (Int, Int, Int),
  whole: Int,
  shares: [Fraction; 3],
  recipe: Point,
) {
  require is_true_split(corners, parts, whole, recipe)
  require shares[0].equals(parts.0, whole)
  require shares[1].equals(parts.1, whole)
  require shares[2].equals(parts.2, whole)
  claim are_true_shares(corners, shares, recipe)

  [x, y, z] = shares
  common = x.denominator * y.denominator * z.denominator
  over = (
    x.numerator * y.denominator * z.denominator,
    y.numerator * x.denominator * z.denominator,
    z.numerator * x.denominator * y.denominator,
  )
  proportions_keep_the_split(corners, parts, whole, over, common, recipe)
}

proof fn proportions_keep_the_split(
  corners: [Formula; 3],
  parts: (Int, Int, Int),
  whole: Int,
  over: (Int, Int, Int),
  common: Int,
  recipe: Point,
) {
  require is_true_split(corners, parts, whole, recipe), common > 0
  require are_proportional(parts, whole, over, common)
  claim is_true_split(corners, over, common, recipe)

  [p, q, r] = corners
  sizes = (p.point().total(), q.point().total(), r.point().total())
  proportions_keep_the_sum(parts, whole, over, common)
  proportions_keep_an_element(
    parts,
    whole,
    over,
    common,
    (p.a, q.a, r.a),
    sizes,
    recipe.a,
    recipe.total(),
  )
  proportions_keep_an_element(
    parts,
    whole,
    over,
    common,
    (p.b, q.b, r.b),
    sizes,
    recipe.b,
    recipe.total(),
  )
  proportions_keep_an_element(
    parts,
    whole,
    over,
    common,
    (p.c, q.c, r.c),
    sizes,
    recipe.c,
    recipe.total(),
  )
}

spec fn are_proportional(
  parts: (Int, Int, Int),
  whole: Int,
  over: (Int, Int, Int),
  common: Int,
) -> Bool {
  over.0 * whole == parts.0 * common
    and over.1 * whole == parts.1 * common
    and over.2 * whole == parts.2 * common
}

proof fn proportions_keep_the_sum(
  parts: (Int, Int, Int),
  whole: Int,
  over: (Int, Int, Int),
  common: Int,
) {
  require are_proportional(parts, whole, over, common), whole > 0, common > 0
  require parts.0 >= 0, parts.1 >= 0, parts.2 >= 0, parts.0 + parts.1 + parts.2 == whole
  claim over.0 >= 0 and over.1 >= 0 and over.2 >= 0
  claim over.0 + over.1 + over.2 == common
}

proof fn proportions_keep_an_element(
  parts: (Int, Int, Int),
  whole: Int,
  over: (Int, Int, Int),
  common: Int,
  counts: (Int, Int, Int),
  sizes: (Int, Int, Int),
  amount: Int,
  total: Int,
) {
  require are_proportional(parts, whole, over, common), whole > 0
  require reproduces(parts, whole, counts, sizes, amount, total)
  claim reproduces(over, common, counts, sizes, amount, total)
}
