part of shares

// Parts that are found by Cramer's rule are a true answer, unless the recipe is outside the
// triangle. Both versions of `split` rely on this.
pub proof fn cramers_rule(corners: [Formula; 3], parts: (Int, Int, Int), amounts: (Int, Int, Int)) {
  require parts.0
    == side(corners[1], corners[2], amounts) * (direction_of(corners) * size_of(corners[0]))
  require parts.1
    == side(corners[2], corners[0], amounts) * (direction_of(corners) * size_of(corners[1]))
  require parts.2
    == side(corners[0], corners[1], amounts) * (direction_of(corners) * size_of(corners[2]))
  claim is_inside(corners, amounts)
    == (parts.0 >= 0 and parts.1 >= 0 and parts.2 >= 0 and parts.0 + parts.1 + parts.2 != 0)
  claim if is_inside(corners, amounts) {
    is_true_split(corners, parts, parts.0 + parts.1 + parts.2, amounts)
  }

  [p, q, r] = corners
  (a, b, c) = amounts
  sides = (side(q, r, amounts), side(r, p, amounts), side(p, q, amounts))
  sizes = (size_of(p), size_of(q), size_of(r))
  area = side(p, q, (r.a, r.b, r.c))
  direction = direction_of(corners)
  whole_is_area(parts, sides, sizes, direction, area, a + b + c)
  one_element(parts, sides, sizes, direction, area, a + b + c, (p.a, q.a, r.a), a)
  one_element(parts, sides, sizes, direction, area, a + b + c, (p.b, q.b, r.b), b)
  one_element(parts, sides, sizes, direction, area, a + b + c, (p.c, q.c, r.c), c)
}

spec fn are_scaled(
  parts: (Int, Int, Int),
  sides: (Int, Int, Int),
  sizes: (Int, Int, Int),
  direction: Int,
) -> Bool {
  parts.0 == sides.0 * (direction * sizes.0)
    and parts.1 == sides.1 * (direction * sizes.1)
    and parts.2 == sides.2 * (direction * sizes.2)
}

proof fn whole_is_area(
  parts: (Int, Int, Int),
  sides: (Int, Int, Int),
  sizes: (Int, Int, Int),
  direction: Int,
  area: Int,
  total: Int,
) {
  require are_scaled(parts, sides, sizes, direction)
  require direction == sign_of(area), sizes.0 > 0, sizes.1 > 0, sizes.2 > 0
  require sides.0 * sizes.0 + sides.1 * sizes.1 + sides.2 * sizes.2 == area * total
  claim parts.0 + parts.1 + parts.2 == direction * area * total
  claim (parts.0 + parts.1 + parts.2 > 0) == (direction != 0 and total > 0)
  claim (parts.0 >= 0) == (sides.0 * direction >= 0)
  claim (parts.1 >= 0) == (sides.1 * direction >= 0)
  claim (parts.2 >= 0) == (sides.2 * direction >= 0)
}

proof fn one_element(
  parts: (Int, Int, Int),
  sides: (Int, Int, Int),
  sizes: (Int, Int, Int),
  direction: Int,
  area: Int,
  total: Int,
  counts: (Int, Int, Int),
  amount: Int,
) {
  require are_scaled(parts, sides, sizes, direction)
  require parts.0 + parts.1 + parts.2 == direction * area * total
  require sides.0 * counts.0 + sides.1 * counts.1 + sides.2 * counts.2 == area * amount
  claim reproduces(parts, parts.0 + parts.1 + parts.2, counts, sizes, amount, total)
}
