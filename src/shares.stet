// Splits a recipe among a triangle's corners, in whole numbers of any size.
part proofs/shares

import big { Integer }
import ./geometry { Formula, Line, Point, area, line_through, turn }
import ./graph { Proportion, Spot, spot_parts }

// The amounts of the three elements, by atoms. Only their proportions matter.
pub data Recipe { a: Integer, b: Integer, c: Integer }

pub fn Recipe.side_of(self, line: Line) -> Integer {
  @a.mul_int(line.a).add(@b.mul_int(line.b)).add(@c.mul_int(line.c))
}

pub fn Recipe.spot(self) -> Spot {
  total = @a.add(@b).add(@c)
  Spot { b: proportion_of(@b, total), c: proportion_of(@c, total) }
}

fn proportion_of(amount: Integer, total: Integer) -> Proportion {
  division = amount.mul_int(spot_parts).div_rem_floor(total) else panic("a recipe isn't empty")
  division.quotient.to_int() else panic("an amount isn't more than the total")
}

// Each corner's share of the atoms is its part, divided by the whole.
pub data Split { parts: [Integer; 3], whole: Integer }

pub spec data Fraction { numerator: Int, denominator: Int }

// Whether these shares of these corners are a true answer: they're never negative, they sum to one
// and they reproduce the recipe.
pub spec fn are_true_shares(corners: [Formula; 3], shares: [Fraction; 3], recipe: Point) -> Bool {
  [x, y, z] = shares
  parts = (
    x.numerator * y.denominator * z.denominator,
    y.numerator * x.denominator * z.denominator,
    z.numerator * x.denominator * y.denominator,
  )
  x.denominator > 0
    and y.denominator > 0
    and z.denominator > 0
    and is_true_split(corners, parts, x.denominator * y.denominator * z.denominator, recipe)
}

// The same, for shares that have a common denominator.
pub spec fn is_true_split(
  corners: [Formula; 3],
  parts: (Int, Int, Int),
  whole: Int,
  recipe: Point,
) -> Bool {
  [p, q, r] = corners
  sizes = (p.point().total(), q.point().total(), r.point().total())
  parts.0 >= 0
    and parts.1 >= 0
    and parts.2 >= 0
    and whole > 0
    and parts.0 + parts.1 + parts.2 == whole
    and recipe.total() > 0
    and reproduces(parts, whole, (p.a, q.a, r.a), sizes, recipe.a, recipe.total())
    and reproduces(parts, whole, (p.b, q.b, r.b), sizes, recipe.b, recipe.total())
    and reproduces(parts, whole, (p.c, q.c, r.c), sizes, recipe.c, recipe.total())
}

// For one element, the sum of (part / whole) × (count / size) over the corners is amount / total.
// This is that equation with its denominators multiplied out.
spec fn reproduces(
  parts: (Int, Int, Int),
  whole: Int,
  counts: (Int, Int, Int),
  sizes: (Int, Int, Int),
  amount: Int,
  total: Int,
) -> Bool {
  mixed = parts.0 * counts.0 * sizes.1 * sizes.2
    + parts.1 * counts.1 * sizes.0 * sizes.2
    + parts.2 * counts.2 * sizes.0 * sizes.1
  mixed * total == amount * whole * sizes.0 * sizes.1 * sizes.2
}

// Whether the corners make a triangle, and the recipe is inside it or on its boundary.
pub spec fn is_inside(corners: [Formula; 3], recipe: Point) -> Bool {
  (p, q, r) = (corners[0].point(), corners[1].point(), corners[2].point())
  direction = sign_of(area(p, q, r))
  direction != 0
    and recipe.total() > 0
    and area(q, r, recipe) * direction >= 0
    and area(r, p, recipe) * direction >= 0
    and area(p, q, recipe) * direction >= 0
}

pub spec fn sign_of(number: Int) -> Int {
  if number > 0 { 1 } else if number < 0 { -1 } else { 0 }
}

pub spec fn Recipe.point(self) -> Point { Point { a: @a.value(), b: @b.value(), c: @c.value() } }

// Returns none if the recipe is outside the triangle. So the search graph only proposes a triangle,
// and a mistake in the graph can't lead to a wrong share.
pub fn split(corners: [Formula; 3], recipe: Recipe) -> Split? {
  claim (result is not none) == is_inside(corners, recipe.point())
  claim if result is some(Split { parts, whole }) {
    is_true_split(
      corners,
      (parts[0].value(), parts[1].value(), parts[2].value()),
      whole.value(),
      recipe.point(),
    )
  }

  // By Cramer's rule, a corner's part grows with the recipe's distance from the opposite edge.
  [p, q, r] = corners
  direction = turn(p, q, r).sign()
  parts = [
    recipe.side_of(line_through(q, r)).mul_int(direction * p.atoms()),
    recipe.side_of(line_through(r, p)).mul_int(direction * q.atoms()),
    recipe.side_of(line_through(p, q)).mul_int(direction * r.atoms()),
  ]
  proof geometry.rotating_keeps_area(p.point(), q.point(), r.point())
  proof cramers_rule(
    corners,
    (parts[0].value(), parts[1].value(), parts[2].value()),
    recipe.point(),
  )
  whole = parts[0].add(parts[1]).add(parts[2])
  if is_negative(parts[0]) or is_negative(parts[1]) or is_negative(parts[2]) or whole.is_zero() {
    return none
  }

  Split { parts, whole }
}

fn is_negative(number: Integer) -> Bool {
  claim result == (number.value() < 0)

  number.compare(Integer.from_int(0)) < 0
}

pub data Share { numerator: Integer, denominator: Integer }

// Returns part / whole in its lowest terms, or none for a corner that has no share.
pub fn share_of(part: Integer, whole: Integer) -> Share? {
  claim (result is none) == (part.value() == 0)
  claim if result is some(Share { numerator, denominator })
      and part.value() >= 0
      and whole.value() > 0 {
    numerator.value() > 0
      and denominator.value() > 0
      and numerator.value() * whole.value() == part.value() * denominator.value()
  }

  if part.is_zero() { return none }
  divisor = part.magnitude.gcd(whole.magnitude).to_integer()
  Share { numerator: divide_exactly(part, divisor), denominator: divide_exactly(whole, divisor) }
}

fn divide_exactly(number: Integer, divisor: Integer) -> Integer {
  claim result.value() * divisor.value() == number.value()

  division = number.div_rem_floor(divisor) else panic("a common divisor isn't zero")
  if not division.remainder.is_zero() { panic("a common divisor leaves no remainder") }
  division.quotient
}
