// Splits a recipe among a triangle's corners, in whole numbers of any size.
import big { Integer }
import ./geometry { Formula, Line, line_through, turn }

// The amounts of the three elements, by atoms. Only their proportions matter.
pub data Recipe { a: Integer, b: Integer, c: Integer }

pub fn Recipe.side_of(self, line: Line) -> Integer {
  @a.mul_int(line.a).add(@b.mul_int(line.b)).add(@c.mul_int(line.c))
}

// Each corner's share of the atoms is its part, divided by the whole.
pub data Split { parts: [Integer; 3], whole: Integer }

// Whether these shares of these corners are a true answer for the amounts a, b and c.
pub spec fn is_true_split(
  corners: [Formula; 3],
  parts: (Int, Int, Int),
  whole: Int,
  amounts: (Int, Int, Int),
) -> Bool {
  [p, q, r] = corners
  (a, b, c) = amounts

  // This is how much of an element the mixture has, times the whole and the corners' sizes. Corner
  // p brings its share, times p.a / p.atoms() of the first element, and so on.
  (size_p, size_q, size_r) = (p.a + p.b + p.c, q.a + q.b + q.c, r.a + r.b + r.c)
  (of_p, of_q, of_r) =
    (parts.0 * size_q * size_r, parts.1 * size_p * size_r, parts.2 * size_p * size_q)
  scale = whole * size_p * size_q * size_r

  parts.0 >= 0
    and parts.1 >= 0
    and parts.2 >= 0
    and whole > 0
    and parts.0 + parts.1 + parts.2 == whole
    and a + b + c > 0
    and (of_p * p.a + of_q * q.a + of_r * r.a) * (a + b + c) == a * scale
    and (of_p * p.b + of_q * q.b + of_r * r.b) * (a + b + c) == b * scale
    and (of_p * p.c + of_q * q.c + of_r * r.c) * (a + b + c) == c * scale
}

// Returns none if the recipe is outside the triangle. So the search graph only proposes a triangle,
// and a mistake in the graph can't lead to a wrong share.
pub fn split(corners: [Formula; 3], recipe: Recipe) -> Split? {
  claim if result is some(Split { parts, whole }) {
    is_true_split(
      corners,
      (parts[0].value(), parts[1].value(), parts[2].value()),
      whole.value(),
      (recipe.a.value(), recipe.b.value(), recipe.c.value()),
    )
  }

  // By Cramer's rule, a corner's part grows with the recipe's distance from the opposite edge.
  [p, q, r] = corners
  direction = turn(p, q, r).sign()
  parts = [
    recipe.side_of(line_through(q, r)).mul_int(direction * p.atoms()),
    recipe.side_of(line_through(r, p)).mul_int(direction * q.atoms()),
    recipe.side_of(line_through(p, q)).mul_int(direction * r.atoms()),
  ]
  whole = parts[0].add(parts[1]).add(parts[2])
  if parts[0].negative or parts[1].negative or parts[2].negative or whole.is_zero() { return none }
  Split { parts, whole }
}

pub data Share { numerator: Integer, denominator: Integer }

// Returns part / whole in its lowest terms, or none for a corner that has no share.
pub fn share_of(part: Integer, whole: Integer) -> Share? {
  claim (result is none) == (part.value() == 0)
  claim if result is some(Share { numerator, denominator })
      and part.value() >= 0
      and whole.value() > 0 {
    numerator.value() > 0
      and denominator.value() > 0
      and numerator.value() * whole.value() == part.value() * denominator.value()
  }

  if part.is_zero() { return none }
  divisor = part.magnitude.gcd(whole.magnitude).to_integer()
  Share { numerator: divide_exactly(part, divisor), denominator: divide_exactly(whole, divisor) }
}

fn divide_exactly(number: Integer, divisor: Integer) -> Integer {
  claim result.value() * divisor.value() == number.value()

  division = number.div_rem_floor(divisor) else panic("a common divisor isn't zero")
  if not division.remainder.is_zero() { panic("a common divisor leaves no remainder") }
  division.quotient
}
