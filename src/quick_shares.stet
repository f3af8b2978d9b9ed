// Does what shares.stet does, in machine integers, for a recipe whose amounts have up to 18 digits.
import ./geometry { Formula, Line, line_through, turn }
import ./shares

pub const max_digits = 18
pub type Amount = Int where 0 <= it < 1_000_000_000_000_000_000

pub data Recipe { a: Amount, b: Amount, c: Amount }

pub fn Recipe.side_of(self, line: Line) -> i128 {
  i128(@a) * line.a + i128(@b) * line.b + i128(@c) * line.c
}

// Each corner's share of the atoms is its part, divided by the whole.
pub data Split { parts: [i128; 3], whole: i128 }

// Returns none if the recipe is outside the triangle.
pub fn split(corners: [Formula; 3], recipe: Recipe) -> Split? {
  claim if result is some(Split { parts, whole }) {
    shares.is_true_split(
      corners,
      (parts[0], parts[1], parts[2]),
      whole,
      (recipe.a, recipe.b, recipe.c),
    )
  }

  [p, q, r] = corners
  direction = turn(p, q, r).sign()
  parts = [
    recipe.side_of(line_through(q, r)) * (direction * p.atoms()),
    recipe.side_of(line_through(r, p)) * (direction * q.atoms()),
    recipe.side_of(line_through(p, q)) * (direction * r.atoms()),
  ]
  whole = parts[0] + parts[1] + parts[2]
  if parts[0] < 0 or parts[1] < 0 or parts[2] < 0 or whole == 0 { return none }
  Split { parts, whole }
}

pub data Share { numerator: i128, denominator: i128 }

// Returns part / whole in its lowest terms, or none for a corner that has no share.
pub fn share_of(part: i128, whole: i128) -> Share? {
  require 0 <= part <= whole
  claim (result is none) == (part == 0)
  claim if result is some(Share { numerator, denominator }) {
    numerator > 0 and denominator > 0 and numerator * whole == part * denominator
  }

  if part == 0 { return none }
  if Int.of(whole) is some(small_whole) {
    divisor = Int(part).gcd(small_whole)
    return Share { numerator: Int(part) / divisor, denominator: small_whole / divisor }
  }

  divisor = wide_gcd(whole, part)
  Share { numerator: part / divisor, denominator: whole / divisor }
}

// Takes Euclid's steps only until the numbers fit in 64 bits, as a 128-bit division is slow.
fn wide_gcd(larger: i128, smaller: i128) -> i128 {
  require 0 <= smaller <= larger, larger > 0
  claim result > 0 and larger % result == 0 and smaller % result == 0

  if Int.of(larger) is some(small) { return small.gcd(Int(smaller)) }
  if smaller == 0 { larger } else { wide_gcd(smaller, larger % smaller) }
}
