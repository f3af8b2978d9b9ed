// Does what shares.stet does, in machine integers, for a recipe whose amounts have up to 18 digits.
import ./divisors
import ./graph { Graph, Spot, spot_parts }
import ./geometry { Formula, Line, Point, line_through, turn }
import ./shares

pub const max_digits = 18
pub const amount_limit = 1_000_000_000_000_000_000
pub type Amount = Int where 0 <= it < amount_limit

pub data Recipe { a: Amount, b: Amount, c: Amount }

pub spec fn Recipe.point(self) -> Point { Point { a: @a, b: @b, c: @c } }

pub fn Recipe.side_of(self, line: Line) -> i128 {
  i128(@a) * line.a + i128(@b) * line.b + i128(@c) * line.c
}

fn Recipe.spot(self) -> Spot {
  scale = F64(spot_parts) / F64(@a + @b + @c)
  Spot {
    b: (F64(@b) * scale).to_int_clamped(0, spot_parts),
    c: (F64(@c) * scale).to_int_clamped(0, spot_parts),
  }
}

// Most amounts are this short, so that a line's test of them fits in 64 bits.
type Short = Int where 0 <= it < 1 << 34

// Returns the triangle that the graph proposes.
pub inline fn Recipe.triangle_in(self, search_graph: Graph) -> Size {
  proved require search_graph.is_sound(graph.most_triangles)
  claim never panics
  claim every count: Int {
    if search_graph.is_sound(count) { result < count }
  }

  spot = @spot()
  if (Short.of(@a), Short.of(@b), Short.of(@c)) is (some(a), some(b), some(c)) {
    return search_graph.search(spot, line => a * line.a + b * line.b + c * line.c > 0)
  }

  search_graph.search(spot, line => @side_of(line) > 0)
}

// Each corner's share of the atoms is its part, divided by the whole.
pub data Split { parts: [i128; 3], whole: i128 }

// Returns none if the recipe is outside the triangle.
pub fn split(corners: [Formula; 3], recipe: Recipe) -> Split? {
  claim (result is not none) == shares.is_inside(corners, recipe.point())
  claim if result is some(Split { parts, whole }) {
    shares.is_true_split(corners, (parts[0], parts[1], parts[2]), whole, recipe.point())
  }

  [p, q, r] = corners
  direction = turn(p, q, r).sign()
  parts = [
    recipe.side_of(line_through(q, r)) * (direction * p.atoms()),
    recipe.side_of(line_through(r, p)) * (direction * q.atoms()),
    recipe.side_of(line_through(p, q)) * (direction * r.atoms()),
  ]
  proof geometry.rotating_keeps_area(p.point(), q.point(), r.point())
  proof shares.cramers_rule(corners, (parts[0], parts[1], parts[2]), recipe.point())
  whole = parts[0] + parts[1] + parts[2]
  if parts[0] < 0 or parts[1] < 0 or parts[2] < 0 or whole == 0 { return none }
  Split { parts, whole }
}

pub data Share { numerator: i128, denominator: i128 }

// Returns each part's greatest common divisor with the whole.
pub inline fn Split.divisors(self) -> [i128; 3] {
  [p, q, r] = @parts
  whole = u64.of(@whole)
    else return [divisors.wide(p, @whole), divisors.wide(q, @whole), divisors.wide(r, @whole)]
  found = divisors.with_whole([u64(p), u64(q), u64(r)], whole)
  [i128(found[0]), i128(found[1]), i128(found[2])]
}

// Returns part / whole with a divisor canceled, or none for a corner that has no share.
pub inline fn share_of(part: i128, whole: i128, divisor: i128) -> Share? {
  require 0 <= part <= whole, divisor > 0
  claim (result is none) == (part == 0)
  claim if result is some(Share { numerator, denominator }) {
    numerator > 0 and denominator > 0 and numerator * whole == part * denominator
  }

  if part == 0 { return none }
  Share { numerator: divide_exactly(part, divisor), denominator: divide_exactly(whole, divisor) }
}

inline fn divide_exactly(number: i128, divisor: i128) -> i128 {
  require number > 0, divisor > 0
  claim result * divisor == number

  if u64.of(number) is some(small) and u64.of(divisor) is some(by) and small % by == 0 {
    return small / by
  }

  if number % divisor != 0 { panic("a common divisor leaves no remainder") }
  number / divisor
}
