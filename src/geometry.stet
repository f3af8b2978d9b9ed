// Exact geometry on the triangle of all mixtures of three elements.
//
// A point is kept as its three counts of atoms, and is never divided by their total. Those are
// homogeneous coordinates, so each test here is the sign of a sum of products of whole numbers.

// This keeps the hull's determinants, which multiply four counts and an energy's head, within 128
// bits.
pub const max_atoms = 10_000

pub type Count = Int where 0 <= it <= max_atoms
pub type Coefficient = i32 where -max_atoms * max_atoms <= it <= max_atoms * max_atoms

// How many atoms of each element a compound's formula has.
pub data Formula { a: Count, b: Count, c: Count } where 1 <= a + b + c <= max_atoms

pub const pure_elements = [
  Formula { a: 1, b: 0, c: 0 },
  Formula { a: 0, b: 1, c: 0 },
  Formula { a: 0, b: 0, c: 1 },
]

// Returns none if there are no atoms, or too many.
pub fn formula_of(a: Count, b: Count, c: Count) -> Formula? {
  if 1 <= a + b + c <= max_atoms { Formula { a, b, c } } else { none }
}

pub fn Formula.atoms(self) -> Count { @a + @b + @c }

// Whether the formula has only the element at this position.
pub fn Formula.is_pure(self, position: Size) -> Bool { [@a, @b, @c][position] == @atoms() }

// Which of the three elements something has.
pub data Elements { a: Bool, b: Bool, c: Bool }

pub fn Formula.elements(self) -> Elements { Elements { a: @a > 0, b: @b > 0, c: @c > 0 } }

pub fn Elements.has_all(self, other: Elements) -> Bool {
  (@a or not other.a) and (@b or not other.b) and (@c or not other.c)
}

// Returns the formula's place on a Z-order curve through the map. Two different proportions of up
// to 10,000 atoms are at least 10^-8 apart, so only the same proportions have the same place.
pub fn place_of(formula: Formula) -> Int {
  x = spread_bits((formula.b << 28) / formula.atoms())
  y = spread_bits((formula.c << 28) / formula.atoms())
  x | (y << 1)
}

// Moves each bit k of a 29-bit number to bit 2k.
fn spread_bits(number: Int) -> Int {
  var bits = (number | (number << 16)) & 0x0000_ffff_0000_ffff
  bits = (bits | (bits << 8)) & 0x00ff_00ff_00ff_00ff
  bits = (bits | (bits << 4)) & 0x0f0f_0f0f_0f0f_0f0f
  bits = (bits | (bits << 2)) & 0x3333_3333_3333_3333
  (bits | (bits << 1)) & 0x5555_5555_5555_5555
}

// A directed line, which holds the points whose dot product with these coefficients is zero.
pub data Line { a: Coefficient, b: Coefficient, c: Coefficient }

pub fn line_through(from: Formula, to: Formula) -> Line {
  Line {
    a: i32(from.b * to.c - from.c * to.b),
    b: i32(from.c * to.a - from.a * to.c),
    c: i32(from.a * to.b - from.b * to.a),
  }
}

// The result is positive if the point is on the line's left, and zero if it's on the line. The
// pure elements are in counterclockwise order, so the third is left of the line through the others.
pub fn Line.side(self, point: Formula) -> Int { @a * point.a + @b * point.b + @c * point.c }

// The result is positive if the points are in counterclockwise order, and zero if they're in line.
pub fn turn(first: Formula, second: Formula, third: Formula) -> Int {
  line_through(first, second).side(third)
}

// Amounts of the three elements, of any size. Only claims and proofs use these.
pub spec data Point { a: Int, b: Int, c: Int }

pub spec fn Formula.point(self) -> Point { Point { a: @a, b: @b, c: @c } }
pub spec fn Point.total(self) -> Int { @a + @b + @c }

// Whether the point is on the map, so that somebody could mix it.
pub spec fn Point.is_mixture(self) -> Bool { @a >= 0 and @b >= 0 and @c >= 0 and @total() > 0 }

// This is `turn` for any points.
pub spec fn area(p: Point, q: Point, r: Point) -> Int {
  (p.b * q.c - p.c * q.b) * r.a + (p.c * q.a - p.a * q.c) * r.b + (p.a * q.b - p.b * q.a) * r.c
}

pub proof fn rotating_keeps_area(p: Point, q: Point, r: Point) {
  claim area(q, r, p) == area(p, q, r) and area(r, p, q) == area(p, q, r)
}

// The positions of three compounds in a list, in counterclockwise order.
pub type Triangle = [Size; 3]

// Returns the triangle's edges, each directed so that the triangle is on its left.
pub fn edges_of(triangle: Triangle) -> [(Size, Size); 3] {
  [(triangle[0], triangle[1]), (triangle[1], triangle[2]), (triangle[2], triangle[0])]
}

test "a point is left of a line, on it or right of it" {
  [a, b, c] = pure_elements
  expect turn(a, b, c) > 0 and turn(b, a, c) < 0
  expect turn(a, b, Formula { a: 2, b: 7, c: 0 }) == 0
}

test "the closest proportions have different places, and equal ones have the same" {
  expect place_of(Formula { a: 9999, b: 1, c: 0 }) != place_of(Formula { a: 9998, b: 1, c: 0 })
  expect place_of(Formula { a: 0, b: 1, c: 9999 }) != place_of(Formula { a: 0, b: 1, c: 9998 })
  expect place_of(Formula { a: 3, b: 6, c: 12 }) == place_of(Formula { a: 1000, b: 2000, c: 4000 })
}
