import big { Integer }
import ./compounds as compound_list
import ./geometry { Formula, edges_of, formula_of, pure_elements, turn }
import ./plain { Plane, energy_of, plane_of }
import ./samples { Sample, SmallEnergy, bowl, with_pure_elements }

// Lists the triangles by their corners' names, in an order that doesn't depend on their positions.
fn describe(compounds: [Compound]) -> Text {
  lowest_surface(compounds)
    .map(triangle => triangle.map(index => compounds[index].name).sorted().join("-"))
    .sorted()
    .join(" ")
}

fn surface_with(lines: Str) -> Text {
  describe(compound_list.parse("A 1 0 0 0\nB 0 1 0 0\nC 0 0 1 0\n{lines}"))
}

expect surface_with("") == "A-B-C"
expect surface_with("X 1 1 1 -1") == "A-B-X A-C-X B-C-X"
expect surface_with("X 1 1 0 -1") == "A-C-X B-C-X"
expect surface_with("X 1 1 1 1e-18") == "A-B-C"
expect surface_with("X 2 0 0 -1") == "B-C-X"

test "a compound that only ties with a mixture of others is no corner" {
  expect surface_with("X 1 1 1 0\nY 1 1 0 0") == "A-B-C"
  expect surface_with("X 1 1 0 -2\nY 3 1 0 -1") == "A-C-X B-C-X"

  // Y is a corner until Z is added, which leaves it halfway between X and Z.
  expect surface_with("X 3 1 0 -5\nY 2 2 0 -4\nZ 1 3 0 -3") == "A-C-X B-C-Z C-X-Z"
}

test "of two forms of a compound, the lower one wins, and then the first by name" {
  expect surface_with("X 1 1 0 -1\nY 2 2 0 -2") == "A-C-Y B-C-Y"
  expect surface_with("Y 1 1 0 -1\nX 2 2 0 -1") == "A-C-X B-C-X"
}

test "each element has to be there alone" {
  expect lowest_surface([]) fails MissingElement { position: 0 }
  expect lowest_surface(
    compound_list.parse("A 1 0 0 0\nB 0 1 0 0\nX 1 0 9 0")
  ) fails MissingElement { position: 2 }
}

test "the largest formulas and energies don't overflow" {
  most = "999999999999999999999"
  lines = "A 10000 0 0 {most}\nB 0 10000 0 {most}\nC 0 0 10000 {most}\nX 9998 1 1 -{most}\n"
  expect describe(compound_list.parse("{lines}Y 1 9998 1 {most}")) == "A-B-X A-C-X B-C-X"
}

test "the order of the list changes nothing" (samples: List<Sample>) {
  compounds = with_pure_elements(samples)
  expect describe(compounds.reversed()) == describe(compounds)
}

test "the triangles fill the map and meet edge to edge" (bumps: u8, seed: Int) {
  atoms = 12
  compounds = bowl(atoms, bumps, seed)
  var edges = Set<(Size, Size)>(), area = 0
  for triangle in lowest_surface(compounds) {
    [p, q, r] = triangle
    area += turn(compounds[p].formula, compounds[q].formula, compounds[r].formula)
    edges.extend(edges_of(triangle))
  }

  expect area == atoms * atoms * atoms
  for (from, to) in edges {
    (p, q) = (compounds[from].formula, compounds[to].formula)
    is_on_a_side = p.a + q.a == 0 or p.b + q.b == 0 or p.c + q.c == 0
    expect edges.has((to, from)) != is_on_a_side
  }
}

test "every compound of a smooth bowl is a corner" {
  expect lowest_surface(bowl(20, 0, 0)).size == 400
}

// Returns the smallest formula that has the same proportions.
fn reduced(formula: Formula) -> Formula {
  Formula { a, b, c } = formula
  divisor = a.gcd(b).gcd(c)
  Formula { a: a / divisor, b: b / divisor, c: c / divisor }
}

test "reducing a formula divides out the common factor" {
  expect reduced(Formula { a: 8, b: 56, c: 4 }) == Formula { a: 2, b: 14, c: 1 }
  expect reduced(Formula { a: 0, b: 0, c: 12 }) == pure_elements[2]
}

// The plain version, which tries each compound against every facet.
fn plain_surface(compounds: [Compound]) -> List<Triangle> {
  order = insertion_order(compounds)
  pure: Triangle = [
    first_pure(0, compounds, order),
    first_pure(1, compounds, order),
    first_pure(2, compounds, order),
  ]
  var facets: List<Facet> = [facet_of(pure, compounds)]
  for index in order { insert(edit facets, index, compounds) }

  facets.map(facet => facet.triangle)
}

// The order settles every tie, so it's made from the compounds and not from their place in the
// list. Of those that have the same proportions, the one with the lowest energy comes first.
fn insertion_order(compounds: [Compound]) -> List<Size> {
  var order = List<Size>.filled_by(compounds.size, index => index)
  order.sort_by(index => (energy_of(compounds[index]), compounds[index].name[..]))
  order
}

fn first_pure(position: Size, compounds: [Compound], order: [Size]) -> Size {
  order.first_where(index => reduced(compounds[index].formula) == pure_elements[position])
    else fail MissingElement { position }
}

data Facet { triangle: Triangle, plane: Plane }

fn facet_of(triangle: Triangle, compounds: [Compound]) -> Facet {
  Facet { triangle, plane: plane_of(triangle, compounds) }
}

// If the compound is below the surface, replaces the facets that it can see with a fan around it.
fn insert(edit facets: List<Facet>, index: Size, compounds: [Compound]) {
  compound = compounds[index]
  if not facets.any(facet => facet.plane.height_of(compound) < 0) { return }

  // A facet that's level with the compound goes too, or one of its corners could be left in the
  // middle of a flat face.
  var edges = Set<(Size, Size)>(), at = 0
  while at < facets.size {
    if facets[at].plane.height_of(compound) <= 0 {
      edges.extend(edges_of(facets.swap_remove(at).triangle))
    } else {
      at += 1
    }
  }

  for (from, to) in edges {
    is_on_rim = not edges.has((to, from))

    // A compound of two elements is in line with the rim where that follows its side of the map.
    if is_on_rim and turn(compounds[from].formula, compounds[to].formula, compound.formula) != 0 {
      facets.push(facet_of([from, to, index], compounds))
    }
  }
}

fn expect_plain_triangles(compounds: [Compound]) {
  expect in_order(lowest_surface(compounds)) == in_order(plain_surface(compounds))
}

fn in_order(triangles: [Triangle]) -> List<List<Size>> {
  triangles.map(triangle => triangle.sorted()).sorted()
}

test "ties are settled as the plain version settles them" (samples: List<Sample>) {
  expect_plain_triangles(with_pure_elements(samples))
}

test "a bumpy bowl's many flat faces are cut as the plain version cuts them" (
  bumps: u8,
  seed: Int,
) {
  expect_plain_triangles(bowl(12, Int(bumps) % 12, seed))
}

// An energy in three parts, each of which only settles the ties that the one before it leaves.
data Layered { sample: Sample, middle: SmallEnergy, last: SmallEnergy }

// Writes the list with the parts of each energy this many decimal places apart.
fn written_out(list: [Layered], gaps: (Int, Int), exponent: Int) -> Text {
  ten = Integer.from_int(10)
  var text = "A 1 0 0 0\nB 0 1 0 0\nC 0 0 1 0\n"
  for i, layered in list {
    Sample { a, b, c, energy } = layered.sample
    if formula_of(a, b, c) is none { continue }
    digits = ten.pow(gaps.0)
      .mul_int(energy)
      .add_int(layered.middle)
      .mul(ten.pow(gaps.1))
      .add_int(layered.last)
    text.add("c{i} {a} {b} {c} {digits}e{exponent}\n")
  }

  text
}

// With formulas this small, no part can outweigh one that's six places above it.
type Gap = Int where 6 <= it <= 30
type Exponent = Int where -999 <= it <= 999

test "a difference decides the same, however far down it lies" (
  list: List<Layered>,
  first: Gap,
  second: Gap,
  exponent: Exponent,
) {
  short = compound_list.parse(written_out(list, (6, 6), 0))
  long =
    compound_list.parse(written_out(list, (first * each(1, 50), second * each(1, 50)), exponent))
  expect in_order(lowest_surface(long)) == in_order(plain_surface(short))
}
