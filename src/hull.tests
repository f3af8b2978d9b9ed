import ./compounds as compound_list
import ./samples { Sample, bowl, with_pure_elements }

// Lists the triangles by their corners' names, in an order that doesn't depend on their positions.
fn describe(compounds: [Compound]) -> Text {
  lowest_surface(compounds)
    .map(triangle => triangle.map(index => compounds[index].name).sorted().join("-"))
    .sorted()
    .join(" ")
}

fn surface_with(lines: Str) -> Text {
  describe(compound_list.parse("A 1 0 0 0\nB 0 1 0 0\nC 0 0 1 0\n{lines}"))
}

expect surface_with("") == "A-B-C"
expect surface_with("X 1 1 1 -1") == "A-B-X A-C-X B-C-X"
expect surface_with("X 1 1 0 -1") == "A-C-X B-C-X"
expect surface_with("X 1 1 1 1e-18") == "A-B-C"
expect surface_with("X 2 0 0 -1") == "B-C-X"

test "a compound that only ties with a mixture of others is no corner" {
  expect surface_with("X 1 1 1 0\nY 1 1 0 0") == "A-B-C"
  expect surface_with("X 1 1 0 -2\nY 3 1 0 -1") == "A-C-X B-C-X"

  // Y is a corner until Z is added, which leaves it halfway between X and Z.
  expect surface_with("X 3 1 0 -5\nY 2 2 0 -4\nZ 1 3 0 -3") == "A-C-X B-C-Z C-X-Z"
}

test "of two forms of a compound, the lower one wins, and then the first by name" {
  expect surface_with("X 1 1 0 -1\nY 2 2 0 -2") == "A-C-Y B-C-Y"
  expect surface_with("Y 1 1 0 -1\nX 2 2 0 -1") == "A-C-X B-C-X"
}

test "each element has to be there alone" {
  expect lowest_surface([]) fails MissingElement { position: 0 }
  expect lowest_surface(
    compound_list.parse("A 1 0 0 0\nB 0 1 0 0\nX 1 0 9 0")
  ) fails MissingElement { position: 2 }
}

test "the largest formulas and energies don't overflow" {
  most = "999999999999999999999"
  lines = "A 10000 0 0 {most}\nB 0 10000 0 {most}\nC 0 0 10000 {most}\nX 9998 1 1 -{most}\n"
  expect describe(compound_list.parse("{lines}Y 1 9998 1 {most}")) == "A-B-X A-C-X B-C-X"
}

test "the order of the list changes nothing" (samples: List<Sample>) {
  compounds = with_pure_elements(samples)
  expect describe(compounds.reversed()) == describe(compounds)
}

test "the triangles fill the map and meet edge to edge" (bumps: u8, seed: Int) {
  atoms = 12
  compounds = bowl(atoms, bumps, seed)
  var edges = Set<(Size, Size)>(), area = 0
  for triangle in lowest_surface(compounds) {
    [p, q, r] = triangle
    area += turn(compounds[p].formula, compounds[q].formula, compounds[r].formula)
    edges.extend(edges_of(triangle))
  }

  expect area == atoms * atoms * atoms
  for (from, to) in edges {
    (p, q) = (compounds[from].formula, compounds[to].formula)
    is_on_a_side = p.a + q.a == 0 or p.b + q.b == 0 or p.c + q.c == 0
    expect edges.has((to, from)) != is_on_a_side
  }
}

test "every compound of a smooth bowl is a corner" {
  expect lowest_surface(bowl(20, 0, 0)).size == 400
}

test "the check refuses a triangle that's too high, clockwise or flat" {
  compounds = compound_list.parse("A 1 0 0 0\nB 0 1 0 0\nC 0 0 1 0\nX 1 1 0 -1")
  expect has_nothing_below([0, 3, 2], compounds)
  expect not has_nothing_below(each([0, 1, 2], [3, 0, 2], [0, 3, 1]), compounds)
}
