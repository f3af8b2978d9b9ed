import ./compounds as compound_list
import ./energies { Energy }
import ./hull
import ./plain
import ./samples { Sample, with_pure_elements }

fn with_elements(lines: Str) -> List<Compound> {
  compound_list.parse("A 1 0 0 0\nB 0 1 0 0\nC 0 0 1 0\n{lines}")
}

fn passes(triangles: [Triangle], compounds: [Compound]) -> Bool {
  check(triangles, compounds, List.filled_by(compounds.size, i => i))
}

test "the plain rule refuses a triangle that's too high, clockwise or flat" {
  compounds = compound_list.parse("A 1 0 0 0\nB 0 1 0 0\nC 0 0 1 0\nX 1 1 0 -1")
  expect plain.has_nothing_below([0, 3, 2], compounds)
  expect not plain.has_nothing_below(each([0, 1, 2], [3, 0, 2], [0, 3, 1]), compounds)
}

test "the check refuses a surface that bends down, has a hole or has a compound under it" {
  around_x: List<Triangle> = [[0, 1, 3], [1, 2, 3], [2, 0, 3]]
  expect passes(around_x, with_elements("X 1 1 1 -1"))
  expect passes(around_x, with_elements("X 1 1 1 0"))
  expect not passes(around_x, with_elements("X 1 1 1 1e-18"))
  expect not passes(around_x[1..], with_elements("X 1 1 1 -1"))
  expect not passes([[0, 1, 2]], with_elements("X 1 1 1 -1e-18"))
  expect not passes(around_x, with_elements("X 1 1 1 -1\nY 1 1 0 -1e-18"))
}

// The proof shows that the check passes no wrong surface. This shows that it refuses no right one.
test "the check agrees with the plain rule, after one energy has changed" (
  samples: List<Sample>,
  which: u8,
) {
  var compounds = with_pure_elements(samples)
  triangles = hull.lowest_surface(compounds)
  edit changed = compounds[Int(which) % compounds.size]
  changed.energy = Energy.short(changed.energy.head + each(-1, 0, 1))
  expect passes(triangles, compounds)
    == triangles.all(triangle => plain.has_nothing_below(triangle, compounds))
}
