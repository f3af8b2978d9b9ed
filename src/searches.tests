// What the tests of the grid and of the trapezoids have in common.
import ./compounds { Compound }
import ./geometry { Formula, Triangle, edges_of, turn }
import ./graph { Graph, Spot }
import ./hull

// A lowest surface, and a graph to search it by.
pub data Searchable { corners: List<Formula>, triangles: List<Triangle>, graph: Graph }

pub fn searchable(compounds: [Compound], build: fn([Formula], [Triangle]) -> Graph) -> Searchable {
  corners = compounds.map(compound => compound.formula)
  triangles = hull.lowest_surface(compounds)
  Searchable { graph: build(corners, triangles), corners, triangles }
}

// Returns every formula of this many atoms.
pub fn mixtures_of(atoms: Int) -> List<Formula> {
  var mixtures = List<Formula>()
  for a in 0..=atoms {
    for b in 0..=atoms - a { mixtures.push(Formula { a, b, c: atoms - a - b }) }
  }

  mixtures
}

// Expects a search from this spot to end in a triangle that holds the point. A point that's exactly
// on a line takes the right link, as in the program, unless `ties_go_left`.
pub fn Searchable.expect_right_triangle(self, point: Formula, spot: Spot, ties_go_left: Bool) {
  found = @graph.search(spot, line => line.side(point) >= if ties_go_left { 0 } else { 1 })
  expect edges_of(@triangles[found])
    .all(((from, to)) => turn(@corners[from], @corners[to], point) >= 0)
}
