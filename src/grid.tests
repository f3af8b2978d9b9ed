import random
import ./compounds { Compound }
import ./geometry { turn }
import ./graph { Spot, spot_parts }
import ./hull
import ./samples { Sample, bowl, fan, with_pure_elements }

// Searches from every corner, and from every mixture of this many atoms. Each spot is also tried
// nearly a whole margin off.
fn expect_right_triangles(compounds: [Compound], atoms: Int, side: Side) {
  corners = compounds.map(compound => compound.formula)
  triangles = hull.lowest_surface(compounds)
  search_graph = build_on_grid(corners, triangles, side)
  expect search_graph.entrances.size == graph.cell_count(side)

  var points = copy corners
  for a in 0..=atoms {
    for b in 0..=atoms - a { points.push(Formula { a, b, c: atoms - a - b }) }
  }

  off = spot_parts / (side * cell_width) - 8
  for point in points {
    for (off_b, off_c) in [(0, 0), (-off, -off), (-off, off), (off, -off), (off, off)] {
      b = (point.b * spot_parts / point.atoms() + off_b).clamp(0, spot_parts)
      c = (point.c * spot_parts / point.atoms() + off_c).clamp(0, spot_parts - b)
      found = triangles[search_graph.search(Spot { b, c }, line => line.side(point) > 0)]
      expect edges_of(found).all(((from, to)) => turn(corners[from], corners[to], point) >= 0)
    }
  }
}

test "a search ends in a triangle that holds the mixture" (samples: List<Sample>, side: u8) {
  expect_right_triangles(with_pure_elements(samples), 24, 1 + Int(side) % 25)
}

test "a search finds its triangle when corners are on the grid's lines, or cells are crowded" (
  bumps: u8,
  seed: Int,
  side: u8,
) {
  expect_right_triangles(bowl(10, Int(bumps) % 30, seed), 30, 1 + Int(side) % 20)
}

test "a search finds its triangle when corners are a hair from the grid's lines" (
  bumps: u8,
  seed: Int,
) {
  var rng = random.new(seed), list = bowl(4, Int(bumps) % 8, seed)
  for edit compound in list {
    Formula { a, b, c } = copy compound.formula
    counts = [a, b, c].map(count => if count == 0 { 0 } else { count * 2490 + rng.below(5) })
    compound.formula = Formula { a: counts[0], b: counts[1], c: counts[2] }
  }

  expect_right_triangles(list, 4, each(2, 4))
}

test "a search finds its triangle in a fan of slivers" {
  expect_right_triangles(fan(100), 50, each(1, 7, 50))
}

fn graph_for(compounds: [Compound]) -> Graph {
  build_graph(compounds.map(compound => compound.formula), hull.lowest_surface(compounds))
}

test "a map of one triangle needs no tests" { expect graph_for(with_pure_elements([])).nodes == [] }

test "neighboring cells share their tests" {
  search_graph = graph_for(bowl(10, 20, 0))
  expect search_graph.nodes.size < search_graph.entrances.count(link => link >= 0)
}

test "slivers don't make the graph much larger than the map" {
  expect graph_for(fan(500)).nodes.size < 100 * 500
}

test "a spot that's past the end of the grid still leads to a triangle" {
  compounds = bowl(5, 0, 0)
  expect graph_for(compounds).search(Spot { b: spot_parts, c: spot_parts }, _ => each(false, true))
    < 25
}
