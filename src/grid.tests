import random
import ./compounds { Compound }
import ./graph { Spot, spot_parts }
import ./samples { Sample, bowl, fan, with_pure_elements }
import ./searches { mixtures_of, searchable }

// Searches from every corner, and from every mixture of this many atoms. Each spot is also tried
// nearly a whole margin off.
fn search_from_rough_spots(compounds: [Compound], atoms: Int, side: Side) {
  map = searchable(compounds, (corners, triangles) => build_on_grid(corners, triangles, side))
  expect map.graph.entrances.size == graph.cell_count(side)

  off = spot_parts / (side * cell_width) - 8
  for point in map.corners + mixtures_of(atoms) {
    for (off_b, off_c) in [(0, 0), (-off, -off), (-off, off), (off, -off), (off, off)] {
      b = (point.b * spot_parts / point.atoms() + off_b).clamp(0, spot_parts)
      c = (point.c * spot_parts / point.atoms() + off_c).clamp(0, spot_parts - b)
      map.expect_right_triangle(point, Spot { b, c }, ties_go_left: false)
    }
  }
}

test "a search ends in a triangle that holds the mixture" (samples: List<Sample>, side: u8) {
  search_from_rough_spots(with_pure_elements(samples), 24, 1 + Int(side) % 25)
}

test "a search finds its triangle when corners are on the grid's lines, or cells are crowded" (
  bumps: u8,
  seed: Int,
  side: u8,
) {
  search_from_rough_spots(bowl(10, Int(bumps) % 30, seed), 30, 1 + Int(side) % 20)
}

test "a search finds its triangle when corners are a hair from the grid's lines" (
  bumps: u8,
  seed: Int,
) {
  var rng = random.new(seed), list = bowl(4, Int(bumps) % 8, seed)
  for edit compound in list {
    Formula { a, b, c } = copy compound.formula
    counts = [a, b, c].map(count => if count == 0 { 0 } else { count * 2490 + rng.below(5) })
    compound.formula = Formula { a: counts[0], b: counts[1], c: counts[2] }
  }

  search_from_rough_spots(list, 4, each(2, 4))
}

test "a search finds its triangle in a fan of slivers" {
  search_from_rough_spots(fan(100), 50, each(1, 7, 50))
}

test "a map of one triangle needs no tests" {
  expect searchable(with_pure_elements([]), build_graph).graph.nodes == []
}

test "neighboring cells share their tests" {
  search_graph = searchable(bowl(10, 20, 0), build_graph).graph
  expect search_graph.nodes.size < search_graph.entrances.count(link => link >= 0)
}

test "slivers don't make the graph much larger than the map" {
  expect searchable(fan(500), build_graph).graph.nodes.size < 100 * 500
}

test "a spot that's past the end of the grid still leads to a triangle" {
  search_graph = searchable(bowl(5, 0, 0), build_graph).graph
  expect search_graph.search(Spot { b: spot_parts, c: spot_parts }, _ => each(false, true)) < 25
}
