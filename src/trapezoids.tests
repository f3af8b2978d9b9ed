import ./compounds { Compound }
import ./graph { Graph, Spot }
import ./samples { Sample, bowl, fan, with_pure_elements }
import ./searches { mixtures_of, searchable }

// Returns a graph of all the triangles, whose one entrance is the root.
fn build_graph(corners: [Formula], triangles: [Triangle]) -> Graph {
  (nodes, root) = build_nodes(corners, triangles, List.filled_by(triangles.size, i => i))
  Graph { nodes, side: 1, entrances: [root else panic("the map has a triangle")] }
}

// Searches from every mixture of this many atoms. A mixture that's on a line is sent both ways.
fn search_both_ways(compounds: [Compound], atoms: Int) {
  map = searchable(compounds, build_graph)
  for point in mixtures_of(atoms) {
    for ties_go_left in [false, true] {
      map.expect_right_triangle(point, Spot { b: 0, c: 0 }, ties_go_left)
    }
  }
}

fn longest_search(search_graph: Graph) -> Int {
  var depths = List<Int>()
  for node in search_graph.nodes {
    left = if node.left < 0 { 0 } else { depths[node.left] }
    right = if node.right < 0 { 0 } else { depths[node.right] }
    depths.push(1 + max(left, right))
  }

  depths[search_graph.entrances[0]]
}

test "a search ends in a triangle that holds the mixture" (samples: List<Sample>) {
  search_both_ways(with_pure_elements(samples), 24)
}

test "a search finds its triangle when many corners are on the same walls" (bumps: u8, seed: Int) {
  search_both_ways(bowl(10, Int(bumps) % 30, seed), 30)
}

test "a map of one triangle needs no tests" {
  expect searchable(with_pure_elements([]), build_graph).graph
    == Graph { nodes: [], side: 1, entrances: [link_to_triangle(0)] }
}

test "the graph of 1,600 triangles is small and shallow" {
  search_graph = searchable(bowl(40, 0, 0), build_graph).graph
  expect search_graph.nodes.size < 5 * 1600 and longest_search(search_graph) < 60
}

test "the graph of a fan of 500 slivers is small and shallow" {
  search_graph = searchable(fan(500), build_graph).graph
  expect search_graph.nodes.size < 5 * 500 and longest_search(search_graph) < 40
}

// On a regular grid no ledge crosses a wall, so the graph would be a tree.
test "the graph of an irregular map shares its branches" {
  search_graph = searchable(bowl(40, 20, 0), build_graph).graph
  links = search_graph.nodes.flat_map(node => [node.left, node.right]).filter(link => link >= 0)
  expect Set.of(links).size < links.size
}
