// Runs a batch of recipes through the search graph.
import masks
import ../graph { Graph, Link, Node, spot_parts }
import ./columns { Lane, LaneCount, Limbs, each_lane, float_of, lanes, limb_base }
import ./reading { Amounts, max_limbs }

pub data Search {
  b: [i32; lanes] = [0; lanes],
  c: [i32; lanes] = [0; lanes],
  cells: [i32; lanes] = [0; lanes],
  links: [Link; lanes] = [-1; lanes],  // A lane that isn't in use stays at some triangle.
}

// Sets each lane's spot on the map, and its cell of the grid.
pub simd fn Search.locate<limbs>(edit self, side: graph.Side, amounts: Amounts) {
  var scales = [0.0; lanes]
  each_lane(lane => {
    total = rough<limbs>(amounts[0], lane)
      + rough<limbs>(amounts[1], lane)
      + rough<limbs>(amounts[2], lane)

    // Scaling a little short leaves room for both shares to be rounded up. The tiny term changes no
    // total but zero, whose recipe is declined later.
    scales[lane] = F64(spot_parts - 2) / (total + 1e-30)
  })

  var b = [u64(0); lanes], c = [u64(0); lanes]
  each_lane(lane => {
    b[lane] = columns.word_of(rough<limbs>(amounts[1], lane) * scales[lane])
  })

  each_lane(lane => {
    c[lane] = columns.word_of(rough<limbs>(amounts[2], lane) * scales[lane])
  })

  each_lane(lane => {
    (@b[lane], @c[lane]) = (i32.wrap(b[lane]), i32.wrap(c[lane]))
    @cells[lane] = i32.wrap(
      graph.cells_before((Int(c[lane]) * side) >> 30, side) + ((Int(b[lane]) * side) >> 30)
    )
  })
}

inline fn rough<limbs>(amount: [Limbs; max_limbs], lane: Lane) -> F64 {
  var value = float_of(amount[limbs - 1][lane])
  for j in reverse 0..limbs - 1 { value = value.mul_add(limb_base, float_of(amount[j][lane])) }
  value
}

// Sets the lanes' links to their cells' entrances.
pub simd fn Search.enter(edit self, search_graph: Graph, count: LaneCount) {
  (nodes, entrances) = (search_graph.nodes[..], search_graph.entrances[..])
  for lane in 0..count { @links[lane] = entrances[@cells[lane]] }
  for lane in 0..count { nodes.prefetch(max(@links[lane], 0)) }
}

// Takes one test for each lane that hasn't reached a triangle, and returns whether there was any.
// There's no branch on a test, so the lanes' waits for memory overlap.
//
// The tests go by the recipe's rough spot, so one that's a hair from an edge may get the triangle
// on its other side, and is then declined.
pub simd fn Search.step(edit self, nodes: [Node]) -> Bool {
  var unfinished = masks.bitmask_x64(lane => @links[lane] >= 0)
  if unfinished == 0 { return false }
  while unfinished != 0 {
    lane = masks.first_set_bit(unfinished)
    unfinished = masks.clear_first_set_bit(unfinished)
    Node { line, left, right } = nodes[@links[lane]]
    (b, c) = (Int(@b[lane]), Int(@c[lane]))
    side_of = (spot_parts - b - c) * line.a + b * line.b + c * line.c
    @links[lane] = right ^ ((right ^ left) & i32(-side_of >> 63))
    nodes.prefetch(max(@links[lane], 0))
  }

  true
}
