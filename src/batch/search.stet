// Runs a batch of recipes through the search graph.
import masks
import ../graph { Graph, Link, Node, entrance_at, is_link, spot_parts }
import ./columns { Lane, LaneCount, Limbs, each_lane, float_of, lanes, limb_base }
import ./reading { Amounts, max_limbs }

pub data Search {
  b: [i32; lanes] = [0; lanes],
  c: [i32; lanes] = [0; lanes],
  cells: [u32; lanes] = [0; lanes],
  links: [Link; lanes] = [-1; lanes],  // A lane that isn't in use stays at some triangle.
}

// Whether each lane is at one of this many nodes, or at one of this many triangles.
pub spec fn Search.is_among(self, node_count: Int, triangle_count: Int) -> Bool {
  every link in @links { is_link(link, node_count, triangle_count) }
}

// Sets each lane's spot on the map, and its cell of the grid.
pub simd fn Search.locate<limbs>(edit self, side: graph.Side, amounts: Amounts) {
  require 1 <= limbs <= max_limbs
  claim @links == old @links

  var scales = [0.0; lanes]
  each_lane(lane => {
    total = rough<limbs>(amounts[0], lane)
      + rough<limbs>(amounts[1], lane)
      + rough<limbs>(amounts[2], lane)

    // Scaling a little short leaves room for both proportions to be rounded up. The tiny term
    // changes no total but zero, whose recipe is declined later.
    scales[lane] = F64(spot_parts - 2) / (total + 1e-30)
  })

  var b = [u64(0); lanes], c = [u64(0); lanes]
  each_lane(lane => {
    b[lane] = columns.word_of(rough<limbs>(amounts[1], lane) * scales[lane])
  })

  each_lane(lane => {
    c[lane] = columns.word_of(rough<limbs>(amounts[2], lane) * scales[lane])
  })

  each_lane(lane => {
    (@b[lane], @c[lane]) = (i32.wrap(b[lane]), i32.wrap(c[lane]))
    @cells[lane] = u32.wrap(
      graph.cells_before((Int(c[lane]) * side) >> 30, side) + ((Int(b[lane]) * side) >> 30)
    )
  })
}

inline fn rough<limbs>(amount: [Limbs; max_limbs], lane: Lane) -> F64 {
  var value = float_of(amount[limbs - 1][lane])
  for j in reverse 0..limbs - 1 { value = value.mul_add(limb_base, float_of(amount[j][lane])) }
  value
}

// Sets the lanes' links to their cells' entrances.
pub simd fn Search.enter(edit self, search_graph: Graph, count: LaneCount) {
  claim every lane in 0..lanes {
    @links[lane] == (old @links)[lane] or search_graph.entrances.has(@links[lane])
  }

  (nodes, entrances) = (search_graph.nodes[..], search_graph.entrances[..])
  for lane in 0..count { @links[lane] = entrance_at(entrances, @cells[lane]) }
  for lane in 0..count { nodes.prefetch(max(@links[lane], 0)) }
}

// Takes one test for each lane that hasn't reached a triangle, and returns whether there was any.
// There's no branch on a test, so the lanes' waits for memory overlap.
//
// The tests go by the recipe's rough spot, so one that's a hair from an edge may get the triangle
// on its other side, and is then declined.
pub simd fn Search.step(edit self, nodes: [Node]) -> Bool {
  proved require every link in @links { link < nodes.size }
  claim never panics
  claim terminates
  claim result == any link in old @links { link >= 0 }
  claim every lane in 0..lanes { is_step((old @links)[lane], @links[lane], nodes) }

  var unfinished = masks.bitmask_x64(lane => @links[lane] >= 0)
  if unfinished == 0 { return false }
  while unfinished != 0 {
    invariant every k in 0..lanes {
      if has_bit(unfinished, k) {
        @links[k] == (old @links)[k] and @links[k] >= 0
      } else {
        is_step((old @links)[k], @links[k], nodes)
      }
    }

    decreases unfinished

    lane = masks.first_set_bit(unfinished)
    unfinished = masks.clear_first_set_bit(unfinished)
    Node { line, left, right } = nodes[@links[lane]]
    (b, c) = (Int(@b[lane]), Int(@c[lane]))
    side_of = (spot_parts - b - c) * line.a + b * line.b + c * line.c
    @links[lane] = choose(side_of, left, right)
    nodes.prefetch(max(@links[lane], 0))
  }

  true
}

spec fn is_step(from: Link, to: Link, nodes: [Node]) -> Bool {
  node = nodes.get(from) else return to == from
  to == node.left or to == node.right
}

inline fn choose(side_of: Int, left: Link, right: Link) -> Link {
  require side_of > Int.min_value()
  claim result == if side_of > 0 { left } else { right }

  right ^ ((right ^ left) & i32(-side_of >> 63))
}

// Takes steps in turn, until every lane of every search has reached a triangle.
pub fn finish(edit searches: [Search], nodes: [Node], triangle_count: ProofOnly<Int>) {
  proved require every position, node in nodes { node.leads_on(position, triangle_count) }
  proved require every search in searches { search.is_among(nodes.size, triangle_count) }
  claim never panics
  claim terminates
  claim every search in searches { search.is_among(0, triangle_count) }

  spec var ahead = nodes.size
  loop {
    invariant ahead >= 0 and every search in searches { search.is_among(ahead, triangle_count) }
    decreases ahead

    var has_moved = false
    for turn in 0..searches.size {
      invariant every done in 0..turn {
        searches[done].is_among(if has_moved { ahead - 1 } else { 0 }, triangle_count)
      }

      invariant ahead > 0 or not has_moved

      has_moved |= searches[turn].step(nodes)
    }

    if not has_moved { return }
    spec ahead -= 1
  }
}
