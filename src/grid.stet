// Builds the search graph, one cell of its grid at a time. Few triangles reach into most cells, so
// a test or two of their edges tells them apart. The crowded cells share one trapezoidal map.
import masks
import parallel
import ./geometry { Formula, Line, Triangle, edges_of, line_through }
import ./graph { Graph, Link, Node, NodeSet, Side, cells_before, link_to_triangle }
import ./trapezoids

const most_triangles_in_a_cell = 16
const rows_in_a_band = 8
const bands_at_once = 16

// A cell is this many units wide, and its margin is one unit.
const cell_width = 1024

// The triangles have to cover the map, and meet edge to edge.
pub fn build_graph(corners: [Formula], triangles: [Triangle]) -> Graph {
  build_on_grid(corners, triangles, choose_side(corners, triangles))
}

// A finer grid saves tests until it outgrows the cache. Long, thin triangles call for a coarser
// one, or the cells that they cross would be out of all proportion to their number.
fn choose_side(corners: [Formula], triangles: [Triangle]) -> Side {
  cells = 3 * triangles.size + min(128 * (triangles.size - 1), 1 << 15)
  extents = triangles.sum(triangle => {
    box = box_of(triangle, corners, 1)
    box.right - box.left + box.top - box.bottom + 1
  })

  min((2 * cells).isqrt(), 8 * cells * cell_width / extents).clamp(1, graph.max_side)
}

pub fn build_on_grid(corners: [Formula], triangles: [Triangle], side: Side) -> Graph {
  boxes = triangles.map(triangle => box_of(triangle, corners, side))
  grid = Grid { corners, triangles, boxes, side }
  var nodes = List<Node>(), entrances = List<Link>(), crowd = Set<Size>()
  entrances.reserve_exact(graph.cell_count(side))

  // Only some of the bands are built at once, so that the graph isn't in memory twice.
  first_rows = List.filled_by(side.ceil_div(rows_in_a_band), band => band * rows_in_a_band)
  for some_rows in first_rows.chunks(bands_at_once) {
    bands = parallel.map(some_rows, row => grid.build_band(row, min(row + rows_in_a_band, side)))
    for band in bands {
      first = append_nodes(edit nodes, band.nodes)
      for link in band.entrances { entrances.push(moved(link, first)) }
      crowd.extend(band.crowd)
    }
  }

  (crowd_nodes, crowd_root) = trapezoids.build_nodes(corners, triangles, crowd.keys())
  first = append_nodes(edit nodes, crowd_nodes)
  for edit link in entrances {
    if link == crowded {
      link = moved(crowd_root else panic("a crowded cell has triangles"), first)
    }
  }

  Graph { nodes, side, entrances }
}

// Returns the position that the first of the added nodes gets.
fn append_nodes(edit nodes: List<Node>, added: [Node]) -> Link {
  first = Link(nodes.size)
  for node in added {
    nodes.push(Node { ..node, left: moved(node.left, first), right: moved(node.right, first) })
  }

  first
}

fn moved(link: Link, first_node: Link) -> Link {
  if link < 0 { link } else { link + first_node }
}

// The bounds of a triangle in the grid's units, rounded down.
data Bounds { left: i32, right: i32, bottom: i32, top: i32 }

fn box_of(triangle: Triangle, corners: [Formula], side: Side) -> Bounds {
  var box = Bounds { left: i32.max_value(), right: 0, bottom: i32.max_value(), top: 0 }
  for corner in triangle {
    formula = corners[corner]
    x = i32(formula.b * side * cell_width / formula.atoms())
    y = i32(formula.c * side * cell_width / formula.atoms())
    box = Bounds {
      left: min(box.left, x),
      right: max(box.right, x),
      bottom: min(box.bottom, y),
      top: max(box.top, y),
    }
  }

  box
}

data Grid { corners: [Formula], triangles: [Triangle], boxes: [Bounds], side: Side }

// This stands for a crowded cell's entrance, until the trapezoidal map is built.
const crowded = i32.min_value()

// Some rows of the graph, and the triangles that reach into their crowded cells.
data Band { nodes: List<Node>, entrances: List<Link>, crowd: List<Size> }

fn Grid.build_band(self, first_row: Int, end_row: Int) -> Band {
  first_cell = cells_before(first_row, @side)
  var overlaps = List<(u32, u32)>()  // a cell of the band, and a triangle that reaches into it
  for triangle, box in @boxes {
    (bottom, end) =
      (max(first_row, first_cell_near(box.bottom)), min(end_row, end_cell_near(box.top)))
    for row in bottom..end {
      (left, right) = @columns_of(triangle, row)
      start = cells_before(row, @side) - first_cell
      for column in left..right { overlaps.push((u32(start + column), u32(triangle))) }
    }
  }

  overlaps.sort_by_int(((cell, _)) => cell)
  var tests = NodeSet {}, entrances = List<Link>(), crowd = List<Size>()
  entrances.reserve_exact(cells_before(end_row, @side) - first_cell)
  var members = List<Size>(), cuts = List<Cut>()
  for cell in overlaps.chunks_by(((cell, _)) => cell) {
    if cell.size > most_triangles_in_a_cell {
      for (_, triangle) in cell { crowd.push(triangle) }
      entrances.push(crowded)
      members.clear()
    } else if cell.size == members.size and cell.size.all_below(k => cell[k].1 == members[k]) {
      entrances.push(entrances[entrances.size - 1])
    } else {
      members.clear()
      for (_, triangle) in cell { members.push(triangle) }
      if members.size > 1 { @find_cuts(members, edit cuts) }
      entrances.push(tell_apart((u32(1) << members.size) - 1, members, cuts, edit tests))
    }
  }

  Band { nodes: take tests.nodes, entrances, crowd }
}

// These give the range of cells that a coordinate is in, counting their margins.
fn first_cell_near(units: i32) -> Int { max(Int(units) - 1, 0) / cell_width }
fn end_cell_near(units: i32) -> Int { (Int(units) + 1) / cell_width + 1 }

// Returns the range of a row's cells that a triangle reaches into, counting their margins.
fn Grid.columns_of(self, triangle: Size, row: Int) -> (Int, Int) {
  box = @boxes[triangle]
  var left = first_cell_near(box.left), right = min(end_cell_near(box.right), @side - row)
  for (from, to) in edges_of(@triangles[triangle]) {
    line = line_through(@corners[from], @corners[to])
    (per_x, per_y) = (Int(line.b) - line.a, Int(line.c) - line.a)

    // This is the line's test of the first cell's corner that's furthest to the line's left.
    x = if per_x > 0 { cell_width + 1 } else { -1 }
    y = row * cell_width + if per_y > 0 { cell_width + 1 } else { -1 }
    best = @side * cell_width * line.a + per_x * x + per_y * y
    if per_x > 0 {
      left = max(left, (-best).floor_div(per_x * cell_width) + 1)
    } else if per_x < 0 {
      right = min(right, best.ceil_div(-per_x * cell_width))
    }
  }

  (left, right)
}

// A line, with a bit for each of a cell's triangles that reaches to its left, and to its right.
data Cut { line: Line, left: u32, right: u32 }

// Sets `cuts` to the triangles' edges that have some of them on each side, without repeats.
simd fn Grid.find_cuts(self, members: [Size], edit cuts: List<Cut>) {
  require members.size <= most_triangles_in_a_cell

  // For each corner and element, every member's count. Floats hold a line's test of one exactly.
  var counts = [[[0.0; most_triangles_in_a_cell]; 3]; 3]
  for k, member in members {
    for corner, index in @triangles[member] {
      Formula { a, b, c } = @corners[index]
      (counts[corner][0][k], counts[corner][1][k], counts[corner][2][k]) = (F64(a), F64(b), F64(c))
    }
  }

  cuts.clear()
  for member in members {
    for (from, to) in edges_of(@triangles[member]) {
      line = with_center_on_right(line_through(@corners[from], @corners[to]))
      (a, b, c) = (F64(line.a), F64(line.b), F64(line.c))
      var left = u16(0), right = u16(0)
      for corner in counts {
        var sides = [0.0; most_triangles_in_a_cell]
        for k in 0..sides.size {
          sides[k] = a * corner[0][k] + b * corner[1][k] + c * corner[2][k]
        }

        left |= masks.bitmask_x16(k => sides[k] > 0.0)
        right |= masks.bitmask_x16(k => sides[k] < 0.0)
      }

      if left != 0
          and right != 0
          and not cuts.any(cut => (cut.left == left) & (cut.right == right)) {
        cuts.push(Cut { line, left, right })
      }
    }
  }
}

// The side that a point by the center of the map is on. That point is on no line through two
// formulas, since each step away from the center is larger than any coefficient times the next.
spec fn side_of_center(line: Line) -> Int {
  step = 1 << 29
  (step * step + step) * line.a + (step * step + 1) * line.b + step * step * line.c
}

// A mixture that's on a line goes to the right. With every line directed this way, it goes as if it
// were nudged toward one point by the center of the map, and so into a triangle that touches it.
fn with_center_on_right(line: Line) -> Line {
  claim result == line or result == Line { a: -line.a, b: -line.b, c: -line.c }
  claim side_of_center(result) < 0 or line == Line { a: 0, b: 0, c: 0 }

  leaning = 4 * (Int(line.a) + line.b + line.c).sign() + 2 * Int(line.a).sign() + Int(line.b).sign()
  sign: i32 = if leaning < 0 { 1 } else { -1 }
  Line { a: sign * line.a, b: sign * line.b, c: sign * line.c }
}

// Returns the tests that choose among the members whose bits are in `wanted`. Any two triangles are
// on opposite sides of an edge of one of them, so there's always a cut that leaves fewer each way.
fn tell_apart(wanted: u32, members: [Size], cuts: [Cut], edit tests: NodeSet) -> Link {
  if wanted.is_power_of_two() { return link_to_triangle(members[wanted.trailing_zeros()]) }
  cut = cuts.min_by(each => {
    (left, right) = ((each.left & wanted).count_ones(), (each.right & wanted).count_ones())
    max(left, right) * 64 + left + right
  }) else panic("a triangle has edges")

  left = tell_apart(cut.left & wanted, members, cuts, edit tests)
  right = tell_apart(cut.right & wanted, members, cuts, edit tests)
  tests.link_to(Node { line: cut.line, left, right })
}
