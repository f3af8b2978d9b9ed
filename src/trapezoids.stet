// Builds part of the search graph as a randomized trapezoidal map (Mulmuley; Seidel). For n
// triangles of any shape, it can be expected to have O(n) nodes, and to take O(log n) tests.
//
// Picture the map with the proportion of the second element growing to the right, and that of the
// third growing upward. A triangle's *ledges* are the edges that it rests on, so a mixture belongs
// to the triangle of the nearest ledge below it. *Walls* rise and fall from the ends of each ledge
// until they meet another, and so cut the map into trapezoids. An upright edge is already part of a
// wall.
import random
import ./geometry { Formula, Line, Triangle, edges_of, line_through, turn }
import ./graph { Link, Node, NodeSet, link_to_triangle }

// Returns the nodes and their root, which is none if no triangles are chosen. They find any mixture
// that touches only chosen triangles, whichever way it goes when it's exactly on a line.
pub fn build_nodes(
  corners: [Formula],
  triangles: [Triangle],
  chosen: [Size],
) -> (List<Node>, Link?) {
  var ledges = List<Ledge>()
  for position in chosen {
    for (from, to) in edges_of(triangles[position]) {
      if is_before(corners[from], corners[to]) {
        ledges.push(Ledge { from: corners[from], to: corners[to], triangle: position })
      }
    }
  }

  // The seed is fixed, so that the same compounds always give the same index.
  var rng = random.new(1)
  rng.shuffle(edit ledges)

  everything = Trapezoid { from: geometry.pure_elements[0], to: geometry.pure_elements[1] }
  var map = TrapezoidMap { ledges, cells: [:open(everything)] }
  for ledge in 0..map.ledges.size { map.insert(ledge) }

  var packer = Packer {}
  root = packer.pack(map, 0)
  (packer.tests.nodes, root)
}

// Whether the first point is further left than the second.
fn is_before(first: Formula, second: Formula) -> Bool { wall_at(second).side(first) > 0 }

fn wall_at(point: Formula) -> Line {
  Line { a: i32(point.b), b: i32(point.b - point.atoms()), c: i32(point.b) }
}

// An edge that runs from left to right, and the triangle that's above it.
data Ledge { from: Formula, to: Formula, triangle: Size }

// The two ledges have to be different, and some upright line has to cross both.
fn Ledge.is_above(self, other: Ledge) -> Bool {
  if is_before(@from, other.from) { return not other.is_above(self) }
  start = turn(other.from, other.to, @from)
  if start != 0 { start > 0 } else { turn(other.from, other.to, @to) > 0 }
}

// The space between the walls at two points, and between two ledges. Its width is never zero.
data Trapezoid { from: Formula, to: Formula, bottom: Size? = none, top: Size? = none }

// When a trapezoid is split, its cell becomes the test that chooses among the pieces.
type Cell =
  | open(Trapezoid)
  | wall(point: Formula, before: Size, after: Size)
  | ledge(ledge: Size, above: Size, below: Size)

data TrapezoidMap { ledges: List<Ledge>, cells: List<Cell> }

// Splits each trapezoid that the ledge crosses, from left to right.
fn TrapezoidMap.insert(edit self, ledge: Size) {
  Ledge { from, to, .. } = @ledges[ledge]
  var start = from, last_above: Size? = none, last_below: Size? = none
  while is_before(start, to) {
    (position, crossed) = @find_crossed(@ledges[ledge], start)
    end = if is_before(crossed.to, to) { crossed.to } else { to }
    above = @join_or_add(last_above, Trapezoid { ..crossed, from: start, to: end, bottom: ledge })
    below = @join_or_add(last_below, Trapezoid { ..crossed, from: start, to: end, top: ledge })

    var cell = Cell.ledge(ledge, above, below)
    if is_before(to, crossed.to) {
      cell = :wall(to, @add(cell), @add(:open(Trapezoid { ..crossed, from: to })))
    }

    if is_before(crossed.from, from) {
      cell = :wall(from, @add(:open(Trapezoid { ..crossed, to: from })), @add(cell))
    }

    @cells[position] = cell
    (start, last_above, last_below) = (end, above, below)
  }
}

// Returns the trapezoid that a new ledge is in just after it passes the wall at `start`.
fn TrapezoidMap.find_crossed(self, new: Ledge, start: Formula) -> (Size, Trapezoid) {
  var position: Size = 0
  loop {
    position = match @cells[position] {
      :open(trapezoid) => return (position, trapezoid)
      :wall(point, before, after) => if is_before(start, point) { before } else { after }
      :ledge(ledge, above, below) => if new.is_above(@ledges[ledge]) { above } else { below }
    }
  }
}

// A new ledge cuts off the walls that it crosses, which joins the pieces on either side of them.
// Several tests then lead to one cell, and that's how the graph comes to share its branches.
fn TrapezoidMap.join_or_add(edit self, previous: Size?, piece: Trapezoid) -> Size {
  if previous is some(position) and edit @cells[position] is :open(neighbor) {
    if neighbor.bottom == piece.bottom and neighbor.top == piece.top {
      neighbor.to = piece.to
      return position
    }
  }

  @add(:open(piece))
}

fn TrapezoidMap.add(edit self, cell: Cell) -> Size {
  @cells.push(cell)
  @cells.size - 1
}

// Turns cells into nodes. It leaves out the tests that decide nothing, and stores equal nodes once.
data Packer { tests: NodeSet = NodeSet {}, link_by_cell: Map<Size, Link?> = Map() }

// Returns none for a space with no ledge below it, which no search is for.
fn Packer.pack(edit self, map: TrapezoidMap, position: Size) -> Link? {
  if @link_by_cell.get(position) is some(link) { return link }
  link = match map.cells[position] {
    :open(trapezoid) => trapezoid.bottom.map(ledge => link_to_triangle(map.ledges[ledge].triangle))
    :wall(point, before, after) => @test(wall_at(point), @pack(map, before), @pack(map, after))
    :ledge(ledge, above, below) => {
      line = line_through(map.ledges[ledge].from, map.ledges[ledge].to)
      @test(line, @pack(map, above), @pack(map, below))
    }
  }

  @link_by_cell[position] = link
  link
}

fn Packer.test(edit self, line: Line, if_left: Link?, if_right: Link?) -> Link? {
  (some(left), some(right)) = (if_left, if_right) else return if_left else if_right
  if left == right { return left }
  @tests.link_to(Node { line, left, right })
}
