// Builds part of the search graph as a randomized trapezoidal map (Mulmuley; Seidel). For n
// triangles of any shape, it can be expected to have O(n) nodes, and to take O(log n) tests.
//
// Picture the map with the share of the second element growing to the right, and that of the third
// growing upward. A triangle's *floors* are the edges that it rests on, so a mixture belongs to the
// triangle of the nearest floor below it. *Walls* rise and fall from the ends of each floor until
// they meet another, and so cut the map into trapezoids. An upright edge is already part of a wall.
import random
import ./geometry { Formula, Line, Triangle, edges_of, line_through, turn }
import ./graph { Link, Node, NodeSet, link_to_triangle }

// Returns the nodes and their root, which is none if no triangles are chosen. They find any mixture
// that touches only chosen triangles, whichever way it goes when it's exactly on a line.
pub fn build_nodes(
  corners: [Formula],
  triangles: [Triangle],
  chosen: [Size],
) -> (List<Node>, Link?) {
  var floors = List<Floor>()
  for position in chosen {
    for (from, to) in edges_of(triangles[position]) {
      if is_before(corners[from], corners[to]) {
        floors.push(Floor { from: corners[from], to: corners[to], triangle: position })
      }
    }
  }

  // The seed is fixed, so that the same compounds always give the same index.
  var rng = random.new(1)
  rng.shuffle(edit floors)

  everything = Trapezoid { from: geometry.pure_elements[0], to: geometry.pure_elements[1] }
  var map = TrapezoidMap { floors, cells: [:open(everything)] }
  for floor in 0..map.floors.size { map.insert(floor) }

  var packer = Packer {}
  root = packer.pack(map, 0)
  (packer.tests.nodes, root)
}

// Whether the first point is further left than the second.
fn is_before(first: Formula, second: Formula) -> Bool { wall_at(second).side(first) > 0 }

fn wall_at(point: Formula) -> Line {
  Line { a: i32(point.b), b: i32(point.b - point.atoms()), c: i32(point.b) }
}

// An edge that runs from left to right, and the triangle that's above it.
data Floor { from: Formula, to: Formula, triangle: Size }

// The two floors have to be different, and some upright line has to cross both.
fn Floor.is_above(self, other: Floor) -> Bool {
  if is_before(@from, other.from) { return not other.is_above(self) }
  start = turn(other.from, other.to, @from)
  if start != 0 { start > 0 } else { turn(other.from, other.to, @to) > 0 }
}

// The space between the walls at two points, and between two floors. Its width is never zero.
data Trapezoid { from: Formula, to: Formula, floor: Size? = none, ceiling: Size? = none }

// When a trapezoid is split, its cell becomes the test that chooses among the pieces.
type Cell =
  | open(Trapezoid)
  | wall(point: Formula, before: Size, after: Size)
  | floor(floor: Size, above: Size, below: Size)

data TrapezoidMap { floors: List<Floor>, cells: List<Cell> }

// Splits each trapezoid that the floor crosses, from left to right.
fn TrapezoidMap.insert(edit self, floor: Size) {
  Floor { from, to, .. } = @floors[floor]
  var start = from, last_above: Size? = none, last_below: Size? = none
  while is_before(start, to) {
    (position, crossed) = @find_crossed(@floors[floor], start)
    end = if is_before(crossed.to, to) { crossed.to } else { to }
    above = @join_or_add(last_above, Trapezoid { ..crossed, from: start, to: end, floor })
    below = @join_or_add(last_below, Trapezoid { ..crossed, from: start, to: end, ceiling: floor })

    var cell = Cell.floor(floor, above, below)
    if is_before(to, crossed.to) {
      cell = :wall(to, @add(cell), @add(:open(Trapezoid { ..crossed, from: to })))
    }

    if is_before(crossed.from, from) {
      cell = :wall(from, @add(:open(Trapezoid { ..crossed, to: from })), @add(cell))
    }

    @cells[position] = cell
    (start, last_above, last_below) = (end, above, below)
  }
}

// Returns the trapezoid that a new floor is in just after it passes the wall at `start`.
fn TrapezoidMap.find_crossed(self, new: Floor, start: Formula) -> (Size, Trapezoid) {
  var position: Size = 0
  loop {
    position = match @cells[position] {
      :open(trapezoid) => return (position, trapezoid)
      :wall(point, before, after) => if is_before(start, point) { before } else { after }
      :floor(floor, above, below) => if new.is_above(@floors[floor]) { above } else { below }
    }
  }
}

// A new floor cuts off the walls that it crosses, which joins the pieces on either side of them.
// Several tests then lead to one cell, and that's how the graph comes to share its branches.
fn TrapezoidMap.join_or_add(edit self, previous: Size?, piece: Trapezoid) -> Size {
  if previous is some(position) and edit @cells[position] is :open(neighbor) {
    if neighbor.floor == piece.floor and neighbor.ceiling == piece.ceiling {
      neighbor.to = piece.to
      return position
    }
  }

  @add(:open(piece))
}

fn TrapezoidMap.add(edit self, cell: Cell) -> Size {
  @cells.push(cell)
  @cells.size - 1
}

// Turns cells into nodes. It leaves out the tests that decide nothing, and stores equal nodes once.
data Packer { tests: NodeSet = NodeSet {}, link_by_cell: Map<Size, Link?> = Map() }

// Returns none for a space with no floor below it, which no search is for.
fn Packer.pack(edit self, map: TrapezoidMap, position: Size) -> Link? {
  if @link_by_cell.get(position) is some(link) { return link }
  link = match map.cells[position] {
    :open(trapezoid) => trapezoid.floor.map(floor => link_to_triangle(map.floors[floor].triangle))
    :wall(point, before, after) => @test(wall_at(point), @pack(map, before), @pack(map, after))
    :floor(floor, above, below) => {
      line = line_through(map.floors[floor].from, map.floors[floor].to)
      @test(line, @pack(map, above), @pack(map, below))
    }
  }

  @link_by_cell[position] = link
  link
}

fn Packer.test(edit self, line: Line, if_left: Link?, if_right: Link?) -> Link? {
  (some(left), some(right)) = (if_left, if_right) else return if_left else if_right
  if left == right { return left }
  @tests.link_to(Node { line, left, right })
}
