// A search graph of line-side tests, which leads from a mixture to a triangle that holds it.
//
// The graph has an entrance for each cell of a grid over the map, so a search starts close to its
// answer. The cells' columns go by the proportion of the second element, and their rows by the
// third's.
import ./geometry { Formula, Line }

// A link that isn't negative is the position of a node. The others stand for triangles.
pub type Link = i32

pub fn link_to_triangle(triangle: Size) -> Link { Link(-1 - triangle) }

pub fn triangle_at(link: Link) -> Size {
  require link < 0

  -1 - Int(link)
}

// A mixture that's exactly on the line takes the right link.
pub data Node { line: Line, left: Link, right: Link }

// How many cells are along each side of the map.
pub const max_side = 4096
pub type Side = Int where 1 <= it <= max_side

// A node links only to earlier ones, so every search ends.
pub data Graph { nodes: List<Node>, side: Side, entrances: List<Link> }

// Whether the link is to one of the first nodes, or to a triangle that there is.
pub spec fn is_link(link: Link, node_count: Int, triangle_count: Int) -> Bool {
  -triangle_count <= link < node_count
}

pub spec fn Node.leads_on(self, position: Int, triangle_count: Int) -> Bool {
  is_link(@left, position, triangle_count) and is_link(@right, position, triangle_count)
}

// Whether every search ends at a triangle. It needn't be the right one.
pub spec fn Graph.is_sound(self, triangle_count: Int) -> Bool {
  @entrances.size == cell_count(@side)
    and @entrances.size > 0
    and (every link in @entrances { is_link(link, @nodes.size, triangle_count) })
    and every position, node in @nodes { node.leads_on(position, triangle_count) }
}

// The map is a triangle, so each row has one cell less than the row before it.
pub inline fn cells_before(row: Int, side: Side) -> Int { (row * (2 * side + 1 - row)) >> 1 }

pub fn cell_count(side: Side) -> Size { cells_before(side, side) }

// Roughly where a mixture is: its proportions of the second and third elements, as parts of
// `spot_parts`. They may be a few parts off, as each entrance also serves a margin around its cell.
pub data Spot { b: Proportion, c: Proportion }
pub const spot_parts = (1 << 30) - 1
pub type Proportion = Int where 0 <= it <= spot_parts

pub fn spot_of(formula: Formula) -> Spot {
  Spot { b: formula.b * spot_parts / formula.atoms(), c: formula.c * spot_parts / formula.atoms() }
}

pub inline fn cell_of(spot: Spot, side: Side) -> Int {
  cells_before((spot.c * side) >> 30, side) + ((spot.b * side) >> 30)
}

// Any entrance leads to some triangle, which is then checked. So a cell that a rough spot has put
// past the end of the grid can take the last one.
pub inline fn entrance_at(entrances: [Link], cell: u32) -> Link {
  claim entrances.has(result)

  entrances[min(Int(cell), entrances.size - 1)]
}

// This is as many triangles as links can stand for.
pub const most_triangles = 1 << 31

pub inline fn Graph.search(self, spot: Spot, is_left_of: fn(Line) -> Bool) -> Size {
  proved require @is_sound(most_triangles)
  claim never panics
  claim terminates
  claim every count: Int {
    if @is_sound(count) { result < count }
  }

  var link = entrance_at(@entrances, u32.wrap(cell_of(spot, @side)))
  while link >= 0 {
    decreases link

    node = @nodes[link]
    link = if is_left_of(node.line) { node.left } else { node.right }
  }

  triangle_at(link)
}

// Collects nodes, and stores equal ones once.
pub data NodeSet { nodes: List<Node> = [], link_by_node: Map<Node, Link> = Map() }

pub fn NodeSet.link_to(edit self, node: Node) -> Link {
  link = @link_by_node.get_or_insert(node, Link(@nodes.size))
  if link == @nodes.size { @nodes.push(node) }
  link
}
