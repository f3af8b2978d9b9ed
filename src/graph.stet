// A search graph of line-side tests, which leads from a mixture to a triangle that holds it.
import ./geometry { Line }

// A link that isn't negative is the position of a node. The others stand for triangles.
pub type Link = i32

pub fn link_to_triangle(triangle: Size) -> Link { Link(-1 - triangle) }

pub fn triangle_at(link: Link) -> Size {
  require link < 0

  -1 - Int(link)
}

// A mixture that's exactly on the line may take either link. It's then on the edge of whichever
// triangle it reaches, and the triangles on both sides of an edge give the same answer.
pub data Node { line: Line, left: Link, right: Link }

// A node links only to earlier ones, so every search ends.
pub data Graph { nodes: List<Node>, root: Link }

pub inline fn Graph.search(self, is_left_of: fn(Line) -> Bool) -> Size {
  var link = @root
  while link >= 0 {
    node = @nodes[link]
    link = if is_left_of(node.line) { node.left } else { node.right }
  }

  triangle_at(link)
}
