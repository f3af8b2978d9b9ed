// Packs a phase map into bytes, and unpacks it. Every number is little-endian.
//
//   signature   "PHASEMAP", and a u32 for the version, which is 2
//   products    a u32 count. Each has three u16 counts of atoms, a u32 length and a UTF-8 name
//   triangles   a u32 count. Each has three u32 positions of products, in rising order
//   nodes       a u32 count. Each has a line's three i32 coefficients, and its left and right links
//   entrances   a u32 count of the cells along a side of the grid, and a link for each cell, by rows
//   checksum    the CRC-32 of all that's before it
//
// A link is an i32: the position of an earlier node, or -1 minus the position of a triangle.
//
// Version 1 is still read. Its grid is a single cell, and it leaves out the count that says so.

import crc
import cursor { Cursor }
import ./compounds
import ./geometry { Coefficient, Count, Line, formula_of }
import ./graph { Graph, Link, Node, Side, cell_count, triangle_at }
import ./phase_map { PhaseMap, Product }

const signature = "PHASEMAP"
const version = 2

pub table BadIndex | message: Str {
  not_an_index     | "this isn't a phase map index"
  other_version    | "this index is from another version of the program, so compile it again"
  damaged          | "this index is damaged, so compile it again"
}

// Passes the file to `add` in pieces, so that it's never all in memory.
pub fn encode<E>(map: PhaseMap, add: fn([u8]) fails E) fails E {
  var out = Packer { piece: copy signature.bytes }
  out.piece.put_le32(version)

  out.piece.put_le32(u32(map.products.size))
  for product in map.products {
    formula = product.formula
    for count in [formula.a, formula.b, formula.c] { out.piece.put_le16(u16(count)) }
    out.piece.put_le32(u32(product.name.size))
    out.piece.extend(product.name)
    out.pass_if_full(add)
  }

  out.piece.put_le32(u32(map.triangles.size))
  for triangle in map.triangles {
    for corner in triangle { out.piece.put_le32(corner) }
    out.pass_if_full(add)
  }

  out.piece.put_le32(u32(map.graph.nodes.size))
  for node in map.graph.nodes {
    for number in [node.line.a, node.line.b, node.line.c] { out.piece.put_le32(u32.wrap(number)) }
    for link in [node.left, node.right] { out.piece.put_le32(u32.wrap(link)) }
    out.pass_if_full(add)
  }

  out.piece.put_le32(u32(map.graph.side))
  for link in map.graph.entrances {
    out.piece.put_le32(u32.wrap(link))
    out.pass_if_full(add)
  }

  out.piece.put_le32(crc.crc32(out.checksum, out.piece))
  add(out.piece)
}

// `checksum` covers the pieces before this one.
data Packer { piece: List<u8>, checksum: u32 = 0 }

inline fn Packer.pass_if_full<E>(edit self, add: fn([u8]) fails E) fails E {
  if @piece.size < 1 << 16 { return }
  @checksum = crc.crc32(@checksum, @piece)
  add(@piece)
  @piece.clear()
}

pub fn decode(file: [u8]) -> PhaseMap fails BadIndex {
  claim never panics

  if not file.starts_with(signature) { fail :not_an_index }
  start = signature.size + 4
  end = file.size - 4
  if end < start { fail :damaged }
  file_version = file.load_le32(signature.size)
  if not (1 <= file_version <= version) { fail :other_version }
  if file.load_le32(end) != crc.crc32(0, file[..end]) { fail :damaged }
  read_map(file[start..end], file_version) catch _ { fail :damaged }
}

// The checksum catches accidents. This also makes sure that every search ends, and that it stays
// inside the lists. A list gets no more room than the file could fill, whatever its count says.
fn read_map(body: [u8], file_version: u32) -> PhaseMap {
  var input = cursor.new(body)
  var products = List<Product>(), triangles = List<[u32; 3]>(), nodes = List<Node>()
  for _ in 0..read_count(edit input, 11, edit products) { products.push(read_product(edit input)) }

  for _ in 0..read_count(edit input, 12, edit triangles) {
    corners = [input.le32(), input.le32(), input.le32()]
    if not (corners[0] < corners[1] < corners[2] < products.size) { fail BadIndex.damaged }
    triangles.push(corners)
  }

  for _ in 0..read_count(edit input, 20, edit nodes) {
    line = read_line(edit input)
    left = read_link(edit input, nodes.size, triangles.size)
    right = read_link(edit input, nodes.size, triangles.size)
    nodes.push(Node { line, left, right })
  }

  side = Side.of(if file_version == 1 { 1 } else { input.le32() }) else fail BadIndex.damaged
  var entrances = List<Link>()
  entrances.reserve_exact(min(cell_count(side), input.remaining() / 4))
  for _ in 0..cell_count(side) {
    entrances.push(read_link(edit input, nodes.size, triangles.size))
  }

  if not input.is_at_end() { fail BadIndex.damaged }
  PhaseMap { products, triangles, graph: Graph { nodes, side, entrances } }
}

// Reads how many items follow, which each take at least `item_size` bytes, and makes room for them.
fn read_count<T>(edit input: Cursor, item_size: Size, edit list: List<T>) -> u32 {
  require item_size > 0

  count = input.le32()
  if count > input.remaining() / item_size { fail BadIndex.damaged }
  list.reserve_exact(count)
  count
}

fn read_product(edit input: Cursor) -> Product {
  (some(a), some(b), some(c)) = (
    Count.of(input.le16()),
    Count.of(input.le16()),
    Count.of(input.le16()),
  ) else fail BadIndex.damaged
  formula = formula_of(a, b, c) else fail BadIndex.damaged
  name_size = input.le32()
  name = compounds.parse_name(input.bytes(name_size)) else fail BadIndex.damaged
  Product { name, formula }
}

fn read_line(edit input: Cursor) -> Line {
  Line {
    a: read_coefficient(edit input),
    b: read_coefficient(edit input),
    c: read_coefficient(edit input),
  }
}

fn read_coefficient(edit input: Cursor) -> Coefficient {
  Coefficient.of(i32.wrap(input.le32())) else fail BadIndex.damaged
}

fn read_link(edit input: Cursor, node_count: Size, triangle_count: Size) -> Link {
  link = i32.wrap(input.le32())
  is_in_range = if link >= 0 { link < node_count } else { triangle_at(link) < triangle_count }
  if not is_in_range { fail BadIndex.damaged }
  link
}
