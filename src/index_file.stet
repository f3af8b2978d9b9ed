// Packs a phase map and its list of compounds into bytes, and unpacks them. Every number is
// little-endian.
//
//   signature   "PHASEMAP", and a u32 for the version, which is 3
//   products    a u32 count. Each has three u16 counts of atoms, a u32 length and a UTF-8 name
//   triangles   a u32 count. Each has three u32 positions of products, in rising order
//   nodes       a u32 count. Each has a line's three i32 coefficients, and its left and right links
//   entrances   a u32 count of the cells along a side of the grid, and a link for each cell, by rows
//   compounds   a u64 length, and the text of the list that was compiled
//   checksum    the CRC-32 of all that's before it
//
// A link is an i32: the position of an earlier node, or -1 minus the position of a triangle.
//
// Earlier versions are still read, and have no compounds. In version 1 the grid is a single cell,
// and the count that says so is left out.

part proofs/index_file

import crc
import cursor { Cursor }
import ./compounds
import ./geometry { Coefficient, Count, Line, formula_of }
import ./graph { Graph, Link, Node, Side, cell_count, triangle_at }
import ./phase_map { Corners, PhaseMap, Product }

pub const signature = "PHASEMAP"
const version = 3

pub table BadIndex | message: Str {
  not_an_index     | "this isn't a phase map index"
  other_version    | "this index is from another version of the program, so compile it again"
  no_compounds     | "this index is from before energies were kept, so compile it again"
  damaged          | "this index is damaged, so compile it again"
}

// The compounds are kept as they were written, so no digit is lost and a plain `find` has none to
// convert.
pub data Index { map: PhaseMap, compounds: [u8]? }

// Passes the file to `add` in pieces, so that the graph is never in memory twice.
pub fn encode<E>(map: PhaseMap, list: [u8], add: fn([u8]) fails E) fails E {
  head = head_of(map)
  add(head)

  var out = Packer { piece: [], checksum: crc.crc32(0, head) }
  out.piece.put_le32(u32(map.graph.nodes.size))
  for node in map.graph.nodes {
    for number in [node.line.a, node.line.b, node.line.c] { out.piece.put_le32(u32.wrap(number)) }
    for link in [node.left, node.right] { out.piece.put_le32(u32.wrap(link)) }
    out.pass_if_full(add)
  }

  out.piece.put_le32(u32(map.graph.side))
  for link in map.graph.entrances {
    out.piece.put_le32(u32.wrap(link))
    out.pass_if_full(add)
  }

  out.piece.put_le64(u64(list.size))
  add(out.piece)
  add(list)
  add(crc.crc32(crc.crc32(out.checksum, out.piece), list).le_bytes())
}

// Returns the start of the file, up to the graph. What's true of the answers rests on this part
// alone.
pub fn head_of(map: PhaseMap) -> List<u8> {
  claim are_countable(map.products, map.triangles)
  claim result
    == signature
      + word_bytes(version)
      + products_bytes(map.products)
      + triangles_bytes(map.triangles)

  var out = copy signature.bytes
  put_word(edit out, version)
  put_products(edit out, map.products)
  put_triangles(edit out, map.triangles)
  out
}

// An index that opens has the names, formulas and triangles that were saved in it.
pub proof fn reads_back(map: PhaseMap, file: [u8], list: [compounds.Compound]) {
  require head_of(map) returns _,
    head_of(map).is_prefix_of(file),
    head_of(map).size + 4 <= file.size
  claim if decode(file) returns opened {
    opened.map.products == map.products
      and opened.map.triangles == map.triangles
      and opened.map.has_no_gap() == map.has_no_gap()
      and opened.map.is_lowest_for(list) == map.is_lowest_for(list)
  }
}

inline fn put_word(edit out: List<u8>, word: u32) {
  claim out == old out + word_bytes(word)

  out.put_le32(word)
}

fn put_products(edit out: List<u8>, products: [Product]) {
  claim are_countable(products, []) and out == old out + products_bytes(products)

  put_word(edit out, u32(products.size))
  for done, product in products {
    invariant out == old out + word_bytes(products.size) + products[..done].flat_map(product_bytes)

    put_product(edit out, product)
  }
}

fn put_product(edit out: List<u8>, product: Product) {
  claim product.name.size <= u32.max_value() and out == old out + product_bytes(product)

  formula = product.formula
  for count in [formula.a, formula.b, formula.c] { out.put_le16(u16(count)) }
  put_word(edit out, u32(product.name.size))
  out.extend(product.name)
}

fn put_triangles(edit out: List<u8>, triangles: [Corners]) {
  claim are_countable([], triangles) and out == old out + triangles_bytes(triangles)

  put_word(edit out, u32(triangles.size))
  for done, triangle in triangles {
    invariant out
      == old out + word_bytes(triangles.size) + triangles[..done].flat_map(triangle_bytes)

    for corner in triangle { put_word(edit out, corner) }
  }
}

// `checksum` covers the pieces before this one.
data Packer { piece: List<u8>, checksum: u32 }

inline fn Packer.pass_if_full<E>(edit self, add: fn([u8]) fails E) fails E {
  if @piece.size < 1 << 16 { return }
  @checksum = crc.crc32(@checksum, @piece)
  add(@piece)
  @piece.clear()
}

pub fn decode(file: [u8]) -> Index fails BadIndex {
  claim never panics
  claim if succeeds { result.map.is_sound() }
  claim every map: PhaseMap {
    if succeeds and starts_with_lists(file[signature.size + 4..file.size - 4], map) {
      result.map.products == map.products and result.map.triangles == map.triangles
    }
  }

  if not file.starts_with(signature) { fail :not_an_index }
  start = signature.size + 4
  end = file.size - 4
  if end < start { fail :damaged }
  file_version = file.load_le32(signature.size)
  if not (1 <= file_version <= version) { fail :other_version }
  if file.load_le32(end) != crc.crc32(0, file[..end]) { fail :damaged }
  read_index(file[start..end], file_version) catch _ { fail :damaged }
}

// The checksum catches accidents. This also makes sure that every search ends, and that it stays
// inside the lists. A list gets no more room than the file could fill, whatever its count says.
fn read_index(body: [u8], file_version: u32) -> Index {
  claim if succeeds { result.map.is_sound() }
  claim every map: PhaseMap {
    if succeeds and starts_with_lists(body, map) {
      result.map.products == map.products and result.map.triangles == map.triangles
    }
  }

  var input = cursor.new(body)
  products = read_products(edit input)
  triangles = read_triangles(edit input, products.size)
  nodes = read_nodes(edit input, triangles.size)
  side = Side.of(if file_version == 1 { 1 } else { input.le32() }) else fail BadIndex.damaged
  entrances = read_entrances(edit input, u32(cell_count(side)), nodes.size, triangles.size)
  list: [u8]? = if file_version < 3 { none } else { read_compounds(edit input) }
  if not input.is_at_end() { fail BadIndex.damaged }
  map = PhaseMap { products, triangles, graph: Graph { nodes, side, entrances } }
  Index { map, compounds: list }
}

fn read_products(edit input: Cursor) -> List<Product> {
  claim every saved: List<Product> {
    if succeeds
        and are_countable(saved, [])
        and (old input.rest).starts_with(products_bytes(saved)) {
      result == saved and old input.rest == products_bytes(saved) + input.rest
    }
  }

  var products = List<Product>()
  count = read_count(edit input, 11, edit products)
  for done in 0..Int(count) {
    invariant every saved: List<Product> {
      if are_countable(saved, []) and (old input.rest).starts_with(products_bytes(saved)) {
        count == saved.size
          and products == saved[..done]
          and old input.rest
            == word_bytes(count) + saved[..done].flat_map(product_bytes) + input.rest
      }
    }

    products.push(read_product(edit input))
  }

  products
}

fn read_triangles(edit input: Cursor, product_count: Size) -> List<Corners> {
  claim if succeeds {
    every triangle in result { triangle[0] < triangle[1] < triangle[2] < product_count }
  }

  claim every saved: List<Corners> {
    if succeeds
        and are_countable([], saved)
        and (old input.rest).starts_with(triangles_bytes(saved)) {
      result == saved
    }
  }

  var triangles = List<Corners>()
  count = read_count(edit input, 12, edit triangles)
  for done in 0..Int(count) {
    invariant every saved: List<Corners> {
      if are_countable([], saved) and (old input.rest).starts_with(triangles_bytes(saved)) {
        count == saved.size
          and triangles == saved[..done]
          and old input.rest
            == word_bytes(count) + saved[..done].flat_map(triangle_bytes) + input.rest
      }
    }

    corners = read_triangle(edit input)
    if not (corners[0] < corners[1] < corners[2] < product_count) { fail BadIndex.damaged }
    triangles.push(corners)
  }

  triangles
}

inline fn read_triangle(edit input: Cursor) -> Corners {
  claim every saved: Corners {
    if succeeds and (old input.rest).starts_with(triangle_bytes(saved)) {
      result == saved and old input.rest == triangle_bytes(saved) + input.rest
    }
  }

  [read_word(edit input), read_word(edit input), read_word(edit input)]
}

inline fn read_word(edit input: Cursor) -> u32 {
  claim input.rest.size <= old input.rest.size
  claim every saved: u32 {
    if succeeds and (old input.rest).starts_with(word_bytes(saved)) {
      result == saved and old input.rest == word_bytes(saved) + input.rest
    }
  }

  input.le32()
}

fn read_nodes(edit input: Cursor, triangle_count: Size) -> List<Node> {
  claim if succeeds {
    every position, node in result { node.leads_on(position, triangle_count) }
  }

  var nodes = List<Node>()
  for _ in 0..read_count(edit input, 20, edit nodes) {
    line = read_line(edit input)
    left = read_link(edit input, nodes.size, triangle_count)
    right = read_link(edit input, nodes.size, triangle_count)
    nodes.push(Node { line, left, right })
  }

  nodes
}

fn read_entrances(
  edit input: Cursor,
  count: u32,
  node_count: Size,
  triangle_count: Size,
) -> List<Link> {
  claim if succeeds {
    result.size == count
      and every link in result { graph.is_link(link, node_count, triangle_count) }
  }

  var entrances = List<Link>()
  entrances.reserve_exact(min(Int(count), input.remaining() / 4))
  for _ in 0..count {
    entrances.push(read_link(edit input, node_count, triangle_count))
  }

  entrances
}

fn read_compounds(edit input: Cursor) -> [u8] {
  size = Size.of(input.le64()) else fail BadIndex.damaged
  input.bytes(size)
}

// Reads how many items follow, which each take at least `item_size` bytes, and makes room for them.
fn read_count<T>(edit input: Cursor, item_size: Size, edit list: List<T>) -> u32 {
  require item_size > 0

  count = read_word(edit input)
  if count > input.remaining() / item_size { fail BadIndex.damaged }
  list.reserve_exact(count)
  count
}

fn read_product(edit input: Cursor) -> Product {
  claim every saved: Product {
    if succeeds
        and saved.name.size <= u32.max_value()
        and (old input.rest).starts_with(product_bytes(saved)) {
      result == saved and old input.rest == product_bytes(saved) + input.rest
    }
  }

  formula = formula_of(read_atoms(edit input), read_atoms(edit input), read_atoms(edit input))
    else fail BadIndex.damaged
  name_size = read_word(edit input)
  name = compounds.parse_name(input.bytes(name_size)) else fail BadIndex.damaged
  Product { name, formula }
}

fn read_atoms(edit input: Cursor) -> Count {
  claim every saved: Count {
    if succeeds and (old input.rest).starts_with(count_bytes(saved)) {
      result == saved and old input.rest == count_bytes(saved) + input.rest
    }
  }

  Count.of(input.le16()) else fail BadIndex.damaged
}

fn read_line(edit input: Cursor) -> Line {
  Line {
    a: read_coefficient(edit input),
    b: read_coefficient(edit input),
    c: read_coefficient(edit input),
  }
}

fn read_coefficient(edit input: Cursor) -> Coefficient {
  Coefficient.of(i32.wrap(input.le32())) else fail BadIndex.damaged
}

fn read_link(edit input: Cursor, node_count: Size, triangle_count: Size) -> Link {
  link = i32.wrap(input.le32())
  is_in_range = if link >= 0 { link < node_count } else { triangle_at(link) < triangle_count }
  if not is_in_range { fail BadIndex.damaged }
  link
}
