import codec
import ./graph
import ./samples { Sample, bowl, with_pure_elements }

const small_list = "A 1 0 0 0\nB 0 1 0 0\nC 0 0 1 0\nX 1 2 0 -1"

fn bytes_of(map: PhaseMap, list: [u8] = small_list) -> List<u8> {
  var file = List<u8>()
  encode(map, list, piece => file.extend(piece))
  file
}

fn small_map() -> PhaseMap { phase_map.compile(compounds.parse(small_list)) }

fn hand_made_map() -> PhaseMap {
  PhaseMap {
    ..small_map(),
    triangles: [[0, 2, 3], [1, 2, 3]],
    graph: Graph {
      nodes: [Node { line: Line { a: 2, b: -1, c: 0 }, left: -1, right: -2 }],
      side: 1,
      entrances: [0],
    },
  }
}

test "the format, worked by hand" {
  map = hand_made_map()
  lists = """
    04000000 010000000000 01000000 41  000001000000 01000000 42
             000000000100 01000000 43  010002000000 01000000 58
    02000000 00000000 02000000 03000000  01000000 02000000 03000000
    01000000 02000000 ffffffff 00000000 ffffffff feffffff
    """
  grid = "01000000 00000000"
  expect bytes_of(map, "A 1")
    == file_from_hex("50484153454d4150 03000000 {lists} {grid} 0300000000000000 412031")

  earlier = Index { map, compounds: none }
  expect decode(file_from_hex("50484153454d4150 02000000 {lists} {grid}")) == earlier
  expect decode(file_from_hex("50484153454d4150 01000000 {lists} 00000000")) == earlier
}

fn file_from_hex(fields: Str) -> List<u8> {
  with_checksum(codec.from_hex(fields.words().list().join("")) else panic("that's hex"))
}

fn with_checksum(body: [u8]) -> List<u8> { concat([body, crc.crc32(0, body).le_bytes()]) }

test "decoding undoes encoding" (samples: List<Sample>, list: List<u8>) {
  map = phase_map.compile(with_pure_elements(samples))
  expect decode(bytes_of(map, list)) == Index { map, compounds: list }
}

test "decoding undoes encoding for a file of several pieces" {
  map = phase_map.compile(bowl(20, 0, 0))
  expect bytes_of(map).size > 1 << 17
    and decode(bytes_of(map)) == Index { map, compounds: small_list }
}

fn refusal(file: [u8]) -> BadIndex? {
  _ = decode(file) catch reason { return reason }
  none
}

test "a file that's cut short, made longer or has a bit flipped is refused" {
  file = bytes_of(small_map())
  expect decode(concat([file, [u8(0)]])) fails :damaged
  for at in 0..file.size {
    expect refusal(file[..at]) == if at < 8 { :not_an_index } else { :damaged }
    for bit in 0..8 {
      var changed = copy file
      changed[at] ^= u8(1) << bit
      is_known_version = 1 <= changed.load_le32(8) <= 3
      expect refusal(changed)
        == if at < 8 { :not_an_index } else if is_known_version { :damaged } else { :other_version }
    }
  }
}

test "a right checksum doesn't excuse a loop or a position that's out of range" {
  var map = small_map()
  match each(0..5) {
    0 => map.graph.nodes[0].left = 0
    1 => map.graph.nodes[0].right = -3
    2 => map.graph.entrances[5] = Link(map.graph.nodes.size)
    3 => map.triangles[0][2] = 4
    else => map.triangles[0][0] = map.triangles[0][1]
  }

  expect decode(bytes_of(map)) fails :damaged
}

test "a right checksum doesn't excuse a list of compounds that isn't as long as it says" {
  file = bytes_of(small_map())
  body = file[..file.size - 4]
  expect decode(with_checksum(body[..body.size - 1])) fails :damaged
  expect decode(with_checksum(concat([body, "5"]))) fails :damaged
}

test "a forged file is refused, or every search of it reaches a triangle" (at: u16, byte: u8) {
  file = bytes_of(phase_map.compile(bowl(3, 0, 0)))
  var body = copy file[..file.size - 4]
  body[Int(at) % body.size] = byte
  map = decode(with_checksum(body)).map catch _ { return }
  for point in geometry.pure_elements {
    spot = graph.Spot { b: point.b * graph.spot_parts, c: point.c * graph.spot_parts }
    triangle = map.triangles[map.graph.search(spot, line => line.side(point) > 0)]
    expect triangle.all(corner => corner < map.products.size)
  }
}
