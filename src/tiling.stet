// Checks that some triangles tile the map, in time that grows only with their number. The check
// looks at each triangle and its neighbors, and it's proved that this is enough.
part proofs/tiling

import ./geometry { Formula, Point, Triangle, area, edges_of, line_through, turn }

// Edge k of a triangle runs from its corner k to the next.
pub type Edge = Int where 0 <= it < 3

pub fn next(k: Edge) -> Edge {
  claim never panics

  if k == 2 { 0 } else { k + 1 }
}

// The edge that runs the other way along this one.
pub data Twin { triangle: u32, edge: u8 }

// An edge that's on a side of the map has no twin.
const no_twin = Twin { triangle: u32.max_value(), edge: 3 }

// `twins` is only a proposal until `is_sound` has passed it.
pub data Tiling { formulas: [Formula], triangles: [Triangle], twins: List<[Twin; 3]> }

pub fn Tiling.new(formulas: [Formula], triangles: [Triangle]) -> Tiling {
  claim result.formulas == formulas and result.triangles == triangles

  Tiling { formulas, triangles, twins: find_twins(formulas.size, triangles) }
}

// An edge waits for its twin in a chain at whichever of its ends has fewer triangles. So even the
// chain at the apex of a wide fan stays short.
fn find_twins(corner_count: Size, triangles: [Triangle]) -> List<[Twin; 3]> {
  var crowds = List.filled(corner_count, u32(0))
  for triangle in triangles {
    for corner in triangle { crowds[corner] += 1 }
  }

  var twins = List.filled(triangles.size, [no_twin; 3]), chained = copy twins
  var first_at = List.filled(corner_count, no_twin)
  for position, triangle in triangles {
    for k, (from, to) in edges_of(triangle) {
      own = Twin { triangle: u32(position), edge: u8(k) }
      edit first = first_at[if (crowds[from], from) < (crowds[to], to) { from } else { to }]
      var other = copy first
      while other != no_twin and edges_of(triangles[other.triangle])[other.edge] != (to, from) {
        other = chained[other.triangle][other.edge]
      }

      if other == no_twin {
        chained[position][k] = replace(edit first, own)
      } else {
        (twins[position][k], twins[other.triangle][other.edge]) = (other, own)
      }
    }
  }

  twins
}

// Whether the point is in this counterclockwise triangle, or on its boundary.
pub spec fn holds(formulas: [Formula], triangle: Triangle, point: Point) -> Bool {
  (p, q, r) = (
    point_at(formulas, triangle[0]),
    point_at(formulas, triangle[1]),
    point_at(formulas, triangle[2]),
  )
  area(p, q, r) > 0 and area(p, q, point) >= 0 and area(q, r, point) >= 0 and area(r, p, point) >= 0
}

pub spec fn point_at(formulas: [Formula], position: Int) -> Point {
  if 0 <= position < formulas.size {
    formulas[position].point()
  } else {
    Point { a: 0, b: 0, c: 0 }
  }
}

// Whether every mixture is in one of the triangles.
pub spec fn covers(formulas: [Formula], triangles: [Triangle]) -> Bool {
  opaque

  every mixture: Point {
    if mixture.is_mixture() {
      any triangle in triangles { holds(formulas, triangle, mixture) }
    }
  }
}

// Whether the triangles are counterclockwise, meet edge to edge all the way to the map's sides, and
// lie in a single layer.
pub fn Tiling.is_sound(self) -> Bool {
  claim if result { @is_tiled() }
  claim if result { covers(@formulas, @triangles) }

  if @twins.size != @triangles.size { return false }
  var layers = 0
  for position in 0..@triangles.size {
    invariant every done in 0..position { @is_fitted(done) }
    invariant layers == range_list(0, position).count(done => @surrounds(done, probe()))

    if not @fits(position) { return false }
    layers += Int(@is_around_probe(position))
  }

  if layers != 1 { return false }
  proof tiles_cover_the_map(self)
  true
}

fn Tiling.fits(self, position: Size) -> Bool {
  require position < @triangles.size, @twins.size == @triangles.size
  claim if result { @is_fitted(position) }

  [p, q, r] = @triangles[position]
  turn(@formulas[p], @formulas[q], @formulas[r]) > 0
    and @is_joined(position, 0)
    and @is_joined(position, 1)
    and @is_joined(position, 2)
}

inline fn Tiling.is_joined(self, position: Size, k: Edge) -> Bool {
  require position < @triangles.size, @twins.size == @triangles.size
  claim if result { @is_on_a_side(position, k) or @has_twin(position, k) }
  claim if result and @twins[position][k].edge < 3 { @has_twin(position, k) }

  (from, to) = (@triangles[position][k], @triangles[position][next(k)])
  Twin { triangle, edge } = @twins[position][k]
  if edge >= 3 {
    line = line_through(@formulas[from], @formulas[to])
    return line.a >= 0 and line.b >= 0 and line.c >= 0
  }

  back = @twins[triangle][edge]
  back.triangle == position
    and back.edge == k
    and @triangles[triangle][edge] == to
    and @triangles[triangle][next(edge)] == from
}

// The layers are counted at a point that's on no line through two formulas, since each of its
// amounts is larger than any coefficient times the one before it.
const probe_step = 1 << 29

spec fn probe() -> Point { Point { a: 1, b: probe_step, c: probe_step * probe_step } }

fn Tiling.is_around_probe(self, position: Size) -> Bool {
  require position < @triangles.size
  claim result == @surrounds(position, probe())

  [p, q, r] = @triangles[position]
  has_probe_on_left(@formulas[p], @formulas[q])
    and has_probe_on_left(@formulas[q], @formulas[r])
    and has_probe_on_left(@formulas[r], @formulas[p])
}

inline fn has_probe_on_left(from: Formula, to: Formula) -> Bool {
  claim result == (area(from.point(), to.point(), probe()) > 0)

  line = line_through(from, to)
  (i128(line.c) * probe_step + line.b) * probe_step + line.a > 0
}
