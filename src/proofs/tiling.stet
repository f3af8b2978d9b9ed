part of tiling

// The idea is to follow a straight route from one point to another. It leaves a triangle only to
// enter its neighbor, so as many layers lie over its end as over its start. The points are first
// nudged off every edge's line.

pub spec fn Tiling.corner(self, position: Int, k: Edge) -> Point {
  if 0 <= position < @triangles.size {
    point_at(@formulas, @triangles[position][k])
  } else {
    point_at([], 0)
  }
}

// This is positive if the point is on the inner side of the triangle's edge k.
pub spec fn Tiling.side(self, position: Int, k: Edge, point: Point) -> Int {
  area(@corner(position, k), @corner(position, next(k)), point)
}

pub spec fn Tiling.surrounds(self, position: Int, point: Point) -> Bool {
  @side(position, 0, point) > 0 and @side(position, 1, point) > 0 and @side(position, 2, point) > 0
}

pub spec fn Tiling.twin(self, position: Int, k: Edge) -> Twin {
  if 0 <= position < @twins.size { @twins[position][k] } else { no_twin }
}

spec fn Tiling.is_on_a_side(self, position: Int, k: Edge) -> Bool {
  (p, q) = (@corner(position, k), @corner(position, next(k)))
  p.b * q.c - p.c * q.b >= 0 and p.c * q.a - p.a * q.c >= 0 and p.a * q.b - p.b * q.a >= 0
}

pub spec fn Tiling.has_twin(self, position: Int, k: Edge) -> Bool {
  Twin { triangle, edge } = @twin(position, k)
  0 <= position < @triangles.size
    and triangle < @triangles.size
    and edge < 3
    and @twin(triangle, edge).triangle == position
    and @twin(triangle, edge).edge == k
    and @triangles[triangle][edge] == @triangles[position][next(k)]
    and @triangles[triangle][next(edge)] == @triangles[position][k]
}

pub spec fn Tiling.is_fitted(self, position: Int) -> Bool {
  opaque

  0 <= position < @triangles.size
    and (every k in 0..3 { @triangles[position][k] < @formulas.size })
    and area(@corner(position, 0), @corner(position, 1), @corner(position, 2)) > 0
    and every k in 0..3 { @is_on_a_side(position, k) or @has_twin(position, k) }
}

pub spec fn Tiling.all(self) -> [Int] { range_list(0, @triangles.size) }

pub spec fn Tiling.layers(self, chosen: [Int], point: Point) -> Int {
  chosen.count(position => @surrounds(position, point))
}

pub spec fn Tiling.is_tiled(self) -> Bool {
  (every position in 0..@triangles.size { @is_fitted(position) }) and @layers(@all(), probe()) == 1
}

// Whether the point is a mixture that's on no edge's line.
pub spec fn Tiling.is_clear(self, point: Point) -> Bool {
  point.is_mixture() and every position in 0..@triangles.size { @is_clear_of(position, point) }
}

pub spec fn Tiling.is_clear_of(self, position: Int, point: Point) -> Bool {
  opaque

  @side(position, 0, point) != 0
    and @side(position, 1, point) != 0
    and @side(position, 2, point) != 0
}

// Returns a point that's so close to the first, in the direction of the second, that no line
// through two formulas lies between.
pub spec fn nudged(point: Point, toward: Point) -> Point {
  opaque

  claim if point.is_mixture() and toward.is_mixture() { result.is_mixture() }

  times = 100_000_000 * toward.total() + 1
  Point {
    a: times * point.a + toward.a,
    b: times * point.b + toward.b,
    c: times * point.c + toward.c,
  }
}

proof fn nudging_a_line(from: Formula, to: Formula, point: Point, toward: Point) {
  require toward.is_mixture()

  spec before = area(from.point(), to.point(), point)
  spec after = area(from.point(), to.point(), nudged(point, toward))
  claim if before > 0 {
    after > 0
  } else if before < 0 {
    after < 0
  } else {
    after == area(from.point(), to.point(), toward)
  }

  line = line_through(from, to)
  shift = area(from.point(), to.point(), toward)
  side_is_bounded(line.a, line.b, line.c, toward)
  prove after == (100_000_000 * toward.total() + 1) * before + shift
  larger_term_decides(100_000_000 * toward.total() + 1, before, shift)
}

proof fn side_is_bounded(a: Int, b: Int, c: Int, point: Point) {
  require a.abs() <= 100_000_000, b.abs() <= 100_000_000, c.abs() <= 100_000_000, point.is_mixture()
  claim (a * point.a + b * point.b + c * point.c).abs() <= 100_000_000 * point.total()
}

proof fn larger_term_decides(times: Int, before: Int, shift: Int) {
  require shift.abs() < times
  claim if before > 0 { times * before + shift > 0 }
  claim if before < 0 { times * before + shift < 0 }
}

// A nudge keeps a point on its side of an edge, and decides the side of one that's on its line.
pub proof fn nudging(tiling: Tiling, position: Int, k: Edge, point: Point, toward: Point) {
  require tiling.is_fitted(position), toward.is_mixture()

  spec before = tiling.side(position, k, point)
  spec after = tiling.side(position, k, nudged(point, toward))
  claim if before > 0 {
    after > 0
  } else if before < 0 {
    after < 0
  } else {
    after == tiling.side(position, k, toward)
  }

  triangle = tiling.triangles[position]
  nudging_a_line(tiling.formulas[triangle[k]], tiling.formulas[triangle[next(k)]], point, toward)
}

proof fn nudging_clears(tiling: Tiling, point: Point, toward: Point) {
  require tiling.is_tiled(), point.is_mixture(), tiling.is_clear(toward)
  claim tiling.is_clear(nudged(point, toward))

  prove every position in 0..tiling.triangles.size {
    tiling.is_clear_of(position, nudged(point, toward))
  } by {
    // Each edge is cleared in the same way.
    nudging(tiling, position, 0, point, toward)
    nudging(tiling, position, 1, point, toward)
    nudging(tiling, position, 2, point, toward)
  }
}

proof fn probe_is_off_a_line(from: Formula, to: Formula, third: Point) {
  require area(from.point(), to.point(), third) != 0
  claim area(from.point(), to.point(), probe()) != 0

  line = line_through(from, to)
  prove area(from.point(), to.point(), third)
    == line.a * third.a + line.b * third.b + line.c * third.c
}

proof fn probe_is_clear(tiling: Tiling) {
  require tiling.is_tiled()
  claim tiling.is_clear(probe())

  prove every position in 0..tiling.triangles.size { tiling.is_clear_of(position, probe()) } by {
    prove tiling.is_fitted(position)
    [i, j, k] = tiling.triangles[position]
    (p, q, r) = (tiling.formulas[i], tiling.formulas[j], tiling.formulas[k])
    geometry.rotating_keeps_area(p.point(), q.point(), r.point())
    probe_is_off_a_line(p, q, r.point())
    probe_is_off_a_line(q, r, p.point())
    probe_is_off_a_line(r, p, q.point())
  }
}

// A straight route. A corner that's exactly on it counts as being to its right.
pub spec data Route { start: Point, end: Point }

pub spec fn Tiling.is_left(self, position: Int, k: Edge, route: Route) -> Bool {
  area(route.start, route.end, @corner(position, k)) > 0
}

pub spec fn Tiling.leaves_by(self, position: Int, k: Edge, route: Route) -> Bool {
  @side(position, k, route.start) > 0
    and @side(position, k, route.end) < 0
    and not @is_left(position, k, route)
    and @is_left(position, next(k), route)
}

spec fn Tiling.enters_by(self, position: Int, k: Edge, route: Route) -> Bool {
  @side(position, k, route.start) < 0
    and @side(position, k, route.end) > 0
    and @is_left(position, k, route)
    and not @is_left(position, next(k), route)
}

pub spec fn Tiling.leaves(self, position: Int, route: Route) -> Bool {
  opaque

  @leaves_by(position, 0, route) or @leaves_by(position, 1, route) or @leaves_by(position, 2, route)
}

spec fn Tiling.enters(self, position: Int, route: Route) -> Bool {
  opaque

  @enters_by(position, 0, route) or @enters_by(position, 1, route) or @enters_by(position, 2, route)
}

pub spec fn Tiling.exit(self, position: Int, route: Route) -> Edge {
  opaque

  claim if @leaves(position, route) { @leaves_by(position, result, route) }

  if @leaves_by(position, 0, route) { 0 } else if @leaves_by(position, 1, route) { 1 } else { 2 }
}

// The triangle that the route goes on to.
pub spec fn Tiling.after(self, position: Int, route: Route) -> Int {
  @twin(position, @exit(position, route)).triangle
}

// The triangle that it came from.
spec fn Tiling.before(self, position: Int, route: Route) -> Int {
  opaque

  k = if @enters_by(position, 0, route) {
    0
  } else if @enters_by(position, 1, route) {
    1
  } else {
    2
  }

  @twin(position, k).triangle
}

pub proof fn leaving_is_entering(tiling: Tiling, position: Int, route: Route) {
  require tiling.is_fitted(position), route.end.is_mixture(), tiling.leaves(position, route)
  claim tiling.has_twin(position, tiling.exit(position, route))
  claim tiling.enters(tiling.after(position, route), route)
  claim tiling.before(tiling.after(position, route), route) == position

  k = tiling.exit(position, route)
  (p, q) = (tiling.corner(position, k), tiling.corner(position, next(k)))
  prove not tiling.is_on_a_side(position, k)
  prove tiling.has_twin(position, k)
  Twin { triangle, edge } = tiling.twin(position, k)
  prove area(q, p, route.start) == -area(p, q, route.start)
    and area(q, p, route.end) == -area(p, q, route.end)
  prove tiling.enters_by(triangle, edge, route)
  one_way_in(tiling, triangle, edge, route)
}

proof fn one_way_in(tiling: Tiling, position: Int, k: Edge, route: Route) {
  require tiling.enters_by(position, k, route)
  claim tiling.enters(position, route)
  claim tiling.before(position, route) == tiling.twin(position, k).triangle
}

// A route that starts in a triangle or enters it has to end there or leave it.
proof fn through_a_triangle(tiling: Tiling, position: Int, route: Route) {
  require tiling.is_fitted(position), route.start.is_mixture(), route.end.is_mixture()
  require tiling.is_clear_of(position, route.start), tiling.is_clear_of(position, route.end)
  claim Int(tiling.surrounds(position, route.start)) + Int(tiling.enters(position, route))
    == Int(tiling.surrounds(position, route.end)) + Int(tiling.leaves(position, route))

  (p, q, r) = (tiling.corner(position, 0), tiling.corner(position, 1), tiling.corner(position, 2))
  Route { start, end } = route
  inside_some_edge(p, q, r, start)
  inside_some_edge(p, q, r, end)
  corner_and_route(p, q, r, route)
  corner_and_route(q, r, p, route)
  corner_and_route(r, p, q, route)
  signs_balance(
    (area(p, q, start), area(q, r, start), area(r, p, start)),
    (area(p, q, end), area(q, r, end), area(r, p, end)),
    (area(start, end, p) > 0, area(start, end, q) > 0, area(start, end, r) > 0),
  )
}

proof fn inside_some_edge(p: Point, q: Point, r: Point, point: Point) {
  require area(p, q, r) > 0, p.total() > 0, q.total() > 0, r.total() > 0, point.total() > 0
  claim area(p, q, point) > 0 or area(q, r, point) > 0 or area(r, p, point) > 0

  prove area(p, q, point) * r.total()
      + area(q, r, point) * p.total()
      + area(r, p, point) * q.total()
    == area(p, q, r) * point.total()
}

// Which side of the route a corner is on follows from how the route's ends lie to the corner's
// edges.
proof fn corner_and_route(p: Point, q: Point, r: Point, route: Route) {
  require area(p, q, r) > 0
  claim (area(route.start, route.end, p) > 0)
    == (area(r, p, route.start) * area(p, q, route.end)
      > area(p, q, route.start) * area(r, p, route.end))

  prove area(route.start, route.end, p) * area(p, q, r)
    == area(r, p, route.start) * area(p, q, route.end)
      - area(p, q, route.start) * area(r, p, route.end)
}

// `x` and `y` are the sides of a route's start and end to the three edges.
proof fn signs_balance(x: (Int, Int, Int), y: (Int, Int, Int), left: (Bool, Bool, Bool)) {
  require x.0 != 0, x.1 != 0, x.2 != 0, y.0 != 0, y.1 != 0, y.2 != 0
  require x.0 > 0 or x.1 > 0 or x.2 > 0, y.0 > 0 or y.1 > 0 or y.2 > 0
  require left.0 == (x.2 * y.0 > x.0 * y.2),
    left.1 == (x.0 * y.1 > x.1 * y.0),
    left.2 == (x.1 * y.2 > x.2 * y.1)

  spec enters = (x.0 < 0 < y.0 and left.0 and not left.1)
    or (x.1 < 0 < y.1 and left.1 and not left.2)
    or (x.2 < 0 < y.2 and left.2 and not left.0)
  spec leaves = (y.0 < 0 < x.0 and not left.0 and left.1)
    or (y.1 < 0 < x.1 and not left.1 and left.2)
    or (y.2 < 0 < x.2 and not left.2 and left.0)
  claim Int(x.0 > 0 and x.1 > 0 and x.2 > 0) + Int(enters)
    == Int(y.0 > 0 and y.1 > 0 and y.2 > 0) + Int(leaves)

  // `c` is the cross product of the route's ends, so it's at a right angle to both. That rules out
  // the patterns of signs in which the counts would differ.
  c = (x.2 * y.0 - x.0 * y.2, x.0 * y.1 - x.1 * y.0, x.1 * y.2 - x.2 * y.1)
  prove x.1 * c.0 + x.2 * c.1 + x.0 * c.2 == 0 and y.1 * c.0 + y.2 * c.1 + y.0 * c.2 == 0
  signs_multiply(x.1, c.0)
}

proof fn signs_multiply(x: Int, y: Int) {
  claim (x * y > 0) == ((x > 0 and y > 0) or (x < 0 and y < 0))
  claim (x * y < 0) == ((x > 0 and y < 0) or (x < 0 and y > 0))
}

proof fn through_the_triangles(tiling: Tiling, chosen: [Int], route: Route) {
  require tiling.is_tiled(), tiling.is_clear(route.start), tiling.is_clear(route.end)
  require every position in chosen { 0 <= position < tiling.triangles.size }
  claim tiling.layers(chosen, route.start)
      + chosen.count(position => tiling.enters(position, route))
    == tiling.layers(chosen, route.end) + chosen.count(position => tiling.leaves(position, route))

  if chosen.last() is some(last) {
    through_the_triangles(tiling, chosen[..chosen.size - 1], route)
    through_a_triangle(tiling, last, route)
  }
}

// If the route only leaves a chosen triangle for another, no fewer of them lie over its end than
// over its start.
proof fn layers_carry_on(tiling: Tiling, chosen: [Int], route: Route) {
  require tiling.is_tiled(), tiling.is_clear(route.start), tiling.is_clear(route.end)
  require chosen.all_distinct(position => position)
  require every position in chosen { 0 <= position < tiling.triangles.size }
  require every position in chosen {
    if tiling.leaves(position, route) { chosen.has(tiling.after(position, route)) }
  }

  claim tiling.layers(chosen, route.end) >= tiling.layers(chosen, route.start)

  left = chosen.filter(position => tiling.leaves(position, route))
  entered = chosen.filter(position => tiling.enters(position, route))
  prove every position in left {
    entered.has(tiling.after(position, route))
      and tiling.before(tiling.after(position, route), route) == position
  } by {
    leaving_is_entering(tiling, position, route)
  }

  prove left.all_distinct(position => position)
  pigeonhole(left, position => tiling.after(position, route), entered)
  through_the_triangles(tiling, chosen, route)
}

proof fn all_layers_carry_on(tiling: Tiling, route: Route) {
  require tiling.is_tiled(), tiling.is_clear(route.start), tiling.is_clear(route.end)
  claim tiling.layers(tiling.all(), route.end) >= tiling.layers(tiling.all(), route.start)

  prove every position in tiling.all() {
    if tiling.leaves(position, route) { tiling.all().has(tiling.after(position, route)) }
  } by {
    leaving_is_entering(tiling, position, route)
    prove tiling.all()[tiling.after(position, route)] == tiling.after(position, route)
  }

  layers_carry_on(tiling, tiling.all(), route)
}

// The triangles leave no gap, and don't overlap.
proof fn there_is_one_layer(tiling: Tiling, point: Point) {
  require tiling.is_tiled(), tiling.is_clear(point)
  claim tiling.layers(tiling.all(), point) == 1

  probe_is_clear(tiling)
  all_layers_carry_on(tiling, Route { start: probe(), end: point })
  all_layers_carry_on(tiling, Route { start: point, end: probe() })
}

proof fn a_tile_holds(tiling: Tiling, mixture: Point) {
  require tiling.is_tiled(), mixture.is_mixture()
  claim any triangle in tiling.triangles { holds(tiling.formulas, triangle, mixture) }

  point = nudged(mixture, probe())
  probe_is_clear(tiling)
  nudging_clears(tiling, mixture, probe())
  there_is_one_layer(tiling, point)
  if tiling.all().first_where(position => tiling.surrounds(position, point)) is some(position) {
    prove tiling.is_fitted(position)
    nudging(tiling, position, 0, mixture, probe())
    nudging(tiling, position, 1, mixture, probe())
    nudging(tiling, position, 2, mixture, probe())
    prove holds(tiling.formulas, tiling.triangles[position], mixture)
  }
}

proof fn tiles_cover_the_map(tiling: Tiling) {
  require tiling.is_tiled()
  claim covers(tiling.formulas, tiling.triangles)

  prove every mixture: Point {
    if mixture.is_mixture() {
      any triangle in tiling.triangles { holds(tiling.formulas, triangle, mixture) }
    }
  } by {
    a_tile_holds(tiling, mixture)
  }
}

// A point that's well inside the triangle.
pub spec fn Tiling.inner_point(self, position: Int) -> Point {
  opaque

  nudged(@center(position), probe())
}

spec fn Tiling.center(self, position: Int) -> Point {
  (p, q, r) = (@corner(position, 0), @corner(position, 1), @corner(position, 2))
  Point { a: p.a + q.a + r.a, b: p.b + q.b + r.b, c: p.c + q.c + r.c }
}

pub proof fn inner_point_is_inside(tiling: Tiling, position: Int) {
  require tiling.is_tiled(), 0 <= position < tiling.triangles.size
  claim tiling.is_clear(tiling.inner_point(position))
  claim tiling.surrounds(position, tiling.inner_point(position))

  center = tiling.center(position)
  center_is_inside(
    tiling.corner(position, 0),
    tiling.corner(position, 1),
    tiling.corner(position, 2),
    center,
  )
  probe_is_clear(tiling)
  nudging_clears(tiling, center, probe())
  nudging(tiling, position, 0, center, probe())
  nudging(tiling, position, 1, center, probe())
  nudging(tiling, position, 2, center, probe())
}

proof fn center_is_inside(p: Point, q: Point, r: Point, center: Point) {
  require center == Point { a: p.a + q.a + r.a, b: p.b + q.b + r.b, c: p.c + q.c + r.c }
  claim area(p, q, center) == area(p, q, r)
    and area(q, r, center) == area(p, q, r)
    and area(r, p, center) == area(p, q, r)
}

// A point on a triangle's boundary is inside it after a nudge inward.
pub proof fn nudging_inward(tiling: Tiling, position: Int, point: Point) {
  require tiling.is_tiled(), 0 <= position < tiling.triangles.size, point.is_mixture()
  require every k in 0..3 { tiling.side(position, k, point) >= 0 }
  claim tiling.is_clear(nudged(point, tiling.inner_point(position)))
  claim tiling.surrounds(position, nudged(point, tiling.inner_point(position)))

  inner = tiling.inner_point(position)
  inner_point_is_inside(tiling, position)
  nudging_clears(tiling, point, inner)
  nudging(tiling, position, 0, point, inner)
  nudging(tiling, position, 1, point, inner)
  nudging(tiling, position, 2, point, inner)
}

// A route that starts in a chosen triangle, and only leaves one for another, ends in one.
pub proof fn route_ends_in_a_chosen_triangle(
  tiling: Tiling,
  chosen: [Int],
  route: Route,
  first: Int,
  last: Int,
) {
  require tiling.is_tiled(), tiling.is_clear(route.start), tiling.is_clear(route.end)
  require chosen.all_distinct(position => position)
  require every position in chosen { 0 <= position < tiling.triangles.size }
  require every position in chosen {
    if tiling.leaves(position, route) { chosen.has(tiling.after(position, route)) }
  }

  require chosen.has(first), tiling.surrounds(first, route.start)
  require 0 <= last < tiling.triangles.size, tiling.surrounds(last, route.end)
  claim chosen.has(last)

  layers_carry_on(tiling, chosen, route)
  there_is_one_layer(tiling, route.end)
  if chosen.first_where(position => tiling.surrounds(position, route.end)) is some(found) {
    layers_are_counted(tiling, route.end, tiling.triangles.size, found, last)
  }
}

proof fn layers_are_counted(tiling: Tiling, point: Point, count: Int, one: Int, other: Int) {
  require 0 <= count,
    0 <= one,
    0 <= other,
    tiling.surrounds(one, point),
    tiling.surrounds(other, point)
  claim tiling.layers(range_list(0, count), point)
    >= Int(one < count) + Int(other < count and other != one)

  if count > 0 { layers_are_counted(tiling, point, count - 1, one, other) }
}
