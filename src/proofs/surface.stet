part of surface

import ../geometry { Point }
import ../tiling { Route, nudged }

// How far the mixture is above the plane, times the plane's scale.
spec fn height_of_mixture(plane: Plane, mixture: [Portion]) -> Int {
  energy_of(mixture) * plane.scale - (
    plane.a * atoms_of(mixture).0 + plane.b * atoms_of(mixture).1 + plane.c * atoms_of(mixture).2
  )
}

// Height is linear, so a mixture is above or on any plane that all its compounds are.
proof fn heights_add_up(plane: Plane, mixture: [Portion]) {
  claim if every portion in mixture {
    portion.units >= 0 and plane.height_of(portion.compound) >= 0
  } {
    height_of_mixture(plane, mixture) >= 0
  }

  claim if every portion in mixture { plane.height_of(portion.compound) == 0 } {
    height_of_mixture(plane, mixture) == 0
  }

  if mixture.last() is some(last) {
    rest = mixture[..mixture.size - 1]
    heights_add_up(plane, rest)
    prove height_of_mixture(plane, mixture)
      == height_of_mixture(plane, rest) + last.units * plane.height_of(last.compound)
  }
}

proof fn corners_are_on_the_plane(triangle: Triangle, compounds: [Compound]) {
  require every corner in triangle { corner < compounds.size }
  claim plane_of(triangle, compounds).height_of(compounds[triangle[0]]) == 0
  claim plane_of(triangle, compounds).height_of(compounds[triangle[1]]) == 0
  claim plane_of(triangle, compounds).height_of(compounds[triangle[2]]) == 0
}

// A compound's atoms, and their total energy.
pub spec data Lifted { point: Point, energy: Int }

pub spec fn lifted(compound: Compound) -> Lifted {
  Lifted {
    point: compound.formula.point(),
    energy: compound.energy.value() * compound.formula.point().total(),
  }
}

// How far s is above the plane through p, q and r, times their area.
pub spec fn height(p: Lifted, q: Lifted, r: Lifted, s: Lifted) -> Int {
  opaque

  s.energy * area(p.point, q.point, r.point)
    - p.energy * area(q.point, r.point, s.point)
    - q.energy * area(r.point, p.point, s.point)
    - r.energy * area(p.point, q.point, s.point)
}

proof fn planes_give_heights(triangle: Triangle, compounds: [Compound]) {
  require triangle[0] < compounds.size, triangle[1] < compounds.size, triangle[2] < compounds.size

  spec p = lifted(compounds[triangle[0]])
  spec q = lifted(compounds[triangle[1]])
  spec r = lifted(compounds[triangle[2]])
  claim plane_of(triangle, compounds).scale == area(p.point, q.point, r.point)
  claim every compound: Compound {
    plane_of(triangle, compounds).height_of(compound) == height(p, q, r, lifted(compound))
  } by {
    a_plane_gives_a_height(triangle, compounds, compound)
  }
}

proof fn a_plane_gives_a_height(triangle: Triangle, compounds: [Compound], compound: Compound) {
  require triangle[0] < compounds.size, triangle[1] < compounds.size, triangle[2] < compounds.size

  spec p = lifted(compounds[triangle[0]])
  spec q = lifted(compounds[triangle[1]])
  spec r = lifted(compounds[triangle[2]])
  claim plane_of(triangle, compounds).height_of(compound) == height(p, q, r, lifted(compound))
}

proof fn rotating_keeps_height(p: Lifted, q: Lifted, r: Lifted, s: Lifted) {
  claim height(q, r, p, s) == height(p, q, r, s) and height(r, p, q, s) == height(p, q, r, s)
}

proof fn an_edge_bends_one_way(p: Lifted, q: Lifted, r: Lifted, far: Lifted) {
  claim height(q, p, far, r) == height(p, q, r, far)
}

// The triangle p, q, r has the neighbor q, p, far, which bends upward. Beyond their edge, what's
// below the first plane is then below the second too.
proof fn across_an_edge(p: Lifted, q: Lifted, r: Lifted, far: Lifted, s: Lifted) {
  require area(p.point, q.point, r.point) > 0, area(q.point, p.point, far.point) > 0
  require height(p, q, r, far) >= 0, area(p.point, q.point, s.point) <= 0, height(p, q, r, s) < 0
  claim height(q, p, far, s) < 0

  planes_differ_by_a_line(p, q, r, far, s)
}

proof fn planes_differ_by_a_line(p: Lifted, q: Lifted, r: Lifted, far: Lifted, s: Lifted) {
  claim height(q, p, far, s) * area(p.point, q.point, r.point)
    == height(p, q, r, s) * area(q.point, p.point, far.point)
      + height(p, q, r, far) * area(p.point, q.point, s.point)
}

spec fn corner_of(tiles: Tiling, compounds: [Compound], position: Int, k: Edge) -> Lifted {
  if tiles.triangles.get(position) is some(triangle)
      and compounds.get(triangle[k]) is some(compound) {
    return lifted(compound)
  }

  Lifted { point: Point { a: 0, b: 0, c: 0 }, energy: 0 }
}

// The height above a triangle, whose corners are taken from corner k on.
spec fn height_above(
  tiles: Tiling,
  compounds: [Compound],
  position: Int,
  k: Edge,
  s: Lifted,
) -> Int {
  height(
    corner_of(tiles, compounds, position, k),
    corner_of(tiles, compounds, position, next(k)),
    corner_of(tiles, compounds, position, next(next(k))),
    s,
  )
}

spec fn bends_up_at(tiles: Tiling, compounds: [Compound], position: Int, k: Edge) -> Bool {
  twin = tiles.twin(position, k)
  if twin.edge < 3 and twin.triangle >= position {
    height_above(
      tiles,
      compounds,
      position,
      0,
      corner_of(tiles, compounds, twin.triangle, next(next(twin.edge))),
    ) >= 0
  }
}

spec fn bends_up(tiles: Tiling, compounds: [Compound], position: Int) -> Bool {
  opaque

  every k in 0..3 { bends_up_at(tiles, compounds, position, k) }
}

spec fn is_over(tiles: Tiling, compounds: [Compound], home: Int, compound: Compound) -> Bool {
  opaque

  0 <= home < tiles.triangles.size
    and (every k in 0..3 { tiles.side(home, k, compound.formula.point()) >= 0 })
    and not is_under(tiles, compounds, home, compound)
}

spec fn is_under(tiles: Tiling, compounds: [Compound], position: Int, compound: Compound) -> Bool {
  height_above(tiles, compounds, position, 0, lifted(compound)) < 0
}

spec fn is_convex(tiles: Tiling, compounds: [Compound]) -> Bool {
  tiles.formulas == formulas_of(compounds)
    and tiles.is_tiled()
    and every position in 0..tiles.triangles.size { bends_up(tiles, compounds, position) }
}

proof fn from_any_corner(tiles: Tiling, compounds: [Compound], position: Int, k: Edge, s: Lifted) {
  require tiles.formulas == formulas_of(compounds), tiles.is_fitted(position)
  claim height_above(tiles, compounds, position, k, s)
      == height_above(tiles, compounds, position, 0, s) by {
    cases k
  }

  claim every j in 0..3 {
    corner_of(tiles, compounds, position, j).point == tiles.corner(position, j)
  }

  claim tiles.side(position, k, tiles.corner(position, next(next(k)))) > 0 by { cases k }

  rotating_keeps_height(
    corner_of(tiles, compounds, position, 0),
    corner_of(tiles, compounds, position, 1),
    corner_of(tiles, compounds, position, 2),
    s,
  )
}

// Going toward a compound that's under a triangle's plane, it's under the next one's too.
proof fn still_under(
  tiles: Tiling,
  compounds: [Compound],
  position: Int,
  k: Edge,
  compound: Compound,
) {
  require is_convex(tiles, compounds), tiles.has_twin(position, k)
  require is_under(tiles, compounds, position, compound),
    tiles.side(position, k, compound.formula.point()) <= 0
  claim is_under(tiles, compounds, tiles.twin(position, k).triangle, compound)

  twin = tiles.twin(position, k)
  far = corner_of(tiles, compounds, twin.triangle, next(next(twin.edge)))
  (p, q) =
    (corner_of(tiles, compounds, position, k), corner_of(tiles, compounds, position, next(k)))
  prove corner_of(tiles, compounds, twin.triangle, twin.edge) == q
  prove corner_of(tiles, compounds, twin.triangle, next(twin.edge)) == p
  prove bends_up_at(tiles, compounds, position, k)
  prove bends_up(tiles, compounds, twin.triangle)
  prove bends_up_at(tiles, compounds, twin.triangle, twin.edge)
  r = corner_of(tiles, compounds, position, next(next(k)))
  an_edge_bends_one_way(p, q, r, far)
  from_any_corner(tiles, compounds, twin.triangle, twin.edge, r)
  from_any_corner(tiles, compounds, position, k, far)
  from_any_corner(tiles, compounds, position, k, lifted(compound))
  from_any_corner(tiles, compounds, twin.triangle, twin.edge, lifted(compound))
  across_an_edge(p, q, r, far, lifted(compound))
}

// If a compound were under some triangle's plane, it would be under that of each triangle on the
// way from there to its own. Only one triangle lies there, and it isn't under that one.
proof fn is_not_undercut(
  tiles: Tiling,
  compounds: [Compound],
  position: Int,
  home: Int,
  compound: Compound,
) {
  require is_convex(tiles, compounds), 0 <= position < tiles.triangles.size
  require is_over(tiles, compounds, home, compound)
  claim not is_under(tiles, compounds, position, compound)

  point = compound.formula.point()
  tiling.inner_point_is_inside(tiles, position)
  tiling.inner_point_is_inside(tiles, home)
  route = Route { start: tiles.inner_point(position), end: nudged(point, tiles.inner_point(home)) }
  tiling.nudging_inward(tiles, home, point)
  under = tiles.all().filter(each => is_under(tiles, compounds, each, compound))
  prove every each in under { 0 <= each < tiles.triangles.size }
  prove every each in under {
    if tiles.leaves(each, route) { under.has(tiles.after(each, route)) }
  } by {
    tiling.leaving_is_entering(tiles, each, route)
    tiling.nudging(tiles, each, tiles.exit(each, route), point, tiles.inner_point(home))
    still_under(tiles, compounds, each, tiles.exit(each, route), compound)
    prove tiles.all()[tiles.after(each, route)] == tiles.after(each, route)
  }

  if is_under(tiles, compounds, position, compound) {
    prove tiles.all()[position] == position
    prove under.has(position)
    tiling.route_ends_in_a_chosen_triangle(tiles, under, route, position, home)
  }
}

proof fn no_triangle_is_undercut(tiles: Tiling, compounds: [Compound], homes: [u32]) {
  require is_convex(tiles, compounds), homes.size == compounds.size
  require every index in 0..compounds.size {
    is_over(tiles, compounds, homes[index], compounds[index])
  }

  claim every position in 0..tiles.triangles.size {
    is_lowest(tiles.triangles[position], compounds)
  } by {
    a_triangle_is_lowest(tiles, compounds, homes, position)
  }
}

proof fn a_triangle_is_lowest(tiles: Tiling, compounds: [Compound], homes: [u32], position: Int) {
  require is_convex(tiles, compounds),
    homes.size == compounds.size,
    0 <= position < tiles.triangles.size
  require every index in 0..compounds.size {
    is_over(tiles, compounds, homes[index], compounds[index])
  }

  claim is_lowest(tiles.triangles[position], compounds)

  triangle = tiles.triangles[position]
  prove tiles.is_fitted(position)
  planes_give_heights(triangle, compounds)
  prove every index in 0..compounds.size {
    plane_of(triangle, compounds).height_of(compounds[index]) >= 0
  } by {
    is_not_undercut(tiles, compounds, position, homes[index], compounds[index])
  }
}
