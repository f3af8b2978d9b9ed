part of landscape

import ../geometry { area }

spec fn is_proper(triangle: Triangle, sites: [Site]) -> Bool {
  [p, q, r] = triangle
  p < sites.size
    and q < sites.size
    and r < sites.size
    and area(sites[p].formula.point(), sites[q].formula.point(), sites[r].formula.point()) != 0
}

spec fn are_triangles_at(
  triangles_at: [List<Size>],
  triangles: [Triangle],
  site_count: Int,
) -> Bool {
  triangles_at.size == site_count and every site, around in triangles_at {
    (every at in around { at < triangles.size and triangles[at].has(site) })
      and every at, triangle in triangles {
        if triangle.has(site) { around.has(at) }
      }
  }
}

// The energy of a whole formula on the plane through the sites.
spec fn plane_over(p: Site, q: Site, r: Site, formula: Formula) -> Ratio {
  opaque

  (x, y, z, s) = (p.lifted(), q.lifted(), r.lifted(), formula.point())
  whole = area(x.point, y.point, z.point)
  top = x.energy * area(y.point, z.point, s)
    + y.energy * area(z.point, x.point, s)
    + z.energy * area(x.point, y.point, s)
  Ratio { top: top * whole.sign(), bottom: whole.abs() }
}

proof fn height_from_a_plane(p: Site, q: Site, r: Site, s: Site) {
  spec plane = plane_over(p, q, r, s.formula)
  claim height_over(p, q, r, s) == Ratio {
    top: s.energy.value() * s.formula.atoms() * plane.bottom - plane.top,
    bottom: plane.bottom * s.formula.atoms(),
  }
}

proof fn a_plane_is_linear(p: Site, q: Site, r: Site, formula: Formula) {
  claim plane_over(p, q, r, formula).top
    == plane_over(p, q, r, pure_elements[0]).top * formula.a
      + plane_over(p, q, r, pure_elements[1]).top * formula.b
      + plane_over(p, q, r, pure_elements[2]).top * formula.c
  claim every k in 0..3 {
    plane_over(p, q, r, pure_elements[k]).bottom == plane_over(p, q, r, formula).bottom
  }
}

proof fn raising_a_limit(land: Landscape, site: Int, triangles: [Size], low: Ratio, high: Ratio) {
  require low.bottom > 0,
    high.bottom > 0,
    low.is_at_most(high),
    land.stays_under(site, triangles, low)
  claim every triangle in triangles { land.height(triangle, site).is_at_most(high) }
}

// Whether the elements' energies on the plane are at most these many units.
spec fn are_over(p: Site, q: Site, r: Site, highs: (Int, Int, Int), unit: Int) -> Bool {
  (a, b, c) = (
    plane_over(p, q, r, pure_elements[0]),
    plane_over(p, q, r, pure_elements[1]),
    plane_over(p, q, r, pure_elements[2]),
  )
  a.bottom > 0
    and a.top <= highs.0 * unit * a.bottom
    and b.top <= highs.1 * unit * b.bottom
    and c.top <= highs.2 * unit * c.bottom
}

proof fn over_a_ceiling(
  p: Site,
  q: Site,
  r: Site,
  s: Site,
  highs: (Int, Int, Int),
  raise: Int,
  low: Int,
  limit: Ratio,
  unit: Int,
) {
  spec formula = s.formula
  spec under = highs.0 * formula.a + highs.1 * formula.b + highs.2 * formula.c

  require unit > 0, are_over(p, q, r, highs, unit), low * unit <= s.energy.value()
  require limit.bottom > 0, limit.top <= raise * unit * limit.bottom
  require low * formula.atoms() > under + raise * formula.atoms()

  claim not height_over(p, q, r, s).is_at_most(limit)

  a_plane_is_linear(p, q, r, formula)
  height_from_a_plane(p, q, r, s)
  plane = plane_over(p, q, r, formula)
  height = height_over(p, q, r, s)
  prove plane.top <= under * unit * plane.bottom
  prove s.energy.value() * formula.atoms() > (under + raise * formula.atoms()) * unit
  prove height.top > raise * unit * height.bottom
  prove height.bottom > 0
  prove height.top * limit.bottom > limit.top * height.bottom
}

proof fn making_a_ceiling(
  land: Landscape,
  triangle: Int,
  highs: (Int, Int, Int),
  raise: Int,
  limit: Ratio,
  plane: Plane,
) {
  require 0 <= triangle < land.triangles.size

  spec p = land.sites[land.triangles[triangle][0]]
  spec q = land.sites[land.triangles[triangle][1]]
  spec r = land.sites[land.triangles[triangle][2]]
  spec unit = grains(-land.places)

  require are_over(p, q, r, highs, unit), limit.bottom > 0, limit.top <= raise * unit * limit.bottom
  require plane.base.value() == highs.0 + raise
  require plane.per_b.value() == highs.1 - highs.0, plane.per_c.value() == highs.2 - highs.0

  claim land.is_ceiling(plane, triangle, limit)

  prove every position, site in land.sites {
    every member: Member {
      if site.is_member(member) and member.is_above(plane) {
        not land.height(triangle, position).is_at_most(limit)
      }
    }
  } by {
    over_a_ceiling(p, q, r, site, highs, raise, member.energy.value(), limit, unit)
  }
}

proof fn weighing_corners(p: Site, q: Site, r: Site, formula: Formula) {
  spec direction = turn(p.formula, q.formula, r.formula).sign()
  claim plane_over(p, q, r, formula) == Ratio {
    top: p.lifted().energy * (turn(q.formula, r.formula, formula) * direction)
      + q.lifted().energy * (turn(r.formula, p.formula, formula) * direction)
      + r.lifted().energy * (turn(p.formula, q.formula, formula) * direction),
    bottom: turn(p.formula, q.formula, r.formula) * direction,
  }

  turn_is_area(p.formula, q.formula, r.formula)
  turn_is_area(q.formula, r.formula, formula)
  turn_is_area(r.formula, p.formula, formula)
  turn_is_area(p.formula, q.formula, formula)
}

proof fn turn_is_area(p: Formula, q: Formula, r: Formula) {
  claim turn(p, q, r) == area(p.point(), q.point(), r.point())
}
