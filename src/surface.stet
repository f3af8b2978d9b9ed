// Says what the lowest surface is, and checks that some triangles make it.
part proofs/surface

import ./compounds { Compound }
import ./energies { Term }
import ./geometry { Formula, Triangle, area, line_through, turn }
import ./tiling { Edge, Tiling, next }

// Whether the triangles hold every mixture, and no compound is below the plane of any of them.
pub spec fn is_lowest_surface(triangles: [Triangle], compounds: [Compound]) -> Bool {
  tiling.covers(formulas_of(compounds), triangles)
    and every triangle in triangles { is_lowest(triangle, compounds) }
}

pub spec fn formulas_of(compounds: [Compound]) -> [Formula] {
  compounds.map(compound => compound.formula)
}

pub spec fn is_lowest(triangle: Triangle, compounds: [Compound]) -> Bool {
  opaque

  triangle[0] < compounds.size
    and triangle[1] < compounds.size
    and triangle[2] < compounds.size
    and has_nothing_below(triangle, compounds)
}

// Trying each compound against each triangle would be slow. It's enough that the triangles tile the
// map and never bend downward at an edge, and that no compound is below a triangle that holds it.
// `order` only makes this quick, by putting each compound near the one before it.
pub fn check(triangles: [Triangle], compounds: [Compound], order: [Size]) -> Bool {
  claim if result { is_lowest_surface(triangles, compounds) }

  formulas = compounds.map(compound => compound.formula)
  tiles = Tiling(formulas, triangles)
  if not tiles.is_sound() { return false }
  for position in 0..triangles.size {
    invariant every done in 0..position { bends_up(tiles, compounds, done) }

    if not is_convex_at(tiles, compounds, position) { return false }
  }

  homes = find_homes(tiles, order)
  for index, compound in compounds {
    if not is_at_home(tiles, compounds, homes[index], compound) { return false }
  }

  proof no_triangle_is_undercut(tiles, compounds, homes)
  true
}

// Whether the far corners of the triangle's later neighbors are on its plane or above it.
fn is_convex_at(tiles: Tiling, compounds: [Compound], position: Size) -> Bool {
  require position < tiles.triangles.size, position < tiles.twins.size
  claim if result { bends_up(tiles, compounds, position) }

  [p, q, r] = tiles.triangles[position]
  for twin in tiles.twins[position] {
    if twin.edge >= 3 or twin.triangle < position { continue }
    far = tiles.triangles[twin.triangle][next(next(twin.edge))]
    if side_of_plane(compounds[p], compounds[q], compounds[r], compounds[far]) < 0 { return false }
  }

  true
}

// Whether the triangle holds the compound's proportions, and isn't above it.
fn is_at_home(tiles: Tiling, compounds: [Compound], home: u32, compound: Compound) -> Bool {
  claim if result { is_over(tiles, compounds, home, compound) }

  [p, q, r] = tiles.triangles[home]
  edge_before(tiles, home, compound.formula) is none
    and side_of_plane(compounds[p], compounds[q], compounds[r], compound) >= 0
}

// Returns 1 if s is above the plane through the others, 0 if it's on it and -1 if it's below.
pub inline fn side_of_plane(p: Compound, q: Compound, r: Compound, s: Compound) -> Int {
  claim result == height(lifted(p), lifted(q), lifted(r), lifted(s)).sign()

  energies.sign_of_sum([
    weighted_energy(s, p, q, r),
    weighted_energy(p, r, q, s),
    weighted_energy(q, p, r, s),
    weighted_energy(r, q, p, s),
  ])
}

// Returns the first compound's total energy, times the area of the others.
inline fn weighted_energy(own: Compound, p: Compound, q: Compound, r: Compound) -> Term {
  claim result.value()
    == lifted(own).energy * area(lifted(p).point, lifted(q).point, lifted(r).point)

  Term { energy: own.energy, weight: turn(p.formula, q.formula, r.formula) * own.formula.atoms() }
}

// Returns an edge of the triangle that has the formula on its far side.
inline fn edge_before(tiles: Tiling, position: u32, formula: Formula) -> Edge? {
  claim if result is none {
    every k in 0..3 { tiles.side(position, k, formula.point()) >= 0 }
  }

  [i, j, k] = tiles.triangles[position]
  (p, q, r) = (tiles.formulas[i], tiles.formulas[j], tiles.formulas[k])
  if turn(p, q, formula) < 0 { return 0 }
  if turn(q, r, formula) < 0 { return 1 }
  if turn(r, p, formula) < 0 { 2 } else { none }
}

// Proposes a triangle for each compound. On a convex surface, a walk toward it never goes in a
// circle.
fn find_homes(tiles: Tiling, order: [Size]) -> List<u32> {
  claim result.size == tiles.formulas.size

  var homes = List.filled(tiles.formulas.size, u32(0)), at = u32(0)
  for index in order {
    while edge_before(tiles, at, tiles.formulas[index]) is some(edge) {
      at = tiles.twins[at][edge].triangle
    }

    homes[index] = at
  }

  homes
}

// The rest of this file says what it is to have nothing below. The program doesn't run it.

// On this plane, the total energy of a formula is (a × its a + b × its b + c × its c) / scale.
pub spec data Plane { a: Int, b: Int, c: Int, scale: Int }

// Returns the plane through the triangle's three compounds, by Cramer's rule.
pub spec fn plane_of(triangle: Triangle, compounds: [Compound]) -> Plane {
  require triangle[0] < compounds.size, triangle[1] < compounds.size, triangle[2] < compounds.size

  (p, q, r) = (compounds[triangle[0]], compounds[triangle[1]], compounds[triangle[2]])
  facing_p = line_through(q.formula, r.formula)
  facing_q = line_through(r.formula, p.formula)
  facing_r = line_through(p.formula, q.formula)
  (energy_p, energy_q, energy_r) = (total_energy(p), total_energy(q), total_energy(r))
  Plane {
    a: energy_p * facing_p.a + energy_q * facing_q.a + energy_r * facing_r.a,
    b: energy_p * facing_p.b + energy_q * facing_q.b + energy_r * facing_r.b,
    c: energy_p * facing_p.c + energy_q * facing_q.c + energy_r * facing_r.c,
    scale: facing_r.side(r.formula),
  }
}

spec fn total_energy(compound: Compound) -> Int {
  compound.energy.value() * compound.formula.atoms()
}

// The result is positive if the compound is above the plane, and zero if it's on it.
pub spec fn Plane.height_of(self, compound: Compound) -> Int {
  Formula { a, b, c } = compound.formula
  total_energy(compound) * @scale - (@a * a + @b * b + @c * c)
}

// Whether the triangle is counterclockwise, and no compound is below its plane.
pub spec fn has_nothing_below(triangle: Triangle, compounds: [Compound]) -> Bool {
  require triangle[0] < compounds.size, triangle[1] < compounds.size, triangle[2] < compounds.size

  plane = plane_of(triangle, compounds)
  plane.scale > 0 and every compound in compounds { plane.height_of(compound) >= 0 }
}

// Some formula units of a compound, as part of a mixture.
pub spec data Portion { compound: Compound, units: Int }

spec fn atoms_of(mixture: [Portion]) -> (Int, Int, Int) {
  (
    mixture.sum(portion => portion.units * portion.compound.formula.a),
    mixture.sum(portion => portion.units * portion.compound.formula.b),
    mixture.sum(portion => portion.units * portion.compound.formula.c),
  )
}

spec fn energy_of(mixture: [Portion]) -> Int {
  mixture.sum(portion => {
    Formula { a, b, c } = portion.compound.formula
    portion.units * portion.compound.energy.value() * (a + b + c)
  })
}

// This says the same without planes: if a triangle has nothing below it, then no mixture of the
// listed compounds holds the same atoms as a mixture of its corners with less energy.
pub proof fn nothing_beats_the_corners(
  compounds: [Compound],
  triangle: Triangle,
  named: [Portion],
  rival: [Portion],
) {
  require every corner in triangle { corner < compounds.size }
  require has_nothing_below(triangle, compounds)
  require every portion in named {
    any corner in triangle { portion.compound == compounds[corner] }
  }

  require every portion in rival { portion.units >= 0 and compounds.has(portion.compound) }
  require atoms_of(rival) == atoms_of(named)
  claim energy_of(rival) >= energy_of(named)

  plane = plane_of(triangle, compounds)
  corners_are_on_the_plane(triangle, compounds)
  prove every portion in rival { plane.height_of(portion.compound) >= 0 }
  heights_add_up(plane, named)
  heights_add_up(plane, rival)
}
