// Finds the lower convex hull of the compounds, which is the surface of lowest energy.
part proofs/hull

import ./compounds { Compound }
import ./geometry { Coefficient, Formula, Triangle, line_through }
import ./mesh { Mesh }
import ./tiling { Tiling }

// Without a compound of this element alone, some mixtures would have nothing to settle into.
pub data MissingElement { position: Size }

// Returns triangles that cover every mixture once. Their corners are the hull's true corners, so a
// compound that only ties with a mixture of others is left out.
pub fn lowest_surface(compounds: [Compound]) -> List<Triangle> {
  tested claim if succeeds {
    every triangle in result { has_nothing_below(triangle, compounds) }
  }

  claim if succeeds { tiling.covers(formulas_of(compounds), result) }

  var order = List<(Int, Size)>.filled_by(compounds.size, i => (place_of(compounds[i].formula), i))
  order.sort_by_int(((place, _)) => place)
  lowest = order.chunks_by(((place, _)) => place).map(forms => lowest_form(forms, compounds))
  pure: Triangle = [
    find_pure(0, compounds, lowest),
    find_pure(1, compounds, lowest),
    find_pure(2, compounds, lowest),
  ]

  // Each round adds the compounds that lie between those of the rounds before it. So the surface is
  // refined evenly, and a compound is near the last one that was added.
  var surface = Mesh(compounds, pure)
  for round in reverse 0..lowest.size.bit_width() {
    for at in (1 << round) - 1..lowest.size by 2 << round { surface.add(lowest[at]) }
  }

  if not (surface.is_convex(pure[0]) and order.all(((_, index)) => surface.is_under(index))) {
    panic("a compound is below the surface that was found")
  }

  // A flat face is cut into a fan around its last corner in this order. The order is made from the
  // compounds, and not from their positions in the list.
  triangles = surface.triangles(
    index => (not pure.has(index), compounds[index].energy, compounds[index].name[..])
  )

  formulas = compounds.map(compound => compound.formula)
  if not Tiling(formulas, triangles).is_sound() { panic("the triangles don't tile the map") }
  triangles
}

pub spec fn formulas_of(compounds: [Compound]) -> [Formula] {
  compounds.map(compound => compound.formula)
}

fn find_pure(position: Size, compounds: [Compound], lowest: [Size]) -> Size {
  lowest.first_where(index => compounds[index].formula.is_pure(position))
    else fail MissingElement { position }
}

// Of compounds that have the same proportions, returns the lowest, and then the first by name.
fn lowest_form(forms: [(Int, Size)], compounds: [Compound]) -> Size {
  form = forms.min_by(((_, index)) => (compounds[index].energy, compounds[index].name[..]))
    else panic("a group isn't empty")
  form.1
}

// Returns the formula's place on a Z-order curve through the map. Two different shares of up to
// 10,000 atoms are at least 10^-8 apart, so only the same proportions have the same place.
fn place_of(formula: Formula) -> Int {
  x = spread_bits((formula.b << 28) / formula.atoms())
  y = spread_bits((formula.c << 28) / formula.atoms())
  x | (y << 1)
}

// Moves each bit k of a 29-bit number to bit 2k.
fn spread_bits(number: Int) -> Int {
  var bits = (number | (number << 16)) & 0x0000_ffff_0000_ffff
  bits = (bits | (bits << 8)) & 0x00ff_00ff_00ff_00ff
  bits = (bits | (bits << 4)) & 0x0f0f_0f0f_0f0f_0f0f
  bits = (bits | (bits << 2)) & 0x3333_3333_3333_3333
  (bits | (bits << 1)) & 0x5555_5555_5555_5555
}

// The rest of this file says what a right surface is. The program doesn't run it.

// On this plane, the total energy of a formula is (a × its a + b × its b + c × its c) / scale.
data Plane { a: Slope, b: Slope, c: Slope, scale: Scale }

// These follow from the limits on energies and atoms, and show that a height fits in an i128.
const max_total_energy: i128 = 10_000_000_000_000_000_000_000_000
const max_slope: i128 = 3_000_000_000_000_000_000_000_000_000_000_000
const max_scale = 3_000_000_000_000
type TotalEnergy = i128 where -max_total_energy <= it <= max_total_energy
type Slope = i128 where -max_slope <= it <= max_slope
type Scale = Int where -max_scale <= it <= max_scale

// Returns the plane through the triangle's three compounds, by Cramer's rule.
fn plane_of(triangle: Triangle, compounds: [Compound]) -> Plane {
  require triangle[0] < compounds.size, triangle[1] < compounds.size, triangle[2] < compounds.size
  claim never panics

  (p, q, r) = (compounds[triangle[0]], compounds[triangle[1]], compounds[triangle[2]])
  facing_p = line_through(q.formula, r.formula)
  facing_q = line_through(r.formula, p.formula)
  facing_r = line_through(p.formula, q.formula)
  (energy_p, energy_q, energy_r) = (total_energy(p), total_energy(q), total_energy(r))
  Plane {
    a: term(energy_p, facing_p.a) + term(energy_q, facing_q.a) + term(energy_r, facing_r.a),
    b: term(energy_p, facing_p.b) + term(energy_q, facing_q.b) + term(energy_r, facing_r.b),
    c: term(energy_p, facing_p.c) + term(energy_q, facing_q.c) + term(energy_r, facing_r.c),
    scale: facing_r.side(r.formula),
  }
}

fn term(energy: TotalEnergy, coefficient: Coefficient) -> i128 {
  claim -max_slope / 3 <= result <= max_slope / 3

  energy * coefficient
}

fn total_energy(compound: Compound) -> TotalEnergy { compound.energy * compound.formula.atoms() }

// The result is positive if the compound is above the plane, and zero if it's on it.
fn Plane.height_of(self, compound: Compound) -> i128 {
  claim never panics

  Formula { a, b, c } = compound.formula
  total_energy(compound) * @scale - (@a * a + @b * b + @c * c)
}

// Whether the triangle is counterclockwise, and no compound is below its plane.
pub fn has_nothing_below(triangle: Triangle, compounds: [Compound]) -> Bool {
  plane = plane_of(triangle, compounds)
  plane.scale > 0 and compounds.all(compound => plane.height_of(compound) >= 0)
}

// Some formula units of a compound, as part of a mixture.
pub spec data Portion { compound: Compound, units: Int }

spec fn atoms_of(mixture: [Portion]) -> (Int, Int, Int) {
  (
    mixture.sum(portion => portion.units * portion.compound.formula.a),
    mixture.sum(portion => portion.units * portion.compound.formula.b),
    mixture.sum(portion => portion.units * portion.compound.formula.c),
  )
}

spec fn energy_of(mixture: [Portion]) -> Int {
  mixture.sum(portion => {
    Formula { a, b, c } = portion.compound.formula
    portion.units * portion.compound.energy * (a + b + c)
  })
}

// This says the same without planes: if a triangle has nothing below it, then no mixture of the
// listed compounds holds the same atoms as a mixture of its corners with less energy.
pub proof fn nothing_beats_the_corners(
  compounds: [Compound],
  triangle: Triangle,
  named: [Portion],
  rival: [Portion],
) {
  require every corner in triangle { corner < compounds.size }
  require has_nothing_below(triangle, compounds)
  require every portion in named {
    any corner in triangle { portion.compound == compounds[corner] }
  }

  require every portion in rival { portion.units >= 0 and compounds.has(portion.compound) }
  require atoms_of(rival) == atoms_of(named)
  claim energy_of(rival) >= energy_of(named)

  plane = plane_of(triangle, compounds)
  corners_are_on_the_plane(triangle, compounds)
  prove every compound in compounds { exact_height(plane, compound) >= 0 }
  prove every portion in rival { exact_height(plane, portion.compound) >= 0 }
  heights_add_up(plane, named)
  heights_add_up(plane, rival)
}
