// Finds the lower convex hull of the compounds, which is the surface of lowest energy.
part proofs/hull

import parallel
import ./compounds { Compound }
import ./geometry { Coefficient, Formula, Triangle, edges_of, line_through, pure_elements, turn }

// Without a compound of this element alone, some mixtures would have nothing to settle into.
pub data MissingElement { position: Size }

// Returns triangles that cover every mixture once. Their corners are the hull's true corners, so a
// compound that only ties with a mixture of others is left out.
pub fn lowest_surface(compounds: [Compound]) -> List<Triangle> {
  // Adding the compounds is only tested, but the check below decides what's returned.
  claim if succeeds {
    every triangle in result { has_nothing_below(triangle, compounds) }
  }

  order = insertion_order(compounds)
  pure: Triangle = [
    first_pure(0, compounds, order),
    first_pure(1, compounds, order),
    first_pure(2, compounds, order),
  ]
  var facets: List<Facet> = [facet_of(pure, compounds)]
  for index in order { insert(edit facets, index, compounds) }

  triangles = facets.map(facet => facet.triangle)
  if parallel.find_where(triangles, each => not has_nothing_below(each, compounds)) is not none {
    panic("a compound is below the surface that was found")
  }

  triangles
}

// The order settles every tie, so it's made from the compounds and not from their place in the
// list. Of those that have the same proportions, the one with the lowest energy comes first.
fn insertion_order(compounds: [Compound]) -> List<Size> {
  var order = List<Size>.filled_by(compounds.size, index => index)
  order.sort_by(index => (compounds[index].energy, compounds[index].name[..]))
  order
}

fn first_pure(position: Size, compounds: [Compound], order: [Size]) -> Size {
  order.first_where(index => compounds[index].formula.reduced() == pure_elements[position])
    else fail MissingElement { position }
}

data Facet { triangle: Triangle, plane: Plane }

fn facet_of(triangle: Triangle, compounds: [Compound]) -> Facet {
  Facet { triangle, plane: plane_of(triangle, compounds) }
}

// If the compound is below the surface, replaces the facets that it can see with a fan around it.
fn insert(edit facets: List<Facet>, index: Size, compounds: [Compound]) {
  compound = compounds[index]
  if not facets.any(facet => facet.plane.height_of(compound) < 0) { return }

  // A facet that's level with the compound goes too, or one of its corners could be left in the
  // middle of a flat face.
  var edges = Set<(Size, Size)>(), at = 0
  while at < facets.size {
    if facets[at].plane.height_of(compound) <= 0 {
      edges.extend(edges_of(facets.swap_remove(at).triangle))
    } else {
      at += 1
    }
  }

  for (from, to) in edges {
    is_on_rim = not edges.has((to, from))

    // A compound of two elements is in line with the rim where that follows its side of the map.
    if is_on_rim and turn(compounds[from].formula, compounds[to].formula, compound.formula) != 0 {
      facets.push(facet_of([from, to, index], compounds))
    }
  }
}

// On this plane, the total energy of a formula is (a × its a + b × its b + c × its c) / scale.
data Plane { a: Slope, b: Slope, c: Slope, scale: Scale }

// These follow from the limits on energies and atoms, and show that a height fits in an i128.
const max_total_energy: i128 = 10_000_000_000_000_000_000_000_000
const max_slope: i128 = 3_000_000_000_000_000_000_000_000_000_000_000
const max_scale = 3_000_000_000_000
type TotalEnergy = i128 where -max_total_energy <= it <= max_total_energy
type Slope = i128 where -max_slope <= it <= max_slope
type Scale = Int where -max_scale <= it <= max_scale

// Returns the plane through the triangle's three compounds, by Cramer's rule.
fn plane_of(triangle: Triangle, compounds: [Compound]) -> Plane {
  require triangle[0] < compounds.size, triangle[1] < compounds.size, triangle[2] < compounds.size
  claim never panics

  (p, q, r) = (compounds[triangle[0]], compounds[triangle[1]], compounds[triangle[2]])
  facing_p = line_through(q.formula, r.formula)
  facing_q = line_through(r.formula, p.formula)
  facing_r = line_through(p.formula, q.formula)
  (energy_p, energy_q, energy_r) = (total_energy(p), total_energy(q), total_energy(r))
  Plane {
    a: term(energy_p, facing_p.a) + term(energy_q, facing_q.a) + term(energy_r, facing_r.a),
    b: term(energy_p, facing_p.b) + term(energy_q, facing_q.b) + term(energy_r, facing_r.b),
    c: term(energy_p, facing_p.c) + term(energy_q, facing_q.c) + term(energy_r, facing_r.c),
    scale: facing_r.side(r.formula),
  }
}

fn term(energy: TotalEnergy, coefficient: Coefficient) -> i128 {
  claim -max_slope / 3 <= result <= max_slope / 3

  energy * coefficient
}

fn total_energy(compound: Compound) -> TotalEnergy { compound.energy * compound.formula.atoms() }

// The result is positive if the compound is above the plane, and zero if it's on it.
fn Plane.height_of(self, compound: Compound) -> i128 {
  claim never panics

  Formula { a, b, c } = compound.formula
  total_energy(compound) * @scale - (@a * a + @b * b + @c * c)
}

// Whether the triangle is counterclockwise, and no compound is below its plane.
pub fn has_nothing_below(triangle: Triangle, compounds: [Compound]) -> Bool {
  plane = plane_of(triangle, compounds)
  plane.scale > 0 and compounds.all(compound => plane.height_of(compound) >= 0)
}

// Some formula units of a compound, as part of a mixture.
pub spec data Portion { compound: Compound, units: Int }

spec fn atoms_of(mixture: [Portion]) -> (Int, Int, Int) {
  (
    mixture.sum(portion => portion.units * portion.compound.formula.a),
    mixture.sum(portion => portion.units * portion.compound.formula.b),
    mixture.sum(portion => portion.units * portion.compound.formula.c),
  )
}

spec fn energy_of(mixture: [Portion]) -> Int {
  mixture.sum(portion => {
    Formula { a, b, c } = portion.compound.formula
    portion.units * portion.compound.energy * (a + b + c)
  })
}

// This says what the check is for, without planes: if a triangle passes it, then no mixture of the
// listed compounds holds the same atoms as a mixture of its corners with less energy.
pub proof fn nothing_beats_the_corners(
  compounds: [Compound],
  triangle: Triangle,
  named: [Portion],
  rival: [Portion],
) {
  require every corner in triangle { corner < compounds.size }
  require has_nothing_below(triangle, compounds)
  require every portion in named {
    any corner in triangle { portion.compound == compounds[corner] }
  }

  require every portion in rival { portion.units >= 0 and compounds.has(portion.compound) }
  require atoms_of(rival) == atoms_of(named)
  claim energy_of(rival) >= energy_of(named)

  plane = plane_of(triangle, compounds)
  corners_are_on_the_plane(triangle, compounds)
  prove every compound in compounds { exact_height(plane, compound) >= 0 }
  prove every portion in rival { exact_height(plane, portion.compound) >= 0 }
  heights_add_up(plane, named)
  heights_add_up(plane, rival)
}
