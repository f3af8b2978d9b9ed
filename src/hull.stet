// Finds the lower convex hull of the compounds, which is the surface of lowest energy.
import parallel
import ./compounds { Compound }
import ./geometry { Formula, Triangle, edges_of, line_through, pure_elements, turn }

// Without a compound of this element alone, some mixtures would have nothing to settle into.
pub data MissingElement { position: Size }

// Returns triangles that cover every mixture once. Their corners are the hull's true corners, so a
// compound that only ties with a mixture of others is left out.
pub fn lowest_surface(compounds: [Compound]) -> List<Triangle> {
  // Adding the compounds is only tested, but the check below decides what's returned.
  claim if succeeds {
    every triangle in result { has_nothing_below(triangle, compounds) }
  }

  order = insertion_order(compounds)
  pure: Triangle = [
    first_pure(0, compounds, order),
    first_pure(1, compounds, order),
    first_pure(2, compounds, order),
  ]
  var facets: List<Facet> = [facet_of(pure, compounds)]
  for index in order { insert(edit facets, index, compounds) }

  triangles = facets.map(facet => facet.triangle)
  if parallel.find_where(triangles, each => not has_nothing_below(each, compounds)) is not none {
    panic("a compound is below the surface that was found")
  }

  triangles
}

// The order settles every tie, so it's made from the compounds and not from their place in the
// list. Of those that have the same proportions, the one with the lowest energy comes first.
fn insertion_order(compounds: [Compound]) -> List<Size> {
  var order = List<Size>.filled_by(compounds.size, index => index)
  order.sort_by(index => (compounds[index].energy, compounds[index].name[..]))
  order
}

fn first_pure(position: Size, compounds: [Compound], order: [Size]) -> Size {
  order.first_where(index => compounds[index].formula.reduced() == pure_elements[position])
    else fail MissingElement { position }
}

data Facet { triangle: Triangle, plane: Plane }

fn facet_of(triangle: Triangle, compounds: [Compound]) -> Facet {
  Facet { triangle, plane: plane_of(triangle, compounds) }
}

// If the compound is below the surface, replaces the facets that it can see with a fan around it.
fn insert(edit facets: List<Facet>, index: Size, compounds: [Compound]) {
  compound = compounds[index]
  if not facets.any(facet => facet.plane.height_of(compound) < 0) { return }

  // A facet that's level with the compound goes too, or one of its corners could be left in the
  // middle of a flat face.
  var edges = Set<(Size, Size)>(), at = 0
  while at < facets.size {
    if facets[at].plane.height_of(compound) <= 0 {
      edges.extend(edges_of(facets.swap_remove(at).triangle))
    } else {
      at += 1
    }
  }

  for (from, to) in edges {
    is_on_rim = not edges.has((to, from))

    // A compound of two elements is in line with the rim where that follows its side of the map.
    if is_on_rim and turn(compounds[from].formula, compounds[to].formula, compound.formula) != 0 {
      facets.push(facet_of([from, to, index], compounds))
    }
  }
}

// On this plane, the total energy of a formula is (a × its a + b × its b + c × its c) / scale.
data Plane { a: Slope, b: Slope, c: Slope, scale: Scale }

// A slope adds three products of an energy and three counts, and a scale three of three counts.
const max_slope: i128 = 3_000_000_000_000_000_000_000_000_000_000_000
const max_scale = 3_000_000_000_000
type Slope = i128 where -max_slope <= it <= max_slope
type Scale = Int where -max_scale <= it <= max_scale

// Returns the plane through the triangle's three compounds, by Cramer's rule.
fn plane_of(triangle: Triangle, compounds: [Compound]) -> Plane {
  (p, q, r) = (compounds[triangle[0]], compounds[triangle[1]], compounds[triangle[2]])
  facing_p = line_through(q.formula, r.formula)
  facing_q = line_through(r.formula, p.formula)
  facing_r = line_through(p.formula, q.formula)
  (energy_p, energy_q, energy_r) = (total_energy(p), total_energy(q), total_energy(r))
  Plane {
    a: energy_p * facing_p.a + energy_q * facing_q.a + energy_r * facing_r.a,
    b: energy_p * facing_p.b + energy_q * facing_q.b + energy_r * facing_r.b,
    c: energy_p * facing_p.c + energy_q * facing_q.c + energy_r * facing_r.c,
    scale: facing_r.side(r.formula),
  }
}

fn total_energy(compound: Compound) -> i128 { compound.energy * compound.formula.atoms() }

// The result is positive if the compound is above the plane, and zero if it's on it.
fn Plane.height_of(self, compound: Compound) -> i128 {
  Formula { a, b, c } = compound.formula
  total_energy(compound) * @scale - (@a * a + @b * b + @c * c)
}

// Whether the triangle is counterclockwise, and no compound is below its plane.
pub fn has_nothing_below(triangle: Triangle, compounds: [Compound]) -> Bool {
  plane = plane_of(triangle, compounds)
  plane.scale > 0 and compounds.all(compound => plane.height_of(compound) >= 0)
}
