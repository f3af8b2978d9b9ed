// The rule of surface.stet's spec functions in a form that tests can run, for lists whose energies
// are short.
import ./compounds { Compound }
import ./geometry { Formula, Triangle, line_through }

pub fn energy_of(compound: Compound) -> i128 {
  if compound.energy.tail_places > 0 { panic("the energies are short") }
  compound.energy.head
}

fn total_energy(compound: Compound) -> i128 { energy_of(compound) * compound.formula.atoms() }

// On this plane, the total energy of a formula is (a × its a + b × its b + c × its c) / scale.
pub data Plane { a: i128, b: i128, c: i128, scale: Int }

// Returns the plane through the triangle's three compounds, by Cramer's rule.
pub fn plane_of(triangle: Triangle, compounds: [Compound]) -> Plane {
  (p, q, r) = (compounds[triangle[0]], compounds[triangle[1]], compounds[triangle[2]])
  facing_p = line_through(q.formula, r.formula)
  facing_q = line_through(r.formula, p.formula)
  facing_r = line_through(p.formula, q.formula)
  (energy_p, energy_q, energy_r) = (total_energy(p), total_energy(q), total_energy(r))
  Plane {
    a: energy_p * facing_p.a + energy_q * facing_q.a + energy_r * facing_r.a,
    b: energy_p * facing_p.b + energy_q * facing_q.b + energy_r * facing_r.b,
    c: energy_p * facing_p.c + energy_q * facing_q.c + energy_r * facing_r.c,
    scale: facing_r.side(r.formula),
  }
}

// The result is positive if the compound is above the plane, and zero if it's on it.
pub fn Plane.height_of(self, compound: Compound) -> i128 {
  Formula { a, b, c } = compound.formula
  total_energy(compound) * @scale - (@a * a + @b * b + @c * c)
}

// Whether the triangle is counterclockwise, and no compound is below its plane.
pub fn has_nothing_below(triangle: Triangle, compounds: [Compound]) -> Bool {
  plane = plane_of(triangle, compounds)
  plane.scale > 0 and compounds.all(compound => plane.height_of(compound) >= 0)
}
