part of hull

// How far the mixture is above the plane, times the plane's scale.
spec fn height_of_mixture(plane: Plane, mixture: [Portion]) -> Int {
  energy_of(mixture) * plane.scale - (
    plane.a * atoms_of(mixture).0 + plane.b * atoms_of(mixture).1 + plane.c * atoms_of(mixture).2
  )
}

spec fn exact_height(plane: Plane, compound: Compound) -> Int {
  Formula { a, b, c } = compound.formula
  compound.energy * (a + b + c) * plane.scale - (plane.a * a + plane.b * b + plane.c * c)
}

// Height is linear, so a mixture is above or on any plane that all its compounds are.
proof fn heights_add_up(plane: Plane, mixture: [Portion]) {
  claim if every portion in mixture {
    portion.units >= 0 and exact_height(plane, portion.compound) >= 0
  } {
    height_of_mixture(plane, mixture) >= 0
  }

  claim if every portion in mixture { exact_height(plane, portion.compound) == 0 } {
    height_of_mixture(plane, mixture) == 0
  }

  if mixture.last() is some(last) {
    rest = mixture[..mixture.size - 1]
    heights_add_up(plane, rest)
    prove height_of_mixture(plane, mixture)
      == height_of_mixture(plane, rest) + last.units * exact_height(plane, last.compound)
  }
}

proof fn corners_are_on_the_plane(triangle: Triangle, compounds: [Compound]) {
  require every corner in triangle { corner < compounds.size }
  claim exact_height(plane_of(triangle, compounds), compounds[triangle[0]]) == 0
  claim exact_height(plane_of(triangle, compounds), compounds[triangle[1]]) == 0
  claim exact_height(plane_of(triangle, compounds), compounds[triangle[2]]) == 0
}
