part of phase_map

import ../geometry { area }
import ../tiling

spec fn is_reordering(corners: Corners, p: u32, q: u32, r: u32) -> Bool {
  [x, y, z] = corners
  (x == p and y == q and z == r)
    or (x == q and y == r and z == p)
    or (x == r and y == p and z == q)
    or (x == q and y == p and z == r)
    or (x == p and y == r and z == q)
    or (x == r and y == q and z == p)
}

spec fn is_renumbering(
  corners: Corners,
  products: [Product],
  triangle: Triangle,
  compounds: [Compound],
  numbers: [u32],
) -> Bool {
  (every index in triangle {
    index < numbers.size and is_product_of(numbers[index], products, index, compounds)
  }) and is_reordering(corners, numbers[triangle[0]], numbers[triangle[1]], numbers[triangle[2]])
}

proof fn any_order_is_inside(p: Formula, q: Formula, r: Formula, recipe: Point) {
  require area(p.point(), q.point(), r.point()) > 0, recipe.total() > 0
  require area(p.point(), q.point(), recipe) >= 0
  require area(q.point(), r.point(), recipe) >= 0
  require area(r.point(), p.point(), recipe) >= 0
  claim is_inside([p, q, r], recipe) and is_inside([q, p, r], recipe)
}

proof fn renumbering_keeps_a_recipe(
  corners: Corners,
  products: [Product],
  triangle: Triangle,
  compounds: [Compound],
  numbers: [u32],
  recipe: Point,
) {
  require is_renumbering(corners, products, triangle, compounds, numbers)
  require recipe.is_mixture(), tiling.holds(surface.formulas_of(compounds), triangle, recipe)
  claim holds(products, corners, recipe)

  [i, j, k] = triangle
  prove is_product_of(numbers[i], products, i, compounds)
  prove is_product_of(numbers[j], products, j, compounds)
  prove is_product_of(numbers[k], products, k, compounds)
  (p, q, r) = (compounds[i].formula, compounds[j].formula, compounds[k].formula)

  // Each call covers two of the six orders.
  any_order_is_inside(p, q, r, recipe)
  any_order_is_inside(q, r, p, recipe)
  any_order_is_inside(r, p, q, recipe)
}

proof fn renumbering_keeps_the_surface(
  map: PhaseMap,
  lowest: [Triangle],
  compounds: [Compound],
  numbers: [u32],
) {
  require surface.is_lowest_surface(lowest, compounds), map.triangles.size == lowest.size
  require every at in 0..lowest.size {
    is_renumbering(map.triangles[at], map.products, lowest[at], compounds, numbers)
  }

  claim map.has_no_gap()
  claim map.is_lowest_for(compounds)

  prove every recipe: Point {
    if recipe.is_mixture() { map.has_a_triangle_for(recipe) }
  } by {
    formulas = surface.formulas_of(compounds)
    if lowest.find_where(triangle => tiling.holds(formulas, triangle, recipe)) is some(at) {
      renumbering_keeps_a_recipe(
        map.triangles[at],
        map.products,
        lowest[at],
        compounds,
        numbers,
        recipe,
      )
    }
  }
}
