// All that's needed to answer a recipe. Compounds that aren't corners of the lowest surface are
// left out, so no search can name one.
part proofs/phase_map

import ./compounds { Compound }
import ./geometry { Formula, Point, Triangle }
import ./graph { Graph }
import ./grid
import ./hull
import ./shares { is_inside }
import ./surface { is_lowest }

pub data Product { name: Text, formula: Formula }

// The positions of three products in a map.
pub type Corners = [u32; 3]

// The products are sorted by name, and each triangle lists its corners in that order. So an answer
// on an edge reads the same from the triangles on both sides.
pub data PhaseMap { products: List<Product>, triangles: List<Corners>, graph: Graph }

pub fn PhaseMap.formulas_of(self, triangle: Corners) -> [Formula; 3] {
  [p, q, r] = triangle
  [@products[p].formula, @products[q].formula, @products[r].formula]
}

// Whether every position in the map is that of something which is there.
pub spec fn PhaseMap.is_sound(self) -> Bool {
  @graph.is_sound(@triangles.size)
    and every triangle in @triangles { triangle[0] < triangle[1] < triangle[2] < @products.size }
}

// Whether the recipe is in the triangle, or on its boundary.
pub spec fn holds(products: [Product], triangle: Corners, recipe: Point) -> Bool {
  [p, q, r] = triangle
  max(p, max(q, r)) < products.size
    and is_inside([products[p].formula, products[q].formula, products[r].formula], recipe)
}

pub spec fn PhaseMap.has_a_triangle_for(self, recipe: Point) -> Bool {
  any triangle in @triangles { holds(@products, triangle, recipe) }
}

pub spec fn PhaseMap.has_no_gap(self) -> Bool {
  opaque

  every recipe: Point {
    if recipe.is_mixture() { @has_a_triangle_for(recipe) }
  }
}

// Whether each triangle has the names and formulas of three compounds, in some order, and no
// compound is below the plane through those.
pub spec fn PhaseMap.is_lowest_for(self, compounds: [Compound]) -> Bool {
  every triangle in @triangles {
    any found: Triangle {
      is_lowest(found, compounds) and stands_for(triangle, @products, found, compounds)
    }
  }
}

pub spec fn stands_for(
  triangle: Corners,
  products: [Product],
  found: Triangle,
  compounds: [Compound],
) -> Bool {
  opaque

  every corner in triangle {
    any index in found { is_product_of(corner, products, index, compounds) }
  }
}

pub spec fn is_product_of(
  number: Int,
  products: [Product],
  index: Int,
  compounds: [Compound],
) -> Bool {
  products.get(number) is some(product)
    and compounds.get(index) is some(compound)
    and product.name == compound.name
    and product.formula == compound.formula
}

pub fn compile(compounds: [Compound]) -> PhaseMap {
  claim if succeeds { result.has_no_gap() and result.is_lowest_for(compounds) }

  lowest = hull.lowest_surface(compounds)
  corners = corners_by_name(lowest, compounds)
  numbers = number_corners(corners, compounds.size)
  products = corners.map(i => Product { name: compounds[i].name, formula: compounds[i].formula })

  map = PhaseMap {
    products,
    triangles: lowest.map(triangle => renumbered(triangle, numbers)),
    graph: grid.build_graph(compounds.map(compound => compound.formula), lowest),
  }

  proof renumbering_keeps_the_surface(map, lowest, compounds, numbers)
  map
}

fn corners_by_name(triangles: [Triangle], compounds: [Compound]) -> List<Size> {
  claim every triangle in triangles {
    every index in triangle { result.has(index) }
  }

  var is_corner = List.filled(compounds.size, false)
  for done, triangle in triangles {
    invariant is_corner.size == compounds.size and every earlier in triangles[..done] {
      every index in earlier { index < compounds.size and is_corner[index] }
    }

    [p, q, r] = triangle
    (is_corner[p], is_corner[q], is_corner[r]) = (true, true, true)
  }

  indexes = List<Size>.filled_by(compounds.size, i => i)
  prove every i in 0..compounds.size { indexes[i] == i and indexes.has(i) }
  indexes.filter(i => is_corner[i]).sorted_by(i => compounds[i].name[..])
}

// Returns each compound's position among the corners.
fn number_corners(corners: [Size], compound_count: Size) -> List<u32> {
  claim result.size == compound_count
  claim every index in corners {
    index < compound_count and corners.get(result[index]) == index
  }

  var numbers = List.filled(compound_count, u32(0))
  for number, index in corners { numbers[index] = u32(number) }

  numbers
}

fn renumbered(triangle: Triangle, numbers: [u32]) -> Corners {
  claim is_reordering(result, numbers[triangle[0]], numbers[triangle[1]], numbers[triangle[2]])

  (p, q, r) = (numbers[triangle[0]], numbers[triangle[1]], numbers[triangle[2]])
  (low, high) = (min(p, q), max(p, q))
  [min(low, r), r.clamp(low, high), max(high, r)]
}

test "only the corners of the lowest surface are kept" {
  map = compile(compounds.parse("Nd 1 0 0 0\nFe 0 1 0 0\nB 0 0 1 0\nFeB 0 1 1 -1\nFe3B 0 3 1 -0.4"))
  expect map.products.map(product => product.name) == ["B", "Fe", "FeB", "Nd"]
  expect map.triangles.sorted_by(corners => corners[0]) == [[0, 2, 3], [1, 2, 3]]
}
