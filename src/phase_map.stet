// All that's needed to answer a recipe. Compounds that aren't corners of the lowest surface are
// left out, so no search can name one.
import ./compounds { Compound }
import ./geometry { Formula }
import ./graph { Graph }
import ./grid
import ./hull

pub data Product { name: Text, formula: Formula }

// The products are sorted by name, and each triangle lists its corners in that order. So an answer
// on an edge reads the same from the triangles on both sides.
pub data PhaseMap { products: List<Product>, triangles: List<[u32; 3]>, graph: Graph }

pub fn PhaseMap.formulas_of(self, triangle: [u32; 3]) -> [Formula; 3] {
  [p, q, r] = triangle
  [@products[p].formula, @products[q].formula, @products[r].formula]
}

pub fn compile(compounds: [Compound]) -> PhaseMap {
  surface = hull.lowest_surface(compounds)
  var is_corner = List.filled(compounds.size, false)
  var product_numbers = List.filled(compounds.size, u32(0))
  for triangle in surface {
    for index in triangle { is_corner[index] = true }
  }

  corners = List
    .filled_by(compounds.size, i => i)
    .filter(i => is_corner[i])
    .sorted_by(i => compounds[i].name[..])
  for number, index in corners { product_numbers[index] = u32(number) }

  PhaseMap {
    products: corners.map(i => Product { name: compounds[i].name, formula: compounds[i].formula }),
    triangles: surface.map(triangle => {
      [p, q, r] = triangle
      var numbers = [product_numbers[p], product_numbers[q], product_numbers[r]]
      numbers.sort()
      numbers
    }),
    graph: grid.build_graph(compounds.map(compound => compound.formula), surface),
  }
}

test "only the corners of the lowest surface are kept" {
  map = compile(compounds.parse("Nd 1 0 0 0\nFe 0 1 0 0\nB 0 0 1 0\nFeB 0 1 1 -1\nFe3B 0 3 1 -0.4"))
  expect map.products.map(product => product.name) == ["B", "Fe", "FeB", "Nd"]
  expect map.triangles.sorted_by(corners => corners[0]) == [[0, 2, 3], [1, 2, 3]]
}
