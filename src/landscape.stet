// Every compound that was compiled, and how high each is above the planes of the map's triangles.
import arrays
import ./compounds { Entry }
import ./decimals { Number }
import ./floors { Plane }
import ./geometry { Elements, Formula, Triangle, pure_elements, turn }
import ./index_file { BadIndex }
import ./phase_map { PhaseMap, Product }
import ./quick_shares
import ./sums { Places, Quotient, Sum }

// The energy is per atom, and in the list's own unit.
pub data Site { name: Text, formula: Formula, energy: Sum }

// The triangles are the map's, with their corners as positions of sites.
pub type Landscape {
  pub readonly sites: List<Site>,
  pub readonly triangles: List<Triangle>,
  triangles_at: List<List<Size>>,  // for each site, the triangles that it's a corner of
  position_by_name: Map<List<u8>, Size>,
  places: Places,
}

// Fails if the map can't have been compiled from this list.
pub fn Landscape.new(map: PhaseMap, list: [u8]) -> Landscape fails BadIndex {
  entries = compounds.parse_entries(list) catch _ { fail :damaged }
  var position_by_name = Map<List<u8>, Size>()
  for position, entry in entries { position_by_name[copy entry.name.bytes] = position }

  positions = map.products.map(product => position_of(product, entries, position_by_name))
  triangles = List<Triangle>.filled_by(map.triangles.size, at => {
    [p, q, r] = map.triangles[at]
    [positions[p], positions[q], positions[r]]
  })

  var triangles_at = List.filled(entries.size, List<Size>())
  for at, triangle in triangles {
    [p, q, r] = triangle
    if turn(entries[p].formula, entries[q].formula, entries[r].formula) == 0 { fail :damaged }
    for corner in triangle { triangles_at[corner].push(at) }
  }

  places = sums.places_for(entries.map(entry => entry.energy))
  sites = entries.map(entry => Site {
    name: entry.name,
    formula: entry.formula,
    energy: Sum(entry.energy, places),
  })

  Landscape { sites, triangles, triangles_at, position_by_name, places }
}

fn position_of(product: Product, entries: [Entry], position_by_name: Map<List<u8>, Size>) -> Size {
  position = position_by_name.get(product.name.bytes) else fail BadIndex.damaged
  if entries[position].formula != product.formula { fail BadIndex.damaged }
  position
}

pub fn Landscape.is_stable(self, site: Size) -> Bool { not @triangles_at[site].is_empty() }

// Returns the positions of the products that one of the map's answers names.
pub fn Landscape.products_in(self, answer: [u8]) -> List<Size> {
  var products = List<Size>(), is_name = true
  for word in answer.words() {
    if is_name {
      products.push(@position_by_name.get(word) else panic("each product is a site"))
    }

    is_name = not is_name
  }

  products
}

// Returns a number in a form that heights can be compared with.
pub fn Landscape.as_height(self, number: Number) -> Quotient {
  Quotient { sum: Sum(number, @places), divisor: 1 }
}

// Returns the site's height above the lowest surface. The products are those of its own formula.
pub fn Landscape.gap(self, site: Size, products: [Size]) -> Quotient fails BadIndex {
  Formula { a, b, c } = @sites[site].formula
  home = @triangles_at[@least_crowded(products)].first_where(at => {
    [p, q, r] = @triangles[at]
    corners = [@sites[p].formula, @sites[q].formula, @sites[r].formula]
    quick_shares.split(corners, quick_shares.Recipe { a, b, c }) is not none
  }) else panic("the products are corners of a triangle that holds the recipe")

  @height_above(home, site)
}

// Returns the elements of a recipe that has these products.
pub fn Landscape.elements_of(self, products: [Size]) -> Elements {
  Elements {
    a: products.any(product => @sites[product].formula.a > 0),
    b: products.any(product => @sites[product].formula.b > 0),
    c: products.any(product => @sites[product].formula.c > 0),
  }
}

// Returns the triangles that touch a recipe which has these products.
pub fn Landscape.triangles_with(self, products: [Size]) -> List<Size> {
  @triangles_at[@least_crowded(products)].filter(
    at => products.all(product => @triangles[at].has(product))
  )
}

// Returns the site's greatest height above the triangles' planes, or none if that's over the limit.
pub fn Landscape.margin(self, site: Size, triangles: [Size], limit: Quotient) -> Quotient?
    fails BadIndex {
  var greatest = @height_above(triangles[0], site)
  for triangle in triangles[1..] {
    if greatest.compare(limit) > 0 { return none }
    height = @height_above(triangle, site)
    if height.compare(greatest) > 0 { greatest = height }
  }

  if greatest.compare(limit) > 0 { none } else { greatest }
}

// Returns a plane that's at least `limit` above the triangle's, and hardly more. Its energies are
// in the unit of the sums' bounds.
pub fn Landscape.ceiling(self, triangle: Size, limit: Quotient) -> Plane {
  [p, q, r] = @triangles[triangle]
  [a, b, c] = arrays.map(pure_elements, element => {
    plane_at(@sites[p], @sites[q], @sites[r], element).high().add(limit.high())
  })

  Plane.through(a, b, c)
}

// One corner may have thousands of triangles, so a search starts from another if it can.
fn Landscape.least_crowded(self, products: [Size]) -> Size {
  products.min_by(product => @triangles_at[product].size) else panic("an answer has a product")
}

// Fails if the site is below the plane, which it never is in a map that was compiled from the list.
fn Landscape.height_above(self, triangle: Size, site: Size) -> Quotient fails BadIndex {
  [p, q, r] = @triangles[triangle]
  height = height_of(@sites[p], @sites[q], @sites[r], @sites[site])
  if height.sum.sign() < 0 { fail :damaged }
  height
}

// Returns how far s is above the plane through the others, per atom.
fn height_of(p: Site, q: Site, r: Site, s: Site) -> Quotient {
  plane = plane_at(p, q, r, s.formula)
  Quotient {
    sum: weighted(s, plane.divisor).plus(plane.sum.times(-1)),
    divisor: plane.divisor * s.formula.atoms(),
  }
}

// Returns the energy of a whole formula on the plane through the sites, by Cramer's rule.
fn plane_at(p: Site, q: Site, r: Site, formula: Formula) -> Quotient {
  area = turn(p.formula, q.formula, r.formula)
  direction = area.sign()
  sum = weighted(p, turn(q.formula, r.formula, formula) * direction)
    .plus(weighted(q, turn(r.formula, p.formula, formula) * direction))
    .plus(weighted(r, turn(p.formula, q.formula, formula) * direction))
  Quotient { sum, divisor: area * direction }
}

// Returns a multiple of the energy of the site's whole formula.
fn weighted(site: Site, weight: Int) -> Sum { site.energy.times(weight * site.formula.atoms()) }
