// Every compound that was compiled, and how high each is above the planes of the map's triangles.
part proofs/landscape

import ./answer_text { terms_of }
import ./compounds
import ./decimals { Number }
import ./floors { Member, Plane }
import ./geometry { Elements, Formula, Triangle, pure_elements, turn }
import ./index_file { BadIndex }
import ./lines
import ./phase_map { Corners, PhaseMap, Product }
import ./quick_shares
import ./shares
import ./sums { Places, Quotient, Ratio, Sum, grains, in_grains }
import ./surface { Lifted }

// One of a compound's forms, which compounds.stet compares. The energy is per atom, and in the
// list's own unit.
pub data Site { name: Text, formula: Formula, energy: Sum }

// The triangles are the map's, with their corners as positions of sites.
pub type Landscape {
  pub readonly sites: List<Site>,
  pub readonly triangles: List<Triangle>,
  triangles_at: List<List<Size>>,  // for each site, the triangles that it's a corner of
  position_by_name: Map<List<u8>, Size>,
  pub readonly places: Places,
}
  claim every site in @sites { site.energy.places == @places }
  claim every triangle in @triangles { is_proper(triangle, @sites) }
  claim are_triangles_at(@triangles_at, @triangles, @sites.size)

// How far s is above the plane through the others, per atom.
pub spec fn height_over(p: Site, q: Site, r: Site, s: Site) -> Ratio {
  opaque

  area = geometry.area(p.formula.point(), q.formula.point(), r.formula.point())
  Ratio {
    top: surface.height(p.lifted(), q.lifted(), r.lifted(), s.lifted()) * area.sign(),
    bottom: area.abs() * s.formula.atoms(),
  }
}

spec fn Site.lifted(self) -> Lifted {
  Lifted { point: @formula.point(), energy: @energy.value() * @formula.atoms() }
}

pub spec fn Landscape.height(self, triangle: Int, site: Int) -> Ratio {
  opaque

  claim result.bottom > 0

  if not (0 <= triangle < @triangles.size and 0 <= site < @sites.size) {
    return Ratio { top: 0, bottom: 1 }
  }

  [p, q, r] = @triangles[triangle]
  height_over(@sites[p], @sites[q], @sites[r], @sites[site])
}

// Whether the ratio is the site's height above a triangle that holds its formula.
pub spec fn Landscape.is_gap(self, site: Int, gap: Ratio) -> Bool {
  0 <= site < @sites.size and any at, triangle in @triangles {
    shares.is_inside(formulas_of(triangle, @sites), @sites[site].formula.point())
      and gap == @height(at, site)
  }
}

// Whether the ratio is the greatest of the site's heights above these triangles.
pub spec fn Landscape.is_greatest(self, site: Int, triangles: [Size], margin: Ratio) -> Bool {
  (any triangle in triangles { margin == @height(triangle, site) })
    and @stays_under(site, triangles, margin)
}

pub spec fn Landscape.stays_under(self, site: Int, triangles: [Size], limit: Ratio) -> Bool {
  every triangle in triangles { @height(triangle, site).is_at_most(limit) }
}

// Whether the site has the line's name and formula, and exactly its energy.
pub spec fn Site.is_read_from(self, line: [u8]) -> Bool {
  any energy: Number {
    compounds.is_read_from(line, @name, @formula, energy.digits.value(), energy.exponent)
      and @energy.value() == in_grains(energy)
  }
}

pub spec fn Landscape.is_read_from(self, list: [u8]) -> Bool {
  entries = compounds.entries_in(lines.without_byte_order_mark(list).line_list())
  @sites.size == entries.size
    and every position, site in @sites { site.is_read_from(entries[position]) }
}

// Fails if the map can't have been compiled from this list.
pub fn Landscape.new(map: PhaseMap, list: [u8]) -> Landscape fails BadIndex {
  proved require map.is_sound()
  claim if succeeds {
    result.is_read_from(list) and result.triangles.size == map.triangles.size
  }

  claim if succeeds {
    every at, triangle in result.triangles {
      every k in 0..3 {
        result.sites[triangle[k]].is_product(map.products[map.triangles[at][k]])
      }
    }
  }

  entries = compounds.parse_entries(list) catch _ { fail :damaged }
  places = sums.places_for(entries.map(entry => entry.energy))
  sites = entries.map(entry => Site {
    name: entry.name,
    formula: entry.formula,
    energy: Sum(entry.energy, places),
  })

  var position_by_name = Map<List<u8>, Size>()
  for position, site in sites { position_by_name[copy site.name.bytes] = position }
  positions = map.products.map(product => position_of(product, sites, position_by_name))
  triangles = map.triangles.map(corners => triangle_of(corners, positions, sites))
  triangles_at = triangles_by_corner(triangles, sites.size)
  Landscape { sites, triangles, triangles_at, position_by_name, places }
}

pub fn Site.is_product(self, product: Product) -> Bool {
  @name == product.name and @formula == product.formula
}

fn position_of(product: Product, sites: [Site], position_by_name: Map<List<u8>, Size>) -> Size {
  claim if succeeds { result < sites.size and sites[result].is_product(product) }

  position = position_by_name.get(product.name.bytes) else fail BadIndex.damaged
  if not sites[position].is_product(product) { fail BadIndex.damaged }
  position
}

fn triangle_of(corners: Corners, positions: [Size], sites: [Site]) -> Triangle {
  proved require every corner in corners { corner < positions.size }
  claim if succeeds {
    is_proper(result, sites) and every k in 0..3 { result[k] == positions[corners[k]] }
  }

  triangle: Triangle = [positions[corners[0]], positions[corners[1]], positions[corners[2]]]
  [p, q, r] = formulas_of(triangle, sites)
  if turn(p, q, r) == 0 { fail BadIndex.damaged }
  triangle
}

fn triangles_by_corner(triangles: [Triangle], site_count: Size) -> List<List<Size>> {
  claim are_triangles_at(result, triangles, site_count)

  var triangles_at = List.filled(site_count, List<Size>())
  for at, triangle in triangles {
    invariant are_triangles_at(triangles_at, triangles[..at], site_count)

    [p, q, r] = triangle
    triangles_at[p].push(at)
    triangles_at[q].push(at)
    triangles_at[r].push(at)
  }

  triangles_at
}

fn formulas_of(triangle: Triangle, sites: [Site]) -> [Formula; 3] {
  [p, q, r] = triangle
  [sites[p].formula, sites[q].formula, sites[r].formula]
}

pub fn Landscape.is_stable(self, site: Size) -> Bool {
  claim result == any triangle in @triangles { triangle.has(site) }

  not @triangles_at[site].is_empty()
}

// Returns the positions of the products that one of the map's answers names. Its shares aren't
// read, so they may be fractions or, with `--percent`, percentages.
pub fn Landscape.products_in(self, answer: [u8]) -> List<Size> {
  terms_of(answer)
    .map(term => @position_by_name.get(term.name) else panic("each product is a site"))
}

// Returns a number in a form that heights can be compared with.
pub fn Landscape.as_height(self, number: Number) -> Quotient {
  claim result.value() == Ratio { top: in_grains(number), bottom: 1 }
    and result.sum.places == @places

  Quotient { sum: Sum(number, @places), divisor: 1 }
}

// Returns the site's height above the lowest surface. The products are those of its own formula.
pub fn Landscape.gap(self, site: Size, products: [Size]) -> Quotient fails BadIndex {
  claim if succeeds { @is_gap(site, result.value()) and result.sum.value() >= 0 }

  Formula { a, b, c } = @sites[site].formula
  home = @triangles_at[@least_crowded(products)].first_where(at => {
    quick_shares.split(formulas_of(@triangles[at], @sites), quick_shares.Recipe { a, b, c })
      is not none
  }) else panic("the products are corners of a triangle that holds the recipe")

  @height_above(home, site)
}

// Returns the elements of a recipe that has these products.
pub fn Landscape.elements_of(self, products: [Size]) -> Elements {
  Elements {
    a: products.any(product => @sites[product].formula.a > 0),
    b: products.any(product => @sites[product].formula.b > 0),
    c: products.any(product => @sites[product].formula.c > 0),
  }
}

// A triangle touches a recipe if all of the recipe's products are among its corners.
pub spec fn Landscape.touches(self, triangle: Int, products: [Size]) -> Bool {
  @triangles.get(triangle) is some(corners) and every product in products { corners.has(product) }
}

pub fn Landscape.triangles_with(self, products: [Size]) -> List<Size> {
  claim every at in result { at < @triangles.size }
  claim every at in 0..@triangles.size { result.has(at) == @touches(at, products) }

  @triangles_at[@least_crowded(products)].filter(
    at => products.all(product => @triangles[at].has(product))
  )
}

// Returns the site's greatest height above the triangles' planes, or none if that's over the limit.
pub fn Landscape.margin(self, site: Size, triangles: [Size], limit: Quotient) -> Quotient?
    fails BadIndex {
  claim if succeeds {
    (result is not none) == @stays_under(site, triangles, limit.value())
  }

  claim if succeeds and result is some(margin) {
    @is_greatest(site, triangles, margin.value()) and margin.sum.value() >= 0
  }

  var greatest = @height_above(triangles[0], site)
  for done in 1..triangles.size {
    invariant @is_greatest(site, triangles[..done], greatest.value()) and greatest.sum.value() >= 0

    if greatest.compare(limit) > 0 { return none }
    height = @height_above(triangles[done], site)
    if height.compare(greatest) > 0 {
      proof raising_a_limit(self, site, triangles[..done], greatest.value(), height.value())
      greatest = height
    }
  }

  if greatest.compare(limit) > 0 { return none }
  greatest
}

// Whether a site that's above the plane is more than the limit above the triangle.
pub spec fn Landscape.is_ceiling(self, plane: Plane, triangle: Int, limit: Ratio) -> Bool {
  opaque

  every position, site in @sites {
    every member: Member {
      if site.is_member(member) and member.is_above(plane) {
        not @height(triangle, position).is_at_most(limit)
      }
    }
  }
}

pub spec fn Site.is_member(self, member: Member) -> Bool {
  member.formula == @formula and member.energy.value() * grains(-@energy.places) <= @energy.value()
}

// Returns a plane that's at least `limit` above the triangle's, and hardly more. Its energies are
// in the unit of the sums' bounds.
pub fn Landscape.ceiling(self, triangle: Size, limit: Quotient) -> Plane {
  require limit.sum.places == @places
  claim @is_ceiling(result, triangle, limit.value())

  [p, q, r] = @triangles[triangle]
  a = plane_at(@sites[p], @sites[q], @sites[r], pure_elements[0]).high()
  b = plane_at(@sites[p], @sites[q], @sites[r], pure_elements[1]).high()
  c = plane_at(@sites[p], @sites[q], @sites[r], pure_elements[2]).high()
  raise = limit.high()
  plane = Plane.through(a.add(raise), b.add(raise), c.add(raise))
  proof making_a_ceiling(
    self,
    triangle,
    (a.value(), b.value(), c.value()),
    raise.value(),
    limit.value(),
    plane,
  )
  plane
}

// One corner may have thousands of triangles, so a search starts from another if it can.
fn Landscape.least_crowded(self, products: [Size]) -> Size {
  claim products.has(result)

  products.min_by(product => @triangles_at[product].size) else panic("an answer has a product")
}

// Fails if the site is below the plane, which it never is in a map that was compiled from the list.
fn Landscape.height_above(self, triangle: Size, site: Size) -> Quotient fails BadIndex {
  claim if succeeds {
    result.value() == @height(triangle, site) and result.sum.value() >= 0
  }

  [p, q, r] = @triangles[triangle]
  height = height_of(@sites[p], @sites[q], @sites[r], @sites[site])
  if height.sum.sign() < 0 { fail :damaged }
  height
}

// Returns how far s is above the plane through the others, per atom.
fn height_of(p: Site, q: Site, r: Site, s: Site) -> Quotient {
  claim result.value() == height_over(p, q, r, s)

  plane = plane_at(p, q, r, s.formula)
  proof height_from_a_plane(p, q, r, s)
  Quotient {
    sum: weighted(s, plane.divisor).plus(plane.sum.times(-1)),
    divisor: plane.divisor * s.formula.atoms(),
  }
}

// Returns the energy of a whole formula on the plane through the sites, by Cramer's rule.
fn plane_at(p: Site, q: Site, r: Site, formula: Formula) -> Quotient {
  claim result.value() == plane_over(p, q, r, formula) and result.sum.places == p.energy.places

  area = turn(p.formula, q.formula, r.formula)
  direction = area.sign()
  sum = weighted(p, turn(q.formula, r.formula, formula) * direction)
    .plus(weighted(q, turn(r.formula, p.formula, formula) * direction))
    .plus(weighted(r, turn(p.formula, q.formula, formula) * direction))
  proof weighing_corners(p, q, r, formula)
  Quotient { sum, divisor: area * direction }
}

// Returns a multiple of the energy of the site's whole formula.
fn weighted(site: Site, weight: Int) -> Sum {
  claim result.value() == site.lifted().energy * weight and result.places == site.energy.places

  site.energy.times(weight * site.formula.atoms())
}
