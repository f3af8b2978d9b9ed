// A convex surface of triangles that know their neighbors. Adding a compound only visits the
// facets on the way to it, and those that it replaces.
import ./compounds { Compound }
import ./geometry { Triangle, turn }
import ./surface

// The corners are counterclockwise. Edge k runs from corner k to the next, and `across[k]` is the
// facet on its other side.
data Facet { corners: [u32; 3], across: [u32; 3], is_removed: Bool = false }

// This is what's across a side of the map.
const outside = u32.max_value()

fn next(corner: Int) -> Int {
  if corner == 2 { 0 } else { corner + 1 }
}

// An edge around a group of facets, and the facet that's beyond it.
data RimEdge { from: u32, to: u32, beyond: u32 }

pub type Mesh {
  compounds: [Compound],
  facets: List<Facet>,
  last_visited: u32 = 0,    // The next walk starts here.
  removed: List<u32> = [],  // New facets take these places.
  rim: List<RimEdge> = [],
  fan_facet_from: List<u32>,  // For each compound, the new facet whose rim edge starts there.
}

pub fn Mesh.new(compounds: [Compound], pure: Triangle) -> Mesh {
  corners = [u32(pure[0]), u32(pure[1]), u32(pure[2])]
  Mesh {
    compounds,
    facets: [Facet { corners, across: [outside; 3] }],
    fan_facet_from: List.filled(compounds.size, outside),
  }
}

fn Mesh.turn(self, first: u32, second: u32, third: u32) -> Int {
  turn(@compounds[first].formula, @compounds[second].formula, @compounds[third].formula)
}

// The result is positive if the compound is above the facet's plane, and zero if it's on it.
fn Mesh.side(self, facet: u32, index: u32) -> Int {
  [p, q, r] = @facets[facet].corners
  surface.side_of_plane(@compounds[p], @compounds[q], @compounds[r], @compounds[index])
}

// Returns a facet that holds the compound's proportions. On a convex surface, crossing any edge
// that has them on its far side never leads in a circle.
fn Mesh.walk_to(edit self, index: u32) -> u32 {
  loop {
    Facet { corners, across, .. } = @facets[@last_visited]
    edge = [0, 1, 2].first_where(k => @turn(corners[k], corners[next(k)], index) < 0)
      else return @last_visited
    @last_visited = across[edge]
  }
}

// Whether the surface is under the compound or touches it.
fn Mesh.is_under(edit self, index: Size) -> Bool {
  facet = @walk_to(u32(index))
  @side(facet, u32(index)) >= 0
}

// If the compound is below the surface, replaces the facets that it can see with a fan around it.
pub fn Mesh.add(edit self, index: Size) {
  if @is_under(index) { return }
  apex = u32(index)
  @remove_seen_from(apex, @last_visited)

  for at in 0..@rim.size {
    RimEdge { from, to, beyond } = @rim[at]

    // A compound of two elements is in line with the rim where that follows its side of the map.
    if beyond == outside and @turn(from, to, apex) == 0 { continue }
    facet = @put(Facet { corners: [from, to, apex], across: [beyond, outside, outside] })
    if beyond != outside {
      @facets[beyond].across[@facets[beyond].position_of(to)] = facet
    }

    @fan_facet_from[from] = facet
    @last_visited = facet
  }

  for edge in @rim {
    (facet, following) = (@fan_facet_from[edge.from], @fan_facet_from[edge.to])
    if facet != outside and following != outside {
      @facets[facet].across[1] = following
      @facets[following].across[2] = facet
    }
  }

  for edge in @rim { @fan_facet_from[edge.from] = outside }
}

fn Facet.position_of(self, corner: u32) -> Int {
  @corners.find(corner) else panic("neighbors share the ends of their edge")
}

// Removes the facets that the compound is below, starting from one of them, and sets `rim`. A facet
// that's level with it goes too, or one of its corners could be left in the middle of a flat face.
fn Mesh.remove_seen_from(edit self, index: u32, start: u32) {
  @rim.clear()
  var at = @removed.size
  @remove(start)
  while at < @removed.size {
    Facet { corners, across, .. } = copy @facets[@removed[at]]
    at += 1
    for k, beyond in across {
      if beyond != outside and @facets[beyond].is_removed { continue }
      if beyond != outside and @side(beyond, index) <= 0 {
        @remove(beyond)
      } else {
        @rim.push(RimEdge { from: corners[k], to: corners[next(k)], beyond })
      }
    }
  }
}

fn Mesh.remove(edit self, facet: u32) {
  @facets[facet].is_removed = true
  @removed.push(facet)
}

fn Mesh.put(edit self, facet: Facet) -> u32 {
  if @removed.pop() is some(position) {
    @facets[position] = facet
    return position
  }

  @facets.push(facet)
  u32(@facets.size - 1)
}

// Returns the surface with each flat face cut into a fan, around its last corner in this order.
pub fn Mesh.triangles(self, is_before: fn(Size, Size) -> Bool) -> List<Triangle> {
  var triangles = List<Triangle>(), is_done = @facets.map(facet => facet.is_removed)
  var face = List<u32>(), rim = List<(u32, u32)>()
  triangles.reserve_exact(@facets.size - @removed.size)
  for start in 0..u32(@facets.size) {
    if is_done[start] { continue }
    is_done[start] = true
    face.push(start)
    rim.clear()
    while face.pop() is some(position) {
      Facet { corners, across, .. } = @facets[position]
      for k, beyond in across {
        to = corners[next(k)]
        if beyond == outside or @side(start, @facets[beyond].corner_before(to)) != 0 {
          rim.push((corners[k], to))
        } else if not is_done[beyond] {
          is_done[beyond] = true
          face.push(beyond)
        }
      }
    }

    var apex = rim[0].0
    for (from, _) in rim[1..] {
      if is_before(apex, from) { apex = from }
    }

    for (from, to) in rim {
      if from != apex and to != apex { triangles.push([from, to, apex]) }
    }
  }

  triangles
}

fn Facet.corner_before(self, corner: u32) -> u32 { @corners[next(next(@position_of(corner)))] }
