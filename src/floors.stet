// Finds the few compounds that may be under some planes, without trying them all.
//
// The compounds are in nested groups of neighbors. Each group has a floor, which is a plane that
// none of them is below. A search skips a group whose floor is above one of its planes.
part proofs/floors

import big { Integer }
import ./geometry { Count, Elements, Formula, place_of }
import ./integers { ceil_div }

// A compound, with a lower bound on its energy per atom. compounds.stet compares its other forms.
pub data Member { formula: Formula, energy: Integer }

// The energy per atom is `base`, plus `per_b` and `per_c` times the proportions of those elements.
pub data Plane { base: Integer, per_b: Integer, per_c: Integer }

// The energy of a whole formula on the plane.
pub spec fn Plane.at(self, formula: Formula) -> Int {
  @base.value() * formula.atoms() + @per_b.value() * formula.b + @per_c.value() * formula.c
}

pub spec fn Member.is_above(self, plane: Plane) -> Bool {
  opaque

  @energy.value() * @formula.atoms() > plane.at(@formula)
}

// Returns the plane on which the pure elements have these energies.
pub fn Plane.through(a: Integer, b: Integer, c: Integer) -> Plane {
  claim every formula: Formula {
    result.at(formula) == a.value() * formula.a + b.value() * formula.b + c.value() * formula.c
  }

  Plane { base: a, per_b: b.sub(a), per_c: c.sub(a) }
}

// Bounds on an element's proportion of the atoms, as parts of `whole`.
data Bounds { least: Int, most: Int }
const whole = 1 << 40

fn bounds_of(count: Int, atoms: Int) -> Bounds {
  proved require count >= 0, atoms > 0
  claim result.has(count, atoms)

  Bounds { least: count * whole / atoms, most: (count * whole).ceil_div(atoms) }
}

fn Bounds.with(self, other: Bounds) -> Bounds {
  claim every count: Count {
    every atoms: Count {
      if @has(count, atoms) or other.has(count, atoms) { result.has(count, atoms) }
    }
  }

  Bounds { least: min(@least, other.least), most: max(@most, other.most) }
}

// Returns the least that a slope can add at any of these proportions, times `whole`.
fn Bounds.least_rise(self, slope: Integer) -> Integer {
  claim result.value() == @rise(slope.value())

  slope.mul_int(if slope.sign() < 0 { @most } else { @least })
}

// `common` has the elements that are in every member.
data Group { size: Size, floor: Plane, b: Bounds, c: Bounds, common: Elements }

// Returns the group of one member, with a floor that has this plane's slope.
fn group_of(member: Member, slope: Plane) -> Group {
  claim result.size == 1 and result.holds(member)
  claim result.floor.per_b == slope.per_b and result.floor.per_c == slope.per_c

  formula = member.formula
  rise = slope.per_b.mul_int(formula.b).add(slope.per_c.mul_int(formula.c))
  Group {
    size: 1,
    floor: Plane {
      ..slope,
      base: member.energy.sub(ceil_div(rise, Integer.from_int(formula.atoms()))),
    },
    b: bounds_of(formula.b, formula.atoms()),
    c: bounds_of(formula.c, formula.atoms()),
    common: formula.elements(),
  }
}

fn Group.add(edit self, member: Member) {
  claim @size == old @size + 1 and @holds(member)
  claim every other: Member {
    if (old self).holds(other) { @holds(other) }
  }

  own = group_of(member, @floor)
  if own.floor.base.compare(@floor.base) < 0 { @floor.base = own.floor.base }
  @size += 1
  @b = @b.with(own.b)
  @c = @c.with(own.c)
  @common = Elements {
    a: @common.a and own.common.a,
    b: @common.b and own.common.b,
    c: @common.c and own.common.c,
  }
}

// If this is true, every member is above the plane.
fn Group.is_above(self, plane: Plane) -> Bool {
  claim result == @clears(plane)

  @floor.base.sub(plane.base)
      .mul_int(whole)
      .add(@b.least_rise(@floor.per_b.sub(plane.per_b)))
      .add(@c.least_rise(@floor.per_c.sub(plane.per_c)))
      .sign()
    > 0
}

// A group is a run of `order`. `groups_at` has those that start at each place, largest first.
pub type Floors {
  order: List<Size>,
  groups_at: List<List<Group>>,
  pub readonly members: ProofOnly<List<Member>>,
}
  claim is_an_order(@order, @members.size) and @groups_at.size == @order.size
  claim every start, groups in @groups_at {
    every group in groups { group.holds_run(@members, @order, start) }
  }

// Any slope gives the right answers. The lowest surface's lets a search skip the most.
pub fn Floors.new(members: [Member], slope_at: fn(Formula) -> Plane) -> Floors {
  claim result.members == members

  places = members.map(member => place_of(member.formula))
  var order = List<Size>.filled_by(members.size, position => position)
  order.sort_by_int(position => places[position])

  var groups_at = List.filled(order.size, List<Group>())
  for (start, end) in nested_runs(order.map(position => places[position])) {
    slope = slope_at(members[order[(start + end) / 2]].formula)
    groups_at[start].push(group_of_run(members, order, start, end, slope))
  }

  Floors { order, groups_at, members: proof_only(members) }
}

fn group_of_run(members: [Member], order: [Size], start: Size, end: Size, slope: Plane) -> Group {
  require start < end <= order.size
  claim result.holds_run(members, order, start)

  var group = group_of(members[order[start]], slope)
  for at in start + 1..end { group.add(members[order[at]]) }

  group
}

// Halves the map again and again, along the Z-order curve that these sorted places are on. Returns
// where each part starts and ends, before those of its own halves.
fn nested_runs(places: [Int]) -> List<(Size, Size)> {
  var runs = List<(Size, Size)>(), waiting: List<(Size, Size)> = [(0, places.size)]
  while waiting.pop() is some((start, end)) {
    if end - start < 2 { continue }
    runs.push((start, end))
    (first, last) = (places[start], places[end - 1])
    middle = if first == last {
      (start + end) / 2
    } else {
      bit = 1 << ((first ^ last).bit_width() - 1)
      start + places[start..end].partition_point(place => (place & bit) == 0)
    }

    waiting.extend([(start, middle), (middle, end)])
  }

  runs
}

pub spec fn Member.is_wanted(self, elements: Elements, planes: [Plane]) -> Bool {
  elements.has_all(@formula.elements()) and every plane in planes { not @is_above(plane) }
}

pub spec fn has_no_repeats(positions: [Size]) -> Bool {
  every later in 0..positions.size {
    every earlier in 0..later { positions[earlier] != positions[later] }
  }
}

// Returns the positions of the members that have only these elements and are above none of the
// planes, along with a few others.
pub fn Floors.candidates(self, elements: Elements, planes: [Plane]) -> List<Size> {
  claim has_no_repeats(result) and every position in result { position < @members.size }
  claim every position, member in @members {
    if member.is_wanted(elements, planes) { result.has(position) }
  }

  var found = List<Size>(), at = 0
  while at < @order.size {
    invariant every position in found { @order[..at].has(position) }
    invariant every position in @order[..at] {
      if @members[position].is_wanted(elements, planes) { found.has(position) }
    }

    skipped = @groups_at[at].first_where(group => {
      not elements.has_all(group.common) or planes.any(plane => group.is_above(plane))
    })

    if skipped is some(group) {
      proof skipping(group, @members, @order, at, elements, planes)
      at += group.size
    } else {
      found.push(@order[at])
      at += 1
    }
  }

  found
}
