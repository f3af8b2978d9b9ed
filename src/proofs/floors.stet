part of floors

spec fn Bounds.has(self, count: Int, atoms: Int) -> Bool {
  @least * atoms <= count * whole <= @most * atoms
}

spec fn Bounds.rise(self, slope: Int) -> Int {
  slope * if slope < 0 { @most } else { @least }
}

spec fn Group.holds(self, member: Member) -> Bool {
  opaque

  formula = member.formula
  @floor.at(formula) <= member.energy.value() * formula.atoms()
    and @b.has(formula.b, formula.atoms())
    and @c.has(formula.c, formula.atoms())
    and formula.elements().has_all(@common)
}

spec fn Group.holds_run(self, members: [Member], order: [Size], start: Int) -> Bool {
  0 <= start
    and start + @size <= order.size
    and every at in start..start + @size { order[at] < members.size and @holds(members[order[at]]) }
}

spec fn Group.clears(self, plane: Plane) -> Bool {
  opaque

  (@floor.base.value() - plane.base.value()) * whole
      + @b.rise(@floor.per_b.value() - plane.per_b.value())
      + @c.rise(@floor.per_c.value() - plane.per_c.value())
    > 0
}

spec fn is_an_order(order: [Size], count: Int) -> Bool {
  order.size == count
    and has_no_repeats(order)
    and (every position in order { position < count })
    and every position in 0..count { order.has(position) }
}

proof fn rising(bounds: Bounds, slope: Int, count: Int, atoms: Int) {
  require bounds.has(count, atoms)
  claim bounds.rise(slope) * atoms <= slope * count * whole
}

proof fn a_member_clears_it_too(group: Group, member: Member, plane: Plane) {
  require group.holds(member), group.clears(plane)
  claim member.is_above(plane)

  (formula, floor) = (member.formula, group.floor)
  (per_b, per_c) =
    (floor.per_b.value() - plane.per_b.value(), floor.per_c.value() - plane.per_c.value())
  rising(group.b, per_b, formula.b, formula.atoms())
  rising(group.c, per_c, formula.c, formula.atoms())
  least =
    (floor.base.value() - plane.base.value()) * whole + group.b.rise(per_b) + group.c.rise(per_c)
  prove least * formula.atoms() > 0
}

proof fn skipping(
  group: Group,
  members: [Member],
  order: [Size],
  start: Int,
  elements: Elements,
  planes: [Plane],
) {
  require group.holds_run(members, order, start)
  require not elements.has_all(group.common) or any plane in planes { group.clears(plane) }
  claim every at in start..start + group.size {
    not members[order[at]].is_wanted(elements, planes)
  } by {
    if planes.first_where(plane => group.clears(plane)) is some(plane) {
      a_member_clears_it_too(group, members[order[at]], plane)
    }
  }
}
