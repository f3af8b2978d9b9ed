// Finds the lower convex hull of the compounds, which is the surface of lowest energy.
import ./compounds { Compound }
import ./geometry { Triangle, place_of }
import ./mesh { Mesh }
import ./surface { is_lowest_surface }

// Without a compound of this element alone, some mixtures would have nothing to settle into.
pub data MissingElement { position: Size }

// Returns triangles that cover every mixture once. Their corners are the hull's true corners, so a
// compound that only ties with a mixture of others is left out.
pub fn lowest_surface(compounds: [Compound]) -> List<Triangle> {
  claim if succeeds { is_lowest_surface(result, compounds) }

  var order = List<(Int, Size)>.filled_by(compounds.size, i => (place_of(compounds[i].formula), i))
  order.sort_by_int(((place, _)) => place)
  lowest = order.chunks_by(((place, _)) => place).map(forms => lowest_form(forms, compounds))
  pure: Triangle = [
    find_pure(0, compounds, lowest),
    find_pure(1, compounds, lowest),
    find_pure(2, compounds, lowest),
  ]

  // Each round adds the compounds that lie between those of the rounds before it. So the surface is
  // refined evenly, and a compound is near the last one that was added.
  var mesh = Mesh(compounds, pure)
  for round in reverse 0..lowest.size.bit_width() {
    for at in (1 << round) - 1..lowest.size by 2 << round { mesh.add(lowest[at]) }
  }

  // A flat face is cut into a fan around its last corner in this order. The order is made from the
  // compounds, and not from their positions in the list.
  triangles = mesh.triangles((i, j) => {
    if pure.has(i) != pure.has(j) { pure.has(i) } else { is_before(compounds[i], compounds[j]) }
  })

  if not surface.check(triangles, compounds, order.map(((_, index)) => index)) {
    panic("the surface that was found isn't the lowest")
  }

  triangles
}

fn find_pure(position: Size, compounds: [Compound], lowest: [Size]) -> Size {
  lowest.first_where(index => compounds[index].formula.is_pure(position))
    else fail MissingElement { position }
}

// Of compounds that have the same proportions, returns the lowest, and then the first by name.
fn lowest_form(forms: [(Int, Size)], compounds: [Compound]) -> Size {
  var lowest = forms[0].1
  for (_, index) in forms[1..] {
    if is_before(compounds[index], compounds[lowest]) { lowest = index }
  }

  lowest
}

// Orders compounds by energy, and then by name.
fn is_before(first: Compound, second: Compound) -> Bool {
  order = first.energy.compare(second.energy)
  order < 0 or (order == 0 and first.name < second.name)
}
