// The pure elements, the middles of the map's three sides, and its center.
const formulas = [
  Formula { a: 1, b: 0, c: 0 },
  Formula { a: 0, b: 1, c: 0 },
  Formula { a: 0, b: 0, c: 1 },
  Formula { a: 1, b: 1, c: 0 },
  Formula { a: 0, b: 1, c: 1 },
  Formula { a: 1, b: 0, c: 1 },
  Formula { a: 1, b: 1, c: 1 },
]

fn is_tiling(triangles: [Triangle]) -> Bool { Tiling(formulas, triangles).is_sound() }

expect is_tiling([[0, 1, 2]])
expect is_tiling([[0, 1, 6], [1, 2, 6], [2, 0, 6]])
expect is_tiling([[0, 3, 5], [3, 1, 4], [5, 4, 2], [3, 4, 5]])

test "no triangles, a hole or a missing corner isn't a tiling" {
  expect not is_tiling([])
  expect not is_tiling([[0, 3, 5], [3, 1, 4], [5, 4, 2]])
  expect not is_tiling([[3, 1, 4], [5, 4, 2], [3, 4, 5]])
}

test "triangles that are clockwise or flat, or don't meet edge to edge, aren't a tiling" {
  expect not is_tiling([[0, 2, 1]])
  expect not is_tiling([[0, 3, 2], [3, 1, 2], [0, 1, 3]])
  expect not is_tiling([[0, 3, 2], [3, 1, 6], [1, 2, 6]])
}

test "two layers aren't a tiling, though each triangle fits its neighbors" {
  expect not is_tiling([[0, 1, 2], [0, 3, 2], [3, 1, 2]])
}
