import big { Integer }

test "a rough spot is within a part of the exact one, and on the map" (recipe: Recipe) {
  Recipe { a, b, c } = recipe
  total = a + b + c
  if total == 0 { return }
  exact = Spot { b: Int(i128(b) * spot_parts / total), c: Int(i128(c) * spot_parts / total) }
  long = shares.Recipe { a: Integer.from_int(a), b: Integer.from_int(b), c: Integer.from_int(c) }
  expect long.spot() == exact

  rough = recipe.spot()
  expect (rough.b - exact.b).abs() <= 1 and (rough.c - exact.c).abs() <= 1
  expect rough.b + rough.c <= spot_parts
}
