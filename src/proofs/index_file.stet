part of index_file

// The bytes of each part of the file's head. A writer claims to add them, and a reader claims that
// if they come next, it returns the value that they were made from.

pub spec fn word_bytes(word: Int) -> [u8] {
  bits = u32.wrap(word)
  [u8.wrap(bits), u8.wrap(bits >> 8), u8.wrap(bits >> 16), u8.wrap(bits >> 24)]
}

spec fn count_bytes(count: Count) -> [u8] { [u8.wrap(count), u8.wrap(count >> 8)] }

spec fn product_bytes(product: Product) -> [u8] {
  formula = product.formula
  count_bytes(formula.a)
    + count_bytes(formula.b)
    + count_bytes(formula.c)
    + word_bytes(product.name.size)
    + product.name
}

pub spec fn products_bytes(products: [Product]) -> [u8] {
  word_bytes(products.size) + products.flat_map(product_bytes)
}

spec fn triangle_bytes(triangle: Corners) -> [u8] {
  word_bytes(triangle[0]) + word_bytes(triangle[1]) + word_bytes(triangle[2])
}

pub spec fn triangles_bytes(triangles: [Corners]) -> [u8] {
  word_bytes(triangles.size) + triangles.flat_map(triangle_bytes)
}

// Whether each size fits in its word.
pub spec fn are_countable(products: [Product], triangles: [Corners]) -> Bool {
  products.size <= u32.max_value()
    and triangles.size <= u32.max_value()
    and every product in products { product.name.size <= u32.max_value() }
}

pub spec fn starts_with_lists(body: [u8], map: PhaseMap) -> Bool {
  are_countable(map.products, map.triangles)
    and body.starts_with(products_bytes(map.products) + triangles_bytes(map.triangles))
}
