// The laws of the dot product.

part of vector

pub proof fn product_is_symmetric() {
  claim every u: Vector {
    every v: Vector { product(u, v) == product(v, u) }
  }
}

// Whether w is a * u + b * v.
spec fn is_weighted_sum(w: Vector, a: Int, u: Vector, b: Int, v: Vector) -> Bool {
  w.entries.size == u.entries.size
    and w.entries.size == v.entries.size
    and every i in 0..w.entries.size {
      w.entries[i].value() == a * u.entries[i].value() + b * v.entries[i].value()
    }
}

proof fn product_is_linear(w: Vector, a: Int, u: Vector, b: Int, v: Vector) {
  require is_weighted_sum(w, a, u, b, v)
  claim every x: Vector { product(w, x) == a * product(u, x) + b * product(v, x) } by {
    partial_product_is_linear(w, a, u, b, v, x, min(w.entries.size, x.entries.size))
  }
}

proof fn partial_product_is_linear(
  w: Vector,
  a: Int,
  u: Vector,
  b: Int,
  v: Vector,
  x: Vector,
  count: Int,
) {
  require is_weighted_sum(w, a, u, b, v), 0 <= count <= min(w.entries.size, x.entries.size)
  claim partial_product(w, x, count)
    == a * partial_product(u, x, count) + b * partial_product(v, x, count)

  if count > 0 { partial_product_is_linear(w, a, u, b, v, x, count - 1) }
}

pub proof fn merging_keeps_products(
  short_row: Vector,
  row: Vector,
  short_x: Vector,
  x: Vector,
  size: Int,
) {
  require is_added(short_row, row, size), is_merged(short_x, x, size)

  about is_added(short_row, row, size), is_merged(short_x, x, size)
  claim product(short_row, short_x) == product(row, x)

  prove every count in 0..=size - 2 {
    partial_product(short_row, short_x, count) == partial_product(row, x, count)
  }
}
