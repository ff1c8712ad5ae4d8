// What rearranging a vector's entries does to a dot product.

part of vector

pub proof fn merging_keeps_products(
  short_row: Vector,
  row: Vector,
  short_x: Vector,
  x: Vector,
  size: Int,
) {
  require is_added(short_row, row, size), is_merged(short_x, x, size)

  about is_added(short_row, row, size), is_merged(short_x, x, size)
  claim product(short_row, short_x.ideal()) == product(row, x.ideal())

  same_start_same_dot(short_row.ideal(), short_x.ideal(), row.ideal(), x.ideal(), size - 2)
}

pub proof fn merging_keeps_short_products(short: Vector, long: Vector, size: Int) {
  require is_merged(short, long, size)

  about is_merged(short, long, size)
  claim every x: Ideal {
    if x.fits(size - 1) { product(short, x) == product(long, x) }
  }
}

pub proof fn adding_repeats_the_last(short: Vector, long: Vector, size: Int) {
  require is_added(short, long, size)

  about is_added(short, long, size)
  claim every x: Ideal {
    if x.fits(size - 1) {
      product(short, x) == product(long, x.with_last_repeated(size - 1))
    }
  } by {
    longer = x.with_last_repeated(size - 1)
    dot_ends_by(long.ideal(), longer, size)
    same_start_same_dot(short.ideal(), x, long.ideal(), longer, size - 2)
  }
}
