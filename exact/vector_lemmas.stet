// What rearranging a vector's entries does to a dot product.

part of vector

pub proof fn merging_keeps_products(
  short_row: Vector,
  row: Vector,
  short_x: Vector,
  x: Vector,
  size: Int,
) {
  require is_added(short_row, row, size), is_merged(short_x, x, size)

  about is_added(short_row, row, size), is_merged(short_x, x, size)
  claim product(short_row, short_x.ideal()) == product(row, x.ideal())

  same_start_same_dot(short_row.ideal(), short_x.ideal(), row.ideal(), x.ideal(), size - 2)
}
