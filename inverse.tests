import random
import ./samples { Rows, any_shape, any_values, full_triangle, plain_inverse }
import ./shape { Link }

test "every slot gets the full inverse's entry" (rows: Rows, reach: Rows, seed: u64) {
  var rng = random.new(seed)
  shape = any_shape(rows, reach, edit rng)
  var values = any_values(shape, edit rng)
  triangle = full_triangle(shape, values)
  expected = plain_inverse(List.filled_by(rows, a => {
    List.filled_by(rows, b => triangle[max(a, b)][min(a, b)])
  }))

  ldl.factor(shape, edit values, List.filled(rows, 1.0), 1e14)
  invert(shape, edit values)
  for row in 0..rows {
    for column in shape.first_column(row)..=row {
      expect values[shape.slot(row, column)].is_near(expected[row][column], 1e-14)
    }
  }
}

// Each row spans all the earlier ones, so an infinity times a zero would spread to any of them.
test "an overflow is found in any lane of any band" {
  shape = Shape.covering(
    List.filled_by(35, row => u32(row)),
    List.filled_by(35, row => Link { a: u32(row), b: 0 }),
  )

  tiny = each(0..35)
  var factors = List.filled(shape.slots(), 0.0)
  for row in 0..35 {
    factors[shape.slot(row, row)] = if row == tiny { 1e-310 } else { 1.0 }
  }

  expect invert(shape, edit factors) fails Overflow { row } and row == tiny
}

// Rows 1 and 2 move almost freely but together, and row 0 depends only on how they differ. So what
// it inherits is the small difference of huge numbers.
test "rounding can't take a variance below its pivot's share" {
  var rng = random.new(each(0..50))
  shape = Shape.covering([0, 1, 2], [Link { a: 1, b: 0 }, Link { a: 2, b: 0 }])
  (ratio, weight) = (rng.float(), rng.float())
  var values = [1.0, weight, 1.0, -weight * ratio, -ratio, 1e-40]
  invert(shape, edit values)
  expect values[0] >= 1.0
}
