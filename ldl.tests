import ./samples { Rows, any_shape, any_values, full_triangle }
import ./shape { Link }
import ./test/grid

// The textbook's L D L', which knows nothing of skylines.
fn plain_factor(take a: List<List<F64>>) -> List<List<F64>> {
  for i in 0..a.size {
    for j in 0..=i {
      for k in 0..j { a[i][j] -= a[i][k] * a[j][k] * a[k][k] }
      if j < i { a[i][j] /= a[j][j] }
    }
  }

  a
}

test "the factors are a full triangle's, which fills nothing outside the skyline" (
  rows: Rows,
  reach: Rows,
  seed: u64,
) {
  var rng = random.new(seed)
  shape = any_shape(rows, reach, edit rng)
  var values = any_values(shape, edit rng)
  expected = plain_factor(full_triangle(shape, values))
  factor(shape, edit values, List.filled(shape.rows(), 1.0), 1e14)
  for row, entries in expected {
    for column, entry in entries {
      if shape.has_slot(row, column) {
        expect (values[shape.slot(row, column)] - entry).abs() < 1e-12
      } else {
        expect entry == 0.0
      }
    }
  }
}

test "a bad pivot is found in any lane of a panel, and after the last panel" {
  var rng = random.new(1)
  shape = Shape.covering(
    List.filled_by(35, row => u32(row)),
    List.filled_by(35, row => Link { a: u32(row), b: 0 }),
  )

  expect panel_left_edge(shape, 0) == 0 and panel_left_edge(shape, 16) == 0
  row = each(0..35)
  var values = any_values(shape, edit rng)
  values[shape.slot(row, row)] = 0.0
  expect factor(shape, edit values, List.filled(35, 1.0), 1e14) fails Singular { row: found }
    and found == row
}

test "one long row among short ones doesn't get a panel" {
  shape = Shape.covering(List.filled_by(64, row => u32(row)), [Link { a: 63, b: 0 }])
  expect panel_left_edge(shape, 48) is none
}

// A grid that's numbered across its width, so each row after the first line has width + 1 slots.
fn grid_shape(width: Int, rows: Int) -> Shape {
  links = grid.tunnels(rows, width).map(((a, b)) => Link { a: u32(a), b: u32(b) })
  Shape.covering(List.filled_by(rows, row => u32(row)), links)
}

test "a wide grid's rows get panels" {
  width = each(20, 300, 5000)
  shape = grid_shape(width, 3 * width)
  for top in width..=shape.rows() - lanes {
    expect shape.length(top) == width + 1 and panel_left_edge(shape, top) == top - width
  }
}

// A panel rounds differently from single rows, so the factors' last bits show which was used.
test "the rows of a grid 300 wide are factored together" {
  var rng = random.new(1), panel = List<Lanes>()
  shape = grid_shape(300, 320)
  var values = any_values(shape, edit rng)
  var together = copy values, singly = copy values
  factor(shape, edit values, List.filled(shape.rows(), 1.0), 1e14)

  top = shape.rows() - lanes
  done = shape.starts[top]
  together[..done].copy_from(values[..done])
  singly[..done].copy_from(values[..done])
  factor_panel(shape, edit together, top, top - 300, edit panel)
  for row in top..shape.rows() { factor_row(shape, edit singly, row) }
  expect values == together and values != singly
}
