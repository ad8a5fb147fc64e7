// Random skylines, and full squares to compare them with.

import random
import ./shape { Link, Shape }

pub type Rows = Int where 1 <= it <= 70

// A skyline with rows of up to `reach` slots, and now and then a much longer one.
pub fn any_shape(rows: Int, reach: Int, edit rng: random.Rng) -> Shape {
  var links = List<Link>()
  for row in 0..rows {
    back = rng.below(if rng.chance(0.05) { row + 1 } else { min(row + 1, reach) })
    links.push(Link { a: u32(row), b: u32(row - back) })
  }

  Shape.covering(List.filled_by(rows, row => u32(row)), links)
}

// The diagonal outweighs the rest of its row, so the table is positive definite.
pub fn any_values(shape: Shape, edit rng: random.Rng) -> List<F64> {
  var values = List.filled_by(shape.slots(), _ => rng.float() * 2.0 - 1.0)
  for row in 0..shape.rows() { values[shape.slot(row, row)] += F64(shape.rows() + 1) }
  values
}

pub fn full_triangle(shape: Shape, values: [F64]) -> List<List<F64>> {
  List.filled_by(shape.rows(), row => List.filled_by(row + 1, column => {
    if shape.has_slot(row, column) { values[shape.slot(row, column)] } else { 0.0 }
  }))
}

// Gauss-Jordan elimination on a full square, which knows nothing of factors or skylines.
pub fn plain_inverse(take square: List<List<F64>>) -> List<List<F64>> {
  size = square.size
  for at in 0..size {
    pivot = replace(edit square[at][at], 1.0)
    for column in 0..size { square[at][column] /= pivot }
    for row in 0..size {
      if row == at { continue }
      ratio = replace(edit square[row][at], 0.0)
      for column in 0..size { square[row][column] -= ratio * square[at][column] }
    }
  }

  square
}

// Gaussian elimination on a full square whose last column is the right side.
pub fn plain_solve(take rows: List<List<F64>>) -> List<F64> {
  size = rows.size
  for pivot in 0..size {
    for row in pivot + 1..size {
      ratio = rows[row][pivot] / rows[pivot][pivot]
      for column in pivot..=size { rows[row][column] -= ratio * rows[pivot][column] }
    }
  }

  var x = List.filled(size, 0.0)
  for row in reverse 0..size {
    var rest = rows[row][size]
    for column in row + 1..size { rest -= rows[row][column] * x[column] }
    x[row] = rest / rows[row][row]
  }

  x
}
