// Factors a skyline as L D L' where it lies, and solves with the factors.
//
// L has ones on its diagonal, so D is kept there instead. An entry of L is zero if the table's row
// is zero up to that column, which is why nothing outside the skyline is ever filled.

import math
import random
import ./shape { Shape }

// The equations are singular, or not positive definite, and it showed at this row.
pub data Breakdown { row: Int }

// Replaces the table by its factors. If it fails, the values are left half done.
pub fn factor(shape: Shape, edit values: [F64], max_condition: F64) fails Breakdown {
  scales = List.filled_by(shape.rows(), row => pivot_of(shape, values, row).sqrt())
  eliminate(shape, edit values)
  check_condition(shape, values, scales, max_condition)
}

// Rounding often leaves a singular table with a tiny positive pivot, and no test of that pivot
// alone can tell, since the error may come from much heavier rows. So this solves one trial right
// side, and measures how much it's magnified, with the table scaled to have ones on its diagonal.
fn check_condition(shape: Shape, factors: [F64], scales: [F64], max_condition: F64)
    fails Breakdown {
  // The trial is positive, since a part that's adrift moves as one. It's uneven so that it also
  // catches two unknowns that cancel.
  var rng = random.new(1)
  var x = scales.map(scale => scale * (0.5 + 0.5 * rng.float()))
  solve(shape, factors, edit x)
  for row, scale in scales {
    if not (x[row] * scale).abs() <= max_condition { fail Breakdown { row } }
  }
}

simd fn eliminate(shape: Shape, edit values: [F64]) fails Breakdown {
  for row in 0..shape.rows() { factor_row(shape, edit values, row) }
}

// Factors a row, given that those above it are done.
inline fn factor_row(shape: Shape, edit values: [F64], row: Int) fails Breakdown {
  first = shape.first_column(row)
  start = shape.starts[row]
  diagonal = shape.starts[row + 1] - 1

  // This leaves a row of L D. Its first entry has nothing to subtract.
  for column in first + 1..row {
    above = off_diagonal(shape, values, column)
    at = start + (column - first)
    shared = min(above.size, column - first)
    values[at] -= math.dot(values[at - shared..at], above[above.size - shared..])
  }

  var pivot = values[diagonal]
  for column in first..row {
    at = start + (column - first)
    multiplier = values[at] / pivot_of(shape, values, column)
    pivot -= multiplier * values[at]
    values[at] = multiplier
  }

  if not pivot > 0.0 { fail Breakdown { row } }
  values[diagonal] = pivot
}

// Replaces a right side, given by row, with the solution.
pub simd fn solve(shape: Shape, factors: [F64], edit x: [F64]) {
  require x.size == shape.rows()

  for row in 0..x.size {
    entries = off_diagonal(shape, factors, row)
    x[row] -= math.dot(entries, x[row - entries.size..row])
  }

  for row in 0..x.size { x[row] /= pivot_of(shape, factors, row) }
  for row in reverse 0..x.size {
    entries = off_diagonal(shape, factors, row)
    known = x[row]
    subtract_multiple(edit x[row - entries.size..row], entries, known)
  }
}

inline fn subtract_multiple(edit from: [F64], entries: [F64], times: F64) {
  require from.size == entries.size

  for k in 0..from.size { from[k] -= entries[k] * times }
}

inline fn off_diagonal(shape: Shape, values: [F64], row: Int) -> [F64] {
  values[shape.starts[row]..shape.starts[row + 1] - 1]
}

inline fn pivot_of(shape: Shape, values: [F64], row: Int) -> F64 {
  values[shape.starts[row + 1] - 1]
}
