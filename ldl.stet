// Factors a skyline as L D L' where it lies, and solves with the factors.
//
// L has ones on its diagonal, so D is kept there instead. An entry of L is zero if the table's row
// is zero up to that column, which is why nothing outside the skyline is ever filled. Each entry is
// read and written by its row and column, through `Shape.slot`, so each is proved to have a slot.

must not panic

import math
import random
import cpu/simd512
import ./shape { Shape }

// The row at which factoring found the equations not to be positive definite, or solving
// overflowed.
pub data Breakdown { row: Int }

// Replaces the table by its factors. If it fails, the values are left half done. roundings[row] is
// how many rounding errors that row's diagonal may have in it.
pub fn factor(shape: Shape, edit values: [F64], roundings: [F64], max_condition: F64)
    fails Breakdown {
  require values.size == shape.slots(), roundings.size == shape.rows()

  claim if fails Breakdown { row } { 0 <= row < shape.rows() }

  scales = List.filled_by(shape.rows(), row => pivot_of(shape, values, row).sqrt())
  eliminate(shape, edit values) catch breakdown {
    check_diagonals(scales, roundings)

    // An earlier pivot that's mere rounding error can spoil this one, and is then the one to name.
    moved = List.filled_by(breakdown.row, row => scales[row] / pivot_of(shape, values, row))
    check_magnification(moved, scales[..breakdown.row], max_condition)
    fail breakdown
  }

  check_condition(shape, values, scales, roundings, max_condition) catch breakdown {
    check_diagonals(scales, roundings)
    fail breakdown
  }
}

// Fails at a row whose diagonal is above zero but could be mostly error. Such a row can spoil sound
// ones, and is then the one to name. An error off the diagonal counts for two rows, so this takes
// the lightest.
fn check_diagonals(scales: [F64], roundings: [F64]) fails Breakdown {
  require roundings.size == scales.size

  claim if fails Breakdown { row } { 0 <= row < scales.size }

  var worst: Int? = none, lightest = F64.infinity()
  for row, scale in scales {
    if 0.0 < scale < lightest and roundings[row] * F64.epsilon() > 0.5 {
      worst = row
      lightest = scale
    }
  }

  if worst is some(row) { fail Breakdown { row } }
}

// Rounding often leaves a singular table with a tiny positive pivot, and no test of that pivot
// alone can tell, since the error may come from much heavier rows. So this solves a trial right
// side, and measures how much it's magnified, with the table scaled to have ones on its diagonal.
fn check_condition(
  shape: Shape,
  factors: [F64],
  scales: [F64],
  roundings: [F64],
  max_condition: F64,
) fails Breakdown {
  require factors.size == shape.slots(), scales.size == shape.rows(), roundings.size == shape.rows()

  claim if fails Breakdown { row } { 0 <= row < shape.rows() }

  // The trial stands for each row's rounding errors. It's uneven, so that two unknowns that move in
  // opposite ways don't quite cancel.
  var rng = random.new(1)
  var x = List.filled_by(scales.size, row => trial_error(scales[row], roundings[row], edit rng))
  solve_with_worst_signs(shape, factors, edit x)
  check_magnification(x, scales, max_condition)

  // Earlier rows can still nearly cancel, but the answer then shows which way each one moves. So a
  // second trial pushes each that way (Hager). A survey of heights has no need of it.
  if x.all(moved => moved >= 0.0) { return }
  for row, scale in scales {
    x[row] = trial_error(scale, roundings[row], edit rng).copysign(x[row])
  }

  solve(shape, factors, edit x)
  check_magnification(x, scales, max_condition)
}

fn trial_error(scale: F64, roundings: F64, edit rng: random.Rng) -> F64 {
  scale * roundings * (0.5 + 0.5 * rng.float())
}

// Solves for errors of the given sizes. Each gets the sign of what the rows above pass on to it, so
// that a row with a tiny pivot is never left with almost nothing to magnify (as in LINPACK).
simd fn solve_with_worst_signs(shape: Shape, factors: [F64], edit x: [F64]) fails Breakdown {
  require factors.size == shape.slots(), x.size == shape.rows()

  claim if fails Breakdown { row } { 0 <= row < shape.rows() }

  for row in 0..x.size {
    passed_on = from_rows_above(shape, factors, x, row)
    x[row] = if passed_on < 0.0 { passed_on - x[row] } else { passed_on + x[row] }
  }

  finish_solving(shape, factors, edit x)
}

// Fails if a trial's answer has been magnified too much. It names the row that moved most, since
// rounding passes some of a loose part's movement on to sound rows.
fn check_magnification(x: [F64], scales: [F64], max_condition: F64) fails Breakdown {
  require x.size == scales.size

  claim if fails Breakdown { row } { 0 <= row < x.size }

  var worst: Int? = none, limit = max_condition
  for row, scale in scales {
    moved = (x[row] * scale).abs()
    if not moved <= limit {
      worst = row
      limit = moved
    }
  }

  if worst is some(row) { fail Breakdown { row } }
}

// Long rows are factored several at a time, one in each lane, so that each row above is read once
// for all of them.
const lanes = 16

// One column of those rows.
type Lanes = [F64; lanes]

simd fn eliminate(shape: Shape, edit values: [F64]) fails Breakdown {
  require values.size == shape.slots()

  claim if fails Breakdown { row } { 0 <= row < shape.rows() }

  // Left to itself, the compiler may not make a version for AVX-512, which is about 10% faster.
  simd512.enable()
  var panel = List<Lanes>()
  for top in 0..shape.rows() by lanes {
    if panel_left_edge(shape, top) is some(left) {
      factor_panel(shape, edit values, top, left, edit panel)
    } else {
      for row in top..min(top + lanes, shape.rows()) { factor_row(shape, edit values, row) }
    }
  }
}

// Returns the first column of the rows from `top`, if they're worth factoring together. They have
// to fill a quarter of their rectangle, which bounds both the wasted work and the panel's memory.
inline fn panel_left_edge(shape: Shape, top: Int) -> Int? {
  require 0 <= top < shape.rows()

  claim if result is some(left) { is_panel(shape, top, left) }

  // Long rows of about the same length are factored together, which makes a wide survey fast.
  claim if are_long_and_alike(shape, top) { result is not none }

  end = top + lanes
  if end > shape.rows() { return none }
  var left = top
  for row in top..end { left = min(left, shape.first_column(row)) }
  slots = shape.starts[end] - shape.starts[top]
  if slots >= lanes / 4 * (end - left) { left } else { none }
}

// Factors the rows from `top` together. Item k of the panel is their column left + k.
inline fn factor_panel(
  shape: Shape,
  edit values: [F64],
  top: Int,
  left: Int,
  edit panel: List<Lanes>,
) fails Breakdown {
  require values.size == shape.slots(), 0 <= left <= top <= shape.rows() - lanes
  proved require is_panel(shape, top, left)

  claim changes_only_rows(shape, old values, values, top, top + lanes)

  panel.clear()
  panel.grow_by(top + lanes - left, [0.0; lanes])
  for lane in 0..lanes {
    row = top + lane
    first = shape.first_column(row)
    offset = first - left
    for k, value in entries_of(shape, values, row, first, row + 1) {
      panel[offset + k][lane] = value
    }
  }

  for column in left..top {
    reduce_column(edit panel[..=column - left], off_diagonal(shape, values, column))
  }

  // The last columns need the panel's own rows of L, so each is written back first.
  for lane in 0..lanes {
    row = top + lane
    first = shape.first_column(row)
    start = shape.slot(row, first)
    for column in first..row {
      at = start + (column - first)

      // Calling `slot` here would be slower, so this is proved to be the same.
      prove at == shape.slot(row, column)
      values[at] = panel[column - left][lane] / pivot_of(shape, values, column)
    }

    reduce_column(edit panel[..=row - left], off_diagonal(shape, values, row))
    pivot = panel[row - left][lane]
    if not pivot > 0.0 { fail Breakdown { row } }
    values[shape.slot(row, row)] = pivot
  }
}

// Turns the panel's last column into one of L D, given the row of L that has the same number.
inline fn reduce_column(edit panel: [Lanes], entries: [F64]) {
  require panel.size > 0

  last = panel.size - 1
  shared = min(entries.size, last)
  columns = panel[last - shared..last]
  multipliers = entries[entries.size - shared..]

  // With two sums, each multiply-add needn't wait for the one before.
  var even = [0.0; lanes], odd = [0.0; lanes], k = 0
  while k + 2 <= shared {
    for lane in 0..lanes {
      even[lane] = columns[k][lane].mul_add(multipliers[k], even[lane])
    }

    for lane in 0..lanes {
      odd[lane] = columns[k + 1][lane].mul_add(multipliers[k + 1], odd[lane])
    }

    k += 2
  }

  if k < shared {
    for lane in 0..lanes {
      even[lane] = columns[k][lane].mul_add(multipliers[k], even[lane])
    }
  }

  for lane in 0..lanes { panel[last][lane] -= even[lane] + odd[lane] }
}

// Factors a row, given that those above it are done.
inline fn factor_row(shape: Shape, edit values: [F64], row: Int) fails Breakdown {
  proved require values.size == shape.slots(), 0 <= row < shape.rows()

  claim changes_only_rows(shape, old values, values, row, row + 1)

  // This leaves a row of L D. Its first entry has nothing to subtract.
  first = shape.first_column(row)
  for column in first + 1..row {
    from = first_shared_column(shape, row, column)
    values[shape.slot(row, column)] -= math.dot(
      entries_of(shape, values, row, from, column),
      entries_of(shape, values, column, from, column),
    )
  }

  var pivot = pivot_of(shape, values, row)
  for column in first..row {
    at = shape.slot(row, column)
    multiplier = values[at] / pivot_of(shape, values, column)
    pivot -= multiplier * values[at]
    values[at] = multiplier
  }

  if not pivot > 0.0 { fail Breakdown { row } }
  values[shape.slot(row, row)] = pivot
}

// Returns the first column that both a row and an earlier one reach.
inline fn first_shared_column(shape: Shape, row: Int, earlier: Int) -> Int {
  proved require 0 <= earlier < row < shape.rows()

  // No product is left out unless one of its entries has no slot, and so is zero.
  claim every column in 0..earlier {
    (column >= result) == (shape.has_slot(row, column) and shape.has_slot(earlier, column))
  }

  max(shape.first_column(row), shape.first_column(earlier))
}

// Replaces a right side, given by row, with the solution. It stops at the first row that overflows,
// since zero times infinity is NaN, which would spread to rows that have nothing to do with it.
pub simd fn solve(shape: Shape, factors: [F64], edit x: [F64]) fails Breakdown {
  require factors.size == shape.slots(), x.size == shape.rows()

  claim if succeeds {
    every unknown in x { unknown.is_finite() }
  }

  claim if fails Breakdown { row } { 0 <= row < shape.rows() }

  for row in 0..x.size { x[row] += from_rows_above(shape, factors, x, row) }
  finish_solving(shape, factors, edit x)
}

// Returns what solving with L adds to a row, given that those above it are done.
inline fn from_rows_above(shape: Shape, factors: [F64], x: [F64], row: Int) -> F64 {
  proved require factors.size == shape.slots(), x.size == shape.rows(), 0 <= row < x.size

  entries = off_diagonal(shape, factors, row)
  -math.dot(entries, x[row - entries.size..row])
}

// Solves with D and L', once L is done.
inline fn finish_solving(shape: Shape, factors: [F64], edit x: [F64]) fails Breakdown {
  proved require factors.size == shape.slots(), x.size == shape.rows()

  claim if succeeds {
    every unknown in x { unknown.is_finite() }
  }

  claim if fails Breakdown { row } { 0 <= row < shape.rows() }

  // An overflow with L has only spread to later rows, so this still finds where it began.
  for row in 0..x.size {
    x[row] /= pivot_of(shape, factors, row)
    if not x[row].is_finite() { fail Breakdown { row } }
  }

  for row in reverse 0..x.size {
    invariant every done in row..x.size { x[done].is_finite() }

    entries = off_diagonal(shape, factors, row)
    known = x[row]
    if not known.is_finite() { fail Breakdown { row } }
    subtract_multiple(edit x[row - entries.size..row], entries, known)
  }
}

inline fn subtract_multiple(edit from: [F64], entries: [F64], times: F64) {
  require from.size == entries.size

  for k in 0..from.size { from[k] -= entries[k] * times }
}

// Returns a row's entries in the columns from..end.
inline fn entries_of(shape: Shape, values: [F64], row: Int, from: Int, end: Int) -> [F64] {
  proved require values.size == shape.slots(), shape.has_slot(row, from), from <= end <= row + 1

  claim result.size == end - from
  claim every column in from..end {
    shape.has_slot(row, column)
      and identical(result[column - from], values[shape.slot(row, column)])
  }

  start = shape.slot(row, from)
  values[start..start + (end - from)]
}

inline fn off_diagonal(shape: Shape, values: [F64], row: Int) -> [F64] {
  proved require values.size == shape.slots(), 0 <= row < shape.rows()

  entries_of(shape, values, row, shape.first_column(row), row)
}

inline fn pivot_of(shape: Shape, values: [F64], row: Int) -> F64 {
  proved require values.size == shape.slots(), 0 <= row < shape.rows()

  values[shape.slot(row, row)]
}

// Whether there are enough rows from `top` for a panel, and none of them begins before `left`.
spec fn is_panel(shape: Shape, top: Int, left: Int) -> Bool {
  0 <= left <= top
    and top + lanes <= shape.rows()
    and every row in top..top + lanes { left <= shape.first_column(row) }
}

// Whether the rows from `top` each have a slot for every lane, and none is over twice another.
spec fn are_long_and_alike(shape: Shape, top: Int) -> Bool {
  0 <= top and top + lanes <= shape.rows() and every row in top..top + lanes {
    shape.length(row) >= lanes
      and every other in top..top + lanes { shape.length(other) <= 2 * shape.length(row) }
  }
}

// Whether every slot outside the rows top..end is as it was.
spec fn changes_only_rows(shape: Shape, before: [F64], after: [F64], top: Int, end: Int) -> Bool {
  0 <= top <= end <= shape.rows() and before.size == after.size and every slot in 0..after.size {
    shape.starts[top] <= slot < shape.starts[end] or identical(after[slot], before[slot])
  }
}
