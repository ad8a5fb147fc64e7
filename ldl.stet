// Factors a skyline as L D L' where it lies, and solves with the factors.
//
// L has ones on its diagonal, so D is kept there instead. An entry of L is zero if the table's row
// is zero up to that column, which is why nothing outside the skyline is ever filled. Each entry is
// read and written by its row and column, through `Shape.slot`, so each is proved to have a slot.

must not panic

import math
import random
import cpu/simd512
import ./shape { Shape }

// The row to blame for a table that isn't positive definite, or is too nearly singular.
pub data Singular { row: Int }

// The row at which a number first overflowed, in solving, correcting an answer or inverting.
pub data Overflow { row: Int }

// The first row whose pivot isn't above zero.
data BadPivot { row: Int }

// Replaces the table by its factors. If it fails, the values are left half done. roundings[row] is
// how many rounding errors that row's diagonal may have in it.
pub fn factor(shape: Shape, edit values: [F64], roundings: [F64], max_condition: F64)
    fails Singular {
  require values.size == shape.slots(), roundings.size == shape.rows()

  claim if fails Singular { row } { 0 <= row < shape.rows() }

  scales = List.filled_by(shape.rows(), row => pivot_of(shape, values, row).sqrt())
  if factor_and_test(shape, edit values, scales, roundings, max_condition) is some(symptom) {
    fail Singular { row: row_to_blame(symptom, shape, values, scales, roundings, max_condition) }
  }
}

// How a table showed that it has to be refused. `magnified` has a trial's answer.
type Symptom = bad_pivot(Int) | trial_overflowed(Int) | magnified(List<F64>)

// Factors the table, and returns a reason to refuse it if there is one. This alone decides that.
//
// Rounding often leaves a singular table with a tiny positive pivot, and no test of that pivot
// alone can tell, since the error may come from much heavier rows. So this solves a trial right
// side, and measures how much it's magnified, with the table scaled to have ones on its diagonal.
fn factor_and_test(
  shape: Shape,
  edit values: [F64],
  scales: [F64],
  roundings: [F64],
  max_condition: F64,
) -> Symptom? {
  require values.size == shape.slots(), scales.size == shape.rows(), roundings.size == shape.rows()

  claim if result is some(symptom) { symptom.is_within(shape.rows()) }

  eliminate(shape, edit values) catch pivot { return :bad_pivot(pivot.row) }

  // The trial stands for each row's rounding errors. It's uneven, so that two unknowns that move in
  // opposite ways don't quite cancel.
  var rng = random.new(1)
  var x = List.filled_by(scales.size, row => trial_error(scales[row], roundings[row], edit rng))
  solve_with_worst_signs(shape, values, edit x) catch overflow {
    return :trial_overflowed(overflow.row)
  }

  if is_magnified(x, scales, max_condition) { return :magnified(x) }

  // Earlier rows can still nearly cancel, but the answer then shows which way each one moves. So a
  // second trial pushes each that way (Hager). A survey of heights has no need of it.
  if x.all(moved => moved >= 0.0) { return none }
  for row, scale in scales {
    x[row] = trial_error(scale, roundings[row], edit rng).copysign(x[row])
  }

  solve(shape, values, edit x) catch overflow { return :trial_overflowed(overflow.row) }
  if is_magnified(x, scales, max_condition) { :magnified(x) } else { none }
}

// Whether a trial's answer has moved any row too far.
fn is_magnified(x: [F64], scales: [F64], max_condition: F64) -> Bool {
  require x.size == scales.size

  claim not result or x.size > 0

  for row, scale in scales {
    if not (x[row] * scale).abs() <= max_condition { return true }
  }

  false
}

fn trial_error(scale: F64, roundings: F64, edit rng: random.Rng) -> F64 {
  scale * roundings * (0.5 + 0.5 * rng.float())
}

// Solves for errors of the given sizes. Each gets the sign of what the rows above pass on to it, so
// that a row with a tiny pivot is never left with almost nothing to magnify (as in LINPACK).
simd fn solve_with_worst_signs(shape: Shape, factors: [F64], edit x: [F64]) fails Overflow {
  require factors.size == shape.slots(), x.size == shape.rows()

  claim if fails Overflow { row } { 0 <= row < shape.rows() }

  for row in 0..x.size {
    passed_on = from_rows_above(shape, factors, x, row)
    x[row] = if passed_on < 0.0 { passed_on - x[row] } else { passed_on + x[row] }
  }

  finish_solving(shape, factors, edit x)
}

// Chooses the row to name, once a table is refused. A faulty row spoils sound ones, so it needn't
// be the one where the symptom showed.
fn row_to_blame(
  symptom: Symptom,
  shape: Shape,
  values: [F64],
  scales: [F64],
  roundings: [F64],
  max_condition: F64,
) -> Int {
  require values.size == shape.slots(), scales.size == shape.rows(), roundings.size == shape.rows()
  proved require symptom.is_within(shape.rows())

  claim 0 <= result < shape.rows()

  if row_of_mere_error(scales, roundings) is some(row) { return row }
  match symptom {
    :trial_overflowed(row) => row
    :magnified(x) => most_moved(x, scales)
    // An earlier pivot that's mere rounding error can spoil this one.
    :bad_pivot(row) => {
      x = List.filled_by(row, earlier => scales[earlier] / pivot_of(shape, values, earlier))
      if is_magnified(x, scales[..row], max_condition) { most_moved(x, scales[..row]) } else { row }
    }
  }
}

// A diagonal is mere error if its errors could be more than this share of it, and so outweigh the
// rest. The share can't be 1, since rounding.stet caps what a leg leaves behind at just that.
const mere_error_share = 0.5

// Returns a row whose diagonal is above zero but could be mere error. An error off the diagonal
// counts for two rows, so this takes the lightest.
fn row_of_mere_error(scales: [F64], roundings: [F64]) -> Int? {
  require roundings.size == scales.size

  claim if result is some(row) { 0 <= row < scales.size }

  var found: Int? = none, lightest = F64.infinity()
  for row, scale in scales {
    if 0.0 < scale < lightest and roundings[row] * F64.epsilon() > mere_error_share {
      found = row
      lightest = scale
    }
  }

  found
}

// Returns the row that a trial's answer moves most, or the first in a tie. Rounding passes some of
// a loose part's movement on to sound rows, so the first that moves too far may be one of those.
fn most_moved(x: [F64], scales: [F64]) -> Int {
  require x.size == scales.size
  proved require x.size > 0

  claim 0 <= result < x.size

  var most = 0
  for row, scale in scales {
    if (x[row] * scale).abs() > (x[most] * scales[most]).abs() { most = row }
  }

  most
}

// Long rows are factored several at a time, one in each lane, so that each row above is read once
// for all of them.
const lanes = 16

// One column of those rows.
type Lanes = [F64; lanes]

simd fn eliminate(shape: Shape, edit values: [F64]) fails BadPivot {
  require values.size == shape.slots()

  claim if fails BadPivot { row } { 0 <= row < shape.rows() }

  // Left to itself, the compiler may not make a version for AVX-512, which is about 10% faster.
  simd512.enable()
  var panel = List<Lanes>()
  for top in 0..shape.rows() by lanes {
    if panel_left_edge(shape, top) is some(left) {
      factor_panel(shape, edit values, top, left, edit panel)
    } else {
      for row in top..min(top + lanes, shape.rows()) { factor_row(shape, edit values, row) }
    }
  }
}

// Returns the first column of the rows from `top`, if they're worth factoring together. They have
// to fill a quarter of their rectangle, which bounds both the wasted work and the panel's memory.
inline fn panel_left_edge(shape: Shape, top: Int) -> Int? {
  require 0 <= top < shape.rows()

  claim if result is some(left) { is_panel(shape, top, left) }

  // Long rows of about the same length are factored together, which makes a wide survey fast.
  claim if are_long_and_alike(shape, top) { result is not none }

  end = top + lanes
  if end > shape.rows() { return none }
  var left = top
  for row in top..end { left = min(left, shape.first_column(row)) }
  slots = shape.starts[end] - shape.starts[top]
  if slots >= lanes / 4 * (end - left) { left } else { none }
}

// Factors the rows from `top` together. Item k of the panel is their column left + k.
inline fn factor_panel(
  shape: Shape,
  edit values: [F64],
  top: Int,
  left: Int,
  edit panel: List<Lanes>,
) fails BadPivot {
  require values.size == shape.slots(), 0 <= left <= top <= shape.rows() - lanes
  proved require is_panel(shape, top, left)

  claim changes_only_rows(shape, old values, values, top, top + lanes)

  panel.clear()
  panel.grow_by(top + lanes - left, [0.0; lanes])
  for lane in 0..lanes {
    row = top + lane
    first = shape.first_column(row)
    offset = first - left
    for k, value in entries_of(shape, values, row, first, row + 1) {
      panel[offset + k][lane] = value
    }
  }

  for column in left..top {
    reduce_column(edit panel[..=column - left], off_diagonal(shape, values, column))
  }

  // The last columns need the panel's own rows of L, so each is written back first.
  for lane in 0..lanes {
    row = top + lane
    first = shape.first_column(row)
    start = shape.slot(row, first)
    for column in first..row {
      at = start + (column - first)

      // Calling `slot` here would be slower, so this is proved to be the same.
      prove at == shape.slot(row, column)
      values[at] = panel[column - left][lane] / pivot_of(shape, values, column)
    }

    reduce_column(edit panel[..=row - left], off_diagonal(shape, values, row))
    pivot = panel[row - left][lane]
    if not pivot > 0.0 { fail BadPivot { row } }
    values[shape.slot(row, row)] = pivot
  }
}

// Turns the panel's last column into one of L D, given the row of L that has the same number.
inline fn reduce_column(edit panel: [Lanes], entries: [F64]) {
  require panel.size > 0

  last = panel.size - 1
  shared = min(entries.size, last)
  columns = panel[last - shared..last]
  multipliers = entries[entries.size - shared..]

  // With two sums, each multiply-add needn't wait for the one before.
  var even = [0.0; lanes], odd = [0.0; lanes], k = 0
  while k + 2 <= shared {
    for lane in 0..lanes {
      even[lane] = columns[k][lane].mul_add(multipliers[k], even[lane])
    }

    for lane in 0..lanes {
      odd[lane] = columns[k + 1][lane].mul_add(multipliers[k + 1], odd[lane])
    }

    k += 2
  }

  if k < shared {
    for lane in 0..lanes {
      even[lane] = columns[k][lane].mul_add(multipliers[k], even[lane])
    }
  }

  for lane in 0..lanes { panel[last][lane] -= even[lane] + odd[lane] }
}

// Factors a row, given that those above it are done.
inline fn factor_row(shape: Shape, edit values: [F64], row: Int) fails BadPivot {
  proved require values.size == shape.slots(), 0 <= row < shape.rows()

  claim changes_only_rows(shape, old values, values, row, row + 1)

  // This leaves a row of L D. Its first entry has nothing to subtract.
  first = shape.first_column(row)
  for column in first + 1..row {
    from = first_shared_column(shape, row, column)
    values[shape.slot(row, column)] -= math.dot(
      entries_of(shape, values, row, from, column),
      entries_of(shape, values, column, from, column),
    )
  }

  var pivot = pivot_of(shape, values, row)
  for column in first..row {
    at = shape.slot(row, column)
    multiplier = values[at] / pivot_of(shape, values, column)
    pivot -= multiplier * values[at]
    values[at] = multiplier
  }

  if not pivot > 0.0 { fail BadPivot { row } }
  values[shape.slot(row, row)] = pivot
}

// Returns the first column that both a row and an earlier one reach.
inline fn first_shared_column(shape: Shape, row: Int, earlier: Int) -> Int {
  proved require 0 <= earlier < row < shape.rows()

  // No product is left out unless one of its entries has no slot, and so is zero.
  claim every column in 0..earlier {
    (column >= result) == (shape.has_slot(row, column) and shape.has_slot(earlier, column))
  }

  max(shape.first_column(row), shape.first_column(earlier))
}

// Replaces a right side, given by row, with the solution. It stops at the first row that overflows,
// since zero times infinity is NaN, which would spread to rows that have nothing to do with it.
pub simd fn solve(shape: Shape, factors: [F64], edit x: [F64]) fails Overflow {
  require factors.size == shape.slots(), x.size == shape.rows()

  claim if succeeds {
    every unknown in x { unknown.is_finite() }
  }

  claim if fails Overflow { row } { 0 <= row < shape.rows() }

  for row in 0..x.size { x[row] += from_rows_above(shape, factors, x, row) }
  finish_solving(shape, factors, edit x)
}

// Returns what solving with L adds to a row, given that those above it are done.
inline fn from_rows_above(shape: Shape, factors: [F64], x: [F64], row: Int) -> F64 {
  proved require factors.size == shape.slots(), x.size == shape.rows(), 0 <= row < x.size

  entries = off_diagonal(shape, factors, row)
  -math.dot(entries, x[row - entries.size..row])
}

// Solves with D and L', once L is done.
inline fn finish_solving(shape: Shape, factors: [F64], edit x: [F64]) fails Overflow {
  proved require factors.size == shape.slots(), x.size == shape.rows()

  claim if succeeds {
    every unknown in x { unknown.is_finite() }
  }

  claim if fails Overflow { row } { 0 <= row < shape.rows() }

  // An overflow with L has only spread to later rows, so this still finds where it began.
  for row in 0..x.size {
    x[row] /= pivot_of(shape, factors, row)
    if not x[row].is_finite() { fail Overflow { row } }
  }

  for row in reverse 0..x.size {
    invariant every done in row..x.size { x[done].is_finite() }

    entries = off_diagonal(shape, factors, row)
    known = x[row]
    if not known.is_finite() { fail Overflow { row } }
    subtract_multiple(edit x[row - entries.size..row], entries, known)
  }
}

inline fn subtract_multiple(edit from: [F64], entries: [F64], times: F64) {
  require from.size == entries.size

  for k in 0..from.size { from[k] -= entries[k] * times }
}

// Returns a row's entries in the columns from..end.
inline fn entries_of(shape: Shape, values: [F64], row: Int, from: Int, end: Int) -> [F64] {
  proved require values.size == shape.slots(), shape.has_slot(row, from), from <= end <= row + 1

  claim result.size == end - from
  claim every column in from..end {
    shape.has_slot(row, column)
      and identical(result[column - from], values[shape.slot(row, column)])
  }

  start = shape.slot(row, from)
  values[start..start + (end - from)]
}

inline fn off_diagonal(shape: Shape, values: [F64], row: Int) -> [F64] {
  proved require values.size == shape.slots(), 0 <= row < shape.rows()

  entries_of(shape, values, row, shape.first_column(row), row)
}

inline fn pivot_of(shape: Shape, values: [F64], row: Int) -> F64 {
  proved require values.size == shape.slots(), 0 <= row < shape.rows()

  values[shape.slot(row, row)]
}

// Whether a symptom is one that a table with this many rows could have.
spec fn Symptom.is_within(self, rows: Int) -> Bool {
  match self {
    :bad_pivot(row) | :trial_overflowed(row) => 0 <= row < rows
    :magnified(x) => x.size == rows > 0
  }
}

// Whether there are enough rows from `top` for a panel, and none of them begins before `left`.
spec fn is_panel(shape: Shape, top: Int, left: Int) -> Bool {
  0 <= left <= top
    and top + lanes <= shape.rows()
    and every row in top..top + lanes { left <= shape.first_column(row) }
}

// Whether the rows from `top` each have a slot for every lane, and none is over twice another.
spec fn are_long_and_alike(shape: Shape, top: Int) -> Bool {
  0 <= top and top + lanes <= shape.rows() and every row in top..top + lanes {
    shape.length(row) >= lanes
      and every other in top..top + lanes { shape.length(other) <= 2 * shape.length(row) }
  }
}

// Whether every slot outside the rows top..end is as it was.
spec fn changes_only_rows(shape: Shape, before: [F64], after: [F64], top: Int, end: Int) -> Bool {
  0 <= top <= end <= shape.rows() and before.size == after.size and every slot in 0..after.size {
    shape.starts[top] <= slot < shape.starts[end] or identical(after[slot], before[slot])
  }
}
