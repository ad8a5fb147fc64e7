// Turns a skyline's L D L' factors, where they lie, into the inverse's entries for the same slots.
//
// It works from the last column to the first (Takahashi). Below the diagonal, a column of the
// inverse is minus the part that's done times that column of L. Only the rows that reach the column
// count, and any two of those have a slot between them, so no other entry is ever needed.
//
// Underflow does no harm here, as it can in solving. An entry is judged against the root of two
// variances, and no variance is below 1 / 1.8e308, so what underflows is as small as rounding.

must not panic

import cpu/simd512
import ./ldl { Breakdown }
import ./shape { Shape }

// Columns are worked out a band at a time, one in each lane, so that each entry that's done is read
// once for all of them.
const lanes = 16

// One row of a band.
type Lanes = [F64; lanes]

// A row that takes part in a band. It has its entries of L there, negated, and the sums that will
// be its entries of the inverse.
data Member { row: Int, multipliers: Lanes = [0.0; lanes], sums: Lanes = [0.0; lanes] }

// Replaces the factors by the inverse's entries. It stops at the first column that overflows,
// before that can spread, and leaves the values half done.
pub simd fn invert(shape: Shape, edit values: [F64]) fails Breakdown {
  require values.size == shape.slots()

  simd512.enable()

  // The rows that are done and reach the band, last row first. Keeping a list of them means that a
  // few long rows cost nothing for the short ones in between.
  var members = List<Member>(), end = shape.rows()
  while end > 0 {
    left = max(end - lanes, 0)
    members.retain(member => shape.has_slot(member.row, end - 1))
    for edit member in members { member = member_for(shape, values, member.row, left) }
    add_rows_below(shape, values, edit members)
    for column in reverse left..end {
      finish_column(shape, edit values, left, column, edit members)
    }

    end = left
  }
}

inline fn member_for(shape: Shape, factors: [F64], row: Int, left: Int) -> Member {
  var member = Member { row }
  for column in max(left, shape.first_column(row))..min(left + lanes, row) {
    member.multipliers[column - left] = -factors[shape.slot(row, column)]
  }

  member
}

// Adds what the entries among the rows below a band give to each of its columns.
inline fn add_rows_below(shape: Shape, values: [F64], edit members: [Member]) {
  for at in 0..members.size {
    row = members[at].row
    add_products(edit members[at], values[shape.slot(row, row)], edit members[at + 1..], other => {
      values[shape.slot(row, other.row)]
    })
  }
}

// Writes a column whose sums are complete, and makes its row a member for the rest of the band.
inline fn finish_column(
  shape: Shape,
  edit values: [F64],
  left: Int,
  column: Int,
  edit members: List<Member>,
) fails Breakdown {
  lane = column - left
  var inherited = 0.0
  for member in members {
    if not shape.has_slot(member.row, column) { continue }
    values[shape.slot(member.row, column)] = member.sums[lane]
    inherited += member.multipliers[lane] * member.sums[lane]
  }

  // What a row inherits from later ones is itself a variance, so only rounding makes it negative.
  diagonal = shape.slot(column, column)
  variance = 1.0 / values[diagonal] + max(inherited, 0.0)
  if not (inherited.is_finite() and variance.is_finite() and variance > 0.0) {
    fail Breakdown { row: column }
  }

  values[diagonal] = variance

  // A row that doesn't reach this column has no multipliers in the rest of the band.
  var newest = member_for(shape, values, column, left)
  add_products(edit newest, variance, edit members, other => {
    if shape.has_slot(other.row, column) { other.sums[lane] } else { 0.0 }
  })

  members.push(newest)
}

// Adds the products of one row's variance, and of its entries with some other rows. Each of those
// entries is on both sides of the diagonal, and so adds to the sums of both of its rows.
inline fn add_products(
  edit member: Member,
  variance: F64,
  edit others: [Member],
  entry_with: fn(Member) -> F64,
) {
  var multipliers = member.multipliers, sums = member.sums
  add_multiple(edit sums, multipliers, variance)
  for edit other in others {
    entry = entry_with(other)
    add_multiple(edit sums, other.multipliers, entry)
    add_multiple(edit other.sums, multipliers, entry)
  }

  member.sums = sums
}

inline fn add_multiple(edit sums: Lanes, multipliers: Lanes, times: F64) {
  for lane in 0..lanes { sums[lane] = multipliers[lane].mul_add(times, sums[lane]) }
}
