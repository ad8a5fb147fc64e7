// Turns a skyline's L D L' factors, where they lie, into the inverse's entries for the same slots.
//
// It works from the last column to the first (Takahashi). Below the diagonal, a column of the
// inverse is minus the part that's done times that column of L. Only the rows that reach the column
// count, and any two of those have a slot between them, so no other entry is ever needed.
//
// Underflow does no harm here, as it can in solving. An entry is judged against the root of two
// variances, and no variance is below 1 / 1.8e308, so what underflows is as small as rounding.

must not panic

import cpu/simd512
import ./ldl { Overflow }
import ./shape { Shape }

// Columns are worked out a band at a time, one in each lane, so that each entry that's done is read
// once for all of them.
const lanes = 16

// One row of a band.
type Lanes = [F64; lanes]

// A row that takes part in a band. It has its entries of L there, negated, and the sums that will
// be its entries of the inverse.
data Member { row: Int, multipliers: Lanes = [0.0; lanes], sums: Lanes = [0.0; lanes] }

// Replaces the factors by the inverse's entries. It stops at the first column that overflows,
// before that can spread, and leaves the values half done.
pub simd fn invert(shape: Shape, edit values: [F64]) fails Overflow {
  require values.size == shape.slots()

  claim if succeeds { has_variances_from(shape, values, 0) }
  claim if fails Overflow { row } { 0 <= row < shape.rows() }

  simd512.enable()

  // The rows that are done and reach the band, last row first. Keeping a list of them means that a
  // few long rows cost nothing for the short ones in between.
  var members = List<Member>(), end = shape.rows()
  while end > 0 {
    // Each band begins with every row that it needs.
    invariant are_members_from(shape, members, end)
    decreases end

    left = max(end - lanes, 0)
    begin_band(shape, values, left, end, edit members)
    add_rows_below(shape, values, edit members)
    for column in reverse left..end {
      invariant are_members_from(shape, members, column)

      finish_column(shape, edit values, left, column, edit members)
    }

    end = left
  }
}

// Keeps the members that reach the columns left..end, and gives them their multipliers there.
inline fn begin_band(shape: Shape, values: [F64], left: Int, end: Int, edit members: List<Member>) {
  proved require values.size == shape.slots(), 0 <= left < end <= shape.rows()
  proved require are_members_from(shape, members, end)

  claim are_members_from(shape, members, end) and share_slots(shape, members)

  members.retain(member => shape.has_slot(member.row, end - 1))
  for edit member in members { member = member_for(shape, values, member.row, left) }
}

inline fn member_for(shape: Shape, factors: [F64], row: Int, left: Int) -> Member {
  proved require factors.size == shape.slots(), 0 <= left <= row < shape.rows()

  claim result.row == row

  var member = Member { row }
  for column in max(left, shape.first_column(row))..min(left + lanes, row) {
    member.multipliers[column - left] = -factors[shape.slot(row, column)]
  }

  member
}

// Adds what the entries among the rows below a band give to each of its columns.
inline fn add_rows_below(shape: Shape, values: [F64], edit members: [Member]) {
  proved require values.size == shape.slots(), share_slots(shape, members)

  claim have_same_rows(members, old members)

  for at in 0..members.size {
    // The release of a program that imports the package needs this, though the package doesn't.
    invariant have_same_rows(members, old members)

    row = members[at].row
    add_products(edit members[at], values[shape.slot(row, row)], edit members[at + 1..], other => {
      values[shape.slot(row, other.row)]
    })
  }
}

// Writes a column whose sums are complete, and makes its row a member for the rest of the band.
inline fn finish_column(
  shape: Shape,
  edit values: [F64],
  left: Int,
  column: Int,
  edit members: List<Member>,
) fails Overflow {
  proved require values.size == shape.slots(), 0 <= left <= column < min(left + lanes, shape.rows())
  proved require has_variances_from(shape, values, column + 1)
  proved require are_members_from(shape, members, column + 1)

  claim if succeeds { has_variances_from(shape, values, column) }
  claim if succeeds { are_members_from(shape, members, column) }
  claim if fails Overflow { row } { row == column }

  lane = column - left
  var inherited = 0.0
  for member in members {
    invariant has_variances_from(shape, values, column + 1)

    if not shape.has_slot(member.row, column) { continue }
    values[shape.slot(member.row, column)] = member.sums[lane]
    inherited += member.multipliers[lane] * member.sums[lane]
  }

  // What a row inherits from later ones is itself a variance, so only rounding makes it negative.
  diagonal = shape.slot(column, column)
  variance = 1.0 / values[diagonal] + max(inherited, 0.0)
  if not (inherited.is_finite() and variance.is_finite() and variance > 0.0) {
    fail Overflow { row: column }
  }

  values[diagonal] = variance

  // A row that doesn't reach this column has no multipliers in the rest of the band.
  var newest = member_for(shape, values, column, left)
  add_products(edit newest, variance, edit members, other => {
    if shape.has_slot(other.row, column) { other.sums[lane] } else { 0.0 }
  })

  members.push(newest)
}

// Adds the products of one row's variance, and of its entries with some other rows. Each of those
// entries is on both sides of the diagonal, and so adds to the sums of both of its rows.
inline fn add_products(
  edit member: Member,
  variance: F64,
  edit others: [Member],
  entry_with: fn(Member) -> F64,
) {
  claim member.row == old member.row and have_same_rows(others, old others)

  var multipliers = member.multipliers, sums = member.sums
  add_multiple(edit sums, multipliers, variance)
  for edit other in others {
    entry = entry_with(other)
    add_multiple(edit sums, other.multipliers, entry)
    add_multiple(edit other.sums, multipliers, entry)
  }

  member.sums = sums
}

inline fn add_multiple(edit sums: Lanes, multipliers: Lanes, times: F64) {
  for lane in 0..lanes { sums[lane] = multipliers[lane].mul_add(times, sums[lane]) }
}

// Whether each row from `first` on has a finite number above zero on its diagonal.
pub spec fn has_variances_from(shape: Shape, values: [F64], first: Int) -> Bool {
  values.size == shape.slots() and every row in max(first, 0)..shape.rows() {
    values[shape.slot(row, row)].is_finite() and values[shape.slot(row, row)] > 0.0
  }
}

// Whether the members are rows from `first` on, last row first, and leave out none that reaches an
// earlier column. So no product is left out unless its entry of L has no slot, and is zero.
spec fn are_members_from(shape: Shape, members: [Member], first: Int) -> Bool {
  (every member in members { first <= member.row < shape.rows() })
    and (every b in 0..members.size {
      every a in 0..b { members[a].row > members[b].row }
    })
    and every row in first..shape.rows() {
      not shape.has_slot(row, first - 1) or any member in members { member.row == row }
    }
}

// Whether each member has a slot for itself, and for every member after it.
spec fn share_slots(shape: Shape, members: [Member]) -> Bool {
  every b in 0..members.size {
    every a in 0..=b { shape.has_slot(members[a].row, members[b].row) }
  }
}

spec fn have_same_rows(members: [Member], earlier: [Member]) -> Bool {
  members.size == earlier.size and every at, member in members { member.row == earlier[at].row }
}
