// A symmetric table whose rows are kept in one block of memory. It knows rows, and not stations.

import ./equations { Coupling, Equations, Unmet }
import ./inverse
import ./ldl
import ./shape { Link, Shape, are_among, is_numbering, lower, max_rows }

pub type Block { pub readonly shape: Shape, values: List<F64> }
  claim @values.size == @shape.slots()

// Reserves a block of zeros.
pub fn Block.new(take shape: Shape) -> Block {
  claim identical(result.shape, old shape)
  claim every row: Int {
    every column: Int { identical(result.get(row, column), 0.0) }
  }

  values = List.filled(shape.slots(), 0.0)
  Block { shape, values }
}

// Returns an entry of the lower triangle. One that has no slot is zero.
pub fn Block.get(self, row: Int, column: Int) -> F64 {
  if @shape.has_slot(row, column) { @values[@shape.slot(row, column)] } else { 0.0 }
}

pub fn Block.set(edit self, row: Int, column: Int, value: F64) {
  proved require @shape.has_slot(row, column)

  claim identical(@shape, old @shape)
  claim every r: Int {
    every c: Int {
      identical(@get(r, c), if r == row and c == column { value } else { (old self).get(r, c) })
    }
  }

  @values[@shape.slot(row, column)] = value
}

// Adds a last row that has only a zero on its diagonal.
pub fn Block.add_row(edit self) {
  proved require @shape.rows() < max_rows

  claim @shape.rows() == (old @shape).rows() + 1 and @shape.slots() == (old @shape).slots() + 1
  claim every row in 0..(old @shape).rows() { @shape.length(row) == (old @shape).length(row) }
  claim @extends(old self)

  @shape.add_row()
  @values.push(0.0)
}

// Gives a row more zeros at its left end, by sliding it and the later rows along the block.
pub fn Block.widen(edit self, row: Int, extra: Size) {
  proved require 0 <= row < @shape.rows(), extra <= @shape.first_column(row)

  claim @shape.rows() == (old @shape).rows() and @shape.slots() == (old @shape).slots() + extra
  claim every r in 0..@shape.rows() {
    @shape.length(r) == (old @shape).length(r) + if r == row { extra } else { 0 }
  }

  claim @extends(old self)

  start = @shape.starts[row]
  moved = @values.size - start
  @values.grow_by(extra, 0.0)
  @values.copy_items(start, start + extra, moved)
  @values[start..start + extra].fill(0.0)
  @shape.widen(row, extra)
}

// Drops entries from a row's left end, by sliding it and the later rows back along the block.
pub fn Block.narrow(edit self, row: Int, spare: Size) {
  proved require 0 <= row < @shape.rows(), spare < @shape.length(row)

  claim @shape.rows() == (old @shape).rows() and @shape.slots() == (old @shape).slots() - spare
  claim every r in 0..@shape.rows() {
    @shape.length(r) == (old @shape).length(r) - if r == row { spare } else { 0 }
  }

  claim every r: Int {
    every c: Int {
      identical(@get(r, c), if @shape.has_slot(r, c) { (old self).get(r, c) } else { 0.0 })
    }
  }

  start = @shape.starts[row]
  @values.remove_range(start, start + spare)
  @shape.narrow(row, spare)
}

// Returns a block of another shape, in which station s has moved from row from[s] to row to[s].
// Only the diagonal and the links' entries are carried over, so all the others have to be zero.
pub fn Block.reordered(self, take shape: Shape, from: [u32], to: [u32], links: [Link]) -> Block {
  require from.size == to.size
  proved require is_numbering(to), is_numbering(from), @shape.rows() == from.size
  proved require shape.rows() == to.size, every link in links { shape.covers(to, link) }

  claim identical(result.shape, old shape)
  claim every a in 0..to.size {
    every b in 0..to.size {
      identical(
        result.between(to, a, b),
        if a == b or is_linked(links, a, b) { @between(from, a, b) } else { 0.0 },
      )
    }
  }

  var moved = Block.new(shape)
  for station, row in to {
    invariant every a in 0..to.size {
      every b in 0..to.size {
        identical(
          moved.between(to, a, b),
          if a == b and a < station { @between(from, a, b) } else { 0.0 },
        )
      }
    }

    moved.set(row, row, @get(from[station], from[station]))
  }

  for at, link in links {
    invariant every a in 0..to.size {
      every b in 0..to.size {
        identical(
          moved.between(to, a, b),
          if a == b or is_linked(links[..at], a, b) { @between(from, a, b) } else { 0.0 },
        )
      }
    }

    (old_row, old_column) = lower(from[link.a], from[link.b])
    (row, column) = lower(to[link.a], to[link.b])
    moved.set(row, column, @get(old_row, old_column))
  }

  moved
}

// Returns a copy of the diagonal and the links' entries, if station s is in row row_of[s].
pub fn Block.equations(self, row_of: [u32], links: [Link]) -> Equations {
  proved require @shape.rows() == row_of.size, is_numbering(row_of), are_among(links, row_of.size)

  claim result.diagonals.size == row_of.size and result.couplings.size == links.size
  claim every row, diagonal in result.diagonals { identical(diagonal, @get(row, row)) }
  claim every at, link in links {
    result.couplings[at].row_a == row_of[link.a]
      and result.couplings[at].row_b == row_of[link.b]
      and identical(result.couplings[at].value, @between(row_of, link.a, link.b))
  }

  // Finding every row first lets the processor wait for many reads at once.
  var couplings = List.filled_by(links.size, at => {
    Coupling { row_a: row_of[links[at].a], row_b: row_of[links[at].b], value: 0.0 }
  })

  for edit coupling in couplings {
    (row, column) = lower(coupling.row_a, coupling.row_b)
    coupling.value = @get(row, column)
  }

  Equations.new(List.filled_by(row_of.size, row => @get(row, row)), couplings)
}

// A block that has been overwritten by its factors.
pub type Factored {
  pub readonly shape: Shape,
  factors: List<F64>,
  pub readonly equations: Equations,
}
  claim @factors.size == @shape.slots() and @equations.diagonals.size == @shape.rows()

pub fn Block.factor(
  take self,
  take equations: Equations,
  roundings: [F64],
  max_condition: F64,
) -> Factored fails ldl.Singular {
  require equations.diagonals.size == @shape.rows(), roundings.size == @shape.rows()

  claim if succeeds { identical(result.shape, old @shape) }
  claim if succeeds { identical(result.equations, old equations) }
  claim if fails ldl.Singular { row } { 0 <= row < (old @shape).rows() }

  Block { shape, values } = take self
  var factors = values
  ldl.factor(shape, edit factors, roundings, max_condition)
  Factored { shape, factors, equations }
}

// Turns a right side, given by row, into the solution.
pub fn Factored.solve(self, right_side: [F64]) -> List<F64> fails ldl.Overflow | Unmet {
  require right_side.size == @shape.rows()

  claim if succeeds {
    result.size == right_side.size and every unknown in result { unknown.is_finite() }
  }

  claim if succeeds { @equations.accepts(right_side, result) }

  @equations.solve(@shape, @factors, right_side)
}

// Overwrites the factors with the inverse's entries. Only those that have slots are worked out.
pub fn Factored.invert(take self) -> Block fails ldl.Overflow {
  claim if succeeds {
    identical(result.shape, old @shape) and result.has_variances()
  }

  claim if fails ldl.Overflow { row } { 0 <= row < (old @shape).rows() }

  Factored { shape, factors, .. } = take self
  var values = factors
  inverse.invert(shape, edit values)
  Block { shape, values }
}

// Whether each entry on the diagonal is finite and above zero.
pub spec fn Block.has_variances(self) -> Bool {
  every row in 0..@shape.rows() { @get(row, row).is_finite() and @get(row, row) > 0.0 }
}

// Whether every entry is as it was in an earlier block, and still has a slot if it had one there.
pub spec fn Block.extends(self, earlier: Block) -> Bool {
  every row: Int {
    every column: Int {
      identical(@get(row, column), earlier.get(row, column))
        and (@shape.has_slot(row, column) or not earlier.shape.has_slot(row, column))
    }
  }
}

// The entry for stations a and b, if station s is in row row_of[s].
pub spec fn Block.between(self, row_of: [u32], a: Int, b: Int) -> F64 {
  if not (0 <= a < row_of.size and 0 <= b < row_of.size) { return 0.0 }
  @get(max(row_of[a], row_of[b]), min(row_of[a], row_of[b]))
}

// Whether only the diagonal and the links' entries have values.
pub spec fn Block.is_zero_outside(self, row_of: [u32], links: [Link]) -> Bool {
  every a in 0..row_of.size {
    every b in 0..row_of.size {
      a == b or is_linked(links, a, b) or identical(@between(row_of, a, b), 0.0)
    }
  }
}

pub spec fn is_linked(links: [Link], a: Int, b: Int) -> Bool {
  any link in links {
    (link.a == a and link.b == b) or (link.a == b and link.b == a)
  }
}
