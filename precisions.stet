// Says how precise each station's unknown is, from the inverse of the table.

part of skyline

// The precisions of a factored table. They're entries of its inverse, with no further scaling.
pub type Precisions { names: Set<Text>, row_of: List<u32>, inverse: Block }
  claim @row_of.size == @names.size and @inverse.shape.rows() == @names.size
  claim is_numbering(@row_of)

// Overwrites the block with every precision, which uses the factors up. A caller that goes on using
// the factors has a copy overwritten instead. It fails if a precision overflows.
pub fn Factors.precisions(take self) -> Precisions fails Problem {
  Factors { names, row_of, block } = take self
  inverse = block.invert() catch breakdown {
    fail :overflow(names.key_at(station_in(row_of, breakdown.row)))
  }

  Precisions { names, row_of, inverse }
}

// Returns the stations' names, in the order that they were given.
pub fn Precisions.stations(self) -> List<Text> { @names.keys() }

pub fn Precisions.usage(self) -> Usage { usage_of(@inverse.shape) }

// Returns a station's own entry of the inverse. Its root is the standard deviation.
pub fn Precisions.variance(self, name: Str) -> F64 fails Problem {
  row = @row_of[id_of(@names, name)]
  @inverse.get(row, row)
}

// Returns every station's variance, in the order of `stations`.
pub fn Precisions.variances(self) -> List<F64> { @row_of.map(row => @inverse.get(row, row)) }
