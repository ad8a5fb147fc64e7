// Says how precise each station and tunnel is, from the inverse of the table.

part of skyline

// The precisions of a factored table. They're entries of its inverse, with no further scaling.
pub type Precisions { names: Set<Text>, tunnels: Set<Link>, row_of: List<u32>, inverse: Block }
  claim @row_of.size == @names.size and @inverse.shape.rows() == @names.size
  claim is_numbering(@row_of)

// A tunnel's figures. Of its two stations, `a` was given earlier.
pub data TunnelPrecision { a: Text, b: Text, covariance: F64, variance_of_difference: F64 }

// Overwrites the block with every precision, which uses the factors up. A caller that goes on using
// the factors has a copy overwritten instead. It fails if a precision overflows.
pub fn Factors.precisions(take self) -> Precisions fails Problem {
  tunnels = @tunnels()
  Factors { names, row_of, block } = take self
  inverse = block.invert() catch breakdown {
    fail :overflow(names.key_at(station_in(row_of, breakdown.row)))
  }

  for link in tunnels {
    figures = figures_of(inverse, row_of, link)
    if not figures.are_finite() {
      fail :overflow(
        names.key_at(if figures.variance_a >= figures.variance_b { link.a } else { link.b })
      )
    }
  }

  Precisions { names, tunnels, row_of, inverse }
}

// Recovers the table's tunnels from the copy of its entries. Keeping them as well would cost memory
// for callers who only solve.
fn Factors.tunnels(self) -> Set<Link> {
  var id_in = List.filled(@row_of.size, u32(0))
  for id, row in @row_of { id_in[row] = u32(id) }

  var tunnels = Set<Link>()
  tunnels.reserve(@block.equations.couplings.size)
  for coupling in @block.equations.couplings {
    tunnels.add(Link { a: id_in[coupling.rows.a], b: id_in[coupling.rows.b] })
  }

  tunnels
}

// Returns the stations' names, in the order that they were given.
pub fn Precisions.stations(self) -> List<Text> { @names.keys() }

pub fn Precisions.usage(self) -> Usage { usage_of(@inverse.shape) }

// Returns a station's own entry of the inverse. Its root is the standard deviation.
pub fn Precisions.variance(self, name: Str) -> F64 fails Problem {
  row = @row_of[id_of(@names, name)]
  @inverse.get(row, row)
}

// Returns the inverse's entry for a tunnel, from either end. For one station, it's the variance.
pub fn Precisions.covariance(self, a: Str, b: Str) -> F64 fails Problem {
  @figures_between(a, b).covariance
}

// Returns the two stations' variances less twice their covariance, which is never negative.
pub fn Precisions.variance_of_difference(self, a: Str, b: Str) -> F64 fails Problem {
  @figures_between(a, b).variance_of_difference()
}

// Returns every station's variance, in the order of `stations`.
pub fn Precisions.variances(self) -> List<F64> { @row_of.map(row => @inverse.get(row, row)) }

// Returns every tunnel once, in the order that they were first given.
pub fn Precisions.tunnels(self) -> List<TunnelPrecision> {
  @tunnels.keys().map(link => {
    figures = figures_of(@inverse, @row_of, link)
    TunnelPrecision {
      a: @names.key_at(link.a),
      b: @names.key_at(link.b),
      covariance: figures.covariance,
      variance_of_difference: figures.variance_of_difference(),
    }
  })
}

// A pair with no tunnel is refused even if it happens to have a slot, since another numbering could
// take that slot away.
fn Precisions.figures_between(self, a: Str, b: Str) -> Figures fails Problem {
  link = link_of(id_of(@names, a), id_of(@names, b))
  if link.a != link.b and not @tunnels.has(link) { fail :no_tunnel(a, b) }
  figures_of(@inverse, @row_of, link)
}

// The inverse's entries for two stations.
data Figures { variance_a: F64, variance_b: F64, covariance: F64 }

fn figures_of(inverse: Block, row_of: [u32], link: Link) -> Figures {
  proved require link.a < row_of.size, link.b < row_of.size

  (a, b) = (row_of[link.a], row_of[link.b])
  (row, column) = lower(a, b)
  Figures {
    variance_a: inverse.get(a, a),
    variance_b: inverse.get(b, b),
    covariance: inverse.get(row, column),
  }
}

fn Figures.variance_of_difference(self) -> F64 {
  // Adding the variances first could overflow where the result doesn't.
  difference = (@variance_a - @covariance) + (@variance_b - @covariance)

  // Where a tunnel holds two stations tightly together, rounding can leave less than nothing.
  max(difference, 0.0)
}

fn Figures.are_finite(self) -> Bool {
  @covariance.is_finite() and @variance_of_difference().is_finite()
}
