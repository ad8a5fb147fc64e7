// Says how precise each station and tunnel is, from the inverse of the table.

part of skyline

// The precisions of a factored table. They're entries of its inverse, with no further scaling.
pub type Precisions { names: Set<Text>, tunnels: Set<Link>, row_of: List<u32>, inverse: Block }
  claim @row_of.size == @names.size and @inverse.shape.rows() == @names.size
  claim is_numbering(@row_of) and are_tunnels(@row_of, @inverse.shape, @tunnels.keys())
  claim @inverse.has_variances()
  claim every link in @tunnels.keys() { figures_of(@inverse, @row_of, link).are_finite() }

// A tunnel's figures. Of its two stations, `a` was given earlier.
pub data TunnelPrecision { a: Text, b: Text, covariance: F64, variance_of_difference: F64 }

// Overwrites the block with every precision, which uses the factors up. A caller that goes on using
// the factors has a copy overwritten instead. It fails if a precision overflows.
pub fn Factors.precisions(take self) -> Precisions fails Problem {
  claim if succeeds {
    identical(result.names, old @names)
      and result.tunnels.keys() == old @tunnels
      and result.usage() == (old self).usage()
  }

  // The figures are those of these factors' block, with each station in the same row. Nothing is
  // refused but an overflow, at the station where that showed.
  claim if fails problem { problem is :overflow(_) }
  claim if (old @block).invert() fails Overflow { row } {
    fails :overflow(name) and is_in_row(old @names, old @row_of, name, row)
  }

  claim if (old @block).invert() returns inverse {
    succeeds == every link in old @tunnels { figures_of(inverse, old @row_of, link).are_finite() }
  }

  claim if (old @block).invert() returns inverse and succeeds {
    identical(result.inverse, inverse) and result.row_of == old @row_of
  }

  claim if (old @block).invert() returns inverse and fails :overflow(name) {
    any link in old @tunnels {
      not figures_of(inverse, old @row_of, link).are_finite()
        and (name == (old @names).key_at(link.a) or name == (old @names).key_at(link.b))
    }
  }

  tunnels = @recover_tunnels()
  Factors { names, row_of, block, .. } = take self
  inverse = block.invert() catch overflow {
    fail :overflow(names.key_at(station_in(row_of, overflow.row)))
  }

  for link in tunnels {
    figures = figures_of(inverse, row_of, link)
    if figures.are_finite() { continue }
    looser = if figures.variance_a >= figures.variance_b { link.a } else { link.b }
    fail :overflow(names.key_at(looser))
  }

  Precisions { names, tunnels, row_of, inverse }
}

// Recovers the table's tunnels from the copy of its entries. Keeping them as well would cost memory
// for callers who only solve.
fn Factors.recover_tunnels(self) -> Set<Link> {
  claim result.keys() == @tunnels

  var id_in = List.filled(@row_of.size, u32(0))
  for id, row in @row_of {
    // The release of a program that imports the package needs this, though the package doesn't.
    invariant every done in 0..id { id_in[@row_of[done]] == done }

    id_in[row] = u32(id)
  }

  var tunnels = Set<Link>()
  tunnels.reserve(@block.equations.couplings.size)
  for at, coupling in @block.equations.couplings {
    invariant tunnels.keys() == @tunnels[..at]

    tunnels.add(Link { a: id_in[coupling.row_a], b: id_in[coupling.row_b] })
  }

  tunnels
}

// Returns the stations' names, in the order that they were given.
pub fn Precisions.stations(self) -> List<Text> { @names.keys() }

pub fn Precisions.usage(self) -> Usage { usage_of(@inverse.shape) }

// Returns a station's own entry of the inverse. Its root is the standard deviation.
pub fn Precisions.variance(self, name: Str) -> F64 fails Problem {
  claim succeeds == @names.has(name)
  claim if fails problem { problem is :unknown_station(unknown) and unknown == name }
  claim if succeeds {
    identical(result, @entry(name, name)) and result.is_finite() and result > 0.0
  }

  row = @row_of[id_of(@names, name)]
  @inverse.get(row, row)
}

// Returns the inverse's entry for a tunnel, from either end. For one station, it's the variance.
pub fn Precisions.covariance(self, a: Str, b: Str) -> F64 fails Problem {
  claim succeeds == @is_readable(a, b)
  claim if fails problem { @is_refusal(a, b, problem) }
  claim if succeeds { identical(result, @entry(a, b)) and result.is_finite() }

  @figures_between(a, b).covariance
}

// Returns the two stations' variances less twice their covariance, which is never negative.
pub fn Precisions.variance_of_difference(self, a: Str, b: Str) -> F64 fails Problem {
  claim succeeds == @is_readable(a, b)
  claim if fails problem { @is_refusal(a, b, problem) }
  claim if succeeds {
    result.is_finite() and result >= 0.0 and (a != b or result == 0.0)
  }

  @figures_between(a, b).variance_of_difference()
}

// Returns every station's variance, in the order of `stations`.
pub fn Precisions.variances(self) -> List<F64> {
  claim result.size == @names.size
  claim every id, name in @stations() {
    @variance(name) returns variance and identical(result[id], variance)
  }

  @row_of.map(row => @inverse.get(row, row))
}

// Returns every tunnel once, in the order that they were first given.
pub fn Precisions.tunnels(self) -> List<TunnelPrecision> {
  claim result.size == @tunnels.size
  claim every at, link in @tunnels.keys() {
    result[at].a == @names.key_at(link.a) and result[at].b == @names.key_at(link.b)
  }

  claim every tunnel in result {
    @covariance(tunnel.a, tunnel.b) returns covariance
      and identical(tunnel.covariance, covariance)
      and @variance_of_difference(tunnel.a, tunnel.b) returns difference
      and identical(tunnel.variance_of_difference, difference)
  }

  @tunnels.keys().map(link => {
    figures = figures_of(@inverse, @row_of, link)
    TunnelPrecision {
      a: @names.key_at(link.a),
      b: @names.key_at(link.b),
      covariance: figures.covariance,
      variance_of_difference: figures.variance_of_difference(),
    }
  })
}

// A pair with no tunnel is refused even if it happens to have a slot, since another numbering could
// take that slot away.
fn Precisions.figures_between(self, a: Str, b: Str) -> Figures fails Problem {
  link = link_of(id_of(@names, a), id_of(@names, b))
  if link.a != link.b and not @tunnels.has(link) { fail :no_tunnel(a, b) }
  figures_of(@inverse, @row_of, link)
}

// The inverse's entries for two stations.
data Figures { variance_a: F64, variance_b: F64, covariance: F64 }

fn figures_of(inverse: Block, row_of: [u32], link: Link) -> Figures {
  proved require link.a < row_of.size, link.b < row_of.size

  (a, b) = (row_of[link.a], row_of[link.b])
  (row, column) = lower(a, b)
  Figures {
    variance_a: inverse.get(a, a),
    variance_b: inverse.get(b, b),
    covariance: inverse.get(row, column),
  }
}

fn Figures.variance_of_difference(self) -> F64 {
  // Adding the variances first could overflow where the result doesn't.
  difference = (@variance_a - @covariance) + (@variance_b - @covariance)

  // Where a tunnel holds two stations tightly together, rounding can leave less than nothing.
  max(difference, 0.0)
}

fn Figures.are_finite(self) -> Bool {
  @covariance.is_finite() and @variance_of_difference().is_finite()
}

// Whether each link has its earlier station first, and has a slot.
spec fn are_tunnels(row_of: [u32], shape: Shape, links: [Link]) -> Bool {
  every link in links { link.a < link.b and shape.covers(row_of, link) }
}

// The inverse's entry for two stations.
pub spec fn Precisions.entry(self, a: Str, b: Str) -> F64 {
  @inverse.between(@row_of, @names.position(a) else -1, @names.position(b) else -1)
}

// Whether a and b are one station, or two that a tunnel joins.
pub spec fn Precisions.is_readable(self, a: Str, b: Str) -> Bool {
  first = @names.position(a) else return false
  second = @names.position(b) else return false
  first == second or is_linked(@tunnels.keys(), first, second)
}

spec fn Precisions.is_refusal(self, a: Str, b: Str, problem: Problem) -> Bool {
  match problem {
    :unknown_station(name) => not @names.has(name) and name == if @names.has(a) { b } else { a }
    :no_tunnel(from, to) => @names.has(a) and @names.has(b) and from == a and to == b
    else => false
  }
}

// However a table is numbered, the pairs that have precisions are those whose entries can be set.
pub proof fn precisions_are_for_the_tunnels(table: Table, max_condition: F64, a: Text, b: Text) {
  require max_condition >= 1.0

  claim if table.factor(max_condition) returns factors and factors.precisions() returns precisions {
    precisions.is_readable(a, b) == table.is_writable(a, b)
  }
}

// A tunnel's figures are the same from either end, bit for bit.
pub proof fn either_end_is_the_same(precisions: Precisions, a: Text, b: Text) {
  claim if precisions.covariance(a, b) returns forward {
    precisions.covariance(b, a) returns backward and identical(forward, backward)
  }

  claim if precisions.variance_of_difference(a, b) returns forward {
    precisions.variance_of_difference(b, a) returns backward and identical(forward, backward)
  }
}
