// Factors a table where it lies, and solves with the factors by the stations' names.

part of skyline

// A factored table, which can solve any number of right sides, such as east, north and height.
pub type Factors {
  names: Set<Text>,
  row_of: List<u32>,
  block: Factored,
  // The table's tunnels, which only claims can read. The block's couplings are in the same order.
  tunnels: ProofOnly<List<Link>>,
}
  claim @row_of.size == @names.size and @block.shape.rows() == @names.size
  claim is_numbering(@row_of)
  claim are_tunnels(@row_of, @block.shape, @tunnels) and @tunnels.all_distinct(link => link)
  claim @block.equations.couplings.size == @tunnels.size and every at, link in @tunnels {
    @block.equations.couplings[at].row_a == @row_of[link.a]
      and @block.equations.couplings[at].row_b == @row_of[link.b]
  }

// Overwrites the block with its factors, which uses the table up. A caller that goes on using the
// table has a copy factored instead. It fails if part of the survey isn't tied to a fixed station.
//
// A table counts as singular if its rounding errors are seen to be magnified to more than
// max_condition times the size of one. Those are one for each station and each end of a tunnel, or
// what `add` has rounded away, or a leg that was taken out has left behind, where that's more. An
// F64 has about 16 digits, so beyond the default, an answer could be mostly error.
pub fn Table.factor(take self, max_condition: F64 = 1e14) -> Factors fails Problem {
  require max_condition >= 1.0

  claim if succeeds {
    result.stations() == (old self).stations() and result.usage() == (old self).usage()
  }

  claim if succeeds {
    identical(result.names, old @names) and result.tunnels == (old @tunnels).keys()
  }

  // The factors are those of this table's block, with each station in the same row, and answers
  // will be checked against its entries.
  spec entries = (old @block).equations(old @row_of, (old @tunnels).keys())
  spec errors = (old self).roundings(entries.diagonals)

  claim if (old @block).factor(entries, errors, max_condition) returns factors {
    succeeds and identical(result.block, factors) and result.row_of == old @row_of
  }

  claim if (old @block).factor(entries, errors, max_condition) fails Singular { row } {
    fails :not_positive_definite(name) and is_in_row(old @names, old @row_of, name, row)
  }

  equations = @block.equations(@row_of, @tunnels.keys())
  roundings = @roundings(equations.diagonals)
  spec tunnels = @tunnels.keys()
  Table { names, row_of, block, .. } = take self
  factored = block.factor(equations, roundings, max_condition) catch singular {
    fail :not_positive_definite(names.key_at(station_in(row_of, singular.row)))
  }

  Factors { names, row_of, block: factored, tunnels: proof_only(tunnels) }
}

// Returns how many rounding errors each row is taken to have in its diagonal.
fn Table.roundings(self, diagonals: [F64]) -> List<F64> {
  require diagonals.size == @row_of.size

  claim result.size == @row_of.size

  by_row(@row_of, @losses.roundings(@row_of.map(row => diagonals[row]), @tunnels.keys()))
}

// Returns the stations' names, in the order that they were given.
pub fn Factors.stations(self) -> List<Text> { @names.keys() }

pub fn Factors.usage(self) -> Usage { usage_of(@block.shape) }

// Returns every station's unknown. A station that's left out of the right side has a zero there.
pub fn Factors.solve(self, right_side: Map<Text, F64>) -> Map<Text, F64> fails Problem {
  spec given = @stations().map(name => right_side.get(name) else 0.0)

  claim succeeds == ((every name, _ in right_side { @names.has(name) }) and @can_solve(given))
  claim if succeeds {
    result.keys() == @stations() and @solves(given, result.values())
  }

  var values = List.filled(@names.size, 0.0)
  for name, value in right_side {
    invariant every id in 0..values.size {
      identical(values[id], if _rest.has(@names.key_at(id)) { 0.0 } else { given[id] })
    }

    values[id_of(@names, name)] = value
  }

  prove identical(values, given)
  @solve_in_order(edit values)

  var answers = Map<Text, F64>()
  answers.reserve(values.size)
  for id, value in values {
    invariant answers.keys() == @stations()[..id] and identical(answers.values(), values[..id])

    answers[@names.key_at(id)] = value
  }

  answers
}

// Replaces a right side with the unknowns, both in the order of `stations`. It looks up no names,
// so it's faster than `solve`. If it fails, the values are left as they were.
pub fn Factors.solve_in_order(self, edit values: [F64]) fails Problem {
  require values.size == @names.size

  claim succeeds == @can_solve(old values)
  claim if succeeds { @solves(old values, values) } else { identical(values, old values) }
  claim if fails :right_side_not_finite(name) {
    @names.position(name) is some(id) and not (old values)[id].is_finite()
  }

  claim if fails :overflow(name) {
    @block.solve(by_row(@row_of, old values)) fails Overflow { row }
      and is_in_row(@names, @row_of, name, row)
  }

  claim if fails :too_far_apart(name) {
    @block.solve(by_row(@row_of, old values)) fails Unmet { row }
      and is_in_row(@names, @row_of, name, row)
  }

  if values.find_where(value => not value.is_finite()) is some(id) {
    fail :right_side_not_finite(@names.key_at(id))
  }

  unknowns = @block.solve(by_row(@row_of, values)) catch failure {
    match failure {
      Overflow { row } => fail :overflow(@names.key_at(station_in(@row_of, row)))
      Unmet { row } => fail :too_far_apart(@names.key_at(station_in(@row_of, row)))
    }
  }

  for id, row in @row_of { values[id] = unknowns[row] }
}

// Moves each station's value to its row.
fn by_row(row_of: [u32], values: [F64]) -> List<F64> {
  proved require values.size == row_of.size, is_numbering(row_of)

  claim result.size == values.size
  claim every id, row in row_of { identical(result[row], values[id]) }

  var moved = List.filled(values.size, 0.0)
  for id, row in row_of { moved[row] = values[id] }
  moved
}

// Returns the id of the station that a row belongs to.
fn station_in(row_of: [u32], row: Int) -> Int {
  proved require is_numbering(row_of), 0 <= row < row_of.size <= max_rows

  claim 0 <= result < row_of.size and row_of[result] == row

  proof pigeonhole_in_range(row_of, each => Int(each), 0, row_of.size)
  row_of.find(u32(row)) else panic("every row has a station")
}

// Whether a right side, in the order of `stations`, is finite and can be solved for.
pub spec fn Factors.can_solve(self, right_side: [F64]) -> Bool {
  right_side.size == @names.size
    and (every value in right_side { value.is_finite() })
    and @block.solve(by_row(@row_of, right_side)) returns _
}

// Whether each station's answer is finite, and is what the factors give for its own row.
pub spec fn Factors.solves(self, right_side: [F64], answers: [F64]) -> Bool {
  right_side.size == @names.size
    and answers.size == @names.size
    and @block.solve(by_row(@row_of, right_side)) returns unknowns
    and every id, row in @row_of {
      identical(answers[id], unknowns[row]) and answers[id].is_finite()
    }
}

spec fn is_in_row(names: Set<Text>, row_of: [u32], name: Str, row: Int) -> Bool {
  row_of.get(names.position(name) else -1) is some(own_row) and own_row == row
}
