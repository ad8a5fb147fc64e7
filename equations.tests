import ./shape { Link }

// A line of rows that's fixed at row 0, with the factors of its equations.
data Line { shape: Shape, factors: List<F64>, equations: Equations }

fn Line.new(fixed_by: F64, legs: [F64]) -> Line {
  var diagonals = List.filled(legs.size + 1, 0.0), couplings = List<Coupling>()
  diagonals[0] = fixed_by
  for at, weight in legs {
    for row in [at, at + 1] { diagonals[row] += weight }
    couplings.push(Coupling { row_a: u32(at), row_b: u32(at + 1), value: -weight })
  }

  links = couplings.map(coupling => Link { a: coupling.row_a, b: coupling.row_b })
  shape = Shape.covering(List.filled_by(diagonals.size, row => u32(row)), links)
  var factors = List.filled(shape.slots(), 0.0)
  for row, diagonal in diagonals { factors[shape.slot(row, row)] = diagonal }
  for at, weight in legs { factors[shape.slot(at + 1, at)] = -weight }
  ldl.factor(shape, edit factors, List.filled(shape.rows(), 1.0), 1e14)
  Line { shape, factors, equations: Equations.new(diagonals, couplings) }
}

const ordinary_legs = [0.7, 0.1, 1.3, 0.3, 2.9, 0.6]

test "an ordinary survey is spared the check, even if it's fixed with a huge weight" {
  line = Line.new(each(1.0, 1e300), ordinary_legs)
  expect line.equations.needs_no_check([412.0, 410.8, 402.7, 390.2, 0.01, -366.8, -370.2])
}

test "an answer that's only been rounded is left as it is, even on a floor at height zero" {
  line = Line.new(each(1.0, 1e30), ordinary_legs)
  right_side = [-0.7 * 412.3, 0.8 * 412.3, -0.1 * 412.3, 0.0, 0.0, 0.0, 0.0]
  var plain = copy right_side
  ldl.solve(line.shape, line.factors, edit plain)
  expect line.equations.balances(right_side, plain).all(balance => balance.is_met())
  expect line.equations.solve(line.shape, line.factors, right_side) == plain

  // Eliminating in another order could leave this much on one station of the floor.
  plain[5] += 1e-13
  expect line.equations.balances(right_side, plain).all(balance => balance.is_met())
  plain[5] += 1e-9
  expect not line.equations.balances(right_side, plain)[5].is_met()
}

test "an equation that no correction mends is refused" {
  var line = Line.new(1e300, [1e-30])

  // With this pivot, each correction overshoots by as much as it set out to mend.
  line.factors[line.shape.slot(1, 1)] /= 2.0
  expect line.equations.solve(line.shape, line.factors, [4.12e302, 0.0]) fails Unmet { row: 1 }
}

test "an unknown that overflows once it's corrected is refused" {
  line = Line.new(1e4, [1e-320])

  // Row 1 is just within range, until it gets the 1.7e304 that row 0 should have passed on.
  right_side = [1.7e308, 1e-320 * 1.7976e308]
  expect line.equations.solve(line.shape, line.factors, right_side) fails Overflow { row: 1 }
}

test "a term that's too large to check is refused as an overflow" {
  line = Line.new(0.25, [0.25])
  balances = line.equations.balances([1.7e308, 0.0], [1.7e308, 1.7e308])
  expect not balances[0].is_met()

  var x = [1.7e308, 1.7e308]
  expect line.equations.correct(line.shape, line.factors, balances, edit x) fails Overflow {
    row: 0,
  }
}

expect times_over(3.0, 4.0, -2.0) == -6.0
expect times_over(5e-324, 5e-324, 5e-324) == 5e-324
expect times_over(-1e300, 1e300, 1e300).is_near(-1e300, 1e285)
expect times_over(0.0, 1e300, 5e-324) == 0.0
