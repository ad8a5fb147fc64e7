// Keeps the entries that factoring overwrites, to check each answer against them and correct it.
//
// If entries are far apart, a step of factoring or solving can underflow, and what it should have
// passed on is lost. Whether that matters depends on the right side, so only an answer can show it.

must not panic

import math
import ./ldl { Overflow }
import ./shape { Shape }

// A row whose equation still didn't hold after the last correction.
pub data Unmet { row: Int }

// A correction gains about 50 bits in a well-determined survey, and an F64's range is 2,098.
const max_corrections = 64

// The smallest F64 above zero.
const smallest = 5e-324

// No F64 times the root of another is below 2 to this power.
const lowest_scale = -1612

// A tunnel's entry, with the rows of its link's stations `a` and `b`. Either row may be the later.
pub data Coupling { row_a: u32, row_b: u32, value: F64 }

pub type Equations {
  pub readonly diagonals: List<F64>,
  pub readonly couplings: List<Coupling>,
  // The sum of the diagonals.
  weight: F64,
  // Whether each diagonal outweighs the rest of its row, as in every survey of heights.
  is_dominant: Bool,
}
  claim are_within(@couplings, @diagonals.size)

pub fn Equations.new(take diagonals: List<F64>, take couplings: List<Coupling>) -> Equations {
  proved require are_within(couplings, diagonals.size)

  claim identical(result.diagonals, old diagonals) and identical(result.couplings, old couplings)

  var pulls = List.filled(diagonals.size, 0.0)
  for coupling in couplings {
    pulls[coupling.row_a] += coupling.value.abs()
    pulls[coupling.row_b] += coupling.value.abs()
  }

  // A station that isn't fixed has a diagonal that equals its pull, but for rounding.
  var is_dominant = true
  for row, pull in pulls {
    if pull * (1.0 - 1e-9) > diagonals[row] { is_dominant = false }
  }

  weight = math.sum(diagonals)
  Equations { diagonals, couplings, weight, is_dominant }
}

// Solves with these equations' factors, and corrects the answer until it satisfies them.
pub fn Equations.solve(self, shape: Shape, factors: [F64], right_side: [F64]) -> List<F64>
    fails Overflow | Unmet {
  require factors.size == shape.slots(), right_side.size == shape.rows()
  require @diagonals.size == shape.rows()

  claim if succeeds {
    result.size == right_side.size and every unknown in result { unknown.is_finite() }
  }

  claim if succeeds { @accepts(right_side, result) }
  claim if fails Overflow { row } { 0 <= row < shape.rows() }
  claim if fails Unmet { row } { 0 <= row < shape.rows() }

  var x = copy right_side, corrections = 0
  ldl.solve(shape, factors, edit x)
  if @needs_no_check(x) { return x }
  loop {
    decreases max_corrections - corrections

    balances = @balances(right_side, x)
    row = balances.find_where(balance => not balance.is_met()) else return x
    if corrections >= max_corrections { fail Unmet { row } }
    @correct(shape, factors, balances, edit x)
    corrections += 1
  }
}

// Whether underflow could have cost no unknown as much as one rounding, and elimination could have
// given no equation terms that dwarf its own. That spares an ordinary survey the time of a check.
fn Equations.needs_no_check(self, x: [F64]) -> Bool {
  require x.size == @diagonals.size

  if not @is_dominant { return false }
  largest = largest_of(x)
  for row, unknown in x {
    if not @reach_of_underflow(@diagonals[row], largest) <= F64.epsilon() * unknown.abs() {
      return false
    }
  }

  true
}

// Returns more than underflow could add to a row's miss. Each step loses less than the smallest
// F64, which is then multiplied by at most a diagonal and an unknown.
inline fn Equations.reach_of_underflow(self, diagonal: F64, largest: F64) -> F64 {
  // No table takes this many steps, which is the cube of `max_rows`.
  steps = 1e29
  losses = (@weight + steps) / diagonal + steps

  // The smallest F64 is applied in two parts, since a processor is slow to multiply by it.
  losses * F64.smallest_normal() * (4.0 * F64.epsilon()) * (1.0 + largest)
}

// How far a row's unknown would have to move for its equation to hold, and how much of that
// rounding could account for. In that unit, whatever underflows is too small to matter.
data Balance { miss: F64, rounding: F64 }

// This allows twice what a row is corrected for, or each new rounding would tip some row over.
fn Balance.is_met(self) -> Bool {
  // Where all is zero, `rounding` is so small that it would be slow to multiply.
  @miss == 0.0 or (@miss.is_finite() and @miss.abs() <= 2.0 * @rounding)
}

fn Equations.balances(self, right_side: [F64], x: [F64]) -> List<Balance> {
  require right_side.size == @diagonals.size, x.size == @diagonals.size

  claim result.size == x.size

  var balances = List.filled_by(x.size, row => {
    asked = right_side[row] / @diagonals[row]
    Balance { miss: asked - x[row], rounding: rounding_of(asked) + rounding_of(x[row]) }
  })

  for coupling in @couplings {
    (a, b) = (coupling.row_a, coupling.row_b)
    balances[a].subtract(coupling.value, x[b], @diagonals[a])
    balances[b].subtract(coupling.value, x[a], @diagonals[b])
  }

  // Elimination passes rounding on from larger unknowns, as to a level floor at height zero. So a
  // miss that's too large to have come from underflow is allowed a thousand roundings of those.
  largest = largest_of(x)
  for row, diagonal in @diagonals {
    edit balance = balances[row]
    miss = balance.miss.abs()
    if miss > balance.rounding and miss > @reach_of_underflow(diagonal, largest) {
      balance.rounding = 1000.0 * max(balance.rounding, rounding_of(largest))
    }
  }

  balances
}

// Takes a neighbor's term into account.
inline fn Balance.subtract(edit self, entry: F64, unknown: F64, diagonal: F64) {
  term = times_over(entry, unknown, diagonal)
  @miss -= term
  @rounding += rounding_of(term) + rounding_of(@miss)

  // The very smallest unknowns have fewer digits, and a heavy entry magnifies what they lack.
  if unknown.abs() < F64.smallest_normal() and entry.abs() > diagonal {
    @rounding += times_over(entry.abs(), smallest, diagonal)
  }
}

// Solves for the misses, and adds that on. They're first scaled so that the largest would be about
// 1 in a table with ones on its diagonal, where it can't underflow. Any that still do, being far
// smaller, get their turn in a later correction.
fn Equations.correct(self, shape: Shape, factors: [F64], balances: [Balance], edit x: [F64])
    fails Overflow {
  require factors.size == shape.slots(), x.size == shape.rows()
  require balances.size == x.size, @diagonals.size == x.size

  claim if succeeds {
    every unknown in x { unknown.is_finite() }
  }

  claim if fails Overflow { row } { 0 <= row < shape.rows() }

  if balances.find_where(balance => not balance.miss.is_finite()) is some(row) {
    fail Overflow { row }
  }

  var step = balances.map(each => if each.miss.abs() > each.rounding { each.miss } else { 0.0 })
  var scale = lowest_scale
  for row, miss in step {
    if miss != 0.0 {
      scale = max(scale, miss.frexp().1 + @diagonals[row].frexp().1 / 2)
    }
  }

  for row, diagonal in @diagonals {
    (fraction, exponent) = diagonal.frexp()
    step[row] = step[row].ldexp(exponent - scale) * fraction
  }

  ldl.solve(shape, factors, edit step)
  for row, change in step {
    x[row] += change.ldexp(scale)
    if not x[row].is_finite() { fail Overflow { row } }
  }
}

// Returns more than a number can have lost in being rounded once.
inline fn rounding_of(number: F64) -> F64 { F64.epsilon() * number.abs() + smallest }

// Returns a * b / c, even if a * b is too large or too small for an F64.
inline fn times_over(a: F64, b: F64, c: F64) -> F64 {
  product = a * b
  if F64.smallest_normal() <= product.abs() <= F64.max_value() or b == 0.0 { return product / c }
  (a_fraction, a_exponent) = a.frexp()
  (b_fraction, b_exponent) = b.frexp()
  (c_fraction, c_exponent) = c.frexp()
  (a_fraction * b_fraction / c_fraction).ldexp(a_exponent + b_exponent - c_exponent)
}

fn largest_of(x: [F64]) -> F64 {
  var largest = 0.0
  for unknown in x {
    if unknown.abs() > largest { largest = unknown.abs() }
  }

  largest
}

// Whether an answer passes the check, or has no need of it.
pub spec fn Equations.accepts(self, right_side: [F64], x: [F64]) -> Bool {
  right_side.size == @diagonals.size
    and x.size == @diagonals.size
    and (@needs_no_check(x) or every balance in @balances(right_side, x) { balance.is_met() })
}

pub spec fn are_within(couplings: [Coupling], rows: Int) -> Bool {
  every coupling in couplings { coupling.row_a < rows and coupling.row_b < rows }
}
