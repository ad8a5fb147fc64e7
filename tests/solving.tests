import random
import sim
import skyline { Table }
import tasks
import ./helpers { add_leg, refusal_of, table_of }

fn pair(own: F64, shared: F64) -> Table {
  table_of(["A", "B"], [("A", "A", own), ("B", "B", own), ("A", "B", shared)])
}

test "answers come back under the stations' names" {
  factors = pair(2.0, -1.0).factor()
  expect factors.solve(Map.of_pairs([("B", 3.0)])).entry_list().map(e => (e.key, e.value))
    == [("A", 1.0), ("B", 2.0)]

  var values = [3.0, 0.0]
  factors.solve_in_order(edit values)
  expect values == [2.0, 1.0] and factors.stations() == ["A", "B"]
}

test "a table that's still in use isn't spoiled by solving" {
  table = pair(2.0, -1.0)
  expect table.factor().usage() == table.usage()
  expect table.get("B", "B") == 2.0 and table.get("A", "B") == -1.0
}

test "an empty table has an empty answer" {
  expect Table.new([], []).factor().solve(Map()).is_empty()
}

test "equations that aren't positive definite are refused" {
  expect pair(1.0, -1.0).factor() fails :not_positive_definite(_)
  expect pair(1.0, 2.0).factor() fails :not_positive_definite(_)
  expect pair(1e-300, 1e300).factor() fails :not_positive_definite(_)

  var table = pair(2.0, -1.0)
  table.add_station("lost")
  expect table.factor() fails :not_positive_definite("lost")
}

test "a bad right side is refused, and left as it was" {
  factors = pair(2e-300, -1e-300).factor()
  expect factors.solve(Map.of_pairs([("Z", 1.0)])) fails :unknown_station("Z")
  expect factors.solve(Map.of_pairs([("B", F64.nan())])) fails :right_side_not_finite("B")

  var values = [1e300, 1e300]
  expect factors.solve_in_order(edit values) fails :overflow("A")
  expect values == [1e300, 1e300]
}

// Stations "0" to "39", with ones on the diagonal, and a tunnel from 5 to 8 whose row spans 6
// and 7.
fn with_row_over_others() -> Table {
  var table = Table.new(List.filled_by(40, at => "{at}"), [])
  for name in table.stations() { table.set(name, name, 1.0) }
  expect table.add_tunnel("5", "8").decision == :widened
  table
}

// Returns the problem with solving for a right side of 1e300 at one station.
fn refusal_of_huge(table: Table, name: Text) -> skyline.Problem? {
  refusal_of(() => { _ = table.factor().solve(Map.of_pairs([(name, 1e300)])) })
}

// Zero times infinity is NaN, so an overflow would spread through a row's zeros to other stations.
test "an overflow names the station whose unknown is too large" {
  name = each("0", "5", "6", "8", "39")
  var table = with_row_over_others()
  table.set(name, name, 1e-300)
  expect refusal_of_huge(table, name) == :overflow(name)
}

test "an overflow that comes through a tunnel names the station that it reaches" {
  (near, far) = each(("5", "8"), ("8", "5"))
  var table = with_row_over_others()
  table.set(far, far, 1e-22)
  table.set(near, far, -1e-12)

  // The near unknown is about 1e300, and the far one would be 1e310.
  expect refusal_of_huge(table, near) == :overflow(far)
}

test "an overflow in the first pass isn't blamed on a later row that spans it" {
  var table = with_row_over_others()
  expect table.add_tunnel("7", "10").decision == :widened
  table.set("8", "8", 1e22)
  table.set("5", "8", -1e10)
  expect refusal_of_huge(table, "5") == :overflow("8")
}

test "an overflow is named rightly after a renumbering" {
  name = each("A", "B", "C", "D")
  var table = Table.new(["A", "C", "D", "B"], [("A", "B"), ("B", "C"), ("C", "D")])
  for station in table.stations() {
    table.set(station, station, if station == name { 1e-300 } else { 1.0 })
  }

  expect refusal_of_huge(table, name) == :overflow(name)
}

// Gaussian elimination on a full square whose last column is the right side.
fn plain_solve(take rows: List<List<F64>>) -> List<F64> {
  size = rows.size
  for pivot in 0..size {
    for row in pivot + 1..size {
      ratio = rows[row][pivot] / rows[pivot][pivot]
      for column in pivot..=size { rows[row][column] -= ratio * rows[pivot][column] }
    }
  }

  var x = List.filled(size, 0.0)
  for row in reverse 0..size {
    var rest = rows[row][size]
    for column in row + 1..size { rest -= rows[row][column] * x[column] }
    x[row] = rest / rows[row][row]
  }

  x
}

type Stations = Int where 1 <= it <= 60

test "a survey that grew at random has the answers of a full square" (size: Stations, seed: u16) {
  var rng = random.new(seed), table = Table.new([], [])
  var square = List.filled(size, List.filled(size + 1, 0.0)), right_side = Map<Text, F64>()
  links_each = rng.between(1, 4)
  for a in 0..size {
    table.add_station("{a}")
    table.set("{a}", "{a}", 0.5)
    square[a][a] = 0.5
    square[a][size] = rng.float() * 200.0 - 100.0
    right_side["{a}"] = square[a][size]
    for _ in 0..links_each {
      b = rng.below(a + 1)
      if b == a { continue }
      _ = table.add_tunnel("{a}", "{b}")
      shared = rng.float() * 8.0 - 4.0
      for (i, j, amount) in [(a, b, shared), (a, a, shared.abs()), (b, b, shared.abs())] {
        table.add("{i}", "{j}", amount)
        square[i][j] += amount
        square[j][i] = square[i][j]
      }
    }
  }

  usage = table.usage()
  factors = table.factor()
  answers = factors.solve(right_side)
  expect factors.usage() == usage and answers.size == size
  for a, expected in plain_solve(square) { expect (answers["{a}"] - expected).abs() < 1e-10 }
}

// Adds stations that are joined only to one another, by legs of very different weights.
fn add_part(edit table: Table, prefix: Str, size: Int, edit rng: random.Rng) {
  for a in 0..size {
    table.add_station("{prefix}{a}")
    for _ in 0..min(a, 2) {
      add_leg(edit table, "{prefix}{a}", "{prefix}{rng.below(a)}", F64(10).pow(rng.float() * 6.0))
    }
  }
}

// The last pivot of such a part is a rounding error, which is positive about half of the time.
test "a part with no fixed station is refused, and named" (size: Stations, seed: u16) {
  var rng = random.new(seed), table = Table.new([], [])
  add_part(edit table, "fixed ", 20, edit rng)
  table.add("fixed 0", "fixed 0", 1.0)
  add_part(edit table, "adrift ", size, edit rng)

  expect table.factor() fails :not_positive_definite(name) and name.starts_with("adrift")

  add_leg(edit table, "adrift 0", "fixed 7", 1.0)
  expect table.factor() succeeds
}

test "equations that are singular but for rounding are refused, whatever their signs" {
  shared = each(1.0, -1.0) * (1.0 - F64.epsilon())
  expect pair(1.0, shared).factor() fails :not_positive_definite(_)
  expect pair(1.0, shared).factor(max_condition: F64.infinity()) succeeds
}

// Whether a table is accepted for unknowns that can all move by `drift` with no leg noticing. Each
// leg observes x[a] / drift[a] - x[b] / drift[b].
fn is_drift_missed(fixed: Int, drift: [F64], edit rng: random.Rng) -> Bool {
  var table = Table.new([], [])
  for at in 0..fixed {
    table.add_station("fixed {at}")
    table.set("fixed {at}", "fixed {at}", 1.0)
  }

  for a in 0..drift.size {
    table.add_station("{a}")
    for _ in 0..min(a, 2) {
      b = rng.below(a)
      weight = F64(10).pow(rng.float() * 3.0)
      _ = table.add_tunnel("{a}", "{b}")
      table.add("{a}", "{a}", weight / (drift[a] * drift[a]))
      table.add("{b}", "{b}", weight / (drift[b] * drift[b]))
      table.add("{a}", "{b}", -weight / (drift[a] * drift[b]))
    }
  }

  refusal_of(() => { _ = table.factor() }) is none
}

// One distance fixes neither a station's east nor its north, which can drift in opposite ways. The
// trial's numbers go by row, so the fixed stations move those two over many of them.
test "two unknowns with one observation are refused, whichever rows they're in" {
  var rng = random.new(3)
  for at in 0..2000 {
    expect not is_drift_missed(at % 50, [0.1 + rng.float(), -0.1 - rng.float()], edit rng)
  }
}

test "a part that can drift is refused, whichever way each unknown moves" (
  fixed: Stations,
  size: Stations,
  seed: u16,
) {
  var rng = random.new(seed)
  for _ in 0..20 {
    drift =
      List.filled_by(size, _ => (0.1 + rng.float()) * if rng.chance(0.5) { 1.0 } else { -1.0 })
    expect not is_drift_missed(fixed, drift, edit rng)
  }
}

test "units and heavy weights on fixed stations don't make a table look singular" {
  unit = each(1e-200, 1.0, 1e200)
  var table = pair(unit, -unit)
  table.add("A", "A", 1e30 * unit)
  expect table.factor().solve(Map.of_pairs([("B", unit)]))["B"].is_near(1.0, 1e-12)
}

// Adding up 999 weights of 0.7 leaves each diagonal too high by about 80 rounding errors.
test "a part that's adrift is refused even if its stations have very many legs" {
  set_time_limit(120s)
  names = List.filled_by(1000, at => "{at}")
  var tunnels = List<(Text, Text)>(), own = 0.0
  for a, name in names {
    for b in 0..a { tunnels.push((name, names[b])) }
  }

  for _ in 1..names.size { own += 0.7 }

  var table = Table.new(names, tunnels)
  for name in names { table.set(name, name, own) }
  for (a, b) in tunnels { table.set(a, b, -0.7) }
  expect table.factor() fails :not_positive_definite(_)
}

// Two stations that are held together by 1 and held in place by `slack` magnify errors in their
// diagonals by between 1 / slack and 2 / slack.
test "max_condition is the limit, whether it's below the default or above" {
  slack = each(1e-1, 1e-4, 1e-8, 1e-12, 1e-15)
  table = pair(1.0, slack - 1.0)
  expect table.factor(max_condition: 0.9 / slack) fails :not_positive_definite(_)
  expect table.factor(max_condition: 2.1 / slack) succeeds
}

test "the default max_condition is 1e14" {
  expect pair(1.0, 2.1e-14 - 1.0).factor() succeeds
  expect pair(1.0, 0.9e-14 - 1.0).factor() fails :not_positive_definite(_)
}

test "a max_condition below 1 is a caller's mistake" {
  sim.allow_panics(1)
  table = pair(2.0, 0.0)
  expect table.factor(max_condition: 2.0) succeeds
  limit = each(0.99, F64.nan())
  expect tasks.isolated(() => table.factor(limit).usage()) fails tasks.StopReport { .. }
}

// The most that any errors in a square's diagonal can be magnified, with the square scaled to have
// ones there. Each station has one for itself and one for each tunnel.
fn plain_magnification(square: List<List<F64>>) -> F64 {
  var moved = List.filled(square.size, 0.0)
  for pushed, entries in square {
    error = F64(entries.count(entry => entry != 0.0)) * entries[pushed].sqrt()
    rows = List.filled_by(square.size, at => square[at] + [if at == pushed { error } else { 0.0 }])
    for at, answer in plain_solve(rows) { moved[at] += answer.abs() * square[at][at].sqrt() }
  }

  moved.max() else 0.0
}

test "a table is refused near its true magnification, and never above it" {
  var rng = random.new(each(0..500)), names = List.filled_by(rng.between(2, 16), at => "{at}")
  var square = List.filled(names.size, List.filled(names.size, 0.0)), tunnels = List<(Text, Text)>()

  // It's a tree with one busy station, so it can drift but for a weak tie at that one.
  square[0][0] = 1e-6
  for a in 1..names.size {
    b = if rng.chance(0.7) { 0 } else { rng.below(a) }
    shared = F64(10).pow(rng.float() * 3.0) * if rng.chance(0.5) { 1.0 } else { -1.0 }
    tunnels.push((names[a], names[b]))
    square[a][b] = shared
    square[b][a] = shared
    for end in [a, b] { square[end][end] += shared.abs() }
  }

  var shuffled = copy names
  rng.shuffle(edit shuffled)
  var table = Table.new(shuffled, tunnels)
  for a, entries in square {
    for b, entry in entries {
      if entry != 0.0 { table.set(names[a], names[b], entry) }
    }
  }

  magnification = plain_magnification(square)
  expect table.factor(max_condition: 1.01 * magnification) succeeds
  expect table.factor(max_condition: 0.49 * magnification) fails :not_positive_definite(_)
}

test "the wrong number of values is a caller's mistake" {
  sim.allow_panics(1)
  factors = pair(2.0, -1.0).factor()
  size = each(0, 1, 3)
  expect tasks.isolated(() => {
    var values = List.filled(size, 1.0)
    factors.solve_in_order(edit values)
  }) fails tasks.StopReport { .. }
}
