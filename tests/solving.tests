// Solving a sound table: its answers, and the right sides that are refused.

import random
import sim
import skyline { Table }
import tasks
import ../samples { plain_solve }
import ./helpers { Stations, pair, refusal_of }

test "answers come back under the stations' names" {
  factors = pair(2.0, -1.0).factor()
  expect factors.solve(Map.of_pairs([("B", 3.0)])).entry_list().map(e => (e.key, e.value))
    == [("A", 1.0), ("B", 2.0)]

  var values = [3.0, 0.0]
  factors.solve_in_order(edit values)
  expect values == [2.0, 1.0] and factors.stations() == ["A", "B"]
}

test "a table that's still in use isn't spoiled by solving" {
  table = pair(2.0, -1.0)
  expect table.factor().usage() == table.usage()
  expect table.get("B", "B") == 2.0 and table.get("A", "B") == -1.0
}

test "an empty table has an empty answer" {
  expect Table.new([], []).factor().solve(Map()).is_empty()
}

test "a bad right side is refused, and left as it was" {
  factors = pair(2e-300, -1e-300).factor()
  expect factors.solve(Map.of_pairs([("Z", 1.0)])) fails :unknown_station("Z")
  expect factors.solve(Map.of_pairs([("B", F64.nan())])) fails :right_side_not_finite("B")

  var values = [1e300, 1e300]
  expect factors.solve_in_order(edit values) fails :overflow("A")
  expect values == [1e300, 1e300]
}

// Stations "0" to "39", with ones on the diagonal, and a tunnel from 5 to 8 whose row spans 6
// and 7.
fn with_row_over_others() -> Table {
  var table = Table.new(List.filled_by(40, at => "{at}"), [])
  for name in table.stations() { table.set(name, name, 1.0) }
  expect table.add_tunnel("5", "8").decision == :widened
  table
}

// Returns the problem with solving for a right side of 1e300 at one station.
fn refusal_of_huge(table: Table, name: Text) -> skyline.Problem? {
  refusal_of(() => { _ = table.factor().solve(Map.of_pairs([(name, 1e300)])) })
}

// Zero times infinity is NaN, so an overflow would spread through a row's zeros to other stations.
test "an overflow names the station whose unknown is too large" {
  name = each("0", "5", "6", "8", "39")
  var table = with_row_over_others()
  table.set(name, name, 1e-300)
  expect refusal_of_huge(table, name) == :overflow(name)
}

test "an overflow that comes through a tunnel names the station that it reaches" {
  (near, far) = each(("5", "8"), ("8", "5"))
  var table = with_row_over_others()
  table.set(far, far, 1e-22)
  table.set(near, far, -1e-12)

  // The near unknown is about 1e300, and the far one would be 1e310.
  expect refusal_of_huge(table, near) == :overflow(far)
}

test "an overflow in the first pass isn't blamed on a later row that spans it" {
  var table = with_row_over_others()
  expect table.add_tunnel("7", "10").decision == :widened
  table.set("8", "8", 1e22)
  table.set("5", "8", -1e10)
  expect refusal_of_huge(table, "5") == :overflow("8")
}

test "an overflow is named rightly after a renumbering" {
  name = each("A", "B", "C", "D")
  var table = Table.new(["A", "C", "D", "B"], [("A", "B"), ("B", "C"), ("C", "D")])
  for station in table.stations() {
    table.set(station, station, if station == name { 1e-300 } else { 1.0 })
  }

  expect refusal_of_huge(table, name) == :overflow(name)
}

test "a survey that grew at random has the answers of a full square" (size: Stations, seed: u16) {
  var rng = random.new(seed), table = Table.new([], [])
  var square = List.filled(size, List.filled(size + 1, 0.0)), right_side = Map<Text, F64>()
  links_each = rng.between(1, 4)
  for a in 0..size {
    table.add_station("{a}")
    table.set("{a}", "{a}", 0.5)
    square[a][a] = 0.5
    square[a][size] = rng.float() * 200.0 - 100.0
    right_side["{a}"] = square[a][size]
    for _ in 0..links_each {
      b = rng.below(a + 1)
      if b == a { continue }
      _ = table.add_tunnel("{a}", "{b}")
      shared = rng.float() * 8.0 - 4.0
      for (i, j, amount) in [(a, b, shared), (a, a, shared.abs()), (b, b, shared.abs())] {
        table.add("{i}", "{j}", amount)
        square[i][j] += amount
        square[j][i] = square[i][j]
      }
    }
  }

  usage = table.usage()
  factors = table.factor()
  answers = factors.solve(right_side)
  expect factors.usage() == usage and answers.size == size
  for a, expected in plain_solve(square) { expect (answers["{a}"] - expected).abs() < 1e-10 }
}

test "the wrong number of values is a caller's mistake" {
  sim.allow_panics(1)
  factors = pair(2.0, -1.0).factor()
  size = each(0, 1, 3)
  expect tasks.isolated(() => {
    var values = List.filled(size, 1.0)
    factors.solve_in_order(edit values)
  }) fails tasks.StopReport { .. }
}
