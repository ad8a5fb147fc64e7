// Where `max_condition` draws the line, and how good an answer is on the near side of it.

import random
import sim
import skyline { Table }
import tasks
import ../samples { plain_solve }
import ./helpers { add_leg, pair }

// Two stations that are held together by 1 and held in place by `slack` magnify errors in their
// diagonals by between 1 / slack and 2 / slack.
test "max_condition is the limit, whether it's below the default or above" {
  slack = each(1e-1, 1e-4, 1e-8, 1e-12, 1e-15)
  table = pair(1.0, slack - 1.0)
  expect table.factor(max_condition: 0.9 / slack) fails :not_positive_definite(_)
  expect table.factor(max_condition: 2.1 / slack) succeeds
}

test "the default max_condition is 1e14" {
  expect pair(1.0, 2.1e-14 - 1.0).factor() succeeds
  expect pair(1.0, 0.9e-14 - 1.0).factor() fails :not_positive_definite(_)
}

test "a max_condition below 1 is a caller's mistake" {
  sim.allow_panics(1)
  table = pair(2.0, 0.0)
  expect table.factor(max_condition: 2.0) succeeds
  limit = each(0.99, F64.nan())
  expect tasks.isolated(() => table.factor(limit).usage()) fails tasks.StopReport { .. }
}

test "units and heavy weights on fixed stations don't make a table look singular" {
  unit = each(1e-200, 1.0, 1e200)
  var table = pair(unit, -unit)
  table.add("A", "A", 1e30 * unit)
  expect table.factor().solve(Map.of_pairs([("B", unit)]))["B"].is_near(1.0, 1e-12)
}

// The most that any errors in a square's diagonal can be magnified, with the square scaled to have
// ones there. Each station has one for itself and one for each tunnel.
fn plain_magnification(square: List<List<F64>>) -> F64 {
  var moved = List.filled(square.size, 0.0)
  for pushed, entries in square {
    error = F64(entries.count(entry => entry != 0.0)) * entries[pushed].sqrt()
    rows = List.filled_by(square.size, at => square[at] + [if at == pushed { error } else { 0.0 }])
    for at, answer in plain_solve(rows) { moved[at] += answer.abs() * square[at][at].sqrt() }
  }

  moved.max() else 0.0
}

test "a table is refused near its true magnification, and never above it" {
  var rng = random.new(each(0..500)), names = List.filled_by(rng.between(2, 16), at => "{at}")
  var square = List.filled(names.size, List.filled(names.size, 0.0)), tunnels = List<(Text, Text)>()

  // It's a tree with one busy station, so it can drift but for a weak tie at that one.
  square[0][0] = 1e-6
  for a in 1..names.size {
    b = if rng.chance(0.7) { 0 } else { rng.below(a) }
    shared = F64(10).pow(rng.float() * 3.0) * if rng.chance(0.5) { 1.0 } else { -1.0 }
    tunnels.push((names[a], names[b]))
    square[a][b] = shared
    square[b][a] = shared
    for end in [a, b] { square[end][end] += shared.abs() }
  }

  var shuffled = copy names
  rng.shuffle(edit shuffled)
  var table = Table.new(shuffled, tunnels)
  for a, entries in square {
    for b, entry in entries {
      if entry != 0.0 { table.set(names[a], names[b], entry) }
    }
  }

  magnification = plain_magnification(square)
  expect table.factor(max_condition: 1.01 * magnification) succeeds
  expect table.factor(max_condition: 0.49 * magnification) fails :not_positive_definite(_)
}

// These are README.md's rules for holding a station fixed, and for keeping to a millimeter.
test "with a max_condition of 1e9, heights are within a millimeter, whatever was struck out" {
  var rng = random.new(each(0..20)), solved = 0
  for _ in 0..50 {
    var table = Table.new(List.filled_by(5, at => "{at}"), [])
    table.add("0", "0", 1e12)
    for a in 1..5 { add_leg(edit table, "{a}", "{a - 1}", 0.1 + rng.float()) }
    (a, b) = ("{rng.below(2)}", "{rng.between(3, 4)}")
    add_leg(edit table, a, b, F64(10).pow(14.0 * rng.float()))
    if rng.chance(0.5) { _ = table.strike_out(a, b) }

    factors = table.factor(max_condition: 1e9) catch :not_positive_definite(_) { continue }
    solved += 1
    for _, height in factors.solve(Map.of_pairs([("0", 1e12 * 1000.0)])) {
      expect height.is_near(1000.0, 0.001)
    }
  }

  expect solved >= 20
}
