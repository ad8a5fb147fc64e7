// The main job: leveling legs and fixed stations go in, and heights and their variances come out.

import skyline { Table }
import ./helpers { add_leg, expect_pair, expect_variances }

// From, to, rise and weight.
type Leg = (Text, Text, F64, F64)

const fixed_weight = 1e12

// Returns a table and its right side. Each fixed station comes with its height.
fn level(stations: [Text], fixed: [(Text, F64)], legs: [Leg]) -> (Table, Map<Text, F64>) {
  var table = Table.new(stations, legs.map(((from, to, _, _)) => (from, to)))
  var right_side = Map<Text, F64>()
  for (name, height) in fixed {
    table.add(name, name, fixed_weight)
    right_side[name] = fixed_weight * height
  }

  for (from, to, rise, weight) in legs {
    add_leg(edit table, from, to, weight)
    right_side.get_or_insert(from, 0.0) -= weight * rise
    right_side.get_or_insert(to, 0.0) += weight * rise
  }

  (table, right_side)
}

test "a line between two fixed stations shares its error among its legs" {
  (table, right_side) = level(
    ["Portal", "Adit", "Sump", "Shaft"],
    [("Portal", 412.0), ("Shaft", 400.0)],
    [("Portal", "Adit", -3.0, 1.0), ("Adit", "Sump", -5.0, 0.5), ("Sump", "Shaft", -4.008, 1.0)],
  )

  factors = table.factor()
  heights = factors.solve(right_side)
  expect heights["Adit"].is_near(409.002, 1e-9) and heights["Sump"].is_near(404.006, 1e-9)

  precisions = factors.precisions()
  for name in ["Adit", "Sump"] { expect precisions.variance(name).is_near(0.75, 1e-9) }
  expect_pair(precisions, "Adit", "Sump", 0.25, 1.0)
}

test "points that are sighted from two bases keep their names, though the bases are moved last" {
  points = List.filled_by(20, at => "P{at}")
  var legs = List<Leg>()
  for at, point in points {
    legs.extend([("East", point, F64(at), 1.0), ("West", point, F64(at + 2), 1.0)])
  }

  (table, right_side) = level(["East", "West"] + points, [("East", 412.0)], legs)
  expect table.usage().bytes() == 688

  factors = table.factor()
  heights = factors.solve(right_side)
  precisions = factors.precisions()
  expect heights["West"].is_near(410.0, 1e-9)
  for at, point in points { expect heights[point].is_near(412.0 + F64(at), 1e-9) }
  expect_variances(precisions, [1.0 / fixed_weight, 0.1] + List.filled(20, 0.525))
  expect precisions.tunnels().map(tunnel => (tunnel.a, tunnel.b))
    == legs.map(((from, to, _, _)) => (from, to))
  expect precisions.covariance("West", "P0").is_near(0.05, 1e-9)
}
