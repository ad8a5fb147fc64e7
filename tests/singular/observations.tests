// A survey as a plain list of observations, which says without arithmetic whether it's tied down.

import skyline { Table }
import ../helpers { add_leg }

// A leg that was measured some number of times. If a and b are the same, it fixes that station.
pub data Observation { a: Int, b: Int, weight: F64, times: Int }

pub fn once(a: Int, b: Int, weight: F64) -> Observation { Observation { a, b, weight, times: 1 } }

pub fn Observation.joins(self, a: Int, b: Int) -> Bool { (@a, @b) == (a, b) or (@b, @a) == (a, b) }

// A sign of -1 takes the observation out again.
pub fn enter(edit table: Table, seen: Observation, sign: F64) {
  (a, b, weight) = ("{seen.a}", "{seen.b}", sign * seen.weight)
  for _ in 0..seen.times {
    if a == b { table.add(a, a, weight) } else { add_leg(edit table, a, b, weight) }
  }
}

// Gives each own entry as one sum, so that the table can't see what was rounded away from it. No
// two of the legs join the same stations.
pub fn summed_table(stations: Int, observations: [Observation]) -> Table {
  var table = Table.new(List.filled_by(stations, at => "{at}"), [])
  var sums = List.filled(stations, 0.0)
  for seen in observations {
    sums[seen.a] += seen.weight
    if seen.a == seen.b { continue }
    sums[seen.b] += seen.weight
    _ = table.add_tunnel("{seen.a}", "{seen.b}")
    table.set("{seen.a}", "{seen.b}", -seen.weight)
  }

  for at, sum in sums { table.set("{at}", "{at}", sum) }
  table
}

// Whether legs lead from each station to a fixed one.
pub fn find_tied(stations: Int, observations: [Observation]) -> List<Bool> {
  var is_tied = List.filled(stations, false)
  for _ in 0..stations {
    for seen in observations {
      if seen.a == seen.b or is_tied[seen.a] or is_tied[seen.b] {
        is_tied[seen.a] = true
        is_tied[seen.b] = true
      }
    }
  }

  is_tied
}

pub fn expect_right_verdict(table: Table, observations: [Observation]) {
  stations = table.stations()
  is_tied = find_tied(stations.size, observations)
  factors = (copy table).factor() catch problem {
    expect problem is :not_positive_definite(name)
      and stations.find(name) is some(at)
      and not is_tied[at]
    return
  }

  expect not is_tied.has(false)

  // If every leg is level and the fixed stations are at 1, then so are all the others.
  var heights = List.filled(stations.size, 0.0)
  for seen in observations {
    if seen.a == seen.b { heights[seen.a] += seen.weight * F64(seen.times) }
  }

  factors.solve_in_order(edit heights)
  for height in heights { expect height.is_near(1.0, 1e-3) }
}
