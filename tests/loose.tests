// A loose station has to be found even where the survey around it is only just sound, as a very
// long one is. A weak tie stands in for the length.

import skyline { Table }

// Adds an observation of a sum of unknowns, each with its coefficient, to the normal equations.
fn observe(edit table: Table, terms: [(Text, F64)], weight: F64) {
  for at, (a, p) in terms {
    table.add(a, a, weight * p * p)
    for (b, q) in terms[..at] {
      _ = table.add_tunnel(a, b)
      table.add(a, b, weight * p * q)
    }
  }
}

// A line of stations with a side shot from the last, which fixes neither "east" nor "north".
fn line_with_side_shot(stations: Int, p: F64, q: F64) -> Table {
  var table = Table.new(List.filled_by(stations, at => "{at}"), [])
  table.add("0", "0", 1e-11)
  for at in 1..stations {
    observe(edit table, [("{at}", 1.0), ("{at - 1}", -1.0)], 1.0)
  }

  expect (copy table).factor() succeeds

  for name in ["east", "north"] { table.add_station(name) }
  observe(edit table, [("east", p), ("north", q), ("{stations - 1}", -p - q)], 1.0)
  table
}

test "a loose station is refused in a survey that's only weakly held" {
  expect line_with_side_shot(46, 0.7, 1.6).factor() fails :not_positive_definite(_)
}
