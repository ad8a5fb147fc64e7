// Rounding can make a survey that's adrift look as if it were tied down, and mustn't get it solved.

import skyline { Table }

// A negative weight takes a leg out again.
fn add_leg(edit table: Table, a: Str, b: Str, weight: F64) {
  _ = table.add_tunnel(a, b)
  table.add(a, a, weight)
  table.add(b, b, weight)
  table.add(a, b, -weight)
}

test "a survey is adrift again once its fixed station is released" {
  var table = Table.new(["Portal", "Adit"], [])
  add_leg(edit table, "Portal", "Adit", 0.3)
  table.add("Portal", "Portal", 1e6)
  table.add("Portal", "Portal", -1e6)
  expect table.factor() fails :not_positive_definite(_)
}

test "a station is adrift again once its legs are taken out" {
  var table = Table.new(["Portal", "Adit", "Sump"], [])
  for name in ["Portal", "Adit"] { table.set(name, name, 1.0) }
  for sign in [1.0, -1.0] {
    add_leg(edit table, "Portal", "Sump", sign * 0.1)
    add_leg(edit table, "Adit", "Sump", sign * 0.2)
  }

  expect table.factor() fails :not_positive_definite("Sump")
}

test "a survey with no fixed station is refused however often its legs are measured" {
  var table = Table.new(["Portal", "Adit", "Sump"], [])
  for _ in 0..10_000 {
    add_leg(edit table, "Portal", "Adit", 0.7)
    add_leg(edit table, "Adit", "Sump", 0.3)
  }

  expect table.factor() fails :not_positive_definite(_)
}
