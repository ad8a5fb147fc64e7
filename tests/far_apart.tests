// Entries can be so far apart that a step of solving underflows, which mustn't cost an answer.

import skyline { Table }

// Solves for a Portal that's fixed at 412 with a weight of 1e300, and legs that are all level.
fn expect_all_at_412(take table: Table) {
  table.set("Portal", "Portal", 1e300)
  for _, height in table.factor().solve(Map.of_pairs([("Portal", 4.12e302)])) {
    expect height.is_near(412.0, 1e-9)
  }
}

test "a very light leg carries the height of a very heavy station" {
  stations = each("Portal Adit", "Adit Portal").words().map(name => "{name}")
  weight = each(1e-30, 1e-20)
  var table = Table.new(stations, [("Portal", "Adit")])
  table.set("Adit", "Adit", weight)
  table.set("Portal", "Adit", -weight)
  expect_all_at_412(table)
}

test "so does a light leg that only elimination joins to the heavy station" {
  var stations: List<Text> = ["Adit", "Portal"]
  stations.swap(0, each(0, 1))
  stations.insert(each(2, 1, 0), "Sump")
  var table = Table.new(stations, [("Portal", "Adit"), ("Adit", "Sump"), ("Portal", "Sump")])
  table.set("Adit", "Adit", 1000.0)
  table.set("Sump", "Sump", 1e-30)
  table.set("Portal", "Adit", -1000.0)
  table.set("Adit", "Sump", -1e-30)
  expect_all_at_412(table)
}
