// Where a much-sighted station is listed mustn't decide how large the table is.

import skyline { Table }

type Tunnels = List<(Text, Text)>

fn sightings(bases: [Text], points: [Text]) -> Tunnels {
  points.flat_map(point => bases.map(base => (base, point)))
}

fn points(count: Int) -> List<Text> { List.filled_by(count, at => "P{at}") }

fn grid(names: [Text], width: Int) -> Tunnels {
  var tunnels = Tunnels()
  for at, name in names {
    if at % width > 0 { tunnels.push((names[at - 1], name)) }
    if at >= width { tunnels.push((names[at - width], name)) }
  }

  tunnels
}

test "points that are sighted from two bases take little room, wherever those are listed" {
  names = points(5000)
  tunnels = sightings(["East", "West"], names)
  expect Table.new(["East", "West"] + names, tunnels).usage().bytes() <= 180_000
  expect Table.new(["East"] + names + ["West"], tunnels).usage().bytes() <= 180_000

  with_portal = Table.new(["Portal", "East", "West"] + names, tunnels + [("Portal", "East")])
  expect with_portal.usage().bytes() <= 180_000

  var table = Table.new(["East", "West"] + names, [])
  expect table.add_tunnels(tunnels).after.bytes() <= 180_000
}

test "so do points that are sighted from three" {
  bases: List<Text> = ["East", "West", "North"]
  names = points(5000)
  expect Table.new(bases + names, sightings(bases, names)).usage().bytes() <= 220_000
}

test "a base that's sighted all along a grid adds about one long row" {
  names = points(100_000)
  tunnels = grid(names, 20) + List.filled_by(1000, at => ("Base", names[100 * at]))
  expect Table.new(["Base"] + names, tunnels).usage().bytes() <= 20_000_000
}
