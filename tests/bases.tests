// Where a much-sighted station is listed mustn't decide how large the table is.

import random
import skyline { Table }
import ../test/grid

type Tunnels = List<(Text, Text)>

fn sightings(bases: [Text], points: [Text]) -> Tunnels {
  points.flat_map(point => bases.map(base => (base, point)))
}

fn points(count: Int) -> List<Text> { List.filled_by(count, at => "P{at}") }

test "points that are sighted from two bases take little room, wherever those are listed" {
  names = points(5000)
  tunnels = sightings(["East", "West"], names)
  expect Table.new(["East", "West"] + names, tunnels).usage().bytes() <= 180_000
  expect Table.new(["East"] + names + ["West"], tunnels).usage().bytes() <= 180_000

  with_portal = Table.new(["Portal", "East", "West"] + names, tunnels + [("Portal", "East")])
  expect with_portal.usage().bytes() <= 180_000

  var table = Table.new(["East", "West"] + names, [])
  expect table.add_tunnels(tunnels).after.bytes() <= 180_000
}

test "so do points that are sighted from three" {
  bases: List<Text> = ["East", "West", "North"]
  names = points(5000)
  expect Table.new(bases + names, sightings(bases, names)).usage().bytes() <= 220_000
}

test "two bases are much-sighted from 16 points on" {
  names = points(16)
  table = Table.new(["East", "West"] + names, sightings(["East", "West"], names))
  expect table.usage().bytes() == 560
}

test "a base that's sighted all along a grid adds about one long row" {
  names = points(100_000)
  tunnels = grid.named_tunnels(names, 20) + List.filled_by(1000, at => ("Base", names[100 * at]))
  expect Table.new(["Base"] + names, tunnels).usage().bytes() <= 20_000_000
}

type Plan = scattered | drift | grid | setups | forks

// Returns the tunnels among points that are listed in an order that suits them.
fn tunnels_of(plan: Plan, names: [Text]) -> Tunnels {
  var tunnels = Tunnels()
  match plan {
    :scattered => {}
    :drift => return grid.named_tunnels(names, 1)
    :grid => return grid.named_tunnels(names, 6)
    // Every 20th point is a setup, with a shot to each point since the setup before.
    :setups => for at in 0..names.size - 1 {
      tunnels.push((names[at], names[min((at + 1) / 20 * 20 + 19, names.size - 1)]))
    }
    :forks => fork(names, edit tunnels)
  }

  tunnels
}

// Makes a tree whose every junction comes after its branches, which beats reverse Cuthill-McKee.
fn fork(names: [Text], edit tunnels: Tunnels) {
  last = names.size - 1
  for branch in [names[..last / 2], names[last / 2..last]] {
    if branch.is_empty() { continue }
    tunnels.push((branch[branch.size - 1], names[last]))
    fork(branch, edit tunnels)
  }
}

type Way = declared | listed | renumbered

fn bytes_when_built(way: Way, stations: [Text], tunnels: Tunnels) -> Int {
  var table = Table.new(stations, if way is :declared { tunnels } else { [] })
  match way {
    :declared => {}
    :listed => _ = table.add_tunnels(tunnels)
    :renumbered => {
      for (a, b) in tunnels { _ = table.add_tunnel(a, b) }
      table.renumber()
    }
  }

  table.usage().bytes()
}

test "wherever a few bases are listed, the table is about as small as with them last" {
  var rng = random.new(each(0..8)), names = points(800)
  var tunnels = tunnels_of(each(Plan.all), names)
  if rng.chance(0.5) { rng.shuffle(edit names) }
  bases = List.filled_by(rng.between(1, 4), at => "Base {at}")
  var stations = copy names
  for base in bases {
    share = 0.1 + rng.float()
    tunnels.append(sightings([base], names.filter(_ => rng.chance(share))))
    stations.insert(if rng.chance(0.5) { 0 } else { rng.below(stations.size) }, base)
  }

  if rng.chance(0.5) { rng.shuffle(edit tunnels) }
  with_them_last = bytes_when_built(:declared, names + bases, tunnels)
  expect 10 * bytes_when_built(each(Way.all), stations, tunnels) <= 11 * with_them_last
}
