// A renumbering takes time in proportion to the survey, so digging is only fast if there are few.

import random
import skyline { Table }
import ../test/grid

const old_stations = 2000

type Workings = drift | ring | ladder | branches | sighted

// Returns a table of the stations S0, S1 and so on, which may be listed in any order.
fn old_table(workings: Workings, edit rng: random.Rng) -> Table {
  var tunnels = List<(Text, Text)>()
  for at in 1..old_stations {
    earlier: List<Int> = match workings {
      :ring if at == old_stations - 1 => [at - 1, 0]
      :ladder if at > 1 => [at - 2, at - 1]
      :branches if at % 200 == 0 => [rng.below(at)]
      :sighted if at % 20 == 0 => [at - 1, 0]
      else => [at - 1]
    }

    for other in earlier { tunnels.push(("S{other}", "S{at}")) }
  }

  var names = List.filled_by(old_stations, at => "S{at}")
  if rng.chance(0.5) { rng.shuffle(edit names) } else { names.swap(0, rng.below(2)) }
  Table.new(names, tunnels)
}

fn expect_not_bloated(table: Table) {
  var best = copy table
  best.renumber()
  expect table.usage().bytes() <= 4 * best.usage().bytes()
}

test "digging at a single face seldom renumbers, wherever it starts and however wide it is" {
  var rng = random.new(each(0..4)), table = old_table(each(Workings.all), edit rng)
  width = each(1, 3, 8, 20)

  // The stations are added one by one, or some lines ahead of their tunnels.
  ahead = if rng.chance(0.5) { 1 } else { rng.between(1, 5) * width }
  from = "S{rng.below(old_stations)}"
  var renumberings = 0
  for at in 0..old_stations {
    if at % ahead == 0 {
      for next in at..at + ahead { table.add_station("G{next}") }
    }

    var earlier = grid.earlier_neighbors(at, width).map(other => "G{other}")
    if at == 0 { earlier.push(from) }
    for other in earlier {
      if table.add_tunnel("G{at}", other).decision is :renumbered { renumberings += 1 }
    }

    if at % 500 == 499 { expect_not_bloated(table) }
  }

  expect renumberings <= 50
}

test "digging all over a survey doesn't let the block bloat" {
  var rng = random.new(1), table = old_table(each(Workings.all), edit rng)
  for at in 0..200 {
    table.add_station("spur {at}")
    _ = table.add_tunnel("spur {at}", "S{rng.below(old_stations)}")
    if at % 10 == 9 { expect_not_bloated(table) }
  }
}
