// Times striking 100 legs out of a large grid, and fails if that's slow or leaves wrong precisions.

import skyline { Table }
import ./grid

const width = 20
const length = 5000

data SlowStrikes { took: Duration }
data WrongPrecisions { tunnels: Int, total: F64 }

fn name_of(line: Int, across: Int) -> Text { "{line}/{across}" }

fn leveled_grid() -> Table {
  names = List.filled_by(width * length, at => name_of(at / width, at % width))
  tunnels = grid.named_tunnels(names, width)
  var table = Table.new(names, tunnels)
  table.set(names[0], names[0], 1.0)
  for (a, b) in tunnels {
    table.set(a, b, -1.0)
    table.add(a, a, 1.0)
    table.add(b, b, 1.0)
  }

  table
}

fn main() {
  var table = leveled_grid()
  start = Clock.monotonic()
  for line in 0..100 {
    _ = table.strike_out(name_of(line, width / 2 - 1), name_of(line, width / 2))
  }

  took = Clock.monotonic() - start
  Console.print("100 legs struck out in {took.ms()} ms")
  if took > 5s { fail SlowStrikes { took } }

  // The differences add up to one less than the number of stations, whatever the shape (Foster).
  tunnels = table.factor().precisions().tunnels()
  total = tunnels.sum(tunnel => tunnel.variance_of_difference)
  if tunnels.size != 194_880 or not total.is_near(99_999.0, 0.01) {
    fail WrongPrecisions { tunnels: tunnels.size, total }
  }
}
