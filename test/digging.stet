// Times digging a long grid from an old drift, a tunnel at a time, and fails if that's slow or
// leaves a large block.

import skyline { Table }
import ./grid

const drift_length = 100_000
const width = 20
const length = 5000

data SlowDigging { from: Text }
data LargeBlock { from: Text, bytes: Int }

fn dig_from(from: Str, stations: [Text]) {
  var table = Table.new(stations, List.filled_by(drift_length - 1, at => ("S{at}", "S{at + 1}")))
  start = Clock.monotonic()
  for at in 0..width * length {
    name = "G{at}"
    table.add_station(name)
    if at == 0 { _ = table.add_tunnel(name, from) }
    for earlier in grid.earlier_neighbors(at, width) { _ = table.add_tunnel(name, "G{earlier}") }
    if Clock.monotonic() - start > 5s { fail SlowDigging { from } }
  }

  bytes = table.usage().bytes()
  Console.print("dug from {from} in {(Clock.monotonic() - start).ms()} ms, leaving {bytes} bytes")
  if bytes > 60_000_000 { fail LargeBlock { from, bytes } }
}

fn main() {
  var stations = List.filled_by(drift_length, at => "S{at}")
  for from in ["S25000", "S50000", "S99999"] { dig_from(from, stations) }
  stations.swap(0, 1)
  dig_from("S99999", stations)
}
