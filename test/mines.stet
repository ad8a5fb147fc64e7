// Times large surveys for the scripts here, and fails if one doesn't give back the heights that it
// was made from, or if its precisions are wrong or slow.

import random
import skyline { Precisions, Table }
import ./grid

// Tunnels are pairs of positions in a list of stations.
pub data Mine { title: Text, stations: Int, tunnels: List<(Int, Int)> }

pub type Way = declared | dug | listed

pub data NotAStationCount {}
pub data WrongAnswer { title: Text, error: F64 }
pub data WrongPrecisions { title: Text }
pub data SlowPrecisions { title: Text }

pub fn room_and_pillar(width: Int, length: Int) -> Mine {
  stations = width * length
  Mine { title: "grid {width} wide", stations, tunnels: grid.tunnels(stations, width) }
}

// Long drifts that branch off one another, with a crosscut now and then.
fn drifts(stations: Int, edit rng: random.Rng) -> Mine {
  var tunnels = List<(Int, Int)>()
  for at in 1..stations {
    earlier = at - 1 - rng.below(min(at, 2000))
    tunnels.push((if rng.chance(0.02) { earlier } else { at - 1 }, at))
    if rng.chance(0.005) { tunnels.push((earlier, at)) }
  }

  Mine { title: "drifts", stations, tunnels }
}

// One very long row among short ones.
pub fn hub(spokes: Int) -> Mine {
  Mine { title: "hub", stations: spokes + 1, tunnels: List.filled_by(spokes, at => (0, at + 1)) }
}

fn lap(edit start: MonotonicTime) -> Int {
  now = Clock.monotonic()
  (now - replace(edit start, now)).ms()
}

// Declares the whole mine at once, with its stations in no useful order.
fn declare(mine: Mine, names: [Text], edit rng: random.Rng) -> Table {
  var shuffled = copy names
  rng.shuffle(edit shuffled)
  Table.new(shuffled, mine.tunnels.map(((a, b)) => (names[a], names[b])))
}

// Adds each station and tunnel as it's dug.
fn dig(mine: Mine, names: [Text]) -> Table {
  var table = Table.new([names[0]], []), known = 1
  for (a, b) in mine.tunnels {
    if b == known {
      table.add_station(names[b])
      known += 1
    }

    _ = table.add_tunnel(names[a], names[b])
  }

  table
}

// Declares the stations, and then adds the tunnels in two lists.
fn add_in_lists(mine: Mine, names: [Text]) -> Table {
  var table = Table.new(names, [])
  for tunnels in mine.tunnels.chunks(mine.tunnels.size / 2 + 1) {
    _ = table.add_tunnels(tunnels.map(((a, b)) => (names[a], names[b])))
  }

  table
}

fn height_of(station: Int) -> F64 { F64(station % 1000) }

// The fixed station's variance is 1. Each leg has a weight of 1, so the legs' variances of the
// difference add up to one less than the number of stations, whatever the survey's shape (Foster).
fn are_right(precisions: Precisions, mine: Mine, names: [Text]) -> Bool {
  var total = 0.0
  for (a, b) in mine.tunnels {
    total += precisions.variance_of_difference(names[a], names[b])
  }

  precisions.variance(names[0]).is_near(1.0, 1e-6) and total.is_near(F64(mine.stations - 1), 0.1)
}

pub fn run(mine: Mine, way: Way, edit rng: random.Rng) {
  names = List.filled_by(mine.stations, at => "S{at}")
  var sums = List.filled(mine.stations, 0.0), start = Clock.monotonic()
  var table = match way {
    :declared => declare(mine, names, edit rng)
    :dug => dig(mine, names)
    :listed => add_in_lists(mine, names)
  }

  building = lap(edit start)

  table.set(names[0], names[0], 1.0)
  for (a, b) in mine.tunnels {
    table.add(names[a], names[a], 1.0)
    table.add(names[b], names[b], 1.0)
    table.add(names[a], names[b], -1.0)
    sums[a] -= height_of(b) - height_of(a)
    sums[b] += height_of(b) - height_of(a)
  }

  right_side = Map.of(List.filled_by(mine.stations, at => at), at => (names[at], sums[at]))
  filling = lap(edit start)
  factors = table.factor()
  factoring = lap(edit start)
  heights = factors.solve(right_side)
  solving = lap(edit start)
  usage = factors.usage()
  precisions = factors.precisions()
  inverting = lap(edit start)

  var error = 0.0
  for at, name in names { error = max(error, (heights[name] - height_of(at)).abs()) }
  Console.print(
    "{mine.title}, {way.name}: {mine.stations} stations, "
      + "{usage.bytes() / 1_000_000} MB, build {building} ms, fill {filling} ms, "
      + "factor {factoring} ms, solve {solving} ms, precisions {inverting} ms, "
      + "error {error.to_fixed(9)}"
  )

  if not error < 0.001 { fail WrongAnswer { title: mine.title, error } }
  if precisions.usage() != usage or not are_right(precisions, mine, names) {
    fail WrongPrecisions { title: mine.title }
  }

  // The half second is for a busy machine.
  if inverting > 10 * factoring + building + 500 { fail SlowPrecisions { title: mine.title } }
}

fn stations_from_arguments() -> Int? {
  match Env.args() {
    [] => 200_000
    [argument] if argument.to_int() is some(stations) and stations >= 1000 => stations
    else => none
  }
}

// Runs a mine of each shape. The script's optional argument is the number of stations in most of
// them, from 1,000 up. Each way has a script of its own, since together they take over a minute.
pub fn run_each_shape(way: Way) {
  stations = stations_from_arguments() else fail NotAStationCount {}
  var rng = random.new(1)
  mines = [
    room_and_pillar(2, stations / 2),
    room_and_pillar(20, stations / 20),
    room_and_pillar(300, stations / 1000),
    drifts(stations, edit rng),
  ]

  for mine in mines { run(mine, way, edit rng) }
}
