// Compares a Table with a full square of numbers that's never renumbered, as a caller sees them.

import skyline { Table }
import ./helpers { refusal_of }

const most = 10

type Station = Int where 0 <= it < most

type Step =
  | add_station(Station)
  | add_tunnel(Station, Station)
  | add_tunnels(List<(Station, Station)>)
  | strike_out(Station, Station)
  | strike_out_any(u8)
  | set(Station, Station, F64)
  | add(Station, Station, F64)
  | fill(F64)
  | renumber

type Model {
  exists: [Bool; most] = [false; most],
  is_joined: [[Bool; most]; most] = [[false; most]; most],
  entries: [[F64; most]; most] = [[0.0; most]; most],
}

fn Model.add_station(edit self, a: Station) -> Bool { not replace(edit @exists[a], true) }

fn Model.add_tunnel(edit self, a: Station, b: Station) -> Bool {
  if a == b or not @exists[a] or not @exists[b] { return false }
  @is_joined[a][b] = true
  @is_joined[b][a] = true
  true
}

fn Model.add_tunnels(edit self, pairs: [(Station, Station)]) -> Bool {
  var grown = copy self
  for (a, b) in pairs {
    if not grown.add_tunnel(a, b) { return false }
  }

  self = grown
  true
}

fn Model.set(edit self, a: Station, b: Station, value: F64) -> Bool {
  if not value.is_finite() or not (@is_joined[a][b] or (a == b and @exists[a])) { return false }
  @entries[a][b] = value
  @entries[b][a] = value
  true
}

fn Model.strike_out(edit self, a: Station, b: Station) -> Bool {
  if not @is_joined[a][b] { return false }
  var struck = copy self
  for end in [a, b] {
    if not struck.set(end, end, @entries[end][end] + @entries[a][b]) { return false }
  }

  for (from, to) in [(a, b), (b, a)] {
    struck.entries[from][to] = 0.0
    struck.is_joined[from][to] = false
  }

  self = struck
  true
}

// Lists each tunnel from both ends.
fn Model.tunnels(self) -> List<(Station, Station)> {
  var tunnels = List<(Station, Station)>()
  for a in 0..most {
    for b in 0..most {
      if @is_joined[a][b] { tunnels.push((a, b)) }
    }
  }

  tunnels
}

fn is_accepted(call: fn() fails skyline.Problem) -> Bool { refusal_of(call) is none }

fn take_step(edit table: Table, edit model: Model, step: Step) {
  before = table.usage()
  match step {
    :add_station(a) => expect is_accepted(() => table.add_station("{a}")) == model.add_station(a)
    :add_tunnel(a, b) => {
      expect model.add_tunnel(a, b) == is_accepted(() => {
        growth = table.add_tunnel("{a}", "{b}")
        expect growth.before == before and growth.after == table.usage()
        if growth.decision is :already_fits { expect growth.after == before }
      })
    }
    :add_tunnels(pairs) => {
      expect model.add_tunnels(pairs) == is_accepted(() => {
        growth = table.add_tunnels(pairs.map(((a, b)) => ("{a}", "{b}")))
        expect growth.before == before and growth.after == table.usage()
        if growth.decision is :already_fits { expect growth.after == before }
      })
    }
    :strike_out(a, b) => {
      expect model.strike_out(a, b) == is_accepted(() => {
        shrinkage = table.strike_out("{a}", "{b}")
        expect shrinkage.before == before and shrinkage.after == table.usage()
        expect shrinkage.after.bytes() <= before.bytes()
      })
    }
    // Two stations that are drawn at random seldom have a tunnel.
    :strike_out_any(choice) => {
      tunnels = model.tunnels()
      if tunnels.is_empty() { return }
      (a, b) = tunnels[choice % tunnels.size]
      take_step(edit table, edit model, :strike_out(a, b))
    }
    :set(a, b, value) => {
      expect is_accepted(() => table.set("{a}", "{b}", value)) == model.set(a, b, value)
    }
    :add(a, b, amount) => {
      sum = model.entries[a][b] + amount
      expect is_accepted(() => table.add("{a}", "{b}", amount)) == model.set(a, b, sum)
    }
    // Gives every entry a value of its own, so that any mix-up shows.
    :fill(start) => for a in 0..most {
      for b in 0..=a {
        value = start + F64(a * most + b) / 7.0
        expect is_accepted(() => table.set("{a}", "{b}", value)) == model.set(a, b, value)
      }
    }
    :renumber => if table.renumber() {
      expect table.usage().block_bytes < before.block_bytes
    } else {
      expect table.usage() == before
    }
  }
}

test "a table holds what a plain square does" (
  tunnels: List<(Station, Station)>,
  steps: List<Step>,
) {
  // It starts with seven stations, so that most steps are accepted.
  var model = Model {}, names = List<Text>(), joined = List<(Text, Text)>()
  for a in 0..7 {
    if model.add_station(a) { names.push("{a}") }
  }

  for (a, b) in tunnels.first_items(6) {
    if model.add_tunnel(a, b) { joined.push(("{a}", "{b}")) }
  }

  var table = Table.new(names, joined)
  take_step(edit table, edit model, :fill(1.0))
  for step in steps {
    take_step(edit table, edit model, step)
    for a in 0..most {
      for b in 0..most {
        if not (model.exists[a] and model.exists[b]) { continue }
        expect table.get("{a}", "{b}").bits() == model.entries[a][b].bits()
      }
    }
  }
}
