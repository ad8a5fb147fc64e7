// Unknowns are loose if they can move, each in its own direction, with no observation noticing.
//
// They have to be found even where the survey around them is only just sound, as a very long one
// is. A weak tie stands in for the length.

import random
import skyline { Table }
import ../helpers { Stations, refusal_of }

// Whether a table is accepted for unknowns that can all move by `drift` with no leg noticing. Each
// leg observes x[a] / drift[a] - x[b] / drift[b].
fn is_drift_missed(fixed: Int, drift: [F64], edit rng: random.Rng) -> Bool {
  var table = Table.new([], [])
  for at in 0..fixed {
    table.add_station("fixed {at}")
    table.set("fixed {at}", "fixed {at}", 1.0)
  }

  for a in 0..drift.size {
    table.add_station("{a}")
    for _ in 0..min(a, 2) {
      b = rng.below(a)
      weight = F64(10).pow(rng.float() * 3.0)
      _ = table.add_tunnel("{a}", "{b}")
      table.add("{a}", "{a}", weight / (drift[a] * drift[a]))
      table.add("{b}", "{b}", weight / (drift[b] * drift[b]))
      table.add("{a}", "{b}", -weight / (drift[a] * drift[b]))
    }
  }

  refusal_of(() => { _ = table.factor() }) is none
}

// One distance fixes neither a station's east nor its north, which can drift in opposite ways. The
// trial's numbers go by row, so the fixed stations move those two over many of them.
test "two unknowns with one observation are refused, whichever rows they're in" {
  var rng = random.new(3)
  for at in 0..2000 {
    expect not is_drift_missed(at % 50, [0.1 + rng.float(), -0.1 - rng.float()], edit rng)
  }
}

test "a part that can drift is refused, whichever way each unknown moves" (
  fixed: Stations,
  size: Stations,
  seed: u16,
) {
  var rng = random.new(seed)
  for _ in 0..20 {
    drift =
      List.filled_by(size, _ => (0.1 + rng.float()) * if rng.chance(0.5) { 1.0 } else { -1.0 })
    expect not is_drift_missed(fixed, drift, edit rng)
  }
}

// Adds an observation of a sum of unknowns, each with its coefficient, to the normal equations.
fn observe(edit table: Table, terms: [(Text, F64)], weight: F64) {
  for at, (a, p) in terms {
    table.add(a, a, weight * p * p)
    for (b, q) in terms[..at] {
      _ = table.add_tunnel(a, b)
      table.add(a, b, weight * p * q)
    }
  }
}

// A line of stations with a side shot from the last, which fixes neither "east" nor "north".
fn line_with_side_shot(stations: Int, p: F64, q: F64) -> Table {
  var table = Table.new(List.filled_by(stations, at => "{at}"), [])
  table.add("0", "0", 1e-11)
  for at in 1..stations {
    observe(edit table, [("{at}", 1.0), ("{at - 1}", -1.0)], 1.0)
  }

  expect (copy table).factor() succeeds

  for name in ["east", "north"] { table.add_station(name) }
  observe(edit table, [("east", p), ("north", q), ("{stations - 1}", -p - q)], 1.0)
  table
}

test "a loose station is refused in a survey that's only weakly held" {
  expect line_with_side_shot(46, 0.7, 1.6).factor() fails :not_positive_definite(_)
}

// Returns a sound survey that magnifies errors up to about 2e13 times, with a few loose unknowns
// that can drift together in any directions. Each of their observations involves a sound station.
fn any_survey_with_loose_part(edit rng: random.Rng) -> Table {
  sound = List.filled_by(rng.between(2, 30), at => "sound {at}")
  loose = List.filled_by(if rng.chance(0.5) { 2 } else { rng.between(3, 6) }, at => "loose {at}")
  var names = sound + loose
  rng.shuffle(edit names)
  var table = Table.new(names, [])
  for at in 1..sound.size {
    observe(edit table, [(sound[at], 1.0), (sound[at - 1], -1.0)], 0.5 + rng.float())
  }

  drift = loose.map(_ => (0.1 + rng.float()) * if rng.chance(0.5) { 1.0 } else { -1.0 })
  from = sound[rng.below(sound.size)]
  for a in 1..loose.size {
    b = rng.below(a)
    (p, q) = (1.0 / drift[a], -1.0 / drift[b])
    weight = F64(10).pow(rng.float() * 4.0)
    observe(edit table, [(loose[a], p), (loose[b], q), (from, -p - q)], weight)
  }

  var total = 0.0
  for name in names { total += table.get(name, name) }
  table.add(sound[0], sound[0], total / 5e12)
  table
}

fn expect_loose_part_named(take table: Table) {
  expect table.factor() fails :not_positive_definite(name) and name.starts_with("loose")
}

test "a loose part is refused and named, however it hangs from a survey that's only just sound" {
  var rng = random.new(each(0..20))
  for _ in 0..1000 {
    expect_loose_part_named(any_survey_with_loose_part(edit rng))
  }
}

// In these draws, a loose row's pivot is positive, but so small that it spoils the last row's.
test "a loose part is named even if factoring gets past it" {
  (seed, skipped) = each((293, 155), (1070, 869), (2409, 514), (2984, 1))
  var rng = random.new(seed)
  for _ in 0..skipped { _ = any_survey_with_loose_part(edit rng) }
  expect_loose_part_named(any_survey_with_loose_part(edit rng))
}

test "a loose station is named, and not the sound one that it hangs from" {
  expect line_with_side_shot(29, 1.8, 0.8).factor() fails :not_positive_definite("east" | "north")
}
