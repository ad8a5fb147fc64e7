// Draws histories of changes, and checks the verdict on the table after each change.

import math
import random
import skyline { Table }
import ./observations { Observation, enter, expect_right_verdict, find_tied, summed_table }

fn any_observation(stations: Int, edit rng: random.Rng) -> Observation {
  a = rng.below(stations)
  b = if rng.chance(0.2) { a } else { rng.below(stations) }
  weight = 0.1 + rng.float()
  if rng.chance(0.05) { return Observation { a, b, weight, times: 3000 } }
  Observation { a, b, weight: weight * F64(10).powi(rng.below(7)), times: 1 }
}

// Spoils every entry, and then sets it to zero and enters the observations again.
fn start_afresh(edit table: Table, observations: [Observation]) {
  for a in table.stations() {
    for b in table.stations() {
      {
        for amount in [1e30, 1e40] { table.add(a, b, amount) }
        table.set(b, a, 0.0)
      } catch :no_tunnel(_, _) {}
    }
  }

  for seen in observations { enter(edit table, seen, 1.0) }
}

// Sets an entry to what the observations add up to, with one rounding that the table can't see.
fn set_to_sum(edit table: Table, a: Int, b: Int, observations: [Observation]) {
  terms =
    observations.filter(seen => if a == b { seen.a == a or seen.b == a } else { seen.joins(a, b) })
  if terms.is_empty() { return }
  sum = math.exact_sum(terms.map(seen => seen.weight))
  table.set("{a}", "{b}", if a == b { sum } else { -sum })
}

// Sets, adds, takes out or strikes out something. Each new weight is raised to the power `spread`.
fn change_anything(
  edit table: Table,
  edit observations: List<Observation>,
  spread: F64,
  edit rng: random.Rng,
) {
  stations = table.stations().size
  (a, b) = (rng.below(stations), rng.below(stations))
  match rng.below(10) {
    0 => for at in 0..stations { set_to_sum(edit table, at, at, observations) }
    1 => for seen in observations { set_to_sum(edit table, seen.a, seen.b, observations) }
    2 => set_to_sum(edit table, a, b, observations)
    3 if a != b => {
      _ = table.strike_out("{a}", "{b}") catch :no_tunnel(_, _) { return }
      observations.retain(seen => not seen.joins(a, b))
    }
    4..=6 if not observations.is_empty() => {
      enter(edit table, observations.remove(rng.below(observations.size)), -1.0)
    }
    else => {
      drawn = any_observation(stations, edit rng)
      seen = Observation { ..drawn, weight: drawn.weight.pow(spread), times: 1 }
      enter(edit table, seen, 1.0)
      observations.push(seen)
    }
  }
}

test "whatever was put in and taken out, a survey is solved just if all of it is tied down" {
  var rng = random.new(each(0..100)), table = Table.new(["0", "1"], [])
  var observations = List<Observation>()
  for _ in 0..60 {
    stations = table.stations().size
    match rng.below(20) {
      0 => table.add_station("{stations}")
      1 => table.renumber()
      2 => start_afresh(edit table, observations)
      3..=10 if not observations.is_empty() => {
        enter(edit table, observations.remove(rng.below(observations.size)), -1.0)
      }
      else => {
        seen = any_observation(stations, edit rng)
        enter(edit table, seen, 1.0)
        observations.push(seen)
      }
    }

    expect_right_verdict(table, observations)
  }
}

test "whatever was struck out, a survey is solved just if all of it is tied down" {
  var rng = random.new(each(0..100)), observations = List<Observation>()
  is_summed = each(false, true)
  for _ in 0..16 {
    seen = any_observation(8, edit rng)
    (a, b) = (min(seen.a, seen.b), max(seen.a, seen.b))
    if observations.any(other => other.a == a and other.b == b) { continue }
    observations.push(Observation { ..seen, a, b, times: if is_summed { 1 } else { seen.times } })
  }

  var table = summed_table(8, observations)
  if not is_summed { start_afresh(edit table, observations) }
  while observations.find_where(seen => seen.a != seen.b) is some(at) {
    leg = observations.remove(at)
    _ = table.strike_out("{leg.a}", "{leg.b}")
    expect_right_verdict(table, observations)
    rng.shuffle(edit observations)
  }
}

test "with any mix of setting, adding and striking, a survey is solved just if it's tied down" {
  var rng = random.new(each(0..400)), observations = List<Observation>()
  var table = Table.new(List.filled_by(rng.between(2, 6), at => "{at}"), [])
  for _ in 0..60 {
    change_anything(edit table, edit observations, 1.0, edit rng)
    expect_right_verdict(table, observations)
  }
}

// With weights this far apart, a survey that's tied down can be beyond max_condition.
test "a station that's adrift is the one named, even with weights up to 1e10 apart" {
  var rng = random.new(each(0..400)), observations = List<Observation>()
  stations = rng.between(2, 6)
  var table = Table.new(List.filled_by(stations, at => "{at}"), [])
  for _ in 0..60 {
    change_anything(edit table, edit observations, 1.5, edit rng)
    if find_tied(stations, observations).has(false) { expect_right_verdict(table, observations) }
  }
}
