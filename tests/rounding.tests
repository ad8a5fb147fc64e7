// Rounding can make a survey that's adrift look as if it were tied down, and mustn't get it solved.

import math
import random
import skyline { Table }
import ./helpers { add_leg, each_order, table_of }

test "a survey is adrift again once its fixed station is released" {
  var table = Table.new(["Portal", "Adit"], [])
  add_leg(edit table, "Portal", "Adit", 0.3)
  table.add("Portal", "Portal", 1e6)
  table.add("Portal", "Portal", -1e6)
  expect table.factor() fails :not_positive_definite(_)
}

test "a station is adrift again once its legs are taken out" {
  var table = Table.new(["Portal", "Adit", "Sump"], [])
  for name in ["Portal", "Adit"] { table.set(name, name, 1.0) }
  for sign in [1.0, -1.0] {
    add_leg(edit table, "Portal", "Sump", sign * 0.1)
    add_leg(edit table, "Adit", "Sump", sign * 0.2)
  }

  expect table.factor() fails :not_positive_definite("Sump")
}

test "what's rounded away from a tunnel's entry doesn't tie a survey down either" {
  var table = Table.new(["Portal", "Adit"], [])
  add_leg(edit table, "Portal", "Adit", 0.3)
  slip = each(1e3, 1e4, 1e5, 1e6, 1e7, 1e8)
  table.add("Portal", "Adit", slip)
  table.add("Adit", "Portal", -slip)
  expect table.factor() fails :not_positive_definite(_)
}

test "a survey with no fixed station is refused however often its legs are measured" {
  var table = Table.new(["Portal", "Adit", "Sump"], [])
  for _ in 0..10_000 {
    add_leg(edit table, "Portal", "Adit", 0.7)
    add_leg(edit table, "Adit", "Sump", 0.3)
  }

  expect table.factor() fails :not_positive_definite(_)
}

// Portal is fixed with a weight of 1, and its only leg has been taken out.
fn set_and_cut_off() -> Table {
  var table = table_of(each_order(["Portal", "Adit", "Sump"]), [
    ("Portal", "Portal", 1001.0),
    ("Adit", "Adit", 1000.1),
    ("Sump", "Sump", 0.1),
    ("Portal", "Adit", -1000.0),
    ("Adit", "Sump", -0.1),
  ])

  add_leg(edit table, "Portal", "Adit", -1000.0)
  table
}

test "a survey that was set is adrift once its only leg to a fixed station is taken out" {
  var table = set_and_cut_off()
  if each(false, true) { _ = table.strike_out("Portal", "Adit") }
  expect table.factor() fails :not_positive_definite("Adit" | "Sump")
}

test "a leg that was set and taken out can be measured again" {
  var table = set_and_cut_off()
  add_leg(edit table, "Portal", "Adit", 2.0)
  for _, height in table.factor().solve(Map.of_pairs([("Portal", 412.0)])) {
    expect height.is_near(412.0, 1e-6)
  }
}

test "a station that was set is adrift once its legs are taken out" {
  (first, second) = (F64(0.1), F64(0.2))
  var table = table_of(each_order(["Portal", "Adit", "Sump"]), [
    ("Portal", "Portal", 1.1),
    ("Adit", "Adit", first + second),
    ("Sump", "Sump", 1.2),
    ("Portal", "Adit", -first),
    ("Adit", "Sump", -second),
  ])

  add_leg(edit table, "Portal", "Adit", -first)
  add_leg(edit table, "Adit", "Sump", -second)
  expect table.factor() fails :not_positive_definite("Adit")
}

test "a station whose own entry is mere error is named, and not a sound one that it spoils" {
  (first, second) = (F64(0.1), F64(0.2))
  var table = table_of(each_order(["Portal", "Adit"]), [
    ("Portal", "Portal", 1.0 + first + second),
    ("Adit", "Adit", first + second),
    ("Portal", "Adit", -first - second),
  ])

  for slip in [1e9, -1e9] { table.add("Portal", "Adit", slip) }
  for weight in [first, second] { add_leg(edit table, "Portal", "Adit", -weight) }
  expect table.factor() fails :not_positive_definite("Adit")
}

// A leg that was measured some number of times. If a and b are the same, it fixes that station.
data Observation { a: Int, b: Int, weight: F64, times: Int }

fn any_observation(stations: Int, edit rng: random.Rng) -> Observation {
  a = rng.below(stations)
  b = if rng.chance(0.2) { a } else { rng.below(stations) }
  weight = 0.1 + rng.float()
  if rng.chance(0.05) { return Observation { a, b, weight, times: 3000 } }
  Observation { a, b, weight: weight * F64(10).powi(rng.below(7)), times: 1 }
}

// A sign of -1 takes the observation out again.
fn enter(edit table: Table, seen: Observation, sign: F64) {
  (a, b, weight) = ("{seen.a}", "{seen.b}", sign * seen.weight)
  for _ in 0..seen.times {
    if a == b { table.add(a, a, weight) } else { add_leg(edit table, a, b, weight) }
  }
}

// Spoils every entry, and then sets it to zero and enters the observations again.
fn start_afresh(edit table: Table, observations: [Observation]) {
  for a in table.stations() {
    for b in table.stations() {
      {
        for amount in [1e30, 1e40] { table.add(a, b, amount) }
        table.set(b, a, 0.0)
      } catch :no_tunnel(_, _) {}
    }
  }

  for seen in observations { enter(edit table, seen, 1.0) }
}

// Whether legs lead from each station to a fixed one.
fn find_tied(stations: Int, observations: [Observation]) -> List<Bool> {
  var is_tied = List.filled(stations, false)
  for _ in 0..stations {
    for seen in observations {
      if seen.a == seen.b or is_tied[seen.a] or is_tied[seen.b] {
        is_tied[seen.a] = true
        is_tied[seen.b] = true
      }
    }
  }

  is_tied
}

fn expect_right_verdict(table: Table, observations: [Observation]) {
  stations = table.stations()
  is_tied = find_tied(stations.size, observations)
  factors = (copy table).factor() catch problem {
    expect problem is :not_positive_definite(name)
      and stations.find(name) is some(at)
      and not is_tied[at]
    return
  }

  expect not is_tied.has(false)

  // If every leg is level and the fixed stations are at 1, then so are all the others.
  var heights = List.filled(stations.size, 0.0)
  for seen in observations {
    if seen.a == seen.b { heights[seen.a] += seen.weight * F64(seen.times) }
  }

  factors.solve_in_order(edit heights)
  for height in heights { expect height.is_near(1.0, 1e-3) }
}

test "whatever was put in and taken out, a survey is solved just if all of it is tied down" {
  var rng = random.new(each(0..100)), table = Table.new(["0", "1"], [])
  var observations = List<Observation>()
  for _ in 0..60 {
    stations = table.stations().size
    match rng.below(20) {
      0 => table.add_station("{stations}")
      1 => table.renumber()
      2 => start_afresh(edit table, observations)
      3..=10 if not observations.is_empty() => {
        enter(edit table, observations.remove(rng.below(observations.size)), -1.0)
      }
      else => {
        seen = any_observation(stations, edit rng)
        enter(edit table, seen, 1.0)
        observations.push(seen)
      }
    }

    expect_right_verdict(table, observations)
  }
}

// Gives each own entry as one sum, so that the table can't see what was rounded away from it. No
// two of the legs join the same stations.
fn summed_table(stations: Int, observations: [Observation]) -> Table {
  var table = Table.new(List.filled_by(stations, at => "{at}"), [])
  var sums = List.filled(stations, 0.0)
  for seen in observations {
    sums[seen.a] += seen.weight
    if seen.a == seen.b { continue }
    sums[seen.b] += seen.weight
    _ = table.add_tunnel("{seen.a}", "{seen.b}")
    table.set("{seen.a}", "{seen.b}", -seen.weight)
  }

  for at, sum in sums { table.set("{at}", "{at}", sum) }
  table
}

fn once(a: Int, b: Int, weight: F64) -> Observation { Observation { a, b, weight, times: 1 } }

test "a station is adrift once its legs are struck out, in any unit" {
  unit = F64(10).powi(each(-307..=307))
  legs = [once(0, 2, 0.1 * unit), once(1, 2, 0.2 * unit)]
  var table = summed_table(3, legs + [once(0, 0, unit), once(1, 1, unit)])
  for name in ["0", "1"] { _ = table.strike_out(name, "2") }
  expect table.factor() fails :not_positive_definite("2")
}

test "a heavy leg that's struck out leaves no tie behind" {
  heavy = once(0, 1, F64(10).powi(each(0..=20)))
  light = once(1, 2, each(0.1, 0.3, 0.7))
  var table = summed_table(3, [once(0, 0, heavy.weight), heavy, light])
  _ = table.strike_out("0", "1")
  expect table.factor() fails :not_positive_definite("1" | "2")
}

test "what was rounded away from a tunnel that's struck out leaves no tie behind either" {
  var table = summed_table(3, [once(0, 0, 1.0), once(0, 1, 0.3), once(1, 2, 0.5)])
  slip = each(1e3, 1e4, 1e5, 1e6, 1e7, 1e8)
  for amount in [slip, -slip] { table.add("0", "1", amount) }
  _ = table.strike_out("0", "1")
  expect table.factor() fails :not_positive_definite("1" | "2")
}

test "own entries that a heavy leg left in doubt can be set afresh" {
  light = [once(0, 0, 1.0), once(0, 1, 1.0), once(1, 2, 1.0)]
  var table = summed_table(3, light + [once(0, 2, 1e15)])
  _ = table.strike_out("0", "2")
  expect table.factor() fails :not_positive_definite(_)

  for name in ["0", "2"] { table.set(name, name, table.get(name, name)) }
  expect_right_verdict(table, light)
}

test "what a heavy leg leaves behind stays with its stations through a renumbering" {
  var table = table_of(
    ["Portal", "Adit", "Sump"],
    [
      ("Portal", "Portal", 1e15 + 2.0),
      ("Adit", "Adit", 2.0),
      ("Sump", "Sump", 1e15 + 1.0),
      ("Portal", "Adit", -1.0),
      ("Adit", "Sump", -1.0),
      ("Portal", "Sump", -1e15),
    ],
  )

  if each(false, true) {
    add_leg(edit table, "Portal", "Sump", -1e15)
  } else {
    _ = table.strike_out("Portal", "Sump")
  }

  for name in ["Stope", "Winze"] { table.add_station(name) }
  expect table.add_tunnels([("Portal", "Stope"), ("Stope", "Winze")]).decision == :renumbered
  for name in ["Stope", "Winze"] { table.add(name, name, 1.0) }
  expect table.factor() fails :not_positive_definite(_)

  table.set("Portal", "Portal", 2.0)
  table.set("Sump", "Sump", 1.0)
  heights = table.factor().solve(Map.of_pairs([("Portal", 412.0)]))
  for name in ["Portal", "Adit", "Sump"] { expect heights[name].is_near(412.0, 1e-9) }
  for name in ["Stope", "Winze"] { expect heights[name].is_near(0.0, 1e-9) }
}

test "a leg that leaves nothing behind can be measured again, however heavy it was" {
  heavy = once(0, 1, each(1.0, 1e20, 1e308))
  var table = summed_table(2, [heavy])
  if each(false, true) { enter(edit table, heavy, -1.0) } else { _ = table.strike_out("0", "1") }
  observations = [once(0, 0, 1.0), once(0, 1, 0.3)]
  for seen in observations { enter(edit table, seen, 1.0) }
  expect_right_verdict(table, observations)
}

test "whatever was struck out, a survey is solved just if all of it is tied down" {
  var rng = random.new(each(0..100)), observations = List<Observation>()
  is_summed = each(false, true)
  for _ in 0..16 {
    seen = any_observation(8, edit rng)
    (a, b) = (min(seen.a, seen.b), max(seen.a, seen.b))
    if observations.any(other => other.a == a and other.b == b) { continue }
    observations.push(Observation { ..seen, a, b, times: if is_summed { 1 } else { seen.times } })
  }

  var table = summed_table(8, observations)
  if not is_summed { start_afresh(edit table, observations) }
  while observations.find_where(seen => seen.a != seen.b) is some(at) {
    leg = observations.remove(at)
    _ = table.strike_out("{leg.a}", "{leg.b}")
    expect_right_verdict(table, observations)
    rng.shuffle(edit observations)
  }
}

// Sets an entry to what the observations add up to, with one rounding that the table can't see.
fn set_to_sum(edit table: Table, a: Int, b: Int, observations: [Observation]) {
  terms =
    observations.filter(seen => if a == b { seen.a == a or seen.b == a } else { seen.joins(a, b) })
  if terms.is_empty() { return }
  sum = math.exact_sum(terms.map(seen => seen.weight))
  table.set("{a}", "{b}", if a == b { sum } else { -sum })
}

fn Observation.joins(self, a: Int, b: Int) -> Bool { (@a, @b) == (a, b) or (@b, @a) == (a, b) }

// Sets, adds, takes out or strikes out something. Each new weight is raised to the power `spread`.
fn change_anything(
  edit table: Table,
  edit observations: List<Observation>,
  spread: F64,
  edit rng: random.Rng,
) {
  stations = table.stations().size
  (a, b) = (rng.below(stations), rng.below(stations))
  match rng.below(10) {
    0 => for at in 0..stations { set_to_sum(edit table, at, at, observations) }
    1 => for seen in observations { set_to_sum(edit table, seen.a, seen.b, observations) }
    2 => set_to_sum(edit table, a, b, observations)
    3 if a != b => {
      _ = table.strike_out("{a}", "{b}") catch :no_tunnel(_, _) { return }
      observations.retain(seen => not seen.joins(a, b))
    }
    4..=6 if not observations.is_empty() => {
      enter(edit table, observations.remove(rng.below(observations.size)), -1.0)
    }
    else => {
      drawn = any_observation(stations, edit rng)
      seen = Observation { ..drawn, weight: drawn.weight.pow(spread), times: 1 }
      enter(edit table, seen, 1.0)
      observations.push(seen)
    }
  }
}

test "with any mix of setting, adding and striking, a survey is solved just if it's tied down" {
  var rng = random.new(each(0..400)), observations = List<Observation>()
  var table = Table.new(List.filled_by(rng.between(2, 6), at => "{at}"), [])
  for _ in 0..60 {
    change_anything(edit table, edit observations, 1.0, edit rng)
    expect_right_verdict(table, observations)
  }
}

// With weights this far apart, a survey that's tied down can be beyond max_condition.
test "a station that's adrift is the one named, even with weights up to 1e10 apart" {
  var rng = random.new(each(0..400)), observations = List<Observation>()
  stations = rng.between(2, 6)
  var table = Table.new(List.filled_by(stations, at => "{at}"), [])
  for _ in 0..60 {
    change_anything(edit table, edit observations, 1.5, edit rng)
    if find_tied(stations, observations).has(false) { expect_right_verdict(table, observations) }
  }
}

// These are README.md's rules for holding a station fixed, and for keeping to a millimeter.
test "with a max_condition of 1e9, heights are within a millimeter, whatever was struck out" {
  var rng = random.new(each(0..20)), solved = 0
  for _ in 0..50 {
    var table = Table.new(List.filled_by(5, at => "{at}"), [])
    table.add("0", "0", 1e12)
    for a in 1..5 { add_leg(edit table, "{a}", "{a - 1}", 0.1 + rng.float()) }
    (a, b) = ("{rng.below(2)}", "{rng.between(3, 4)}")
    add_leg(edit table, a, b, F64(10).pow(14.0 * rng.float()))
    if rng.chance(0.5) { _ = table.strike_out(a, b) }

    factors = table.factor(max_condition: 1e9) catch :not_positive_definite(_) { continue }
    solved += 1
    for _, height in factors.solve(Map.of_pairs([("0", 1e12 * 1000.0)])) {
      expect height.is_near(1000.0, 0.001)
    }
  }

  expect solved >= 20
}

// Below about 2e-308, an F64 has fewer digits the smaller it is.
test "a survey with no fixed station is refused even if its weights have few digits" {
  names: List<Text> = ["Portal", "Adit", "Sump", "Winze"]
  var table = Table.new(names, [])
  for a, from in names {
    for to in names[..a] { add_leg(edit table, from, to, 1e-320) }
  }

  add_leg(edit table, "Portal", "Winze", 2e-320)
  expect table.factor() fails :not_positive_definite(_)
}

test "in any unit, a survey is refused if it's adrift, and is never given wrong heights" {
  exponent = each(-322..=306)
  unit = "1e{exponent}".to_float() else panic("that's a number")
  var rng = random.new(1)
  for _ in 0..20 {
    var table = Table.new(List.filled_by(6, at => "{at}"), [])
    for a in 1..6 {
      for b in [a - 1, rng.below(a)] {
        add_leg(edit table, "{a}", "{b}", unit * (0.5 + rng.float()))
      }
    }

    expect (copy table).factor() fails :not_positive_definite(_)

    table.add("0", "0", unit)
    factors = table.factor() catch _ {
      // Only weights with no more than about five digits are too coarse to solve with.
      expect exponent < -318
      continue
    }

    for _, height in factors.solve(Map.of_pairs([("0", unit)])) { expect height.is_near(1.0, 0.02) }
  }
}
