// A survey with no fixed station is refused, though rounding can make it look as if it had one.

import random
import skyline { Table }
import ../helpers { Stations, add_leg, pair }

test "equations that aren't positive definite are refused" {
  expect pair(1.0, -1.0).factor() fails :not_positive_definite(_)
  expect pair(1.0, 2.0).factor() fails :not_positive_definite(_)
  expect pair(1e-300, 1e300).factor() fails :not_positive_definite(_)

  var table = pair(2.0, -1.0)
  table.add_station("lost")
  expect table.factor() fails :not_positive_definite("lost")
}

test "equations that are singular but for rounding are refused, whatever their signs" {
  shared = each(1.0, -1.0) * (1.0 - F64.epsilon())
  expect pair(1.0, shared).factor() fails :not_positive_definite(_)
  expect pair(1.0, shared).factor(max_condition: F64.infinity()) succeeds
}

// Adds stations that are joined only to one another, by legs of very different weights.
fn add_part(edit table: Table, prefix: Str, size: Int, edit rng: random.Rng) {
  for a in 0..size {
    table.add_station("{prefix}{a}")
    for _ in 0..min(a, 2) {
      add_leg(edit table, "{prefix}{a}", "{prefix}{rng.below(a)}", F64(10).pow(rng.float() * 6.0))
    }
  }
}

// The last pivot of such a part is a rounding error, which is positive about half of the time.
test "a part with no fixed station is refused, and named" (size: Stations, seed: u16) {
  var rng = random.new(seed), table = Table.new([], [])
  add_part(edit table, "fixed ", 20, edit rng)
  table.add("fixed 0", "fixed 0", 1.0)
  add_part(edit table, "adrift ", size, edit rng)

  expect table.factor() fails :not_positive_definite(name) and name.starts_with("adrift")

  add_leg(edit table, "adrift 0", "fixed 7", 1.0)
  expect table.factor() succeeds
}

// Adding up 999 weights of 0.7 leaves each diagonal too high by about 80 rounding errors.
test "a part that's adrift is refused even if its stations have very many legs" {
  set_time_limit(120s)
  names = List.filled_by(1000, at => "{at}")
  var tunnels = List<(Text, Text)>(), own = 0.0
  for a, name in names {
    for b in 0..a { tunnels.push((name, names[b])) }
  }

  for _ in 1..names.size { own += 0.7 }

  var table = Table.new(names, tunnels)
  for name in names { table.set(name, name, own) }
  for (a, b) in tunnels { table.set(a, b, -0.7) }
  expect table.factor() fails :not_positive_definite(_)
}

test "a survey with no fixed station is refused however often its legs are measured" {
  var table = Table.new(["Portal", "Adit", "Sump"], [])
  for _ in 0..10_000 {
    add_leg(edit table, "Portal", "Adit", 0.7)
    add_leg(edit table, "Adit", "Sump", 0.3)
  }

  expect table.factor() fails :not_positive_definite(_)
}

// Below about 2e-308, an F64 has fewer digits the smaller it is.
test "a survey with no fixed station is refused even if its weights have few digits" {
  names: List<Text> = ["Portal", "Adit", "Sump", "Winze"]
  var table = Table.new(names, [])
  for a, from in names {
    for to in names[..a] { add_leg(edit table, from, to, 1e-320) }
  }

  add_leg(edit table, "Portal", "Winze", 2e-320)
  expect table.factor() fails :not_positive_definite(_)
}

test "in any unit, a survey is refused if it's adrift, and is never given wrong heights" {
  exponent = each(-322..=306)
  unit = "1e{exponent}".to_float() else panic("that's a number")
  var rng = random.new(1)
  for _ in 0..20 {
    var table = Table.new(List.filled_by(6, at => "{at}"), [])
    for a in 1..6 {
      for b in [a - 1, rng.below(a)] {
        add_leg(edit table, "{a}", "{b}", unit * (0.5 + rng.float()))
      }
    }

    expect (copy table).factor() fails :not_positive_definite(_)

    table.add("0", "0", unit)
    factors = table.factor() catch _ {
      // Only weights with no more than about five digits are too coarse to solve with.
      expect exponent < -318
      continue
    }

    for _, height in factors.solve(Map.of_pairs([("0", unit)])) { expect height.is_near(1.0, 0.02) }
  }
}
