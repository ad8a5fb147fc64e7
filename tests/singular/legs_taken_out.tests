// What a leg leaves behind mustn't pass for a tie to a fixed station, whether it's taken out by
// adding its negative or by `strike_out`.

import skyline { Table }
import ../helpers { add_leg, each_order, table_of }
import ./observations { enter, expect_right_verdict, once, summed_table }

test "a survey is adrift again once its fixed station is released" {
  var table = Table.new(["Portal", "Adit"], [])
  add_leg(edit table, "Portal", "Adit", 0.3)
  table.add("Portal", "Portal", 1e6)
  table.add("Portal", "Portal", -1e6)
  expect table.factor() fails :not_positive_definite(_)
}

test "a station is adrift again once its legs are taken out" {
  var table = Table.new(["Portal", "Adit", "Sump"], [])
  for name in ["Portal", "Adit"] { table.set(name, name, 1.0) }
  for sign in [1.0, -1.0] {
    add_leg(edit table, "Portal", "Sump", sign * 0.1)
    add_leg(edit table, "Adit", "Sump", sign * 0.2)
  }

  expect table.factor() fails :not_positive_definite("Sump")
}

test "what's rounded away from a tunnel's entry doesn't tie a survey down either" {
  var table = Table.new(["Portal", "Adit"], [])
  add_leg(edit table, "Portal", "Adit", 0.3)
  slip = each(1e3, 1e4, 1e5, 1e6, 1e7, 1e8)
  table.add("Portal", "Adit", slip)
  table.add("Adit", "Portal", -slip)
  expect table.factor() fails :not_positive_definite(_)
}

// Portal is fixed with a weight of 1, and its only leg has been taken out.
fn set_and_cut_off() -> Table {
  var table = table_of(each_order(["Portal", "Adit", "Sump"]), [
    ("Portal", "Portal", 1001.0),
    ("Adit", "Adit", 1000.1),
    ("Sump", "Sump", 0.1),
    ("Portal", "Adit", -1000.0),
    ("Adit", "Sump", -0.1),
  ])

  add_leg(edit table, "Portal", "Adit", -1000.0)
  table
}

test "a survey that was set is adrift once its only leg to a fixed station is taken out" {
  var table = set_and_cut_off()
  if each(false, true) { _ = table.strike_out("Portal", "Adit") }
  expect table.factor() fails :not_positive_definite("Adit" | "Sump")
}

test "a leg that was set and taken out can be measured again" {
  var table = set_and_cut_off()
  add_leg(edit table, "Portal", "Adit", 2.0)
  for _, height in table.factor().solve(Map.of_pairs([("Portal", 412.0)])) {
    expect height.is_near(412.0, 1e-6)
  }
}

test "a station that was set is adrift once its legs are taken out" {
  (first, second) = (F64(0.1), F64(0.2))
  var table = table_of(each_order(["Portal", "Adit", "Sump"]), [
    ("Portal", "Portal", 1.1),
    ("Adit", "Adit", first + second),
    ("Sump", "Sump", 1.2),
    ("Portal", "Adit", -first),
    ("Adit", "Sump", -second),
  ])

  add_leg(edit table, "Portal", "Adit", -first)
  add_leg(edit table, "Adit", "Sump", -second)
  expect table.factor() fails :not_positive_definite("Adit")
}

test "a station whose own entry is mere error is named, and not a sound one that it spoils" {
  (first, second) = (F64(0.1), F64(0.2))
  var table = table_of(each_order(["Portal", "Adit"]), [
    ("Portal", "Portal", 1.0 + first + second),
    ("Adit", "Adit", first + second),
    ("Portal", "Adit", -first - second),
  ])

  for slip in [1e9, -1e9] { table.add("Portal", "Adit", slip) }
  for weight in [first, second] { add_leg(edit table, "Portal", "Adit", -weight) }
  expect table.factor() fails :not_positive_definite("Adit")
}

test "a station is adrift once its legs are struck out, in any unit" {
  unit = F64(10).powi(each(-307..=307))
  legs = [once(0, 2, 0.1 * unit), once(1, 2, 0.2 * unit)]
  var table = summed_table(3, legs + [once(0, 0, unit), once(1, 1, unit)])
  for name in ["0", "1"] { _ = table.strike_out(name, "2") }
  expect table.factor() fails :not_positive_definite("2")
}

test "a heavy leg that's struck out leaves no tie behind" {
  heavy = once(0, 1, F64(10).powi(each(0..=20)))
  light = once(1, 2, each(0.1, 0.3, 0.7))
  var table = summed_table(3, [once(0, 0, heavy.weight), heavy, light])
  _ = table.strike_out("0", "1")
  expect table.factor() fails :not_positive_definite("1" | "2")
}

test "what was rounded away from a tunnel that's struck out leaves no tie behind either" {
  var table = summed_table(3, [once(0, 0, 1.0), once(0, 1, 0.3), once(1, 2, 0.5)])
  slip = each(1e3, 1e4, 1e5, 1e6, 1e7, 1e8)
  for amount in [slip, -slip] { table.add("0", "1", amount) }
  _ = table.strike_out("0", "1")
  expect table.factor() fails :not_positive_definite("1" | "2")
}

test "own entries that a heavy leg left in doubt can be set afresh" {
  light = [once(0, 0, 1.0), once(0, 1, 1.0), once(1, 2, 1.0)]
  var table = summed_table(3, light + [once(0, 2, 1e15)])
  _ = table.strike_out("0", "2")
  expect table.factor() fails :not_positive_definite(_)

  for name in ["0", "2"] { table.set(name, name, table.get(name, name)) }
  expect_right_verdict(table, light)
}

test "what a heavy leg leaves behind stays with its stations through a renumbering" {
  var table = table_of(
    ["Portal", "Adit", "Sump"],
    [
      ("Portal", "Portal", 1e15 + 2.0),
      ("Adit", "Adit", 2.0),
      ("Sump", "Sump", 1e15 + 1.0),
      ("Portal", "Adit", -1.0),
      ("Adit", "Sump", -1.0),
      ("Portal", "Sump", -1e15),
    ],
  )

  if each(false, true) {
    add_leg(edit table, "Portal", "Sump", -1e15)
  } else {
    _ = table.strike_out("Portal", "Sump")
  }

  for name in ["Stope", "Winze"] { table.add_station(name) }
  expect table.add_tunnels([("Portal", "Stope"), ("Stope", "Winze")]).decision == :renumbered
  for name in ["Stope", "Winze"] { table.add(name, name, 1.0) }
  expect table.factor() fails :not_positive_definite(_)

  table.set("Portal", "Portal", 2.0)
  table.set("Sump", "Sump", 1.0)
  heights = table.factor().solve(Map.of_pairs([("Portal", 412.0)]))
  for name in ["Portal", "Adit", "Sump"] { expect heights[name].is_near(412.0, 1e-9) }
  for name in ["Stope", "Winze"] { expect heights[name].is_near(0.0, 1e-9) }
}

test "a leg that leaves nothing behind can be measured again, however heavy it was" {
  heavy = once(0, 1, each(1.0, 1e20, 1e308))
  var table = summed_table(2, [heavy])
  if each(false, true) { enter(edit table, heavy, -1.0) } else { _ = table.strike_out("0", "1") }
  observations = [once(0, 0, 1.0), once(0, 1, 0.3)]
  for seen in observations { enter(edit table, seen, 1.0) }
  expect_right_verdict(table, observations)
}
