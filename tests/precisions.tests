import skyline { Table }
import ./helpers {
  Entry, add_leg, each_order, expect_pair, expect_tunnels, expect_variances, is_right, table_of,
}

fn line() -> Table {
  table_of(
    ["Portal", "Adit", "Sump"],
    [
      ("Portal", "Portal", 2.0),
      ("Adit", "Adit", 2.0),
      ("Sump", "Sump", 1.0),
      ("Portal", "Adit", -1.0),
      ("Adit", "Sump", -1.0),
    ],
  )
}

test "each leg of a line adds to the variance" {
  precisions = line().factor().precisions()
  expect_variances(precisions, [1.0, 2.0, 3.0])
  expect_tunnels(precisions, [("Portal", "Adit", 1.0, 1.0), ("Adit", "Sump", 2.0, 1.0)])
  expect_pair(precisions, "Adit", "Adit", 2.0, 0.0)
  expect precisions.usage().bytes() == 72
}

test "an unknown station is refused, and so is a pair with no tunnel" {
  precisions = line().factor().precisions()
  expect precisions.variance("Stope") fails :unknown_station("Stope")
  expect precisions.covariance("Portal", "Sump") fails :no_tunnel("Portal", "Sump")
  expect precisions.variance_of_difference("Sump", "Portal") fails :no_tunnel("Sump", "Portal")

  (a, b) = each(("Portal", "Stope"), ("Stope", "Portal"), ("Stope", "Stope"), ("Stope", "Winze"))
  expect precisions.covariance(a, b) fails :unknown_station("Stope")
  expect precisions.variance_of_difference(a, b) fails :unknown_station("Stope")
}

test "factors still solve once a copy has given the precisions" {
  factors = line().factor()
  expect (copy factors).precisions().usage() == factors.usage()
  answers = factors.solve(Map.of_pairs([("Sump", 1.0)]))
  expect is_right(answers["Portal"], 1.0) and is_right(answers["Adit"], 2.0)
  expect is_right(answers["Sump"], 3.0)
}

test "an empty table has no precisions" {
  precisions = Table.new([], []).factor().precisions()
  expect precisions.variances().is_empty() and precisions.tunnels().is_empty()
}

test "a loop has the same figures in any order, and none for a pair that only has a slot" {
  precisions = table_of(each_order(["A", "B", "C", "D"]), [
    ("A", "A", 3.0),
    ("B", "B", 2.0),
    ("C", "C", 2.0),
    ("D", "D", 2.0),
    ("A", "B", -1.0),
    ("B", "C", -1.0),
    ("C", "D", -1.0),
    ("D", "A", -1.0),
  ])
    .factor()
    .precisions()

  for (name, variance) in [("A", 1.0), ("B", 1.75), ("C", 2.0), ("D", 1.75)] {
    expect is_right(precisions.variance(name), variance)
  }

  for (a, b, covariance) in [("A", "B", 1.0), ("B", "C", 1.5), ("C", "D", 1.5), ("D", "A", 1.0)] {
    expect_pair(precisions, a, b, covariance, 0.75)
  }

  for (a, b) in [("A", "C"), ("B", "D")] {
    expect precisions.covariance(a, b) fails :no_tunnel(_, _)
    expect precisions.variance_of_difference(a, b) fails :no_tunnel(_, _)
  }
}

test "a tunnel that's only planned says how well its headings will meet" {
  precisions = table_of(
    ["Portal", "East", "West", "Shaft"],
    [
      ("Portal", "Portal", 1.75),
      ("East", "East", 0.5),
      ("West", "West", 0.25),
      ("Shaft", "Shaft", 4.0),
      ("Portal", "East", -0.5),
      ("Portal", "West", -0.25),
      ("East", "West", 0.0),
      ("East", "Shaft", 0.0),
    ],
  )
    .factor()
    .precisions()

  expect_variances(precisions, [1.0, 3.0, 5.0, 0.25])
  expect_pair(precisions, "East", "West", 1.0, 6.0)
  expect_pair(precisions, "East", "Shaft", 0.0, 3.25)
  expect "{precisions.covariance("East", "Shaft")}" == "0"
}

test "a tunnel keeps its slot and its place in the list when its leg is added back out" {
  legs = [("Portal", "Sump", 4.0), ("Portal", "Adit", 1.0), ("Adit", "Sump", 1.0)]
  var table = Table.new(["Portal", "Adit", "Sump"], legs.map(((a, b, _)) => ("{a}", "{b}")))
  table.add("Portal", "Portal", 1.0)
  for (a, b, weight) in legs { add_leg(edit table, a, b, weight) }
  add_leg(edit table, "Portal", "Sump", -4.0)
  expect table.usage().bytes() == 80

  precisions = table.factor().precisions()
  expect_variances(precisions, [1.0, 2.0, 3.0])
  expect_tunnels(precisions, [
    ("Portal", "Sump", 1.0, 2.0),
    ("Portal", "Adit", 1.0, 1.0),
    ("Adit", "Sump", 2.0, 1.0),
  ])
}

test "tunnels are listed once, as first given, with the earlier station first" {
  var table = Table.new(["C", "A", "B"], [("B", "A")])
  _ = table.add_tunnel("B", "C")
  _ = table.add_tunnels([("C", "B"), ("A", "C"), ("A", "B")])
  for (name, own) in [("C", 2.0), ("A", 4.0), ("B", 3.0)] { table.set(name, name, own) }
  for (a, b, value) in [("A", "B", 2.0), ("B", "C", -1.0), ("A", "C", 1.0)] {
    table.set(a, b, value)
  }

  precisions = table.factor().precisions()
  expect_variances(precisions, [1.6, 1.0, 1.4])
  expect_tunnels(precisions, [("A", "B", -1.0, 4.4), ("C", "B", 1.2, 0.6), ("C", "A", -1.0, 4.6)])
}

test "a very light leg from a very heavy station has its figures" {
  precisions = table_of(each_order(["Portal", "Adit"]), [
    ("Portal", "Portal", 1e300),
    ("Adit", "Adit", 1e-30),
    ("Portal", "Adit", -1e-30),
  ])
    .factor()
    .precisions()

  expect is_right(precisions.variance("Portal"), 1e-300)
  expect is_right(precisions.variance("Adit"), 1e30)
  expect is_right(precisions.variance_of_difference("Portal", "Adit"), 1e30)
  expect precisions.covariance("Portal", "Adit").is_near(1e-300, 1e-144)
}

test "an overflow is named where it began, in any order" {
  table = table_of(each_order(["A", "B", "C"]), [
    ("A", "A", 1e-300),
    ("B", "B", 1e-300),
    ("C", "C", 1.0),
    ("A", "B", -9.999999999e-301),
  ])

  factors = table.factor()
  expect factors.precisions() fails :overflow("A") | :overflow("B")
}

test "a difference that overflows is named for its larger variance" {
  var table = table_of(each_order(["A", "B", "C"]), [
    ("A", "A", 1e-307),
    ("B", "B", 5.7e-309),
    ("C", "C", 1.0),
    ("B", "C", 0.0),
  ])

  expect is_right(table.factor().precisions().variance("B"), 1.0 / 5.7e-309)
  _ = table.add_tunnel("A", "B")
  expect table.factor().precisions() fails :overflow("B")
}

test "of two equal variances, the earlier station's is named" {
  order = each_order(["A", "B"])
  table = table_of(order, [("A", "A", 1e-308), ("B", "B", 1e-308), ("A", "B", 0.0)])
  expect table.factor().precisions() fails :overflow(name) and name == order[0]
}

test "two variances can be too large to add, and still have a difference" {
  precisions = table_of(each_order(["A", "B"]), [
    ("A", "A", 2e-308),
    ("B", "B", 2e-308),
    ("A", "B", -1.5e-308),
  ])
    .factor()
    .precisions()

  expect_variances(precisions, [8.0 / 7.0 * 1e308, 8.0 / 7.0 * 1e308])
  expect_pair(precisions, "A", "B", 6.0 / 7.0 * 1e308, 4.0 / 7.0 * 1e308)
}

test "a hub with very many spokes has its figures" {
  set_time_limit(120s)
  spokes = List.filled_by(200_000, at => "{at}")
  var entries: List<Entry> = [("Hub", "Hub", 200_001.0)]
  for name in spokes { entries.extend([(name, name, 1.0), ("Hub", name, -1.0)]) }

  precisions = table_of(["Hub"] + spokes, entries).factor().precisions()
  expect_variances(precisions, [1.0] + List.filled(spokes.size, 2.0))
  expect_tunnels(precisions, spokes.map(name => ("Hub", name, 1.0, 1.0)))
}
