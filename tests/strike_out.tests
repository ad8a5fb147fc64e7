import skyline { Shrinkage, Table }
import ./helpers { each_order, expect_pair, expect_tunnels, expect_variances, is_right, table_of }

fn before_and_after(shrinkage: Shrinkage) -> (Int, Int) {
  (shrinkage.before.bytes(), shrinkage.after.bytes())
}

fn own_entries(table: Table) -> List<F64> { table.stations().map(name => table.get(name, name)) }

fn expect_answers(table: Table, right_side: [F64], expected: [F64]) {
  var values = copy right_side
  table.factor().solve_in_order(edit values)
  for at, value in values { expect is_right(value, expected[at]) }
}

fn triangle() -> Table {
  table_of(
    ["Portal", "Adit", "Sump"],
    [
      ("Portal", "Portal", 3.0),
      ("Adit", "Adit", 2.0),
      ("Sump", "Sump", 2.0),
      ("Portal", "Adit", -1.0),
      ("Adit", "Sump", -1.0),
      ("Portal", "Sump", -1.0),
    ],
  )
}

test "a leg's weight comes off both of its stations, and its slot is given back" {
  var table = triangle()
  expect before_and_after(table.strike_out("Sump", "Portal")) == (80, 72)
  expect own_entries(table) == [2.0, 2.0, 1.0]
  expect_answers(table, [0.0, 0.0, 1.0], [1.0, 2.0, 3.0])
}

test "a tunnel is gone even if a longer one keeps its slot" {
  var table = triangle()
  expect before_and_after(table.strike_out("Adit", "Sump")) == (80, 80)
  expect own_entries(table) == [3.0, 1.0, 1.0] and table.get("Adit", "Sump").bits() == 0
  expect table.set("Adit", "Sump", 1.0) fails :no_tunnel("Adit", "Sump")
  expect table.strike_out("Adit", "Sump") fails :no_tunnel("Adit", "Sump")
  expect_variances(table.factor().precisions(), [1.0, 2.0, 2.0])
}

test "the other tunnels keep their order, and one that's added again is new" {
  order = each_order(["A", "B", "C", "D"])
  var table = table_of(order, [
    ("A", "A", 4.0),
    ("B", "B", 2.0),
    ("C", "C", 3.0),
    ("D", "D", 2.0),
    ("A", "B", -1.0),
    ("A", "C", -1.0),
    ("B", "C", -1.0),
    ("C", "D", -1.0),
    ("D", "A", -1.0),
  ])

  by_name = Map<Text, F64>.of_pairs([("A", 1.0), ("B", 1.75), ("C", 2.0), ("D", 1.75)])
  variances = order.map(name => by_name[name])
  figures: List<(Text, Text, F64, F64)> = [
    ("A", "B", 1.0, 0.75),
    ("B", "C", 1.5, 0.75),
    ("C", "D", 1.5, 0.75),
    ("A", "D", 1.0, 0.75),
    ("A", "C", 1.0, 1.0),
  ]

  // Each tunnel is listed with its earlier station first.
  listed = figures.map(((a, b, covariance, difference)) => {
    is_in_order = (order.find(a) else 0) < (order.find(b) else 0)
    if is_in_order { (a, b, covariance, difference) } else { (b, a, covariance, difference) }
  })

  _ = table.strike_out("C", "A")
  without = table.factor().precisions()
  expect_variances(without, variances)
  expect_tunnels(without, listed[..4])
  expect without.covariance("A", "C") fails :no_tunnel("A", "C")
  expect without.variance_of_difference("A", "C") fails :no_tunnel("A", "C")

  _ = table.add_tunnel("A", "C")
  expect table.get("A", "C").bits() == 0
  again = table.factor().precisions()
  expect_variances(again, variances)
  expect_tunnels(again, listed)
}

test "an entry above zero is added just the same" {
  var table = table_of(
    ["C", "A", "B"],
    [
      ("C", "C", 2.0),
      ("A", "A", 4.0),
      ("B", "B", 3.0),
      ("A", "B", 2.0),
      ("B", "C", -1.0),
      ("A", "C", 1.0),
    ],
  )

  _ = table.strike_out("A", "B")
  expect own_entries(table) == [2.0, 6.0, 5.0]
  expect_answers(table, [2.0, 7.0, 4.0], [1.0, 1.0, 1.0])
}

test "striking out a tunnel that was only planned changes no figure" {
  var table = table_of(
    ["Portal", "East", "West"],
    [
      ("Portal", "Portal", 1.75),
      ("East", "East", 0.5),
      ("West", "West", 0.25),
      ("Portal", "East", -0.5),
      ("Portal", "West", -0.25),
      ("East", "West", 0.0),
    ],
  )

  _ = table.strike_out("East", "West")
  expect own_entries(table) == [1.75, 0.5, 0.25]
  precisions = table.factor().precisions()
  expect_variances(precisions, [1.0, 3.0, 5.0])
  expect_tunnels(precisions, [("Portal", "East", 1.0, 2.0), ("Portal", "West", 1.0, 4.0)])
}

test "a slip in the names is refused, and changes nothing" {
  var table = triangle()
  expect table.strike_out("Portal", "Stope") fails :unknown_station("Stope")
  expect table.strike_out("Winze", "Stope") fails :unknown_station("Winze")
  expect table.strike_out("Stope", "Stope") fails :unknown_station("Stope")
  expect table.strike_out("Adit", "Adit") fails :tunnel_to_itself("Adit")
  expect table.usage().bytes() == 80 and own_entries(table) == [3.0, 2.0, 2.0]
  for (a, b) in [("Portal", "Adit"), ("Adit", "Sump"), ("Portal", "Sump")] {
    expect table.get(a, b) == -1.0
  }
}

test "a tunnel stays if either own entry would overflow" {
  var table =
    table_of(each_order(["A", "B"]), [("A", "A", 1.0), ("B", "B", 1e308), ("A", "B", 1e308)])
  (a, b) = each(("A", "B"), ("B", "A"))
  expect table.strike_out(a, b) fails :not_finite("B", "B")
  expect table.get("A", "A") == 1.0 and table.get("B", "B") == 1e308 and table.get(a, b) == 1e308

  table.set("A", "A", 1e308)
  expect table.strike_out(a, b) fails :not_finite(first, second) and first == a and second == a
}
