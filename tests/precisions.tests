import skyline { Precisions, Table }

// An entry for a station if its two names are the same, and otherwise for a tunnel.
type Entry = (Text, Text, F64)

fn table_of(stations: [Text], entries: [Entry]) -> Table {
  tunnels = entries.filter(((a, b, _)) => a != b).map(((a, b, _)) => (a, b))
  var table = Table.new(stations, tunnels)
  for (a, b, value) in entries { table.set(a, b, value) }
  table
}

// Runs the test once for each order of the stations.
fn each_order(stations: [Text]) -> List<Text> {
  var order = List<Text>()
  for name in stations { order.insert(each(0..=order.size), name) }
  order
}

fn is_right(figure: F64, expected: F64) -> Bool { figure.is_near(expected, 1e-9 * expected.abs()) }

fn expect_variances(precisions: Precisions, expected: [F64]) {
  listed = precisions.variances()
  expect listed.size == expected.size
  for at, name in precisions.stations() {
    expect is_right(listed[at], expected[at]) and precisions.variance(name) == listed[at]
  }
}

fn line() -> Table {
  table_of(
    ["Portal", "Adit", "Sump"],
    [
      ("Portal", "Portal", 2.0),
      ("Adit", "Adit", 2.0),
      ("Sump", "Sump", 1.0),
      ("Portal", "Adit", -1.0),
      ("Adit", "Sump", -1.0),
    ],
  )
}

test "each leg of a line adds to the variance" {
  precisions = line().factor().precisions()
  expect_variances(precisions, [1.0, 2.0, 3.0])
  expect precisions.variance("Stope") fails :unknown_station("Stope")
  expect precisions.usage().bytes() == 72
}

test "factors still solve once a copy has given the precisions" {
  factors = line().factor()
  expect (copy factors).precisions().usage() == factors.usage()
  answers = factors.solve(Map.of_pairs([("Sump", 1.0)]))
  expect is_right(answers["Portal"], 1.0) and is_right(answers["Adit"], 2.0)
  expect is_right(answers["Sump"], 3.0)
}

test "an empty table has no precisions" {
  precisions = Table.new([], []).factor().precisions()
  expect precisions.variances().is_empty()
}

test "an overflow is named where it began, in any order" {
  table = table_of(each_order(["A", "B", "C"]), [
    ("A", "A", 1e-300),
    ("B", "B", 1e-300),
    ("C", "C", 1.0),
    ("A", "B", -9.999999999e-301),
  ])

  factors = table.factor()
  expect factors.precisions() fails :overflow("A") | :overflow("B")
}
