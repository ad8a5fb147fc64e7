// Builds small tables from their entries or legs, and checks their figures and refusals.

import skyline { Precisions, Problem, Table, TunnelPrecision }

// How many stations a drawn survey has.
pub type Stations = Int where 1 <= it <= 60

// An entry for a station if its two names are the same, and otherwise for a tunnel.
pub type Entry = (Text, Text, F64)

pub fn table_of(stations: [Text], entries: [Entry]) -> Table {
  tunnels = entries.filter(((a, b, _)) => a != b).map(((a, b, _)) => (a, b))
  var table = Table.new(stations, tunnels)
  for (a, b, value) in entries { table.set(a, b, value) }
  table
}

// Two stations, A and B, with the same own entry.
pub fn pair(own: F64, shared: F64) -> Table {
  table_of(["A", "B"], [("A", "A", own), ("B", "B", own), ("A", "B", shared)])
}

// A negative weight takes a leg out again.
pub fn add_leg(edit table: Table, a: Str, b: Str, weight: F64) {
  _ = table.add_tunnel(a, b)
  table.add(a, a, weight)
  table.add(b, b, weight)
  table.add(a, b, -weight)
}

// Runs the test once for each order of the stations.
pub fn each_order(stations: [Text]) -> List<Text> {
  var order = List<Text>()
  for name in stations { order.insert(each(0..=order.size), name) }
  order
}

// Returns the problem that a call is refused with, or none if it's accepted.
pub fn refusal_of(call: fn() fails Problem) -> Problem? {
  call() catch problem { return problem }
  none
}

pub fn is_right(figure: F64, expected: F64) -> Bool {
  figure.is_near(expected, 1e-9 * expected.abs())
}

pub fn expect_variances(precisions: Precisions, expected: [F64]) {
  listed = precisions.variances()
  expect listed.size == expected.size
  for at, name in precisions.stations() {
    expect is_right(listed[at], expected[at]) and precisions.variance(name) == listed[at]
  }
}

// Each item has a tunnel's names, its covariance and its variance of the difference.
pub fn expect_tunnels(precisions: Precisions, expected: [(Text, Text, F64, F64)]) {
  listed = precisions.tunnels()
  expect listed.size == expected.size
  for at, (a, b, covariance, difference) in expected {
    expect_pair(precisions, a, b, covariance, difference)
    expect listed[at] == TunnelPrecision {
      a,
      b,
      covariance: precisions.covariance(a, b),
      variance_of_difference: precisions.variance_of_difference(a, b),
    }
  }
}

pub fn expect_pair(precisions: Precisions, a: Str, b: Str, covariance: F64, difference: F64) {
  for (from, to) in [(a, b), (b, a)] {
    expect is_right(precisions.covariance(from, to), covariance)
    expect is_right(precisions.variance_of_difference(from, to), difference)
  }
}
