import skyline { Decision, Growth, Table }
import ./helpers { refusal_of }

fn summary(growth: Growth) -> (Decision, Int, Int) {
  (growth.decision, growth.before.bytes(), growth.after.bytes())
}

fn four_in_line() -> Table {
  var table = Table.new(["A", "B", "C", "D"], [("A", "B"), ("B", "C"), ("C", "D")])
  table.set("A", "B", 0.1)
  table
}

test "a list is widened for only if a row has to grow" {
  var table = four_in_line()
  expect summary(table.add_tunnels([])) == (:already_fits, 96, 96)
  expect summary(table.add_tunnels([("B", "A"), ("A", "B")])) == (:already_fits, 96, 96)
  expect summary(table.add_tunnels([("A", "C"), ("D", "B"), ("C", "A")])) == (:widened, 96, 112)
  expect table.get("A", "B") == 0.1
  for (a, b) in [("A", "C"), ("B", "D")] {
    expect table.get(a, b).bits() == 0
    table.set(a, b, 2.0)
    expect table.get(b, a) == 2.0
  }
}

test "a list is refused for its first bad pair, and none of it is added" {
  var table = four_in_line()
  (bad, problem) = each(
    ([("B", "B"), ("A", "Z")], skyline.Problem.tunnel_to_itself("B")),
    ([("A", "Z"), ("B", "B")], :unknown_station("Z")),
    ([("Y", "Z"), ("B", "B")], :unknown_station("Y")),
    ([("Z", "Z"), ("B", "B")], :unknown_station("Z")),
  )

  var tunnels: List<(Text, Text)> = [("A", "C")]
  for (a, b) in bad { tunnels.push((a, b)) }
  expect refusal_of(() => { _ = table.add_tunnels(tunnels) }) == problem
  expect table.usage().bytes() == 96
  expect table.set("A", "C", 1.0) fails :no_tunnel("A", "C")
}

test "a list renumbers the stations if that beats widening, and keeps every bit" {
  var table = Table.new(["A", "B", "C", "D", "E", "F"], [])
  table.set("A", "A", 0.1)
  table.set("D", "D", -0.0)
  expect summary(table.add_tunnels([("A", "D"), ("B", "E"), ("C", "F")])) == (:renumbered, 104, 128)
  expect table.get("A", "A").bits() == F64(0.1).bits() and table.get("D", "D").bits() == 1 << 63
}

// Widening would take 12.8 GB.
test "a spur off each of 40,000 stations goes in as one list" {
  names = List.filled_by(40_000, at => "S{at}")
  var table = Table.new(names, List.filled_by(names.size - 1, at => (names[at], names[at + 1])))
  for at in 0..names.size { table.add_station("P{at}") }
  growth = table.add_tunnels(List.filled_by(names.size, at => (names[at], "P{at}")))
  expect summary(growth) == (:renumbered, 1_600_000, 1_920_000)
}
