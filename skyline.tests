// Making a table, and writing and reading its entries.

fn three_in_line() -> Table { Table.new(["A", "B", "C"], [("A", "B"), ("C", "B")]) }

// Stations named "0", "1" and so on, each joined to the next.
fn line_of(size: Int) -> Table {
  Table.new(List.filled_by(size, i => "{i}"), List.filled_by(size - 1, i => ("{i}", "{i + 1}")))
}

type Id = Int where 0 <= it < 12

test "an entry is the same from either end, and starts at zero" {
  var table = three_in_line()
  table.set("B", "A", -2.0)
  table.add("A", "B", 0.5)
  table.add("C", "C", 3.0)
  expect table.get("A", "B") == -1.5 and table.get("B", "A") == -1.5
  expect table.get("C", "C") == 3.0 and table.get("B", "C") == 0.0 and table.get("A", "C") == 0.0
  expect table.stations() == ["A", "B", "C"]
}

test "the bytes reported are the block's and the offset table's" {
  usage = three_in_line().usage()
  expect usage == Usage { block_bytes: 40, offset_bytes: 32 } and usage.bytes() == 72
  expect Table.new([], []).usage() == Usage { block_bytes: 0, offset_bytes: 8 }
}

test "a tunnel that's listed twice is one tunnel" {
  expect Table.new(["A", "B"], [("A", "B"), ("B", "A")]).tunnels.size == 1
}

test "a survey with a slip in it is refused" {
  expect Table.new(["A", "A"], []) fails :duplicate_station("A")
  expect Table.new(["A"], [("A", "a")]) fails :unknown_station("a")
  expect Table.new(["A"], [("A", "A")]) fails :tunnel_to_itself("A")
}

test "a pair with no tunnel can't be set, even where it has a slot" {
  var ring = Table.new(["A", "B", "C", "D"], [("A", "B"), ("B", "C"), ("C", "D"), ("D", "A")])
  expect ring.set("A", "C", 1.0) fails :no_tunnel("A", "C")
  expect ring.add("B", "D", 1.0) fails :no_tunnel("B", "D")
  expect ring.get("A", "Z") fails :unknown_station("Z")
}

test "only finite numbers are stored" {
  var table = three_in_line()
  table.set("A", "A", F64.max_value())
  expect table.set("A", "A", F64.nan()) fails :not_finite("A", "A")
  expect table.add("A", "A", F64.max_value()) fails :not_finite("A", "A")
  expect table.get("A", "A") == F64.max_value()
}

test "a new table is renumbered if that shrinks it" {
  table = Table.new(["A", "C", "D", "B"], [("A", "B"), ("B", "C"), ("C", "D")])
  expect table.usage().block_bytes == 8 * 7 and table.stations() == ["A", "C", "D", "B"]
}

test "a new table keeps the given order if renumbering only ties with it" {
  expect Table.new(["A", "B", "C"], [("A", "B")]).row_of == [0, 1, 2]
}
