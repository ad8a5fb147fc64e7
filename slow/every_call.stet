// Makes every public call. A release proves the claims behind just the calls that a program makes,
// so release.sh releases this one.

import skyline { Table }

fn main() {
  var table = Table.new(["Portal", "Adit"], [("Portal", "Adit")])
  table.add_station("Sump")
  _ = table.add_tunnel("Adit", "Sump")
  _ = table.add_tunnels([("Portal", "Sump")])
  _ = table.strike_out("Portal", "Sump")
  table.renumber()
  for name in table.stations() { table.set(name, name, 2.0) }
  table.add("Portal", "Adit", -1.0)
  Console.print("{table.get("Portal", "Adit")} in {table.usage().bytes()} bytes")

  factors = table.factor()
  var values = [1.0, 1.0, 2.0]
  factors.solve_in_order(edit values)
  Console.print("{factors.stations()} in {factors.usage().bytes()} bytes: {values}")
  Console.print("{factors.solve(Map.of_pairs([("Sump", 2.0)]))}")

  precisions = factors.precisions()
  Console.print("{precisions.stations()} in {precisions.usage().bytes()} bytes")
  Console.print("{precisions.variance("Sump")} among {precisions.variances()}")
  Console.print("{precisions.covariance("Portal", "Adit")}")
  Console.print("{precisions.variance_of_difference("Portal", "Adit")}")
  Console.print("{precisions.tunnels().size} tunnels")
}
