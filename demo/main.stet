// Adjusts the heights of a small mine by least squares, before and after it's extended.

import skyline { Table }

// A leveling run, which found `to` to be `rise` meters above `from`.
data Leg { from: Text, to: Text, rise: F64, meters: F64 }

const portal_height = 412.0

// A station that's held with weight w has a variance of 1 / w, which every other station inherits.
// So a fixed one has to outweigh any leg by far.
const fixed_weight = 1e12

const first_legs: List<Leg> = [
  Leg { from: "Portal", to: "Adit", rise: -1.204, meters: 120.0 },
  Leg { from: "Adit", to: "Junction", rise: -8.113, meters: 80.0 },
  Leg { from: "Junction", to: "Stope", rise: -12.450, meters: 150.0 },
  Leg { from: "Stope", to: "Winze", rise: -20.031, meters: 60.0 },
  Leg { from: "Winze", to: "Sump", rise: -3.377, meters: 90.0 },
]

const later_legs: List<Leg> = [
  Leg { from: "Sump", to: "Shaft", rise: 51.660, meters: 55.0 },
  Leg { from: "Shaft", to: "Portal", rise: -6.520, meters: 200.0 },
]

// Adds a leg to the normal equations. A longer leg is trusted less.
fn observe(edit table: Table, edit right_side: Map<Text, F64>, leg: Leg) {
  weight = 100.0 / leg.meters
  table.add(leg.from, leg.from, weight)
  table.add(leg.to, leg.to, weight)
  table.add(leg.from, leg.to, -weight)
  right_side.get_or_insert(leg.from, 0.0) -= weight * leg.rise
  right_side.get_or_insert(leg.to, 0.0) += weight * leg.rise
}

// A standard deviation is a multiple of that of a 100 m leg, whose weight is 1.
fn print_heights(take table: Table, right_side: Map<Text, F64>) {
  factors = table.factor()
  heights = factors.solve(right_side)

  // This uses the factors up, so it comes after solving.
  precisions = factors.precisions()
  for name, height in heights {
    deviation = precisions.variance(name).sqrt()
    Console.print(
      "  {name.pad_end(9)}{height.to_fixed(3)} m, standard deviation {deviation.to_fixed(3)}"
    )
  }
}

fn main() {
  stations: List<Text> = ["Adit", "Junction", "Portal", "Stope", "Sump", "Winze"]
  var table = Table.new(stations, first_legs.map(leg => (leg.from, leg.to)))

  // Legs only give differences, so one station has to be fixed.
  table.set("Portal", "Portal", fixed_weight)
  var right_side = Map<Text, F64>.of_pairs([("Portal", fixed_weight * portal_height)])
  for leg in first_legs { observe(edit table, edit right_side, leg) }
  Console.print("{stations.size} stations in {table.usage().bytes()} bytes")
  print_heights(copy table, right_side)

  table.add_station("Shaft")
  for leg in later_legs {
    growth = table.add_tunnel(leg.from, leg.to)
    change = "{growth.before.bytes()} to {growth.after.bytes()} bytes"
    Console.print("Tunnel from {leg.from} to {leg.to}: {growth.decision.name}, {change}")
    observe(edit table, edit right_side, leg)
  }

  print_heights(table, right_side)
}
