import system { FakeLog, FakeStdout }

fn printed() -> Text {
  var stdout = FakeStdout.new()
  code = with Console = edit stdout, Log = FakeLog.new() { main() }
  expect code == 0
  stdout.out.utf8_lossy()
}

// The loop misses by 35 mm, which is shared among its 755 m of legs by their lengths.
test "closing the loop spreads its error over every leg" {
  expect printed().trim_end() == """
    6 stations in 144 bytes
      Adit     410.796 m, standard deviation 1.095
      Junction 402.683 m, standard deviation 1.414
      Portal   412.000 m, standard deviation 0.000
      Stope    390.233 m, standard deviation 1.871
      Sump     366.825 m, standard deviation 2.236
      Winze    370.202 m, standard deviation 2.025
    Tunnel from Sump to Shaft: renumbered, 160 to 168 bytes
    Tunnel from Shaft to Portal: widened, 168 to 208 bytes
      Adit     410.802 m, standard deviation 1.005
      Junction 402.692 m, standard deviation 1.213
      Portal   412.000 m, standard deviation 0.000
      Stope    390.249 m, standard deviation 1.370
      Sump     366.848 m, standard deviation 1.300
      Winze    370.221 m, standard deviation 1.369
      Shaft    418.511 m, standard deviation 1.213
    """
}

// A station that's x hundred meters along the legs has a variance of x, or in a loop whose length
// is l, of x (l - x) / l. The first leg starts at the fixed station.
test "every standard deviation is what the legs from the fixed station give" {
  is_closed = each(false, true)
  legs = if is_closed { first_legs + later_legs } else { first_legs }
  length = legs.sum(leg => leg.meters) / 100.0
  output = printed()
  var along = 0.0
  for leg in legs {
    along += leg.meters / 100.0
    expect_deviation(
      output,
      leg.to,
      is_closed,
      if is_closed { along * (length - along) / length } else { along },
    )
  }

  expect_deviation(output, legs[0].from, is_closed, 0.0)
}

fn expect_deviation(output: Str, name: Str, is_closed: Bool, variance: F64) {
  lines = output.lines().filter(line => line.starts_with("  {name} "))
  line = lines[if is_closed { lines.size - 1 } else { 0 }]
  expect line.ends_with("standard deviation {variance.abs().sqrt().to_fixed(3)}")
}
