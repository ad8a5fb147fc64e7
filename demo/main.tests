import system { FakeLog, FakeStdout }

// The loop misses by 35 mm, which is shared among its 755 m of legs by their lengths. A station
// that's x hundred meters along has a variance of x, and then of x (7.55 - x) / 7.55.
test "closing the loop spreads its error over every leg" {
  var stdout = FakeStdout.new()
  code = with Console = edit stdout, Log = FakeLog.new() { main() }
  expect code == 0
  expect stdout.out.utf8_lossy().trim_end() == """
    6 stations in 144 bytes
      Adit     410.796 m, standard deviation 1.095
      Junction 402.683 m, standard deviation 1.414
      Portal   412.000 m, standard deviation 0.000
      Stope    390.233 m, standard deviation 1.871
      Sump     366.825 m, standard deviation 2.236
      Winze    370.202 m, standard deviation 2.025
    Tunnel from Sump to Shaft: renumbered, 160 to 168 bytes
    Tunnel from Shaft to Portal: widened, 168 to 208 bytes
      Adit     410.802 m, standard deviation 1.005
      Junction 402.692 m, standard deviation 1.213
      Portal   412.000 m, standard deviation 0.000
      Stope    390.249 m, standard deviation 1.370
      Sump     366.848 m, standard deviation 1.300
      Winze    370.221 m, standard deviation 1.369
      Shaft    418.511 m, standard deviation 1.213
    """
}
