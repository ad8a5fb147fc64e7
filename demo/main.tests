import system { FakeLog, FakeStdout }

// The loop misses by 35 mm, which is shared among its 755 m of legs by their lengths.
test "closing the loop spreads its error over every leg" {
  var stdout = FakeStdout.new()
  code = with Console = edit stdout, Log = FakeLog.new() { main() }
  expect code == 0
  expect stdout.out.utf8_lossy().trim_end() == """
    6 stations in 144 bytes
      Adit     410.796 m
      Junction 402.683 m
      Portal   412.000 m
      Stope    390.233 m
      Sump     366.825 m
      Winze    370.202 m
    Tunnel from Sump to Shaft: renumbered, 160 to 168 bytes
    Tunnel from Shaft to Portal: widened, 168 to 208 bytes
      Adit     410.802 m
      Junction 402.692 m
      Portal   412.000 m
      Stope    390.249 m
      Sump     366.848 m
      Winze    370.221 m
      Shaft    418.511 m
    """
}
