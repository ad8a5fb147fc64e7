// So many slots that no widening here comes near to doubling them.
const huge_block = 1_000_000_000

// Adds tunnels that are all distant, and returns the number of each one that got a try.
fn tries_among(edit pace: Pace, first: Size, last: Size) -> List<Int> {
  var tried = List<Int>()
  for tunnels in first..=last {
    if pace.is_worth_trying(1000, huge_block, 8000) {
      pace.note_try(tunnels)
      tried.push(tunnels)
    }

    pace.note_tunnel(tunnels)
  }

  tried
}

test "a tunnel is distant from an eighth of the stations, rounded down" {
  stations = each(800, 807)
  expect Pace.new().is_worth_trying(100, huge_block, stations)
  expect not Pace.new().is_worth_trying(99, huge_block, stations)
}

test "after 16 tries, there's one more each time that the tunnels grow by an eighth" {
  var pace = Pace.new()
  expect tries_among(edit pace, 8000, 8500) == List.filled_by(16, at => 8000 + at)
  expect tries_among(edit pace, 8501, 16_000) == [9002, 10_128, 11_394, 12_819, 14_422]
}

test "a quiet spell earns back the 16 tries, and no more" {
  var pace = Pace.new()
  _ = tries_among(edit pace, 100, 200)
  for tunnels in 201..8000 { pace.note_tunnel(tunnels) }
  expect tries_among(edit pace, 8000, 8500).size == 16
}

test "a widening that would double the block gets a try, even with none left" {
  var pace = Pace.new()
  for _ in 0..each(0, 16) { pace.note_try(500) }

  // The block had 1,000 slots at the last try.
  pace.note_widening(990)
  expect pace.is_worth_trying(10, 1990, 8000) and not pace.is_worth_trying(9, 1990, 8000)

  pace.note_try(500)
  expect not pace.is_worth_trying(10, 1990, 8000)
}

test "only a try that's made with none left numbers the newest station last" {
  var pace = Pace.new()
  for _ in 0..16 {
    expect pace.root() == :far_end
    pace.note_try(800)
  }

  expect pace.root() == :newest
  pace.note_tunnel(901)
  expect pace.root() == :far_end
}
