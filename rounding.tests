import math

test "what a sum loses is found exactly" (a: F64, b: F64) {
  if (a + b).is_finite() { expect lost_in_sum(a, b) == math.exact_sum([a, b, -(a + b)]) }
}

test "a station has a rounding for itself and each tunnel, unless adding has lost more" {
  links = [Link { a: 0, b: 1 }, Link { a: 1, b: 2 }]
  diagonals = [4.0, 16.0, 1.0]
  var losses = Losses.new(3, 2)
  expect losses.roundings(diagonals, links) == [2.0, 3.0, 2.0]

  // A tunnel's loss is measured against both of its ends, and counts for both.
  losses.note_sum(:tunnel(0), 1e6, -80.0 * F64.epsilon())
  losses.note_sum(:station(1), -32.0 * F64.epsilon(), 1e6)
  losses.note_sum(:station(2), 1e6, F64.epsilon())
  expect losses.roundings(diagonals, links) == [10.0, 12.0, 2.0]

  losses.note_set(:tunnel(0), -1.0)
  expect losses.roundings(diagonals, links) == [2.0, 3.0, 2.0]
}

test "losses in opposite directions make up for one another" {
  var losses = Losses.new(1, 0)
  for amount in [1e-12, -1e-12] { losses.note_sum(:station(0), 1e6, amount) }
  expect losses.roundings([1.0], []) == [1.0]
}

test "a tunnel that's removed leaves its loss to its stations, and the others keep theirs" {
  var losses = Losses.new(4, 3)
  for at in 0..3 { losses.note_sum(:tunnel(at), 1e20, F64(at + 1)) }
  losses.note_sum(:station(1), 1e20, -1.0)
  losses.note_strike(0, 0.0, [1, 3].map(id => StruckEnd { id, own: 1.0, tunnels: 1 }))
  expect losses.by_station.map(tally => tally.lost) == [0.0, 0.0, 0.0, 1.0]
  expect losses.by_tunnel.map(tally => tally.lost) == [2.0, 3.0]
}

// Strikes out a tunnel at the only station.
fn strike(edit losses: Losses, tunnels: Size, own: F64, value: F64, set_to: F64 = 0.0) {
  losses.add_tunnel()
  losses.note_set(:tunnel(0), set_to)
  losses.note_strike(0, value, [StruckEnd { id: 0, own, tunnels }])
}

test "a station keeps the error that it was taken to have before a strike, until it's set" {
  var losses = Losses.new(1, 0)
  strike(edit losses, 2, 1000.0, -990.0)
  expect losses.roundings([10.0], []) == [300.0]
  strike(edit losses, 1, 10.0, -6.0)
  expect losses.roundings([4.0], []) == [750.0]
  losses.note_set(:station(0), 4.0)
  expect losses.roundings([4.0], []) == [1.0]
}

test "an entry keeps the errors of the value that it was set to, until it's set again" {
  links = [Link { a: 0, b: 1 }]
  var losses = Losses.new(2, 1)
  losses.note_set(:station(0), 1000.0)
  losses.note_sum(:station(0), 1000.0, -996.0)
  expect losses.roundings([4.0, 16.0], links) == [500.0, 2.0]

  // A tunnel's are measured against both of its ends, and count for both.
  losses.note_set(:tunnel(0), -800.0)
  losses.note_sum(:tunnel(0), -800.0, 799.0)
  expect losses.roundings([4.0, 16.0], links) == [500.0, 200.0]

  losses.note_set(:station(0), 4.0)
  losses.note_set(:tunnel(0), -1.0)
  expect losses.roundings([4.0, 16.0], links) == [2.0, 2.0]
}

test "the errors of a value that was set outlast a strike, and those of tunnels add up" {
  var losses = Losses.new(1, 0)
  losses.note_set(:station(0), 1000.0)
  losses.note_sum(:station(0), 1000.0, -990.0)
  strike(edit losses, 2, 10.0, 0.0)
  expect losses.roundings([10.0], []) == [300.0]
  for _ in 0..2 { strike(edit losses, 1, 10.0, 0.0, set_to: -500.0) }
  expect losses.roundings([10.0], []) == [400.0]
}

test "a tunnel that comes later adds to what's assumed, but not to what was inherited" {
  links = [Link { a: 0, b: 1 }]
  var struck = Losses.new(2, 0), added_out = Losses.new(2, 0)
  strike(edit struck, 1, 500.0, -490.0)
  added_out.note_set(:station(0), 1000.0)
  added_out.note_sum(:station(0), 1000.0, -990.0)
  expect struck.roundings([10.0, 1.0], [])[0] == 100.0
  expect added_out.roundings([10.0, 1.0], [])[0] == 100.0

  struck.add_tunnel()
  added_out.add_tunnel()
  expect struck.roundings([10.0, 1.0], links)[0] == 100.0
  expect added_out.roundings([10.0, 1.0], links)[0] == 200.0
}
