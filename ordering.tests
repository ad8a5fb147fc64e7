import random
import ./shape { Shape }
import ./test/grid

fn links_of(pairs: [(u32, u32)]) -> List<Link> { pairs.map(((a, b)) => Link { a, b }) }

fn slots_after_ordering(stations: Size, links: [Link]) -> Int {
  Shape.covering(reverse_cuthill_mckee(stations, links), links).slots()
}

test "neighbors go from least linked to most, and the whole order is reversed" {
  // The first sweep ends at 5. The one from there is no deeper, so it stands: 5 4 1, then 3 before
  // 2, and then 0 and 6.
  links = links_of([(0, 2), (2, 6), (2, 1), (1, 4), (1, 3), (4, 5)])
  expect reverse_cuthill_mckee(7, links) == [1, 4, 2, 3, 5, 6, 0]
}

test "a sweep starts again from the least linked station of the last level" {
  // The first sweep ends with 2, 3 and 4, and only 4 has just one link. The sweep from there is no
  // deeper, so it stands: 4 1 0 2 3.
  links = links_of([(0, 1), (1, 2), (1, 3), (2, 3), (1, 4)])
  expect reverse_cuthill_mckee(5, links) == [2, 3, 1, 0, 4]
}

test "the newest stations can be numbered last, wherever they're joined on" {
  // 6 has no links yet, and 5 is a spur off the middle of a line.
  links = links_of([(0, 1), (1, 2), (2, 3), (3, 4), (2, 5)])
  expect reverse_cuthill_mckee(7, links, :newest) == [1, 3, 4, 2, 0, 5, 6]
}

test "a shuffled line of stations gets two slots a row" (seed: u16) {
  var ids = List.filled_by(50, id => u32(id)), rng = random.new(seed)
  rng.shuffle(edit ids)
  expect slots_after_ordering(50, List.filled_by(49, i => Link { a: ids[i], b: ids[i + 1] })) == 99
}

test "a junction comes after its branches, so that only its own row is long" {
  expect slots_after_ordering(41, List.filled_by(40, i => Link { a: 0, b: u32(i + 1) })) == 81
}

test "a shuffled grid gets rows about as long as its short side" (seed: u16) {
  var ids = List.filled_by(5 * 30, id => u32(id)), rng = random.new(seed)
  rng.shuffle(edit ids)
  links = grid.tunnels(ids.size, 5).map(((earlier, at)) => Link { a: ids[at], b: ids[earlier] })

  // The levels are diagonals of 5 stations, and a link reaches back 4 to 6 places.
  expect slots_after_ordering(ids.size, links) <= 7 * ids.size
}

type Id = u32 where it < 12

test "each station gets a row of its own, however the survey is split up" (pairs: List<(Id, Id)>) {
  row_of = reverse_cuthill_mckee(12, pairs.map(((a, b)) => Link { a, b }), each(Root.all))
  expect row_of.sorted() == List.filled_by(12, row => u32(row))
}

expect reverse_cuthill_mckee(0, []).is_empty()

// Gives each of the first stations this many links, to stations that have no other.
fn much_sighted_among(counts: [Int]) -> List<Bool> {
  var links = List<Link>()
  for station, count in counts {
    for _ in 0..count {
      links.push(Link { a: u32(station), b: u32(counts.size + links.size) })
    }
  }

  found = find_much_sighted(counts.size + links.size, links)
  expect not found[counts.size..].has(true)
  copy found[..counts.size]
}

test "a much-sighted station has 16 links or more" {
  expect much_sighted_among([15, 16, 500]) == [false, true, true]
}

test "a much-sighted station has more links than there are stations with half as many" {
  expect much_sighted_among([16] + List.filled(14, 8))[0]
  expect not much_sighted_among([16] + List.filled(15, 8))[0]
  expect much_sighted_among([17] + List.filled(100, 8))[0]
  expect much_sighted_among([41] + List.filled(100, 20)) == [true] + List.filled(100, false)
}

test "stations that are moved last keep their order, and so do the others" {
  expect moved_last([3, 1, 4, 0, 2], [false, true, false, true, false]) == [1, 4, 2, 3, 0]
}
