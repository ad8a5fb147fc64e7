// A room-and-pillar grid, for the scripts here and for the tests. It isn't a .tests file, since a
// script can't import one.
//
// Stations go by their position, and are counted across the width, one line after another.

// Returns the earlier stations that one is joined to: the one before it in its line, and the one
// beside it in the line before.
pub fn earlier_neighbors(at: Int, width: Int) -> List<Int> {
  var earlier = List<Int>()
  if at % width > 0 { earlier.push(at - 1) }
  if at >= width { earlier.push(at - width) }
  earlier
}

// Returns each tunnel among this many stations, with its earlier station first.
pub fn tunnels(stations: Int, width: Int) -> List<(Int, Int)> {
  var pairs = List<(Int, Int)>()
  for at in 0..stations {
    for earlier in earlier_neighbors(at, width) { pairs.push((earlier, at)) }
  }

  pairs
}

pub fn named_tunnels(names: [Text], width: Int) -> List<(Text, Text)> {
  tunnels(names.size, width).map(((a, b)) => (names[a], names[b]))
}
