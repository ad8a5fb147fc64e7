// Reverse Cuthill-McKee ordering, which numbers linked stations close to one another.

import ./shape { Link, is_numbering }

// Returns a row for each station. It takes little more than linear time on a typical survey.
pub fn reverse_cuthill_mckee(stations: Size, links: [Link]) -> List<u32> {
  claim result.size == stations and is_numbering(result)

  invert_and_reverse(cuthill_mckee(stations, links), stations)
}

// Returns the stations in the order that the sweeps reached them.
fn cuthill_mckee(stations: Size, links: [Link]) -> List<u32> {
  graph = Graph.new(stations, links)
  var search = Search { order: [], is_seen: List.filled(stations, false) }
  search.order.reserve(stations)
  for station in 0..stations {
    if not search.is_seen[station] { search.number_part(graph, u32(station)) }
  }

  search.order
}

// Two stations in one row would overwrite each other's values, so this doesn't trust the search.
fn invert_and_reverse(order: [u32], stations: Size) -> List<u32> {
  claim result.size == stations and is_numbering(result)

  var row_of = List.filled(stations, u32(0))
  for position, station in order { row_of[station] = u32(stations - 1 - position) }
  for station, row in row_of {
    if order[stations - 1 - row] != station { panic("the search reaches each station once") }
  }

  row_of
}

// Station s's neighbors are neighbors[starts[s]..starts[s + 1]].
type Graph { starts: List<Size>, neighbors: List<u32> }

fn Graph.new(stations: Size, links: [Link]) -> Graph {
  var starts = List<Size>.filled(stations + 1, 0)
  for link in links {
    starts[link.a] += 1
    starts[link.b] += 1
  }

  // Each run is filled from its end, which leaves `starts` at its beginning.
  for station in 0..stations { starts[station + 1] += starts[station] }
  var neighbors = List.filled(2 * links.size, u32(0))
  for link in reverse links {
    starts[link.a] -= 1
    neighbors[starts[link.a]] = link.b
    starts[link.b] -= 1
    neighbors[starts[link.b]] = link.a
  }

  Graph { starts, neighbors }
}

fn Graph.neighbors_of(self, station: Int) -> [u32] {
  @neighbors[@starts[station]..@starts[station + 1]]
}

fn Graph.degree(self, station: Int) -> Int { @starts[station + 1] - @starts[station] }

// The stations that have been reached so far, in Cuthill-McKee order.
type Search { order: List<u32>, is_seen: List<Bool> }

// How many levels a sweep had, and where the last of them begins in the order.
data Sweep { depth: Int, last_level: Int }

// Numbers one connected part of the survey. Levels are narrowest when the sweep starts at a far
// end, so it starts again from where it finished for as long as that makes it deeper (George and
// Liu).
fn Search.number_part(edit self, graph: Graph, station: u32) {
  begin = @order.size
  var sweep = @sweep_from(graph, station), depth = 1
  while sweep.depth > depth {
    depth = sweep.depth
    far_end = @order[sweep.last_level..].min_by(each => graph.degree(each))
      else panic("a sweep's last level has a station")
    for each in @order[begin..] { @is_seen[each] = false }
    @order.truncate(begin)
    sweep = @sweep_from(graph, far_end)
  }
}

// Searches breadth first, taking each station's new neighbors from least linked to most.
fn Search.sweep_from(edit self, graph: Graph, root: u32) -> Sweep {
  var level = @order.size, depth = 1
  @order.push(root)
  @is_seen[root] = true
  loop {
    next_level = @order.size
    for at in level..next_level {
      found = @order.size
      for neighbor in graph.neighbors_of(@order[at]) {
        if @is_seen[neighbor] { continue }
        @is_seen[neighbor] = true
        @order.push(neighbor)
      }

      if @order.size - found > 1 { @order[found..].sort_by(each => graph.degree(each)) }
    }

    if @order.size == next_level { return Sweep { depth, last_level: level } }
    level = next_level
    depth += 1
  }
}
