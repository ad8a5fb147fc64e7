// Reverse Cuthill-McKee ordering, which numbers linked stations close to one another, and the rule
// for which stations have so many links that they're better kept out of it.

must not panic

import ./shape { Link, are_among, is_numbering, max_rows }

// Which station is given the last row. A far end makes the rows shortest, but the newest station
// leaves the face that's being dug beside the rows that new stations will get.
pub type Root = far_end | newest

// Returns a row for each station. It takes little more than linear time on a typical survey.
pub fn reverse_cuthill_mckee(stations: Size, links: [Link], root: Root = :far_end) -> List<u32> {
  require stations <= max_rows
  proved require are_among(links, stations)

  claim result.size == stations and is_numbering(result)
  claim terminates

  rows_from_last(cuthill_mckee(stations, links, root))
}

// With fewer links than this, no station is much-sighted.
const fewest_sightings = 16

// Returns whether each station is much-sighted, which is when it has more links than there are
// stations with even half as many. A sweep through such a station lengthens a row for each of its
// links, while numbering it last lengthens only its own. Counting its like keeps a survey with many
// busy stations from having a long row for each.
pub fn find_much_sighted(stations: Size, links: [Link]) -> List<Bool> {
  proved require are_among(links, stations)

  claim result.size == stations

  var counts = List<Size>.filled(stations, 0)
  for at, link in links {
    // A link has two ends, so no count can overflow.
    invariant every count in counts { count <= 2 * at }

    counts[link.a] += 1
    counts[link.b] += 1
  }

  busy = counts.filter(count => 2 * count >= fewest_sightings).sorted()
  counts.map(count => {
    count >= fewest_sightings
      and count > busy.size - busy.partition_point(other => 2 * other < count)
  })
}

// Returns a numbering in the same order, except that the marked stations come after all the others.
pub fn moved_last(row_of: [u32], is_marked: [Bool]) -> List<u32> {
  proved require is_marked.size == row_of.size <= max_rows

  claim result.size == row_of.size and is_numbering(result)

  // Adding the number of rows puts a marked station's row beyond every other.
  var order = List.filled_by(row_of.size, station => u32(station))
  order.sort_by_int(station => row_of[station] + if is_marked[station] { row_of.size } else { 0 })
  order.reverse()
  rows_from_last(order)
}

// Returns each station's row, given the stations from the last row to the first.
fn rows_from_last(order: [u32]) -> List<u32> {
  proved require order.size <= max_rows, is_numbering(order)
  proved require every station in 0..order.size {
    any each in order { each == station }
  }

  claim result.size == order.size and is_numbering(result)

  var row_of = List.filled(order.size, u32(0))
  for position, station in order { row_of[station] = u32(order.size - 1 - position) }

  row_of
}

// Returns the stations in the order that the sweeps reached them.
fn cuthill_mckee(stations: Size, links: [Link], root: Root) -> List<u32> {
  require stations <= max_rows
  proved require are_among(links, stations)

  claim result.size == stations and is_numbering(result)
  claim every station in 0..stations {
    any each in result { each == station }
  }

  graph = Graph.new(stations, links)
  var search = Search { order: [], is_seen: List.filled(stations, false) }
  search.order.reserve(stations)
  if root is :newest { search.number_newest_part(graph) }
  for station in 0..stations {
    // Every earlier station has been numbered, so by the end they all have.
    invariant every done in 0..station { search.is_seen[done] }

    // One pass is always enough, but this way no station's row depends on that.
    while not search.is_seen[station] {
      invariant every done in 0..station { search.is_seen[done] }
      decreases stations - search.order.size

      search.number_part(graph, u32(station))
    }
  }

  proof pigeonhole(range_list(0, stations), station => station, search.order.map(each => Int(each)))
  search.order
}

// Station s's neighbors are neighbors[starts[s]..starts[s + 1]].
type Graph { starts: List<Size>, neighbors: List<u32> }
  claim @starts.size > 0
  claim every station in 0..@stations() {
    @starts[station] <= @starts[station + 1] <= @neighbors.size
  }
  claim every neighbor in @neighbors { neighbor < @stations() }

fn Graph.new(stations: Size, links: [Link]) -> Graph {
  require stations <= max_rows
  proved require are_among(links, stations)

  claim result.stations() == stations

  var starts = List<Size>.filled(stations + 1, 0)
  for at, link in links {
    invariant every s in 0..=stations { starts[s] == ends_at(links[..at], s) }

    starts[link.a] += 1
    starts[link.b] += 1
  }

  // Each run is filled from its end, which leaves `starts` at its beginning.
  proof ends_add_up(links, 0)
  for station in 0..stations {
    invariant every s in 0..=stations {
      starts[s] == ends_at(links, s) + if s <= station { ends_below(links, s) } else { 0 }
    }

    proof ends_add_up(links, station)
    proof ends_add_up(links, station + 1)
    starts[station + 1] += starts[station]
  }

  var neighbors = List.filled(2 * links.size, u32(0))
  for at, link in reverse links {
    invariant every s in 0..=stations {
      starts[s] == ends_below(links, s) + ends_at(links[..at], s)
    }

    invariant every neighbor in neighbors { neighbor < stations }

    proof ends_add_up(links, link.a)
    proof ends_add_up(links, link.b)
    prove ends_at(links[..=at], link.a) == ends_at(links[..at], link.a) + 1 + Int(link.a == link.b)
    prove ends_at(links[..=at], link.b) == ends_at(links[..at], link.b) + 1 + Int(link.a == link.b)
    prove ends_at(links[..=at], link.a) <= ends_at(links, link.a)
    prove ends_at(links[..=at], link.b) <= ends_at(links, link.b)
    prove starts[link.a] <= neighbors.size and starts[link.b] <= neighbors.size
    starts[link.a] -= 1
    neighbors[starts[link.a]] = link.b
    starts[link.b] -= 1
    neighbors[starts[link.b]] = link.a
  }

  prove every s in 0..stations { starts[s] <= starts[s + 1] <= neighbors.size } by {
    ends_add_up(links, s)
  }

  Graph { starts, neighbors }
}

fn Graph.stations(self) -> Int { @starts.size - 1 }

fn Graph.neighbors_of(self, station: Int) -> [u32] {
  proved require 0 <= station < @stations()

  @neighbors[@starts[station]..@starts[station + 1]]
}

fn Graph.degree(self, station: Int) -> Int {
  proved require 0 <= station < @stations()

  @starts[station + 1] - @starts[station]
}

// The stations that have been reached so far, in Cuthill-McKee order.
type Search { order: List<u32>, is_seen: List<Bool> }
  claim @order.size <= @is_seen.size and @order.all_distinct(each => each)
  claim every each in @order { each < @is_seen.size and @is_seen[each] }
  claim every station, is_seen in @is_seen {
    not is_seen or any each in @order { each == station }
  }

// How many levels a sweep had, and where the last of them begins in the order.
data Sweep { depth: Int, last_level: Int }

// Numbers one connected part of the survey. Levels are narrowest when the sweep starts at a far
// end, so it starts again from where it finished for as long as that makes it deeper (George and
// Liu).
fn Search.number_part(edit self, graph: Graph, station: u32) {
  proved require station < graph.stations() == @is_seen.size, not @is_seen[station]

  claim @goes_on_from(old self) and @order.size > old @order.size

  begin = @order.size
  var sweep = @sweep_from(graph, station), depth = 1
  while sweep.depth > depth {
    invariant @goes_on_from(old self) and begin <= sweep.last_level < @order.size
    decreases @is_seen.size - depth

    depth = sweep.depth
    far_end = @order[sweep.last_level..].min_by(each => graph.degree(each))
      else panic("a sweep's last level has a station")
    @forget_from(begin)
    sweep = @sweep_from(graph, far_end)
  }
}

// Numbers the newest stations that have no links yet, and then sweeps from the newest that has.
fn Search.number_newest_part(edit self, graph: Graph) {
  proved require graph.stations() == @is_seen.size <= max_rows

  claim @is_seen.size == old @is_seen.size

  for station in reverse 0..graph.stations() {
    if not @is_seen[station] and @sweep_from(graph, u32(station)).depth > 1 { return }
  }
}

// Searches breadth first.
fn Search.sweep_from(edit self, graph: Graph, root: u32) -> Sweep {
  proved require root < graph.stations() == @is_seen.size, not @is_seen[root]

  claim @goes_on_from(old self) and old @order.size <= result.last_level < @order.size
  claim result.depth <= @is_seen.size

  var level = @order.size, depth = 1
  @reach(root)
  loop {
    invariant @goes_on_from(old self) and old @order.size <= level < @order.size
    invariant 1 <= depth <= level + 1
    decreases @is_seen.size - level

    next_level = @order.size
    for at in level..next_level { @reach_neighbors(graph, @order[at]) }

    if @order.size == next_level { return Sweep { depth, last_level: level } }
    level = next_level
    depth += 1
  }
}

// Takes a station's new neighbors, from least linked to most.
inline fn Search.reach_neighbors(edit self, graph: Graph, station: u32) {
  proved require station < graph.stations() == @is_seen.size

  claim @goes_on_from(old self)

  found = @order.size
  for neighbor in graph.neighbors_of(station) {
    if not @is_seen[neighbor] { @reach(neighbor) }
  }

  spec unsorted = @order
  if @order.size - found > 1 { @order[found..].sort_by(each => graph.degree(each)) }
  prove is_permutation(@order, unsorted)
}

inline fn Search.reach(edit self, station: u32) {
  proved require station < @is_seen.size, not @is_seen[station]

  claim @order == old @order + [station] and @is_seen.size == old @is_seen.size

  @order.push(station)
  @is_seen[station] = true
  proof pigeonhole_in_range(@order, each => Int(each), 0, @is_seen.size)
}

fn Search.forget_from(edit self, begin: Size) {
  proved require begin <= @order.size

  claim @order == (old @order)[..begin] and @is_seen.size == old @is_seen.size
  claim every each in (old @order)[begin..] { not @is_seen[each] }

  for each in @order[begin..] { @is_seen[each] = false }
  @order.truncate(begin)
}

// Whether this is an earlier search, perhaps with more stations after those that it had.
spec fn Search.goes_on_from(self, earlier: Search) -> Bool {
  @is_seen.size == earlier.is_seen.size and earlier.order.is_prefix_of(@order)
}

spec fn ends_at(links: [Link], station: Int) -> Int {
  links.count(link => link.a == station) + links.count(link => link.b == station)
}

spec fn ends_below(links: [Link], station: Int) -> Int {
  links.count(link => link.a < station) + links.count(link => link.b < station)
}

proof fn ends_add_up(links: [Link], station: Int) {
  claim ends_below(links, 0) == 0
  claim ends_below(links, station + 1) == ends_below(links, station) + ends_at(links, station)
  claim ends_below(links, station + 1) <= 2 * links.size
}
