// Stores a survey's symmetric equations as variable-length rows in one block, and solves in place.
//
// Each station has an equation. An entry off the diagonal can only be set where a tunnel joins two
// stations. Callers name their stations, and never see which rows those were given.

pub module

part definitions, factors, growing, precisions, striking

must not panic
must terminate

import ./block { Block, Factored, is_linked }
import ./equations { Unmet }
import ./layout { Layout, is_layout, try_renumbering }
import ./ldl { Overflow, Singular }
import ./pace { Pace }
import ./rounding { Entry, Losses, StruckEnd }
import ./shape {
  Link, Shape, are_among, fill_has_a_slot, is_filled, is_needed, is_numbering, length_needed,
  link_of, lower, max_rows, slots_add_up, tight_is_smallest,
}

pub type Problem =
  | unknown_station(Text)
  | duplicate_station(Text)
  | too_many_stations
  | tunnel_to_itself(Text)
  | no_tunnel(Text, Text)
  | not_finite(Text, Text)
  | not_positive_definite(Text)
  | right_side_not_finite(Text)
  | overflow(Text)
  | too_far_apart(Text)

Problem is Shown {
  fn text(self) -> Text {
    match self {
      :unknown_station(name) => "there's no station {name}"
      :duplicate_station(name) => "there's already a station {name}"
      :too_many_stations => "a table can't have more than {max_stations} stations"
      :tunnel_to_itself(name) => "a tunnel can't join {name} to itself"
      :no_tunnel(a, b) => "no tunnel joins {a} and {b}"
      :not_finite(a, b) => "the entry for {a} and {b} wouldn't be a finite number"
      :not_positive_definite(name) =>
        "the equations aren't positive definite at {name}, or are singular to within max_condition"
      :right_side_not_finite(name) => "the right side for {name} isn't a finite number"
      :overflow(name) => "solving for {name} overflowed"
      :too_far_apart(name) => "the entries are too far apart to satisfy the equation for {name}"
    }
  }
}

const max_stations = max_rows

// The memory that the rows take up. It leaves out what else is kept for each station and tunnel.
pub data Usage { block_bytes: Size, offset_bytes: Size }

pub fn Usage.bytes(self) -> Int { @block_bytes + @offset_bytes }

// A survey's equations, before they're solved.
pub type Table {
  // A station's id is its position here, which never changes.
  names: Set<Text>,
  // Each has its lower id first.
  tunnels: Set<Link>,
  row_of: List<u32>,
  block: Block,
  losses: Losses,
  pace: Pace = Pace.new(),
}
  claim @row_of.size == @names.size and is_layout(@row_of, @block.shape, @tunnels.keys())
  claim every link in @tunnels.keys() { link.a < link.b }
  claim @losses.by_station.size == @names.size and @losses.by_tunnel.size == @tunnels.size
  claim @pace.widened_by <= @block.shape.slots()
  // Only stations and tunnels have values, so a renumbering that carries those over loses nothing.
  claim @block.is_zero_outside(@row_of, @tunnels.keys())

// Reserves a table of zeros, with the stations renumbered if that needs a smaller block than their
// given order. A tunnel may be listed more than once, and from either end.
pub fn Table.new(stations: [Text], tunnels: [(Text, Text)]) -> Table fails Problem {
  claim succeeds == is_sound_survey(stations, tunnels)
  claim if succeeds { result.stations() == stations }

  // The block is no larger than any that would do for the given order, and it's smaller than all
  // of those if the stations were renumbered.
  claim if succeeds {
    every given: Shape {
      if suits_given_order(given, stations, tunnels) {
        result.usage().block_bytes < 8 * given.slots()
          or (result.usage().block_bytes == 8 * given.slots() and result.is_in_given_order())
      }
    }
  }

  claim if succeeds {
    every a: Text {
      every b: Text {
        result.is_writable(a, b) == ((a == b and stations.has(a)) or is_listed(tunnels, a, b))
      }
    }
  }

  claim if succeeds {
    every a: Text {
      every b: Text { identical(result.entry(a, b), 0.0) }
    }
  }

  claim if succeeds { result.is_no_larger_than_if_renumbered() }

  names = names_of(stations)
  links = links_of(names, tunnels)

  link_list = links.keys()
  given = Layout.as_given(names.size, link_list)
  prove every other: Shape {
    if suits_given_order(other, stations, tunnels) { given.shape.slots() <= other.slots() }
  } by {
    prove every link in link_list { other.covers(given.row_of, link) }
    tight_is_smallest(given.shape, other, given.row_of, link_list)
  }

  Layout { row_of, shape } = given.or_smaller(Layout.proposed(names.size, link_list))
  losses = Losses.new(names.size, links.size)
  Table { names, tunnels: links, row_of, block: Block.new(shape), losses }
}

fn names_of(stations: [Text]) -> Set<Text> fails Problem {
  claim succeeds == (stations.size <= max_stations and stations.all_distinct(name => name))
  claim if succeeds { result.keys() == stations }

  if stations.size > max_stations { fail :too_many_stations }
  var names = Set<Text>()
  names.reserve(stations.size)
  for at, name in stations {
    invariant names.keys() == stations[..at]

    if not names.add(name) { fail :duplicate_station(name) }
  }

  names
}

fn links_of(names: Set<Text>, tunnels: [(Text, Text)]) -> Set<Link> fails Problem {
  claim succeeds == are_sound_tunnels(names, tunnels)
  claim if fails problem { is_first_refusal(names, tunnels, problem) }
  claim if succeeds {
    every link in result.keys() {
      link.a < link.b < names.size
        and is_listed(tunnels, names.key_at(link.a), names.key_at(link.b))
    }
  }

  claim if succeeds {
    every (a, b) in tunnels {
      is_linked(result.keys(), names.position(a) else -1, names.position(b) else -1)
    }
  }

  var links = Set<Link>()
  links.reserve(tunnels.size)
  for (a, b) in tunnels {
    invariant every link in links.keys() {
      link.a < link.b < names.size
        and is_listed(tunnels, names.key_at(link.a), names.key_at(link.b))
    }

    links.add(tunnel_between(names, a, b))
  }

  links
}

// Returns the stations' names, in the order that they were given.
pub fn Table.stations(self) -> List<Text> { @names.keys() }

pub fn Table.usage(self) -> Usage {
  // That's an F64 for each entry of each row, and a Size for each row's start and the last one's
  // end.
  claim result.block_bytes == 8 * range_list(0, @names.size).sum(row => @block.shape.length(row))
  claim result.offset_bytes == 8 * (@names.size + 1)

  proof slots_add_up(@block.shape, @names.size)
  usage_of(@block.shape)
}

// Returns the entry for two stations, in either order. It's zero unless it was set.
pub fn Table.get(self, a: Str, b: Str) -> F64 fails Problem {
  claim succeeds == (@names.has(a) and @names.has(b))
  claim if succeeds { identical(result, @entry(a, b)) }

  (row, column) = lower(@row_of[id_of(@names, a)], @row_of[id_of(@names, b)])
  @block.get(row, column)
}

// Sets a station's own entry if a and b are the same, and otherwise that of the tunnel between
// them. The table is symmetric, so (a, b) and (b, a) are one entry.
pub fn Table.set(edit self, a: Str, b: Str, value: F64) fails Problem {
  claim succeeds == ((old self).is_writable(a, b) and value.is_finite())
  claim if succeeds { @differs_only_at(old self, a, b, value) } else { identical(self, old self) }
  claim @row_of == old @row_of and @usage() == (old self).usage()

  (entry, row, column) = @writable_entry(a, b)
  if not value.is_finite() { fail :not_finite(a, b) }
  @block.set(row, column, value)
  @losses.note_set(entry, value)
}

// Adds to the entry that `set` would set.
pub fn Table.add(edit self, a: Str, b: Str, amount: F64) fails Problem {
  spec sum = (old self).entry(a, b) + amount

  claim succeeds == ((old self).is_writable(a, b) and sum.is_finite())
  claim if succeeds { @differs_only_at(old self, a, b, sum) } else { identical(self, old self) }
  claim @row_of == old @row_of and @usage() == (old self).usage()

  (entry, row, column) = @writable_entry(a, b)
  value = @block.get(row, column)
  if not (value + amount).is_finite() { fail :not_finite(a, b) }
  @block.set(row, column, value + amount)
  @losses.note_sum(entry, value, amount)
}

// Returns an entry with its row and column. A pair with no tunnel is refused even if it happens to
// have a slot, since another numbering could take that slot away.
fn Table.writable_entry(self, a: Str, b: Str) -> (Entry, Int, Int) fails Problem {
  first = id_of(@names, a)
  second = id_of(@names, b)
  (row, column) = lower(@row_of[first], @row_of[second])
  if first == second { return (:station(first), row, column) }
  at = @tunnels.position(link_of(first, second)) else fail :no_tunnel(a, b)
  (:tunnel(at), row, column)
}

fn id_of(names: Set<Text>, name: Str) -> u32 fails Problem {
  u32(names.position(name) else fail :unknown_station(name))
}

// A tunnel with one station at both ends is a slip, and its entry would land on the diagonal.
fn tunnel_between(names: Set<Text>, a: Str, b: Str) -> Link fails Problem {
  link = link_of(id_of(names, a), id_of(names, b))
  if link.a == link.b { fail :tunnel_to_itself(a) }
  link
}

// An F64 and a Size each take 8 bytes.
fn usage_of(shape: Shape) -> Usage {
  // A list has room for no more than this.
  proved require shape.slots() <= 1 << 48

  Usage { block_bytes: 8 * shape.slots(), offset_bytes: 8 * shape.starts.size }
}
