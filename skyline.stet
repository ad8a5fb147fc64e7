// Stores a survey's symmetric equations as variable-length rows in one block, and solves in place.
//
// Each station has an equation. An entry off the diagonal can only be set where a tunnel joins two
// stations. Callers name their stations, and never see which rows those were given.

pub module

part precisions

must not panic
must terminate

import ./block { Block, Factored, is_linked }
import ./equations { Unmet }
import ./ldl { Breakdown }
import ./ordering { Root }
import ./pace { Pace }
import ./rounding { Entry, Losses }
import ./shape {
  Link, Shape, are_among, fill_has_a_slot, is_filled, is_needed, is_numbering, length_needed, lower,
  max_rows, slots_add_up, tight_is_smallest,
}

pub type Problem =
  | unknown_station(Text)
  | duplicate_station(Text)
  | too_many_stations
  | tunnel_to_itself(Text)
  | no_tunnel(Text, Text)
  | not_finite(Text, Text)
  | not_positive_definite(Text)
  | right_side_not_finite(Text)
  | overflow(Text)
  | too_far_apart(Text)

Problem is Shown {
  fn text(self) -> Text {
    match self {
      :unknown_station(name) => "there's no station {name}"
      :duplicate_station(name) => "there's already a station {name}"
      :too_many_stations => "a table can't have more than {max_stations} stations"
      :tunnel_to_itself(name) => "a tunnel can't join {name} to itself"
      :no_tunnel(a, b) => "no tunnel joins {a} and {b}"
      :not_finite(a, b) => "the entry for {a} and {b} wouldn't be a finite number"
      :not_positive_definite(name) =>
        "the equations aren't positive definite at {name}, or are singular to within max_condition"
      :right_side_not_finite(name) => "the right side for {name} isn't a finite number"
      :overflow(name) => "solving for {name} overflowed"
      :too_far_apart(name) => "the entries are too far apart to satisfy the equation for {name}"
    }
  }
}

const max_stations = max_rows

// The memory that the rows take up. It leaves out what else is kept for each station and tunnel.
pub data Usage { block_bytes: Size, offset_bytes: Size }

pub fn Usage.bytes(self) -> Int { @block_bytes + @offset_bytes }

// How room was found for a new tunnel.
pub type Decision = already_fits | widened | renumbered

pub data Growth { decision: Decision, before: Usage, after: Usage }

pub data Shrinkage { before: Usage, after: Usage }

// A survey's equations, before they're solved.
pub type Table {
  // A station's id is its position here, which never changes.
  names: Set<Text>,
  // Each has its lower id first.
  tunnels: Set<Link>,
  row_of: List<u32>,
  block: Block,
  losses: Losses,
  pace: Pace = Pace.new(),
}
  claim @row_of.size == @names.size and is_layout(@row_of, @block.shape, @tunnels.keys())
  claim every link in @tunnels.keys() { link.a < link.b }
  claim @losses.by_station.size == @names.size and @losses.by_tunnel.size == @tunnels.size
  claim @pace.widened_by <= @block.shape.slots()
  // Only stations and tunnels have values, so a renumbering that carries those over loses nothing.
  claim @block.is_zero_outside(@row_of, @tunnels.keys())

// Reserves a table of zeros, with the stations renumbered if that needs a smaller block than their
// given order. A tunnel may be listed more than once, and from either end.
pub fn Table.new(stations: [Text], tunnels: [(Text, Text)]) -> Table fails Problem {
  claim succeeds == is_sound_survey(stations, tunnels)
  claim if succeeds { result.stations() == stations }

  // The block is no larger than any that would do for the given order, and it's smaller than all
  // of those if the stations were renumbered.
  claim if succeeds {
    every given: Shape {
      if suits_given_order(given, stations, tunnels) {
        result.usage().block_bytes < 8 * given.slots()
          or (result.usage().block_bytes == 8 * given.slots() and result.is_in_given_order())
      }
    }
  }

  claim if succeeds {
    every a: Text {
      every b: Text {
        result.is_writable(a, b) == ((a == b and stations.has(a)) or is_listed(tunnels, a, b))
      }
    }
  }

  claim if succeeds {
    every a: Text {
      every b: Text { identical(result.entry(a, b), 0.0) }
    }
  }

  claim if succeeds { result.is_no_larger_than_if_renumbered() }

  names = names_of(stations)
  links = links_of(names, tunnels)

  // Only the better layout gets a block, since the other's might not fit in memory.
  link_list = links.keys()
  given = Layout.new(given_order(names.size), link_list)
  prove every other: Shape {
    if suits_given_order(other, stations, tunnels) { given.shape.slots() <= other.slots() }
  } by {
    prove every link in link_list { other.covers(given.row_of, link) }
    tight_is_smallest(given.shape, other, given.row_of, link_list)
  }

  layout = smaller_layout(names.size, link_list, given.shape.slots()) else given
  Layout { row_of, shape } = take layout
  losses = Losses.new(names.size, links.size)
  Table { names, tunnels: links, row_of, block: Block.new(shape), losses }
}

fn names_of(stations: [Text]) -> Set<Text> fails Problem {
  claim succeeds == (stations.size <= max_stations and stations.all_distinct(name => name))
  claim if succeeds { result.keys() == stations }

  if stations.size > max_stations { fail :too_many_stations }
  var names = Set<Text>()
  names.reserve(stations.size)
  for at, name in stations {
    invariant names.keys() == stations[..at]

    if not names.add(name) { fail :duplicate_station(name) }
  }

  names
}

fn links_of(names: Set<Text>, tunnels: [(Text, Text)]) -> Set<Link> fails Problem {
  claim succeeds == are_sound_tunnels(names, tunnels)
  claim if fails problem { is_first_refusal(names, tunnels, problem) }
  claim if succeeds {
    every link in result.keys() {
      link.a < link.b < names.size
        and is_listed(tunnels, names.key_at(link.a), names.key_at(link.b))
    }
  }

  claim if succeeds {
    every (a, b) in tunnels {
      is_linked(result.keys(), names.position(a) else -1, names.position(b) else -1)
    }
  }

  var links = Set<Link>()
  links.reserve(tunnels.size)
  for (a, b) in tunnels {
    invariant every link in links.keys() {
      link.a < link.b < names.size
        and is_listed(tunnels, names.key_at(link.a), names.key_at(link.b))
    }

    links.add(tunnel_between(names, a, b))
  }

  links
}

// Returns the stations' names, in the order that they were given.
pub fn Table.stations(self) -> List<Text> { @names.keys() }

pub fn Table.usage(self) -> Usage {
  // That's an F64 for each entry of each row, and a Size for each row's start and the last one's
  // end.
  claim result.block_bytes == 8 * range_list(0, @names.size).sum(row => @block.shape.length(row))
  claim result.offset_bytes == 8 * (@names.size + 1)

  proof slots_add_up(@block.shape, @names.size)
  usage_of(@block.shape)
}

// Returns the entry for two stations, in either order. It's zero unless it was set.
pub fn Table.get(self, a: Str, b: Str) -> F64 fails Problem {
  claim succeeds == (@names.has(a) and @names.has(b))
  claim if succeeds { identical(result, @entry(a, b)) }

  (row, column) = lower(@row_of[id_of(@names, a)], @row_of[id_of(@names, b)])
  @block.get(row, column)
}

// Sets a station's own entry if a and b are the same, and otherwise that of the tunnel between
// them. The table is symmetric, so (a, b) and (b, a) are one entry.
pub fn Table.set(edit self, a: Str, b: Str, value: F64) fails Problem {
  claim succeeds == ((old self).is_writable(a, b) and value.is_finite())
  claim if succeeds { @differs_only_at(old self, a, b, value) } else { identical(self, old self) }
  claim @row_of == old @row_of and @usage() == (old self).usage()

  (entry, row, column) = @writable_entry(a, b)
  if not value.is_finite() { fail :not_finite(a, b) }
  @block.set(row, column, value)
  @losses.note_set(entry, value)
}

// Adds to the entry that `set` would set.
pub fn Table.add(edit self, a: Str, b: Str, amount: F64) fails Problem {
  spec sum = (old self).entry(a, b) + amount

  claim succeeds == ((old self).is_writable(a, b) and sum.is_finite())
  claim if succeeds { @differs_only_at(old self, a, b, sum) } else { identical(self, old self) }
  claim @row_of == old @row_of and @usage() == (old self).usage()

  (entry, row, column) = @writable_entry(a, b)
  value = @block.get(row, column)
  if not (value + amount).is_finite() { fail :not_finite(a, b) }
  @block.set(row, column, value + amount)
  @losses.note_sum(entry, value, amount)
}

// Adds a station that no tunnel reaches yet.
pub fn Table.add_station(edit self, name: Str) fails Problem {
  claim fails == ((old @names).has(name) or old @names.size >= max_stations)
  claim if succeeds {
    @stations() == (old self).stations() + [name] and @gains_only(old self, name, name)
  } else {
    identical(self, old self)
  }

  // No other station moves, and the block gains only the new one's diagonal.
  claim if succeeds {
    (old @row_of).is_prefix_of(@row_of)
      and @usage().block_bytes == (old self).usage().block_bytes + 8
  }

  id = @names.size
  if id >= max_stations { fail :too_many_stations }
  if not @names.add(name) { fail :duplicate_station(name) }
  @row_of.push(u32(id))
  @block.add_row()
  @losses.add_station()
}

// Makes room for a tunnel's entry, which starts at zero unless the tunnel was there already. If its
// ends are far apart, the stations are renumbered where that gives a smaller block than widening.
pub fn Table.add_tunnel(edit self, a: Str, b: Str) -> Growth fails Problem {
  claim succeeds == (a != b and (old @names).has(a) and (old @names).has(b))
  claim if fails problem { is_refusal(old @names, a, b, problem) }
  claim if succeeds {
    @stations() == (old self).stations() and @gains_only(old self, a, b)
  } else {
    identical(self, old self)
  }

  claim if succeeds {
    result.before == (old self).usage() and result.after == @usage()
  }

  claim if succeeds {
    (result.decision is :already_fits) == ((old self).shortfall(a, b) == 0)
  }

  claim if succeeds {
    spec widened = (old self).usage().block_bytes + 8 * (old self).shortfall(a, b)
    if result.decision is :renumbered {
      @usage().block_bytes < widened
    } else {
      @usage().block_bytes == widened and @row_of == old @row_of
    }
  }

  link = tunnel_between(@names, a, b)
  before = @usage()
  decision = @place(link)
  @pace.note_tunnel(@tunnels.size)
  Growth { decision, before, after: @usage() }
}

// Adds a link to the tunnels, and gives it a slot.
fn Table.place(edit self, link: Link) -> Decision {
  proved require link.a < link.b < @names.size

  claim identical(@names, old @names)
  claim every a in 0..@names.size {
    every b in 0..@names.size {
      identical(@block.between(@row_of, a, b), (old @block).between(old @row_of, a, b))
        and is_linked(@tunnels.keys(), a, b)
          == (is_linked((old @tunnels).keys(), a, b)
            or (min(a, b) == link.a and max(a, b) == link.b))
    }
  }

  if @tunnels.add(link) { @losses.add_tunnel() }
  prove every a in 0..@names.size {
    every b in 0..@names.size {
      is_linked(@tunnels.keys(), a, b)
        == (is_linked((old @tunnels).keys(), a, b) or (min(a, b) == link.a and max(a, b) == link.b))
    }
  }

  prove @block.is_zero_outside(@row_of, @tunnels.keys())
  prove @block.shape.is_tight(@row_of, @tunnels.keys())
  (row, column) = lower(@row_of[link.a], @row_of[link.b])
  extra = @block.shape.first_column(row) - column
  if extra <= 0 { return :already_fits }

  slots = @block.shape.slots()
  if @pace.is_worth_trying(extra, slots, @names.size) {
    root = @pace.root()
    @pace.note_try(@tunnels.size)
    if renumber_below(edit @block, edit @row_of, @tunnels.keys(), slots + extra, root) {
      return :renumbered
    }
  }

  @block.widen(row, extra)
  prove every a in 0..@names.size {
    every b in 0..@names.size {
      identical(@block.between(@row_of, a, b), (old @block).between(@row_of, a, b))
    }
  }

  prove is_needed(@row_of, @tunnels.keys(), row, @block.shape.length(row))
  prove @block.shape.is_tight(@row_of, @tunnels.keys())
  prove every each in @tunnels.keys() { @block.shape.covers(@row_of, each) }
  @pace.note_widening(extra)
  :widened
}

// Adds a whole list of tunnels, or none of them, and moves the values at most once. If any row has
// to grow, the stations are renumbered where that gives a smaller block than widening. A tunnel may
// be listed more than once, and from either end.
pub fn Table.add_tunnels(edit self, tunnels: [(Text, Text)]) -> Growth fails Problem {
  claim succeeds == are_sound_tunnels(old @names, tunnels)
  claim if fails problem { is_first_refusal(old @names, tunnels, problem) }
  claim if succeeds {
    @stations() == (old self).stations() and @gains_only_listed(old self, tunnels)
  } else {
    identical(self, old self)
  }

  claim if succeeds {
    result.before == (old self).usage() and result.after == @usage()
  }

  claim if succeeds {
    (result.decision is :already_fits)
      == every (a, b) in tunnels { (old self).shortfall(a, b) == 0 }
  }

  claim if succeeds {
    if result.decision is :already_fits {
      identical(@block, old @block)
    } else {
      @is_no_larger_than_if_renumbered()
    }
  }

  // The block is no larger than any that widening could give, and it's smaller than all of those if
  // the stations were renumbered.
  claim if succeeds { result.decision is :renumbered or @row_of == old @row_of }
  claim if succeeds {
    every wider: Shape {
      if (old self).could_widen_to(wider, tunnels) {
        @usage().block_bytes < 8 * wider.slots()
          or (@usage().block_bytes == 8 * wider.slots() and result.decision is not :renumbered)
      }
    }
  }

  // It reserves no block but the one that it keeps.
  claim if succeeds { Block.new.calls.size <= 1 }

  links = links_of(@names, tunnels).keys()
  prove every wider: Shape {
    if @could_widen_to(wider, tunnels) {
      (every link in @tunnels.keys() { wider.covers(@row_of, link) })
        and every link in links { wider.covers(@row_of, link) }
    }
  }

  before = @usage()
  decision = @place_all(links)
  Growth { decision, before, after: @usage() }
}

// Adds links to the tunnels, and gives them all slots.
fn Table.place_all(edit self, links: [Link]) -> Decision {
  proved require every link in links { link.a < link.b < @names.size }

  claim identical(@names, old @names)
  claim every a in 0..@names.size {
    every b in 0..@names.size {
      identical(@block.between(@row_of, a, b), (old @block).between(old @row_of, a, b))
        and is_linked(@tunnels.keys(), a, b)
          == (is_linked((old @tunnels).keys(), a, b) or is_linked(links, a, b))
    }
  }

  claim (result is :already_fits)
    == every link in links { (old @block).shape.covers(old @row_of, link) }
  claim if result is :already_fits {
    identical(@block, old @block)
  } else {
    @is_no_larger_than_if_renumbered()
  }

  claim result is :renumbered or @row_of == old @row_of
  claim every wider: Shape {
    if wider.rows() == @names.size
        and (every link in (old @tunnels).keys() { wider.covers(old @row_of, link) })
        and (every link in links { wider.covers(old @row_of, link) }) {
      @block.shape.slots() < wider.slots()
        or (@block.shape.slots() == wider.slots() and result is not :renumbered)
    }
  }

  for at, link in links {
    invariant identical(@names, old @names) and identical(@block, old @block)
    invariant @row_of == old @row_of and @pace.widened_by == (old @pace).widened_by
    invariant @losses.by_station.size == @names.size and @losses.by_tunnel.size == @tunnels.size
    invariant every each in @tunnels.keys() { (old @tunnels).has(each) or links.has(each) }
    invariant every each in (old @tunnels).keys() { @tunnels.has(each) }
    invariant every each in links[..at] { @tunnels.has(each) }

    if @tunnels.add(link) {
      @losses.add_tunnel()
      @pace.note_tunnel(@tunnels.size)
    }
  }

  prove every each in @tunnels.keys() { each.a < each.b < @names.size }
  prove every a in 0..@names.size {
    every b in 0..@names.size {
      is_linked(@tunnels.keys(), a, b)
        == (is_linked((old @tunnels).keys(), a, b) or is_linked(links, a, b))
    }
  }

  prove @block.is_zero_outside(@row_of, @tunnels.keys())
  prove @block.shape.is_tight(@row_of, @tunnels.keys())
  prove every wider: Shape {
    if wider.rows() == @names.size
        and (every link in (old @tunnels).keys() { wider.covers(@row_of, link) })
        and (every link in links { wider.covers(@row_of, link) }) {
      (every link in @tunnels.keys() { wider.covers(@row_of, link) })
        and @block.shape.slots() <= wider.slots()
    }
  } by {
    prove every link in @tunnels.keys() { wider.covers(@row_of, link) }
    tight_is_smallest(@block.shape, wider, @row_of, @tunnels.keys())
  }

  fits = links.all(link => {
    (row, column) = lower(@row_of[link.a], @row_of[link.b])
    @block.shape.has_slot(row, column)
  })

  if fits { return :already_fits }

  slots = @block.shape.slots()
  @pace.note_try(@tunnels.size)
  if renumber_or_widen(edit @block, edit @row_of, @tunnels.keys()) { return :renumbered }
  proof tight_is_smallest((old @block).shape, @block.shape, @row_of, @tunnels.keys())
  @pace.note_widening(@block.shape.slots() - slots)
  :widened
}

// Gives each link a slot, and returns whether it renumbered the stations to do so.
fn renumber_or_widen(edit block: Block, edit row_of: List<u32>, links: [Link]) -> Bool {
  require block.shape.rows() == row_of.size
  proved require is_numbering(row_of),
    are_among(links, row_of.size),
    block.is_zero_outside(row_of, links)

  claim row_of.size == old row_of.size and is_layout(row_of, block.shape, links)
  claim every a in 0..row_of.size {
    every b in 0..row_of.size {
      identical(block.between(row_of, a, b), (old block).between(old row_of, a, b))
    }
  }

  claim result or row_of == old row_of
  claim block.shape.slots() <= Layout.renumbered(row_of.size, links).shape.slots()
  claim every wider: Shape {
    if wider.rows() == row_of.size and every link in links { wider.covers(old row_of, link) } {
      block.shape.slots() < wider.slots() or (block.shape.slots() == wider.slots() and not result)
    }
  }

  // Only the better layout gets a block, since the other's might not fit in memory.
  widened = Shape.covering(row_of, links)
  prove every wider: Shape {
    if wider.rows() == row_of.size and every link in links { wider.covers(row_of, link) } {
      widened.slots() <= wider.slots()
    }
  } by {
    tight_is_smallest(widened, wider, row_of, links)
  }

  if renumber_below(edit block, edit row_of, links, widened.slots()) { return true }
  block = block.reordered(widened, row_of, row_of, links)
  false
}

// Adds a tunnel's entry to both of its stations' own, which takes a leg's weight off them, and then
// removes the tunnel. The block gives back the slots that no other tunnel needs.
pub fn Table.strike_out(edit self, a: Str, b: Str) -> Shrinkage fails Problem {
  spec has_tunnel = a != b and (old self).is_writable(a, b)

  claim succeeds
    == (has_tunnel
      and (old self).own_with(a, b).is_finite()
      and (old self).own_with(b, a).is_finite())
  claim if fails problem { (old self).is_refusal_to_strike(a, b, problem) }
  claim if succeeds {
    @stations() == (old self).stations() and @loses_only(old self, a, b)
  } else {
    identical(self, old self)
  }

  // The other tunnels keep their order.
  claim if succeeds {
    @tunnels.keys() == (old @tunnels).keys().filter(link => not joins(old @names, link, a, b))
  }

  claim if succeeds {
    result.before == (old self).usage() and result.after == @usage()
  }

  // No station moves, the block never grows, and no other is reserved. A table's own claims say
  // that no row is left too long or too short.
  claim @row_of == old @row_of and @usage().bytes() <= (old self).usage().bytes()
  claim Block.new never called

  link = tunnel_between(@names, a, b)
  at = @tunnels.position(link) else fail :no_tunnel(a, b)
  value = @get(a, b)
  if not (@get(a, a) + value).is_finite() { fail :not_finite(a, a) }
  if not (@get(b, b) + value).is_finite() { fail :not_finite(b, b) }

  before = @usage()
  @take_on(link.a, at, value)
  @take_on(link.b, at, value)
  @remove(link, at)
  Shrinkage { before, after: @usage() }
}

// Adds the entry of a tunnel that's being struck out to the own entry of one of its stations.
fn Table.take_on(edit self, id: u32, at: Size, value: F64) {
  proved require id < @names.size, at < @tunnels.size

  claim identical(@names, old @names) and identical(@tunnels, old @tunnels)
  claim @row_of == old @row_of and identical(@block.shape, (old @block).shape)
  claim every a in 0..@names.size {
    every b in 0..@names.size {
      spec was = (old @block).between(@row_of, a, b)
      identical(@block.between(@row_of, a, b), if a == id and b == id { was + value } else { was })
    }
  }

  row = @row_of[id]
  own = @block.get(row, row)
  @block.set(row, row, own + value)
  @losses.note_strike(at, id, @tunnels.count(link => link.a == id or link.b == id), own, value)
}

// Takes a link out of the tunnels, where it's at position `at`, and shortens its row if it can.
fn Table.remove(edit self, link: Link, at: Size) {
  proved require at < @tunnels.size, @tunnels.key_at(at) == link, link.a < link.b < @names.size

  claim identical(@names, old @names) and @row_of == old @row_of
  claim @tunnels.keys() == (old @tunnels).keys().filter(other => other != link)
  claim @block.shape.slots() <= (old @block).shape.slots()
  claim every a in 0..@names.size {
    every b in 0..@names.size {
      spec is_struck = min(a, b) == link.a and max(a, b) == link.b
      identical(
        @block.between(@row_of, a, b),
        if is_struck { 0.0 } else { (old @block).between(@row_of, a, b) },
      )
        and is_linked(@tunnels.keys(), a, b)
          == (is_linked((old @tunnels).keys(), a, b) and not is_struck)
    }
  }

  @tunnels.retain(other => other != link)
  prove identical(@tunnels.keys(), (old @tunnels).keys().filter(other => other != link))
  prove @tunnels.size == old @tunnels.size - 1
  prove every each in @tunnels.keys() { each != link and (old @tunnels).has(each) }
  prove every each in (old @tunnels).keys() { each == link or @tunnels.has(each) }
  @losses.remove_tunnel(at, link)
  prove are_among(@tunnels.keys(), @row_of.size)
  prove every a in 0..@names.size {
    every b in 0..@names.size {
      is_linked(@tunnels.keys(), a, b)
        == (is_linked((old @tunnels).keys(), a, b)
          and not (min(a, b) == link.a and max(a, b) == link.b))
    }
  }

  // A longer tunnel in the same row would keep the slot.
  (row, column) = lower(@row_of[link.a], @row_of[link.b])
  @block.set(row, column, 0.0)
  prove every each in @tunnels.keys() { @block.shape.covers(@row_of, each) }
  spare = @block.shape.length(row) - length_needed(@row_of, @tunnels.keys(), row)
  prove spare >= 0
  prove @block.is_zero_outside(@row_of, @tunnels.keys())
  spec wide = @block
  @block.narrow(row, spare)
  prove every each in @tunnels.keys() { @block.shape.covers(@row_of, each) }
  prove @block.shape.is_tight(@row_of, @tunnels.keys())
  prove every a in 0..@names.size {
    every b in 0..@names.size {
      identical(@block.between(@row_of, a, b), wide.between(@row_of, a, b))
    }
  }

  @pace.note_narrowing(spare)
}

// Renumbers the stations if that shrinks the block, and returns whether it did.
pub fn Table.renumber(edit self) -> ignorable Bool {
  claim @holds_same_as(old self) and @stations() == (old self).stations()
  claim @is_no_larger_than_if_renumbered()
  claim if result {
    @usage().block_bytes < (old self).usage().block_bytes
  } else {
    @row_of == old @row_of and identical(@block, old @block)
  }

  @pace.note_try(@tunnels.size)
  renumber_below(edit @block, edit @row_of, @tunnels.keys(), @block.shape.slots())
}

// The block needn't have a slot for each link yet, so this can't be given a whole Table.
fn renumber_below(
  edit block: Block,
  edit row_of: List<u32>,
  links: [Link],
  slots_to_beat: Int,
  root: Root = :far_end,
) -> Bool {
  require block.shape.rows() == row_of.size
  proved require is_numbering(row_of),
    are_among(links, row_of.size),
    block.is_zero_outside(row_of, links)

  claim row_of.size == old row_of.size
  claim every a in 0..row_of.size {
    every b in 0..row_of.size {
      identical(block.between(row_of, a, b), (old block).between(old row_of, a, b))
    }
  }

  claim if result {
    block.shape.slots() < slots_to_beat and is_layout(row_of, block.shape, links)
  } else {
    row_of == old row_of and identical(block, old block)
  }

  claim (if result { block.shape.slots() } else { slots_to_beat })
    <= Layout.renumbered(row_of.size, links, root).shape.slots()

  layout = smaller_layout(row_of.size, links, slots_to_beat, root) else return false
  Layout { row_of: new_row_of, shape } = take layout
  block = block.reordered(shape, row_of, new_row_of, links)
  row_of = new_row_of
  true
}

// Overwrites the block with its factors, which uses the table up. A caller that goes on using the
// table has a copy factored instead. It fails if part of the survey isn't tied to a fixed station.
//
// A table counts as singular if its rounding errors are seen to be magnified to more than
// max_condition times the size of one. Those are one for each station and each end of a tunnel, or
// what `add` has rounded away, or a leg that was taken out has left behind, where that's more. An
// F64 has about 16 digits, so beyond the default, an answer could be mostly error.
pub fn Table.factor(take self, max_condition: F64 = 1e14) -> Factors fails Problem {
  require max_condition >= 1.0

  claim if succeeds {
    result.stations() == (old self).stations() and result.usage() == (old self).usage()
  }

  claim if succeeds {
    identical(result.names, old @names) and result.tunnels == (old @tunnels).keys()
  }

  // The factors are those of this table's block, with each station in the same row, and answers
  // will be checked against its entries.
  spec entries = (old @block).equations(old @row_of, (old @tunnels).keys())
  spec errors = (old self).roundings(entries.diagonals)

  claim if (old @block).factor(entries, errors, max_condition) returns factors {
    succeeds and identical(result.block, factors) and result.row_of == old @row_of
  }

  claim if (old @block).factor(entries, errors, max_condition) fails Breakdown { row } {
    fails :not_positive_definite(name) and is_in_row(old @names, old @row_of, name, row)
  }

  equations = @block.equations(@row_of, @tunnels.keys())
  roundings = @roundings(equations.diagonals)
  spec tunnels = @tunnels.keys()
  Table { names, row_of, block, .. } = take self
  factored = block.factor(equations, roundings, max_condition) catch breakdown {
    fail :not_positive_definite(names.key_at(station_in(row_of, breakdown.row)))
  }

  Factors { names, row_of, block: factored, tunnels: proof_only(tunnels) }
}

// Returns how many rounding errors each row is taken to have in its diagonal.
fn Table.roundings(self, diagonals: [F64]) -> List<F64> {
  require diagonals.size == @row_of.size

  claim result.size == @row_of.size

  by_row(@row_of, @losses.roundings(@row_of.map(row => diagonals[row]), @tunnels.keys()))
}

// Returns an entry with its row and column. A pair with no tunnel is refused even if it happens to
// have a slot, since another numbering could take that slot away.
fn Table.writable_entry(self, a: Str, b: Str) -> (Entry, Int, Int) fails Problem {
  first = id_of(@names, a)
  second = id_of(@names, b)
  (row, column) = lower(@row_of[first], @row_of[second])
  if first == second { return (:station(first), row, column) }
  at = @tunnels.position(link_of(first, second)) else fail :no_tunnel(a, b)
  (:tunnel(at), row, column)
}

// A factored table, which can solve any number of right sides, such as east, north and height.
pub type Factors {
  names: Set<Text>,
  row_of: List<u32>,
  block: Factored,
  // The table's tunnels, which only claims can read. The block's couplings are in the same order.
  tunnels: ProofOnly<List<Link>>,
}
  claim @row_of.size == @names.size and @block.shape.rows() == @names.size
  claim is_numbering(@row_of)
  claim are_tunnels(@row_of, @block.shape, @tunnels) and @tunnels.all_distinct(link => link)
  claim @block.equations.couplings.size == @tunnels.size and every at, link in @tunnels {
    @block.equations.couplings[at].rows == Link { a: @row_of[link.a], b: @row_of[link.b] }
  }

// Returns the stations' names, in the order that they were given.
pub fn Factors.stations(self) -> List<Text> { @names.keys() }

pub fn Factors.usage(self) -> Usage { usage_of(@block.shape) }

// Returns every station's unknown. A station that's left out of the right side has a zero there.
pub fn Factors.solve(self, right_side: Map<Text, F64>) -> Map<Text, F64> fails Problem {
  spec given = @stations().map(name => right_side.get(name) else 0.0)

  claim succeeds == ((every name, _ in right_side { @names.has(name) }) and @can_solve(given))
  claim if succeeds {
    result.keys() == @stations() and @solves(given, result.values())
  }

  var values = List.filled(@names.size, 0.0)
  for name, value in right_side {
    invariant every id in 0..values.size {
      identical(values[id], if _rest.has(@names.key_at(id)) { 0.0 } else { given[id] })
    }

    values[id_of(@names, name)] = value
  }

  prove identical(values, given)
  @solve_in_order(edit values)

  var answers = Map<Text, F64>()
  answers.reserve(values.size)
  for id, value in values {
    invariant answers.keys() == @stations()[..id] and identical(answers.values(), values[..id])

    answers[@names.key_at(id)] = value
  }

  answers
}

// Replaces a right side with the unknowns, both in the order of `stations`. It looks up no names,
// so it's faster than `solve`. If it fails, the values are left as they were.
pub fn Factors.solve_in_order(self, edit values: [F64]) fails Problem {
  require values.size == @names.size

  claim succeeds == @can_solve(old values)
  claim if succeeds { @solves(old values, values) } else { identical(values, old values) }
  claim if fails :right_side_not_finite(name) {
    @names.position(name) is some(id) and not (old values)[id].is_finite()
  }

  claim if fails :overflow(name) {
    @block.solve(by_row(@row_of, old values)) fails Breakdown { row }
      and is_in_row(@names, @row_of, name, row)
  }

  claim if fails :too_far_apart(name) {
    @block.solve(by_row(@row_of, old values)) fails Unmet { row }
      and is_in_row(@names, @row_of, name, row)
  }

  if values.find_where(value => not value.is_finite()) is some(id) {
    fail :right_side_not_finite(@names.key_at(id))
  }

  unknowns = @block.solve(by_row(@row_of, values)) catch failure {
    match failure {
      Breakdown { row } => fail :overflow(@names.key_at(station_in(@row_of, row)))
      Unmet { row } => fail :too_far_apart(@names.key_at(station_in(@row_of, row)))
    }
  }

  for id, row in @row_of { values[id] = unknowns[row] }
}

// Moves each station's value to its row.
fn by_row(row_of: [u32], values: [F64]) -> List<F64> {
  proved require values.size == row_of.size, is_numbering(row_of)

  claim result.size == values.size
  claim every id, row in row_of { identical(result[row], values[id]) }

  var moved = List.filled(values.size, 0.0)
  for id, row in row_of { moved[row] = values[id] }
  moved
}

// A numbering of the stations, and the rows that it needs.
type Layout { row_of: List<u32>, shape: Shape }

fn Layout.new(take row_of: List<u32>, links: [Link]) -> Layout {
  require row_of.size <= max_rows
  proved require is_numbering(row_of), are_among(links, row_of.size)

  shape = Shape.covering(row_of, links)
  Layout { row_of, shape }
}

// Returns the smallest layout that this package can find. Much-sighted stations are tried in the
// last rows, with the others both reordered and as they were given.
fn Layout.renumbered(stations: Size, links: [Link], root: Root = :far_end) -> Layout {
  require stations <= max_rows
  proved require are_among(links, stations)

  claim result.row_of.size == stations and is_layout(result.row_of, result.shape, links)

  // Treating some stations as much-sighted never makes the block larger.
  claim result.shape.slots()
    <= Layout.new(ordering.reverse_cuthill_mckee(stations, links, root), links).shape.slots()

  plain = Layout.new(ordering.reverse_cuthill_mckee(stations, links, root), links)
  is_much_sighted = ordering.find_much_sighted(stations, links)
  if not is_much_sighted.has(true) { return plain }

  others = links.filter(link => not is_much_sighted[link.a] and not is_much_sighted[link.b])
  reordered = ordering.reverse_cuthill_mckee(stations, others, root)
  plain
    .or_smaller(Layout.new(ordering.moved_last(reordered, is_much_sighted), links))
    .or_smaller(Layout.new(ordering.moved_last(given_order(stations), is_much_sighted), links))
}

fn Layout.or_smaller(take self, take other: Layout) -> Layout {
  if other.shape.slots() < @shape.slots() { other } else { self }
}

fn given_order(stations: Size) -> List<u32> {
  proved require stations <= max_rows

  List.filled_by(stations, id => u32(id))
}

// Renumbers the stations, and returns the result only if it has fewer slots than `slots_to_beat`.
fn smaller_layout(
  stations: Size,
  links: [Link],
  slots_to_beat: Int,
  root: Root = :far_end,
) -> Layout? {
  require stations <= max_rows
  proved require are_among(links, stations)

  claim if result is some(layout) {
    layout.shape.slots() < slots_to_beat
      and layout.row_of.size == stations
      and is_layout(layout.row_of, layout.shape, links)
  }

  layout = Layout.renumbered(stations, links, root)
  if layout.shape.slots() < slots_to_beat { layout } else { none }
}

fn id_of(names: Set<Text>, name: Str) -> u32 fails Problem {
  u32(names.position(name) else fail :unknown_station(name))
}

// Returns the id of the station that a row belongs to.
fn station_in(row_of: [u32], row: Int) -> Int {
  proved require is_numbering(row_of), 0 <= row < row_of.size <= max_rows

  claim 0 <= result < row_of.size and row_of[result] == row

  proof pigeonhole_in_range(row_of, each => Int(each), 0, row_of.size)
  row_of.find(u32(row)) else panic("every row has a station")
}

fn link_of(first: u32, second: u32) -> Link {
  Link { a: min(first, second), b: max(first, second) }
}

// A tunnel with one station at both ends is a slip, and its entry would land on the diagonal.
fn tunnel_between(names: Set<Text>, a: Str, b: Str) -> Link fails Problem {
  link = link_of(id_of(names, a), id_of(names, b))
  if link.a == link.b { fail :tunnel_to_itself(a) }
  link
}

// An F64 and a Size each take 8 bytes.
fn usage_of(shape: Shape) -> Usage {
  // A list has room for no more than this.
  proved require shape.slots() <= 1 << 48

  Usage { block_bytes: 8 * shape.slots(), offset_bytes: 8 * shape.starts.size }
}

// The claims above are written in terms of these definitions, which are never compiled.

// Whether each station has a row of its own, and the rows are just long enough for the links.
spec fn is_layout(row_of: [u32], shape: Shape, links: [Link]) -> Bool {
  shape.rows() == row_of.size
    and is_numbering(row_of)
    and shape.is_tight(row_of, links)
    and every link in links { shape.covers(row_of, link) }
}

// What `get` returns. It's zero for a station that isn't there yet.
pub spec fn Table.entry(self, a: Str, b: Str) -> F64 {
  @block.between(@row_of, @names.position(a) else -1, @names.position(b) else -1)
}

// Whether a and b are one station, or two that a tunnel joins.
pub spec fn Table.is_writable(self, a: Str, b: Str) -> Bool {
  first = @names.position(a) else return false
  second = @names.position(b) else return false
  first == second or is_linked(@tunnels.keys(), first, second)
}

// Whether this has just the stations, tunnels and values of an earlier table, bit for bit.
pub spec fn Table.holds_same_as(self, earlier: Table) -> Bool {
  every a: Text {
    every b: Text {
      identical(@entry(a, b), earlier.entry(a, b))
        and @is_writable(a, b) == earlier.is_writable(a, b)
    }
  }
}

// The same, except that the entry for a and b can now be set.
pub spec fn Table.gains_only(self, earlier: Table, a: Str, b: Str) -> Bool {
  every c: Text {
    every d: Text {
      identical(@entry(c, d), earlier.entry(c, d))
        and @is_writable(c, d) == (earlier.is_writable(c, d) or is_same_pair(a, b, c, d))
    }
  }
}

// The same for each pair in a list.
pub spec fn Table.gains_only_listed(self, earlier: Table, tunnels: [(Text, Text)]) -> Bool {
  every a: Text {
    every b: Text {
      identical(@entry(a, b), earlier.entry(a, b))
        and @is_writable(a, b) == (earlier.is_writable(a, b) or is_listed(tunnels, a, b))
    }
  }
}

// Whether this is an earlier table with one entry set to `value`.
pub spec fn Table.differs_only_at(self, earlier: Table, a: Str, b: Str, value: F64) -> Bool {
  identical(@names, earlier.names) and identical(@tunnels, earlier.tunnels) and every c: Text {
    every d: Text {
      identical(@entry(c, d), if is_same_pair(a, b, c, d) { value } else { earlier.entry(c, d) })
    }
  }
}

// Whether this is an earlier table without the tunnel between a and b, whose entry has been added
// to their own. Every other value is the same, bit for bit.
pub spec fn Table.loses_only(self, earlier: Table, a: Str, b: Str) -> Bool {
  identical(@entry(a, b), 0.0)
    and identical(@entry(a, a), earlier.own_with(a, b))
    and identical(@entry(b, b), earlier.own_with(b, a))
    and every c: Text {
      every d: Text {
        (((c == a or c == b) and (d == a or d == b))
            or identical(@entry(c, d), earlier.entry(c, d)))
          and @is_writable(c, d) == (earlier.is_writable(c, d) and not is_same_pair(a, b, c, d))
      }
    }
}

// A station's own entry, plus that of its tunnel to another.
pub spec fn Table.own_with(self, name: Str, other: Str) -> F64 {
  @entry(name, name) + @entry(name, other)
}

spec fn joins(names: Set<Text>, link: Link, a: Str, b: Str) -> Bool {
  (first, second) = (names.position(a) else -1, names.position(b) else -1)
  link.a == min(first, second) and link.b == max(first, second)
}

spec fn Table.is_refusal_to_strike(self, a: Str, b: Str, problem: Problem) -> Bool {
  match problem {
    :no_tunnel(from, to) =>
      @names.has(a) and @names.has(b) and not @is_writable(a, b) and from == a and to == b
    :not_finite(name, same) => a != b
      and @is_writable(a, b)
      and same == name
      and name == if @own_with(a, b).is_finite() { b } else { a }
    else => is_refusal(@names, a, b, problem)
  }
}

// How many slots widening would have to add for a tunnel between a and b.
pub spec fn Table.shortfall(self, a: Str, b: Str) -> Int {
  i = @row_of.get(@names.position(a) else -1) else return 0
  j = @row_of.get(@names.position(b) else -1) else return 0
  max(Int(max(i, j)) - min(i, j) + 1 - @block.shape.length(max(i, j)), 0)
}

// Whether a shape has this table's slots, and one for each listed tunnel, with no renumbering.
spec fn Table.could_widen_to(self, wider: Shape, tunnels: [(Text, Text)]) -> Bool {
  wider.rows() == @names.size
    and (every row in 0..@names.size { wider.length(row) >= @block.shape.length(row) })
    and every a in 0..@names.size {
      every b in 0..@names.size {
        wider.has_slot(max(@row_of[a], @row_of[b]), min(@row_of[a], @row_of[b]))
          or not is_listed(tunnels, @names.key_at(a), @names.key_at(b))
      }
    }
}

spec fn are_sound_tunnels(names: Set<Text>, tunnels: [(Text, Text)]) -> Bool {
  every (a, b) in tunnels { a != b and names.has(a) and names.has(b) }
}

// Whether this is the problem with the first pair in a list that isn't a sound tunnel.
spec fn is_first_refusal(names: Set<Text>, tunnels: [(Text, Text)], problem: Problem) -> Bool {
  any at, (a, b) in tunnels {
    are_sound_tunnels(names, tunnels[..at]) and is_refusal(names, a, b, problem)
  }
}

spec fn is_refusal(names: Set<Text>, a: Str, b: Str, problem: Problem) -> Bool {
  match problem {
    :unknown_station(name) => not names.has(name) and name == if names.has(a) { b } else { a }
    :tunnel_to_itself(name) => names.has(name) and name == a and name == b
    else => false
  }
}

// Whether no station is repeated, and each tunnel joins two different ones.
pub spec fn is_sound_survey(stations: [Text], tunnels: [(Text, Text)]) -> Bool {
  stations.size <= max_stations
    and stations.all_distinct(name => name)
    and every (a, b) in tunnels { a != b and stations.has(a) and stations.has(b) }
}

pub spec fn is_listed(tunnels: [(Text, Text)], a: Str, b: Str) -> Bool {
  any (c, d) in tunnels { is_same_pair(a, b, c, d) }
}

pub spec fn is_same_pair(a: Str, b: Str, c: Str, d: Str) -> Bool {
  (c == a and d == b) or (c == b and d == a)
}

// Whether a shape would have a slot for each tunnel, if the stations weren't renumbered.
spec fn suits_given_order(shape: Shape, stations: [Text], tunnels: [(Text, Text)]) -> Bool {
  shape.rows() == stations.size and every row in 0..stations.size {
    every column in 0..row {
      shape.has_slot(row, column) or not is_listed(tunnels, stations[column], stations[row])
    }
  }
}

// Whether this package's ordering would give no smaller a block.
pub spec fn Table.is_no_larger_than_if_renumbered(self) -> Bool {
  @block.shape.slots() <= Layout.renumbered(@row_of.size, @tunnels.keys()).shape.slots()
}

pub spec fn Table.is_in_given_order(self) -> Bool {
  every id, row in @row_of { row == id }
}

// Whether a right side, in the order of `stations`, is finite and can be solved for.
pub spec fn Factors.can_solve(self, right_side: [F64]) -> Bool {
  right_side.size == @names.size
    and (every value in right_side { value.is_finite() })
    and @block.solve(by_row(@row_of, right_side)) returns _
}

// Whether each station's answer is finite, and is what the factors give for its own row.
pub spec fn Factors.solves(self, right_side: [F64], answers: [F64]) -> Bool {
  right_side.size == @names.size
    and answers.size == @names.size
    and @block.solve(by_row(@row_of, right_side)) returns unknowns
    and every id, row in @row_of {
      identical(answers[id], unknowns[row]) and answers[id].is_finite()
    }
}

spec fn is_in_row(names: Set<Text>, row_of: [u32], name: Str, row: Int) -> Bool {
  row_of.get(names.position(name) else -1) is some(own_row) and own_row == row
}

// However a table was built, grown and renumbered, every entry that elimination fills has a slot.
pub proof fn table_has_room_for_fill(table: Table, pivots: Size, row: Size, column: Size) {
  require column <= row < table.names.size
  require is_filled(table.row_of, table.tunnels.keys(), pivots, row, column)

  claim table.block.shape.has_slot(row, column)

  // A table's claims give each of its tunnels a slot.
  fill_has_a_slot(table.block.shape, table.row_of, table.tunnels.keys(), pivots, row, column)
}
