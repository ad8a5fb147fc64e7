// Adds stations and tunnels to a table, and renumbers it on request.

part of skyline

// How room was found for a new tunnel.
pub type Decision = already_fits | widened | renumbered

pub data Growth { decision: Decision, before: Usage, after: Usage }

// Adds a station that no tunnel reaches yet.
pub fn Table.add_station(edit self, name: Str) fails Problem {
  claim fails == ((old @names).has(name) or old @names.size >= max_stations)
  claim if succeeds {
    @stations() == (old self).stations() + [name] and @gains_only(old self, name, name)
  } else {
    identical(self, old self)
  }

  // No other station moves, and the block gains only the new one's diagonal.
  claim if succeeds {
    (old @row_of).is_prefix_of(@row_of)
      and @usage().block_bytes == (old self).usage().block_bytes + 8
  }

  id = @names.size
  if id >= max_stations { fail :too_many_stations }
  if not @names.add(name) { fail :duplicate_station(name) }
  @row_of.push(u32(id))
  @block.add_row()
  @losses.add_station()
}

// Makes room for a tunnel's entry, which starts at zero unless the tunnel was there already. If its
// ends are far apart, the stations are renumbered where that gives a smaller block than widening.
pub fn Table.add_tunnel(edit self, a: Str, b: Str) -> Growth fails Problem {
  claim succeeds == (a != b and (old @names).has(a) and (old @names).has(b))
  claim if fails problem { is_refusal(old @names, a, b, problem) }
  claim if succeeds {
    @stations() == (old self).stations() and @gains_only(old self, a, b)
  } else {
    identical(self, old self)
  }

  claim if succeeds {
    result.before == (old self).usage() and result.after == @usage()
  }

  claim if succeeds {
    (result.decision is :already_fits) == ((old self).shortfall(a, b) == 0)
  }

  claim if succeeds {
    spec widened = (old self).usage().block_bytes + 8 * (old self).shortfall(a, b)
    if result.decision is :renumbered {
      @usage().block_bytes < widened
    } else {
      @usage().block_bytes == widened and @row_of == old @row_of
    }
  }

  link = tunnel_between(@names, a, b)
  before = @usage()
  decision = @place(link)
  @pace.note_tunnel(@tunnels.size)
  Growth { decision, before, after: @usage() }
}

// Adds a link to the tunnels, and gives it a slot.
fn Table.place(edit self, link: Link) -> Decision {
  proved require link.a < link.b < @names.size

  claim identical(@names, old @names)
  claim every a in 0..@names.size {
    every b in 0..@names.size {
      identical(@block.between(@row_of, a, b), (old @block).between(old @row_of, a, b))
        and is_linked(@tunnels.keys(), a, b)
          == (is_linked((old @tunnels).keys(), a, b)
            or (min(a, b) == link.a and max(a, b) == link.b))
    }
  }

  if @tunnels.add(link) { @losses.add_tunnel() }
  prove every a in 0..@names.size {
    every b in 0..@names.size {
      is_linked(@tunnels.keys(), a, b)
        == (is_linked((old @tunnels).keys(), a, b) or (min(a, b) == link.a and max(a, b) == link.b))
    }
  }

  prove @block.is_zero_outside(@row_of, @tunnels.keys())
  prove @block.shape.is_tight(@row_of, @tunnels.keys())
  (row, column) = lower(@row_of[link.a], @row_of[link.b])
  extra = @block.shape.first_column(row) - column
  if extra <= 0 { return :already_fits }

  slots = @block.shape.slots()
  if @pace.is_worth_trying(extra, slots, @names.size) {
    root = @pace.root()
    @pace.note_try(@tunnels.size)
    if try_renumbering(edit @block, edit @row_of, @tunnels.keys(), slots + extra, root) {
      return :renumbered
    }
  }

  @block.widen(row, extra)
  prove every a in 0..@names.size {
    every b in 0..@names.size {
      identical(@block.between(@row_of, a, b), (old @block).between(@row_of, a, b))
    }
  }

  prove is_needed(@row_of, @tunnels.keys(), row, @block.shape.length(row))
  prove @block.shape.is_tight(@row_of, @tunnels.keys())
  prove every each in @tunnels.keys() { @block.shape.covers(@row_of, each) }
  @pace.note_widening(extra)
  :widened
}

// Adds a whole list of tunnels, or none of them, and moves the values at most once. If any row has
// to grow, the stations are renumbered where that gives a smaller block than widening. A tunnel may
// be listed more than once, and from either end.
pub fn Table.add_tunnels(edit self, tunnels: [(Text, Text)]) -> Growth fails Problem {
  claim succeeds == are_sound_tunnels(old @names, tunnels)
  claim if fails problem { is_first_refusal(old @names, tunnels, problem) }
  claim if succeeds {
    @stations() == (old self).stations() and @gains_only_listed(old self, tunnels)
  } else {
    identical(self, old self)
  }

  claim if succeeds {
    result.before == (old self).usage() and result.after == @usage()
  }

  claim if succeeds {
    (result.decision is :already_fits)
      == every (a, b) in tunnels { (old self).shortfall(a, b) == 0 }
  }

  claim if succeeds {
    if result.decision is :already_fits {
      identical(@block, old @block)
    } else {
      @is_no_larger_than_if_renumbered()
    }
  }

  // The block is no larger than any that widening could give, and it's smaller than all of those if
  // the stations were renumbered.
  claim if succeeds { result.decision is :renumbered or @row_of == old @row_of }
  claim if succeeds {
    every wider: Shape {
      if (old self).could_widen_to(wider, tunnels) {
        @usage().block_bytes < 8 * wider.slots()
          or (@usage().block_bytes == 8 * wider.slots() and result.decision is not :renumbered)
      }
    }
  }

  // It reserves no block but the one that it keeps.
  claim if succeeds { Block.new.calls.size <= 1 }

  links = links_of(@names, tunnels).keys()
  prove every wider: Shape {
    if @could_widen_to(wider, tunnels) {
      (every link in @tunnels.keys() { wider.covers(@row_of, link) })
        and every link in links { wider.covers(@row_of, link) }
    }
  }

  before = @usage()
  decision = @place_all(links)
  Growth { decision, before, after: @usage() }
}

// Adds links to the tunnels, and gives them all slots.
fn Table.place_all(edit self, links: [Link]) -> Decision {
  proved require every link in links { link.a < link.b < @names.size }

  claim identical(@names, old @names)
  claim every a in 0..@names.size {
    every b in 0..@names.size {
      identical(@block.between(@row_of, a, b), (old @block).between(old @row_of, a, b))
        and is_linked(@tunnels.keys(), a, b)
          == (is_linked((old @tunnels).keys(), a, b) or is_linked(links, a, b))
    }
  }

  claim (result is :already_fits)
    == every link in links { (old @block).shape.covers(old @row_of, link) }
  claim if result is :already_fits {
    identical(@block, old @block)
  } else {
    @is_no_larger_than_if_renumbered()
  }

  claim result is :renumbered or @row_of == old @row_of
  claim every wider: Shape {
    if wider.rows() == @names.size
        and (every link in (old @tunnels).keys() { wider.covers(old @row_of, link) })
        and (every link in links { wider.covers(old @row_of, link) }) {
      @block.shape.slots() < wider.slots()
        or (@block.shape.slots() == wider.slots() and result is not :renumbered)
    }
  }

  for at, link in links {
    invariant identical(@names, old @names) and identical(@block, old @block)
    invariant @row_of == old @row_of and @pace.widened_by == (old @pace).widened_by
    invariant @losses.by_station.size == @names.size and @losses.by_tunnel.size == @tunnels.size
    invariant every each in @tunnels.keys() { (old @tunnels).has(each) or links.has(each) }
    invariant every each in (old @tunnels).keys() { @tunnels.has(each) }
    invariant every each in links[..at] { @tunnels.has(each) }

    if @tunnels.add(link) {
      @losses.add_tunnel()
      @pace.note_tunnel(@tunnels.size)
    }
  }

  prove every each in @tunnels.keys() { each.a < each.b < @names.size }
  prove every a in 0..@names.size {
    every b in 0..@names.size {
      is_linked(@tunnels.keys(), a, b)
        == (is_linked((old @tunnels).keys(), a, b) or is_linked(links, a, b))
    }
  }

  prove @block.is_zero_outside(@row_of, @tunnels.keys())
  prove @block.shape.is_tight(@row_of, @tunnels.keys())
  prove every wider: Shape {
    if wider.rows() == @names.size
        and (every link in (old @tunnels).keys() { wider.covers(@row_of, link) })
        and (every link in links { wider.covers(@row_of, link) }) {
      (every link in @tunnels.keys() { wider.covers(@row_of, link) })
        and @block.shape.slots() <= wider.slots()
    }
  } by {
    prove every link in @tunnels.keys() { wider.covers(@row_of, link) }
    tight_is_smallest(@block.shape, wider, @row_of, @tunnels.keys())
  }

  fits = links.all(link => {
    (row, column) = lower(@row_of[link.a], @row_of[link.b])
    @block.shape.has_slot(row, column)
  })

  if fits { return :already_fits }

  slots = @block.shape.slots()
  @pace.note_try(@tunnels.size)
  all_links = @tunnels.keys()
  widened = Shape.covering(@row_of, all_links)
  prove every wider: Shape {
    if wider.rows() == @names.size and every link in all_links { wider.covers(@row_of, link) } {
      widened.slots() <= wider.slots()
    }
  } by {
    tight_is_smallest(widened, wider, @row_of, all_links)
  }

  if try_renumbering(edit @block, edit @row_of, all_links, widened.slots()) { return :renumbered }
  @block = @block.reordered(widened, @row_of, @row_of, all_links)
  proof tight_is_smallest((old @block).shape, @block.shape, @row_of, @tunnels.keys())
  @pace.note_widening(@block.shape.slots() - slots)
  :widened
}

// Renumbers the stations if that shrinks the block, and returns whether it did.
pub fn Table.renumber(edit self) -> ignorable Bool {
  claim @holds_same_as(old self) and @stations() == (old self).stations()
  claim @is_no_larger_than_if_renumbered()
  claim if result {
    @usage().block_bytes < (old self).usage().block_bytes
  } else {
    @row_of == old @row_of and identical(@block, old @block)
  }

  @pace.note_try(@tunnels.size)
  try_renumbering(edit @block, edit @row_of, @tunnels.keys(), @block.shape.slots())
}
