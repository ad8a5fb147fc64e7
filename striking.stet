// Strikes a tunnel out of a table.

part of skyline

pub data Shrinkage { before: Usage, after: Usage }

// Adds a tunnel's entry to both of its stations' own, which takes a leg's weight off them, and then
// removes the tunnel. The block gives back the slots that no other tunnel needs.
pub fn Table.strike_out(edit self, a: Str, b: Str) -> Shrinkage fails Problem {
  spec has_tunnel = a != b and (old self).is_writable(a, b)

  claim succeeds
    == (has_tunnel
      and (old self).own_with(a, b).is_finite()
      and (old self).own_with(b, a).is_finite())
  claim if fails problem { (old self).is_refusal_to_strike(a, b, problem) }
  claim if succeeds {
    @stations() == (old self).stations() and @loses_only(old self, a, b)
  } else {
    identical(self, old self)
  }

  // The other tunnels keep their order.
  claim if succeeds {
    @tunnels.keys() == (old @tunnels).keys().filter(link => not joins(old @names, link, a, b))
  }

  claim if succeeds {
    result.before == (old self).usage() and result.after == @usage()
  }

  // No station moves, the block never grows, and no other is reserved. A table's own claims say
  // that no row is left too long or too short.
  claim @row_of == old @row_of and @usage().bytes() <= (old self).usage().bytes()
  claim Block.new never called

  link = tunnel_between(@names, a, b)
  at = @tunnels.position(link) else fail :no_tunnel(a, b)
  value = @get(a, b)
  if not (@get(a, a) + value).is_finite() { fail :not_finite(a, a) }
  if not (@get(b, b) + value).is_finite() { fail :not_finite(b, b) }

  before = @usage()
  ends = [@struck_end(link.a), @struck_end(link.b)]
  @take_on(link.a, value)
  @take_on(link.b, value)
  @remove(link, at, value, ends)
  Shrinkage { before, after: @usage() }
}

// Returns what rounding.stet needs to know of a station, which has to be read before the strike.
fn Table.struck_end(self, id: u32) -> StruckEnd {
  proved require id < @names.size

  StruckEnd {
    id,
    own: @block.get(@row_of[id], @row_of[id]),
    tunnels: @tunnels.count(link => link.a == id or link.b == id),
  }
}

// Adds the entry of a tunnel that's being struck out to the own entry of one of its stations.
fn Table.take_on(edit self, id: u32, value: F64) {
  proved require id < @names.size

  claim identical(@names, old @names) and identical(@tunnels, old @tunnels)
  claim @row_of == old @row_of and identical(@block.shape, (old @block).shape)
  claim every a in 0..@names.size {
    every b in 0..@names.size {
      spec was = (old @block).between(@row_of, a, b)
      identical(@block.between(@row_of, a, b), if a == id and b == id { was + value } else { was })
    }
  }

  row = @row_of[id]
  @block.set(row, row, @block.get(row, row) + value)
}

// Takes a link out of the tunnels, where it's at position `at`, and shortens its row if it can. The
// strike's errors are noted here, since a tunnel's tally has to go when it does.
fn Table.remove(edit self, link: Link, at: Size, value: F64, ends: [StruckEnd]) {
  proved require at < @tunnels.size, @tunnels.key_at(at) == link, link.a < link.b < @names.size
  proved require every end in ends { end.id < @names.size }

  claim identical(@names, old @names) and @row_of == old @row_of
  claim @tunnels.keys() == (old @tunnels).keys().filter(other => other != link)
  claim @block.shape.slots() <= (old @block).shape.slots()
  claim every a in 0..@names.size {
    every b in 0..@names.size {
      spec is_struck = min(a, b) == link.a and max(a, b) == link.b
      identical(
        @block.between(@row_of, a, b),
        if is_struck { 0.0 } else { (old @block).between(@row_of, a, b) },
      )
        and is_linked(@tunnels.keys(), a, b)
          == (is_linked((old @tunnels).keys(), a, b) and not is_struck)
    }
  }

  @tunnels.retain(other => other != link)
  prove identical(@tunnels.keys(), (old @tunnels).keys().filter(other => other != link))
  prove @tunnels.size == old @tunnels.size - 1
  prove every each in @tunnels.keys() { each != link and (old @tunnels).has(each) }
  prove every each in (old @tunnels).keys() { each == link or @tunnels.has(each) }
  @losses.note_strike(at, value, ends)
  prove are_among(@tunnels.keys(), @row_of.size)
  prove every a in 0..@names.size {
    every b in 0..@names.size {
      is_linked(@tunnels.keys(), a, b)
        == (is_linked((old @tunnels).keys(), a, b)
          and not (min(a, b) == link.a and max(a, b) == link.b))
    }
  }

  // A longer tunnel in the same row would keep the slot.
  (row, column) = lower(@row_of[link.a], @row_of[link.b])
  @block.set(row, column, 0.0)
  prove every each in @tunnels.keys() { @block.shape.covers(@row_of, each) }
  spare = @block.shape.length(row) - length_needed(@row_of, @tunnels.keys(), row)
  prove spare >= 0
  prove @block.is_zero_outside(@row_of, @tunnels.keys())
  spec wide = @block
  @block.narrow(row, spare)
  prove every each in @tunnels.keys() { @block.shape.covers(@row_of, each) }
  prove @block.shape.is_tight(@row_of, @tunnels.keys())
  prove every a in 0..@names.size {
    every b in 0..@names.size {
      identical(@block.between(@row_of, a, b), wide.between(@row_of, a, b))
    }
  }

  @pace.note_narrowing(spare)
}
