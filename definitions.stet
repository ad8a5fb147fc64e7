// The definitions that a Table's claims are written in. None of them is compiled.

part of skyline

// What `get` returns. It's zero for a station that isn't there yet.
pub spec fn Table.entry(self, a: Str, b: Str) -> F64 {
  @block.between(@row_of, @names.position(a) else -1, @names.position(b) else -1)
}

// Whether a and b are one station, or two that a tunnel joins.
pub spec fn Table.is_writable(self, a: Str, b: Str) -> Bool {
  first = @names.position(a) else return false
  second = @names.position(b) else return false
  first == second or is_linked(@tunnels.keys(), first, second)
}

// Whether this has just the stations, tunnels and values of an earlier table, bit for bit.
pub spec fn Table.holds_same_as(self, earlier: Table) -> Bool {
  every a: Text {
    every b: Text {
      identical(@entry(a, b), earlier.entry(a, b))
        and @is_writable(a, b) == earlier.is_writable(a, b)
    }
  }
}

// The same, except that the entry for a and b can now be set.
pub spec fn Table.gains_only(self, earlier: Table, a: Str, b: Str) -> Bool {
  every c: Text {
    every d: Text {
      identical(@entry(c, d), earlier.entry(c, d))
        and @is_writable(c, d) == (earlier.is_writable(c, d) or is_same_pair(a, b, c, d))
    }
  }
}

// The same for each pair in a list.
pub spec fn Table.gains_only_listed(self, earlier: Table, tunnels: [(Text, Text)]) -> Bool {
  every a: Text {
    every b: Text {
      identical(@entry(a, b), earlier.entry(a, b))
        and @is_writable(a, b) == (earlier.is_writable(a, b) or is_listed(tunnels, a, b))
    }
  }
}

// Whether this is an earlier table with one entry set to `value`.
pub spec fn Table.differs_only_at(self, earlier: Table, a: Str, b: Str, value: F64) -> Bool {
  identical(@names, earlier.names) and identical(@tunnels, earlier.tunnels) and every c: Text {
    every d: Text {
      identical(@entry(c, d), if is_same_pair(a, b, c, d) { value } else { earlier.entry(c, d) })
    }
  }
}

// Whether this is an earlier table without the tunnel between a and b, whose entry has been added
// to their own. Every other value is the same, bit for bit.
pub spec fn Table.loses_only(self, earlier: Table, a: Str, b: Str) -> Bool {
  identical(@entry(a, b), 0.0)
    and identical(@entry(a, a), earlier.own_with(a, b))
    and identical(@entry(b, b), earlier.own_with(b, a))
    and every c: Text {
      every d: Text {
        (((c == a or c == b) and (d == a or d == b))
            or identical(@entry(c, d), earlier.entry(c, d)))
          and @is_writable(c, d) == (earlier.is_writable(c, d) and not is_same_pair(a, b, c, d))
      }
    }
}

// A station's own entry, plus that of its tunnel to another.
pub spec fn Table.own_with(self, name: Str, other: Str) -> F64 {
  @entry(name, name) + @entry(name, other)
}

spec fn joins(names: Set<Text>, link: Link, a: Str, b: Str) -> Bool {
  (first, second) = (names.position(a) else -1, names.position(b) else -1)
  link.a == min(first, second) and link.b == max(first, second)
}

spec fn Table.is_refusal_to_strike(self, a: Str, b: Str, problem: Problem) -> Bool {
  match problem {
    :no_tunnel(from, to) =>
      @names.has(a) and @names.has(b) and not @is_writable(a, b) and from == a and to == b
    :not_finite(name, same) => a != b
      and @is_writable(a, b)
      and same == name
      and name == if @own_with(a, b).is_finite() { b } else { a }
    else => is_refusal(@names, a, b, problem)
  }
}

// How many slots widening would have to add for a tunnel between a and b.
pub spec fn Table.shortfall(self, a: Str, b: Str) -> Int {
  i = @row_of.get(@names.position(a) else -1) else return 0
  j = @row_of.get(@names.position(b) else -1) else return 0
  max(Int(max(i, j)) - min(i, j) + 1 - @block.shape.length(max(i, j)), 0)
}

// Whether a shape has this table's slots, and one for each listed tunnel, with no renumbering.
spec fn Table.could_widen_to(self, wider: Shape, tunnels: [(Text, Text)]) -> Bool {
  wider.rows() == @names.size
    and (every row in 0..@names.size { wider.length(row) >= @block.shape.length(row) })
    and every a in 0..@names.size {
      every b in 0..@names.size {
        wider.has_slot(max(@row_of[a], @row_of[b]), min(@row_of[a], @row_of[b]))
          or not is_listed(tunnels, @names.key_at(a), @names.key_at(b))
      }
    }
}

spec fn are_sound_tunnels(names: Set<Text>, tunnels: [(Text, Text)]) -> Bool {
  every (a, b) in tunnels { a != b and names.has(a) and names.has(b) }
}

// Whether this is the problem with the first pair in a list that isn't a sound tunnel.
spec fn is_first_refusal(names: Set<Text>, tunnels: [(Text, Text)], problem: Problem) -> Bool {
  any at, (a, b) in tunnels {
    are_sound_tunnels(names, tunnels[..at]) and is_refusal(names, a, b, problem)
  }
}

spec fn is_refusal(names: Set<Text>, a: Str, b: Str, problem: Problem) -> Bool {
  match problem {
    :unknown_station(name) => not names.has(name) and name == if names.has(a) { b } else { a }
    :tunnel_to_itself(name) => names.has(name) and name == a and name == b
    else => false
  }
}

// Whether no station is repeated, and each tunnel joins two different ones.
pub spec fn is_sound_survey(stations: [Text], tunnels: [(Text, Text)]) -> Bool {
  stations.size <= max_stations
    and stations.all_distinct(name => name)
    and every (a, b) in tunnels { a != b and stations.has(a) and stations.has(b) }
}

pub spec fn is_listed(tunnels: [(Text, Text)], a: Str, b: Str) -> Bool {
  any (c, d) in tunnels { is_same_pair(a, b, c, d) }
}

pub spec fn is_same_pair(a: Str, b: Str, c: Str, d: Str) -> Bool {
  (c == a and d == b) or (c == b and d == a)
}

// Whether a shape would have a slot for each tunnel, if the stations weren't renumbered.
spec fn suits_given_order(shape: Shape, stations: [Text], tunnels: [(Text, Text)]) -> Bool {
  shape.rows() == stations.size and every row in 0..stations.size {
    every column in 0..row {
      shape.has_slot(row, column) or not is_listed(tunnels, stations[column], stations[row])
    }
  }
}

// Whether this package's ordering would give no smaller a block.
pub spec fn Table.is_no_larger_than_if_renumbered(self) -> Bool {
  @block.shape.slots() <= Layout.proposed(@row_of.size, @tunnels.keys()).shape.slots()
}

pub spec fn Table.is_in_given_order(self) -> Bool {
  every id, row in @row_of { row == id }
}

// However a table was built, grown and renumbered, every entry that elimination fills has a slot.
pub proof fn table_has_room_for_fill(table: Table, pivots: Size, row: Size, column: Size) {
  require column <= row < table.names.size
  require is_filled(table.row_of, table.tunnels.keys(), pivots, row, column)

  claim table.block.shape.has_slot(row, column)

  // A table's claims give each of its tunnels a slot.
  fill_has_a_slot(table.block.shape, table.row_of, table.tunnels.keys(), pivots, row, column)
}
