// Chooses which numbering a table gets.
//
// There's one rule. `Layout.proposed` offers a numbering, which is taken only if it needs fewer
// slots than the table would have without it. Its rival depends on the call:
//
//   Table.new                 the stations in their given order
//   add_tunnel, add_tunnels   the present numbering, widened for the new tunnels
//   renumber                  the present block
//
// Each of those always asks for a proposal, except where new tunnels already fit, and where
// pace.stet tells `add_tunnel` that it isn't worth the time. Only the winner gets a block, since
// the loser's might not fit in memory.

must not panic

import ./block { Block }
import ./ordering { Root }
import ./shape { Link, Shape, are_among, is_numbering, max_rows }

// A numbering of the stations, and the rows that it needs.
pub data Layout { row_of: List<u32>, shape: Shape }

fn Layout.new(take row_of: List<u32>, links: [Link]) -> Layout {
  require row_of.size <= max_rows
  proved require is_numbering(row_of), are_among(links, row_of.size)

  shape = Shape.covering(row_of, links)
  Layout { row_of, shape }
}

pub fn Layout.as_given(stations: Size, links: [Link]) -> Layout {
  require stations <= max_rows
  proved require are_among(links, stations)

  Layout.new(given_order(stations), links)
}

// Returns the smallest of up to three layouts. The first is reverse Cuthill-McKee from `root`. If
// any stations are much-sighted, the other two have those in the last rows, with the rest either
// reordered or as they were given.
//
// The root `:newest` is chosen to keep digging cheap, and can give a larger block than `:far_end`.
pub fn Layout.proposed(stations: Size, links: [Link], root: Root = :far_end) -> Layout {
  require stations <= max_rows
  proved require are_among(links, stations)

  claim result.row_of.size == stations and is_layout(result.row_of, result.shape, links)

  // Treating some stations as much-sighted never makes the block larger.
  claim result.shape.slots()
    <= Layout.new(ordering.reverse_cuthill_mckee(stations, links, root), links).shape.slots()

  plain = Layout.new(ordering.reverse_cuthill_mckee(stations, links, root), links)
  is_much_sighted = ordering.find_much_sighted(stations, links)
  if not is_much_sighted.has(true) { return plain }

  others = links.filter(link => not is_much_sighted[link.a] and not is_much_sighted[link.b])
  reordered = ordering.reverse_cuthill_mckee(stations, others, root)
  plain
    .or_smaller(Layout.new(ordering.moved_last(reordered, is_much_sighted), links))
    .or_smaller(Layout.new(ordering.moved_last(given_order(stations), is_much_sighted), links))
}

// Returns this layout, unless the other has fewer slots.
pub fn Layout.or_smaller(take self, take other: Layout) -> Layout {
  if other.shape.slots() < @shape.slots() { other } else { self }
}

// Moves a table's values into the proposed layout if that has fewer slots than `slots_to_beat`, and
// returns whether it did. The block needn't have a slot for each link yet, so this can't be given a
// whole Table.
pub fn try_renumbering(
  edit block: Block,
  edit row_of: List<u32>,
  links: [Link],
  slots_to_beat: Int,
  root: Root = :far_end,
) -> Bool {
  require block.shape.rows() == row_of.size
  proved require is_numbering(row_of),
    are_among(links, row_of.size),
    block.is_zero_outside(row_of, links)

  claim row_of.size == old row_of.size
  claim every a in 0..row_of.size {
    every b in 0..row_of.size {
      identical(block.between(row_of, a, b), (old block).between(old row_of, a, b))
    }
  }

  claim if result {
    block.shape.slots() < slots_to_beat and is_layout(row_of, block.shape, links)
  } else {
    row_of == old row_of and identical(block, old block)
  }

  claim (if result { block.shape.slots() } else { slots_to_beat })
    <= Layout.proposed(row_of.size, links, root).shape.slots()

  Layout { row_of: new_row_of, shape } = Layout.proposed(row_of.size, links, root)
  if shape.slots() >= slots_to_beat { return false }
  block = block.reordered(shape, row_of, new_row_of, links)
  row_of = new_row_of
  true
}

fn given_order(stations: Size) -> List<u32> {
  proved require stations <= max_rows

  List.filled_by(stations, id => u32(id))
}

// Whether each station has a row of its own, and the rows are just long enough for the links.
pub spec fn is_layout(row_of: [u32], shape: Shape, links: [Link]) -> Bool {
  shape.rows() == row_of.size
    and is_numbering(row_of)
    and shape.is_tight(row_of, links)
    and every link in links { shape.covers(row_of, link) }
}
