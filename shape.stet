// The offset table of a skyline, which says where each row lies in the block.
//
// Only the lower triangle is stored. A row runs from its first needed column to the diagonal, with
// no gaps, and the rows follow one another.

must not panic

// Two stations, by their ids. Laying out and ordering take them in either order, but a table keeps
// only links from `link_of`.
pub data Link { a: u32, b: u32 }

// Puts the lower id first, so that a tunnel is the same key from either end.
pub fn link_of(first: u32, second: u32) -> Link {
  Link { a: min(first, second), b: max(first, second) }
}

// Stations and rows are numbered in 32 bits.
pub const max_rows = 0xffff_ffff

// A shape can have more slots than a Size, since one is laid out before it's known to be worth a
// block.
pub type Slots = Int where it >= 0

// Row r is the slots starts[r]..starts[r + 1].
pub type Shape { pub readonly starts: List<Slots> }
  claim 0 < @starts.size <= max_rows + 1 and @starts[0] == 0
  // A row has its diagonal, and doesn't reach past column 0.
  claim every row in 0..@starts.size - 1 { 1 <= @starts[row + 1] - @starts[row] <= row + 1 }
  // No two rows overlap.
  claim every later in 0..@starts.size {
    every row in 0..later { @starts[row] < @starts[later] }
  }

// Returns the smallest shape that has a slot for each link, if station s is given row row_of[s].
pub fn Shape.covering(row_of: [u32], links: [Link]) -> Shape {
  require row_of.size <= max_rows
  proved require is_numbering(row_of), are_among(links, row_of.size)

  claim result.rows() == row_of.size
  claim every link in links { result.covers(row_of, link) }
  claim result.is_tight(row_of, links)

  // Each item after the first holds a row's length, until they're added up.
  var starts = List<Slots>.filled(row_of.size + 1, 1)
  for at, link in links {
    invariant every row in 0..row_of.size { 1 <= starts[row + 1] <= row + 1 }
    invariant every row in 0..row_of.size { is_needed(row_of, links, row, starts[row + 1]) }
    invariant every done in 0..at { is_long_enough(starts, row_of, links[done]) }

    (row, column) = lower(row_of[link.a], row_of[link.b])
    starts[row + 1] = max(starts[row + 1], row - column + 1)
  }

  starts[0] = 0
  spec lengths = starts
  for row in 0..row_of.size {
    invariant every done in 0..row { starts[done + 1] - starts[done] == lengths[done + 1] }
    invariant 2 * starts[row] <= row * (row + 1)

    starts[row + 1] += starts[row]
  }

  Shape { starts }
}

// Returns the length that `Shape.covering` would give one row.
pub fn length_needed(row_of: [u32], links: [Link], row: Size) -> Size {
  proved require are_among(links, row_of.size), row < max_rows

  claim 1 <= result <= row + 1 and is_needed(row_of, links, row, result)
  claim every link in links { reaches(row_of, link, row, result) }

  var length = 1
  for link in links {
    (link_row, column) = lower(row_of[link.a], row_of[link.b])
    if link_row == row { length = max(length, row - column + 1) }
  }

  length
}

// Returns the row and the column at which a symmetric entry is stored.
pub fn lower(i: Int, j: Int) -> (Int, Int) { (max(i, j), min(i, j)) }

pub fn Shape.rows(self) -> Int { @starts.size - 1 }

pub fn Shape.slots(self) -> Slots { @starts[@rows()] }

pub fn Shape.length(self, row: Int) -> Int {
  proved require 0 <= row < @rows()

  @starts[row + 1] - @starts[row]
}

pub fn Shape.first_column(self, row: Int) -> Int {
  proved require 0 <= row < @rows()

  row + 1 - @length(row)
}

pub fn Shape.has_slot(self, row: Int, column: Int) -> Bool {
  0 <= column <= row < @rows() and column >= @first_column(row)
}

// Returns an entry's position in the block.
pub fn Shape.slot(self, row: Int, column: Int) -> Int {
  proved require @has_slot(row, column)

  @starts[row + 1] - 1 - (row - column)
}

// Adds a last row that has only its diagonal.
pub fn Shape.add_row(edit self) {
  require @rows() < max_rows, @slots() < Int.max_value()

  claim @starts == old @starts + [(old self).slots() + 1]

  @starts.push(@slots() + 1)
}

// Gives a row more slots at its left end.
pub fn Shape.widen(edit self, row: Int, extra: Size) {
  proved require 0 <= row < @rows(),
    extra <= @first_column(row),
    extra <= Int.max_value() - @slots()

  claim @starts.size == old @starts.size
  claim every r in 0..@starts.size {
    @starts[r] == (old @starts)[r] + if r > row { extra } else { 0 }
  }

  for later in row + 1..@starts.size { @starts[later] += extra }
}

// Takes slots away from a row's left end.
pub fn Shape.narrow(edit self, row: Int, spare: Size) {
  proved require 0 <= row < @rows(), spare < @length(row)

  claim @starts.size == old @starts.size
  claim every r in 0..@starts.size {
    @starts[r] == (old @starts)[r] - if r > row { spare } else { 0 }
  }

  for later in row + 1..@starts.size { @starts[later] -= spare }
}

// Whether a link's entry has a slot, if station s is given row row_of[s].
pub spec fn Shape.covers(self, row_of: [u32], link: Link) -> Bool {
  link.a < row_of.size
    and link.b < row_of.size
    and @has_slot(max(row_of[link.a], row_of[link.b]), min(row_of[link.a], row_of[link.b]))
}

// Whether no row is longer than its links need.
pub spec fn Shape.is_tight(self, row_of: [u32], links: [Link]) -> Bool {
  every row in 0..@rows() { is_needed(row_of, links, row, @length(row)) }
}

// Whether a row of this length is just a diagonal, or begins with a link's entry.
pub spec fn is_needed(row_of: [u32], links: [Link], row: Int, length: Int) -> Bool {
  length == 1 or any link in links {
    link.a < row_of.size
      and link.b < row_of.size
      and max(row_of[link.a], row_of[link.b]) == row
      and min(row_of[link.a], row_of[link.b]) == row + 1 - length
  }
}

// Whether a row of this length has a slot for a link, or the link's entry is in another row.
pub spec fn reaches(row_of: [u32], link: Link, row: Int, length: Int) -> Bool {
  link.a < row_of.size
    and link.b < row_of.size
    and (max(row_of[link.a], row_of[link.b]) != row
      or min(row_of[link.a], row_of[link.b]) > row - length)
}

// Whether each link's ends are among this many stations.
pub spec fn are_among(links: [Link], stations: Int) -> Bool {
  every link in links { link.a < stations and link.b < stations }
}

// Whether each station has a row of its own.
pub spec fn is_numbering(row_of: [u32]) -> Bool {
  (every s in 0..row_of.size { row_of[s] < row_of.size }) and every s in 0..row_of.size {
    every t in 0..row_of.size { s == t or row_of[s] != row_of[t] }
  }
}

spec fn is_long_enough(lengths: [Size], row_of: [u32], link: Link) -> Bool {
  if link.a >= row_of.size or link.b >= row_of.size { return false }
  row = max(row_of[link.a], row_of[link.b])
  row + 1 < lengths.size and lengths[row + 1] > row - min(row_of[link.a], row_of[link.b])
}

// The rows lie end to end, with no slots between them.
pub proof fn slots_add_up(shape: Shape, rows: Size) {
  require rows <= shape.rows()

  claim shape.starts[rows] == range_list(0, rows).sum(row => shape.length(row))

  if rows > 0 { slots_add_up(shape, rows - 1) }
}

// No shape that has a slot for each link is smaller than a tight one.
pub proof fn tight_is_smallest(tight: Shape, other: Shape, row_of: [u32], links: [Link]) {
  require tight.is_tight(row_of, links), other.rows() == tight.rows()
  require every link in links { other.covers(row_of, link) }

  claim tight.slots() <= other.slots()

  prove every row in 0..=tight.rows() { tight.starts[row] <= other.starts[row] }
}

// Whether an entry can be other than zero once the first `pivots` rows have been eliminated.
// Eliminating one fills the entry between any two later rows that have an entry in its column.
pub spec fn is_filled(row_of: [u32], links: [Link], pivots: Int, row: Int, column: Int) -> Bool {
  decreases max(pivots, 0)

  if pivots <= 0 { return is_needed(row_of, links, row, row + 1 - column) }
  pivot = pivots - 1
  is_filled(row_of, links, pivot, row, column)
    or (pivot < column
      and is_filled(row_of, links, pivot, row, pivot)
      and is_filled(row_of, links, pivot, column, pivot))
}

// A shape that has a slot for each link has one for every entry that elimination fills.
pub proof fn fill_has_a_slot(
  shape: Shape,
  row_of: [u32],
  links: [Link],
  pivots: Size,
  row: Size,
  column: Size,
) {
  require every link in links { shape.covers(row_of, link) }
  require column <= row < shape.rows(), is_filled(row_of, links, pivots, row, column)

  claim shape.has_slot(row, column)

  if pivots == 0 { return }
  pivot = pivots - 1
  if is_filled(row_of, links, pivot, row, column) {
    fill_has_a_slot(shape, row_of, links, pivot, row, column)
  } else {
    fill_has_a_slot(shape, row_of, links, pivot, row, pivot)
  }
}

// Each entry that has a slot has its own, inside the block.
pub proof fn slots_are_apart(
  shape: Shape,
  row: Size,
  column: Size,
  other_row: Size,
  other_column: Size,
) {
  require shape.has_slot(row, column), shape.has_slot(other_row, other_column)

  claim 0 <= shape.slot(row, column) < shape.slots()
  claim (shape.slot(row, column) == shape.slot(other_row, other_column))
    == (row == other_row and column == other_column)
}
