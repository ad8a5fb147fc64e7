// The offset table of a skyline, which says where each row lies in the block.
//
// Only the lower triangle is stored. A row runs from its first needed column to the diagonal, with
// no gaps, and the rows follow one another.

// Two different stations, or two different rows, in either order.
pub data Link { a: u32, b: u32 }

// Row r is the slots starts[r]..starts[r + 1].
pub type Shape { pub readonly starts: List<Size> }

// Returns the smallest shape that has a slot for each link, if station s is given row row_of[s].
pub fn Shape.covering(row_of: [u32], links: [Link]) -> Shape {
  // Each item after the first holds a row's length, until they're added up.
  var starts = List<Size>.filled(row_of.size + 1, 1)
  for link in links {
    (row, column) = lower(row_of[link.a], row_of[link.b])
    starts[row + 1] = max(starts[row + 1], row - column + 1)
  }

  starts[0] = 0
  for row in 0..row_of.size { starts[row + 1] += starts[row] }
  Shape { starts }
}

// Returns the row and the column at which a symmetric entry is stored.
pub fn lower(i: Int, j: Int) -> (Int, Int) { (max(i, j), min(i, j)) }

pub fn Shape.rows(self) -> Int { @starts.size - 1 }

pub fn Shape.slots(self) -> Size { @starts[@rows()] }

pub fn Shape.length(self, row: Int) -> Int { @starts[row + 1] - @starts[row] }

pub fn Shape.first_column(self, row: Int) -> Int { row + 1 - @length(row) }

pub fn Shape.has_slot(self, row: Int, column: Int) -> Bool {
  0 <= column <= row < @rows() and column >= @first_column(row)
}

// Returns an entry's position in the block.
pub fn Shape.slot(self, row: Int, column: Int) -> Int {
  require @has_slot(row, column)

  @starts[row + 1] - 1 - (row - column)
}

// Adds a last row that has only its diagonal.
pub fn Shape.add_row(edit self) { @starts.push(@slots() + 1) }

// Gives a row more slots at its left end.
pub fn Shape.widen(edit self, row: Int, extra: Size) {
  require 0 <= row < @rows(), extra <= @first_column(row)

  for later in row + 1..@starts.size { @starts[later] += extra }
}
