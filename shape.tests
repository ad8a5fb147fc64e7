test "a row runs from its first link to the diagonal" {
  shape = Shape.covering([0, 1, 2, 3], [Link { a: 0, b: 1 }, Link { a: 3, b: 1 }])
  expect shape.starts == [0, 1, 3, 4, 7]
  expect shape.slot(3, 1) == 4 and shape.slot(3, 3) == 6
  expect shape.has_slot(3, 2) and not shape.has_slot(3, 0) and not shape.has_slot(2, 1)
}

test "links are placed by their stations' rows" {
  expect Shape.covering([0, 2, 1], [Link { a: 0, b: 1 }]).starts == [0, 1, 2, 5]
}

test "a shape can be empty" {
  shape = Shape.covering([], [])
  expect shape.rows() == 0 and shape.slots() == 0
}

type Row = u32 where it < 8

test "every entry that elimination fills has a slot of its own" (pairs: List<(Row, Row)>) {
  shape = Shape.covering([0, 1, 2, 3, 4, 5, 6, 7], pairs.map(((a, b)) => Link { a, b }))

  // Eliminating a station links all of its later neighbors with one another.
  var is_filled = [[false; 8]; 8]
  for (a, b) in pairs { is_filled[max(a, b)][min(a, b)] = true }
  for pivot in 0..8 {
    for row in pivot + 1..8 {
      for column in pivot + 1..row {
        if is_filled[row][pivot] and is_filled[column][pivot] { is_filled[row][column] = true }
      }
    }
  }

  var slots = List<Int>()
  for row in 0..8 {
    for column in 0..=row {
      is_needed = column == row or is_filled[row][..=column].has(true)
      expect shape.has_slot(row, column) == is_needed
      if is_needed { slots.push(shape.slot(row, column)) }
    }
  }

  expect slots == List.filled_by(shape.slots(), slot => slot)
}

test "a row needs the length that it's laid out with" (pairs: List<(Row, Row)>) {
  (row_of, links) = ([u32(3), 0, 7, 1, 6, 2, 5, 4], pairs.map(((a, b)) => Link { a, b }))
  shape = Shape.covering(row_of, links)
  for row in 0..8 {
    expect length_needed(row_of, links, row) == shape.length(row)
  }
}
