test "narrowing a row drops its first entries, and keeps all the others" {
  shape = Shape.covering([0, 1, 2, 3], [Link { a: 0, b: 2 }, Link { a: 2, b: 3 }])
  var block = Block { shape, values: [1.0, 2.0, 3.0, 4.0, 5.0, 6.0, 7.0] }
  spare = each(0..=2)
  block.narrow(2, spare)
  expect block.shape.starts == [0, 1, 2, 5 - spare, 7 - spare]
  expect block.values == [1.0, 2.0] + [3.0, 4.0, 5.0][spare..] + [6.0, 7.0]
  expect block.get(2, 2) == 5.0 and block.get(3, 2) == 6.0
}
