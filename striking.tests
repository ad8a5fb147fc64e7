// What a strike does to the rows and the pace, which tests/strike_out.tests can't see.

test "striking out leaves the rows as if the tunnel had never been there" (
  pairs: List<(Id, Id)>,
  choices: List<u8>,
) {
  tunnels = pairs.filter(((a, b)) => a != b).map(((a, b)) => ("{a}", "{b}"))
  var table = Table.new(List.filled_by(12, id => "{id}"), tunnels)
  var links = table.tunnels.keys()
  rows = copy table.row_of
  for choice in choices.first_items(links.size) {
    link = links.remove(choice % links.size)
    _ = table.strike_out("{link.b}", "{link.a}")
    expect table.tunnels.keys() == links and table.row_of == rows
    expect table.block == Block.new(Shape.covering(rows, links))
  }
}

test "slots that are given back don't count toward doubling the block" {
  var table = line_of(400)
  for (a, b) in [("0", "5"), ("10", "13")] { _ = table.add_tunnel(a, b) }
  expect table.pace.widened_by == 6
  _ = table.strike_out("0", "5")
  expect table.pace.widened_by == 2
  for at in 100..103 { _ = table.strike_out("{at}", "{at + 1}") }
  expect table.pace == Pace.new()
}
