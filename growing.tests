// When a new tunnel is widened for, and when the stations are renumbered.

test "a new tunnel widens its row, and the values stay where they were" {
  var table = three_in_line()
  table.set("A", "B", -0.0)
  table.set("B", "C", 5e-324)
  table.set("C", "C", 7.0)
  table.add_station("D")

  expect table.add_tunnel("A", "C") == Growth {
    decision: :widened,
    before: Usage { block_bytes: 48, offset_bytes: 40 },
    after: Usage { block_bytes: 56, offset_bytes: 40 },
  }

  expect table.get("A", "B").bits() == 1 << 63 and table.get("B", "C").bits() == 1
  expect table.get("C", "C") == 7.0 and table.get("A", "C") == 0.0 and table.get("D", "D") == 0.0
}

test "a tunnel that's added again keeps its entry" {
  var table = Table.new(["A", "B", "C"], [("A", "B"), ("B", "C"), ("A", "C")])
  table.set("A", "C", 4.0)
  growth = table.add_tunnel("C", "A")
  expect growth.decision == :already_fits and growth.after == growth.before
  expect table.get("A", "C") == 4.0
}

test "a station or a tunnel that's refused adds nothing" {
  var table = three_in_line()
  expect table.add_station("B") fails :duplicate_station("B")
  expect table.add_tunnel("B", "B") fails :tunnel_to_itself("B")
  expect table.add_tunnel("B", "Z") fails :unknown_station("Z")
  expect table == three_in_line()
}

test "a tunnel inside a row's reach needs no more room" {
  var table = line_of(100)
  expect table.add_tunnel("50", "53").decision == :widened
  growth = table.add_tunnel("51", "53")
  expect growth.decision == :already_fits and growth.after == growth.before
}

test "a distant tunnel is widened for if renumbering would do no better" {
  // A ring needs 3n - 3 slots either way.
  var table = line_of(100)
  growth = table.add_tunnel("0", "99")
  expect growth.decision == :widened and growth.after.block_bytes == 8 * 297
}

test "a distant tunnel renumbers the stations if that beats widening" {
  var table = line_of(100)
  table.set("0", "1", 0.1)
  table.add_station("portal")
  growth = table.add_tunnel("portal", "0")
  expect growth.decision == :renumbered and growth.after.block_bytes == 8 * 201
  expect table.get("1", "0") == 0.1
}

// Adds a station with one tunnel, and returns how room was found for that.
fn dig(edit table: Table, name: Str, from: Str) -> Decision {
  table.add_station(name)
  table.add_tunnel(name, from).decision
}

test "a tunnel is distant once it lengthens a row by an eighth of the stations" {
  // The spur is the 400th station, and its row would reach back 49 or 50 places.
  var near = line_of(399), far = line_of(399)
  expect dig(edit near, "spur", "350") == :widened
  expect dig(edit far, "spur", "349") == :renumbered
}

test "new tunnels earn a try back, however many renumberings were asked for" {
  var table = line_of(401)
  for _ in 0..each(16, 500) { table.renumber() }

  // The line had 400 tunnels, so it takes more than 50 new ones.
  for at in 401..451 { expect dig(edit table, "{at}", "{at - 1}") == :widened }
  expect dig(edit table, "too soon", "200") == :widened
  expect dig(edit table, "in time", "100") == :renumbered
}

test "short tunnels are widened for until they've doubled the block" {
  var table = line_of(100), spurs = 0
  loop {
    table.add_station("spur {spurs}")
    growth =
      table.add_tunnel("spur {spurs}", if spurs < 7 { "{93 + spurs}" } else { "spur {spurs - 7}" })
    spurs += 1
    if growth.decision is not :widened { break }
  }

  // Each spur is a diagonal and 7 slots of widening, on top of the line's 199.
  expect spurs == 34
}

test "digging at both ends of a line doesn't renumber it for every tunnel" {
  var table = line_of(400), ends: List<Text> = ["0", "399"], renumberings = 0
  for step in 0..400 {
    table.add_station("new {step}")
    growth = table.add_tunnel(ends[step % 2], "new {step}")
    ends[step % 2] = "new {step}"
    if growth.decision is :renumbered { renumberings += 1 }
    expect growth.after.block_bytes <= 2 * 8 * 2 * (401 + step)
  }

  expect 1 <= renumberings <= 40
}

test "a list gets a try, however short its tunnels and however many tries came before" {
  var table = line_of(400)
  for _ in 0..each(0, 500) { table.renumber() }
  table.add_station("spur")
  expect (copy table).add_tunnel("spur", "395").decision == :widened
  expect table.add_tunnels([("spur", "395")]).decision == :renumbered
}

test "a list that fits isn't renumbered for, even where that would shrink the block" {
  var table = line_of(400)
  expect dig(edit table, "spur", "395") == :widened and (copy table).renumber()
  (rows, pace) = (copy table.row_of, copy table.pace)
  expect table.add_tunnels([]).decision == :already_fits
  expect table.add_tunnels([("398", "spur")]).decision == :already_fits
  expect table.row_of == rows and table.pace == pace and table.set("spur", "398", 1.0) succeeds
}

test "a list counts as one try" {
  var table = line_of(400)
  earlier = each(14, 15)
  for _ in 0..earlier { table.renumber() }
  expect table.add_tunnels([("0", "2"), ("5", "7")]).decision == :widened
  expect table.pace.widened_by == 2
  expect dig(edit table, "spur", "200") == if earlier < 15 { :renumbered } else { :widened }
}

test "a list's new tunnels earn tries back, and its repeats don't" {
  var table = line_of(400)
  for _ in 0..16 { table.renumber() }

  // The 399 tunnels earn one try at 449, and a second at 506. The list uses one.
  new_ones = each(106, 107)
  tunnels = List.filled_by(new_ones, at => ("{at}", "{at + 2}"))
  _ = table.add_tunnels(tunnels + tunnels + [("0", "1")])
  expect table.pace.is_worth_trying(50, 1_000_000, 400) == (new_ones == 107)
}

test "a list takes the smaller of widening and renumbering, and widens in a tie" (
  earlier: List<(Id, Id)>,
  listed: List<(Id, Id)>,
) {
  var table = Table.new(List.filled_by(12, id => "{id}"), [])
  for (a, b) in earlier.first_items(8) {
    if a != b { _ = table.add_tunnel("{a}", "{b}") }
  }

  pairs = listed.filter(((a, b)) => a != b)
  var lengths = List.filled_by(12, row => table.block.shape.length(row))
  for (a, b) in pairs {
    (row, column) = lower(table.row_of[a], table.row_of[b])
    lengths[row] = max(lengths[row], row - column + 1)
  }

  (rows, slots, widened) = (copy table.row_of, table.block.shape.slots(), lengths.sum())
  growth = table.add_tunnels(pairs.map(((a, b)) => ("{a}", "{b}")))
  renumbered = Layout.proposed(12, table.tunnels.keys()).shape.slots()
  if slots < widened and renumbered < widened {
    expect growth.decision == :renumbered and growth.after.block_bytes == 8 * renumbered
  } else {
    expect growth.decision == if slots < widened { :widened } else { :already_fits }
    expect growth.after.block_bytes == 8 * widened and table.row_of == rows
  }
}

test "a renumbering on request is accepted only if it shrinks the block" {
  var table = line_of(100)
  table.add_station("spur")
  _ = table.add_tunnel("spur", "95")
  before = table.usage()
  expect table.renumber() and table.usage().block_bytes < before.block_bytes

  settled = copy table
  expect not table.renumber() and table.row_of == settled.row_of and table.block == settled.block
}
