// What a refusal says, and which slip it's for when a call has two.

import skyline { Problem, Table }
import ./helpers { refusal_of }

// Every own entry is 1, except that Adit's may be another.
fn line(adit: F64 = 1.0) -> Table {
  var table = Table.new(["Portal", "Adit", "Sump"], [("Portal", "Adit"), ("Adit", "Sump")])
  for name in ["Portal", "Sump"] { table.set(name, name, 1.0) }
  table.set("Adit", "Adit", adit)
  table
}

fn words_of(call: fn() fails Problem) -> Text {
  problem = refusal_of(call) else return "accepted"
  "{problem}"
}

fn words_of_solving(table: Table, right_side: [(Text, F64)]) -> Text {
  words_of(() => { _ = table.factor().solve(Map.of_pairs(copy right_side)) })
}

test "a call with two slips is refused for a station first, then a tunnel, and then a number" {
  var table = line()
  nan = F64.nan()
  expect words_of(() => { _ = Table.new(["Adit", "Adit"], [("Adit", "Stope")]) })
    == "there's already a station Adit"
  expect words_of(() => table.set("Portal", "Sump", nan)) == "no tunnel joins Portal and Sump"
  expect words_of(() => table.add("Winze", "Stope", nan)) == "there's no station Winze"
  expect words_of_solving(table, [("Sump", nan), ("Stope", 0.0)]) == "there's no station Stope"
  expect words_of_solving(table, [("Sump", nan), ("Adit", nan)])
    == "the right side for Adit isn't a finite number"
}

test "a change that's refused says why" {
  var table = line()
  expect words_of(() => table.set("Sump", "Adit", F64.nan()))
    == "the entry for Sump and Adit wouldn't be a finite number"
  expect words_of(() => { _ = table.add_tunnel("Adit", "Adit") })
    == "a tunnel can't join Adit to itself"
}

test "equations that can't be solved say why" {
  expect words_of(() => { _ = line(adit: 0.0).factor() })
    == "the equations aren't positive definite at Adit, or are singular to within max_condition"
  expect words_of_solving(line(adit: 1e-300), [("Adit", 1e300)]) == "solving for Adit overflowed"
  expect words_of(() => { _ = line(adit: 1e-309).factor().precisions() })
    == "solving for Adit overflowed"
}

test "a refusal names the stations that it's about" {
  problem = each(
    Problem.unknown_station("Adit"),
    :duplicate_station("Adit"),
    :tunnel_to_itself("Adit"),
    :no_tunnel("Adit", "Sump"),
    :not_finite("Sump", "Adit"),
    :not_positive_definite("Adit"),
    :right_side_not_finite("Adit"),
    :overflow("Adit"),
    :too_far_apart("Adit"),
  )

  expect "{problem}".contains("Adit")
}
