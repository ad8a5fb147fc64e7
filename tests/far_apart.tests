// Entries can be so far apart that a step of solving underflows, which mustn't cost an answer.

import math
import random
import skyline { Table }
import ./helpers { Entry, each_order, table_of }

// Solves for a Portal that's fixed at 412 with a weight of 1e300, and legs that are all level.
fn expect_all_at_412(take table: Table) {
  table.set("Portal", "Portal", 1e300)
  for _, height in table.factor().solve(Map.of_pairs([("Portal", 4.12e302)])) {
    expect height.is_near(412.0, 1e-9)
  }
}

test "a very light leg carries the height of a very heavy station" {
  weight = each(1e-30, 1e-20)
  entries: List<Entry> = [("Adit", "Adit", weight), ("Portal", "Adit", -weight)]
  expect_all_at_412(table_of(each_order(["Portal", "Adit"]), entries))
}

test "so does a light leg that only elimination joins to the heavy station" {
  expect_all_at_412(table_of(each_order(["Portal", "Adit", "Sump"]), [
    ("Adit", "Adit", 1000.0),
    ("Sump", "Sump", 1e-30),
    ("Portal", "Adit", -1000.0),
    ("Adit", "Sump", -1e-30),
    ("Portal", "Sump", 0.0),
  ]))
}

// Stations "0", "1" and so on, with the whole square of their entries.
type Square = List<List<F64>>

// Solves with a table that has the stations in a random order.
fn solve(square: Square, right_side: [F64], edit rng: random.Rng) -> List<F64> {
  var names = List.filled_by(square.size, at => "{at}")
  rng.shuffle(edit names)
  var entries = List<Entry>()
  for a, row in square {
    for b, entry in row[..=a] {
      if entry != 0.0 { entries.push(("{a}", "{b}", entry)) }
    }
  }

  given = Map.of(List.filled_by(square.size, at => at), at => ("{at}", right_side[at]))
  answers = table_of(names, entries).factor().solve(given)
  List.filled_by(square.size, at => answers["{at}"])
}

fn any_size(lowest: Int, highest: Int, edit rng: random.Rng) -> F64 {
  (1.0 + rng.float()).ldexp(rng.between(lowest, highest))
}

fn any_sign(edit rng: random.Rng) -> F64 {
  if rng.chance(0.5) { 1.0 } else { -1.0 }
}

// Each station has a grade, and a leg has the lower grade of its ends. Every station has a leg to
// an earlier one that's no worse, so the heights are well determined, whatever the grades are.
test "a level survey gets its height back, however far apart its weights are" {
  var rng = random.new(each(0..20))
  for _ in 0..100 {
    size = if rng.chance(0.9) { rng.between(2, 6) } else { rng.between(16, 40) }
    grades = List.filled_by(size, _ => rng.between(-1020, 1000)).sorted().reversed()
    var square = List.filled(size, List.filled(size, 0.0))
    weight_of_portal = F64(1).ldexp(grades[0])
    square[0][0] = weight_of_portal
    for a in 1..size {
      for _ in 0..rng.between(1, 3) {
        b = rng.below(a)
        weight = any_size(grades[a], grades[a], edit rng)
        for end in [a, b] { square[end][end] += weight }
        square[a][b] -= weight
        square[b][a] -= weight
      }
    }

    height = if grades[0] > 0 and rng.chance(0.5) { any_size(-1000, 0, edit rng) } else { 412.0 }
    right_side = List.filled_by(size, at => if at == 0 { weight_of_portal * height } else { 0.0 })
    for answer in solve(square, right_side, edit rng) {
      expect (answer / height).is_near(1.0, 2e-12)
    }
  }
}

// Returns how far an equation is from holding, as a share of its terms, which may be beyond the
// range of an F64. An unknown is allowed the error that it would have if its size were `least`.
fn imbalance(entries: [F64], right_side: F64, answers: [F64], least: F64) -> F64 {
  (factors, unknowns) = (entries + [right_side], answers + [-1.0])
  sizes = unknowns.map(unknown => max(unknown.abs(), least))
  var top = -5000
  for at, factor in factors {
    if factor != 0.0 { top = max(top, factor.frexp().1 + sizes[at].frexp().1) }
  }

  fractions = factors.map(factor => factor.frexp().0)
  var terms = List<F64>(), total = 0.0
  for at, factor in factors {
    if factor == 0.0 {
      terms.push(0.0)
      continue
    }

    shift = factor.frexp().1 - top
    terms.push(unknowns[at].ldexp(shift))
    total += fractions[at].abs() * sizes[at].ldexp(shift)
  }

  math.exact_dot(fractions, terms).abs() / total
}

// Returns a square that's far from singular, with its entries anywhere in the range of an F64.
fn any_square(sign_of: fn(Int, Int) -> F64, size: Int, edit rng: random.Rng) -> Square {
  var square = List.filled(size, List.filled(size, 0.0))
  for a in 0..size {
    square[a][a] = any_size(-1020, 1020, edit rng)
    for _ in 0..min(a, 2) {
      b = rng.below(a)
      most = square[a][a].sqrt() * square[b][b].sqrt() / F64(2 * size)
      weaker_by = if rng.chance(0.5) { 0 } else { rng.below(1200) }
      square[a][b] = sign_of(a, b) * (most * rng.float()).ldexp(-weaker_by)
      square[b][a] = square[a][b]
    }
  }

  square
}

// Solves for a right side with a few values of any size, and returns the worst imbalance. `least`
// is given the answers. Only an overflow is a reason to refuse them.
fn worst_imbalance(
  square: Square,
  signs: [F64],
  least: fn([F64]) -> F64,
  edit rng: random.Rng,
) -> F64 {
  var right_side = List.filled(square.size, 0.0)
  for _ in 0..rng.between(1, 3) {
    at = rng.below(square.size)
    right_side[at] = signs[at] * any_size(-1070, 1020, edit rng)
  }

  answers = solve(square, right_side, edit rng) catch problem {
    // As powers of two, no step for a station is much more than a push times or over its root.
    roots = List.filled_by(square.size, at => square[at][at].sqrt().log2())
    pushes = List.filled_by(square.size, at => right_side[at].abs().log2() - roots[at])
    expect problem is :overflow(name)
      and name.to_int() is some(at)
      and pushes.any(push => push + roots[at].abs() > 1020.0)
    return 0.0
  }

  floor = max(least(answers), F64.smallest_normal())
  var worst = 0.0
  for at, entries in square {
    worst = max(worst, imbalance(entries, right_side[at], answers, floor))
  }

  worst
}

test "where nothing cancels, every equation holds to within rounding of its own terms" {
  var rng = random.new(each(0..20))
  for _ in 0..200 {
    // With these signs, each station pulls its neighbors the way that they're already going.
    signs = List.filled_by(rng.between(2, 8), _ => any_sign(edit rng))
    square = any_square((a, b) => -signs[a] * signs[b], signs.size, edit rng)
    expect worst_imbalance(square, signs, _ => 0.0, edit rng) < 1e-14
  }
}

fn largest_of(answers: [F64]) -> F64 { answers.map(answer => answer.abs()).max() else 0.0 }

test "with any signs, every equation holds to within rounding of the largest unknown" {
  var rng = random.new(each(0..20))
  for _ in 0..200 {
    signs = List.filled_by(64, _ => any_sign(edit rng))
    square = any_square((a, b) => signs[8 * a + b], rng.between(2, 8), edit rng)
    expect worst_imbalance(square, signs, largest_of, edit rng) < 1e-11
  }
}

// Nothing underflows here, but eliminating "0" first gives "2" a term that is far larger than its
// own, and so is the rounding error in it.
test "a heavy station's rounding doesn't swamp a light one's equation" {
  var rng = random.new(each(0..60))
  heavy = any_size(40, 400, edit rng)
  square: Square = [[1.0, 0.3 * heavy, 0.7], [0.3 * heavy, heavy * heavy, 0.1], [0.7, 0.1, 1.1]]
  right_side = square.map(entries => 412.0 * entries.sum())
  answers = solve(square, right_side, edit rng)
  for at, entries in square {
    expect imbalance(entries, right_side[at], answers, largest_of(answers)) < 1e-11
  }
}

test "a huge height elsewhere doesn't hide one that was lost" {
  var rng = random.new(each(0..12))
  square: Square = [[1e300, -1e-30, 0.0], [-1e-30, 1e-30, 0.0], [0.0, 0.0, 1.0]]
  expect solve(square, [4.12e302, 0.0, 1e300], edit rng)[1].is_near(412.0, 1e-9)
}

// Each station of the ring is held so firmly that it moves a 100th as far as the one before.
test "a push that fades to nothing is followed all the way, and isn't refused" {
  var rng = random.new(1), square = List.filled(700, List.filled(700, 0.0))
  unit = each(1e-200, 1.0)
  for at in 0..700 {
    square[at][at] = 100.0 * unit
    square[at][(at + 1) % 700] = -unit
    square[(at + 1) % 700][at] = -unit
  }

  right_side = [each(412.0, 1e300) * unit] + List.filled(699, 0.0)
  answers = solve(square, right_side, edit rng)
  expect answers[350] == 0.0
  for at, entries in square {
    expect imbalance(entries, right_side[at], answers, F64.smallest_normal()) < 1e-14
  }
}

test "own entries more than 1e600 times apart are solved, or refused by name" {
  table = table_of(each_order(["Portal", "Adit"]), [
    ("Portal", "Portal", 1e305),
    ("Adit", "Adit", 1e-315),
    ("Portal", "Adit", -5e-6),
  ])

  if table.stations()[0] == "Adit" {
    expect table.factor() fails :not_positive_definite("Portal")
  } else {
    answers = table.factor().solve(Map.of_pairs([("Portal", 0.75e5)]))
    expect answers["Adit"].is_near(5e9, 100.0)
  }
}
