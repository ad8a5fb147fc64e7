// Compares the precisions with the inverse of a full square, as a caller sees them.

import random
import skyline { Table }
import ../samples { plain_inverse }
import ./helpers { Stations }

// Stations "0", "1" and so on. Each tunnel is listed once, as first given, with its lower end
// first.
data Survey { table: Table, tunnels: List<(Int, Int)> }

// Gives the tunnels from either end and in all three ways, with some repeats and renumberings.
fn any_survey(size: Int, edit rng: random.Rng) -> Survey {
  var pairs = List<(Int, Int)>(), tunnels = List<(Int, Int)>()
  for _ in 0..rng.below(3 * size) {
    (a, b) = (rng.below(size), rng.below(size))
    if a == b { continue }
    pairs.push((a, b))
    tunnels.push_unique((min(a, b), max(a, b)))
  }

  named = pairs.map(((a, b)) => ("{a}", "{b}"))
  declared = rng.below(named.size + 1)
  var table = Table.new(List.filled_by(size, at => "{at}"), named[..declared])
  for list in named[declared..].chunks(rng.between(1, 6)) {
    if rng.chance(0.1) { table.renumber() }
    if rng.chance(0.5) {
      _ = table.add_tunnels(list)
    } else {
      for (a, b) in list { _ = table.add_tunnel(a, b) }
    }
  }

  Survey { table, tunnels }
}

// Returns a square that's far from singular. Its tunnels have any sign, and some are far weaker
// than their stations, or zero.
fn any_square(size: Int, tunnels: [(Int, Int)], edit rng: random.Rng) -> List<List<F64>> {
  var square = List.filled(size, List.filled(size, 0.0))
  for a in 0..size { square[a][a] = 0.1 + rng.float() }
  for (a, b) in tunnels {
    square[a][b] =
      (rng.float() * 2.0 - 1.0).ldexp(if rng.chance(0.8) { 0 } else { -rng.below(1200) })
    square[b][a] = square[a][b]
    for end in [a, b] { square[end][end] += square[a][b].abs() }
  }

  // With ones on the diagonal, every variance is from 1 to a few hundred.
  List.filled_by(size, a => List.filled_by(size, b => {
    square[a][b] / (square[a][a] * square[b][b]).sqrt()
  }))
}

// Station a's row and column are both multiplied by 2 to the power scales[a], which just divides
// the inverse's by the same.
fn expect_full_inverse(scales: [Int], edit rng: random.Rng) {
  size = scales.size
  Survey { table: empty, tunnels } = any_survey(size, edit rng)
  var table = empty
  square = any_square(size, tunnels, edit rng)
  for (a, b) in tunnels + List.filled_by(size, a => (a, a)) {
    table.set("{a}", "{b}", square[a][b].ldexp(scales[a] + scales[b]))
  }

  unscaled = plain_inverse(square)
  inverse = List.filled_by(size, a => {
    List.filled_by(size, b => unscaled[a][b].ldexp(-scales[a] - scales[b]))
  })

  usage = table.usage()
  precisions = table.factor().precisions()
  (variances, listed) = (precisions.variances(), precisions.tunnels())
  expect precisions.usage() == usage and variances.size == size
  expect listed.map(tunnel => (tunnel.a, tunnel.b)) == tunnels.map(((a, b)) => ("{a}", "{b}"))
  for a, variance in variances {
    expect (variance / inverse[a][a]).is_near(1.0, 1e-13)
    expect precisions.variance("{a}") == variance
      and precisions.covariance("{a}", "{a}") == variance
    expect precisions.variance_of_difference("{a}", "{a}").bits() == 0
    for b in 0..a {
      if not tunnels.has((b, a)) {
        expect precisions.covariance("{a}", "{b}") fails :no_tunnel(_, _)
      }
    }
  }

  for at, (a, b) in tunnels {
    (covariance, difference) = (listed[at].covariance, listed[at].variance_of_difference)
    sum = inverse[a][a] + inverse[b][b]
    expect (covariance - inverse[a][b]).abs() / variances[a].sqrt() / variances[b].sqrt() < 1e-13
    expect (difference - (sum - 2.0 * inverse[a][b])).abs() / sum < 1e-13
    for (from, to) in [(a, b), (b, a)] {
      expect precisions.covariance("{from}", "{to}").bits() == covariance.bits()
      expect precisions.variance_of_difference("{from}", "{to}").bits() == difference.bits()
    }
  }
}

test "a survey that grew at random has a full square's precisions" (size: Stations, seed: u16) {
  var rng = random.new(seed)
  expect_full_inverse(List.filled(size, 0), edit rng)
}

// Own entries go from 1e-304 to 1e307, so that many steps of factoring and inverting underflow.
test "the precisions are right whatever the sizes of the entries" {
  var rng = random.new(each(0..20))
  for _ in 0..50 {
    size = if rng.chance(0.9) { rng.between(2, 8) } else { rng.between(16, 40) }
    scales = List.filled_by(size, _ => [-505, 511, rng.between(-505, 511)][rng.below(3)])
    expect_full_inverse(scales, edit rng)
  }
}

// With no limit on the condition, these figures can be mostly rounding error.
test "rounding never leaves a variance at zero or a difference below it" {
  var rng = random.new(each(0..20)), checked = 0
  for _ in 0..200 {
    size = rng.between(3, 12)
    Survey { table: empty, tunnels } = any_survey(size, edit rng)
    var table = empty
    for a in 0..size { table.set("{a}", "{a}", F64(10).pow(-16.0 * rng.float())) }
    for (a, b) in tunnels {
      weight = F64(10).pow(18.0 * rng.float())
      for end in [a, b] { table.add("{end}", "{end}", weight) }
      table.set("{a}", "{b}", if rng.chance(0.8) { -weight } else { weight })
    }

    factors = table.factor(max_condition: F64.infinity()) catch _ { continue }
    precisions = factors.precisions()
    expect precisions.variances().all(variance => variance > 0.0)
    expect precisions.tunnels().all(tunnel => tunnel.variance_of_difference >= 0.0)
    checked += 1
  }

  expect checked > 50
}
