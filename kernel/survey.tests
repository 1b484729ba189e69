import random
import ../tails

// Long enough for a second stage in each of two parts.
const size = 100_001

fn expect_exact(log_ps: [F64], keep_up_to: F64) {
  var bands = Bands {}, kept = List<Test>()
  for index, log_p in log_ps {
    if not log_p.is_nan() { bands.add(log_p) }
    if log_p <= keep_up_to { kept.push(Test { index, log_p }) }
  }

  found = of_log_ps(log_ps, keep_up_to)
  expect found.bands == bands and found.kept.flatten() == kept
}

// On either side of a band's edge, at any distance from a float's last digit to half a band.
fn near_an_edge(edit rng: random.Rng) -> F64 {
  edge = F64.from_bits(1.0.bits() + (u64(rng.below(520)) << 45))
  min(1.0 - edge + (rng.float() - 0.5).ldexp(-7 - rng.below(46)), 0.0)
}

test "values that crowd the bands' edges are counted in the right bands" {
  var rng = random.new(1), log_ps = List<F64>()
  for _ in 0..size {
    log_ps.push(if rng.chance(0.01) { F64.nan() } else { near_an_edge(edit rng) })
  }

  expect_exact(log_ps, each(-F64.infinity(), -0.75, -0.7))
}

test "a band's extremes are found, though each is only just beyond the one before" {
  // Every band starts with a value in its middle, and its values spread out from there.
  log_ps = List.filled_by(size, i => {
    spread = F64(i % 50_016) * if i / 128 % 2 == 0 { 1e-12 } else { -1e-12 }
    -(F64(i % 128) + 0.5) / 128.0 + spread
  })

  expect_exact(log_ps, each(-F64.infinity(), -0.75, -0.7))
}

// The score whose log probability is nearest to this one, by bisection.
fn score_for(log_p: F64, statistic: Statistic) -> F64 {
  var low = if statistic is :normal(_) { -9.0 } else { 0.0 }, high = 99.0
  if statistic is :normal(:two_sided) { low = 0.0 }
  for _ in 0..50 {
    middle = (low + high) / 2.0
    if tails.log_p_values([middle], statistic)[0] > log_p { low = middle } else { high = middle }
  }

  low
}

test "scores that are too near a band's edge for an estimate to tell get the right band" {
  statistic = each(Statistic.normal(:two_sided), Statistic.normal(:upper), Statistic.chi_squared(6))
  edges = List.filled_by(65, band => score_for(-F64(band) / 128.0, statistic))
  var rng = random.new(1), scores = List<F64>()
  for _ in 0..size {
    scores.push(edges[rng.below(edges.size)] * (1.0 + (rng.float() - 0.5).ldexp(-rng.below(30))))
  }

  var log_ps = List.filled(size, 0.0)
  expected = of_new_log_ps(scores, statistic, edit log_ps, -0.75)
  expect_exact(log_ps, -0.75)
  for found in [of_log_ps(log_ps, -0.75), of_scores(scores, statistic, 1.0, -0.75)] {
    expect found.bands == expected.bands and found.kept == expected.kept
    expect found.kept_up_to == expected.kept_up_to
  }
}

test "a value above 0 is refused wherever it is, and however small" {
  var log_ps = List.filled_by(size, i => -F64(i % 1009) / 1009.0)
  log_ps[each(0, 90_000, size - 1)] = each(5e-324, 0.002, F64.infinity())
  expect of_log_ps(log_ps, -9.0) fails Refused {}
}
