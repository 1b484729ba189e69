import random
import tails { NotLogProbability, QqPoint, missing, qq_plot }

// Compares the plot with the one that comes from sorting every test.
fn expect_faithful(log_ps: [F64]) {
  sorted = log_ps.filter(log_p => not log_p.is_nan()).sorted()
  points = qq_plot(log_ps)
  expect (points.first()?.rank else 0) == min(1, sorted.size)
  expect (points.last()?.rank else 0) == sorted.size

  for point in points {
    expect point.observed == -sorted[point.rank - 1] / 10.0.ln()
    expect point.expected.is_near(-(F64(point.rank) / F64(sorted.size + 1)).log10(), 1e-14)
  }

  for i in 1..points.size {
    (before, after) = (points[i - 1].rank, points[i].rank)
    expect before < after
    expect before + 1 == after or (1.0 - sorted[before - 1]) / (1.0 - sorted[after - 1]) < 1.01
  }
}

test "the points are those of the full plot, and only close ones are left out" (
  seed: u32,
  size: u8,
) {
  var rng = random.new(seed), log_ps = List<F64>()
  for _ in 0..8 * Int(size) {
    log_p = (1.0 - rng.float()).ln() * if rng.chance(0.1) { 300.0 } else { 1.0 }
    log_ps.push(
      if rng.chance(0.1) { missing } else if rng.chance(0.3) { log_p.round() } else { log_p }
    )
  }

  expect_faithful(log_ps)
}

test "empty, tied and extreme studies are plotted" {
  expect_faithful([])
  expect_faithful([missing, missing])
  expect_faithful([0.0, -0.0, -5e-324])
  expect_faithful(List.filled(100, -3.0))
  expect_faithful([-1.0, -F64.infinity(), F64.min_value(), -1e300])
}

test "a large study with nothing to discover gives few points, all on the diagonal" {
  points = qq_plot(List.filled_by(100_000, i => (F64(i + 1) / 100_001.0).ln()))
  expect points.size < 1000
  expect points.all(point => point.observed.is_near(point.expected, 1e-14))
}

expect qq_plot([missing, 0.0]) == [QqPoint { rank: 1, expected: 2.0.log10(), observed: 0.0 }]
expect qq_plot([-1.0, 7.3]) fails NotLogProbability { index: 1, .. }
