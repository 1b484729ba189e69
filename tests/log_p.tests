import random
import sim
import tails { Degrees, ScoreOutOfRange, Side, Statistic, log_p_values, missing }
import ./reference { statistics, stated_error }

fn expect_accurate(scores: [F64], statistic: Statistic) {
  for i, log_p in log_p_values(scores, statistic) {
    expect reference.error(log_p, reference.log_p(scores[i], statistic)) <= stated_error
    expect log_p <= 0.0
  }
}

// Most are central or near the switch to the far tail, and the rest are of any size in the range.
fn random_scores(edit rng: random.Rng, statistic: Statistic, count: Size) -> List<F64> {
  var scores = List<F64>()
  for _ in 0..count {
    size = if rng.chance(0.8) { 12.0 * rng.float() } else { 10.0.pow(174.0 * rng.float() - 20.0) }
    scores.push(match statistic {
      :normal(_) => if rng.chance(0.5) { size } else { -size }
      :chi_squared(_) => size * size
    })
  }

  scores
}

fn log_p(score: F64, statistic: Statistic) -> F64 { log_p_values([score], statistic)[0] }

expect log_p(0.0, :normal(:two_sided)) == 0.0
expect log_p(1.959963984540054, :normal(:two_sided)).exp().is_near(0.05, 1e-15)
expect log_p(-40.0, :normal(:two_sided)).is_near(-803.9152948331938, 1e-12)
expect log_p(1.6448536269514722, :normal(:upper)).exp().is_near(0.05, 1e-15)
expect log_p(1.6448536269514722, :normal(:lower)).exp().is_near(0.95, 1e-15)
expect log_p(7.814727903251179, :chi_squared(3)).exp().is_near(0.05, 1e-15)
expect log_p(3000.0, :chi_squared(2)) == -1500.0
expect Degrees.of(0) is none and Degrees.of(33) is none
expect log_p_values([], :normal(:two_sided)).is_empty()

test "results are within the stated error" (seed: u32) {
  var rng = random.new(seed)
  for statistic in statistics {
    expect_accurate(random_scores(edit rng, statistic, 100), statistic)
  }
}

test "normal results are within the stated error at the seams and the ends of the range" {
  sizes = [0.0, 5e-324, 1e-170, 10.0.nextafter(0.0), 10.0, 10.0.nextafter(11.0), 38.5, 1e154]
  expect_accurate(sizes.flat_map(size => [size, -size]), :normal(each(Side.all)))
}

test "chi-squared results are within the stated error at the seams and the ends of the range" {
  scores = [0.0, 5e-324, 1e-30, 100.0.nextafter(0.0), 100.0, 1490.0, 1e300, F64.max_value()]
  expect_accurate(scores, :chi_squared(each(1..=32)))
}

test "a result doesn't depend on the score's position or neighbors" (seed: u32, count: u8) {
  var rng = random.new(seed)
  statistic = sim.one_of(statistics)
  var scores = random_scores(edit rng, statistic, count)
  for edit score in scores {
    if rng.chance(0.1) { score = missing }
  }

  for i, found in log_p_values(scores, statistic) {
    expect found.bits() == log_p(scores[i], statistic).bits()
    expect found.is_nan() == scores[i].is_nan()
  }
}

test "0 and -0 get the same result" {
  statistic = each(statistics)
  expect log_p(0.0, statistic) == log_p(-0.0, statistic)
}

test "a normal score that's out of range is refused" {
  score = each(1e154.nextafter(1e155), F64.infinity()) * each(1.0, -1.0)
  expect log_p_values([1.0, missing, score], :normal(each(Side.all))) fails ScoreOutOfRange {
    index: 2,
    score,
  }
}

test "a chi-squared score that's out of range is refused" {
  score = each(-5e-324, -2.0, F64.infinity(), -F64.infinity())
  expect log_p_values([1.0, missing, score], :chi_squared(each(1, 2, 3))) fails ScoreOutOfRange {
    index: 2,
    score,
  }
}

test "a refusal leaves the caller's list as it was" {
  var log_ps = [7.0, 7.0]
  expect tails.write_log_p_values([1.0, -1.0], :chi_squared(1), edit log_ps) fails ScoreOutOfRange {
    index: 1,
    ..,
  }

  expect log_ps == [7.0, 7.0]
}

test "a long list's results and first failure keep their positions" {
  var scores = List.filled_by(40_001, i => F64(i % 13))
  short = log_p_values(scores[..13], :normal(:two_sided))
  expect log_p_values(scores, :normal(:two_sided)) == List.filled_by(40_001, i => short[i % 13])

  scores[20_000] = F64.infinity()
  scores[40_000] = F64.infinity()
  expect log_p_values(scores, :normal(:two_sided)) fails ScoreOutOfRange { index: 20_000, .. }
}
