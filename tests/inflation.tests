// Measuring a study's inflation.
import random
import sim
import tails { FactorTooLarge, ScoreOutOfRange, Side, Statistic, inflation_factor, missing }
import ./plain
import ./reference { statistics, stated_error }
import ./shapes { Shape }

fn expect_factor(scores: [F64], statistic: Statistic, expected: F64) {
  factor = inflation_factor(scores, statistic) else panic("there are tests")
  expect reference.error(factor, expected) <= stated_error
}

test "normal scores are measured by their squares, whichever the side" {
  statistic = Statistic.normal(each(Side.all))
  expect_factor([0.5, -1.0, missing, 0.2, 3.0, -40.0], statistic, 2.19810933831773)

  scores: List<F64> = [-2.0, 1.0, missing, missing, 0.0, 9.0]
  expect_factor(scores, statistic, 5.49527334579433)
  expect_factor(scores.reversed(), statistic, 5.49527334579433)
}

test "chi-squared scores are measured against their own degrees' median" {
  expect_factor([1.0, 2.0, 4.0, 30.0], :chi_squared(2), 2.16404256133345)
  expect_factor([0.1, 0.2, 30.0], :chi_squared(1), 0.439621867663547)
  expect inflation_factor([0.0, 0.0, 30.0], :chi_squared(1)) == 0.0
  expect inflation_factor([-0.0], :chi_squared(1))?.bits() == 0
}

test "with no tests there's no factor" {
  expect inflation_factor(List.filled(each(0, 3), missing), each(statistics)) is none
}

test "a factor is refused only if it's too large for a float" {
  expect_factor([1.7e308, 1.7e308], :chi_squared(32), 5.42509460229411e306)
  expect_factor([0.0, 1e154], :normal(:upper), 1.099054669158866e308)
  expect inflation_factor([1.7e308, 1.7e308], :chi_squared(1)) fails FactorTooLarge {}
  expect inflation_factor([-1e154], :normal(:upper)) fails FactorTooLarge {}
  expect "{FactorTooLarge {}}" == "the inflation factor is too large for a float"
}

test "the first score that's out of range is refused, before a factor that's too large" {
  expect inflation_factor([1.7e308, 1.7e308, -1.0], :chi_squared(1)) fails ScoreOutOfRange {
    index: 2,
    ..,
  }

  scores = [1.0, 2e154, 1.0, 1.0, F64.infinity()]
  expect inflation_factor(scores, :normal(:lower)) fails ScoreOutOfRange { index: 1, .. }
}

test "a factor is within the stated error, for every statistic and size of score" {
  statistic = each(statistics)
  null_median = reference.null_median(statistic)
  for size in [5e-324, 1e-160, 0.3, 7.0, 1e9, 1e153] {
    sizes = [size, 3.0 * size]
    mean = if statistic is :normal(_) { 5.0 * size * size } else { 2.0 * size }
    expect_factor(sizes, statistic, mean / null_median)
  }
}

test "a factor is the plain version's, whatever the order and the gaps" (seed: u32, shape: Shape) {
  var rng = random.new(seed)
  statistic = sim.one_of(statistics)
  var scores = shapes.scores(edit rng, shape, statistic, 100 + rng.below(1 << rng.below(14)))
  expected = plain.inflation_factor(scores, statistic)
  expect inflation_factor(scores, statistic) == expected

  scores.grow_by(rng.below(6000), missing)
  rng.shuffle(edit scores)
  expect inflation_factor(scores, statistic) == expected
}

fn inflated_noise(factor: F64) -> List<F64> {
  var rng = random.new(1)
  List.filled_by(1_000_000, _ => factor.sqrt() * rng.normal())
}

fn factor_of(zs: [F64]) -> F64 {
  inflation_factor(zs, :normal(:two_sided)) else panic("there are tests")
}

test "placeholders of 0 are tests, which hide inflation, and missing scores aren't" {
  var zs = inflated_noise(2.25)
  zs[..100_000].fill(0.0)
  expect factor_of(zs).is_near(1.7, 0.05)

  zs[..600_000].fill(0.0)
  hidden = tails.summarize_with_control(zs, :normal(:two_sided), :holm, 0.05, :measured)
  expect hidden.measured_factor == 0.0 and hidden.summary.test_count == 1_000_000
  expect hidden.summary.discoveries.size > 80

  zs[..600_000].fill(missing)
  seen = tails.summarize_with_control(zs, :normal(:two_sided), :holm, 0.05, :measured)
  expect seen.applied_factor.is_near(2.25, 0.03) and seen.summary.test_count == 400_000
  expect seen.summary.discoveries.is_empty()
}

test "rounded scores skew the factor, either way" {
  (factor, skewed) = each((1.23, 1.08), (1.26, 1.41))
  zs = inflated_noise(factor)
  expect factor_of(zs).is_near(factor, 0.01)
  expect factor_of(zs.map(z => z.round_to(1))).is_near(skewed, 0.005)
}
