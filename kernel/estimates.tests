import random
import ../tests/reference

fn level(score: F64, statistic: Statistic) -> F32 {
  Estimator.new(statistic).levels([score; lanes])[0]
}

test "an estimate is within its bound of the reference" (seed: u32) {
  var rng = random.new(seed)
  for statistic in reference.statistics {
    (measure, low, high) = span_for(statistic)
    measured = low + (high - low) * (0.0001 + 0.9998 * rng.float())
    score = if measure is :root { measured * measured } else { measured }
    exact = 2.0 - 2.0 * reference.log_p(score, statistic)
    expect F64(level(score, statistic)).is_near(exact, greatest_error)
  }
}

// test/estimates.stet starts at 1e-9, and without `all` it may step over a span's ends.
test "the sieve can rely on the estimates of tiny and missing scores, and of a span's ends" {
  statistic = each(reference.statistics)
  (measure, low, high) = span_for(statistic)
  var scores: List<F64> = [0.0, -0.0, 5e-324, 1e-45, 1e-30, 1e-12, F64.nan()]
  if statistic is :normal(_) { scores.extend([-5e-324, -1e-45, -1e-30, -1e-12]) }
  for end in [low, high] {
    for step in -8..=8 {
      measured = end * (1.0 + F64(step) * 3e-8)
      scores.push(if measure is :root { measured * measured } else { measured })
    }
  }

  for i, log_p in tails.log_p_values(scores, statistic) {
    expect sieve.is_close(level(scores[i], statistic), log_p, doubt)
  }
}

test "a score that's far out, or out of range, has no estimate" {
  statistic = each(reference.statistics)
  for size in [100.0, 1e39, 2e154, F64.infinity()] {
    expect level(size, statistic) == unknown_level and level(-size, statistic) == unknown_level
  }

  if statistic is :chi_squared(_) { expect level(-5e-324, statistic) == unknown_level }
  expect level(F64.nan(), statistic).is_nan()
}
