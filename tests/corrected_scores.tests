// Correcting the scores for a given factor.
import random
import tails { Factor, ScoreOutOfRange, Side, Statistic, corrected_scores, missing }
import ./reference { statistics, stated_error }

fn bits_of(values: [F64]) -> List<u64> { values.map(value => value.bits()) }

test "a normal score is divided by the factor's square root, and keeps its sign" {
  scores = [-2.0, 1.0, missing, missing, 0.0, 9.0]
  expected = [-0.853169547623, 0.426584773812, missing, missing, 0.0, 3.8392629643]
  corrected = corrected_scores(scores, :normal(each(Side.all)), 5.49527334579433)
  expect corrected.size == expected.size
  for i, score in corrected {
    expect if expected[i].is_nan() { score.is_nan() } else { score.is_near(expected[i], 1e-11) }
  }
}

test "a chi-squared score is divided by the factor" {
  corrected = corrected_scores([6.0, missing, 0.0], :chi_squared(each(1, 32)), 4.0)
  expect bits_of(corrected) == bits_of([1.5, missing, 0.0])
}

test "a factor up to 1 leaves the scores as they are" {
  scores = [0.1, -0.0, missing, 5e-324, 1e154]
  factor = each(0.0, 5e-324, 0.9, 1.0.nextafter(0.0), 1.0)
  expect bits_of(corrected_scores(scores, each(statistics), factor)) == bits_of(scores)
}

// Dividing would bring each of these into range, even the negative one, which would round to -0.
const barely_refused: List<(Statistic, F64)> = [
  (:normal(:two_sided), 2e154),
  (:normal(:lower), -2e154),
  (:chi_squared(1), -5e-324),
]

test "the range applies to the scores as they're given" {
  (statistic, score) = each(barely_refused)
  scores = [1.0, score, F64.infinity()]
  expect corrected_scores(scores, statistic, each(0.5, 100.0)) fails ScoreOutOfRange {
    index: 1,
    score,
  }
}

// The reference takes a float, so this adds its slope times what the division rounded away.
fn exact_log_p(score: F64, statistic: Statistic, factor: F64) -> F64 {
  divisor = if statistic is :normal(_) { factor.sqrt() } else { factor }
  divisor_error = if statistic is :normal(_) {
    divisor.mul_add(divisor, -factor) / factor
  } else {
    0.0
  }

  rounded = score / divisor
  lost = rounded.mul_add(-divisor, score) / score + divisor_error / 2.0
  log_p = reference.log_p(rounded, statistic)
  log_p + lost * (log_p - reference.log_p(rounded * (1.0 - 1e-6), statistic)) / 1e-6
}

test "ln(p) is within the stated error for the exactly corrected score" (seed: u32) {
  var rng = random.new(seed)
  for statistic in statistics {
    factor: Factor = if rng.chance(0.7) { 1.0 + rng.float() } else { 1e300.pow(rng.float()) }
    var scores = List<F64>()
    for _ in 0..20 {
      size = if rng.chance(0.8) {
        12.0 * rng.float() * factor.sqrt()
      } else {
        1e153.pow(rng.float())
      }

      scores.push(if statistic is :normal(_) { size.copysign(rng.normal()) } else { size * size })
    }

    for i, log_p in tails.log_p_values(corrected_scores(scores, statistic, factor), statistic) {
      expect reference.error(log_p, exact_log_p(scores[i], statistic, factor)) <= stated_error
    }
  }
}
