import random

test "analyze goes from scores to discoveries and a plot" {
  scores: List<F64> = [0.3, -40.0, missing, 1.1, 5.6]
  analysis = analyze(scores, :normal(:two_sided), :benjamini_hochberg, 0.05)
  expect analysis.test_count == 4
  expect analysis.log_ps.map(probability_text)
    == ["7.64e-1", "7.31e-350", "missing", "2.71e-1", "2.14e-8"]
  expect analysis.discoveries.map(discovery => discovery.index) == [1, 4]
  expect probability_text(analysis.discoveries[0].adjusted_log_p) == "2.92e-349"
  expect analysis.qq_points.map(point => point.rank) == [1, 2, 3, 4]
}

test "any scores are analyzed or refused" (
  scores: [F64],
  statistic: Statistic,
  correction: Correction,
  threshold: Threshold,
) {
  analysis = analyze(scores, statistic, correction, threshold) catch e {
    expect scores[e.index] == e.score
    expect e.score.abs() > 1e154 or (e.score < 0.0 and statistic is :chi_squared(_))
    return
  }

  expect analysis.test_count == scores.count(score => not score.is_nan())
}

test "a failure says where the value is" {
  expect "{ScoreOutOfRange { index: 3, score: -2.5 }}"
    == "the score at index 3 is out of range: -2.5"
  expect "{NotLogProbability { index: 0, value: 0.5 }}"
    == "the log probability at index 0 is above 0: 0.5"
}

test probability_text {
  0.0               => "1.00e0"
  0.05.ln()         => "5.00e-2"
  0.05              => "1.05e0"
  0.009999.ln()     => "1.00e-2"
  -1e6              => "3.30e-434295"
  -1e22 * 10.0.ln() => "10^-1e+22"
  -F64.infinity()   => "0"
}

test "a long list's first score that's out of range is the one that's named" {
  (statistic, score) = each(
    (Statistic.normal(:two_sided), 2e154),
    (Statistic.normal(:upper), -F64.infinity()),
    (Statistic.chi_squared(1), -5e-324),
    (Statistic.chi_squared(4), F64.infinity()),
  )

  // A later part of the list is started before an earlier one is finished.
  var scores = List.filled_by(70_001, i => F64(i % 1009) / 400.0)
  index = each(34_000, 70_000)
  scores[index] = score
  if index < 36_000 { scores[36_000] = score }
  expect analyze(scores, statistic, :holm, 0.05) fails ScoreOutOfRange { index, score }
  expect summarize(scores, statistic, :holm, 0.05) fails ScoreOutOfRange { index, score }
}

// The claims that no discovery is missed take this for granted, since it depends on `ln`.
test "a penalty never grows with the rank" (seed: u32) {
  var rng = random.new(seed)
  for size in [1, 2, 255, 256, 1 + rng.below(1000), 1 + rng.below(1 << rng.below(41))] {
    for correction in Correction.all {
      penalties = Penalties.new(correction, size)
      for first in [1, 1 + rng.below(size), max(size - 100, 1)] {
        for rank in first..min(first + 100, size) {
          expect penalties.at(rank + 1) <= penalties.at(rank)
        }
      }
    }
  }
}

// The claims share this function with the code, so they'd share a mistake in it.
test "a harmonic number is the sum that it stands for" {
  n = each(0, 1, 2, 255, 256, 257, 100_000)
  var sum = 0.0
  for k in reverse 1..n + 1 { sum += 1.0 / F64(k) }
  expect harmonic_number(n).is_near(sum, 1e-14 * sum)
}
