import random
import tails {
  Correction, NotLogProbability, Selection, Threshold, discover, log_p_values, missing,
  probability_text,
}
import ./helpers { found, indexes, logs }
import ./textbook

// A study with ties and missing tests, in which anything from none to all are real effects.
fn random_study(edit rng: random.Rng, size: Size) -> List<F64> {
  effect_share = rng.float()
  strength = 10.0.pow(-4.0 * rng.float())
  var ps = List<F64>()
  for _ in 0..size {
    p = if rng.chance(0.1) {
      missing
    } else if rng.chance(0.3) and rng.choice(ps) is some(earlier) {
      earlier
    } else {
      rng.float() * if rng.chance(effect_share) { strength } else { 1.0 }
    }

    ps.push(p)
  }

  ps
}

// The example in Benjamini and Hochberg (1995), section 4.
const trial = [
  0.0001, 0.0004, 0.0019, 0.0095, 0.0201, 0.0278, 0.0298, 0.0344, 0.0459, 0.3240, 0.4262, 0.5719,
  0.6528, 0.7590, 1.0,
]

expect found(trial, :benjamini_hochberg, 0.05) == [0, 1, 2, 3]
expect found(trial, :bonferroni, 0.05) == [0, 1, 2]

// Holm stops at the first failure, while Benjamini-Hochberg looks past it.
expect found([0.04, 0.03], :holm, 0.05) == []
expect found([0.04, 0.03], :benjamini_hochberg, 0.05) == [1, 0]
expect found([0.04, 0.02], :holm, 0.05) == [1, 0]
expect found([0.04, 0.02], :bonferroni, 0.05) == [1]
expect found([0.04, 0.01], :benjamini_yekutieli, 0.05) == [1]

test "the discoveries are the textbook's" (seed: u32, size: u8) {
  var rng = random.new(seed)
  ps = random_study(edit rng, 2 * Int(size))
  for correction in Correction.all {
    for threshold in [0.001, 0.05, 0.3, 0.9] {
      expect found(ps, correction, threshold) == textbook.discoveries(ps, correction, threshold)
    }
  }
}

test "an adjusted probability is where the textbook's verdict changes" (seed: u32, size: u8) {
  var rng = random.new(seed)
  ps = random_study(edit rng, 2 * Int(size))
  for correction in Correction.all {
    discovery = rng.choice(discover(logs(ps), correction, 0.5).discoveries) else continue
    edge = discovery.adjusted_log_p.exp() / (1.0 + 1e-12)
    expect discovery.log_p == ps[discovery.index].ln()
    expect textbook.discoveries(ps, correction, edge * (1.0 + 1e-13)).has(discovery.index)
    expect not textbook.discoveries(ps, correction, edge * (1.0 - 1e-13)).has(discovery.index)
  }
}

test "a study with no tests has no discoveries" {
  selection = discover(List.filled(each(0, 3), missing), each(Correction.all), each(0.05, 1.0))
  expect selection.test_count == 0 and selection.discoveries.is_empty()
}

test "probabilities too small for a float are told apart and corrected" {
  selection = discover([-5000.0, -0.1, missing, -9000.0], :bonferroni, 1e-300)
  expect selection.test_count == 3
  expect indexes(selection.discoveries) == [3, 0]
  expect selection.discoveries[0].adjusted_log_p == -9000.0 + 3.0.ln()
}

test "the log probabilities of two statistics are joined, and corrected together" {
  log_ps =
    log_p_values([5.0, 0.5], :normal(:two_sided)) + log_p_values([20.0, missing], :chi_squared(2))
  Selection { test_count, discoveries } = discover(log_ps, :holm, 0.05)
  expect test_count == 3 and indexes(discoveries) == [0, 2]
  expect discoveries.map(test => probability_text(test.log_p)) == ["5.73e-7", "4.54e-5"]
  expect discoveries.map(test => probability_text(test.adjusted_log_p)) == ["1.72e-6", "9.08e-5"]
}

test "thresholds at the ends of the range, and one that's met exactly" {
  correction = each(Correction.all)
  expect found([1.0, missing, 0.0, 0.5], correction, 1.0) == [2, 3, 0]
  expect found([1.0, missing, 0.0, 1e-300], correction, 0.0) == [2]
  expect found([0.05], correction, 0.05) == [0]
  expect [-0.1, 1.1, missing].all(level => Threshold.of(level) is none)
}

test "a probability that's passed in place of its logarithm is refused" {
  expect discover([-1.0, missing, 0.03, 0.5], :holm, 0.05) fails NotLogProbability { index: 2, .. }
}
