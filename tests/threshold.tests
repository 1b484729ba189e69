// A test whose adjusted probability is at the threshold, or very near it.
import tails { Correction, Discovery, Statistic, Threshold, discover, discover_with_cap }

fn logs(ps: [F64]) -> List<F64> { ps.map(p => p.ln()) }

fn indexes(discoveries: [Discovery]) -> List<Int> { discoveries.map(found => found.index) }

fn found(ps: [F64], correction: Correction, threshold: Threshold) -> List<Int> {
  indexes(discover(logs(ps), correction, threshold).discoveries)
}

test "permutation tests that are exactly at the threshold are discoveries, unless a cap splits them" {
  log_ps = logs(List.filled(30, 0.0001) + List.filled(470, 0.5))
  correction = each(Correction.bonferroni, Correction.holm)
  all = discover(log_ps, correction, 0.05).discoveries
  expect indexes(all) == List.filled_by(30, i => i)
  expect all.all(test => test.adjusted_log_p.exp().is_near(0.05, 1e-15))

  roomy = discover_with_cap(log_ps, correction, 0.05, 30)
  expect roomy.answer.discoveries == all and roomy.left_out == 0

  tight = discover_with_cap(log_ps, correction, 0.05, 29)
  expect tight.answer.discoveries.is_empty() and tight.left_out == 30
}

test "every correction passes a probability that's exactly at the threshold" {
  expect found([0.01, 0.0125, 0.015, 0.02, 0.04], :holm, 0.05) == [0, 1, 2, 3, 4]
  expect found([0.01, 0.5], :benjamini_yekutieli, 0.03) == [0]
  for correction in [Correction.bonferroni, :holm, :benjamini_hochberg] {
    expect found([0.01, 0.5, 0.5, 0.5, 0.5], correction, 0.05) == [0]
  }
}

test "Bonferroni passes the threshold over the count, for every count" {
  for count in 1..=1000 {
    var log_ps = List.filled(count, 0.5.ln())
    log_ps[0] = (0.05 / F64(count)).ln()
    expect indexes(discover(log_ps, :bonferroni, 0.05).discoveries) == [0]
  }
}

test "a probability that's over by a part in 10^11 doesn't pass" {
  expect found([0.0100000000001, 0.5, 0.5, 0.5, 0.5], :bonferroni, 0.05) == []
}

test "a threshold of 0 passes only a probability of 0" {
  selection = discover([-F64.infinity(), -1e300, -5.0], each(Correction.all), each(0.0, -0.0))
  expect indexes(selection.discoveries) == [0]
}

// With two degrees, p is e^(-score / 2).
const two_degrees: Statistic = :chi_squared(2)

test "5e-8 passes among a million scores" {
  var scores = List.filled(1_000_000, 1.0)
  scores[0] = 33.62248566303653
  expect indexes(tails.analyze(scores, two_degrees, :bonferroni, 0.05).discoveries) == [0]
  expect indexes(tails.summarize(scores, two_degrees, :bonferroni, 0.05).discoveries) == [0]
}

test "5e-8 passes among a million scores, with control" {
  var scores = List.filled(1_000_000, 4.0)
  scores[0] = 134.4899426521461
  full = tails.analyze_with_control(scores, two_degrees, :bonferroni, 0.05, :stated(4.0))
  short = tails.summarize_with_control(scores, two_degrees, :bonferroni, 0.05, :stated(4.0))
  expect indexes(full.analysis.discoveries) == [0] and indexes(short.summary.discoveries) == [0]
}
