// A test whose adjusted probability is at the threshold, or very near it.
import random
import sim
import tails { Control, Correction, Statistic, Threshold, discover, discover_with_cap, missing }
import ./helpers { found, indexes, logs }
import ./reference { statistics }
import ./shapes { Shape }
import ./study { Study }

test "permutation tests that are exactly at the threshold are discoveries, unless a cap splits them" {
  log_ps = logs(List.filled(30, 0.0001) + List.filled(470, 0.5))
  correction = each(Correction.bonferroni, Correction.holm)
  all = discover(log_ps, correction, 0.05).discoveries
  expect indexes(all) == List.filled_by(30, i => i)
  expect all.all(test => test.adjusted_log_p.exp().is_near(0.05, 1e-15))

  roomy = discover_with_cap(log_ps, correction, 0.05, 30)
  expect roomy.answer.discoveries == all and roomy.left_out == 0

  tight = discover_with_cap(log_ps, correction, 0.05, 29)
  expect tight.answer.discoveries.is_empty() and tight.left_out == 30
}

test "every correction passes a probability that's exactly at the threshold" {
  expect found([0.01, 0.0125, 0.015, 0.02, 0.04], :holm, 0.05) == [0, 1, 2, 3, 4]
  expect found([0.01, 0.5], :benjamini_yekutieli, 0.03) == [0]
  for correction in [Correction.bonferroni, :holm, :benjamini_hochberg] {
    expect found([0.01, 0.5, 0.5, 0.5, 0.5], correction, 0.05) == [0]
  }
}

test "Bonferroni passes the threshold over the count, for every count" {
  for count in 1..=1000 {
    var log_ps = List.filled(count, 0.5.ln())
    log_ps[0] = (0.05 / F64(count)).ln()
    expect indexes(discover(log_ps, :bonferroni, 0.05).discoveries) == [0]
  }
}

test "a probability that's over by a part in 10^11 doesn't pass" {
  expect found([0.0100000000001, 0.5, 0.5, 0.5, 0.5], :bonferroni, 0.05) == []
}

test "a threshold of 0 passes only a probability of 0" {
  selection = discover([-F64.infinity(), -1e300, -5.0], each(Correction.all), each(0.0, -0.0))
  expect indexes(selection.discoveries) == [0]
}

test "a threshold within the allowance of 1 passes every test, and one just below that doesn't" {
  ps = [0.9, 0.8, 0.3]
  expect found(ps, :bonferroni, 0.999999) == [2]

  all = discover(logs(ps), :bonferroni, 0.9999999999995).discoveries
  expect indexes(all) == [2, 1, 0]
  expect all.map(test => tails.probability_text(test.adjusted_log_p))
    == ["9.00e-1", "1.00e0", "1.00e0"]
  expect discover(logs(ps), :bonferroni, 0.999999).discoveries == all[..1]
}

// With two degrees, p is e^(-score / 2).
const two_degrees: Statistic = :chi_squared(2)

test "5e-8 passes among a million scores" {
  var scores = List.filled(1_000_000, 1.0)
  scores[0] = 33.62248566303653
  expect indexes(tails.analyze(scores, two_degrees, :bonferroni, 0.05).discoveries) == [0]
  expect indexes(tails.summarize(scores, two_degrees, :bonferroni, 0.05).discoveries) == [0]
}

test "5e-8 passes among a million scores, with control" {
  var scores = List.filled(1_000_000, 4.0)
  scores[0] = 134.4899426521461
  full = tails.analyze_with_control(scores, two_degrees, :bonferroni, 0.05, :stated(4.0))
  short = tails.summarize_with_control(scores, two_degrees, :bonferroni, 0.05, :stated(4.0))
  expect indexes(full.analysis.discoveries) == [0] and indexes(short.summary.discoveries) == [0]
}

// The discoveries' positions, in the order given, on which all ten calls have to agree. The calls
// with control get the scores with an inflation that they undo exactly.
fn Study.found_by_every_call(self, cap: Int) -> List<Int> {
  Study { scores, statistic, correction, threshold, .. } = self
  log_ps = tails.log_p_values(scores, statistic)
  inflated = scores.map(score => if statistic is :normal(_) { 2.0 * score } else { 4.0 * score })
  control: Control = :stated(4.0)
  all = discover(log_ps, correction, threshold).discoveries
  others = [
    tails.analyze(scores, statistic, correction, threshold).discoveries,
    tails.summarize(scores, statistic, correction, threshold).discoveries,
    tails.analyze_with_control(
      inflated, statistic, correction, threshold, control,
    ).analysis.discoveries,
    tails.summarize_with_control(
      inflated, statistic, correction, threshold, control,
    ).summary.discoveries,
    discover_with_cap(log_ps, correction, threshold, cap).answer.discoveries,
    tails.analyze_with_cap(scores, statistic, correction, threshold, cap).answer.discoveries,
    tails.summarize_with_cap(scores, statistic, correction, threshold, cap).answer.discoveries,
    tails.analyze_with_control_and_cap(
      inflated, statistic, correction, threshold, control, cap,
    ).answer.analysis.discoveries,
    tails.summarize_with_control_and_cap(
      inflated, statistic, correction, threshold, control, cap,
    ).answer.summary.discoveries,
  ]

  for other in others { expect other == all }
  indexes(all).sorted()
}

// The probabilities that are exactly at the threshold on paper, at the first few ranks.
fn at_threshold(correction: Correction, threshold: F64, ranks: Size, count: Size) -> List<F64> {
  m = F64(count)
  var harmonic = 0.0
  for k in reverse 1..count + 1 { harmonic += 1.0 / F64(k) }
  List.filled_by(ranks, at => match correction {
    :bonferroni => threshold / m
    :holm => threshold / (m - F64(at))
    :benjamini_hochberg => threshold * F64(at + 1) / m
    :benjamini_yekutieli => threshold * F64(at + 1) / (m * harmonic)
  })
}

// The counts are those of a list that's gone through plainly, surveyed, and sieved.
test "every call allows one part in 10^12 over the threshold, and no more" (seed: u32) {
  set_time_limit(120s)
  var rng = random.new(seed)
  for count in [1 + rng.below(300), 1024 + rng.below(1000), 33_000 + rng.below(1000)] {
    correction = sim.one_of(Correction.all)
    threshold = sim.one_of([0.05, 0.99 * (1.0 - rng.float()), 0.5 * 1e-290.pow(rng.float())])
    ps = at_threshold(correction, threshold, 1 + rng.below(min(count, 40)), count)
    for excess in [0.0, 0.6e-12, 1.4e-12, 1e-11] {
      // The tests that matter come last, where a long list's are sieved.
      rest = List.filled(count - ps.size, 0.0) + List.filled(rng.below(9), missing)
      scores = rest + ps.map(p => -2.0 * (p * (1.0 + excess)).ln())
      expected = List.filled_by(if excess < 1e-12 { ps.size } else { 0 }, i => rest.size + i)
      study = Study { scores, statistic: two_degrees, correction, threshold }
      expect study.found_by_every_call(ps.size) == expected
    }
  }
}

// The error in ln(p) grows with its size, and has to leave room for this.
test "a score of any statistic passes at its true probability, and not just below" (seed: u32) {
  var rng = random.new(seed)
  for statistic in statistics {
    z = 1.0 + 36.0 * rng.float()
    score = match statistic {
      :normal(side) => if side is :lower { -z } else { z }
      :chi_squared(degrees) => F64(degrees) + z * z
    }

    study = Study { scores: [score], statistic, correction: sim.one_of(Correction.all) }
    p = reference.log_p(score, statistic).exp()
    expect study.at(p).found_by_every_call(1) == [0]
    expect study.at(p / (1.0 + 1e-11)).found_by_every_call(1) == []
  }
}

test "a discovery passes at its own adjusted probability" (seed: u32, shape: Shape) {
  var rng = random.new(seed)
  statistic = sim.one_of(statistics)

  // Inflating the largest scores would take them out of range.
  drawn = shapes.scores(edit rng, shape, statistic, rng.below(1 << rng.below(12)))
  scores = drawn.map(score => if score.abs() > 1e153 { score / 16.0 } else { score })
  study = Study { scores, statistic, correction: sim.one_of(Correction.all) }
  all = tails.summarize(scores, statistic, study.correction, 1.0).discoveries
  eligible = all.filter(test => test.adjusted_log_p.exp() > 1e-300)
  for test in eligible.first_items(3) + rng.sample(eligible, min(3, eligible.size)) {
    expect study.at(test.adjusted_log_p.exp()).found_by_every_call(scores.size).has(test.index)
  }
}
