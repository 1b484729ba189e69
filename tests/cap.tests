// Capping the discoveries.
import random
import sim
import tails {
  Analysis, Cap, Capped, Control, ControlledAnalysis, Correction, FactorTooLarge, NotLogProbability,
  ScoreOutOfRange, Selection, Statistic, Threshold, missing,
}
import ./helpers { indexes }
import ./plain
import ./reference { statistics }
import ./shapes { Shape }
import ./study { Study }

// The indexes that are kept and the number left out, where every test is a discovery.
fn capped(log_ps: [F64], cap: Cap) -> (List<Int>, Int) {
  Capped { answer, left_out } = tails.discover_with_cap(log_ps, :holm, 1.0, cap)
  (indexes(answer.discoveries), left_out)
}

test "a cap is a whole number from 0 up" {
  expect Cap.of(-1) is none and Cap.of(0) is not none
  expect capped([-1.0, -2.0], Int.max_value()) == ([1, 0], 0)
}

test "a discovery keeps the adjusted probability that it owes to one that's left out" {
  log_ps = [0.012, 0.9, 0.01, 0.011].map(p => p.ln())
  Capped { answer, left_out } = tails.discover_with_cap(log_ps, :benjamini_hochberg, 0.05, 1)
  expect answer.test_count == 4 and indexes(answer.discoveries) == [2] and left_out == 2
  expect answer.discoveries[0].adjusted_log_p.exp().is_near(0.016, 1e-15)
}

test "a tie that doesn't fit is left out whole, and nothing weaker takes its place" {
  log_ps: List<F64> = [-5.0, -9.0, -5.0, missing, -1.0, -5.0]
  expect capped(log_ps, each(1, 2, 3)) == ([1], 4)
  expect capped(log_ps, 4) == ([1, 0, 2, 5], 1)
  expect capped(log_ps, 5) == ([1, 0, 2, 5, 4], 0)
}

test "ties at the ends of the range, and a near tie" {
  expect capped([-F64.infinity(), -1.0, -F64.infinity()], 1) == ([], 3)
  expect capped([0.0, -1.0, -0.0], 2) == ([1], 2)
  expect capped([-5.0, (-5.0).nextafter(-6.0)], 1) == ([1], 1)
}

test "a log probability above 0 is refused, even with a cap of 0" {
  expect capped([-1.0, 0.03], 0) fails NotLogProbability { index: 1, .. }
}

test "every cap on log probabilities keeps what the plain version does" (seed: u32, size: u8) {
  var rng = random.new(seed)
  log_ps = List.filled_by(size, _ => if rng.chance(0.1) { missing } else { -F64(rng.below(99)) })
  (correction, threshold) = (sim.one_of(Correction.all), sim.one_of([0.0, 1e-9, 0.05, 1.0]))
  all = plain.discover(log_ps, correction, threshold)
  for cap in 0..all.discoveries.size + 2 {
    Capped { answer, left_out } = tails.discover_with_cap(log_ps, correction, threshold, cap)
    expect answer == Selection { ..all, discoveries: plain.within_cap(all.discoveries, cap) }
    expect answer.discoveries.size <= cap
    expect answer.discoveries.size + left_out == all.discoveries.size
  }
}

fn Study.kept(self, cap: Cap) -> (List<Int>, Int) {
  Capped { answer, left_out } = @checked_with_cap(cap)
  (indexes(answer.discoveries), left_out)
}

const four_effects = Study {
  scores: [0.3, -40.0, missing, 1.1, 5.6, 7.0, -4.5],
  correction: :benjamini_hochberg,
}

test "a cap drops the weakest discoveries, and changes nothing else" {
  all = tails.analyze(four_effects.scores, :normal(:two_sided), :benjamini_hochberg, 0.05)
  expect indexes(all.discoveries) == [1, 5, 4, 6]

  Capped { answer, left_out } = four_effects.checked_with_cap(2)
  expect indexes(answer.discoveries) == [1, 5] and left_out == 2
  expect answer.test_count == 6 and answer.qq_points == all.qq_points
  expect answer.discoveries[1].log_p.is_near(-26.691160318251, 1e-12)
  expect answer.discoveries[1].adjusted_log_p.is_near(-25.592548029583, 1e-12)
}

test "none is left out if they all fit, and all are by a cap of 0" {
  expect four_effects.kept(each(4, 1_000_000)) == ([1, 5, 4, 6], 0)
  expect four_effects.kept(0) == ([], 4)
}

test "the weakest go by their probabilities, and not by their scores' sizes" {
  scores: List<F64> = [-5.0, 9.0, -6.0, missing, -4.0, 0.2]
  study = Study { scores, statistic: :normal(:lower), correction: :benjamini_yekutieli }
  expect study.kept(2) == ([2, 0], 1)
}

test "equal scores get the same verdict under a cap, and so do opposite two-sided ones" {
  study = Study { scores: [6.0, 9.0, each(6.0, -6.0), 5.0], correction: :benjamini_hochberg }
  expect study.kept(2) == ([1], 3)
  expect study.kept(3) == ([1, 0, 2], 1)
}

test "with control, a cap parts discoveries whose adjusted probabilities are equal" {
  study = Study { scores: [1.0, 2.0, 4.0, 30.0], statistic: :chi_squared(2), correction: :holm }
  strict = study.under(:measured)
  expect strict.checked().applied_factor.is_near(2.16404256133345, 1e-14)
  expect strict.kept(2) == ([3], 0)

  loose = Study { ..strict, threshold: 1.0 }.checked_with_cap(2)
  kept = loose.answer.discoveries
  expect indexes(kept) == [3, 2] and loose.left_out == 2
  expect kept[0].adjusted_log_p.exp().is_near(1.0 / 256.0, 1e-16) and kept[1].adjusted_log_p == 0.0
}

test "with a stated factor of 0, a cap keeps what it would without control" {
  study = Study { scores: [6.0, -6.0, 9.0, 0.0, missing], correction: :holm, control: :stated(0.0) }
  all = study.checked()
  expect all.analysis.test_count == 4 and all.measured_factor is none and all.applied_factor == 1.0
  expect study.kept(1) == ([2], 2)
}

test "with no tests, none is left out" {
  study = Study { scores: List.filled(each(0, 3), missing), correction: :benjamini_hochberg }
  expect study.checked_with_cap(5).answer.test_count == 0 and study.kept(5) == ([], 0)
  expect study.under(:measured).checked_with_cap(5).left_out == 0
}

test "a score that's out of range is refused, even with a cap of 0" {
  (scores, normal) = ([1.0, 2e154], Statistic.normal(:two_sided))
  expect tails.analyze_with_cap(scores, normal, :holm, 0.05, 0) fails ScoreOutOfRange {
    index: 1,
    ..,
  }

  expect tails.summarize_with_cap(scores, normal, :holm, 0.05, 0) fails ScoreOutOfRange {
    index: 1,
    ..,
  }

  control = each(Control.measured, Control.stated(100.0))
  expect tails.analyze_with_control_and_cap(
    scores,
    normal,
    :holm,
    0.05,
    control,
    0,
  ) fails ScoreOutOfRange { index: 1, .. }
  expect tails.summarize_with_control_and_cap(
    scores,
    normal,
    :holm,
    0.05,
    control,
    0,
  ) fails ScoreOutOfRange { index: 1, .. }
}

test "a factor that's too large is refused, even with a cap of 0" {
  (scores, statistic) = ([1.7e308, 1.7e308], Statistic.chi_squared(1))
  expect tails.analyze_with_control_and_cap(
    scores,
    statistic,
    :holm,
    0.05,
    :measured,
    0,
  ) fails FactorTooLarge {}
  expect tails.summarize_with_control_and_cap(
    scores,
    statistic,
    :holm,
    0.05,
    :measured,
    0,
  ) fails FactorTooLarge {}
}

test "capped lists of every shape get the plain version's answers" (seed: u32, shape: Shape) {
  var rng = random.new(seed)
  statistic = sim.one_of(statistics)
  scores = shapes.scores(edit rng, shape, statistic, rng.below(1 << rng.below(12)))
  (correction, threshold) = (sim.one_of(Correction.all), sim.one_of([0.05, 0.5, 1.0]))
  study = Study { scores, statistic, correction, threshold }
  cap = rng.below(1 + scores.size / sim.one_of([1, 10]))
  _ = study.checked_with_cap(cap)
  _ = study.under(sim.one_of([Control.measured, :stated(0.5 + rng.float())])).checked_with_cap(cap)
}
