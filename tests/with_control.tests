// Analyzing a study with control, in one call.
import random
import sim
import tails {
  Analysis, Control, ControlledAnalysis, Correction, Factor, FactorTooLarge, ScoreOutOfRange,
  Statistic, missing, probability_text,
}
import ./biobank { Trait }
import ./helpers { indexes }
import ./plain
import ./reference { statistics }
import ./shapes { Shape }
import ./study { Study }

fn Study.without_control(self) -> Analysis { @checked().analysis }

fn Study.with_control(self, control: Control) -> ControlledAnalysis { @under(control).checked() }

test "measured control drops a discovery that was only inflation" {
  study = Study { scores: [0.5, -1.0, missing, 0.2, 3.0, -40.0], statistic: :normal(:two_sided) }
  expect indexes(study.without_control().discoveries) == [5, 4]

  ControlledAnalysis { analysis, measured_factor, applied_factor } = study.with_control(:measured)
  expect measured_factor == applied_factor and applied_factor.is_near(2.19810933831773, 1e-14)
  expect analysis.test_count == 5 and indexes(analysis.discoveries) == [5]
  expect analysis.discoveries[0].log_p.is_near(-367.47137963438, 1e-11)
  expect probability_text(analysis.discoveries[0].log_p) == "2.57e-160"
  expect analysis.log_ps[1].exp().is_near(0.5, 1e-14) and analysis.log_ps[2].is_nan()
}

test "the adjusted values and the plot are those of the corrected scores" {
  study = Study { scores: [1.0, 2.0, 4.0, 30.0], statistic: :chi_squared(2), correction: :holm }
  ControlledAnalysis { analysis, applied_factor, .. } = study.with_control(:measured)
  expect applied_factor.is_near(2.16404256133345, 1e-14) and indexes(analysis.discoveries) == [3]
  expect analysis.discoveries[0].log_p.exp().is_near(1.0 / 1024.0, 1e-16)
  expect analysis.discoveries[0].adjusted_log_p.exp().is_near(1.0 / 256.0, 1e-16)
  expect analysis.qq_points[0].observed.is_near(3.0103, 1e-6)
}

test "a factor below 1 is reported, and never applied" {
  study = Study { scores: [0.1, 0.2, 30.0], statistic: :chi_squared(1) }
  measured = study.with_control(:measured)
  expect measured.measured_factor?.is_near(0.439621867663547, 1e-14) == true
  for found in [measured, study.with_control(:stated(0.9))] {
    expect found.applied_factor == 1.0 and plain.is_same(found.analysis, study.without_control())
  }

  zeros = Study { ..study, scores: [0.0, 0.0, 30.0] }.with_control(:measured)
  expect zeros.measured_factor == 0.0 and zeros.applied_factor == 1.0
}

test "a stated factor is applied, and nothing is measured" {
  scores: List<F64> = [-6.0, -6.0, 0.1, -3.0, 2.0]
  study = Study { scores, statistic: :normal(:lower), correction: :benjamini_hochberg }
  expect indexes(study.without_control().discoveries) == [0, 1, 3]

  found = study.with_control(:stated(4.0))
  expect found.measured_factor is none and found.applied_factor == 4.0
  expect indexes(found.analysis.discoveries) == [0, 1]
  expect found.analysis.discoveries.all(each => each.log_p.is_near(-6.6077262215103, 1e-12))
}

test "a stated factor is any finite number from 0 up" {
  expect Factor.of(each(-5e-324, -1.0, F64.infinity(), F64.nan())) is none
  expect Factor.of(each(0.0, -0.0, 5e-324, 0.9, F64.max_value())) is not none
}

test "a program may call a factor an Inflation" {
  factor: tails.Inflation = tails.Inflation.of(4.0) else panic("4 is a factor")
  applied: tails.Inflation = Study { scores: [6.0] }.with_control(:stated(factor)).applied_factor
  expect applied == 4.0 and tails.Inflation.of(-1.0) is none
}

test "a measured factor of 0 can be stated, and isn't applied" {
  study = Study { scores: [0.0, 0.0, 0.0, 6.0], statistic: :normal(:two_sided), correction: :holm }
  factor = study.with_control(:measured).measured_factor else panic("there are tests")
  expect factor == 0.0

  found = study.with_control(:stated(factor))
  expect found.measured_factor is none and found.applied_factor == 1.0
  expect indexes(found.analysis.discoveries) == [3]
  expect found.analysis.discoveries[0].log_p.is_near(-20.043621769415, 1e-12)
}

test "with no tests, no factor is measured or applied" {
  study = Study { scores: List.filled(each(0, 3), missing), statistic: :chi_squared(1) }
  found = study.with_control(:measured)
  expect found.measured_factor is none and found.applied_factor == 1.0
  expect found.analysis.test_count == 0 and found.analysis.discoveries.is_empty()
}

fn Study.expect_refused(self, control: Control, index: Int) {
  score = @scores[index]
  expect tails.analyze_with_control(
    @scores,
    @statistic,
    @correction,
    0.05,
    control,
  ) fails ScoreOutOfRange { index, score }
  expect tails.summarize_with_control(
    @scores,
    @statistic,
    @correction,
    0.05,
    control,
  ) fails ScoreOutOfRange { index, score }
}

test "a score that rounding made negative is refused, and counts as 0 but not as missing" {
  study = Study { scores: [1.0, -1e-12, 50.0], statistic: :chi_squared(1), correction: :holm }
  study.expect_refused(:measured, 1)

  zeroed = Study { ..study, scores: [1.0, 0.0, 50.0] }.with_control(:measured)
  expect zeroed.analysis.test_count == 3 and zeroed.applied_factor.is_near(2.198109, 5e-7)
  expect indexes(zeroed.analysis.discoveries) == [2]
  expect probability_text(zeroed.analysis.discoveries[0].log_p) == "1.85e-6"

  dropped = Study { ..study, scores: [1.0, missing, 50.0] }.with_control(:measured)
  expect dropped.analysis.test_count == 2 and dropped.applied_factor.is_near(56.051788, 5e-7)
  expect dropped.analysis.discoveries.is_empty()
}

test "a list isn't refused for being short, though measured control wipes out its discoveries" {
  study = Study { scores: [8.0, 9.0, 10.0], correction: :holm }
  expect indexes(study.without_control().discoveries) == [2, 1, 0]

  found = study.with_control(:measured)
  expect found.applied_factor.is_near(178.046856, 5e-7) and found.analysis.discoveries.is_empty()
}

test "a factor that's too large is refused, unless one is stated" {
  study = Study { scores: [1.7e308, 1.7e308], statistic: :chi_squared(1) }
  expect tails.analyze_with_control(
    study.scores,
    study.statistic,
    :holm,
    0.05,
    :measured,
  ) fails FactorTooLarge {}
  expect tails.summarize_with_control(
    study.scores,
    study.statistic,
    :holm,
    0.05,
    :measured,
  ) fails FactorTooLarge {}
  expect indexes(study.with_control(:stated(2.0)).analysis.discoveries) == [0, 1]
  expect Study { ..study, statistic: :chi_squared(32) }.with_control(:measured).applied_factor
    > 5e306
}

test "a score that's out of range is refused first, though control would bring it into range" {
  control = each(Control.measured, Control.stated(100.0))
  Study { scores: [1.7e308, 1.7e308, -1.0], statistic: :chi_squared(1) }.expect_refused(control, 2)
  Study { scores: [1.0, 2e154], statistic: :normal(:two_sided) }.expect_refused(control, 1)
  Study { scores: [9.0, -5e-324, -1.0], statistic: :chi_squared(1) }.expect_refused(control, 1)
}

test "lists of every shape get the plain version's answers" (seed: u32, shape: Shape) {
  var rng = random.new(seed)
  statistic = sim.one_of(statistics)
  scores = shapes.scores(edit rng, shape, statistic, rng.below(1 << rng.below(14)))
  control = sim.one_of([Control.measured, :measured, :stated(0.5 + rng.float()), :stated(1e300)])
  _ = Study { scores, statistic, correction: sim.one_of(Correction.all) }.with_control(control)
}

// A summary of a list this long goes by estimates, and corrects the scores as it reads them.
const long = 70_001

test "a biobank's traits get the plain version's answers" {
  simulated = Trait.new(each(0, 1, 7, 8, 9))
  var scores = List.filled(long, 0.0)
  simulated.simulate(edit scores)
  study = Study { scores, statistic: simulated.statistic, correction: simulated.correction }
  expect study.with_control(each(Control.measured, Control.stated(1.4))).applied_factor > 1.0
}

test "a long list's first score that's out of range is refused, though control would mend it" {
  (statistic, score) = each(
    (Statistic.normal(:two_sided), 2e154),
    (Statistic.normal(:upper), -2e154),
    (Statistic.chi_squared(1), -5e-324),
  )

  // The largest factor brings 2e154 down to an ordinary score, which has an estimate.
  control = each(Control.measured, Control.stated(4.0), Control.stated(1.7e308))
  var scores = List.filled_by(long, i => F64(i % 1009) / 200.0)
  index = each(34_000, long - 1)
  scores[index] = score
  if index < 36_000 { scores[36_000] = score }
  Study { scores, statistic }.expect_refused(control, index)
}
