// Compares the built code with the plain version, on lists too long for an ordinary test. With the
// argument `control`, it compares the calls with control.
import random
import tails { Analysis, Capped, Correction, Selection, Statistic, Summary }
import ../tests/biobank { Trait }
import ../tests/plain
import ../tests/reference
import ../tests/shapes { Shape }

fn check(name: Str, scores: [F64], statistic: Statistic, correction: Correction, threshold: F64) {
  is_right = if Env.args().any(arg => arg == "control") {
    is_same_with_control(scores, statistic, correction, threshold)
  } else {
    is_same(scores, statistic, correction, threshold)
  }

  if not is_right {
    panic("{name} differs, as {statistic} with {correction} at {threshold}")
  }
}

fn is_same(scores: [F64], statistic: Statistic, correction: Correction, threshold: F64) -> Bool {
  expected = plain.analyze(scores, statistic, correction, threshold)
  log_ps = tails.log_p_values(scores, statistic)
  Selection { test_count, discoveries } = tails.discover(log_ps, correction, threshold)
  qq_points = tails.qq_plot(log_ps)
  cap = expected.discoveries.size / 2
  capped = tails.summarize_with_cap(scores, statistic, correction, threshold, cap)
  plain.is_same(tails.analyze(scores, statistic, correction, threshold), expected)
    and plain.is_summary_of(tails.summarize(scores, statistic, correction, threshold), expected)
    and plain.is_same(Analysis { log_ps, test_count, discoveries, qq_points }, expected)
    and is_same_with_cap(capped.answer, capped.left_out, plain.capped(expected, cap))
}

fn is_same_with_control(
  scores: [F64],
  statistic: Statistic,
  correction: Correction,
  threshold: F64,
) -> Bool {
  expected = plain.analyze_with_control(scores, statistic, correction, threshold, :measured)
  analyzed = tails.analyze_with_control(scores, statistic, correction, threshold, :measured)
  summarized = tails.summarize_with_control(scores, statistic, correction, threshold, :measured)
  cap = expected.analysis.discoveries.size / 2
  capped =
    tails.summarize_with_control_and_cap(scores, statistic, correction, threshold, :measured, cap)
  factors = (expected.measured_factor, expected.applied_factor)
  plain.is_same(analyzed.analysis, expected.analysis)
    and plain.is_summary_of(summarized.summary, expected.analysis)
    and (analyzed.measured_factor, analyzed.applied_factor) == factors
    and (summarized.measured_factor, summarized.applied_factor) == factors
    and is_same_with_cap(
      capped.answer.summary,
      capped.left_out,
      plain.capped(expected.analysis, cap),
    )
}

fn is_same_with_cap(summary: Summary, left_out: Size, expected: Capped<Analysis>) -> Bool {
  plain.is_summary_of(summary, expected.answer) and left_out == expected.left_out
}

fn main() {
  var scores = List.filled(10_000_000, 0.0)
  for number in [0, 7, 9] {
    study = Trait.new(number)
    study.simulate(edit scores)
    check("trait {number}", scores, study.statistic, study.correction, 0.05)
  }

  var rng = random.new(1)
  for statistic in reference.statistics {
    noise = shapes.scores(edit rng, :many_effects, statistic, 400_000 + rng.below(1000))
    check("noise", noise, statistic, :benjamini_hochberg, 0.05)
  }

  statistics: List<Statistic> = [:normal(:two_sided), :normal(:lower), :chi_squared(5)]
  for shape in Shape.all {
    for correction in Correction.all {
      statistic = statistics[rng.below(3)]
      shaped = shapes.scores(edit rng, shape, statistic, 400_000 + rng.below(1000))
      check(shape.name, shaped, statistic, correction, [0.05, 0.05, 0.5, 1.0][rng.below(4)])
    }
  }

  Console.print("every answer is the plain version's")
}
