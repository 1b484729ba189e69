// Compares the built code with the plain version, on lists too long for an ordinary test.
import random
import tails { Analysis, Correction, Selection, Statistic }
import ../tests/biobank { Trait }
import ../tests/plain
import ../tests/reference
import ../tests/shapes { Shape }

fn check(name: Str, scores: [F64], statistic: Statistic, correction: Correction, threshold: F64) {
  expected = plain.analyze(scores, statistic, correction, threshold)
  log_ps = tails.log_p_values(scores, statistic)
  Selection { test_count, discoveries } = tails.discover(log_ps, correction, threshold)
  qq_points = tails.qq_plot(log_ps)
  is_right = plain.is_same(tails.analyze(scores, statistic, correction, threshold), expected)
    and plain.is_summary_of(tails.summarize(scores, statistic, correction, threshold), expected)
    and plain.is_same(Analysis { log_ps, test_count, discoveries, qq_points }, expected)
  if not is_right {
    panic("{name} differs, as {statistic} with {correction} at {threshold}")
  }
}

fn main() {
  var scores = List.filled(10_000_000, 0.0)
  for number in [0, 7, 9] {
    study = Trait.new(number)
    study.simulate(edit scores)
    check("trait {number}", scores, study.statistic, study.correction, 0.05)
  }

  var rng = random.new(1)
  for statistic in reference.statistics {
    noise = shapes.scores(edit rng, :many_effects, statistic, 400_000 + rng.below(1000))
    check("noise", noise, statistic, :benjamini_hochberg, 0.05)
  }

  statistics: List<Statistic> = [:normal(:two_sided), :normal(:lower), :chi_squared(5)]
  for shape in Shape.all {
    for correction in Correction.all {
      statistic = statistics[rng.below(3)]
      shaped = shapes.scores(edit rng, shape, statistic, 400_000 + rng.below(1000))
      check(shape.name, shaped, statistic, correction, [0.05, 0.05, 0.5, 1.0][rng.below(4)])
    }
  }

  Console.print("every answer is the plain version's")
}
