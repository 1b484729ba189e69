// Compares the built code with the plain version, on lists too long for an ordinary test. With the
// argument `control`, it compares the calls with control.
import random
import tails { Control, Correction, Statistic }
import ../tests/biobank { Trait }
import ../tests/reference
import ../tests/shapes { Shape }
import ../tests/study { Differs, Study }

fn check(name: Str, scores: [F64], statistic: Statistic, correction: Correction, threshold: F64) {
  control: Control? = if Env.args().any(arg => arg == "control") { :measured } else { none }
  study = Study { scores, statistic, correction, threshold, control }
  expected = study.plain_answer()
  {
    study.compare_calls(expected)
    study.compare_capped_calls(expected, expected.analysis.discoveries.size / 2)
  } catch Differs { call } {
    panic("{call} differs on {name}, as {statistic} with {correction} at {threshold}")
  }
}

fn main() {
  var scores = List.filled(10_000_000, 0.0)
  for number in [0, 7, 9] {
    simulated = Trait.new(number)
    simulated.simulate(edit scores)
    check("trait {number}", scores, simulated.statistic, simulated.correction, 0.05)
  }

  var rng = random.new(1)
  for statistic in reference.statistics {
    noise = shapes.scores(edit rng, :many_effects, statistic, 400_000 + rng.below(1000))
    check("noise", noise, statistic, :benjamini_hochberg, 0.05)
  }

  statistics: List<Statistic> = [:normal(:two_sided), :normal(:lower), :chi_squared(5)]
  for shape in Shape.all {
    for correction in Correction.all {
      statistic = statistics[rng.below(3)]
      shaped = shapes.scores(edit rng, shape, statistic, 400_000 + rng.below(1000))
      check(shape.name, shaped, statistic, correction, [0.05, 0.05, 0.5, 1.0][rng.below(4)])
    }
  }

  Console.print("every answer is the plain version's")
}
