// The rules in NOTES.md, on lists that are long enough for the sieve to let most tests through.
// tests/rules.tests tries them on short lists, which never reach it. With the argument `control`,
// this tries them with control.
import random
import tails { Control, Correction, Statistic, Summary, missing }
import ../tests/helpers { close_thresholds, verdicts }
import ../tests/shapes { Shape }
import ../tests/study { Study }

const statistics: List<Statistic> = [
  :normal(:two_sided),
  :normal(:upper),
  :normal(:lower),
  :chi_squared(1),
  :chi_squared(4),
  :chi_squared(5),
]

fn summarize(study: Study) -> Summary {
  Study { scores, statistic, correction, threshold, .. } = study
  control = study.control else return tails.summarize(scores, statistic, correction, threshold)
  tails.summarize_with_control(scores, statistic, correction, threshold, control).summary
}

fn check(study: Study, is_right: Bool, rule: Str, threshold: F64) {
  if not is_right {
    kind = if study.control is none { "without" } else { "with" }
    panic("{rule} {kind} control, as {study.statistic} with {study.correction} at {threshold}")
  }
}

fn thresholds_to_try(study: Study, edit rng: random.Rng) -> List<F64> {
  found = summarize(study.at(0.9)).discoveries
  check(study, found.size >= 3, "too few discoveries to try the rules on", 0.9)
  close_thresholds(rng.sample(found, 2) + [found[found.size - 1]])
}

// Rounding would make the sieve hold everything back, so the ties are copies. They're far apart,
// where they meet different meshes. Returns each copy's position and its original's.
fn add_ties(edit scores: List<F64>, edit rng: random.Rng) -> List<(Int, Int)> {
  var ties = List<(Int, Int)>()
  for _ in 0..scores.size / 2 {
    original = rng.below(scores.size)
    ties.push((scores.size, original))
    scores.push(scores[original])
  }

  ties
}

// Returns the study with missing scores among its own, and where those have moved to.
fn with_gaps(study: Study, edit rng: random.Rng) -> (Study, List<Int>) {
  // With the most gaps, the guess at the cutoff is too strict, and the scores are surveyed again.
  gap_chance = [0.05, 0.5, 0.95][rng.below(3)]
  var scores = List<F64>(), moved_to = List<Int>()
  for score in study.scores {
    while rng.chance(gap_chance) {
      scores.push(if rng.chance(0.5) { missing } else { -missing })
    }

    moved_to.push(scores.size)
    scores.push(score)
  }

  (Study { ..study, scores }, moved_to)
}

fn check_rules(take study: Study, edit rng: random.Rng) {
  ties = add_ties(edit study.scores, edit rng)
  (gappy, moved_to) = with_gaps(study, edit rng)
  backward = Study { ..study, scores: study.scores.reversed() }
  test_count = study.scores.count(score => not score.is_nan())

  var stricter = List<tails.Discovery>()
  for threshold in thresholds_to_try(study, edit rng) {
    summary = summarize(study.at(threshold))
    given = verdicts(summary.discoveries, study.scores.size)
    check(study, summary.test_count == test_count, "the count is wrong", threshold)

    are_ties_kept = ties.all(((one, other)) => given[one] == given[other])
    check(study, are_ties_kept, "equal scores got different verdicts", threshold)

    given_backward = verdicts(summarize(backward.at(threshold)).discoveries, study.scores.size)
    check(study, given_backward == given.reversed(), "the order of the scores mattered", threshold)

    var moved = copy summary
    for edit discovery in moved.discoveries { discovery.index = moved_to[discovery.index] }
    check(study, summarize(gappy.at(threshold)) == moved, "missing scores mattered", threshold)

    is_prefix = summary.discoveries.first_items(stricter.size) == stricter
    check(study, is_prefix, "a stricter threshold added a discovery", threshold)
    stricter = summary.discoveries
  }
}

fn main() {
  has_control = Env.args().any(arg => arg == "control")
  var rng = random.new(1)
  for statistic in statistics {
    for correction in Correction.all {
      shape = [Shape.many_effects, :many_effects, :all_effects][rng.below(3)]
      scores = shapes.scores(edit rng, shape, statistic, 150_000 + rng.below(1000))

      // Under the lower tail, a positive effect is no discovery.
      sided = if statistic is :normal(:lower) { scores.map(score => -score) } else { scores }

      // Measured control would leave no discoveries where every score is an effect.
      chosen: Control = if shape is :all_effects { :stated(1.3) } else { :measured }
      control = if has_control { some(chosen) } else { none }
      check_rules(Study { scores: sided, statistic, correction, control }, edit rng)
    }
  }

  Console.print("every rule held")
}
