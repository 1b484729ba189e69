import random
import sim
import tails { missing }
import ./biobank { Trait }
import ./reference
import ./shapes { Shape }
import ./study { Study, compare_separate_calls }

fn any_threshold() -> F64 { sim.one_of([0.05, 0.05, 0.0, 1e-9, 0.5, 1.0]) }

test "short lists get the plain version's answers" (seed: u32, size: u8, shape: Shape) {
  var rng = random.new(seed)
  statistic = sim.one_of(reference.statistics)
  scores = shapes.scores(edit rng, shape, statistic, size)
  (correction, threshold) = (sim.one_of(Correction.all), any_threshold())
  _ = Study { scores, statistic, correction, threshold }.checked()
}

test "longer lists get the plain version's answers" (seed: u32, shape: Shape) {
  var rng = random.new(seed)
  statistic = sim.one_of(reference.statistics)
  scores = shapes.scores(edit rng, shape, statistic, rng.below(6000))
  (correction, threshold) = (sim.one_of(Correction.all), any_threshold())
  _ = Study { scores, statistic, correction, threshold }.checked()
}

test "a biobank's traits get the plain version's answers" {
  simulated = Trait.new(each(0, 1, 7, 8, 9))
  var scores = List.filled(70_001, 0.0)
  simulated.simulate(edit scores)
  _ = Study { scores, statistic: simulated.statistic, correction: simulated.correction }.checked()
}

test "log probabilities from elsewhere get the plain version's answers" (seed: u32, size: u8) {
  var rng = random.new(seed), log_ps = List<F64>()
  oddities = [0.0, -0.0, -5e-324, -1.0, -1e39, F64.min_value(), -F64.infinity(), missing]
  for _ in 0..16 * Int(size) {
    log_ps.push(if rng.chance(0.3) { oddities[rng.below(8)] } else { 2.0 * rng.float().ln() })
  }

  (correction, threshold) = (sim.one_of(Correction.all), any_threshold())
  Selection { test_count, discoveries } = discover(log_ps, correction, threshold)
  expected = Analysis { log_ps, test_count, discoveries, qq_points: qq_plot(log_ps) }
  compare_separate_calls(log_ps, correction, threshold, expected)
}

// The tests are so close that one of them sets every adjusted value, and they lie on both sides of
// a band's edge, where the ranking is shared out among threads.
test "an adjusted value is carried from one thread's tests to another's" {
  log_ps = List.filled_by(4096, i => -31.0 + 1e-6 * (F64(i) - 2047.5))
  correction = each(Correction.all)
  Selection { test_count, discoveries } = discover(log_ps, correction, 0.05)
  expect discoveries.size == log_ps.size
  expected = Analysis { log_ps, test_count, discoveries, qq_points: qq_plot(log_ps) }
  compare_separate_calls(log_ps, correction, 0.05, expected)
}
