import random

// With 5 degrees, the estimates of scores near 0.0147 fall furthest below level 2.
test "scores whose probability is nearly 1 are all counted, though the mesh lets others through" {
  statistic = each(Statistic.chi_squared(5), Statistic.chi_squared(12), Statistic.normal(:upper))
  var rng = random.new(1), scores = List<F64>()
  for _ in 0..8192 {
    near_one = if statistic is :normal(_) { -3.1 * rng.float() } else { 2.5 * rng.float().powi(4) }
    scores.push(if rng.chance(0.01) { F64.nan() } else { near_one })
  }

  blank = Mesh.new([], -9.0, 0)
  seen = sift_log_ps(tails.log_p_values(scores, statistic), 0, blank, Tally.new(scores.size, -9.0))
  mesh = Mesh.new(seen.bands.all, -9.0, estimates.doubt)
  found = sift_scores(
    scores,
    statistic,
    1.0,
    Estimator.new(statistic),
    0,
    mesh,
    Tally.new(scores.size, -9.0),
  )
  expect found.bands.test_count() == scores.count(score => not score.is_nan())
  expect found.bands == seen.bands
}
