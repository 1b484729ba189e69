import random
import sim
import ../tails { missing }
import ../tests/shapes { Shape }

// Sorts the scores to find their middle. Any chi-squared score from 0 up is in range.
fn expect_exact(scores: [F64], statistic: Statistic = :chi_squared(1)) {
  sizes = scores.filter(score => not score.is_nan()).map(score => score.abs()).sorted()
  found = middle(scores, statistic)
  if sizes.is_empty() {
    expect found is none
    return
  }

  expect found == Middle { lower: sizes[(sizes.size - 1) / 2], upper: sizes[sizes.size / 2] }

  // This is what keeps a long list from being copied.
  (low, high) = histogram.window_around_middle(scores)
  expect sizes.count(size => low < size < high) <= max(4096, scores.size / 16)
}

test "any scores get their middle, or are refused" (scores: [F64], statistic: Statistic) {
  if scores.any(score => is_refused(score, statistic)) {
    expect middle(scores, statistic) fails Refused {}
  } else {
    expect_exact(scores, statistic)
  }
}

test "lists of every shape get their middle" (seed: u32, shape: Shape) {
  var rng = random.new(seed)
  statistic = sim.one_of([Statistic.normal(:upper), :chi_squared(1), :chi_squared(32)])
  expect_exact(shapes.scores(edit rng, shape, statistic, rng.below(9000)), statistic)
}

test "a list that's shared among threads gets its middle" {
  var rng = random.new(1)
  expect_exact(shapes.scores(edit rng, each(Shape.all), :chi_squared(3), 140_001))
}

// The ends of the range and of the first histogram, and edges of its bins.
const landmarks = [0.0, 1e-300, 1.0 / 256.0, 0.7, 1.0, 1.0 + 1.0 / 256.0, 256.0, F64.max_value()]

test "the middle is found among ties and near ties, wherever they are" (seed: u32) {
  var rng = random.new(seed), scores = List<F64>()
  centers = rng.sample(landmarks, 1 + rng.below(3))
  reach = 1 << rng.below(50)
  for _ in 0..4097 + rng.below(100) {
    key = Int(centers[rng.below(centers.size)].bits()) + rng.between(-reach, reach)
    scores.push(F64.from_bits(u64(key.clamp(0, Int(F64.max_value().bits())))))
  }

  expect_exact(scores)
}

test "the middle two may be far apart, or one float apart" {
  (one, other) = (each(landmarks), each(landmarks))
  for last in [other, other.nextafter(1.0)] {
    expect_exact(List.filled_by(4200, i => if i % 2 == 0 { one } else { last }))
  }
}

test "a long list may have few tests, or none" {
  var scores = List.filled_by(5000, i => if i % 2 == 0 { missing } else { -missing })
  for k in 0..each(0, 1, 2, 3) { scores[4999 - 2000 * k] = [3.0, -0.0, 1e300][k] }
  expect_exact(scores)
}

test "a long list's score that's out of range is refused, wherever it is" {
  var scores = List.filled_by(70_001, i => F64(i % 1009) / 400.0)
  scores[each(0, 66_000, 70_000)] = each(-5e-324, F64.infinity())
  expect middle(scores, :chi_squared(2)) fails Refused {}
}

test "a long list of infinite scores is refused" {
  expect middle(List.filled(5000, F64.infinity()), :normal(:upper)) fails Refused {}
}

test "a tie is found among other scores, whether or not it's the first of its bin" {
  var rng = random.new(1), scores = List<F64>()
  for _ in 0..5000 {
    scores.push(if rng.chance(0.2) { 0.5 } else { rng.float() })
  }

  scores[0] = each(0.5, 0.5.nextafter(1.0), 0.501, missing, -missing)
  expect_exact(scores)
}
