// Scores in the shapes that tuned code is most likely to get wrong.
import random
import tails { Statistic }

pub type Shape =
  | noise
  | deflated
  | many_effects
  | all_effects
  | rounded
  | finely_rounded
  | nearly_equal
  | rising
  | falling
  | mostly_missing
  | any_size

pub fn scores(edit rng: random.Rng, shape: Shape, statistic: Statistic, size: Size) -> List<F64> {
  var scores = List<F64>()
  for i in 0..size {
    noise = rng.normal()
    z = match shape {
      :noise => noise
      :deflated => 0.6 * noise
      :many_effects => noise + if rng.chance(0.03) { 8.0 * rng.normal() } else { 0.0 }
      :all_effects => 4.0 + 3.0 * noise
      :rounded => (1.5 * noise).round_to(1)
      :finely_rounded => (1.2 * noise).round_to(4)
      :nearly_equal => 4.5 + 1e-15 * noise
      :rising => 12.0 * F64(i) / F64(size) - 6.0
      :falling => 6.0 - 12.0 * F64(i) / F64(size)
      :mostly_missing => if rng.chance(0.9) { tails.missing } else { 1.5 * noise }
      :any_size => noise.sign() * 10.0.pow(324.0 * rng.float() - 170.0)
    }

    scores.push(if rng.chance(0.01) { tails.missing } else { as_score(z, statistic) })
  }

  scores
}

// For normal noise, this gives roughly the statistic's own distribution.
fn as_score(z: F64, statistic: Statistic) -> F64 {
  :chi_squared(degrees) = statistic else return z
  root = if degrees == 1 { z } else { (F64(degrees) - 0.5).sqrt() + 0.7 * z }
  root * root
}
