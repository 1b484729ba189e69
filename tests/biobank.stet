// Simulates the traits of a biobank study, for the benchmark and the tests.
import random
import tails { Correction, Statistic }

// A polygenic trait has about 200,000 discoveries in ten million, and the others a few thousand.
pub data Trait { number: Int, statistic: Statistic, correction: Correction, is_polygenic: Bool }

// Of every ten traits, seven are two-sided, one is one-sided and two are chi-squared.
pub fn Trait.new(number: Size) -> Trait {
  (decade, place) = (number / 10, number % 10)
  statistic: Statistic = match place {
    7 => :normal(if decade % 2 == 0 { :upper } else { :lower })
    8 | 9 => :chi_squared(1 + (2 * decade + place) % 10)
    else => :normal(:two_sided)
  }

  others: [Correction; 3] = [:bonferroni, :holm, :benjamini_yekutieli]
  is_other = (place + decade / 2) % 2 == 1
  correction = if is_other { others[number % 3] } else { :benjamini_hochberg }
  Trait { number, statistic, correction, is_polygenic: place == decade % 10 }
}

// Most scores are noise, one in a hundred is missing, and real effects come in runs.
pub fn Trait.simulate(self, edit scores: [F64]) {
  var rng = random.new(@number)
  spread = 1.0 + 0.1 * rng.float()
  for edit score in scores { score = @score(edit rng, 0.0, spread) }

  var effects_left = scores.size / if @is_polygenic { 43 } else { 2500 }
  while effects_left > 0 {
    start = rng.below(scores.size)
    end = min(start + rng.between(10, 500), scores.size)
    size = if rng.chance(0.02) { 100.0 + 50.0 * rng.float() } else { 4.0 + 11.0 * rng.float() }
    is_negative = if @statistic is :normal(:two_sided) {
      rng.chance(0.5)
    } else {
      @statistic is :normal(:lower)
    }

    effect = if is_negative { -size } else { size }
    for edit score in scores[start..end] { score = @score(edit rng, effect, spread) }
    effects_left -= end - start
  }
}

fn Trait.score(self, edit rng: random.Rng, effect: F64, spread: F64) -> F64 {
  if rng.chance(0.01) { return tails.missing }

  z = effect + spread * rng.normal()
  :chi_squared(degrees) = @statistic else return z
  var sum = z * z
  for _ in 1..degrees { sum += (spread * rng.normal()).powi(2) }
  sum
}
