// Genomic control: measuring how far a study's scores are inflated, and correcting them for that.

part of tails

// An inflation factor, as it's measured. It's 0 if most of the scores are.
pub type Inflation = F64 where 0.0 <= it < F64.infinity()

// The scores are in range, but their inflation factor is too large for a float.
pub data FactorTooLarge {}

FactorTooLarge is Shown {
  fn text(self) -> Text { "the inflation factor is too large for a float" }
}

// Returns the median of the scores that aren't missing, over the one that chance would give. For
// normal scores, that's of their squares. With no tests there's no factor. It means little on a
// short list, or on one that was filtered by p, so measure the whole study.
pub fn inflation_factor(scores: [F64], statistic: Statistic) -> Inflation?
    fails ScoreOutOfRange | FactorTooLarge {
  middle = median.middle(scores, statistic) catch _ { fail first_out_of_range(scores, statistic) }
  Middle { lower, upper } = try middle
  (low, high, degrees) = match statistic {
    :normal(_) => (lower * lower, upper * upper, 1)
    :chi_squared(degrees) => (lower, upper, degrees)
  }

  // The sum of the two could overflow.
  mean = low + (high - low) / 2.0
  factor = mean / null_medians[degrees - 1]
  if factor == F64.infinity() { fail FactorTooLarge {} }
  factor
}

// Returns the scores as they'd be without this much inflation. It divides a chi-squared score by
// the factor, and a normal one by its square root. A factor below 1 leaves them as they are.
pub fn corrected_scores(scores: [F64], statistic: Statistic, factor: Inflation) -> List<F64>
    fails ScoreOutOfRange {
  check_range(scores, statistic)
  divisor = divisor_for(factor, statistic)
  parallel.map(scores, score => score / divisor)
}

// A factor below 1 would make the scores look more significant than they are.
fn applied(factor: Inflation) -> Inflation { max(factor, 1.0) }

fn divisor_for(factor: Inflation, statistic: Statistic) -> F64 {
  match statistic {
    :normal(_) => applied(factor).sqrt()
    :chi_squared(_) => applied(factor)
  }
}
