// Genomic control: measuring how far a study's scores are inflated, and correcting them for that.

part of tails

// An inflation factor, whether it's measured or stated. It's any finite number from 0 up, since it
// measures 0 if most of the scores are 0. `Factor.of(x)` checks one that comes from input.
pub type Factor = F64 where 0.0 <= it < F64.infinity()

// Another name for `Factor`, which programs may use.
pub type Inflation = Factor

// Which factor to correct by: the one that's measured from the same scores, or one from elsewhere.
// Stating a whole study's factor doesn't bring back its number of tests, so its top hits alone
// still give false discoveries. `discover` says what to do.
pub type Control = measured | stated(Factor)

// The scores are in range, but their inflation factor is too large for a float.
pub data FactorTooLarge {}

FactorTooLarge is Shown {
  fn text(self) -> Text { "the inflation factor is too large for a float" }
}

// Returns the median of the scores that aren't missing, over the one that chance would give. For
// normal scores, that's of their squares. With no tests there's no factor. It means little on a
// short list, or on one that was filtered by p, so measure the whole study. Placeholders of 0
// pull it down, and a factor well below 1 is the sign. Rounded scores skew it either way.
pub fn inflation_factor(scores: [F64], statistic: Statistic) -> Factor?
    fails ScoreOutOfRange | FactorTooLarge {
  claim (fails ScoreOutOfRange) == scores.any(score => is_out_of_range(score, statistic))
  claim if fails ScoreOutOfRange(refusal) { is_first_out_of_range(refusal, scores, statistic) }
  claim (fails FactorTooLarge) == is_too_large(scores, statistic)
  claim if succeeds { identical(result, textbook_factor(scores, statistic)) }
  claim if succeeds { (result is none) == (count_tests(scores) == 0) }

  middle = median.middle(scores, statistic) catch _ { fail first_out_of_range(scores, statistic) }
  Middle { lower, upper } = try middle
  (low, high, degrees) = match statistic {
    :normal(_) => (lower * lower, upper * upper, 1)
    :chi_squared(degrees) => (lower, upper, degrees)
  }

  // The sum of the two could overflow.
  mean = low + (high - low) / 2.0
  factor = mean / null_medians[degrees - 1]
  if factor == F64.infinity() { fail FactorTooLarge {} }
  factor
}

// Returns the scores as they'd be without this much inflation. It divides a chi-squared score by
// the factor, and a normal one by its square root. A factor below 1 leaves them as they are.
pub fn corrected_scores(scores: [F64], statistic: Statistic, factor: Factor) -> List<F64>
    fails ScoreOutOfRange {
  claim fails == scores.any(score => is_out_of_range(score, statistic))
  claim if fails refusal { is_first_out_of_range(refusal, scores, statistic) }
  claim if succeeds { result.size == scores.size }
  claim if succeeds {
    every i, score in scores {
      identical(result[i], textbook_corrected(score, statistic, factor))
    }
  }

  // Control never makes a score more extreme, changes its sign, or makes a test of a missing one.
  claim if succeeds {
    every i, score in scores {
      if score.is_nan() {
        result[i].is_nan()
      } else {
        0.0 <= result[i] <= score or score <= result[i] <= 0.0
      }
    }
  }

  check_range(scores, statistic)
  spec divided = all_divided(scores, statistic, divisor_for(factor, statistic))
  prove every i, score in scores {
    identical(divided[i], textbook_corrected(score, statistic, factor))
      and (score.is_nan() or 0.0 <= divided[i] <= score or score <= divided[i] <= 0.0)
  } by {
    divided_is_textbook(score, statistic, factor)
    divided_is_nearer_zero(score, statistic, divisor_for(factor, statistic))
  }

  divide(scores, statistic, divisor_for(factor, statistic))
}

fn divide(scores: [F64], statistic: Statistic, divisor: Divisor) -> List<F64> {
  claim identical(result, all_divided(scores, statistic, divisor))

  parallel.map(scores, score => rows.divided(score, statistic, divisor))
}

pub data ControlledAnalysis {
  // Of the corrected scores.
  analysis: Analysis,

  // This may be below 1. If it's well below, look for scores of 0 that should have been missing.
  // There's none if the factor was stated, or if there are no tests.
  measured_factor: Factor?,

  // This is 1 if the scores were left as they are.
  applied_factor: Factor,
}

// Returns what `inflation_factor`, `corrected_scores` and `analyze` would, one after another.
pub fn analyze_with_control(
  scores: [F64],
  statistic: Statistic,
  correction: Correction,
  threshold: Threshold,
  control: Control,
) -> ControlledAnalysis fails ScoreOutOfRange | FactorTooLarge {
  claim (fails ScoreOutOfRange) == scores.any(score => is_out_of_range(score, statistic))
  claim if fails ScoreOutOfRange(refusal) { is_first_out_of_range(refusal, scores, statistic) }
  claim (fails FactorTooLarge) == (control is :measured and is_too_large(scores, statistic))
  claim if succeeds {
    control.gives(result.measured_factor, result.applied_factor, scores, statistic)
  }

  claim if succeeds { result.analysis.test_count == count_tests(scores) }

  // So all that `analyze` claims holds of the corrected scores.
  claim if succeeds {
    corrected = corrected_scores(scores, statistic, result.applied_factor)
    identical(result.analysis, analyze(corrected, statistic, correction, threshold))
  }

  (measured_factor, applied_factor) = control.factors(scores, statistic)
  divisor = divisor_for(applied_factor, statistic)
  analysis = analyze_divided(scores, statistic, divisor, correction, threshold)
  ControlledAnalysis { analysis, measured_factor, applied_factor }
}

fn analyze_divided(
  scores: [F64],
  statistic: Statistic,
  divisor: Divisor,
  correction: Correction,
  threshold: Threshold,
) -> Analysis fails ScoreOutOfRange {
  claim fails == scores.any(score => is_out_of_range(score, statistic))
  claim if fails refusal { is_first_out_of_range(refusal, scores, statistic) }
  claim if succeeds {
    identical(result, analyze(divide(scores, statistic, divisor), statistic, correction, threshold))
  }

  if divisor == no_divisor { return analyze(scores, statistic, correction, threshold) }

  analyze(divide(scores, statistic, divisor), statistic, correction, threshold)
}

// The factors are as in `ControlledAnalysis`.
pub data ControlledSummary { summary: Summary, measured_factor: Factor?, applied_factor: Factor }

// Returns the same count, discoveries, plot and factors as `analyze_with_control`. It corrects each
// score as it reads it, so it holds no copy of a long list.
pub fn summarize_with_control(
  scores: [F64],
  statistic: Statistic,
  correction: Correction,
  threshold: Threshold,
  control: Control,
) -> ControlledSummary fails ScoreOutOfRange | FactorTooLarge {
  claim (fails ScoreOutOfRange) == scores.any(score => is_out_of_range(score, statistic))
  claim if fails ScoreOutOfRange(refusal) { is_first_out_of_range(refusal, scores, statistic) }
  claim (fails FactorTooLarge) == (control is :measured and is_too_large(scores, statistic))
  claim if succeeds {
    control.gives(result.measured_factor, result.applied_factor, scores, statistic)
  }

  claim if succeeds { result.summary.test_count == count_tests(scores) }

  // So all that `summarize` claims holds of the corrected scores.
  claim if succeeds {
    corrected = corrected_scores(scores, statistic, result.applied_factor)
    is_summary(result.summary, corrected, statistic, correction, threshold)
  }

  (measured_factor, applied_factor) = control.factors(scores, statistic)
  divisor = divisor_for(applied_factor, statistic)
  summary = if is_short(scores) {
    summary_of(analyze_divided(scores, statistic, divisor, correction, threshold))
  } else {
    summarize_by_estimates(scores, statistic, divisor, correction, threshold)
  }

  ControlledSummary { summary, measured_factor, applied_factor }
}

// Returns the factor that was measured, and the one to apply.
fn Control.factors(self, scores: [F64], statistic: Statistic) -> (Factor?, Factor)
    fails ScoreOutOfRange | FactorTooLarge {
  match self {
    :stated(factor) => (none, at_least_one(factor))
    :measured => {
      factor = inflation_factor(scores, statistic) else return (none, 1.0)
      (factor, at_least_one(factor))
    }
  }
}

// A factor below 1 would make the scores look more significant than they are.
fn at_least_one(factor: Factor) -> Factor { max(factor, 1.0) }

fn divisor_for(factor: Factor, statistic: Statistic) -> Divisor {
  match statistic {
    :normal(_) => at_least_one(factor).sqrt()
    :chi_squared(_) => at_least_one(factor)
  }
}

spec fn textbook_corrected(score: F64, statistic: Statistic, factor: F64) -> F64 {
  if factor <= 1.0 { return score }

  if statistic is :normal(_) { score / factor.sqrt() } else { score / factor }
}

// This is infinite if it's too large for a float.
spec fn textbook_factor(scores: [F64], statistic: Statistic) -> F64? {
  require scores.size <= Size.max_items()

  sizes = median.sorted_sizes(scores)
  if sizes.is_empty() { return none }

  (lower, upper) = (sizes[(sizes.size - 1) / 2], sizes[sizes.size / 2])
  match statistic {
    :normal(_) => midpoint(lower * lower, upper * upper) / null_medians[0]
    :chi_squared(degrees) => midpoint(lower, upper) / null_medians[degrees - 1]
  }
}

spec fn midpoint(low: F64, high: F64) -> F64 { low + (high - low) / 2.0 }

// A score that's out of range is refused first.
spec fn is_too_large(scores: [F64], statistic: Statistic) -> Bool {
  require scores.size <= Size.max_items()

  not scores.any(score => is_out_of_range(score, statistic))
    and textbook_factor(scores, statistic) == F64.infinity()
}

// These are the factors to report and to apply.
spec fn Control.gives(
  self,
  measured: F64?,
  applied: F64,
  scores: [F64],
  statistic: Statistic,
) -> Bool {
  require scores.size <= Size.max_items()

  factor: F64 = if self is :stated(stated) { stated } else { measured else 1.0 }
  identical(measured, if self is :measured { textbook_factor(scores, statistic) } else { none })
    and applied == if factor > 1.0 { factor } else { 1.0 }
}

// Two lists with the same tests have the same factor, whatever their order and their missing
// scores.
pub proof fn factor_depends_only_on_tests(one: [F64], other: [F64], statistic: Statistic) {
  require is_permutation(
    one.filter(score => not score.is_nan()),
    other.filter(score => not score.is_nan()),
  )
  claim is_too_large(one, statistic) == is_too_large(other, statistic)
  claim if inflation_factor(one, statistic) returns first
      and inflation_factor(other, statistic) returns second {
    identical(first, second)
  }

  median.same_tests_sort_alike(one, other, statistic)
}

// Any factor that's measured can be stated, and then gives the answer that measuring does.
pub proof fn measured_factor_can_be_stated(
  scores: [F64],
  statistic: Statistic,
  correction: Correction,
  threshold: Threshold,
) {
  claim if inflation_factor(scores, statistic) returns some(factor) { Factor.of(factor) == factor }
  claim if analyze_with_control(scores, statistic, correction, threshold, :measured) returns one
      and one.measured_factor is some(factor)
      and Factor.of(factor) is some(stated)
      and analyze_with_control(
        scores,
        statistic,
        correction,
        threshold,
        :stated(stated),
      ) returns other {
    identical(one.analysis, other.analysis)
  }

  claim if summarize_with_control(scores, statistic, correction, threshold, :measured) returns one
      and one.measured_factor is some(factor)
      and Factor.of(factor) is some(stated)
      and summarize_with_control(
        scores,
        statistic,
        correction,
        threshold,
        :stated(stated),
      ) returns other {
    identical(one.summary, other.summary)
  }
}
