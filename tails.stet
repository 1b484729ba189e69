// Turns test statistics into the logarithms of their tail probabilities, and selects discoveries,
// even where the probabilities are too small for a float. `analyze` does all of it in one call,
// and `summarize` does it faster by not returning a probability for every score. The calls in
// control.stet first correct the scores for a study's inflation, and those in cap.stet keep only so
// many discoveries.

pub module

// No list can hang a caller.
must terminate

part log_p, corrections, discoveries, adjusting, qq_plot, control, cap, verdicts, stricter
part proofs/adjusting, proofs/cap, proofs/control, proofs/verdicts

import parallel
import ./kernel/approximations
import ./kernel/bands { Band, Bands, LogP, are_bands_of, band_number, count_from_band }
import ./kernel/estimates
import ./kernel/median { Middle }
import ./kernel/null_medians { null_medians }
import ./kernel/ranking { Share, are_in_order, keeps_from, lists_bands, tests_of }
import ./kernel/rows { Divisor, all_divided, log_ps_of, no_divisor }
import ./kernel/survey { Survey }
import ./kernel/tally { lists_up_to, times_listed }

// Stands for a test with no result, in a list of scores or of log probabilities. Any NaN does. It
// doesn't count as a test, so marking weak scores as missing gives false discoveries.
pub const missing: F64 = F64.nan()

pub data Analysis {
  // One for each score, in the same order.
  log_ps: List<F64>,

  // These two are as in `Selection`.
  test_count: Size,
  discoveries: List<Discovery>,
  qq_points: List<QqPoint>,
}

// Returns what `log_p_values`, `discover` and `qq_plot` would, from one pass over the scores.
pub fn analyze(
  scores: [F64],
  statistic: Statistic,
  correction: Correction,
  threshold: Threshold,
) -> Analysis fails ScoreOutOfRange {
  claim fails == scores.any(score => is_out_of_range(score, statistic))
  claim if fails refusal { is_first_out_of_range(refusal, scores, statistic) }
  claim if succeeds { identical(result.log_ps, log_ps_of(scores, statistic)) }
  claim if succeeds { result.test_count == count_tests(scores) }

  // This is the whole promise about the discoveries, as in `discover`.
  claim if succeeds {
    are_discoveries(result.discoveries, result.log_ps, correction, textbook_limit(threshold))
  }

  // These two follow from it, and say what it means for the scores.
  claim if succeeds { treats_equal_scores_alike(result.discoveries, scores) }
  claim if succeeds {
    every found in result.discoveries { not scores[found.index].is_nan() }
  }

  limit = limit_for(threshold)
  guess = likely_cutoff(scores.size, correction, limit)
  var log_ps = List.filled(scores.size, 0.0)
  first_try = survey.of_new_log_ps(scores, statistic, edit log_ps, guess) catch _ {
    fail first_out_of_range(scores, statistic)
  }

  (found, Selection { test_count, discoveries }) = select_or_retry(
    first_try,
    correction,
    limit,
    cutoff => {
      survey.of_log_ps(log_ps, cutoff) catch _ { panic("a score's probability was above 1") }
    },
  )

  proof same_tests_as_scores(log_ps, scores, statistic)
  Analysis { log_ps, test_count, discoveries, qq_points: plot_of(found.bands) }
}

// An `Analysis` without a log probability for every score. The tests are the scores given that
// aren't missing, so dropping weak ones gives false discoveries. `discover` says what to do.
pub data Summary { test_count: Size, discoveries: List<Discovery>, qq_points: List<QqPoint> }

// Returns the same count, discoveries and plot as `analyze`. On a long list it's two or three
// times as fast, and needs far less memory.
pub fn summarize(
  scores: [F64],
  statistic: Statistic,
  correction: Correction,
  threshold: Threshold,
) -> Summary fails ScoreOutOfRange {
  claim fails == scores.any(score => is_out_of_range(score, statistic))
  claim if fails refusal { is_first_out_of_range(refusal, scores, statistic) }
  claim if succeeds { is_summary(result, scores, statistic, correction, threshold) }

  if is_short(scores) {
    return summary_of(analyze(scores, statistic, correction, threshold))
  }

  summarize_by_estimates(scores, statistic, no_divisor, correction, threshold)
}

// The whole promise of a summary. One with control makes the same promise, of the corrected scores.
spec fn is_summary(
  summary: Summary,
  scores: [F64],
  statistic: Statistic,
  correction: Correction,
  threshold: Threshold,
) -> Bool {
  (log_ps, limit) = (log_ps_of(scores, statistic), textbook_limit(threshold))

  // However far off the estimates are, only the scores that aren't missing are counted, and a
  // discovery is one of those, with its own probability, which is at most the threshold.
  summary.test_count == count_tests(scores)
    and (every found in summary.discoveries {
      is_present_in(log_ps, found) and not scores[found.index].is_nan() and found.log_p <= limit
    })
    // If each estimate is within its bound, which is only tested, then all that `analyze` claims of
    // its discoveries holds here too.
    and if estimates.are_close(scores, statistic) {
      are_discoveries(summary.discoveries, log_ps, correction, limit)
        and treats_equal_scores_alike(summary.discoveries, scores)
    }
}

// A survey's first stage works out every log probability anyway, so a list that's no longer than
// that gains nothing from estimates, and its analysis takes little memory.
fn is_short(scores: [F64]) -> Bool { scores.size <= survey.first_stage_size }

fn summary_of(take analysis: Analysis) -> Summary {
  Analysis { test_count, discoveries, qq_points, .. } = take analysis
  Summary { test_count, discoveries, qq_points }
}

// Summarizes a long list. It divides each score as it reads it, so that control needs no copy.
fn summarize_by_estimates(
  scores: [F64],
  statistic: Statistic,
  divisor: Divisor,
  correction: Correction,
  threshold: Threshold,
) -> Summary fails ScoreOutOfRange {
  spec divided = all_divided(scores, statistic, divisor)
  claim fails == scores.any(score => is_out_of_range(score, statistic))
  claim if fails refusal { is_first_out_of_range(refusal, scores, statistic) }
  claim if succeeds {
    is_summary(result, divided, statistic, correction, threshold)
  }

  limit = limit_for(threshold)
  guess = likely_cutoff(scores.size, correction, limit)
  (found, Selection { test_count, discoveries }) = select_or_retry(
    survey_scores(scores, statistic, divisor, guess),
    correction,
    limit,
    cutoff => survey_scores(scores, statistic, divisor, cutoff),
  )
  proof same_tests_as_scores(found.log_ps, divided, statistic)
  Summary { test_count, discoveries, qq_points: plot_of(found.bands) }
}

fn survey_scores(scores: [F64], statistic: Statistic, divisor: Divisor, keep_up_to: LogP) -> Survey
    fails ScoreOutOfRange {
  spec divided = all_divided(scores, statistic, divisor)
  spec log_ps = log_ps_of(divided, statistic)
  claim fails == scores.any(score => is_out_of_range(score, statistic))
  claim if fails refusal { is_first_out_of_range(refusal, scores, statistic) }
  claim if succeeds { result.stands_for(log_ps) }
  claim if succeeds and estimates.are_close(divided, statistic) { identical(result.log_ps, log_ps) }

  survey.of_scores(scores, statistic, divisor, keep_up_to) catch _ {
    fail first_out_of_range(scores, statistic)
  }
}

// Writes a probability to three digits, such as "7.31e-350", given its natural logarithm. Below
// 1e-1000000000 the error comes close to those digits, so it writes a power, such as "10^-2.5e+20".
pub fn probability_text(log_p: F64) -> Text {
  if log_p.is_nan() { return "missing" }
  if log_p == -F64.infinity() { return "0" }

  log10_p = log_p / ln_10
  exponent = log10_p.floor().to_int(-1_000_000_000, 1_000_000_000) else return "10^{log10_p}"
  digits = 10.0.pow(log10_p - F64(exponent)).to_fixed(2)
  if digits == "10.00" { "1.00e{exponent + 1}" } else { "{digits}e{exponent}" }
}
