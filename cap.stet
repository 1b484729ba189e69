// A cap on the discoveries, for a lab that can follow up only so many.

part of tails

// The most discoveries to return. `Cap.of(n)` checks one that comes from input.
pub type Cap = Int where 0 <= it

pub data Capped<T> {
  // What the call without a cap returns, less its weakest discoveries.
  answer: T,

  // How many discoveries went because of the cap.
  left_out: Size,
}

// Returns what `discover` would, with at most `cap` discoveries. Those with equal probabilities are
// kept or left out together, so there may be fewer than the cap even if some are left out.
pub fn discover_with_cap(
  log_ps: [F64],
  correction: Correction,
  threshold: Threshold,
  cap: Cap,
) -> Capped<Selection> fails NotLogProbability {
  claim fails == log_ps.any(log_p => log_p > 0.0)
  claim if fails refusal { is_first_above_zero(refusal, log_ps) }
  claim if succeeds {
    all = discover(log_ps, correction, threshold)
    kept = result.answer.discoveries
    is_capped(kept, result.left_out, all.discoveries, cap)
      and identical(result.answer, Selection { ..all, discoveries: kept })
  }

  // Any test whose probability is as small as a kept one's is kept too, so no tie is split.
  claim if succeeds { is_ranking(result.answer.discoveries, log_ps) }

  var answer = discover(log_ps, correction, threshold)
  left_out = apply_cap(edit answer.discoveries, cap)
  Capped { answer, left_out }
}

// Returns what `analyze` would, capped as in `discover_with_cap`.
pub fn analyze_with_cap(
  scores: [F64],
  statistic: Statistic,
  correction: Correction,
  threshold: Threshold,
  cap: Cap,
) -> Capped<Analysis> fails ScoreOutOfRange {
  claim fails == scores.any(score => is_out_of_range(score, statistic))
  claim if fails refusal { is_first_out_of_range(refusal, scores, statistic) }
  claim if succeeds {
    all = analyze(scores, statistic, correction, threshold)
    kept = result.answer.discoveries
    is_capped(kept, result.left_out, all.discoveries, cap)
      and identical(result.answer, Analysis { ..all, discoveries: kept })
  }

  claim if succeeds {
    is_ranking(result.answer.discoveries, log_ps_of(scores, statistic))
  }

  var answer = analyze(scores, statistic, correction, threshold)
  left_out = apply_cap(edit answer.discoveries, cap)
  Capped { answer, left_out }
}

// Returns what `summarize` would, capped as in `discover_with_cap`.
pub fn summarize_with_cap(
  scores: [F64],
  statistic: Statistic,
  correction: Correction,
  threshold: Threshold,
  cap: Cap,
) -> Capped<Summary> fails ScoreOutOfRange {
  claim fails == scores.any(score => is_out_of_range(score, statistic))
  claim if fails refusal { is_first_out_of_range(refusal, scores, statistic) }
  claim if succeeds {
    all = summarize(scores, statistic, correction, threshold)
    kept = result.answer.discoveries
    is_capped(kept, result.left_out, all.discoveries, cap)
      and identical(result.answer, Summary { ..all, discoveries: kept })
  }

  claim if succeeds and estimates.are_close(scores, statistic) {
    is_ranking(result.answer.discoveries, log_ps_of(scores, statistic))
  }

  var answer = summarize(scores, statistic, correction, threshold)
  left_out = apply_cap(edit answer.discoveries, cap)
  Capped { answer, left_out }
}

// Returns what `analyze_with_control` would, capped as in `discover_with_cap`.
pub fn analyze_with_control_and_cap(
  scores: [F64],
  statistic: Statistic,
  correction: Correction,
  threshold: Threshold,
  control: Control,
  cap: Cap,
) -> Capped<ControlledAnalysis> fails ScoreOutOfRange | FactorTooLarge {
  claim (fails ScoreOutOfRange) == scores.any(score => is_out_of_range(score, statistic))
  claim if fails ScoreOutOfRange(refusal) { is_first_out_of_range(refusal, scores, statistic) }
  claim (fails FactorTooLarge) == (control is :measured and is_too_large(scores, statistic))
  claim if succeeds {
    all = analyze_with_control(scores, statistic, correction, threshold, control)
    kept = result.answer.analysis.discoveries
    is_capped(kept, result.left_out, all.analysis.discoveries, cap)
      and identical(result.answer, ControlledAnalysis {
        ..all,
        analysis: Analysis { ..all.analysis, discoveries: kept },
      })
  }

  claim if succeeds {
    is_ranking(result.answer.analysis.discoveries, result.answer.analysis.log_ps)
  }

  var answer = analyze_with_control(scores, statistic, correction, threshold, control)
  spec all = answer.analysis
  left_out = apply_cap(edit answer.analysis.discoveries, cap)
  proof capped_is_ranking(answer.analysis.discoveries, left_out, all.discoveries, cap, all.log_ps)
  Capped { answer, left_out }
}

// Returns what `summarize_with_control` would, capped as in `discover_with_cap`.
pub fn summarize_with_control_and_cap(
  scores: [F64],
  statistic: Statistic,
  correction: Correction,
  threshold: Threshold,
  control: Control,
  cap: Cap,
) -> Capped<ControlledSummary> fails ScoreOutOfRange | FactorTooLarge {
  claim (fails ScoreOutOfRange) == scores.any(score => is_out_of_range(score, statistic))
  claim if fails ScoreOutOfRange(refusal) { is_first_out_of_range(refusal, scores, statistic) }
  claim (fails FactorTooLarge) == (control is :measured and is_too_large(scores, statistic))
  claim if succeeds {
    all = summarize_with_control(scores, statistic, correction, threshold, control)
    kept = result.answer.summary.discoveries
    is_capped(kept, result.left_out, all.summary.discoveries, cap)
      and identical(result.answer, ControlledSummary {
        ..all,
        summary: Summary { ..all.summary, discoveries: kept },
      })
  }

  claim if succeeds {
    corrected = corrected_scores(scores, statistic, result.answer.applied_factor)
    if estimates.are_close(corrected, statistic) {
      is_ranking(result.answer.summary.discoveries, log_ps_of(corrected, statistic))
    }
  }

  var answer = summarize_with_control(scores, statistic, correction, threshold, control)
  left_out = apply_cap(edit answer.summary.discoveries, cap)
  Capped { answer, left_out }
}

// Returns how many it left out. It has to come after the correction, since a discovery's adjusted
// probability can depend on weaker ones.
fn apply_cap(edit ranked: List<Discovery>, cap: Cap) -> Size {
  claim is_capped(ranked, result, old ranked, cap)

  if ranked.size <= cap { return 0 }

  // The first that doesn't fit takes its ties with it, since equal scores get the same verdict.
  cutoff = ranked[cap].log_p
  count = ranked[..cap].partition_point(test => test.log_p < cutoff)
  left_out = ranked.size - count
  ranked.truncate(count)

  // A few discoveries shouldn't hold the memory of millions, but moving many would slow the call.
  if count <= left_out / 16 { ranked.shrink_to_fit() }
  left_out
}

// All that the claims say about what a cap does to the discoveries. If those are in order, the ones
// that go are weaker than all that stay, and each is as weak as the first that doesn't fit.
spec fn is_capped(kept: [Discovery], left_out: Int, all: [Discovery], cap: Int) -> Bool {
  kept.size <= cap
    and kept.size + left_out == all.size
    and identical(kept, all.first_items(kept.size))
    and (left_out > 0) == (all.size > cap)
    and if are_in_order(all) and all.size > cap {
      every at, test in all { (at < kept.size) == (test.log_p < all[cap].log_p) }
    }
}
