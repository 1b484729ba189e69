// A cap on the discoveries, for a lab that can follow up only so many.

part of tails

// The most discoveries to return. `Cap.of(n)` checks one that comes from input.
pub type Cap = Int where 0 <= it

pub data Capped<T> {
  // What the call without a cap returns, less its weakest discoveries.
  answer: T,

  // How many discoveries went because of the cap.
  left_out: Size,
}

// Returns what `discover` would, with at most `cap` discoveries. Those with equal probabilities are
// kept or left out together, so there may be fewer than the cap even if some are left out.
pub fn discover_with_cap(
  log_ps: [F64],
  correction: Correction,
  threshold: Threshold,
  cap: Cap,
) -> Capped<Selection> fails NotLogProbability {
  var answer = discover(log_ps, correction, threshold)
  left_out = apply_cap(edit answer.discoveries, cap)
  Capped { answer, left_out }
}

// Returns what `analyze` would, capped as in `discover_with_cap`.
pub fn analyze_with_cap(
  scores: [F64],
  statistic: Statistic,
  correction: Correction,
  threshold: Threshold,
  cap: Cap,
) -> Capped<Analysis> fails ScoreOutOfRange {
  var answer = analyze(scores, statistic, correction, threshold)
  left_out = apply_cap(edit answer.discoveries, cap)
  Capped { answer, left_out }
}

// Returns what `summarize` would, capped as in `discover_with_cap`.
pub fn summarize_with_cap(
  scores: [F64],
  statistic: Statistic,
  correction: Correction,
  threshold: Threshold,
  cap: Cap,
) -> Capped<Summary> fails ScoreOutOfRange {
  var answer = summarize(scores, statistic, correction, threshold)
  left_out = apply_cap(edit answer.discoveries, cap)
  Capped { answer, left_out }
}

// Returns what `analyze_with_control` would, capped as in `discover_with_cap`.
pub fn analyze_with_control_and_cap(
  scores: [F64],
  statistic: Statistic,
  correction: Correction,
  threshold: Threshold,
  control: Control,
  cap: Cap,
) -> Capped<ControlledAnalysis> fails ScoreOutOfRange | FactorTooLarge {
  var answer = analyze_with_control(scores, statistic, correction, threshold, control)
  left_out = apply_cap(edit answer.analysis.discoveries, cap)
  Capped { answer, left_out }
}

// Returns what `summarize_with_control` would, capped as in `discover_with_cap`.
pub fn summarize_with_control_and_cap(
  scores: [F64],
  statistic: Statistic,
  correction: Correction,
  threshold: Threshold,
  control: Control,
  cap: Cap,
) -> Capped<ControlledSummary> fails ScoreOutOfRange | FactorTooLarge {
  var answer = summarize_with_control(scores, statistic, correction, threshold, control)
  left_out = apply_cap(edit answer.summary.discoveries, cap)
  Capped { answer, left_out }
}

// Returns how many it left out. It has to come after the correction, since a discovery's adjusted
// probability can depend on weaker ones.
fn apply_cap(edit ranked: List<Discovery>, cap: Cap) -> Size {
  if ranked.size <= cap { return 0 }

  // The first that doesn't fit takes its ties with it, since equal scores get the same verdict.
  cutoff = ranked[cap].log_p
  count = ranked[..cap].partition_point(test => test.log_p < cutoff)
  left_out = ranked.size - count
  ranked.truncate(count)

  // A few discoveries shouldn't hold the memory of millions, but moving many would slow the call.
  if count <= left_out / 16 { ranked.shrink_to_fit() }
  left_out
}
