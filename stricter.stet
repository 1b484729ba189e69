// One rule, for each of the ten calls that find discoveries: a stricter threshold never adds one.
//
// Every call needs `ln_keeps_order`. A summary also needs `estimates.are_close`, of the corrected
// scores if it has control. Both are only tested. Control needs nothing more, since the factor
// doesn't depend on the threshold. Nor does a cap.

part of tails

// Each discovery at the strict threshold is one at the loose threshold too.
spec fn adds_none(few: [Discovery], many: [Discovery]) -> Bool {
  every found in few { has_test(many, found.index) }
}

// The two thresholds' logarithms are in order, and so are the penalties for these values' tests.
spec fn ln_keeps_order(strict: F64, loose: F64, correction: Correction, values: [F64]) -> Bool {
  strict.ln() <= loose.ln() and penalties_fall(correction, count_tests(values))
}

pub proof fn stricter_discovers_no_more(
  log_ps: [F64],
  correction: Correction,
  strict: Threshold,
  loose: Threshold,
) {
  require ln_keeps_order(strict, loose, correction, log_ps)
  claim if discover(log_ps, correction, strict) returns few
      and discover(log_ps, correction, loose) returns many {
    adds_none(few.discoveries, many.discoveries)
  }

  stricter_finds_no_more(correction, strict, loose)
}

pub proof fn stricter_analyzes_no_more(
  scores: [F64],
  statistic: Statistic,
  correction: Correction,
  strict: Threshold,
  loose: Threshold,
) {
  require ln_keeps_order(strict, loose, correction, scores)
  claim if analyze(scores, statistic, correction, strict) returns few
      and analyze(scores, statistic, correction, loose) returns many {
    adds_none(few.discoveries, many.discoveries)
  }

  stricter_finds_no_more(correction, strict, loose)
}

pub proof fn stricter_summarizes_no_more(
  scores: [F64],
  statistic: Statistic,
  correction: Correction,
  strict: Threshold,
  loose: Threshold,
) {
  require ln_keeps_order(strict, loose, correction, scores)
  require estimates.are_close(scores, statistic)
  claim if summarize(scores, statistic, correction, strict) returns few
      and summarize(scores, statistic, correction, loose) returns many {
    adds_none(few.discoveries, many.discoveries)
  }

  stricter_summary_finds_no_more(scores, statistic, correction, strict, loose)
}

pub proof fn stricter_analyzes_no_more_with_control(
  scores: [F64],
  statistic: Statistic,
  correction: Correction,
  strict: Threshold,
  loose: Threshold,
  control: Control,
) {
  require ln_keeps_order(strict, loose, correction, scores)
  claim if analyze_with_control(scores, statistic, correction, strict, control) returns few
      and analyze_with_control(scores, statistic, correction, loose, control) returns many {
    adds_none(few.analysis.discoveries, many.analysis.discoveries)
  }

  stricter_finds_no_more(correction, strict, loose)
}

// `corrected` names the corrected scores, so that the condition on their estimates can be stated.
pub proof fn stricter_summarizes_no_more_with_control(
  scores: [F64],
  statistic: Statistic,
  correction: Correction,
  strict: Threshold,
  loose: Threshold,
  control: Control,
  corrected: [F64],
) {
  require ln_keeps_order(strict, loose, correction, scores)
  require estimates.are_close(corrected, statistic)
  claim if summarize_with_control(scores, statistic, correction, strict, control) returns few
      and summarize_with_control(scores, statistic, correction, loose, control) returns many
      and corrected_scores(scores, statistic, few.applied_factor) returns returned
      and identical(returned, corrected) {
    adds_none(few.summary.discoveries, many.summary.discoveries)
  }

  stricter_finds_no_more(correction, strict, loose)
  if count_tests(corrected) == count_tests(scores) {
    stricter_summary_finds_no_more(corrected, statistic, correction, strict, loose)
  }
}

pub proof fn stricter_discovers_no_more_with_cap(
  log_ps: [F64],
  correction: Correction,
  strict: Threshold,
  loose: Threshold,
  cap: Cap,
) {
  require ln_keeps_order(strict, loose, correction, log_ps)
  claim if discover_with_cap(log_ps, correction, strict, cap) returns few
      and discover_with_cap(log_ps, correction, loose, cap) returns many {
    adds_none(few.answer.discoveries, many.answer.discoveries)
  }

  stricter_discovers_no_more(log_ps, correction, strict, loose)
  stricter_keeps_no_more(cap)
}

pub proof fn stricter_analyzes_no_more_with_cap(
  scores: [F64],
  statistic: Statistic,
  correction: Correction,
  strict: Threshold,
  loose: Threshold,
  cap: Cap,
) {
  require ln_keeps_order(strict, loose, correction, scores)
  claim if analyze_with_cap(scores, statistic, correction, strict, cap) returns few
      and analyze_with_cap(scores, statistic, correction, loose, cap) returns many {
    adds_none(few.answer.discoveries, many.answer.discoveries)
  }

  stricter_analyzes_no_more(scores, statistic, correction, strict, loose)
  stricter_keeps_no_more(cap)
}

pub proof fn stricter_summarizes_no_more_with_cap(
  scores: [F64],
  statistic: Statistic,
  correction: Correction,
  strict: Threshold,
  loose: Threshold,
  cap: Cap,
) {
  require ln_keeps_order(strict, loose, correction, scores)
  require estimates.are_close(scores, statistic)
  claim if summarize_with_cap(scores, statistic, correction, strict, cap) returns few
      and summarize_with_cap(scores, statistic, correction, loose, cap) returns many {
    adds_none(few.answer.discoveries, many.answer.discoveries)
  }

  stricter_summarizes_no_more(scores, statistic, correction, strict, loose)
  stricter_keeps_no_more(cap)
}

pub proof fn stricter_analyzes_no_more_with_control_and_cap(
  scores: [F64],
  statistic: Statistic,
  correction: Correction,
  strict: Threshold,
  loose: Threshold,
  control: Control,
  cap: Cap,
) {
  require ln_keeps_order(strict, loose, correction, scores)
  claim if analyze_with_control_and_cap(
    scores, statistic, correction, strict, control, cap,
  ) returns few
      and analyze_with_control_and_cap(
        scores, statistic, correction, loose, control, cap,
      ) returns many {
    adds_none(few.answer.analysis.discoveries, many.answer.analysis.discoveries)
  }

  stricter_analyzes_no_more_with_control(scores, statistic, correction, strict, loose, control)

  // The prover has to be shown that the two calls without a cap rank the same tests.
  if analyze_with_control(scores, statistic, correction, strict, control) returns all_few
      and analyze_with_control(scores, statistic, correction, loose, control) returns all_many {
    prove identical(all_few.analysis.log_ps, all_many.analysis.log_ps)
    stricter_keeps_no_more(cap)
  }
}

pub proof fn stricter_summarizes_no_more_with_control_and_cap(
  scores: [F64],
  statistic: Statistic,
  correction: Correction,
  strict: Threshold,
  loose: Threshold,
  control: Control,
  cap: Cap,
  corrected: [F64],
) {
  require ln_keeps_order(strict, loose, correction, scores)
  require estimates.are_close(corrected, statistic)
  claim if summarize_with_control_and_cap(
    scores, statistic, correction, strict, control, cap,
  ) returns few
      and summarize_with_control_and_cap(
        scores, statistic, correction, loose, control, cap,
      ) returns many
      and corrected_scores(scores, statistic, few.answer.applied_factor) returns returned
      and identical(returned, corrected) {
    adds_none(few.answer.summary.discoveries, many.answer.summary.discoveries)
  }

  stricter_summarizes_no_more_with_control(
    scores, statistic, correction, strict, loose, control, corrected,
  )
  stricter_keeps_no_more(cap)
}
