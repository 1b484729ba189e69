// The right verdicts, in the terms that the claims use. These only count tests, and share nothing
// with the code that sorts and adjusts them but `harmonic_number` and the prelude's `ln`. Like that
// code, they stop a penalized probability at 1, so every test passes a threshold of 1.

part of tails

spec fn count_tests(values: [F64]) -> Int { values.count(value => not value.is_nan()) }

// The logarithm of the largest probability that meets a threshold, which is one part in 10^12 more.
spec fn textbook_limit(threshold: F64) -> F64 { min(threshold.ln() + 1e-12, 0.0) }

// The textbook's verdict on a test, where `limit` is the threshold's `textbook_limit`. Bonferroni
// and Holm need every rank up to the test's own to pass. The others need any rank from its own on.
spec fn is_textbook_discovery(
  log_p: F64,
  log_ps: [F64],
  correction: Correction,
  limit: F64,
) -> Bool {
  own_rank = count_below(log_ps, log_p) + 1
  not log_p.is_nan() and match correction {
    :bonferroni | :holm => every rank in 1..=own_rank { passes(rank, log_ps, correction, limit) }
    :benjamini_hochberg | :benjamini_yekutieli => any rank in own_rank..=log_ps.size {
      passes(rank, log_ps, correction, limit)
    }
  }
}

// A rank passes if at least that many tests meet the threshold after that rank's penalty.
spec fn passes(rank: Int, log_ps: [F64], correction: Correction, limit: F64) -> Bool {
  opaque

  penalty = textbook_penalty(correction, count_tests(log_ps), rank)
  log_ps.count(log_p => textbook_penalized(log_p, penalty) <= limit) >= rank
}

// No rank's penalty is negative, or larger than an earlier rank's. That's so if `ln` never falls as
// its argument grows, but the prelude doesn't promise that, so it's a condition of some claims.
spec fn penalties_fall(correction: Correction, m: Int) -> Bool {
  every later in 1..=m {
    penalty = textbook_penalty(correction, m, later)
    is_penalty(penalty) and every rank in 1..=later {
      is_penalty(textbook_penalty(correction, m, rank))
        and penalty <= textbook_penalty(correction, m, rank)
    }
  }
}

// The whole promise about a list of discoveries. They're a ranking, and each is one of the
// textbook's. That none of the textbook's is missed has a condition, which is `penalties_fall`.
spec fn are_discoveries(
  found: [Discovery],
  log_ps: [F64],
  correction: Correction,
  limit: F64,
) -> Bool {
  is_ranking(found, log_ps)
    and meet_threshold(found, log_ps, correction, limit)
    and (if penalties_fall(correction, count_tests(log_ps)) {
      miss_none(found, log_ps, correction, limit)
    })
}

// These are the tests with the smallest probabilities, once each and in order. None is missing, and
// any test whose probability is as small as one of theirs is among them.
spec fn is_ranking(ranked: [Discovery], log_ps: [F64]) -> Bool {
  (every test in ranked { is_present_in(log_ps, test) })
    and are_in_order(ranked)
    and are_distinct(ranked)
    and every test in ranked {
      every index, log_p in log_ps {
        if log_p <= test.log_p { has_test(ranked, index) }
      }
    }
}

// Equal scores get the same verdict. It's what `is_ranking` says of ties, in terms of the scores.
spec fn treats_equal_scores_alike(found: [Discovery], scores: [F64]) -> Bool {
  every test in found {
    test.index < scores.size and every index, score in scores {
      if identical(score, scores[test.index]) { has_test(found, index) }
    }
  }
}

spec fn meet_threshold(
  found: [Discovery],
  log_ps: [F64],
  correction: Correction,
  limit: F64,
) -> Bool {
  every test in found {
    test.log_p <= limit and is_textbook_discovery(test.log_p, log_ps, correction, limit)
  }
}

spec fn miss_none(found: [Discovery], log_ps: [F64], correction: Correction, limit: F64) -> Bool {
  every index, log_p in log_ps {
    if is_textbook_discovery(log_p, log_ps, correction, limit) { has_test(found, index) }
  }
}

// A NaN equals nothing, so this also says that the test isn't missing.
spec fn is_present_in(log_ps: [F64], test: Discovery) -> Bool {
  test.index < log_ps.size and log_ps[test.index] == test.log_p
}

spec fn has_test(tests: [Discovery], index: Int) -> Bool {
  any test in tests { test.index == index }
}

spec fn are_distinct(tests: [Discovery]) -> Bool {
  every j in 0..tests.size {
    every i in 0..j { tests[i].index != tests[j].index }
  }
}

spec fn count_below(log_ps: [F64], log_p: F64) -> Int { log_ps.count(other => other < log_p) }

// A stricter threshold never adds a discovery, by any of the three calls.
// - Each takes it that `ln` keeps the two thresholds in order, and that the penalties fall.
// - `summarize` also needs its estimates to be within their bound.
pub proof fn stricter_discovers_no_more(
  log_ps: [F64],
  correction: Correction,
  strict: Threshold,
  loose: Threshold,
) {
  require strict.ln() <= loose.ln(), penalties_fall(correction, count_tests(log_ps))
  claim if discover(log_ps, correction, strict) returns few
      and discover(log_ps, correction, loose) returns many {
    every found in few.discoveries { has_test(many.discoveries, found.index) }
  }

  if discover(log_ps, correction, strict) returns few
      and discover(log_ps, correction, loose) returns many {
    stricter_finds_no_more(few.discoveries, many.discoveries, log_ps, correction, strict, loose)
  }
}

pub proof fn stricter_analyzes_no_more(
  scores: [F64],
  statistic: Statistic,
  correction: Correction,
  strict: Threshold,
  loose: Threshold,
) {
  require strict.ln() <= loose.ln(), penalties_fall(correction, count_tests(scores))
  claim if analyze(scores, statistic, correction, strict) returns few
      and analyze(scores, statistic, correction, loose) returns many {
    every found in few.discoveries { has_test(many.discoveries, found.index) }
  }

  if analyze(scores, statistic, correction, strict) returns few
      and analyze(scores, statistic, correction, loose) returns many {
    stricter_finds_no_more(few.discoveries, many.discoveries, few.log_ps, correction, strict, loose)
  }
}

pub proof fn stricter_summarizes_no_more(
  scores: [F64],
  statistic: Statistic,
  correction: Correction,
  strict: Threshold,
  loose: Threshold,
) {
  require strict.ln() <= loose.ln(), penalties_fall(correction, count_tests(scores))
  require estimates.are_close(scores, statistic)
  claim if summarize(scores, statistic, correction, strict) returns few
      and summarize(scores, statistic, correction, loose) returns many {
    every found in few.discoveries { has_test(many.discoveries, found.index) }
  }

  if summarize(scores, statistic, correction, strict) returns few
      and summarize(scores, statistic, correction, loose) returns many {
    log_ps = log_ps_of(scores, statistic)
    same_tests_as_scores(log_ps, scores, statistic)
    stricter_finds_no_more(few.discoveries, many.discoveries, log_ps, correction, strict, loose)
  }
}

// The same goes with control, since the factor doesn't depend on the threshold.
pub proof fn stricter_analyzes_no_more_with_control(
  scores: [F64],
  statistic: Statistic,
  correction: Correction,
  strict: Threshold,
  loose: Threshold,
  control: Control,
) {
  require strict.ln() <= loose.ln(), penalties_fall(correction, count_tests(scores))
  claim if analyze_with_control(scores, statistic, correction, strict, control) returns few
      and analyze_with_control(scores, statistic, correction, loose, control) returns many {
    every found in few.analysis.discoveries { has_test(many.analysis.discoveries, found.index) }
  }

  if analyze_with_control(scores, statistic, correction, strict, control) returns few
      and analyze_with_control(scores, statistic, correction, loose, control) returns many {
    prove identical(few.analysis.log_ps, many.analysis.log_ps)
    stricter_finds_no_more(
      few.analysis.discoveries, many.analysis.discoveries, few.analysis.log_ps, correction, strict,
      loose,
    )
  }
}

pub proof fn stricter_summarizes_no_more_with_control(
  scores: [F64],
  statistic: Statistic,
  correction: Correction,
  strict: Threshold,
  loose: Threshold,
  control: Control,
  corrected: [F64],
) {
  require strict.ln() <= loose.ln(), penalties_fall(correction, count_tests(scores))
  require estimates.are_close(corrected, statistic)
  claim if summarize_with_control(scores, statistic, correction, strict, control) returns few
      and summarize_with_control(scores, statistic, correction, loose, control) returns many
      and corrected_scores(scores, statistic, few.applied_factor) returns returned
      and identical(returned, corrected) {
    every found in few.summary.discoveries { has_test(many.summary.discoveries, found.index) }
  }

  if summarize_with_control(scores, statistic, correction, strict, control) returns few
      and summarize_with_control(scores, statistic, correction, loose, control) returns many
      and corrected_scores(scores, statistic, few.applied_factor) returns returned
      and identical(returned, corrected) {
    prove identical(few.applied_factor, many.applied_factor)
    log_ps = log_ps_of(corrected, statistic)
    same_tests_as_scores(log_ps, corrected, statistic)
    stricter_finds_no_more(
      few.summary.discoveries, many.summary.discoveries, log_ps, correction, strict, loose,
    )
  }
}

// The same goes under a cap, on the same conditions.
pub proof fn stricter_discovers_no_more_with_cap(
  log_ps: [F64],
  correction: Correction,
  strict: Threshold,
  loose: Threshold,
  cap: Cap,
) {
  require strict.ln() <= loose.ln(), penalties_fall(correction, count_tests(log_ps))
  claim if discover_with_cap(log_ps, correction, strict, cap) returns few
      and discover_with_cap(log_ps, correction, loose, cap) returns many {
    every found in few.answer.discoveries { has_test(many.answer.discoveries, found.index) }
  }

  if discover_with_cap(log_ps, correction, strict, cap) returns few
      and discover_with_cap(log_ps, correction, loose, cap) returns many
      and discover(log_ps, correction, strict) returns all_few
      and discover(log_ps, correction, loose) returns all_many {
    stricter_discovers_no_more(log_ps, correction, strict, loose)
    stricter_keeps_no_more(
      few.answer.discoveries, all_few.discoveries, many.answer.discoveries, all_many.discoveries,
      cap, log_ps,
    )
  }
}

pub proof fn stricter_analyzes_no_more_with_cap(
  scores: [F64],
  statistic: Statistic,
  correction: Correction,
  strict: Threshold,
  loose: Threshold,
  cap: Cap,
) {
  require strict.ln() <= loose.ln(), penalties_fall(correction, count_tests(scores))
  claim if analyze_with_cap(scores, statistic, correction, strict, cap) returns few
      and analyze_with_cap(scores, statistic, correction, loose, cap) returns many {
    every found in few.answer.discoveries { has_test(many.answer.discoveries, found.index) }
  }

  if analyze_with_cap(scores, statistic, correction, strict, cap) returns few
      and analyze_with_cap(scores, statistic, correction, loose, cap) returns many
      and analyze(scores, statistic, correction, strict) returns all_few
      and analyze(scores, statistic, correction, loose) returns all_many {
    stricter_analyzes_no_more(scores, statistic, correction, strict, loose)
    stricter_keeps_no_more(
      few.answer.discoveries,
      all_few.discoveries,
      many.answer.discoveries,
      all_many.discoveries,
      cap,
      log_ps_of(scores, statistic),
    )
  }
}

pub proof fn stricter_summarizes_no_more_with_cap(
  scores: [F64],
  statistic: Statistic,
  correction: Correction,
  strict: Threshold,
  loose: Threshold,
  cap: Cap,
) {
  require strict.ln() <= loose.ln(), penalties_fall(correction, count_tests(scores))
  require estimates.are_close(scores, statistic)
  claim if summarize_with_cap(scores, statistic, correction, strict, cap) returns few
      and summarize_with_cap(scores, statistic, correction, loose, cap) returns many {
    every found in few.answer.discoveries { has_test(many.answer.discoveries, found.index) }
  }

  if summarize_with_cap(scores, statistic, correction, strict, cap) returns few
      and summarize_with_cap(scores, statistic, correction, loose, cap) returns many
      and summarize(scores, statistic, correction, strict) returns all_few
      and summarize(scores, statistic, correction, loose) returns all_many {
    stricter_summarizes_no_more(scores, statistic, correction, strict, loose)
    stricter_keeps_no_more(
      few.answer.discoveries,
      all_few.discoveries,
      many.answer.discoveries,
      all_many.discoveries,
      cap,
      log_ps_of(scores, statistic),
    )
  }
}

pub proof fn stricter_analyzes_no_more_with_control_and_cap(
  scores: [F64],
  statistic: Statistic,
  correction: Correction,
  strict: Threshold,
  loose: Threshold,
  control: Control,
  cap: Cap,
) {
  require strict.ln() <= loose.ln(), penalties_fall(correction, count_tests(scores))
  claim if analyze_with_control_and_cap(
    scores, statistic, correction, strict, control, cap,
  ) returns few
      and analyze_with_control_and_cap(
        scores, statistic, correction, loose, control, cap,
      ) returns many {
    every found in few.answer.analysis.discoveries {
      has_test(many.answer.analysis.discoveries, found.index)
    }
  }

  if analyze_with_control_and_cap(scores, statistic, correction, strict, control, cap) returns few
      and analyze_with_control_and_cap(
        scores, statistic, correction, loose, control, cap,
      ) returns many
      and analyze_with_control(scores, statistic, correction, strict, control) returns all_few
      and analyze_with_control(scores, statistic, correction, loose, control) returns all_many {
    stricter_analyzes_no_more_with_control(scores, statistic, correction, strict, loose, control)
    stricter_keeps_no_more(
      few.answer.analysis.discoveries, all_few.analysis.discoveries,
      many.answer.analysis.discoveries, all_many.analysis.discoveries, cap, all_few.analysis.log_ps,
    )
  }
}

pub proof fn stricter_summarizes_no_more_with_control_and_cap(
  scores: [F64],
  statistic: Statistic,
  correction: Correction,
  strict: Threshold,
  loose: Threshold,
  control: Control,
  cap: Cap,
  corrected: [F64],
) {
  require strict.ln() <= loose.ln(), penalties_fall(correction, count_tests(scores))
  require estimates.are_close(corrected, statistic)
  claim if summarize_with_control_and_cap(
    scores, statistic, correction, strict, control, cap,
  ) returns few
      and summarize_with_control_and_cap(
        scores, statistic, correction, loose, control, cap,
      ) returns many
      and corrected_scores(scores, statistic, few.answer.applied_factor) returns returned
      and identical(returned, corrected) {
    every found in few.answer.summary.discoveries {
      has_test(many.answer.summary.discoveries, found.index)
    }
  }

  if summarize_with_control_and_cap(scores, statistic, correction, strict, control, cap) returns few
      and summarize_with_control_and_cap(
        scores, statistic, correction, loose, control, cap,
      ) returns many
      and corrected_scores(scores, statistic, few.answer.applied_factor) returns returned
      and identical(returned, corrected)
      and summarize_with_control(scores, statistic, correction, strict, control) returns all_few
      and summarize_with_control(scores, statistic, correction, loose, control) returns all_many {
    stricter_summarizes_no_more_with_control(
      scores, statistic, correction, strict, loose, control, corrected,
    )
    stricter_keeps_no_more(
      few.answer.summary.discoveries,
      all_few.summary.discoveries,
      many.answer.summary.discoveries,
      all_many.summary.discoveries,
      cap,
      log_ps_of(corrected, statistic),
    )
  }
}
