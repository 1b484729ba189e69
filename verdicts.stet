// The right verdicts, in the terms that the claims use. These only count tests, and share nothing
// with the code that sorts and adjusts them but `harmonic_number` and the prelude's `ln`. Like that
// code, they stop a penalized probability at 1, so every test passes a threshold of 1.

part of tails

spec fn count_tests(values: [F64]) -> Int { values.count(value => not value.is_nan()) }

// The logarithm of the largest probability that meets a threshold, which is one part in 10^12 more.
spec fn textbook_limit(threshold: F64) -> F64 { min(threshold.ln() + 1e-12, 0.0) }

// The textbook's verdict on a test, where `limit` is the threshold's `textbook_limit`. Bonferroni
// and Holm need every rank up to the test's own to pass. The others need any rank from its own on.
spec fn is_textbook_discovery(
  log_p: F64,
  log_ps: [F64],
  correction: Correction,
  limit: F64,
) -> Bool {
  own_rank = count_below(log_ps, log_p) + 1
  not log_p.is_nan() and match correction {
    :bonferroni | :holm => every rank in 1..=own_rank { passes(rank, log_ps, correction, limit) }
    :benjamini_hochberg | :benjamini_yekutieli => any rank in own_rank..=log_ps.size {
      passes(rank, log_ps, correction, limit)
    }
  }
}

// A rank passes if at least that many tests meet the threshold after that rank's penalty.
spec fn passes(rank: Int, log_ps: [F64], correction: Correction, limit: F64) -> Bool {
  opaque

  penalty = textbook_penalty(correction, count_tests(log_ps), rank)
  log_ps.count(log_p => textbook_penalized(log_p, penalty) <= limit) >= rank
}

// No rank's penalty is negative, or larger than an earlier rank's. That's so if `ln` never falls as
// its argument grows, but the prelude doesn't promise that, so it's a condition of some claims.
spec fn penalties_fall(correction: Correction, m: Int) -> Bool {
  every later in 1..=m {
    penalty = textbook_penalty(correction, m, later)
    is_penalty(penalty) and every rank in 1..=later {
      is_penalty(textbook_penalty(correction, m, rank))
        and penalty <= textbook_penalty(correction, m, rank)
    }
  }
}

// The whole promise about a list of discoveries. They're a ranking, and each is one of the
// textbook's. That none of the textbook's is missed has a condition, which is `penalties_fall`.
spec fn are_discoveries(
  found: [Discovery],
  log_ps: [F64],
  correction: Correction,
  limit: F64,
) -> Bool {
  is_ranking(found, log_ps)
    and meet_threshold(found, log_ps, correction, limit)
    and (if penalties_fall(correction, count_tests(log_ps)) {
      miss_none(found, log_ps, correction, limit)
    })
}

// These are the tests with the smallest probabilities, once each and in order. None is missing, and
// any test whose probability is as small as one of theirs is among them.
spec fn is_ranking(ranked: [Discovery], log_ps: [F64]) -> Bool {
  (every test in ranked { is_present_in(log_ps, test) })
    and are_in_order(ranked)
    and are_distinct(ranked)
    and every test in ranked {
      every index, log_p in log_ps {
        if log_p <= test.log_p { has_test(ranked, index) }
      }
    }
}

// Equal scores get the same verdict. It's what `is_ranking` says of ties, in terms of the scores.
spec fn treats_equal_scores_alike(found: [Discovery], scores: [F64]) -> Bool {
  every test in found {
    test.index < scores.size and every index, score in scores {
      if identical(score, scores[test.index]) { has_test(found, index) }
    }
  }
}

spec fn meet_threshold(
  found: [Discovery],
  log_ps: [F64],
  correction: Correction,
  limit: F64,
) -> Bool {
  every test in found {
    test.log_p <= limit and is_textbook_discovery(test.log_p, log_ps, correction, limit)
  }
}

spec fn miss_none(found: [Discovery], log_ps: [F64], correction: Correction, limit: F64) -> Bool {
  every index, log_p in log_ps {
    if is_textbook_discovery(log_p, log_ps, correction, limit) { has_test(found, index) }
  }
}

// A NaN equals nothing, so this also says that the test isn't missing.
spec fn is_present_in(log_ps: [F64], test: Discovery) -> Bool {
  test.index < log_ps.size and log_ps[test.index] == test.log_p
}

spec fn has_test(tests: [Discovery], index: Int) -> Bool {
  any test in tests { test.index == index }
}

spec fn are_distinct(tests: [Discovery]) -> Bool {
  every j in 0..tests.size {
    every i in 0..j { tests[i].index != tests[j].index }
  }
}

spec fn count_below(log_ps: [F64], log_p: F64) -> Int { log_ps.count(other => other < log_p) }
