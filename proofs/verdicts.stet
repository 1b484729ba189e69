// Why a cutoff on the ranked and adjusted tests gives the textbook's verdicts.

part of tails

// A list and its correction, of which the tests up to `cutoff` have been ranked.
spec data Study { log_ps: List<F64>, penalties: Penalties, cutoff: F64 }

spec fn Study.is_ranked(self, ranked: [Discovery], limit: F64) -> Bool {
  @cutoff <= 0.0
    and @penalties.test_count == count_tests(@log_ps)
    and lists_up_to(tests_of(ranked), @log_ps, @cutoff)
    and are_in_order(ranked)
    and are_adjusted(ranked, 0, @penalties)
    and none_pass_after(ranked.size, @log_ps, @penalties.correction, limit)
}

// The tests that weren't ranked can be left out, given that the penalties fall.
spec fn none_pass_after(count: Int, log_ps: [F64], correction: Correction, limit: F64) -> Bool {
  if penalties_fall(correction, count_tests(log_ps)) {
    every rank in count + 1..log_ps.size + 2 { not passes(rank, log_ps, correction, limit) }
  }
}

spec fn count_up_to(log_ps: [F64], log_p: F64) -> Int { log_ps.count(other => other <= log_p) }

proof fn count_at_most(log_ps: [F64], f: fn(F64) -> Bool, g: fn(F64) -> Bool) {
  require every log_p in log_ps {
    if f(log_p) { g(log_p) }
  }

  claim log_ps.count(f) <= log_ps.count(g)
}

// A rank can't pass if fewer tests than that have what it would take.
proof fn too_few_to_pass(
  rank: Int,
  log_ps: [F64],
  correction: Correction,
  limit: F64,
  could_pass: fn(F64) -> Bool,
) {
  spec penalty = textbook_penalty(correction, count_tests(log_ps), rank)

  require every log_p in log_ps {
    if textbook_penalized(log_p, penalty) <= limit { could_pass(log_p) }
  }

  claim if log_ps.count(could_pass) < rank { not passes(rank, log_ps, correction, limit) }
}

proof fn penalizing_keeps_order(a: F64, b: F64, small: F64, large: F64) {
  require is_penalty(small), is_penalty(large), small <= large
  claim if a <= b { textbook_penalized(a, small) <= textbook_penalized(b, large) }
  claim if a <= 0.0 { a <= textbook_penalized(a, small) }

  prove if a <= b { b + small <= b + large }
}

proof fn none_pass_after_all(log_ps: [F64], correction: Correction, limit: F64) {
  claim every rank in count_tests(log_ps) + 1..log_ps.size + 2 {
    not passes(rank, log_ps, correction, limit)
  } by {
    too_few_to_pass(rank, log_ps, correction, limit, value => not value.is_nan())
  }
}

proof fn none_pass_above_limit(
  ranked: [Discovery],
  log_ps: [F64],
  correction: Correction,
  limit: F64,
) {
  require lists_up_to(tests_of(ranked), log_ps, limit), limit <= 0.0
  require every log_p in log_ps { not (log_p > 0.0) }
  claim none_pass_after(ranked.size, log_ps, correction, limit)
  claim every test in ranked { test.log_p <= 0.0 }

  m = count_tests(log_ps)
  ranked_are_listed(ranked, log_ps, limit)
  none_pass_after_all(log_ps, correction, limit)
  if penalties_fall(correction, m) {
    prove every rank in ranked.size + 1..m + 1 { not passes(rank, log_ps, correction, limit) } by {
      penalty = textbook_penalty(correction, m, rank)
      prove every log_p in log_ps {
        if textbook_penalized(log_p, penalty) <= limit { log_p <= limit }
      } by {
        penalizing_keeps_order(log_p, log_p, penalty, penalty)
      }

      too_few_to_pass(rank, log_ps, correction, limit, other => other <= limit)
    }
  }
}

// A band that has a test has its smallest and its largest in place, and they part it from the
// others.
proof fn cutoff_ends_band(all: [Band], log_ps: [F64], at: Int) {
  require are_bands_of(all, log_ps), 0 <= at < all.size, all[at].count > 0
  claim all[at].smallest <= all[at].largest <= 0.0
  claim every log_p in log_ps {
    (log_p <= all[at].largest) == (log_p <= 0.0 and at <= band_number(log_p) < all.size)
      and (log_p < all[at].smallest) == (log_p <= 0.0 and band_number(log_p) > at)
      and (log_p.is_nan() or band_number(log_p) < all.size)
  }
}

proof fn none_pass_in_band(
  all: [Band],
  log_ps: [F64],
  at: Int,
  correction: Correction,
  limit: F64,
) {
  spec (m, last) = (count_tests(log_ps), count_from_band(log_ps, at))

  require are_bands_of(all, log_ps),
    0 <= at < all.size,
    none_pass_after(last, log_ps, correction, limit)
  require all[at].count <= 0
    or not (all[at].smallest <= limit)
    or not (textbook_penalized(all[at].smallest, textbook_penalty(correction, m, last)) <= limit)

  claim count_from_band(log_ps, at + 1) == last - all[at].count
  claim none_pass_after(last - all[at].count, log_ps, correction, limit)

  bands.count_from_next_band(log_ps, at)
  if all[at].count > 0 and penalties_fall(correction, m) {
    smallest = all[at].smallest
    cutoff_ends_band(all, log_ps, at)
    prove every rank in last - all[at].count + 1..last + 1 {
      not passes(rank, log_ps, correction, limit)
    } by {
      (least, penalty) =
        (textbook_penalty(correction, m, last), textbook_penalty(correction, m, rank))
      prove is_penalty(least) and is_penalty(penalty) and least <= penalty
      prove every log_p in log_ps {
        if textbook_penalized(log_p, penalty) <= limit { log_p < smallest }
      } by {
        penalizing_keeps_order(smallest, log_p, least, penalty)
      }
    }
  }
}

proof fn none_to_find(log_ps: [F64], correction: Correction, limit: F64) {
  require none_pass_after(0, log_ps, correction, limit)
  claim are_discoveries([], log_ps, correction, limit)

  if penalties_fall(correction, count_tests(log_ps)) {
    prove not passes(1, log_ps, correction, limit)
  }
}

proof fn one_more_listed(ranked: [Discovery], log_ps: [F64], index: Size, limit: F64) {
  require index < log_ps.size, lists_up_to(tests_of(ranked), log_ps[..index], limit)

  spec next = Discovery { index, log_p: log_ps[index], adjusted_log_p: 0.0 }
  claim lists_up_to(
    tests_of(if next.log_p <= limit { ranked + [next] } else { ranked }),
    log_ps[..index + 1],
    limit,
  )

  prove times_listed(tests_of(ranked), index) == 0
  prove identical(tests_of(ranked + [next]), tests_of(ranked) + [ranking.test_of(next)])
}

proof fn sorted_still_lists(
  sorted: [Discovery],
  unsorted: [Discovery],
  log_ps: [F64],
  cutoff: F64,
) {
  require is_permutation(sorted, unsorted), lists_up_to(tests_of(unsorted), log_ps, cutoff)
  claim lists_up_to(tests_of(sorted), log_ps, cutoff)

  ranking.reordered_tests(sorted, unsorted)
}

// What it means for the discoveries themselves that their tests are listed once each.
proof fn ranked_are_listed(ranked: [Discovery], log_ps: [F64], cutoff: F64) {
  require lists_up_to(tests_of(ranked), log_ps, cutoff)
  claim every at, test in ranked { is_present_in(log_ps, test) and test.log_p <= cutoff } by {
    prove identical(tests_of(ranked)[at], ranking.test_of(test))
  }

  claim every index, log_p in log_ps {
    if log_p <= cutoff { has_test(ranked, index) }
  }

  claim every j in 0..ranked.size {
    every i in 0..j { ranked[i].index != ranked[j].index }
  }

  claim ranked.size == count_up_to(log_ps, cutoff) by {
    ranking.count_listed(tests_of(ranked), log_ps, other => other <= cutoff)
  }
}

// A test's place in the ranking is one of the ranks that it and its ties have in the whole list.
proof fn place_is_rank(ranked: [Discovery], log_ps: [F64], cutoff: F64, at: Int) {
  require lists_up_to(tests_of(ranked), log_ps, cutoff), are_in_order(ranked), 0 <= at < ranked.size
  claim count_below(log_ps, ranked[at].log_p) <= at < count_up_to(log_ps, ranked[at].log_p)

  (tests, own) = (tests_of(ranked), ranked[at].log_p)
  ranked_are_listed(ranked, log_ps, cutoff)
  ranking.count_listed(tests, log_ps, other => other < own)
  ranking.count_listed(tests, log_ps, other => other <= own)

  prove identical(tests, tests[..at] + tests[at..])
    and identical(tests, tests[..at + 1] + tests[at + 1..])
  prove every test in tests[at..] { not (test.log_p < own) }
  prove tests[at..].count(test => test.log_p < own) == 0
  prove tests[..at + 1].count(test => test.log_p <= own) == at + 1
}

// A rank passes just if the test at that rank meets the threshold after its penalty.
proof fn rank_passes_with_its_test(ranked: [Discovery], study: Study, limit: F64, at: Int) {
  require study.is_ranked(ranked, limit), 0 <= at < ranked.size

  spec (log_ps, correction) = (study.log_ps, study.penalties.correction)
  spec penalty = textbook_penalty(correction, count_tests(log_ps), at + 1)
  claim passes(at + 1, log_ps, correction, limit)
    == (textbook_penalized(ranked[at].log_p, penalty) <= limit)
  claim ranked[at].log_p <= textbook_penalized(ranked[at].log_p, penalty)

  own = ranked[at].log_p
  ranked_are_listed(ranked, log_ps, study.cutoff)
  place_is_rank(ranked, log_ps, study.cutoff, at)
  prove is_linked(ranked, at, 0, study.penalties)
  penalizing_keeps_order(own, own, penalty, penalty)
  if textbook_penalized(own, penalty) <= limit {
    prove every log_p in log_ps {
      if log_p <= own { textbook_penalized(log_p, penalty) <= limit }
    } by {
      penalizing_keeps_order(log_p, own, penalty, penalty)
    }

    count_at_most(
      log_ps,
      other => other <= own,
      log_p => textbook_penalized(log_p, penalty) <= limit,
    )
    unfold passes(at + 1, log_ps, correction, limit)
  } else {
    prove every log_p in log_ps {
      if textbook_penalized(log_p, penalty) <= limit { log_p < own }
    } by {
      penalizing_keeps_order(own, log_p, penalty, penalty)
    }

    too_few_to_pass(at + 1, log_ps, correction, limit, other => other < own)
  }
}

proof fn adjusted_steps_down(ranked: [Discovery], study: Study, limit: F64, at: Int) {
  require study.is_ranked(ranked, limit),
    0 <= at < ranked.size,
    study.penalties.correction.steps_down()
  decreases at

  spec is_kept = ranked[at].adjusted_log_p <= limit
  claim is_kept == every rank in 1..=at + 1 {
    passes(rank, study.log_ps, study.penalties.correction, limit)
  }

  claim if is_kept { ranked[at].log_p <= limit }

  rank_passes_with_its_test(ranked, study, limit, at)
  if at > 0 { adjusted_steps_down(ranked, study, limit, at - 1) }
}

proof fn adjusted_steps_up(ranked: [Discovery], study: Study, limit: F64, at: Int) {
  require study.is_ranked(ranked, limit),
    0 <= at < ranked.size,
    not study.penalties.correction.steps_down()
  decreases ranked.size - at

  spec is_kept = ranked[at].adjusted_log_p <= limit
  claim is_kept == any rank in at + 1..=ranked.size {
    passes(rank, study.log_ps, study.penalties.correction, limit)
  }

  claim if is_kept { ranked[at].log_p <= limit }

  rank_passes_with_its_test(ranked, study, limit, at)
  if at + 1 < ranked.size { adjusted_steps_up(ranked, study, limit, at + 1) }
}

// A test that's no larger than one whose adjusted value meets the threshold is a discovery.
proof fn kept_is_discovery(ranked: [Discovery], study: Study, limit: F64, at: Int, log_p: F64) {
  require study.is_ranked(ranked, limit), 0 <= at < ranked.size
  require ranked[at].adjusted_log_p <= limit, log_p <= ranked[at].log_p
  claim log_p <= limit
    and is_textbook_discovery(log_p, study.log_ps, study.penalties.correction, limit)

  place_is_rank(ranked, study.log_ps, study.cutoff, at)
  if study.penalties.correction.steps_down() {
    adjusted_steps_down(ranked, study, limit, at)
  } else {
    adjusted_steps_up(ranked, study, limit, at)
  }
}

// A discovery is no larger than the test at its own rank, whose adjusted value meets the threshold.
proof fn discovery_is_kept(ranked: [Discovery], study: Study, limit: F64, log_p: F64) {
  spec (log_ps, correction) = (study.log_ps, study.penalties.correction)

  require study.is_ranked(ranked, limit), penalties_fall(correction, count_tests(log_ps))
  require is_textbook_discovery(log_p, log_ps, correction, limit)

  spec at = count_below(log_ps, log_p)
  claim at < ranked.size and ranked[at].adjusted_log_p <= limit and log_p <= ranked[at].log_p

  place_is_rank(ranked, log_ps, study.cutoff, at)
  kept = ranked[at].log_p
  if kept < log_p {
    count_at_most(log_ps, other => other <= kept, other => other < log_p)
  }

  if correction.steps_down() {
    adjusted_steps_down(ranked, study, limit, at)
  } else {
    adjusted_steps_up(ranked, study, limit, at)
  }
}

// `last` is the last test whose adjusted value meets the threshold, and `count` takes its ties.
proof fn verdicts_are_right(ranked: [Discovery], study: Study, limit: F64, last: Int, count: Int) {
  require study.is_ranked(ranked, limit), 0 <= last < ranked.size, 0 <= count <= ranked.size
  require ranked[last].adjusted_log_p <= limit
  require every at in last + 1..ranked.size { not (ranked[at].adjusted_log_p <= limit) }
  require every at, test in ranked { (at < count) == (test.log_p <= ranked[last].log_p) }

  spec (log_ps, correction, found) = (study.log_ps, study.penalties.correction, ranked[..count])
  claim are_discoveries(found, log_ps, correction, limit)
  claim every test in found { test.log_p <= study.cutoff }

  ranked_are_listed(ranked, log_ps, study.cutoff)
  prove every index, log_p in log_ps {
    if log_p <= ranked[last].log_p { has_test(found, index) }
  }

  prove every test in found {
    test.log_p <= limit and is_textbook_discovery(test.log_p, log_ps, correction, limit)
  } by {
    kept_is_discovery(ranked, study, limit, last, test.log_p)
  }

  if penalties_fall(correction, count_tests(log_ps)) {
    prove every log_p in log_ps {
      if is_textbook_discovery(log_p, log_ps, correction, limit) { log_p <= ranked[last].log_p }
    } by {
      discovery_is_kept(ranked, study, limit, log_p)
    }
  }
}

// Scores that are in range are missing just where their log probabilities are.
proof fn same_tests_as_scores(values: [F64], scores: [F64], statistic: Statistic) {
  require values.size == scores.size,
    every score in scores { not rows.is_refused(score, statistic) }
  require every i, value in values { value.is_nan() == log_ps_of(scores, statistic)[i].is_nan() }
  claim every i, score in scores { values[i].is_nan() == score.is_nan() } by {
    rows.only_missing_gives_missing(score, statistic)
  }

  claim count_tests(values) == count_tests(scores)
}

proof fn allowing_keeps_order(strict: Threshold, loose: Threshold) {
  claim if strict.ln() <= loose.ln() { textbook_limit(strict) <= textbook_limit(loose) }
}

// This is about any two lists, so that its callers needn't name their calls' answers.
proof fn stricter_finds_no_more(correction: Correction, strict: Threshold, loose: Threshold) {
  claim every few: [Discovery], many: [Discovery], log_ps: [F64] {
    if ln_keeps_order(strict, loose, correction, log_ps)
        and are_discoveries(few, log_ps, correction, textbook_limit(strict))
        and are_discoveries(many, log_ps, correction, textbook_limit(loose)) {
      adds_none(few, many)
    }
  } by {
    allowing_keeps_order(strict, loose)
  }
}

proof fn stricter_summary_finds_no_more(
  scores: [F64],
  statistic: Statistic,
  correction: Correction,
  strict: Threshold,
  loose: Threshold,
) {
  spec are_in_range = not scores.any(score => is_out_of_range(score, statistic))

  require ln_keeps_order(strict, loose, correction, scores), estimates.are_close(scores, statistic)

  claim every few: Summary, many: Summary {
    if are_in_range
        and is_summary(few, scores, statistic, correction, strict)
        and is_summary(many, scores, statistic, correction, loose) {
      adds_none(few.discoveries, many.discoveries)
    }
  }

  stricter_finds_no_more(correction, strict, loose)
  if are_in_range {
    same_tests_as_scores(log_ps_of(scores, statistic), scores, statistic)
  }
}
