// From log probabilities to discoveries.

part of tails

// The error rate that a correction keeps to, such as 0.05. `Threshold.of(x)` checks one from input.
// A test is a discovery if its adjusted probability is at most this, allowing one part in 10^12 for
// rounding.
pub type Threshold = F64 where 0.0 <= it <= 1.0

// So small a share of a probability adds the same amount to its logarithm.
const rounding_allowance = 1e-12

// The largest adjusted log probability that a discovery can have.
fn limit_for(threshold: Threshold) -> LogP { min(threshold.ln() + rounding_allowance, 0.0) }

pub data Discovery {
  // The test's position in the list that was given, in which missing ones keep their places.
  index: Size,
  log_p: F64,

  // The logarithm of the strictest threshold at which this is still a discovery, before the
  // allowance for rounding. It's still one at the `exp` of this, if that's above 1e-300.
  adjusted_log_p: F64,
}

pub data Selection {
  // The number of tests that were given and weren't missing. Dropping weak ones, or marking them as
  // missing, lowers this and gives false discoveries. `discover` says what to do.
  test_count: Size,

  // The smallest probability comes first, and equal ones are in the order that they were given.
  discoveries: List<Discovery>,
}

// The value at `index` is above 0. It may be a probability, or a -log10 of one.
pub data NotLogProbability { index: Int, value: F64 }

NotLogProbability is Shown {
  fn text(self) -> Text { "the log probability at index {@index} is above 0: {@value}" }
}

// Corrects for the number of tests that aren't missing, and returns those that meet the threshold.
// The natural logarithms may come from different statistics, or from elsewhere. If you have only a
// study's top hits, first put back a 0 for each test that was dropped, as README.md shows.
pub fn discover(log_ps: [F64], correction: Correction, threshold: Threshold) -> Selection
    fails NotLogProbability {
  claim fails == log_ps.any(log_p => log_p > 0.0)
  claim if fails refusal { is_first_above_zero(refusal, log_ps) }
  claim if succeeds { result.test_count == count_tests(log_ps) }

  // This is the whole promise about the discoveries, and verdicts.stet spells it out.
  claim if succeeds {
    are_discoveries(result.discoveries, log_ps, correction, textbook_limit(threshold))
  }

  limit = limit_for(threshold)
  if log_ps.size < least_surveyed { return discover_among_few(log_ps, correction, limit) }

  first_try = survey_log_ps(log_ps, likely_cutoff(log_ps.size, correction, limit))
  select_or_retry(first_try, correction, limit, cutoff => survey_log_ps(log_ps, cutoff)).1
}

// Setting up a survey takes longer than going through a shorter list.
const least_surveyed = 1024

fn discover_among_few(log_ps: [F64], correction: Correction, limit: LogP) -> Selection
    fails NotLogProbability {
  claim fails == log_ps.any(log_p => log_p > 0.0)
  claim if fails refusal { is_first_above_zero(refusal, log_ps) }
  claim if succeeds { result.test_count == count_tests(log_ps) }
  claim if succeeds {
    are_discoveries(result.discoveries, log_ps, correction, limit)
  }

  var test_count: Size = 0, ranked = List<Discovery>()
  for index, log_p in log_ps {
    // A correction only raises a probability, so no other test could be a discovery.
    invariant lists_up_to(tests_of(ranked), log_ps[..index], limit)

    if log_p > 0.0 { fail NotLogProbability { index, value: log_p } }
    if not log_p.is_nan() { test_count += 1 }
    proof one_more_listed(ranked, log_ps, index, limit)
    if log_p <= limit { ranked.push(Discovery { index, log_p, adjusted_log_p: 0.0 }) }
  }

  proof none_pass_above_limit(ranked, log_ps, correction, limit)
  if ranked.is_empty() {
    proof none_to_find(log_ps, correction, limit)
    return Selection { test_count, discoveries: ranked }
  }

  spec unsorted = ranked
  ranking.sort_plainly(edit ranked)
  spec sorted = ranked
  proof sorted_still_lists(sorted, unsorted, log_ps, limit)
  penalties = Penalties.new(correction, test_count)
  adjust(edit ranked, 0, penalties)
  keep_discoveries(edit ranked, limit, proof_only(Study { log_ps, penalties, cutoff: limit }))
  Selection { test_count, discoveries: ranked }
}

fn survey_log_ps(log_ps: [F64], keep_up_to: LogP) -> Survey fails NotLogProbability {
  claim fails == log_ps.any(log_p => log_p > 0.0)
  claim if fails refusal { is_first_above_zero(refusal, log_ps) }
  claim if succeeds { identical(result.log_ps, log_ps) }

  survey.of_log_ps(log_ps, keep_up_to) catch _ {
    index = log_ps.find_where(log_p => log_p > 0.0)
      else panic("a log probability was refused, though none is above 0")
    fail NotLogProbability { index, value: log_ps[index] }
  }
}

spec fn is_first_above_zero(refusal: NotLogProbability, log_ps: [F64]) -> Bool {
  0 <= refusal.index < log_ps.size
    and identical(refusal.value, log_ps[refusal.index])
    and refusal.value > 0.0
    and every i in 0..refusal.index { not (log_ps[i] > 0.0) }
}

// The largest log probability that a discovery is likely to have, before the tests are counted.
// It allows for most of them to be missing, and for one in twenty to be a discovery.
fn likely_cutoff(size: Size, correction: Correction, limit: LogP) -> LogP {
  if size < least_surveyed { return 0.0 }

  test_count = size / 16
  limit - Penalties.new(correction, test_count).at(test_count / 20)
}

// If the first survey didn't keep every test that could be a discovery, this makes one that does.
// Returns the survey that it used.
inline fn select_or_retry<E>(
  take first_try: Survey,
  correction: Correction,
  limit: LogP,
  survey_again: fn(LogP) -> Survey fails E,
) -> (Survey, Selection) fails E {
  selection = select(first_try, correction, limit) catch TooFewKept { cutoff } {
    drop(first_try)
    found = survey_again(cutoff)
    retried = select(found, correction, limit) catch _ { panic("two surveys of a list differed") }
    return (found, retried)
  }

  (first_try, selection)
}

// A survey has to keep the tests up to `cutoff`.
data TooFewKept { cutoff: LogP }

fn select(found: Survey, correction: Correction, limit: LogP) -> Selection fails TooFewKept {
  claim if succeeds { result.test_count == count_tests(found.log_ps) }
  claim if succeeds {
    are_discoveries(result.discoveries, found.log_ps, correction, limit)
  }

  claim if succeeds {
    every test in result.discoveries { test.log_p <= found.kept_up_to }
  }

  test_count = found.bands.test_count()
  proof bands.all_are_counted(found.bands.all, found.log_ps)
  penalties = Penalties.new(correction, test_count)
  (first_band, count) = bands_to_rank(found, penalties, limit) else {
    proof none_to_find(found.log_ps, correction, limit)
    return Selection { test_count, discoveries: [] }
  }

  cutoff = found.bands.all[first_band].largest
  proof cutoff_ends_band(found.bands.all, found.log_ps, first_band)
  if cutoff > found.kept_up_to { fail TooFewKept { cutoff } }

  var ranked = rank_and_adjust(found, first_band, count, penalties)
  keep_discoveries(
    edit ranked,
    limit,
    proof_only(Study { log_ps: found.log_ps, penalties, cutoff }),
  )
  Selection { test_count, discoveries: ranked }
}

// Returns the first band that could have a discovery, and the number of tests from there on.
fn bands_to_rank(found: Survey, penalties: Penalties, limit: LogP) -> (Size, Size)? {
  spec all = found.bands.all
  spec log_ps = found.log_ps
  proved require penalties.test_count == count_tests(log_ps)
  claim if result is some((first, count)) {
    first < all.size and all[first].count > 0 and count == count_from_band(log_ps, first)
  }

  claim none_pass_after(
    if result is some((_, count)) { count } else { 0 },
    log_ps,
    penalties.correction,
    limit,
  )

  var last_rank = penalties.test_count
  proof bands.all_are_counted(all, log_ps)
  proof none_pass_after_all(log_ps, penalties.correction, limit)
  for at, band in found.bands.all {
    invariant last_rank == count_from_band(log_ps, at)
    invariant none_pass_after(last_rank, log_ps, penalties.correction, limit)

    // No test in a band is smaller than its first, or has a smaller penalty than its last.
    could_pass = band.count > 0
      and band.smallest <= limit
      and penalized(band.smallest, penalties.at(last_rank)) <= limit
    if could_pass { return (at, last_rank) }

    proof none_pass_in_band(all, log_ps, at, penalties.correction, limit)
    last_rank -= band.count
  }

  none
}

// The verdict goes by a cutoff on the probability, so that it can't come between equal ones.
fn keep_discoveries(edit ranked: List<Discovery>, limit: LogP, study: ProofOnly<Study>) {
  proved require study.is_ranked(ranked, limit)
  claim are_discoveries(ranked, study.log_ps, study.penalties.correction, limit)
  claim every test in ranked { test.log_p <= study.cutoff }

  last = ranked.find_last_where(test => test.adjusted_log_p <= limit) else return ranked.clear()

  cutoff = ranked[last].log_p
  count = ranked.partition_point(test => test.log_p <= cutoff)
  proof verdicts_are_right(ranked, study, limit, last, count)
  ranked.truncate(count)
}
