// From log probabilities to discoveries.

part of tails

// The error rate that a correction keeps to, such as 0.05. `Threshold.of(x)` checks one from input.
pub type Threshold = F64 where 0.0 <= it <= 1.0

pub data Discovery {
  // The test's position in the list that was given, in which missing ones keep their places.
  index: Size,
  log_p: F64,

  // The logarithm of the strictest threshold at which this is still a discovery.
  adjusted_log_p: F64,
}

pub data Selection {
  // The number of tests that weren't missing.
  test_count: Size,

  // The smallest probability comes first, and equal ones are in the order that they were given.
  discoveries: List<Discovery>,
}

// The value at `index` is above 0. It may be a probability, or a -log10 of one.
pub data NotLogProbability { index: Int, value: F64 }

NotLogProbability is Shown {
  fn text(self) -> Text { "the log probability at index {@index} is above 0: {@value}" }
}

// Corrects for the number of tests that aren't missing, and returns those that meet the threshold.
// The natural logarithms may come from different statistics, or from elsewhere.
pub fn discover(log_ps: [F64], correction: Correction, threshold: Threshold) -> Selection
    fails NotLogProbability {
  tested claim fails == log_ps.any(log_p => log_p > 0.0)

  // A missing test isn't counted, and isn't discovered.
  tested claim if succeeds {
    result.test_count == log_ps.count(log_p => not log_p.is_nan())
  }

  tested claim if succeeds {
    every found in result.discoveries { is_present_in(log_ps, found) }
  }

  // Any test whose probability is as small as a discovery's is a discovery too.
  tested claim if succeeds {
    every found in result.discoveries {
      every index, log_p in log_ps {
        if log_p <= found.log_p { has_test(result.discoveries, index) }
      }
    }
  }

  limit = threshold.ln()
  if log_ps.size < least_surveyed { return discover_among_few(log_ps, correction, limit) }

  var found = survey_log_ps(log_ps, likely_cutoff(log_ps.size, correction, limit))
  select(edit found, correction, limit, cutoff => survey_log_ps(log_ps, cutoff))
}

// Setting up a survey takes longer than going through a shorter list.
const least_surveyed = 1024

fn discover_among_few(log_ps: [F64], correction: Correction, limit: F64) -> Selection
    fails NotLogProbability {
  var test_count: Size = 0, ranked = List<Discovery>()
  for index, log_p in log_ps {
    if log_p > 0.0 { fail NotLogProbability { index, value: log_p } }
    if not log_p.is_nan() { test_count += 1 }
    if log_p <= limit { ranked.push(Discovery { index, log_p, adjusted_log_p: 0.0 }) }
  }

  if not ranked.is_empty() {
    ranked.sort_by(test => test.log_p)
    adjust(edit ranked, 0, Penalties.new(correction, test_count))
    keep_discoveries(edit ranked, limit)
  }

  Selection { test_count, discoveries: ranked }
}

fn survey_log_ps(log_ps: [F64], keep_up_to: F64) -> Survey fails NotLogProbability {
  survey.of_log_ps(log_ps, keep_up_to) catch _ {
    index = log_ps.find_where(log_p => log_p > 0.0)
      else panic("a log probability was refused, though none is above 0")
    fail NotLogProbability { index, value: log_ps[index] }
  }
}

// The largest log probability that a discovery is likely to have, before the tests are counted.
// It allows for most of them to be missing, and for one in twenty to be a discovery.
fn likely_cutoff(size: Size, correction: Correction, limit: F64) -> F64 {
  if size < least_surveyed { return 0.0 }

  test_count = size / 16
  limit - Penalties.new(correction, test_count).at(test_count / 20)
}

// If the survey didn't keep every test that could be a discovery, it's replaced by one that does.
inline fn select<E>(
  edit found: Survey,
  correction: Correction,
  limit: F64,
  survey_again: fn(F64) -> Survey fails E,
) -> Selection fails E {
  test_count = found.bands.test_count()
  penalties = Penalties.new(correction, test_count)
  (first_band, count) = bands_to_rank(found.bands, penalties, limit)
    else return Selection { test_count, discoveries: [] }

  cutoff = found.bands.all[first_band].largest
  if cutoff > found.kept_up_to { found = survey_again(cutoff) }

  var ranked = rank_and_adjust(found, first_band, count, penalties)
  keep_discoveries(edit ranked, limit)
  Selection { test_count, discoveries: ranked }
}

// Returns the first band that could have a discovery, and the number of tests from there on.
fn bands_to_rank(bands: Bands, penalties: Penalties, limit: F64) -> (Size, Size)? {
  var last_rank = penalties.test_count
  for at, band in bands.all {
    // No test in a band is smaller than its first, or has a smaller penalty than its last.
    could_pass = band.count > 0
      and band.smallest <= limit
      and penalized(band.smallest, penalties.at(last_rank)) <= limit
    if could_pass { return (at, last_rank) }

    last_rank -= band.count
  }

  none
}

// The verdict goes by a cutoff on the probability, so that it can't come between equal ones.
fn keep_discoveries(edit ranked: List<Discovery>, limit: F64) {
  last = ranked.last_where(test => test.adjusted_log_p <= limit) else return ranked.clear()
  cutoff = last.log_p
  ranked.truncate(ranked.partition_point(test => test.log_p <= cutoff))
}

// A NaN equals nothing, so this also says that the test isn't missing.
spec fn is_present_in(log_ps: [F64], test: Discovery) -> Bool {
  test.index < log_ps.size and log_ps[test.index] == test.log_p
}

spec fn has_test(tests: [Discovery], index: Int) -> Bool {
  any test in tests { test.index == index }
}
