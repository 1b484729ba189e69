// From log probabilities to discoveries.

part of tails

// The error rate that a correction keeps to, such as 0.05. `Threshold.of(x)` checks one from input.
pub type Threshold = F64 where 0.0 <= it <= 1.0

pub data Discovery {
  // The test's position in the list that was given, in which missing ones keep their places.
  index: Size,
  log_p: F64,

  // The logarithm of the strictest threshold at which this is still a discovery.
  adjusted_log_p: F64,
}

pub data Selection {
  // The number of tests that weren't missing.
  test_count: Size,

  // The smallest probability comes first, and equal ones are in the order that they were given.
  discoveries: List<Discovery>,
}

// The value at `index` is above 0. It may be a probability, or a -log10 of one.
pub data NotLogProbability { index: Int, value: F64 }

NotLogProbability is Shown {
  fn text(self) -> Text { "the log probability at index {@index} is above 0: {@value}" }
}

// Corrects for the number of tests that aren't missing, and returns those that meet the threshold.
// The natural logarithms may come from different statistics, or from elsewhere.
pub fn discover(log_ps: [F64], correction: Correction, threshold: Threshold) -> Selection
    fails NotLogProbability {
  tested claim fails == log_ps.any(log_p => log_p > 0.0)

  // A missing test isn't counted, and isn't discovered.
  tested claim if succeeds {
    result.test_count == log_ps.count(log_p => not log_p.is_nan())
  }

  tested claim if succeeds {
    every found in result.discoveries { is_present_in(log_ps, found) }
  }

  // Any test whose probability is as small as a discovery's is a discovery too.
  tested claim if succeeds {
    every found in result.discoveries {
      every index, log_p in log_ps {
        if log_p <= found.log_p { has_test(result.discoveries, index) }
      }
    }
  }

  limit = threshold.ln()
  if log_ps.size < least_surveyed { return discover_among_few(log_ps, correction, limit) }

  var found = survey_log_ps(log_ps, likely_cutoff(log_ps.size, correction, limit))
  select(edit found, correction, limit, cutoff => survey_log_ps(log_ps, cutoff))
}

// Setting up a survey takes longer than going through a shorter list.
const least_surveyed = 1024

fn discover_among_few(log_ps: [F64], correction: Correction, limit: F64) -> Selection
    fails NotLogProbability {
  var test_count: Size = 0, hopefuls = List<Test>()
  for index, log_p in log_ps {
    if log_p > 0.0 { fail NotLogProbability { index, value: log_p } }
    if not log_p.is_nan() { test_count += 1 }
    if log_p <= limit { hopefuls.push(Test { index, log_p }) }
  }

  if hopefuls.is_empty() { return Selection { test_count, discoveries: [] } }

  penalties = Penalties.new(correction, test_count)
  Selection { test_count, discoveries: discoveries_among([hopefuls], limit, penalties, limit) }
}

fn survey_log_ps(log_ps: [F64], keep_up_to: F64) -> Survey fails NotLogProbability {
  survey.of_log_ps(log_ps, keep_up_to) catch _ {
    index = log_ps.find_where(log_p => log_p > 0.0)
      else panic("a log probability was refused, though none is above 0")
    fail NotLogProbability { index, value: log_ps[index] }
  }
}

// The largest log probability that a discovery is likely to have, before the tests are counted.
// It allows for most of them to be missing, and for one in twenty to be a discovery.
fn likely_cutoff(size: Size, correction: Correction, limit: F64) -> F64 {
  if size < least_surveyed { return limit }

  test_count = size / 16
  limit - Penalties.new(correction, test_count).at(test_count / 20)
}

// If the survey didn't keep every test that could be a discovery, it's replaced by one that does.
inline fn select<E>(
  edit found: Survey,
  correction: Correction,
  limit: F64,
  survey_again: fn(F64) -> Survey fails E,
) -> Selection fails E {
  test_count = found.bands.test_count()
  penalties = Penalties.new(correction, test_count)
  cutoff = cutoff_for(found.bands, penalties, limit)
    else return Selection { test_count, discoveries: [] }

  if cutoff > found.kept_up_to {
    found.kept.clear()
    found = survey_again(cutoff)
  }

  Selection { test_count, discoveries: discoveries_among(found.kept, cutoff, penalties, limit) }
}

// No discovery has a larger log probability than this. Returns none if there can't be any.
fn cutoff_for(bands: Bands, penalties: Penalties, limit: F64) -> F64? {
  var last_rank = penalties.test_count
  for band in bands.all {
    // No test in a band has a smaller probability than its first, or a smaller penalty than its
    // last.
    if band.count > 0 and band.smallest <= limit {
      if penalized(band.smallest, penalties.at(last_rank)) <= limit {
        return min(band.largest, limit)
      }
    }

    last_rank -= band.count
  }

  none
}

// The parts have to hold every test up to the cutoff, in the list's order.
fn discoveries_among(
  parts: [List<Test>],
  cutoff: F64,
  penalties: Penalties,
  limit: F64,
) -> List<Discovery> {
  var ranked = List<Discovery>()
  for part in parts {
    for test in part {
      if test.log_p <= cutoff {
        ranked.push(Discovery { index: test.index, log_p: test.log_p, adjusted_log_p: 0.0 })
      }
    }
  }

  parallel.sort_by(edit ranked, test => test.log_p)
  match penalties.correction {
    :bonferroni | :holm => step_down(edit ranked, penalties)
    :benjamini_hochberg | :benjamini_yekutieli => step_up(edit ranked, penalties)
  }

  // The verdict goes by the probability, so that it can't come between equal ones.
  last = ranked.last_where(test => test.adjusted_log_p <= limit) else return []
  largest = last.log_p
  ranked.truncate(ranked.partition_point(test => test.log_p <= largest))
  ranked
}

// A test passes only if all those before it do, so it takes the largest corrected value so far.
fn step_down(edit ranked: [Discovery], penalties: Penalties) {
  claim every at in 0..ranked.size {
    ranked[at].index == (old ranked)[at].index
      and identical(ranked[at].log_p, (old ranked)[at].log_p)
  }

  var largest = -F64.infinity()
  for at in 0..ranked.size {
    largest = max(largest, penalized(ranked[at].log_p, penalties.at(at + 1)))
    ranked[at].adjusted_log_p = largest
  }
}

// A test passes if any after it does, so it takes the smallest corrected value from there on.
fn step_up(edit ranked: [Discovery], penalties: Penalties) {
  claim every at in 0..ranked.size {
    ranked[at].index == (old ranked)[at].index
      and identical(ranked[at].log_p, (old ranked)[at].log_p)
  }

  var smallest = 0.0
  for at in reverse 0..ranked.size {
    smallest = min(smallest, penalized(ranked[at].log_p, penalties.at(at + 1)))
    ranked[at].adjusted_log_p = smallest
  }
}

// A NaN equals nothing, so this also says that the test isn't missing.
spec fn is_present_in(log_ps: [F64], test: Discovery) -> Bool {
  test.index < log_ps.size and log_ps[test.index] == test.log_p
}

spec fn has_test(tests: [Discovery], index: Int) -> Bool {
  any test in tests { test.index == index }
}
