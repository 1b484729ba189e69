// From log probabilities to discoveries.

part of tails

// The error rate that a correction keeps to, such as 0.05. `Threshold.of(x)` checks one from input.
pub type Threshold = F64 where 0.0 <= it <= 1.0

pub data Discovery {
  // The test's position in the list that was given, in which missing ones keep their places.
  index: Size,
  log_p: F64,

  // The logarithm of the strictest threshold at which this is still a discovery.
  adjusted_log_p: F64,
}

pub data Selection {
  // The number of tests that weren't missing.
  test_count: Size,

  // The smallest probability comes first, and equal ones are in the order that they were given.
  discoveries: List<Discovery>,
}

// The value at `index` is above 0. It may be a probability, or a -log10 of one.
pub data NotLogProbability { index: Int, value: F64 }

NotLogProbability is Shown {
  fn text(self) -> Text { "the log probability at index {@index} is above 0: {@value}" }
}

// For when a vector loop has refused one of the values.
fn first_above_zero(log_ps: [F64]) -> NotLogProbability {
  index = log_ps.find_where(log_p => log_p > 0.0)
    else panic("a log probability was refused, though none is above 0")
  NotLogProbability { index, value: log_ps[index] }
}

// Corrects for the number of tests that aren't missing, and returns those that meet the threshold.
// The natural logarithms may come from different statistics, or from elsewhere.
pub fn discover(log_ps: [F64], correction: Correction, threshold: Threshold) -> Selection
    fails NotLogProbability {
  claim fails == log_ps.any(log_p => log_p > 0.0)

  // A missing test isn't counted, and isn't discovered.
  claim if succeeds {
    result.test_count == log_ps.count(log_p => not log_p.is_nan())
  }

  claim if succeeds {
    every found in result.discoveries { is_present_in(log_ps, found) }
  }

  // Any test whose probability is as small as a discovery's is a discovery too.
  claim if succeeds {
    every found in result.discoveries {
      every index, log_p in log_ps {
        if log_p <= found.log_p { has_test(result.discoveries, index) }
      }
    }
  }

  limit = threshold.ln()
  (test_count, hopefuls) = count_tests(log_ps, limit)
  if hopefuls == 0 { return Selection { test_count, discoveries: [] } }

  // A discovery is within the limit before it's corrected, so its rank is at most `hopefuls`, and
  // its penalty is at least that rank's. That usually leaves few enough tests to sort in no time.
  penalties = Penalties.new(correction, test_count)
  least_penalty = penalties.at(hopefuls)
  var ranked = candidates(log_ps, least_penalty, limit)
  parallel.sort_by(edit ranked, test => test.log_p)
  prove are_candidates(ranked, log_ps, least_penalty, limit)

  match correction {
    :bonferroni | :holm => step_down(edit ranked, penalties)
    :benjamini_hochberg | :benjamini_yekutieli => step_up(edit ranked, penalties)
  }

  // The verdict goes by a cutoff on the probability, so that it can't come between equal ones.
  last = ranked.last_where(test => test.adjusted_log_p <= limit)
    else return Selection { test_count, discoveries: [] }
  cutoff = last.log_p
  prove every index, log_p in log_ps {
    if log_p <= cutoff { has_test(ranked, index) }
  } by {
    if log_p <= cutoff { penalty_keeps_order(log_p, cutoff, least_penalty, limit) }
  }

  ranked.retain(test => test.log_p <= cutoff)
  prove every index, log_p in log_ps {
    if log_p <= cutoff { has_test(ranked, index) }
  }

  Selection { test_count, discoveries: ranked }
}

// Returns how many tests aren't missing, and how many are within the limit.
simd fn count_tests(log_ps: [F64], limit: F64) -> (Size, Size) fails NotLogProbability {
  claim fails == log_ps.any(log_p => log_p > 0.0)
  claim if succeeds { result.0 == log_ps.count(log_p => not log_p.is_nan()) }

  var present = 0, within = 0, positive = 0
  for log_p in log_ps {
    present += Int(not log_p.is_nan())
    within += Int(log_p <= limit)
    positive += Int(log_p > 0.0)
  }

  if positive > 0 and log_ps.find_where(log_p => log_p > 0.0) is some(index) {
    fail NotLogProbability { index, value: log_ps[index] }
  }

  (present, within)
}

const block_size = 64

// The tests that are within the limit after the given penalty. They aren't adjusted yet.
simd fn candidates(log_ps: [F64], penalty: Penalty, limit: F64) -> List<Discovery> {
  claim are_candidates(result, log_ps, penalty, limit)

  var found = List<Discovery>(), start: Size = 0
  while start < log_ps.size {
    end = min(start + block_size, log_ps.size)

    // Most blocks have none, and counting is vectorized while collecting isn't.
    var count = 0
    for index in start..end { count += Int(penalized(log_ps[index], penalty) <= limit) }
    if count > 0 {
      for index in start..end {
        log_p = log_ps[index]
        if penalized(log_p, penalty) <= limit {
          found.push(Discovery { index, log_p, adjusted_log_p: 0.0 })
        }
      }
    }

    start = end
  }

  found
}

// A test passes only if all those before it do, so it takes the largest corrected value so far.
fn step_down(edit ranked: [Discovery], penalties: Penalties) {
  claim every at in 0..ranked.size {
    ranked[at].index == (old ranked)[at].index
      and identical(ranked[at].log_p, (old ranked)[at].log_p)
  }

  var largest = -F64.infinity()
  for at in 0..ranked.size {
    largest = max(largest, penalized(ranked[at].log_p, penalties.at(at + 1)))
    ranked[at].adjusted_log_p = largest
  }
}

// A test passes if any after it does, so it takes the smallest corrected value from there on.
fn step_up(edit ranked: [Discovery], penalties: Penalties) {
  claim every at in 0..ranked.size {
    ranked[at].index == (old ranked)[at].index
      and identical(ranked[at].log_p, (old ranked)[at].log_p)
  }

  var smallest = 0.0
  for at in reverse 0..ranked.size {
    smallest = min(smallest, penalized(ranked[at].log_p, penalties.at(at + 1)))
    ranked[at].adjusted_log_p = smallest
  }
}

// A NaN equals nothing, so this also says that the test isn't missing.
spec fn is_present_in(log_ps: [F64], test: Discovery) -> Bool {
  test.index < log_ps.size and log_ps[test.index] == test.log_p
}

spec fn has_test(tests: [Discovery], index: Int) -> Bool {
  any test in tests { test.index == index }
}

spec fn are_candidates(tests: [Discovery], log_ps: [F64], penalty: Penalty, limit: F64) -> Bool {
  only_candidates = every test in tests {
    is_present_in(log_ps, test) and penalized(test.log_p, penalty) <= limit
  }

  all_candidates = every index, log_p in log_ps {
    if penalized(log_p, penalty) <= limit { has_test(tests, index) }
  }

  only_candidates and all_candidates
}

proof fn penalty_keeps_order(smaller: F64, larger: F64, penalty: Penalty, limit: F64) {
  require smaller <= larger, penalized(larger, penalty) <= limit
  claim penalized(smaller, penalty) <= limit
}
