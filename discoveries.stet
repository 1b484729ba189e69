// From log probabilities to discoveries.

part of tails

// The error rate that a correction keeps to, such as 0.05. `Threshold.of(x)` checks one from input.
pub type Threshold = F64 where 0.0 <= it <= 1.0

pub data Discovery {
  // The test's position in the list that was given, in which missing ones keep their places.
  index: Size,
  log_p: F64,

  // The logarithm of the strictest threshold at which this is still a discovery.
  adjusted_log_p: F64,
}

pub data Selection {
  // The number of tests that weren't missing.
  test_count: Size,

  // The smallest probability comes first, and equal ones are in the order that they were given.
  discoveries: List<Discovery>,
}

// The value at `index` is above 0. It may be a probability, or a -log10 of one.
pub data NotLogProbability { index: Int, value: F64 }

NotLogProbability is Shown {
  fn text(self) -> Text { "the log probability at index {@index} is above 0: {@value}" }
}

// Corrects for the number of tests that aren't missing, and returns those that meet the threshold.
// The natural logarithms may come from different statistics, or from elsewhere.
pub fn discover(log_ps: [F64], correction: Correction, threshold: Threshold) -> Selection
    fails NotLogProbability {
  limit = threshold.ln()
  (test_count, hopefuls) = count_tests(log_ps, limit)
  if hopefuls == 0 { return Selection { test_count, discoveries: [] } }

  // A discovery is within the limit before it's corrected, so its rank is at most `hopefuls`, and
  // its penalty is at least that rank's. That usually leaves few enough tests to sort in no time.
  penalties = Penalties.new(correction, test_count)
  var ranked = candidates(log_ps, penalties.at(hopefuls), limit)
  parallel.sort_by(edit ranked, test => test.log_p)

  match correction {
    :bonferroni | :holm => step_down(edit ranked, penalties)
    :benjamini_hochberg | :benjamini_yekutieli => step_up(edit ranked, penalties)
  }

  ranked.retain(test => test.adjusted_log_p <= limit)
  Selection { test_count, discoveries: ranked }
}

// Returns how many tests aren't missing, and how many are within the limit.
simd fn count_tests(log_ps: [F64], limit: F64) -> (Size, Size) fails NotLogProbability {
  var present = 0, within = 0, positive = 0
  for log_p in log_ps {
    present += Int(not log_p.is_nan())
    within += Int(log_p <= limit)
    positive += Int(log_p > 0.0)
  }

  if positive > 0 and log_ps.find_where(log_p => log_p > 0.0) is some(index) {
    fail NotLogProbability { index, value: log_ps[index] }
  }

  (present, within)
}

const block_size = 64

// The tests that are within the limit after the given penalty. They aren't adjusted yet.
simd fn candidates(log_ps: [F64], penalty: F64, limit: F64) -> List<Discovery> {
  var found = List<Discovery>(), start: Size = 0
  while start < log_ps.size {
    end = min(start + block_size, log_ps.size)

    // Most blocks have none, and counting is vectorized while collecting isn't.
    var count = 0
    for index in start..end { count += Int(penalized(log_ps[index], penalty) <= limit) }
    if count > 0 {
      for index in start..end {
        log_p = log_ps[index]
        if penalized(log_p, penalty) <= limit {
          found.push(Discovery { index, log_p, adjusted_log_p: 0.0 })
        }
      }
    }

    start = end
  }

  found
}

// A test passes only if all those before it do, so it takes the largest corrected value so far.
fn step_down(edit ranked: [Discovery], penalties: Penalties) {
  var largest = -F64.infinity()
  for at in 0..ranked.size {
    largest = max(largest, penalized(ranked[at].log_p, penalties.at(at + 1)))
    ranked[at].adjusted_log_p = largest
  }
}

// A test passes if any after it does, so it takes the smallest corrected value from there on.
fn step_up(edit ranked: [Discovery], penalties: Penalties) {
  var smallest = 0.0
  for at in reverse 0..ranked.size {
    smallest = min(smallest, penalized(ranked[at].log_p, penalties.at(at + 1)))
    ranked[at].adjusted_log_p = smallest
  }
}
