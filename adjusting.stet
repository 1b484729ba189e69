// Ranks the tests that could be discoveries, and works out their adjusted probabilities.

part of tails

// Returns the `count` tests from `first_band` on.
fn rank_and_adjust(
  found: Survey,
  first_band: Size,
  count: Size,
  penalties: Penalties,
) -> List<Discovery> {
  spec band_count = found.bands.all.size
  proved require first_band < band_count and keeps_from(found, first_band)
  proved require count == count_from_band(found.log_ps, first_band)
  claim result.size == count and lists_bands(tests_of(result), found.log_ps, first_band, band_count)
  claim are_in_order(result) and are_adjusted(result, 0, penalties)

  shares = ranking.shares(found.bands.all, first_band, count)
  var bounds = shares.map(share => Int(share.ranks_before))
  bounds.push(count)
  proof bounds_of_shares(found, shares, bounds, first_band)

  var ranked = List.filled(count, Discovery { index: 0, log_p: 0.0, adjusted_log_p: 0.0 })
  parallel.parts(edit ranked, bounds, (k, edit tests) => {
    invariant every j in 0..k {
      is_share_done(ranked[bounds[j]..bounds[j + 1]], found.log_ps, shares[j], penalties)
    }

    rank_and_adjust_share(found, shares[k], penalties, edit tests)
  })

  proof shares_join(ranked, found, shares, bounds, first_band, penalties, shares.size)
  spec apart = ranked
  for k in 1..shares.size {
    invariant identical(tests_of(ranked), tests_of(apart)) and are_linked(ranked, 0, penalties)
    invariant every at in 1..count {
      rises_at(ranked, at) or bounds[min(k, shares.size)..shares.size].has(at)
    }

    join_adjusted(edit ranked, bounds[k], penalties)
  }

  proof same_tests_same_order(ranked, apart)
  ranked
}

fn rank_and_adjust_share(
  found: Survey,
  share: Share,
  penalties: Penalties,
  edit tests: [Discovery],
) {
  spec log_ps = found.log_ps
  proved require share.first <= share.end <= found.bands.all.size and keeps_from(found, share.first)
  proved require tests.size
    == count_from_band(log_ps, share.first) - count_from_band(log_ps, share.end)
  claim is_share_done(tests, log_ps, share, penalties)

  ranking.rank(found, share, edit tests)
  adjust(edit tests, share.ranks_before, penalties)
}

// Adjusts a run of tests that are in order, as if no others affected them.
fn adjust(edit ranked: [Discovery], ranks_before: Size, penalties: Penalties) {
  proved require every test in ranked { test.log_p <= 0.0 }
  claim identical(tests_of(ranked), tests_of(old ranked))
  claim are_adjusted(ranked, ranks_before, penalties)

  if penalties.correction.steps_down() {
    // A test passes only if all those before it do, so it takes the largest penalized value so far.
    var largest = -F64.infinity()
    for at in 0..ranked.size {
      invariant are_same_tests(ranked, old ranked)
      invariant identical(
        largest,
        if at == 0 { -F64.infinity() } else { ranked[at - 1].adjusted_log_p },
      )
      invariant every i in 0..at {
        is_linked(ranked, i, ranks_before, penalties) and (i == 0 or rises_at(ranked, i))
      }

      own = penalized(ranked[at].log_p, penalties.at(ranks_before + at + 1))
      largest = if own > largest { own } else { largest }
      ranked[at].adjusted_log_p = largest
    }
  } else {
    // A test passes if any after it does, so it takes the smallest penalized value from there on.
    var smallest = 0.0
    for at in reverse 0..ranked.size {
      invariant are_same_tests(ranked, old ranked)
      invariant identical(smallest, if at == ranked.size { 0.0 } else { ranked[at].adjusted_log_p })
      invariant every i in at..ranked.size {
        is_linked(ranked, i, ranks_before, penalties) and (i == at or rises_at(ranked, i))
      }

      own = penalized(ranked[at].log_p, penalties.at(ranks_before + at + 1))
      smallest = if own < smallest { own } else { smallest }
      ranked[at].adjusted_log_p = smallest
    }
  }
}

// The tests before `bound` have been adjusted, and so have some from there on, but separately. This
// carries the largest or smallest value across, for as far as it makes a difference.
fn join_adjusted(edit ranked: [Discovery], bound: Size, penalties: Penalties) {
  proved require are_linked(ranked, 0, penalties)
  claim identical(tests_of(ranked), tests_of(old ranked)) and are_linked(ranked, 0, penalties)
  claim every at in 1..ranked.size {
    if at == bound or rises_at(old ranked, at) { rises_at(ranked, at) }
  }

  if penalties.correction.steps_down() {
    for at in bound..ranked.size {
      invariant are_same_tests(ranked, old ranked) and are_linked(ranked, 0, penalties)
      invariant every i in 1..ranked.size {
        if i != at and (i == bound or rises_at(old ranked, i)) { rises_at(ranked, i) }
      }

      if ranked[at].adjusted_log_p >= ranked[at - 1].adjusted_log_p { return }
      ranked[at].adjusted_log_p = ranked[at - 1].adjusted_log_p
    }
  } else {
    for at in reverse 0..bound {
      invariant are_same_tests(ranked, old ranked) and are_linked(ranked, 0, penalties)
      invariant every i in 1..ranked.size {
        if i != at and (i == bound or rises_at(old ranked, i)) { rises_at(ranked, i) }
      }

      if ranked[at].adjusted_log_p <= ranked[at + 1].adjusted_log_p { return }
      ranked[at].adjusted_log_p = ranked[at + 1].adjusted_log_p
    }
  }
}

// Each adjusted value is the largest penalized value up to its test, or for a correction that steps
// up, the smallest from its test on.
spec fn are_adjusted(ranked: [Discovery], ranks_before: Int, penalties: Penalties) -> Bool {
  are_linked(ranked, ranks_before, penalties)
    and every at in 1..ranked.size { rises_at(ranked, at) }
}

spec fn rises_at(ranked: [Discovery], at: Int) -> Bool {
  0 < at < ranked.size and ranked[at - 1].adjusted_log_p <= ranked[at].adjusted_log_p
}

spec fn are_linked(ranked: [Discovery], ranks_before: Int, penalties: Penalties) -> Bool {
  every at in 0..ranked.size { is_linked(ranked, at, ranks_before, penalties) }
}

// The adjusted value is the test's own penalized one, or it has gone toward its neighbor's.
spec fn is_linked(ranked: [Discovery], at: Int, ranks_before: Int, penalties: Penalties) -> Bool {
  require 0 <= at < ranked.size

  penalty = textbook_penalty(penalties.correction, penalties.test_count, ranks_before + at + 1)
  own = textbook_penalized(ranked[at].log_p, penalty)
  adjusted = ranked[at].adjusted_log_p
  is_penalty(penalty)
    and (adjusted == own
      or if penalties.correction.steps_down() {
        at > 0 and own <= adjusted <= ranked[at - 1].adjusted_log_p
      } else {
        at + 1 < ranked.size and ranked[at + 1].adjusted_log_p <= adjusted <= own
      })
}

spec fn textbook_penalized(log_p: F64, penalty: F64) -> F64 { min(log_p + penalty, 0.0) }

spec fn is_penalty(penalty: F64) -> Bool { 0.0 <= penalty < F64.infinity() }
