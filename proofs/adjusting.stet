// Why shares that are ranked and adjusted apart make one ranking.

part of tails

spec fn are_same_tests(a: [Discovery], b: [Discovery]) -> Bool {
  a.size == b.size and every at, test in a {
    test.index == b[at].index and identical(test.log_p, b[at].log_p)
  }
}

proof fn same_tests_same_order(after: [Discovery], before: [Discovery]) {
  require identical(tests_of(after), tests_of(before))
  claim are_same_tests(after, before)
  claim if are_in_order(before) { are_in_order(after) }
}

proof fn ranked_are_in_bands(ranked: [Discovery], log_ps: [F64], first: Int, end: Int) {
  require lists_bands(tests_of(ranked), log_ps, first, end)
  claim every at, test in ranked {
    test.log_p <= 0.0 and first <= band_number(test.log_p) < end
  } by {
    prove identical(tests_of(ranked)[at].log_p, test.log_p)
  }
}

spec fn is_share_done(
  tests: [Discovery],
  log_ps: [F64],
  share: Share,
  penalties: Penalties,
) -> Bool {
  opaque

  lists_bands(tests_of(tests), log_ps, share.first, share.end)
    and are_in_order(tests)
    and are_adjusted(tests, share.ranks_before, penalties)
}

spec fn are_bounds(bounds: [Int], shares: [Share], log_ps: [F64]) -> Bool {
  bounds.size == shares.size + 1 and bounds[0] == 0 and every k, share in shares {
    bounds[k] == share.ranks_before
      and bounds[k] == count_from_band(log_ps, share.end)
      and bounds[k + 1] == count_from_band(log_ps, share.first)
      and 0 <= bounds[k] <= bounds[k + 1] <= bounds[shares.size]
  }
}

proof fn bounds_of_shares(found: Survey, shares: [Share], bounds: [Int], first: Int) {
  require ranking.are_shares(shares, found.bands.all, first), 0 <= first < found.bands.all.size
  require bounds.size == shares.size + 1,
    every k, share in shares { bounds[k] == share.ranks_before }
  require bounds[shares.size] == count_from_band(found.log_ps, first)
  claim shares.size > 0 and are_bounds(bounds, shares, found.log_ps)

  prove every k, share in shares { bounds[k] == count_from_band(found.log_ps, share.end) } by {
    bands.counts_add_up(found.bands.all, found.log_ps, share.end)
  }
}

// The first `k` shares are one ranking, except that the adjusted values may fall at a bound.
proof fn shares_join(
  ranked: [Discovery],
  found: Survey,
  shares: [Share],
  bounds: [Int],
  first: Int,
  penalties: Penalties,
  k: Int,
) {
  require ranking.are_shares(shares, found.bands.all, first),
    are_bounds(bounds, shares, found.log_ps)
  require 1 <= k <= shares.size, ranked.size == bounds[shares.size]
  require every j in 0..shares.size {
    is_share_done(ranked[bounds[j]..bounds[j + 1]], found.log_ps, shares[j], penalties)
  }

  decreases k

  spec done = ranked[..bounds[k]]
  claim lists_bands(tests_of(done), found.log_ps, shares[k - 1].first, found.bands.all.size)
  claim are_in_order(done) and are_linked(done, 0, penalties)
  claim every at in 1..bounds[k] { rises_at(done, at) or bounds[1..k].has(at) }

  share = shares[k - 1]
  last = ranked[bounds[k - 1]..bounds[k]]
  if k > 1 {
    earlier = ranked[..bounds[k - 1]]
    shares_join(ranked, found, shares, bounds, first, penalties, k - 1)
    rankings_join(earlier, last, found.log_ps, share.first, share.end, found.bands.all.size)
    links_join(earlier, last, penalties)
  }
}

proof fn rankings_join(
  a: [Discovery],
  b: [Discovery],
  log_ps: [F64],
  first: Int,
  middle: Int,
  end: Int,
) {
  require first <= middle <= end, are_in_order(a), are_in_order(b)
  require lists_bands(tests_of(a), log_ps, middle, end),
    lists_bands(tests_of(b), log_ps, first, middle)
  claim lists_bands(tests_of(a + b), log_ps, first, end) and are_in_order(a + b)

  ranked_are_in_bands(a, log_ps, middle, end)
}

proof fn links_join(a: [Discovery], b: [Discovery], penalties: Penalties) {
  require are_linked(a, 0, penalties), are_adjusted(b, a.size, penalties)
  claim every at in 0..a.size + b.size { is_linked(a + b, at, 0, penalties) }

  claim every at in 1..a.size + b.size {
    if at > a.size or rises_at(a, at) { rises_at(a + b, at) }
  }
}
