// Lemmas about which tests a share has, and where its bands' tests go.

part of ranking

spec fn between(tests: [Test], low: F64, high: F64) -> [Test] {
  tests.filter(test => low <= test.log_p <= high)
}

// How many of the tests before `end` are from `low` to `high`.
spec fn count_between(tests: [Test], end: Int, low: F64, high: F64) -> Int {
  require 0 <= end <= tests.size

  between(tests[..end], low, high).size
}

proof fn none_between(tests: [Test], from: Int, to: Int, low: F64, high: F64) {
  require 0 <= from <= to <= tests.size, every i in from..to { not (low <= tests[i].log_p <= high) }
  decreases to - from
  claim count_between(tests, to, low, high) == count_between(tests, from, low, high)

  if from < to { none_between(tests, from, to - 1, low, high) }
}

proof fn next_between(tests: [Test], at: Int, low: F64, high: F64) {
  require 0 <= at < tests.size, low <= tests[at].log_p <= high

  spec done = count_between(tests, at, low, high)
  claim count_between(tests, at + 1, low, high) == done + 1
  claim done < between(tests, low, high).size
    and identical(between(tests, low, high)[done], tests[at])
}

proof fn one_more_list(lists: [List<Test>], k: Int, low: F64, high: F64) {
  require 0 <= k < lists.size

  spec done = between(joined(lists[..k]), low, high).size
  spec ours = between(lists[k], low, high)
  spec all = between(joined(lists), low, high)
  claim between(joined(lists[..k + 1]), low, high).size == done + ours.size <= all.size
  claim every j, test in ours { identical(test, all[done + j]) }

  prove identical(lists, lists[..k + 1] + lists[k + 1..])
}

spec fn Deal.into_bands(tests: [Test], share: Share) -> Deal {
  Deal { tests, piles: tests.map(test => share.end - 1 - band_number(test.log_p)) }
}

spec fn Deal.is_by_band(self, share: Share) -> Bool {
  @piles.size == @tests.size
    and every k, test in @tests { @piles[k] == share.end - 1 - band_number(test.log_p) }
}

spec fn places_before(log_ps: [F64], share: Share, pile: Int) -> Int {
  count_from_band(log_ps, share.end - pile) - count_from_band(log_ps, share.end)
}

// These are the smallest and the largest of the bands from `first` up to `end`.
spec fn are_extremes(smallest: F64, largest: F64, all: [Band], first: Int, end: Int) -> Bool {
  0 <= first <= end <= all.size
    and (smallest == 0.0 or (smallest <= 0.0 and first <= band_number(smallest) < end))
    and (largest == -F64.infinity() or (largest <= 0.0 and first <= band_number(largest) < end))
    and every at in first..end { smallest <= all[at].smallest and all[at].largest <= largest }
}

proof fn share_is_between(found: Survey, share: Share, smallest: F64, largest: F64) {
  require are_extremes(smallest, largest, found.bands.all, share.first, share.end)
  require keeps_from(found, share.first)

  spec ours = between(joined(found.kept), smallest, largest)
  claim lists_bands(ours, found.log_ps, share.first, share.end)

  prove every log_p in found.log_ps {
    (smallest <= log_p <= largest)
      == (log_p <= 0.0 and share.first <= band_number(log_p) < share.end)
  }

  prove every index, log_p in found.log_ps {
    times_listed(ours, index)
      == if smallest <= log_p <= largest { times_listed(joined(found.kept), index) } else { 0 }
  }
}

pub proof fn listed_are_in_bands(tests: [Test], log_ps: [F64], first: Int, end: Int) {
  require lists_bands(tests, log_ps, first, end)
  claim every test in tests { test.log_p <= 0.0 and first <= band_number(test.log_p) < end }
}

// If each test that's wanted is listed once, they can be counted in either list.
pub proof fn count_listed(tests: [Test], log_ps: [F64], is_wanted: fn(F64) -> Bool) {
  require every test in tests {
    test.index < log_ps.size and identical(log_ps[test.index], test.log_p)
  }

  require every index, log_p in log_ps {
    if is_wanted(log_p) { times_listed(tests, index) == 1 }
  }

  claim tests.count(test => is_wanted(test.log_p)) == log_ps.count(is_wanted)

  prove every n in 0..log_ps.size + 1 {
    tests.count(test => test.index < n and is_wanted(test.log_p)) == log_ps[..n].count(is_wanted)
  } by {
    if n > 0 { one_more_index(tests, n - 1, log_ps[n - 1], is_wanted) }
  }
}

proof fn one_more_index(tests: [Test], index: Int, log_p: F64, is_wanted: fn(F64) -> Bool) {
  require every test in tests {
    if test.index == index { identical(test.log_p, log_p) }
  }

  decreases tests.size
  claim tests.count(test => test.index < index + 1 and is_wanted(test.log_p))
    == tests.count(test => test.index < index and is_wanted(test.log_p))
      + if is_wanted(log_p) { times_listed(tests, index) } else { 0 }

  if tests.size > 0 {
    one_more_index(tests[..tests.size - 1], index, log_p, is_wanted)
  }
}

proof fn count_in_bands(log_ps: [F64], first: Int, end: Int) {
  require first <= end
  claim log_ps.count(log_p => log_p <= 0.0 and first <= band_number(log_p) < end)
    == count_from_band(log_ps, first) - count_from_band(log_ps, end)
}

pub proof fn later_bands_have_fewer(log_ps: [F64], a: Int, b: Int) {
  claim if a <= b { count_from_band(log_ps, a) >= count_from_band(log_ps, b) }
}

proof fn pile_starts_at_band(deal: Deal, log_ps: [F64], share: Share, pile: Int) {
  require lists_bands(deal.tests, log_ps, share.first, share.end)
  require identical(deal, Deal.into_bands(deal.tests, share)), 0 <= pile <= share.end - share.first
  claim pile_start(deal.piles, pile) == places_before(log_ps, share, pile)

  first = share.end - pile
  count_listed(
    deal.tests,
    log_ps,
    log_p => log_p <= 0.0 and first <= band_number(log_p) < share.end,
  )
  count_in_bands(log_ps, first, share.end)
}

proof fn piles_are_bands(deal: Deal, log_ps: [F64], share: Share) {
  require lists_bands(deal.tests, log_ps, share.first, share.end), share.first <= share.end
  require identical(deal, Deal.into_bands(deal.tests, share))
  claim deal.tests.size == places_before(log_ps, share, share.end - share.first)
  claim every pile in 0..share.end - share.first + 1 {
    pile_start(deal.piles, pile) == places_before(log_ps, share, pile)
  } by {
    pile_starts_at_band(deal, log_ps, share, pile)
  }

  listed_are_in_bands(deal.tests, log_ps, share.first, share.end)
}

// Each test is among its band's places, in a share that ends at band `end`.
spec fn are_in_their_bands(ranked: [Discovery], all: [Band], log_ps: [F64], end: Int) -> Bool {
  every place, found in ranked {
    at = band_number(found.log_p)
    rank = count_from_band(log_ps, end) + place
    is_covered(all, found.log_p)
      and count_from_band(log_ps, at + 1) <= rank < count_from_band(log_ps, at)
  }
}

proof fn dealt_into_bands(
  deal: Deal,
  ranked: [Discovery],
  next: [Int],
  found: Survey,
  share: Share,
) {
  require deal.is_at(ranked, next, ranked.size), identical(deal, Deal.into_bands(deal.tests, share))
  require lists_bands(deal.tests, found.log_ps, share.first, share.end)
  claim lists_bands(tests_of(ranked), found.log_ps, share.first, share.end)
  claim are_in_their_bands(ranked, found.bands.all, found.log_ps, share.end)

  all_dealt(deal, ranked, next)
  reordered_lists_bands(tests_of(ranked), deal.tests, found.log_ps, share.first, share.end)
  listed_are_in_bands(deal.tests, found.log_ps, share.first, share.end)
  prove every k, test in deal.tests {
    at = band_number(test.log_p)
    rank = count_from_band(found.log_ps, share.end) + place_of(deal.piles, k)
    is_covered(found.bands.all, test.log_p)
      and count_from_band(found.log_ps, at + 1) <= rank < count_from_band(found.log_ps, at)
  } by {
    pile_starts_at_band(deal, found.log_ps, share, deal.piles[k])
    pile_starts_at_band(deal, found.log_ps, share, deal.piles[k] + 1)
  }
}

proof fn reordered_lists_bands(after: [Test], before: [Test], log_ps: [F64], first: Int, end: Int) {
  require is_permutation(after, before), lists_bands(before, log_ps, first, end)
  claim lists_bands(after, log_ps, first, end)
}

pub proof fn reordered_tests(after: [Discovery], before: [Discovery]) {
  require is_permutation(after, before)
  claim is_permutation(tests_of(after), tests_of(before))
}

// A band's places have just its tests, and the places before them have smaller ones.
proof fn places_of_band(ranked: [Discovery], all: [Band], log_ps: [F64], share: Share, at: Int) {
  require are_bands_of(all, log_ps), share.first <= at < share.end <= all.size
  require ranked.size == count_from_band(log_ps, share.first) - count_from_band(log_ps, share.end)
  require are_in_their_bands(ranked, all, log_ps, share.end)

  spec start = count_from_band(log_ps, at + 1) - count_from_band(log_ps, share.end)
  spec end = count_from_band(log_ps, at) - count_from_band(log_ps, share.end)
  claim 0 <= start <= end <= ranked.size and end == start + all[at].count
  claim every place, found in ranked {
    (place < start) == (band_number(found.log_p) > at)
      and (place < end) == (band_number(found.log_p) >= at)
  } by {
    own = band_number(found.log_p)
    later_bands_have_fewer(log_ps, own + 1, at)
  }

  bands.count_from_next_band(log_ps, at)
}

proof fn one_more_sorted(
  after: [Discovery],
  before: [Discovery],
  all: [Band],
  log_ps: [F64],
  share: Share,
  at: Int,
  start: Int,
  end: Int,
) {
  require are_bands_of(all, log_ps), share.first <= at < share.end <= all.size
  require before.size == count_from_band(log_ps, share.first) - count_from_band(log_ps, share.end)
  require start == count_from_band(log_ps, at + 1) - count_from_band(log_ps, share.end)
  require end == count_from_band(log_ps, at) - count_from_band(log_ps, share.end)
  require after.size == before.size, 0 <= start <= end <= after.size
  require are_in_their_bands(before, all, log_ps, share.end), are_in_order(before[..start])
  require every place, found in after { start <= place < end or identical(found, before[place]) }
  require is_permutation(tests_of(after[start..end]), tests_of(before[start..end]))
  require are_in_order(after[start..end])
  claim is_permutation(tests_of(after), tests_of(before))
  claim are_in_their_bands(after, all, log_ps, share.end) and are_in_order(after[..end])

  places_of_band(before, all, log_ps, share, at)
  run = tests_of(after[start..end])
  prove every place in start..end {
    is_covered(all, after[place].log_p) and band_number(after[place].log_p) == at
  } by {
    prove identical(run[place - start].log_p, after[place].log_p)
  }

  (left, right) = (tests_of(before[..start]), tests_of(before[end..]))
  prove identical(tests_of(after), left + run + right)
  prove identical(tests_of(before), left + tests_of(before[start..end]) + right)
}
