// Puts tests in order, from the smallest probability up. Equal ones keep the order they came in.
//
// The bands' counts already say where each band's tests go, and a band is so narrow that its tests
// are spread about evenly. So two rounds of dealing leave almost nothing to compare.

part proofs/dealing, proofs/ranking

import masks
import ../tails { Discovery }
import ./bands { Band, are_bands_of, band_number, band_of, count_from_band, is_covered }
import ./survey { Survey }
import ./tally { Test, joined, times_listed }

// The bands from `first` up to `end`, whose tests come after `ranks_before` others.
pub data Share { first: Size, end: Size, ranks_before: Size }

// Each share costs a look at every test, so there are only a few.
const most_shares = 4
const least_share_size = 1024

// Divides the `count` tests of the bands from `first` on into shares of about the same size, from
// the smallest probabilities up. Band `first` has to have a test, and then every share has one.
pub fn shares(bands: [Band], first: Size, count: Size) -> List<Share> {
  proved require first < bands.size
  claim are_shares(result, bands, first)

  size = max(count.ceil_div(most_shares), least_share_size)
  var shares = List<Share>(), end = bands.size, ranks_before: Size = 0, ranks: Size = 0
  for at in reverse first..bands.size {
    invariant ranks == tests_from(bands, at)
      and ranks_before == tests_from(bands, end)
      and at <= end <= bands.size
    invariant are_shares(shares, bands, end) and (at > first or end == first)

    ranks += bands[at].count
    if ranks - ranks_before >= size or at == first {
      shares.push(Share { first: at, end, ranks_before })
      (end, ranks_before) = (at, ranks)
    }
  }

  shares
}

// Fills `ranked` with the share's tests, which all have to have been kept. They aren't adjusted.
pub fn rank(found: Survey, share: Share, edit ranked: [Discovery]) {
  spec log_ps = found.log_ps
  proved require share.first <= share.end <= found.bands.all.size and keeps_from(found, share.first)
  proved require ranked.size
    == count_from_band(log_ps, share.first) - count_from_band(log_ps, share.end)
  claim lists_bands(tests_of(ranked), log_ps, share.first, share.end) and are_in_order(ranked)

  // Each band has a pile, and the last band's comes first.
  all = found.bands.all
  var next = List<Size>(), count: Size = 0, smallest = 0.0, largest = -F64.infinity()
  next.reserve_exact(share.end - share.first)
  for at in reverse share.first..share.end {
    invariant next.size == share.end - at and count == places_before(log_ps, share, next.size)
    invariant every pile, place in next { place == places_before(log_ps, share, pile) }
    invariant are_extremes(smallest, largest, all, at, share.end)

    next.push(count)
    count += all[at].count
    (smallest, largest) = (min(smallest, all[at].smallest), max(largest, all[at].largest))
    proof bands.count_from_next_band(log_ps, at)
  }

  spec deal = Deal.into_bands(between(joined(found.kept), smallest, largest), share)
  proof share_is_between(found, share, smallest, largest)
  proof piles_are_bands(deal, log_ps, share)
  for k, tests in found.kept {
    invariant deal.is_at(ranked, next, between(joined(found.kept[..k]), smallest, largest).size)

    spec done = between(joined(found.kept[..k]), smallest, largest).size
    proof one_more_list(found.kept, k, smallest, largest)
    deal_between(
      tests,
      smallest,
      largest,
      share,
      edit ranked,
      edit next,
      proof_only(Turn { deal, done }),
    )
  }

  proof dealt_into_bands(deal, ranked, next, found, share)
  spec dealt = tests_of(ranked)
  sort_bands(edit ranked, all, share, proof_only(log_ps))
  proof reordered_lists_bands(tests_of(ranked), dealt, log_ps, share.first, share.end)
}

// Deals the tests that are from `smallest` to `largest` into their bands' piles.
inline fn deal_between(
  tests: [Test],
  smallest: F64,
  largest: F64,
  share: Share,
  edit ranked: [Discovery],
  edit next: [Size],
  turn: ProofOnly<Turn>,
) {
  spec ours = between(tests, smallest, largest)
  proved require turn.deal.is_at(ranked, next, turn.done) and largest <= 0.0
  proved require turn.deal.is_by_band(share) and turn.has_next(ours)
  claim turn.deal.is_at(ranked, next, turn.done + ours.size)

  var start: Size = 0
  while start < tests.size {
    chunk = tests[start..].first_items(64)
    var marks = marks_between(chunk, smallest, largest)
    spec var from = start
    while marks != 0 {
      invariant start <= from <= start + chunk.size
      invariant turn.deal.is_at(
        ranked,
        next,
        turn.done + count_between(tests, from, smallest, largest),
      )
      invariant every i in start..start + 64 {
        has_bit(marks, i - start)
          == (from <= i < start + chunk.size and smallest <= tests[i].log_p <= largest)
      }

      bit = masks.first_set_bit(marks)
      test = chunk[bit]
      proof none_between(tests, from, start + bit, smallest, largest)
      proof next_between(tests, start + bit, smallest, largest)
      marks = masks.clear_first_set_bit(marks)

      spec done = turn.done + count_between(tests, from, smallest, largest)
      pile = share.end - 1 - band_of(test.log_p)
      deal_one(test, edit ranked, edit next, pile, proof_only(Turn { ..turn, done }))
      spec from = start + bit + 1
    }

    proof none_between(tests, from, start + chunk.size, smallest, largest)
    start += chunk.size
  }
}

// Puts a test in its pile's next place.
inline fn deal_one(
  test: Test,
  edit ranked: [Discovery],
  edit next: [Size],
  pile: Int,
  turn: ProofOnly<Turn>,
) {
  proved require turn.deal.is_at(ranked, next, turn.done) and turn.done < turn.deal.tests.size
  proved require identical(test, turn.deal.tests[turn.done]) and pile == turn.deal.piles[turn.done]
  claim turn.deal.is_at(ranked, next, turn.done + 1)

  proof one_more_dealt(turn.deal.piles, turn.done)
  edit place = next[pile]
  ranked[place] = Discovery { index: test.index, log_p: test.log_p, adjusted_log_p: 0.0 }
  place += 1
}

// A bit for each of up to 64 tests. A branch on each would often be mispredicted.
inline fn marks_between(tests: [Test], smallest: F64, largest: F64) -> u64 {
  require tests.size <= 64
  claim every k in 0..64 {
    has_bit(result, k) == (k < tests.size and smallest <= tests[k].log_p <= largest)
  }

  var marks: u64 = 0
  for k, test in tests {
    is_ours = (smallest <= test.log_p) & (test.log_p <= largest)
    marks |= u64(Int(is_ours)) <<% k
  }

  marks
}

// Sorts the tests within each band's places.
fn sort_bands(edit ranked: [Discovery], all: [Band], share: Share, log_ps: ProofOnly<List<F64>>) {
  proved require are_bands_of(all, log_ps) and share.first <= share.end <= all.size
  proved require ranked.size
    == count_from_band(log_ps, share.first) - count_from_band(log_ps, share.end)
  proved require are_in_their_bands(ranked, all, log_ps, share.end)
  claim is_permutation(tests_of(ranked), tests_of(old ranked)) and are_in_order(ranked)

  var sorter = Sorter {}, start: Size = 0
  for at in reverse share.first..share.end {
    spec before = ranked
    end = start + all[at].count
    proof places_of_band(ranked, all, log_ps, share, at)
    if all[at].smallest < all[at].largest { sorter.sort(edit ranked[start..end], all[at]) }
    proof one_more_sorted(ranked, before, all, log_ps, share, at, start, end)
    start = end
  }
}

// An insertion sort is the quickest for this many.
const few = 16

// Scratch space, which is kept from one band to the next.
type Sorter { tests: List<Test> = [], starts: List<Size> = [] }

fn Sorter.sort(edit self, edit tests: [Discovery], band: Band) {
  proved require every test in tests { test.log_p <= 0.0 }
  claim is_permutation(tests_of(tests), tests_of(old tests)) and are_in_order(tests)

  has_small_piles = tests.size <= few or @deal(edit tests, band) <= few
  if has_small_piles { insertion_sort(edit tests) } else { sort_plainly(edit tests) }
}

pub inline fn sort_plainly(edit tests: [Discovery]) {
  proved require every test in tests { test.log_p <= 0.0 }
  claim is_permutation(tests, old tests) and are_in_order(tests)

  tests.sort_by(test => test.log_p)
}

// Deals the tests into piles by their leading bits, about one to a pile. Returns the size of the
// largest pile.
fn Sorter.deal(edit self, edit tests: [Discovery], band: Band) -> Size {
  claim is_permutation(tests_of(tests), tests_of(old tests))

  top = band.smallest.abs().bits()
  span = top - band.largest.abs().bits()
  shift = max(span.bit_width() - u64(tests.size).bit_width() - 1, 0)
  spec deal = Deal.by_bits(tests_of(tests), top, shift)

  @starts.clear()
  @starts.grow_by(Int(span >> shift) + 1, 0)
  @tests.clear()
  for k, test in tests {
    invariant identical(@tests, deal.tests[..k])
    invariant every pile, size in @starts { size == dealt_to(deal.piles, pile, k) }

    proof one_more_dealt(deal.piles, k)
    @starts[pile_of(test.log_p, top, shift)] += 1
    @tests.push(Test { index: test.index, log_p: test.log_p })
  }

  var start: Size = 0, largest_pile: Size = 0
  for k in 0..@starts.size {
    invariant start == pile_start(deal.piles, k)
    invariant every pile, place in @starts {
      place
        == if pile < k {
          pile_start(deal.piles, pile)
        } else {
          dealt_to(deal.piles, pile, tests.size)
        }
    }

    largest_pile = max(largest_pile, @starts[k])
    (@starts[k], start) = (start, start + @starts[k])
  }

  for done, test in @tests {
    invariant deal.is_at(tests, @starts, done)

    pile = pile_of(test.log_p, top, shift)
    deal_one(test, edit tests, edit @starts, pile, proof_only(Turn { deal, done }))
  }

  proof all_dealt(deal, tests, @starts)
  largest_pile
}

inline fn pile_of(log_p: F64, top: u64, shift: Int) -> Int {
  claim result == pile_number(log_p, top, shift)

  Int((top - log_p.abs().bits()) >> shift)
}

fn insertion_sort(edit tests: [Discovery]) {
  proved require every test in tests { test.log_p <= 0.0 }
  claim is_permutation(tests, old tests) and are_in_order(tests)

  for at in 1..tests.size {
    invariant is_permutation(tests, old tests) and are_in_order(tests[..min(at, tests.size)])

    if tests[at].log_p >= tests[at - 1].log_p { continue }

    spec before = tests
    test = tests[at]
    var place = at
    while place > 0 and test.log_p < tests[place - 1].log_p {
      invariant 0 <= place <= at and is_permutation(tests.with_item_at(place, test), before)

      invariant every i in place..at { test.log_p < before[i].log_p }

      tests[place] = tests[place - 1]
      place -= 1
    }

    tests[place] = test
  }
}

// The survey has kept every test from this band on.
pub spec fn keeps_from(found: Survey, first: Int) -> Bool {
  every log_p in found.log_ps {
    if log_p <= 0.0 and band_number(log_p) >= first { log_p <= found.kept_up_to }
  }
}

// These are the tests of the bands from `first` up to `end`, once each and in any order.
pub spec fn lists_bands(tests: [Test], log_ps: [F64], first: Int, end: Int) -> Bool {
  (every test in tests {
    test.index < log_ps.size and identical(log_ps[test.index], test.log_p)
  })
    and every index, log_p in log_ps {
      times_listed(tests, index) == Int(log_p <= 0.0 and first <= band_number(log_p) < end)
    }
}

pub spec fn are_in_order(ranked: [Discovery]) -> Bool {
  every j in 0..ranked.size {
    every i in 0..j { ranked[i].log_p <= ranked[j].log_p }
  }
}

pub spec fn tests_of(ranked: [Discovery]) -> [Test] { ranked.map(found => test_of(found)) }

pub spec fn test_of(found: Discovery) -> Test { Test { index: found.index, log_p: found.log_p } }

// The shares take the bands from the last down to `first`, and each knows how many tests come
// before.
pub spec fn are_shares(shares: [Share], bands: [Band], first: Int) -> Bool {
  first == (if shares.is_empty() { bands.size } else { shares[shares.size - 1].first })
    and every k, share in shares {
      first <= share.first < share.end <= bands.size
        and share.end == (if k == 0 { bands.size } else { shares[k - 1].first })
        and share.ranks_before == tests_from(bands, share.end)
    }
}

pub spec fn tests_from(bands: [Band], at: Int) -> Int {
  require 0 <= at <= bands.size

  bands[at..].sum(band => band.count)
}
