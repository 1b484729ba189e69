// What a survey has found in one part of a list: its bands, and the tests that it keeps.

part proofs/tally

import ./bands { Band, Bands, LogP, are_bands_of, is_overlay, lone_bands }

pub data Test { index: Size, log_p: F64 }

pub type Tally {
  pub readonly bands: Bands = Bands {},
  pub readonly keep_up_to: LogP,
  kept: List<List<Test>> = [],
  newest: List<Test> = [],

  // The whole list, as far as this has seen it. The tests that it hasn't seen are missing.
  pub readonly log_ps: ProofOnly<List<F64>>,
}
  claim are_bands_of(@bands.all, @log_ps)
  claim lists_up_to(joined(@kept) + @newest, @log_ps, @keep_up_to)

pub fn Tally.new(size: Size, keep_up_to: LogP) -> Tally {
  claim result.log_ps.size == size and identical(result.keep_up_to, keep_up_to)
  claim every log_p in result.log_ps { log_p.is_nan() }

  Tally { keep_up_to, log_ps: proof_only(range_list(0, size).map(_ => F64.nan())) }
}

// Kept tests go in lists of this size, since one long list would leave garbage each time it grew.
const kept_list_size = 1024

pub inline fn Tally.add(edit self, index: Size, log_p: F64) {
  proved require index < @log_ps.size and @log_ps[index].is_nan()
  claim identical(@log_ps, (old @log_ps).with_item_at(index, log_p))

  if log_p.is_nan() { return }

  spec (bands_before, kept_before, before) = (@bands.all, joined(@kept) + @newest, @log_ps)
  @log_ps = proof_only(@log_ps.with_item_at(index, log_p))
  @bands.add(log_p)
  proof {
    added = lone_bands(log_p)
    bands.merged_are_of(@bands.all, bands_before, added, @log_ps, before, index, [log_p])
    one_more_test(kept_before, before, @keep_up_to, Test { index, log_p })
  }

  if log_p <= @keep_up_to {
    @newest.push(Test { index, log_p })
    if @newest.size == kept_list_size {
      @kept.push(@newest.take())
      @newest.reserve_exact(kept_list_size)
    }
  }
}

// Adds tests that have only been counted, none of which is one to keep.
pub fn Tally.add_counted(edit self, counted: [Band], first: Size, log_ps: ProofOnly<List<F64>>) {
  proved require are_bands_of(counted, log_ps) and first + log_ps.size <= @log_ps.size
  proved require every i, log_p in log_ps {
    log_p.is_nan() or (log_p > @keep_up_to and @log_ps[first + i].is_nan())
  }

  claim is_overlay(@log_ps, old @log_ps, first, log_ps)

  spec (bands_before, before) = (@bands.all, @log_ps)
  @log_ps = proof_only(overlaid(@log_ps, first, log_ps))
  @bands.merge(counted)
  proof bands.merged_are_of(@bands.all, bands_before, counted, @log_ps, before, first, log_ps)
}

// Adds what was found in a later part of the list.
pub fn Tally.append(edit self, take later: Tally) {
  proved require later.log_ps.size == @log_ps.size and later.keep_up_to == @keep_up_to
  proved require every i, log_p in later.log_ps { log_p.is_nan() or @log_ps[i].is_nan() }
  claim is_overlay(@log_ps, old @log_ps, 0, later.log_ps)

  spec (bands_before, kept_before, before) = (@bands.all, joined(@kept) + @newest, @log_ps)
  spec (added, kept_later) = (later.log_ps, joined(later.kept) + later.newest)
  @log_ps = proof_only(overlaid(@log_ps, 0, added))
  @bands.merge(later.bands.all)
  proof bands.merged_are_of(@bands.all, bands_before, later.bands.all, @log_ps, before, 0, added)

  Tally { kept, newest, .. } = take later
  @kept.push(@newest.take())
  @kept.append(kept)
  @newest = newest
  proof lists_join(kept_before, kept_later, @log_ps, before, added, @keep_up_to)
}

// Returns the bands, and the tests that were kept, in several lists.
pub fn Tally.finish(take self) -> (Bands, List<List<Test>>) {
  claim are_bands_of(result.0.all, @log_ps) and lists_up_to(joined(result.1), @log_ps, @keep_up_to)

  Tally { bands, kept, newest, .. } = take self
  var lists = kept
  lists.push(newest)
  (bands, lists)
}

// These are the tests whose log probabilities are from `low` to `high`, once each and in any order.
pub spec fn lists_between(tests: [Test], log_ps: [F64], low: F64, high: F64) -> Bool {
  (every test in tests {
    test.index < log_ps.size and identical(log_ps[test.index], test.log_p)
  }) and every index, log_p in log_ps { times_listed(tests, index) == Int(low <= log_p <= high) }
}

pub spec fn lists_up_to(tests: [Test], log_ps: [F64], high: F64) -> Bool {
  lists_between(tests, log_ps, -F64.infinity(), high)
}

pub spec fn times_listed(tests: [Test], index: Int) -> Int {
  tests.count(test => test.index == index)
}

pub spec fn joined(lists: [List<Test>]) -> [Test] { lists.flat_map(tests => tests) }
