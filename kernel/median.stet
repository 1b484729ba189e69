// Finds the exact middle of the scores' absolute values, without copying or reordering the list.
//
// Histograms narrow down where the middle is, and one is nearly always enough. A last pass then
// counts the scores on each side of that window, and gathers the few that are inside it. The answer
// comes from that pass alone.

part proofs/median

import masks
import parallel
import sorted
import ../tails { Statistic }
import ./histogram
import ./rows { Refused, is_refused, lanes, read_row }

// The two are the same if the number of tests is odd.
pub data Middle { lower: F64, upper: F64 }

// Returns none if every score is missing. Fails if one is out of range.
pub fn middle(scores: [F64], statistic: Statistic) -> Middle? fails Refused {
  spec sizes = sorted_sizes(scores)
  claim fails == scores.any(score => is_refused(score, statistic))
  claim if succeeds { (result is none) == sizes.is_empty() }
  claim if succeeds and result is some(found) {
    identical(found.lower, sizes[(sizes.size - 1) / 2])
      and identical(found.upper, sizes[sizes.size / 2])
  }

  (low, high) = histogram.window_around_middle(scores)
  census = Census.in_parts(scores, statistic, low, high)
  if census.refused > 0 { fail Refused {} }
  if census.tests == 0 { return none }

  (lower, upper) = (census.at_rank((census.tests - 1) / 2), census.at_rank(census.tests / 2))
  proof census_tells_rank(census, scores, statistic, lower, (census.tests - 1) / 2)
  proof census_tells_rank(census, scores, statistic, upper, census.tests / 2)
  Middle { lower, upper }
}

// How the scores' absolute values lie around a window. Those at its ends are only counted, since
// any number of them may be tied.
type Census {
  low: F64,
  high: F64,
  tests: Int = 0,
  refused: Int = 0,
  below_low: Int = 0,
  up_to_low: Int = 0,
  up_to_high: Int = 0,
  inside: List<F64> = [],
}

fn Census.in_parts(scores: [F64], statistic: Statistic, low: F64, high: F64) -> Census {
  claim result.is_of(scores, statistic, low, high)

  size = histogram.part_size(scores.size)
  parts = parallel.filled_by(scores.size.ceil_div(size), k => {
    Census.of(scores[k * size..].first_items(size), statistic, low, high)
  })

  var census = Census { low, high }
  for k, part in parts {
    invariant census.is_of(scores.first_items(k * size), statistic, low, high)

    census.append(part)
  }

  census
}

simd fn Census.of(scores: [F64], statistic: Statistic, low: F64, high: F64) -> Census {
  claim result.is_of(scores, statistic, low, high)

  var census = Census { low, high }
  var at: Size = 0
  while at + lanes <= scores.size {
    invariant at <= scores.size and census.is_of(scores[..at], statistic, low, high)

    row = read_row(scores, at)
    census.count(row, statistic)
    gather(edit census.inside, scores[at..at + lanes], low, high)
    proof counts_join(scores, at, at + lanes, statistic, low, high)
    prove identical(row[..], scores[at..at + lanes])
    at += lanes
  }

  census.count(scores[at..], statistic)
  census.inside.extend(scores[at..].map(score => score.abs()).filter(size => low < size < high))
  proof counts_join(scores, at, scores.size, statistic, low, high)
  census
}

inline fn Census.count(edit self, scores: [F64], statistic: Statistic) {
  claim @tests == old @tests + count_present(scores)
  claim @refused == old @refused + count_refused(scores, statistic)
  claim @below_low == old @below_low + count_below(scores, @low)
  claim @up_to_low == old @up_to_low + count_up_to(scores, @low)
  claim @up_to_high == old @up_to_high + count_up_to(scores, @high)

  for score in scores {
    @tests += Int(not score.is_nan())
    @refused += Int(is_refused(score, statistic))
    @below_low += Int(score.abs() < @low)
    @up_to_low += Int(score.abs() <= @low)
    @up_to_high += Int(score.abs() <= @high)
  }
}

// Most rows have nothing inside the window.
inline fn gather(edit inside: List<F64>, row: [F64], low: F64, high: F64) {
  require row.size == lanes
  claim identical(inside, old inside + sizes_between(row, low, high))

  var marks = u64(masks.bitmask_x32(k => (low < row[k].abs()) & (row[k].abs() < high)))
  spec var from = 0
  while marks != 0 {
    invariant 0 <= from <= lanes
      and identical(inside, old inside + sizes_between(row[..from], low, high))
    invariant every k in 0..64 {
      has_bit(marks, k) == (from <= k < lanes and low < row[k].abs() < high)
    }

    decreases lanes - from

    next = masks.first_set_bit(marks)
    proof none_between(row, from, next, low, high)
    inside.push(row[next].abs())
    marks = masks.clear_first_set_bit(marks)
    spec from = next + 1
  }

  proof none_between(row, from, lanes, low, high)
}

fn Census.append(edit self, later: Census) {
  @tests += later.tests
  @refused += later.refused
  @below_low += later.below_low
  @up_to_low += later.up_to_low
  @up_to_high += later.up_to_high
  @inside.extend(later.inside)
}

// The smallest has rank 0. The proofs don't follow the histograms or the selection, so this checks
// both.
fn Census.at_rank(self, rank: Int) -> F64 {
  claim @has_at_rank(result, rank)

  if not (@low <= @high and @below_low <= rank < @up_to_high) {
    panic("the histograms missed the middle")
  }

  place = rank - @up_to_low
  if place < 0 { return @low }
  if place >= @inside.size { return @high }

  var inside = copy @inside
  sorted.select_nth(edit inside, place, (a, b) => a < b)
  size = inside[place]
  if not (@inside.count(other => other < size) <= place < @inside.count(other => other <= size)) {
    panic("the wrong score was selected")
  }

  size
}

// The absolute values of the scores that aren't missing, from the smallest up.
pub spec fn sorted_sizes(scores: [F64]) -> [F64] {
  opaque

  require scores.size <= Size.max_items()
  claim result.size == count_present(scores)

  sizes_of(scores).sorted()
}

spec fn sizes_of(scores: [F64]) -> [F64] {
  claim result.size == count_present(scores)

  scores.filter(score => not score.is_nan()).map(score => score.abs())
}
