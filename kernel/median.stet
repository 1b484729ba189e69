// Finds the exact middle of the scores' absolute values, without copying or reordering the list.
//
// Histograms narrow down where the middle is, and one is nearly always enough. A last pass then
// counts the scores on each side of that window, and gathers the few that are inside it. The answer
// comes from that pass alone.

import masks
import parallel
import sorted
import ../tails { Statistic }
import ./histogram
import ./rows { Refused, is_refused, lanes, read_row }

// The two are the same if the number of tests is odd.
pub data Middle { lower: F64, upper: F64 }

// Returns none if every score is missing. Fails if one is out of range.
pub fn middle(scores: [F64], statistic: Statistic) -> Middle? fails Refused {
  (low, high) = histogram.window_around_middle(scores)
  size = histogram.part_size(scores.size)
  parts = parallel.filled_by(scores.size.ceil_div(size), k => {
    Census.of(scores[k * size..].first_items(size), statistic, low, high)
  })

  var census = Census { low, high }
  for part in parts { census.append(part) }
  if census.refused > 0 { fail Refused {} }
  if census.tests == 0 { return none }

  lower = census.at_rank((census.tests - 1) / 2)
  Middle { lower, upper: census.at_rank(census.tests / 2) }
}

// How the scores' absolute values lie around a window. Those at its ends are only counted, since
// any number of them may be tied.
type Census {
  low: F64,
  high: F64,
  tests: Int = 0,
  refused: Int = 0,
  below_low: Int = 0,
  up_to_low: Int = 0,
  up_to_high: Int = 0,
  inside: List<F64> = [],
}

simd fn Census.of(scores: [F64], statistic: Statistic, low: F64, high: F64) -> Census {
  var census = Census { low, high }
  var at: Size = 0
  while at + lanes <= scores.size {
    row = read_row(scores, at)
    census.count(row, statistic)
    var marks = u64(masks.bitmask_x32(k => (low < row[k].abs()) & (row[k].abs() < high)))
    while marks != 0 {
      census.inside.push(scores[at + masks.first_set_bit(marks)].abs())
      marks = masks.clear_first_set_bit(marks)
    }

    at += lanes
  }

  census.count(scores[at..], statistic)
  for score in scores[at..] {
    if low < score.abs() < high { census.inside.push(score.abs()) }
  }

  census
}

inline fn Census.count(edit self, scores: [F64], statistic: Statistic) {
  for score in scores {
    @tests += Int(not score.is_nan())
    @refused += Int(is_refused(score, statistic))
    @below_low += Int(score.abs() < @low)
    @up_to_low += Int(score.abs() <= @low)
    @up_to_high += Int(score.abs() <= @high)
  }
}

fn Census.append(edit self, later: Census) {
  @tests += later.tests
  @refused += later.refused
  @below_low += later.below_low
  @up_to_low += later.up_to_low
  @up_to_high += later.up_to_high
  @inside.extend(later.inside)
}

// The smallest has rank 0.
fn Census.at_rank(edit self, rank: Int) -> F64 {
  if not (@below_low <= rank < @up_to_high) { panic("the histograms missed the middle") }

  place = rank - @up_to_low
  if place < 0 { return @low }
  if place >= @inside.size { return @high }

  sorted.select_nth(edit @inside, place, (a, b) => a < b)
  @inside[place]
}
