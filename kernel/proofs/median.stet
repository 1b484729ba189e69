// Why counting the scores on each side of a value tells its rank.

part of median

spec fn count_present(scores: [F64]) -> Int { scores.count(score => not score.is_nan()) }

spec fn count_refused(scores: [F64], statistic: Statistic) -> Int {
  scores.count(score => is_refused(score, statistic))
}

spec fn count_below(scores: [F64], size: F64) -> Int { scores.count(score => score.abs() < size) }

spec fn count_up_to(scores: [F64], size: F64) -> Int { scores.count(score => score.abs() <= size) }

spec fn sizes_between(scores: [F64], low: F64, high: F64) -> [F64] {
  scores.map(score => score.abs()).filter(size => low < size < high)
}

spec fn Census.is_of(self, scores: [F64], statistic: Statistic, low: F64, high: F64) -> Bool {
  identical(@low, low)
    and identical(@high, high)
    and @tests == count_present(scores)
    and @refused == count_refused(scores, statistic)
    and @below_low == count_below(scores, low)
    and @up_to_low == count_up_to(scores, low)
    and @up_to_high == count_up_to(scores, high)
    and identical(@inside, sizes_between(scores, low, high))
}

// The size is at one of the window's ends, or inside it, and the counts put it at this rank.
spec fn Census.has_at_rank(self, size: F64, rank: Int) -> Bool {
  place = rank - @up_to_low
  @low <= @high
    and @below_low <= rank < @up_to_high
    and if place < 0 {
      identical(size, @low)
    } else if place >= @inside.size {
      identical(size, @high)
    } else {
      @inside.count(other => other < size) <= place < @inside.count(other => other <= size)
    }
}

proof fn counts_join(scores: [F64], from: Int, to: Int, statistic: Statistic, low: F64, high: F64) {
  require 0 <= from <= to <= scores.size

  spec (all, first, second) = (scores[..to], scores[..from], scores[from..to])
  claim count_present(all) == count_present(first) + count_present(second)
  claim count_refused(all, statistic)
    == count_refused(first, statistic) + count_refused(second, statistic)
  claim count_below(all, low) == count_below(first, low) + count_below(second, low)
  claim count_up_to(all, low) == count_up_to(first, low) + count_up_to(second, low)
  claim count_up_to(all, high) == count_up_to(first, high) + count_up_to(second, high)
  claim identical(
    sizes_between(all, low, high),
    sizes_between(first, low, high) + sizes_between(second, low, high),
  )

  prove identical(all, first + second)
}

proof fn none_between(row: [F64], from: Int, to: Int, low: F64, high: F64) {
  require 0 <= from <= to <= row.size
  require every k in from..to { not (low < row[k].abs() < high) }
  decreases to - from
  claim identical(sizes_between(row[..to], low, high), sizes_between(row[..from], low, high))

  if from < to { none_between(row, from, to - 1, low, high) }
}

proof fn census_tells_rank(
  census: Census,
  scores: [F64],
  statistic: Statistic,
  size: F64,
  rank: Int,
) {
  spec (low, high) = (census.low, census.high)

  require census.is_of(scores, statistic, low, high), census.has_at_rank(size, rank)
  require scores.size <= Size.max_items(), identical(low, low.abs()), identical(high, high.abs())

  claim 0 <= rank < sorted_sizes(scores).size and identical(size, sorted_sizes(scores)[rank])

  counts_inside(scores, low, high, size)
  counts_tell_rank(scores, size, rank)
}

proof fn counts_inside(scores: [F64], low: F64, high: F64, size: F64) {
  spec inside = sizes_between(scores, low, high)
  claim if low < size <= high {
    count_below(scores, size) == count_up_to(scores, low) + inside.count(other => other < size)
  }

  claim if low < size < high {
    count_up_to(scores, size) == count_up_to(scores, low) + inside.count(other => other <= size)
  }

  claim if inside.count(other => other < size) < inside.count(other => other <= size) {
    low < size < high
  }

  claim if low == high { count_up_to(scores, low) == count_up_to(scores, high) }
}

proof fn counts_tell_rank(scores: [F64], size: F64, rank: Int) {
  require count_below(scores, size) <= rank < count_up_to(scores, size), identical(size, size.abs())

  require scores.size <= Size.max_items()

  spec sizes = sorted_sizes(scores)
  claim 0 <= rank < sizes.size and identical(size, sizes[rank])

  prove identical(sizes, sizes_of(scores).sorted())
  prove is_permutation(sizes, sizes_of(scores))
  counts_of_sizes(scores, size)
  reordered_sizes(sizes, sizes_of(scores), size)
  rank_in_order(sizes, size, rank)
}

proof fn counts_of_sizes(scores: [F64], size: F64) {
  claim sizes_of(scores).count(other => other < size) == count_below(scores, size)
  claim sizes_of(scores).count(other => other <= size) == count_up_to(scores, size)
  claim every other in sizes_of(scores) { is_size(other) }
}

spec fn is_size(size: F64) -> Bool { size >= 0.0 and identical(size, size.abs()) }

proof fn reordered_sizes(a: [F64], b: [F64], size: F64) {
  require is_permutation(a, b), every other in b { is_size(other) }
  claim a.count(other => other < size) == b.count(other => other < size)
  claim a.count(other => other <= size) == b.count(other => other <= size)
  claim every other in a { is_size(other) }
}

proof fn rank_in_order(sizes: [F64], size: F64, rank: Int) {
  require every j in 0..sizes.size {
    every i in 0..=j { sizes[i] <= sizes[j] }
  }

  require sizes.count(other => other < size) <= rank < sizes.count(other => other <= size)
  claim 0 <= rank < sizes.size and sizes[rank] == size
}

pub proof fn same_tests_sort_alike(one: [F64], other: [F64], statistic: Statistic) {
  spec (a, b) = (one.filter(score => not score.is_nan()), other.filter(score => not score.is_nan()))

  require is_permutation(a, b), max(one.size, other.size) <= Size.max_items()

  claim identical(sorted_sizes(one), sorted_sizes(other))
  claim one.any(score => is_refused(score, statistic))
    == other.any(score => is_refused(score, statistic))

  prove every rank, size in sorted_sizes(one) { identical(size, sorted_sizes(other)[rank]) } by {
    rank_tells_counts(one, rank)
    missing_are_not_counted(one, size)
    missing_are_not_counted(other, size)
    counts_tell_rank(other, size, rank)
  }
}

proof fn missing_are_not_counted(scores: [F64], size: F64) {
  spec tests = scores.filter(score => not score.is_nan())
  claim count_below(tests, size) == count_below(scores, size)
  claim count_up_to(tests, size) == count_up_to(scores, size)
}

proof fn rank_tells_counts(scores: [F64], rank: Int) {
  require scores.size <= Size.max_items(), 0 <= rank < sorted_sizes(scores).size

  spec sizes = sorted_sizes(scores)
  spec size = sizes[rank]
  claim is_size(size) and count_below(scores, size) <= rank < count_up_to(scores, size)

  prove identical(sizes, sizes_of(scores).sorted())
  prove is_permutation(sizes, sizes_of(scores))
  counts_of_sizes(scores, size)
  reordered_sizes(sizes, sizes_of(scores), size)
  prove sizes[..rank + 1].count(other => other <= size) == rank + 1
  prove sizes[rank..].count(other => other < size) == 0
  count_join(sizes[..rank + 1], sizes[rank + 1..], other => other <= size)
  count_join(sizes[..rank], sizes[rank..], other => other < size)
}
