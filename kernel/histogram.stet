// Narrows down where the middle of the scores' absolute values is.
//
// Floats from 0 up are in the same order as their bits, which serve as keys here. Each pass counts
// the scores into equal ranges of keys, and the next pass divides the range that has the middle.

import parallel
import ./rows { lanes, read_row }

type Key = Int where it >= 0

// A missing score's key is above infinity's.
inline fn key_of(score: F64) -> Int { Int.wrap(score.abs().bits()) }

const infinite_key: Key = 0x7ff0_0000_0000_0000

const bin_bits = 12
const bin_count = 1 << bin_bits

// The slots count the scores below the bins, in each bin, above the bins, and missing. Outside the
// bins each lane has its own, since adding to one count again and again is slow.
const first_bin = lanes
const first_above = first_bin + bin_count
const first_missing = first_above + lanes
const slot_count = first_missing + lanes

// The bins begin at `origin`, and each is 2^shift keys wide.
type Grid { origin: Key, shift: Int where 0 <= it < 64 - bin_bits }

// From 2^-8 to 2^8, which has the middle of any real study. No bin gets 1% of chance's scores.
const first_grid = Grid { origin: Int((1.0 / 256.0).bits()), shift: 56 - bin_bits }

// The keys from `low` to `high`, which the scores of ranks `from` up to `to` have.
type Window { low: Key, high: Key, from: Int, to: Int }

fn Window.is_narrow(self, list_size: Size) -> Bool {
  @low == @high or @to - @from <= list_size / 32
}

// A list this short is gathered whole, which is quicker than a histogram.
const short_size = 4096

// Returns two values that the middle two scores are at or between. At most a sixteenth of a long
// list is strictly between them.
pub fn window_around_middle(scores: [F64]) -> (F64, F64) {
  claim identical(result, (result.0.abs(), result.1.abs()))

  if scores.size <= short_size { return (0.0, F64.infinity()) }

  counts = first_grid.count(scores)
  tests = counts[..first_missing].sum()
  if tests == 0 { return (0.0, F64.infinity()) }

  lower = narrow(scores, first_grid.window(counts, (tests - 1) / 2), (tests - 1) / 2)
  upper = if tests / 2 < lower.to {
    lower
  } else {
    narrow(scores, first_grid.window(counts, tests / 2), tests / 2)
  }

  (F64.from_bits(u64(lower.low)), F64.from_bits(u64(upper.high)))
}

// Narrows a window around a rank until it has few scores, or just one value. Each pass of the loop
// settles `bin_bits` more bits of the key, so there are at most six.
fn narrow(scores: [F64], start: Window, rank: Int) -> Window {
  if start.is_narrow(scores.size) { return start }

  // A crowded window usually has one value that's tied, and trying that saves several passes.
  first = parallel.find_where(scores, score => start.low <= key_of(score) <= start.high)
    else panic("a crowded window has a score")
  at_first = Grid { origin: key_of(scores[first]), shift: 0 }
  guess = at_first.window(at_first.count(scores), rank)
  if guess.is_narrow(scores.size) { return guess }

  var window = start
  for _ in 0..64.ceil_div(bin_bits) {
    if window.is_narrow(scores.size) { break }

    shift = max(u64(window.high - window.low).bit_width() - bin_bits, 0)
    grid = Grid { origin: window.low, shift }
    window = grid.window(grid.count(scores), rank)
  }

  window
}

// The bin that has this rank, or else all the keys on that side of the bins.
fn Grid.window(self, counts: [Int], rank: Int) -> Window {
  var from = counts[..first_bin].sum()
  if rank < from {
    return Window { low: 0, high: @origin - 1, from: 0, to: from }
  }

  var low = @origin
  for count in counts[first_bin..first_above] {
    high = min(low + (1 << @shift) - 1, infinite_key)
    if rank < from + count { return Window { low, high, from, to: from + count } }
    (low, from) = (high + 1, from + count)
  }

  Window { low, high: infinite_key, from, to: counts[..first_missing].sum() }
}

// How many scores a thread takes at a time. The least is more than `piece_size` in log_p.stet
// allows, since each part has over 4,000 counts of its own to clear and then add up.
pub fn part_size(size: Size) -> Size { max(65_536, size.ceil_div(16)) }

fn Grid.count(self, scores: [F64]) -> List<Int> {
  parts = scores.chunks(part_size(scores.size)).list()
  var totals = List.filled(slot_count, 0)
  for counts in parallel.map(parts, part => @count_part(part)) {
    for slot, count in counts { totals[slot] += count }
  }

  totals
}

simd fn Grid.count_part(self, scores: [F64]) -> List<Int> {
  var counts = List.filled(slot_count, 0)
  var at: Size = 0
  while at + lanes <= scores.size {
    row = read_row(scores, at)
    var slots = [0; lanes]
    for k in 0..lanes { slots[k] = @slot_of(row[k], k) }
    for slot in slots { counts[slot] += 1 }
    at += lanes
  }

  for score in scores[at..] { counts[@slot_of(score, 0)] += 1 }
  counts
}

inline fn Grid.slot_of(self, score: F64, lane: Int) -> Int {
  bin = (key_of(score) -% @origin) >> @shift
  is_present = not score.is_nan()
  outside = if not is_present { first_missing } else if bin < 0 { 0 } else { first_above }
  if is_present & (bin >= 0) & (bin < bin_count) { first_bin + bin } else { outside + lane }
}
