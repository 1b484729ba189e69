// Counts tests into their bands, a row at a time.
//
// A band needs its count, and its smallest and largest value. Once it has had many tests, those two
// are close to its edges, and a test that's plainly between them only has to be counted. A 32-bit
// estimate is enough to tell that. The sieve counts those tests, and holds back the few others, for
// its caller to add exactly.

part proofs/sieve

import masks
import ./bands {
  Band, LogP, are_bands_of, are_in_place, band_bits, band_number, band_of, is_in_band,
}
import ./rows { lanes }

// A test's level is about 2 * (1 - ln(p)), or NaN if it's missing. From 2 up, the high half of an
// F32's bits is 0x4000 plus the band's number, and the low half is the place in that band.
pub type Levels = [F32; lanes]

pub inline fn level_of(log_p: F64) -> F32 { 2.0 - 2.0 * F32(log_p) }

// The sieve always holds back a test that's given this level.
pub const unknown_level = F32.infinity()

const place_bits = 23 - band_bits
const places = 1 << place_bits

// How many places a level is above 2.
inline fn place_of(level: F32) -> Int {
  Int((if level > 2.0 { level } else { 2.0 }).bits()) - Int(F32(2).bits())
}

// How many places an estimate may be from the level that `level_of` gives.
pub type Doubt = Int where 0 <= it < places / 2

// This is all that the sieve needs of an estimate, to count its test in the right band.
pub inline fn is_close(estimate: F32, log_p: F64, doubt: Doubt) -> Bool {
  estimate == unknown_level or (place_of(estimate) - place_of(level_of(log_p))).abs() <= doubt
}

// Bands share a margin in groups. The last group stands for no bands, and its slots count the tests
// that are missing or held back. So tests are only sifted down to p = e^-13.
const group_size = 32
const groups = 16
const slot_count = groups * group_size
pub const sifted_bands = slot_count - group_size

type Slot = u16 where it < slot_count

// This is in the middle of the last slot.
const missing_level = F32.from_bits(F32(2).bits() - places / 2)

// Which tests are held back: those within their group's margin of a band's edge, and those from
// `top_level` up, which is itself an edge.
pub type Mesh {
  margins: [u16; groups],
  top_level: F32,
  seen: List<Band>,
  pub readonly hold_up_to: LogP,
  pub readonly doubt: Doubt,
}
  claim @seen.size <= min(sifted_bands, band_number(@hold_up_to)) and are_in_place(@seen)
  claim @top_level >= 2.0 and @top_level.bits() == F32(2).bits() + @seen.size * places
  claim @margins[groups - 1] == 0
  claim every at, band in @seen { @margins[at / group_size] >= margin_for(band, at, @doubt) }

// Lets a test through only if `seen` has values on both sides of it in its band, and it's plainly
// above `hold_up_to`.
pub fn Mesh.new(seen: [Band], hold_up_to: LogP, doubt: Doubt) -> Mesh {
  proved require are_in_place(seen)
  claim identical(result.hold_up_to, hold_up_to) and result.doubt == doubt

  top_band = min(min(seen.size, sifted_bands), band_of(hold_up_to))
  var margins = [u16(0); groups]
  for at, band in seen[..top_band] {
    edit margin = margins[at / group_size]
    margin = max(margin, u16(margin_for(band, at, doubt)))
  }

  top_level = F32.from_bits(F32(2).bits() + u32(top_band * places))
  Mesh { margins, top_level, seen: copy seen[..top_band], hold_up_to, doubt }
}

// How far from a band's edges an estimate can be, and still be of a new smallest or largest. Half
// a band holds back every test, and that's what an empty band gets.
inline fn margin_for(band: Band, at: Size, doubt: Doubt) -> Int {
  unseen_below = place_of(level_of(band.largest)) - at * places
  unseen_above = (at + 1) * places - 1 - place_of(level_of(band.smallest))
  (max(unseen_below, unseen_above) + doubt).clamp(0, places / 2)
}

// What the sieve does with a test. It skips those that are missing.
pub type Fate = counted(Int) | held | skipped

pub spec fn Mesh.fate(self, level: F32) -> Fate {
  opaque

  if level.is_nan() { return :skipped }

  place = min(place_of(level), @seen.size * places)
  gap = min(place % places, places - 1 - place % places)
  if gap <= @margins[place / places / group_size] { :held } else { :counted(place / places) }
}

// The tests after the last whole pair of rows are held back without being sifted.
pub spec fn Mesh.fates(self, levels: [F32]) -> [Fate] {
  opaque

  claim result.size == levels.size
  claim every i, fate in result {
    fate == if i < levels.size - levels.size % (2 * lanes) { @fate(levels[i]) } else { :held }
  }

  sifted = levels.size - levels.size % (2 * lanes)
  range_list(0, levels.size).map(i => if i < sifted { @fate(levels[i]) } else { :held })
}

// Returns a bit for each test that's held back, and the slot in which to count each test.
inline fn Mesh.divide(self, levels: Levels) -> (u32, [Slot; lanes]) {
  claim every k in 0..lanes { has_bit(result.0, k) == (@fate(levels[k]) is :held) }
  claim every k in 0..lanes { is_slot_for(result.1[k], @fate(levels[k])) }

  var slots = [u16(0); lanes], gaps = [u16(0); lanes], margins = [u16(0); lanes]
  for k in 0..lanes {
    bits = @bits_of(levels[k])
    slots[k] = slot_of(bits)
    gaps[k] = gap_of(bits)
  }

  for k in 0..lanes { margins[k] = @margins[Int(slots[k] / group_size % groups)] }

  marks = masks.bitmask_x32(k => gaps[k] <= margins[k])
  var counted = spare_slots
  for k in 0..lanes {
    is_counted = (gaps[k] > margins[k]) & (slots[k] < sifted_bands)
    counted[k] = (if is_counted { slots[k] } else { spare_slots[k] }) % slot_count
  }

  prove every k in 0..lanes {
    has_bit(marks, k) == (@fate(levels[k]) is :held) and is_slot_for(counted[k], @fate(levels[k]))
  } by {
    bits_give_fate(self, levels[k])
  }

  (marks, counted)
}

inline fn Mesh.bits_of(self, level: F32) -> u32 {
  // An estimate may fall below 2. That's an edge, so raising it holds its test back.
  raised = if level < 2.0 { 2.0 } else { level }
  present = if raised > missing_level { raised } else { missing_level }
  (if present < @top_level { present } else { @top_level }).bits()
}

inline fn slot_of(bits: u32) -> u16 { u16(bits >> place_bits) % slot_count }

// How many places are between a level and the nearer edge of its band.
inline fn gap_of(bits: u32) -> u16 { min(u16.wrap(bits), ~u16.wrap(bits)) }

spec fn is_slot_for(slot: Int, fate: Fate) -> Bool {
  if fate is :counted(at) { slot == at } else { slot >= sifted_bands }
}

// A block's tests stay in the fastest cache until those that were held back have been added.
pub const block_size = 2048
const block_rows = block_size / lanes

// A row is counted this many rows after it's sifted, so that counting needn't wait for the vectors.
const delay = 4

pub type Sieve {
  counts: [Int; slot_count] = [0; slot_count],
  waiting: [[Slot; lanes]; delay] = [spare_slots; delay],

  // A bit for each test of the block that was held back.
  marks: [u32; block_rows] = [0; block_rows],
  pub readonly held: [u16; block_size + listed_at_once] = [0; block_size + listed_at_once],

  // The fate of every test that it will be given, where this block starts, and its rows so far.
  pub readonly fates: ProofOnly<List<Fate>>,
  pub readonly start: ProofOnly<Int> = proof_only(0),
  pub readonly rows: ProofOnly<Int> = proof_only(0),
}
  claim 0 <= @start and 0 <= @rows <= block_rows
  claim @start + @rows * lanes <= @fates.size <= Int.max_value()
  claim every at in 0..sifted_bands {
    @counts[at] + count_waiting(@waiting, at) == count_counted(@fates[..@start + @rows * lanes], at)
  }
  claim every i in 0..@rows * lanes {
    has_bit(@marks[i / lanes], i % lanes) == (@fates[@start + i] is :held)
  }

// Each lane has its own, since adding to one count again and again is slow.
const spare_slots: [Slot; lanes] = make_spare_slots()

fn make_spare_slots() -> [Slot; lanes] {
  var slots: [Slot; lanes] = [0; lanes]
  for k in 0..lanes { slots[k] = u16(sifted_bands + k) }
  slots
}

pub fn Sieve.new(take fates: ProofOnly<List<Fate>>) -> Sieve {
  proved require fates.size <= Int.max_value()
  claim result.fates == fates and result.start == 0 and result.rows == 0

  Sieve { fates }
}

// Counts or holds back each test in the next row of a block.
pub inline fn Sieve.sift(edit self, row: Int, levels: Levels, mesh: Mesh) {
  require 0 <= row < block_rows
  proved require row == @rows and @start + (row + 1) * lanes <= @fates.size
  proved require every k in 0..lanes { mesh.fate(levels[k]) == @fates[@start + row * lanes + k] }
  claim @fates == old @fates and @start == old @start and @rows == row + 1

  spec (counts, waiting, next) = (@counts, @waiting, @start + row * lanes)
  count_slots(edit @counts, @waiting[row % delay])
  (marks, slots) = mesh.divide(levels)
  @marks[row] = marks
  @waiting[row % delay] = slots
  @rows = proof_only(row + 1)

  prove every at in 0..sifted_bands {
    @counts[at] + count_waiting(@waiting, at) == count_counted(@fates[..next + lanes], at)
  } by {
    slots_count_fates(slots, @fates, next, lanes, at)
  }
}

// This reads eight slots before it writes any count. Some systems turn off speculative store
// bypass, and then each read would wait for the write before it, which more than doubles a survey's
// time.
inline fn count_slots(edit counts: [Int; slot_count], row: [Slot; lanes]) {
  claim every at in 0..slot_count { counts[at] == (old counts)[at] + count_slot(row, at) }

  for group in 0..lanes / 8 {
    invariant every at in 0..slot_count {
      counts[at] == (old counts)[at] + count_slot(row[..8 * group], at)
    }

    slots = row[8 * group..8 * group + 8]
    (a, b, c, d) = (slots[0], slots[1], slots[2], slots[3])
    (e, f, g, h) = (slots[4], slots[5], slots[6], slots[7])
    counts[Int(a)] += 1
    counts[Int(b)] += 1
    counts[Int(c)] += 1
    counts[Int(d)] += 1
    counts[Int(e)] += 1
    counts[Int(f)] += 1
    counts[Int(g)] += 1
    counts[Int(h)] += 1
    prove every at in 0..slot_count {
      counts[at] == (old counts)[at] + count_slot(row[..8 * group + 8], at)
    } by {
      eight_more_slots(row, 8 * group, at)
    }
  }
}

// Two rows seldom hold back more than this.
const listed_at_once = 4

// Ends a block whose whole pairs of rows have been sifted. Puts in `held` the positions in it of
// the tests that were held back, and of any after its last whole pair, in order. Returns how many
// there are.
pub inline fn Sieve.end_block(edit self, size: Size) -> Size {
  require size <= block_size
  proved require @rows == rows_in(size) and @start + size <= @fates.size
  proved require every i in @rows * lanes..size { @fates[@start + i] is :held }
  claim @fates == old @fates and @start == old @start + size and @rows == 0
  claim result <= size and lists_held(@held[..result], @fates[old @start..], size)

  spec fates = @fates[@start..]
  var count: Size = 0
  for pair in 0..size / (2 * lanes) {
    marks = u64(@marks[2 * pair]) | (u64(@marks[2 * pair + 1]) << lanes)

    count = list_marks(edit @held, count, marks, 2 * lanes * pair, proof_only(fates))
  }

  for at in size - size % (2 * lanes)..size {
    invariant count <= at and lists_held(@held[..count], fates, at)

    @held[count] = u16(at)
    count += 1
  }

  prove every at in 0..sifted_bands {
    count_counted(@fates[..@start + size], at)
      == count_counted(@fates[..@start + @rows * lanes], at)
  }

  @start = proof_only(@start + size)
  @rows = proof_only(0)
  count
}

// Lists the position of each mark after the `count` that are there, and returns the new count.
inline fn list_marks(
  edit held: [u16; block_size + listed_at_once],
  count: Size,
  marks: u64,
  first: Size,
  fates: ProofOnly<List<Fate>>,
) -> Size {
  require count <= first <= block_size - 64
  proved require first + 64 <= fates.size and lists_held(held[..count], fates, first)
  proved require every k in 0..64 { has_bit(marks, k) == (fates[first + k] is :held) }
  claim result <= first + 64 and lists_held(held[..result], fates, first + 64)

  end = count + marks.count_ones()
  var left = marks, at = count
  spec var from = 0

  // Listing a fixed number avoids a branch that can't be predicted. The extras are overwritten.
  loop {
    invariant are_marks_left(left, fates, first, from)
      and lists_held(held[..at], fates, first + from)
    decreases held.size - at

    for k in 0..listed_at_once {
      invariant min(at + k, end) + left.count_ones() == end
      invariant are_marks_left(left, fates, first, from)

      spec (before, was_left) = (held[..min(at + k, end)], left)
      bit = masks.first_set_bit(left)
      held[at + k] = u16(first + bit)
      left = masks.clear_first_set_bit(left)
      proof {
        one_bit_fewer(was_left)
        if bit < 64 {
          one_more_held(held[..at + k + 1], before, fates, first + from, first + bit)
        }
      }

      spec from = if bit < 64 { bit + 1 } else { from }
    }

    proof one_bit_fewer(left)
    if left == 0 { break }
    at += listed_at_once
  }

  proof no_more_held(held[..end], fates, first + from, first + 64)
  end
}

// These are the positions, in order, of the tests before `end` that are held back.
pub spec fn lists_held(positions: [Int], fates: [Fate], end: Int) -> Bool {
  0 <= end <= fates.size
    and (every at in positions { 0 <= at < end and fates[at] is :held })
    and (every at in 0..end {
      if fates[at] is :held { positions.has(at) }
    })
    and every j in 0..positions.size {
      every i in 0..j { positions[i] < positions[j] }
    }
}

// How many rows of a block to sift. It's an even number, since `end_block` reads them in pairs.
pub inline fn rows_in(size: Size) -> Size { size / (2 * lanes) * 2 }

// Returns the bands of the tests that were let through, which lie between the mesh's extremes.
pub fn Sieve.finish(self, mesh: Mesh) -> List<Band> {
  proved require @start == @fates.size
  claim mesh.has_counted(result, @fates)

  var counts = @counts
  for row in 0..delay { count_slots(edit counts, @waiting[row]) }

  List.filled_by(mesh.seen.size, at => Band { ..mesh.seen[at], count: counts[at] })
}

pub spec fn Mesh.has_counted(self, bands: [Band], fates: [Fate]) -> Bool {
  bands.size == @seen.size and every at, band in bands {
    band.count == count_counted(fates, at)
      and identical(band.smallest, @seen[at].smallest)
      and identical(band.largest, @seen[at].largest)
  }
}

// The value that a test is counted as. That's its own, unless its estimate is too far off, and
// then it's one of those that are in the band where it's counted.
pub spec fn Mesh.counted_as(self, log_p: F64, level: F32) -> F64 {
  opaque

  :counted(at) = @fate(level) else return log_p
  band = @seen.get(at) else return log_p
  if band.smallest <= log_p <= band.largest { log_p } else { band.largest }
}
