// Counts tests into their bands, a row at a time.
//
// A band needs its count, and its smallest and largest value. Once it has had many tests, those two
// are close to its edges, and a test that's plainly between them only has to be counted. A 32-bit
// estimate is enough to tell that. The sieve counts those tests, and holds back the few others, for
// its caller to add exactly.
import masks
import ./bands { Band, LogP, band_bits, band_of }
import ./rows { lanes }

// A test's level is about 2 * (1 - ln(p)), or NaN if it's missing. From 2 up, the high half of an
// F32's bits is 0x4000 plus the band's number, and the low half is the place in that band.
pub type Levels = [F32; lanes]

pub inline fn level_of(log_p: F64) -> F32 { 2.0 - 2.0 * F32(log_p) }

// The sieve always holds back a test that's given this level.
pub const unknown_level = F32.infinity()

const place_bits = 23 - band_bits
const places = 1 << place_bits

// How many places a level is above 2.
inline fn place_of(level: F32) -> Int {
  Int((if level > 2.0 { level } else { 2.0 }).bits()) - Int(F32(2).bits())
}

// How many places an estimate may be from the level that `level_of` gives.
pub type Doubt = Int where 0 <= it < places / 2

// This is all that the sieve needs of an estimate, to count its test in the right band.
pub inline fn is_close(estimate: F32, log_p: F64, doubt: Doubt) -> Bool {
  estimate == unknown_level or (place_of(estimate) - place_of(level_of(log_p))).abs() <= doubt
}

// Bands share a margin in groups. The last group stands for no bands, and its slots count the tests
// that are missing or held back. So tests are only sifted down to p = e^-13.
const group_size = 32
const groups = 16
const slot_count = groups * group_size
pub const sifted_bands = slot_count - group_size

type Slot = u16 where it < slot_count

// This is in the middle of the last slot.
const missing_level = F32.from_bits(F32(2).bits() - places / 2)

// Which tests are held back: those within their group's margin of a band's edge, and those from
// `top_level` up, which is itself an edge.
pub type Mesh { margins: [u16; groups], top_level: F32, seen: List<Band> }

// Lets a test through only if `seen` has values on both sides of it in its band, and it's plainly
// above `hold_up_to`.
pub fn Mesh.new(seen: [Band], hold_up_to: LogP, doubt: Doubt) -> Mesh {
  top_band = min(min(seen.size, sifted_bands), band_of(hold_up_to))
  var margins = [u16(0); groups]
  for at, band in seen[..top_band] {
    edit margin = margins[at / group_size]
    margin = max(margin, u16(margin_for(band, at, doubt)))
  }

  top_level = F32.from_bits(F32(2).bits() + u32(top_band * places))
  Mesh { margins, top_level, seen: copy seen[..top_band] }
}

// How far from a band's edges an estimate can be, and still be of a new smallest or largest. Half
// a band holds back every test, and that's what an empty band gets.
inline fn margin_for(band: Band, at: Size, doubt: Doubt) -> Int {
  unseen_below = place_of(level_of(band.largest)) - at * places
  unseen_above = (at + 1) * places - 1 - place_of(level_of(band.smallest))
  (max(unseen_below, unseen_above) + doubt).clamp(0, places / 2)
}

// A block's tests stay in the fastest cache until those that were held back have been added.
pub const block_size = 2048
const block_rows = block_size / lanes

// A row is counted this many rows after it's sifted, so that counting needn't wait for the vectors.
const delay = 4

pub type Sieve {
  counts: [Int; slot_count] = [0; slot_count],
  waiting: [[Slot; lanes]; delay] = [spare_slots; delay],

  // A bit for each test of the block that was held back.
  marks: [u32; block_rows] = [0; block_rows],
  held: [u16; block_size + listed_at_once] = [0; block_size + listed_at_once],
}

// Each lane has its own, since adding to one count again and again is slow.
const spare_slots: [Slot; lanes] = make_spare_slots()

fn make_spare_slots() -> [Slot; lanes] {
  var slots: [Slot; lanes] = [0; lanes]
  for k in 0..lanes { slots[k] = u16(sifted_bands + k) }
  slots
}

pub fn Sieve.new() -> Sieve { Sieve {} }

// Counts or holds back each test in one row of a block.
pub inline fn Sieve.sift(edit self, row: Int, levels: Levels, mesh: Mesh) {
  require 0 <= row < block_rows

  @count_waiting(row % delay)

  var slots = [u16(0); lanes], gaps = [u16(0); lanes], margins = [u16(0); lanes]
  for k in 0..lanes {
    // An estimate may fall below 2. That's an edge, so raising it holds its test back.
    raised = if levels[k] < 2.0 { 2.0 } else { levels[k] }
    present = if raised > missing_level { raised } else { missing_level }
    bits = (if present < mesh.top_level { present } else { mesh.top_level }).bits()
    slots[k] = u16(bits >> place_bits) % slot_count
    gaps[k] = min(u16.wrap(bits), ~u16.wrap(bits))
  }

  for k in 0..lanes {
    margins[k] = mesh.margins[Int(slots[k] / group_size % groups)]
  }

  @marks[row] = masks.bitmask_x32(k => gaps[k] <= margins[k])
  for k in 0..lanes {
    is_counted = (gaps[k] > margins[k]) & (slots[k] < sifted_bands)
    @waiting[row % delay][k] = (if is_counted { slots[k] } else { spare_slots[k] }) % slot_count
  }
}

// This reads eight slots before it writes any count. Some systems turn off speculative store
// bypass, and then each read would wait for the write before it, which more than doubles a survey's
// time.
inline fn Sieve.count_waiting(edit self, row: Int) {
  require 0 <= row < delay

  for k in 0..lanes by 8 {
    slots = @waiting[row][k..k + 8]
    (a, b, c, d) = (slots[0], slots[1], slots[2], slots[3])
    (e, f, g, h) = (slots[4], slots[5], slots[6], slots[7])
    @counts[Int(a)] += 1
    @counts[Int(b)] += 1
    @counts[Int(c)] += 1
    @counts[Int(d)] += 1
    @counts[Int(e)] += 1
    @counts[Int(f)] += 1
    @counts[Int(g)] += 1
    @counts[Int(h)] += 1
  }
}

// Two rows seldom hold back more than this.
const listed_at_once = 4

// Ends a block whose whole rows have been sifted. Returns the positions in it of the tests that
// were held back, and of any after its last whole row, in order.
pub inline fn Sieve.held_back(edit self, size: Size) -> edit [u16] {
  require size <= block_size

  var count: Size = 0
  for pair in 0..size / (2 * lanes) {
    var marks = u64(@marks[2 * pair]) | (u64(@marks[2 * pair + 1]) << lanes)
    end = count + marks.count_ones()

    // Listing a fixed number avoids a branch that can't be predicted. The extras are overwritten.
    loop {
      edit listed = @held[count..count + listed_at_once]
      for k in 0..listed_at_once {
        listed[k] = u16(2 * lanes * pair + masks.first_set_bit(marks))
        marks = masks.clear_first_set_bit(marks)
      }

      if marks == 0 { break }
      count += listed_at_once
    }

    count = end
  }

  for at in size - size % (2 * lanes)..size {
    @held[count] = u16(at)
    count += 1
  }

  @held[..count]
}

// How many rows of a block to sift. It's an even number, since `held_back` reads them in pairs.
pub inline fn rows_in(size: Size) -> Size { size / (2 * lanes) * 2 }

// Returns the bands of the tests that were let through, which lie between the mesh's extremes.
pub fn Sieve.finish(edit self, mesh: Mesh) -> List<Band> {
  for row in 0..delay { @count_waiting(row) }
  List.filled_by(mesh.seen.size, at => Band { ..mesh.seen[at], count: @counts[at] })
}
