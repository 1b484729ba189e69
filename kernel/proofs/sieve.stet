// Lemmas about the sieve: why a test that it lets through is counted in the right band, and why its
// lists and counts leave nothing out.

part of sieve

// A level that's close puts a test that's let through between its band's extremes.
pub proof fn counted_is_inside(mesh: Mesh, log_p: F64, level: F32) {
  require level.is_nan() == log_p.is_nan()

  spec value = mesh.counted_as(log_p, level)
  claim (mesh.fate(level) is :skipped) == log_p.is_nan()
  claim if mesh.fate(level) is :counted(_) {
    mesh.hold_up_to < value <= 0.0
  } else {
    identical(value, log_p)
  }

  claim if is_close(level, log_p, mesh.doubt) { identical(value, log_p) }
  claim if level == unknown_level { mesh.fate(level) is :held }

  if mesh.fate(level) is :counted(at) {
    counted_in_its_band(mesh, log_p, level)
    places_are_ordered(log_p, mesh.seen[at].smallest)
    places_are_ordered(mesh.seen[at].largest, log_p)
  }
}

proof fn counted_is_between(mesh: Mesh, level: F32) {
  claim if mesh.fate(level) is :counted(at) {
    0 <= at < mesh.seen.size
      and level != unknown_level
      and place_of(level_of(mesh.seen[at].largest)) + mesh.doubt < place_of(level)
      and place_of(level) < place_of(level_of(mesh.seen[at].smallest)) - mesh.doubt
  }
}

proof fn counted_in_its_band(mesh: Mesh, log_p: F64, level: F32) {
  spec value = mesh.counted_as(log_p, level)
  claim if mesh.fate(level) is :counted(at) {
    0 <= at < mesh.seen.size
      and is_in_band(value, at)
      and mesh.seen[at].smallest <= value <= mesh.seen[at].largest
  }

  counted_is_between(mesh, level)
  if mesh.fate(level) is :counted(at) {
    band = mesh.seen[at]
    places_are_ordered(band.largest, band.smallest)
    prove is_in_band(band.smallest, at) and is_in_band(band.largest, at)
  }
}

proof fn places_are_ordered(a: F64, b: F64) {
  claim if a <= b { place_of(level_of(a)) >= place_of(level_of(b)) }

  prove if a <= b { level_of(a) >= level_of(b) }
}

// The vector loops' bits give the fate that `Mesh.fate` describes.
proof fn bits_give_fate(mesh: Mesh, level: F32) {
  spec bits = mesh.bits_of(level)
  spec is_held = gap_of(bits) <= mesh.margins[slot_of(bits) / group_size % groups]
  claim is_held == (mesh.fate(level) is :held)
  claim is_held or is_slot_for(slot_of(bits), mesh.fate(level))
  claim if mesh.fate(level) is :counted(at) { 0 <= at < sifted_bands }
}

// What the sieve has counted are the bands of the tests that it let through.
pub proof fn counted_are_bands(
  mesh: Mesh,
  counted: [Band],
  log_ps: [F64],
  levels: [F32],
  fates: [Fate],
  passed: [F64],
) {
  require levels.size == log_ps.size, fates.size == log_ps.size, passed.size == log_ps.size
  require mesh.has_counted(counted, fates)
  require every i, fate in fates { fate == mesh.fate(levels[i]) or fate is :held }
  require every i, value in passed {
    if fates[i] is :counted(_) {
      identical(value, mesh.counted_as(log_ps[i], levels[i]))
    } else {
      value.is_nan()
    }
  }

  claim are_bands_of(counted, passed)

  prove every i, value in passed {
    if fates[i] is :counted(at) { is_in_band(value, at) and bands.is_covered(counted, value) }
  } by {
    counted_in_its_band(mesh, log_ps[i], levels[i])
  }
}

spec fn count_counted(fates: [Fate], at: Int) -> Int {
  fates.count(fate => fate is :counted(b) and b == at)
}

spec fn count_slot(slots: [Int], at: Int) -> Int { slots.count(slot => slot == at) }

spec fn count_waiting(waiting: [[Slot; lanes]; delay], at: Int) -> Int {
  count_slot(waiting[0], at)
    + count_slot(waiting[1], at)
    + count_slot(waiting[2], at)
    + count_slot(waiting[3], at)
}

proof fn slots_count_fates(slots: [Int], fates: [Fate], first: Int, n: Int, at: Int) {
  require 0 <= first, 0 <= n <= slots.size, first + n <= fates.size, at < sifted_bands
  require every k in 0..n { is_slot_for(slots[k], fates[first + k]) }
  decreases n
  claim count_counted(fates[..first + n], at)
    == count_counted(fates[..first], at) + count_slot(slots[..n], at)

  if n > 0 { slots_count_fates(slots, fates, first, n - 1, at) }
}

proof fn eight_more_slots(slots: [Int], n: Int, at: Int) {
  require 0 <= n <= slots.size - 8
  claim count_slot(slots[..n + 8], at)
    == count_slot(slots[..n], at)
      + Int(slots[n] == at)
      + Int(slots[n + 1] == at)
      + Int(slots[n + 2] == at)
      + Int(slots[n + 3] == at)
      + Int(slots[n + 4] == at)
      + Int(slots[n + 5] == at)
      + Int(slots[n + 6] == at)
      + Int(slots[n + 7] == at)

  prove every k in n..n + 8 {
    count_slot(slots[..k + 1], at) == count_slot(slots[..k], at) + Int(slots[k] == at)
  }
}

// The marks that are left are those of the tests from `first + from` on that are held back.
spec fn are_marks_left(marks: u64, fates: [Fate], first: Int, from: Int) -> Bool {
  0 <= from <= 64 and 0 <= first <= fates.size - 64 and every k in 0..64 {
    has_bit(marks, k) == (k >= from and fates[first + k] is :held)
  }
}

pub proof fn one_more_held(positions: [Int], before: [Int], fates: [Fate], end: Int, at: Int) {
  require lists_held(before, fates, end), end <= at < fates.size, fates[at] is :held
  require every i in end..at { fates[i] is not :held }
  require positions == before + [at]
  claim lists_held(positions, fates, at + 1)
}

pub proof fn no_more_held(positions: [Int], fates: [Fate], end: Int, new_end: Int) {
  require lists_held(positions, fates, end), end <= new_end <= fates.size
  require every i in end..new_end { fates[i] is not :held }
  claim lists_held(positions, fates, new_end)
}

proof fn one_bit_fewer(marks: u64) {
  claim (marks.count_ones() == 0) == (marks == 0)
  claim marks == 0 or masks.clear_first_set_bit(marks).count_ones() == marks.count_ones() - 1
}
