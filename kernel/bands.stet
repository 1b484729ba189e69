// Counts log probabilities in narrow bands, which gives their ranks without sorting them.

part proofs/bands

// Each doubling of 1 - ln(p) is divided into 2^7 bands.
pub const band_bits = 7

// A log probability that isn't missing.
pub type LogP = F64 where it <= 0.0

// The log probabilities in a narrow range. Counting those in the other bands gives their ranks.
pub data Band { count: Int = 0, smallest: F64 = 0.0, largest: F64 = -F64.infinity() }

pub inline fn Band.merge(edit self, other: Band) {
  @count += other.count
  @smallest = if other.smallest < @smallest { other.smallest } else { @smallest }
  @largest = if other.largest > @largest { other.largest } else { @largest }
}

// Positive floats are in the same order as their bits, so the leading bits make a band's number.
pub inline fn band_of(log_p: F64) -> Int {
  claim if log_p <= 0.0 { result == band_number(log_p) }

  Int(((1.0 - log_p).bits() - 1.0.bits()) >> (52 - band_bits))
}

// The bands from p = 1 down, as far as the smallest probability so far.
pub data Bands { all: List<Band> = [] }

pub inline fn Bands.add(edit self, log_p: LogP) {
  claim if are_in_place(old @all) { is_merged(@all, old @all, lone_bands(log_p)) }

  at = band_of(log_p)
  if at >= @all.size { @all.grow_to(at + 1, Band {}) }
  @all[at].merge(Band { count: 1, smallest: log_p, largest: log_p })
}

pub fn Bands.merge(edit self, others: [Band]) {
  claim if are_in_place(old @all) { is_merged(@all, old @all, others) }

  @all.grow_to(others.size, Band {})
  for at, band in others {
    invariant @all.size == max(old @all.size, others.size)

    @all[at].merge(band)
  }
}

pub fn Bands.test_count(self) -> Size { @all.sum(band => band.count) }

// Each band has the number of these log probabilities that belong in it, and they all lie between
// its smallest and its largest. This doesn't say that those two are among them.
pub spec fn are_bands_of(bands: [Band], log_ps: [F64]) -> Bool {
  are_in_place(bands)
    and (every at, band in bands { band.count == count_in_band(log_ps, at) })
    and every log_p in log_ps { log_p.is_nan() or is_covered(bands, log_p) }
}

// A band's smallest and largest belong in that band, unless they're still an empty band's.
pub spec fn are_in_place(bands: [Band]) -> Bool {
  every at, band in bands {
    (band.smallest == 0.0 or is_in_band(band.smallest, at))
      and (band.largest == -F64.infinity() or is_in_band(band.largest, at))
  }
}

pub spec fn is_covered(bands: [Band], log_p: F64) -> Bool {
  at = band_number(log_p)
  log_p <= 0.0 and 0 <= at < bands.size and bands[at].smallest <= log_p <= bands[at].largest
}

pub spec fn count_in_band(log_ps: [F64], at: Int) -> Int {
  log_ps.count(log_p => is_in_band(log_p, at))
}

pub spec fn is_in_band(log_p: F64, at: Int) -> Bool { log_p <= 0.0 and band_number(log_p) == at }

// The proofs only need to know that a smaller value is never in an earlier band.
pub spec fn band_number(log_p: F64) -> Int {
  opaque

  claim result >= 0

  if log_p <= 0.0 {
    ((1.0 - log_p).bits() - 1.0.bits()) / (1 << (52 - band_bits))
  } else {
    0
  }
}

pub spec fn is_merged(merged: [Band], a: [Band], b: [Band]) -> Bool {
  merged.size == max(a.size, b.size)
    and every at, band in merged { is_sum(band, band_at(a, at), band_at(b, at)) }
}

spec fn is_sum(sum: Band, a: Band, b: Band) -> Bool {
  sum.count == a.count + b.count
    and identical(sum.smallest, if b.smallest < a.smallest { b.smallest } else { a.smallest })
    and identical(sum.largest, if b.largest > a.largest { b.largest } else { a.largest })
}

spec fn band_at(bands: [Band], at: Int) -> Band {
  if 0 <= at < bands.size { bands[at] } else { Band {} }
}

// The bands of just one log probability.
pub spec fn lone_bands(log_p: F64) -> [Band] {
  range_list(0, band_number(log_p) + 1).map(at => {
    if at == band_number(log_p) {
      Band { count: 1, smallest: log_p, largest: log_p }
    } else {
      Band {}
    }
  })
}
