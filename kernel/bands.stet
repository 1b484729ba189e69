// Counts log probabilities in narrow bands, which gives their ranks without sorting them.

// Each doubling of 1 - ln(p) is divided into 2^7 bands.
pub const band_bits = 7

// The log probabilities in a narrow range. Counting those in the other bands gives their ranks.
pub data Band { count: Int = 0, smallest: F64 = 0.0, largest: F64 = -F64.infinity() }

pub inline fn Band.merge(edit self, other: Band) {
  @count += other.count
  @smallest = if other.smallest < @smallest { other.smallest } else { @smallest }
  @largest = if other.largest > @largest { other.largest } else { @largest }
}

// Positive floats are in the same order as their bits, so the leading bits make a band's number,
// and the next ones say where in that band a value is.
pub inline fn position_of(log_p: F64) -> u64 { (1.0 - log_p).bits() - 1.0.bits() }

pub inline fn band_of(log_p: F64) -> Int { Int(position_of(log_p) >> (52 - band_bits)) }

// The bands from p = 1 down, as far as the smallest probability so far.
pub data Bands { all: List<Band> = [] }

// The log probability mustn't be missing, or above 0.
pub inline fn Bands.add(edit self, log_p: F64) {
  at = band_of(log_p)
  if at >= @all.size { @all.grow_to(at + 1, Band {}) }
  @all[at].merge(Band { count: 1, smallest: log_p, largest: log_p })
}

pub fn Bands.merge(edit self, others: [Band]) {
  @all.grow_to(others.size, Band {})
  for at, band in others { @all[at].merge(band) }
}

pub fn Bands.test_count(self) -> Size { @all.sum(band => band.count) }
