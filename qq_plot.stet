// The data for a Q-Q plot, which sets each probability against the one that chance alone would
// give.

part of tails

// Both coordinates are -log10 of a probability, as such plots are drawn. With nothing to discover
// and a sound model, they're about equal.
pub data QqPoint {
  // The smallest probability has rank 1.
  rank: Int,

  // From rank / (the number of tests + 1).
  expected: F64,
  observed: F64,
}

// Returns exact points of the plot, from rank 1 to the last, but not millions of them. Where ranks
// are skipped between two points, 1 - ln(p) differs by under 1% between the two, so a line through
// the points shows all that there is to see. It takes linear time, since it doesn't sort.
pub fn qq_plot(log_ps: [F64]) -> List<QqPoint> fails NotLogProbability {
  (test_count, _) = count_tests(log_ps, 0.0)
  bands = parallel.fold(
    log_ps.size,
    band_tables,
    Bands {},
    (edit bands, i) => bands.add(log_ps[i]),
    (edit bands, take others) => bands.merge(others),
  )

  var points = List<QqPoint>(), ranked = 0
  for _, band in reverse bands.all {
    if band.count >= 1 { points.push(qq_point(ranked + 1, test_count, band.smallest)) }
    ranked += band.count
    if band.count >= 2 { points.push(qq_point(ranked, test_count, band.largest)) }
  }

  points
}

const ln_10 = 10.0.ln()

fn qq_point(rank: Int, test_count: Size, log_p: F64) -> QqPoint {
  QqPoint {
    rank,
    expected: (F64(test_count + 1) / F64(rank)).log10(),
    observed: log_p.abs() / ln_10,
  }
}

// The most threads that count at once, each into a table of its own.
const band_tables = 8

// Each doubling of 1 - ln(p) is divided into 2^7 bands.
const band_bits = 7

// The log probabilities in a narrow range. Counting those in the other bands gives their ranks.
type Band { count: Int = 0, smallest: F64 = 0.0, largest: F64 = -F64.infinity() }

fn Band.merge(edit self, other: Band) {
  @count += other.count
  @smallest = if other.smallest < @smallest { other.smallest } else { @smallest }
  @largest = if other.largest > @largest { other.largest } else { @largest }
}

// The bands from p = 1 down, as far as the smallest probability so far.
type Bands { all: List<Band> = [] }

inline fn Bands.add(edit self, log_p: F64) {
  if log_p.is_nan() { return }

  // Positive floats are in the same order as their bits, so the leading bits make a band's number.
  at = Int(((1.0 - log_p).bits() - 1.0.bits()) >> (52 - band_bits))
  if at >= @all.size { @all.grow_to(at + 1, Band {}) }
  @all[at].merge(Band { count: 1, smallest: log_p, largest: log_p })
}

fn Bands.merge(edit self, other: Bands) {
  if other.all.size > @all.size { @all.grow_to(other.all.size, Band {}) }
  for at, band in other.all { @all[at].merge(band) }
}
