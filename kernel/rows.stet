// The vector loops. They work on a row of scores at a time, and choose an approximation for each
// lane by its own score alone, so a result never depends on a score's position or neighbors.
import ./approximations as lane { Curve, Degrees, far_from, far_from_z }
import ../tails { Statistic }

// A row is several vectors long, so that their chains of multiplications overlap.
pub const lanes = 32

pub type Row = [F64; lanes]

// The square of a larger normal score could overflow.
const largest_normal = 1e154

// Some value is out of range. The vector loops leave it to their callers to find the first.
pub data Refused {}

// A missing score isn't out of range.
pub inline fn is_refused(score: F64, statistic: Statistic) -> Bool {
  match statistic {
    :normal(_) => score.abs() > largest_normal
    :chi_squared(_) => (score < 0.0) | (score == F64.infinity())
  }
}

pub simd fn has_refused(scores: [F64], statistic: Statistic) -> Bool {
  claim result == scores.any(score => is_refused(score, statistic))

  var count = 0
  for score in scores { count += Int(is_refused(score, statistic)) }
  count > 0
}

// If it fails, it may have written some results.
pub simd fn write_log_ps(scores: [F64], statistic: Statistic, edit log_ps: [F64]) fails Refused {
  require scores.size == log_ps.size
  claim fails == scores.any(score => is_refused(score, statistic))
  claim if succeeds {
    every i, score in scores { identical(log_ps[i], log_p_alone(score, statistic)) }
  }

  curve = curve_for(statistic)
  var at: Size = 0
  while at + lanes <= scores.size {
    results = row_log_ps(read_row(scores, at), statistic, curve)
    for k in 0..lanes { log_ps[at + k] = results[k] }
    at += lanes
  }

  // The last few scores are padded to a whole row, so that they go through the same code.
  if at < scores.size {
    var padded = [0.0; lanes]
    padded[..scores.size - at].copy_from(scores[at..])
    results = row_log_ps(padded, statistic, curve)
    log_ps[at..].copy_from(results[..scores.size - at])
  }
}

// The processor doesn't fetch past the end of a page by itself, so this asks for what's 4 KB ahead.
const fetch_ahead = 512
const per_cache_line = 8

pub inline fn read_row(values: [F64], at: Size) -> Row {
  require at + lanes <= values.size
  claim every k in 0..lanes { identical(result[k], values[at + k]) }

  for line in 0..lanes / per_cache_line {
    values.prefetch(at + fetch_ahead + line * per_cache_line)
  }

  var row = [0.0; lanes]
  for k in 0..lanes { row[k] = values[at + k] }
  row
}

// What control divides the scores by.
pub type Divisor = F64 where 1.0 <= it < F64.infinity()

// This leaves the scores as they are.
pub const no_divisor: Divisor = 1.0

// A score that's out of range is left as it is, so that it's still refused.
pub inline fn divided(score: F64, statistic: Statistic, divisor: Divisor) -> F64 {
  claim is_refused(result, statistic) == is_refused(score, statistic)
  claim result.is_nan() == score.is_nan()

  if (divisor == no_divisor) | is_refused(score, statistic) { score } else { score / divisor }
}

pub inline fn divided_row(scores: Row, statistic: Statistic, divisor: Divisor) -> Row {
  claim every k in 0..lanes { identical(result[k], divided(scores[k], statistic, divisor)) }

  map_lanes(scores, score => divided(score, statistic, divisor))
}

pub fn curve_for(statistic: Statistic) -> Curve {
  match statistic {
    :normal(_) => Curve.new(1)
    :chi_squared(degrees) => Curve.new(degrees)
  }
}

pub inline fn row_log_ps(scores: Row, statistic: Statistic, curve: Curve) -> Row fails Refused {
  claim fails == scores.any(score => is_refused(score, statistic))
  claim if succeeds {
    every k in 0..lanes {
      identical(result[k], lane_log_p(scores[k], statistic, curve))
    }
  }

  match statistic {
    :normal(:two_sided) => two_sided_row(scores, curve)
    :normal(side) =>
      upper_row(if side is :upper { scores } else { map_lanes(scores, z => -z) }, curve)
    :chi_squared(degrees) => chi_squared_row(scores, degrees, curve)
  }
}

// Most rows are wholly central, and so can't have a score that's out of range.
inline fn two_sided_row(zs: Row, curve: Curve) -> Row fails Refused {
  claim fails == zs.any(z => is_refused(z, :normal(:two_sided)))
  claim if succeeds {
    every k in 0..lanes { identical(result[k], two_sided_lane(zs[k], curve)) }
  }

  var results = map_lanes(zs, z => lane.central_normal(z.abs()))
  if any_lane(zs, z => z.abs() >= far_from_z) {
    if any_lane(zs, z => is_refused(z, :normal(:two_sided))) { fail Refused {} }
    results = with_far_tails(curve, map_lanes(zs, z => z * z), results)
  } else {
    prove every k in 0..lanes { not (zs[k] * zs[k] >= far_from) } by { square_is_central(zs[k]) }
  }

  results
}

inline fn upper_row(zs: Row, curve: Curve) -> Row fails Refused {
  claim fails == zs.any(z => is_refused(z, :normal(:upper)))
  claim if succeeds {
    every k in 0..lanes { identical(result[k], upper_lane(zs[k], curve)) }
  }

  both = two_sided_row(zs, curve)

  // These are two loops because the compiler leaves one that does both steps scalar.
  tails = map_lanes(both, log_p => lane.one_tail(log_p))
  var results = [0.0; lanes]
  for k in 0..lanes { results[k] = lane.upper_normal(zs[k], both[k], tails[k]) }
  results
}

inline fn chi_squared_row(scores: Row, degrees: Degrees, curve: Curve) -> Row fails Refused {
  claim fails == scores.any(score => is_refused(score, :chi_squared(degrees)))
  claim if succeeds {
    every k in 0..lanes {
      identical(result[k], chi_squared_lane(scores[k], degrees, curve))
    }
  }

  var results = if degrees == 1 {
    map_lanes(scores, score => lane.central_normal(score.sqrt()))
  } else {
    var scaled = central_sums(scores, curve)
    if degrees % 2 == 1 { scaled = zip_lanes(scores, scaled, lane.odd_scaled_tail) }
    zip_lanes(scores, scaled, lane.unscale)
  }

  if any_lane(scores, score => (score < 0.0) | (score >= far_from)) {
    if any_lane(scores, score => is_refused(score, :chi_squared(degrees))) { fail Refused {} }
    results = with_far_tails(curve, scores, results)
  }

  results
}

// Few degrees of freedom need few terms, so this is a loop that the whole row goes round together.
inline fn central_sums(scores: Row, curve: Curve) -> Row {
  claim every k in 0..lanes { identical(result[k], sum_from(0, scores[k], curve)) }

  var sums = [curve.central_sum[curve.central_power]; lanes]
  for power in reverse 0..curve.central_power {
    for k in 0..lanes {
      sums[k] = sums[k].mul_add(scores[k], curve.central_sum[power])
    }
  }

  sums
}

// Replaces the central results of the lanes that are in the far tail.
inline fn with_far_tails(curve: Curve, chi_squares: Row, central: Row) -> Row {
  claim every k in 0..lanes {
    identical(result[k], chosen_lane(curve, chi_squares[k], central[k]))
  }

  far = map_lanes(chi_squares, score => lane.far_tail(curve, score))
  var chosen = central
  for k in 0..lanes {
    chosen[k] = if chi_squares[k] >= far_from { far[k] } else { central[k] }
  }

  chosen
}

inline fn any_lane(row: Row, is_wanted: fn(F64) -> Bool) -> Bool {
  var found: u64 = 0
  for k in 0..lanes {
    found |= if is_wanted(row[k]) { 1 } else { 0 }
  }

  found != 0
}

inline fn map_lanes(row: Row, work: fn(F64) -> F64) -> Row {
  var results = [0.0; lanes]
  for k in 0..lanes { results[k] = work(row[k]) }
  results
}

inline fn zip_lanes(first: Row, second: Row, work: fn(F64, F64) -> F64) -> Row {
  var results = [0.0; lanes]
  for k in 0..lanes { results[k] = work(first[k], second[k]) }
  results
}

// What the loops give for a score, in terms of nothing but that score.
pub spec fn log_p_alone(score: F64, statistic: Statistic) -> F64 {
  lane_log_p(score, statistic, curve_for(statistic))
}

pub spec fn log_ps_of(scores: [F64], statistic: Statistic) -> [F64] {
  opaque

  claim result.size == scores.size
  claim every i, log_p in result { identical(log_p, log_p_alone(scores[i], statistic)) }

  scores.map(score => log_p_alone(score, statistic))
}

pub spec fn all_divided(scores: [F64], statistic: Statistic, divisor: Divisor) -> [F64] {
  opaque

  claim result.size == scores.size
  claim every i, score in result { identical(score, divided(scores[i], statistic, divisor)) }

  scores.map(score => divided(score, statistic, divisor))
}

spec fn lane_log_p(score: F64, statistic: Statistic, curve: Curve) -> F64 {
  match statistic {
    :normal(:two_sided) => two_sided_lane(score, curve)
    :normal(:upper) => upper_lane(score, curve)
    :normal(:lower) => upper_lane(-score, curve)
    :chi_squared(degrees) => chi_squared_lane(score, degrees, curve)
  }
}

spec fn two_sided_lane(z: F64, curve: Curve) -> F64 {
  chosen_lane(curve, z * z, lane.central_normal(z.abs()))
}

spec fn upper_lane(z: F64, curve: Curve) -> F64 {
  both = two_sided_lane(z, curve)
  lane.upper_normal(z, both, lane.one_tail(both))
}

spec fn chi_squared_lane(score: F64, degrees: Int, curve: Curve) -> F64 {
  central = if degrees == 1 {
    lane.central_normal(score.sqrt())
  } else if degrees % 2 == 0 {
    lane.unscale(score, sum_from(0, score, curve))
  } else {
    lane.unscale(score, lane.odd_scaled_tail(score, sum_from(0, score, curve)))
  }

  chosen_lane(curve, score, central)
}

// Horner's rule, for the central sum's terms from this power up.
spec fn sum_from(power: Size, score: F64, curve: Curve) -> F64 {
  if power >= curve.central_power { return curve.central_sum[curve.central_power] }

  sum_from(power + 1, score, curve).mul_add(score, curve.central_sum[power])
}

spec fn chosen_lane(curve: Curve, chi_square: F64, central: F64) -> F64 {
  if chi_square >= far_from { lane.far_tail(curve, chi_square) } else { central }
}

proof fn square_is_central(z: F64) {
  require not (z.abs() >= far_from_z)
  claim not (z * z >= far_from)
}

pub proof fn only_missing_gives_missing(score: F64, statistic: Statistic) {
  require not is_refused(score, statistic)
  claim log_p_alone(score, statistic).is_nan() == score.is_nan()

  if score.is_nan() {
    missing_stays_missing(score, statistic)
  } else {
    present_stays_present(score, statistic)
  }
}

pub proof fn missing_stays_missing(score: F64, statistic: Statistic) {
  require score.is_nan()
  claim log_p_alone(score, statistic).is_nan()
}

proof fn present_stays_present(score: F64, statistic: Statistic) {
  require not score.is_nan(), not is_refused(score, statistic)
  claim not log_p_alone(score, statistic).is_nan()
}
