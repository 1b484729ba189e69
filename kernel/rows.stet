// The vector loops. They work on a row of scores at a time, and choose an approximation for each
// lane by its own score alone, so a result never depends on a score's position or neighbors.
import ./approximations as lane { Curve, far_from }
import ../tails { Statistic }

// A row is several vectors long, so that their chains of multiplications overlap.
const lanes = 32

type Row = [F64; lanes]

// The scores have to be in the statistic's range, or missing.
pub simd fn write_log_ps(scores: [F64], statistic: Statistic, edit log_ps: [F64]) {
  require scores.size == log_ps.size
  claim every i, score in scores { identical(log_ps[i], log_p_alone(score, statistic)) }

  curve = curve_for(statistic)
  var row = [0.0; lanes], at: Size = 0
  while at + lanes <= scores.size {
    for k in 0..lanes { row[k] = scores[at + k] }
    results = row_log_ps(row, statistic, curve)
    for k in 0..lanes { log_ps[at + k] = results[k] }
    at += lanes
  }

  // The last few scores are padded to a whole row, so that they go through the same code.
  if at < scores.size {
    var padded = [0.0; lanes]
    padded[..scores.size - at].copy_from(scores[at..])
    results = row_log_ps(padded, statistic, curve)
    log_ps[at..].copy_from(results[..scores.size - at])
  }
}

// Returns the position of the first score that's outside low..=high. A NaN isn't outside.
pub simd fn find_outside(scores: [F64], low: F64, high: F64) -> Int? {
  claim result == scores.find_where(score => score < low or score > high)

  var outside = 0
  for score in scores { outside += Int((score < low) | (score > high)) }
  if outside == 0 { none } else { scores.find_where(score => score < low or score > high) }
}

fn curve_for(statistic: Statistic) -> Curve {
  match statistic {
    :normal(_) => Curve.new(1)
    :chi_squared(degrees) => Curve.new(degrees)
  }
}

inline fn row_log_ps(scores: Row, statistic: Statistic, curve: Curve) -> Row {
  claim every k in 0..lanes {
    identical(result[k], lane_log_p(scores[k], statistic, curve))
  }

  match statistic {
    :normal(:two_sided) => two_sided_row(scores, curve)
    :normal(side) =>
      upper_row(if side is :upper { scores } else { map_lanes(scores, z => -z) }, curve)
    :chi_squared(degrees) => chi_squared_row(scores, degrees, curve)
  }
}

inline fn two_sided_row(zs: Row, curve: Curve) -> Row {
  claim every k in 0..lanes { identical(result[k], two_sided_lane(zs[k], curve)) }

  central = map_lanes(zs, z => lane.central_normal(z.abs()))
  with_far_tails(curve, map_lanes(zs, z => z * z), central)
}

inline fn upper_row(zs: Row, curve: Curve) -> Row {
  claim every k in 0..lanes { identical(result[k], upper_lane(zs[k], curve)) }

  both = two_sided_row(zs, curve)

  // These are two loops because the compiler leaves one that does both steps scalar.
  tails = map_lanes(both, log_p => lane.one_tail(log_p))
  var results = [0.0; lanes]
  for k in 0..lanes { results[k] = lane.upper_normal(zs[k], both[k], tails[k]) }
  results
}

inline fn chi_squared_row(scores: Row, degrees: Int, curve: Curve) -> Row {
  claim every k in 0..lanes {
    identical(result[k], chi_squared_lane(scores[k], degrees, curve))
  }

  central = if degrees == 1 {
    map_lanes(scores, score => lane.central_normal(score.sqrt()))
  } else if degrees % 2 == 0 {
    map_lanes(scores, score => lane.central_even(curve, score))
  } else {
    map_lanes(scores, score => lane.central_odd(curve, score))
  }

  with_far_tails(curve, scores, central)
}

// Replaces the central results of the lanes that are in the far tail. Most rows have none.
inline fn with_far_tails(curve: Curve, chi_squares: Row, central: Row) -> Row {
  claim every k in 0..lanes {
    identical(result[k], chosen_lane(curve, chi_squares[k], central[k]))
  }

  var far_lanes: u64 = 0
  for k in 0..lanes {
    far_lanes |= if chi_squares[k] >= far_from { 1 } else { 0 }
  }

  var chosen = central
  if far_lanes != 0 {
    far = map_lanes(chi_squares, score => lane.far_tail(curve, score))
    for k in 0..lanes {
      chosen[k] = if chi_squares[k] >= far_from { far[k] } else { central[k] }
    }
  }

  chosen
}

inline fn map_lanes(row: Row, work: fn(F64) -> F64) -> Row {
  var results = [0.0; lanes]
  for k in 0..lanes { results[k] = work(row[k]) }
  results
}

// What the loops give for a score, in terms of nothing but that score.
pub spec fn log_p_alone(score: F64, statistic: Statistic) -> F64 {
  lane_log_p(score, statistic, curve_for(statistic))
}

spec fn lane_log_p(score: F64, statistic: Statistic, curve: Curve) -> F64 {
  match statistic {
    :normal(:two_sided) => two_sided_lane(score, curve)
    :normal(:upper) => upper_lane(score, curve)
    :normal(:lower) => upper_lane(-score, curve)
    :chi_squared(degrees) => chi_squared_lane(score, degrees, curve)
  }
}

spec fn two_sided_lane(z: F64, curve: Curve) -> F64 {
  chosen_lane(curve, z * z, lane.central_normal(z.abs()))
}

spec fn upper_lane(z: F64, curve: Curve) -> F64 {
  both = two_sided_lane(z, curve)
  lane.upper_normal(z, both, lane.one_tail(both))
}

spec fn chi_squared_lane(score: F64, degrees: Int, curve: Curve) -> F64 {
  central = if degrees == 1 {
    lane.central_normal(score.sqrt())
  } else if degrees % 2 == 0 {
    lane.central_even(curve, score)
  } else {
    lane.central_odd(curve, score)
  }

  chosen_lane(curve, score, central)
}

spec fn chosen_lane(curve: Curve, chi_square: F64, central: F64) -> F64 {
  if chi_square >= far_from { lane.far_tail(curve, chi_square) } else { central }
}

pub proof fn missing_stays_missing(score: F64, statistic: Statistic) {
  require score.is_nan()
  claim log_p_alone(score, statistic).is_nan()
}
