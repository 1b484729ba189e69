// The vector loops. They work on a row of scores at a time, and choose an approximation for each
// lane by its own score alone, so a result never depends on a score's position or neighbors.
import ./approximations as lane { Curve, Degrees, far_from }

// A row is several vectors long, so that their chains of multiplications overlap.
const lanes = 32

type Row = [F64; lanes]

const one_degree = Curve.new(1)

pub simd fn two_sided(scores: [F64], edit log_ps: [F64]) {
  require scores.size == log_ps.size

  map_rows(scores, edit log_ps, zs => two_sided_row(zs))
}

// `direction` is 1 for the upper tail, and -1 for the lower.
pub simd fn one_sided(direction: F64, scores: [F64], edit log_ps: [F64]) {
  require scores.size == log_ps.size

  map_rows(scores, edit log_ps, zs => {
    both = two_sided_row(zs)

    // These are two loops because the compiler leaves one that does both steps scalar.
    var results = map_lanes(both, log_p => lane.one_tail(log_p))
    for k in 0..lanes {
      results[k] = lane.upper_normal(direction * zs[k], both[k], results[k])
    }

    results
  })
}

pub simd fn chi_squared(degrees: Degrees, scores: [F64], edit log_ps: [F64]) {
  require scores.size == log_ps.size

  curve = Curve.new(degrees)
  map_rows(scores, edit log_ps, row => {
    central = if degrees == 1 {
      map_lanes(row, score => lane.central_normal(score.sqrt()))
    } else if degrees % 2 == 0 {
      map_lanes(row, score => lane.central_even(curve, score))
    } else {
      map_lanes(row, score => lane.central_odd(curve, score))
    }

    with_far_tails(curve, row, central)
  })
}

// Returns the position of the first score that's outside low..=high. A NaN isn't outside.
pub simd fn find_outside(scores: [F64], low: F64, high: F64) -> Int? {
  claim result == scores.find_where(score => score < low or score > high)

  var outside = 0
  for score in scores { outside += Int((score < low) | (score > high)) }
  if outside == 0 { none } else { scores.find_where(score => score < low or score > high) }
}

inline fn two_sided_row(zs: Row) -> Row {
  central = map_lanes(zs, z => lane.central_normal(z.abs()))
  with_far_tails(one_degree, map_lanes(zs, z => z * z), central)
}

// Replaces the central results of the lanes that are in the far tail. Most rows have none.
inline fn with_far_tails(curve: Curve, chi_squares: Row, central: Row) -> Row {
  var far_lanes: u64 = 0
  for k in 0..lanes {
    far_lanes |= if chi_squares[k] >= far_from { 1 } else { 0 }
  }

  var chosen = central
  if far_lanes != 0 {
    far = map_lanes(chi_squares, score => lane.far_tail(curve, score))
    for k in 0..lanes {
      chosen[k] = if chi_squares[k] >= far_from { far[k] } else { central[k] }
    }
  }

  chosen
}

// The last few scores are padded to a whole row, so that they go through the same code.
inline fn map_rows(scores: [F64], edit log_ps: [F64], work: fn(Row) -> Row) {
  require scores.size == log_ps.size

  var row = [0.0; lanes], at: Size = 0
  while at + lanes <= scores.size {
    for k in 0..lanes { row[k] = scores[at + k] }
    results = work(row)
    for k in 0..lanes { log_ps[at + k] = results[k] }
    at += lanes
  }

  if at < scores.size {
    var padded = [0.0; lanes]
    padded[..scores.size - at].copy_from(scores[at..])
    results = work(padded)
    log_ps[at..].copy_from(results[..scores.size - at])
  }
}

// `arrays.map` would do the same, but it works out one lane with scalar instructions.
inline fn map_lanes(row: Row, work: fn(F64) -> F64) -> Row {
  var results = [0.0; lanes]
  for k in 0..lanes { results[k] = work(row[k]) }
  results
}
