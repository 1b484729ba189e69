// The approximations, for one score at a time. None has a branch or a call, so rows.stet can run
// them on whole vectors. Each gives NaN for a NaN, and most return a logarithm.

import math { pi }
import ./fitted
import ./vector_math { exp, ln, ln_2, polynomial }

// A chi-squared score, or the square of a normal one, is in the far tail from here up.
pub const far_from = 100.0
pub const far_from_z = far_from.sqrt()

// Enough for the finite sums of 32 degrees of freedom, and for the far series from `far_from` up.
const terms = 16

pub type Degrees = Int where 1 <= it <= 2 * terms

// The coefficients for one number of degrees of freedom. A normal score's square has one degree.
pub type Curve {
  // The polynomial in the exact central formulas, and the power of its last term.
  pub readonly central_sum: [F64; terms],
  pub readonly central_power: Int where 0 <= it < terms,

  // Far out, the tail is e^(-score / 2) * score^far_power * (a series in 1 / score).
  far_power: F64 where -1.0 <= it <= 16.0,
  far_series: [F64; terms],
}

// Abramowitz and Stegun, 26.4.4, 26.4.5 and 26.4.12.
pub fn Curve.new(degrees: Degrees) -> Curve {
  parity = degrees % 2
  var central_sum = [0.0; terms], term = if parity == 1 { (2.0 / pi).sqrt() } else { 1.0 }
  for j in 0..degrees / 2 {
    if j > 0 { term /= F64(2 * j + parity) }
    central_sum[j] = term
  }

  // The sum's highest term is the one that dominates far out, so the series starts from it.
  var far_series = [0.0; terms]
  for j in 0..terms {
    far_series[j] = term
    term *= F64(degrees - 2 * (j + 1))
  }

  Curve {
    central_sum,
    central_power: max(degrees / 2 - 1, 0),
    far_power: F64(degrees) / 2.0 - 1.0,
    far_series,
  }
}

// Both tails of a normal score, whose absolute value is `size`.
pub inline fn central_normal(size: F64) -> F64 {
  claim if size.is_nan() { result.is_nan() }
  claim if 0.0 <= size <= 11.0 { not result.is_nan() }

  slope = polynomial(fitted.slope_numerator, size) / polynomial(fitted.slope_denominator, size)
  0.0 - size * size.mul_add(0.5, slope)  // A plain minus sign would give -0 for a score of 0.
}

// With even degrees of freedom, the tail is e^(-score / 2) times the central sum. With odd degrees,
// it's the normal tails at the score's square root, plus a similar term. This returns what
// e^(-score / 2) is then multiplied by.
pub inline fn odd_scaled_tail(score: F64, central_sum: F64) -> F64 {
  z = score.sqrt()
  normal_part =
    polynomial(fitted.scaled_tail_numerator, z) / polynomial(fitted.scaled_tail_denominator, z)
  z.mul_add(central_sum, normal_part)
}

// Returns ln(e^(-score / 2) * scaled_tail). Where the tail is nearly 1 the two parts cancel, and
// rounding mustn't leave a probability above 1.
pub inline fn unscale(score: F64, scaled_tail: F64) -> F64 {
  claim result.is_nan() == score.is_nan()

  log_p = ln(scaled_tail) - 0.5 * score
  if log_p > 0.0 { 0.0 } else { log_p }
}

// The probability itself is never formed, so nothing underflows.
pub inline fn far_tail(curve: Curve, score: F64) -> F64 {
  claim if score >= far_from { not result.is_nan() }

  series = polynomial(curve.far_series, 1.0 / score)
  slow_part = curve.far_power.mul_add(ln(score), ln(series))
  prove slow_part.abs() <= 1e6
  slow_part - 0.5 * score
}

// The probability in one tail of a normal score, given the logarithm of that in both.
pub inline fn one_tail(two_sided: F64) -> F64 {
  // Past e^-40 the tail is too small to change a 1, so `exp` needn't go further.
  0.5 * exp(if two_sided < -40.0 { -40.0 } else { two_sided })
}

// The upper tail at z, from the results above. Below zero, it's all but the other tail.
pub inline fn upper_normal(z: F64, two_sided: F64, tail: F64) -> F64 {
  claim if z.is_nan() and two_sided.is_nan() { result.is_nan() }
  claim if not two_sided.is_nan() { not result.is_nan() }

  all_but_tail = ln(1.0 - tail)
  if z < 0.0 { all_but_tail } else { two_sided - ln_2 }
}
