// The approximations, for one score at a time. None has a branch or a call, so rows.stet can run
// them on whole vectors. Each returns the logarithm of a tail probability, and NaN for a NaN.
import math { pi }
import ./fitted
import ./vector_math { exp, ln, ln_2, polynomial }

// A chi-squared score, or the square of a normal one, is in the far tail from here up.
pub const far_from = 100.0

const terms = 16

// The coefficients for one number of degrees of freedom. A normal score's square has one degree.
pub type Curve {
  // Far out, the tail is e^(-score / 2) * score^far_power * (a series in 1 / score).
  far_power: F64,
  far_series: [F64; terms],
}

// Abramowitz and Stegun, 26.4.12.
pub fn Curve.new(degrees: Int) -> Curve {
  var far_series = [0.0; terms], term = (2.0 / pi).sqrt()
  for j in 0..terms {
    far_series[j] = term
    term *= F64(degrees - 2 * (j + 1))
  }

  Curve { far_power: F64(degrees) / 2.0 - 1.0, far_series }
}

// Both tails of a normal score, whose absolute value is `size`.
pub inline fn central_normal(size: F64) -> F64 {
  slope = polynomial(fitted.slope_numerator, size) / polynomial(fitted.slope_denominator, size)
  0.0 - size * size.mul_add(0.5, slope)  // A plain minus sign would give -0 for a score of 0.
}

// The probability itself is never formed, so nothing underflows.
pub inline fn far_tail(curve: Curve, score: F64) -> F64 {
  series = polynomial(curve.far_series, 1.0 / score)
  score.mul_add(-0.5, curve.far_power.mul_add(ln(score), ln(series)))
}

// The upper tail at z, given both tails. Below zero it's all but the other tail.
pub inline fn upper_normal(z: F64, two_sided: F64) -> F64 {
  // Past e^-40 the other tail is too small to change a 1, so `exp` needn't go further.
  other_tail = 0.5 * exp(if two_sided < -40.0 { -40.0 } else { two_sided })
  all_but_other = ln(1.0 - other_tail)
  if z < 0.0 { all_but_other } else { two_sided - ln_2 }
}
