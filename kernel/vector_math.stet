// Math functions with no branches, calls or tables, so that a loop which uses them is vectorized.
// The prelude's `ln` and `exp` handle every float, and would keep such a loop scalar.

pub const ln_2 = 0.6931471805599453

const mantissa_bits = 52
const mantissa_mask: u64 = 0x000f_ffff_ffff_ffff
const bits_of_one: u64 = 0x3ff0_0000_0000_0000
const bits_of_root_half: u64 = 0x3fe6_a09e_667f_3bcd

// From 2^52 up, floats are whole numbers whose low bits can be read or written directly. Vectors
// before AVX-512 have no other way to convert between floats and 64-bit integers.
const two_to_52 = 4_503_599_627_370_496.0
const bits_of_two_to_52: u64 = 0x4330_0000_0000_0000
const exponent_bias = 1023.0

const ln_series: [F64; 9] = make_ln_series()
const exp_series: [F64; 14] = make_exp_series()

// ln((1 + s) / (1 - s)) = 2 s + s^3 (2/3 + 2/5 s^2 + …), and this is the part in parentheses.
fn make_ln_series() -> [F64; 9] {
  var series = [0.0; 9]
  for j, edit term in series { term = 2.0 / F64(2 * j + 3) }
  series
}

// e^x = 1 + x + x^2 / 2! + …
fn make_exp_series() -> [F64; 14] {
  var series = [1.0; 14]
  for j in 1..series.size { series[j] = series[j - 1] / F64(j) }
  series
}

// The constant term comes first.
pub inline fn polynomial<n>(coefficients: [F64; n], x: F64) -> F64 {
  var sum = coefficients[n - 1]
  for j in reverse 0..n - 1 { sum = sum.mul_add(x, coefficients[j]) }
  sum
}

// The natural logarithm of a positive, normal, finite number. Any other gives a meaningless result.
// That isn't a `require`, since a vector also works on lanes whose results are thrown away.
pub inline fn ln(x: F64) -> F64 {
  claim result.abs() <= 1e4

  // Splits x into 2^exponent * mantissa, with the mantissa between √½ and √2.
  shifted = x.bits() +% (bits_of_one - bits_of_root_half)
  biased = F64.from_bits(bits_of_two_to_52 | (shifted >> mantissa_bits))
  exponent = biased - (two_to_52 + exponent_bias)
  mantissa = F64.from_bits((shifted & mantissa_mask) + bits_of_root_half)
  prove 0.7 <= mantissa <= 1.5
  prove two_to_52 <= biased <= two_to_52 + 4096.0

  // 2 s is written as excess - s * excess. `excess` is exact, so only a small term has s's
  // rounding.
  excess = mantissa - 1.0
  s = excess / (mantissa + 1.0)
  small = (s * s).mul_add(polynomial(ln_series, s * s), -excess)
  exponent.mul_add(ln_2, s.mul_add(small, excess))
}

// e^x, for x from -700 to 0. Its relative error grows with -x, but its absolute error doesn't.
pub inline fn exp(x: F64) -> F64 {
  // Splits x into exponent * ln 2 + rest. The addition rounds the exponent to a whole number.
  biased = x.mul_add(1.0 / ln_2, two_to_52 + exponent_bias)
  exponent = biased - (two_to_52 + exponent_bias)
  rest = exponent.mul_add(-ln_2, x)

  F64.from_bits(biased.bits() <<% mantissa_bits) * polynomial(exp_series, rest)
}
