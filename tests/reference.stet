// The slow, careful reference for tail probabilities. It shares no code or formula with the
// package: it works out the incomplete gamma function by a power series and a continued fraction.
import math { pi }
import tails { Side, Statistic }

// The error that README.md states.
pub const stated_error = 1e-14

pub const statistics: List<Statistic> = all_statistics()

fn all_statistics() -> List<Statistic> {
  var all = Side.all.map(side => Statistic.normal(side))
  for degrees in 1..=32 { all.push(:chi_squared(degrees)) }
  all
}

pub fn log_p(score: F64, statistic: Statistic) -> F64 {
  match statistic {
    :normal(:two_sided) => two_sided(score)
    :normal(:upper) => upper(score)
    :normal(:lower) => upper(-score)
    :chi_squared(degrees) => chi_squared(score, degrees)
  }
}

// The logarithm of the chance that a chi-squared variable is at least `score`.
fn chi_squared(score: F64, degrees: Int) -> F64 {
  a = F64(degrees) / 2.0
  x = score / 2.0
  if x < a + 0.5 { return (-lower_tail(a, x)).log1p() }

  // The product is more accurate than a sum of logarithms, for as long as a float can hold it.
  fraction = a * continued_fraction(a, x)
  if x < 500.0 {
    return (power_over_factorial(a, x) * (-x).exp() * fraction).ln()
  }

  a * x.ln() - (a + 1.0).ln_gamma() + fraction.ln() - x
}

fn two_sided(z: F64) -> F64 { chi_squared(z * z, 1) }

fn upper(z: F64) -> F64 {
  if z >= 0.0 { return two_sided(z) - 2.0.ln() }

  (-two_sided(z).exp() / 2.0).log1p()
}

// The score that chance exceeds half of the time, by bisection. For a normal score, it's the
// square.
pub fn null_median(statistic: Statistic) -> F64 {
  degrees = if statistic is :chi_squared(count) { count } else { 1 }
  var low = 0.0, high = F64(degrees)
  for _ in 0..60 {
    middle = (low + high) / 2.0
    if chi_squared(middle, degrees) > 0.5.ln() { low = middle } else { high = middle }
  }

  low
}

// The error in the README's terms: absolute down to a logarithm of -1, and relative below that.
pub fn error(found: F64, expected: F64) -> F64 {
  (found - expected).abs() / max(1.0, expected.abs())
}

// Abramowitz and Stegun, 6.5.29.
fn lower_tail(a: F64, x: F64) -> F64 {
  var sum = 1.0
  for n in reverse 1..100 { sum = 1.0 + sum * x / (a + F64(n)) }
  power_over_factorial(a, x) * (-x).exp() * sum
}

// Abramowitz and Stegun, 6.5.31, in its even form. Working from the far end keeps it stable.
fn continued_fraction(a: F64, x: F64) -> F64 {
  var rest = 0.0
  for n in reverse 1..150 {
    rest = F64(n) * (a - F64(n)) / (x + F64(2 * n + 1) - a + rest)
  }

  1.0 / (x + 1.0 - a + rest)
}

// Returns x^a / a!, for a whole or half-whole a.
fn power_over_factorial(a: F64, x: F64) -> F64 {
  whole = a.floor().to_int() else panic("a is half of some degrees of freedom")
  var product = if F64(whole) == a { 1.0 } else { 2.0 * (x / pi).sqrt() }
  for n in 0..whole { product *= x / (a - F64(n)) }
  product
}
