// The corrections for the number of tests.

part of tails

// The first two bound the chance of any false discovery, and Holm's finds at least as much as
// Bonferroni's. The last two bound the expected share of discoveries that are false:
// Benjamini-Hochberg for independent or positively dependent tests, and the other for any tests.
pub type Correction = bonferroni | holm | benjamini_hochberg | benjamini_yekutieli

fn Correction.steps_down(self) -> Bool {
  match self {
    :bonferroni | :holm => true
    :benjamini_hochberg | :benjamini_yekutieli => false
  }
}

// The logarithm of what a correction multiplies a probability by.
type Penalty = F64 where 0.0 <= it < F64.infinity()

// A correction for a known number of tests.
type Penalties { correction: Correction, test_count: Size, harmonic: F64 }
  claim identical(@harmonic, harmonic_number(@test_count))

fn Penalties.new(correction: Correction, test_count: Size) -> Penalties {
  Penalties { correction, test_count, harmonic: harmonic_number(test_count) }
}

// The smallest probability has rank 1. The penalty never grows with the rank.
fn Penalties.at(self, rank: Int) -> Penalty {
  require 1 <= rank <= @test_count
  claim identical(result, textbook_penalty(@correction, @test_count, rank))

  factor = match @correction {
    :bonferroni => F64(@test_count)
    :holm => F64(@test_count - rank + 1)
    :benjamini_hochberg => F64(@test_count) / F64(rank)
    :benjamini_yekutieli => @harmonic * F64(@test_count) / F64(rank)
  }

  factor.ln()
}

// The logarithm of what the textbook multiplies the probability at this rank by, among `m` tests.
spec fn textbook_penalty(correction: Correction, m: Int, rank: Int) -> F64 {
  opaque

  if not (1 <= rank <= m <= 1 << 56) { return F64.nan() }

  match correction {
    :bonferroni => F64(m).ln()
    :holm => F64(m - rank + 1).ln()
    :benjamini_hochberg => (F64(m) / F64(rank)).ln()
    :benjamini_yekutieli => (harmonic_number(m) * F64(m) / F64(rank)).ln()
  }
}

// The logarithm of a probability after its penalty, which never takes it above 1.
inline fn penalized(log_p: F64, penalty: Penalty) -> F64 {
  sum = log_p + penalty
  if sum > 0.0 { 0.0 } else { sum }
}

const euler_gamma = 0.5772156649015329

// 1 + 1/2 + … + 1/n.
fn harmonic_number(n: Size) -> F64 {
  // From here up, the terms that this expansion leaves out are below a float's last digit.
  if n >= 256 {
    x = F64(n)
    return x.ln() + euler_gamma + (0.5 - (1.0 / 12.0 - 1.0 / (120.0 * x * x)) / x) / x
  }

  var sum = 0.0
  for k in reverse 1..n + 1 { sum += 1.0 / F64(k) }
  sum
}
