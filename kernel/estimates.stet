// Estimates a score's level for the sieve, in a fraction of the time that its log probability
// takes. An estimate only ever says which band a test is well inside. It's never given out as a
// result.
import math { pi }
import ../tails { Statistic }
import ./rows { Row, lanes }
import ./sieve { Doubt, Levels, unknown_level }

// The level is a smooth function of this quantity. With this many terms, a polynomial's error is
// about that of 32-bit arithmetic.
table Measure | terms: Size {
  absolute    | 8
  signed      | 14
  root        | 14
}

const most_terms = 14

// No sum or product of these can overflow in the polynomial, so a score's estimate is never NaN.
type Small = F32 where -16.0 <= it <= 16.0

// A polynomial in measure * scale + offset, which runs from -1 to 1 as the measure goes from `low`
// to `high`. That's all but about 0.2% of the scores that chance gives, and there's no estimate for
// any other score.
pub type Estimator {
  measure: Measure,
  low: Small,
  high: Small,
  scale: Small,
  offset: Small,
  coefficients: [Small; most_terms],
}

// No estimate is further than this from 2 * (1 - ln(p)). test/estimates.stet checks that.
pub const greatest_error = 2e-5

// The same bound in the sieve's narrowest places, of 2^-22, with four more for rounding. This is
// the form that `summarize` depends on, and that script checks it too.
pub const doubt: Doubt = 88

pub fn Estimator.new(statistic: Statistic) -> Estimator {
  claim result.is_for(statistic)

  (measure, low, high) = span_for(statistic)
  (middle, radius) = ((low + high) / 2.0, (high - low) / 2.0)
  nodes = chebyshev_nodes(measure.terms)
  scores = nodes.map(node => {
    measured = middle + radius * node
    if measure is :root { measured * measured } else { measured }
  })

  var log_ps = List.filled(nodes.size, 0.0)
  rows.write_log_ps(scores, statistic, edit log_ps) catch _ { panic("a span is out of range") }

  var coefficients: [Small; most_terms] = [0.0; most_terms]
  for power, coefficient in interpolate(nodes, log_ps.map(log_p => 2.0 - 2.0 * log_p)) {
    coefficients[power] = F32(coefficient)
  }

  (scale, offset) = (F32(1.0 / radius), F32(-middle / radius))
  Estimator { measure, low: F32(low), high: F32(high), scale, offset, coefficients }
}

fn span_for(statistic: Statistic) -> (Measure, F64, F64) {
  match statistic {
    :normal(:two_sided) => (:absolute, 0.0, 3.7)
    :normal(:upper) => (:signed, -3.1, 3.3)
    :normal(:lower) => (:signed, -3.3, 3.1)

    // The root is roughly normal. The span leaves out 0, which stands in for the negative scores.
    :chi_squared(degrees) => {
      middle = (F64(degrees) - 0.5).sqrt()
      (:root, max(middle - 2.0, 0.001), middle + 2.5)
    }
  }
}

// Interpolating at these comes close to the best polynomial that there is.
fn chebyshev_nodes(count: Size) -> List<F64> {
  List.filled_by(count, k => (pi * (F64(k) + 0.5) / F64(count)).cos())
}

// The polynomial that has these values at the nodes, by Newton's divided differences.
fn interpolate(nodes: [F64], take values: List<F64>) -> List<F64> {
  require values.size == nodes.size

  for step in 1..nodes.size {
    for k in reverse step..nodes.size {
      values[k] = (values[k] - values[k - 1]) / (nodes[k] - nodes[k - step])
    }
  }

  // This multiplies out Newton's nested form, so that the constant term comes first.
  for node in reverse 0..nodes.size - 1 {
    for k in node..nodes.size - 1 { values[k] -= nodes[node] * values[k + 1] }
  }

  values
}

pub inline fn Estimator.levels(self, scores: Row) -> Levels {
  claim every k in 0..lanes { identical(result[k], @level(scores[k])) }

  match @measure {
    :absolute => @levels_by(:absolute, scores)
    :signed => @levels_by(:signed, scores)
    :root => @levels_by(:root, scores)
  }
}

// The measure is a constant at each call, so that the loop has no branches.
inline fn Estimator.levels_by(self, measure: Measure, scores: Row) -> Levels {
  claim every k in 0..lanes { identical(result[k], @level_by(measure, scores[k])) }

  var levels: Levels = [0.0; lanes]
  for k in 0..lanes { levels[k] = @level_by(measure, scores[k]) }
  levels
}

// A missing score's level is NaN. One outside the span, or out of range, gets `unknown_level`.
inline fn Estimator.level_by(self, measure: Measure, score: F64) -> F32 {
  measured = measure.of(F32(score))
  x = measured.mul_add(@scale, @offset)
  var level: F32 = @coefficients[measure.terms - 1]
  for power in reverse 0..measure.terms - 1 { level = level.mul_add(x, @coefficients[power]) }

  unknown_or_missing = if measured < unknown_level { unknown_level } else { measured }
  if (@low <= measured) & (measured <= @high) { level } else { unknown_or_missing }
}

inline fn Measure.of(self, score: F32) -> F32 {
  match self {
    :absolute => score.abs()
    :signed => score
    :root => (if score < 0.0 { 0.0 } else { score }).sqrt()
  }
}

// The proofs' estimate of one score. A program that imports the package can't be released unless
// this is proved to return.
pub fn Estimator.level(self, score: F64) -> F32 {
  claim never panics
  claim terminates

  @level_by(@measure, score)
}

pub spec fn Estimator.is_for(self, statistic: Statistic) -> Bool {
  if statistic is :chi_squared(_) {
    @measure is :root and @low > 0.0
  } else {
    @measure is not :root
  }
}

// These hold however far off the polynomial is, so `summarize` counts and refuses the right scores.
pub proof fn level_tells_missing(estimator: Estimator, score: F64) {
  claim estimator.level(score).is_nan() == score.is_nan()

  cases estimator.measure
}

pub proof fn refused_has_no_estimate(estimator: Estimator, score: F64, statistic: Statistic) {
  require estimator.is_for(statistic), rows.is_refused(score, statistic)
  claim estimator.level(score) == unknown_level

  narrowing_keeps_order(1e154, score)
  narrowing_keeps_order(score, -1e154)
  narrowing_keeps_order(score, 0.0)
}

proof fn narrowing_keeps_order(a: F64, b: F64) {
  claim if a <= b { F32(a) <= F32(b) }
}

// The one thing about the estimates that's only tested: each is close enough for the sieve.
pub spec fn Estimator.is_close_on(self, scores: [F64], statistic: Statistic) -> Bool {
  every score in scores {
    sieve.is_close(@level(score), rows.log_p_alone(score, statistic), doubt)
  }
}

pub spec fn are_close(scores: [F64], statistic: Statistic) -> Bool {
  Estimator.new(statistic).is_close_on(scores, statistic)
}
