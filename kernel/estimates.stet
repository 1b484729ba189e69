// Estimates a score's level for the sieve, in a fraction of the time that its log probability
// takes. An estimate only ever says which band a test is well inside. It's never given out as a
// result.
import math { pi }
import ../tails { Statistic }
import ./rows { Row, lanes }
import ./sieve { Doubt, Levels, unknown_level }

// The level is a smooth function of this quantity. With this many terms, a polynomial's error is
// about that of 32-bit arithmetic.
table Measure | terms: Size {
  absolute    | 8
  signed      | 14
  root        | 14
}

const most_terms = 14

// A polynomial in measure * scale + offset, which runs from -1 to 1 over all but about 0.2% of the
// scores that chance gives. There's no estimate for any other score.
pub type Estimator { measure: Measure, scale: F32, offset: F32, coefficients: [F32; most_terms] }

// No estimate is further than this from 2 * (1 - ln(p)). test/estimates.stet checks that.
pub const greatest_error = 2e-5

// The same bound in the sieve's narrowest places, of 2^-22, with four more for rounding. This is
// the form that `summarize` depends on, and that script checks it too.
pub const doubt: Doubt = 88

pub fn Estimator.new(statistic: Statistic) -> Estimator {
  (measure, low, high) = span_for(statistic)
  (middle, radius) = ((low + high) / 2.0, (high - low) / 2.0)
  nodes = chebyshev_nodes(measure.terms)
  scores = nodes.map(node => {
    measured = middle + radius * node
    if measure is :root { measured * measured } else { measured }
  })

  var log_ps = List.filled(nodes.size, 0.0)
  rows.write_log_ps(scores, statistic, edit log_ps) catch _ { panic("a span is out of range") }

  var coefficients = [F32(0); most_terms]
  for power, coefficient in interpolate(nodes, log_ps.map(log_p => 2.0 - 2.0 * log_p)) {
    coefficients[power] = F32(coefficient)
  }

  Estimator { measure, scale: F32(1.0 / radius), offset: F32(-middle / radius), coefficients }
}

fn span_for(statistic: Statistic) -> (Measure, F64, F64) {
  match statistic {
    :normal(:two_sided) => (:absolute, 0.0, 3.7)
    :normal(:upper) => (:signed, -3.1, 3.3)
    :normal(:lower) => (:signed, -3.3, 3.1)

    // The root is roughly normal. The span leaves out 0, which stands in for the negative scores.
    :chi_squared(degrees) => {
      middle = (F64(degrees) - 0.5).sqrt()
      (:root, max(middle - 2.0, 0.001), middle + 2.5)
    }
  }
}

// Interpolating at these comes close to the best polynomial that there is.
fn chebyshev_nodes(count: Size) -> List<F64> {
  List.filled_by(count, k => (pi * (F64(k) + 0.5) / F64(count)).cos())
}

// The polynomial that has these values at the nodes, by Newton's divided differences.
fn interpolate(nodes: [F64], take values: List<F64>) -> List<F64> {
  require values.size == nodes.size

  for step in 1..nodes.size {
    for k in reverse step..nodes.size {
      values[k] = (values[k] - values[k - 1]) / (nodes[k] - nodes[k - step])
    }
  }

  // This multiplies out Newton's nested form, so that the constant term comes first.
  for node in reverse 0..nodes.size - 1 {
    for k in node..nodes.size - 1 { values[k] -= nodes[node] * values[k + 1] }
  }

  values
}

// A missing score's level is NaN. One outside the span, or out of range, gets `unknown_level`.
pub inline fn Estimator.levels(self, scores: Row) -> Levels {
  match @measure {
    :absolute => @evaluate(Measure.absolute.terms, scores, score => score.abs())
    :signed => @evaluate(Measure.signed.terms, scores, score => score)
    :root =>
      @evaluate(Measure.root.terms, scores, score => (if score < 0.0 { 0.0 } else { score }).sqrt())
  }
}

inline fn Estimator.evaluate(self, terms: Size, scores: Row, measure: fn(F32) -> F32) -> Levels {
  var levels: Levels = [0.0; lanes]
  for k in 0..lanes {
    x = measure(F32(scores[k])).mul_add(@scale, @offset)
    var level = @coefficients[terms - 1]
    for power in reverse 0..terms - 1 { level = level.mul_add(x, @coefficients[power]) }
    levels[k] = if x.abs() > 1.0 { unknown_level } else { level }
  }

  levels
}
