// Estimates a score's level for the sieve, in a fraction of the time that its log probability
// takes. An estimate only ever says which band a test is well inside. It's never given out as a
// result.
import math { pi }
import ../tails { Statistic }
import ./rows { Row, lanes }
import ./sieve { Levels, unknown_level }

// With this many, the polynomial's error is about that of 32-bit arithmetic.
const terms = 14

// The level is a smooth function of this quantity.
type Measure = absolute | signed | root

// A polynomial in measure * scale + offset, which runs from -1 to 1 over all but about 0.2% of the
// scores that chance gives. There's no estimate for any other score.
pub type Estimator { measure: Measure, scale: F32, offset: F32, coefficients: [F32; terms] }

// No estimate is further than this from 2 * (1 - ln(p)). test/estimates.stet checks that.
pub const greatest_error = 2e-5

pub fn Estimator.new(statistic: Statistic) -> Estimator {
  (measure, low, high) = span_for(statistic)
  (middle, radius) = ((low + high) / 2.0, (high - low) / 2.0)
  scores = chebyshev_nodes.map(node => {
    measured = middle + radius * node
    if measure is :root { measured * measured } else { measured }
  })

  var log_ps = [0.0; terms]
  rows.write_log_ps(scores, statistic, edit log_ps) catch _ { panic("a span is out of range") }

  var coefficients = [F32(0); terms]
  for power, coefficient in interpolate(log_ps.map(log_p => 2.0 - 2.0 * log_p)) {
    coefficients[power] = F32(coefficient)
  }

  Estimator { measure, scale: F32(1.0 / radius), offset: F32(-middle / radius), coefficients }
}

fn span_for(statistic: Statistic) -> (Measure, F64, F64) {
  match statistic {
    :normal(:two_sided) => (:absolute, 0.0, 3.7)
    :normal(:upper) => (:signed, -3.1, 3.3)
    :normal(:lower) => (:signed, -3.3, 3.1)

    // The root is roughly normal. The span leaves out 0, which stands in for the negative scores.
    :chi_squared(degrees) => {
      middle = (F64(degrees) - 0.5).sqrt()
      (:root, max(middle - 2.0, 0.001), middle + 2.5)
    }
  }
}

// Interpolating at these comes close to the best polynomial that there is.
const chebyshev_nodes: List<F64> =
  List.filled_by(terms, k => (pi * (F64(k) + 0.5) / F64(terms)).cos())

// The polynomial that has these values at the nodes, by Newton's divided differences.
fn interpolate(take values: List<F64>) -> List<F64> {
  require values.size == terms

  for step in 1..terms {
    for k in reverse step..terms {
      values[k] = (values[k] - values[k - 1]) / (chebyshev_nodes[k] - chebyshev_nodes[k - step])
    }
  }

  // This multiplies out Newton's nested form, so that the constant term comes first.
  for node in reverse 0..terms - 1 {
    for k in node..terms - 1 { values[k] -= chebyshev_nodes[node] * values[k + 1] }
  }

  values
}

// A missing score's level is NaN. One outside the span, or out of range, gets `unknown_level`.
pub inline fn Estimator.levels(self, scores: Row) -> Levels {
  var xs: Levels = [0.0; lanes]
  for k in 0..lanes { xs[k] = F32(scores[k]) }
  match @measure {
    :absolute => for k in 0..lanes { xs[k] = xs[k].abs() }
    :signed => {}
    :root => for k in 0..lanes {
      xs[k] = (if xs[k] < 0.0 { 0.0 } else { xs[k] }).sqrt()
    }
  }

  var levels: Levels = [0.0; lanes]
  for k in 0..lanes {
    x = xs[k].mul_add(@scale, @offset)
    var level = @coefficients[terms - 1]
    for power in reverse 0..terms - 1 { level = level.mul_add(x, @coefficients[power]) }
    levels[k] = if x.abs() > 1.0 { unknown_level } else { level }
  }

  levels
}
