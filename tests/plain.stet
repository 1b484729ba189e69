// The package's answers, worked out in the plainest way: one score at a time, and by sorting every
// test. The tuned code has to give the same answers, to the last bit.
import math { pi }
import tails {
  Analysis, Capped, Control, ControlledAnalysis, Correction, Discovery, QqPoint, Selection,
  Statistic, Summary,
}
import ../kernel/fitted
import ../kernel/null_medians { null_medians }
import ../kernel/vector_math { exp, ln, ln_2, polynomial }

// The scores have to be in range, or missing.
pub fn analyze(
  scores: [F64],
  statistic: Statistic,
  correction: Correction,
  threshold: F64,
) -> Analysis {
  log_ps = log_p_values(scores, statistic)
  Selection { test_count, discoveries } = discover(log_ps, correction, threshold)
  Analysis { log_ps, test_count, discoveries, qq_points: qq_plot(log_ps) }
}

pub fn log_p_values(scores: [F64], statistic: Statistic) -> List<F64> {
  curve = Curve.new(if statistic is :chi_squared(degrees) { degrees } else { 1 })
  scores.map(score => match statistic {
    :normal(:two_sided) => curve.two_sided(score)
    :normal(:upper) => curve.upper(score)
    :normal(:lower) => curve.upper(-score)
    :chi_squared(_) => curve.chi_squared(score)
  })
}

type Curve { degrees: Int, central_sum: [F64; 16], far_series: [F64; 16] }

fn Curve.new(degrees: Int) -> Curve {
  var central_sum = [0.0; 16], far_series = [0.0; 16]
  var term = if degrees % 2 == 1 { (2.0 / pi).sqrt() } else { 1.0 }
  for j in 0..degrees / 2 {
    if j > 0 { term /= F64(2 * j + degrees % 2) }
    central_sum[j] = term
  }

  for j in 0..16 {
    far_series[j] = term
    term *= F64(degrees - 2 * (j + 1))
  }

  Curve { degrees, central_sum, far_series }
}

fn Curve.two_sided(self, z: F64) -> F64 {
  if z * z >= 100.0 { @far_tail(z * z) } else { central_normal(z.abs()) }
}

fn Curve.upper(self, z: F64) -> F64 {
  both = @two_sided(z)
  if z < 0.0 { ln(1.0 - 0.5 * exp(max(both, -40.0))) } else { both - ln_2 }
}

fn Curve.chi_squared(self, score: F64) -> F64 {
  if score >= 100.0 { return @far_tail(score) }

  z = score.sqrt()
  if @degrees == 1 { return central_normal(z) }

  sum = polynomial(@central_sum, score)
  normal_part =
    polynomial(fitted.scaled_tail_numerator, z) / polynomial(fitted.scaled_tail_denominator, z)
  log_p = ln(if @degrees % 2 == 0 { sum } else { z.mul_add(sum, normal_part) }) - 0.5 * score
  if log_p > 0.0 { 0.0 } else { log_p }
}

fn Curve.far_tail(self, score: F64) -> F64 {
  power = F64(@degrees) / 2.0 - 1.0
  score.mul_add(-0.5, power.mul_add(ln(score), ln(polynomial(@far_series, 1.0 / score))))
}

fn central_normal(size: F64) -> F64 {
  slope = polynomial(fitted.slope_numerator, size) / polynomial(fitted.slope_denominator, size)
  0.0 - size * size.mul_add(0.5, slope)
}

pub fn discover(log_ps: [F64], correction: Correction, threshold: F64) -> Selection {
  var ranked = List<Discovery>()
  for index, log_p in log_ps {
    if not log_p.is_nan() { ranked.push(Discovery { index, log_p, adjusted_log_p: 0.0 }) }
  }

  ranked.sort_by(test => test.log_p)
  test_count = ranked.size
  (m, harmonic) = (F64(test_count), harmonic_number(test_count))
  for at, edit test in ranked {
    factor = match correction {
      :bonferroni => m
      :holm => m - F64(at)
      :benjamini_hochberg => m / F64(at + 1)
      :benjamini_yekutieli => harmonic * m / F64(at + 1)
    }

    test.adjusted_log_p = min(test.log_p + factor.ln(), 0.0)
  }

  if correction is :bonferroni | :holm {
    for at in 1..test_count {
      ranked[at].adjusted_log_p = max(ranked[at - 1].adjusted_log_p, ranked[at].adjusted_log_p)
    }
  } else {
    for at in reverse 1..test_count {
      ranked[at - 1].adjusted_log_p = min(ranked[at].adjusted_log_p, ranked[at - 1].adjusted_log_p)
    }
  }

  ranked.retain(test => test.adjusted_log_p <= threshold.ln() + 1e-12)
  Selection { test_count, discoveries: ranked }
}

fn harmonic_number(n: Size) -> F64 {
  if n >= 256 {
    x = F64(n)
    return x.ln() + 0.5772156649015329 + (0.5 - (1.0 / 12.0 - 1.0 / (120.0 * x * x)) / x) / x
  }

  var sum = 0.0
  for k in reverse 1..n + 1 { sum += 1.0 / F64(k) }
  sum
}

// The first and last test of each run whose values of 1 - ln(p) share their leading bits.
pub fn qq_plot(log_ps: [F64]) -> List<QqPoint> {
  sorted = log_ps.filter(log_p => not log_p.is_nan()).sorted()
  bands = sorted.map(log_p => (1.0 - log_p).bits() >> 45)
  var points = List<QqPoint>()
  for at, log_p in sorted {
    if bands.get(at - 1) != bands[at] or bands.get(at + 1) != bands[at] {
      expected = (F64(sorted.size + 1) / F64(at + 1)).log10()
      points.push(QqPoint { rank: at + 1, expected, observed: log_p.abs() / 10.0.ln() })
    }
  }

  points
}

// This is infinite if it's too large for a float.
pub fn inflation_factor(scores: [F64], statistic: Statistic) -> F64? {
  tests = scores.filter(score => not score.is_nan())
  if tests.is_empty() { return none }

  sorted = tests.map(score => if statistic is :normal(_) { score * score } else { score }).sorted()
  (low, high) = (sorted[(sorted.size - 1) / 2], sorted[sorted.size / 2])
  degrees = if statistic is :chi_squared(count) { count } else { 1 }
  (low + (high - low) / 2.0) / null_medians[degrees - 1]
}

pub fn corrected_scores(scores: [F64], statistic: Statistic, factor: F64) -> List<F64> {
  if factor < 1.0 { return copy scores }

  scores.map(score => if statistic is :normal(_) { score / factor.sqrt() } else { score / factor })
}

pub fn analyze_with_control(
  scores: [F64],
  statistic: Statistic,
  correction: Correction,
  threshold: F64,
  control: Control,
) -> ControlledAnalysis {
  measured_factor = if control is :measured { inflation_factor(scores, statistic) } else { none }
  factor: F64 = if control is :stated(stated) { stated } else { measured_factor else 1.0 }
  analysis = analyze(corrected_scores(scores, statistic, factor), statistic, correction, threshold)
  ControlledAnalysis { analysis, measured_factor, applied_factor: max(factor, 1.0) }
}

// The discoveries that a cap keeps. It takes each run of equal probabilities whole, until one
// doesn't fit.
pub fn within_cap(discoveries: [Discovery], cap: Int) -> List<Discovery> {
  var kept = List<Discovery>()
  for tied in discoveries.chunks_by(found => found.log_p) {
    if kept.size + tied.size > cap { break }
    kept.extend(tied)
  }

  kept
}

pub fn capped(analysis: Analysis, cap: Int) -> Capped<Analysis> {
  discoveries = within_cap(analysis.discoveries, cap)
  left_out = analysis.discoveries.size - discoveries.size
  Capped { answer: Analysis { ..analysis, discoveries }, left_out }
}

// Unlike `==`, this tells 0 from -0, and takes one missing value as the same as another.
pub fn is_same(a: Analysis, b: Analysis) -> Bool {
  a.log_ps.map(log_p => log_p.bits()) == b.log_ps.map(log_p => log_p.bits())
    and a.test_count == b.test_count
    and a.discoveries.map(bits_of) == b.discoveries.map(bits_of)
    and a.qq_points == b.qq_points
}

pub fn is_summary_of(summary: Summary, analysis: Analysis) -> Bool {
  summary.test_count == analysis.test_count
    and summary.discoveries.map(bits_of) == analysis.discoveries.map(bits_of)
    and summary.qq_points == analysis.qq_points
}

fn bits_of(found: Discovery) -> (Int, u64, u64) {
  (found.index, found.log_p.bits(), found.adjusted_log_p.bits())
}
