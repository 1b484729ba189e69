// The data for a Q-Q plot, which sets each probability against the one that chance alone would
// give.

part of tails

// Both coordinates are -log10 of a probability, as such plots are drawn. With nothing to discover
// and a sound model, they're about equal.
pub data QqPoint {
  // The smallest probability has rank 1.
  rank: Int,

  // From rank / (the number of tests + 1).
  expected: F64,
  observed: F64,
}

// Returns exact points of the plot, from rank 1 to the last, but not millions of them. Where ranks
// are skipped between two points, 1 - ln(p) differs by under 1% between the two, so a line through
// the points shows all that there is to see. It takes linear time, since it doesn't sort.
pub fn qq_plot(log_ps: [F64]) -> List<QqPoint> fails NotLogProbability {
  claim fails == log_ps.any(log_p => log_p > 0.0)
  claim if fails refusal { is_first_above_zero(refusal, log_ps) }

  plot_of(survey_log_ps(log_ps, keep_up_to: -F64.infinity()).bands)
}

fn plot_of(bands: Bands) -> List<QqPoint> {
  test_count = bands.test_count()
  var points = List<QqPoint>(), ranked = 0
  for _, band in reverse bands.all {
    if band.count >= 1 { points.push(qq_point(ranked + 1, test_count, band.smallest)) }
    ranked += band.count
    if band.count >= 2 { points.push(qq_point(ranked, test_count, band.largest)) }
  }

  points
}

const ln_10 = 10.0.ln()

fn qq_point(rank: Int, test_count: Size, log_p: F64) -> QqPoint {
  QqPoint {
    rank,
    expected: (F64(test_count + 1) / F64(rank)).log10(),
    observed: log_p.abs() / ln_10,
  }
}
