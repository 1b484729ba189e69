// Short ways to write probabilities and read discoveries, for the tests and the scripts.
import tails { Correction, Discovery, Threshold }

pub fn logs(ps: [F64]) -> List<F64> { ps.map(p => p.ln()) }

pub fn indexes(discoveries: [Discovery]) -> List<Int> { discoveries.map(test => test.index) }

// The indexes of the discoveries among these probabilities.
pub fn found(ps: [F64], correction: Correction, threshold: Threshold) -> List<Int> {
  indexes(tails.discover(logs(ps), correction, threshold).discoveries)
}

// The adjusted log probability of each of `size` scores, or none if it isn't a discovery.
pub fn verdicts(discoveries: [Discovery], size: Size) -> List<F64?> {
  var all = List<F64?>.filled(size, none)
  for discovery in discoveries { all[discovery.index] = discovery.adjusted_log_p }
  all
}

// Some usual thresholds, and those at which one of these verdicts is about to change, from the
// strictest up.
pub fn close_thresholds(discoveries: [Discovery]) -> List<F64> {
  var thresholds: List<F64> = [0.0, 0.05, 1.0]
  for discovery in discoveries {
    edge = (discovery.adjusted_log_p - 1e-12).exp()
    thresholds.extend([edge.nextafter(0.0), edge, edge.nextafter(1.0)])
  }

  thresholds.sorted()
}
