// Sweeps every statistic's range, and compares the results with the reference.
import parallel
import tails { Statistic }
import ../tests/reference

const steps = 50_000

// Even steps to past the start of the far tail, and then even ratios across the whole range.
fn sweep(statistic: Statistic) -> List<F64> {
  sizes = List.filled_by(steps, i => 13.0 * F64(i) / F64(steps))
    + List.filled_by(steps, i => 10.0.pow(154.0 - 174.0 * F64(i) / F64(steps)))
  match statistic {
    :normal(_) => sizes + sizes.map(size => -size)
    :chi_squared(_) => sizes.map(size => size * size)
  }
}

fn main() -> u8 {
  var worst = 0.0
  for statistic in reference.statistics {
    scores = sweep(statistic)
    expected = parallel.map(scores, score => reference.log_p(score, statistic))
    for i, log_p in tails.log_p_values(scores, statistic) {
      error = reference.error(log_p, expected[i])
      if not (error <= reference.stated_error and log_p <= 0.0) {
        Log.line("{statistic} at {scores[i]} gave {log_p}, and not {expected[i]}")
        return 1
      }

      worst = max(worst, error)
    }
  }

  Console.print("the largest error is {worst}")
  0
}
